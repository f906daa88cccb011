import server/scenarios
import ./commands { expect_preview, sines }
import ./sample_plans { at, plan_of }

test "a preview has names, tuning errors and missing pipes" {
  hearings = [
    at(3),
    at(-2),
    :silent,
    at(1400),
    at(300),
    at(355),
    at(500),
    :unsteady(:wavers, none),
    at(-900),
    at(200),
    at(600),
  ]
  expect text(plan_of("C4..A4", hearings, rejected: [11])) == """
    Take    Key      Hz  Cents  Filed as              Remarks
    1.raw   C4   262.08   +3.0  retakes/060-C4/1.raw
    2.raw   C4   261.32   -2.0  060-C4.raw
    3.raw   -         -      -  unnamed/3.raw         silent
    4.raw   D4   293.66    0.0  retakes/062-D4/4.raw  heard an octave high
    5.raw   D#4  311.13    0.0  063-D#4.raw
    6.raw   E4   321.17  -45.0  064-E4.raw            far out of tune, so check its name
    7.raw   F4   349.23    0.0  065-F4.raw
    8.raw   -         -      -  unnamed/8.raw         unsteady: the pitch wavers
    9.raw   -    155.56      -  unnamed/9.raw         fits no key here
    10.raw  D4   293.66    0.0  062-D4.raw            out of turn
    11.raw  -    369.99      -  unnamed/11.raw        rejected

    11 takes: 5 chosen, 2 retakes, 4 unnamed
    Missing pipes: C#4, F#4..A4

    """
}

test "a rank that has drifted says so" {
  expect text(plan_of("C4..E4", [at(-20), at(80), at(180), at(280), at(380)]))
    .ends_with("Missing pipes: none\nThe row as a whole is about 20 cents flat.\n")
  expect text(plan_of("C4..D4", [at(20), at(120), at(220)])).ends_with("about 20 cents sharp.\n")
}

test "in a flat rank, only a pipe that's far from the rest is marked" with scenarios {
  expect_preview("C4..F#4", sines([258.65, 274.19, 290.09, 300.2, 325.86, 345.18, 366.21]), """
    Take   Key      Hz  Cents  Filed as     Remarks
    1.raw  C4   258.65  -19.8  060-C4.raw
    2.raw  C#4  274.19  -18.8  061-C#4.raw
    3.raw  D4   290.09  -21.2  062-D4.raw
    4.raw  D#4  300.20  -61.9  063-D#4.raw  far out of tune, so check its name
    5.raw  E4   325.86  -19.9  064-E4.raw
    6.raw  F4   345.18  -20.2  065-F4.raw
    7.raw  F#4  366.21  -17.8  066-F#4.raw

    7 takes: 7 chosen, 0 retakes, 0 unnamed
    Missing pipes: none
    The row as a whole is about 20 cents flat.

    """)
}
