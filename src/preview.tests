import server/scenarios
import ./alignment { Slip }
import ./commands { expect_preview, sines }
import ./keys { Key }
import ./sample_plans { at, by_hand, plan_of }

test "a preview has names, tuning errors and missing pipes" {
  hearings = [
    at(3),
    at(-2),
    :silent,
    at(1400),
    at(300),
    at(355),
    at(500),
    :unsteady(:wavers, none),
    at(-900),
    at(200),
    at(600),
  ]
  expect text(plan_of("C4..A4", hearings, rejected: [11])) == """
    Take    Key      Hz  Cents  Filed as              Remarks
    1.raw   C4   262.08   +3.0  retakes/060-C4/1.raw
    2.raw   C4   261.32   -2.0  060-C4.raw
    3.raw   -         -      -  unnamed/3.raw         silent
    4.raw   D4   293.66    0.0  retakes/062-D4/4.raw  heard an octave high
    5.raw   D#4  311.13    0.0  063-D#4.raw
    6.raw   E4   321.17  -45.0  064-E4.raw            far out of tune, so check its name
    7.raw   F4   349.23    0.0  065-F4.raw
    8.raw   -         -      -  unnamed/8.raw         unsteady: the pitch wavers
    9.raw   -    155.56      -  unnamed/9.raw         fits no key here
    10.raw  D4   293.66    0.0  062-D4.raw            out of turn
    11.raw  -    369.99      -  unnamed/11.raw        rejected

    11 takes: 5 chosen, 2 retakes, 4 unnamed
    Missing pipes: C#4, F#4..A4

    """
}

test "a rank that has drifted says so" {
  expect text(plan_of("C4..E4", [at(-20), at(80), at(180), at(280), at(380)]))
    .ends_with("Missing pipes: none\nThe row as a whole is about 20 cents flat.\n")
  expect text(plan_of("C4..D4", [at(20), at(120), at(220)])).ends_with("about 20 cents sharp.\n")
}

test "in a flat rank, only a pipe that's far from the rest is marked" with scenarios {
  expect_preview("C4..F#4", sines([258.65, 274.19, 290.09, 300.2, 325.86, 345.18, 366.21]), """
    Take   Key      Hz  Cents  Filed as     Remarks
    1.raw  C4   258.65  -19.8  060-C4.raw
    2.raw  C#4  274.19  -18.8  061-C#4.raw
    3.raw  D4   290.09  -21.2  062-D4.raw
    4.raw  D#4  300.20  -61.9  063-D#4.raw  far out of tune, so check its name
    5.raw  E4   325.86  -19.9  064-E4.raw
    6.raw  F4   345.18  -20.2  065-F4.raw
    7.raw  F#4  366.21  -17.8  066-F#4.raw

    7 takes: 7 chosen, 0 retakes, 0 unnamed
    Missing pipes: none
    The row as a whole is about 20 cents flat.

    """)
}

type Drift = Int where -30 <= it <= 30
type Error = Int where -10 <= it <= 10

test "a take that's named by hand says so last, and is never out of turn" {
  planned = plan_of("C4..G#4/2", [at(0), at(200), at(1645), at(600), at(800), at(0)])
  expect remarks.of(planned.entries[5], planned.drift) == "out of turn"
  named = planned.named_by_hand(by_hand([(2, "D4"), (3, "E4"), (6, "C4")]))
  expect named.entries.map(entry => remarks.of(entry, named.drift)) == [
    "",
    "named by hand",
    "heard an octave high; far out of tune, so check its name; named by hand",
    "",
    "",
    "named by hand",
  ]
}

test "a slip keeps its name when the take that vouched for it is named for another key" {
  named = plan_of("C3,C4..D4", [at(0), at(1300)]).named_by_hand(by_hand([(1, "C3")]))
  expect text(named).lines()[1..3] == [
    "1.raw  C3   130.81    0.0  048-C3.raw   heard an octave high; named by hand",
    "2.raw  C#4  277.18    0.0  061-C#4.raw  heard an octave high",
  ]
}

type WalkedKey = Int where 60 <= it <= 84

// The words of a take's line, but for where it's filed.
fn reading_of(shown: Str, index: Int) -> List<Text> {
  words = shown.lines()[index + 1].words().map(word => "{word}")
  words[..4] + words[5..]
}

// Each take is of a key, with an error and perhaps an overtone, and may be named for that key.
test "naming takes by hand changes no other take's key, Hz, Cents or remarks" (
  takes: [(WalkedKey, Error, Slip, Bool); 8],
  drift: Drift,
) {
  pitches =
    takes.map(((key, error, slip, _)) => 100 * (key - 60) + drift + error + max(slip.cents, 0))
  planned = plan_of("C4..C6", pitches.map(at))
  var given = Map<Text, Key>()
  for i, (key, error, _, is_named) in takes {
    if not is_named { continue }
    if (drift + error - planned.drift).abs() <= 70 {
      given["{i + 1}.raw"] = key
    } else {
      expect planned.named_by_hand(by_hand([(i + 1, keys.name(key))])) fails plan.CannotName { .. }
    }
  }

  (before, after) = (text(planned), text(planned.named_by_hand(given)))
  for i in 0..takes.size {
    if given.get("{i + 1}.raw") is some(key) {
      expect reading_of(after, i)[1] == keys.name(key)
    } else {
      expect reading_of(after, i) == reading_of(before, i)
    }
  }
}
