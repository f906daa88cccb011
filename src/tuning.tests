import server/scenarios { run_command }
import ./commands { expect_preview, sines, with_usual_takes }

fn tuned(temperament: Str, feet: Str = "8", a4_hz: ConcertPitch = 440.0) -> Tuning {
  Tuning {
    a4_hz,
    temperament: Temperament.read(temperament) else panic("not a temperament"),
    feet: Feet.read(feet) else panic("not a length"),
  }
}

fn is_interval(tuning: Tuning, low: Key, high: Key, ratio: F64) -> Bool {
  cents_above(tuning.hz(high) / tuning.hz(low), ratio).abs() < 0.02
}

test "equal temperament gives the published pitches" {
  expect tuned("equal").hz(60).to_fixed(2) == "261.63"
  expect tuned("equal", "32").hz(36).to_fixed(2) == "16.35"
  expect tuned("equal", "1/2").hz(69) == 7040.0
}

test "A stays at the concert pitch in every temperament" {
  expect tuned(each(Historic.all).name, a4_hz: 415.0).hz(69) == 415.0
  expect tuned("0,0,0,0,0,0,0,0,0,-10,0,0").hz(69) == 440.0
}

test "a mutation is pure" {
  expect tuned("equal", each("2-2/3", "2 2/3", "8/3")).hz(69).is_near(1320.0, 1e-9)
}

test "meantone has eight pure thirds" {
  low = Key(each(60, 62, 63, 64, 65, 67, 69, 70))
  expect is_interval(tuned("meantone"), low, low + 4, 1.25)
}

// Each list has the lower keys of the fifths that the temperament narrows equally.
test "the well temperaments have their pure and narrow fifths" {
  low = Key(each(60..72))
  comma = 531441.0 / 524288.0
  fifth = 1.5
  expect is_interval(
    tuned("werckmeister3"),
    low,
    low + 7,
    if [60, 67, 62, 71].has(low) { fifth / comma.pow(0.25) } else { fifth },
  )
  expect is_interval(
    tuned("vallotti"),
    low,
    low + 7,
    if [65, 60, 67, 62, 69, 64].has(low) { fifth / comma.pow(1.0 / 6.0) } else { fifth },
  )
  if low != 66 {  // F# to C# takes up the schisma.
    expect is_interval(
      tuned("kirnberger3"),
      low,
      low + 7,
      if [60, 67, 62, 69].has(low) { F64(5).pow(0.25) } else { fifth },
    )
  }
}

test "nonsense is refused" {
  expect Feet.read(each("", "0", "-8", "8/0", "0/0", "2-2", "128", "2.67")) is none
  expect Temperament.read(
    each("", "just", "0,0", "0,0,0,0,0,0,0,0,0,0,0,51", "nan,0,0,0,0,0,0,0,0,0,0,0")
  ) is none
}

test "the tuning options set the pitches that are expected" with scenarios {
  with_usual_takes(() => {
    shown = run_command(
      "preview in --walk A2..C3 --rate 8000 --feet 4 --a4 442 --temperament vallotti"
    ).stdout
    expect shown.contains("9.raw   A2   220.25   -5.9")
      and shown.contains("12.raw  C3   261.02  -17.7")
  })
}

test "a mutation is named in a historic tuning" with scenarios {
  expect_preview(
    "C3..F#3/2,F3..C#3/2 --feet 2-2/3 --a4 415 --temperament meantone",
    sines([372.32, 416.99, 464.89, 520.33, 499.18, 387.94]),
    """
      Take   Key      Hz  Cents  Filed as     Remarks
      1.raw  C3   372.32   -0.1  048-C3.raw
      2.raw  D3   416.99   +2.9  050-D3.raw
      3.raw  E3   464.89   -2.0  052-E3.raw
      4.raw  F#3  520.33   -0.1  054-F#3.raw
      5.raw  F3   499.18   +4.1  053-F3.raw
      6.raw  C#3  387.94   -5.0  049-C#3.raw

      6 takes: 6 chosen, 0 retakes, 0 unnamed
      Missing pipes: D#3

      """,
  )
}
