import ./sample_plans { at, by_hand, plan_of, row_of }

// Shows each take's key, in brackets unless it's the chosen one.
fn shown(made: Plan) -> Text {
  made.entries
    .map(entry => match entry.naming {
      some(naming) if entry.is_chosen => keys.name(naming.key)
      some(naming) => "({keys.name(naming.key)})"
      none => "-"
    })
    .join(" ")
}

test "the last steady take of a key is chosen" {
  expect shown(plan_of("C4..D4", [
    at(20),
    at(0),
    :unsteady(:wavers, none),
    at(100),
    at(200),
    at(105),
  ])) == "(C4) C4 - (C#4) D4 C#4"
}

test "a take that slipped is chosen only if the key has no other" {
  expect shown(plan_of("C4..D4", [at(0), at(1200), at(1300), at(200)])) == "C4 (C4) C#4 D4"
}

test "rejecting a retake brings back the take before it" {
  expect shown(plan_of("C4..D4", [at(0), at(10), at(100)], rejected: [2])) == "C4 - C#4"
}

test "a tuning error is the pipe's own, whatever overtone was heard" {
  made = plan_of("C4..D4", [at(0), at(100 - 12 + each(0, 1200, 1902, 2400)), at(200)])
  expect made.entries[1].naming?.cents.round() == -12.0
}

test "a drift stays in the tuning errors" {
  made = plan_of("C4..D4", [at(30), at(130), at(230)])
  expect made.entries.all(entry => entry.naming is some(naming) and naming.cents.round() == 30.0)
}

test "skipped and silent pipes are missing" {
  expect plan_of("E4..C4", [at(400), :silent, at(100)]).missing() == [60, 62, 63]
  expect plan_of("C4..C#4", []).missing() == [60, 61]
}

test "a slip's ratio and its cents agree" {
  slip = each(Slip.all)
  expect cents_above(slip.ratio, 1.0).round() == F64(slip.cents)
}

type Semitones = Int where -30 <= it <= 30
type Cents = Int where -50 <= it <= 50
type ConcertHz = Int where 392 <= it <= 466

// The proofs can't follow a logarithm, so this works out each key's pitch without one.
test "in any tuning, a pipe's error is how far it is from the key that it's named for" (
  pitches: List<(Semitones, Cents)>,
  a4: ConcertHz,
) {
  (feet, times) = each(("16", 0.5), ("8", 1.0), ("2-2/3", 3.0))
  (semitone, cent) = (1.0594630943592953, 1.0005777895065548)
  takes = pitches.map(((semitones, cents)) => {
    hz = F64(a4) * times * semitone.powi(semitones) * cent.powi(cents)
    hearing = Hearing.steady(Tone { hz, level_db: -20.0, may_be_octave_up: true })
    Take { file: "1.raw", hearing, is_rejected: false }
  })

  var row = row_of("A3..A5")
  row.tuning.a4_hz = F64(a4)
  row.tuning.feet = tuning.Feet.read(feet) else panic("it's a length")
  made = Plan(takes, row)
  for i, (semitones, cents) in pitches {
    naming = made.entries[i].naming else continue
    error = 100 * (69 + semitones - naming.key) + cents - naming.slip.cents
    expect (naming.cents - F64(error)).abs() < 0.05
    expect (error - made.drift).abs() <= 70
  }
}

// Each take is its key, and how many cents it is from that key's pitch.
fn played(walk: Str, temperament: Str, notes: [(Key, Int)]) -> Plan {
  var row = row_of(walk)
  row.tuning.temperament = tuning.Temperament.read(temperament) else panic("it's a temperament")
  takes = notes.map(((key, cents)) => {
    hz = row.tuning.hz(key) * (F64(cents) / 1200.0).exp2()
    hearing = Hearing.steady(Tone { hz, level_db: -20.0, may_be_octave_up: false })
    Take { file: "1.raw", hearing, is_rejected: false }
  })

  Plan(takes, row)
}

test "in meantone, a late take of C isn't taken for C#, which is only 76 cents above it" {
  expect shown(played("B3..D4", "meantone", [(59, 0), (61, 0), (60, 8), (62, 0)])) == "B3 C#4 C4 D4"
}

type Nudge = Int where -7 <= it <= 7

test "in any temperament, two pipes that are recorded in the wrong order keep their names" (
  errors: [Nudge; 14],
) {
  temperament = each("equal", "meantone", "werckmeister3", "0,-30,0,30,0,0,-30,0,-30,0,30,0")
  var notes = List.filled_by(14, i => (Key(59 + i), Int(errors[i])))
  first = each(0..13)
  notes.swap(first, first + 1)
  expect played("B3..C5", temperament, notes).entries.map(entry => entry.naming?.key)
    == notes.map(((key, _)) => some(key))
}

test "a take that's named by hand is chosen by the usual rule" {
  made = plan_of("C4..D4", [at(0), at(5), at(1200), at(100)])
  expect shown(made.named_by_hand(by_hand([(each(1, 2, 3), "C4")]))) == "(C4) C4 (C4) C#4"
}

test "the key that a take leaves has another chosen take, or is missing" {
  made = plan_of("A4,D3,C#3", [at(900), at(902), at(-1100)])
  expect shown(made) == "(A4) A4 C#3"
  expect shown(made.named_by_hand(by_hand([(2, "D3")]))) == "A4 D3 C#3"
  both = made.named_by_hand(by_hand([(2, "D3"), (1, "D3")]))
  expect shown(both) == "(D3) D3 C#3" and both.missing() == [69]
}

test "by hand, a take may be 70 cents from its key, after drift and a slip that nobody vouches for" {
  (slip, drift, side) = (each(Slip.all), each(-30, 0, 30), each(-1, 1))
  for error in [0, 70 * side, 71 * side] {
    var last = at(drift + slip.cents + error)
    if edit last is :steady(tone) { tone.may_be_octave_up = true }
    made = plan_of("C4,C#7..C9", List.filled_by(24, i => at(3700 + 100 * i + drift)) + [last])
    given = by_hand([(25, "C4")])
    expect made.drift == drift
    if error.abs() > 70 {
      expect made.named_by_hand(given) fails CannotName { key: 60, .. }
    } else {
      naming = made.named_by_hand(given).entries[24].naming else panic("it was named")
      expect naming.key == 60 and naming.slip == slip and naming.cents.round() == F64(drift + error)
    }
  }
}

test "a take can't be named by hand if it has no steady pitch, or doesn't sound like the key" {
  hearing: Hearing = each(
    :silent,
    :unsteady(:wavers, -20.0),
    :unreadable(:damaged_wav),
    at(100),
    at(700),
    at(-1200),  // Its even harmonics are weak.
  )
  expect plan_of("C4..D4", [at(0), hearing]).named_by_hand(by_hand([(2, "C4")])) fails CannotName {
    key: 60,
    ..,
  }
}

test "in meantone, a take that's in tune with C can't be named C# by hand" {
  made = played("C4..C#4", "meantone", [(60, 14)])
  expect made.named_by_hand(by_hand([(1, "C#4")])) fails CannotName { key: 61, .. }
}

test "a stray and a missing end are judged after naming by hand" {
  in_doubt = plan_of("C4..C5", [at(400), at(500), at(1100), at(1200), at(1400)])
  expect in_doubt.suspected_shift() == 2
  expect in_doubt.named_by_hand(by_hand([(1, "E4")])).suspected_shift() == 2
  expect in_doubt.named_by_hand(by_hand([(5, "D4")])).suspected_shift() is none

  sure = plan_of("C4..C5", [at(-100), at(0), at(1100), at(1200)])
  expect sure.suspected_shift() is none
  expect sure.named_by_hand(by_hand([(4, "C4")])).suspected_shift() == -1
}

test "a row that fits better elsewhere stays in doubt, though every take is named by hand" {
  made = plan_of("C4..D4", [at(1200), at(1300), at(1400)])
  expect made.named_by_hand(by_hand([(1, "C4"), (2, "C#4"), (3, "D4")])).suspected_shift() == 12
}

test "a name by hand is judged by the drift that was found, even if overblown takes misled it" {
  hearings = [2388, 2388, 2388, 2488, 2488, 2484, 2479, 2479].map(at)
  given = by_hand([(8, "C#4")])
  misled = plan_of("C4..C6", hearings)
  expect misled.drift == 50
  expect misled.named_by_hand(given) fails CannotName { key: 61, .. }
  expect plan_of("C4..C6", hearings, rejected: [4, 5, 6, 7])
    .named_by_hand(given).entries[7]
    .is_of(61)
}
