import ./sample_plans { at, keys_of, plan_of, played, row_of }

test "the last steady take of a key is chosen" {
  expect keys_of(plan_of("C4..D4", [
    at(20),
    at(0),
    :unsteady(:wavers, none),
    at(100),
    at(200),
    at(105),
  ])) == "(C4) C4 - (C#4) D4 C#4"
}

test "a take that slipped is chosen only if the key has no other" {
  expect keys_of(plan_of("C4..D4", [at(0), at(1200), at(1300), at(200)])) == "C4 (C4) C#4 D4"
}

test "rejecting a retake brings back the take before it" {
  expect keys_of(plan_of("C4..D4", [at(0), at(10), at(100)], rejected: [2])) == "C4 - C#4"
}

test "a tuning error is the pipe's own, whatever overtone was heard" {
  made = plan_of("C4..D4", [at(0), at(100 - 12 + each(0, 1200, 1902, 2400)), at(200)])
  expect made.entries[1].naming?.cents.round() == -12.0
}

test "a drift stays in the tuning errors" {
  made = plan_of("C4..D4", [at(30), at(130), at(230)])
  expect made.entries.all(entry => entry.naming is some(naming) and naming.cents.round() == 30.0)
}

test "skipped and silent pipes are missing" {
  expect plan_of("E4..C4", [at(400), :silent, at(100)]).missing() == [60, 62, 63]
  expect plan_of("C4..C#4", []).missing() == [60, 61]
}

test "a slip's ratio and its cents agree" {
  slip = each(Slip.all)
  expect cents_above(slip.ratio, 1.0).round() == F64(slip.cents)
}

type Semitones = Int where -30 <= it <= 30
type Cents = Int where -50 <= it <= 50
type ConcertHz = Int where 392 <= it <= 466

// The proofs can't follow a logarithm, so this works out each key's pitch without one.
test "in any tuning, a pipe's error is how far it is from the key that it's named for" (
  pitches: List<(Semitones, Cents)>,
  a4: ConcertHz,
) {
  (feet, times) = each(("16", 0.5), ("8", 1.0), ("2-2/3", 3.0))
  (semitone, cent) = (1.0594630943592953, 1.0005777895065548)
  takes = pitches.map(((semitones, cents)) => {
    hz = F64(a4) * times * semitone.powi(semitones) * cent.powi(cents)
    hearing = Hearing.steady(Tone { hz, level_db: -20.0, may_be_octave_up: true })
    Take { file: "1.raw", hearing, is_rejected: false }
  })

  var row = row_of("A3..A5")
  row.tuning.a4_hz = F64(a4)
  row.tuning.feet = tuning.Feet.read(feet) else panic("it's a length")
  made = Plan(takes, row)
  for i, (semitones, cents) in pitches {
    naming = made.entries[i].naming else continue
    error = 100 * (69 + semitones - naming.key) + cents - naming.slip.cents
    expect (naming.cents - F64(error)).abs() < 0.05
    expect (error - made.drift).abs() <= 70
  }
}

test "in meantone, a late take of C isn't taken for C#, which is only 76 cents above it" {
  expect keys_of(played("B3..D4", "meantone", [(59, 0), (61, 0), (60, 8), (62, 0)]))
    == "B3 C#4 C4 D4"
}

type Nudge = Int where -7 <= it <= 7

test "in any temperament, two pipes that are recorded in the wrong order keep their names" (
  errors: [Nudge; 14],
) {
  temperament = each("equal", "meantone", "werckmeister3", "0,-30,0,30,0,0,-30,0,-30,0,30,0")
  var notes = List.filled_by(14, i => (Key(59 + i), Int(errors[i])))
  first = each(0..13)
  notes.swap(first, first + 1)
  expect played("B3..C5", temperament, notes).entries.map(entry => entry.naming?.key)
    == notes.map(((key, _)) => some(key))
}
