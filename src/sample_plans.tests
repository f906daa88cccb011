// Plans made from pitches, for the tests that need no sound.
import ./hearing { Hearing, Tone }
import ./keys { Walk }
import ./plan { Plan, Row, Take }
import ./tuning { Feet, Temperament, Tuning }

// A tone this many cents above middle C.
pub fn at(cents: Int) -> Hearing {
  :steady(Tone {
    hz: 440.0 * (F64(cents - 900) / 1200.0).exp2(),
    level_db: -20.0,
    may_be_octave_up: false,
  })
}

pub fn row_of(walk: Str) -> Row {
  Row {
    walk: Walk.read(walk) else panic("not a walk"),
    tuning: Tuning { a4_hz: 440.0, temperament: Temperament.equal(), feet: Feet.unison() },
  }
}

// The takes are named 1.raw, 2.raw and so on.
pub fn plan_of(walk: Str, hearings: [Hearing], rejected: [Int] = []) -> Plan {
  takes = List.filled_by(hearings.size, i => {
    Take { file: "{i + 1}.raw", hearing: hearings[i], is_rejected: rejected.has(i + 1) }
  })

  Plan(takes, row_of(walk))
}

// Keys for takes by their numbers, as in (2, "C4") for 2.raw.
pub fn by_hand(names: [(Int, Str)]) -> Map<Text, keys.Key> {
  Map.of(names, ((number, key)) => ("{number}.raw", keys.parse(key) else panic("not a key")))
}
