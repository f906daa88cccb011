// Plans made from pitches, for the tests that need no sound.
import ./hearing { Hearing, Tone }
import ./keys { Key, Walk }
import ./plan { Plan, Row, Take }
import ./tuning { Feet, Temperament, Tuning }

// A tone this many cents above middle C.
pub fn at(cents: Int) -> Hearing {
  :steady(Tone {
    hz: 440.0 * (F64(cents - 900) / 1200.0).exp2(),
    level_db: -20.0,
    may_be_octave_up: false,
  })
}

pub fn row_of(walk: Str) -> Row {
  Row {
    walk: Walk.read(walk) else panic("not a walk"),
    tuning: Tuning { a4_hz: 440.0, temperament: Temperament.equal(), feet: Feet.unison() },
  }
}

// The takes are named 1.raw, 2.raw and so on.
pub fn plan_of(walk: Str, hearings: [Hearing], rejected: [Int] = []) -> Plan {
  takes = List.filled_by(hearings.size, i => {
    Take { file: "{i + 1}.raw", hearing: hearings[i], is_rejected: rejected.has(i + 1) }
  })

  Plan(takes, row_of(walk))
}

// Shows each take's key, in brackets unless it's the chosen one.
pub fn keys_of(made: Plan) -> Text {
  made.entries
    .map(entry => match entry.naming {
      some(naming) if entry.is_chosen => keys.name(naming.key)
      some(naming) => "({keys.name(naming.key)})"
      none => "-"
    })
    .join(" ")
}

// Each take is its key, and how many cents it is from that key's pitch.
pub fn played(walk: Str, temperament: Str, notes: [(Key, Int)]) -> Plan {
  var row = row_of(walk)
  row.tuning.temperament = Temperament.read(temperament) else panic("it's a temperament")
  takes = notes.map(((key, cents)) => {
    hz = row.tuning.hz(key) * (F64(cents) / 1200.0).exp2()
    hearing = Hearing.steady(Tone { hz, level_db: -20.0, may_be_octave_up: false })
    Take { file: "1.raw", hearing, is_rejected: false }
  })

  Plan(takes, row)
}
