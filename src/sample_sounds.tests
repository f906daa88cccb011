// Pipes and rooms, for the tests of what's heard in a take.
import ./audio { Recording }
import ./hearing { Hearing, hear }
import ./synth { from_db, noise, rate, varying }
import ./tuning { cents_above }

pub type Strength = Int where 0 <= it <= 10
pub type Tenths = Int where 0 <= it <= 19
pub type Semitones = Int where 0 <= it <= 60

pub fn above_c2(key: Semitones) -> F64 { 65.41 * (F64(key) / 12.0).exp2() }

// The harmonics of the usual pipe.
pub const principal: List<F64> = [1.0, 0.6, 0.3, 0.1]

// Other kinds of pipe, for the rules that have to hold whatever the timbre.
pub table Timbre | harmonics: List<F64> {
  flute          | [1.0]
  open           | [1.0, 0.6, 0.3]
  stopped        | [1.0, 0.0, 0.4]
  quintadena     | [0.4, 0.0, 1.0]
  string         | [0.8, 1.0, 0.3]
  thin_bass      | [0.0, 1.0, 0.6]
}

// The amplitudes of its harmonics, when it's this much louder than a flute.
pub fn Timbre.at(self, louder_db: F64) -> List<F64> {
  gain = from_db(louder_db + synth_db([1.0]) - synth_db(@harmonics))
  @harmonics.map(amplitude => gain * amplitude)
}

// The level of a made-up tone with these harmonics.
pub fn synth_db(amplitudes: [F64]) -> F64 {
  10.0 * amplitudes.sum(amplitude => (0.1 * amplitude).powi(2) / 2.0).log10()
}

// A spoken word, whose pitch falls from `hz`.
pub fn word(hz: F64 = 140.0) -> List<F64> { varying(0.5, principal, t => hz - 60.0 * t, _ => 1.0) }

// The hiss of a quiet room.
pub fn quiet(seconds: F64) -> List<F64> { noise(0.0005, seconds) }

pub fn in_room(sound: [F64]) -> Recording {
  Recording { rate, samples: quiet(0.43) + sound + quiet(0.3) }
}

pub fn heard(sound: [F64]) -> Hearing { hear(in_room(sound)) }

pub fn is_at(hearing: Hearing, hz: F64) -> Bool {
  hearing is :steady(tone) and cents_above(tone.hz, hz).abs() < 0.5
}
