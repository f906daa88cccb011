// Measures how bright a filed take is: the power of its overtones against its fundamental's.
import ./audio { Recording }
import ./envelope { Envelope }
import ./hearing
import ./spectrum
import ./tuning { cents_above }

const last_harmonic = 16
const max_db = 30.0
const same_take_cents = 1.0

// In decibels. It's none unless the recording is steady at the pitch that it was filed with.
pub fn of(recording: Recording, filed_hz: F64) -> F64? {
  whole = Envelope(recording)
  (:steady(tone), stretch) = hearing.hear_with_stretch(whole) else return none
  if cents_above(tone.hz, filed_hz).abs() > same_take_cents { return none }

  powers = spectrum.harmonic_powers(stretch, recording.rate, tone.hz, last_harmonic)
  if powers[0] == 0.0 { return max_db }
  (10.0 * (powers[1..].sum() / powers[0]).log10()).clamp(-max_db, max_db)
}
