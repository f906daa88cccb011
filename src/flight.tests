import server/scenarios
import ./audio { Recording }
import ./commands { c4, c_sharp_4, expect_unsteady }
import ./hearing { hear }
import ./sample_sounds {
  Semitones, Strength, Tenths, Timbre, above_c2, heard, is_at, principal, quiet,
}
import ./synth { from_db, mixed, noise, raised, rate, tone, varying }

test "a pipe that flies to its octave midway gets no pitch" {
  expect heard(tone(220.0, [1.0]) + tone(440.0, [1.0])) is :unsteady(_, _)
}

type Overtone = Int where 2 <= it <= 3
type Louder = Int where -9 <= it <= 9
type Mistuning = Int where -8 <= it <= 8  // In cents.

data Flight {
  key: Semitones,
  timbre: Timbre,
  overtone: Overtone,
  louder: Louder,
  mistuning: Mistuning,
  starts_high: Bool,
} where key <= 48

fn Flight.samples(self, low_seconds: F64, high_seconds: F64) -> List<F64> {
  high_hz = raised(above_c2(@key) * F64(@overtone), F64(@mistuning))
  low = tone(above_c2(@key), @timbre.at(0.0), low_seconds)
  high = tone(high_hz, Timbre.flute.at(F64(@louder)), high_seconds)
  if @starts_high { high + low } else { low + high }
}

test "a note that holds a pitch and its overtone in turn has more than one pitch" (
  flown: Flight,
  longer: Tenths,
  later: Strength,
) {
  seconds = 1.0 + 0.1 * F64(longer)
  least = max(0.5, 0.3 * seconds)
  low_seconds = least + (seconds - 2.0 * least) * F64(later) / 10.0
  expect heard(flown.samples(low_seconds, seconds - low_seconds)) is :unsteady(:several_pitches, _)
}

test "an overtone that's just 9 dB down is a flight, though it breaks up into steady scraps" {
  flown = Flight {
    key: 16,
    timbre: :stopped,
    overtone: 2,
    louder: -9,
    mistuning: 4,
    starts_high: true,
  }

  expect heard(flown.samples(0.75, 1.75)) is :unsteady(:several_pitches, _)
}

test "a pipe that only touches its overtone is named" (flown: Flight, longer: Strength) {
  touch = Flight { ..flown, louder: min(flown.louder, 6) }
  expect is_at(heard(touch.samples(1.7, 0.1 + 0.02 * F64(longer))), above_c2(flown.key))
}

test "a steady press doesn't make up for one that flies" {
  flown = tone(220.0, principal, 0.8) + tone(440.0, principal, 1.2)
  expect heard(flown + quiet(0.3) + tone(220.0, principal, each(1.0, 2.5)))
    is :unsteady(:several_pitches, _)
}

test "a harmonic that the room takes away, or an echo that's lost in hiss, isn't a flight" {
  later: List<F64> = each([0.2, 0.6, 0.3], [1.0, 0.0, 0.3], [1.0, 0.6, 0.0])
  expect is_at(heard(tone(220.0, principal) + tone(220.0, later)), 220.0)

  ringing = varying(1.8, [0.2, 1.0], _ => 440.0, t => from_db(-30.0 * max(t - 0.8, 0.0)))
  samples = mixed(ringing, noise(0.04, 1.8, each(1..6)))
  expect hear(Recording { rate, samples }) is not :unsteady(:several_pitches, _)
}

test "a pipe that flies to its octave or its twelfth displaces no good take" with scenarios {
  (low, high): (List<F64>, List<F64>) =
    each(([1.0, 0.6, 0.3], [0.0, 1.33, 0.0, 0.4]), ([1.33, 0.0, 0.5], [0.0, 0.0, 1.42, 0.0]))
  flies = tone(c4, low, 0.8) + tone(c4, high, 1.2)
  touches = tone(c_sharp_4, high, 0.2) + tone(c_sharp_4, low, 1.8)
  expect_unsteady(flies, touches, "more than one pitch")
}
