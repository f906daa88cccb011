// Notices a pipe that flies to its octave or its twelfth in mid-note, or falls back from it. Heard
// as a whole, such a note has the harmonics of one steady tone.
import ./audio { Rate }
import ./harmonics
import ./spectrum
import ./steadiness
import ./tuning { cents_above }

// Time is in steps of 25 ms. Each pitch is held for half a second, and for this much of the note.
const steps_per_second = 40
const min_steps = 20
const min_percent = 30

// A note's ends are known only to within 50 ms.
const slack_steps = 2

// A harmonic or a tone has gone once it's down to this part of its amplitude (about -10 dB).
const gone_part = 0.3

// A pipe's overtones aren't quite in tune when it speaks them alone.
const overtone_cents = 70.0

// `heard_hz` may be either pitch. The lower one's fundamental may be too faint to go by, so its
// next two harmonics are tried as well.
pub fn is_in(note: [F64], rate: Rate, heard_hz: F64) -> Bool {
  [heard_hz, heard_hz / 2.0, heard_hz / 3.0].any(low_hz => {
    [1, 2, 3].any(number => flies_as_harmonic_goes(note, rate, low_hz, number))
  })
}

// A room can make one harmonic come and go too, so the stretches with it and without it are each
// heard by themselves.
fn flies_as_harmonic_goes(note: [F64], rate: Rate, low_hz: F64, number: Int) -> Bool {
  step = rate / steps_per_second
  amplitudes = steadiness.amplitudes(note, rate, low_hz, number, step)
  needed = max(min_steps, amplitudes.size * min_percent / 100) - slack_steps
  if amplitudes.size < 2 * needed { return false }

  held = amplitudes.sorted_by(amplitude => -amplitude)[needed / 2]
  is_there = amplitudes.map(amplitude => amplitude >= gone_part * held)
  present = held_stretch(is_there, needed) else return false
  absent = held_stretch(is_there.map(it => not it), needed) else return false

  low = hear_stretch(note[present.0 * step..present.1 * step], rate) else return false
  high = hear_stretch(note[absent.0 * step..absent.1 * step], rate) else return false
  low.is_at(low_hz)
    and (high.is_at(2.0 * low_hz) or high.is_at(3.0 * low_hz))
    and high.amplitude >= gone_part * low.amplitude
}

// The start and end of the longest stretch of marked steps, if it's long enough to be held, and
// there are as many as `needed` in all.
fn held_stretch(marks: [Bool], needed: Int) -> (Int, Int)? {
  var longest = (0, 0), from = 0
  for at, is_marked in marks {
    if not is_marked { from = at + 1 }
    if at + 1 - from > longest.1 - longest.0 { longest = (from, at + 1) }
  }

  is_held = longest.1 - longest.0 >= min_steps - slack_steps and marks.count(it => it) >= needed
  if is_held { longest } else { none }
}

// The amplitude is that of the harmonics alone, without any hiss.
data Stretch { hz: F64, amplitude: F64 }

fn hear_stretch(samples: [F64], rate: Rate) -> Stretch? {
  series = try harmonics.find(spectrum.of(samples, rate))
  power = samples.sum(value => value * value) / F64(samples.size)
  Stretch { hz: series.hz, amplitude: (series.share * power).sqrt() }
}

fn Stretch.is_at(self, hz: F64) -> Bool { cents_above(@hz, hz).abs() <= overtone_cents }
