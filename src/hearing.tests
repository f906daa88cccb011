import ./sample_sounds { Strength, Tenths, heard, is_at, principal, quiet, synth_db, word }
import ./synth { mixed, noise, rate, silence, tone, varying }

test "a pipe is measured to half a cent, over noise and hum" {
  hz = each(16.35, 32.7, 73.4, 261.6, 1318.5, 3520.0)
  room = mixed(noise(0.005, 2.0), tone(50.0, [0.03, 0.03], 2.0))
  expect is_at(heard(mixed(tone(hz, principal, 2.0), room)), hz)
}

test "a pipe that speaks flat and rings on is measured where it has settled" {
  expect is_at(
    heard(
      varying(
        2.0,
        principal,
        t => 220.0 - 10.0 * (-t / 0.06).exp(),
        t => min(1.0, (6.0 * (1.5 - t)).exp()),
      )
    ),
    220.0,
  )
}

test "a loud knock or a spoken word before the pipe is passed over" {
  before = each(noise(0.5, 0.1), word())
  expect is_at(heard(before + quiet(0.3) + tone(440.0, principal)), 440.0)
}

test "long talk or noise is passed over, even if it crosses the pipe's pitch" {
  talk = varying(2.0, principal, t => 123.47 * ((9.0 * t).sin() / 4.0).exp2(), _ => 1.0)
  before = each(talk, noise(0.08, 2.0))
  expect is_at(heard(before + quiet(0.3) + tone(123.47, principal)), 123.47)
}

test "the level is the tone's own" {
  expect heard(tone(440.0, [1.0])).tone()?.level_db.to_fixed(1) == "-23.0"
}

// Something other than the pipe that a take of 2 s may hold.
type Intruder = hiss(Strength) | thump(Strength, Tenths) | mains(Strength)

fn Intruder.samples(self) -> List<F64> {
  match self {
    :hiss(strength) => noise(0.007 * F64(strength), 2.0)
    :thump(strength, at) =>
      silence(0.1 * F64(at) + 0.02) + noise(0.1 * F64(strength), 0.03) + silence(2.0)
    :mains(strength) => tone(50.0, [0.05 * F64(strength)], 2.0)
  }
}

test "whatever else a take holds, a steady tone's level is its own" (
  intruder: Intruder,
  overtones: [Strength; 3],
) {
  amplitudes: List<F64> = [1.0] + overtones.map(strength => 0.15 * F64(strength))
  hz = each(146.8, 659.3)
  pipe = tone(hz, amplitudes, 2.0)
  measured = hear(Recording { rate, samples: mixed(pipe, intruder.samples()) }).tone() else return

  // A pipe that's heard an octave high has just its even harmonics.
  own: List<F64> = if measured.hz > 1.5 * hz { [amplitudes[1], amplitudes[3]] } else { amplitudes }

  // A thump, which is up to 20 dB above the pipe, may hide its weaker harmonics.
  audible = if intruder is :thump(_, _) { own.filter(level => level > 0.7) } else { own }
  expect synth_db(audible) - 0.5 < measured.level_db < synth_db(own) + 0.5
}

test "nothing, or next to nothing, is silent" {
  expect hear(Recording { rate, samples: noise(each(0.0, 0.0001), each(0.0, 0.01, 1.0)) })
    == :silent
  expect hear(Recording { rate, samples: tone(440.0, [0.001]) }) == :silent
}

test "a click in a silent recording is silent" {
  expect hear(Recording { rate, samples: silence(0.5) + noise(0.5, 0.1) + silence(0.5) }) == :silent
}

test "noise gets no pitch" {
  expect heard(noise(0.1, seed: each(1..20))) is :unsteady(:noise, _)
}

test "a rumble gets no pitch" {
  var samples = noise(0.01, 2.0, each(1..20))
  for i in 1..samples.size { samples[i] += 0.99 * samples[i - 1] }
  expect heard(samples) is :unsteady(_, _)
}

test "a blip gets no pitch" {
  expect hear(Recording { rate, samples: tone(440.0, principal, 0.1) }) is :unsteady(:too_short, _)
  expect heard(tone(440.0, principal, 0.1)) is :unsteady(_, _)
}

test "any samples can be heard without a panic" (pattern: List<i8>, size: u16) {
  if pattern.is_empty() { return }
  samples = List.filled_by(Int(size) / 32, i => F64(pattern[i % pattern.size]) / 128.0)
  if hear(Recording { rate: 1000, samples }) is :steady(tone) { expect 0.0 < tone.hz < 1000.0 }
}
