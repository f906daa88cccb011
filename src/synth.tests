// Made-up sounds, for the tests.
import math { tau }
import random

pub const rate = 8000

fn count(seconds: F64) -> Int { (seconds * F64(rate)).to_int_clamped(0) }

// A tone whose pitch and loudness are functions of the time. `harmonics` has their amplitudes.
pub fn varying(
  seconds: F64,
  harmonics: [F64],
  hz: fn(F64) -> F64,
  gain: fn(F64) -> F64,
) -> List<F64> {
  var samples = List<F64>(), phase = 0.0
  for i in 0..count(seconds) {
    time = F64(i) / F64(rate)
    phase += tau * hz(time) / F64(rate)
    var value = 0.0
    for index, amplitude in harmonics {
      number = F64(index + 1)
      if number * hz(time) < F64(rate / 2) {
        value += amplitude * (number * (phase + number)).sin()
      }
    }

    samples.push(0.1 * gain(time) * value)
  }

  samples
}

pub fn from_db(decibels: F64) -> F64 { F64(10.0).pow(decibels / 20.0) }

pub fn raised(hz: F64, cents: F64) -> F64 { hz * (cents / 1200.0).exp2() }

pub fn tone(hz: F64, harmonics: [F64], seconds: F64 = 1.0) -> List<F64> {
  varying(seconds, harmonics, _ => hz, _ => 1.0)
}

// A tone that swings this many `cents` each way, `pace` times a second.
pub fn wavering(
  hz: F64,
  harmonics: [F64],
  seconds: F64 = 1.0,
  cents: F64 = 25.0,
  pace: F64 = 5.0,
) -> List<F64> {
  varying(seconds, harmonics, t => raised(hz, cents * (tau * pace * t).sin()), _ => 1.0)
}

pub fn noise(level: F64, seconds: F64 = 1.0, seed: Int = 1) -> List<F64> {
  var rng = random.new(seed)
  List.filled_by(count(seconds), _ => level * rng.normal())
}

pub fn silence(seconds: F64) -> List<F64> { List.filled(count(seconds), 0.0) }

pub fn mixed(a: [F64], b: [F64]) -> List<F64> { List.filled_by(a.size, i => a[i] + b[i]) }

// A file of raw samples in s16le.
pub fn raw(samples: [F64]) -> List<u8> {
  var file = List<u8>()
  for value in samples {
    file.put_le16(u16.wrap((value * 32767.0).round().to_int_clamped(-32768, 32767)))
  }

  file
}

// The same, in a WAV file.
pub fn wav(samples: [F64]) -> List<u8> {
  var file = copy "RIFF".bytes
  file.put_le32(u32(36 + 2 * samples.size))
  file.extend("WAVEfmt ")
  file.put_le32(16)
  for field in [1, 1, rate, 0, 2 * rate, 0, 2, 16] { file.put_le16(u16(field)) }
  file.extend("data")
  file.put_le32(u32(2 * samples.size))
  file + raw(samples)
}
