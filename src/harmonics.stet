// Finds the fundamental that a sound's partials are multiples of, even if it's weak or missing.
import ./spectrum { Partial, Spectrum }

pub data Series {
  hz: F64,
  numbers: List<Int>,  // The harmonics that were found, where the fundamental is 1.
  strongest: Int,      // The number of the strongest harmonic.
  share: F64,          // The harmonics' part of all the sound's power.
  purity: F64,         // Their part of the partials' power. The rest is hum, or another pipe.
  // The even harmonics are strong enough to be a pipe an octave up, over something fainter.
  may_be_octave_up: Bool,
}

// The bottom of a 32-foot rank, at the lowest pitch that organs are built to.
const lowest_hz = 14.0
const max_strongest = 32

// The part of the partials' power that has to point to a lower fundamental for it to be believed.
const min_evidence = 0.01

pub fn find(sound: Spectrum) -> Series? {
  peak = try sound.partials.first()
  var best: Series? = none
  for strongest in 1..=max_strongest {
    if peak.hz / F64(strongest) < lowest_hz { break }
    series = series_under(sound, peak, strongest) else continue
    if best is some(higher) and series.purity < higher.purity + min_evidence { continue }
    best = series
  }

  best
}

// Supposes that the peak is this harmonic. Some low fundamental divides any two frequencies, such
// as a pipe's and the mains', so the harmonics next to the peak have to bear it out.
fn series_under(sound: Spectrum, peak: Partial, strongest: Int) -> Series? {
  hz = peak.hz / F64(strongest)
  var numbers = List<Int>(), share = 0.0, even_share = 0.0, evidence = 0.0, witnesses = 0
  for partial in sound.partials {
    number = harmonic_number(partial.hz, hz, sound.resolution_hz) else continue
    numbers.push_unique(number)
    share += partial.share
    if number % 2 == 0 { even_share += partial.share }
    if (number - strongest).abs() <= 2 and number.gcd(strongest) == 1 {
      evidence += partial.share
      witnesses += 1
    }
  }

  all_partials = sound.partials.sum(partial => partial.share)
  if evidence < min_evidence * all_partials or (strongest > 3 and witnesses < 2) { return none }
  Series {
    hz,
    numbers,
    strongest,
    share,
    purity: share / all_partials,
    may_be_octave_up: even_share > 0.4 * share,
  }
}

fn harmonic_number(hz: F64, fundamental_hz: F64, resolution_hz: F64) -> Int? {
  number = try (hz / fundamental_hz).round().to_int(1)
  tolerance = min(0.004 * hz, 0.1 * fundamental_hz) + 0.1 * resolution_hz
  if (hz - F64(number) * fundamental_hz).abs() <= tolerance { number } else { none }
}
