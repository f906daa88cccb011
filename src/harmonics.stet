// Finds the fundamental that a sound's partials are multiples of, even if it's weak or missing.
import ./spectrum { Partial, Spectrum }
import ./tuning { cents_above }

pub data Series {
  hz: F64,
  numbers: List<Int>,  // The harmonics that were found, strongest first. The fundamental is 1.
  strongest: Int,      // The number of the strongest harmonic.
  share: F64,          // The harmonics' part of all the sound's power.
  purity: F64,         // Their part of the partials' power. The rest is hum, or another pipe.
  // The even harmonics are strong enough to be a pipe an octave up, over something fainter.
  may_be_octave_up: Bool,
}

// The bottom of a 32-foot rank, at the lowest pitch that organs are built to.
const lowest_hz = 14.0
const max_strongest = 32

// The part of the partials' power that has to point to a lower fundamental for it to be believed.
const min_evidence = 0.01

const min_purity = 0.75

// A fundamental is plainly there if it has this part of the strongest harmonic's power (-13 dB).
const plain_part = 0.05

// A pipe's harmonics are exact multiples. Hum or another pipe is seldom this near to being one.
const exact_cents = 1.0

pub fn Series.is_one_pitch(self) -> Bool { @purity >= min_purity }

pub fn find(sound: Spectrum) -> Series? {
  peak = try sound.partials.first()
  lowered(sound, peak, best_witnessed(sound, peak))
}

fn best_witnessed(sound: Spectrum, peak: Partial) -> Series? {
  var best: Series? = none
  for strongest in 1..=max_strongest {
    if peak.hz / F64(strongest) < lowest_hz { break }
    if not has_witnesses(sound, peak, strongest) { continue }
    series = series_under(sound, peak, strongest)
    if series.explains_more_than(best) { best = series }
  }

  best
}

// A fundamental that's heard itself needs no witnesses beside the peak.
fn lowered(sound: Spectrum, peak: Partial, witnessed: Series?) -> Series? {
  var best = copy witnessed
  for fundamental in sound.partials.sorted_by(partial => -partial.hz) {
    strongest = exact_multiple(peak.hz, fundamental.hz) else continue
    series = series_under(sound, peak, strongest)
    if not series.is_one_pitch() or not series.has_own_overtone() { continue }

    // If the sound is one pitch without it, it may be hum under that pipe.
    if best is some(higher) and higher.is_one_pitch() {
      top_hz = if witnessed?.is_one_pitch() == true { peak.hz } else { higher.hz }
      is_faint = fundamental.share < plain_part * peak.share
      if not series.leads_up_to(top_hz) or (is_faint and series.adds_only_hum_to(higher)) {
        continue
      }
    }

    if series.explains_more_than(best) { best = series }
  }

  best
}

fn Series.explains_more_than(self, other: Series?) -> Bool {
  higher = other else return true
  @purity >= higher.purity + min_evidence
}

// Some low fundamental divides any two frequencies, such as a pipe's and the mains', so the
// harmonics next to the peak have to bear it out.
fn has_witnesses(sound: Spectrum, peak: Partial, strongest: Int) -> Bool {
  witnesses = sound.partials.filter(partial => {
    harmonic_number(partial.hz, peak.hz / F64(strongest), sound.resolution_hz) is some(number)
      and (number - strongest).abs() <= 2
      and number.gcd(strongest) == 1
  })

  total_share(witnesses) >= min_evidence * total_share(sound.partials)
    and (strongest <= 3 or witnesses.size >= 2)
}

fn exact_multiple(hz: F64, fundamental_hz: F64) -> Int? {
  number = try (hz / fundamental_hz).round().to_int(2)
  is_exact = cents_above(hz, F64(number) * fundamental_hz).abs() <= exact_cents
  if is_exact and fundamental_hz >= lowest_hz { number } else { none }
}

// Without an overtone that the peak wouldn't have as a pipe of its own, they may be two pipes.
fn Series.has_own_overtone(self) -> Bool {
  @numbers.any(number => number > 1 and number % @strongest != 0)
}

// At most one harmonic below this pitch is missing, besides the even ones if it's a stopped pipe.
fn Series.leads_up_to(self, hz: F64) -> Bool {
  is_stopped = @numbers.all(number => number % 2 == 1)
  var missing = 0
  for number in 1..@strongest {
    if F64(number) >= (hz / @hz).round() { break }
    if not @numbers.has(number) and not (is_stopped and number % 2 == 0) { missing += 1 }
  }

  missing <= 1
}

// Hum seldom has more than these harmonics.
fn Series.adds_only_hum_to(self, higher: Series) -> Bool {
  @numbers.all(number => number is 1 | 2 | 3 | 5 or number * higher.strongest % @strongest == 0)
}

fn total_share(partials: [Partial]) -> F64 { partials.sum(partial => partial.share) }

// Supposes that the peak is this harmonic.
fn series_under(sound: Spectrum, peak: Partial, strongest: Int) -> Series {
  hz = peak.hz / F64(strongest)
  var numbers = List<Int>(), share = 0.0, even_share = 0.0
  for partial in sound.partials {
    number = harmonic_number(partial.hz, hz, sound.resolution_hz) else continue
    numbers.push_unique(number)
    share += partial.share
    if number % 2 == 0 { even_share += partial.share }
  }

  Series {
    hz,
    numbers,
    strongest,
    share,
    purity: share / total_share(sound.partials),
    may_be_octave_up: even_share > 0.4 * share,
  }
}

fn harmonic_number(hz: F64, fundamental_hz: F64, resolution_hz: F64) -> Int? {
  number = try (hz / fundamental_hz).round().to_int(1)
  tolerance = min(0.004 * hz, 0.1 * fundamental_hz) + 0.1 * resolution_hz
  if (hz - F64(number) * fundamental_hz).abs() <= tolerance { number } else { none }
}
