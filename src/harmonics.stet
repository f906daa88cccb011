// Finds the fundamental that a sound's partials are multiples of, even if it's weak or missing.
import ./spectrum { Partial, Spectrum }
import ./tuning { cents_above }

pub data Series {
  hz: F64,
  numbers: List<Int>,  // The harmonics that were found, strongest first. The fundamental is 1.
  strongest: Int,      // The number of the strongest harmonic.
  share: F64,          // The harmonics' part of all the sound's power.
  purity: F64,         // Their part of the partials' power. The rest is hum, or another pipe.
  // The even harmonics are strong enough to be a pipe an octave up, over something fainter.
  may_be_octave_up: Bool,
}

// The bottom of a 32-foot rank, at the lowest pitch that organs are built to.
const lowest_hz = 14.0
const max_strongest = 32

// The part of the partials' power that has to point to a lower fundamental for it to be believed.
const min_evidence = 0.01

const min_purity = 0.75

// A fundamental is plainly there if it has this part of the strongest harmonic's power (-13 dB).
const plain_part = 0.05

// A pipe's harmonics are exact multiples. Hum or another pipe is seldom this near to being one.
const exact_cents = 1.0

pub fn Series.is_one_pitch(self) -> Bool { @purity >= min_purity }

// Some low fundamental divides any two frequencies, such as a pipe's and the mains', so dividing
// the peak isn't enough. A fundamental is believed on either of two grounds:
// - It's witnessed by the harmonics beside the peak, even if it's missing itself.
// - It's heard itself, and can't be hum under a pipe that was already found.
// Each has to explain more of the sound than the best one before it.
pub fn find(sound: Spectrum) -> Series? {
  peak = try sound.partials.first()
  var best: Series? = none
  for series in witnessed_fundamentals(sound, peak) {
    if series.explains_more_than(best) { best = series }
  }

  is_pipe_witnessed = best?.is_one_pitch() == true
  for heard in heard_fundamentals(sound, peak) {
    if best is some(pipe) and heard.may_be_hum_under(pipe, is_pipe_witnessed) { continue }
    if heard.series.explains_more_than(best) { best = heard.series }
  }

  best
}

fn Series.explains_more_than(self, other: Series?) -> Bool {
  higher = other else return true
  @purity >= higher.purity + min_evidence
}

// These are from the highest down.
fn witnessed_fundamentals(sound: Spectrum, peak: Partial) -> List<Series> {
  var found = List<Series>()
  for strongest in 1..=max_strongest {
    if peak.hz / F64(strongest) < lowest_hz { break }
    if has_witnesses(sound, peak, strongest) { found.push(series_under(sound, peak, strongest)) }
  }

  found
}

// A witness is a harmonic within two of the peak, that shares no higher fundamental with it.
fn has_witnesses(sound: Spectrum, peak: Partial, strongest: Int) -> Bool {
  witnesses = sound.partials.filter(partial => {
    harmonic_number(partial.hz, peak.hz / F64(strongest), sound.resolution_hz) is some(number)
      and (number - strongest).abs() <= 2
      and number.gcd(strongest) == 1
  })

  total_share(witnesses) >= min_evidence * total_share(sound.partials)
    and (strongest <= 3 or witnesses.size >= 2)
}

// A fundamental that's one of the sound's partials.
data Heard { series: Series, is_faint: Bool }

// The partials that the peak is an exact multiple of, and that would make the sound one pipe's.
// These are from the highest down too.
fn heard_fundamentals(sound: Spectrum, peak: Partial) -> List<Heard> {
  sound.partials.sorted_by(partial => -partial.hz).filter_map(partial => {
    series = series_under(sound, peak, try exact_multiple(peak.hz, partial.hz))
    if not series.is_one_pitch() or not series.has_own_overtone() { return none }
    Heard { series, is_faint: partial.share < plain_part * peak.share }
  })
}

fn exact_multiple(hz: F64, fundamental_hz: F64) -> Int? {
  number = try (hz / fundamental_hz).round().to_int(2)
  is_exact = cents_above(hz, F64(number) * fundamental_hz).abs() <= exact_cents
  if is_exact and fundamental_hz >= lowest_hz { number } else { none }
}

// Without an overtone that the peak wouldn't have as a pipe of its own, they may be two pipes.
fn Series.has_own_overtone(self) -> Bool {
  @numbers.any(number => number > 1 and number % @strongest != 0)
}

// If the sound is one pitch without this fundamental, it takes more to believe it.
fn Heard.may_be_hum_under(self, pipe: Series, is_pipe_witnessed: Bool) -> Bool {
  if not pipe.is_one_pitch() { return false }
  if @is_faint and @series.adds_only_hum_to(pipe) { return true }

  // Hum's harmonics give out below the pipe, where a true fundamental's lead up to it. To overrule
  // witnesses, they have to lead all the way to the peak. A pipe that had none may well lack the
  // harmonics beside its peak, so it's enough that they lead to its fundamental.
  top_hz = if is_pipe_witnessed { @series.hz * F64(@series.strongest) } else { pipe.hz }
  not @series.leads_up_to(top_hz)
}

// At most one harmonic below this pitch is missing, besides the even ones if it's a stopped pipe.
fn Series.leads_up_to(self, hz: F64) -> Bool {
  is_stopped = @numbers.all(number => number % 2 == 1)
  var missing = 0
  for number in 1..@strongest {
    if F64(number) >= (hz / @hz).round() { break }
    if not @numbers.has(number) and not (is_stopped and number % 2 == 0) { missing += 1 }
  }

  missing <= 1
}

// Hum seldom has more than these harmonics.
fn Series.adds_only_hum_to(self, higher: Series) -> Bool {
  @numbers.all(number => number is 1 | 2 | 3 | 5 or number * higher.strongest % @strongest == 0)
}

fn total_share(partials: [Partial]) -> F64 { partials.sum(partial => partial.share) }

// Supposes that the peak is this harmonic.
fn series_under(sound: Spectrum, peak: Partial, strongest: Int) -> Series {
  hz = peak.hz / F64(strongest)
  var numbers = List<Int>(), share = 0.0, even_share = 0.0
  for partial in sound.partials {
    number = harmonic_number(partial.hz, hz, sound.resolution_hz) else continue
    numbers.push_unique(number)
    share += partial.share
    if number % 2 == 0 { even_share += partial.share }
  }

  Series {
    hz,
    numbers,
    strongest,
    share,
    purity: share / total_share(sound.partials),
    may_be_octave_up: even_share > 0.4 * share,
  }
}

fn harmonic_number(hz: F64, fundamental_hz: F64, resolution_hz: F64) -> Int? {
  number = try (hz / fundamental_hz).round().to_int(1)
  tolerance = min(0.004 * hz, 0.1 * fundamental_hz) + 0.1 * resolution_hz
  if (hz - F64(number) * fundamental_hz).abs() <= tolerance { number } else { none }
}
