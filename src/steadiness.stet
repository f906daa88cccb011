// Follows a tone through time, to measure its pitch finely and see how still it holds.
import math { tau }
import ./audio { Rate }
import ./harmonics { Series }
import ./spectrum
import ./tuning { cents_above }

// The spreads leave out the highest and the lowest tenth of the readings, such as a key's click.
pub data Course { hz: F64, pitch_spread_cents: F64, level_spread_db: F64 }

// Readings are this long, so that a tremulant shows and noise doesn't.
const reading_seconds = 0.05

// Follows the strongest harmonic by how its phase advances. Returns none if there are too few
// cycles to compare one part of the tone with another.
pub fn follow(samples: [F64], rate: Rate, series: Series) -> Course? {
  harmonic_hz = series.hz * F64(series.strongest)
  cycle = F64(rate) / harmonic_hz
  width = probe_width(rate, series.hz, series.strongest)
  hop = width / 4
  hops_per_reading = whole_samples(max(reading_seconds * F64(rate), 4.0 * cycle)).ceil_div(hop)
  probes = probe(samples, cycle, width, hop)
  count = (probes.size - 1) / hops_per_reading
  if count < 3 { return none }

  var pitches = List<F64>(), levels = List<F64>()
  for reading in 0..count {
    span = probes[reading * hops_per_reading..][..hops_per_reading + 1]
    gained = gained_cycles(span, cycle, hop)
    pitches.push(series.hz * (1.0 + gained * cycle / F64(hop * hops_per_reading)))
    levels.push(span.sum(point => point.amplitude) / F64(span.size))
  }

  (usual_pitches, usual_levels) = (without_extremes(pitches), without_extremes(levels))
  last = usual_pitches.size - 1
  Course {
    hz: usual_pitches.sum() / F64(usual_pitches.size),
    pitch_spread_cents: cents_above(usual_pitches[last], usual_pitches[0]),
    level_spread_db: 20.0 * (usual_levels[last] / usual_levels[0]).log10(),
  }
}

// A quick waver is looked for at these paces, in swings a second, over this long at a time.
const slowest_pace = 5
const quickest_pace = 12
const swing_seconds = 0.5

// How far one harmonic swings each way in a waver so quick that `follow`'s readings average it out.
// Briefer readings are noisier, so this counts only what swings at an even pace. The samples have
// to be enough for `follow`.
pub fn quick_swing_cents(samples: [F64], rate: Rate, fundamental_hz: F64, number: Int) -> F64 {
  cycle = F64(rate) / (fundamental_hz * F64(number))

  // Two periods are the fewest that shut out the other harmonics.
  width = min(
    probe_width(rate, fundamental_hz, number, min_periods: 2.0),
    whole_samples(reading_seconds * F64(rate)),
  )
  hop = width / 8
  probes = probe(samples, cycle, width, hop)
  cents_per_cycle = 1200.0 / F64(2.0).ln() * cycle / F64(hop)

  // Where the tone drops out, its phase means nothing.
  dropout = 0.05 * math.dot(samples, samples) * F64(width) / F64(samples.size)
  offsets = List.filled_by(probes.size - 1, i => {
    probed = samples[i * hop..][..width]
    if math.dot(probed, probed) < dropout { return 0.0 }
    gained_cycles(probes[i..][..2], cycle, hop) * cents_per_cycle
  })

  // A click throws a few readings far out, so they're brought in.
  usual = without_extremes(offsets)
  (mean, spread) = (usual.sum() / F64(usual.size), usual[usual.size - 1] - usual[0])
  waver = offsets.map(offset => (offset - mean).clamp(-spread, spread))

  per_second = F64(rate) / F64(hop)
  span = min(whole_samples(swing_seconds * per_second), waver.size)
  var widest = 0.0
  for pace in slowest_pace..=quickest_pace {
    swings = probe(waver, per_second / F64(pace), span, span.ceil_div(4))

    // The probes themselves smooth a part of the swing away.
    kept = spectrum.hann_gain(F64(pace * width) / F64(rate)).sqrt()
    widest = max(widest, swings.sorted_by(it => it.amplitude)[swings.size / 2].amplitude / kept)
  }

  widest
}

// How many cycles the wave gains, from the first probe to the last, on the one that was probed for.
fn gained_cycles(probes: [Probe], cycle: F64, hop: Int) -> F64 {
  var total = 0.0
  for i in 1..probes.size {
    gained = probes[i].phase - probes[i - 1].phase - F64(hop) / cycle
    total += gained - gained.round()
  }

  total
}

// The level of the harmonics alone, in decibels from full scale, without any noise over them.
pub fn level_db(samples: [F64], rate: Rate, series: Series) -> F64 {
  var power = 0.0
  for number in series.numbers {
    width = probe_width(rate, series.hz, number)
    probes = probe(samples, F64(rate) / (series.hz * F64(number)), width, width / 4)
    amplitudes = without_extremes(probes.map(point => point.amplitude))
    power += amplitudes.sum(amplitude => amplitude * amplitude / 2.0) / F64(amplitudes.size)
  }

  10.0 * power.log10()
}

// A harmonic's amplitude in each `step` of the samples. A probe is wider than a step, so the steps
// at each end share the nearest one. Returns nothing if there's no room for a probe.
pub fn amplitudes(
  samples: [F64],
  rate: Rate,
  fundamental_hz: F64,
  number: Int,
  step: Int,
) -> List<F64> {
  width = probe_width(rate, fundamental_hz, number)
  probes = probe(samples, F64(rate) / (fundamental_hz * F64(number)), width, step)
  if probes.is_empty() { return [] }
  List.filled_by(samples.size / step, at => {
    probes[(at - width / (2 * step)).clamp(0, probes.size - 1)].amplitude
  })
}

// Four periods shut out the other harmonics. More shut out noise, but lose a pitch that moves.
fn probe_width(rate: Rate, fundamental_hz: F64, harmonic: Int, min_periods: F64 = 4.0) -> Int {
  periods = max(min_periods, min(reading_seconds * fundamental_hz, 32.0 / F64(harmonic)).floor())
  whole_samples(periods * F64(rate) / fundamental_hz)
}

fn whole_samples(count: F64) -> Int {
  count.round().to_int() else panic("a pitch is finite, and above 0")
}

// The amplitude is a part of full scale, and the phase is in cycles.
data Probe { amplitude: F64, phase: F64 }

// Measures the wave whose cycle is this many samples, in windows that start `hop` apart.
fn probe(samples: [F64], cycle: F64, width: Int, hop: Int) -> List<Probe> {
  if width > samples.size { return [] }

  window = spectrum.hann_window(width)
  cosine = List.filled_by(width, i => window[i] * (tau * F64(i) / cycle).cos())
  sine = List.filled_by(width, i => window[i] * (tau * F64(i) / cycle).sin())
  List.filled_by((samples.size - width) / hop + 1, index => {
    part = samples[index * hop..][..width]
    (re, im) = (math.dot(part, cosine), -math.dot(part, sine))
    Probe { amplitude: 4.0 * re.hypot(im) / F64(width), phase: im.atan2(re) / tau }
  })
}

fn without_extremes(values: [F64]) -> List<F64> {
  tenth = values.size / 10
  copy values.sorted_by(value => value)[tenth..values.size - tenth]
}
