// Finds the partials of a sound: the narrow peaks that stand above its noise.
import math { pi, tau }
import ./tuning { cents_above }

// `share` is the partial's part of all the sound's power, noise included.
pub data Partial { hz: F64, share: F64 }

// The partials, strongest first. Two that are within about `resolution_hz` can't be told apart.
pub data Spectrum { partials: List<Partial>, resolution_hz: F64 }

// A partial is gathered from this far on each side, as a part of its frequency (about 9 cents).
const partial_width = 0.005

// How far a peak's power has to be above the quieter bins around it. Noise seldom gets this far.
const min_prominence = 30.0
const min_share = 0.0005

// A strong partial has at least this part of the power of the strongest.
const strong_part = 0.1

pub fn of(samples: [F64], rate: Int) -> Spectrum {
  require samples.size >= 4, rate >= 4

  frame = min(samples.size, rate)
  power = average_power(samples, frame)
  total = power.sum()
  bin_hz = F64(rate) / F64(2 * power.size)
  lobe = (4 * power.size).ceil_div(frame)  // A steady tone spreads this many bins to each side.

  var partials = List<Partial>()
  for bin in lobe..power.size - 1 {
    if power[bin] <= power[bin - 1] or power[bin] < power[bin + 1] { continue }
    reach = max(lobe, (F64(bin) * partial_width).to_int_clamped(0, bin))
    band = around(power, bin, reach)
    if band.any(other => other > power[bin]) { continue }
    band_power = band.sum()
    if band_power < min_share * total or not stands_out(power, bin, 8 * reach) { continue }

    var moment = 0.0
    for i, value in band { moment += F64(bin - reach + i) * value }
    partials.push(Partial { hz: moment / band_power * bin_hz, share: band_power / total })
  }

  partials.sort_by(partial => -partial.share)
  Spectrum { partials, resolution_hz: F64(rate) / F64(frame) }
}

// Whether partials here, within `cents` of the model's, match most of its power. That has to
// include its lowest strong partial, or else a bright tone's octave would do.
pub fn Spectrum.resembles(self, model: Spectrum, cents: F64) -> Bool {
  total = model.partials.sum(partial => partial.share)
  matched = model.partials.sum(partial => min(partial.share / total, @part_near(partial.hz, cents)))
  strong = model.partials.filter(partial => partial.share >= strong_part * model.partials[0].share)
  lowest = strong.min_by(partial => partial.hz) else return false
  matched > 0.5 and @part_near(lowest.hz, cents) > 0.0
}

// The part of the partials' power that's within `cents` of a pitch.
fn Spectrum.part_near(self, hz: F64, cents: F64) -> F64 {
  total = @partials.sum(partial => partial.share)
  near = @partials.filter(partial => cents_above(partial.hz, hz).abs() <= cents)
  near.sum(partial => partial.share / total)
}

// The relative powers of a steady tone's first harmonics, from the fundamental up. Unlike `of`,
// this knows where to look, so it finds faint ones too, and tells them from hum that's close by.
pub fn harmonic_powers(samples: [F64], rate: Int, fundamental_hz: F64, count: Size) -> List<F64> {
  require samples.size >= 4, rate >= 4

  // The frames last a second or a little more, so that they reach the end of the samples.
  frame = 2 * (samples.size / max(2, 2 * samples.size / rate))
  power = average_power(samples, frame)
  spacing = fundamental_hz * F64(2 * power.size) / F64(rate)
  List.filled_by(count, i => harmonic_power(power, frame, F64(i + 1) * spacing, spacing))
}

// The harmonic's `center`, and the `spacing` between harmonics, are in bins.
fn harmonic_power(power: [F64], frame: Int, center: F64, spacing: F64) -> F64 {
  bin = whole_bins(center)
  if bin >= power.size { return 0.0 }

  (reach, halfway) = (whole_bins(center * partial_width), whole_bins(spacing / 2.0))
  (first, band) = (bin - reach, around(power, bin, reach))
  peak = band.find_max_by(value => value) else panic("a band has its own bin")
  if not stands_out(power, first + peak, halfway) { return 0.0 }

  nearby = around(power, bin, halfway).sorted_by(value => value)
  hiss = nearby[nearby.size / 2]

  // In the bass, where hum is, the band is narrower than the peak, and catches only a part of it.
  cycles_per_bin = F64(frame) / F64(2 * power.size)
  caught = List.filled_by(band.size, i => hann_gain((F64(first + i) - center) * cycles_per_bin))
  max(band.sum(value => value - hiss), 0.0) / caught.sum()
}

fn whole_bins(count: F64) -> Int {
  count.round().to_int() else panic("a pitch is finite, and above 0")
}

// The part of a tone's power that shows in a bin that's this many cycles a frame away from it.
pub fn hann_gain(cycles: F64) -> F64 {
  (sinc(cycles) + (sinc(cycles - 1.0) + sinc(cycles + 1.0)) / 2.0).powi(2)
}

fn sinc(x: F64) -> F64 {
  if x == 0.0 { 1.0 } else { (pi * x).sin() / (pi * x) }
}

fn around(power: [F64], bin: Int, reach: Int) -> [F64] {
  power[max(bin - reach, 0)..min(bin + reach + 1, power.size)]
}

fn stands_out(power: [F64], bin: Int, reach: Int) -> Bool {
  nearby = around(power, bin, reach)
  nearby.count(other => other * min_prominence < power[bin]) * 4 >= nearby.size
}

pub fn hann_window(size: Int) -> List<F64> {
  List.filled_by(size, i => 0.5 - 0.5 * (tau * (F64(i) + 0.5) / F64(size)).cos())
}

// Adds up the power in each bin, over frames that overlap by half.
fn average_power(samples: [F64], frame: Int) -> List<F64> {
  var size = 4
  while size < frame { size *= 2 }

  window = hann_window(frame)
  turns = half_circle(size)
  var power = List.filled(size / 2, 0.0), start = 0
  while start + frame <= samples.size {
    var bins = List.filled(size, Complex { re: 0.0, im: 0.0 })
    for i, weight in window { bins[i].re = weight * samples[start + i] }
    transform(edit bins, turns)
    for i in 0..power.size {
      power[i] += bins[i].re * bins[i].re + bins[i].im * bins[i].im
    }

    start += frame / 2
  }

  power
}

data Complex { re: F64, im: F64 }

fn half_circle(size: Int) -> List<Complex> {
  List.filled_by(size / 2, i => {
    angle = -tau * F64(i) / F64(size)
    Complex { re: angle.cos(), im: angle.sin() }
  })
}

// A fast Fourier transform in place. The size is a power of two, and `turns` is its `half_circle`.
fn transform(edit bins: [Complex], turns: [Complex]) {
  var reversed = 0  // This is i with its bits in the opposite order.
  for i in 1..bins.size {
    var bit = bins.size / 2
    while (reversed & bit) != 0 {
      reversed ^= bit
      bit /= 2
    }

    reversed |= bit
    if i < reversed { bins.swap(i, reversed) }
  }

  var half = 1
  while half < bins.size {
    stride = turns.size / half
    for block in 0..stride {
      start = 2 * half * block
      for i in 0..half {
        (even, odd, turn) = (bins[start + i], bins[start + half + i], turns[i * stride])
        re = odd.re * turn.re - odd.im * turn.im
        im = odd.re * turn.im + odd.im * turn.re
        bins[start + i] = Complex { re: even.re + re, im: even.im + im }
        bins[start + half + i] = Complex { re: even.re - re, im: even.im - im }
      }
    }

    half *= 2
  }
}
