import ./synth { mixed, noise, rate, tone }

type Doublings = Int where 0 <= it <= 5

test "the transform matches its definition" (values: [i8; 32], doublings: Doublings) {
  size = 1 << doublings
  var bins = List.filled_by(size, i => Complex { re: F64(values[i]), im: 0.0 })
  transform(edit bins, half_circle(size))
  for k, bin in bins {
    var re = 0.0, im = 0.0
    for i in 0..size {
      angle = -tau * F64(k * i) / F64(size)
      re += F64(values[i]) * angle.cos()
      im += F64(values[i]) * angle.sin()
    }

    expect (bin.re - re).hypot(bin.im - im) < 1e-6
  }
}

test "partials come strongest first, with their shares of the power" {
  found = of(tone(220.3, [1.0, 0.0, 2.0], each(0.3, 2.5)), rate).partials
  expect found.map(partial => "{partial.hz.to_fixed(1)} {partial.share.to_fixed(2)}")
    == ["660.9 0.80", "220.3 0.20"]
}

test "a tone is found in noise as loud as itself" {
  found = of(mixed(tone(440.0, [1.0]), noise(0.07)), rate).partials
  expect (found[0].hz - 440.0).abs() < 0.1
  expect 0.45 < found[0].share < 0.55
}

test "noise has next to nothing in partials" {
  expect of(noise(0.1, seed: each(1..10)), rate).partials.sum(partial => partial.share) < 0.05
}

test "silence has no partials" { expect of(noise(0.0), rate).partials.is_empty() }

test "a tone resembles another that's near in pitch, and not its octaves or noise" {
  harmonics = [1.0, 0.6, 0.3]
  model = of(tone(220.0, harmonics), rate)
  cents = each(-1200.0, -110.0, -90.0, 0.0, 90.0, 110.0, 1200.0)
  other = of(tone(220.0 * (cents / 1200.0).exp2(), harmonics), rate)
  expect other.resembles(model, 100.0) == (cents.abs() < 100.0)
  expect not of(noise(0.1), rate).resembles(model, 100.0)
}

type Strength = Int where 0 <= it <= 10

test "each harmonic has its own power, and none above half the rate" (overtones: [Strength; 4]) {
  hz = each(32.7, 261.6, 1479.9)
  amplitudes: List<F64> = [1.0] + overtones.map(strength => 0.15 * F64(strength))
  powers = harmonic_powers(tone(hz, amplitudes, each(0.6, 1.7)), rate, hz, 5)
  for i, amplitude in amplitudes {
    expected = if F64(i + 1) * hz < F64(rate / 2) { amplitude * amplitude } else { 0.0 }
    expect (powers[i] / powers[0]).is_near(expected, 0.001)
  }
}
