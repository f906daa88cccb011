import ./synth { mixed, noise, rate, tone }

fn series_of(samples: [F64]) -> Series { find(spectrum.of(samples, rate)) else panic("no series") }

const timbres: List<List<F64>> = [
  [1.0],                                          // a flute
  [1.0, 0.8, 0.4, 0.2],                           // a principal
  [0.4, 0.0, 1.0, 0.0, 0.1],                      // a quintadena, whose twelfth is strongest
  [0.2, 1.0, 0.1, 0.3],                           // a bass that the microphone barely hears
  [0.0, 1.0, 0.6, 0.3],                           // and one that it doesn't
  [0.1, 0.2, 0.3, 0.5, 0.6, 0.8, 1.0, 0.7, 0.4],  // a reed
]

test "the fundamental is found under stronger overtones" {
  hz = each(16.35, 65.4, 261.6)
  samples = mixed(tone(hz, timbres[each(0..timbres.size)]), noise(0.01))
  expect (series_of(samples).hz / hz - 1.0).abs() < 0.001
}

test "hum isn't taken for the fundamental, even if the pipe is a multiple of it" {
  hz = each(349.9, 523.25, 660.0)
  series = series_of(mixed(tone(hz, [1.0, 0.3]), tone(each(50.0, 60.0), [0.2, 0.2, 0.1])))
  expect (series.hz - hz).abs() < 0.1
}

test "two pipes at once aren't one pure series" {
  series = series_of(mixed(tone(440.0, [1.0]), tone(each(466.16, 554.37, 622.25), [0.9])))
  expect series.purity < 0.6
}

test "only a sound with strong even harmonics may be an octave up" {
  expect series_of(tone(220.0, [0.2, 1.0])).may_be_octave_up
  expect not series_of(tone(220.0, [1.0, 0.5])).may_be_octave_up
}

expect find(Spectrum { partials: [], resolution_hz: 1.0 }) is none
