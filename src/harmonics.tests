import server/scenarios { CommandResult, run_command, write_file }
import ./audio { Recording }
import ./commands { on_machine }
import ./hearing { hear }
import ./sample_sounds { Semitones, Strength, Timbre, above_c2, heard, is_at, principal, quiet }
import ./synth { mixed, noise, rate, raw, tone }

fn series_of(samples: [F64]) -> Series { find(spectrum.of(samples, rate)) else panic("no series") }

const voicings: List<List<F64>> = [
  [1.0],                                          // a flute
  [1.0, 0.8, 0.4, 0.2],                           // a principal
  [0.4, 0.0, 1.0, 0.0, 0.1],                      // a quintadena, whose twelfth is strongest
  [0.2, 1.0, 0.1, 0.3],                           // a bass that the microphone barely hears
  [0.0, 1.0, 0.6, 0.3],                           // and one that it doesn't
  [0.1, 0.2, 0.3, 0.5, 0.6, 0.8, 1.0, 0.7, 0.4],  // a reed
]

test "the fundamental is found under stronger overtones" {
  hz = each(16.35, 65.4, 261.6)
  samples = mixed(tone(hz, voicings[each(0..voicings.size)]), noise(0.01))
  expect (series_of(samples).hz / hz - 1.0).abs() < 0.001
}

type Harmonic = Int where 1 <= it <= 12

test "a pipe with a plain fundamental is named, whichever harmonic is loudest and whichever is weak" (
  strengths: [Strength; 12],
  loudest: Harmonic,
  key: Semitones,
) {
  hz = above_c2(key % 25)
  var amplitudes = strengths.map(strength => 0.15 + 0.08 * F64(strength))
  amplitudes[0] = 0.3 + 0.06 * F64(strengths[0])
  amplitudes[each(1..12)] = 0.0
  amplitudes[loudest - 1] = 1.0
  expect is_at(hear(Recording { rate, samples: tone(hz, amplitudes, 0.6) }), hz)
}

test "so is one whose loudest harmonic is its last, far above the rest, or very high" {
  amplitudes: List<F64> = each(
    [0.3, 0.4, 0.4, 1.0],
    [0.3, 0.1, 0.1, 0.1, 0.0, 1.0],
    [0.4, 0.0, 0.3, 0.0, 1.0],
    List.filled_by(39, i => 0.6 / F64(i + 1)) + [1.0],
  )
  expect is_at(heard(tone(65.41, amplitudes)), 65.41)
}

test "a steady pipe with one weak overtone is named, and two pipes at once aren't" with scenarios {
  on_machine(() => {
    notched = [20, 25, 25, 30, 1, 20, 15, 10].map(amplitude => F64(amplitude) / 30.0)
    write_file("in/1.raw", raw(tone(261.55, notched, 0.8)))
    write_file("in/2.raw", raw(tone(277.07, notched, 0.8)))
    write_file("in/3.raw", raw(mixed(tone(293.66, [1.0], 0.8), tone(415.3, [1.0], 0.8))))
    expect run_command("preview in --walk C4..D4 --rate 8000") == CommandResult {
      stdout: """
        Take   Key      Hz  Cents  Filed as       Remarks
        1.raw  C4   261.55   -0.5  060-C4.raw
        2.raw  C#4  277.07   -0.7  061-C#4.raw
        3.raw  -         -      -  unnamed/3.raw  unsteady: more than one pitch

        3 takes: 2 chosen, 0 retakes, 1 unnamed
        Missing pipes: D4

        """,
    }

    expect run_command("preview in --walk C4..D4 --rate 8000 --name 1.raw=C4").stdout.lines()[1]
      == "1.raw  C4   261.55   -0.5  060-C4.raw     named by hand"
  })
}

test "hum isn't taken for the fundamental, even if the pipe is a multiple of it" {
  hz = each(349.9, 523.25, 660.0)
  series = series_of(mixed(tone(hz, [1.0, 0.3]), tone(each(50.0, 60.0), [0.2, 0.2, 0.1])))
  expect (series.hz - hz).abs() < 0.1
}

test "hum isn't a pipe's fundamental, even if it divides the pitch exactly" {
  timbre: List<F64> = each([1.0], principal, [0.7, 0.8, 0.8, 1.0, 0.0, 0.7])
  hz = 50.0 * each(5.0, 7.0, 11.0)
  expect is_at(heard(mixed(tone(hz, timbre), tone(50.0, [0.2, 0.2, 0.1]))), hz)
}

test "two pipes at once aren't one pure series" {
  series = series_of(mixed(tone(440.0, [1.0]), tone(each(466.16, 554.37, 622.25), [0.9])))
  expect series.purity < 0.6
}

test "two pipes in one recording get no pitch" {
  (first, second) = (tone(440.0, principal), tone(each(415.3, 466.2, 622.3), principal))
  expect heard(first + second) is :unsteady(_, _)
  expect heard(mixed(first, second)) is :unsteady(_, _)
  expect heard(first + quiet(0.3) + second) is :unsteady(:several_pitches, _)
}

test "two pipes that share no low harmonic get no name" (key: Semitones, timbres: [Timbre; 2]) {
  (low, semitones) = (12 + key % 25, each(1, 6, 11))
  (first, second) =
    (tone(above_c2(low), timbres[0].at(0.0)), tone(above_c2(low + semitones), timbres[1].at(0.0)))
  expect heard(mixed(first, second)) is :unsteady(_, _)
}

test "only a sound with strong even harmonics may be an octave up" {
  expect series_of(tone(220.0, [0.2, 1.0])).may_be_octave_up
  expect not series_of(tone(220.0, [1.0, 0.5])).may_be_octave_up
}

expect find(Spectrum { partials: [], resolution_hz: 1.0 }) is none
