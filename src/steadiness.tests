import ./synth { rate, tone, varying }

fn near(hz: F64, strongest: Int = 1) -> Series {
  Series { hz, numbers: [strongest], strongest, share: 1.0, purity: 1.0, may_be_octave_up: false }
}

fn course_of(samples: [F64], series: Series) -> Course {
  follow(samples, rate, series) else panic("too short")
}

test "a rough pitch is refined to a tenth of a cent" {
  hz = each(16.35, 110.0, 1046.5)
  course = course_of(tone(hz, [0.5, 1.0, 0.5], 2.0), near(hz * each(0.997, 1.003), 2))
  expect cents_above(course.hz, hz).abs() < 0.1
  expect course.pitch_spread_cents < 0.5 and course.level_spread_db < 0.1
}

test "a glide of 40 cents shows in the pitch" {
  course = course_of(varying(1.0, [1.0], t => 440.0 * (t / 30.0).exp2(), _ => 1.0), near(445.0))

  // The middle four fifths of it are 32 cents, and the first and last readings lie a cent inside.
  expect 29.0 < course.pitch_spread_cents < 31.0
}

test "a fade of 20 dB shows in the level" {
  course = course_of(varying(1.0, [1.0], _ => 440.0, t => F64(0.1).pow(t)), near(440.0))
  expect 15.0 < course.level_spread_db < 20.0
}

test "a few cycles aren't enough" {
  expect follow(tone(20.0, [1.0], each(0.1, 0.5)), rate, near(20.0)) is none
}
