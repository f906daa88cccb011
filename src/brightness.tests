import ./sample_sounds { heard, in_room, principal, quiet, word }
import ./synth { from_db, mixed, noise, raised, silence, tone, varying, wavering }

pub fn brightness_of(sound: [F64], filed_hz: F64) -> F64? { of(in_room(sound), filed_hz) }

pub fn expect_brightness(sound: [F64], hz: F64, expected_db: F64, tolerance_db: F64 = 0.1) {
  measured_db = brightness_of(sound, hz) else panic("not steady at that pitch")
  expect measured_db.is_near(expected_db, tolerance_db)
}

test "brightness is the overtones' power against the fundamental's" {
  hz = each(32.7, 261.6, 880.0)
  expect_brightness(tone(hz, principal), hz, F64(0.36 + 0.09 + 0.01).log10() * 10.0)
  expect_brightness(tone(hz, [0.1, 0.8, 0.6]), hz, 20.0)
}

test "a tone that's heard as two pitches has no brightness" {
  hollow = tone(32.7, [1.0, 0.0, 0.0, 0.0, 1.05])
  expect heard(hollow) is :unsteady(:several_pitches, _)
  expect brightness_of(hollow, 32.7) is none
}

test "brightness counts the 16th harmonic, and not the 17th" {
  expect_brightness(tone(110.0, [1.0] + List.filled(14, 0.0) + [0.1, 0.5]), 110.0, -20.0)
}

test "overtones that are each too faint to be a partial still add up" {
  expect_brightness(tone(110.0, [1.0] + List.filled(10, from_db(-35.0))), 110.0, -25.0)
}

test "brightness is kept between -30 and +30" {
  expect brightness_of(tone(220.0, [1.0, each(0.0, 0.02)]), 220.0) == -30.0
  expect brightness_of(tone(220.0, [each(0.0, 0.02), 0.8, 0.6]), 220.0) == 30.0
  expect_brightness(tone(220.0, [1.0, from_db(-29.0)]), 220.0, -29.0)
  expect_brightness(tone(220.0, [from_db(-29.0), 0.8, 0.6]), 220.0, 29.0)
}

test "hiss and hum make no pipe brighter or duller" {
  // D2's octave is about 3 Hz from the hum's third harmonic.
  hz = each(65.4, 73.4, 261.6, 1318.5)
  room = mixed(noise(0.015, 2.0, each(1..4)), tone(50.0, [0.2, 0.1, 0.1], 2.0))
  expect brightness_of(mixed(tone(hz, [1.0], 2.0), room), hz) == -30.0
  expect_brightness(mixed(tone(hz, [1.0, from_db(-15.0)], 2.0), room), hz, -15.0, 0.5)
}

test "a pitch that moves as far as a steady one may keeps its brightness" {
  hz = each(65.4, 220.0, 587.3)
  harmonics = [1.0, 0.6, 0.0, 0.0, 0.0, 0.8]
  glide = varying(2.0, harmonics, t => raised(hz, 12.0 * (t - 1.0)), _ => 1.0)
  moving = each(glide, wavering(hz, harmonics, 2.0, cents: 5.0))
  expect_brightness(moving, hz, 0.0, 0.5)
}

test "brightness leaves out a word before the pipe, and the pipe's speech" {
  speech = tone(220.0, [0.0, 1.0, 0.5], 0.15) + silence(1.0)
  expect_brightness(word(240.0) + quiet(0.3) + mixed(tone(220.0, [1.0, 0.1]), speech), 220.0, -20.0)
}

test "only a take that's steady within a cent of its filed pitch has a brightness" {
  cents = each(-1200.0, -1.1, -0.9, 0.9, 1.1)
  filed_hz = raised(220.0, cents)
  expect (brightness_of(tone(220.0, principal), filed_hz) is none) == (cents.abs() > 1.0)

  waver = wavering(220.0, principal, cents: 23.6)
  for flawed in [waver, noise(0.1), silence(1.0)] { expect brightness_of(flawed, 220.0) is none }
}
