import math { tau }
import ./sample_sounds {
  Semitones, Strength, Tenths, Timbre, above_c2, heard, is_at, principal, quiet, synth_db, word,
}
import ./synth { from_db, mixed, noise, raised, rate, silence, tone, varying, wavering }

test "a pipe is measured to half a cent, over noise and hum" {
  hz = each(16.35, 32.7, 73.4, 261.6, 1318.5, 3520.0)
  room = mixed(noise(0.005, 2.0), tone(50.0, [0.03, 0.03], 2.0))
  expect is_at(heard(mixed(tone(hz, principal, 2.0), room)), hz)
}

test "a pipe that speaks flat and rings on is measured where it has settled" {
  expect is_at(
    heard(
      varying(
        2.0,
        principal,
        t => 220.0 - 10.0 * (-t / 0.06).exp(),
        t => min(1.0, (6.0 * (1.5 - t)).exp()),
      )
    ),
    220.0,
  )
}

test "a loud knock or a spoken word before the pipe is passed over" {
  before = each(noise(0.5, 0.1), word())
  expect is_at(heard(before + quiet(0.3) + tone(440.0, principal)), 440.0)
}

test "the level is the tone's own" {
  expect heard(tone(440.0, [1.0])).tone()?.level_db.to_fixed(1) == "-23.0"
}

// Something other than the pipe that a take of 2 s may hold.
type Intruder = hiss(Strength) | thump(Strength, Tenths) | mains(Strength)

fn Intruder.samples(self) -> List<F64> {
  match self {
    :hiss(strength) => noise(0.007 * F64(strength), 2.0)
    :thump(strength, at) =>
      silence(0.1 * F64(at) + 0.02) + noise(0.1 * F64(strength), 0.03) + silence(2.0)
    :mains(strength) => tone(50.0, [0.05 * F64(strength)], 2.0)
  }
}

test "whatever else a take holds, a steady tone's level is its own" (
  intruder: Intruder,
  overtones: [Strength; 3],
) {
  amplitudes: List<F64> = [1.0] + overtones.map(strength => 0.15 * F64(strength))
  hz = each(146.8, 659.3)
  pipe = tone(hz, amplitudes, 2.0)
  measured = hear(Recording { rate, samples: mixed(pipe, intruder.samples()) }).tone() else return

  // A pipe that's heard an octave high has just its even harmonics.
  own: List<F64> = if measured.hz > 1.5 * hz { [amplitudes[1], amplitudes[3]] } else { amplitudes }

  // A thump, which is up to 20 dB above the pipe, may hide its weaker harmonics.
  audible = if intruder is :thump(_, _) { own.filter(level => level > 0.7) } else { own }
  expect synth_db(audible) - 0.5 < measured.level_db < synth_db(own) + 0.5
}

test "nothing, or next to nothing, is silent" {
  expect hear(Recording { rate, samples: noise(each(0.0, 0.0001), each(0.0, 0.01, 1.0)) })
    == :silent
  expect hear(Recording { rate, samples: tone(440.0, [0.001]) }) == :silent
}

test "a click in a silent recording is silent" {
  expect hear(Recording { rate, samples: silence(0.5) + noise(0.5, 0.1) + silence(0.5) }) == :silent
}

test "noise gets no pitch" {
  expect heard(noise(0.1, seed: each(1..20))) is :unsteady(:noise, _)
}

test "a rumble gets no pitch" {
  var samples = noise(0.01, 2.0, each(1..20))
  for i in 1..samples.size { samples[i] += 0.99 * samples[i - 1] }
  expect heard(samples) is :unsteady(_, _)
}

test "a glide or a wide tremulant gets no pitch" {
  hz = each(65.4, 440.0, 2093.0)
  cents = each(30.0, 100.0, 700.0)
  expect heard(varying(1.5, principal, t => raised(hz, t * cents), _ => 1.0)) is :unsteady(_, _)
  expect heard(wavering(hz, principal, 1.5, cents)) is :unsteady(_, _)
}

test "the slight wander of a real pipe is steady" {
  hz = each(65.4, 440.0, 3520.0)
  expect is_at(
    heard(varying(2.0, principal, t => hz * (1.0 + 0.002 * (tau * 3.0 * t).sin()), _ => 1.0)),
    hz,
  )
}

test "a level may swing as it does in a church, but not so far that the tone drops out" {
  swinging = varying(2.0, [1.0], _ => 1046.5, t => 1.0 + 0.6 * (tau * 2.5 * t).sin())
  expect is_at(heard(swinging), 1046.5)
  throbbing = varying(2.0, [1.0], _ => 1046.5, t => 1.0 + 0.95 * (tau * 2.5 * t).sin())
  expect heard(throbbing) is :unsteady(:fades, _)
}

type Swell = smooth | beating | struck

// The level in decibels, this far through a swell that starts and ends `depth` below its crest.
fn Swell.level_db(self, part: F64, depth: F64) -> F64 {
  match self {
    :smooth => -depth * (1.0 + (tau * part).cos()) / 2.0
    :beating => max(-depth, 20.0 * (tau * part / 2.0).sin().log10())
    :struck => -depth * max(1.0 - 10.0 * part, 2.0 * part - 0.8).clamp(0.0, 1.0)
  }
}

type Swells = Int where 3 <= it <= 5
type Period = Int where 8 <= it <= 25  // In tenths of a second.

// A quicker beat has only brief dips, which are passed over.
data Throb { swell: Swell, swells: Swells, period: Period, key: Semitones }
  where swell is not :beating or period >= 12

fn Throb.samples(self, depth: Int) -> List<F64> {
  (seconds, hz) = (0.1 * F64(@period), above_c2(@key))
  varying(
    F64(@swells) * seconds,
    [1.0],
    _ => hz,
    t => {
      from_db(@swell.level_db(t / seconds - (t / seconds).floor(), F64(depth)))
    },
  )
}

type Deep = Int where 18 <= it <= 40
type Shallow = Int where 0 <= it <= 13

test "a throb of any shape and pace is unsteady if it's deep, and steady if it's shallow" (
  throb: Throb,
  deep: Deep,
  shallow: Shallow,
) {
  expect hear(Recording { rate, samples: throb.samples(deep) }) is :unsteady(:fades, _)
  expect is_at(hear(Recording { rate, samples: throb.samples(shallow) }), above_c2(throb.key))
}

test "brief dips, and another note's waver, aren't swells" {
  stretch = tone(440.0, principal, 1.5)
  between = each(quiet(0.1), quiet(0.3) + wavering(330.0, principal) + quiet(0.3))
  expect is_at(heard(stretch + between + stretch + quiet(0.1) + stretch), 440.0)
}

type Depth = Int where 25 <= it <= 60  // In cents, each way.
type Pace = Int where 20 <= it <= 70   // In wavers to 10 s.
type Offset = Int where -30 <= it <= 30

// Below the tenor, a quick waver doesn't show even when it's alone.
data Waver { key: Semitones, depth: Depth, pace: Pace, is_bright: Bool } where 12 <= key <= 48

fn Waver.timbre(self) -> List<F64> {
  if @is_bright { [0.5, 1.0, 0.7] } else { principal }
}

// Hears the waver, this many cents from its note, and that note held steady before or after it.
fn Waver.heard_with_note(self, offset: Int, seconds: F64, steady_seconds: F64) -> Hearing {
  hz = above_c2(@key)
  waver = wavering(raised(hz, F64(offset)), @timbre(), seconds, F64(@depth), 0.1 * F64(@pace))
  (steady, gap) = (tone(hz, @timbre(), steady_seconds), quiet(0.3))
  heard(if each(true, false) { waver + gap + steady } else { steady + gap + waver })
}

test "a note is unsteady if it wavers for longer than it's steady, and only then" (
  waver: Waver,
  offset: Offset,
  lengths: (Tenths, Tenths),
) {
  short = 0.8 + 0.05 * F64(lengths.0)
  long = short + 0.15 + 0.1 * F64(lengths.1)
  expect waver.heard_with_note(offset, long, short) is :unsteady(:wavers, some(_))
  expect is_at(waver.heard_with_note(offset, short, long), above_c2(waver.key))
}

type Swing = Int where 20 <= it <= 50       // In cents, each way.
type QuickPace = Int where 50 <= it <= 120  // In wavers to 10 s.

test "from 130 Hz up, a swing of any pace wavers if it's wide, and is steady if it's slight" (
  key: Semitones,
  timbre: Timbre,
  swing: Swing,
  quick: QuickPace,
  longer: Tenths,
) {
  (hz, pace) = (130.0 * (F64(key) / 18.0).exp2(), 0.1 * F64(quick))
  wide = wavering(hz, timbre.at(0.0), 0.4 + 0.1 * F64(longer), F64(swing), pace)
  expect heard(wide) is :unsteady(_, _)
  expect is_at(heard(wavering(hz, timbre.at(0.0), 2.0, cents: 4.0, pace: pace)), hz)
}

test "the narrowest quick waver is called one, alone or beside a steady scrap" {
  hz = each(130.0, 329.63)
  quick = wavering(hz, Timbre.open.at(0.0), 1.5, cents: 20.0, pace: F64(each(5..=12)))
  expect heard(quick) is :unsteady(:wavers, some(_))
  expect heard(quick + quiet(0.3) + tone(hz, principal, 0.6)) is :unsteady(:wavers, some(_))
}

test "the partials that a quick waver splits off aren't taken for a bass pipe's" {
  samples = each(
    wavering(140.0, Timbre.quintadena.at(0.0), 0.8, cents: 30.0, pace: 10.0),
    wavering(180.0, Timbre.quintadena.at(0.0), 2.0, cents: 30.0, pace: 10.0),
    wavering(151.65, Timbre.quintadena.at(0.0), 0.6, cents: 27.0, pace: 8.4),
    wavering(1608.0, Timbre.flute.at(0.0), 0.8, cents: 38.64, pace: 8.0),
  )
  expect hear(Recording { rate, samples }) is :unsteady(_, _) and heard(samples) is :unsteady(_, _)
}

test "neither hum beside the fundamental, nor the lowest reed's own harmonics, are a quick waver" {
  expect is_at(heard(mixed(tone(130.81, principal, 2.0), tone(120.0, [0.115], 2.0))), 130.81)

  reed = List.filled(8, 0.0) + [0.7, 0.8, 0.9, 0.95, 1.0, 0.95, 0.9, 0.8, 0.7, 0.5]
  hz = each(15.29, 16.35, 17.32)
  expect is_at(heard(tone(hz, reed, 3.0)), hz)
}

test "a long waver of some other note is passed over" (waver: Waver) {
  offset = each(-200, 200, 700, 1200)
  expect is_at(waver.heard_with_note(offset, 1.5, 0.6), above_c2(waver.key))
}

test "a waver at the octave isn't the note's, even if that's its strongest harmonic" {
  waver = Waver { key: 48, depth: 25, pace: 20, is_bright: true }
  expect is_at(waver.heard_with_note(1200, 1.5, 0.6), above_c2(48))
}

test "long talk or noise is passed over, even if it crosses the pipe's pitch" {
  talk = varying(2.0, principal, t => 123.47 * ((9.0 * t).sin() / 4.0).exp2(), _ => 1.0)
  before = each(talk, noise(0.08, 2.0))
  expect is_at(heard(before + quiet(0.3) + tone(123.47, principal)), 123.47)
}

test "an echo that only dies away gets no pitch" {
  echo = varying(3.0, principal, _ => 277.18, t => F64(0.1).pow(t))
  expect hear(Recording { rate, samples: echo }) is :unsteady(:fades, _)
}

// In decibels a second: from a cathedral's echo to a chapel's, and what a held pipe may lose.
type Decay = Int where 8 <= it <= 60
type Sag = Int where 0 <= it <= 2

fn released(held_seconds: F64, sag: Sag, decay: Decay) -> List<F64> {
  varying(
    held_seconds + 30.0 / F64(decay),
    principal,
    _ => 220.0,
    t => {
      fall_db = F64(sag) * min(t, held_seconds) + F64(decay) * max(t - held_seconds, 0.0)
      F64(10.0).pow(-fall_db / 20.0)
    },
  )
}

test "in any echo, a pipe is steady if it's held for a second, and not if it's only tapped" (
  decay: Decay,
  longer: Tenths,
  sag: Sag,
) {
  expect is_at(heard(released(1.0 + 0.1 * F64(longer), sag, decay)), 220.0)
  expect heard(released(each(0.01, 0.1), 0, decay)) is :unsteady(_, _)
}

test "a blip gets no pitch" {
  expect hear(Recording { rate, samples: tone(440.0, principal, 0.1) }) is :unsteady(:too_short, _)
  expect heard(tone(440.0, principal, 0.1)) is :unsteady(_, _)
}

test "any samples can be heard without a panic" (pattern: List<i8>, size: u16) {
  if pattern.is_empty() { return }
  samples = List.filled_by(Int(size) / 32, i => F64(pattern[i % pattern.size]) / 128.0)
  if hear(Recording { rate: 1000, samples }) is :steady(tone) { expect 0.0 < tone.hz < 1000.0 }
}
