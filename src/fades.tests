// When a tone's level moves too much for it to be named, as in a throb or an echo.
import math { tau }
import server/scenarios
import ./audio { Recording }
import ./commands { c4, c_sharp_4, expect_unsteady }
import ./hearing { hear }
import ./sample_sounds { Semitones, Tenths, above_c2, heard, is_at, principal, quiet }
import ./synth { from_db, rate, silence, tone, varying, wavering }

test "a level may swing as it does in a church, but not so far that the tone drops out" {
  swinging = varying(2.0, [1.0], _ => 1046.5, t => 1.0 + 0.6 * (tau * 2.5 * t).sin())
  expect is_at(heard(swinging), 1046.5)
  throbbing = varying(2.0, [1.0], _ => 1046.5, t => 1.0 + 0.95 * (tau * 2.5 * t).sin())
  expect heard(throbbing) is :unsteady(:fades, _)
}

type Swell = smooth | beating | struck

// The level in decibels, this far through a swell that starts and ends `depth` below its crest.
fn Swell.level_db(self, part: F64, depth: F64) -> F64 {
  match self {
    :smooth => -depth * (1.0 + (tau * part).cos()) / 2.0
    :beating => max(-depth, 20.0 * (tau * part / 2.0).sin().log10())
    :struck => -depth * max(1.0 - 10.0 * part, 2.0 * part - 0.8).clamp(0.0, 1.0)
  }
}

type Swells = Int where 3 <= it <= 5
type Period = Int where 8 <= it <= 25  // In tenths of a second.

// A quicker beat has only brief dips, which are passed over.
data Throb { swell: Swell, swells: Swells, period: Period, key: Semitones }
  where swell is not :beating or period >= 12

fn Throb.samples(self, depth: Int) -> List<F64> {
  (seconds, hz) = (0.1 * F64(@period), above_c2(@key))
  varying(
    F64(@swells) * seconds,
    [1.0],
    _ => hz,
    t => {
      from_db(@swell.level_db(t / seconds - (t / seconds).floor(), F64(depth)))
    },
  )
}

type Deep = Int where 18 <= it <= 40
type Shallow = Int where 0 <= it <= 13

test "a throb of any shape and pace is unsteady if it's deep, and steady if it's shallow" (
  throb: Throb,
  deep: Deep,
  shallow: Shallow,
) {
  expect hear(Recording { rate, samples: throb.samples(deep) }) is :unsteady(:fades, _)
  expect is_at(hear(Recording { rate, samples: throb.samples(shallow) }), above_c2(throb.key))
}

test "brief dips, and another note's waver, aren't swells" {
  stretch = tone(440.0, principal, 1.5)
  between = each(quiet(0.1), quiet(0.3) + wavering(330.0, principal) + quiet(0.3))
  expect is_at(heard(stretch + between + stretch + quiet(0.1) + stretch), 440.0)
}

test "a slow, deep throb displaces no good take, and a key may be pressed twice" with scenarios {
  throb = varying(4.8, [1.0], _ => c4, t => from_db(-12.5 - 12.5 * (tau * t / 1.2).cos()))
  twice = tone(c_sharp_4, [1.0], 0.6) + silence(0.4) + tone(c_sharp_4, [1.0], 1.0)
  expect_unsteady(throb, twice, "the tone fades or beats")
}

test "an echo that only dies away gets no pitch" {
  echo = varying(3.0, principal, _ => 277.18, t => F64(0.1).pow(t))
  expect hear(Recording { rate, samples: echo }) is :unsteady(:fades, _)
}

// In decibels a second: from a cathedral's echo to a chapel's, and what a held pipe may lose.
type Decay = Int where 8 <= it <= 60
type Sag = Int where 0 <= it <= 2

fn released(held_seconds: F64, sag: Sag, decay: Decay) -> List<F64> {
  varying(
    held_seconds + 30.0 / F64(decay),
    principal,
    _ => 220.0,
    t => {
      fall_db = F64(sag) * min(t, held_seconds) + F64(decay) * max(t - held_seconds, 0.0)
      F64(10.0).pow(-fall_db / 20.0)
    },
  )
}

test "in any echo, a pipe is steady if it's held for a second, and not if it's only tapped" (
  decay: Decay,
  longer: Tenths,
  sag: Sag,
) {
  expect is_at(heard(released(1.0 + 0.1 * F64(longer), sag, decay)), 220.0)
  expect heard(released(each(0.01, 0.1), 0, decay)) is :unsteady(_, _)
}
