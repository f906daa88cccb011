// When a tone's pitch moves too much for it to be named, and when it doesn't.
import math { tau }
import server/scenarios
import ./audio { Recording }
import ./commands { c4, c_sharp_4, expect_unsteady }
import ./hearing { Hearing, hear }
import ./sample_sounds { Semitones, Tenths, Timbre, above_c2, heard, is_at, principal, quiet }
import ./synth { mixed, raised, rate, silence, tone, varying, wavering }

test "a glide or a wide tremulant gets no pitch" {
  hz = each(65.4, 440.0, 2093.0)
  cents = each(30.0, 100.0, 700.0)
  expect heard(varying(1.5, principal, t => raised(hz, t * cents), _ => 1.0)) is :unsteady(_, _)
  expect heard(wavering(hz, principal, 1.5, cents)) is :unsteady(_, _)
}

test "the slight wander of a real pipe is steady" {
  hz = each(65.4, 440.0, 3520.0)
  expect is_at(
    heard(varying(2.0, principal, t => hz * (1.0 + 0.002 * (tau * 3.0 * t).sin()), _ => 1.0)),
    hz,
  )
}

type Depth = Int where 25 <= it <= 60  // In cents, each way.
type Pace = Int where 20 <= it <= 70   // In wavers to 10 s.
type Offset = Int where -30 <= it <= 30

// Below the tenor, a quick waver doesn't show even when it's alone.
data Waver { key: Semitones, depth: Depth, pace: Pace, is_bright: Bool } where 12 <= key <= 48

fn Waver.timbre(self) -> List<F64> {
  if @is_bright { [0.5, 1.0, 0.7] } else { principal }
}

// Hears the waver, this many cents from its note, and that note held steady before or after it.
fn Waver.heard_with_note(self, offset: Int, seconds: F64, steady_seconds: F64) -> Hearing {
  hz = above_c2(@key)
  waver = wavering(raised(hz, F64(offset)), @timbre(), seconds, F64(@depth), 0.1 * F64(@pace))
  (steady, gap) = (tone(hz, @timbre(), steady_seconds), quiet(0.3))
  heard(if each(true, false) { waver + gap + steady } else { steady + gap + waver })
}

test "a note is unsteady if it wavers for longer than it's steady, and only then" (
  waver: Waver,
  offset: Offset,
  lengths: (Tenths, Tenths),
) {
  short = 0.8 + 0.05 * F64(lengths.0)
  long = short + 0.15 + 0.1 * F64(lengths.1)
  expect waver.heard_with_note(offset, long, short) is :unsteady(:wavers, some(_))
  expect is_at(waver.heard_with_note(offset, short, long), above_c2(waver.key))
}

test "a long waver of some other note is passed over" (waver: Waver) {
  offset = each(-200, 200, 700, 1200)
  expect is_at(waver.heard_with_note(offset, 1.5, 0.6), above_c2(waver.key))
}

test "a waver at the octave isn't the note's, even if that's its strongest harmonic" {
  waver = Waver { key: 48, depth: 25, pace: 20, is_bright: true }
  expect is_at(waver.heard_with_note(1200, 1.5, 0.6), above_c2(48))
}

test "a steady scrap after a long waver displaces no good take" with scenarios {
  scrap = wavering(c4, [1.0], 2.0, cents: 40.0, pace: 5.3) + silence(0.4) + tone(260.42, [1.0], 0.5)
  settled = wavering(c_sharp_4, [1.0], 0.5, cents: 40.0, pace: 5.3)
    + silence(0.4)
    + tone(c_sharp_4, [1.0], 1.0)
  expect_unsteady(scrap, settled, "the pitch wavers")
}

type Swing = Int where 20 <= it <= 50       // In cents, each way.
type QuickPace = Int where 50 <= it <= 120  // In wavers to 10 s.

test "from 130 Hz up, a swing of any pace wavers if it's wide, and is steady if it's slight" (
  key: Semitones,
  timbre: Timbre,
  swing: Swing,
  quick: QuickPace,
  longer: Tenths,
) {
  (hz, pace) = (130.0 * (F64(key) / 18.0).exp2(), 0.1 * F64(quick))
  wide = wavering(hz, timbre.at(0.0), 0.4 + 0.1 * F64(longer), F64(swing), pace)
  expect heard(wide) is :unsteady(_, _)
  expect is_at(heard(wavering(hz, timbre.at(0.0), 2.0, cents: 4.0, pace: pace)), hz)
}

test "the narrowest quick waver is called one, alone or beside a steady scrap" {
  hz = each(130.0, 329.63)
  quick = wavering(hz, Timbre.open.at(0.0), 1.5, cents: 20.0, pace: F64(each(5..=12)))
  expect heard(quick) is :unsteady(:wavers, some(_))
  expect heard(quick + quiet(0.3) + tone(hz, principal, 0.6)) is :unsteady(:wavers, some(_))
}

test "the partials that a quick waver splits off aren't taken for a bass pipe's" {
  samples = each(
    wavering(140.0, Timbre.quintadena.at(0.0), 0.8, cents: 30.0, pace: 10.0),
    wavering(180.0, Timbre.quintadena.at(0.0), 2.0, cents: 30.0, pace: 10.0),
    wavering(151.65, Timbre.quintadena.at(0.0), 0.6, cents: 27.0, pace: 8.4),
    wavering(1608.0, Timbre.flute.at(0.0), 0.8, cents: 38.64, pace: 8.0),
  )
  expect hear(Recording { rate, samples }) is :unsteady(_, _) and heard(samples) is :unsteady(_, _)
}

test "neither hum beside the fundamental, nor the lowest reed's own harmonics, are a quick waver" {
  expect is_at(heard(mixed(tone(130.81, principal, 2.0), tone(120.0, [0.115], 2.0))), 130.81)

  reed = List.filled(8, 0.0) + [0.7, 0.8, 0.9, 0.95, 1.0, 0.95, 0.9, 0.8, 0.7, 0.5]
  hz = each(15.29, 16.35, 17.32)
  expect is_at(heard(tone(hz, reed, 3.0)), hz)
}

test "a quick waver displaces no good take" with scenarios {
  (hz, cents, pace) = each((c4, 30.0, 12.0), (c_sharp_4, 20.0, 11.0))
  quick = wavering(hz, [1.0, 0.6, 0.3], 2.0, cents, pace)
  expect_unsteady(quick, tone(c_sharp_4, [1.0], 0.6), "the pitch wavers")
}
