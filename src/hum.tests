import math { tau }
import server/scenarios
import ./audio { Recording }
import ./commands { expect_preview, sine }
import ./hearing { hear }
import ./sample_sounds { Strength, heard, principal, word }
import ./synth { mixed, noise, rate, silence, tone, varying, wavering }

fn at_level(level_db: F64) -> Hearing {
  :steady(Tone { hz: 100.0, level_db, may_be_octave_up: false })
}

test "hum among pipes is silence, but a rank may grow much quieter toward the top" {
  expect without_background([
    at_level(-20.0),
    :silent,
    at_level(-55.0),
    at_level(-52.0),
    at_level(-22.0),
    at_level(-21.0),
  ]) == [at_level(-20.0), :silent, :silent, :silent, at_level(-22.0), at_level(-21.0)]
  fading = List.filled_by(25, i => at_level(-2.0 * F64(i)))
  expect without_background(fading) == fading
}

fn sounding(hz: F64, level_db: Int) -> Hearing {
  :steady(Tone { hz, level_db: F64(level_db), may_be_octave_up: false })
}

// The pipes rise by semitones from G2, which is within a quarter tone of a 100 Hz hum.
fn pipe_at(place: Int, level_db: Int) -> Hearing {
  sounding(98.0 * (F64(place) / 12.0).exp2(), level_db)
}

table Mains | hz: F64 {
  at_50     | 50.0
  at_60     | 60.0
  at_100    | 100.0
  at_120    | 120.0
  at_150    | 150.0
}

type Decibels = Int where 0 <= it <= 8
type Tries = Int where 1 <= it <= 12
type Dud = hum(Mains, Decibels, Tries) | noise
type Duds = List<Dud> where it.size <= 5
type Rank = List<(Decibels, Duds)> where 1 <= it.size <= 12

// Each pipe is up to 8 dB quieter than the last, and any duds may come before or after any pipe.
test "hum that's 25 dB below the pipes is silent, however much there is and wherever it comes" (
  first_duds: Duds,
  rank: Rank,
) {
  quietest = -rank.sum(((drop, _)) => drop)
  var takes = List<(Hearing, Hearing)>(), level = 0
  for dud in first_duds { takes += dud.takes(quietest) }
  for place, (drop, duds) in rank {
    level -= drop
    takes.push((pipe_at(place, level), pipe_at(place, level)))
    for dud in duds { takes += dud.takes(quietest) }
  }

  if each(true, false) { takes.reverse() }
  expect without_background(takes.map(pair => pair.0)) == takes.map(pair => pair.1)
}

// Each take as it's heard alone, and as it should be judged.
fn Dud.takes(self, pipe_db: Int) -> List<(Hearing, Hearing)> {
  match self {
    :hum(mains, below, tries) =>
      List.filled(tries, (sounding(mains.hz, pipe_db - 25 - below), Hearing.silent))
    :noise => [(Hearing.unsteady(:noise, none), Hearing.unsteady(:noise, none))]
  }
}

fn rank_at(levels: [Int]) -> List<Hearing> {
  List.filled_by(levels.size, place => pipe_at(place, levels[place]))
}

test "pipes keep their names beside an odd loud take, a change of gain or the end of a fade" {
  levels: List<Int> = each(
    [-40, -40, -10, -40, -40],
    [-10, -40, -40, -40, -40],
    [-40, -40, -40, -10, -40, -40, -40, -40, -10, -40, -40, -40],
    [-10, -10, -10, -10, -40, -40, -40, -40],
    [-10, -18, -26, -34, -42, -50, -58, -10],
    [-10, -16, -22, -28, -34, -40, -46, -10, -16, -22],
  )
  expect without_background(rank_at(levels)) == rank_at(levels)
}

test "faint tones between loud pipes are silent, whatever their pitches" {
  takes = rank_at([-10, -40, -40, -40, -40, -40, -10])
  expect without_background(takes) == [takes[0]] + List.filled(5, Hearing.silent) + [takes[6]]
}

test "hum beside one soft pipe is silent after many tries, as it is after one" {
  tries = each(1, 4, 50)
  (before, after) = (rank_at([-10, -10, -10]), [pipe_at(4, -22), pipe_at(5, -10), pipe_at(6, -10)])
  expect without_background(before + List.filled(tries, sounding(120.0, -42)) + after)
    == before + List.filled(tries, Hearing.silent) + after
}

test "a folder of nothing but hum can't be told from a quiet pipe" {
  hum = List.filled(each(0, 1, 5), sounding(100.0, -55))
  expect without_background(hum) == hum
}

test "a dead pipe's tries are hum that the proof covers" {
  takes = rank_at([-10, -14, -45, -42, -45, -12])
  tones = takes.filter_map(hearing => hearing.tone())
  claim is_hum_between_pipes(tones) and is_hum(takes[2], tones)
}

test "a dead pipe's hum is silent under a hiss of wind, or the thump of its key" {
  over = each(noise(0.0022, 2.0), silence(0.42) + noise(0.08, 0.03) + silence(1.55))
  hum = hear(Recording { rate, samples: mixed(tone(100.0, [0.05], 2.0), over) })
  (before, after) = (heard(tone(103.83, [1.0])), heard(tone(116.54, [1.0])))
  expect without_background([before, hum, after]) == [before, :silent, after]
}

test "hum is silent among pipes that waver" {
  (before, after) = (heard(wavering(92.5, principal)), heard(wavering(103.83, principal)))
  expect before is :unsteady(_, _) and after is :unsteady(_, _)
  expect without_background([before, heard(tone(100.0, [0.04])), after]) == [before, :silent, after]
}

// How a pipe that does sound may turn out.
type Speech = clear | tremulant(Strength) | throb | with_neighbor

fn Speech.samples(self, hz: F64) -> List<F64> {
  match self {
    :clear => tone(hz, principal)
    :tremulant(depth) => wavering(hz, principal, cents: 4.0 * F64(depth))
    :throb => varying(1.0, principal, _ => hz, t => 1.0 + 0.95 * (tau * 4.0 * t).sin())
    :with_neighbor => mixed(tone(hz, principal), tone(hz * 1.0595, [0.9, 0.5]))
  }
}

type Speeches = List<Speech> where 1 <= it.size <= 3

test "however the pipes around it sound, hum that's 25 dB below them is silent" (
  speeches: Speeches,
  hums: [(Mains, Decibels)?; 4],
) {
  var takes = List<(Hearing, Hearing)>()
  for place in 0..=speeches.size {
    if hums[place] is some((mains, below)) {
      takes.push((sounding(mains.hz, -48 - below), Hearing.silent))
    }

    pipe = heard((speeches.get(place) else break).samples(196.0 * (F64(place) / 12.0).exp2()))
    takes.push((pipe, pipe))
  }

  expect without_background(takes.map(pair => pair.0)) == takes.map(pair => pair.1)
}

test "soft pipes keep their names beside loud talk, and a scale does beside a loud unsteady pipe" {
  talk = heard(word())
  takes = each(
    [talk] + rank_at([-50]),
    [heard(wavering(92.5, principal))] + rank_at([-50, -50, -50, -50]),
  )
  expect without_background(takes) == takes
}

// A dead pipe's take has only the hum of the mains.
fn dead() -> List<u8> { sine(100.0, peak: 1.0) }

test "a dead pipe is missing, however often it was tried" with scenarios {
  expect_preview(
    "F2..A2",
    [sine(87.408), sine(92.392), dead(), dead(), dead(), dead(), sine(103.89), sine(110.0)],
    """
      Take   Key      Hz  Cents  Filed as       Remarks
      1.raw  F2    87.41   +2.0  041-F2.raw
      2.raw  F#2   92.39   -2.0  042-F#2.raw
      3.raw  -         -      -  unnamed/3.raw  silent
      4.raw  -         -      -  unnamed/4.raw  silent
      5.raw  -         -      -  unnamed/5.raw  silent
      6.raw  -         -      -  unnamed/6.raw  silent
      7.raw  G#2  103.89   +1.1  044-G#2.raw
      8.raw  A2   110.00    0.0  045-A2.raw

      8 takes: 4 chosen, 0 retakes, 4 unnamed
      Missing pipes: G2

      """,
  )
}

test "a folder may begin with hum" with scenarios {
  expect_preview(
    "F#2..B2",
    [dead(), dead(), dead(), dead(), dead(), sine(116.272), sine(123.68)],
    """
      Take   Key      Hz  Cents  Filed as       Remarks
      1.raw  -         -      -  unnamed/1.raw  silent
      2.raw  -         -      -  unnamed/2.raw  silent
      3.raw  -         -      -  unnamed/3.raw  silent
      4.raw  -         -      -  unnamed/4.raw  silent
      5.raw  -         -      -  unnamed/5.raw  silent
      6.raw  A#2  116.27   -4.0  046-A#2.raw
      7.raw  B2   123.68   +2.9  047-B2.raw

      7 takes: 2 chosen, 0 retakes, 5 unnamed
      Missing pipes: F#2..A2

      """,
  )
}

test "hum displaces no pipe, even where it outnumbers them" with scenarios {
  expect_preview(
    "G2..A#2",
    [sine(97.942), dead(), dead(), sine(110.0), dead(), dead(), dead()],
    """
      Take   Key      Hz  Cents  Filed as       Remarks
      1.raw  G2    97.94   -1.0  043-G2.raw
      2.raw  -         -      -  unnamed/2.raw  silent
      3.raw  -         -      -  unnamed/3.raw  silent
      4.raw  A2   110.00    0.0  045-A2.raw
      5.raw  -         -      -  unnamed/5.raw  silent
      6.raw  -         -      -  unnamed/6.raw  silent
      7.raw  -         -      -  unnamed/7.raw  silent

      7 takes: 2 chosen, 0 retakes, 5 unnamed
      Missing pipes: G#2, A#2

      """,
  )
}

test "a rank that grows gradually quieter keeps its names" with scenarios {
  expect_preview(
    "C4..G4",
    [
      sine(261.626, peak: 44.0),
      sine(277.183, peak: 29.0),
      sine(293.665, peak: 19.0),
      sine(311.127, peak: 12.0),
      sine(329.628, peak: 8.0),
      sine(349.228, peak: 5.0),
      sine(369.994, peak: 4.0),
      sine(391.995, peak: 2.0),
    ],
    """
      Take   Key      Hz  Cents  Filed as     Remarks
      1.raw  C4   261.63    0.0  060-C4.raw
      2.raw  C#4  277.18    0.0  061-C#4.raw
      3.raw  D4   293.66    0.0  062-D4.raw
      4.raw  D#4  311.13    0.0  063-D#4.raw
      5.raw  E4   329.63    0.0  064-E4.raw
      6.raw  F4   349.23    0.0  065-F4.raw
      7.raw  F#4  369.99    0.0  066-F#4.raw
      8.raw  G4   392.00    0.0  067-G4.raw

      8 takes: 8 chosen, 0 retakes, 0 unnamed
      Missing pipes: none

      """,
  )
}
