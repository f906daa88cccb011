// Decides what a recording holds. It knows nothing of the row, so it can't hear what it expects.
part presses

import ./audio { Rate, Recording }
import ./envelope { Envelope, Span, level_db, min_blocks }
import ./flight
import ./harmonics { Series }
import ./spectrum { Spectrum }
import ./steadiness
import ./tuning { cents_above }

pub data Tone { hz: F64, level_db: F64, may_be_octave_up: Bool }

// An unsteady take has a level if it's still plainly a pipe, and not noise or talk.
pub type Hearing =
  | steady(Tone)
  | silent
  | unsteady(flaw: Flaw, pipe_db: F64?)
  | unreadable(audio.Unreadable)

pub table Flaw    | text: Str {
  too_short       | "too short"
  noise           | "no clear pitch"
  wavers          | "the pitch wavers"
  fades           | "the tone fades or beats"
  several_pitches | "more than one pitch"
}

pub fn Hearing.tone(self) -> Tone? {
  if self is :steady(tone) { tone } else { none }
}

fn Hearing.pipe_db(self) -> F64? {
  if self is :unsteady(_, pipe_db) { pipe_db } else { @tone()?.level_db }
}

// In decibels from full scale.
const silence_db = -70.0

const max_pitch_spread_cents = 15.0
const min_harmonic_share = 0.2

// A tremulant keeps within a semitone, and a voice doesn't.
const max_waver_cents = 100.0

// Hum beats against a steady pipe as a quick waver does. So one counts only if it's this wide each
// way, and above the mains' 100 or 120 Hz.
const max_quick_swing_cents = 15.0
const min_quick_waver_hz = 125.0

// This is generous, since a steady treble swells and sinks as it meets its own echoes.
const max_level_spread_db = 15.0

// An even fade through that range loses 3.75 dB from each quarter of it to the next.
const min_fall_db = 3.0

// Two swells may be a key that was pressed again. More are a throb.
const max_swells = 2
const same_note_cents = 100.0

// One of a recording's separate sounds, as it's heard by itself. The samples are its middle.
data Sound {
  span: Span,
  samples: [F64],
  rate: Rate,
  spectrum: Spectrum,
  series: Series?,
  hearing: Hearing,
}

fn Sound.new(whole: Envelope, span: Span) -> Sound {
  samples = whole.samples_in(span.middle())
  partials = spectrum.of(samples, whole.rate)
  series = harmonics.find(partials)
  hearing: Hearing = if only_dies_away(whole.levels[span.from..], span.blocks()) {
    :unsteady(:fades, none)
  } else if series is some(found) and found.share >= min_harmonic_share {
    hear_tone(samples, whole.rate, found)
  } else {
    :unsteady(:noise, none)
  }

  Sound { span, samples, rate: whole.rate, spectrum: partials, series, hearing }
}

pub fn hear(recording: Recording) -> Hearing { hear_with_stretch(Envelope(recording)).0 }

// A recording may have several sounds, such as a spoken word and then the pipe. The longest steady
// one is the take, unless another steady one disagrees with it, or it's part of an unsteady note.
// This also returns the stretch of it that was measured.
pub fn hear_with_stretch(whole: Envelope) -> (Hearing, [F64]) {
  if whole.levels.all(level => level < silence_db) { return (:silent, []) }
  if whole.levels.size < min_blocks { return (:unsteady(:too_short, none), []) }
  if whole.held_db < silence_db { return (:silent, []) }

  sounds = held_sounds(whole)
  tones = sounds.filter_map(sound => sound.hearing.tone())
  note = sounds.first_where(sound => sound.hearing is :steady(_)) else sounds[0]
  pipe_db = note.hearing.pipe_db()
  agree = tones.all(tone => cents_above(tone.hz, tones[0].hz).abs() <= max_pitch_spread_cents)
  if not agree or flies(note, sounds, whole) {
    return (:unsteady(:several_pitches, pipe_db), note.samples)
  }

  if throbs(note, sounds, whole.levels) { return (:unsteady(:fades, pipe_db), note.samples) }
  if is_scrap(note, sounds) { return (:unsteady(:wavers, pipe_db), note.samples) }
  (note.hearing, note.samples)
}

// The longest comes first, since that has the best claim to be the note.
fn held_sounds(whole: Envelope) -> List<Sound> {
  runs = whole.loud_runs().filter(Span.is_held).map(span => Sound(whole, span))
  longest_first(with_presses_apart(runs, whole))
}

fn longest_first(take sounds: List<Sound>) -> List<Sound> {
  sounds.sort_by(sound => -sound.span.blocks())
  sounds
}

// Whether any sound holds the note's pitch and, in turn, one that's an overtone away.
fn flies(note: Sound, sounds: [Sound], whole: Envelope) -> Bool {
  series = note.series else return false
  sounds.any(
    sound => flight.is_in(whole.samples_in(whole.widened(sound.span)), whole.rate, series.hz)
  )
}

fn Sound.is_swell_of(self, note: Sound) -> Bool {
  @waver_around(note) is some(cents) and cents <= max_waver_cents
}

// A swell is separate from the last one if the level sank further between than a steady tone's may.
fn throbs(note: Sound, sounds: [Sound], levels: [F64]) -> Bool {
  if sounds.size <= max_swells { return false }

  parts = sounds.filter(sound => sound.is_swell_of(note)).map(sound => sound.span)
  var swells = 0, crest_db = -F64.infinity(), end = 0
  for part in parts.sorted_by(span => span.from) {
    has_sunk = levels[end..part.from].any(level => level < crest_db - max_level_spread_db)
    if swells == 0 or has_sunk { (swells, crest_db) = (swells + 1, -F64.infinity()) }
    for level in levels[part.from..part.to] { crest_db = max(crest_db, level) }
    end = part.to
  }

  swells > max_swells
}

// Whether the note wavers for longer than it's steady. Talk ranges over more than a semitone each
// way.
fn is_scrap(note: Sound, sounds: [Sound]) -> Bool {
  series = note.series else return false
  note.hearing is :steady(_) and sounds.any(sound => {
    sound.span.blocks() > note.span.blocks()
      and sound.waver_around(note) is some(cents)
      and cents <= 2.0 * same_note_cents
      and (cents > max_pitch_spread_cents or wavers_quickly(sound.samples, sound.rate, series))
  })
}

// How many cents a sound's pitch moves, or none if it isn't that note. It's followed by the note's
// harmonics, since a waver splits its own partials, which then suggest a false fundamental.
fn Sound.waver_around(self, note: Sound) -> F64? {
  if not @spectrum.resembles(note.spectrum, same_note_cents) { return none }

  // With too few cycles to follow, no movement shows.
  course = steadiness.follow(@samples, @rate, try note.series) else return 0.0
  course.pitch_spread_cents
}

fn hear_tone(samples: [F64], rate: Rate, series: Series) -> Hearing {
  course = steadiness.follow(samples, rate, series) else return :unsteady(:too_short, none)
  pipe_db: F64? = if course.pitch_spread_cents <= max_waver_cents {
    level_db(samples)
  } else {
    none
  }

  // These are written so that a spread that isn't a number fails them.
  if not (course.pitch_spread_cents <= max_pitch_spread_cents) {
    return :unsteady(:wavers, pipe_db)
  }

  if not (course.level_spread_db <= max_level_spread_db) { return :unsteady(:fades, pipe_db) }
  if not series.is_one_pitch() { return :unsteady(:several_pitches, pipe_db) }
  if wavers_quickly(samples, rate, series) { return :unsteady(:wavers, pipe_db) }

  :steady(Tone {
    hz: course.hz,
    level_db: steadiness.level_db(samples, rate, series),
    may_be_octave_up: series.may_be_octave_up,
  })
}

fn wavers_quickly(samples: [F64], rate: Rate, series: Series) -> Bool {
  is_split = may_be_split(series)
  if series.hz < min_quick_waver_hz and not is_split { return false }

  // Hum beats against one harmonic, where a waver moves them all, so the two strongest are asked.
  // Of a false series, only the strongest is sure to be where it's looked for.
  series.numbers.first_items(if is_split { 1 } else { 2 }).all(number => {
    steadiness.quick_swing_cents(samples, rate, series.hz, number) > max_quick_swing_cents
  })
}

const lowest_reeds_hz = 20.0
const min_reed_share = 0.85

// The partials that a waver splits off may suggest a false fundamental, far below them all. The
// lowest reeds can sound like that too, and their harmonics beat nearly as slowly as a waver, but
// they have nothing between them.
fn may_be_split(series: Series) -> Bool {
  is_lowest_reed = series.hz < lowest_reeds_hz and series.share >= min_reed_share
  not is_lowest_reed and series.numbers.all(number => number > 3)
}

// An echo falls from its start, where a pipe is held first. The run at the start of `levels` is too
// little of it to tell by, so this follows it down as far as a steady tone's level may move.
fn only_dies_away(levels: [F64], run_blocks: Int) -> Bool {
  faded_db = envelope.loudest_held(levels[..run_blocks]) - max_level_spread_db
  end = run_blocks + (levels[run_blocks..].find_where(level => level < faded_db) else return false)
  fading = levels[1..end]  // The sound fills only a part of its first block.
  quarters = List.filled_by(4, i => {
    quarter = fading[i * fading.size / 4..(i + 1) * fading.size / 4]
    quarter.sum() / F64(quarter.size)
  })

  [1, 2, 3].all(i => quarters[i] <= quarters[i - 1] - min_fall_db)
}
