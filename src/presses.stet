// A loud run goes on through the silence between two quick presses of a key. The pipe starts again
// out of step with itself, which spoils every measure, so the two are parted.
part of hearing

// This fits inside a silence of 0.1 s, wherever that starts.
const min_silence_ms = 90

// A dip that goes this far down is a silence, whatever is left in it.
const sure_silence_db = 25.0

// In so short a time, a bass tone's pitch shows only roughly.
const dip_cents = 400.0

// Parts the longest run that's two presses, unless the take has a third. The sounds that it
// returns are in no set order.
fn with_presses_apart(take sounds: List<Sound>, whole: Envelope) -> List<Sound> {
  runs = longest_first(sounds)
  for at, run in runs {
    pressed = as_two_presses(run, whole) else continue
    others = runs[..at] + runs[at + 1..]
    if not has_third_press(pressed.note, others, whole) { return others + pressed.held }
  }

  runs
}

// The pieces of a run that are held, and the first steady one of those.
data TwoPresses { note: Sound, held: List<Sound> }

fn as_two_presses(run: Sound, whole: Envelope) -> TwoPresses? {
  from whole

  spans = between_silences(run, whole)
  if spans.size < 2 { return none }

  pieces = spans.map(span => Sound(whole, span))
  held = pieces.filter(piece => piece.span.is_held())
  note = try held.first_where(piece => piece.hearing is :steady(_))
  presses = pieces.filter(piece => piece.spectrum.resembles(note.spectrum, same_note_cents))
  if presses.size != 2 or not presses.all(press => press.is_press_of(note)) { return none }
  TwoPresses { note, held }
}

// A third press counts even if it's only a tap, which is too brief to be among the `others`.
fn has_third_press(note: Sound, others: [Sound], whole: Envelope) -> Bool {
  if others.any(other => other.is_swell_of(note)) { return true }

  taps = whole.loud_runs().filter(span => 1 < span.blocks() < min_blocks)
  taps.any(tap => Sound(whole, tap).is_swell_of(note))
}

// Each piece of a run that silence parts from the next.
fn between_silences(run: Sound, whole: Envelope) -> List<Span> {
  var pieces = List<Span>(), from = run.span.from, to = run.span.from
  for at in run.span.from..min(run.span.to, whole.whole_blocks()) {
    if not whole.is_loud(at) { continue }
    if at > to
        and run.stops_in(whole.samples_in(Span { from: to - 1, to: at + 1 }), whole.held_db) {
      pieces.push(Span { from, to })
      from = at
    }

    to = at + 1
  }

  pieces + [Span { from, to: run.span.to }]
}

// Whether a dip has a silence in it, with nothing left but the room's hiss or hum. In a throb's
// dip, the tone goes on.
fn Sound.stops_in(self, dip: [F64], held_db: F64) -> Bool {
  (size, step) = (@rate * min_silence_ms / 1000, @rate / 200)
  starts = List.filled_by((dip.size - size) / step + 1, i => i * step)
  start = starts.min_by(it => level_db(dip[it..][..size])) else panic("a dip spans three blocks")
  quietest = dip[start..][..size]
  left_db = level_db(quietest)
  if left_db >= held_db - max_level_spread_db { return false }
  if left_db <= held_db - sure_silence_db { return true }

  left = spectrum.of(quietest, @rate)
  left.partials.sum(partial => partial.share) < min_harmonic_share
    or not left.resembles(@spectrum, dip_cents)
}

// Of two presses that are only just long enough, one may fall short as it lies across the blocks.
fn Sound.is_press_of(self, note: Sound) -> Bool {
  (some(series), some(held)) = (note.series, note.hearing.tone()) else return false
  is_alike = match @hearing {
    :steady(tone) => cents_above(tone.hz, held.hz).abs() <= max_pitch_spread_cents
    else => @hearing is :unsteady(:too_short, _)
  }

  if not is_alike or @span.blocks() < min_blocks - 1 { return false }

  // It may be two presses itself, with a gap that's too brief to be a silence.
  amplitudes = steadiness.amplitudes(@samples, @rate, series.hz, series.strongest, @rate / 100)
  (some(least), some(most)) =
    (amplitudes.min_by(it => it), amplitudes.max_by(it => it)) else return false
  20.0 * (most / least).log10() <= max_level_spread_db
}
