// A recording's level from moment to moment, and where it's loud. Levels are in decibels from full
// scale, and are measured in blocks of 50 ms.
import ./audio { Rate, Recording }

const blocks_per_second = 20
const max_dip_blocks = 3

// A sound is held if it lasts this long, which a click or a dropped tool doesn't.
pub const min_blocks = 6

// A sound lasts while it's within this much of the loudest level that the recording holds.
const release_db = 9.0

// A pitch that's only just within `release_db` strays in and out of its sound, by this much.
const stray_db = 1.0

// The blocks from one up to another.
pub data Span { from: Int, to: Int }

pub fn Span.blocks(self) -> Int { @to - @from }

pub fn Span.is_held(self) -> Bool { @blocks() >= min_blocks }

// This leaves out a pipe's speech and its echo, which are out of tune.
pub fn Span.middle(self) -> Span {
  edge = min(@blocks() / 5, blocks_per_second / 2)
  Span { from: @from + edge, to: @to - edge }
}

pub type Envelope {
  pub readonly rate: Rate,
  pub readonly levels: List<F64>,
  pub readonly held_db: F64,  // The loudest level that's held.
  samples: [F64],
  block_size: Int,
}

pub fn Envelope.new(recording: Recording) -> Envelope {
  block_size = recording.rate / blocks_per_second
  levels = recording.samples.chunks(block_size).map(level_db)
  held_db = loudest_held(levels)
  Envelope { rate: recording.rate, levels, held_db, samples: recording.samples, block_size }
}

// The recording may end partway through its last block.
pub fn Envelope.samples_in(self, span: Span) -> [F64] {
  @samples[span.from * @block_size..].first_items(span.blocks() * @block_size)
}

pub fn Envelope.whole_blocks(self) -> Int { @samples.size / @block_size }

pub fn Envelope.is_loud(self, at: Int) -> Bool { @levels[at] >= @held_db - release_db }

// Each run of loud blocks, in order of time. A run goes on through a short dip, or else each crest
// of a throbbing tone would pass for a steady one.
pub fn Envelope.loud_runs(self) -> List<Span> {
  var runs = List<Span>()
  for at in 0..@levels.size {
    if not @is_loud(at) { continue }
    if runs.last() is some(run) and at - run.to <= max_dip_blocks {
      runs[runs.size - 1].to = at + 1
    } else {
      runs.push(Span { from: at, to: at + 1 })
    }
  }

  runs
}

// Takes in the blocks on each side that are only just too faint to be loud.
pub fn Envelope.widened(self, span: Span) -> Span {
  quiet_db = @held_db - release_db - stray_db
  var from = span.from, to = span.to
  while @levels.get(from - 1) is some(level) and level >= quiet_db { from -= 1 }
  while @levels.get(to) is some(level) and level >= quiet_db { to += 1 }
  Span { from, to }
}

pub fn level_db(samples: [F64]) -> F64 {
  10.0 * (samples.sum(value => value * value) / F64(samples.size)).log10()
}

pub fn loudest_held(levels: [F64]) -> F64 {
  var loudest = -F64.infinity()
  for end in min_blocks..=levels.size {
    var held = F64.infinity()
    for level in levels[end - min_blocks..end] { held = min(held, level) }
    loudest = max(loudest, held)
  }

  loudest
}
