// Judges each pipe of a session against the rest of its rank. The figures are worked out in whole
// numbers, since with floats a half would round either way as the rank's pitch or gain moved.
part progress, specs/progress, proofs/survey, proofs/progress

import ./keys { Key }

// Of a cent or a decibel. Within this range, a float's six decimals convert exactly.
pub type Millionths = Int where -1_000_000_000_000_000 <= it <= 1_000_000_000_000_000

pub fn millionths(value: F64) -> Millionths? { Millionths.of(try (value * 1e6).round().to_int()) }

const tenth = 100_000

// A figure is shown in steps of this many tenths.
pub table Measure | step: Int | above: Str | below: Str {
  cents           | 1         | "sharp"    | "flat"
  level           | 1         | "loud"     | "soft"
  brightness      | 10        | "bright"   | "dull"
}

// There's no brightness if the take is lost or changed.
pub data Values { cents: Millionths, level: Millionths, brightness: Millionths? }

pub type Status = missing | off_pitch(how: Text) | counts(Values)
pub data Pipe { key: Key, status: Status }

pub type Limit = F64 where 0.0 < it <= 100.0, "must be a number above 0 and at most 100"
pub data Limits { cents: Limit, db: Limit }

// A figure as it's shown.
pub data Figure { tenths: Int, stands_out: Bool }
pub data Figures { cents: Figure, level: Figure?, brightness: Figure?, is_take_lost: Bool }

pub type Finding = missing | off_pitch(how: Text) | counts(Figures)
pub data Line { key: Key, finding: Finding }

// The pipes and the limits are kept so that a part of the session can be judged again.
pub data Survey {
  lines: List<Line>,
  pitch_tenths: Int,
  scatter_tenths: Int,
  pipes: List<Pipe>,
  limits: Limits,
}

const min_pipes = 3
const min_neighbors = 3
const neighbors_per_side = 3
const max_semitones = 6

// The pipes are from the lowest key up. Returns none if too few of them count.
pub fn of(pipes: [Pipe], limits: Limits) -> Survey? {
  claim (result is none) == (pipes.count(pipe => pipe.status is :counts(_)) < 3)
  claim if result is some(found) {
    found.lines.size == pipes.size and every i, pipe in pipes { describes(found.lines[i], pipe) }
  }

  errors = pipes.filter_map(pipe => pipe.value(:cents))
  if errors.size < min_pipes { return none }

  twice_pitch = twice_median(errors)
  twice_distances = errors.sum(error => (2 * error - twice_pitch).abs())
  Survey {
    lines: pipes.map(pipe => Line { key: pipe.key, finding: finding_of(pipe, pipes, limits) }),
    pitch_tenths: rounded_ratio(twice_pitch, 2 * tenth),
    scatter_tenths: rounded_ratio(twice_distances, 2 * tenth * errors.size),
    pipes,
    limits,
  }
}

// A pipe has figures just if it counts, and none for brightness unless its take was measured.
spec fn describes(line: Line, pipe: Pipe) -> Bool {
  line.key == pipe.key and match pipe.status {
    :missing => line.finding is :missing
    :off_pitch(how) => line.finding is :off_pitch(shown) and shown == how
    :counts(values) => line.finding is :counts(figures)
      and figures.is_take_lost == (values.brightness is none)
      and (figures.brightness is none or not figures.is_take_lost)
  }
}

// Warmth moves every error alike, and gain every level. Neither changes what's found of any pipe.
pub proof fn warmth_and_gain_change_nothing(
  pipes: [Pipe],
  moved: [Pipe],
  warmth: Int,
  gain: Int,
  limits: Limits,
) {
  require moved.size == pipes.size
  require every i in 0..pipes.size { is_moved(pipes[i], moved[i], warmth, gain) }

  claim of(moved, limits)?.lines == of(pipes, limits)?.lines

  prove every at in 0..pipes.size {
    finding_of(moved[at], moved, limits) == finding_of(pipes[at], pipes, limits)
  } by {
    finding_stays(pipes, moved, warmth, gain, at, limits)
  }
}

pub spec fn is_moved(pipe: Pipe, moved: Pipe, warmth: Int, gain: Int) -> Bool {
  moved.key == pipe.key and match (pipe.status, moved.status) {
    (:counts(was), :counts(now)) => now.cents == was.cents + warmth
      and now.level == was.level + gain
      and now.brightness == was.brightness
    else => moved.status == pipe.status
  }
}

fn Pipe.value(self, measure: Measure) -> Int? {
  :counts(values) = @status else return none
  match measure {
    :cents => values.cents
    :level => values.level
    :brightness => try values.brightness
  }
}

fn finding_of(pipe: Pipe, pipes: [Pipe], limits: Limits) -> Finding {
  match pipe.status {
    :missing => :missing
    :off_pitch(how) => :off_pitch(how)
    :counts(values) => :counts(Figures {
      cents: median_figure(margins(pipe, pipes, :cents), :cents, limits.cents),
      level: among_neighbors(pipe.key, margins(pipe, pipes, :level), :level, limits.db),
      brightness: among_neighbors(
        pipe.key,
        margins(pipe, pipes, :brightness),
        :brightness,
        limits.db,
      ),
      is_take_lost: values.brightness is none,
    })
  }
}

// How far a pipe is above the one at this key. Its value less the others' median is the median of
// these, and they stay the same when the whole rank moves.
data Margin { key: Key, millionths: Int }

fn margins(pipe: Pipe, pipes: [Pipe], measure: Measure) -> List<Margin> {
  pipes.filter_map(other => Margin {
    key: other.key,
    millionths: (try pipe.value(measure)) - (try other.value(measure)),
  })
}

fn among_neighbors(key: Key, all: [Margin], measure: Measure, limit: Limit) -> Figure? {
  below = all.filter(margin => key - max_semitones <= margin.key < key)
  above = all.filter(margin => key < margin.key <= key + max_semitones)
  nearest = below.last_items(neighbors_per_side) + above.first_items(neighbors_per_side)
  if nearest.size < min_neighbors { none } else { median_figure(nearest, measure, limit) }
}

fn median_figure(among: [Margin], measure: Measure, limit: Limit) -> Figure {
  twice = twice_median(among.map(margin => margin.millionths))
  tenths = measure.step * rounded_ratio(twice, 2 * tenth * measure.step)
  Figure { tenths, stands_out: F64(tenths.abs()) / 10.0 > limit }
}

// Doubling it keeps the mean of the middle two whole.
fn twice_median(values: [Int]) -> Int {
  rising = values.sorted()
  rising[(rising.size - 1) / 2] + rising[rising.size / 2]
}

// Halves go away from zero.
fn rounded_ratio(amount: Int, unit: Int) -> Int {
  amount.mul_div(1, unit, :half_up) else panic("a unit is above 0")
}

pub fn Finding.figure(self, measure: Measure) -> Figure? {
  :counts(figures) = self else return none
  match measure {
    :cents => figures.cents
    :level => figures.level
    :brightness => figures.brightness
  }
}

pub fn Finding.remark(self, measure: Measure) -> Str? {
  figure = try @figure(measure)
  if not figure.stands_out {
    none
  } else if figure.tenths > 0 {
    measure.above
  } else {
    measure.below
  }
}

fn Finding.stands_out(self) -> Bool {
  claim result == has_fault(self)

  self is :off_pitch(_) or Measure.all.any(measure => @remark(measure) is not none)
}

pub fn Survey.to_look_at(self) -> List<Key> {
  claim every key: Key { result.has(key) == is_listed(self, key) }

  @lines.filter(line => line.finding.stands_out()).map(line => line.key)
}

spec fn is_listed(found: Survey, key: Key) -> Bool {
  any line in found.lines { line.key == key and has_fault(line.finding) }
}

spec fn has_fault(finding: Finding) -> Bool {
  match finding {
    :missing => false
    :off_pitch(_) => true
    :counts(figures) =>
      is_fault(figures.cents) or is_fault(figures.level) or is_fault(figures.brightness)
  }
}

spec fn is_fault(figure: Figure?) -> Bool { figure is some(shown) and shown.stands_out }
