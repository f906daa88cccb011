// Judges each pipe of a session against the rest of its rank. The figures are worked out in whole
// numbers, since with floats a half would round either way as the rank's pitch or gain moved.
import ./keys { Key }

// Of a cent or a decibel. Within this range, a float's six decimals convert exactly.
pub type Millionths = Int where -1_000_000_000_000_000 <= it <= 1_000_000_000_000_000

pub fn millionths(value: F64) -> Millionths? { Millionths.of(try (value * 1e6).round().to_int()) }

const tenth = 100_000

// A figure is shown in steps of this many tenths.
pub table Measure | step: Int | above: Str | below: Str {
  cents           | 1         | "sharp"    | "flat"
  level           | 1         | "loud"     | "soft"
  brightness      | 10        | "bright"   | "dull"
}

// There's no brightness if the take is lost or changed.
pub data Values { cents: Millionths, level: Millionths, brightness: Millionths? }

pub type Status = missing | off_pitch(how: Text) | counts(Values)
pub data Pipe { key: Key, status: Status }

pub type Limit = F64 where 0.0 < it <= 100.0, "must be a number above 0 and at most 100"
pub data Limits { cents: Limit, db: Limit }

// A figure as it's shown.
pub data Figure { tenths: Int, stands_out: Bool }
pub data Figures { cents: Figure, level: Figure?, brightness: Figure?, is_take_lost: Bool }

pub type Finding = missing | off_pitch(how: Text) | counts(Figures)
pub data Line { key: Key, finding: Finding }

pub data Survey { lines: List<Line>, pitch_tenths: Int, scatter_tenths: Int }

const min_pipes = 3
const min_neighbors = 3
const neighbors_per_side = 3
const max_semitones = 6

// The pipes are from the lowest key up. Returns none if too few of them count.
pub fn of(pipes: [Pipe], limits: Limits) -> Survey? {
  errors = pipes.filter_map(pipe => pipe.value(:cents))
  if errors.size < min_pipes { return none }

  twice_pitch = twice_median(errors)
  twice_distances = errors.sum(error => (2 * error - twice_pitch).abs())
  Survey {
    lines: pipes.map(pipe => Line { key: pipe.key, finding: finding_of(pipe, pipes, limits) }),
    pitch_tenths: rounded_ratio(twice_pitch, 2 * tenth),
    scatter_tenths: rounded_ratio(twice_distances, 2 * tenth * errors.size),
  }
}

fn Pipe.value(self, measure: Measure) -> Int? {
  :counts(values) = @status else return none
  match measure {
    :cents => values.cents
    :level => values.level
    :brightness => try values.brightness
  }
}

fn finding_of(pipe: Pipe, pipes: [Pipe], limits: Limits) -> Finding {
  match pipe.status {
    :missing => :missing
    :off_pitch(how) => :off_pitch(how)
    :counts(values) => :counts(Figures {
      cents: median_figure(margins(pipe, pipes, :cents), :cents, limits.cents),
      level: among_neighbors(pipe.key, margins(pipe, pipes, :level), :level, limits.db),
      brightness: among_neighbors(
        pipe.key,
        margins(pipe, pipes, :brightness),
        :brightness,
        limits.db,
      ),
      is_take_lost: values.brightness is none,
    })
  }
}

// How far a pipe is above the one at this key. Its value less the others' median is the median of
// these, and they stay the same when the whole rank moves.
data Margin { key: Key, millionths: Int }

fn margins(pipe: Pipe, pipes: [Pipe], measure: Measure) -> List<Margin> {
  pipes.filter_map(other => Margin {
    key: other.key,
    millionths: (try pipe.value(measure)) - (try other.value(measure)),
  })
}

fn among_neighbors(key: Key, all: [Margin], measure: Measure, limit: Limit) -> Figure? {
  below = all.filter(margin => key - max_semitones <= margin.key < key)
  above = all.filter(margin => key < margin.key <= key + max_semitones)
  nearest = below.last_items(neighbors_per_side) + above.first_items(neighbors_per_side)
  if nearest.size < min_neighbors { none } else { median_figure(nearest, measure, limit) }
}

fn median_figure(among: [Margin], measure: Measure, limit: Limit) -> Figure {
  twice = twice_median(among.map(margin => margin.millionths))
  tenths = measure.step * rounded_ratio(twice, 2 * tenth * measure.step)
  Figure { tenths, stands_out: F64(tenths.abs()) / 10.0 > limit }
}

// Doubling it keeps the mean of the middle two whole.
fn twice_median(values: [Int]) -> Int {
  rising = values.sorted()
  rising[(rising.size - 1) / 2] + rising[rising.size / 2]
}

// Halves go away from zero.
fn rounded_ratio(amount: Int, unit: Int) -> Int {
  amount.mul_div(1, unit, :half_up) else panic("a unit is above 0")
}

pub fn Finding.figure(self, measure: Measure) -> Figure? {
  :counts(figures) = self else return none
  match measure {
    :cents => figures.cents
    :level => figures.level
    :brightness => figures.brightness
  }
}

fn Finding.stands_out_by(self, measure: Measure) -> Bool {
  @figure(measure) is some(figure) and figure.stands_out
}

fn Finding.stands_out(self) -> Bool {
  self is :off_pitch(_) or Measure.all.any(measure => @stands_out_by(measure))
}

pub fn Survey.to_look_at(self) -> List<Key> {
  @lines.filter(line => line.finding.stands_out()).map(line => line.key)
}

// Each list is from the lowest key up.
pub data Progress { new: List<Key>, mended: List<Key>, not_checked: List<Key> }

pub fn Survey.since(self, earlier: Survey) -> Progress {
  (then, now) = (earlier.to_look_at(), @to_look_at())
  gone = then.filter(key => not now.has(key))
  Progress {
    new: now.filter(key => not then.has(key)),
    mended: gone.filter(key => @has_measured_again(key, earlier)),
    not_checked: gone.filter(key => not @has_measured_again(key, earlier)),
  }
}

fn Survey.has_measured_again(self, key: Key, earlier: Survey) -> Bool {
  (some(then), some(now)) = (earlier.finding(key), @finding(key)) else return false
  now is :counts(_)
    and Measure.all.all(
      measure => not then.stands_out_by(measure) or now.figure(measure) is not none
    )
}

fn Survey.finding(self, key: Key) -> Finding? {
  @lines.first_where(line => line.key == key)?.finding
}
