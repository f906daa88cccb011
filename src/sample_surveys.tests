// Ranks to survey, and a plain model of their figures.
import ./commands { file_takes, pipe, set_filed_error }
import ./keys { Key }
import ./survey { Limits, Measure, Millionths, Pipe, Survey, Values, millionths }

pub const usual = Limits { cents: 3.0, db: 3.0 }

fn exact(value: F64) -> Millionths { millionths(value) else panic("too large") }

pub fn measured(key: Key, cents: F64 = 0.0, level: F64 = -20.0, brightness: F64? = -5.0) -> Pipe {
  values = Values { cents: exact(cents), level: exact(level), brightness: brightness.map(exact) }
  Pipe { key, status: :counts(values) }
}

pub fn overblown(key: Key) -> Pipe { Pipe { key, status: :off_pitch("heard an octave high") } }

pub fn surveyed(pipes: [Pipe], limits: Limits = usual) -> Survey {
  survey.of(pipes, limits) else panic("too few pipes")
}

// Floats hold sixteenths exactly, so the model below can use them, halves and all.
pub type Sixteenths = Int where -80 <= it <= 80
pub type Drawn = not_walked | missing | overblown | lost([Sixteenths; 2]) | kept([Sixteenths; 3])

pub fn Drawn.value(self, measure: Measure) -> F64? {
  match self {
    :lost(values) => F64(try values.get(Int(measure))) / 16.0
    :kept(values) => F64(values[Int(measure)]) / 16.0
    else => none
  }
}

// The keys are from C4 up.
pub fn pipes_of(rank: [Drawn]) -> List<Pipe> {
  var pipes = List<Pipe>()
  for at, drawn in rank {
    key = Key(60 + at)
    if drawn is :missing { pipes.push(Pipe { key, status: :missing }) }
    if drawn is :overblown { pipes.push(overblown(key)) }
    if drawn.value(:cents) is some(cents) and drawn.value(:level) is some(level) {
      pipes.push(measured(key, cents, level, drawn.value(:brightness)))
    }
  }

  pipes
}

pub fn plain_median(values: [F64]) -> F64 {
  (rising, half) = (values.sorted_by(it => it), values.size / 2)
  if values.size % 2 == 1 { rising[half] } else { (rising[half - 1] + rising[half]) / 2.0 }
}

pub fn plain_figure(rank: [Drawn], at: Int, measure: Measure) -> F64? {
  own = try rank[at].value(measure)
  if measure is :cents {
    return (own - plain_median(rank.filter_map(it => it.value(:cents)))).round_to(1)
  }

  var neighbors = List<F64>()
  for side in [-1, 1] {
    var found = 0
    for semitones in 1..=6 {
      if found < 3 and rank.get(at + side * semitones)?.value(measure) is some(value) {
        neighbors.push(value)
        found += 1
      }
    }
  }

  if neighbors.size < 3 { return none }
  (own - plain_median(neighbors)).round_to(if measure is :level { 1 } else { 0 })
}

pub fn file_before() {
  file_takes("before", "C3..B3", [
    pipe("C3", -3.0),
    pipe("C#3", 4.1),
    pipe("D#3", -20.0, louder: 6.0, brighter: 9.0),
    pipe("D#3", -4.0),
    pipe("E3", -5.0, louder: 5.0),
    pipe("F3", -4.0),
    pipe("F#4", -4.0),
    pipe("G3", -2.0),
    pipe("G#3", -9.0, louder: -4.0, brighter: -6.0),
    pipe("A3", -4.0),
    pipe("A#3", -11.0),
    pipe("B3", -4.0),
  ])
}

// The errors of these pipes are filed as exactly 7.2, 10.35, 7.4 and 4.25 cents.
pub fn file_halves() {
  errors = [("C3", 7.2), ("C#3", 10.35), ("D3", 7.4), ("D#3", 4.25)]
  file_takes("halves", "C3..D#3", errors.map(((key, cents)) => pipe(key, cents)))
  for i, (_, cents) in errors { set_filed_error("halves", i, cents) }
}
