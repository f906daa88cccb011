const usual = Limits { cents: 3.0, db: 3.0 }

fn exact(value: F64) -> Millionths { millionths(value) else panic("too large") }

fn pipe(key: Key, cents: F64 = 0.0, level: F64 = -20.0, brightness: F64? = -5.0) -> Pipe {
  values = Values { cents: exact(cents), level: exact(level), brightness: brightness.map(exact) }
  Pipe { key, status: :counts(values) }
}

fn overblown(key: Key) -> Pipe { Pipe { key, status: :off_pitch("heard an octave high") } }

fn surveyed(pipes: [Pipe], limits: Limits = usual) -> Survey {
  of(pipes, limits) else panic("too few pipes")
}

fn Survey.tenths(self, measure: Measure) -> List<Int?> {
  @lines.map(line => line.finding.figure(measure)?.tenths)
}

test "three pipes have to count" {
  expect of([], usual) is none
  expect of([pipe(60), overblown(61), Pipe { key: 62, status: :missing }, pipe(63)], usual) is none
  expect surveyed([pipe(60), overblown(61), pipe(62), pipe(63)]).to_look_at() == [61]
}

test "halves round away from zero, wherever the rank's pitch and gain are" (thousandths: i16) {
  filed = [7200, 10350, 7400, 4250].map(it => F64(it + Int(thousandths)) / 1000.0)
  found = surveyed(List.filled_by(4, i => pipe(Key(60 + i), filed[i], filed[i])))
  expect found.tenths(:cents) == [-1, 31, 1, -31]
  expect found.tenths(:level) == [-2, 32, 2, -32]
  expect found.scatter_tenths == 16
}

test "the rank's pitch and scatter round halves away from zero too" {
  found = surveyed([pipe(60, -1.15), pipe(61, -1.15), pipe(62, -0.1)])
  expect (found.pitch_tenths, found.scatter_tenths) == (-12, 4)
}

test "a figure stands out only if it's past its limit as shown" {
  rest: List<Pipe> = [pipe(61), pipe(62), pipe(63)]
  expect surveyed([pipe(60, 3.049, -23.049, -1.51)] + rest).to_look_at() == []
  for odd in [pipe(60, cents: 3.05), pipe(60, level: -23.05), pipe(60, brightness: -1.5)] {
    expect surveyed([odd] + rest).to_look_at() == [60]
  }

  limits = Limits { cents: 0.3, db: 4.6 }
  expect surveyed([pipe(60, 0.3, -15.4)] + rest, limits).to_look_at() == []
  expect surveyed([pipe(60, brightness: -9.5)] + rest, limits).to_look_at() == [60]
}

test "a neighbor is within six semitones" {
  found = surveyed([pipe(60), pipe(61), pipe(62), pipe(66), pipe(68)])
  expect found.tenths(:level) == [0, 0, 0, 0, none]
}

test "a pipe whose take is lost is a neighbor for level, and is passed over for brightness" {
  found = surveyed([
    pipe(60),
    pipe(61, brightness: none),
    pipe(62),
    pipe(63, level: -30.0, brightness: -15.0),
    pipe(64, level: -30.0, brightness: -15.0),
  ])

  expect found.tenths(:level)[0] == 0 and found.tenths(:brightness)[..2] == [100, none]
}

// Floats hold sixteenths exactly, so the model below can use them, halves and all.
type Sixteenths = Int where -80 <= it <= 80
type Drawn = not_walked | missing | overblown | lost([Sixteenths; 2]) | kept([Sixteenths; 3])

fn Drawn.value(self, measure: Measure) -> F64? {
  match self {
    :lost(values) => F64(try values.get(Int(measure))) / 16.0
    :kept(values) => F64(values[Int(measure)]) / 16.0
    else => none
  }
}

// The keys are from C4 up.
fn pipes_of(rank: [Drawn]) -> List<Pipe> {
  var pipes = List<Pipe>()
  for at, drawn in rank {
    key = Key(60 + at)
    if drawn is :missing { pipes.push(Pipe { key, status: :missing }) }
    if drawn is :overblown { pipes.push(overblown(key)) }
    if drawn.value(:cents) is some(cents) and drawn.value(:level) is some(level) {
      pipes.push(pipe(key, cents, level, drawn.value(:brightness)))
    }
  }

  pipes
}

fn plain_median(values: [F64]) -> F64 {
  (rising, half) = (values.sorted_by(it => it), values.size / 2)
  if values.size % 2 == 1 { rising[half] } else { (rising[half - 1] + rising[half]) / 2.0 }
}

fn plain_figure(rank: [Drawn], at: Int, measure: Measure) -> F64? {
  own = try rank[at].value(measure)
  if measure is :cents {
    return (own - plain_median(rank.filter_map(it => it.value(:cents)))).round_to(1)
  }

  var neighbors = List<F64>()
  for side in [-1, 1] {
    var found = 0
    for semitones in 1..=6 {
      if found < 3 and rank.get(at + side * semitones)?.value(measure) is some(value) {
        neighbors.push(value)
        found += 1
      }
    }
  }

  if neighbors.size < 3 { return none }
  (own - plain_median(neighbors)).round_to(if measure is :level { 1 } else { 0 })
}

test "a survey matches a plain model" (rank: [Drawn; 16], limits: Limits) {
  errors = rank.filter_map(it => it.value(:cents))
  expect (of(pipes_of(rank), limits) is none) == (errors.size < 3)
  found = of(pipes_of(rank), limits) else return

  pitch = plain_median(errors)
  expect F64(found.pitch_tenths) == (10.0 * pitch).round()
  expect F64(found.scatter_tenths)
    == (10.0 * errors.sum(it => (it - pitch).abs()) / F64(errors.size)).round()
  expect found.lines.size == rank.count(it => it is not :not_walked)
  for line in found.lines {
    var stands_out = rank[line.key - 60] is :overblown
    for measure in Measure.all {
      expected = plain_figure(rank, line.key - 60, measure)
      expect line.finding.figure(measure).map(it => F64(it.tenths) / 10.0) == expected
      limit = if measure is :cents { limits.cents } else { limits.db }
      if expected is some(figure) and figure.abs() > limit { stands_out = true }
    }

    expect found.to_look_at().has(line.key) == stands_out
  }
}

test "filed values may move by any amount, and no figure does" (
  rank: [Drawn; 16],
  warmth: i32,
  gain: i32,
) {
  parts = each(1000.0, 7.0)
  var moved = pipes_of(rank)
  for edit it in moved {
    drawn = rank[it.key - 60]
    (some(cents), some(level)) = (drawn.value(:cents), drawn.value(:level)) else continue
    it = pipe(
      it.key,
      cents + F64(warmth) / parts,
      level + F64(gain) / parts,
      drawn.value(:brightness),
    )
  }

  expect of(moved, usual)?.lines == of(pipes_of(rank), usual)?.lines
}

test "a pipe is mended only if it has the figure that it stood out by" {
  rest: List<Pipe> = [pipe(61), pipe(62), pipe(63)]
  loud = surveyed([pipe(60, level: -10.0)] + rest)
  mended = Progress { new: [], mended: [60], not_checked: [] }
  expect surveyed([pipe(60, brightness: none)] + rest).since(loud) == mended

  // With two neighbors it has no level, though it counts, which is all that an overblown pipe
  // needs.
  lonely = surveyed([pipe(60)] + rest[..2])
  expect lonely.since(loud) == Progress { new: [], mended: [], not_checked: [60] }
  expect lonely.since(surveyed([overblown(60)] + rest)) == mended
}

test "a pipe that stands out for a new reason is neither new nor mended" {
  rest: List<Pipe> = [pipe(61), pipe(62), pipe(63)]
  now = surveyed([each(overblown(60), pipe(60, cents: 9.0))] + rest)
  expect now.since(surveyed([pipe(60, level: -10.0)] + rest))
    == Progress { new: [], mended: [], not_checked: [] }
}

test "no untouched pipe is mended, whichever are left out" (
  rank: [Drawn; 16],
  is_left_out: [Bool; 16],
  limits: Limits,
) {
  gap = each(Drawn.missing, Drawn.not_walked)
  again = List.filled_by(16, at => if is_left_out[at] { gap } else { rank[at] })
  later = of(pipes_of(again), limits) else return
  expect later.since(surveyed(pipes_of(rank), limits)).mended == []
}

test "a fault has to show among the pipes that count in both sessions, and the same way" {
  not_checked = Progress { new: [], mended: [], not_checked: [60, 61, 62] }
  tuned = surveyed([pipe(60), pipe(61), pipe(62)])
  sound: List<Pipe> = [pipe(63), pipe(64), pipe(65), pipe(66)]

  // Beside two flatter pipes, the flat one would have been sharp.
  expect tuned.since(surveyed([pipe(60, -10.0), pipe(61, -20.0), pipe(62, -20.0)] + sound))
    == not_checked

  // It would still have been flat, but no longer loud.
  loud = [
    pipe(60, -10.0, -10.0),
    pipe(61, level: -10.0),
    pipe(62),
    pipe(63),
    pipe(64, level: -10.0),
    pipe(65, level: -10.0),
  ]
  later = surveyed([pipe(60), pipe(61), pipe(64), pipe(65)])
  expect later.since(surveyed(loud)).not_checked.has(60)
}

test "with two pipes that count in both sessions, only one that was heard off its pitch is mended" {
  earlier = surveyed([pipe(60, -10.0), pipe(61), overblown(62), pipe(63), pipe(64)])
  expect surveyed([pipe(60), pipe(61), pipe(62), pipe(65)]).since(earlier)
    == Progress { new: [], mended: [62], not_checked: [60] }
}

// The sign of each figure that stands out, and 0 for the others.
fn plain_remarks(rank: [Drawn], at: Int) -> List<Int> {
  Measure.all.map(measure => {
    figure = plain_figure(rank, at, measure) else return 0
    if figure > 3.0 { 1 } else if figure < -3.0 { -1 } else { 0 }
  })
}

test "what's mended matches a plain model" (then: [Drawn; 12], now: [Drawn; 12]) {
  (some(earlier), some(later)) = (of(pipes_of(then), usual), of(pipes_of(now), usual)) else return
  in_both =
    List.filled_by(12, at => if now[at].value(:cents) is none { Drawn.missing } else { then[at] })
  progress = later.since(earlier)
  for key in progress.mended + progress.not_checked {
    at = key - 60
    var is_mended = now[at].value(:cents) is not none
    for i, remark in plain_remarks(then, at) {
      if remark == 0 { continue }
      is_mended = is_mended
        and plain_figure(now, at, Measure.all[i]) is not none
        and in_both.count(it => it.value(:cents) is not none) >= 3
        and plain_remarks(in_both, at)[i] == remark
    }

    expect progress.mended.has(key) == is_mended
  }
}
