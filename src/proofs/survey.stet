part of survey

proof fn margins_stay(
  was: Pipe,
  now: Pipe,
  pipes: [Pipe],
  moved: [Pipe],
  warmth: Int,
  gain: Int,
  measure: Measure,
) {
  require is_moved(was, now, warmth, gain), moved.size == pipes.size
  require every i in 0..pipes.size { is_moved(pipes[i], moved[i], warmth, gain) }

  claim margins(now, moved, measure) == margins(was, pipes, measure)

  if not pipes.is_empty() {
    last = pipes.size - 1
    margins_stay(was, now, pipes[..last], moved[..last], warmth, gain, measure)
    prove pipes == pipes[..last] + [pipes[last]]
  }
}

proof fn finding_stays(
  pipes: [Pipe],
  moved: [Pipe],
  warmth: Int,
  gain: Int,
  at: Size,
  limits: Limits,
) {
  require at < pipes.size, moved.size == pipes.size
  require every i in 0..pipes.size { is_moved(pipes[i], moved[i], warmth, gain) }

  claim finding_of(moved[at], moved, limits) == finding_of(pipes[at], pipes, limits)

  margins_stay(pipes[at], moved[at], pipes, moved, warmth, gain, :cents)
  margins_stay(pipes[at], moved[at], pipes, moved, warmth, gain, :level)
  margins_stay(pipes[at], moved[at], pipes, moved, warmth, gain, :brightness)
}
