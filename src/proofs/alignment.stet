part of alignment

// What it costs to name a take by a fit, from some state, unless the take overblows again.
spec fn cost_by(fit: Fit, from: Size, costs: [Int], is_repeat: Bool) -> Int {
  (costs.get(from) else 0)
    + fit.tuning_cost
    + fit.slip.cost
    + walking_cost(from, fit.place, is_repeat)
}

// Whether a step leads to the state `to`, by one of the take's options or by none.
spec fn leads_to(step: Step, to: Int, options: [Fit], states: Int) -> Bool {
  move = step.move else return step.from == to
  step.from < states
    and options.get(move.fit) is some(fit)
    and to == max(step.from, fit.place + 1)
    and move.is_out_of_turn == (fit.place + 1 < step.from)
}

spec fn is_priced(step: Step, costs: [Int], options: [Fit], is_repeat: Bool) -> Bool {
  move = step.move else return step.cost == (costs.get(step.from) else 0) + unnamed_cost
  options.get(move.fit) is some(fit) and step.cost == cost_by(fit, step.from, costs, is_repeat)
}

// No way to name a take by this fit from any state is cheaper than the steps.
spec fn beats(steps: [Step], fit: Fit, costs: [Int], is_repeat: Bool) -> Bool {
  every from, _ in costs {
    if from <= fit.place + 1 {
      steps.get(fit.place + 1) is some(step) and step.cost <= cost_by(fit, from, costs, is_repeat)
    }
  }
}

// The state after the first `count` takes, if each is named by its first option.
spec fn plainly_reached(options: [List<Fit>], count: Int) -> Int {
  claim result >= 0

  if count <= 0 or count > options.size { return 0 }
  if options[count - 1].first() is some(fit) {
    fit.place + 1
  } else {
    plainly_reached(options, count - 1)
  }
}

// A take fits nothing, or it's well in tune with a pipe that's in turn, and any other needs a slip.
spec fn is_plain(options: [Fit], reached: Int, places: Int) -> Bool {
  own = options.first() else return true
  own.slip is :exact
    and 0 <= own.tuning_cost < unit
    and reached <= own.place + 1 <= places
    and every k in 1..options.size {
      options[k].slip is not :exact and options[k].tuning_cost >= 0
    }
}

spec fn are_plain(takes: [Heard?], options: [List<Fit>], places: Int) -> Bool {
  options.size == takes.size
    and every i in 0..options.size { is_plain(options[i], plainly_reached(options, i), places) }
}

// The true story is ahead of every other by more than one step can make up. One that has come less
// far may be spared a retake, and one that has come further may be spared a long gap.
spec fn leads(costs: [Int], reached: Int) -> Bool {
  0 <= reached < costs.size and every state in 0..costs.size {
    if reached == 0 or state == reached {
      costs[state] >= costs[reached]
    } else {
      costs[state] > costs[reached] + if state < reached { retake_cost } else { long_gap_cost }
    }
  }
}

// Whether the way back from the true state after a take is by the true move.
spec fn traces_back(steps: [Step], options: [Fit], reached: Int) -> Bool {
  own = options.first()
    else return every to, step in steps { step.move is none and step.from == to }
  steps.get(own.place + 1) is some(step)
    and step.move == Move { fit: 0, is_out_of_turn: false }
    and (step.from == reached or reached == 0)
}

proof fn lead_is_kept(costs: [Int], options: [Fit], is_repeat: Bool, steps: [Step], reached: Size) {
  require leads(costs, reached), is_plain(options, reached, costs.size - 1)
  require steps.size == costs.size
  require every to, step in steps { leads_to(step, to, options, costs.size) }
  require every step in steps { is_priced(step, costs, options, is_repeat) }
  require every fit in options { beats(steps, fit, costs, is_repeat) }

  claim traces_back(steps, options, reached)
  claim leads(steps.map(step => step.cost), options.first().map(own => own.place + 1) else reached)
}

spec fn is_plain_move(move: Move?, options: [Fit]) -> Bool {
  if options.size == 0 { move is none } else { move == Move { fit: 0, is_out_of_turn: false } }
}

spec fn lists_own_pipe_first(options: [Fit], heard: Heard?, pipes: [Int], drift: Int) -> Bool {
  if heard is none { return options.size == 0 }
  if not is_clear(heard, pipes, drift) { return true }
  options.first() is some(own)
    and own.place == own_place(heard, pipes, drift)
    and is_plain(options, 0, pipes.size)
}

proof fn walk_is_plain(takes: [Heard?], pipes: [Int], drift: Int, options: [List<Fit>]) {
  require is_walked_in_turn(takes, pipes, drift), options.size == takes.size
  require every i in 0..takes.size { lists_own_pipe_first(options[i], takes[i], pipes, drift) }

  claim are_plain(takes, options, pipes.size)

  prove every i in 0..takes.size {
    if options[i].first() is some(own) { plainly_reached(options, i) <= own.place + 1 }
  }
}

spec fn is_in_turn(names: [Name?]) -> Bool {
  every j, name in names {
    if name is some(later) {
      not later.is_out_of_turn and every i in 0..j {
        if names[i] is some(earlier) { earlier.place <= later.place }
      }
    }
  }
}

spec fn nearest_error(cents: Int, pipes: [Int]) -> Int {
  claim 0 <= result <= 50 and every pipe in pipes { result <= (cents - pipe).abs() }
  claim result == 50 or any pipe in pipes { result == (cents - pipe).abs() }

  last = pipes.last() else return 50
  min(nearest_error(cents, pipes[..pipes.size - 1]), (cents - last).abs())
}

spec fn squared_error(heard: Heard?, pipes: [Int], drift: Int) -> Int {
  tone = heard else return 0
  nearest_error(tone.cents - drift, pipes) * nearest_error(tone.cents - drift, pipes)
}

// Past 10 cents, more drift brings no take nearer to a pipe.
proof fn scatter_grows(takes: [Heard?], pipes: [Int], far: Int, near: Int) {
  require is_in_tune(takes, pipes)
  require (near == 10 and 15 <= far <= 50) or (near == -10 and -50 <= far <= -15)

  claim takes.sum(heard => squared_error(heard, pipes, near))
    <= takes.sum(heard => squared_error(heard, pipes, far))

  prove every heard in takes {
    squared_error(heard, pipes, near) <= squared_error(heard, pipes, far)
  }
}

proof fn small_drift_moves_no_take(takes: [Heard?], pipes: [Int], drift: Int) {
  require is_in_tune(takes, pipes), -10 <= drift <= 10

  claim every heard in takes {
    own_place(heard, pipes, drift) == own_place(heard, pipes, 0)
      and (heard is none or is_clear(heard, pipes, drift))
  }
}

spec fn is_in_turn_from(reached: Int, move: Move?, options: [Fit]) -> Bool {
  made = move else return true
  options.get(made.fit) is some(fit) and (made.is_out_of_turn or reached <= fit.place + 1)
}

spec fn keeps_turn(earlier: Move?, its_options: [Fit], later: Move?, options: [Fit]) -> Bool {
  made = earlier else return true
  its_options.get(made.fit) is some(fit) and is_in_turn_from(fit.place + 1, later, options)
}

spec fn marks_going_back(names: [Name?]) -> Bool {
  every j, name in names {
    every i in 0..j {
      if names[i] is some(earlier) and name is some(later) {
        later.is_out_of_turn or earlier.place <= later.place
      }
    }
  }
}

spec fn is_own_pitch(name: Name?) -> Bool { name is some(named) and named.slip is :exact }

spec fn is_late_retake(name: Name?) -> Bool {
  name is some(named) and named.slip is :exact and named.is_out_of_turn
}

spec fn only_adds_slips(before: [Name?], after: [Name?]) -> Bool {
  after.size == before.size
    and every i, name in after { name == before[i] or not is_own_pitch(name) }
}

// Going through the takes in this order, no late retake overblows the one before it.
spec fn is_settled(
  takes: [Heard?],
  pipes: [Int],
  drift: Int,
  names: [Name?],
  order: [Int],
) -> Bool {
  every k in 1..order.size {
    not (is_late_retake(names[order[k]])
      and overblows(takes[order[k]], names[order[k - 1]], pipes, drift))
  }
}

// The good takes are the same, and no other has been moved into a gap.
spec fn only_moves_slips(before: [Name?], after: [Name?]) -> Bool {
  after.size == before.size and every i, name in after {
    name == before[i]
      or not (is_own_pitch(before[i]) or is_own_pitch(name) or fills_gap(name, before))
  }
}

// Going through the takes in this order, none that overblows the one before it fills a gap.
spec fn leaves_gaps(
  takes: [Heard?],
  pipes: [Int],
  drift: Int,
  names: [Name?],
  settled: [Name?],
  order: [Int],
) -> Bool {
  every k in 1..order.size {
    i = order[k]
    not (is_rival(takes[i], settled[i], names[order[k - 1]], pipes, drift)
      and fills_gap(settled[i], names))
  }
}
