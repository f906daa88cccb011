// Finds the cheapest story of what the voicer did: a pipe or none for each take, among its fits.
part of alignment

// Takes that are this close, one after the other, are most likely of one pipe.
const same_pipe_cents = 30

// A take that's some cents out of tune costs their square, so one unit is what 25 cents cost.
// Skipping pipes is next to free, which keeps a gap from shifting names. A long gap costs just
// enough to settle which of two takes an octave apart is the one that slipped.
const unit = 25 * 25
const long_gap_cost = unit
const retake_cost = 5 * unit
const going_back_cost = 13 * unit
const unnamed_cost = 18 * unit

// Names a take by one of its fits.
data Move { fit: Size, is_out_of_turn: Bool }

// A move for each take, or none to leave it unnamed.
data Story { moves: List<Move?>, cost: Int }

// The cheapest way to have come some distance along the walk, by its last step.
data Step { cost: Int, from: Size, move: Move? }

// A story's state is how many places of the walk it has reached. This keeps the cheapest story for
// each state, a take at a time, and then traces the best one back.
fn cheapest_story(takes: [Heard?], options: [List<Fit>], places: Size) -> Story {
  proved require options.size == takes.size
  claim result.moves.size == takes.size
  claim if are_plain(takes, options, places) and has_no_overtones(takes) {
    every i in 0..takes.size { is_plain_move(result.moves[i], options[i]) }
  }

  claim every j, later in result.moves {
    every i in 0..j { keeps_turn(result.moves[i], options[i], later, options[j]) }
  }

  spec is_easy = are_plain(takes, options, places) and has_no_overtones(takes)
  var costs = List.filled(places + 1, 0), history = List<List<Step>>(), previous: Heard? = none
  overblows_again = repeated_overblows(takes)
  for i, heard in takes {
    invariant costs.size == places + 1 and history.size == i
    invariant every k, steps in history {
      every to, step in steps { leads_to(step, to, options[k], places + 1) }
    }

    invariant if is_easy { leads(costs, plainly_reached(options, i)) }
    invariant if is_easy {
      every k in 0..i {
        traces_back(history[k], options[k], plainly_reached(options, k))
      }
    }

    is_repeat = heard is some(tone)
      and previous is some(before)
      and (tone.cents - before.cents).abs() <= same_pipe_cents
    previous = heard else previous
    steps = next_steps(costs, options[i], is_repeat, overblows_again[i])
    proof if is_easy {
      lead_is_kept(costs, options[i], is_repeat, steps, Size(plainly_reached(options, i)))
    }

    costs = steps.map(step => step.cost)
    history.push(steps)
  }

  var reached =
    costs.find_min_by(total => total) else panic("there's a state before the first place")
  cost = costs[reached]
  var moves = List<Move?>()
  for i, steps in reverse history {
    invariant moves.size == takes.size - i
    invariant every k in i..takes.size {
      is_in_turn_from(reached, moves[takes.size - 1 - k], options[k])
    }

    invariant every k in i..takes.size {
      every j in i..k {
        keeps_turn(moves[takes.size - 1 - j], options[j], moves[takes.size - 1 - k], options[k])
      }
    }

    invariant if is_easy {
      reached == plainly_reached(options, i) or plainly_reached(options, i) == 0
    }

    invariant if is_easy {
      every k in i..takes.size { is_plain_move(moves[takes.size - 1 - k], options[k]) }
    }

    moves.push(steps[reached].move)
    reached = steps[reached].from
  }

  Story { moves: moves.reversed(), cost }
}

fn next_steps(costs: [Int], options: [Fit], is_repeat: Bool, overblows_again: Bool) -> List<Step> {
  claim result.size == costs.size
  claim every to, step in result { leads_to(step, to, options, costs.size) }
  claim if not overblows_again {
    every step in result { is_priced(step, costs, options, is_repeat) }
  }

  claim if not overblows_again {
    every fit in options { beats(result, fit, costs, is_repeat) }
  }

  var steps =
    List.filled_by(costs.size, from => Step { cost: costs[from] + unnamed_cost, from, move: none })
  for index, fit in options {
    for from, cost_so_far in costs {
      is_out_of_turn = fit.place + 1 < from
      if is_out_of_turn and fit.slip is not :exact { continue }  // It has no neighbors to go by.

      story_cost = if overblows_again and may_continue_run(fit, from, options) {
        retake_cost
      } else {
        fit.slip.cost + walking_cost(from, fit.place, is_repeat)
      }

      cost = cost_so_far + fit.tuning_cost + story_cost
      to = max(from, fit.place + 1)
      if cost < steps[to].cost {
        steps[to] = Step { cost, from, move: Move { fit: index, is_out_of_turn } }
      }
    }
  }

  steps
}

// After its first take, a run of overblown takes costs what plain retakes do. Otherwise a long run
// would pay for leaving pipes unnamed, just to stay at the one that it sounds like.
fn may_continue_run(fit: Fit, reached: Int, options: [Fit]) -> Bool {
  if fit.place >= reached or fit.slip is :octave_low { return false }
  if fit.place + 1 == reached { return true }

  // It's no cheaper to go back for a take that the pipe just reached can account for.
  not options.any(other => other.place + 1 == reached and other.slip.cents > 0)
}

fn walking_cost(reached: Int, place: Int, is_repeat: Bool) -> Int {
  distance = place + 1 - reached
  if distance < 0 { return going_back_cost }
  if distance == 0 or is_repeat { return retake_cost }
  if distance > max_neighbor_distance and reached > 0 { long_gap_cost } else { 0 }
}
