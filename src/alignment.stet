// Lines the takes up with the pipes of the walk, by the cheapest story of what the voicer did.
// Pitches are in whole cents, and a place is a position in the walk.

pub data Heard { cents: Int }

// A take is out of turn if the voicer went back for it.
pub data Name { place: Size, is_out_of_turn: Bool }

// How far a pipe may be out of tune and still be named. Past 50 cents it's nearer to another note,
// so it gets its own name only if the takes around it leave that place open.
const reach = 70

// Takes that are this close, one after the other, are most likely of one pipe.
const same_pipe_cents = 30

// A take that's some cents out of tune costs their square, so one unit is what 25 cents cost.
// Moving on to a new pipe is free however many are skipped, which keeps a gap from shifting names.
const unit = 25 * 25
const retake_cost = 5 * unit
const going_back_cost = 13 * unit
const unnamed_cost = 18 * unit

// `takes` has none for each recording without a steady pitch, and `pipes` has each place's pitch.
pub fn align(takes: [Heard?], pipes: [Int]) -> List<Name?> {
  claim result.size == takes.size
  claim every i in 0..takes.size { may_be_named(takes[i], pipes, result[i]) }

  options = takes.map(heard => fits(heard, pipes))
  moves = cheapest_moves(takes, options, pipes.size)
  List.filled_by(takes.size, i => {
    move = try moves[i]
    Name { place: options[i][move.fit].place, is_out_of_turn: move.is_out_of_turn }
  })
}

// Only a take with a pitch has a name, and then it's that of a pipe which it sounds like.
pub spec fn may_be_named(heard: Heard?, pipes: [Int], name: Name?) -> Bool {
  named = name else return true
  heard is some(tone) and named.place < pipes.size and -70 <= tone.cents - pipes[named.place] <= 70
}

// A pipe that a take could be, going by its pitch alone.
data Fit { place: Size, cost: Int }

fn fits(heard: Heard?, pipes: [Int]) -> List<Fit> {
  tone = heard else return []
  var found = List<Fit>()
  for place, pipe in pipes {
    error = tone.cents - pipe
    if error.abs() <= reach { found.push(Fit { place, cost: error * error }) }
  }

  found
}

// Names a take by one of its fits.
data Move { fit: Size, is_out_of_turn: Bool }

// The cheapest way to have come some distance along the walk, by its last step.
data Step { cost: Int, from: Size, move: Move? }

// A story's state is how many places of the walk it has reached. This keeps the cheapest story for
// each state, a take at a time, and then traces the best one back.
fn cheapest_moves(takes: [Heard?], options: [List<Fit>], places: Size) -> List<Move?> {
  var costs = List.filled(places + 1, 0), history = List<List<Step>>(), previous: Heard? = none
  for i, heard in takes {
    is_repeat = heard is some(tone)
      and previous is some(before)
      and (tone.cents - before.cents).abs() <= same_pipe_cents
    previous = heard else previous
    steps = next_steps(costs, options[i], is_repeat)
    costs = steps.map(step => step.cost)
    history.push(steps)
  }

  var reached = costs.find_min_by(cost => cost) else panic("there's a state before the first place")
  var moves = List<Move?>()
  for steps in reverse history {
    moves.push(steps[reached].move)
    reached = steps[reached].from
  }

  moves.reversed()
}

fn next_steps(costs: [Int], options: [Fit], is_repeat: Bool) -> List<Step> {
  var steps =
    List.filled_by(costs.size, from => Step { cost: costs[from] + unnamed_cost, from, move: none })
  for index, fit in options {
    for from, cost_so_far in costs {
      is_out_of_turn = fit.place + 1 < from
      is_retake = fit.place + 1 == from or is_repeat
      cost = cost_so_far
        + fit.cost
        + (if is_out_of_turn { going_back_cost } else if is_retake { retake_cost } else { 0 })
      to = max(from, fit.place + 1)
      if cost < steps[to].cost {
        steps[to] = Step { cost, from, move: Move { fit: index, is_out_of_turn } }
      }
    }
  }

  steps
}
