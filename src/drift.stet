// Finds how far a row as a whole is from its tuning.
part of alignment

const max_drift = 60

// A warm or a cold church moves a whole rank by some 3 cents a degree. Unless that's allowed for,
// a retake in a sharp rank is taken for a flat neighbor. Drift costs what one such pipe would.
fn likeliest_drift(takes: [Heard?], pipes: [Int]) -> Int {
  claim -60 <= result <= 60
  claim if is_in_tune(takes, pipes) { -10 <= result <= 10 }

  // The pitches alone find the center, so that it can't be bent to bring a stray take within reach.
  centers = List.filled_by(21, step => 5 * step - 50)
  voters = without_stray_runs(takes, pipes)
  center =
    centers.min_by(drift => scatter(voters, pipes, drift) + drift * drift) else panic("it has 21")
  prove if is_in_tune(takes, pipes) { -10 <= center <= 10 } by {
    if center.abs() > 10 { scatter_grows(voters, pipes, center, 10 * center.sign()) }
  }

  // Near a quarter tone, only the ends of the row can tell sharp from flat.
  other = center - 100 * center.sign()
  is_other =
    other.abs() <= max_drift and cost_at(takes, pipes, other) < cost_at(takes, pipes, center)
  if is_other { other } else { center }
}

// A long run of overblown takes that's near no pipe could outvote the rest, so it counts as one.
fn without_stray_runs(takes: [Heard?], pipes: [Int]) -> List<Heard?> {
  claim every heard in result { heard is none or takes.has(heard) }

  overblows_again = repeated_overblows(takes)
  List.filled_by(takes.size, i => {
    tone = try takes[i]
    is_stray = pipes.all(pipe => (tone.cents - pipe).abs() > 50)
    if overblows_again[i] and is_stray { none } else { tone }
  })
}

// How far the takes are from their nearest pipes. One that's near none counts as a quarter tone.
fn scatter(takes: [Heard?], pipes: [Int], drift: Int) -> Int {
  claim result == takes.sum(heard => squared_error(heard, pipes, drift))

  var total = 0
  for heard in takes {
    tone = heard else continue
    var nearest = 50
    for place, pipe in pipes {
      invariant nearest == nearest_error(tone.cents - drift, pipes[..place])

      nearest = min(nearest, (tone.cents - drift - pipe).abs())
    }

    total += nearest * nearest
  }

  total
}

fn cost_at(takes: [Heard?], pipes: [Int], drift: Int) -> Int {
  options = takes.map(heard => fits(heard, pipes, drift, may_slip: true))
  cheapest_story(takes, options, pipes.size).cost + drift * drift
}
