// Lines the takes up with the pipes of the walk, by the cheapest story of what the voicer did.
// Pitches are in whole cents, and a place is a position in the walk. It goes in four stages:
// 1. `likeliest_drift` finds how far the whole row is from its tuning (drift.stet).
// 2. `vouched_names` tells the cheapest story in which a neighbor vouches for each slip
//    (story.stet).
// 3. `with_overtones` corrects overblown takes that it read as late retakes (overblows.stet).
// 4. `with_gaps_open` corrects those that it read as a skipped pipe's overtone (overblows.stet).
part drift, story, overblows, specs/alignment, proofs/alignment

pub data Heard { cents: Int, may_be_octave_up: Bool }

// A take is out of turn if the voicer went back for it.
pub data Name { place: Size, slip: Slip, is_out_of_turn: Bool }

// How far a pipe may be out of tune and still be named. Past 50 cents it's nearer to another note,
// so it gets its own name only if the takes around it leave that place open.
const reach = 70

// A take that's this close to a pipe isn't some other pipe that's out of tune.
const in_tune_cents = 15

// How the pitch that was heard may differ from the pipe's own: its fundamental was too weak to
// hear, or it overblew, or something sounded beneath it. Each costs more than a retake, so that a
// slip is never supposed just to fill a gap, and less than going back for a pipe. A slip and a
// retake together may cost more than going back, which `with_overtones` puts right.
pub table Slip     | ratio: F64 | cents: Int | cost: Int {
  exact            | 1.0        | 0          | 0
  octave_high      | 2.0        | 1200       | 7 * unit
  twelfth_high     | 3.0        | 1902       | 9 * unit
  two_octaves_high | 4.0        | 2400       | 10 * unit
  octave_low       | 0.5        | -1200      | 7 * unit
}

// Takes vouch for each other if no more than two pipes were skipped between them.
const max_neighbor_distance = 3

// `drift` is how far the row as a whole was taken to be from its tuning.
pub data Alignment { names: List<Name?>, drift: Int }

// `takes` has none for each recording without a steady pitch, and `pipes` has each place's pitch.
pub fn align(takes: [Heard?], pipes: [Int]) -> Alignment {
  claim result.names.size == takes.size
  claim -60 <= result.drift <= 60
  claim every i in 0..takes.size { may_be_named(takes[i], pipes, result.drift, result.names[i]) }

  // However many pipes are skipped, the rest keep their own names.
  claim if is_walked_in_turn(takes, pipes, result.drift) {
    has_own_names(takes, pipes, result.drift, result.names)
  }

  // The drift that it finds can't excuse it from that, if the rank is in tune.
  claim if is_in_tune(takes, pipes) and is_walked_in_turn(takes, pipes, 0) {
    has_own_names(takes, pipes, 0, result.names)
  }

  claim overblows_spare_earlier_pipes(takes, pipes, result.drift, result.names)
  claim overblows_fill_no_gap(takes, pipes, result.drift, result.names)

  drift = likeliest_drift(takes, pipes)
  proof if is_in_tune(takes, pipes) { small_drift_moves_no_take(takes, pipes, drift) }
  cheapest = vouched_names(takes, pipes, drift)
  corrected = with_overtones(cheapest, takes, pipes, drift)
  names = with_gaps_open(corrected, takes, pipes, drift)
  Alignment { names, drift }
}

fn vouched_names(takes: [Heard?], pipes: [Int], drift: Int) -> List<Name?> {
  claim result.size == takes.size
  claim every i in 0..takes.size { may_be_named(takes[i], pipes, drift, result[i]) }
  claim if is_walked_in_turn(takes, pipes, drift) { has_own_names(takes, pipes, drift, result) }
  claim marks_going_back(result)

  // A slip that no neighbor vouches for is ruled out, and then the story is told again.
  var may_slip = List.filled(takes.size, true)
  loop {
    names = cheapest_names(takes, pipes, drift, may_slip)
    unvouched = unvouched_slips(names)
    if unvouched.is_empty() { return names }
    for i in unvouched { may_slip[i] = false }
  }
}

// Returns the takes in each stretch of neighbors that has no take heard at its pipe's own pitch.
fn unvouched_slips(names: [Name?]) -> List<Int> {
  var unvouched = List<Int>(), stretch = List<Int>(), is_vouched = false, previous = 0
  for i, name in names {
    named = name else continue
    if named.is_out_of_turn or named.place - previous > max_neighbor_distance {
      if not is_vouched { unvouched.extend(stretch) }
      (stretch, is_vouched) = ([], false)
    }

    if named.is_out_of_turn { continue }
    stretch.push(i)
    is_vouched = is_vouched or named.slip is :exact
    previous = named.place
  }

  if is_vouched { unvouched } else { unvouched + stretch }
}

fn cheapest_names(takes: [Heard?], pipes: [Int], drift: Int, may_slip: [Bool]) -> List<Name?> {
  claim result.size == takes.size
  claim every i in 0..takes.size { may_be_named(takes[i], pipes, drift, result[i]) }
  claim if is_walked_in_turn(takes, pipes, drift) { has_own_names(takes, pipes, drift, result) }
  claim marks_going_back(result)

  options = List.filled_by(takes.size, i => fits(takes[i], pipes, drift, may_slip[i]))
  proof if is_walked_in_turn(takes, pipes, drift) { walk_is_plain(takes, pipes, drift, options) }
  moves = cheapest_story(takes, options, pipes.size).moves
  List.filled_by(takes.size, i => {
    move = try moves[i]
    fit = options[i][move.fit]
    Name { place: fit.place, slip: fit.slip, is_out_of_turn: move.is_out_of_turn }
  })
}

// A pipe that a take could be, going by its sound alone.
data Fit { place: Size, slip: Slip, tuning_cost: Int }

fn fits(heard: Heard?, pipes: [Int], drift: Int, may_slip: Bool) -> List<Fit> {
  claim every fit in result { could_be(heard, pipes, drift, fit.place, fit.slip) }
  claim lists_own_pipe_first(result, heard, pipes, drift)

  tone = heard else return []
  var found = List<Fit>()
  for tried, slip in Slip.all {
    invariant if tried == 0 {
      found.size == 0
    } else {
      lists_own_pipe_first(found, heard, pipes, drift)
    }

    if slip is not :exact and not may_slip { continue }
    if slip is :octave_low and not tone.may_be_octave_up { continue }
    for place, pipe in pipes {
      invariant if tried > 0 { lists_own_pipe_first(found, heard, pipes, drift) }
      invariant if tried == 0
          and is_clear(heard, pipes, drift)
          and own_place(heard, pipes, drift) is some(own) {
        if place <= own {
          found.size == 0
        } else {
          lists_own_pipe_first(found, heard, pipes, drift)
        }
      }

      cents = tone.cents - slip.cents - drift
      error = cents - pipe
      if is_in_reach(cents, pipe, pipes) {
        found.push(Fit { place, slip, tuning_cost: error * error })
      }
    }
  }

  found
}

// In meantone, a pipe's neighbor may be only 76 cents away, so a take that's in tune is still
// within reach of it.
fn is_in_reach(cents: Int, pipe: Int, pipes: [Int]) -> Bool {
  error = (cents - pipe).abs()
  error <= in_tune_cents
    or (error <= reach and not pipes.any(other => (cents - other).abs() <= in_tune_cents))
}

// The name of a take whose place is known, or none if it doesn't sound like that pipe.
pub fn name_at(place: Size, heard: Heard?, pipes: [Int], drift: Int) -> Name? {
  claim may_be_named(heard, pipes, drift, result)

  fit = try fits(heard, pipes, drift, may_slip: true).first_where(it => it.place == place)
  Name { place, slip: fit.slip, is_out_of_turn: false }
}

// A rank of 1 foot that was left at the usual 8 is this many semitones off.
const max_transposition = 36

// If the row was described wrongly, as with the wrong concert pitch or length, nearly every take
// still finds a name, but another pipe's. What shows it is that more pipes would be found if the
// row were some semitones higher or lower. Returns how many.
pub fn better_transposition(takes: [Heard?], pipes: [Int], aligned: Alignment) -> Int? {
  found = places_found(takes, pipes, aligned.drift).size
  var best: Int? = none, most = found
  for distance in 1..=max_transposition {
    for semitones in [distance, -distance] {
      places = places_found(takes, pipes, aligned.drift + 100 * semitones)

      // A stray take or two may fit by chance, so a small gain counts only if it spans the walk.
      is_clear = places.size >= found + 3 or (places.has(0) and places.has(pipes.size - 1))
      if is_clear and places.size > most { (best, most) = (semitones, places.size) }
    }
  }

  best
}

// This stops short of `with_gaps_open`, so it counts a gap that an overblown take could fill, in
// the row as given and in every other.
fn places_found(takes: [Heard?], pipes: [Int], drift: Int) -> Set<Size> {
  names = with_overtones(vouched_names(takes, pipes, drift), takes, pipes, drift)
  Set.of(names.filter_map(name => name?.place))
}
