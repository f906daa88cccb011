// Lines the takes up with the pipes of the walk, by the cheapest story of what the voicer did.
// Pitches are in whole cents, and a place is a position in the walk.
part drift, story, specs/alignment, proofs/alignment

pub data Heard { cents: Int, may_be_octave_up: Bool }

// A take is out of turn if the voicer went back for it.
pub data Name { place: Size, slip: Slip, is_out_of_turn: Bool }

// How far a pipe may be out of tune and still be named. Past 50 cents it's nearer to another note,
// so it gets its own name only if the takes around it leave that place open.
const reach = 70

// A take that's this close to a pipe isn't some other pipe that's out of tune.
const in_tune_cents = 15

// How the pitch that was heard may differ from the pipe's own: its fundamental was too weak to
// hear, or it overblew, or something sounded beneath it. Each costs more than a retake, so that a
// slip is never supposed just to fill a gap, and less than going back for a pipe. A slip and a
// retake together may cost more than going back, which `with_overtones` puts right.
pub table Slip     | ratio: F64 | cents: Int | cost: Int {
  exact            | 1.0        | 0          | 0
  octave_high      | 2.0        | 1200       | 7 * unit
  twelfth_high     | 3.0        | 1902       | 9 * unit
  two_octaves_high | 4.0        | 2400       | 10 * unit
  octave_low       | 0.5        | -1200      | 7 * unit
}

// Takes vouch for each other if no more than two pipes were skipped between them.
const max_neighbor_distance = 3

// A rank of 1 foot that was left at the usual 8 is this many semitones off.
const max_transposition = 36

// `drift` is how far the row as a whole was taken to be from its tuning.
pub data Alignment { names: List<Name?>, drift: Int }

// `takes` has none for each recording without a steady pitch, and `pipes` has each place's pitch.
pub fn align(takes: [Heard?], pipes: [Int]) -> Alignment {
  claim result.names.size == takes.size
  claim -60 <= result.drift <= 60
  claim every i in 0..takes.size { may_be_named(takes[i], pipes, result.drift, result.names[i]) }

  // However many pipes are skipped, the rest keep their own names.
  claim if is_walked_in_turn(takes, pipes, result.drift) {
    has_own_names(takes, pipes, result.drift, result.names)
  }

  // The drift that it finds can't excuse it from that, if the rank is in tune.
  claim if is_in_tune(takes, pipes) and is_walked_in_turn(takes, pipes, 0) {
    has_own_names(takes, pipes, 0, result.names)
  }

  claim overblows_spare_earlier_pipes(takes, pipes, result.drift, result.names)
  claim overblows_fill_no_gap(takes, pipes, result.drift, result.names)

  drift = likeliest_drift(takes, pipes)
  proof if is_in_tune(takes, pipes) { small_drift_moves_no_take(takes, pipes, drift) }
  names = with_gaps_open(vouched_names(takes, pipes, drift), takes, pipes, drift)
  Alignment { names, drift }
}

fn vouched_names(takes: [Heard?], pipes: [Int], drift: Int) -> List<Name?> {
  claim result.size == takes.size
  claim every i in 0..takes.size { may_be_named(takes[i], pipes, drift, result[i]) }
  claim if is_walked_in_turn(takes, pipes, drift) { has_own_names(takes, pipes, drift, result) }
  claim overblows_spare_earlier_pipes(takes, pipes, drift, result)

  // A slip that no neighbor vouches for is ruled out, and then the story is told again.
  var may_slip = List.filled(takes.size, true)
  loop {
    names = cheapest_names(takes, pipes, drift, may_slip)
    unvouched = unvouched_slips(names)
    if unvouched.is_empty() { return with_overtones(names, takes, pipes, drift) }
    for i in unvouched { may_slip[i] = false }
  }
}

// The sound can't tell going back for a pipe from an overtone of the pipe that was recorded just
// before or after. It's taken to be the overtone, since that displaces no other pipe's take.
fn with_overtones(names: [Name?], takes: [Heard?], pipes: [Int], drift: Int) -> List<Name?> {
  proved require names.size == takes.size
  claim if is_in_turn(names) { result == names }
  claim only_adds_slips(names, result)
  claim every order in [pitched(takes), pitched(takes).reversed()] {
    is_settled(takes, pipes, drift, result, order)
  }

  var settled = copy names
  for pass, order in both_ways(takes) {
    invariant only_adds_slips(names, settled)
    invariant if pass > 0 { is_settled(takes, pipes, drift, settled, pitched(takes)) }
    invariant if pass > 1 {
      is_settled(takes, pipes, drift, settled, pitched(takes).reversed())
    }

    is_late = late_takes(settled)
    spec before = settled
    var neighbor: Name? = none
    for k, i in order {
      invariant only_adds_slips(names, settled) and only_adds_slips(before, settled)
      invariant is_settled(takes, pipes, drift, settled, order[..k])
      invariant if k > 0 and is_own_pitch(settled[order[k - 1]]) {
        neighbor == settled[order[k - 1]]
      }

      // The pipe after a take has the last word, even if the pipe before it has renamed it.
      overtone = overtone_name(takes[i], neighbor, pipes, drift)
      if overtone is not none and (is_late[i] or settled[i] != names[i]) { settled[i] = overtone }

      // A run goes on through an overtone that has no name, or was read as another pipe's slip.
      is_exact = settled[i] is some(named) and named.slip is :exact
      if overtone is none or is_exact { neighbor = settled[i] }
    }
  }

  settled
}

// A skipped pipe's overtone is a cheaper story than a neighbor's, since it needs no retake. But
// it's the neighbor that was heard at its own pitch, so the take goes to that one.
fn with_gaps_open(names: [Name?], takes: [Heard?], pipes: [Int], drift: Int) -> List<Name?> {
  proved require names.size == takes.size
  proved require every i in 0..takes.size { may_be_named(takes[i], pipes, drift, names[i]) }
  claim only_moves_slips(names, result)
  claim every i in 0..takes.size { may_be_named(takes[i], pipes, drift, result[i]) }
  claim every order in [pitched(takes), pitched(takes).reversed()] {
    leaves_gaps(takes, pipes, drift, names, result, order)
  }

  var settled = copy names

  // The backward pass is the second, so the later neighbor has the last word.
  for pass, order in both_ways(takes) {
    var good: Name? = none
    for k, i in order {
      invariant only_moves_slips(names, settled)
      invariant if pass > 0 {
        leaves_gaps(takes, pipes, drift, names, settled, pitched(takes))
      }

      invariant leaves_gaps(takes, pipes, drift, names, settled, order[..k])
      invariant good is none or (is_own_pitch(good) and names.has(good))
      invariant if k > 0
          and is_own_pitch(names[order[k - 1]])
          and not is_late_retake(names[order[k - 1]]) {
        good == names[order[k - 1]]
      }

      if names[i] is some(named) and named.slip is :exact {
        good = if named.is_out_of_turn { none } else { named }
      } else if takes[i] is some(tone)
          and overtone_name(tone, good, pipes, drift) is some(overtone) {
        if could_fill_gap(tone.cents - drift, names[i], overtone, names, pipes) {
          settled[i] = overtone
        }
      } else {
        good = none
      }
    }
  }

  settled
}

// Whether a take that could be this overtone could be a different one of a pipe with no good take.
fn could_fill_gap(cents: Int, name: Name?, overtone: Name, names: [Name?], pipes: [Int]) -> Bool {
  claim if fills_gap(name, names)
      and name is some(named)
      and named.slip != overtone.slip
      and pipes.get(named.place) is some(pipe)
      and sounds_like(cents - pipe, named.slip) {
    result
  }

  // Between the same overtone of two pipes, the tuning has already decided.
  if name is some(named) and named.slip == overtone.slip and named.place != overtone.place {
    return false
  }

  for place, pipe in pipes {
    slip = overtone_at(cents - pipe) else continue
    if slip != overtone.slip and not has_good_take(names, place) { return true }
  }

  false
}

fn has_good_take(names: [Name?], place: Int) -> Bool {
  names.any(name => name is some(named) and named.place == place and named.slip is :exact)
}

fn overtone_name(heard: Heard?, neighbor: Name?, pipes: [Int], drift: Int) -> Name? {
  (tone, named) = (try heard, try neighbor)
  Name { ..named, slip: try overtone_at(tone.cents - drift - pipes[named.place]) }
}

fn overtone_at(cents_above: Int) -> Slip? {
  Slip.all.first_where(slip => slip.cents > 0 and (cents_above - slip.cents).abs() <= reach)
}

// Which takes the voicer would have had to go back for. That includes the furthest pipe reached,
// once it was left for one that doesn't lead straight on to it.
fn late_takes(names: [Name?]) -> List<Bool> {
  claim result.size == names.size
  claim if is_in_turn(names) {
    every is_late in result { not is_late }
  }

  claim every i, name in names {
    if is_late_retake(name) { result[i] }
  }

  var is_late = List.filled(names.size, false), furthest = -1, has_left = false
  for i, name in names {
    invariant furthest == -1 or any k in 0..i { names[k]?.place == furthest }

    named = name else continue
    has_left = named.place <= furthest and (has_left or named.place + 1 < furthest)
    furthest = max(furthest, named.place)
    is_late[i] = named.slip is :exact and (named.is_out_of_turn or has_left)
  }

  is_late
}

// Finds each run of takes that sound like overtones of the take beside it, and marks all but the
// run's first.
fn repeated_overblows(takes: [Heard?]) -> List<Bool> {
  claim result.size == takes.size
  claim if has_no_overtones(takes) {
    every is_repeated in result { not is_repeated }
  }

  var is_repeated = List.filled(takes.size, false)
  for order in both_ways(takes) {
    invariant is_repeated.size == takes.size
    invariant if has_no_overtones(takes) {
      every flag in is_repeated { not flag }
    }

    prove if has_no_overtones(takes) {
      every k in 1..order.size { are_unrelated(takes, order[k - 1], order[k]) }
    }

    prove every i in order { takes.get(i) is some(some(_)) }

    // After a gap, a take in a run may be another pipe's good one, with a run of its own.
    var pitches = List<Int>(), previous: (Int, Heard)? = none
    for k, i in order {
      invariant is_repeated.size == takes.size
      invariant if has_no_overtones(takes) {
        every flag in is_repeated { not flag }
      }

      invariant if has_no_overtones(takes) {
        every below in pitches { k > 0 and takes[order[k - 1]]?.cents == below }
      }

      tone = takes[i] else continue
      if not pitches.any(below => tone.is_overtone_of(below)) { pitches.clear() }
      if previous is some((other, before))
          and pitches.any(below => tone.is_overtone_of(below) and before.is_overtone_of(below)) {
        is_repeated[max(i, other)] = true
      }

      pitches.push_unique(tone.cents)
      previous = (i, tone)
    }
  }

  is_repeated
}

fn Heard.is_overtone_of(self, cents: Int) -> Bool { overtone_at(@cents - cents) is not none }

// The positions of the takes that have a pitch, from first to last and from last to first.
fn both_ways(takes: [Heard?]) -> [List<Int>; 2] {
  claim result[0] == pitched(takes) and result[1] == pitched(takes).reversed()

  forward = List.filled_by(takes.size, i => i).filter(i => takes[i] is not none)
  [forward, forward.reversed()]
}

// Returns the takes in each stretch of neighbors that has no take heard at its pipe's own pitch.
fn unvouched_slips(names: [Name?]) -> List<Int> {
  var unvouched = List<Int>(), stretch = List<Int>(), is_vouched = false, previous = 0
  for i, name in names {
    named = name else continue
    if named.is_out_of_turn or named.place - previous > max_neighbor_distance {
      if not is_vouched { unvouched.extend(stretch) }
      (stretch, is_vouched) = ([], false)
    }

    if named.is_out_of_turn { continue }
    stretch.push(i)
    is_vouched = is_vouched or named.slip is :exact
    previous = named.place
  }

  if is_vouched { unvouched } else { unvouched + stretch }
}

fn cheapest_names(takes: [Heard?], pipes: [Int], drift: Int, may_slip: [Bool]) -> List<Name?> {
  claim result.size == takes.size
  claim every i in 0..takes.size { may_be_named(takes[i], pipes, drift, result[i]) }
  claim if is_walked_in_turn(takes, pipes, drift) { has_own_names(takes, pipes, drift, result) }
  claim marks_going_back(result)

  options = List.filled_by(takes.size, i => fits(takes[i], pipes, drift, may_slip[i]))
  proof if is_walked_in_turn(takes, pipes, drift) { walk_is_plain(takes, pipes, drift, options) }
  moves = cheapest_story(takes, options, pipes.size).moves
  List.filled_by(takes.size, i => {
    move = try moves[i]
    fit = options[i][move.fit]
    Name { place: fit.place, slip: fit.slip, is_out_of_turn: move.is_out_of_turn }
  })
}

// If the row was described wrongly, as with the wrong concert pitch or length, nearly every take
// still finds a name, but another pipe's. What shows it is that more pipes would be found if the
// row were some semitones higher or lower. Returns how many.
pub fn better_transposition(takes: [Heard?], pipes: [Int], aligned: Alignment) -> Int? {
  found = places_found(takes, pipes, aligned.drift).size
  var best: Int? = none, most = found
  for distance in 1..=max_transposition {
    for semitones in [distance, -distance] {
      places = places_found(takes, pipes, aligned.drift + 100 * semitones)

      // A stray take or two may fit by chance, so a small gain counts only if it spans the walk.
      is_clear = places.size >= found + 3 or (places.has(0) and places.has(pipes.size - 1))
      if is_clear and places.size > most { (best, most) = (semitones, places.size) }
    }
  }

  best
}

// This counts a gap that an overblown take could fill, in the row as given and in every other.
fn places_found(takes: [Heard?], pipes: [Int], drift: Int) -> Set<Size> {
  Set.of(vouched_names(takes, pipes, drift).filter_map(name => name?.place))
}

// The name of a take whose place is known, or none if it doesn't sound like that pipe.
pub fn name_at(place: Size, heard: Heard?, pipes: [Int], drift: Int) -> Name? {
  claim may_be_named(heard, pipes, drift, result)

  fit = try fits(heard, pipes, drift, may_slip: true).first_where(it => it.place == place)
  Name { place, slip: fit.slip, is_out_of_turn: false }
}

// A pipe that a take could be, going by its sound alone.
data Fit { place: Size, slip: Slip, tuning_cost: Int }

fn fits(heard: Heard?, pipes: [Int], drift: Int, may_slip: Bool) -> List<Fit> {
  claim every fit in result { could_be(heard, pipes, drift, fit.place, fit.slip) }
  claim lists_own_pipe_first(result, heard, pipes, drift)

  tone = heard else return []
  var found = List<Fit>()
  for tried, slip in Slip.all {
    invariant if tried == 0 {
      found.size == 0
    } else {
      lists_own_pipe_first(found, heard, pipes, drift)
    }

    if slip is not :exact and not may_slip { continue }
    if slip is :octave_low and not tone.may_be_octave_up { continue }
    for place, pipe in pipes {
      invariant if tried > 0 { lists_own_pipe_first(found, heard, pipes, drift) }
      invariant if tried == 0
          and is_clear(heard, pipes, drift)
          and own_place(heard, pipes, drift) is some(own) {
        if place <= own {
          found.size == 0
        } else {
          lists_own_pipe_first(found, heard, pipes, drift)
        }
      }

      cents = tone.cents - slip.cents - drift
      error = cents - pipe
      if is_in_reach(cents, pipe, pipes) {
        found.push(Fit { place, slip, tuning_cost: error * error })
      }
    }
  }

  found
}

// In meantone, a pipe's neighbor may be only 76 cents away, so a take that's in tune is still
// within reach of it.
fn is_in_reach(cents: Int, pipe: Int, pipes: [Int]) -> Bool {
  error = (cents - pipe).abs()
  error <= in_tune_cents
    or (error <= reach and not pipes.any(other => (cents - other).abs() <= in_tune_cents))
}
