// Keeps overblown takes with their own pipes, where the cheapest story would give them to others.
part of alignment

// The sound can't tell going back for a pipe from an overtone of the pipe that was recorded just
// before or after. It's taken to be the overtone, since that displaces no other pipe's take.
fn with_overtones(names: [Name?], takes: [Heard?], pipes: [Int], drift: Int) -> List<Name?> {
  proved require names.size == takes.size
  proved require every i in 0..takes.size { may_be_named(takes[i], pipes, drift, names[i]) }
  claim if is_in_turn(names) { result == names }
  claim only_adds_slips(names, result)
  claim if marks_going_back(names) { overblows_spare_earlier_pipes(takes, pipes, drift, result) }
  claim every i in 0..takes.size { may_be_named(takes[i], pipes, drift, result[i]) }
  claim every order in [pitched(takes), pitched(takes).reversed()] {
    is_settled(takes, pipes, drift, result, order)
  }

  var settled = copy names
  for pass, order in both_ways(takes) {
    invariant only_adds_slips(names, settled)
    invariant if pass > 0 { is_settled(takes, pipes, drift, settled, pitched(takes)) }
    invariant if pass > 1 {
      is_settled(takes, pipes, drift, settled, pitched(takes).reversed())
    }

    is_late = late_takes(settled)
    spec before = settled
    var neighbor: Name? = none
    for k, i in order {
      invariant only_adds_slips(names, settled) and only_adds_slips(before, settled)
      invariant is_settled(takes, pipes, drift, settled, order[..k])
      invariant if k > 0 and is_own_pitch(settled[order[k - 1]]) {
        neighbor == settled[order[k - 1]]
      }

      // The pipe after a take has the last word, even if the pipe before it has renamed it.
      overtone = overtone_name(takes[i], neighbor, pipes, drift)
      if overtone is not none and (is_late[i] or settled[i] != names[i]) { settled[i] = overtone }

      // A run goes on through an overtone that has no name, or was read as another pipe's slip.
      is_exact = settled[i] is some(named) and named.slip is :exact
      if overtone is none or is_exact { neighbor = settled[i] }
    }
  }

  settled
}

// A skipped pipe's overtone is a cheaper story than a neighbor's, since it needs no retake. But
// it's the neighbor that was heard at its own pitch, so the take goes to that one.
fn with_gaps_open(names: [Name?], takes: [Heard?], pipes: [Int], drift: Int) -> List<Name?> {
  proved require names.size == takes.size
  proved require every i in 0..takes.size { may_be_named(takes[i], pipes, drift, names[i]) }
  claim only_moves_slips(names, result)
  claim every i in 0..takes.size { may_be_named(takes[i], pipes, drift, result[i]) }
  claim every order in [pitched(takes), pitched(takes).reversed()] {
    leaves_gaps(takes, pipes, drift, names, result, order)
  }

  var settled = copy names

  // The backward pass is the second, so the later neighbor has the last word.
  for pass, order in both_ways(takes) {
    var good: Name? = none
    for k, i in order {
      invariant only_moves_slips(names, settled)
      invariant if pass > 0 {
        leaves_gaps(takes, pipes, drift, names, settled, pitched(takes))
      }

      invariant leaves_gaps(takes, pipes, drift, names, settled, order[..k])
      invariant good is none or (is_own_pitch(good) and names.has(good))
      invariant if k > 0
          and is_own_pitch(names[order[k - 1]])
          and not is_late_retake(names[order[k - 1]]) {
        good == names[order[k - 1]]
      }

      if names[i] is some(named) and named.slip is :exact {
        good = if named.is_out_of_turn { none } else { named }
      } else if takes[i] is some(tone)
          and overtone_name(tone, good, pipes, drift) is some(overtone) {
        if could_fill_gap(tone.cents - drift, names[i], overtone, names, pipes) {
          settled[i] = overtone
        }
      } else {
        good = none
      }
    }
  }

  settled
}

// Whether a take that could be this overtone could be a different one of a pipe with no good take.
fn could_fill_gap(cents: Int, name: Name?, overtone: Name, names: [Name?], pipes: [Int]) -> Bool {
  claim if fills_gap(name, names)
      and name is some(named)
      and named.slip != overtone.slip
      and pipes.get(named.place) is some(pipe)
      and sounds_like(cents - pipe, named.slip) {
    result
  }

  // Between the same overtone of two pipes, the tuning has already decided.
  if name is some(named) and named.slip == overtone.slip and named.place != overtone.place {
    return false
  }

  for place, pipe in pipes {
    slip = overtone_at(cents - pipe) else continue
    if slip != overtone.slip and not has_good_take(names, place) { return true }
  }

  false
}

fn has_good_take(names: [Name?], place: Int) -> Bool {
  names.any(name => name is some(named) and named.place == place and named.slip is :exact)
}

fn overtone_name(heard: Heard?, neighbor: Name?, pipes: [Int], drift: Int) -> Name? {
  (tone, named) = (try heard, try neighbor)
  Name { ..named, slip: try overtone_at(tone.cents - drift - pipes[named.place]) }
}

fn overtone_at(cents_above: Int) -> Slip? {
  Slip.all.first_where(slip => slip.cents > 0 and (cents_above - slip.cents).abs() <= reach)
}

// Which takes the voicer would have had to go back for. That includes the furthest pipe reached,
// once it was left for one that doesn't lead straight on to it.
fn late_takes(names: [Name?]) -> List<Bool> {
  claim result.size == names.size
  claim if is_in_turn(names) {
    every is_late in result { not is_late }
  }

  claim every i, name in names {
    if is_late_retake(name) { result[i] }
  }

  var is_late = List.filled(names.size, false), furthest = -1, has_left = false
  for i, name in names {
    invariant furthest == -1 or any k in 0..i { names[k]?.place == furthest }

    named = name else continue
    has_left = named.place <= furthest and (has_left or named.place + 1 < furthest)
    furthest = max(furthest, named.place)
    is_late[i] = named.slip is :exact and (named.is_out_of_turn or has_left)
  }

  is_late
}

// Finds each run of takes that sound like overtones of the take beside it, and marks all but the
// run's first.
fn repeated_overblows(takes: [Heard?]) -> List<Bool> {
  claim result.size == takes.size
  claim if has_no_overtones(takes) {
    every is_repeated in result { not is_repeated }
  }

  var is_repeated = List.filled(takes.size, false)
  for order in both_ways(takes) {
    invariant is_repeated.size == takes.size
    invariant if has_no_overtones(takes) {
      every flag in is_repeated { not flag }
    }

    prove if has_no_overtones(takes) {
      every k in 1..order.size { are_unrelated(takes, order[k - 1], order[k]) }
    }

    prove every i in order { takes.get(i) is some(some(_)) }

    // After a gap, a take in a run may be another pipe's good one, with a run of its own.
    var pitches = List<Int>(), previous: (Int, Heard)? = none
    for k, i in order {
      invariant is_repeated.size == takes.size
      invariant if has_no_overtones(takes) {
        every flag in is_repeated { not flag }
      }

      invariant if has_no_overtones(takes) {
        every below in pitches { k > 0 and takes[order[k - 1]]?.cents == below }
      }

      tone = takes[i] else continue
      if not pitches.any(below => tone.is_overtone_of(below)) { pitches.clear() }
      if previous is some((other, before))
          and pitches.any(below => tone.is_overtone_of(below) and before.is_overtone_of(below)) {
        is_repeated[max(i, other)] = true
      }

      pitches.push_unique(tone.cents)
      previous = (i, tone)
    }
  }

  is_repeated
}

fn Heard.is_overtone_of(self, cents: Int) -> Bool { overtone_at(@cents - cents) is not none }

// The positions of the takes that have a pitch, from first to last and from last to first.
fn both_ways(takes: [Heard?]) -> [List<Int>; 2] {
  claim result[0] == pitched(takes) and result[1] == pitched(takes).reversed()

  forward = List.filled_by(takes.size, i => i).filter(i => takes[i] is not none)
  [forward, forward.reversed()]
}
