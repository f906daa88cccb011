// The terms of the claims about an alignment. Their numbers are written out, so that a slip in the
// working code's constants can't change them too.
part of alignment

// Only a take with a pitch has a name, and then it's that of a pipe which it sounds like.
pub spec fn may_be_named(heard: Heard?, pipes: [Int], drift: Int, name: Name?) -> Bool {
  named = name else return true
  could_be(heard, pipes, drift, named.place, named.slip)
}

spec fn could_be(heard: Heard?, pipes: [Int], drift: Int, place: Size, slip: Slip) -> Bool {
  heard is some(tone)
    and place < pipes.size
    and sounds_like(tone.cents - drift - pipes[place], slip)
    and (slip is not :exact or robs_no_pipe(tone.cents - drift, pipes, pipes[place]))
}

// A pitch that's in tune with some pipe goes only to a pipe that it's in tune with.
pub spec fn robs_no_pipe(cents: Int, pipes: [Int], named: Int) -> Bool {
  (cents - named).abs() <= 15 or every pipe in pipes { (cents - pipe).abs() > 15 }
}

pub spec fn sounds_like(cents_above: Int, slip: Slip) -> Bool {
  match slip {
    :exact => -70 <= cents_above <= 70
    :octave_high => 1130 <= cents_above <= 1270
    :twelfth_high => 1832 <= cents_above <= 1972
    :two_octaves_high => 2330 <= cents_above <= 2470
    :octave_low => -1270 <= cents_above <= -1130
  }
}

// Each take with a pitch is under 25 cents from its pipe and over 70 from any other. The voicer may
// skip pipes and record any again, but never goes back.
pub spec fn is_walked_in_turn(takes: [Heard?], pipes: [Int], drift: Int) -> Bool {
  has_no_overtones(takes)
    and (every heard in takes { heard is none or is_clear(heard, pipes, drift) })
    and every j in 0..takes.size {
      every i in 0..j {
        if own_place(takes[i], pipes, drift) is some(a)
            and own_place(takes[j], pipes, drift) is some(b) {
          a <= b
        }
      }
    }
}

// Each take with a pitch is within 12 cents of a pipe, and the pipes are nearly a semitone apart.
pub spec fn is_in_tune(takes: [Heard?], pipes: [Int]) -> Bool {
  (every j, high in pipes {
    every i in 0..j { (high - pipes[i]).abs() >= 95 }
  })
    and every heard in takes {
      if heard is some(tone) {
        any pipe in pipes { (tone.cents - pipe).abs() <= 12 }
      }
    }
}

spec fn is_clear(heard: Heard?, pipes: [Int], drift: Int) -> Bool {
  heard is some(tone)
    and own_place(heard, pipes, drift) is some(own)
    and every place, pipe in pipes { place == own or (tone.cents - drift - pipe).abs() > 70 }
}

pub spec fn own_place(heard: Heard?, pipes: [Int], drift: Int) -> Size? {
  tone = try heard
  pipes.find_where(pipe => (tone.cents - drift - pipe).abs() < 25)
}

pub spec fn has_own_names(takes: [Heard?], pipes: [Int], drift: Int, names: [Name?]) -> Bool {
  names.size == takes.size and every i, name in names {
    name == own_place(takes[i], pipes, drift)
      .map(place => Name { place, slip: :exact, is_out_of_turn: false })
  }
}

// A take that sounds like an overtone of its neighbor's pipe, where that neighbor is a good take,
// is never named as a good take of a pipe that the voicer had gone past.
pub spec fn overblows_spare_earlier_pipes(
  takes: [Heard?],
  pipes: [Int],
  drift: Int,
  names: [Name?],
) -> Bool {
  order = pitched(takes)
  every k in 1..order.size {
    (first, second) = (order[k - 1], order[k])
    not (overblows(takes[first], names[second], pipes, drift) and goes_back(names, first))
      and not (overblows(takes[second], names[first], pipes, drift) and goes_back(names, second))
  }
}

spec fn overblows(heard: Heard?, neighbor: Name?, pipes: [Int], drift: Int) -> Bool {
  heard is some(tone)
    and neighbor is some(good)
    and good.slip is :exact
    and pipes.get(good.place) is some(pipe)
    and sounds_overblown(tone.cents - drift - pipe)
}

spec fn goes_back(names: [Name?], at: Int) -> Bool {
  names[at] is some(named) and named.slip is :exact and any i in 0..at {
    names[i] is some(earlier) and earlier.slip is :exact and earlier.place > named.place
  }
}

// A take that sounds like one overtone of its neighbor's pipe, where that neighbor is a good take
// in turn, is never named as a different overtone of a pipe that has no good take.
pub spec fn overblows_fill_no_gap(
  takes: [Heard?],
  pipes: [Int],
  drift: Int,
  names: [Name?],
) -> Bool {
  order = pitched(takes)
  every k in 1..order.size {
    (first, second) = (order[k - 1], order[k])
    not (is_rival(takes[first], names[first], names[second], pipes, drift)
        and fills_gap(names[first], names))
      and not (is_rival(takes[second], names[second], names[first], pipes, drift)
        and fills_gap(names[second], names))
  }
}

spec fn is_rival(heard: Heard?, name: Name?, neighbor: Name?, pipes: [Int], drift: Int) -> Bool {
  (some(tone), some(named), some(good)) = (heard, name, neighbor) else return false
  overblows(heard, neighbor, pipes, drift)
    and not good.is_out_of_turn
    and not sounds_like(tone.cents - drift - pipes[good.place], named.slip)
}

spec fn fills_gap(name: Name?, names: [Name?]) -> Bool {
  name is some(named) and named.slip is not :exact | :octave_low and every other in names {
    not (other is some(good) and good.place == named.place and good.slip is :exact)
  }
}

// The positions of the takes that have a pitch. Two that follow each other here are neighbors.
pub spec fn pitched(takes: [Heard?]) -> List<Int> {
  range_list(0, takes.size).filter(i => takes[i] is not none)
}

spec fn sounds_overblown(cents_above: Int) -> Bool {
  sounds_like(cents_above, :octave_high)
    or sounds_like(cents_above, :twelfth_high)
    or sounds_like(cents_above, :two_octaves_high)
}

// No take sounds like an overtone of its neighbor.
pub spec fn has_no_overtones(takes: [Heard?]) -> Bool {
  order = pitched(takes)
  every k in 1..order.size { are_unrelated(takes, order[k - 1], order[k]) }
}

spec fn are_unrelated(takes: [Heard?], i: Int, j: Int) -> Bool {
  takes.get(i) is some(some(a))
    and takes.get(j) is some(some(b))
    and not sounds_overblown((a.cents - b.cents).abs())
}
