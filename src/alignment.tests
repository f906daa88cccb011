import ./sample_walks {
  Drift, Error, Gap, Layout, SmallError, heard, is_overtone, named, rising, shown, strong,
  strongly_named,
}

expect named([]) == ""
expect named([0], []) == "-"

test "a row in order is named in order" {
  expect named([3, 96, 210, 295]) == "0 1 2 3"
  expect named([3600, 3490, 3405], rising.reversed()) == "0 1 2"
}

test "a skipped pipe leaves a gap" { expect named([100, 200, 400, 500, 900]) == "1 2 4 5 9" }

test "a retake doesn't fill the gap beside it, even if its pipe is well out of tune" {
  expect named([0, 100, 100, 300]) == "0 1 1 3"
  expect named([0, 140, 140, 300]) == "0 1 1 3"
  expect named([0, 160, 160, 300]) == "0 2 2 3"
}

test "a pipe that's nearer to its neighbor's note is named by its turn" {
  expect named([0, 100, 140, 300, 400]) == "0 1 2 3 4"
}

test "the voicer may go back for a pipe" {
  expect named([0, 100, 200, 300, 100, 400]) == "0 1 2 3 1< 4"
  expect named([0, 200, 300, 400, 100]) == "0 2 3 4 1<"
}

test "a wrong key further on, or a pitch outside the row, gets no name" {
  expect named([0, 100, 900, 200, -500, 300]) == "0 1 - 2 - 3"
}

test "a take without a pitch gets no name, even where a pipe is missing" {
  expect shown(align([heard(0), none, heard(200)], rising)) == "0 - 2"
}

test "neighbors settle an overtone that was heard for the pipe" {
  slip = each(1200, 1902, 2400, -1200)
  expect named([slip, 100, 200]) == "0* 1 2"
  expect named([1200, 1300 + slip, 1400]) == "12 13* 14"
  expect named([3400, 3500, 3600 + slip]) == "34 35 36*"
  expect named([1400, 1300 + slip, 1200], rising.reversed()) == "22 23* 24"
}

test "a slip beside a gap is settled by the neighbor on its other side" {
  expect named([0, 1800, 700]) == "0 6* 7"
  expect named([0, 1300, 700]) == "0 1* 7"
}

test "a whole bottom octave may be heard too high" {
  names = align(List.filled_by(24, place => heard(100 * (place % 12) + 1200)), rising).names
  expect names.map(name => name?.place else -1) == List.filled_by(24, place => place)
}

test "no slip is supposed without a neighbor, or just to fill a gap" {
  expect named([3700]) == "-"
  expect named([1200, 1200, 1300]) == "12 12 13"
  expect named([0, 1200, 2400]) == "0 12 24"
  expect named([3600, 3500, 3400, 3300, 3600], rising.reversed()) == "0 1 2 3 0<"
}

test "a take with a strong fundamental isn't a pipe an octave up" {
  low = Heard { cents: 100, may_be_octave_up: false }
  expect shown(align([heard(1100), heard(1200), low, heard(1400)], rising)) == "11 12 1< 14"
}

test "a row that was walked the other way isn't forced to fit by slips" {
  names = align(rising.reversed().map(heard), rising).names
  expect names.map(name => name?.place else -1) == List.filled_by(37, i => 36 - i)
}

type Deed = skip | record | record_twice | record_nothing | fail_then_record | overblow

// Acts out a session, and so knows which pipe each take is of.
test "every take of a generated session is named for its own pipe" (
  deeds: [(Deed, Error); 37],
  drift: Drift,
  layout: Layout,
) {
  pipes = layout.pipes()
  var takes = List<Heard?>(), truth = List<Int?>()
  for place, (deed, error) in deeds {
    cents = pipes[place] + drift + error

    // Nothing could tell that a pipe overblew unless there are takes beside it to go by.
    has_neighbors = 0 < place < 36
      and deeds[place - 1].0 is :record | :record_twice
      and deeds[place + 1].0 is :record | :record_twice
    recorded: List<Int?> = match deed {
      :skip => []
      :record => [cents]
      :record_twice => [cents, cents - error]
      :record_nothing => [none]
      :fail_then_record => [none, cents]
      :overblow => [if has_neighbors { cents + 1200 } else { cents }]
    }

    for pitch in recorded {
      takes.push(pitch.map(it => Heard { cents: it, may_be_octave_up: false }))
      truth.push(pitch.map(_ => place))
    }
  }

  aligned = align(takes, pipes)
  expect better_transposition(takes, pipes, aligned) is none
  names = aligned.names
  expect List.filled_by(names.size, i => names[i]?.place else -1)
    == truth.map(place => place else -1)
}

// `back` picks any earlier pipe to go back for afterward, whether it was recorded or skipped.
data Visit { skipped: Gap, is_retaken: Bool, back: u8? }

test "going back for a pipe names it, and shifts no other name" (
  visits: [Visit; 37],
  errors: [SmallError; 37],
  drift: Drift,
  layout: Layout,
) {
  pipes = layout.pipes()
  var places = List<Int>(), truth = List<Text>(), place = -1
  for i, visit in visits {
    place += 1 + visit.skipped
    if place >= pipes.size { break }
    for _ in 0..(if visit.is_retaken { 2 } else { 1 }) {
      places.push(place)
      truth.push("{place}")
    }

    // These have two readings: every other take is out of turn, or a late take is an overtone of a
    // pipe on either side of it, or of one that's skipped between those.
    if i == 0 or truth.last_items(3).any(name => name.ends_with("<")) { continue }
    earlier = Int(visit.back else continue) % place
    ahead = pipes[place..].first_items(2 + (visits.get(i + 1)?.skipped else 0))
    if ahead.any(pipe => is_overtone(pipes[earlier] - pipe)) { continue }
    places.push(earlier)
    truth.push("{earlier}<")
  }

  takes = places.map(at => strong(pipes[at] + drift + errors[at]))
  expect shown(align(takes, pipes)) == truth.join(" ")
}

test "where going back isn't the likeliest reading, the takes are read in turn" {
  sides = Layout.sides.pipes()
  expect named([2200, 1200], sides) == "5* 6"
  expect strongly_named([600, 0, 1400, 400, 1600, 1800], sides) == "- 0 1* 2 8 9"

  // The second take is 35 cents flat of pipe 19, given the rank's drift, and 65 sharp of pipe 17.
  expect named([3000, 3480, 3617, 1909, 519, 519, 3617], sides) == "15 17 18 27 34 34 18<"
}

test "an ordinary session, with gaps and retakes, is one that the proof about skips covers" {
  takes = [strong(105), strong(93), none, strong(412), strong(500), strong(3588)]
  claim is_in_tune(takes, rising) and is_walked_in_turn(takes, rising, 0)
}
