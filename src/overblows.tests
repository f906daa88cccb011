import server/scenarios
import ./commands { expect_preview, sines }
import ./sample_walks {
  Drift, Error, Gap, Layout, SmallError, is_overtone, named, rising, shown, strong, strongly_named,
}

test "a retake that overblew isn't taken for the pipe an octave up" {
  expect named([1400, 1300, 2500, 1200], rising.reversed()) == "22 23 23* 24"
}

test "what could be an earlier pipe or its neighbor's overtone is the overtone" {
  falling = rising.reversed()
  overtone = each(1200, 1902, 2400)
  expect named([300, 200, 100 + overtone, 100, 0], falling) == "33 34 35* 35 36"
  expect named([200, 100, 100 + overtone, 0], falling) == "34 35 35* 36"
  expect named([300, 200, 100 + overtone, 100 + overtone, 0], falling) == "33 34 35* 35* 36"
  expect named([300, 200, 2500, 1300, 100 + overtone, 100, 2500, 1300, 0], falling)
    == "33 34 35* 35* 35* 35 35* 35* 36"
}

test "a run of overtones goes on through one that fits the pipe on its other side" {
  expect named([3600, 3100, 4302, 3600, 4302, 2400], [3600, 3100, 2400]) == "0 1 1* 2* 1* 2"
}

test "overtones of two pipes that are side by side keep their own pipes" {
  expect named([0, 0, 1902, 1400, 200], Layout.sides.pipes()) == "0 0 0* 1* 1"
}

test "a take that could be an overtone of both its neighbors is that of the later one" {
  expect named([2500, 2400, 600, 2502, 100], rising.reversed()) == "11 12 30 35* 35"
}

test "a long run of overblown takes costs no pipe its name" {
  run = List.filled(12, each(3600, 4800))
  expect named([3600, 3100, 2400] + run, [3600, 3100, 2400]) == "0 1 2" + " 2*".repeat(12)
}

test "a take of an earlier pipe is out of turn unless it's next to the pipe beneath it" {
  falling = rising.reversed()
  expect named([200, 100, 1900, 0, 3000], falling) == "34 35 36* 36 6<"
  expect named([300, 200, 100, 2100, 0], falling) == "33 34 35 15< 36"
  expect named([200, 100, -900, 2002, 0], falling) == "34 35 - 16< 36"
  expect named([200, 100, 1300, 3202, 0], falling) == "34 35 35* 4< 36"
}

test "a pipe that the voicer went back for may overblow too" {
  expect named([1900, 2000, 2100, 2002, 100, 2200]) == "19 20 21 1< 1< 22"
  expect named([1900, 2000, 2100, 2002, 2002, 2002, 100, 2200]) == "19 20 21 1< 1< 1< 1< 22"
  expect named([1900, 2000, 2100, 100, 2500, 2002, 2200], rising[..23]) == "19 20 21 1< - 1< 22"
}

test "the furthest pipe's retakes are its own until the voicer has gone back from it" {
  expect named([1900, 2000, 100, 2002]) == "19 20 1< 1<"
  expect named([1900, 2000, 2002, 100]) == "19 20 20 1<"
  expect named([2400, 2400, 1200, 1200, 0], [2400, 1200, 0]) == "0 0 1 1 2"
  expect named([3600, 2900, 1700, 3602, 1700, 500], [3600, 2900, 1700, 500]) == "0 1 2 2* 2 3"
  expect named([0, 2400, 2400, 1200, 2400], [0, 1200, 2400]) == "0 2 2 1< 2"
}

type Overtone = Slip where it.cents > 0
type Tries = Int where 1 <= it <= 12
type Mishap = overblew(Overtone, Tries) | no_pitch
type Mishaps = List<Mishap> where it.size <= 3

fn Mishap.pitches(self, pipe: Int) -> List<Int?> {
  match self {
    :overblew(overtone, tries) => List.filled(tries, some(pipe + overtone.cents))
    :no_pitch => [none]
  }
}

// A few pipes from each octave, so that little lies between a pipe and its overtones.
const leaping: List<Int> = [3600, 3100, 2400, 2300, 1300, 1200, 1100, 100, 0]

// With skips, the same sounds may tell of two sessions. NOTES.md's rules 4 and 8 except those.
fn has_two_readings(
  pipes: [Int],
  walked: [Int],
  culprit: Size,
  early: [Int?],
  late: [Int?],
) -> Bool {
  pipe = pipes[walked[culprit]]

  // A good take sounds like the pipe before it overblowing, or an overblown one like its retake.
  if walked.get(culprit + 1) is some(next) and is_overtone(pipes[next] - pipe) { return true }
  if walked.get(culprit - 1) is some(previous) {
    if is_overtone(pipe - pipes[previous]) { return true }
    if early.any(pitch => pitch is some(cents) and (cents - pipes[previous]).abs() <= 50) {
      return true
    }
  }

  // An overblown take could be a pipe that was skipped nearby.
  blown = (early + late).filter_map(pitch => pitch)
  for place in (walked.get(culprit - 2) else -1) + 1..(walked.get(culprit + 1) else pipes.size) {
    is_like =
      blown.any(cents => (cents - pipes[place]).abs() <= 50 or is_overtone(cents - pipes[place]))
    if is_like and not walked.has(place) { return true }
  }

  false
}

// Every pipe that isn't skipped gets one good take, and each in its turn has the mishaps on either
// side of that.
test "a pipe that overblows, however often, displaces no other pipe's take" (
  before: Mishaps,
  after: Mishaps,
  error: Error,
  is_skipped: [Bool; 37],
) {
  for pipes in Layout.all.map(Layout.pipes) + [leaping, leaping.reversed()] {
    places = List.filled_by(pipes.size, place => place)
    for walked in [places, places.filter(place => not is_skipped[place])] {
      for culprit in 0..walked.size by max(walked.size.ceil_div(9), 1) {
        pipe = pipes[walked[culprit]]
        (early, late) = (
          before.flat_map(mishap => mishap.pitches(pipe + error)),
          after.flat_map(mishap => mishap.pitches(pipe + error)),
        )
        if walked.size < pipes.size and has_two_readings(pipes, walked, culprit, early, late) {
          continue
        }

        good = walked.map(place => some(pipes[place]))
        pitches = good[..culprit] + early + [good[culprit]] + late + good[culprit + 1..]
        names = align(pitches.map(pitch => strong(try pitch)), pipes).names

        // The take that's chosen for a pipe is the last that was heard at its own pitch.
        for turn, place in walked {
          own = turn
            + (if turn >= culprit { early.size } else { 0 })
            + (if turn > culprit { late.size } else { 0 })
          expect names.find_last_where(name => {
            name is some(named) and named.place == place and named.slip is :exact
          }) == own
        }

        // What sounds like an earlier pipe is a retake of the one that overblew, unless a gap
        // beside that one brings in another pipe that has the same overtone.
        (from, to) = (walked.get(culprit - 1) else -1, walked.get(culprit + 1) else pipes.size)
        for i in culprit..=culprit + early.size + late.size {
          cents = pitches[i] else continue
          if not walked[..culprit].any(place => (cents - pipes[place]).abs() <= 50) { continue }
          expect names[i] is some(named)
            and not named.is_out_of_turn
            and (named.place == walked[culprit]
              or (to - from > 2 and from <= named.place <= to and named.slip.cents > 0))
        }
      }
    }
  }
}

test "a take that overblew on the way down is a retake of its own pipe" with scenarios {
  expect_preview(
    "A4,G#4,D#3..C#3",
    sines([440.0, 415.785, 155.294, 442.026, 146.917, 138.752]),
    """
      Take   Key      Hz  Cents  Filed as              Remarks
      1.raw  A4   440.00    0.0  069-A4.raw
      2.raw  G#4  415.78   +2.0  068-G#4.raw
      3.raw  D#3  155.29   -3.0  051-D#3.raw
      4.raw  D3   147.34   +6.0  retakes/050-D3/4.raw  heard a twelfth high
      5.raw  D3   146.92   +1.0  050-D3.raw
      6.raw  C#3  138.75   +2.0  049-C#3.raw

      6 takes: 5 chosen, 1 retake, 0 unnamed
      Missing pipes: none

      """,
  )
}

test "so are several that follow the good take, on the second side of a chest" with scenarios {
  expect_preview(
    "G4,A4,D#3,C#3,D3,C3",
    sines([392.449, 440.0, 155.294, 138.752, 146.917, 442.026, 441.516, 130.662]),
    """
      Take   Key      Hz  Cents  Filed as              Remarks
      1.raw  G4   392.45   +2.0  067-G4.raw
      2.raw  A4   440.00    0.0  069-A4.raw
      3.raw  D#3  155.29   -3.0  051-D#3.raw
      4.raw  C#3  138.75   +2.0  049-C#3.raw
      5.raw  D3   146.92   +1.0  050-D3.raw
      6.raw  D3   147.34   +6.0  retakes/050-D3/6.raw  heard a twelfth high
      7.raw  D3   147.17   +4.0  retakes/050-D3/7.raw  heard a twelfth high
      8.raw  C3   130.66   -2.0  048-C3.raw

      8 takes: 6 chosen, 2 retakes, 0 unnamed
      Missing pipes: none

      """,
  )
}

test "so is one that flew up two octaves" with scenarios {
  expect_preview("C5,B4,C#3..B2", sines([522.949, 494.169, 138.752, 524.765, 130.662, 123.68]), """
    Take   Key      Hz  Cents  Filed as              Remarks
    1.raw  C5   522.95   -1.0  072-C5.raw
    2.raw  B4   494.17   +1.0  071-B4.raw
    3.raw  C#3  138.75   +2.0  049-C#3.raw
    4.raw  C3   131.19   +5.0  retakes/048-C3/4.raw  heard two octaves high
    5.raw  C3   130.66   -2.0  048-C3.raw
    6.raw  B2   123.68   +2.9  047-B2.raw

    6 takes: 5 chosen, 1 retake, 0 unnamed
    Missing pipes: none

    """)
}

test "any other take of an earlier pipe is out of turn" with scenarios {
  expect_preview("A4,F4,D#3..C#3", sines([440.0, 350.238, 155.294, 146.917, 349.228, 138.752]), """
    Take   Key      Hz  Cents  Filed as              Remarks
    1.raw  A4   440.00    0.0  069-A4.raw
    2.raw  F4   350.24   +5.0  retakes/065-F4/2.raw
    3.raw  D#3  155.29   -3.0  051-D#3.raw
    4.raw  D3   146.92   +1.0  050-D3.raw
    5.raw  F4   349.23    0.0  065-F4.raw            out of turn
    6.raw  C#3  138.75   +2.0  049-C#3.raw

    6 takes: 5 chosen, 1 retake, 0 unnamed
    Missing pipes: none

    """)
}

// What's recorded of a pipe that overblows: that alone, or with a good take after or before it.
type Blow = alone | then_good | after_good

test "among skipped pipes, a take that overblew to any overtone is named for its own pipe" (
  visits: [(Gap, (Overtone, Blow)?); 37],
  errors: [SmallError; 37],
  drift: Drift,
  layout: Layout,
) {
  pipes = layout.pipes()
  var walked = List<Int>()
  for (skipped, _) in visits { walked.push((walked.last() else -1) + 1 + skipped) }
  walked.retain(place => place < pipes.size)

  var takes = List<Heard?>(), truth = List<Text>(), last_blown = -2
  for i, place in walked {
    var recorded: List<Int> = [0]
    if visits[i].1 is some((overtone, blow)) and 0 < i < walked.size - 1 {
      // A take that could be another pipe between its neighbors has two readings.
      pitch = pipes[place] + overtone.cents
      rivals = pipes[walked[i - 1]..walked[i + 1] + 1].count(
        pipe => pitch == pipe or is_overtone(pitch - pipe)
      )
      is_vouched = visits[i].0 < 3 or blow is not :alone
      if rivals == 1 and is_vouched and last_blown < i - 1 {
        last_blown = i
        recorded = match blow {
          :alone => [overtone.cents]
          :then_good => [overtone.cents, 0]
          :after_good => [0, overtone.cents]
        }
      }
    }

    for above in recorded {
      takes.push(strong(pipes[place] + drift + errors[place] + above))
      truth.push(if above == 0 { "{place}" } else { "{place}*" })
    }
  }

  expect shown(align(takes, pipes)) == truth.join(" ")
}

test "after a gap, overblown takes that sound like an earlier pipe stay with their own" {
  expect strongly_named([3100, 2900, 2500, 2900, 2900, 4100, 1700], Layout.sides.pipes())
    == "21 22 24 28* 28* 28* 28"
  expect strongly_named([3600, 3100, 4302, 3600, 4800, 2400, 1200], leaping) == "0 1 2* 2* 2* 2 5"
}

test "a pipe that's an octave above the next one recorded may have a run of overblown takes" {
  run = List.filled(3, 4800) + List.filled(3, 4302)
  expect strongly_named([3600, 3100] + run + [2400, 1200], leaping)
    == "0 1" + " 2*".repeat(6) + " 2 5"
}

test "an overblown take that fits a gap and both its neighbors is the later one's" {
  expect strongly_named([0, 2400, 1200], [0, 500, 1200]) == "0 2* 2"
  expect strongly_named([1200, 2400, 0], [1200, 500, 0]) == "0 2* 2"
}

test "an overblown take is its neighbor's even if the gap that it fits has no take nearby" {
  expect strongly_named([0, 2400, 1200], rising[..14]) == "0 12* 12"
}

test "a take keeps its gap unless it's another overtone of a good take in turn" {
  expect strongly_named([0, 100, 1440, 300, 400], rising[..12]) == "0 1 2* 3 4"
  expect strongly_named([300, 400, 2400, 3102, 1300], rising[..14]) == "3 4 5* 12* 13"
  expect strongly_named([1200, 700, 600, 1200, 2400, 400], rising[..13].reversed())
    == "0 5 6 0< 7* 8"
}

type Place = Int where 0 <= it <= 17
type FewTries = Int where 0 <= it <= 3

// The row is too short for any pipe from the seventh up to overblow to another's own pitch.
test "whichever pipes were skipped, one that overblows beside its good take fills no gap" (
  gap: (Place, Place),
  overtone: Overtone,
  tries: (FewTries, FewTries),
  error: SmallError,
) {
  pipes = each(copy rising[..18], rising[..18].reversed())
  walked = List.filled_by(18, place => place).filter(place => not (gap.0 <= place <= gap.0 + gap.1))
  for turn, culprit in walked {
    if pipes[culprit] < 600 { continue }
    blown = pipes[culprit] + overtone.cents + error
    good = walked.map(place => pipes[place])
    pitches = good[..turn]
      + List.filled(tries.0, blown)
      + [good[turn]]
      + List.filled(tries.1, blown)
      + good[turn + 1..]
    names = align(pitches.map(strong), pipes).names
    expect Set.of(names.filter_map(name => Int(try name?.place))) == Set.of(walked)
  }
}

test "a take that overblew after a gap leaves the gap open" with scenarios {
  expect_preview("E2..D#3", sines([82.41, 87.31, 92.5, 293.66, 146.83, 155.56]), """
    Take   Key      Hz  Cents  Filed as              Remarks
    1.raw  E2    82.41   +0.1  040-E2.raw
    2.raw  F2    87.31   +0.1  041-F2.raw
    3.raw  F#2   92.50    0.0  042-F#2.raw
    4.raw  D3   146.83    0.0  retakes/050-D3/4.raw  heard an octave high
    5.raw  D3   146.83    0.0  050-D3.raw
    6.raw  D#3  155.56    0.0  051-D#3.raw

    6 takes: 5 chosen, 1 retake, 0 unnamed
    Missing pipes: G2..C#3

    """)
}

test "overblown takes that could be skipped pipes may be read as those pipes" {
  sides = Layout.sides.pipes()
  expect strongly_named([3400, 3600, 2900, 2300 + 1200, 2100 + 1200, 2100], sides)
    == "17 18 - 19 20 26"
  expect strongly_named([600, 1000, 3300, 2300 + 1200, 2300], sides) == "3 5 7* 19 25"
  expect strongly_named([1900, 500 + 1902, 500 + 1200, 500], sides) == "27 12< 28 34"
}

test "pipes that are recorded an octave apart may be read as overblown takes" {
  expect strongly_named([0, 1200 + 1200, 1200, 2400, 3100], leaping.reversed()) == "0 6 3< 3< 7"
}
