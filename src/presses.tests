import math { tau }
import server/scenarios { CommandResult, run_command }
import ./brightness { brightness_of, expect_brightness }
import ./commands { expect_survey, filing, on_machine, write_takes }
import ./sample_sounds {
  Semitones, Strength, Tenths, Timbre, above_c2, heard, is_at, principal, quiet, word,
}
import ./synth { noise, raw, silence, tone, varying, wavering }
import ./tuning { cents_above }

type Aside = nothing | word | knock | rustle
type Presses = List<(Tenths, Aside)> where 1 <= it.size <= 4

// The word glides through the pitch of the pipe that it's tried with.
fn Aside.samples(self) -> List<F64> {
  match self {
    :nothing => []
    :word => word()
    :knock => noise(0.5, 0.1)
    :rustle => noise(0.08, 0.5)
  }
}

test "a key may be pressed twice and no more, whatever else the take holds" (presses: Presses) {
  gap = quiet(0.3)
  hearing = heard(presses.flat_map(((longer, aside)) => {
    tone(123.47, principal, 0.6 + 0.05 * F64(longer)) + gap + aside.samples() + gap
  }))

  expect if presses.size <= 2 {
    is_at(hearing, 123.47)
  } else {
    hearing is :unsteady(:fades, some(_))
  }
}

type Gap = Int where 100 <= it <= 300  // In milliseconds.

test "two presses with any silence between have the pitch, level and brightness of one" (
  key: Semitones,
  timbre: Timbre,
  longer: Strength,
  gap: Gap,
) {
  press = tone(above_c2(key % 49), timbre.at(0.0), 0.6 + 0.07 * F64(longer))
  twice = press + noise(each(0.0, 0.007), F64(gap) / 1000.0) + press
  one = heard(press).tone() else panic("one press is steady")
  expect heard(twice) is :steady(two)
    and cents_above(two.hz, one.hz).abs() < 0.02
    and two.level_db.is_near(one.level_db, 0.02)
  expect_brightness(twice, one.hz, brightness_of(press, one.hz) else panic("one press is steady"))
}

test "two quick presses are parted beside a word or a knock, and if each touches its octave" {
  press = tone(246.94, [1.0], 0.15) + tone(123.47, principal, 0.9)
  aside = each(Aside.all).samples() + quiet(0.3)
  expect is_at(heard(aside + press + quiet(0.152) + press), 123.47)
}

test "three quick presses, two unlike ones and two quick swells are unsteady" {
  (press, gap) = (tone(220.0, principal, 0.6), quiet(0.152))
  flawed = each(
    press + gap + press + gap + press,
    press + gap + press + quiet(0.07) + press,
    press + gap + wavering(220.0, principal),
    press + gap + tone(225.0, principal, 0.8),
    varying(1.0, principal, _ => 220.0, t => (1.0 - 0.95 * (tau * 2.0 * t).cos()) / 2.0),
  )
  expect heard(flawed) is :unsteady(_, _)
}

test "a key that's pressed twice quickly is filed and surveyed as if pressed once" with scenarios {
  on_machine(() => {
    once = [65.38, 69.34, 73.45, 77.84, 82.35, 87.24, 92.52].map(hz => tone(hz, [1.0, 0.63, 0.32]))
    var twice = copy once
    for (at, gap) in [(2, 0.152), (3, 0.12)] { twice[at] += silence(gap) + once[at] }
    write_takes(twice.map(samples => raw(samples)))
    expect run_command(filing("twice", "--walk C2..F#2 --rate 8000")) == CommandResult {
      stdout: """
        Take   Key     Hz  Cents  Filed as     Remarks
        1.raw  C2   65.38   -0.7  036-C2.raw
        2.raw  C#2  69.34   +1.1  037-C#2.raw
        3.raw  D2   73.45   +0.8  038-D2.raw
        4.raw  D#2  77.84   +1.3  039-D#2.raw
        5.raw  E2   82.35   -1.2  040-E2.raw
        6.raw  F2   87.24   -1.3  041-F2.raw
        7.raw  F#2  92.52   +0.4  042-F#2.raw

        7 takes: 7 chosen, 0 retakes, 0 unnamed
        Missing pipes: none
        Filed in organ/Flute/twice

        """,
    }

    expect_survey(
      "twice",
      """
        Key  Cents  Level  Brightness  Remarks
        C2    -1.1    0.0           0
        C#2   +0.7    0.0           0
        D2    +0.4    0.0           0
        D#2   +0.9    0.0           0
        E2    -1.6    0.0           0
        F2    -1.7    0.0           0
        F#2    0.0    0.0           0

        Rank's pitch: +0.4 cents
        Scatter: 0.9 cents
        To look at: none

        """,
    )
  })
}
