import server/scenarios { run_command, write_file }
import ./commands { expect_survey, file_takes, on_machine, pipe, refused, set_filed_error }
import ./sample_surveys {
  Drawn, file_before, file_halves, measured, overblown, pipes_of, plain_figure, plain_median,
  surveyed, usual,
}
import ./synth { noise, raw }

fn Survey.tenths(self, measure: Measure) -> List<Int?> {
  @lines.map(line => line.finding.figure(measure)?.tenths)
}

test "three pipes have to count" {
  expect of([], usual) is none
  expect of([measured(60), overblown(61), Pipe { key: 62, status: :missing }, measured(63)], usual)
    is none
  expect surveyed([measured(60), overblown(61), measured(62), measured(63)]).to_look_at() == [61]
}

test "halves round away from zero, wherever the rank's pitch and gain are" (thousandths: i16) {
  filed = [7200, 10350, 7400, 4250].map(it => F64(it + Int(thousandths)) / 1000.0)
  found = surveyed(List.filled_by(4, i => measured(Key(60 + i), filed[i], filed[i])))
  expect found.tenths(:cents) == [-1, 31, 1, -31]
  expect found.tenths(:level) == [-2, 32, 2, -32]
  expect found.scatter_tenths == 16
}

test "the rank's pitch and scatter round halves away from zero too" {
  found = surveyed([measured(60, -1.15), measured(61, -1.15), measured(62, -0.1)])
  expect (found.pitch_tenths, found.scatter_tenths) == (-12, 4)
}

test "a figure stands out only if it's past its limit as shown" {
  rest: List<Pipe> = [measured(61), measured(62), measured(63)]
  expect surveyed([measured(60, 3.049, -23.049, -1.51)] + rest).to_look_at() == []
  for odd in [
    measured(60, cents: 3.05),
    measured(60, level: -23.05),
    measured(60, brightness: -1.5),
  ] {
    expect surveyed([odd] + rest).to_look_at() == [60]
  }

  limits = Limits { cents: 0.3, db: 4.6 }
  expect surveyed([measured(60, 0.3, -15.4)] + rest, limits).to_look_at() == []
  expect surveyed([measured(60, brightness: -9.5)] + rest, limits).to_look_at() == [60]
}

test "a neighbor is within six semitones" {
  found = surveyed([measured(60), measured(61), measured(62), measured(66), measured(68)])
  expect found.tenths(:level) == [0, 0, 0, 0, none]
}

test "a pipe whose take is lost is a neighbor for level, and is passed over for brightness" {
  found = surveyed([
    measured(60),
    measured(61, brightness: none),
    measured(62),
    measured(63, level: -30.0, brightness: -15.0),
    measured(64, level: -30.0, brightness: -15.0),
  ])

  expect found.tenths(:level)[0] == 0 and found.tenths(:brightness)[..2] == [100, none]
}

test "a survey matches a plain model" (rank: [Drawn; 16], limits: Limits) {
  errors = rank.filter_map(it => it.value(:cents))
  expect (of(pipes_of(rank), limits) is none) == (errors.size < 3)
  found = of(pipes_of(rank), limits) else return

  pitch = plain_median(errors)
  expect F64(found.pitch_tenths) == (10.0 * pitch).round()
  expect F64(found.scatter_tenths)
    == (10.0 * errors.sum(it => (it - pitch).abs()) / F64(errors.size)).round()
  expect found.lines.size == rank.count(it => it is not :not_walked)
  for line in found.lines {
    var stands_out = rank[line.key - 60] is :overblown
    for measure in Measure.all {
      expected = plain_figure(rank, line.key - 60, measure)
      expect line.finding.figure(measure).map(it => F64(it.tenths) / 10.0) == expected
      limit = if measure is :cents { limits.cents } else { limits.db }
      if expected is some(figure) and figure.abs() > limit { stands_out = true }
    }

    expect found.to_look_at().has(line.key) == stands_out
  }
}

test "filed values may move by any amount, and no figure does" (
  rank: [Drawn; 16],
  warmth: i32,
  gain: i32,
) {
  parts = each(1000.0, 7.0)
  var moved = pipes_of(rank)
  for edit it in moved {
    drawn = rank[it.key - 60]
    (some(cents), some(level)) = (drawn.value(:cents), drawn.value(:level)) else continue
    it = measured(
      it.key,
      cents + F64(warmth) / parts,
      level + F64(gain) / parts,
      drawn.value(:brightness),
    )
  }

  expect of(moved, usual)?.lines == of(pipes_of(rank), usual)?.lines
}

test "a survey lists the pipes that stand out, by the limits given" with scenarios {
  on_machine(() => {
    file_before()
    expect_survey(
      "before",
      """
        Key  Cents  Level  Brightness  Remarks
        C3    +1.0    0.0           0
        C#3   +8.1    0.0           0  sharp
        D3       -      -           -  missing
        D#3    0.0    0.0           0
        E3    -1.0   +5.0           0  loud
        F3     0.0    0.0           0
        F#3      -      -           -  heard an octave high
        G3    +2.0    0.0           0
        G#3   -5.0   -4.0          -6  flat; soft; dull
        A3     0.0    0.0           0
        A#3   -7.0    0.0           0  flat
        B3     0.0    0.0           0

        Rank's pitch: -4.0 cents
        Scatter: 2.4 cents
        To look at: C#3, E3, F#3, G#3, A#3

        """,
    )
    expect_survey(
      "before --cents 7 --db 4.5",
      """
        Key  Cents  Level  Brightness  Remarks
        C3    +1.0    0.0           0
        C#3   +8.1    0.0           0  sharp
        D3       -      -           -  missing
        D#3    0.0    0.0           0
        E3    -1.0   +5.0           0  loud
        F3     0.0    0.0           0
        F#3      -      -           -  heard an octave high
        G3    +2.0    0.0           0
        G#3   -5.0   -4.0          -6  dull
        A3     0.0    0.0           0
        A#3   -7.0    0.0           0
        B3     0.0    0.0           0

        Rank's pitch: -4.0 cents
        Scatter: 2.4 cents
        To look at: C#3, E3, F#3, G#3

        """,
    )
  })
}

test "on one side of a chest, a pipe may have too few neighbors" with scenarios {
  on_machine(() => {
    takes = ["C2", "D2", "E2", "F#2", "G#2", "D3", "E3", "F#3", "A#3"].map(key => {
      pipe(key, brighter: if key == "G#2" { -4.0 } else { -90.0 })
    })

    file_takes("sides", "C2..A#3/2", takes)
    expect_survey(
      "sides",
      """
        Key  Cents  Level  Brightness  Remarks
        C2     0.0    0.0           0
        D2     0.0    0.0           0
        E2     0.0    0.0           0
        F#2    0.0    0.0           0
        G#2    0.0    0.0         +20  bright
        A#2      -      -           -  missing
        C3       -      -           -  missing
        D3     0.0    0.0           0
        E3     0.0    0.0           0
        F#3    0.0    0.0           0
        G#3      -      -           -  missing
        A#3    0.0      -           -

        Rank's pitch: 0.0 cents
        Scatter: 0.0 cents
        To look at: G#2

        """,
    )
  })
}

test "a survey rounds halves away from zero" with scenarios {
  on_machine(() => {
    file_halves()
    expect_survey(
      "halves",
      """
        Key  Cents  Level  Brightness  Remarks
        C3    -0.1    0.0           0
        C#3   +3.1    0.0           0  sharp
        D3    +0.1    0.0           0
        D#3   -3.1    0.0           0  flat

        Rank's pitch: +7.3 cents
        Scatter: 1.6 cents
        To look at: C#3, D#3

        """,
    )
  })
}

test "a take that's changed or unreadable costs its pipe only its brightness" with scenarios {
  replacement: List<u8> = each(pipe("C#3", 12.0), raw(noise(0.1)), [], copy "fLaC".bytes)
  on_machine(() => {
    file_halves()
    write_file("organ/Flute/halves/049-C#3.raw", replacement)
    expect run_command("survey organ Flute halves").stdout.lines()[1..3] == [
      "C3    -0.1    0.0           -",
      "C#3   +3.1    0.0           -  sharp; take lost or changed",
    ]
  })
}

test "a limit is a number above 0 and at most 100" with scenarios {
  option = each("--cents", "--db")
  on_machine(() => {
    file_halves()
    expect run_command("survey organ Flute halves {option} 100").exit_code == 0
    for value in ["0", "-1", "100.1", "NaN", "inf", "loud"] {
      result = run_command("survey organ Flute halves {option} {value}")
      expect result.exit_code == 2 and result.stdout == "" and result.stderr.contains(option)
    }
  })
}

test "a session that's unfiled, too small or damaged isn't surveyed" with scenarios {
  on_machine(() => {
    expect run_command("survey organ Flute few")
      == refused(1, "no session few is filed for the rank Flute")
    file_takes("few", "C3..D#3", [pipe("C3"), pipe("C#4"), pipe("D3")])
    expect run_command("survey organ Flute few")
      == refused(1, "the session few has too few pipes to survey")
    set_filed_error("few", 0, 1e300)
    expect run_command("survey organ Flute few")
      == refused(1, "the record of the session few is damaged: the reading of C3 is out of range")
    write_file("organ/Flute/few/session.json", "[]")
    expect run_command("survey organ Flute few") == run_command("compare organ Flute few few")
  })
}
