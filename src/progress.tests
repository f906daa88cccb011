import server/scenarios { run_command, write_file }
import ./commands { expect_survey, file_takes, on_machine, pipe, refused, set_filed_error }
import ./sample_surveys {
  Drawn, file_before, file_halves, measured, overblown, pipes_of, plain_figure, surveyed, usual,
}

test "a pipe is mended only if it has the figure that it stood out by" {
  rest: List<Pipe> = [measured(61), measured(62), measured(63)]
  loud = surveyed([measured(60, level: -10.0)] + rest)
  mended = Progress { new: [], mended: [60], not_checked: [] }
  expect surveyed([measured(60, brightness: none)] + rest).since(loud) == mended

  // With two neighbors it has no level, though it counts, which is all that an overblown pipe
  // needs.
  lonely = surveyed([measured(60)] + rest[..2])
  expect lonely.since(loud) == Progress { new: [], mended: [], not_checked: [60] }
  expect lonely.since(surveyed([overblown(60)] + rest)) == mended
}

test "a pipe that stands out for a new reason is neither new nor mended" {
  rest: List<Pipe> = [measured(61), measured(62), measured(63)]
  now = surveyed([each(overblown(60), measured(60, cents: 9.0))] + rest)
  expect now.since(surveyed([measured(60, level: -10.0)] + rest))
    == Progress { new: [], mended: [], not_checked: [] }
}

test "no untouched pipe is mended, whichever are left out" (
  rank: [Drawn; 16],
  is_left_out: [Bool; 16],
  limits: Limits,
) {
  gap = each(Drawn.missing, Drawn.not_walked)
  again = List.filled_by(16, at => if is_left_out[at] { gap } else { rank[at] })
  later = of(pipes_of(again), limits) else return
  expect later.since(surveyed(pipes_of(rank), limits)).mended == []
}

test "a fault has to show among the pipes that count in both sessions, and the same way" {
  not_checked = Progress { new: [], mended: [], not_checked: [60, 61, 62] }
  tuned = surveyed([measured(60), measured(61), measured(62)])
  sound: List<Pipe> = [measured(63), measured(64), measured(65), measured(66)]

  // Beside two flatter pipes, the flat one would have been sharp.
  expect tuned.since(
    surveyed([measured(60, -10.0), measured(61, -20.0), measured(62, -20.0)] + sound)
  ) == not_checked

  // It would still have been flat, but no longer loud.
  loud = [
    measured(60, -10.0, -10.0),
    measured(61, level: -10.0),
    measured(62),
    measured(63),
    measured(64, level: -10.0),
    measured(65, level: -10.0),
  ]
  later = surveyed([measured(60), measured(61), measured(64), measured(65)])
  expect later.since(surveyed(loud)).not_checked.has(60)
}

test "with two pipes that count in both sessions, only one that was heard off its pitch is mended" {
  earlier = surveyed([measured(60, -10.0), measured(61), overblown(62), measured(63), measured(64)])
  expect surveyed([measured(60), measured(61), measured(62), measured(65)]).since(earlier)
    == Progress { new: [], mended: [62], not_checked: [60] }
}

// The sign of each figure that stands out, and 0 for the others.
fn plain_remarks(rank: [Drawn], at: Int) -> List<Int> {
  Measure.all.map(measure => {
    figure = plain_figure(rank, at, measure) else return 0
    if figure > 3.0 { 1 } else if figure < -3.0 { -1 } else { 0 }
  })
}

test "what's mended matches a plain model" (then: [Drawn; 12], now: [Drawn; 12]) {
  (some(earlier), some(later)) = (of(pipes_of(then), usual), of(pipes_of(now), usual)) else return
  in_both =
    List.filled_by(12, at => if now[at].value(:cents) is none { Drawn.missing } else { then[at] })
  progress = later.since(earlier)
  for key in progress.mended + progress.not_checked {
    at = key - 60
    var is_mended = now[at].value(:cents) is not none
    for i, remark in plain_remarks(then, at) {
      if remark == 0 { continue }
      is_mended = is_mended
        and plain_figure(now, at, Measure.all[i]) is not none
        and in_both.count(it => it.value(:cents) is not none) >= 3
        and plain_remarks(in_both, at)[i] == remark
    }

    expect progress.mended.has(key) == is_mended
  }
}

test "a survey says what's new and what's mended, on a warmer day and at another gain"
    with scenarios {
  on_machine(() => {
    file_before()
    file_takes("after", "B3..C3", [
      pipe("B3", 9.0, 4.0),
      pipe("A3", 10.0, 4.0),
      pipe("G#3", 9.0, 4.0, brighter: -6.0),
      pipe("G3", 9.0, 4.0),
      pipe("F#3", 9.0, 4.0),
      pipe("F3", 8.0, 4.0),
      pipe("E3", 9.0, 5.0),
      pipe("D#3", 9.0, 4.0),
      pipe("D3", 9.0, 4.0),
      pipe("C#3", 9.0, 4.0),
      pipe("C3", 9.0, 4.0, brighter: 5.0),
    ])
    expect_survey(
      "after --since before",
      """
        Key  Cents  Level  Brightness  Remarks
        C3     0.0    0.0          +5  bright
        C#3    0.0    0.0           0
        D3     0.0    0.0           0
        D#3    0.0    0.0           0
        E3     0.0   +1.0           0
        F3    -1.0    0.0           0
        F#3    0.0    0.0           0
        G3     0.0    0.0           0
        G#3    0.0    0.0          -6  dull
        A3    +1.0    0.0           0
        A#3      -      -           -  missing
        B3     0.0    0.0           0

        Rank's pitch: -4.0 cents, then +9.0
        Scatter: 2.4 cents, then 0.2
        To look at: C3, G#3
        New: C3
        Mended: C#3, E3, F#3
        Not checked: A#3

        """,
    )
  })
}

test "a pipe whose fault wasn't measured again is not checked" with scenarios {
  on_machine(() => {
    file_takes("old", "C3..G3", [
      pipe("C3"),
      pipe("C#3"),
      pipe("D3", brighter: -6.0),
      pipe("D#3"),
      pipe("E3"),
      pipe("F3", 6.0),
      pipe("F#3"),
      pipe("G3", louder: 5.0),
    ])

    // The scatter is then exactly 0.75.
    for place in 0..8 {
      set_filed_error("old", place, if place == 5 { 6.0 } else { 0.0 })
    }

    at_442_hz = ["C3", "C#3", "D3", "D#3", "E3", "F3", "F#3"].map(key => pipe(key, 7.85))
    file_takes("new", "C3..F#3", at_442_hz, "--a4 442")
    scenarios.main_host()
      .edit_disk(disk => { _ = disk.files.swap_remove("organ/Flute/new/050-D3.raw") })
    write_file("organ/Flute/new/053-F3.raw", pipe("F3"))
    expect_survey(
      "new --since old",
      """
        Key  Cents  Level  Brightness  Remarks
        C3     0.0    0.0           0
        C#3    0.0    0.0           0
        D3     0.0    0.0           -  take lost or changed
        D#3    0.0    0.0           0
        E3     0.0    0.0           0
        F3     0.0    0.0           -  take lost or changed
        F#3    0.0    0.0           0

        Rank's pitch: 0.0 cents, then 0.0
        Scatter: 0.8 cents, then 0.0
        To look at: none
        New: none
        Mended: F3
        Not checked: D3, G3
        The tunings differ, and each error is from its own: 8' equal at 440 Hz, then 8' equal at 442 Hz.

        """,
    )
  })
}

test "flat pipes that are recorded again by themselves, still flat, are not checked"
    with scenarios {
  on_machine(() => {
    flat = ["C#4", "D#4", "F#4"]
    rank = ["C4", "C#4", "D4", "D#4", "E4", "F4", "F#4", "G4"]
    file_takes(
      "before",
      "C4..G4",
      rank.map(key => pipe(key, if flat.has(key) { -10.01 } else { 0.0 })),
    )
    file_takes("untouched", "C4..G4", flat.map(key => pipe(key, -10.01)))
    expect_survey(
      "untouched --since before",
      """
        Key  Cents  Level  Brightness  Remarks
        C4       -      -           -  missing
        C#4    0.0      -           -
        D4       -      -           -  missing
        D#4    0.0      -           -
        E4       -      -           -  missing
        F4       -      -           -  missing
        F#4    0.0      -           -
        G4       -      -           -  missing

        Rank's pitch: 0.0 cents, then -10.0
        Scatter: 3.8 cents, then 0.0
        To look at: none
        New: none
        Mended: none
        Not checked: C#4, D#4, F#4

        """,
    )

    // Among enough sound pipes, one that was tuned is mended, though some were left out.
    file_takes(
      "part",
      "C4..G4",
      rank[..5].map(key => pipe(key, if key == "D#4" { -4.0 } else { 6.0 })),
    )
    expect_survey(
      "part --since before",
      """
        Key  Cents  Level  Brightness  Remarks
        C4     0.0    0.0           0
        C#4    0.0    0.0           0
        D4     0.0    0.0           0
        D#4  -10.0    0.0           0  flat
        E4     0.0    0.0           0
        F4       -      -           -  missing
        F#4      -      -           -  missing
        G4       -      -           -  missing

        Rank's pitch: 0.0 cents, then +6.0
        Scatter: 3.8 cents, then 2.0
        To look at: D#4
        New: none
        Mended: C#4
        Not checked: F#4

        """,
    )
  })
}

test "the earlier session's failure comes first" with scenarios {
  on_machine(() => {
    file_halves()
    file_takes("few", "C3..D#3", [pipe("C3"), pipe("C#4"), pipe("D3")])
    for sessions in ["halves --since few", "few --since halves", "unfiled --since few"] {
      expect run_command("survey organ Flute {sessions}")
        == refused(1, "the session few has too few pipes to survey")
    }

    expect run_command("survey organ Flute few --since unfiled")
      == refused(1, "no session unfiled is filed for the rank Flute")
  })
}
