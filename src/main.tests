// These tests run the real main on a simulated machine.
import server/scenarios { CommandResult, read_file_bytes, run_command, write_file }
import ./commands {
  c4, expect_preview, expect_survey, file_takes, filed_record, filing, on_machine, pipe, refused,
  row, set_filed_error, sine_format, sines, usual_preview, with_usual_takes, write_takes,
}
import ./synth { noise, raw, wavering }

test "a preview names the takes" with scenarios {
  with_usual_takes(() => {
    expect run_command("preview in {row}") == CommandResult { stdout: usual_preview }
  })
}

test "a preview that can't be made says why" with scenarios {
  with_usual_takes(() => {
    write_file("empty/.hidden", "")
    expect run_command("preview empty {row}") == refused(1, "that folder has no numbered files")
    expect run_command("preview x {row}") == refused(1, "\"x\": no such file or folder")
    expect run_command("preview in --walk A3")
      == refused(2, "8.raw isn't a WAV file, so give its --rate")
    expect run_command("preview in {row} --reject 7.raw")
      == refused(2, "there's no take 7.raw to reject")
    for mistake in [
      "--walk H2",
      "--walk C2 --a4 nan",
      "--walk C2 --feet 0",
      "--walk C2 --channels 0",
    ] {
      expect run_command("preview in --rate 8000 {mistake}").exit_code == 2
    }
  })
}

fn file_before() {
  file_takes("before", "C3..B3", [
    pipe("C3", -3.0),
    pipe("C#3", 4.1),
    pipe("D#3", -20.0, louder: 6.0, brighter: 9.0),
    pipe("D#3", -4.0),
    pipe("E3", -5.0, louder: 5.0),
    pipe("F3", -4.0),
    pipe("F#4", -4.0),
    pipe("G3", -2.0),
    pipe("G#3", -9.0, louder: -4.0, brighter: -6.0),
    pipe("A3", -4.0),
    pipe("A#3", -11.0),
    pipe("B3", -4.0),
  ])
}

test "a survey lists the pipes that stand out, by the limits given" with scenarios {
  on_machine(() => {
    file_before()
    expect_survey(
      "before",
      """
        Key  Cents  Level  Brightness  Remarks
        C3    +1.0    0.0           0
        C#3   +8.1    0.0           0  sharp
        D3       -      -           -  missing
        D#3    0.0    0.0           0
        E3    -1.0   +5.0           0  loud
        F3     0.0    0.0           0
        F#3      -      -           -  heard an octave high
        G3    +2.0    0.0           0
        G#3   -5.0   -4.0          -6  flat; soft; dull
        A3     0.0    0.0           0
        A#3   -7.0    0.0           0  flat
        B3     0.0    0.0           0

        Rank's pitch: -4.0 cents
        Scatter: 2.4 cents
        To look at: C#3, E3, F#3, G#3, A#3

        """,
    )
    expect_survey(
      "before --cents 7 --db 4.5",
      """
        Key  Cents  Level  Brightness  Remarks
        C3    +1.0    0.0           0
        C#3   +8.1    0.0           0  sharp
        D3       -      -           -  missing
        D#3    0.0    0.0           0
        E3    -1.0   +5.0           0  loud
        F3     0.0    0.0           0
        F#3      -      -           -  heard an octave high
        G3    +2.0    0.0           0
        G#3   -5.0   -4.0          -6  dull
        A3     0.0    0.0           0
        A#3   -7.0    0.0           0
        B3     0.0    0.0           0

        Rank's pitch: -4.0 cents
        Scatter: 2.4 cents
        To look at: C#3, E3, F#3, G#3

        """,
    )
  })
}

test "on one side of a chest, a pipe may have too few neighbors" with scenarios {
  on_machine(() => {
    takes = ["C2", "D2", "E2", "F#2", "G#2", "D3", "E3", "F#3", "A#3"].map(key => {
      pipe(key, brighter: if key == "G#2" { -4.0 } else { -90.0 })
    })

    file_takes("sides", "C2..A#3/2", takes)
    expect_survey(
      "sides",
      """
        Key  Cents  Level  Brightness  Remarks
        C2     0.0    0.0           0
        D2     0.0    0.0           0
        E2     0.0    0.0           0
        F#2    0.0    0.0           0
        G#2    0.0    0.0         +20  bright
        A#2      -      -           -  missing
        C3       -      -           -  missing
        D3     0.0    0.0           0
        E3     0.0    0.0           0
        F#3    0.0    0.0           0
        G#3      -      -           -  missing
        A#3    0.0      -           -

        Rank's pitch: 0.0 cents
        Scatter: 0.0 cents
        To look at: G#2

        """,
    )
  })
}

// The errors of these pipes are filed as exactly 7.2, 10.35, 7.4 and 4.25 cents.
fn file_halves() {
  errors = [("C3", 7.2), ("C#3", 10.35), ("D3", 7.4), ("D#3", 4.25)]
  file_takes("halves", "C3..D#3", errors.map(((key, cents)) => pipe(key, cents)))
  for i, (_, cents) in errors { set_filed_error("halves", i, cents) }
}

test "a survey rounds halves away from zero" with scenarios {
  on_machine(() => {
    file_halves()
    expect_survey(
      "halves",
      """
        Key  Cents  Level  Brightness  Remarks
        C3    -0.1    0.0           0
        C#3   +3.1    0.0           0  sharp
        D3    +0.1    0.0           0
        D#3   -3.1    0.0           0  flat

        Rank's pitch: +7.3 cents
        Scatter: 1.6 cents
        To look at: C#3, D#3

        """,
    )
  })
}

test "a take that's changed or unreadable costs its pipe only its brightness" with scenarios {
  replacement: List<u8> = each(pipe("C#3", 12.0), raw(noise(0.1)), [], copy "fLaC".bytes)
  on_machine(() => {
    file_halves()
    write_file("organ/Flute/halves/049-C#3.raw", replacement)
    expect run_command("survey organ Flute halves").stdout.lines()[1..3] == [
      "C3    -0.1    0.0           -",
      "C#3   +3.1    0.0           -  sharp; take lost or changed",
    ]
  })
}

test "a limit is a number above 0 and at most 100" with scenarios {
  option = each("--cents", "--db")
  on_machine(() => {
    file_halves()
    expect run_command("survey organ Flute halves {option} 100").exit_code == 0
    for value in ["0", "-1", "100.1", "NaN", "inf", "loud"] {
      result = run_command("survey organ Flute halves {option} {value}")
      expect result.exit_code == 2 and result.stdout == "" and result.stderr.contains(option)
    }
  })
}

test "a session that's unfiled, too small or damaged isn't surveyed" with scenarios {
  on_machine(() => {
    expect run_command("survey organ Flute few")
      == refused(1, "no session few is filed for the rank Flute")
    file_takes("few", "C3..D#3", [pipe("C3"), pipe("C#4"), pipe("D3")])
    expect run_command("survey organ Flute few")
      == refused(1, "the session few has too few pipes to survey")
    set_filed_error("few", 0, 1e300)
    expect run_command("survey organ Flute few")
      == refused(1, "the record of the session few is damaged: the reading of C3 is out of range")
    write_file("organ/Flute/few/session.json", "[]")
    expect run_command("survey organ Flute few") == run_command("compare organ Flute few few")
  })
}

test "a survey says what's new and what's mended, on a warmer day and at another gain"
    with scenarios {
  on_machine(() => {
    file_before()
    file_takes("after", "B3..C3", [
      pipe("B3", 9.0, 4.0),
      pipe("A3", 10.0, 4.0),
      pipe("G#3", 9.0, 4.0, brighter: -6.0),
      pipe("G3", 9.0, 4.0),
      pipe("F#3", 9.0, 4.0),
      pipe("F3", 8.0, 4.0),
      pipe("E3", 9.0, 5.0),
      pipe("D#3", 9.0, 4.0),
      pipe("D3", 9.0, 4.0),
      pipe("C#3", 9.0, 4.0),
      pipe("C3", 9.0, 4.0, brighter: 5.0),
    ])
    expect_survey(
      "after --since before",
      """
        Key  Cents  Level  Brightness  Remarks
        C3     0.0    0.0          +5  bright
        C#3    0.0    0.0           0
        D3     0.0    0.0           0
        D#3    0.0    0.0           0
        E3     0.0   +1.0           0
        F3    -1.0    0.0           0
        F#3    0.0    0.0           0
        G3     0.0    0.0           0
        G#3    0.0    0.0          -6  dull
        A3    +1.0    0.0           0
        A#3      -      -           -  missing
        B3     0.0    0.0           0

        Rank's pitch: -4.0 cents, then +9.0
        Scatter: 2.4 cents, then 0.2
        To look at: C3, G#3
        New: C3
        Mended: C#3, E3, F#3
        Not checked: A#3

        """,
    )
  })
}

test "a pipe whose fault wasn't measured again is not checked" with scenarios {
  on_machine(() => {
    file_takes("old", "C3..G3", [
      pipe("C3"),
      pipe("C#3"),
      pipe("D3", brighter: -6.0),
      pipe("D#3"),
      pipe("E3"),
      pipe("F3", 6.0),
      pipe("F#3"),
      pipe("G3", louder: 5.0),
    ])

    // The scatter is then exactly 0.75.
    for place in 0..8 {
      set_filed_error("old", place, if place == 5 { 6.0 } else { 0.0 })
    }

    at_442_hz = ["C3", "C#3", "D3", "D#3", "E3", "F3", "F#3"].map(key => pipe(key, 7.85))
    file_takes("new", "C3..F#3", at_442_hz, "--a4 442")
    scenarios.main_host()
      .edit_disk(disk => { _ = disk.files.swap_remove("organ/Flute/new/050-D3.raw") })
    write_file("organ/Flute/new/053-F3.raw", pipe("F3"))
    expect_survey(
      "new --since old",
      """
        Key  Cents  Level  Brightness  Remarks
        C3     0.0    0.0           0
        C#3    0.0    0.0           0
        D3     0.0    0.0           -  take lost or changed
        D#3    0.0    0.0           0
        E3     0.0    0.0           0
        F3     0.0    0.0           -  take lost or changed
        F#3    0.0    0.0           0

        Rank's pitch: 0.0 cents, then 0.0
        Scatter: 0.8 cents, then 0.0
        To look at: none
        New: none
        Mended: F3
        Not checked: D3, G3
        The tunings differ, and each error is from its own: 8' equal at 440 Hz, then 8' equal at 442 Hz.

        """,
    )
  })
}

test "flat pipes that are recorded again by themselves, still flat, are not checked"
    with scenarios {
  on_machine(() => {
    flat = ["C#4", "D#4", "F#4"]
    rank = ["C4", "C#4", "D4", "D#4", "E4", "F4", "F#4", "G4"]
    file_takes(
      "before",
      "C4..G4",
      rank.map(key => pipe(key, if flat.has(key) { -10.01 } else { 0.0 })),
    )
    file_takes("untouched", "C4..G4", flat.map(key => pipe(key, -10.01)))
    expect_survey(
      "untouched --since before",
      """
        Key  Cents  Level  Brightness  Remarks
        C4       -      -           -  missing
        C#4    0.0      -           -
        D4       -      -           -  missing
        D#4    0.0      -           -
        E4       -      -           -  missing
        F4       -      -           -  missing
        F#4    0.0      -           -
        G4       -      -           -  missing

        Rank's pitch: 0.0 cents, then -10.0
        Scatter: 3.8 cents, then 0.0
        To look at: none
        New: none
        Mended: none
        Not checked: C#4, D#4, F#4

        """,
    )

    // Among enough sound pipes, one that was tuned is mended, though some were left out.
    file_takes(
      "part",
      "C4..G4",
      rank[..5].map(key => pipe(key, if key == "D#4" { -4.0 } else { 6.0 })),
    )
    expect_survey(
      "part --since before",
      """
        Key  Cents  Level  Brightness  Remarks
        C4     0.0    0.0           0
        C#4    0.0    0.0           0
        D4     0.0    0.0           0
        D#4  -10.0    0.0           0  flat
        E4     0.0    0.0           0
        F4       -      -           -  missing
        F#4      -      -           -  missing
        G4       -      -           -  missing

        Rank's pitch: 0.0 cents, then +6.0
        Scatter: 3.8 cents, then 2.0
        To look at: D#4
        New: none
        Mended: C#4
        Not checked: F#4

        """,
    )
  })
}

test "the earlier session's failure comes first" with scenarios {
  on_machine(() => {
    file_halves()
    file_takes("few", "C3..D#3", [pipe("C3"), pipe("C#4"), pipe("D3")])
    for sessions in ["halves --since few", "few --since halves", "unfiled --since few"] {
      expect run_command("survey organ Flute {sessions}")
        == refused(1, "the session few has too few pipes to survey")
    }

    expect run_command("survey organ Flute few --since unfiled")
      == refused(1, "no session unfiled is filed for the rank Flute")
  })
}

test "a late retake that's named by hand is previewed, filed, surveyed and compared"
    with scenarios {
  on_machine(() => {
    write_takes(sines([
      130.73, 146.07, 164.81, 185.0, 207.65, 233.08, 261.63, 295.02, 329.63, 369.99, 146.96,
      293.33,
    ]))
    options = "--walk C3..F#4/2 {sine_format}"
    shown = """
      Take    Key      Hz  Cents  Filed as              Remarks
      1.raw   C3   130.73   -1.1  048-C3.raw
      2.raw   D3   146.07   -9.0  retakes/050-D3/2.raw
      3.raw   E3   164.81    0.0  052-E3.raw
      4.raw   F#3  185.00    0.0  054-F#3.raw
      5.raw   G#3  207.65    0.0  056-G#3.raw
      6.raw   A#3  233.08    0.0  058-A#3.raw
      7.raw   C4   261.63    0.0  060-C4.raw
      8.raw   D4   295.02   +8.0  retakes/062-D4/8.raw
      9.raw   E4   329.63    0.0  064-E4.raw
      10.raw  F#4  369.99    0.0  066-F#4.raw
      11.raw  D3   146.96   +1.5  050-D3.raw            out of turn
      12.raw  D4   293.33   -2.0  062-D4.raw            named by hand

      12 takes: 10 chosen, 2 retakes, 0 unnamed
      Missing pipes: none

      """
    expect run_command("preview in {options} --name 12.raw=D4") == CommandResult { stdout: shown }
    expect run_command(filing("after", "{options} --name 12.raw=D4"))
      == CommandResult { stdout: "{shown}Filed in organ/Flute/after\n" }
    expect read_file_bytes("organ/Flute/after/062-D4.raw") == read_file_bytes("in/12.raw")
    expect_survey(
      "after",
      """
        Key  Cents  Level  Brightness  Remarks
        C3    -1.1    0.0           0
        D3    +1.5    0.0           0
        E3     0.0    0.0           0
        F#3    0.0    0.0           0
        G#3    0.0    0.0           0
        A#3    0.0    0.0           0
        C4     0.0    0.0           0
        D4    -2.0    0.0           0
        E4     0.0    0.0           0
        F#4    0.0    0.0           0

        Rank's pitch: 0.0 cents
        Scatter: 0.5 cents
        To look at: none

        """,
    )
    expect run_command(filing("before", options)).exit_code == 0
    expect run_command("compare organ Flute before after").stdout.lines()[8].words().list()
      == ["D4", "+8.0", "-2.0", "-9.9", "0.0"]
  })
}

test "a slip is taken out of a take that's named by hand" with scenarios {
  expect_preview("A4..C#3 --name 2.raw=D3", sines([440.0, 440.88, 146.832, 138.591]), """
    Take   Key      Hz  Cents  Filed as              Remarks
    1.raw  A4   440.00    0.0  069-A4.raw
    2.raw  D3   146.96   +1.5  retakes/050-D3/2.raw  heard a twelfth high; named by hand
    3.raw  D3   146.83    0.0  050-D3.raw
    4.raw  C#3  138.59    0.0  049-C#3.raw

    4 takes: 3 chosen, 1 retake, 0 unnamed
    Missing pipes: D#3..G#4

    """)
}

test "takes of pipes far ahead are named by hand, and get no preference" with scenarios {
  expect_preview(
    "C4..A#4 --name 6.raw=A4 --name 2.raw=A#4",
    sines([261.63, 467.24, 277.18, 293.66, 311.13, 438.48, 329.63, 349.23, 369.99, 392.0, 440.0]),
    """
      Take    Key      Hz  Cents  Filed as              Remarks
      1.raw   C4   261.63    0.0  060-C4.raw
      2.raw   A#4  467.24   +4.0  070-A#4.raw           named by hand
      3.raw   C#4  277.18    0.0  061-C#4.raw
      4.raw   D4   293.66    0.0  062-D4.raw
      5.raw   D#4  311.13    0.0  063-D#4.raw
      6.raw   A4   438.48   -6.0  retakes/069-A4/6.raw  named by hand
      7.raw   E4   329.63    0.0  064-E4.raw
      8.raw   F4   349.23    0.0  065-F4.raw
      9.raw   F#4  369.99    0.0  066-F#4.raw
      10.raw  G4   392.00    0.0  067-G4.raw
      11.raw  A4   440.00    0.0  069-A4.raw

      11 takes: 10 chosen, 1 retake, 0 unnamed
      Missing pipes: G#4

      """,
  )
}

test "the record keeps a named take's remarks, and a survey finds its slip" with scenarios {
  on_machine(() => {
    takes = ["C#3", "D3", "D#3", "C4"].map(key => pipe(key))
    file_takes("late", "C3..D#3", takes, "--name 4.raw=C3")
    expect filed_record("late").chosen_take(48)?.remarks == "heard an octave high; named by hand"
    expect run_command("survey organ Flute late").stdout.lines()[1]
      == "C3       -      -           -  heard an octave high"
  })
}

test "the key follows the last =, and is spelled as in a walk" with scenarios {
  key = each("A#3", "Bb3", "bb3")
  with_usual_takes(() => {
    write_file("in/a=13.raw", pipe("A#3"))
    expect run_command("preview in {row} --name a=13.raw={key}").stdout.lines()[6]
      == "a=13.raw  A#3  233.08    0.0  058-A#3.raw             named by hand"
  })
}

test "a name that's mistaken or can't be given prints only an error, and files nothing"
    with scenarios {
  with_usual_takes(() => {
    write_file("in/1.jpg", "a photo")
    write_file("in/13.raw", raw(wavering(c4, [1.0], cents: 40.0, pace: 5.3)))
    write_file("in/14.flac", "fLaC")
    write_file("in/9-hum.raw", pipe("A3", louder: -34.0, brighter: -90.0))
    for (value, message) in [
      ("8.raw", "--name 8.raw isn't FILE=KEY, with a key such as D4"),
      ("8.raw=", `--name "8.raw=" isn't FILE=KEY, with a key such as D4`),
      ("=A3", `--name "=A3" isn't FILE=KEY, with a key such as D4`),
      ("8.raw=H3", `--name "8.raw=H3" isn't FILE=KEY, with a key such as D4`),
      ("7.raw=A3", "there's no take 7.raw to name"),
      ("1.jpg=A3", "there's no take 1.jpg to name"),
      ("8.raw=A2", `--name "8.raw=A2" gives a key that isn't in the walk`),
      ("8.raw=A3 --name 8.raw=A3", "8.raw is named twice"),
      ("8.raw=A3 --name 8.raw=B3", "8.raw is named twice"),
      ("8.raw=A3 --reject 8.raw", "8.raw is both named and rejected"),
      ("11.raw=B3", "11.raw can't be named B3, since it's silent"),
      ("9-hum.raw=A3", "9-hum.raw can't be named A3, since it's silent"),
      ("13.raw=C4", "13.raw can't be named C4, since it's unsteady: the pitch wavers"),
      (
        "14.flac=C4",
        "14.flac can't be named C4, since it's unreadable: neither raw samples nor WAV",
      ),
      (
        "12.raw=A#3",
        "12.raw can't be named A#3, since at 261.02 Hz it doesn't sound like that key",
      ),
    ] {
      expect run_command("preview in {row} --name {value}") == refused(2, message)
      expect run_command(filing("before", "{row} --name {value} --anyway")) == refused(2, message)
    }

    expect read_file_bytes("organ/Flute/before/session.json") is none
  })
}
