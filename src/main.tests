// These tests run the real main on a simulated machine.
import server/scenarios { CommandResult, read_file_bytes, run_command, write_file }
import ./commands {
  c4, expect_preview, expect_survey, file_takes, filed_record, filing, on_machine, pipe, refused,
  row, sine_format, sines, usual_preview, with_usual_takes, write_takes,
}
import ./synth { raw, wavering }

test "a preview names the takes" with scenarios {
  with_usual_takes(() => {
    expect run_command("preview in {row}") == CommandResult { stdout: usual_preview }
  })
}

test "a preview that can't be made says why" with scenarios {
  with_usual_takes(() => {
    write_file("empty/.hidden", "")
    expect run_command("preview empty {row}") == refused(1, "that folder has no numbered files")
    expect run_command("preview x {row}") == refused(1, "\"x\": no such file or folder")
    expect run_command("preview in --walk A3")
      == refused(2, "8.raw isn't a WAV file, so give its --rate")
    expect run_command("preview in {row} --reject 7.raw")
      == refused(2, "there's no take 7.raw to reject")
    for mistake in [
      "--walk H2",
      "--walk C2 --a4 nan",
      "--walk C2 --feet 0",
      "--walk C2 --channels 0",
    ] {
      expect run_command("preview in --rate 8000 {mistake}").exit_code == 2
    }
  })
}

test "a late retake that's named by hand is previewed, filed, surveyed and compared"
    with scenarios {
  on_machine(() => {
    write_takes(sines([
      130.73, 146.07, 164.81, 185.0, 207.65, 233.08, 261.63, 295.02, 329.63, 369.99, 146.96,
      293.33,
    ]))
    options = "--walk C3..F#4/2 {sine_format}"
    shown = """
      Take    Key      Hz  Cents  Filed as              Remarks
      1.raw   C3   130.73   -1.1  048-C3.raw
      2.raw   D3   146.07   -9.0  retakes/050-D3/2.raw
      3.raw   E3   164.81    0.0  052-E3.raw
      4.raw   F#3  185.00    0.0  054-F#3.raw
      5.raw   G#3  207.65    0.0  056-G#3.raw
      6.raw   A#3  233.08    0.0  058-A#3.raw
      7.raw   C4   261.63    0.0  060-C4.raw
      8.raw   D4   295.02   +8.0  retakes/062-D4/8.raw
      9.raw   E4   329.63    0.0  064-E4.raw
      10.raw  F#4  369.99    0.0  066-F#4.raw
      11.raw  D3   146.96   +1.5  050-D3.raw            out of turn
      12.raw  D4   293.33   -2.0  062-D4.raw            named by hand

      12 takes: 10 chosen, 2 retakes, 0 unnamed
      Missing pipes: none

      """
    expect run_command("preview in {options} --name 12.raw=D4") == CommandResult { stdout: shown }
    expect run_command(filing("after", "{options} --name 12.raw=D4"))
      == CommandResult { stdout: "{shown}Filed in organ/Flute/after\n" }
    expect read_file_bytes("organ/Flute/after/062-D4.raw") == read_file_bytes("in/12.raw")
    expect_survey(
      "after",
      """
        Key  Cents  Level  Brightness  Remarks
        C3    -1.1    0.0           0
        D3    +1.5    0.0           0
        E3     0.0    0.0           0
        F#3    0.0    0.0           0
        G#3    0.0    0.0           0
        A#3    0.0    0.0           0
        C4     0.0    0.0           0
        D4    -2.0    0.0           0
        E4     0.0    0.0           0
        F#4    0.0    0.0           0

        Rank's pitch: 0.0 cents
        Scatter: 0.5 cents
        To look at: none

        """,
    )
    expect run_command(filing("before", options)).exit_code == 0
    expect run_command("compare organ Flute before after").stdout.lines()[8].words().list()
      == ["D4", "+8.0", "-2.0", "-9.9", "0.0"]
  })
}

test "a slip is taken out of a take that's named by hand" with scenarios {
  expect_preview("A4..C#3 --name 2.raw=D3", sines([440.0, 440.88, 146.832, 138.591]), """
    Take   Key      Hz  Cents  Filed as              Remarks
    1.raw  A4   440.00    0.0  069-A4.raw
    2.raw  D3   146.96   +1.5  retakes/050-D3/2.raw  heard a twelfth high; named by hand
    3.raw  D3   146.83    0.0  050-D3.raw
    4.raw  C#3  138.59    0.0  049-C#3.raw

    4 takes: 3 chosen, 1 retake, 0 unnamed
    Missing pipes: D#3..G#4

    """)
}

test "takes of pipes far ahead are named by hand, and get no preference" with scenarios {
  expect_preview(
    "C4..A#4 --name 6.raw=A4 --name 2.raw=A#4",
    sines([261.63, 467.24, 277.18, 293.66, 311.13, 438.48, 329.63, 349.23, 369.99, 392.0, 440.0]),
    """
      Take    Key      Hz  Cents  Filed as              Remarks
      1.raw   C4   261.63    0.0  060-C4.raw
      2.raw   A#4  467.24   +4.0  070-A#4.raw           named by hand
      3.raw   C#4  277.18    0.0  061-C#4.raw
      4.raw   D4   293.66    0.0  062-D4.raw
      5.raw   D#4  311.13    0.0  063-D#4.raw
      6.raw   A4   438.48   -6.0  retakes/069-A4/6.raw  named by hand
      7.raw   E4   329.63    0.0  064-E4.raw
      8.raw   F4   349.23    0.0  065-F4.raw
      9.raw   F#4  369.99    0.0  066-F#4.raw
      10.raw  G4   392.00    0.0  067-G4.raw
      11.raw  A4   440.00    0.0  069-A4.raw

      11 takes: 10 chosen, 1 retake, 0 unnamed
      Missing pipes: G#4

      """,
  )
}

test "the record keeps a named take's remarks, and a survey finds its slip" with scenarios {
  on_machine(() => {
    takes = ["C#3", "D3", "D#3", "C4"].map(key => pipe(key))
    file_takes("late", "C3..D#3", takes, "--name 4.raw=C3")
    expect filed_record("late").chosen_take(48)?.remarks == "heard an octave high; named by hand"
    expect run_command("survey organ Flute late").stdout.lines()[1]
      == "C3       -      -           -  heard an octave high"
  })
}

test "the key follows the last =, and is spelled as in a walk" with scenarios {
  key = each("A#3", "Bb3", "bb3")
  with_usual_takes(() => {
    write_file("in/a=13.raw", pipe("A#3"))
    expect run_command("preview in {row} --name a=13.raw={key}").stdout.lines()[6]
      == "a=13.raw  A#3  233.08    0.0  058-A#3.raw             named by hand"
  })
}

test "a name that's mistaken or can't be given prints only an error, and files nothing"
    with scenarios {
  with_usual_takes(() => {
    write_file("in/1.jpg", "a photo")
    write_file("in/13.raw", raw(wavering(c4, [1.0], cents: 40.0, pace: 5.3)))
    write_file("in/14.flac", "fLaC")
    write_file("in/9-hum.raw", pipe("A3", louder: -34.0, brighter: -90.0))
    for (value, message) in [
      ("8.raw", "--name 8.raw isn't FILE=KEY, with a key such as D4"),
      ("8.raw=", `--name "8.raw=" isn't FILE=KEY, with a key such as D4`),
      ("=A3", `--name "=A3" isn't FILE=KEY, with a key such as D4`),
      ("8.raw=H3", `--name "8.raw=H3" isn't FILE=KEY, with a key such as D4`),
      ("7.raw=A3", "there's no take 7.raw to name"),
      ("1.jpg=A3", "there's no take 1.jpg to name"),
      ("8.raw=A2", `--name "8.raw=A2" gives a key that isn't in the walk`),
      ("8.raw=A3 --name 8.raw=A3", "8.raw is named twice"),
      ("8.raw=A3 --name 8.raw=B3", "8.raw is named twice"),
      ("8.raw=A3 --reject 8.raw", "8.raw is both named and rejected"),
      ("11.raw=B3", "11.raw can't be named B3, since it's silent"),
      ("9-hum.raw=A3", "9-hum.raw can't be named A3, since it's silent"),
      ("13.raw=C4", "13.raw can't be named C4, since it's unsteady: the pitch wavers"),
      (
        "14.flac=C4",
        "14.flac can't be named C4, since it's unreadable: neither raw samples nor WAV",
      ),
      (
        "12.raw=A#3",
        "12.raw can't be named A#3, since at 261.02 Hz it doesn't sound like that key",
      ),
    ] {
      expect run_command("preview in {row} --name {value}") == refused(2, message)
      expect run_command(filing("before", "{row} --name {value} --anyway")) == refused(2, message)
    }

    expect read_file_bytes("organ/Flute/before/session.json") is none
  })
}

test "a take that isn't there is refused before any is read, and one to reject comes first"
    with scenarios {
  with_usual_takes(() => {
    without_rate = "preview in --walk A3 --name 7.raw=A3"
    expect run_command(without_rate) == refused(2, "there's no take 7.raw to name")
    expect run_command("{without_rate} --reject 6.raw")
      == refused(2, "there's no take 6.raw to reject")
  })
}
