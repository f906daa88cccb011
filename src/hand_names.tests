import server/scenarios { CommandResult, read_file_bytes, run_command, write_file }
import ./alignment { Slip }
import ./commands {
  c4, expect_preview, expect_survey, file_takes, filed_record, filing, on_machine, pipe, refused,
  row, sine_format, sines, with_usual_takes, write_takes,
}
import ./hearing { Hearing }
import ./preview
import ./sample_plans { at, keys_of, plan_of, played }
import ./synth { raw, wavering }

// Keys for takes by their numbers, as in (2, "C4") for 2.raw.
fn by_hand(names: [(Int, Str)]) -> Map<Text, Key> {
  Map.of(names, ((number, key)) => ("{number}.raw", keys.parse(key) else panic("not a key")))
}

test "a take that's named by hand is chosen by the usual rule" {
  made = plan_of("C4..D4", [at(0), at(5), at(1200), at(100)])
  expect keys_of(made.named_by_hand(by_hand([(each(1, 2, 3), "C4")]))) == "(C4) C4 (C4) C#4"
}

test "the key that a take leaves has another chosen take, or is missing" {
  made = plan_of("A4,D3,C#3", [at(900), at(902), at(-1100)])
  expect keys_of(made) == "(A4) A4 C#3"
  expect keys_of(made.named_by_hand(by_hand([(2, "D3")]))) == "A4 D3 C#3"
  both = made.named_by_hand(by_hand([(2, "D3"), (1, "D3")]))
  expect keys_of(both) == "(D3) D3 C#3" and both.missing() == [69]
}

test "by hand, a take may be 70 cents from its key, after drift and a slip that nobody vouches for" {
  (slip, drift, side) = (each(Slip.all), each(-30, 0, 30), each(-1, 1))
  for error in [0, 70 * side, 71 * side] {
    var last = at(drift + slip.cents + error)
    if edit last is :steady(tone) { tone.may_be_octave_up = true }
    made = plan_of("C4,C#7..C9", List.filled_by(24, i => at(3700 + 100 * i + drift)) + [last])
    given = by_hand([(25, "C4")])
    expect made.drift == drift
    if error.abs() > 70 {
      expect made.named_by_hand(given) fails plan.CannotName { key: 60, .. }
    } else {
      naming = made.named_by_hand(given).entries[24].naming else panic("it was named")
      expect naming.key == 60 and naming.slip == slip and naming.cents.round() == F64(drift + error)
    }
  }
}

test "a take can't be named by hand if it has no steady pitch, or doesn't sound like the key" {
  hearing: Hearing = each(
    :silent,
    :unsteady(:wavers, -20.0),
    :unreadable(:damaged_wav),
    at(100),
    at(700),
    at(-1200),  // Its even harmonics are weak.
  )
  expect plan_of("C4..D4", [at(0), hearing])
    .named_by_hand(by_hand([(2, "C4")])) fails plan.CannotName { key: 60, .. }
}

test "in meantone, a take that's in tune with C can't be named C# by hand" {
  made = played("C4..C#4", "meantone", [(60, 14)])
  expect made.named_by_hand(by_hand([(1, "C#4")])) fails plan.CannotName { key: 61, .. }
}

test "a stray and a missing end are judged after naming by hand" {
  in_doubt = plan_of("C4..C5", [at(400), at(500), at(1100), at(1200), at(1400)])
  expect in_doubt.suspected_shift() == 2
  expect in_doubt.named_by_hand(by_hand([(1, "E4")])).suspected_shift() == 2
  expect in_doubt.named_by_hand(by_hand([(5, "D4")])).suspected_shift() is none

  sure = plan_of("C4..C5", [at(-100), at(0), at(1100), at(1200)])
  expect sure.suspected_shift() is none
  expect sure.named_by_hand(by_hand([(4, "C4")])).suspected_shift() == -1
}

test "a row that fits better elsewhere stays in doubt, though every take is named by hand" {
  made = plan_of("C4..D4", [at(1200), at(1300), at(1400)])
  expect made.named_by_hand(by_hand([(1, "C4"), (2, "C#4"), (3, "D4")])).suspected_shift() == 12
}

test "a name by hand is judged by the drift that was found, even if overblown takes misled it" {
  hearings = [2388, 2388, 2388, 2488, 2488, 2484, 2479, 2479].map(at)
  given = by_hand([(8, "C#4")])
  misled = plan_of("C4..C6", hearings)
  expect misled.drift == 50
  expect misled.named_by_hand(given) fails plan.CannotName { key: 61, .. }
  expect plan_of("C4..C6", hearings, rejected: [4, 5, 6, 7])
    .named_by_hand(given).entries[7]
    .is_of(61)
}

test "a take that's named by hand says so last, and is never out of turn" {
  planned = plan_of("C4..G#4/2", [at(0), at(200), at(1645), at(600), at(800), at(0)])
  expect remarks.of(planned.entries[5], planned.drift) == "out of turn"
  named = planned.named_by_hand(by_hand([(2, "D4"), (3, "E4"), (6, "C4")]))
  expect named.entries.map(entry => remarks.of(entry, named.drift)) == [
    "",
    "named by hand",
    "heard an octave high; far out of tune, so check its name; named by hand",
    "",
    "",
    "named by hand",
  ]
}

test "a slip keeps its name when the take that vouched for it is named for another key" {
  named = plan_of("C3,C4..D4", [at(0), at(1300)]).named_by_hand(by_hand([(1, "C3")]))
  expect preview.text(named).lines()[1..3] == [
    "1.raw  C3   130.81    0.0  048-C3.raw   heard an octave high; named by hand",
    "2.raw  C#4  277.18    0.0  061-C#4.raw  heard an octave high",
  ]
}

type Drift = Int where -30 <= it <= 30
type Error = Int where -10 <= it <= 10
type WalkedKey = Int where 60 <= it <= 84

// The words of a take's line, but for where it's filed.
fn reading_of(shown: Str, index: Int) -> List<Text> {
  words = shown.lines()[index + 1].words().map(word => "{word}")
  words[..4] + words[5..]
}

// Each take is of a key, with an error and perhaps an overtone, and may be named for that key.
test "naming takes by hand changes no other take's key, Hz, Cents or remarks" (
  takes: [(WalkedKey, Error, Slip, Bool); 8],
  drift: Drift,
) {
  pitches =
    takes.map(((key, error, slip, _)) => 100 * (key - 60) + drift + error + max(slip.cents, 0))
  planned = plan_of("C4..C6", pitches.map(at))
  var given = Map<Text, Key>()
  for i, (key, error, _, is_named) in takes {
    if not is_named { continue }
    if (drift + error - planned.drift).abs() <= 70 {
      given["{i + 1}.raw"] = key
    } else {
      expect planned.named_by_hand(by_hand([(i + 1, keys.name(key))])) fails plan.CannotName { .. }
    }
  }

  (before, after) = (preview.text(planned), preview.text(planned.named_by_hand(given)))
  for i in 0..takes.size {
    if given.get("{i + 1}.raw") is some(key) {
      expect reading_of(after, i)[1] == keys.name(key)
    } else {
      expect reading_of(after, i) == reading_of(before, i)
    }
  }
}

test "a late retake that's named by hand is previewed, filed, surveyed and compared"
    with scenarios {
  on_machine(() => {
    write_takes(sines([
      130.73, 146.07, 164.81, 185.0, 207.65, 233.08, 261.63, 295.02, 329.63, 369.99, 146.96,
      293.33,
    ]))
    options = "--walk C3..F#4/2 {sine_format}"
    shown = """
      Take    Key      Hz  Cents  Filed as              Remarks
      1.raw   C3   130.73   -1.1  048-C3.raw
      2.raw   D3   146.07   -9.0  retakes/050-D3/2.raw
      3.raw   E3   164.81    0.0  052-E3.raw
      4.raw   F#3  185.00    0.0  054-F#3.raw
      5.raw   G#3  207.65    0.0  056-G#3.raw
      6.raw   A#3  233.08    0.0  058-A#3.raw
      7.raw   C4   261.63    0.0  060-C4.raw
      8.raw   D4   295.02   +8.0  retakes/062-D4/8.raw
      9.raw   E4   329.63    0.0  064-E4.raw
      10.raw  F#4  369.99    0.0  066-F#4.raw
      11.raw  D3   146.96   +1.5  050-D3.raw            out of turn
      12.raw  D4   293.33   -2.0  062-D4.raw            named by hand

      12 takes: 10 chosen, 2 retakes, 0 unnamed
      Missing pipes: none

      """
    expect run_command("preview in {options} --name 12.raw=D4") == CommandResult { stdout: shown }
    expect run_command(filing("after", "{options} --name 12.raw=D4"))
      == CommandResult { stdout: "{shown}Filed in organ/Flute/after\n" }
    expect read_file_bytes("organ/Flute/after/062-D4.raw") == read_file_bytes("in/12.raw")
    expect_survey(
      "after",
      """
        Key  Cents  Level  Brightness  Remarks
        C3    -1.1    0.0           0
        D3    +1.5    0.0           0
        E3     0.0    0.0           0
        F#3    0.0    0.0           0
        G#3    0.0    0.0           0
        A#3    0.0    0.0           0
        C4     0.0    0.0           0
        D4    -2.0    0.0           0
        E4     0.0    0.0           0
        F#4    0.0    0.0           0

        Rank's pitch: 0.0 cents
        Scatter: 0.5 cents
        To look at: none

        """,
    )
    expect run_command(filing("before", options)).exit_code == 0
    expect run_command("compare organ Flute before after").stdout.lines()[8].words().list()
      == ["D4", "+8.0", "-2.0", "-9.9", "0.0"]
  })
}

test "a slip is taken out of a take that's named by hand" with scenarios {
  expect_preview("A4..C#3 --name 2.raw=D3", sines([440.0, 440.88, 146.832, 138.591]), """
    Take   Key      Hz  Cents  Filed as              Remarks
    1.raw  A4   440.00    0.0  069-A4.raw
    2.raw  D3   146.96   +1.5  retakes/050-D3/2.raw  heard a twelfth high; named by hand
    3.raw  D3   146.83    0.0  050-D3.raw
    4.raw  C#3  138.59    0.0  049-C#3.raw

    4 takes: 3 chosen, 1 retake, 0 unnamed
    Missing pipes: D#3..G#4

    """)
}

test "takes of pipes far ahead are named by hand, and get no preference" with scenarios {
  expect_preview(
    "C4..A#4 --name 6.raw=A4 --name 2.raw=A#4",
    sines([261.63, 467.24, 277.18, 293.66, 311.13, 438.48, 329.63, 349.23, 369.99, 392.0, 440.0]),
    """
      Take    Key      Hz  Cents  Filed as              Remarks
      1.raw   C4   261.63    0.0  060-C4.raw
      2.raw   A#4  467.24   +4.0  070-A#4.raw           named by hand
      3.raw   C#4  277.18    0.0  061-C#4.raw
      4.raw   D4   293.66    0.0  062-D4.raw
      5.raw   D#4  311.13    0.0  063-D#4.raw
      6.raw   A4   438.48   -6.0  retakes/069-A4/6.raw  named by hand
      7.raw   E4   329.63    0.0  064-E4.raw
      8.raw   F4   349.23    0.0  065-F4.raw
      9.raw   F#4  369.99    0.0  066-F#4.raw
      10.raw  G4   392.00    0.0  067-G4.raw
      11.raw  A4   440.00    0.0  069-A4.raw

      11 takes: 10 chosen, 1 retake, 0 unnamed
      Missing pipes: G#4

      """,
  )
}

test "the record keeps a named take's remarks, and a survey finds its slip" with scenarios {
  on_machine(() => {
    takes = ["C#3", "D3", "D#3", "C4"].map(key => pipe(key))
    file_takes("late", "C3..D#3", takes, "--name 4.raw=C3")
    expect filed_record("late").chosen_take(48)?.remarks == "heard an octave high; named by hand"
    expect run_command("survey organ Flute late").stdout.lines()[1]
      == "C3       -      -           -  heard an octave high"
  })
}

test "the key follows the last =, and is spelled as in a walk" with scenarios {
  key = each("A#3", "Bb3", "bb3")
  with_usual_takes(() => {
    write_file("in/a=13.raw", pipe("A#3"))
    expect run_command("preview in {row} --name a=13.raw={key}").stdout.lines()[6]
      == "a=13.raw  A#3  233.08    0.0  058-A#3.raw             named by hand"
  })
}

test "a name that's mistaken or can't be given prints only an error, and files nothing"
    with scenarios {
  with_usual_takes(() => {
    write_file("in/1.jpg", "a photo")
    write_file("in/13.raw", raw(wavering(c4, [1.0], cents: 40.0, pace: 5.3)))
    write_file("in/14.flac", "fLaC")
    write_file("in/9-hum.raw", pipe("A3", louder: -34.0, brighter: -90.0))
    for (value, message) in [
      ("8.raw", "--name 8.raw isn't FILE=KEY, with a key such as D4"),
      ("8.raw=", `--name "8.raw=" isn't FILE=KEY, with a key such as D4`),
      ("=A3", `--name "=A3" isn't FILE=KEY, with a key such as D4`),
      ("8.raw=H3", `--name "8.raw=H3" isn't FILE=KEY, with a key such as D4`),
      ("7.raw=A3", "there's no take 7.raw to name"),
      ("1.jpg=A3", "there's no take 1.jpg to name"),
      ("8.raw=A2", `--name "8.raw=A2" gives a key that isn't in the walk`),
      ("8.raw=A3 --name 8.raw=A3", "8.raw is named twice"),
      ("8.raw=A3 --name 8.raw=B3", "8.raw is named twice"),
      ("8.raw=A3 --reject 8.raw", "8.raw is both named and rejected"),
      ("11.raw=B3", "11.raw can't be named B3, since it's silent"),
      ("9-hum.raw=A3", "9-hum.raw can't be named A3, since it's silent"),
      ("13.raw=C4", "13.raw can't be named C4, since it's unsteady: the pitch wavers"),
      (
        "14.flac=C4",
        "14.flac can't be named C4, since it's unreadable: neither raw samples nor WAV",
      ),
      (
        "12.raw=A#3",
        "12.raw can't be named A#3, since at 261.02 Hz it doesn't sound like that key",
      ),
    ] {
      expect run_command("preview in {row} --name {value}") == refused(2, message)
      expect run_command(filing("before", "{row} --name {value} --anyway")) == refused(2, message)
    }

    expect read_file_bytes("organ/Flute/before/session.json") is none
  })
}

test "a take that isn't there is refused before any is read, and one to reject comes first"
    with scenarios {
  with_usual_takes(() => {
    without_rate = "preview in --walk A3 --name 7.raw=A3"
    expect run_command(without_rate) == refused(2, "there's no take 7.raw to name")
    expect run_command("{without_rate} --reject 6.raw")
      == refused(2, "there's no take 6.raw to reject")
  })
}
