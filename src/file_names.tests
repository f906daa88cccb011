import server/scenarios { CommandResult, run_command, write_file }
import ./commands { c4, c_sharp_4, on_machine, sine, sine_format }
import ./sample_plans { at, plan_of }

test "a take has a number, and isn't hidden" {
  expect is_take(each("1", "001.raw", "ZOOM0007.WAV", "take.007", "prise n°3.s16"))
  expect not is_take(each("notes.txt", "talk.mp3", "._001.raw", ""))
}

test "takes are ordered by their numbers" {
  ordered: List<Text> = [
    "0.raw", "2.raw", "2b.raw", "retake-3.raw", "009.raw", "10.raw", "10_2.raw", "10_11.raw",
    "99999999999999999999999.raw",
  ]
  expect in_recorded_order(ordered.reversed()) == ordered
}

test "a dot in a take's name doesn't hide its number" {
  expect is_take(each("St. Mary 1", "take.007b"))
  ordered: List<Text> = ["2027.01.08 take 2", "2027.01.08 take 10"]
  expect in_recorded_order(ordered.reversed()) == ordered
}

test "a retake that keeps its take's number comes after it" {
  retake: Text = each("take3-again.wav", "take3 retake.wav", "retake3.wav")
  expect in_recorded_order([retake, "take3.wav"]) == ["take3.wav", retake]
}

table Word | text: Str {
  nothing  | ""
  letter   | "b"
  dashed   | "-again"
  spaced   | " (redo) "
  prefix   | "re"
  capital  | "Z_"
}

test "a name with words added to it comes after that name, and before the next number" (
  name: (Word, Word),
  added: (Word, Word),
  number: u8,
) {
  end = each("", ".wav")
  first = "{name.0.text}{number}{name.1.text}"
  ordered: List<Text> = [
    "{first}{end}",
    "{added.0.text}{first}{added.1.text}{end}",
    "{Int(number) + 1}{end}",
  ]
  expect in_recorded_order(ordered.reversed()) == ordered
}

table Title | text: Str {
  untitled  | ""
  saint     | "St. Mary "
  dated     | "2027.01.08_take"
  version   | "v1.2-"
  dotted    | "take."
  long      | "rec.TheGreatPrincipal"
}

test "whatever its title, a take is ordered by its number, and keeps just its extension" (
  title: Title,
  number: u8,
  step: u8,
) {
  end = each("", ".raw", ".WAV", ".s16le", ".float32")
  ordered = [Int(number), Int(number) + Int(step) + 1].map(n => "{title.text}{n}{end}")
  expect ordered.all(file => is_take(file) and extension(file) == end)
  expect in_recorded_order(ordered.reversed()) == ordered
}

test "chosen takes, retakes and unnamed takes each have their place" {
  expect plan_of("C4..C#4", [at(0), :silent, at(100), at(100)]).entries.map(filed_as)
    == ["060-C4.raw", "unnamed/2.raw", "retakes/061-C#4/3.raw", "061-C#4.raw"]
}

type Semitone = Int where 0 <= it <= 14

test "no two takes are filed under one name" (semitones: List<Semitone?>) {
  hearings = semitones.map(semitone => if semitone is some(n) { at(100 * n) } else { :silent })
  expect Set.of(plan_of("C4..E4", hearings).entries.map(filed_as)).size == semitones.size
}

test "a key's chosen take is known by its filed name, with any extension or none" {
  for name in ["060-C4.raw", "060-C4.WAV", "060-C4"] { expect is_chosen_for(60, name) }
  for name in ["061-C#4.raw", "retakes/060-C4/060-C4.raw", "unnamed/060-C4.raw", "../060-C4.raw"] {
    expect not is_chosen_for(60, name)
  }
}

test "takes go in the order that they were recorded, which decides the last one" with scenarios {
  on_machine(() => {
    for (name, hz) in [
      ("take1", 260.42),
      ("take1-again", 261.02),
      ("take2", c4),
      ("take3", c_sharp_4),
    ] {
      write_file("in/{name}.raw", sine(hz, 44.0))
    }

    expect run_command("preview in --walk C4..C#4 {sine_format}") == CommandResult {
      stdout: """
        Take             Key      Hz  Cents  Filed as                        Remarks
        take1.raw        C4   260.42   -8.0  retakes/060-C4/take1.raw
        take1-again.raw  C4   261.02   -4.0  retakes/060-C4/take1-again.raw
        take2.raw        C4   261.63    0.0  060-C4.raw
        take3.raw        C#4  277.18    0.0  061-C#4.raw

        4 takes: 2 chosen, 2 retakes, 0 unnamed
        Missing pipes: none

        """,
    }
  })
}
