// When a row's names are in doubt, since it may have shifted, and what comes of that.
import server/scenarios { CommandResult, read_file_bytes, run_command }
import ./alignment { align, better_transposition }
import ./commands {
  expect_preview, filing, on_machine, row, sine_format, sines, with_usual_takes, write_takes,
}
import ./preview
import ./sample_plans { at, plan_of }
import ./sample_walks { heard, rising }

fn transposition(cents: [Int]) -> Int? {
  takes = cents.map(heard)
  better_transposition(takes, rising, align(takes, rising))
}

test "a row that sounds higher or lower than it was said to is noticed" {
  semitones = each(-12, -2, -1, 1, 12, 19, 24)
  expect transposition(rising.map(pipe => pipe + 100 * semitones)) == semitones
}

test "gaps, slips and a stray take aren't taken for a wrong row" {
  expect transposition([]) is none
  expect transposition(rising[1..]) is none
  expect transposition([1000, 1100, 1200, 3800]) is none
  expect transposition(rising.map(pipe => if pipe < 1500 { pipe + 1200 } else { pipe })) is none
}

// The row is C4..A4, and has good takes of E4 and F4 between these others.
fn shift_with(first: [Int], last: [Int], drift: Int = 0) -> Int? {
  plan_of("C4..A4", (first + [400, 500] + last).map(cents => at(cents + drift))).suspected_shift()
}

test "a stray take counts if it's nearest to one or two semitones out, after drift" {
  (cents, semitones) = each((100, 1), (140, 1), (160, 2), (240, 2))
  drift = each(-30, 0, 30)
  expect shift_with([-cents, 0, 100], [], drift) == -semitones
  expect shift_with([], [800, 900, 900 + cents], drift) == semitones
  expect shift_with([-260, 0, 100], [], drift) is none
  expect shift_with([], [800, 900, 1160], drift) is none
}

test "the furthest stray counts, and the lower in a tie" {
  expect shift_with([-100, -200], []) == -2
  expect shift_with([-100], [1100]) == 2
  expect shift_with([-100], [1000]) == -1
  expect shift_with([1100], [-200]) == -2
}

test "a stray counts only if the other end is missing, and it wasn't named or rejected" {
  expect shift_with([-100], [900]) is none
  expect shift_with([0], [1000]) is none
  expect shift_with([-200], [900, 1000]) == 1
  expect shift_with([-60], []) is none
  expect plan_of("C4..A4", [at(-100), at(0), at(100)], rejected: [1]).suspected_shift() is none
}

test "a row that fits better elsewhere says where, whatever its strays say" {
  expect plan_of("C4..A4", List.filled_by(10, i => at(100 * i - 300))).suspected_shift() == -3
}

type Shift = Int where -2 <= it <= 2
type Drift = Int where -30 <= it <= 30
type Error = Int where -10 <= it <= 10

// Each pipe is skipped, or has its error. The one at the end that the row has shifted toward is
// always recorded, since nothing else need show the shift.
test "whichever pipes were skipped, a row is in doubt just if it has shifted" (
  errors: [Error?; 9],
  shift: Shift,
  drift: Drift,
) {
  walk = each("C4..G#4", "G#4..C4", "C4..G#4/2,G4..C#4/2")
  end = if shift < 0 { 60 } else { 68 }
  hearings = sample_plans.row_of(walk).walk.keys.filter_map(key => {
    error = if key == end { 0 } else { try errors[key - 60] }
    at(100 * (key - 60 + shift) + drift + error)
  })

  planned = plan_of(walk, hearings)
  shown = preview.text(planned)

  // A lone take that's up to 70 cents past the end is named, and so is no stray. And a few takes
  // may span the walk at some other distance, which is said before any stray's.
  has_stray = shift != 0 and shown.contains("fits no key here")
  beyond = (F64(100 * shift + drift - planned.drift) / 100.0).round().to_int() else panic("finite")
  said = planned.better_transposition else if has_stray { beyond } else { 0 }
  expect shown.contains("These names are in doubt") == (shift != 0 and said != 0)
  if said != 0 {
    side = if said < 0 { "lower" } else { "higher" }
    expect shown.contains("{said.abs().with_noun("semitone", "semitones")} {side}")
  }
}

test "a row that sounds lower than it was said to says so" {
  expect preview.text(plan_of("C4..D4", [at(-100), at(0), at(100)]))
    .contains("a row that's 1 semitone lower")
}

test "the furthest stray take says how far the row may have shifted" with scenarios {
  expect_preview("G4..C4", sines([440.0, 415.3, 392.0, 369.99, 349.23, 329.63, 311.13]), """
    Take   Key      Hz  Cents  Filed as       Remarks
    1.raw  -    440.00      -  unnamed/1.raw  fits no key here
    2.raw  -    415.30      -  unnamed/2.raw  fits no key here
    3.raw  G4   392.00    0.0  067-G4.raw
    4.raw  F#4  369.99    0.0  066-F#4.raw
    5.raw  F4   349.23    0.0  065-F4.raw
    6.raw  E4   329.63    0.0  064-E4.raw
    7.raw  D#4  311.13    0.0  063-D#4.raw

    7 takes: 5 chosen, 0 retakes, 2 unnamed
    Missing pipes: C4..D4
    These names are in doubt: the takes better fit a row that's 2 semitones higher.
    Check --a4, --feet, --walk and --rate.

    """)
}

test "names that are in doubt are filed only on request" with scenarios {
  with_usual_takes(() => {
    command = filing("before", "{row} --a4 415")
    result = run_command(command)
    expect result.exit_code == 1 and result.stdout.contains("a row that's 1 semitone higher")
    expect read_file_bytes("organ/Flute/before/session.json") is none
    expect run_command("{command} --anyway").exit_code == 0
  })
}

test "a row at 415 Hz that lacks its top pipe is filed only on request" with scenarios {
  on_machine(() => {
    write_takes(sines([246.76, 261.434, 276.979, 293.449, 310.899]))
    command = filing("before", "--walk C4..F4 {sine_format}")
    expect run_command(command) == CommandResult {
      exit_code: 1,
      stdout: """
        Take   Key      Hz  Cents  Filed as       Remarks
        1.raw  -    246.76      -  unnamed/1.raw  fits no key here
        2.raw  C4   261.43   -1.3  060-C4.raw
        3.raw  C#4  276.98   -1.3  061-C#4.raw
        4.raw  D4   293.45   -1.3  062-D4.raw
        5.raw  D#4  310.90   -1.3  063-D#4.raw

        5 takes: 4 chosen, 0 retakes, 1 unnamed
        Missing pipes: E4..F4
        These names are in doubt: the takes better fit a row that's 1 semitone lower.
        Check --a4, --feet, --walk and --rate.

        """,
      stderr: "pipes: nothing was filed. If the names are right, add --anyway\n",
    }

    expect read_file_bytes("organ/Flute/before/session.json") is none
    expect run_command("{command} --anyway").exit_code == 0
  })
}

test "a row that's filed anyway still shows its doubt" with scenarios {
  on_machine(() => {
    write_takes(sines([246.97, 261.61, 277.15, 293.63, 311.11]))
    expect run_command(filing("before", "--walk C4..F4 {sine_format} --anyway")) == CommandResult {
      stdout: """
        Take   Key      Hz  Cents  Filed as       Remarks
        1.raw  -    246.97      -  unnamed/1.raw  fits no key here
        2.raw  C4   261.61   -0.1  060-C4.raw
        3.raw  C#4  277.15   -0.2  061-C#4.raw
        4.raw  D4   293.63   -0.2  062-D4.raw
        5.raw  D#4  311.11   -0.1  063-D#4.raw

        5 takes: 4 chosen, 0 retakes, 1 unnamed
        Missing pipes: E4..F4
        These names are in doubt: the takes better fit a row that's 1 semitone lower.
        Check --a4, --feet, --walk and --rate.
        Filed in organ/Flute/before

        """,
    }
  })
}

test "a row with one pipe too many is filed" with scenarios {
  on_machine(() => {
    write_takes(sines([261.63, 277.18, 311.13, 329.63, 349.23]))
    expect run_command(filing("before", "--walk C4..E4 {sine_format}")) == CommandResult {
      stdout: """
        Take   Key      Hz  Cents  Filed as       Remarks
        1.raw  C4   261.63    0.0  060-C4.raw
        2.raw  C#4  277.18    0.0  061-C#4.raw
        3.raw  D#4  311.13    0.0  063-D#4.raw
        4.raw  E4   329.63    0.0  064-E4.raw
        5.raw  -    349.23      -  unnamed/5.raw  fits no key here

        5 takes: 4 chosen, 0 retakes, 1 unnamed
        Missing pipes: D4
        Filed in organ/Flute/before

        """,
    }
  })
}
