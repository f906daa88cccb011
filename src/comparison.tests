import json
import server/scenarios { CommandResult, run_command, write_file }
import ./commands {
  filing, on_machine, refused, row, sine, sine_format, sines, with_usual_takes, write_takes,
}
import ./hearing
import ./sample_plans { at, plan_of }

test "each key has its two errors, and how its pitch and level changed" {
  before = Session(plan_of("C4..D#4", [at(-12), at(108), at(300)]), none)
  var after = Session(plan_of("D4..B3", [at(200), at(101), at(-1), at(-100)]), none)
  if edit after.pipes[1].reading is some(reading) { reading.level_db += 2.5 }
  expect text("before", before, "after", after) == """
    Key      before       after  Change  Level dB
    B3   not walked         0.0
    C4        -12.0        -1.0   +11.0       0.0
    C#4        +8.0        +1.0    -7.0      +2.5
    D4      missing         0.0
    D#4         0.0  not walked

    Mean error of the 2 pipes in both: 10.0 cents, then 1.0

    """
}

test "sessions with no pipe in common have no mean" {
  (low, high) = (Session(plan_of("C4", [at(0)]), none), Session(plan_of("D4", [at(200)]), none))
  expect text("a", low, "b", high).ends_with("\nNo pipe is in both sessions.\n")
}

type Cents = Int where -20 <= it <= 20
type Tries = List<Cents> where it.size <= 3

// Each key from C4 up has the tries that are given for it, and then one that overblew.
fn session_of(rank: [Tries]) -> Session {
  var hearings = List<hearing.Hearing>()
  for place, tries in rank {
    hearings += tries.map(cents => at(100 * place + cents))
    if not tries.is_empty() { hearings.push(at(100 * place + 1200)) }
  }

  json.decode<Session>(Session(plan_of("C4..F4", hearings), none).encode())
}

test "a comparison of saved sessions shows each key's last good take" (
  before: [Tries; 6],
  after: [Tries; 6],
) {
  lines = text("before", session_of(before), "after", session_of(after)).lines()
  for place in 0..6 {
    (was, now) = (before[place].last(), after[place].last())
    var cells: List<Text> = [keys.name(Key(60 + place))]
    for last in [was, now] {
      cells.push(last.map(cents => signed(F64(cents))) else "missing")
    }

    if was is some(from) and now is some(to) { cells += [signed(F64(to - from)), "0.0"] }
    expect lines[place + 1].words().list().join(" ") == cells.join(" ")
  }
}

test "two filed sessions are compared" with scenarios {
  with_usual_takes(() => {
    expect run_command(filing("before", "{row} --reject 9.raw")).exit_code == 0
    expect run_command(filing("after", "{row} --a4 441")).exit_code == 0
    expect run_command("compare organ Flute before after") == CommandResult {
      stdout: """
        Key   before    after  Change  Level dB
        A3     -20.0     -1.9   +22.0       0.0
        A#3     +5.0     +1.1     0.0       0.0
        B3   missing  missing
        C4      -4.0     -7.9     0.0       0.0

        Mean error of the 3 pipes in both: 9.7 cents, then 3.6
        The tunings differ, and each error is from its own: 8' equal at 440 Hz, then 8' equal at 441 Hz.

        """,
    }
  })
}

test "a session that's absent or damaged isn't compared" with scenarios {
  on_machine(() => {
    expect run_command("compare organ Flute a b")
      == refused(1, "no session a is filed for the rank Flute")
    write_file("organ/Flute/a/session.json", "[]")
    result = run_command("compare organ Flute a a")
    expect result.exit_code == 1
      and result.stderr.starts_with("pipes: the record of the session a is damaged: ")
  })
}

test "sessions of two walks and tunings are compared, and neither is filed over the other"
    with scenarios {
  on_machine(() => {
    write_takes(
      sines([260.45, 263.02, 278.16]) + [sine(310.57, peak: 22.0), sine(329.97)],
      folder: "monday",
    )
    write_takes(sines([312.74, 295.0, 278.25, 262.83]), folder: "friday")
    first = "--walk C4..E4 {sine_format} --reject 2.raw"
    expect run_command(filing("before", first, folder: "monday")) == CommandResult {
      stdout: """
        Take   Key      Hz  Cents  Filed as       Remarks
        1.raw  C4   260.45   -7.8  060-C4.raw
        2.raw  -    263.02      -  unnamed/2.raw  rejected
        3.raw  C#4  278.16   +6.1  061-C#4.raw
        4.raw  D#4  310.57   -3.1  063-D#4.raw
        5.raw  E4   329.97   +1.8  064-E4.raw

        5 takes: 4 chosen, 0 retakes, 1 unnamed
        Missing pipes: D4
        Filed in organ/Flute/before

        """,
    }

    second = "--walk D#4..C4 {sine_format} --a4 442"
    shown = """
      Take   Key      Hz  Cents  Filed as     Remarks
      1.raw  D#4  312.74   +1.1  063-D#4.raw
      2.raw  D4   295.00    0.0  062-D4.raw
      3.raw  C#4  278.25   -1.2  061-C#4.raw
      4.raw  C4   262.83   +0.1  060-C4.raw

      4 takes: 4 chosen, 0 retakes, 0 unnamed
      Missing pipes: none

      """
    expect run_command(filing("after", second, folder: "friday"))
      == CommandResult { stdout: "{shown}Filed in organ/Flute/after\n" }
    expect run_command(filing("before", second, folder: "friday")) == CommandResult {
      exit_code: 1,
      stdout: shown,
      stderr: "pipes: this rank already has a session before\n",
    }

    expect run_command("compare organ Flute before after") == CommandResult {
      stdout: """
        Key   before       after  Change  Level dB
        C4      -7.8        +0.1   +15.7       0.0
        C#4     +6.1        -1.2    +0.6       0.0
        D4   missing         0.0
        D#4     -3.1        +1.1   +12.1      +6.0
        E4      +1.8  not walked

        Mean error of the 3 pipes in both: 5.7 cents, then 0.8
        The tunings differ, and each error is from its own: 8' equal at 440 Hz, then 8' equal at 442 Hz.

        """,
    }
  })
}
