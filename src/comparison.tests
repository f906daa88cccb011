import json
import server/scenarios { CommandResult, run_command, write_file }
import ./commands { filing, on_machine, refused, row, with_usual_takes }
import ./hearing
import ./sample_plans { at, plan_of }

test "each key has its two errors, and how its pitch and level changed" {
  before = Session(plan_of("C4..D#4", [at(-12), at(108), at(300)]), none)
  var after = Session(plan_of("D4..B3", [at(200), at(101), at(-1), at(-100)]), none)
  if edit after.pipes[1].reading is some(reading) { reading.level_db += 2.5 }
  expect text("before", before, "after", after) == """
    Key      before       after  Change  Level dB
    B3   not walked         0.0
    C4        -12.0        -1.0   +11.0       0.0
    C#4        +8.0        +1.0    -7.0      +2.5
    D4      missing         0.0
    D#4         0.0  not walked

    Mean error of the 2 pipes in both: 10.0 cents, then 1.0

    """
}

test "sessions with no pipe in common have no mean" {
  (low, high) = (Session(plan_of("C4", [at(0)]), none), Session(plan_of("D4", [at(200)]), none))
  expect text("a", low, "b", high).ends_with("\nNo pipe is in both sessions.\n")
}

type Cents = Int where -20 <= it <= 20
type Tries = List<Cents> where it.size <= 3

// Each key from C4 up has the tries that are given for it, and then one that overblew.
fn session_of(rank: [Tries]) -> Session {
  var hearings = List<hearing.Hearing>()
  for place, tries in rank {
    hearings += tries.map(cents => at(100 * place + cents))
    if not tries.is_empty() { hearings.push(at(100 * place + 1200)) }
  }

  json.decode<Session>(Session(plan_of("C4..F4", hearings), none).encode())
}

test "a comparison of saved sessions shows each key's last good take" (
  before: [Tries; 6],
  after: [Tries; 6],
) {
  lines = text("before", session_of(before), "after", session_of(after)).lines()
  for place in 0..6 {
    (was, now) = (before[place].last(), after[place].last())
    var cells: List<Text> = [keys.name(Key(60 + place))]
    for last in [was, now] {
      cells.push(last.map(cents => signed(F64(cents))) else "missing")
    }

    if was is some(from) and now is some(to) { cells += [signed(F64(to - from)), "0.0"] }
    expect lines[place + 1].words().list().join(" ") == cells.join(" ")
  }
}

test "two filed sessions are compared" with scenarios {
  with_usual_takes(() => {
    expect run_command(filing("before", "{row} --reject 9.raw")).exit_code == 0
    expect run_command(filing("after", "{row} --a4 441")).exit_code == 0
    expect run_command("compare organ Flute before after") == CommandResult {
      stdout: """
        Key   before    after  Change  Level dB
        A3     -20.0     -1.9   +22.0       0.0
        A#3     +5.0     +1.1     0.0       0.0
        B3   missing  missing
        C4      -4.0     -7.9     0.0       0.0

        Mean error of the 3 pipes in both: 9.7 cents, then 3.6
        The tunings differ, and each error is from its own: 8' equal at 440 Hz, then 8' equal at 441 Hz.

        """,
    }
  })
}

test "a session that's absent or damaged isn't compared" with scenarios {
  on_machine(() => {
    expect run_command("compare organ Flute a b")
      == refused(1, "no session a is filed for the rank Flute")
    write_file("organ/Flute/a/session.json", "[]")
    result = run_command("compare organ Flute a a")
    expect result.exit_code == 1
      and result.stderr.starts_with("pipes: the record of the session a is damaged: ")
  })
}
