import sim
import server/scenarios {
  CommandResult, check_all_or_nothing, check_concurrent, read_file_bytes, run_command, write_file,
}
import ./commands { filing, on_machine, pipe, row, usual_preview, with_usual_takes, write_takes }

test "every take is filed byte for byte, and the originals stay" with scenarios {
  with_usual_takes(() => {
    places = [
      ("8.raw", "retakes/057-A3/8.raw"),
      ("9.raw", "057-A3.raw"),
      ("10.raw", "058-A#3.raw"),
      ("11.raw", "unnamed/11.raw"),
      ("12.raw", "060-C4.raw"),
    ]
    originals = places.map(place => read_file_bytes("in/{place.0}") else panic("it's there"))
    expect run_command(filing("before"))
      == CommandResult { stdout: "{usual_preview}Filed in organ/Flute/before\n" }
    for i, (original, filed) in places {
      expect read_file_bytes("organ/Flute/before/{filed}") == originals[i]
      expect read_file_bytes("in/{original}") == originals[i]
    }
  })
}

test "a session is never filed over another" with scenarios {
  with_usual_takes(() => {
    expect run_command(filing("before")).exit_code == 0
    write_file("in/13.raw", pipe("C4"))
    again = run_command(filing("before"))
    expect again.exit_code == 1
      and again.stderr == "pipes: this rank already has a session before\n"
    expect read_file_bytes("organ/Flute/before/060-C4.raw") == pipe("C4", -4.0)
  })
}

test "a session's name can't lead out of its rank" with scenarios {
  with_usual_takes(() => {
    expect run_command(filing(each("..", "../x", "a/b", ".hidden"))).exit_code == 2
  })
}

// Two small takes, since the tests that use them run the command many times.
fn with_few_takes(scene: fn()) {
  on_machine(() => {
    write_takes([pipe("A3"), []])
    scene()
  })
}

test "whatever fails, a session is filed whole or not at all" with scenarios {
  with_few_takes(() => check_all_or_nothing(filing("before")))
}

test "if a take changes between measuring and filing, nothing is filed" with scenarios {
  with_few_takes(() => {
    (original, rewritten) = (pipe("C4"), pipe("C4", 10.0))
    var refusals = 0, operation = 0

    // The take is rewritten just before each of the command's file operations in turn.
    loop {
      operation += 1
      write_file("in/2.raw", original)
      session = "try{operation}"
      (result, rewrite) = sim.pause_at_file_operation(
        operation,
        1m,
        () => run_command(filing(session)),
        _ => write_file("in/2.raw", rewritten),
      )

      if rewrite is none { break }
      filed = ["057-A3.raw", "060-C4.raw", "session.json"].map(
        name => read_file_bytes("organ/Flute/{session}/{name}")
      )
      if filed.all(contents => contents is none) {
        expect result.exit_code == 1
        expect result.stderr == "pipes: nothing was filed, since 2.raw has changed\n"
        refusals += 1
      } else {
        // It changed before it was measured, or after it was copied.
        expect result.exit_code == 0
        expect filed[1] == if result.stdout.contains("+10.0") { rewritten } else { original }
      }
    }

    expect refusals > 0
  })
}

test "two commands at once act as if one ran after the other" with scenarios {
  second: Text = each(
    filing("before", "{row} --reject 1.raw"),
    filing("after"),
    "compare organ Flute before before",
  )
  with_few_takes(() => check_concurrent(filing("before"), second, busy: ["busy"]))
}
