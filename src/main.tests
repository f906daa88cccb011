// The command as a whole. Each rule's own runs of it are among that rule's tests.
import server/scenarios { CommandResult, run_command, write_file }
import ./commands { refused, row, usual_preview, with_usual_takes }

test "a preview names the takes" with scenarios {
  with_usual_takes(() => {
    expect run_command("preview in {row}") == CommandResult { stdout: usual_preview }
  })
}

test "a preview that can't be made says why" with scenarios {
  with_usual_takes(() => {
    write_file("empty/.hidden", "")
    expect run_command("preview empty {row}") == refused(1, "that folder has no numbered files")
    expect run_command("preview x {row}") == refused(1, "\"x\": no such file or folder")
    expect run_command("preview in --walk A3")
      == refused(2, "8.raw isn't a WAV file, so give its --rate")
    expect run_command("preview in {row} --reject 7.raw")
      == refused(2, "there's no take 7.raw to reject")
    for mistake in [
      "--walk H2",
      "--walk C2 --a4 nan",
      "--walk C2 --feet 0",
      "--walk C2 --channels 0",
    ] {
      expect run_command("preview in --rate 8000 {mistake}").exit_code == 2
    }
  })
}
