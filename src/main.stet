// The command line. It exits with 1 if the work can't be done, and with 2 for a mistaken command.
import cli
import io
import system
import ./audio
import ./inbox
import ./keys { Walk }
import ./plan { Plan, Row }
import ./preview
import ./tuning { ConcertPitch, Feet, Temperament, Tuning }

// Names numbered recordings of organ pipes by their pitch, and files them by rank and key.
type Command =
  | preview(takes: cli.File, Recorded)  // show names, tuning errors and missing pipes

// What was recorded, and how.
data Recorded {
  walk: Walk,  // the keys in the order walked, as in C2..C7, C7..C2 or C2..C7/2,B6..C#2/2
  feet: Feet = Feet.unison(),  // the rank's length, as in 16, 4 or 2-2/3
  a4: ConcertPitch = 440.0,  // the organ's pitch
  // equal, meantone, werckmeister3, kirnberger3, vallotti, or 12 offsets in cents from C to B
  temperament: Temperament = Temperament.equal(),
  rate: audio.Rate?,                  // samples a second, for files that aren't WAV
  encoding: audio.Encoding = :s16le,  // for files that aren't WAV
  channels: audio.Channels = 1,       // for files that aren't WAV
  reject: List<Text>,                 // keep this take, but give it no name
}

Command is cli.Cli

Recorded is cli.Cli {
  walk as "--walk KEYS"
  a4 as "--a4 HZ"
  temperament as "--temperament NAME"
  encoding as "--encoding"
  reject as "--reject FILE"
}

fn Recorded.raw_format(self) -> audio.Format? {
  audio.Format { rate: try @rate, encoding: @encoding, channels: @channels }
}

fn Recorded.row(self) -> Row {
  Row { walk: @walk, tuning: Tuning { a4_hz: @a4, temperament: @temperament, feet: @feet } }
}

fn show_plan(takes: Path, recorded: Recorded) -> Plan {
  found = inbox.read(takes, recorded.raw_format(), recorded.reject)
  for name in found.left_out {
    Log.line("pipes: left out {name}, which isn't a numbered file")
  }

  planned = Plan(found.takes, recorded.row())
  io.write_stdout(preview.text(planned))
  planned
}

fn run(command: Command) {
  match command {
    :preview(takes, recorded) => _ = show_plan(takes.path(), recorded)
  }
}

fn main() -> u8 {
  command = cli.read<Command>("pipes") catch e { return cli.report(e) }
  run(command) catch e {
    return match e {
      inbox.Problem(:no_takes) => io.report(1, "pipes: that folder has no numbered files")
      inbox.Problem(:needs_rate(file)) =>
        io.report(2, "pipes: {file} isn't a WAV file, so give its --rate")
      inbox.Problem(:no_such_take(file)) => io.report(2, "pipes: there's no take {file} to reject")
      io.Error(failure) => io.report(1, "pipes: {failure}")
    }
  }

  0
}
