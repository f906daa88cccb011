// The command line. It exits with 1 if the work can't be done, and with 2 for a mistaken command.
import cli
import error
import io
import system
import ./archive { Label }
import ./audio
import ./comparison
import ./hand_names
import ./inbox { Inbox }
import ./keys { Walk }
import ./plan { Plan, Row }
import ./preview
import ./survey { Limit, Limits }
import ./tuning { ConcertPitch, Feet, Temperament, Tuning }
import ./work_list

// Names numbered recordings of organ pipes by their pitch, and files them by rank and key.
type Command =
  | preview(takes: cli.File, Recorded)            // show names, tuning errors and missing pipes
  | file(takes: cli.File, Recorded, Destination)  // show the same, and copy the takes to an archive
  // show two filed sessions of a rank side by side
  | compare(archive: cli.File, rank: Label, before: Label, after: Label)
  // list the pipes of a filed session that stand out from their rank
  | survey(archive: cli.File, rank: Label, session: Label, SurveyOptions)

// What was recorded, and how.
data Recorded {
  walk: Walk,  // the keys in the order walked, as in C2..C7, C7..C2 or C2..C7/2,B6..C#2/2
  feet: Feet = Feet.unison(),  // the rank's length, as in 16, 4 or 2-2/3
  a4: ConcertPitch = 440.0,  // the organ's pitch
  // equal, meantone, werckmeister3, kirnberger3, vallotti, or 12 offsets in cents from C to B
  temperament: Temperament = Temperament.equal(),
  rate: audio.Rate?,                  // samples a second, for files that aren't WAV
  encoding: audio.Encoding = :s16le,  // for files that aren't WAV
  channels: audio.Channels = 1,       // for files that aren't WAV
  reject: List<Text>,                 // keep this take, but give it no name
  name: List<Text>,                   // say which key a take is of, as in 12.raw=D4
}

data Destination {
  into: cli.File,  // the archive's folder
  rank: Label,     // the rank's name, as in "Principal 8"
  session: Label,  // the session's name, as in before or after
  anyway: Bool,    // file the takes even if their names are in doubt
}

data SurveyOptions {
  since: Label?,       // also say what is new and what is mended since this session
  cents: Limit = 3.0,  // how far a pipe may be from the rank's pitch
  db: Limit = 3.0,     // how far its level or brightness may be from its neighbors'
}

Command is cli.Cli
SurveyOptions is cli.Cli { since as "--since EARLIER" }

Destination is cli.Cli {
  into as "--into ARCHIVE"
  rank as "--rank NAME"
  session as "--session NAME"
}

Recorded is cli.Cli {
  walk as "--walk KEYS"
  a4 as "--a4 HZ"
  temperament as "--temperament NAME"
  encoding as "--encoding"
  reject as "--reject FILE"
  name as "--name FILE=KEY"
}

fn Recorded.raw_format(self) -> audio.Format? {
  audio.Format { rate: try @rate, encoding: @encoding, channels: @channels }
}

fn Recorded.row(self) -> Row {
  Row { walk: @walk, tuning: Tuning { a4_hz: @a4, temperament: @temperament, feet: @feet } }
}

fn show_plan(takes: Path, recorded: Recorded) -> (Inbox, Plan) {
  given = hand_names.parse(recorded.name, recorded.walk, recorded.reject)
  listed = inbox.list(takes, recorded.reject)
  hand_names.check_files(given, listed.files)
  found = listed.read(recorded.raw_format())
  planned = hand_names.apply(given, Plan(found.takes, recorded.row()))
  log_left_out(found.left_out)
  io.write_stdout(preview.text(planned))
  (found, planned)
}

fn log_left_out(left_out: [inbox.LeftOut]) {
  for it in left_out {
    kind: LogLine = if it.is_numbered_file { "a recording" } else { "a numbered file" }
    Log.line("pipes: left out {it.name}, which isn't {kind}")
  }
}

fn show_survey(folder: Path, rank: Label, name: Label, options: SurveyOptions) {
  limits = Limits { cents: options.cents, db: options.db }
  if options.since is some(earlier_name) {
    (was, earlier) = archive.load_survey(folder, rank, earlier_name, limits)
    (now, found) = archive.load_survey(folder, rank, name, limits)
    io.write_stdout(work_list.text_since(earlier, found) + comparison.tunings_line(was, now))
  } else {
    (_, found) = archive.load_survey(folder, rank, name, limits)
    io.write_stdout(work_list.text(found))
  }
}

data InDoubt {}

fn run(command: Command) {
  // Only the file command changes anything on the disk.
  claim never uses files except [files.read, archive.file]
  claim if command is not :file(_, _, _) { archive.file never called }

  // Names that are in doubt are filed only on request.
  claim before archive.file(_, _, _, _, filed) {
    filed.suspected_shift() is none or (command is :file(_, _, asked) and asked.anyway)
  }

  match command {
    :preview(takes, recorded) => _ = show_plan(takes.path(), recorded)
    :file(takes, recorded, to) => {
      (found, planned) = show_plan(takes.path(), recorded)
      if planned.suspected_shift() is not none and not to.anyway { fail InDoubt {} }
      archive.file(to.into.path(), to.rank, to.session, found, planned)
      io.write_stdout("Filed in {to.into}/{to.rank}/{to.session}\n")
    }
    :compare(folder, rank, before, after) => {
      (was, now) =
        (archive.load(folder.path(), rank, before), archive.load(folder.path(), rank, after))
      io.write_stdout(comparison.text(before, was, after, now))
    }
    :survey(folder, rank, name, options) => show_survey(folder.path(), rank, name, options)
  }
}

pub fn main() -> u8 {
  command = cli.read<Command>("pipes") catch e { return cli.report(e) }
  run(command) catch e {
    return match e {
      inbox.Problem(:no_takes(numbered)) => {
        log_left_out(numbered)
        io.report(1, "pipes: that folder has no numbered files")
      }
      inbox.Problem(:needs_rate(file)) =>
        io.report(2, "pipes: {file} isn't a WAV file, so give its --rate")
      inbox.Problem(:no_take_to_reject(file)) =>
        io.report(2, "pipes: there's no take {file} to reject")
      inbox.Problem(:changed(file)) =>
        io.report(1, "pipes: nothing was filed, since {file} has changed")
      hand_names.Mistake(mistake) => mistake.report()
      archive.Problem(:already_filed(name)) =>
        io.report(1, "pipes: this rank already has a session {name}")
      archive.Problem(:not_filed(rank, name)) =>
        io.report(1, "pipes: no session {name} is filed for the rank {rank}")
      archive.Problem(:damaged(name, why)) => io.report(
        1,
        "pipes: the record of the session {name} is damaged: {system.unquoted_line(why)}",
      )
      archive.Problem(:too_few_pipes(name)) =>
        io.report(1, "pipes: the session {system.unquoted_line(name)} has too few pipes to survey")
      InDoubt(_) => io.report(1, "pipes: nothing was filed. If the names are right, add --anyway")
      error.Error(failure) => io.report(1, "pipes: couldn't file the session: {failure.detail()}")
      io.Error(failure) => io.report(1, "pipes: {failure}")
    }
  }

  0
}
