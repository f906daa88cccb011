// The folder of filed sessions, each of which is in RANK/SESSION.
import cores
import error
import file_trees
import io
import json
import system
import ./audio
import ./brightness
import ./file_names
import ./inbox { Inbox }
import ./keys { Key }
import ./plan { Entry, Plan }
import ./remarks
import ./session { Session }
import ./survey { Survey }

// The name of a rank or a session, which is also its folder's.
pub type Label = Text
  where is_label(it), "can't be empty, start with a dot, or have a slash or a control character"

fn is_label(text: Str) -> Bool {
  not text.is_empty()
    and not text.starts_with(".")
    and text.bytes.all(byte => byte >= ' ' and byte is not '/' | '\\' | 0x7f)
}

pub type Problem =
  | already_filed(session: Text)
  | not_filed(rank: Text, session: Text)
  | damaged(session: Text, why: Text)
  | too_few_pipes(session: Text)

const record_file = "session.json"

// Copies every take into a new session's folder, which appears whole or not at all.
pub fn file(archive: Path, rank: Label, name: Label, found: Inbox, planned: Plan) {
  // It only adds folders, and never replaces one.
  claim never uses files except [
    files.read,
    io.make_folders,
    file_trees.save_tree_with,
    file_trees.TreeWriter.add_file,
  ]
  claim before file_trees.save_tree_with(_, options, _) { not options.replace_target }

  // It succeeds only after adding every take under its filed name, and then the record.
  claim if succeeds { add.calls.size == planned.entries.size + 1 }
  claim before add(_, place, contents) {
    if planned.entries.get(add.calls.size) is some(entry) {
      place == file_names.filed_as(entry)
        and last Inbox.read_again(_, original) returned bytes
        and original == entry.source.file
        and bytes == contents
    } else {
      place == record_file and contents == Session(planned, found.raw_format).encode()
    }
  }

  // If an earlier run made these but failed to sync them, each call syncs only its deepest folder.
  io.make_folders(archive)
  io.make_folders("{archive}/{rank}")
  tree_options = system.TreeOptions {
    max_total_bytes: system.no_limit,
    mode: 0o666,
    allow_control_chars: true,
  }

  file_trees.save_tree_with("{archive}/{rank}/{name}", tree_options, (edit tree) => {
    for entry in planned.entries {
      add(edit tree, file_names.filed_as(entry), found.read_again(entry.source.file))
    }

    add(edit tree, record_file, Session(planned, found.raw_format).encode())
  }) catch error.Error { code: "exists", .. } {
    fail Problem.already_filed(name)
  }
}

// The claims of `file` count the calls of this, so every file is added through it.
fn add(edit tree: file_trees.TreeWriter, place: Str, contents: [u8]) {
  tree.add_file(place, write => write(contents))
}

pub fn load(archive: Path, rank: Label, name: Label) -> Session {
  record = io.read(
    "{archive}/{rank}/{name}/{record_file}"
  ) catch io.Error { reason: :missing, .. } {
    fail Problem.not_filed(rank, name)
  }

  json.decode<Session>(record) catch e { fail Problem.damaged(name, "{e}") }
}

pub fn load_survey(
  archive: Path,
  rank: Label,
  name: Label,
  limits: survey.Limits,
) -> (Session, Survey) {
  filed = load(archive, rank, name)
  rising = Set.of(filed.pipes.map(pipe => pipe.key)).keys().sorted()
  pipes = cores.map(rising, key => {
    survey.Pipe { key, status: status_of("{archive}/{rank}/{name}", name, filed, key) }
  })

  (filed, survey.of(pipes, limits) else fail Problem.too_few_pipes(name))
}

fn status_of(folder: Path, name: Label, filed: Session, key: Key) -> survey.Status {
  reading = filed.pipe(key)?.reading else return :missing
  var measured: survey.Millionths? = none
  if filed.chosen_take(key) is some(chosen) {
    if remarks.slip_among(chosen.remarks) is some(how) { return :off_pitch(how) }
    measured = brightness_of("{folder}/{chosen.filed_as}", filed.raw_format, reading.hz)
  }

  (some(cents), some(level)) = (
    survey.millionths(reading.cents),
    survey.millionths(reading.level_db),
  ) else fail Problem.damaged(name, "the reading of {keys.name(key)} is out of range")
  :counts(survey.Values { cents, level, brightness: measured })
}

// Returns none if the take is gone, can't be read for any reason, or has changed.
fn brightness_of(take_file: Path, raw: audio.Format?, filed_hz: F64) -> survey.Millionths? {
  recording = audio.decode(io.read(take_file), raw) catch _ { return none }
  survey.millionths(try brightness.of(recording, filed_hz))
}

pub proof fn no_take_is_filed_as_the_record(entry: Entry) {
  claim file_names.filed_as(entry) != record_file
}
