// The folder of filed sessions, each of which is in RANK/SESSION.
import error
import file_trees
import io
import json
import system
import ./file_names
import ./inbox { Inbox }
import ./plan { Entry, Plan }
import ./session { Session }

// The name of a rank or a session, which is also its folder's.
pub type Label = Text
  where is_label(it), "can't be empty, start with a dot, or have a slash or a control character"

fn is_label(text: Str) -> Bool {
  not text.is_empty()
    and not text.starts_with(".")
    and text.bytes.all(byte => byte >= ' ' and byte is not '/' | '\\' | 0x7f)
}

pub type Problem =
  | already_filed(session: Text)
  | not_filed(rank: Text, session: Text)
  | damaged(session: Text, why: Text)

const record_file = "session.json"

// Copies every take into a new session's folder, which appears whole or not at all.
pub fn file(archive: Path, rank: Label, name: Label, found: Inbox, planned: Plan) {
  // It only adds folders, and never replaces one.
  claim never uses files except [
    files.read,
    io.make_folders,
    file_trees.save_tree_with,
    file_trees.TreeWriter.add_file,
  ]
  claim before file_trees.save_tree_with(_, options, _) { not options.replace_target }

  // It succeeds only after adding every take under its filed name, and then the record.
  claim if succeeds { add.calls.size == planned.entries.size + 1 }
  claim before add(_, place, contents) {
    if planned.entries.get(add.calls.size) is some(entry) {
      place == file_names.filed_as(entry)
        and last Inbox.read_again(_, original) returned bytes
        and original == entry.source.file
        and bytes == contents
    } else {
      place == record_file and contents == Session(planned, found.raw_format).encode()
    }
  }

  // If an earlier run made these but failed to sync them, each call syncs only its deepest folder.
  io.make_folders(archive)
  io.make_folders("{archive}/{rank}")
  tree_options = system.TreeOptions {
    max_total_bytes: system.no_limit,
    mode: 0o666,
    allow_control_chars: true,
  }

  file_trees.save_tree_with("{archive}/{rank}/{name}", tree_options, (edit tree) => {
    for entry in planned.entries {
      add(edit tree, file_names.filed_as(entry), found.read_again(entry.source.file))
    }

    add(edit tree, record_file, Session(planned, found.raw_format).encode())
  }) catch error.Error { code: "exists", .. } {
    fail Problem.already_filed(name)
  }
}

// The claims of `file` count the calls of this, so every file is added through it.
fn add(edit tree: file_trees.TreeWriter, place: Str, contents: [u8]) {
  tree.add_file(place, write => write(contents))
}

pub fn load(archive: Path, rank: Label, name: Label) -> Session {
  record = io.read(
    "{archive}/{rank}/{name}/{record_file}"
  ) catch io.Error { reason: :missing, .. } {
    fail Problem.not_filed(rank, name)
  }

  json.decode<Session>(record) catch e { fail Problem.damaged(name, "{e}") }
}

pub proof fn no_take_is_filed_as_the_record(entry: Entry) {
  claim file_names.filed_as(entry) != record_file
}
