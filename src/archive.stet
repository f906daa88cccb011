// The folder of filed sessions, each of which is in RANK/SESSION.
import error
import file_trees
import io
import json
import system
import ./file_names
import ./inbox { Inbox }
import ./plan { Plan }
import ./session { Session }

// The name of a rank or a session, which is also its folder's.
pub type Label = Text
  where is_label(it), "can't be empty, start with a dot, or have a slash or a control character"

fn is_label(text: Str) -> Bool {
  not text.is_empty()
    and not text.starts_with(".")
    and text.bytes.all(byte => byte >= ' ' and byte is not '/' | '\\' | 0x7f)
}

pub type Problem =
  | already_filed(session: Text)
  | not_filed(rank: Text, session: Text)
  | damaged(session: Text, why: Text)

const record_file = "session.json"

// Copies every take into a new session's folder, which appears whole or not at all.
pub fn file(archive: Path, rank: Label, name: Label, found: Inbox, planned: Plan) {
  // It only adds folders, and never replaces one.
  claim never uses files except [
    files.read,
    io.make_folders,
    file_trees.save_tree_with,
    file_trees.TreeWriter.add_file,
  ]
  claim before file_trees.save_tree_with(_, options, _) { not options.replace_target }

  // If an earlier run made these but failed to sync them, each call syncs only its deepest folder.
  io.make_folders(archive)
  io.make_folders("{archive}/{rank}")
  tree_options = system.TreeOptions {
    max_total_bytes: system.no_limit,
    mode: 0o666,
    allow_control_chars: true,
  }

  file_trees.save_tree_with("{archive}/{rank}/{name}", tree_options, (edit tree) => {
    for entry in planned.entries {
      contents = found.read_again(entry.source.file)
      tree.add_file(file_names.filed_as(entry), add => add(contents))
    }

    tree.add_file(record_file, add => add(Session(planned, found.raw_format).encode()))
  }) catch error.Error { code: "exists", .. } {
    fail Problem.already_filed(name)
  }
}

pub fn load(archive: Path, rank: Label, name: Label) -> Session {
  record = io.read(
    "{archive}/{rank}/{name}/{record_file}"
  ) catch io.Error { reason: :missing, .. } {
    fail Problem.not_filed(rank, name)
  }

  json.decode<Session>(record) catch e { fail Problem.damaged(name, "{e}") }
}
