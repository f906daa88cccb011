// Reads the folder of takes that the voicer brought home.
import cores
import io
import ./audio
import ./file_names
import ./hearing { Hearing }
import ./plan { Take }

// `left_out` names what's in the folder but isn't a take.
pub data Inbox { takes: List<Take>, left_out: List<Text> }

pub type Problem = no_takes | needs_rate(file: Text) | no_such_take(file: Text)

pub fn read(folder: Path, raw: audio.Format?, rejected: [Text]) -> Inbox {
  var found = List<Text>(), left_out = List<Text>()
  for name in io.list_names(folder) {
    if file_names.is_hidden(name) { continue }
    if file_names.is_take(name) and not is_folder("{folder}/{name}") {
      found.push(name)
    } else {
      left_out.push(name)
    }
  }

  if found.is_empty() { fail Problem.no_takes }
  if rejected.first_where(name => not found.has(name)) is some(name) {
    fail Problem.no_such_take(name)
  }

  files = file_names.in_recorded_order(found)
  hearings = hearing.without_background(
    cores.map(files, file => hear(file, io.read("{folder}/{file}"), raw))
  )
  takes = List.filled_by(files.size, i => Take {
    file: files[i],
    hearing: hearings[i],
    is_rejected: rejected.has(files[i]),
  })

  Inbox { takes, left_out }
}

fn is_folder(path: Path) -> Bool { io.stat(path) is some(stat) and stat.kind is :folder }

fn hear(file: Str, contents: [u8], raw: audio.Format?) -> Hearing {
  recording = audio.decode(contents, raw) catch e {
    match e {
      audio.NeedsRate(_) => fail Problem.needs_rate(file)
      audio.Unreadable(reason) => return :unreadable(reason)
    }
  }

  hearing.hear(recording)
}
