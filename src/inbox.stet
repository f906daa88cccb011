// Reads the folder of takes that the voicer brought home.
import cores
import io
import xxh
import ./audio
import ./file_names
import ./hearing { Hearing }
import ./hum
import ./plan { Take }

pub type Inbox {
  pub readonly takes: List<Take>,
  pub readonly left_out: List<LeftOut>,
  pub readonly raw_format: audio.Format?,
  folder: Path,
  checksums: Map<Text, u64>,
}

// Something that's in the folder, but isn't a take.
pub data LeftOut { name: Text, is_numbered_file: Bool }

pub type Problem =
  | no_takes(numbered: List<LeftOut>)
  | needs_rate(file: Text)
  | no_take_to_reject(file: Text)
  | changed(file: Text)

// A folder's takes in the order that they were recorded, before any has been read.
pub type Listing {
  pub readonly files: List<Text>,
  left_out: List<LeftOut>,
  rejected: List<Text>,
  folder: Path,
}

pub fn list(folder: Path, rejected: [Text] = []) -> Listing {
  var found = List<Text>(), left_out = List<LeftOut>()
  for name in io.list_names(folder) {
    if file_names.is_hidden(name) { continue }
    is_numbered_file = file_names.is_numbered(name) and not is_folder("{folder}/{name}")
    if is_numbered_file and file_names.is_take(name) {
      found.push(name)
    } else {
      left_out.push(LeftOut { name, is_numbered_file })
    }
  }

  if found.is_empty() {
    fail Problem.no_takes(left_out.filter(it => it.is_numbered_file))
  }

  if rejected.first_where(name => not found.has(name)) is some(name) {
    fail Problem.no_take_to_reject(name)
  }

  Listing { files: file_names.in_recorded_order(found), left_out, rejected, folder }
}

pub fn Listing.read(self, raw: audio.Format?) -> Inbox {
  Listing { files, left_out, rejected, folder } = self
  measured = cores.map(files, file => {
    contents = io.read("{folder}/{file}")
    (hear(file, contents, raw), xxh.xxh64(contents))
  })

  hearings = hum.without_background(measured.map(pair => pair.0))
  takes = List.filled_by(files.size, i => Take {
    file: files[i],
    hearing: hearings[i],
    is_rejected: rejected.has(files[i]),
  })

  checksums = Map.of_pairs(List.filled_by(files.size, i => (copy files[i], measured[i].1)))
  Inbox { takes, left_out, raw_format: raw, folder, checksums }
}

// Returns the bytes that were measured. They may have changed if they were still being copied here.
pub fn Inbox.read_again(self, file: Str) -> List<u8> {
  contents = io.read("{@folder}/{file}")
  if @checksums.get(file) != xxh.xxh64(contents) { fail Problem.changed(file) }
  contents
}

fn is_folder(path: Path) -> Bool { io.stat(path) is some(stat) and stat.kind is :folder }

fn hear(file: Str, contents: [u8], raw: audio.Format?) -> Hearing {
  recording = audio.decode(contents, raw) catch e {
    match e {
      audio.NeedsRate(_) if file_names.is_wav(file) => return :unreadable(:damaged_wav)
      audio.NeedsRate(_) => fail Problem.needs_rate(file)
      audio.Unreadable(reason) => return :unreadable(reason)
    }
  }

  hearing.hear(recording)
}
