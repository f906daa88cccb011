// The names that takes come with, and the names that they're filed under.
import ./keys { Key }
import ./plan { Entry, Plan }

// Photos, documents, and what audio editors leave beside a recording.
const never_takes: List<Text> = [
  ".jpg", ".jpeg", ".png", ".heic", ".pdf", ".txt", ".xml", ".reapeaks", ".pkf", ".pk", ".sfk",
  ".asd",
]

pub fn is_take(file: Str) -> Bool {
  not is_hidden(file) and is_numbered(file) and not never_takes.has(extension(file).lower_ascii())
}

// An extension such as .mp3 doesn't count.
pub fn is_numbered(file: Str) -> Bool { not numbers_in(file).is_empty() }

pub fn is_hidden(file: Str) -> Bool { file.starts_with(".") }

pub fn is_wav(file: Str) -> Bool { extension(file).equals_no_case_ascii(".wav") }

// Sorts by the numbers in the names, whatever words are around them. Among names with the same
// numbers, one that adds to another comes after it, as retake3 and take3-again do after take3.
pub fn in_recorded_order(files: [Text]) -> List<Text> {
  files.sorted_by(file => (numbers_in(file), lead_size(file), stem(file), copy file))
}

// How much there is before the last number, apart from other numbers.
fn lead_size(file: Str) -> Int {
  name = stem(file)
  lead = name.bytes[..name.bytes.find_last_where(byte => byte.is_digit()) else 0]
  lead.count(byte => not byte.is_digit())
}

// Each number is its length and its digits, so that 9 comes before 10 and none is too large.
fn numbers_in(file: Str) -> List<(Int, Text)> {
  var numbers = List<(Int, Text)>()
  for run in stem(file).bytes.split_where(byte => not byte.is_digit()) {
    if run.is_empty() { continue }
    digits = run[run.skip(0, "0")..].utf8_lossy()
    numbers.push((digits.size, digits))
  }

  numbers
}

fn stem(file: Str) -> Text { file.trim_suffix(extension(file)) }

const max_extension_bytes = 8

// This has its dot. It's one short word, so the ends of take.007 and "St. Mary 1" aren't
// extensions.
fn extension(file: Str) -> Text {
  (_, some(end)) = file.cut_last('.') else return ""
  is_word = end.get(0) is some(first)
    and first.is_letter()
    and end.bytes.all(byte => byte.is_letter() or byte.is_digit())
  if is_word and end.size <= max_extension_bytes { ".{end}" } else { "" }
}

// Where a take goes in its session's folder.
pub fn filed_as(entry: Entry) -> Text {
  file = entry.source.file
  naming = entry.naming else return "unnamed/{file}"
  key = key_label(naming.key)
  if entry.is_chosen { "{key}{extension(file)}" } else { "retakes/{key}/{file}" }
}

pub fn is_chosen_for(key: Key, filed_name: Str) -> Bool { stem(filed_name) == key_label(key) }

// The MIDI number sorts a listing by key.
fn key_label(key: Key) -> Text { "{key.zero_pad(3)}-{keys.name(key)}" }

// Takes that came under different names are filed under different ones.
pub proof fn no_name_is_shared(planned: Plan, i: Size, j: Size) {
  require i < j < planned.entries.size
  require planned.entries[i].source.file != planned.entries[j].source.file

  claim filed_as(planned.entries[i]) != filed_as(planned.entries[j])
}
