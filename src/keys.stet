// The keys of a keyboard, and the order in which the voicer walked their pipes.

// A key by its MIDI number, from C0 to G9. Middle C is C4, or 60, whatever pitch its pipe sounds.
pub type Key = Int where 12 <= it <= 127

const note_names: List<Text> = ["C", "C#", "D", "D#", "E", "F", "F#", "G", "G#", "A", "A#", "B"]

pub fn name(key: Key) -> Text { "{note_names[key % 12]}{key / 12 - 1}" }

// Shortens rising keys, as in "D2, F3..A3".
pub fn ranges(rising: [Key]) -> Text {
  if rising.is_empty() { return "none" }

  var runs = List<Text>(), from = 0
  for at, key in rising {
    if at + 1 < rising.size and rising[at + 1] == key + 1 { continue }
    runs.push(if at == from { name(key) } else { "{name(rising[from])}..{name(key)}" })
    from = at + 1
  }

  runs.join(", ")
}

// Reads a name such as C4, F#2 or Bb3.
pub fn parse(text: Str) -> Key? {
  (letter, accidental, octave) = match text.bytes {
    [letter, octave] => (letter, 0, octave)
    [letter, '#', octave] => (letter, 1, octave)
    [letter, 'b', octave] => (letter, -1, octave)
    else => return none
  }

  note = try note_names.find_where(natural => natural.bytes.equals_no_case_ascii([letter]))
  Key.of((Int(try octave.to_digit(10)) + 1) * 12 + note + accidental)
}

// The keys of a row, in the order that their pipes were recorded.
pub type Walk { pub readonly keys: List<Key> }
  // A walk visits no key twice, so a place in it stands for one key.
  claim every i in 0..@keys.size {
    every j in 0..i { @keys[i] != @keys[j] }
  }

pub Walk is Shown {
  fn text(self) -> Text { @keys.map(name).join(",") }
}

pub Walk is FromText {
  misfit = "must list each key once, as in C2..C7 or C2..C7/2,B6..C#2/2"

  // Reads runs with commas between them.
  fn read(text: Str) -> Walk? {
    var walk = Walk { keys: [] }
    for run in text.split(',') {
      for key in try parse_run(run.trim()) {
        if walk.keys.has(key) { return none }
        walk.keys.push(key)
      }
    }

    walk
  }
}

// Reads one key, or FIRST..LAST, or FIRST..LAST/STEP with a step in semitones that lands on LAST.
fn parse_run(text: Str) -> List<Key>? {
  (from, rest) = text.cut_text("..")
  first = try parse(from)
  (to, step_text) = (rest else return [first]).cut('/')
  last = try parse(to)
  step = try (step_text else "1").to_int()
  if step < 1 or (last - first) % step != 0 { return none }

  direction = (last - first).sign()
  List.filled_by((last - first).abs() / step + 1, i => Key(first + direction * i * step))
}
