// The values of --name, each of which says which key a take is of, and all that can be wrong with
// them.
import io
import system
import ./keys { Key, Walk }
import ./plan { Plan, Take }
import ./remarks

pub type Mistake =
  | malformed(value: Text)
  | not_walked(value: Text)
  | named_twice(file: Text)
  | also_rejected(file: Text)
  | no_such_take(file: Text)
  | unlike_key(source: Take, key: Key)

// Prints it as an error, and returns the exit code.
pub fn Mistake.report(self) -> u8 {
  match self {
    :malformed(value) => io.report(2, "pipes: --name {value} isn't FILE=KEY, with a key such as D4")
    :not_walked(value) => io.report(2, "pipes: --name {value} gives a key that isn't in the walk")
    :named_twice(file) => io.report(2, "pipes: {file} is named twice")
    :also_rejected(file) => io.report(2, "pipes: {file} is both named and rejected")
    :no_such_take(file) => io.report(2, "pipes: there's no take {file} to name")
    :unlike_key(source, key) => {
      name = system.unquoted_line(keys.name(key))
      why = system.unquoted_line(why_unlike(source))
      io.report(2, "pipes: {source.file} can't be named {name}, since {why}")
    }
  }
}

fn why_unlike(source: Take) -> Text {
  tone = source.hearing.tone() else return "it's {remarks.why_unnamed(source)}"
  "at {tone.hz.to_fixed(2)} Hz it doesn't sound like that key"
}

// Returns each file's key.
pub fn parse(values: [Text], walk: Walk, rejected: [Text]) -> Map<Text, Key> {
  var given = Map<Text, Key>()
  for value in values {
    (file, key) = file_and_key(value) else fail Mistake.malformed(value)
    if not walk.keys.has(key) { fail Mistake.not_walked(value) }
    if given.has(file) { fail Mistake.named_twice(file) }
    if rejected.has(file) { fail Mistake.also_rejected(file) }
    given[file] = key
  }

  given
}

fn file_and_key(value: Str) -> (Text, Key)? {
  (file, key) = value.cut_last('=')
  if file.is_empty() { return none }
  (file, try keys.parse(try key))
}

// This needs only a folder's listing, so a mistyped file is refused before any take is measured.
pub fn check_files(given: Map<Text, Key>, takes: [Text]) {
  for file, _ in given {
    if not takes.has(file) { fail Mistake.no_such_take(file) }
  }
}

pub fn apply(given: Map<Text, Key>, planned: Plan) -> Plan {
  planned.named_by_hand(given) catch refusal {
    fail Mistake.unlike_key(refusal.source, refusal.key)
  }
}
