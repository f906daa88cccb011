// Reads the values of --name, each of which says which key a take is of.
import ./keys { Key, Walk }

pub type Mistake =
  | malformed(value: Text)
  | not_walked(value: Text)
  | named_twice(file: Text)
  | also_rejected(file: Text)

// Returns each file's key.
pub fn parse(values: [Text], walk: Walk, rejected: [Text]) -> Map<Text, Key> {
  var given = Map<Text, Key>()
  for value in values {
    (file, key) = file_and_key(value) else fail Mistake.malformed(value)
    if not walk.keys.has(key) { fail Mistake.not_walked(value) }
    if given.has(file) { fail Mistake.named_twice(file) }
    if rejected.has(file) { fail Mistake.also_rejected(file) }
    given[file] = key
  }

  given
}

fn file_and_key(value: Str) -> (Text, Key)? {
  (file, key) = value.cut_last('=')
  if file.is_empty() { return none }
  (file, try keys.parse(try key))
}
