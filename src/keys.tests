expect parse("C4") == 60
expect parse("a4") == 69
expect parse("F#2") == 42
expect parse("Bb3") == 58
expect parse("bb3") == 58
expect name(37) == "C#2"

test "a key reads back as itself" (key: Key) { expect parse(name(key)) == key }

test "what isn't a key is refused" {
  expect parse(each("", "C", "H2", "C10", "Cb0", "G#9", "C-1", "#2", "é2")) is none
}

fn walked(text: Str) -> Text { Walk.read(text)?.text() else "refused" }

test "a walk goes up, down, or by the two sides of a chest" {
  expect walked("C2..E2") == "C2,C#2,D2,D#2,E2"
  expect walked("D2..B1") == "D2,C#2,C2,B1"
  expect walked("C2..E2/2,F2..C#2/2") == "C2,D2,E2,F2,D#2,C#2"
  expect walked("C2, F2, D2..D2") == "C2,F2,D2"
}

test "a walk that repeats a key, or whose step misses its last key, is refused" {
  expect walked(each("", "C2,", "C2..", "C2..E2,D2", "C#2,Db2", "C2..F2/2", "C2..E2/0"))
    == "refused"
}
