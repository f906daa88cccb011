// Sets two sessions of a rank side by side.
import unicode
import ./decimals { signed }
import ./keys { Key }
import ./session { Reading, Session }
import ./tuning { cents_above }

pub fn text(before_name: Str, before: Session, after_name: Str, after: Session) -> Text {
  var rows: List<List<Text>> = [["Key", before_name, after_name, "Change", "Level dB"]]
  var pairs = List<(Reading, Reading)>()
  for key in Set.of((before.pipes + after.pipes).map(pipe => pipe.key)).keys().sorted() {
    var cells: List<Text> = [keys.name(key), cell(before, key), cell(after, key)]
    if before.pipe(key)?.reading is some(was) and after.pipe(key)?.reading is some(now) {
      // The change is between the pitches themselves, so it's right even if the tunings differ.
      cells += [signed(cents_above(now.hz, was.hz)), signed(now.level_db - was.level_db)]
      pairs.push((was, now))
    }

    rows.push(cells)
  }

  "{unicode.format_table(rows, [:left, :right, :right, :right, :right])}\n{summary(pairs)}\n"
    + tunings_line(before, after)
}

// This is empty if the tunings are the same.
pub fn tunings_line(before: Session, after: Session) -> Text {
  if tuning_of(before) == tuning_of(after) { return "" }
  "The tunings differ, and each error is from its own: {tuning_of(before)}, then {tuning_of(after)}.\n"
}

fn cell(recorded: Session, key: Key) -> Text {
  pipe = recorded.pipe(key) else return "not walked"
  if pipe.reading is some(reading) { signed(reading.cents) } else { "missing" }
}

fn summary(pairs: [(Reading, Reading)]) -> Text {
  if pairs.is_empty() { return "No pipe is in both sessions." }
  was = pairs.sum(pair => pair.0.cents.abs()) / F64(pairs.size)
  now = pairs.sum(pair => pair.1.cents.abs()) / F64(pairs.size)
  "Mean error of the {pairs.size.with_noun("pipe", "pipes")} in both: {was.to_fixed(1)} cents, then {now.to_fixed(1)}"
}

fn tuning_of(recorded: Session) -> Text {
  "{recorded.feet}' {recorded.temperament} at {recorded.a4_hz} Hz"
}
