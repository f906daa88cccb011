// Shows a plan to the voicer.
import unicode
import ./decimals { signed }
import ./file_names
import ./keys
import ./plan { Plan }
import ./remarks

// A rank that's this far off as a whole is worth a word.
const notable_cents = 10.0

pub fn text(planned: Plan) -> Text {
  var rows: List<List<Text>> = [["Take", "Key", "Hz", "Cents", "Filed as", "Remarks"]]
  for entry in planned.entries {
    measured: List<Text> = match entry.naming {
      some(naming) => [keys.name(naming.key), naming.hz.to_fixed(2), signed(naming.cents)]
      none => ["-", entry.source.hearing.tone()?.hz.to_fixed(2) else "-", "-"]
    }

    rows.push(
      [entry.source.file]
        + measured
        + [file_names.filed_as(entry), remarks.of(entry, planned.drift)]
    )
  }

  "{unicode.format_table(rows, [:left, :left, :right, :right])}\n{summary(planned)}"
}

fn summary(planned: Plan) -> Text {
  chosen = planned.entries.count(entry => entry.is_chosen)
  unnamed = planned.entries.count(entry => entry.naming is none)
  retakes = planned.entries.size - chosen - unnamed
  missing = planned.missing()
  var lines = "{planned.entries.size.with_noun("take", "takes")}: {chosen} chosen, "
  lines.add("{retakes.with_noun("retake", "retakes")}, {unnamed} unnamed\n")
  lines.add("Missing pipes: {keys.ranges(missing)}\n")
  errors =
    planned.entries.filter_map(entry => if entry.is_chosen { entry.naming?.cents } else { none })
  if errors.sorted_by(cents => cents).get(errors.size / 2) is some(median)
      and median.abs() >= notable_cents {
    side = if median > 0.0 { "sharp" } else { "flat" }
    lines.add("The row as a whole is about {median.abs().to_fixed(0)} cents {side}.\n")
  }

  if planned.suspected_shift() is some(semitones) {
    distance = semitones.abs().with_noun("semitone", "semitones")
    side = if semitones > 0 { "higher" } else { "lower" }
    lines.add("These names are in doubt: the takes better fit a row that's {distance} {side}.\n")
    lines.add("Check --a4, --feet, --walk and --rate.\n")
  }

  lines
}
