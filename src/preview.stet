// Shows a plan to the voicer.
import unicode
import ./alignment { Slip }
import ./file_names
import ./keys { Key }
import ./plan { Entry, Plan }

// A pipe that's this far from the rest of its rank is nearly as close to a neighbor's note.
const doubtful_cents = 35.0

// A rank that's this far off as a whole is worth a word.
const notable_cents = 10.0

pub fn text(planned: Plan) -> Text {
  var rows: List<List<Text>> = [["Take", "Key", "Hz", "Cents", "Filed as", "Remarks"]]
  for entry in planned.entries {
    measured: List<Text> = match entry.naming {
      some(naming) => [keys.name(naming.key), naming.hz.to_fixed(2), signed(naming.cents)]
      none => ["-", entry.source.hearing.tone()?.hz.to_fixed(2) else "-", "-"]
    }

    rows.push(
      [entry.source.file] + measured + [file_names.filed_as(entry), remarks(entry, planned.drift)]
    )
  }

  "{unicode.format_table(rows, [:left, :left, :right, :right])}\n{summary(planned)}"
}

// One decimal place, with a sign on anything but zero.
pub fn signed(value: F64) -> Text {
  size = value.abs().to_fixed(1)
  if size == "0.0" { size } else if value < 0.0 { "-{size}" } else { "+{size}" }
}

pub fn remarks(entry: Entry, drift: Int) -> Text {
  naming = entry.naming else return why_unnamed(entry.source)
  var notes = List<Text>()
  if slip_remark(naming.slip) is some(remark) { notes.push(remark) }
  if naming.is_out_of_turn { notes.push("out of turn") }
  if (naming.cents - F64(drift)).abs() > doubtful_cents {
    notes.push("far out of tune, so check its name")
  }

  if naming.is_by_hand { notes.push("named by hand") }
  notes.join("; ")
}

pub proof fn naming_changes_no_other_remarks(planned: Plan, given: Map<Text, Key>, i: Size) {
  require i < planned.entries.size
  require not given.has(planned.entries[i].source.file)

  claim if planned.named_by_hand(given) returns named {
    remarks(named.entries[i], named.drift) == remarks(planned.entries[i], planned.drift)
  }
}

// The one of a take's remarks that says how it was heard off its pitch.
pub fn slip_among(filed_remarks: Str) -> Text? {
  for remark in filed_remarks.split_text("; ") {
    if Slip.all.any(slip => slip_remark(slip) == remark) { return remark }
  }

  none
}

// A filed session records a slip only in these words, so a survey of it depends on them.
table slip_remark(slip: Slip) -> Str? {
  :exact            => none
  :octave_high      => "heard an octave high"
  :twelfth_high     => "heard a twelfth high"
  :two_octaves_high => "heard two octaves high"
  :octave_low       => "heard an octave low"
}

pub fn why_not_named(refusal: plan.CannotName) -> Text {
  tone = refusal.source.hearing.tone() else return "it's {why_unnamed(refusal.source)}"
  "at {tone.hz.to_fixed(2)} Hz it doesn't sound like that key"
}

fn why_unnamed(source: plan.Take) -> Text {
  if source.is_rejected { return "rejected" }
  match source.hearing {
    :steady(_) => "fits no key here"
    :silent => "silent"
    :unsteady(flaw, _) => "unsteady: {flaw.text}"
    :unreadable(reason) => "unreadable: {reason.text}"
  }
}

fn summary(planned: Plan) -> Text {
  chosen = planned.entries.count(entry => entry.is_chosen)
  unnamed = planned.entries.count(entry => entry.naming is none)
  retakes = planned.entries.size - chosen - unnamed
  missing = planned.missing()
  var lines = "{planned.entries.size.with_noun("take", "takes")}: {chosen} chosen, "
  lines.add("{retakes.with_noun("retake", "retakes")}, {unnamed} unnamed\n")
  lines.add("Missing pipes: {key_ranges(missing)}\n")
  errors =
    planned.entries.filter_map(entry => if entry.is_chosen { entry.naming?.cents } else { none })
  if errors.sorted_by(cents => cents).get(errors.size / 2) is some(median)
      and median.abs() >= notable_cents {
    side = if median > 0.0 { "sharp" } else { "flat" }
    lines.add("The row as a whole is about {median.abs().to_fixed(0)} cents {side}.\n")
  }

  if planned.suspected_shift() is some(semitones) {
    distance = semitones.abs().with_noun("semitone", "semitones")
    side = if semitones > 0 { "higher" } else { "lower" }
    lines.add("These names are in doubt: the takes better fit a row that's {distance} {side}.\n")
    lines.add("Check --a4, --feet, --walk and --rate.\n")
  }

  lines
}

// Shortens rising keys, as in "D2, F3..A3".
pub fn key_ranges(rising: [Key]) -> Text {
  if rising.is_empty() { return "none" }

  var ranges = List<Text>(), from = 0
  for at, key in rising {
    if at + 1 < rising.size and rising[at + 1] == key + 1 { continue }
    ranges.push(
      if at == from { keys.name(key) } else { "{keys.name(rising[from])}..{keys.name(key)}" }
    )
    from = at + 1
  }

  ranges.join(", ")
}
