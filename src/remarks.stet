// What's said of each take. A preview shows these words, a session's record saves them, and a
// survey reads some of them back.
import ./alignment { Slip }
import ./keys { Key }
import ./plan { Entry, Plan }

// A pipe that's this far from the rest of its rank is nearly as close to a neighbor's note.
const doubtful_cents = 35.0

pub fn of(entry: Entry, drift: Int) -> Text {
  naming = entry.naming else return why_unnamed(entry.source)
  var notes = List<Text>()
  if slip_remark(naming.slip) is some(remark) { notes.push(remark) }
  if naming.is_out_of_turn { notes.push("out of turn") }
  if (naming.cents - F64(drift)).abs() > doubtful_cents {
    notes.push("far out of tune, so check its name")
  }

  if naming.is_by_hand { notes.push("named by hand") }
  notes.join("; ")
}

pub proof fn naming_changes_no_other_remarks(planned: Plan, given: Map<Text, Key>, i: Size) {
  require i < planned.entries.size
  require not given.has(planned.entries[i].source.file)

  claim if planned.named_by_hand(given) returns named {
    of(named.entries[i], named.drift) == of(planned.entries[i], planned.drift)
  }
}

// The one of a take's remarks that says how it was heard off its pitch.
pub fn slip_among(filed_remarks: Str) -> Text? {
  for remark in filed_remarks.split_text("; ") {
    if Slip.all.any(slip => slip_remark(slip) == remark) { return remark }
  }

  none
}

// A filed session records a slip only in these words, so a survey of it depends on them.
table slip_remark(slip: Slip) -> Str? {
  :exact            => none
  :octave_high      => "heard an octave high"
  :twelfth_high     => "heard a twelfth high"
  :two_octaves_high => "heard two octaves high"
  :octave_low       => "heard an octave low"
}

pub fn why_unnamed(source: plan.Take) -> Text {
  if source.is_rejected { return "rejected" }
  match source.hearing {
    :steady(_) => "fits no key here"
    :silent => "silent"
    :unsteady(flaw, _) => "unsteady: {flaw.text}"
    :unreadable(reason) => "unreadable: {reason.text}"
  }
}
