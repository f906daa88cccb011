import ./sample_plans { at, plan_of }

// Shows each take's key, in brackets unless it's the chosen one.
fn shown(made: Plan) -> Text {
  made.entries
    .map(entry => match entry.naming {
      some(naming) if entry.is_chosen => keys.name(naming.key)
      some(naming) => "({keys.name(naming.key)})"
      none => "-"
    })
    .join(" ")
}

test "the last steady take of a key is chosen" {
  expect shown(plan_of("C4..D4", [at(20), at(0), :unsteady(:wavers), at(100), at(200), at(105)]))
    == "(C4) C4 - (C#4) D4 C#4"
}

test "a take that slipped is chosen only if the key has no other" {
  expect shown(plan_of("C4..D4", [at(0), at(1200), at(1300), at(200)])) == "C4 (C4) C#4 D4"
}

test "rejecting a retake brings back the take before it" {
  expect shown(plan_of("C4..D4", [at(0), at(10), at(100)], rejected: [2])) == "C4 - C#4"
}

test "a tuning error is the pipe's own, whatever overtone was heard" {
  made = plan_of("C4..D4", [at(0), at(100 - 12 + each(0, 1200, 1902, 2400)), at(200)])
  expect made.entries[1].naming?.cents.round() == -12.0
}

test "a drift stays in the tuning errors" {
  made = plan_of("C4..D4", [at(30), at(130), at(230)])
  expect made.entries.all(entry => entry.naming is some(naming) and naming.cents.round() == 30.0)
}

test "skipped and silent pipes are missing" {
  expect plan_of("E4..C4", [at(400), :silent, at(100)]).missing() == [60, 62, 63]
  expect plan_of("C4..C#4", []).missing() == [60, 61]
}

test "a slip's ratio and its cents agree" {
  slip = each(Slip.all)
  expect cents_above(slip.ratio, 1.0).round() == F64(slip.cents)
}
