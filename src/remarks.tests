import ./sample_plans { at, plan_of }

test "a take that was heard an octave low says so" {
  var low = at(100 - 1200)
  if edit low is :steady(tone) { tone.may_be_octave_up = true }
  expect of(plan_of("C4..D4", [at(0), low, at(200)]).entries[1], 0) == "heard an octave low"
}

test "a slip is read back from among a take's remarks" {
  how = each("an octave high", "a twelfth high", "two octaves high", "an octave low")
  expect slip_among("heard {how}{each("", "; out of turn")}") == "heard {how}"
  expect slip_among(each("", "out of turn; far out of tune, so check its name")) is none
}
