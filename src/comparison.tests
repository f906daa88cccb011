import ./sample_plans { at, plan_of }

test "each key has its two errors, and how its pitch and level changed" {
  before = Session(plan_of("C4..D#4", [at(-12), at(108), at(300)]), none)
  var after = Session(plan_of("D4..B3", [at(200), at(101), at(-1), at(-100)]), none)
  if edit after.pipes[1].reading is some(reading) { reading.level_db += 2.5 }
  expect text("before", before, "after", after) == """
    Key      before       after  Change  Level dB
    B3   not walked         0.0
    C4        -12.0        -1.0   +11.0       0.0
    C#4        +8.0        +1.0    -7.0      +2.5
    D4      missing         0.0
    D#4         0.0  not walked

    Mean error of the 2 pipes in both: 10.0 cents, then 1.0

    """
}

test "sessions with no pipe in common have no mean" {
  (low, high) = (Session(plan_of("C4", [at(0)]), none), Session(plan_of("D4", [at(200)]), none))
  expect text("a", low, "b", high).ends_with("\nNo pipe is in both sessions.\n")
}
