import ./sample_plans { at, plan_of }

test "a session has each pipe's chosen reading, and where each take went" {
  made = Session(plan_of("C4..C#4", [at(20), at(-3), :silent]), none)
  expect made.pipes == [
    Pipe { key: 60, reading: Reading { hz: 261.1726, cents: -3.0, level_db: -20.0 } },
    Pipe { key: 61, reading: none },
  ]
  expect made.takes.map(filed => "{filed.original}|{filed.filed_as}|{filed.remarks}")
    == ["1.raw|retakes/060-C4/1.raw|", "2.raw|060-C4.raw|", "3.raw|unnamed/3.raw|silent"]
}

test "a session reads back" {
  made =
    Session(plan_of("C4..C#4", [at(20)]), audio.Format { rate: 8000, encoding: :u8, channels: 2 })
  expect json.decode<Session>(made.encode()) == made
}
