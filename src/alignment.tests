const rising: List<Int> = List.filled_by(37, place => 100 * place)

fn heard(cents: Int) -> Heard? { Heard { cents } }

// Shows each take's place, with < if it's out of turn, or - if it has no name.
fn shown(names: [Name?]) -> Text {
  names
    .map(name => match name {
      some(named) => "{named.place}{if named.is_out_of_turn { "<" } else { "" }}"
      none => "-"
    })
    .join(" ")
}

fn named(cents: [Int], pipes: [Int] = rising) -> Text { shown(align(cents.map(heard), pipes)) }

expect named([]) == ""
expect named([0], []) == "-"

test "a row in order is named in order" {
  expect named([3, 96, 210, 295]) == "0 1 2 3"
  expect named([3600, 3490, 3405], rising.reversed()) == "0 1 2"
}

test "a skipped pipe leaves a gap" { expect named([100, 200, 400, 500, 900]) == "1 2 4 5 9" }

test "a retake doesn't fill the gap beside it, even if its pipe is well out of tune" {
  expect named([0, 100, 100, 300]) == "0 1 1 3"
  expect named([0, 140, 140, 300]) == "0 1 1 3"
  expect named([0, 160, 160, 300]) == "0 2 2 3"
}

test "a pipe that's nearer to its neighbor's note is named by its turn" {
  expect named([0, 100, 140, 300, 400]) == "0 1 2 3 4"
}

test "the voicer may go back for a pipe" {
  expect named([0, 100, 200, 300, 100, 400]) == "0 1 2 3 1< 4"
  expect named([0, 200, 300, 400, 100]) == "0 2 3 4 1<"
}

test "a wrong key further on, or a pitch outside the row, gets no name" {
  expect named([0, 100, 900, 200, -500, 300]) == "0 1 - 2 - 3"
}

test "a take without a pitch gets no name, even where a pipe is missing" {
  expect shown(align([heard(0), none, heard(200)], rising)) == "0 - 2"
}
