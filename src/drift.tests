import ./sample_walks { heard, named, rising }

test "a rank that has drifted keeps its names" {
  drift = each(-45, -30, 30, 45)
  cents = [0, 100, 85, 115, 300, 390, 510, 700].map(pipe => pipe + drift)
  expect named(cents) == "0 1 1 1 3 4 5 7"
}

test "the ends of a whole row show which way it has drifted by more than a quarter tone" {
  drift = each(-58, 58)
  expect align(rising.map(pipe => heard(pipe + drift)), rising).names
      .map(name => name?.place else -1)
    == List.filled_by(37, place => place)
}

test "a short row isn't bent to take in a pipe beyond its end" {
  expect named([81, 103, 206, 397], rising[..4]) == "1 1 2 -"
}

test "a long run of overblown takes isn't taken for the rank's drift" {
  takes = [1100, 1200, 1300] + List.filled(20, 2485) + [2400]
  expect align(takes.map(heard), [1100, 1200, 1300, 2400]).drift == 0
}
