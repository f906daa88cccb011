// The terms of the claims about what's mended.
part of survey

spec fn is_checked(key: Key, earlier: Survey, later: Survey) -> Bool {
  is_measured_again(earlier.finding(key), later.finding(key))
    and keeps_its_remarks(earlier.finding(key), earlier.judged_again(key, later))
}

spec fn keeps_its_remarks(first: Finding?, again: Finding?) -> Bool {
  some(:counts(was)) = first else return true
  some(:counts(still)) = again else return false
  keeps_remark(was.cents, still.cents)
    and keeps_remark(was.level, still.level)
    and keeps_remark(was.brightness, still.brightness)
}

spec fn keeps_remark(first: Figure?, again: Figure?) -> Bool {
  some(was) = first else return true
  not was.stands_out
    or (again is some(still) and still.stands_out and (still.tenths > 0) == (was.tenths > 0))
}

spec fn is_measured_again(earlier: Finding?, later: Finding?) -> Bool {
  some(:counts(now)) = later else return false
  some(:counts(then)) = earlier else return earlier is not none
  (now.level is not none or not is_fault(then.level))
    and (now.brightness is not none or not is_fault(then.brightness))
}

spec fn is_rising(pipes: [Pipe]) -> Bool {
  every i in 0..pipes.size {
    every j in 0..i { pipes[j].key < pipes[i].key }
  }
}
