// Compares a survey with an earlier one, to say which pipes are new, mended or not checked.
part of survey

// Each list is from the lowest key up.
pub data Progress { new: List<Key>, mended: List<Key>, not_checked: List<Key> }

pub fn Survey.since(self, earlier: Survey) -> Progress {
  claim every key: Key {
    result.new.has(key) == (is_listed(self, key) and not is_listed(earlier, key))
  }

  // No pipe leaves the work list without a word, or with both words.
  claim every key: Key {
    (result.mended.has(key) or result.not_checked.has(key))
      == (is_listed(earlier, key) and not is_listed(self, key))
  }

  claim every key in result.mended { not result.not_checked.has(key) }

  // It's mended just if what was wrong was measured again, among pipes that would have shown it.
  claim every key in result.mended { is_checked(key, earlier, self) }
  claim every key in result.not_checked { not is_checked(key, earlier, self) }

  (then, now) = (earlier.to_look_at(), @to_look_at())
  gone = then.filter(key => not now.has(key))
  Progress {
    new: now.filter(key => not then.has(key)),
    mended: gone.filter(key => is_mended(key, earlier, self)),
    not_checked: gone.filter(key => not is_mended(key, earlier, self)),
  }
}

// A pipe that has left the work list is mended if it now counts, and each figure that it stood out
// by was measured again, among pipes that would have shown the same fault.
fn is_mended(key: Key, earlier: Survey, later: Survey) -> Bool {
  claim result == is_checked(key, earlier, later)

  (some(then), some(now)) = (earlier.finding(key), later.finding(key)) else return false
  if now is not :counts(_) { return false }

  // That a pipe was heard off its pitch doesn't depend on the others.
  if then is not :counts(_) { return true }

  again = earlier.judged_again(key, later) else return false
  Measure.all.all(measure => {
    fault = then.remark(measure)
    fault is none or (now.figure(measure) is not none and again.remark(measure) == fault)
  })
}

fn Survey.finding(self, key: Key) -> Finding? {
  @lines.first_where(line => line.key == key)?.finding
}

// What would have been found of a pipe, had only those that count in both sessions been recorded.
fn Survey.judged_again(self, key: Key, later: Survey) -> Finding? {
  in_both = counted(later.pipes).filter_map(pipe => at_key(counted(@pipes), pipe.key))
  if in_both.size < min_pipes { return none }
  finding_of(try at_key(in_both, key), in_both, @limits)
}

fn counted(pipes: [Pipe]) -> List<Pipe> { pipes.filter(pipe => pipe.status is :counts(_)) }

fn at_key(pipes: [Pipe], key: Key) -> Pipe? { pipes.first_where(pipe => pipe.key == key) }

// If every pipe that was recorded again reads just as it did, none is mended.
pub proof fn untouched_pipes_are_not_mended(earlier: [Pipe], later: [Pipe], limits: Limits) {
  require is_rising(earlier), is_rising(later)
  require every pipe in later { pipe.status is :missing or earlier.has(pipe) }

  claim if of(earlier, limits) is some(then) and of(later, limits) is some(now) {
    now.since(then).mended.is_empty()
  }

  (some(then), some(now)) = (of(earlier, limits), of(later, limits)) else return
  key = now.since(then).mended.first() else return
  listed_pipe_stays_listed(then, now, key)
}
