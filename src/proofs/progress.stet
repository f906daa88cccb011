part of survey

proof fn only_counted_have_margins(pipe: Pipe, pipes: [Pipe], measure: Measure) {
  claim margins(pipe, counted(pipes), measure) == margins(pipe, pipes, measure)

  if not pipes.is_empty() {
    last = pipes.size - 1
    only_counted_have_margins(pipe, pipes[..last], measure)
  }
}

proof fn each_is_found(wanted: [Pipe], pipes: [Pipe]) {
  require every pipe in wanted { at_key(counted(pipes), pipe.key) == pipe }

  claim wanted.filter_map(pipe => at_key(counted(pipes), pipe.key)) == wanted

  if not wanted.is_empty() {
    last = wanted.size - 1
    each_is_found(wanted[..last], pipes)
  }
}

proof fn untouched_is_judged_the_same(then: Survey, now: Survey, key: Key) {
  require is_rising(then.pipes), is_rising(now.pipes)
  require every pipe in now.pipes { pipe.status is :missing or then.pipes.has(pipe) }

  claim if then.judged_again(key, now) is some(again) {
    any pipe in now.pipes {
      pipe.key == key and again == finding_of(pipe, now.pipes, then.limits)
    }
  }

  each_is_found(counted(now.pipes), then.pipes)
  pipe = at_key(counted(now.pipes), key) else return
  only_counted_have_margins(pipe, now.pipes, :cents)
  only_counted_have_margins(pipe, now.pipes, :level)
  only_counted_have_margins(pipe, now.pipes, :brightness)
}

spec fn has_its_findings(found: Survey) -> Bool {
  found.lines.size == found.pipes.size and every i, pipe in found.pipes {
    describes(found.lines[i], pipe)
      and found.lines[i].finding == finding_of(pipe, found.pipes, found.limits)
  }
}

proof fn listed_pipe_stays_listed(then: Survey, now: Survey, key: Key) {
  require is_rising(then.pipes), is_rising(now.pipes), identical(then.limits, now.limits)
  require every pipe in now.pipes { pipe.status is :missing or then.pipes.has(pipe) }
  require has_its_findings(then), has_its_findings(now)
  require is_listed(then, key), is_checked(key, then, now)

  claim is_listed(now, key)

  prove then.finding(key) is some(first) and has_fault(first)
  prove any pipe in now.pipes { pipe.key == key and pipe.status is :counts(_) }

  untouched_is_judged_the_same(then, now, key)
}
