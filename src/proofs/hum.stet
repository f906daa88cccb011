part of hum

spec fn marks_hum(flags: [Bool], tones: [Tone]) -> Bool {
  flags.size == tones.size and every i, flag in flags { flag != is_pipe(tones[i], tones) }
}

spec fn is_pipe_level(level_db: F64, tones: [Tone]) -> Bool {
  any tone in tones { is_pipe(tone, tones) and identical(level_db, tone.level_db) }
}

// A take's tone comes straight after those of the takes before it.
proof fn tone_is_next(hearings: [Hearing], i: Size) {
  require i < hearings.size, hearings[i] is :steady(_)

  claim identical(
    hearings.filter_map(it => it.tone()).get(hearings[..i].filter_map(it => it.tone()).size),
    hearings[i].tone(),
  )

  if i + 1 < hearings.size { tone_is_next(hearings[..hearings.size - 1], i) }
}

proof fn may_be_silenced(hearings: [Hearing], faint: Tone, loud_db: F64) {
  require any tone in hearings.filter_map(it => it.tone()) { identical(loud_db, tone.level_db) }
  require is_far_below(faint.level_db, loud_db)

  claim may_be_judged(:steady(faint), :silent, hearings)
}
