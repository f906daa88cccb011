// The terms of the claims about hum.
part of hum

pub spec fn may_be_judged(heard: Hearing, judged: Hearing, folder: [Hearing]) -> Bool {
  identical(judged, heard)
    or (judged is :silent and any other in folder { drowns_out(other, heard) })
}

spec fn drowns_out(loud: Hearing, faint: Hearing) -> Bool {
  :steady(hum) = faint else return false
  match loud {
    :steady(pipe) => hum.level_db <= pipe.level_db - 25.0
    :unsteady(_, some(pipe_db)) => hum.level_db <= pipe_db - 25.0
    else => false
  }
}

// No tone in the folder is 25 dB above this one.
spec fn is_pipe(tone: Tone, tones: [Tone]) -> Bool {
  every other in tones { not (tone.level_db <= other.level_db - 25.0) }
}

spec fn is_below_pipes(level_db: F64, tones: [Tone]) -> Bool {
  every other in tones {
    if is_pipe(other, tones) { level_db <= other.level_db - 25.0 }
  }
}

pub spec fn is_hum(hearing: Hearing, tones: [Tone]) -> Bool {
  hearing is :steady(tone) and is_below_pipes(tone.level_db, tones)
}

// The first and last tones are pipes, and any that isn't a pipe is 25 dB below them all.
pub spec fn is_hum_between_pipes(tones: [Tone]) -> Bool {
  tones.size > 0
    and is_pipe(tones[0], tones)
    and is_pipe(tones[tones.size - 1], tones)
    and every tone in tones {
      tone.level_db.abs() <= 1000.0
        and (is_pipe(tone, tones) or is_below_pipes(tone.level_db, tones))
    }
}
