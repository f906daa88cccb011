// Tells the takes that hold only a blower's hum from the pipes around them in a folder.
part specs/hum, proofs/hum

import ./hearing { Hearing, Tone }
import ./tuning { cents_above }

// When a dead pipe is recorded, the blower's hum is left, and that has a steady pitch. So a tone is
// taken for silence if it's this far below the usual level of the pipes around it.
const background_db = 25.0
const neighbors = 3

// A tone is another try of the same sound if it's this near in pitch, and at most this much louder.
const same_sound_cents = 50.0
const same_sound_db = 10.0

// Pipes' pitches lie a semitone or a whole tone apart, and a hum's don't.
const max_step_cents = 250.0
const min_scale_steps = 3

pub fn without_background(hearings: [Hearing]) -> List<Hearing> {
  claim result.size == hearings.size

  // A take stays as it was heard, unless it's a steady one that another is 25 dB above.
  claim every i in 0..hearings.size { may_be_judged(hearings[i], result[i], hearings) }

  // Between pipes, any amount of hum is silenced.
  spec steady = hearings.filter_map(hearing => hearing.tone())
  claim if is_hum_between_pipes(steady) {
    every i, hearing in hearings {
      if is_hum(hearing, steady) { result[i] is :silent }
    }
  }

  tones = hearings.filter_map(hearing => hearing.tone())
  is_in_dip = dips(tones)
  is_all_hum = are_under_unsteady_pipe(tones, hearings)
  var judged = copy hearings, at = 0
  for i, hearing in hearings {
    invariant at == hearings[..i].filter_map(it => it.tone()).size
    invariant if is_hum_between_pipes(tones) {
      every j in 0..i {
        if is_hum(hearings[j], tones) { judged[j] is :silent }
      }
    }

    tone = hearing.tone() else continue
    proof tone_is_next(hearings, i)
    usual_db = usual_level(tones, is_in_dip, at)
    if is_all_hum {
      judged[i] = :silent
    } else if is_far_below(tone.level_db, usual_db) {
      proof may_be_silenced(hearings, tone, usual_db)
      judged[i] = :silent
    }

    at += 1
  }

  judged
}

fn is_far_below(level: F64, other: F64) -> Bool { level <= other - background_db }

// If no pipe is steady, as when the tremulant was left on, the steady tones are all hum. The pipe
// may be an odd loud take, though, so a scale isn't hum.
fn are_under_unsteady_pipe(tones: [Tone], hearings: [Hearing]) -> Bool {
  not is_scale(tones) and hearings.any(hearing => {
    hearing is :unsteady(_, some(pipe_db))
      and tones.all(tone => is_far_below(tone.level_db, pipe_db))
  })
}

// The median level of a tone and the nearest pipes on each side. What may be more hum is passed
// over, so that a tone is judged the same however often it was recorded.
fn usual_level(tones: [Tone], is_in_dip: [Bool], at: Size) -> F64 {
  claim any tone in tones { identical(result, tone.level_db) }
  spec is_clear = at < tones.size
    and is_hum_between_pipes(tones)
    and marks_hum(is_in_dip, tones)
    and not is_pipe(tones[at], tones)
  claim if is_clear { is_pipe_level(result, tones) }

  var levels: List<F64> = [tones[at].level_db]
  for side, step in [-1, 1] {
    invariant levels.size > 0 and identical(levels[0], tones[at].level_db)
    invariant if is_clear {
      (side == 0 or levels.size > 1)
        and every k in 1..levels.size { is_pipe_level(levels[k], tones) }
    }

    var other = at + step, found = 0
    while found < neighbors and tones.get(other) is some(tone) {
      invariant levels.size > 0 and identical(levels[0], tones[at].level_db)
      invariant if is_clear {
        every k in 1..levels.size { is_pipe_level(levels[k], tones) }
      }

      invariant if is_clear {
        levels.size > 1 or (side == 0 and found == 0 and 0 <= other < at)
      }

      prove if is_clear and not is_in_dip[other] {
        tones[at].level_db + same_sound_db < tone.level_db
      }

      if not is_in_dip[other] and not is_try_of(tone, tones[at]) {
        levels.push(tone.level_db)
        found += 1
      }

      other += step
    }
  }

  levels.sorted_by(level => level)[levels.size / 2]
}

fn is_try_of(tone: Tone, other: Tone) -> Bool {
  tone.level_db <= other.level_db + same_sound_db
    and cents_above(tone.hz, other.hz).abs() <= same_sound_cents
}

// Which tones are in a stretch that's far below the tone at each of its ends. At the start or the
// end of a folder there's only one to go by, which may be an odd loud take, so a scale there isn't
// a dip.
fn dips(tones: [Tone]) -> List<Bool> {
  claim if is_hum_between_pipes(tones) { marks_hum(result, tones) }

  prove every tone in tones { is_pipe(tone, tones.reversed()) == is_pipe(tone, tones) }
  prove if is_hum_between_pipes(tones) { is_hum_between_pipes(tones.reversed()) }
  (after_drop, before_rise) = (drops(tones), drops(tones.reversed()).reversed())
  first = before_rise.find(false) else return []
  last =
    after_drop.find_last_where(is_low => not is_low) else panic("the first tone follows no drop")
  ends_are_pipes = is_scale(tones[..first] + tones[last + 1..])
  List.filled_by(tones.size, i => {
    if first <= i <= last { after_drop[i] and before_rise[i] } else { not ends_are_pipes }
  })
}

// Which tones are far below the last one before them that wasn't.
fn drops(tones: [Tone]) -> List<Bool> {
  claim if is_hum_between_pipes(tones) { marks_hum(result, tones) }

  var is_low = List<Bool>(), pipe_db = -F64.infinity()
  for i, tone in tones {
    invariant is_low.size == i
    invariant if is_hum_between_pipes(tones) {
      (if i == 0 { identical(pipe_db, -F64.infinity()) } else { is_pipe_level(pipe_db, tones) })
        and every k in 0..i { is_low[k] != is_pipe(tones[k], tones) }
    }

    has_dropped = is_far_below(tone.level_db, pipe_db)
    if not has_dropped { pipe_db = tone.level_db }
    is_low.push(has_dropped)
  }

  is_low
}

fn is_scale(tones: [Tone]) -> Bool {
  pitches = tones.map(tone => tone.hz).sorted_by(hz => hz)
  var steps = 0
  for i in 1..pitches.size {
    if same_sound_cents < cents_above(pitches[i], pitches[i - 1]) <= max_step_cents { steps += 1 }
  }

  steps >= min_scale_steps
}
