// Names the takes of one session, and chooses one for each key.
import ./alignment { Heard, Name, Slip, sounds_like }
import ./hearing { Hearing, Tone }
import ./keys { Key, Walk }
import ./tuning { Tuning, cents_above }

pub data Row { walk: Walk, tuning: Tuning }

// A rejected take is one that the voicer doesn't want named, however it sounds.
pub data Take { file: Text, hearing: Hearing, is_rejected: Bool }

// `hz` is the pipe's own pitch, with any slip taken out.
pub data Naming {
  key: Key,
  hz: F64,
  cents: F64,
  level_db: F64,
  slip: Slip,
  is_out_of_turn: Bool,
  is_by_hand: Bool = false,
}

pub data Entry { source: Take, naming: Naming?, is_chosen: Bool }

pub type Plan {
  pub readonly row: Row,
  pub readonly entries: List<Entry>,
  pub readonly drift: Int,
  // In semitones. It's one of the grounds for `suspected_shift`.
  pub readonly better_transposition: Int?,
}
  // Only a steady take has a name, and only a named take is chosen.
  claim every entry in @entries {
    if entry.naming is not none {
      entry.source.hearing is :steady(_) and not entry.source.is_rejected
    }
  }
  claim every entry in @entries {
    if entry.is_chosen { entry.naming is not none }
  }
  // A take is named for a key of the row that it sounds like, and the numbers are its own.
  claim -60 <= @drift <= 60
  claim every entry in @entries {
    if entry.naming is some(naming) and entry.source.hearing is :steady(tone) {
      sounds_like_key(tone, naming, @row, @drift) and is_measured_from(tone, naming, @row)
    }
  }
  // No key has two chosen takes.
  claim every i in 0..@entries.size {
    every j in 0..i {
      not (@entries[i].is_chosen and @entries[j].is_chosen and same_key(@entries[i], @entries[j]))
    }
  }
  // A key with any named take has a chosen one.
  claim every entry in @entries {
    entry.naming is none or any other in @entries { other.is_chosen and same_key(entry, other) }
  }
  // A take that was heard at its key's own pitch is displaced only by a later one that was too.
  // One that slipped is displaced by any such take, or by a later one.
  claim every i, chosen in @entries {
    every j, retake in @entries {
      if chosen.is_chosen and same_key(chosen, retake) and i != j {
        if is_exact(retake) { is_exact(chosen) and j < i } else { is_exact(chosen) or j < i }
      }
    }
  }

spec fn sounds_like_key(tone: Tone, naming: Naming, row: Row, drift: Int) -> Bool {
  row.walk.keys.has(naming.key)
    and cents_from_a4(tone.hz) is some(heard)
    and cents_from_a4(row.tuning.hz(naming.key)) is some(pipe)
    and sounds_like(heard - drift - pipe, naming.slip)
    and (naming.slip is not :exact or alignment.robs_no_pipe(heard - drift, pitches_of(row), pipe))
}

spec fn pitches_of(row: Row) -> List<Int> {
  row.walk.keys.map(key => cents_from_a4(row.tuning.hz(key)) else 0)
}

spec fn cents_from_a4(hz: F64) -> Int? { (1200.0 * (hz / 440.0).log2()).round().to_int() }

spec fn sound_of(source: Take) -> Heard? {
  if source.is_rejected or source.hearing is not :steady(tone) { return none }
  Heard { cents: try cents_from_a4(tone.hz), may_be_octave_up: tone.may_be_octave_up }
}

spec fn name_of(entry: Entry, row: Row) -> Name? {
  naming = try entry.naming
  Name {
    place: try row.walk.keys.find(naming.key),
    slip: naming.slip,
    is_out_of_turn: naming.is_out_of_turn,
  }
}

spec fn is_measured_from(tone: Tone, naming: Naming, row: Row) -> Bool {
  identical(naming.hz, tone.hz / naming.slip.ratio)
    and identical(naming.cents, 1200.0 * (naming.hz / row.tuning.hz(naming.key)).log2())
    and identical(naming.level_db, tone.level_db)
}

spec fn is_exact(entry: Entry) -> Bool { entry.naming is some(naming) and naming.slip is :exact }

spec fn same_key(a: Entry, b: Entry) -> Bool {
  a.naming is some(first) and b.naming is some(second) and first.key == second.key
}

// The takes are in the order that they were recorded.
pub fn Plan.new(takes: [Take], row: Row) -> Plan {
  claim identical(result.row, row)

  // Every take is in the plan, once.
  claim result.entries.size == takes.size
  claim every i in 0..takes.size { identical(result.entries[i].source, takes[i]) }

  // In a rank that's in tune, each take that's in turn gets its own key, whatever is skipped.
  spec sounds = takes.map(sound_of)
  spec pitches = pitches_of(row)
  claim if alignment.is_in_tune(sounds, pitches)
      and alignment.is_walked_in_turn(sounds, pitches, 0) {
    every i, entry in result.entries {
      entry.naming?.key
        == alignment.own_place(sounds[i], pitches, 0).map(place => row.walk.keys[place])
    }
  }

  // An overblown take beside a good one is never a good take of a key that was passed. So by the
  // rule for choosing, it can't displace one.
  claim alignment.overblows_spare_earlier_pipes(
    sounds,
    pitches,
    result.drift,
    result.entries.map(entry => name_of(entry, row)),
  )

  // Nor does it stand for a skipped pipe, as some other overtone of that one.
  claim alignment.overblows_fill_no_gap(
    sounds,
    pitches,
    result.drift,
    result.entries.map(entry => name_of(entry, row)),
  )

  (heard, pipes) = (takes.map(Take.heard), row.pipe_cents())
  prove heard == sounds and pipes == pitches
  aligned = alignment.align(heard, pipes)
  namings = List.filled_by(takes.size, i => naming_of(takes[i], aligned.names[i], row))
  entries = with_choices(takes, namings)
  prove entries.map(entry => name_of(entry, row)) == aligned.names
  better_transposition = alignment.better_transposition(heard, pipes, aligned)
  Plan { row, entries, drift: aligned.drift, better_transposition }
}

// The take has no steady pitch, or doesn't sound like the key.
pub data CannotName { source: Take, key: Key }

// Gives takes the keys that the voicer says they are, by file. The rest aren't aligned again.
pub fn Plan.named_by_hand(self, given: Map<Text, Key>) -> Plan {
  claim if succeeds {
    identical(result.row, @row)
      and result.drift == @drift
      and result.better_transposition == @better_transposition
      and result.entries.size == @entries.size
  }

  // A take that's given a key has that key, and any other is named just as it was.
  claim if succeeds {
    every i, entry in result.entries {
      identical(entry.source, @entries[i].source) and match given.get(entry.source.file) {
        some(key) => entry.naming is some(naming)
          and naming.key == key
          and naming.is_by_hand
          and not naming.is_out_of_turn
        none => identical(entry.naming, @entries[i].naming)
      }
    }
  }

  claim if given.is_empty() { succeeds and identical(result, self) }

  namings = @entries.map(entry => {
    key = given.get(entry.source.file) else return entry.naming
    some(@naming_as(key, entry.source) else fail CannotName { source: entry.source, key })
  })

  Plan { ..self, entries: with_choices(@entries.map(entry => entry.source), namings) }
}

fn Plan.naming_as(self, key: Key, source: Take) -> Naming? {
  name = alignment.name_at(try @row.walk.keys.find(key), source.heard(), @row.pipe_cents(), @drift)
  Naming { ..(try naming_of(source, name, @row)), is_by_hand: true }
}

fn Take.heard(self) -> Heard? {
  if @is_rejected { return none }
  tone = try @hearing.tone()
  Heard { cents: whole_cents(tone.hz), may_be_octave_up: tone.may_be_octave_up }
}

fn Row.pipe_cents(self) -> List<Int> { @walk.keys.map(key => whole_cents(@tuning.hz(key))) }

fn whole_cents(hz: F64) -> Int {
  cents_above(hz, 440.0).round().to_int() else panic("a pitch is finite, and above 0")
}

fn naming_of(source: Take, name: Name?, row: Row) -> Naming? {
  Name { place, slip, is_out_of_turn } = try name
  tone = source.hearing.tone() else panic("only a take with a pitch is named")
  key = row.walk.keys[place]
  hz = tone.hz / slip.ratio
  Naming {
    key,
    hz,
    cents: cents_above(hz, row.tuning.hz(key)),
    level_db: tone.level_db,
    slip,
    is_out_of_turn,
  }
}

fn with_choices(takes: [Take], namings: [Naming?]) -> List<Entry> {
  List.filled_by(takes.size, i => Entry {
    source: takes[i],
    naming: namings[i],
    is_chosen: namings[i] is some(naming) and choice_for(naming.key, namings) == i,
  })
}

// The last take that was heard at the key's own pitch, or else the last of all the key's takes.
fn choice_for(key: Key, namings: [Naming?]) -> Size? {
  namings.find_last_where(it => it is some(naming) and naming.key == key and naming.slip is :exact)
    else namings.find_last_where(it => it is some(naming) and naming.key == key)
}

// The keys of the row that have no take, from the lowest up.
pub fn Plan.missing(self) -> List<Key> {
  claim every key: Key {
    result.has(key)
      == (@row.walk.keys.has(key)
        and not @entries.any(entry => entry.naming is some(naming) and naming.key == key))
  }

  @row.walk.keys.filter(key => not @entries.any(entry => entry.is_of(key))).sorted()
}

// If the names are in doubt, how many semitones higher the row seems to be than it was said to.
pub fn Plan.suspected_shift(self) -> Int? {
  @better_transposition else stray_semitones.first_where(semitones => @has_stray_at(semitones))
}

// The furthest comes first, and the lower in a tie.
const stray_semitones = [-2, 2, -1, 1]

// A row that has shifted overruns one of its ends, and falls short of the other. One pipe too many
// only does the first.
fn Plan.has_stray_at(self, semitones: Int) -> Bool {
  (some(lowest), some(highest)) = (@row.walk.keys.min(), @row.walk.keys.max()) else return false
  (end, other_end) = if semitones < 0 { (lowest, highest) } else { (highest, lowest) }
  end_cents = whole_cents(@row.tuning.hz(end)) + @drift
  @missing().has(other_end) and @entries.any(entry => {
    entry.naming is none
      and entry.source.heard() is some(stray)
      and nearest_semitones(stray.cents - end_cents) == semitones
  })
}

fn nearest_semitones(cents: Int) -> Int { (cents + 50 * cents.sign()) / 100 }

pub fn Entry.is_of(self, key: Key) -> Bool { @naming is some(naming) and naming.key == key }
