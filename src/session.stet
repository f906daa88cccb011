// The record that's filed with a session's takes, so that they needn't be measured again.
import json { Json }
import ./audio
import ./file_names
import ./keys { Key }
import ./plan { Entry, Plan }
import ./remarks

// `raw_format` is how the takes without a header were read, which they can't say themselves.
pub data Session {
  a4_hz: F64,
  temperament: Text,
  feet: Text,
  raw_format: audio.Format?,
  pipes: List<Pipe>,
  takes: List<FiledTake>,
}

// A pipe of the row, in the order walked. It has no reading if it's missing.
pub data Pipe { key: Key, reading: Reading? }

pub type Hz = F64 where it > 0.0
pub data Reading { hz: Hz, cents: F64, level_db: F64 }

pub data FiledTake { original: Text, filed_as: Text, remarks: Text }

pub Session is Json { is_saved = true }

pub fn Session.new(planned: Plan, raw_format: audio.Format?) -> Session {
  claim result.pipes.map(pipe => pipe.key) == planned.row.walk.keys
  claim every pipe in result.pipes { is_read_from(pipe, planned) }

  // It says where each take went.
  claim result.takes.size == planned.entries.size
  claim every i, entry in planned.entries {
    result.takes[i].original == entry.source.file
      and result.takes[i].filed_as == file_names.filed_as(entry)
  }

  Session {
    a4_hz: planned.row.tuning.a4_hz,
    temperament: "{planned.row.tuning.temperament}",
    feet: "{planned.row.tuning.feet}",
    raw_format,
    pipes: planned.row.walk.keys.map(key => Pipe {
      key,
      reading: chosen_reading(planned.entries, key),
    }),
    takes: planned.entries.map(entry => FiledTake {
      original: entry.source.file,
      filed_as: file_names.filed_as(entry),
      remarks: remarks.of(entry, planned.drift),
    }),
  }
}

// A pipe has a reading just if it has a take, and the reading is its chosen take's, rounded.
pub spec fn is_read_from(pipe: Pipe, planned: Plan) -> Bool {
  every entry in planned.entries {
    if entry.is_chosen and entry.naming is some(naming) and naming.key == pipe.key {
      pipe.reading is some(reading)
        and identical(reading.hz, naming.hz.round_to(5))
        and identical(reading.cents, naming.cents.round_to(3))
        and identical(reading.level_db, naming.level_db.round_to(3))
    }
  }
    and (pipe.reading is not none)
      == any entry in planned.entries { entry.naming is some(naming) and naming.key == pipe.key }
}

fn chosen_reading(entries: [Entry], key: Key) -> Reading? {
  chosen = try entries.first_where(entry => entry.is_chosen and entry.is_of(key))
  naming = try chosen.naming
  Reading {
    hz: naming.hz.round_to(5),
    cents: naming.cents.round_to(3),
    level_db: naming.level_db.round_to(3),
  }
}

pub fn Session.encode(self) -> Text { json.pretty(json.encode(self)) + "\n" }

pub fn Session.pipe(self, key: Key) -> Pipe? { @pipes.first_where(pipe => pipe.key == key) }

pub fn Session.chosen_take(self, key: Key) -> FiledTake? {
  @takes.first_where(filed => file_names.is_chosen_for(key, filed.filed_as))
}

// What a comparison finds when it looks a key up.
pub proof fn key_finds_its_chosen_take(planned: Plan, raw_format: audio.Format?, key: Key) {
  claim if Session(planned, raw_format) returns made {
    match made.pipe(key) {
      some(pipe) => pipe.key == key and is_read_from(pipe, planned)
      none => not planned.row.walk.keys.has(key)
    }
  }
}

// The text that's saved loses nothing.
pub proof fn reads_back(saved: Session) {
  claim identical(json.decode<Session>(saved.encode()), saved)
}
