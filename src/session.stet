// The record that's filed with a session's takes, so that they needn't be measured again.
import json { Json }
import ./audio
import ./file_names
import ./keys { Key }
import ./plan { Entry, Plan }
import ./preview

// `raw_format` is how the takes without a header were read, which they can't say themselves.
pub data Session {
  a4_hz: F64,
  temperament: Text,
  feet: Text,
  raw_format: audio.Format?,
  pipes: List<Pipe>,
  takes: List<FiledTake>,
}

// A pipe of the row, in the order walked. It has no reading if it's missing.
pub data Pipe { key: Key, reading: Reading? }

pub type Hz = F64 where it > 0.0
pub data Reading { hz: Hz, cents: F64, level_db: F64 }

pub data FiledTake { original: Text, filed_as: Text, remarks: Text }

pub Session is Json { is_saved = true }

pub fn Session.new(planned: Plan, raw_format: audio.Format?) -> Session {
  Session {
    a4_hz: planned.row.tuning.a4_hz,
    temperament: "{planned.row.tuning.temperament}",
    feet: "{planned.row.tuning.feet}",
    raw_format,
    pipes: planned.row.walk.keys.map(key => Pipe {
      key,
      reading: chosen_reading(planned.entries, key),
    }),
    takes: planned.entries.map(entry => FiledTake {
      original: entry.source.file,
      filed_as: file_names.filed_as(entry),
      remarks: preview.remarks(entry, planned.drift),
    }),
  }
}

fn chosen_reading(entries: [Entry], key: Key) -> Reading? {
  chosen = try entries.first_where(entry => entry.is_chosen and entry.is_of(key))
  naming = try chosen.naming
  Reading {
    hz: naming.hz.round_to(5),
    cents: naming.cents.round_to(3),
    level_db: naming.level_db.round_to(3),
  }
}

pub fn Session.encode(self) -> Text { json.pretty(json.encode(self)) + "\n" }

pub fn Session.pipe(self, key: Key) -> Pipe? { @pipes.first_where(pipe => pipe.key == key) }
