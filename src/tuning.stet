// The pitch that each key's pipe should sound.
import ./keys { Key }

// The pitch of the A above middle C, at 8 feet. The range is far wider than any organ's.
pub type ConcertPitch = F64 where 100.0 <= it <= 1000.0, "must be from 100 to 1000 Hz"

pub data Tuning { a4_hz: ConcertPitch, temperament: Temperament, feet: Feet }

pub fn Tuning.hz(self, key: Key) -> F64 {
  semitones = F64(key - 69) + @temperament.offset(key) / 100.0

  // A mutation such as 2-2/3 is tuned pure to its key, so it's a ratio and not a transposition.
  @a4_hz * (semitones / 12.0).exp2() * 8.0 / @feet.length
}

// How far `hz` is above `reference_hz`, in hundredths of an equal semitone.
pub fn cents_above(hz: F64, reference_hz: F64) -> F64 { 1200.0 * (hz / reference_hz).log2() }

// Cents from equal temperament, for C to B.
table Historic  | offsets: [F64; 12] {
  equal         | [0.0; 12]
  meantone      | [10.26, -13.69, 3.42, 20.53, -3.42, 13.69, -10.26, 6.84, -17.11, 0.0, 17.11, -6.84]
  werckmeister3 | [11.73, 1.96, 3.91, 5.87, 1.96, 9.78, 0.0, 7.82, 3.91, 0.0, 7.82, 3.91]
  kirnberger3   | [10.26, 0.49, 3.42, 4.4, -3.42, 8.31, 0.49, 6.84, 2.44, 0.0, 6.35, -1.47]
  vallotti      | [5.87, 0.0, 1.96, 3.91, -1.96, 7.82, -1.96, 3.91, 1.96, 0.0, 5.87, -3.91]
}

pub type Temperament { name: Text, offsets: List<F64> } where offsets.size == 12

pub fn Temperament.equal() -> Temperament { Temperament.historic(:equal) }

fn Temperament.historic(historic: Historic) -> Temperament {
  Temperament { name: historic.name, offsets: copy historic.offsets[..] }
}

// Offsets count from A's, so that A stays at the concert pitch even in a table that counts from C.
fn Temperament.offset(self, key: Key) -> F64 { @offsets[key % 12] - @offsets[9] }

pub Temperament is Shown {
  fn text(self) -> Text { @name }
}

pub Temperament is FromText {
  misfit =
    "must be equal, meantone, werckmeister3, kirnberger3, vallotti, or 12 offsets within 50 cents"

  fn read(text: Str) -> Temperament? {
    if Historic.from_name(text) is some(historic) { return Temperament.historic(historic) }

    var offsets = List<F64>()
    for word in text.split(',') { offsets.push(try word.trim().to_float()) }
    if offsets.size != 12 or not offsets.all(offset => offset.abs() <= 50.0) { return none }
    Temperament { name: text, offsets }
  }
}

// A rank's nominal length. At 8 feet it sounds as written, and at 4 an octave higher.
pub type Feet { name: Text, length: F64 }

pub fn Feet.unison() -> Feet { Feet { name: "8", length: 8.0 } }

pub Feet is Shown {
  fn text(self) -> Text { @name }
}

pub Feet is FromText {
  misfit = "must be a length from 1/16 to 64, such as 8, 1/2 or 2-2/3"

  fn read(text: Str) -> Feet? {
    length = try parse_mixed_number(text.replace(" ", "-"))
    if 0.0625 <= length <= 64.0 { Feet { name: text, length } } else { none }
  }
}

fn parse_mixed_number(text: Str) -> F64? {
  (start, some(below)) = text.cut('/') else return parse_whole(text)
  (whole, above) = match start.cut('-') {
    (whole, some(above)) => (whole, above)
    (above, none) => ("0", above)
  }

  (try parse_whole(whole)) + (try parse_whole(above)) / (try parse_whole(below))
}

fn parse_whole(text: Str) -> F64? { F64(try text.parse_digits(10)) }
