// Turns a file's bytes into samples.

pub table Encoding | bytes: Int {
  u8               | 1
  s16le            | 2
  s16be            | 2
  s24le            | 3
  s32le            | 4
  f32le            | 4
}

// Samples a second, up to the most that a WAV header can say.
pub type Rate = Int where 1000 <= it <= 0xffff_ffff
pub type Channels = Int where 1 <= it <= 0xffff

pub data Format { rate: Rate, encoding: Encoding, channels: Channels }

// One channel, in which full scale is 1.
pub data Recording { rate: Rate, samples: List<F64> }

pub table Unreadable | text: Str {
  damaged_wav        | "damaged WAV header"
  unknown_wav        | "a kind of WAV that isn't supported"
  other_format       | "neither raw samples nor WAV"
  not_numbers        | "samples that aren't numbers"
}

// The file has no header, and nobody said how to read it.
pub data NeedsRate {}

// Read as raw samples, these would be measured at the wrong rate, or as noise.
const other_signatures: List<Text> = [
  "fLaC",
  "OggS",
  "FORM",
  "RF64",
  "BW64",
  "RIFX",
  "riff",
  ".snd",
  "caff",
  "ID3\u{3}",
  "ID3\u{4}",
]

// Decodes a WAV file by its header, and any other by `raw`.
pub fn decode(file: [u8], raw: Format?) -> Recording {
  if file.starts_with("RIFF") { return decode_wav(file) }
  if other_signatures.any(signature => file.starts_with(signature)) { fail Unreadable.other_format }
  loudest_channel(file, raw else fail NeedsRate {})
}

fn decode_wav(file: [u8]) -> Recording {
  if file.slice(8, 12) != "WAVE".bytes { fail Unreadable.other_format }

  var format: Format? = none, at = 12
  while file.le32(at + 4) is some(size) {
    // A recorder that was cut off leaves the samples' size at 0, or past the end of the file.
    rest = file[at + 8..]
    body = if size == 0 { rest } else { rest.first_items(size) }
    if file[at..].starts_with("fmt ") { format = wav_format(body) }
    if file[at..].starts_with("data") {
      return loudest_channel(body, format else fail Unreadable.damaged_wav)
    }

    at += 8 + Int(size).round_up(2)
  }

  fail Unreadable.damaged_wav
}

fn wav_format(chunk: [u8]) -> Format {
  extensible = 0xfffe
  (some(tag), some(channels), some(rate), some(bits)) =
    (chunk.le16(0), chunk.le16(2), chunk.le32(4), chunk.le16(14)) else fail Unreadable.damaged_wav
  kind = if tag == extensible { chunk.le16(24) else fail Unreadable.damaged_wav } else { tag }
  encoding: Encoding = match (kind, bits) {
    (1, 8) => :u8
    (1, 16) => :s16le
    (1, 24) => :s24le
    (1, 32) => :s32le
    (3, 32) => :f32le
    else => fail Unreadable.unknown_wav
  }

  format = Format {
    rate: Rate.of(rate) else fail Unreadable.unknown_wav,
    encoding,
    channels: Channels.of(channels) else fail Unreadable.damaged_wav,
  }

  // Samples that are padded to a wider slot would be read out of step.
  if chunk.le16(12) != u16.of(encoding.bytes * format.channels) { fail Unreadable.unknown_wav }
  format
}

// Channels aren't mixed, since a pipe's tone can cancel between two microphones.
fn loudest_channel(data: [u8], format: Format) -> Recording {
  width = format.encoding.bytes
  frame = width * format.channels
  var loudest = List<F64>(), most_energy = -1.0
  for channel in 0..format.channels {
    var samples = List.filled_by(data.size / frame, i => {
      sample(data[i * frame + channel * width..][..width], format.encoding)
    })

    offset = samples.sum() / F64(samples.size)
    for edit value in samples { value -= offset }
    energy = samples.sum(value => value * value)
    if not energy.is_finite() { fail Unreadable.not_numbers }
    if energy > most_energy { (loudest, most_energy) = (samples, energy) }
  }

  Recording { rate: format.rate, samples: loudest }
}

fn sample(b: [u8], encoding: Encoding) -> F64 {
  match encoding {
    :u8 => F64(Int(b[0]) - 128) / 128.0
    :s16le => signed_fraction(0, 0, b[0], b[1])
    :s16be => signed_fraction(0, 0, b[1], b[0])
    :s24le => signed_fraction(0, b[0], b[1], b[2])
    :s32le => signed_fraction(b[0], b[1], b[2], b[3])
    :f32le => F64(F32.from_bits(word(b[0], b[1], b[2], b[3])))
  }
}

fn signed_fraction(lowest: u8, low: u8, high: u8, highest: u8) -> F64 {
  F64(i32.wrap(word(lowest, low, high, highest))) / 2147483648.0
}

fn word(lowest: u8, low: u8, high: u8, highest: u8) -> u32 {
  u32(lowest) | (u32(low) << 8) | (u32(high) << 16) | (u32(highest) << 24)
}
