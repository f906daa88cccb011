import codec

fn hex(text: Str) -> List<u8> { codec.from_hex(text.replace(" ", "")) else panic("not hex") }

fn raw(encoding: Encoding, channels: Channels = 1) -> Format {
  Format { rate: 8000, encoding, channels }
}

fn chunk(id: Str, body: [u8]) -> List<u8> {
  concat([id, u32(body.size).le_bytes(), body, List.filled(body.size % 2, u8(0))])
}

fn wav(format: Str, data: Str) -> List<u8> {
  chunk("RIFF", concat([
    "WAVE",
    chunk("bext", "odd"),
    chunk("fmt ", hex(format)),
    chunk("data", hex(data)),
  ]))
}

const mono_16_bits = "0100 0100 44ac0000 88580100 0200 1000"

table half_up_and_down(encoding: Encoding) -> Str {
  :u8    => "c0 40"
  :s16le => "0040 00c0"
  :s16be => "4000 c000"
  :s24le => "000040 0000c0"
  :s32le => "00000040 000000c0"
  :f32le => "0000003f 000000bf"
}

test "each encoding is read to the same scale" {
  encoding = each(Encoding.all)
  expect decode(hex(half_up_and_down(encoding)), raw(encoding)).samples == [0.5, -0.5]
}

test "the loudest channel is kept, without its offset or a broken last frame" {
  expect decode(hex("0070 0060  0070 00e0  00"), raw(:s16le, 2)).samples == [0.5, -0.5]
}

test "a WAV header overrides the raw format" {
  expect decode(wav(mono_16_bits, "0040 00c0"), raw(:u8))
    == Recording { rate: 44100, samples: [0.5, -0.5] }
}

test "a WAV header names each encoding that it can" {
  (format, encoding) = each(
    ("0100 0100 44ac0000 44ac0000 0100 0800", Encoding.u8),
    ("0100 0100 44ac0000 cc040200 0300 1800", Encoding.s24le),
    ("0100 0100 44ac0000 10b10200 0400 2000", Encoding.s32le),
    ("0300 0100 44ac0000 10b10200 0400 2000", Encoding.f32le),
  )
  expect decode(wav(format, half_up_and_down(encoding)), none).samples == [0.5, -0.5]
}

test "a WAV header with no rate, no channels or half an extension is refused" {
  expect decode(wav("0100 0100 00000000 88580100 0200 1000", ""), none) fails Unreadable.unknown_wav
  expect decode(wav("0100 0000 44ac0000 88580100 0200 1000", ""), none) fails Unreadable.damaged_wav
  expect decode(wav("feff 0100 44ac0000 88580100 0200 1000", ""), none) fails Unreadable.damaged_wav
}

test "an extensible WAV is read" {
  format =
    "feff 0100 80bb0000 80320200 0300 1800 1600 1800 04000000 0100 000000001000800000aa00389b71"
  expect decode(wav(format, "000040 0000c0"), none)
    == Recording { rate: 48000, samples: [0.5, -0.5] }
}

test "a WAV that was cut off is read as far as it goes" {
  file = wav(mono_16_bits, "0040 00c0 0040")
  expect decode(file[..file.size - 1], none).samples == [0.5, -0.5]
  expect decode(wav(mono_16_bits, "") + hex("0040 00c0"), none).samples == [0.5, -0.5]
}

test "what can't be read says why" {
  expect decode(hex("0040"), none) fails NeedsRate {}
  expect decode("fLaC....", raw(:s16le)) fails Unreadable.other_format
  expect decode("RIFF....WAVE", none) fails Unreadable.damaged_wav
  expect decode(wav("0200 0100 44ac0000 88580100 0200 1000", ""), none) fails Unreadable.unknown_wav
  expect decode(wav("0100 0100 44ac0000 88580100 0400 1800", ""), none) fails Unreadable.unknown_wav
  expect decode(hex("0000c07f"), raw(:f32le)) fails Unreadable.not_numbers
}

test "a Wave64 file isn't read as raw samples" {
  header = hex("72696666 2e91cf11 a5d628db 04c10000 6c000000 00000000 77617665")
  expect decode(header, raw(:s16le)) fails Unreadable.other_format
}

// How the usual files of uncompressed samples begin. Read at another rate, any would still be a
// tone.
table Container | start: Str {
  aiff          | "464f524d 00001000 41494646"
  au            | "2e736e64 00000018 00001000 00000003"
  bw64          | "42573634 ffffffff 57415645"
  caf           | "63616666 00010000 64657363"
  rf64          | "52463634 ffffffff 57415645"
  rifx          | "52494658 00001000 57415645"
  wave64        | "72696666 2e91cf11 a5d628db 04c10000"
}

test "samples that have a header are never read by the raw format" (
  samples: List<u8>,
  format: Format?,
) {
  file = hex(each(Container.all).start) + samples
  expect decode(file, format) fails Unreadable.other_format
}

test "an empty file has no samples" { expect decode([], raw(:s16le)).samples.is_empty() }

test "a damaged WAV is read or refused, without a panic" (changes: List<(u8, u8)>, cut: u8) {
  var file = wav(mono_16_bits, "0040 00c0 0040 00c0")
  for (at, byte) in changes { file[Int(at) % file.size] = byte }
  recording = decode(file.first_items(file.size - Int(cut) % file.size), none) catch _ { return }
  expect recording.samples.all(value => value.is_finite())
}
