import codec
import system { FakeDisk }

with Fs, Disk, FileInfo, FileControl = FakeDisk.new()

test "a take that changed after it was measured isn't handed over" {
  io.make_folders("in")
  io.save("in/1.raw", "ab")
  found = read("in", audio.Format { rate: 8000, encoding: :s16le, channels: 1 }, [])
  expect found.read_again("1.raw") == "ab".bytes
  io.save("in/1.raw", "abcd")
  expect found.read_again("1.raw") fails Problem.changed("1.raw")
}

test "an empty WAV is kept as unreadable" {
  io.make_folders("in")
  io.save("in/ZOOM0007.WAV", "")
  expect read("in", none, []).takes.map(it => it.hearing) == [:unreadable(:damaged_wav)]
}

const small_wav: List<u8> = codec.from_hex(
  "524946462800000057415645666d74201000000001000100401f0000401f00000100080064617461040000004060c0a0"
) else panic("it's hex")

test "however a WAV is damaged, it's kept, and the other takes are read" (
  changes: List<(u8, u8)>,
  cut: u8,
) {
  var damaged = copy small_wav
  for (at, byte) in changes { damaged[Int(at) % damaged.size] = byte }
  io.make_folders("in")
  io.save("in/1.wav", damaged.first_items(cut))
  io.save("in/2.wav", small_wav)
  takes = read("in", none, []).takes
  expect takes.map(it => copy it.file) == ["1.wav", "2.wav"]
  expect takes[1].hearing is :unsteady(:too_short, _)
}

test "in any letter case, the extension alone keeps a photo or an editor's file from being a take" (
  is_upper: [Bool; 8],
  number: u8,
  has_rate: Bool,
) {
  kind = each("jpg jpeg png heic pdf txt xml reapeaks pkf pk sfk asd".words().list())
  end = List
    .filled_by(kind.size, i => if is_upper[i] { kind[i].upper_ascii() } else { kind[i] })
    .utf8_lossy()
  takes: List<Text> = ["1.wav", "2.{end}.wav", "3.{end}x", "4{end}"]
  io.make_folders("in")
  for file in takes { io.save("in/{file}", small_wav) }
  io.save("in/{number}.wav.{end}", "peaks")
  io.save("in/IMG_{number}.{end}", small_wav)
  raw: audio.Format? = if has_rate {
    audio.Format { rate: 8000, encoding: :s16le, channels: 1 }
  } else {
    none
  }

  found = read("in", raw, [])
  expect found.takes.map(it => copy it.file) == takes and found.left_out.size == 2
}
