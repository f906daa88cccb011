import codec
import system { FakeDisk }
import server/scenarios { CommandResult, run_command, write_file }
import ./commands { c4, c_sharp_4, on_machine, refused, row, sine, sine_format, with_usual_takes }
import ./synth { tone, wav }

test "a take that changed after it was measured isn't handed over"
    with Fs, Disk, FileInfo, FileControl = FakeDisk.new() {
  io.make_folders("in")
  io.save("in/1.raw", "ab")
  found = list("in").read(audio.Format { rate: 8000, encoding: :s16le, channels: 1 })
  expect found.read_again("1.raw") == "ab".bytes
  io.save("in/1.raw", "abcd")
  expect found.read_again("1.raw") fails Problem.changed("1.raw")
}

test "an empty WAV is kept as unreadable" with Fs, Disk, FileInfo, FileControl = FakeDisk.new() {
  io.make_folders("in")
  io.save("in/ZOOM0007.WAV", "")
  expect list("in").read(none).takes.map(it => it.hearing) == [:unreadable(:damaged_wav)]
}

const small_wav: List<u8> = codec.from_hex(
  "524946462800000057415645666d74201000000001000100401f0000401f00000100080064617461040000004060c0a0"
) else panic("it's hex")

test "however a WAV is damaged, it's kept, and the other takes are read" (
  changes: List<(u8, u8)>,
  cut: u8,
) with Fs, Disk, FileInfo, FileControl = FakeDisk.new() {
  var damaged = copy small_wav
  for (at, byte) in changes { damaged[Int(at) % damaged.size] = byte }
  io.make_folders("in")
  io.save("in/1.wav", damaged.first_items(cut))
  io.save("in/2.wav", small_wav)
  takes = list("in").read(none).takes
  expect takes.map(it => copy it.file) == ["1.wav", "2.wav"]
  expect takes[1].hearing is :unsteady(:too_short, _)
}

test "in any letter case, the extension alone keeps a photo or an editor's file from being a take" (
  is_upper: [Bool; 8],
  number: u8,
  has_rate: Bool,
) with Fs, Disk, FileInfo, FileControl = FakeDisk.new() {
  kind = each("jpg jpeg png heic pdf txt xml reapeaks pkf pk sfk asd".words().list())
  end = List
    .filled_by(kind.size, i => if is_upper[i] { kind[i].upper_ascii() } else { kind[i] })
    .utf8_lossy()
  takes: List<Text> = ["1.wav", "2.{end}.wav", "3.{end}x", "4{end}"]
  io.make_folders("in")
  for file in takes { io.save("in/{file}", small_wav) }
  io.save("in/{number}.wav.{end}", "peaks")
  io.save("in/IMG_{number}.{end}", small_wav)
  raw: audio.Format? = if has_rate {
    audio.Format { rate: 8000, encoding: :s16le, channels: 1 }
  } else {
    none
  }

  found = list("in").read(raw)
  expect found.takes.map(it => copy it.file) == takes and found.left_out.size == 2
}

test "what isn't a take is left out, and a take that can't be decoded is listed" with scenarios {
  with_usual_takes(() => {
    for name in ["in/notes.txt", "in/._8.raw", "in/day2/1.raw", "in/13.flac"] {
      write_file(name, "fLaC")
    }

    result = run_command("preview in {row}")
    expect result.stdout.contains("unnamed/13.flac       unreadable: neither raw samples nor WAV")
    expect result.stderr.lines() == [
      "pipes: left out day2, which isn't a numbered file",
      "pipes: left out notes.txt, which isn't a numbered file",
    ]
  })
}

test "a photo and an editor's file among WAVs are left out" with scenarios {
  on_machine(() => {
    write_file("in/1.wav", wav(tone(c4, [1.0], 0.6)))
    write_file("in/2.wav", wav(tone(c_sharp_4, [1.0], 0.6)))
    write_file("in/1.wav.reapeaks", "RPKN peaks")
    write_file("in/IMG_0042.JPG", "a photo")
    expect run_command("preview in --walk C4..C#4") == CommandResult {
      stdout: """
        Take   Key      Hz  Cents  Filed as     Remarks
        1.wav  C4   261.63    0.0  060-C4.wav
        2.wav  C#4  277.18    0.0  061-C#4.wav

        2 takes: 2 chosen, 0 retakes, 0 unnamed
        Missing pipes: none

        """,
      stderr: """
        pipes: left out 1.wav.reapeaks, which isn't a recording
        pipes: left out IMG_0042.JPG, which isn't a recording

        """,
    }
  })
}

test "a folder with only a numbered photo says what became of it" with scenarios {
  on_machine(() => {
    for name in ["in/1.png", "in/notes.txt"] { write_file(name, "") }
    expect run_command("preview in {row}") == refused(
      1,
      "left out 1.png, which isn't a recording\npipes: that folder has no numbered files",
    )
  })
}

test "takes that are too short, unreadable or silent are listed, each with its reason"
    with scenarios {
  on_machine(() => {
    write_file("in/1.raw", sine(261.61))
    write_file("in/2.raw", sine(277.18)[..400])
    write_file("in/3.flac", "fLaC and so on")
    write_file("in/4.wav", "RIFF0000WAVE")
    write_file("in/5.raw", "P".repeat(1200))
    write_file("in/6.raw", sine(329.59))
    expect run_command("preview in --walk C4..E4 {sine_format}") == CommandResult {
      stdout: """
        Take    Key      Hz  Cents  Filed as        Remarks
        1.raw   C4   261.61   -0.1  060-C4.raw
        2.raw   -         -      -  unnamed/2.raw   unsteady: too short
        3.flac  -         -      -  unnamed/3.flac  unreadable: neither raw samples nor WAV
        4.wav   -         -      -  unnamed/4.wav   unreadable: damaged WAV header
        5.raw   -         -      -  unnamed/5.raw   silent
        6.raw   E4   329.59   -0.2  064-E4.raw

        6 takes: 2 chosen, 0 retakes, 4 unnamed
        Missing pipes: C#4..D#4

        """,
    }
  })
}
