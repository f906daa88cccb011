import system { FakeDisk }

with Fs, Disk, FileInfo, FileControl = FakeDisk.new()

test "a take that changed after it was measured isn't handed over" {
  io.make_folders("in")
  io.save("in/1.raw", "ab")
  found = read("in", audio.Format { rate: 8000, encoding: :s16le, channels: 1 }, [])
  expect found.read_again("1.raw") == "ab".bytes
  io.save("in/1.raw", "abcd")
  expect found.read_again("1.raw") fails Problem.changed("1.raw")
}

test "an empty WAV is kept as unreadable" {
  io.make_folders("in")
  io.save("in/ZOOM0007.WAV", "")
  expect read("in", none, []).takes.map(it => it.hearing) == [:unreadable(:damaged_wav)]
}
