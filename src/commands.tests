// Runs the real main on a simulated machine, for the tests that try a rule from end to end.
import json
import math { tau }
import server/scenarios { CommandResult, read_file_bytes, run_command, write_file }
import ./keys
import ./main as program
import ./session { Session }
import ./synth { from_db, raised, raw, silence, tone }

pub fn on_machine(scene: fn()) { scenarios.run(program.main, autostart: false, scene) }

// A take of a key's pipe, with its level and its brightness in decibels from a usual pipe's. Any
// other sound becomes a take by `synth.raw`.
pub fn pipe(key: Str, cents: F64 = 0.0, louder: F64 = 0.0, brighter: F64 = 0.0) -> List<u8> {
  semitones = (keys.parse(key) else panic("not a key")) - 69
  octave = from_db(brighter - 6.0)
  gain = from_db(louder) / octave.hypot(1.0)
  raw(tone(raised(440.0, F64(100 * semitones) + cents), [gain, gain * octave], 0.5))
}

pub const sine_format = "--rate 2000 --encoding u8"

// A take in the coarse format of the owner's cases. The peak is in steps of an 8-bit sample.
pub fn sine(hz: F64, peak: F64 = 44.0) -> List<u8> {
  samples = List.filled_by(1200, at => 128.0 + peak * (tau * hz * F64(at) / 2000.0).sin())
  samples.map(value => u8(value.round().to_int_clamped(0, 255)))
}

pub fn sines(pitches: [F64]) -> List<List<u8>> { pitches.map(hz => sine(hz)) }

pub fn write_takes(takes: [List<u8>], folder: Str = "in", first_number: Int = 1) {
  for i, contents in takes { write_file("{folder}/{first_number + i}.raw", contents) }
}

// The options for the usual takes.
pub const row = "--walk A3..C4 --rate 8000"

// The folder "in" has a retake, a pipe that overblew, a silent take and a skipped pipe. They're
// numbered from 8, so that their order isn't that of the alphabet.
pub fn with_usual_takes(scene: fn()) {
  on_machine(() => {
    takes = [
      pipe("A3", -20.0),
      pipe("A3", 2.0),
      pipe("A#3", 5.0, brighter: 120.0),
      raw(silence(0.5)),
      pipe("C4", -4.0),
    ]
    write_takes(takes, first_number: 8)
    scene()
  })
}

pub const usual_preview = """
  Take    Key      Hz  Cents  Filed as              Remarks
  8.raw   A3   217.47  -20.0  retakes/057-A3/8.raw
  9.raw   A3   220.25   +2.0  057-A3.raw
  10.raw  A#3  233.76   +5.0  058-A#3.raw           heard an octave high
  11.raw  -         -      -  unnamed/11.raw        silent
  12.raw  C4   261.02   -4.0  060-C4.raw

  5 takes: 3 chosen, 1 retake, 1 unnamed
  Missing pipes: B3

  """

pub fn refused(exit_code: u8, message: Str) -> CommandResult {
  CommandResult { exit_code, stderr: "pipes: {message}\n" }
}

// The takes are sines, and other options may follow the walk.
pub fn expect_preview(walk: Str, takes: [List<u8>], expected: Str) {
  on_machine(() => {
    write_takes(takes)
    expect run_command("preview in --walk {walk} {sine_format}")
      == CommandResult { stdout: expected }
  })
}

pub const c4 = 261.626
pub const c_sharp_4 = 277.183

// The takes are a good C4, the flawed take of it, and a C#4 that must still be named.
pub fn expect_unsteady(flawed: [F64], good: [F64], flaw: Str) {
  on_machine(() => {
    write_takes([raw(tone(c4, [1.0], 0.6)), raw(flawed), raw(good)])
    expect run_command("preview in --walk C4..C#4 --rate 8000") == CommandResult {
      stdout: """
        Take   Key      Hz  Cents  Filed as       Remarks
        1.raw  C4   261.63    0.0  060-C4.raw
        2.raw  -         -      -  unnamed/2.raw  unsteady: {flaw}
        3.raw  C#4  277.18    0.0  061-C#4.raw

        3 takes: 2 chosen, 0 retakes, 1 unnamed
        Missing pipes: none

        """,
    }
  })
}

pub fn filing(name: Str, options: Str = row, folder: Str = "in") -> Text {
  "file {folder} {options} --into organ --rank Flute --session {name}"
}

pub fn file_takes(name: Str, walk: Str, takes: [List<u8>], options: Str = "") {
  write_takes(takes, folder: name)
  expect run_command(filing(name, "--walk {walk} --rate 8000 {options}", folder: name)).exit_code
    == 0
}

pub fn filed_record(name: Str) -> Session {
  json.decode<Session>(read_file_bytes("organ/Flute/{name}/session.json") else panic("not filed"))
}

pub fn set_filed_error(name: Str, place: Int, cents: F64) {
  var filed = filed_record(name)
  if edit filed.pipes[place].reading is some(reading) { reading.cents = cents }
  write_file("organ/Flute/{name}/session.json", filed.encode())
}

pub fn expect_survey(arguments: Str, expected: Str) {
  expect run_command("survey organ Flute {arguments}") == CommandResult { stdout: expected }
}
