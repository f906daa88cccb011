# pipes

`pipes` is a command for an organ voicer who records a row of pipes one at a time, and comes home with a
folder of numbered files. It measures the pitch of each recording, or take, and works out which key it
belongs to, in spite of retakes, skipped pipes and misleading overtones. It then files the takes by rank
and key, compares a rank before and after voicing, and lists the pipes that still need work.

It has been tried only on made-up sounds, and never on a recording of a real organ.

## An example

From the top of this project, build it and put it on your PATH. That takes a few minutes the first time,
since it runs the proofs and the tests.

```sh
stet release -o out/pipes
export PATH="$PWD/out:$PATH"
```

Make two folders of made-up takes. `monday` was recorded before voicing, and `friday` after.

```console
$ python3 example/make_takes.py tmp/example
$ cd tmp/example
```

**Preview** the names, which changes nothing. Give the keys in the order that you walked them.

```console
$ pipes preview monday --walk C3..G3 --rate 48000
Take   Key      Hz  Cents  Filed as              Remarks
1.raw  C3   129.31  -20.0  retakes/048-C3/1.raw
2.raw  C3   130.96   +2.0  048-C3.raw
3.raw  C#3  138.99   +5.0  049-C#3.raw           heard an octave high
4.raw  -         -      -  unnamed/4.raw         silent
5.raw  D#3  155.03   -6.0  051-D#3.raw
6.raw  F3   174.72   +1.0  053-F3.raw
7.raw  F#3  185.21   +2.0  054-F#3.raw
8.raw  G3   197.02   +9.0  055-G3.raw

8 takes: 6 chosen, 1 retake, 1 unnamed
Missing pipes: D3, E3
```

C3 was taken twice, and its last take is the chosen one. C#3 overblew, D3 didn't speak, and E3 was skipped.

**File** the takes once the names look right. That prints the preview again, and copies every take into the
archive, which here is the folder `organ`.

```console
$ pipes file monday --walk C3..G3 --rate 48000 --into organ --rank "Principal 8" --session before | tail -n 1
Filed in organ/Principal 8/before
$ pipes file friday --walk G3..C3 --rate 48000 --into organ --rank "Principal 8" --session after | tail -n 1
Filed in organ/Principal 8/after
```

**Compare** the two sessions, to see each pipe's tuning error in cents, and how its pitch and loudness changed.

```console
$ pipes compare organ "Principal 8" before after
Key   before    after  Change  Level dB
C3      +2.0     +6.0    +4.0       0.0
C#3     +5.0     +6.0    +1.0      +0.3
D3   missing     +1.0
D#3     -6.0     +6.0   +12.0       0.0
E3   missing     +7.0
F3      +1.0     +6.0    +5.0       0.0
F#3     +2.0     +6.0    +4.0       0.0
G3      +9.0  missing

Mean error of the 5 pipes in both: 3.2 cents, then 6.0
```

Friday was warmer, so the whole rank is sharper. **Survey** a session to find the pipes that stand out from
their rank, whatever the day's warmth or the recorder's gain.

```console
$ pipes survey organ "Principal 8" after --since before
Key  Cents  Level  Brightness  Remarks
C3     0.0    0.0          +5  bright
C#3    0.0    0.0           0
D3    -5.0    0.0           0  flat
D#3    0.0    0.0           0
E3    +1.0    0.0           0
F3     0.0    0.0           0
F#3    0.0    0.0           0
G3       -      -           -  missing

Rank's pitch: +2.0 cents, then +6.0
Scatter: 3.2 cents, then 0.9
To look at: C3, D3
New: C3, D3
Mended: C#3, D#3
Not checked: G3
```

## Options for preview and file

| Option | What it says |
|-|-|
| `--walk` | The keys in the order walked, where middle C is C4: `C2..C7` going up, `C7..C2` going down, or `C2..C7/2,B6..C#2/2` in whole tones, up the C side and down the other. |
| `--feet` | The rank's length, such as `16`, `4` or `2-2/3`. It's 8 unless you say. |
| `--a4` | The organ's pitch in Hz, 440 unless you say. |
| `--temperament` | `equal` (the default), `meantone`, `werckmeister3`, `kirnberger3`, `vallotti`, or twelve offsets in cents from C to B, with commas between. |
| `--rate`, `--encoding`, `--channels` | How to read raw samples. They're mono `s16le` unless you say. |
| `--reject 2.raw` | Keep this take but give it no name, so that an earlier one is chosen. |
| `--name 12.raw=D4` | This take is of that key, wherever it came in the walk. Repeat it for each take that was read wrongly or "fits no key here". |
| `--anyway` | File the takes although their names are in doubt, since they'd better fit a higher or a lower row. |

It exits with 1 if it couldn't do the work, and with 2 for a mistake in the command.

## Putting a name right

A take may slip, which means that it's heard an octave, a twelfth or two octaves above its pipe, or an
octave below. A take that you `--name` is measured against that key, with any slip taken out, and its last
remark is "named by hand". No other take's reading changes, so name each one that's wrong. It gets no
preference: if another take of the key is chosen and you don't want it, `--reject` that one.

The key has to be in the walk, and a take can't be named twice, or both named and rejected. Nor can you
name one that's silent, unsteady or unreadable, or that doesn't sound like the key, slips aside. Each of
these prints only an error, files nothing, and exits with 2.

## Reading a survey

A pipe counts unless it's missing or its chosen take was heard off its pitch, and a session needs three
that count. The rank's pitch is their median error, and the scatter is their mean distance from it.

- **Cents** is from the rank's pitch. **Level** and **Brightness** are in dB from the median of the
  nearest three pipes on each side that have one, within six semitones. With fewer than three in all,
  there's no figure.
- A tone's brightness is the power of its harmonics 2 to 16 against its fundamental's, from -30 to +30 dB.
  It's measured from the take in the archive, so a pipe whose take is lost or changed has none. That
  includes a take that an older version filed, and that's now heard as unsteady or at another pitch.
- A pipe stands out if it was heard off its pitch, or if a figure, as shown, is past its limit. `--cents`
  is the first limit and `--db` the other two. Each is 3 unless you say, and is above 0 and at most 100.
- `--since` judges the earlier session by the same limits. A pipe that has left the list is **mended**
  if it now counts and has each figure that it stood out by. It must also keep every remark that it stood
  out by when the earlier session is judged again, with only the pipes that count in both, of which there
  have to be three. Otherwise it's **not checked**. One that was heard off its pitch only has to count now.

## Limits, and what to do about them

### How to record

Most trouble can be avoided at the organ.

- Record one pipe to a file, and put one row in a folder. Use WAV files, or raw samples whose `--rate` you know.
- Number the files in the order that you record them, and give a retake the next number.
- Hold each key for a second or two, or for two in a 16' octave and three in a 32'.
- Press the key once, or at most twice, and let the pipe die away before you press again.
- Turn the tremulant off, and keep the gain the same throughout.
- Keep talk and the recorder's beep out of each take, and keep test tones out of the folder.
- Record the pipes at both ends of the row, since they show whether the names have shifted.
- When you come back to check your work, record the whole rank again.

### A sound pipe is "unsteady" or "silent", or has the wrong pitch

- Rumble that's within 9 dB of a soft pipe, before or after it, can make it waver. Trim the take to the note.
- Hum near a bass pipe's pitch can make it waver, even from 20 dB down. Record it again, nearer the pipe.
- Two presses may be unsteady, or have the wrong brightness, unless they're alike, each is long enough to be
  named, and 0.1 s of silence parts them. An echo can fill that gap. Record it again with one press.
- A pipe is named whichever harmonic is loudest, and however weak any one overtone is, if its fundamental is
  within 13 dB of the loudest. With a fainter one, or several overtones missing, it may be heard at an overtone
  or have "more than one pitch". Move the microphone, and record it again.
- A slight, quick flutter in loudness, such as 2 dB at 25 times a second, may be heard as a far lower pitch.
  Reject the take if it got another key's name, and record the pipe again once it's steady.
- Pipes after a sudden drop of 25 dB may be taken for hum, and be "silent". Record them again at the same gain.
  Loud test tones can silence a soft rank too, even if you reject them, so take them out of the folder.

### A flawed take is named

Each of these may even displace a good take. The remedy is to `--reject` it, and to record the pipe again if
it has no other take.

- A pipe that flies to an overtone may be named with no remark. It has "more than one pitch" only if that's the
  octave or the twelfth, the two are within 9 dB, and each lasts half a second and 30% of the note. The note
  includes its echo, down to 10 dB below it, and times are judged to about 0.1 s.
- A waver may be named if it's below 130 Hz, under 20 cents each way, or quicker than 12 times a second. From
  130 Hz up, one of 20 to 50 cents at 5 to 12 a second is unsteady.
- A throb with only two swells may be named, since it's like two presses. Swells that are over 9 dB below the
  loudest aren't counted.
- Three quick presses, or two and a brief tap, may be named.
- Two pipes that sound together may be heard as one, if they're a fourth, a fifth or whole octaves apart.
- A dead pipe's hum is "silent" only if it's 25 dB below the pipes around it. So it may be named if it's
  louder, or if the folder has nothing else. It may also be named among unsteady pipes, if the steady ones are soft.

### A take has the wrong key, or "fits no key here"

- A late retake is read as an overtone of the pipe recorded just before or after it, if it's an octave, a
  twelfth or two octaves above that one. Use `--name` on it, or record some other pipe on each side.
- A late retake may also be read as a slip of a pipe just recorded or skipped, or, if it's well out of
  tune, as the pipe beside its own. One that overblew, or a take of a pipe far ahead in the walk, may
  get the wrong name or none. Use `--name` on it.
- An overblown take that comes straight after the pipe that it sounds like is read as a retake of that
  pipe, as when you go from A4 to D3 and D3 gives its twelfth. Use `--name` or `--reject` on it.
- An overblown take at the pitch of a pipe you skipped may be read as that pipe. So may one at that
  pipe's overtone, unless it's beside a good take of its own pipe. A good take beside the gap may then
  lose its name. Use `--name` on both, or `--reject` on the overblown one.
- An overblow to the fifth harmonic may displace the take of the key that it sounds like, as D3's does F#5's.
  Use `--reject` on it.
- A pipe that's over 70 cents from its rank, as an untuned reed may be, can take its neighbor's key with no
  remark, and `--name` refuses its own. Reject the take, tune the pipe roughly, and record it again.
- A pipe over loud hum that's exactly an octave or a twelfth below it may be heard as a lower pipe. Use
  `--name` on it if it was heard just an octave low, and otherwise `--reject`.
- A name is judged after the drift of the whole rank. If most of a folder's takes overblew, that may be
  misjudged, and a right `--name` refused. Reject some of the overblown takes.

### Every name is shifted, or the names are "in doubt"

- If `--a4` is a semitone out, or the rank is over 50 cents from it, every name may be shifted. The names are
  put in doubt if a stray take lies a semitone or two past one end of the row, and the other end is missing.
  But **a shifted row with no stray take can't be noticed.** Check `--a4` against the preview's Hz.
- Rejecting or naming the stray take can lift a doubt although the row is still shifted. Check `--a4`,
  `--feet`, `--walk` and `--rate` before you do either.
- Right names can be put in doubt if you skip a pipe and, in its place, go back for one an octave or a twelfth
  below it. Look them over, and file with `--anyway`.

### The wrong file is chosen, or the run stops

- Of two files with the same number, `redo2.wav` comes before `take2.wav`, so the earlier take is chosen with
  no remark. Rename it by adding to the first name, as in `retake2.wav` or `take2-again.wav`.
- Photos, notes and an editor's peak files are left out. But a numbered file of a kind that it doesn't know,
  such as .m4a, stops a run of WAVs with "isn't a WAV file". Convert it, or take it out of the folder.

### A comparison or a survey misleads

- `compare` shows an overblown take as an ordinary reading. Run `survey`, which lists it.
- Two spellings of one length, such as `2-2/3` and `2 2/3`, are said to be different tunings. The figures are
  still right, so ignore that line, or spell `--feet` the same way each time.
- If one side of the chest is softer at the microphone, or the room colors each pipe, many sound pipes stand
  out in a survey. A wider `--db` is the remedy.
- Hum within about 2 Hz of a pipe's harmonic, or 4 Hz in a short take, may move its brightness. Very loud hiss
  may move a very dull or very bright pipe's by a decibel or two. Record nearer the pipes.
- A pipe that you really did mend may be "Not checked" if others were left out. Record its sound neighbors
  with it, or the whole rank.
- **An untouched pipe may be "Mended"** if others changed, were added or lost their takes, since only the
  earlier session is judged again. Record the same pipes both times, and check its own change with `compare`.
- `--since` doesn't say that an earlier take is lost. A pipe that was bright or dull may then be "New", or
  leave the list without a word. Survey the earlier session by itself, which does say so.

## What's proved, and what's tested

The proofs start from what was heard in each take: its pitch and level, and whether it's steady. **That
hearing is only tested,** so a take that's misheard can still be named and chosen.

Below, a good take is one that's named with no slip. Takes are neighbors if no steady take comes between
them, other than a rejected one.

These rules are proved for all inputs.
- **Choosing.** In a session's plan, every take appears once. No key has two chosen takes, and a key
  with a named take has one: its last good take, or else its last take. The missing pipes are exactly
  the row's keys with no named take.
- **No guesses.** A take that was judged silent, unsteady or unreadable, or that you rejected, gets no
  name, and so is never chosen. Any other is named only for a key of the row that's within 70 cents of
  it, after allowing for a slip and for up to 60 cents of drift in the whole rank. If it's then within 15
  cents of a key, it's never a good take of a key that's more than 15 away. Its pitch, error and level in
  the plan are worked out from that take and that key.
- **Skipped pipes.** In a well-tuned session, every steady take that you didn't reject gets its own pipe's
  name, through any skips and retakes. The proof covers a session only if all of these hold:
  - You never go back to an earlier pipe.
  - Every one of those takes is within 12 cents of its pipe, in the tuning that you gave.
  - The pipes are at least 95 cents apart, as in equal temperament.
  - No two neighbors are an octave, a twelfth or two octaves apart, to within 70 cents.
- **Overblown takes.** Say that a take is within 70 cents of a pipe's octave, twelfth or two octaves, and
  its neighbor is named as a good take of that pipe. Then it can't displace the good take of a key that
  you had already passed, if by then you had a good take further along the walk. If the neighbor isn't
  "out of turn", the take also can't fill a gap as a different overtone of another pipe. In a run of
  overblown takes, this covers only the one beside the good take.
- **Naming by hand.** Unless the names are refused, each take that you name has that key and isn't out of
  turn, and every other take keeps its key, Hz, Cents and remarks. Which takes are chosen may change. With
  no names, the plan is unchanged. Choosing and No guesses hold for takes named by hand too. Skipped pipes
  and Overblown takes are about the names before `--name` is applied.
- **Hum.** Judging hum can only turn a steady take silent, and only one that's 25 dB below some other
  take. It leaves every other take as it was heard. It does silence any amount of hum in a folder whose
  first and last steady takes are pipes, if the steady pipes are less than 25 dB apart and the hum is 25 dB
  below them all.
- **Filing.** Takes that came under different names, as a folder's do, get different filed names, and
  none gets the record's. Filing succeeds only after handing over each take under its filed name, with
  the bytes just read for it, and then the session's record. Only `file` changes anything on the disk,
  and only by making folders and saving a new session's folder. It never asks for one to be replaced.
- **Doubt.** A row whose names are in doubt is never filed without `--anyway`. That's judged after `--name`
  and `--reject`, and either can lift a doubt although the row is still shifted.
- **The record.** It has each take's first name and filed name. It has a reading for just the keys that
  have a named take, and that's the chosen take's, rounded. Its text reads back as the same session, in
  which looking up a key finds that reading.
- **Surveying.** A survey changes nothing on the disk. Once the session is read, it has a line for every
  pipe, and is refused just if fewer than three count. Only a pipe that counts has figures, and one whose
  take is lost has no brightness. Moving every error or every level alike changes no pipe's figures, nor
  what it stands out by.
- **Mending.** A pipe is new just if it stands out now and didn't then. One that stood out then and
  doesn't now is either mended or not checked, and it's mended just if it now counts and has each figure
  that it stood out by, and its earlier figures keep their remarks among the pipes that count in both
  sessions. If every pipe in the later session reads just as it did in the earlier, none is mended, however
  many were left out.

Two things are checked on every run. It can write only inside the `--into` folder, and a take is filed only if its
checksum is still that of the bytes that were measured.

The rest is only tested.
- Tests check which files are takes, and the order in which they were recorded. That decides which take is "last".
- They decode made-up takes, measure their pitch and level, judge them silent or unsteady, and pass those
  results on to the plan. **No recording of a real organ has been tried.**
- They try hum at a folder's start or end, among unsteady pipes, and in a rank that fades by 25 dB or more,
  whose own pipes have to keep their names.
- They check the pitch that a tuning gives each key. The proofs take that as given, along with the logarithm
  that turns hertz into cents.
- They check a rank's drift, and the names in any session that Skipped pipes doesn't cover, even if just one
  take is too far out. That includes an overblown take getting its own pipe's name, and a run of them
  displacing no other key's take and filling no gap. Some sequences have two readings, so look over the
  takes that have remarks, and the missing pipes.
- They check that `--name` refuses each mistake, accepts a take that sounds like its key, and adds the remark
  "named by hand".
- They check that a shifted row is noticed, which is what puts its names in doubt.
- They check that the bytes handed over reach the disk, and that a session appears whole or not at all through
  kills, power cuts, disk errors and a second run at the same time.
- They check the text of a preview, a comparison and a survey, and the changes and means in a comparison.
- They check how a survey reads a session: which pipes count, where their takes are, whether one has changed,
  how bright it is, and how the filed numbers are rounded.
- They compare a survey's neighbors, medians, rounding and limits with a plain model, along with the figures
  of an earlier session that's judged again.

## For the next programmer

`stet test --fix` checks an edit. A change has to pass `stet prove --thorough` and
`stet test --thorough --scripts`, which also runs the example above. NOTES.md has the rules to keep.

A folder of takes passes through the modules of src/ in this order.

1. `inbox` lists and reads the files, and `audio` decodes each one.
2. `hearing` judges each take alone, with `envelope`, `spectrum`, `harmonics`, `steadiness`, `presses` and
   `flight`. Then `hum` judges the takes against each other.
3. `alignment` matches the pitches with the walk, in the stages that are listed at its top.
4. `plan` chooses a take for each key, and `hand_names` applies `--name`.
5. `preview` shows the plan with its `remarks`, and `archive` files it with its record, a `session`.
6. `comparison` and `survey` work from filed sessions. `progress` says what's mended, and `work_list` shows it.

The terms of the longer claims are in src/specs/, and their lemmas in src/proofs/. A rule's tests, including
those that run the whole command, are beside the file that has the rule, or else in `wavers.tests`,
`fades.tests` or `doubt.tests`. They share the helpers in `synth.tests`, `commands.tests` and `sample_*.tests`.
