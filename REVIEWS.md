# Reviews

## 2027-01-08, at aa4f303

All of this was run through the built program, with made-up sounds.

Tried, with no fault found beyond what's below or already in README.md and NOTES.md:
- About 5,000 random sessions, with skips, retakes, slips, late retakes, drift, a wrong tuning, and hum.
- Seven timbres at 32', 16' and 8', two at 2' or 1', and echo, hiss, rumble and tremulants.
- Odd file names, links, an archive inside the takes' folder, 1,500 damaged WAVs and a 30-minute take.
- A kill while filing, three filings at once, odd option values, and the mistakes of `--name`.

### Bugs

This makes the folders for the first three.

```python
import math, os, struct

def take(path, hz, levels):  # 2 s at 48000. The pitch and the harmonics' levels depend on the time.
    os.makedirs(os.path.dirname(path), exist_ok=True)
    phase = 0
    with open(path, "wb") as out:
        for i in range(96000):
            phase += math.tau * hz(i / 48000) / 48000
            x = sum(a * math.sin(n * phase + n * n) for n, a in enumerate(levels(i / 48000), 1))
            out.write(struct.pack("<h", round(x)))

C4, tone, octave = 261.626, (6000, 3600, 1800), (0, 8000, 0, 2400)
for folder in "flies", "warbles":
    for number, semitones in (1, 0), (3, 1), (4, 2):
        take(f"{folder}/{number}.raw", lambda t: C4 * 2 ** (semitones / 12), lambda t: tone)
take("flies/2.raw", lambda t: C4, lambda t: tone if t < 0.8 else octave)
take("warbles/2.raw", lambda t: C4 * 2 ** (30 / 1200 * math.sin(math.tau * 12 * t)), lambda t: tone)
reed = [60 + 400 * math.exp(-((n * 32.703 - 1500) / 700) ** 2) for n in range(1, 120)]
take("reed/1.raw", lambda t: 32.703, lambda t: reed)
```

**1. A pipe that flies to its octave in mid-take is a good take, and displaces a real one.**
- Input: `pipes preview flies --walk C4..D4 --rate 48000`. 1.raw is a good C4. 2.raw sounds C4 for 0.8 s,
  and then only its octave for 1.2 s.
- Right: 2.raw is unsteady, since its pitch moves an octave, or at least is "heard an octave high". Either
  way 1.raw stays chosen (rules 3 and 11). The same take is unsteady if it flies at 1.0 s. Rule 3 excepts
  a steady stretch, but here both halves are measured as one tone.
- Got: 2.raw is `C4 261.63 0.0`, with no remark, and is filed as 060-C4.raw. 1.raw goes among the retakes.
- A stopped pipe that flies to its twelfth at 0.8 s does the same. With levels of (5000, 6000, 2000), so
  does a flight at any time from 0.8 to 1.4 s. Take five such pipes, C4..E4, where D4 overblew throughout
  one session and flies at 1.4 s in the next. `survey --since` says "Mended: D4" and "To look at: none".

**2. A quick waver passes for steady far above the bass, and displaces a good take.**
- Input: `pipes preview warbles --walk C4..D4 --rate 48000`. 2.raw is a C4 that swings 30 cents each way,
  12 times a second, from start to end.
- Right: "unsteady: the pitch wavers", and 1.raw stays chosen. NOTES.md allows a pitch to move 15 cents,
  and README.md excepts a quick waver only "from about C2 down".
- Got: 2.raw is `C4 261.73 +0.7`, with no remark, and is chosen over 1.raw.
- Swings of 15 cents each way were named up to A#4 at 8 a second, and up to D5 at 10. Tremulants of 5 to 7
  a second were refused above C2. With 50 cents at 15 a second, C4 is a steady 15.39 Hz that "fits no key here".

**3. A steady, bright bass reed has "more than one pitch", and can't be named at all.**
- Input: `pipes preview reed --walk C2 --feet 16 --rate 48000`. It's an exactly periodic 32.70 Hz, with no
  noise, whose harmonics are strongest near 1500 Hz.
- Right: C2, at 0.0 cents. NOTES.md says that pitches from 14 Hz up are measured, and the take has none of
  the flaws that it lists.
- Got: "unsteady: more than one pitch", and C2 is missing. `--name 1.raw=C2` is refused.
- In a 16' rank of that timbre, C2..F2 were lost, and F#2 and G2 were named. A duller reed lost C2..D2 at 32'.

**4. Two spellings of one length are called different tunings.** This one is small.
- Input: file one folder with `--feet 2-2/3` and again with `--feet "2 2/3"`, and `compare` the sessions.
- Right: no line about tunings, since they're the same.
- Got: "The tunings differ, and each error is from its own: 2-2/3' equal at 440 Hz, then 2 2/3' equal at 440 Hz."

### For the owner to decide

Each of these follows a rule as it's written, but could hurt.

1. **Recording only the work list can call untouched pipes mended.** In C4..G4, three pipes were 10 cents
   flat. A second session held just those three, still 10 flat. They became the rank's pitch, so
   `survey --since` said "Mended: C#4, D#4, F#4". The only sign was "Rank's pitch: 0.0 cents, then -10.0".
2. **A pipe that's far out of tune takes its neighbor's key, and `--name` won't put it right.** In C4..E4, a
   D4 that was 80 cents flat was chosen as C#4 at +20.0, with no remark, over the good C#4. Naming it D4 was
   refused. So was a D4 that was 60 flat and alone in its folder, with `--walk C4..C5`. An untuned reed may be
   that far out. This is NOTES.md's first open question.
3. **`--name` can lift a doubt while the row is still shifted.** With C4..C#5 played a semitone low and the
   top pipe skipped, the names were in doubt. Naming the third take C#5 ("heard an octave low") let every
   shifted name be filed without `--anyway`. It takes a wrong name to do so. This is the second open question.
   Rejecting the stray take, which is an easier thing to do, lifts the doubt too.
4. **`compare` doesn't say that a take overblew.** A pipe whose only take was "heard an octave high" shows
   there as an ordinary reading. Only `survey` repeats the remark.
5. **An overblow to the fifth harmonic displaces another key's take.** Walking G5..C#3, D3 gave that overtone
   and was taken again. The first take was chosen as F#5, "out of turn". Rule 8 has no such exception, though
   the rule for overtones lists only the octave, the twelfth and two octaves.
6. **Hum can still be chosen.** A dead B2 with 100 Hz hum 20 dB below the pipes displaced the good G2, "out of
   turn". And hum over 30 dB below four wavering pipes around it was named G2, with no remark, since the
   folder's two steady pipes were soft. Rule 9 doesn't list that exception, though a later line implies it.
7. **redo2.wav is taken to come before take2.wav,** so the earlier take is chosen, with no remark. Only a name
   that's longer, such as retake2.wav, is sure to come after.

## 2027-01-08, a second look, at 48dc19f

This too was run through the built program, with made-up sounds. The code hasn't changed since the
review above, whose findings aren't repeated.

Tried, with no fault found beyond what's below or already in README.md and NOTES.md:
- A survey's figures for five timbres at 16' and 4', with slight glides and wavers, slow speech, hum, rumble
  and a key pressed twice. Whole ranks in simulated rooms, and with noise before and after each note.
- 4,000 random sessions in three temperaments, on two-sided, major-third and short-octave walks, with skips,
  overblows and `--reject`. 2,000 more had hum among pipes that fade or grow.
- Five kinds of WAV, a wrong `--rate`, `--encoding` or `--channels`, and the temperaments' tables (by eye).
- A file, an empty folder or a dead link in a session's place, one archive inside another, names that differ
  only in case or accents, and 6,000 short takes, which were filed in about a second.

### Bugs

This makes the folders for all four.

```python
import math, os, struct

def take(path, sound, seconds=2):  # At 48000.
    os.makedirs(os.path.dirname(path), exist_ok=True)
    with open(path, "wb") as out:
        for i in range(round(48000 * seconds)):
            out.write(struct.pack("<h", round(sound(i / 48000))))

def pipe(midi, levels=(6000, 3600, 1800)):
    hz = 440 * 2 ** ((midi - 69) / 12)
    return lambda t: sum(a * math.sin(math.tau * n * hz * t) for n, a in enumerate(levels, 1))

def twice(sound):
    return lambda t: sound(t) if t < 1 else 0 if t < 1.152 else sound(t - 1.152)

for n in range(5):
    for folder in "twice", "dull", "dull-twice":
        take(f"{folder}/{n + 1}.raw", pipe(36 + n))
    take(f"flutter/{n + 1}.raw", pipe(48 + n))
dull, d3 = pipe(38, (6800, 2300, 1150)), pipe(50)
take("twice/3.raw", twice(pipe(38)), 2.152)
take("dull/3.raw", dull)
take("dull-twice/3.raw", twice(dull), 2.152)
take("notch/1.raw", pipe(60, (2000, 2500, 2500, 3000, 100, 2000, 1500, 1000)))
take("flutter/3.raw", lambda t: d3(t) * (1 + 0.2 * math.sin(math.tau * 24.5 * t)))
for number, midi in enumerate([*range(48, 67), 55, *range(68, 73)], 1):
    take(f"doubt/{number}.raw", pipe(midi))
```

**1. A key that's pressed twice in quick succession gets a wrong brightness, or no name.**
- Input: file `twice`, `dull` and `dull-twice` with `--walk C2..E2 --rate 48000`, and survey them. In `twice`
  all five pipes have one timbre, and D2 is held for a second, let go for 0.152 s, and held again.
- Right: D2's brightness is 0, as when it's pressed once. README.md allows two presses, and holds of a second.
- Got: no remark in the preview, and `D2 -0.5 -0.2 +5 bright` in the survey. And a survey of `dull-twice`
  since `dull` says "Mended: D2", although it's the same dull pipe in both.
- It depends on the exact gap. Of 50 gaps from 0.1 to 0.2 s, three gave "bright", and 33 left D2 missing.
  In C2..C7 with gaps of 0.15 s, 29 of 61 pipes were "unsteady". With a 2 s echo, gaps of 0.3 s still lost six.
  Holds of two seconds seldom went wrong.

**2. A steady pipe with one weak harmonic has "more than one pitch", and can't be named at all.**
- Input: `pipes preview notch --walk C4 --rate 48000`. It's an exactly periodic C4 with a strong fundamental.
  Its fourth harmonic is the loudest, and its fifth is 30 dB below that.
- Right: C4, at 0.0 cents, since it has none of the flaws that NOTES.md lists.
- Got: "unsteady: more than one pitch", and C4 is missing. `--name 1.raw=C4` is refused.
- Unlike bug 3 above, this loses every key of C2..C7. With the fifth at 150 in place of 100, all are named.
  A room's echoes can do it: a trumpet with no weak harmonic lost a pipe so in 3 of 13 simulated rooms.

**3. A slight, quick flutter in loudness is taken for the pipe's pitch.**
- Input: `pipes preview flutter --walk C3..E3 --rate 48000`. 3.raw is a D3 of constant pitch, whose level
  moves under 2 dB each way, 24.5 times a second. It holds no sound below 122 Hz.
- Right: D3, at 146.83 Hz, since NOTES.md lets a level move 15 dB.
- Got: a steady 24.47 Hz that "fits no key here", and D3 is missing. `--name 3.raw=D3` is refused.
- At 24 a second, 27 of 61 keys went wrong, and none did with a depth of 0.15 in place of 0.2. In C2..F4 at
  16', a D4 that fluttered 49 times a second was named G2, "out of turn", and displaced the good G2.

**4. One late retake puts a row that's rightly named in doubt.**
- Input: `pipes preview doubt --walk C3..C5 --rate 48000`. Every pipe is exactly in tune. G4 is skipped, and
  G3 is taken again at that point, as when the wrong octave's key is pressed.
- Right: the names that it gives, with G4 missing, and no doubt. All 25 takes are at their keys' own pitches.
- Got: "These names are in doubt: the takes better fit a row that's 12 semitones lower", and `file` refuses
  without `--anyway`. NOTES.md's rule allows that only if 24 of the 25 pipes overblew. Going back for C3
  instead gives "19 semitones lower", and going back for F#3 gives no doubt.

### For the owner to decide

1. **`survey --since` doesn't say that an earlier take is lost.** D4 was "bright" in the earlier session. Once
   that take was deleted, a D4 that was still bright became "New". One that wasn't recorded again dropped out
   of "Not checked", so it left the work list without a word.
2. **Rumble before and after a soft pipe makes it "waver".** With random rumble of about 30 Hz and down, 6 dB
   below the pipe, and 2 s of it on each side of the note, all of C2..C7 was "unsteady: the pitch wavers".
   With no lead-in or tail, only C2 was. That follows from the 9 dB rule, but README.md doesn't say to trim takes.
3. **Faint hum can make a steady pipe near its pitch "waver".** Hum of 50 to 120 Hz, 20 dB down, lost up to four
   pipes of a 16' rank. At 26 dB down, 100 Hz still lost a string's F#2. README.md doesn't warn of it, and
   `--name` refuses an unsteady take.
4. **One numbered .m4a among WAVs stops the run,** with "isn't a WAV file, so give its --rate". NOTES.md keeps
   a take that can't be decoded as unnamed, but lists only FLAC, AIFF and a damaged WAV.
