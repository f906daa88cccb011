# Notes

## Rules that must always hold
1. No key has two chosen takes in one session, and a key with any named take has one.
2. No take is lost: each is filed once, byte for byte, and my recordings are left as they were.
3. A silent or unsteady recording is never given a note, and so never displaces a good take. One that flies
   or wavers, as README.md describes, is unsteady. Except that only its loudest held sounds are judged, and
   one steady sound will do. So these may be named: a louder beep, a throb with only two measured swells or
   only brief dips, quick presses, an echo that swells, and a steady stretch beside any flaw but a longer
   waver or a flight to an overtone. So may the hum that rule 9 excepts.
4. A pipe that I skipped is shown as missing, and the pipes after it keep their own names. Except:
   - A take at a skipped pipe's own pitch may be read as that pipe, and so may one at its overtone that
     no good neighbor in turn accounts for. A good take beside the gap may then lose its name.
   - If the walk was cut short, a late retake may be read as a slip of a pipe that wasn't reached.
   - A pipe that's recorded straight after the one an overtone below it may be read as a slip.
   - A row that has shifted as a whole, with no stray take, can't be noticed.
5. A take is never named for a key that it doesn't sound like, overtones aside.
6. Looking at a preview changes nothing.
7. A session is filed whole or not at all, and never over one that I filed earlier.
8. An overblown take, next to a good take of the same pipe, never displaces another key's chosen take.
   Except, until it's rejected:
   - Straight after the pipe that it sounds like, it's that pipe's retake. In A4, A4, D3, the second
     take is A4's, and is chosen.
   - It may be read as a skipped pipe, or among pipes recorded an overtone apart, as under rule 4.
   - If I name it by hand for the key that it sounds like, it's a good take of that key.
   - An overblow to the fifth harmonic isn't known for one, so it may be a good take of the key that it
     sounds like.
9. Hum that's 25 dB below the pipes around it gets no note, however often I recorded it. Except:
   - Faint takes at a folder's start or end keep their names if they make a scale, with three steps of
     a semitone or a whole tone. Between louder pipes they're silent, whatever their pitches.
   - In a folder with nothing but hum, it may be named.
   - Among unsteady pipes, it may be named if the folder's steady pipes are soft.
10. A row whose names are in doubt is never filed without `--anyway`.
11. A survey changes nothing on the disk.
12. Moving every filed error or every filed level in a session by the same amount, as warmth or gain
    does, changes no pipe's figures or remarks in a survey.
13. A pipe is never called mended unless what was wrong was measured again. If every pipe in the later
    session reads just as it did in the earlier, none is mended, however many were left out.
14. Naming a take by hand never changes another take's key, Hz, Cents or remarks.

## Other rules

### Files
- A take is a file with a number in its name, outside its extension. Other files and folders are left out
  with a message, and hidden ones without. A link that leads out of the folder, or a take that can't be
  opened, stops the run.
- An extension is a letter and up to seven more letters or digits, after the last dot, and a chosen take keeps
  it. With jpg, jpeg, png, heic, pdf, txt, xml, reapeaks, pkf, pk, sfk or asd, in any letter case, a numbered
  file is left out as one that "isn't a recording".
- A take that can't be decoded (FLAC, AIFF, a damaged WAV) is kept as unnamed. A .wav with no header
  is a damaged one, unless `--rate` says how to read it.
- Of several channels, the loudest is measured.

### Hearing a take
- Only what's within 9 dB of the loudest sound that lasts 0.3 s is measured, so that hum and echo
  aren't. So louder talk makes a good take unsteady.
- Pitches from 14 Hz up are measured, without a tone's start and end. Its level is that of its own harmonics,
  without any hiss, thump or hum over it.
- Where the harmonics beside the loudest are weak, the loudest has to be within a cent of a multiple of the
  fundamental. Hum that's as exact, and as loud as a plain fundamental, may be heard in the pipe's place.
- A take is silent if it holds nothing above -70 dB of full scale.
- A take is unsteady if it lasts under 0.3 s, its pitch moves over 15 cents, its level moves over 15 dB, or
  it's mostly noise or has two pitches. So is an echo, which falls by 15 dB without ever being held.
- A waver of 5 to 12 a second is averaged out of that 15 cents, in part. So from 125 Hz up it's also judged by
  itself, and "the pitch wavers" if the two strongest harmonics both swing over 15 cents each way.
- If a separate sound wavers within a semitone of the longest steady one, and lasts longer, "the pitch
  wavers". One whose pitch ranges over more than two semitones is taken for talk, and passed over.
- A note that swells or is pressed three or more times, sinking over 15 dB from each crest to the next, "fades
  or beats". A swell is a measured sound within a semitone of the note, so talk isn't one, and a dip of up to
  0.15 s doesn't part two.
- The gap between two presses is a silence if it's 25 dB below them, or 15 dB if only hiss or hum is left.
  The longer press is then measured.

### Hum
- Rule 9's 25 dB is measured from the median of a tone's own level and those of the three nearest steady pipes
  on each side, rejected or not, passing over other hum and its own repeats.
- Unsteady pipes count only where no steady one is left to go by: if every steady tone in a folder is
  25 dB below a pipe that wavers by under a semitone, and they make no scale, they're all silent.

### Naming
- A row has one pipe for each key, so record each rank of a mixture alone, and each break as a row.
- Mutations are pure to their key's pitch, and a temperament's offsets are counted from A.
- Tuning errors are from the given tuning, and include any drift of the whole rank. A pipe that's
  over 35 cents from its rank is marked, since its name is less sure.
- An octave or twelfth is corrected only in a run of takes, at most two skipped pipes apart, of which one was
  heard at its own pitch. A take is "heard an octave low" only if its even harmonics are strong, even by hand.
- A take that's one overtone of a pipe with no good take, and a different overtone of a neighbor that's a good
  take in turn, is that neighbor's, even if it would otherwise fit no key. Between the same overtone of two
  pipes, the tuning decides.
- A take of an earlier pipe in the walk is named "out of turn", and counts as a retake. So is one of the
  furthest pipe reached, once I've gone back from it by two or more. But within 70 cents of a neighbor's
  overtone it's that neighbor's, even if the neighbor is a late retake too.
- In both those rules, the later neighbor has the take if both fit, and several takes in a row go together.
- A name in turn is preferred to going back, so a late take that's 30 cents or more from its rank may
  be named for the pipe beside its own. Where semitones are narrow, as in meantone, that can happen
  from 16 cents.
- The names are in doubt if a higher or a lower row would find three more pipes, or more pipes and both ends
  of the walk. Failing that, README.md's stray take is one that "fits no key here" and is 50 to 249 cents
  past the row's end, after drift. The message gives the furthest stray, and the lower in a tie.
- `--name` is applied once every take has been read as usual. So a take's first reading still counts toward
  the drift, its neighbors' names and whether another row would find more pipes. But a stray take and a
  missing end are judged after it, so it can lift or raise that doubt.
- Naming a take twice is a mistake even if both give the same key.

### Sessions and surveys
- A session holds one folder of takes. To add takes or file it again, remove its folder by hand.
- session.json, in a session's folder, has its readings, its raw format and each take's first name. `compare`
  reads only that. A survey also reads the chosen takes of the pipes that count, and one that can't be opened,
  or that the record doesn't list, is "lost or changed".
- Of a take's filed remarks, a survey repeats only how it was heard off its pitch, and of such a pipe it never
  says "take lost or changed".
- A survey reads filed errors and levels to six decimals, and works exactly from there. One that's beyond
  a billion, which no filing writes, makes the record damaged.
- Brightness leaves out a harmonic that's lost in the hiss, or is above half the sample rate. A tone with
  no fundamental to be found has +30.
