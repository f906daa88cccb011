# Notes

## Open questions
- **Can a retake that's in turn be the next pipe's overtone?** In A4, A4, D3, the second take may be
  a retake of A4 or D3 overblowing, and the sound can't tell. It isn't out of turn, so it's taken to
  be A4's retake, and is chosen. If D3 did overblow, that breaks rule 8 until the take is rejected.
- **Did a pipe overblow, or was a skipped one recorded after all?** An overblown take may sound like a
  pipe that was skipped nearby, or like its overtone. If it's read as that pipe, a good take beside the
  gap may be read as a wrong key or a slip. That breaks rules 4 and 8 until the overblown take is
  rejected, but the other reading would break rule 4 for a voicer who did record that pipe. The same
  goes for a pipe that's recorded straight after the one an octave, a twelfth or two octaves below it.
- **Should a round of late retakes be read as overtones?** Two that follow each other about an octave,
  a twelfth or two octaves apart are read as one pipe, so the higher one isn't chosen for its own key.
  If the walk was cut short, a late retake may also be read as a slip of a pipe that wasn't reached,
  which breaks rule 4. Each has a remark. The other reading would break rule 8.
- **Which sound in a take is the pipe?** Only what's within 9 dB of the loudest sound that lasts 0.3 s
  is measured, so that hum and echo aren't. So louder talk makes a good take unsteady, and a louder
  beep is named in the pipe's place. And any steady stretch will do, as when a key is pressed again.
  So a slow throb, a steady scrap after a long waver, or an echo that swells may be named, against
  rule 3. Being stricter would refuse some good takes, and needs real recordings to judge by.
- **Should a rejected take count as a pipe when hum is judged?** It does, since it usually is one. So
  a loud test tone at each end of a folder silences a soft rank until those files are taken out.
- **Is a run of faint takes hum, or a quiet stretch of the rank?** Between pipes that are 25 dB louder
  it's silent, whatever its pitches. At a folder's start or end it's silent too, unless the faint takes
  there make a scale, with three steps of a semitone or a whole tone. That's so that one loud take, or
  a change of gain, doesn't silence the rest of the rank.
- **What are "raw samples"?** Taken to be headerless PCM, whose rate the voicer has to give, since a
  guessed rate would shift every name. WAV files are read too.
- **Does filing move the takes, or copy them?** It copies, so the originals are never at risk.
- **Which retake is chosen?** The last steady one, as a voicer records again until satisfied. But a
  take whose octave had to be corrected doesn't displace one that was heard at its key's own pitch.
- **Mixtures,** with several pipes to a key, aren't mentioned. A row has one pipe for each key, so
  record each rank of a mixture alone, and each of its breaks as a row.

## Rules that must always hold
1. No key has two chosen takes in one session, and a key with any named take has one.
2. No take is lost: each is filed once, byte for byte, and my recordings are left as they were.
3. A silent or unsteady recording is never given a note.
4. A pipe that I skipped is shown as missing, and the pipes after it keep their own names.
5. A take is never named for a key that it doesn't sound like, overtones aside.
6. Looking at a preview changes nothing.
7. A session is filed whole or not at all, and never over one that I filed earlier.
8. An overblown take, next to a good take of the same pipe, never displaces another key's chosen take.
9. Hum that's 25 dB below the pipes around it gets no note, however often I recorded it.
10. A row whose names are in doubt is never filed without `--anyway`.

## Other rules
- A take is a file with a number in its name, and takes are ordered by those numbers. Where those
  are the same, retake3 and take3-again come after take3. Other files and folders are left out with
  a message, and hidden ones without. A link that leads out of the folder, or a take that can't be
  opened, stops the run.
- A file with the extension jpg, jpeg, png, heic, pdf, txt, xml, reapeaks, pkf, pk, sfk or asd, in any
  letter case, is never a take. A numbered one is left out as one that "isn't a recording".
- An extension is a letter and up to seven more letters or digits, after the last dot. Its digits
  aren't a take's number, and a chosen take keeps it.
- A take that can't be decoded (FLAC, AIFF, a damaged WAV) is kept as unnamed. A .wav with no header
  is a damaged one, unless `--rate` says how to read it.
- Of several channels, the loudest is measured.
- Pitches from 14 Hz up are measured. The start and the end of a tone are left out.
- A tone's level is that of its own harmonics, without any hiss, thump or hum over it.
- A take is silent if it holds nothing above -70 dB of full scale, or if its tone is 25 dB below
  the pipes around it, as a blower's hum is. That's measured from the median of its own level and
  those of the three nearest pipes on each side, passing over other hum and its own repeats.
- Unsteady pipes count only where no steady one is left to go by: if every steady tone in a folder is
  25 dB below a pipe that wavers by under a semitone, and they make no scale, they're all silent.
- A take is unsteady if it lasts under 0.3 s, its pitch moves over 15 cents, its level moves over
  15 dB, or it's mostly noise or has two pitches. So turn the tremulant off. An echo, which falls by
  15 dB without ever being held, is unsteady too.
- A note that swells three or more times, sinking over 15 dB from each crest to the next, "fades or
  beats". So does a key that's pressed three times. A swell is a measured sound within a semitone of the
  note, so talk isn't one, and a dip of up to 0.15 s doesn't part two.
- If a separate sound wavers within a semitone of the longest steady one, and lasts longer, "the pitch
  wavers". One whose pitch ranges over more than two semitones is taken for talk, and passed over.
- An octave or twelfth is corrected only in a run of takes, at most two skipped pipes apart, of which
  one was heard at its own pitch. A take is moved up an octave only if its even harmonics are strong.
- A take of an earlier pipe in the walk is named "out of turn", and counts as a retake. But if it's
  within 70 cents of the octave, twelfth or two octaves of the pipe recorded just before or after it,
  it's that pipe's overtone, and the later one's if both fit. That holds for several in a row. Takes
  without a pitch in between don't count, and nor do rejected ones.
- A take that's one overtone of a pipe with no good take, and a different overtone of a neighbor that's
  a good take in turn, is that neighbor's, and the later one's if both fit. That holds for several in a
  row, and for a take that would otherwise fit no key. Between the same overtone of two pipes, the
  tuning decides.
- The furthest pipe reached counts as an earlier one too, once I've gone back from it by two or more.
- A late retake that's an octave below the pipe just recorded, or an overtone of one just skipped, may
  be read as that pipe's slip. A take of a pipe far ahead, after which the walk resumes, gets no name,
  or is read as a slip if it's an overtone of a pipe where the walk resumes.
- A name in turn is preferred to going back, so a late take that's 30 cents or more from its rank may
  be named for the pipe beside its own. Where semitones are narrow, as in meantone, that can happen
  from 16 cents.
- The names are in doubt if a higher or a lower row would find three more pipes, or more pipes and
  both ends of the walk. Failing that, they're in doubt if a take that "fits no key here" is one or two
  semitones beyond the row's lowest or highest key (50 to 249 cents, after drift), and the key at the
  other extreme is missing. The message then gives the furthest such take, and the lower in a tie.
- Tuning errors are from the given tuning, and include any drift of the whole rank. A pipe that's
  over 35 cents from its rank is marked, since its name is less sure.
- Mutations are pure to their key's pitch, and a temperament's offsets are counted from A.
- A session holds one folder of takes. To add takes or file it again, remove its folder by hand.
- session.json, in a session's folder, has its readings, its raw format and each take's first name.
  `compare` reads only that.
