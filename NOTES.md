# Notes

## Open questions
- **What are "raw samples"?** Taken to be headerless PCM, whose rate the voicer has to give, since a
  guessed rate would shift every name. WAV files are read too.
- **Does filing move the takes, or copy them?** It copies, so the originals are never at risk.
- **Which retake is chosen?** The last steady one, as a voicer records again until satisfied. But a
  take whose octave had to be corrected doesn't displace one that was heard at its key's own pitch.
- **Mixtures,** with several pipes to a key, aren't mentioned. A row has one pipe for each key, so
  record each rank of a mixture alone, and each of its breaks as a row.

## Rules that must always hold
1. No key has two chosen takes in one session, and a key with any named take has one.
2. No take is lost: each is filed once, byte for byte, and my recordings are left as they were.
3. A silent or unsteady recording is never given a note.
4. A pipe that I skipped is shown as missing, and the pipes after it keep their own names.
5. A take is never named for a key that it doesn't sound like, overtones aside.
6. Looking at a preview changes nothing.
7. A session is filed whole or not at all, and never over one that I filed earlier.

## Other rules
- A take is a file with a number in its name, and takes are ordered by those numbers. Other files
  and folders are left out with a message, and hidden ones without. A link that leads out of the
  folder, or a take that can't be opened, stops the run.
- A take that can't be decoded (FLAC, AIFF, a damaged WAV) is kept as unnamed.
- Of several channels, the loudest is measured.
- Pitches from 14 Hz up are measured. The start and the end of a tone are left out.
- A take is silent if it holds nothing above -70 dB of full scale, or if its tone is 25 dB below
  those of the takes around it, as a blower's hum is.
- A take is unsteady if it lasts under 0.3 s, its pitch moves over 15 cents, its level moves over
  15 dB, or it's mostly noise or has two pitches. So turn the tremulant off.
- An octave or twelfth is corrected only in a run of takes, at most two skipped pipes apart, of which
  one was heard at its own pitch. A take is moved up an octave only if its even harmonics are strong.
- A take of an earlier pipe in the walk is named "out of turn", and counts as a retake. But one that's
  exactly an octave from the pipe just recorded, or from one just skipped, may be read as that pipe's
  slip. A take of a pipe far ahead, after which the walk resumes, gets no name.
- Tuning errors are from the given tuning, and include any drift of the whole rank. A pipe that's
  over 35 cents from its rank is marked, since its name is less sure.
- Mutations are pure to their key's pitch, and a temperament's offsets are counted from A.
- A session holds one folder of takes. To add takes or file it again, remove its folder by hand.
- session.json, in a session's folder, has its readings, its raw format and each take's first name.
  `compare` reads only that.
