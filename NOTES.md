# Notes

## Open questions
- **What are "raw samples"?** Taken to be headerless PCM, whose rate the voicer has to give, since a
  guessed rate would shift every name. WAV files are read too.
- **Does filing move the takes, or copy them?** It copies, so the originals are never at risk.
- **Which retake is chosen?** The last steady one, as a voicer records again until satisfied. But a
  take whose octave had to be corrected doesn't displace one that was heard at its key's own pitch.
- **Mixtures,** with several pipes to a key, aren't mentioned. A row has one pipe for each key, so
  record each rank of a mixture alone, and each of its breaks as a row.

## Rules that must always hold
1. No key has two chosen takes in one session, and a key with any named take has one.
2. No take is lost: each is filed once, byte for byte, and my recordings are left as they were.
3. A silent or unsteady recording is never given a note.
4. A pipe that I skipped is shown as missing, and the pipes after it keep their own names.
5. A take is never named for a key that it doesn't sound like.
6. Looking at a preview changes nothing.
7. A session is filed whole or not at all, and never over one that I filed earlier.
