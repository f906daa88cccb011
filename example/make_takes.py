#!/usr/bin/env python3
"""Makes up the two folders of takes that README.md's example uses, inside the folder given."""
import math, struct, sys
from pathlib import Path

RATE = 48000
KEYS = "C3 C#3 D3 D#3 E3 F3 F#3 G3".split()
C3_HZ = 130.8128


def pipe(key, cents, harmonics=(6000, 3600, 1800)):
    """A second of raw samples of a pipe that's this many cents sharp."""
    hz = C3_HZ * 2 ** (KEYS.index(key) / 12 + cents / 1200)
    samples = [
        round(sum(peak * math.sin(math.tau * n * hz * i / RATE) for n, peak in enumerate(harmonics, 1)))
        for i in range(RATE)
    ]
    return struct.pack(f"<{RATE}h", *samples)


def write(folder, takes):
    folder.mkdir(parents=True, exist_ok=True)
    for number, samples in enumerate(takes, 1):
        (folder / f"{number}.raw").write_bytes(samples)


if len(sys.argv) != 2:
    sys.exit("usage: make_takes.py FOLDER")

# Before voicing, going up. E3 is skipped.
write(Path(sys.argv[1], "monday"), [
    pipe("C3", -20),
    pipe("C3", 2),  # A retake.
    pipe("C#3", 5, harmonics=(0, 7000)),  # It overblows to its octave.
    pipe("D3", 0, harmonics=()),  # It doesn't speak.
    pipe("D#3", -6),
    pipe("F3", 1),
    pipe("F#3", 2),
    pipe("G3", 9),
])

# After voicing, going down, on a warmer day. G3 is skipped.
write(Path(sys.argv[1], "friday"), [
    pipe("F#3", 6),
    pipe("F3", 6),
    pipe("E3", 7),
    pipe("D#3", 6),
    pipe("D3", 1),
    pipe("C#3", 6),
    pipe("C3", 6, harmonics=(4650, 4950, 2500)),  # It has become too bright.
])
