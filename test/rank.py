#!/usr/bin/env python3
"""Takes a whole rank through the built program, $PROGRAM, at a recorder's real sample rates."""
import array, math, os, random, statistics, subprocess, wave
from pathlib import Path

NOTES = "C C# D D# E F F# G G# A A# B".split()
WALK = list(range(36, 97, 2)) + list(range(95, 36, -2))  # Up the C side, and down the other.
rng = random.Random(1)
hiss = [rng.gauss(0, 20) for _ in range(9973)]


def name(key):
    return f"{NOTES[key % 12]}{key // 12 - 1}"


def pipe(key, cents, rate, harmonics=(1, 0.6, 0.3), glide=0):
    """A 4-foot pipe, for 0.8 s between two silences."""
    hz = 880 * 2 ** ((key - 69 + cents / 100) / 12)
    cycle = [
        sum(4000 * level * math.sin(math.tau * n * i / 1024) for n, level in enumerate(harmonics, 1))
        for i in range(1024)
    ]
    step, quiet = 1024 * hz / rate, [0] * (rate // 5)
    tone = [cycle[int(step * i * (1 + glide * i / rate)) % 1024] for i in range(rate * 4 // 5)]
    return array.array("h", [int(x + hiss[i % 9973]) for i, x in enumerate(quiet + tone + quiet)])


def run(*arguments):
    done = subprocess.run([os.environ["PROGRAM"], *arguments], capture_output=True, text=True)
    assert done.returncode == 0, done
    return done.stdout.splitlines()


def contents(folder):
    return sorted(p.read_bytes() for p in Path(folder).rglob("*") if p.is_file() and p.suffix != ".json")


# Before: raw samples, with every mishap. Each take is its true key, or None, and its samples.
errors = {key: rng.uniform(-20, 20) for key in WALK}
takes, chosen = [], {}
for key in WALK:
    if key in (44, 46, 73):
        continue
    if key == 50:
        takes.append((None, pipe(key, 0, 48000, harmonics=())))
    if key == 52:
        takes.append((None, pipe(key, 0, 48000, glide=0.03)))
    if key in (42, 75):
        takes.append((key, pipe(key, errors[key] + 9, 48000)))
    harmonics = {36: (0, 1), 60: (0.2, 1), 67: (0, 0, 1), 96: (0, 1)}.get(key, (1, 0.6, 0.3))
    takes.append((key, pipe(key, errors[key], 48000, harmonics)))
takes.append((46, pipe(46, errors[46], 48000)))

os.mkdir("before")
for number, (key, samples) in enumerate(takes, 1):
    Path(f"before/take{number}.raw").write_bytes(samples.tobytes())
    chosen[key] = samples.tobytes()
del chosen[None]
originals = contents("before")

row = ["--walk", "C2..C7/2,B6..C#2/2", "--feet", "4"]
shown = run("preview", "before", *row, "--rate", "48000")
assert [line.split()[1] for line in shown[1 : len(takes) + 1]] == [name(k) if k else "-" for k, _ in takes], shown
assert shown[-1] == "Missing pipes: G#2, C#5", shown
assert os.listdir() == ["before"]

# Naming every take by hand, for the key that it has, changes only its remarks.
names = [f"--name=take{number}.raw={name(key)}" for number, (key, _) in enumerate(takes, 1) if key]
by_hand = run("preview", "before", *row, "--rate", "48000", *names)
for (key, _), was, now in zip(takes, shown[1:], by_hand[1:]):
    if key:
        assert now.endswith("named by hand"), now
        was, now = was.removesuffix("out of turn"), now.removesuffix("named by hand")
    assert now.rstrip("; ") == was.rstrip(), now
assert by_hand[len(takes) + 1 :] == shown[len(takes) + 1 :], by_hand

archive = ["--into", "organ", "--rank", "Octave 4'"]
run("file", "before", *row, "--rate", "48000", *archive, "--session", "before")
for key, recorded in chosen.items():
    assert Path(f"organ/Octave 4'/before/{key:03}-{name(key)}.raw").read_bytes() == recorded, key
assert contents("organ") == contents("before") == originals

# After: WAV files at another rate, with every pipe in tune.
os.mkdir("after")
for number, key in enumerate(WALK, 1):
    with wave.open(f"after/ZOOM{number:04}.WAV", "wb") as file:
        file.setparams((1, 2, 44100, 0, "NONE", ""))
        file.writeframes(pipe(key, 0, 44100).tobytes())
run("file", "after", *row, *archive, "--session", "after")

compared = run("compare", "organ", "Octave 4'", "before", "after")
for key in range(36, 97):
    cells = compared[key - 35].split()
    assert cells[0] == name(key) and abs(float(cells[2])) <= 0.2, cells
    if key in chosen:
        assert abs(float(cells[1]) - errors[key]) <= 0.2, cells
        assert abs(float(cells[3]) + errors[key]) <= 0.2, cells
    else:
        assert cells[1] == "missing", cells

# A survey of both, which reads the raw takes and the WAVs again. It leaves the disk as it was.
def disk():
    return {p: (p.stat().st_mtime_ns, p.is_file() and p.read_bytes()) for p in Path().rglob("*")}


untouched = disk()
surveyed = run("survey", "organ", "Octave 4'", "before")
since = run("survey", "organ", "Octave 4'", "after", "--since", "before", "--cents", "100")
assert disk() == untouched

overblown = {36: "an octave", 67: "a twelfth", 96: "an octave"}
pitch = statistics.median(errors[key] for key in chosen if key not in overblown)
for key in range(36, 97):
    line = surveyed[key - 35]
    if key in overblown:
        assert line.endswith(f"-  heard {overblown[key]} high"), line
    elif key in chosen:
        _, cents, _, brightness, *_ = line.split()
        assert abs(float(cents) - (errors[key] - pitch)) <= 0.2, line
        assert brightness == ("+17" if key == 60 else "0"), line
    else:
        assert line.endswith("-  missing"), line
assert since[-4:] == ["To look at: none", "New: none", "Mended: C2, C4, G4, C7", "Not checked: none"], since
