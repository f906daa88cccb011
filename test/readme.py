#!/usr/bin/env python3
"""Runs README.md's example through the built program, $PROGRAM, and expects just what it shows."""
import os, re, shutil, subprocess
from pathlib import Path

project = Path(__file__).resolve().parent.parent
blocks = re.findall(r"^```console\n(.*?)^```", (project / "README.md").read_text(), re.S | re.M)
lines = "".join(blocks).splitlines()
commands = [line[2:] for line in lines if line.startswith("$ ")]
shown = [line for line in lines if not line.startswith("$ ")]
assert {c.split()[1] for c in commands if c.startswith("pipes ")} == {"preview", "file", "compare", "survey"}

shutil.copytree(project / "example", "example")
os.mkdir("out")
os.symlink(os.environ["PROGRAM"], "out/pipes")
script = "\n".join(['export PATH="$PWD/out:$PATH"', *commands])
done = subprocess.run(["sh", "-ec", script], capture_output=True, text=True)
assert (done.returncode, done.stderr) == (0, ""), done
assert done.stdout.splitlines() == shown, done.stdout
