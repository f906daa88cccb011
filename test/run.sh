#!/bin/sh
# Runs the built program, $PROGRAM, in an empty folder.
set -eu

mkdir takes
head -c 16000 /dev/zero > takes/1.raw
"$PROGRAM" preview takes --walk C2..D2 --rate 8000 > out
grep -q 'unnamed/1.raw  silent' out
grep -qx 'Missing pipes: C2..D2' out
