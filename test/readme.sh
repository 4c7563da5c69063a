#!/bin/sh
# Runs the example in README.md as it's shown, with $PROGRAM in the place where `stet build` puts it.
set -eu

mkdir tmp
ln -s "$PROGRAM" tmp/main
sed -n '/^```sh$/,/^```$/p' "$(dirname "$0")/../README.md" | grep -v '^```' > example

# The example's recorders lose time on a busy machine, so its exit code says nothing of the program.
TMPDIR=$PWD sh example > out 2>&1 || true
cat out
grep -q 'ALARM  backup has been flat' out
grep -q ' main  *1.raw' out
grep -q ' neither  *OMITTED' out
test -s tmp.*/trial/meeting.wav
