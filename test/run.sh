#!/bin/sh
# Tests the output and exit codes of the built program, $PROGRAM. It runs in an empty folder.
set -eu

# Runs a command, saves what it prints in the files out and err, and checks its exit code.
expect_exit() {
  expected_code=$1
  shift
  code=0
  "$@" > out 2> err || code=$?
  if [ "$code" != "$expected_code" ]; then
    echo "$*: expected exit code $expected_code, but got $code: $(cat err)"
    exit 1
  fi
}

expect_text() {
  grep -qF -- "$2" "$1" || { echo "expected '$2' in $1, but got: $(cat "$1")"; exit 1; }
}

mkdir a b
expect_exit 1 "$PROGRAM" watch a b --meeting m --stall 1s --for 2s
expect_text out 'ALARM  backup has written nothing'
expect_text out 'NOT CAPTURED: 0:00:02.00, in 1 stretch.'
expect_exit 1 "$PROGRAM" list m
diff out m/list.txt

expect_exit 2 "$PROGRAM" watch a missing --meeting n
expect_text err 'no such file or folder'

expect_exit 0 "$PROGRAM" --help
expect_text out usage
