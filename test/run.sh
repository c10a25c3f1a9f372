#!/bin/sh
# Tests the output and exit codes of the built program, $PROGRAM. It runs in an empty folder.
set -eu

# Runs a command, saves what it prints in the files out and err, and checks its exit code.
expect_exit() {
  expected_code=$1
  shift
  code=0
  "$@" > out 2> err || code=$?
  if [ "$code" != "$expected_code" ]; then
    echo "$*: expected exit code $expected_code, but got $code: $(cat err)"
    exit 1
  fi
}

expect_text() {
  grep -qF -- "$2" "$1" || { echo "expected '$2' in $1, but got: $(cat "$1")"; exit 1; }
}

example="$(dirname "$0")/../examples/backbone.json"

expect_exit 0 "$PROGRAM" chains "$example"
expect_text out 'off          FAIL              0 of 24'
expect_text out 'feedforward  pass             24 of 24'

expect_exit 2 "$PROGRAM" chains missing
expect_text err 'no such file or folder'

expect_exit 0 "$PROGRAM" --help
expect_text out usage

# A verdict that couldn't be written isn't a pass.
if [ -w /dev/full ]; then
  code=0
  "$PROGRAM" chains "$example" > /dev/full 2> err || code=$?
  [ "$code" = 3 ] || { echo "expected exit code 3 on a full disk, but got $code"; exit 1; }
  expect_text err 'the output is incomplete'
fi
