#!/bin/sh
# Tests the output and exit codes of the built program, $PROGRAM. It runs in an empty folder.
set -eu

# Runs a command, saves what it prints in the files out and err, and checks its exit code.
expect_exit() {
  expected_code=$1
  shift
  code=0
  "$@" > out 2> err || code=$?
  if [ "$code" != "$expected_code" ]; then
    echo "$*: expected exit code $expected_code, but got $code: $(cat err)"
    exit 1
  fi
}

expect_text() {
  grep -qF -- "$2" "$1" || { echo "expected '$2' in $1, but got: $(cat "$1")"; exit 1; }
}

# Prints a screen whose one box has this x.
screen() {
  printf '{"id": "home", "x": 0, "y": 0, "width": 100, "height": 50, "children": ['
  printf '{"id": "menu", "x": %s, "y": 0, "width": 20, "height": 10}]}' "$1"
}

screen 8 > en.json
screen 72 > ar.json
expect_exit 0 "$PROGRAM" en.json ar.json
expect_text out 'No mistakes found.'

expect_exit 1 "$PROGRAM" en.json en.json
expect_text out 'failed to mirror'

expect_exit 2 "$PROGRAM" en.json missing
expect_text err 'no such file or folder'

# A report that can't be written doesn't count as a pass.
if [ -w /dev/full ]; then
  expect_exit 2 sh -c '"$PROGRAM" en.json ar.json > /dev/full'
  expect_text err 'the report is incomplete'
fi

expect_exit 0 "$PROGRAM" --help
expect_text out usage
