#!/bin/sh
# Tests the output and exit codes of the built program, $PROGRAM. It runs in an empty folder.
set -eu

# Runs a command, saves what it prints in the files out and err, and checks its exit code.
expect_exit() {
  expected_code=$1
  shift
  code=0
  "$@" > out 2> err || code=$?
  if [ "$code" != "$expected_code" ]; then
    echo "$*: expected exit code $expected_code, but got $code: $(cat err)"
    exit 1
  fi
}

expect_text() {
  grep -qF -- "$2" "$1" || { echo "expected '$2' in $1, but got: $(cat "$1")"; exit 1; }
}

printf 'equal Eb-Bb-F-C-G-D-A-E-B-F#-C#-G#\npure C-E\n' > meantone
expect_exit 0 "$PROGRAM" meantone
expect_text out 'G     5^(1/4)          696.58  393.55'

echo 'pure C-E-G#-C' > thirds
expect_exit 1 "$PROGRAM" thirds
expect_text out "can't all hold"

expect_exit 2 "$PROGRAM" missing
expect_text err 'no such file or folder'

if [ -e /dev/full ]; then
  expect_exit 3 sh -c '"$PROGRAM" meantone > /dev/full'
  expect_text err 'the output is incomplete'

  expect_exit 3 sh -c '"$PROGRAM" --beats meantone > /dev/full'
  expect_text err 'the output is incomplete'

  expect_exit 3 sh -c '"$PROGRAM" --meter meantone > /dev/full'
  expect_text err 'the output is incomplete'

  expect_exit 3 sh -c '"$PROGRAM" --help > /dev/full'
  expect_text err 'the output is incomplete'
fi
