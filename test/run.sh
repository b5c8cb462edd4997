#!/bin/sh
# Tests the output and exit codes of the built program, $PROGRAM. It runs in an empty folder.
set -eu

# Runs a command, saves what it prints in the files out and err, and checks its exit code.
expect_exit() {
  expected_code=$1
  shift
  code=0
  "$@" > out 2> err || code=$?
  if [ "$code" != "$expected_code" ]; then
    echo "$*: expected exit code $expected_code, but got $code: $(cat err)"
    exit 1
  fi
}

expect_text() {
  grep -qF -- "$2" "$1" || { echo "expected '$2' in $1, but got: $(cat "$1")"; exit 1; }
}

shot="$(dirname "$0")/../examples/reveal.json"
expect_exit 0 "$PROGRAM" "$shot" --out rows.csv
expect_text rows.csv '72,2.000000000,0.000000000,10.000000000'

expect_exit 0 "$PROGRAM" "$shot" --places 4
expect_text out '72,2.0000,0.0000,10.0000'

sed 's/"frame": 72/"frame": 40/' "$shot" > soon.json
expect_exit 1 "$PROGRAM" soon.json
expect_text err 'key 2 "door" comes too soon at frame 40; frame 51 would work'

beats="$(dirname "$0")/../examples/beats.json"
expect_exit 0 "$PROGRAM" "$beats" --cues
expect_text out '2,door,51,75'
expect_text out '3,balcony,171,171'

cp "$shot" own.json
expect_exit 2 "$PROGRAM" - --out own.json < own.json
expect_text err '--out is the shot itself'
cmp "$shot" own.json

expect_exit 2 "$PROGRAM" missing
expect_text err 'no such file or folder'

expect_exit 0 "$PROGRAM" --help
expect_text out usage
expect_text out '--places N'
