#!/bin/sh
# However the shot and the output are named, the shot is never overwritten, and any other file is.
# This needs real files, since a simulated standard input is never one.
set -eu

example="$(dirname "$0")/../examples/reveal.json"
"$PROGRAM" "$example" > rows.csv 2> err
ln -s shot.json link.json
status=0

# Runs the program with the shot's file as its standard input.
try() {
  input=$1 out=$2 expected_code=$3
  cp "$example" shot.json
  cp "$example" twin.json
  ln -f shot.json hard.json
  rm -f new.csv
  code=0
  "$PROGRAM" "$input" --out "$out" < shot.json 2> err || code=$?
  if ! cmp -s "$example" shot.json; then
    echo "$input --out $out: the shot was overwritten"
    status=1
  elif [ "$code" != "$expected_code" ]; then
    echo "$input --out $out: expected exit code $expected_code, but got $code"
    status=1
  elif [ "$code" = 0 ]; then
    cmp rows.csv "$out"
  fi
}

for input in shot.json link.json hard.json /dev/stdin -; do
  for out in shot.json "$PWD/shot.json" link.json hard.json; do try "$input" "$out" 2; done
  for out in twin.json new.csv; do try "$input" "$out" 0; done
done

exit "$status"
