#!/bin/sh
# Tests the output and exit codes of the built program, $PROGRAM. It runs in an empty folder.
set -eu

# Runs a command, saves what it prints in the files out and err, and checks its exit code.
expect_exit() {
  expected_code=$1
  shift
  code=0
  "$@" > out 2> err || code=$?
  if [ "$code" != "$expected_code" ]; then
    echo "$*: expected exit code $expected_code, but got $code: $(cat err)"
    exit 1
  fi
}

expect_text() {
  grep -qF -- "$2" "$1" || { echo "expected '$2' in $1, but got: $(cat "$1")"; exit 1; }
}

project=$(dirname "$0")/..

expect_exit 0 "$PROGRAM" periods "$project/examples/lab.csv"
diff "$project/test/expected/periods.txt" out

expect_exit 0 "$PROGRAM" recall - < "$project/examples/lab.csv"
diff "$project/test/expected/recall.txt" out

expect_exit 0 "$PROGRAM" assess "$project/examples/weighed.csv"
diff "$project/test/expected/assess.txt" out

expect_exit 2 "$PROGRAM" periods missing
expect_text err 'no such file or folder'

{ cat "$project/examples/lab.csv"; echo '9999-01-01,CAL-2,pass,0..100 mm,,,'; } > future.csv
expect_exit 1 "$PROGRAM" recall future.csv
expect_text err 'line 19: 9999-01-01 is later than tomorrow'

if [ -w /dev/full ]; then
  expect_exit 3 sh -c '"$0" recall "$1" > /dev/full' "$PROGRAM" "$project/examples/lab.csv"
  expect_text err 'the output is incomplete'
fi

expect_exit 0 "$PROGRAM" --help
expect_text out usage
