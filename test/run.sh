#!/bin/sh
# Tests the output and exit codes of the built program, $PROGRAM. It runs in an empty folder.
set -eu

# Runs a command, saves what it prints in the files out and err, and checks its exit code.
expect_exit() {
  expected_code=$1
  shift
  code=0
  "$@" > out 2> err || code=$?
  if [ "$code" != "$expected_code" ]; then
    echo "$*: expected exit code $expected_code, but got $code: $(cat err)"
    exit 1
  fi
}

expect_text() {
  grep -qF -- "$2" "$1" || { echo "expected '$2' in $1, but got: $(cat "$1")"; exit 1; }
}

example=$(dirname "$0")/../example
expect_exit 0 "$PROGRAM" "$example/contract.json" "$example/log.jsonl" --on 2027-04-07
diff "$example/report.txt" out

expect_exit 0 "$PROGRAM" "$example/contract.json" /dev/null
expect_text out "design: the agency's turn, to deliver"

echo 'not JSON' > bad
expect_exit 1 "$PROGRAM" "$example/contract.json" bad
expect_text err 'bad: line 1'

expect_exit 2 "$PROGRAM" "$example/contract.json" missing
expect_text err 'no such file or folder'

if [ -w /dev/full ]; then
  expect_exit 3 sh -c '"$@" > /dev/full' sh "$PROGRAM" "$example/contract.json" /dev/null
  expect_text err 'the output is incomplete'
fi
