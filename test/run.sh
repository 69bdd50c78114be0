#!/bin/sh
# Tests the output and exit codes of the built program, $PROGRAM. It runs in an empty folder.
set -e
set -u

# Runs a command, saves what it prints in the files out and err, and checks its exit code.
expect_exit() {
  expected_code=$1
  shift
  code=0
  "$@" > out 2> err || code=$?
  if [ "$code" != "$expected_code" ]; then
    echo "$*: expected exit code $expected_code, but got $code: $(cat err)"
    exit 1
  fi
}

expect_text() {
  grep -qF -- "$2" "$1" || { echo "expected '$2' in $1, but got: $(cat "$1")"; exit 1; }
}

expect_exit 0 "$PROGRAM" 'x = 7 - 3; x * (x + 1)'
expect_text out 'answer: 20'

expect_exit 1 "$PROGRAM" --capacity 3 '(1 + 2) * (3 + 4)'
expect_text err 'needs a queue capacity of 4'

# A fault's message comes after the cycles that led to it, even when both streams share a file.
expect_exit 1 sh -c '"$PROGRAM" "1 / 0" 2>&1'
tail -n 1 out > last
expect_text last 'division by zero'

# Input that can't be read isn't taken for input with no formulas.
expect_exit 2 "$PROGRAM" < .
expect_text err 'standard input'

# Output that's lost to a full disk is reported, even if a formula had no answer as well.
printf '7-3\n1/0\n2*2\n' > formulas
expect_exit 101 sh -c '"$PROGRAM" < formulas > /dev/full'
expect_text err 'line 2: div faulted'
expect_text err "couldn't write"

expect_exit 0 "$PROGRAM" --help
expect_text out usage
