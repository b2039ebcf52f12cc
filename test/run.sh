#!/bin/sh
# Tests the output and exit codes of the built program, $PROGRAM. It runs in an empty folder.
set -eu

# Runs a command, saves what it prints in the files out and err, and checks its exit code.
expect_exit() {
  expected_code=$1
  shift
  code=0
  "$@" > out 2> err || code=$?
  if [ "$code" != "$expected_code" ]; then
    echo "$*: expected exit code $expected_code, but got $code: $(cat err)"
    exit 1
  fi
}

expect_text() {
  grep -qF -- "$2" "$1" || { echo "expected '$2' in $1, but got: $(cat "$1")"; exit 1; }
}

expect_exit 0 "$PROGRAM" read '4 x 6 x 400 G'
expect_text out 4/6x400g
expect_text out '9600 g'

expect_exit 1 "$PROGRAM" read 1/2gal
expect_text err fraction

# What was left out is reported even if the output is lost.
for redirection in '> /dev/full' '>&-'; do
  expect_exit 3 sh -c "\"\$PROGRAM\" read 5kg 1/2gal $redirection"
  expect_text err 'the output is incomplete'
  expect_text err fraction
done

expect_exit 0 "$PROGRAM" --help
expect_text out usage
