#!/bin/sh
# Tests the output and exit codes of the built program, $PROGRAM. It runs in an empty folder.
set -eu

# Runs a command, saves what it prints in the files out and err, and checks its exit code.
expect_exit() {
  expected_code=$1
  shift
  code=0
  "$@" > out 2> err || code=$?
  if [ "$code" != "$expected_code" ]; then
    echo "$*: expected exit code $expected_code, but got $code: $(cat err)"
    exit 1
  fi
}

expect_text() {
  grep -qF -- "$2" "$1" || { echo "expected '$2' in $1, but got: $(cat "$1")"; exit 1; }
}

printf 'field card: unique number\nfield hours: number\nby hours\n' > rules
expect_exit 1 "$PROGRAM" recipe rules
expect_text err 'must end with a unique field'

echo 'by card rotating from --start' >> rules
expect_exit 0 "$PROGRAM" recipe rules --start -4
expect_text out 'Begin with 001 if card >= -4'

expect_exit 2 "$PROGRAM" recipe missing
expect_text err 'no such file or folder'

expect_exit 2 "$PROGRAM" recipe rules --start 1 --start 2

# A call list that was cut short mustn't pass for a whole one.
if [ -c /dev/full ]; then
  printf 'card,hours\n1,8\n' > roster
  expect_exit 3 sh -c '"$PROGRAM" roster rules roster --start 1 > /dev/full'
  expect_text err 'the output is incomplete'
fi

expect_exit 0 "$PROGRAM" --help
expect_text out usage
