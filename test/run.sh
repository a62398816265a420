#!/bin/sh
# Tests the output and exit codes of the built program, $PROGRAM. It runs in an empty folder.
set -eu

# Runs a command, saves what it prints in the files out and err, and checks its exit code.
expect_exit() {
  expected_code=$1
  shift
  code=0
  "$@" > out 2> err || code=$?
  if [ "$code" != "$expected_code" ]; then
    echo "$*: expected exit code $expected_code, but got $code: $(cat err)"
    exit 1
  fi
}

expect_text() {
  grep -qF -- "$2" "$1" || { echo "expected '$2' in $1, but got: $(cat "$1")"; exit 1; }
}

printf 'from,to\na,s\nb,s\n' > cables.csv
printf 'a\nb\n' > customers.txt
expect_exit 0 "$PROGRAM" cables.csv customers.txt
expect_text out 'All 2 groups match the pattern.'

expect_exit 0 "$PROGRAM" --reference b cables.csv customers.txt
expect_text out 'Reference: group 2'

expect_exit 2 "$PROGRAM" cables.csv customers.txt --reference s
expect_text err 's: the switch is in no group'

expect_exit 0 "$PROGRAM" cables.csv customers.txt --ignore b
expect_text out 'Ignored: b (1 cable)'

expect_exit 2 "$PROGRAM" cables.csv customers.txt --ignore m
expect_text err 'm: the switch is in neither file'

expect_exit 2 "$PROGRAM" missing customers.txt
expect_text err 'no such file or folder'

expect_exit 0 "$PROGRAM" --help
expect_text out usage
