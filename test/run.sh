#!/bin/sh
# Tests the exit codes of the built program, $PROGRAM. It runs in an empty folder.
set -eu

# Runs a command, saves what it prints in the files out and err, and checks its exit code.
expect_exit() {
  expected_code=$1
  shift
  code=0
  "$@" > out 2> err || code=$?
  if [ "$code" != "$expected_code" ]; then
    echo "$*: expected exit code $expected_code, but got $code: $(cat err)"
    exit 1
  fi
}

expect_text() {
  grep -qF -- "$2" "$1" || { echo "expected '$2' in $1, but got: $(cat "$1")"; exit 1; }
}

expect_exit 0 "$PROGRAM" log --places 5 --pages 4
expect_text out '2.00 0.30103 217'

expect_exit 1 "$PROGRAM" log --places 18 --pages 1000000
expect_text err 'it needs 23,400,002 pages'
test ! -s out

expect_exit 2 "$PROGRAM" log --places 19 --pages 4
expect_text err '1 to 18'

if [ -w /dev/full ]; then
  expect_exit 3 sh -c '"$PROGRAM" log --places 5 --pages 4 > /dev/full'
  expect_text err 'the table is incomplete'

  for option in --help -h; do
    expect_exit 3 sh -c '"$PROGRAM" "$1" > /dev/full' sh "$option"
    expect_text err 'tablemaker: the help is incomplete'
  done
fi
