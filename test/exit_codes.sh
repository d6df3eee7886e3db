#!/bin/sh
# Tests the exit codes of the built program, $PROGRAM. It runs in an empty folder.
set -eu

# Runs a command, and checks its exit code and its message.
expect_failure() {
  expected_code=$1
  message=$2
  shift 2
  code=0
  "$@" 2> err || code=$?
  if [ "$code" != "$expected_code" ] || ! grep -qF -- "$message" err; then
    echo "$*: expected exit code $expected_code and '$message', but got $code: $(cat err)" >&2
    exit 1
  fi
}

help=$("$PROGRAM" --help)
echo "$help" | grep -q usage

expect_failure 2 --workers "$PROGRAM" --workers 0

# Each thread needs two file descriptors.
expect_failure 3 'refused a thread' sh -c 'ulimit -n 20; exec "$PROGRAM" --workers 100 --packets 9'

if [ -e /dev/full ]; then
  expect_failure 101 "couldn't write" "$PROGRAM" --trace --packets 9 > /dev/full
fi
