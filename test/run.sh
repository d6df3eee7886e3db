#!/bin/sh
# Tests the exit codes of the built program, $PROGRAM. It runs in an empty folder.
set -eu

# Runs a command, and checks its exit code and its message.
expect_failure() {
  expected_code=$1
  message=$2
  shift 2
  code=0
  "$@" 2> err || code=$?
  if [ "$code" != "$expected_code" ] || ! grep -qF -- "$message" err; then
    echo "$*: expected exit code $expected_code and '$message', but got $code: $(cat err)" >&2
    exit 1
  fi
}

"$PROGRAM" --help | grep -q usage
expect_failure 2 --workers "$PROGRAM" --workers 0

# The README's way to charge several captures. Monday's last line has no ending.
printf '100.64.0.9 50000 198.18.0.1 443 1500\n# midnight' > monday
printf '100.64.0.9 50000 198.18.0.1 443 700\n' > tuesday
awk 1 monday tuesday | "$PROGRAM" --replay - --usage | grep -c 'total packets=2 bytes=2200 ' | grep -qx 4

# Each thread needs two file descriptors.
expect_failure 3 'refused a thread' sh -c 'ulimit -n 20; exec "$PROGRAM" --workers 100 --packets 9'

if [ -e /dev/full ]; then
  expect_failure 101 "couldn't write" "$PROGRAM" --trace --packets 9 > /dev/full
fi
