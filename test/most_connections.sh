#!/bin/sh
# Replays a capture with the most connections that are allowed, all in one bucket, and then with one
# more.
set -eu

# Prints a packet for each of $1 connections, and then a reply on the first.
capture() {
  awk -v count="$1" 'BEGIN {
    for (i = 0; i < count; i++) print "100.64.0.1", int(i / 65536), "9.9.9.9", i % 65536, 20
    print "9.9.9.9 0 100.64.0.1 0 20"
  }'
}

capture 16777216 | "$PROGRAM" --replay - --usage --buckets 1 --policy fixed |
  grep -cE 'connections=16777216 packets=16777217 bytes=335544340$|audit=ok$' | grep -qx 2

code=0
output=$(capture 16777217 | "$PROGRAM" --replay - --trace --buckets 1 2>&1) || code=$?
[ "$code" = 2 ]
[ "$output" = 'flowmove: the capture has over 16,777,216 connections' ]
