#!/bin/sh
# Runs the built program at the ends of its options' ranges. It exits with 0 only if its audit passes.
set -eu

run() { timeout 300 "$PROGRAM" --policy best-fit "$@" > out; grep -q 'in order and exact' out; }

most=9223372036854775807
most_size=72057594037927936

run --workers 255 --buckets 65536 --packets 1000000
run --connections 16777216 --packets 1000000
run --batch $most --queue $most --window $most --seed -$most --packets 1000000
run --moves $most_size --cooldown $most_size --packets 1000000
run --batch 1 --queue 1 --window 3 --cooldown 0 --packets 30000
run --work 255 --packets 10000

# More than 2^32 bytes go to one connection.
run --connections 1 --work 0 --packets 6000000
grep -q '6,000,000 packets and 5,[0-9,]\{11\} bytes' out
