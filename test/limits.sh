#!/bin/sh
# Runs the built program at the ends of its options' ranges. It exits with 0 only if its audit passes.
set -eu

run() { timeout 300 "$PROGRAM" --policy best-fit "$@" > out; grep -q 'in order and exact' out; }

most=9223372036854775807
most_size=72057594037927936

run --workers 255 --buckets 65536 --packets 1000000
run --connections 16777216 --packets 1000000
run --batch $most --queue $most --window $most --seed -$most --packets 1000000
run --moves $most_size --cooldown $most_size --packets 1000000
run --batch 1 --queue 1 --window 3 --cooldown 0 --packets 30000
run --work 255 --packets 10000

# More than 2^32 bytes go to one connection.
run --connections 1 --work 0 --packets 6000000
grep -q '6,000,000 packets and 5,[0-9,]\{11\} bytes' out

# A long command line of requests, with their rounds mixed, and one with the highest numbers. Each is either
# a move or a line on standard error.
requests=$(awk 'BEGIN { for (i = 30000; i > 0; i--) print "--reassign=" i % 9 + 1 ":" i ":" i % 251 }')
timeout 300 "$PROGRAM" --policy fixed --usage --workers 255 --buckets 65536 --packets 200000 \
  $requests --reassign 1000000000000000:65535:254 > out 2> err
moves=$(sed -n 's/.* moves=\([0-9]*\) .* audit=ok$/\1/p' out)
[ "$moves" -gt 100 ]
[ $((moves + $(wc -l < err))) = 30001 ]
