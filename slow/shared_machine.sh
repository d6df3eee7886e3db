#!/bin/sh
# Times short queues beside other busy programs. It needs four cores to itself, so the gate doesn't
# run it. Usage: slow/shared_machine.sh tmp/main
set -eu

program=$1
run() { timeout "$1" "$program" --queue 2 --batch 32 > /dev/null; }

loops=
trap 'kill $loops 2> /dev/null || :' EXIT
for count in 1 2; do
  timeout 20 sh -c 'while :; do :; done' &
  loops="$loops $!"
  run 5 || { echo "beside $count of the loops, it failed or took over 5 s"; exit 1; }
done

kill $loops
loops=

copies=
for _ in 1 2 3 4; do
  run 10 &
  copies="$copies $!"
done

for copy in $copies; do
  wait "$copy" || { echo "one of four copies failed or took over 10 s"; exit 1; }
done
