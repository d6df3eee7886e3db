#!/bin/sh
# Runs a busy gateway's traffic, with and without payload work. The figures that don't depend on
# timing have to be the ones that the program gave before it was tuned.
set -eu

cat > expected <<END
fixed 2.20 0 25 37 37
heaviest 1.03 3,996 33 33 33
best-fit 1.03 3,992 33 33 33
patient 1.04 103 33 34 33
END

for work in 1 0; do
  timeout 300 "$PROGRAM" --packets 20000000 --connections 200000 --buckets 4096 --work $work > out
  awk 'NR >= 5 && NR <= 8 { print $1, $2, $3, $(NF - 2), $(NF - 1), $NF }' out | diff expected -
  [ "$(grep -c '20,000,000 packets and 17,500,188,826 bytes, in order and exact' out)" = 4 ]
done
