#!/bin/sh
# Sends more than 2^32 packets on one connection, which outgrows its 16-byte state. It takes about a
# minute, so the gate doesn't run it. Usage: slow/one_connection.sh tmp/main
set -eu

"$1" --policy fixed --connections 1 --work 0 --packets 4500000000 |
  grep '4,500,000,000 packets and [0-9,]* bytes, in order and exact'
