#!/bin/sh
# Charges several captures in the README's way. Monday's last line has no ending.
set -eu

printf '100.64.0.9 50000 198.18.0.1 443 1500\n# midnight' > monday
printf '100.64.0.9 50000 198.18.0.1 443 700\n' > tuesday
awk 1 monday tuesday | "$PROGRAM" --replay - --usage | grep -c 'total packets=2 bytes=2200 ' | grep -qx 4
