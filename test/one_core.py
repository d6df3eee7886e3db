#!/usr/bin/env python3
"""Crowds a run's threads onto one core, as other programs can, and checks that they don't waste it.

It goes by CPU time, so the scripts that run beside it don't matter.
"""
import os
import subprocess

import program

os.sched_setaffinity(0, [max(os.sched_getaffinity(0))])


def cpu_seconds(options, cores):
    return program.cpu_seconds(program.start(options, cores=cores, stdout=subprocess.DEVNULL))


# Each of the short runs takes about a quarter of this.
limit = cpu_seconds("--packets 3000000 --queue 64", cores=1)

for options in [
    "--queue 2 --batch 32 --packets 200000",
    "--queue 1 --batch 256 --packets 400000",
    "--queue 1 --batch 1 --packets 15000",
    "--queue 1 --batch 8 --packets 80000 --workers 1",
    "--window 10 --cooldown 0 --packets 30000",
]:
    for cores in (1, 4):
        seconds = cpu_seconds(options, cores)
        assert seconds < limit, (options, cores, seconds, limit)

# The answers are the same as on an idle machine.
output, _ = program.run(
    "--usage --policy best-fit --traffic shifting --packets 20000 --connections 10 "
    "--window 100 --workers 8 --queue 1 --batch 1",
    cores=9,
)
assert output == """\
best-fit usage subscriber=100.64.0.0 connections=4 packets=5420 bytes=4730977
best-fit usage subscriber=100.64.0.1 connections=4 packets=9594 bytes=8510152
best-fit usage subscriber=100.64.0.2 connections=2 packets=4986 bytes=4299817
best-fit total packets=20000 bytes=17540946 imbalance=3.05 moves=13 workers=2505357,2406202,3865673,1664429,2582505,733399,2094427,1688954 audit=ok
""", output
