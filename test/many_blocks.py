#!/usr/bin/env python3
"""Lists 20,000 subscribers one by one, which may take twice as long as one block that has them all.

It goes by CPU time, and makes both runs at once on one core, so whatever else is running slows them alike.
"""
import os
import random
import resource

import program

os.sched_setaffinity(0, [min(os.sched_getaffinity(0))])

addresses = [f"10.0.{i // 100}.{i % 100 * 2}" for i in range(20_000)]
random.Random(1).shuffle(addresses)
with open("capture.txt", "w") as capture:
    for port in range(1024, 1224):
        capture.write("".join(f"{address} {port} 8.8.8.8 443 100\n" for address in addresses))


def start(blocks, output):
    with open(output, "w") as file:
        return program.start(
            "--replay capture.txt --usage", *(f"--subscribers={block}" for block in blocks),
            stdout=file, preexec_fn=lambda: resource.setrlimit(resource.RLIMIT_CPU, (60, 60)),
        )


runs = [start(["10.0.0.0/8"], "one"), start([f"{address}/32" for address in addresses], "many")]
with_one, with_many = map(program.cpu_seconds, runs)
output = open("many").read()
assert output == open("one").read() and output.count(" connections=200 packets=200 bytes=20000\n") == 80_000
assert with_many < 2 * with_one, (with_many, with_one)
