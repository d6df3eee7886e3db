#!/usr/bin/env python3
"""Replays captures on real threads, and checks the output against the capture alone."""
import random
from collections import defaultdict
from ipaddress import ip_address, ip_network

import program

POLICIES = ["fixed", "heaviest", "best-fit", "patient"]


def run(options, capture):
    """Pipes the capture in, and returns the fields of each line, by its policy and kind."""
    output, _ = program.run(f"--usage {options}", input=capture)
    lines = defaultdict(list)
    for line in output.splitlines():
        policy, kind, *pairs = line.split()
        lines[policy, kind].append(dict(pair.split("=") for pair in pairs))
    return lines


def usage(subscriber, connections, packets, size):
    return dict(subscriber=str(subscriber), connections=str(connections), packets=str(packets), bytes=str(size))


def check(file, blocks, options):
    rng = random.Random(1)
    addresses = [ip_address(f"{a}.{b}.0.{d}") for a in (9, 10, 200) for b in (0, 1) for d in (2, 10)]
    ends = [(address, port) for address in addresses for port in (0, 9, 65535)]
    pairs = [rng.choices(ends, k=2) for _ in range(200)]
    packets = [(rng.sample(rng.choice(pairs), 2), rng.randint(20, 65535)) for _ in range(20_000)]
    capture = "".join(f"{a[0]} {a[1]}\t{b[0]} {b[1]} {size}\r\n" for (a, b), size in packets).encode()
    with open("capture.txt", "wb") as out:
        out.write(capture)

    inside = {a for a in addresses if any(a in ip_network(block) for block in blocks)}
    sizes, accounts = defaultdict(list), defaultdict(list)
    for pair, size in packets:
        sizes[tuple(sorted(pair, key=lambda end: (end[0] not in inside, end)))].append(size)
    for ((address, _), _), own in sizes.items():
        accounts[address if address in inside else "other"].append(own)

    subscribers = " ".join(f"--subscribers={block}" for block in blocks)
    lines = run(f"--replay {file} --trace {subscribers} {options}", capture)
    for policy in POLICIES:
        left, forwarded = defaultdict(list), [0, 0, 0]
        for packet in lines[policy, "leave"]:
            left[packet["subscriber"], packet["server"]].append((int(packet["sequence"]), int(packet["bytes"])))
            forwarded[int(packet["worker"])] += int(packet["bytes"])
        assert left == {("%s:%d" % a, "%s:%d" % b): list(enumerate(own)) for (a, b), own in sizes.items()}
        assert lines[policy, "usage"] == [
            usage(name, len(own), sum(map(len, own)), sum(map(sum, own)))
            for name in [*sorted(inside), "other"] if (own := accounts[name])
        ]

        [total] = lines[policy, "total"]
        assert int(total["packets"]) == len(packets) and int(total["bytes"]) == sum(forwarded)
        assert total["workers"] == ",".join(map(str, forwarded)) and total["audit"] == "ok"
        assert int(total["moves"]) == len(lines[policy, "move"]) >= (0 if policy == "fixed" else 10)


def check_ten_million_lines():
    addresses = [ip_address("100.64.0.0") + i for i in range(200_000)]
    both_ways = "".join(f"{a} 50000 9.9.9.9 443 40\n9.9.9.9 443 {a} 50000 1500\n" for a in addresses)
    lines = run("--replay -", both_ways.encode() * 25)
    expected = [usage(address, 1, 50, 25 * 1540) for address in addresses]
    assert all(lines[policy, "usage"] == expected for policy in POLICIES)


check("-", ["10.0.0.0/8", "10.1.0.0/16"], "--buckets 16 --window 37 --cooldown 0 --batch 1 --queue 1")
check("capture.txt", ["200.1.0.10/32", "10.0.0.0/16"], "--window 500")
check("/dev/stdin", ["0.0.0.0/0"], "--window 200 --batch 8 --queue 2 --work 0")
check_ten_million_lines()
