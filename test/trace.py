#!/usr/bin/env python3
"""Checks the rules on real threads, from nothing but what the built program prints."""
import os
import re
import subprocess
from collections import Counter, defaultdict

PACKETS = 30_000


def run(options):
    """Returns each policy's moves and departures, in the order printed, and the report."""
    arguments = [f"--{name}={value}" for name, value in options.items()]
    output = subprocess.run(
        [os.environ["PROGRAM"], "--trace", f"--packets={PACKETS}", *arguments],
        check=True, capture_output=True, encoding="utf-8", timeout=300,
    ).stdout
    events = {"move": defaultdict(list), "leave": defaultdict(list)}
    report = []
    for line in output.splitlines():
        if "=" in line:
            policy, kind, *pairs = line.split()
            fields = (pair.split("=") for pair in pairs)
            events[kind][policy].append({k: int(v) if v.isdigit() else v for k, v in fields})
        else:
            report.append(line)
    return events["move"], events["leave"], "\n".join(report)


def sizes_by_connection(departures):
    """Checks that each connection's packets left in order, with none skipped or repeated."""
    sizes = defaultdict(list)
    for packet in departures:
        own = sizes[packet["subscriber"], packet["server"]]
        assert packet["sequence"] == len(own), packet
        own.append(packet["bytes"])
    return sizes


def check_moves(arrivals, moves, departures, options):
    """Replays the moves over the packets in arrival order, working out the loads afresh."""
    workers, window = options["workers"], options["window"]
    owners = [bucket % workers for bucket in range(options["buckets"])]
    forwarded_by = {(p["subscriber"], p["sequence"]): p["worker"] for p in departures}
    moves_by_round = defaultdict(list)
    for move in moves:
        moves_by_round[move["round"]].append(move)

    last_moved = {}
    for number, start in enumerate(range(0, PACKETS, window), 1):
        loads = Counter()
        for packet in arrivals[start:start + window]:
            loads[packet["bucket"]] += packet["bytes"]
            assert forwarded_by[packet["subscriber"], packet["sequence"]] == owners[packet["bucket"]]

        def load_of(worker):
            return sum(load for bucket, load in loads.items() if owners[bucket] == worker)

        for move in moves_by_round.pop(number, []):
            bucket = move["bucket"]
            assert owners[bucket] == move["from"] and loads[bucket] == move["load"], move
            assert bucket not in last_moved or number - last_moved[bucket] > options["cooldown"], move
            before = load_of(move["from"])
            owners[bucket], last_moved[bucket] = move["to"], number
            assert load_of(move["from"]) < before and load_of(move["to"]) < before, move
    assert not moves_by_round


def check_held(arrivals, moves, held, window):
    """A move can only hold packets of the next window, and always holds those among its first 64."""
    def arriving(count):
        return sum(
            packet["bucket"] == move["bucket"]
            for move in moves
            for packet in arrivals[move["round"] * window:][:count]
        )

    assert arriving(min(window, 64)) <= held <= arriving(window), held


def check(**options):
    moves, departures, report = run(options)

    # With one worker, packets leave exactly as they arrived. The busy connections depend on the
    # number of workers, so that only gives the arrival order of even traffic.
    arrivals = None
    if options["traffic"] == "even":
        arrivals = run({**options, "workers": 1, "policy": "fixed"})[1]["fixed"]

    expected = sizes_by_connection(arrivals or departures["fixed"])
    total = sum(map(sum, expected.values()))
    assert not moves["fixed"] and len(moves["best-fit"]) >= 10, options
    for policy in ["fixed", "heaviest", "best-fit", "patient"]:
        assert sizes_by_connection(departures[policy]) == expected
        assert re.search(rf"{policy} +{PACKETS:,} packets and {total:,} bytes, in order and exact", report)
        row = re.search(rf"{policy} +\d+\.\d\d +{len(moves[policy]):,} +([\d,]+) ", report)
        assert row, report
        if arrivals:
            check_moves(arrivals, moves[policy], departures[policy], options)
            check_held(arrivals, moves[policy], int(row[1].replace(",", "")), options["window"])
    return moves


check(traffic="even", workers=3, buckets=16, connections=50, window=200, cooldown=3, batch=8, queue=2)
check(traffic="even", workers=8, buckets=64, connections=300, window=37, cooldown=0, batch=1, queue=1)
check(traffic="elephant", workers=4, connections=200, window=500, batch=64, work=20)

# The moves don't depend on how fast the threads are.
assert check(traffic="shifting", window=1000, work=0) == check(traffic="shifting", window=1000, work=9, batch=5)
