#!/usr/bin/env python3
"""Checks the rules on real threads, from nothing but what the built program prints."""
import random
import re
from collections import Counter, defaultdict

import program

PACKETS = 30_000


def run(options, requests=()):
    """Returns each policy's moves, departures and dropped requests, in the order printed, and the report."""
    arguments = [f"--{name}={value}" for name, value in options.items()]
    arguments += ["--reassign=%d:%d:%d" % request for request in requests]
    output, errors = program.run(f"--trace --packets={PACKETS}", *arguments)
    events = {"move": defaultdict(list), "leave": defaultdict(list)}
    report = []
    for line in output.splitlines():
        if "=" in line:
            policy, kind, *pairs = line.split()
            fields = (pair.split("=") for pair in pairs)
            events[kind][policy].append({k: int(v) if v.isdigit() else v for k, v in fields})
        else:
            report.append(line)
    dropped = defaultdict(list)
    for line in errors.splitlines():
        policy, *numbers = re.fullmatch(r"flowmove: (\S+) dropped --reassign (\d+):(\d+):(\d+): .+", line).groups()
        dropped[policy].append(tuple(map(int, numbers)))
    return events["move"], events["leave"], dropped, "\n".join(report)


def sizes_by_connection(departures):
    """Checks that each connection's packets left in order, with none skipped or repeated."""
    sizes = defaultdict(list)
    for packet in departures:
        own = sizes[packet["subscriber"], packet["server"]]
        assert packet["sequence"] == len(own), packet
        own.append(packet["bytes"])
    return sizes


def check_moves(arrivals, moves, departures, options):
    """Replays the moves over the packets in arrival order, working out the loads afresh."""
    workers, window = options["workers"], options["window"]
    owners = [bucket % workers for bucket in range(options["buckets"])]
    forwarded_by = {(p["subscriber"], p["sequence"]): p["worker"] for p in departures}
    moves_by_round = defaultdict(list)
    for move in moves:
        moves_by_round[move["round"]].append(move)

    last_moved = {}
    for number, start in enumerate(range(0, PACKETS, window), 1):
        loads = Counter()
        for packet in arrivals[start:start + window]:
            loads[packet["bucket"]] += packet["bytes"]
            assert forwarded_by[packet["subscriber"], packet["sequence"]] == owners[packet["bucket"]]

        def load_of(worker):
            return sum(load for bucket, load in loads.items() if owners[bucket] == worker)

        for move in moves_by_round.pop(number, []):
            bucket = move["bucket"]
            assert owners[bucket] == move["from"] and loads[bucket] == move["load"], move
            assert bucket not in last_moved or number - last_moved[bucket] > options["cooldown"], move
            before = load_of(move["from"])
            owners[bucket], last_moved[bucket] = move["to"], number
            assert load_of(move["from"]) < before and load_of(move["to"]) < before, move
    assert not moves_by_round


def check_held(arrivals, moves, held, window):
    """A move can only hold packets of the next window, and always holds those among its first 64."""
    def arriving(count):
        return sum(
            packet["bucket"] == move["bucket"]
            for move in moves
            for packet in arrivals[move["round"] * window:][:count]
        )

    assert arriving(min(window, 64)) <= held <= arriving(window), held


def check_requests(requests, moves, dropped, most_chosen):
    """The requests that aren't reported as dropped are their rounds' first moves, in the order given."""
    assert not Counter(dropped) - Counter(requests)
    made = defaultdict(list)
    for move in moves:
        made[move["round"]].append((move["round"], move["bucket"], move["to"]))

    kept = defaultdict(list)
    for request in (Counter(requests) - Counter(dropped)).elements():
        kept[request[0]].append(request)
    for number in {*made, *kept}:
        assert made[number][:len(kept[number])] == kept[number], number
        assert len(made[number]) - len(kept[number]) <= most_chosen, number


def check(requests=(), **options):
    moves, departures, dropped, report = run(options, requests)

    # With one worker, packets leave exactly as they arrived. The busy connections depend on the
    # number of workers, so that only gives the arrival order of even traffic.
    arrivals = None
    if options["traffic"] == "even":
        arrivals = run({**options, "workers": 1, "policy": "fixed"})[1]["fixed"]

    expected = sizes_by_connection(arrivals or departures["fixed"])
    total = sum(map(sum, expected.values()))
    assert len(moves["fixed"]) >= 10 if requests else not moves["fixed"]
    assert len(moves["best-fit"]) >= 10, options
    for policy in ["fixed", "heaviest", "best-fit", "patient"]:
        assert sizes_by_connection(departures[policy]) == expected
        assert re.search(rf"{policy} +{PACKETS:,} packets and {total:,} bytes, in order and exact", report)
        row = re.search(rf"{policy} +\d+\.\d\d +{len(moves[policy]):,} +([\d,]+) ", report)
        assert row, report
        check_requests(requests, moves[policy], dropped[policy], 0 if policy == "fixed" else 4)
        if arrivals:
            check_moves(arrivals, moves[policy], departures[policy], options)
            check_held(arrivals, moves[policy], int(row[1].replace(",", "")), options["window"])
    return moves


check(traffic="even", workers=3, buckets=16, connections=50, window=200, cooldown=3, batch=8, queue=2)
check(traffic="even", workers=8, buckets=64, connections=300, window=37, cooldown=0, batch=1, queue=1)
check(traffic="elephant", workers=4, connections=200, window=500, batch=64, work=20)

# A requested move is held to the same rules as a policy's. The last window ends round 150.
rng = random.Random(1)
requests = rng.sample([(r, b, w) for r in range(1, 153) for b in range(16) for w in range(3)], 1500)
check(requests, traffic="even", workers=3, buckets=16, connections=50, window=200, cooldown=3, batch=8, queue=2)

# The moves don't depend on how fast the threads are.
assert check(traffic="shifting", window=1000, work=0) == check(traffic="shifting", window=1000, work=9, batch=5)
