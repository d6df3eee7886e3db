# flowmove

A simulated gateway has one overloaded core. flowmove hashes its made-up connections into buckets,
gives the buckets to worker threads, and moves busy ones, with their state, without reordering a
packet. It runs the same traffic under each balancing policy, and compares them. It can also replay a
gateway's own capture, show each subscriber's usage, and try moves of your own.

    stet build
    tmp/main

```
5,000,000 packets of shifting traffic: 10,000 connections, 256 buckets, 3 workers

                            packets  handover                        million  % of bytes
policy    imbalance  moves     held    median       99%   longest  packets/s  by worker
fixed          2.20      0        0         -         -         -       11.9  26 19 55
heaviest       1.05    914   46,012    616 µs    930 µs  1,234 µs       19.6  33 33 34
best-fit       1.04    722   27,869    648 µs  1,250 µs  2,112 µs       18.9  33 33 33
patient        1.06     55   24,053    582 µs  1,121 µs  1,121 µs       20.0  33 33 34

Imbalance is the busiest worker's load over the average. Over time, from ▁ 1.00 to █ 2.21:
fixed     ████████████████████████████████████████████████████████████
heaviest  ▃▁▁▁▁▁▂▁▁▁▁▁▂▁▁▁▁▁▂▁▁▁▁▁▂▁▁▁▁▁▂▁▁▁▁▁▂▁▁▁▁▁▁▁▁▁▁▁▃▁▁▁▁▁▂▁▁▁▁▁
best-fit  ▃▁▁▁▁▁▂▁▁▁▁▁▂▁▁▁▁▁▁▁▁▁▁▁▂▁▁▁▁▁▁▁▁▁▁▁▁▁▁▁▁▁▂▁▁▁▁▁▁▁▁▁▁▁▂▁▁▁▁▁
patient   ▃▁▁▁▁▁▃▁▁▁▁▁▃▁▁▁▁▁▃▁▁▁▁▁▃▁▁▁▁▁▂▁▁▁▁▁▂▁▁▁▁▁▁▁▁▁▁▁▂▁▁▁▁▁▂▁▁▁▁▁

Audit of every connection:
fixed     5,000,000 packets and 4,377,296,549 bytes, in order and exact
heaviest  5,000,000 packets and 4,377,296,549 bytes, in order and exact
best-fit  5,000,000 packets and 4,377,296,549 bytes, in order and exact
patient   5,000,000 packets and 4,377,296,549 bytes, in order and exact
```

Delays, held packets and speed are measured on real threads, so they vary. The rest repeats exactly.
These figures are from four cores, and each worker and the dispatcher want a core of their own.
If they have one, they keep it busy for a moment while they wait, since waking a thread is slow. A
thread that does that in vain sleeps at once for a while, so other programs only slow a run a few
times over. `--queue 2 --batch 32` takes 1 s alone, 2 s beside one busy program and 3 s beside two,
and four copies at once take 5 s.
A worker reads several connections' payloads at once, but each connection's in order. So once the
load is even, the busiest connection sets the speed.

    tmp/main --help                                # every option
    tmp/main --traffic elephant                    # one connection that no policy can split
    tmp/main --queue 2 --batch 32                  # short queues, for much quicker handovers
    tmp/main --policy patient --work 0             # no payload work: about 70 million packets/s
    tmp/main --policy best-fit --packets 20 --window 10 --trace   # every move and packet

It exits with 1 if an audit fails, 2 for a wrong option or a bad capture, 3 if the system refuses a
thread, 101 if output or a dropped request's line is lost, and 141 if its output's pipe is closed.

Made-up traffic takes about 4 MB, and 32 bytes more for each connection, active or not. A busy
gateway's traffic, `--packets 20000000 --connections 200000 --buckets 4096`, takes 11 MB and about
4 s, or 1 s with `--work 0`. A longer run only adds a count for each handover delay that a worker
hasn't seen before, to the microsecond. Some settings cost far more:
- Each worker takes 32 bytes for every bucket, so 255 workers and 65,536 buckets take 555 MB.
- Each round goes through every bucket, so `--window 10 --buckets 65536` is over 100 times slower.
- A very long queue holds a slow worker's whole backlog, so with `--policy fixed --queue 1000000`,
  50 million packets take hundreds of megabytes.

## Replaying a capture, and usage
`--replay FILE` takes the packets from a file, or from standard input for `-`. `--usage` prints what
the workers counted for each subscriber in place of the report, for made-up traffic too.

```sh
tmp/main --replay - --usage --policy best-fit --workers 2 --buckets 6 --window 4 <<END
# source, port, destination, port, bytes
198.18.0.1 443 100.64.0.9 50002 1400
198.18.0.1 443 100.64.0.10 50003 700
100.64.0.9 50005 198.18.0.1 443 100
192.0.2.7 123 198.18.0.1 123 76
100.64.0.9 50002 198.18.0.1 443 40
198.18.0.1 443 100.64.0.10 50003 900
END
```

```
best-fit usage subscriber=100.64.0.9 connections=2 packets=3 bytes=1540
best-fit usage subscriber=100.64.0.10 connections=1 packets=2 bytes=1600
best-fit usage subscriber=other connections=1 packets=1 bytes=76
best-fit total packets=6 bytes=3216 imbalance=1.98 moves=1 workers=3176,40 audit=ok
```

A line is a packet, with five fields between spaces or tabs. Addresses are dotted IPv4, ports are 0
to 65535, and bytes are 20 to 65535, all with no sign or leading zero. Blank lines and `#` comments
are skipped. The first bad line is named, and nothing is replayed. A capture may have up to
16,777,216 connections, and can't be used with `--traffic`, `--packets`, `--connections` or `--seed`.

A file whose size or modification time changes while it's being read is refused, also with
`--replay - < FILE`. One that's only renamed, renamed over or removed is charged as it was. The last
line needs no ending, so **a capture that was already cut short can go unnoticed**, and so can a change
that keeps both size and time.

`--replay` can only be given once. To charge several captures together, pipe them in:

```sh
set -o pipefail   # flowmove can't tell that a file was missing, so let the pipeline fail
awk 1 monday tuesday | tmp/main --replay - --usage
```

Unlike `cat`, `awk 1` ends each file's last line. A pipe hides any change to the files, so wait until
they're finished.

Both directions between two ends are one connection, which is charged to the end that's in a
subscriber block. If both are, it's charged to the lower, and if neither is, to `other`. The block is
100.64.0.0/10 unless you give your own, as in `--subscribers 10.0.0.0/8 --subscribers 192.0.2.7/32`.
Blocks may overlap, repeat and come in any order. Listing 20,000 subscribers one by one takes about 1.4
times as long as giving one block.

A capture is read once and kept in memory, at 8 bytes for each packet and about 100 for each
connection. `--usage` adds about 45 bytes for each subscriber under each policy. With all four:

| Capture, with a subscriber for each connection | Report | `--usage` |
|-|-|-|
| 10,000,000 lines of 200,000 connections | 3 s, 91 MB | 3 s, 126 MB |
| 16,777,216 lines, each a new connection | 8 s, 1.8 GB | 28 s, 4.7 GB |

Those packets have up to 1,500 bytes. Payload work grows with size, so a million of the largest take
4 s. The report's speed leaves out the reading, which is about 2 s for ten million lines.

## Moving a bucket by hand
`--reassign ROUND:BUCKET:WORKER` asks for a bucket to move to a worker in that round, under every
policy that runs. The numbers are the ones that `--trace` prints, with no sign or leading zero. Rounds
are 1 to 10^15, and buckets and workers count from 0. Repeat it for more moves, with rounds in any order.

```sh
tmp/main --traffic hotspot --packets 1000 --connections 10 --window 100 --usage \
  --policy fixed --policy best-fit \
  --reassign 1:17:0 --reassign 2:206:0 --reassign 3:17:1 | grep total
```

```
flowmove: fixed dropped --reassign 3:17:1: the bucket is in its cooling-off period
flowmove: best-fit dropped --reassign 2:206:0: the bucket is already on that worker
flowmove: best-fit dropped --reassign 3:17:1: the bucket is in its cooling-off period
fixed total packets=1000 bytes=840477 imbalance=1.34 moves=2 workers=284583,204781,351113 audit=ok
best-fit total packets=1000 bytes=840477 imbalance=1.25 moves=3 workers=274548,228108,337821 audit=ok
```

The `fixed` line shows what your moves do by themselves. Without them, its imbalance is 2.17.

A round's requests come first, in the order given, and don't count toward `--moves`. The policy then
chooses with them counted in the loads. A requested move is traced and counted like any other, and
**it has to obey the same rules**. So a request is dropped if:
- no packets follow that round's window,
- the bucket is already on that worker,
- the bucket is cooling off, which even with `--cooldown 0` lasts for the rest of its round, or
- the move wouldn't leave both workers below the busier one's load in the window just ended. That
  includes a bucket that had no packets in it.

Each policy that drops a request says why on standard error when its run ends, and the exit code
doesn't change. If such a line can't be written, the run finishes as usual, but exits with 101 in place
of 0. A malformed request, or a bucket or worker that doesn't exist, exits with 2.

## How a bucket moves
After each window of packets, the balancer may move a few buckets from the busiest worker to the
idlest. The dispatcher sends a marker through the old owner's queue, and holds the bucket's new
packets. At the marker, the old owner hands back the state. The new owner is sent that, and then the
held packets. The *handover delay* runs from the start of the move until the new owner has the
state, so it includes any wait for room in a queue.

| Policy | Of the buckets that may move, it takes |
|-|-|
| fixed | none |
| heaviest | the one with the most load |
| best-fit | the one that leaves the two workers most even |
| patient | the same, but only while the busiest worker is over 5% above the average |

| Traffic | 60% of the packets come from |
|-|-|
| hotspot | up to 32 connections that all start on one worker |
| shifting | the same, but they change in each tenth of the run |
| elephant | one connection |
| even | nobody in particular |

In src/, dispatcher.stet and worker.stet are the two ends of a move, placement.stet has the rule for
moving, balancer.stet has the policies, and gateway.stet puts them on threads, with the queues in
inbox.stet. poller.stet decides how long a thread looks at a queue before it sleeps. draws.stet makes
the traffic's random choices, and payload.stet reads the payloads. Both do several at once, and
plain.tests has the slow versions that they're compared with. capture.stet reads a capture, input.stet
checks that its file didn't change, replay.stet sends it, and billing.stet adds up each subscriber's usage.
request.stet reads a `--reassign`, and agenda.stet carries it out or drops it. history.stet has the
terms that the dispatcher's claims use, and dues.stet has billing's.

## What's proved
Each part is proved by itself, and the proofs don't rule out a panic or a hang. What joins the parts
is only tested: reading the options and passing them in, running the parts together on threads, and
getting their results into the lines that are printed.

**Moves**
- A proposed move is accepted exactly when its bucket isn't cooling off, and both workers would end
  up below the old owner's load. It reassigns that bucket alone, and never raises the highest load.
- Over a whole run, no bucket moves twice within its cooling-off period. That's `--cooldown` rounds,
  and each round comes after exactly `--window` packets. That no bucket starts out cooling off is
  only tested.
- The loads are the bytes that arrived in the window just ended, held or not. Before a round's
  moves, every bucket has been sent to the worker that its load is counted for, though its state may
  still be in that worker's queue.
- The dispatcher carries out just the accepted moves, once each and in order. Which moves a policy
  proposes is only tested.

**Requested moves**
- All of the above holds for them too.
- In a run, each request either becomes one move, with its round, bucket and worker, or is listed once
  as dropped.
- A request is dropped as too late exactly when no packets follow its round's window. Any other is
  only dropped if the rule for moves refuses it. Which of the other reasons it's given is only tested,
  as is that requests come before the policy's moves, in the order given, and outside `--moves`.
- Each dropped request is reported on standard error. The proved part is that printing a list of
  drops makes one write for each, and that the exit code is only 0 if every write worked. That the list
  printed is the run's own is only tested, and so is what each line says.

**The dispatcher**
- It sends each packet once, and each bucket's in arrival order, even if they were held.
  At the end of a run, it has taken in as many packets as were asked for, and sent them all.
- A packet or a marker only goes to a worker that began with its bucket or has been sent the state,
  and has had no marker for it since. So the state goes ahead of the held packets.
- It holds just the packets whose buckets are crossing, counts each once, and never holds more than
  a window's worth.
- Each worker's messages are handed to its own queue, in order. The loops that try again while a
  queue is full or empty are only tested.

**The workers' queues**
- A queue gives out messages in the order that it took them, and loses and repeats none, even once
  it's closed. It takes as many as fit, and never has more than `--queue`, counting those that the
  worker has collected behind its current one.
- A thread is only marked as asleep while it has nothing to do, and never both of a queue's at once.
  That it really wakes when the mark is cleared is only tested.
- A worker's queue never wakes a thread while it holds its lock.

**The workers**
- Given a batch, a worker counts it and then passes it on, once and unchanged. It's only tested that
  packets leave in no other way, and that a worker handles its messages in their queue's order.
- Each packet adds to its own connection's bytes and packet count, and to no other's. It sets that
  connection's next sequence number, and counts as out of order exactly when it didn't have the
  expected one. All of that holds past 32 bits too.
- Every connection is given its own *slot*, the place where its totals are kept. That made-up packets
  name the right slot is only tested.
- A bucket's state leaves and arrives unchanged, checksums included, and no copy stays behind. Its
  way back to the dispatcher is only tested, and so are the checksums' values.

**Replays and usage**
- Both directions give the same connection. Its subscriber end is the one that's found in a block,
  or the lower if both or neither are. Which addresses a block has is only tested.
- An address is found exactly when one of the given blocks has it, however they overlap. How long
  that takes is only tested, by test/many_blocks.py with 20,000.
- Each packet's line adds one packet to the end of the capture, with that line's size and ends, and
  its slot is its own connection's. Splitting and parsing the lines is only tested.
- A replay makes the capture's packets in order, each with its own size and slot, and numbers each
  connection's from 0. Handing them to the dispatcher is only tested.
- Each subscriber, and `other`, is charged exactly the bytes that the workers have on record for its
  connections, and each that has any is listed once. Which subscriber a made-up connection belongs to
  is only tested. So are the order of the list, and the counts of packets and connections.

**The command**
- Unless an option, a capture or a thread is refused or standard output is lost, it exits with 1 if
  any policy's audit found a wrong total or a packet out of order. Finding them is only tested.
  Otherwise it exits with 101 if a dropped request's line couldn't be written, and else with 0.
- If a capture is refused, it exits with 2, and no policy runs.

## What's tested, or checked as it runs
- That packets leave once and in order from end to end, and that every run ends, are tested and not
  proved. Tests try generated turns of the dispatcher and the workers, and compare simulated threads
  with a plain version that has no queues. test/trace.py checks real threads from `--trace` alone.
- Replays and usage are compared with plain versions in the same way. test/replay.py checks the trace
  and the usage of real threads against the capture, from a file and from a pipe, and the usage of
  ten million lines. test/most_connections.sh tries the limit. Their memory was measured by hand.
- That a changed capture is refused is only tested. Generated changes are made before each file
  operation on a simulated disk, and test/changing_capture.py changes real files, also as standard input.
- Requested moves and dropped requests are compared with a plain version's, on simulated threads, for
  made-up and replayed traffic. test/trace.py checks 1,500 on real threads, and test/limits.sh counts
  the answers to 30,000. test/lost_drops.py tries a standard error that's full or closed.
- The simulated runs are made with and without payload work, and every connection's totals and
  checksum have to be the plain version's, across moves. Real threads' checksums aren't compared.
- A run's count of held packets has to be between the fewest and the most that its moves allow, on
  simulated and real threads. The two are the same for windows of up to 64 packets.
- A whole run's handover delays and duration have to be a model's, on a simulated clock.
- Speed on shared cores is tested on a simulated clock, and by test/one_core.py on one real core.
  slow/shared_machine.sh times runs beside busy programs, and the gate doesn't run it.
- A simulated run that's ten times as long has to end with no more memory, give or take a kilobyte.
- Every run checks each packet's sequence number, and audits each connection's packets and bytes
  against the traffic's own record. It panics if a packet or a marker reaches a worker that doesn't
  have its bucket.
- The policies' choices, the traffic and the payload checksums are compared with plain versions. The
  audit, the imbalance and the report are tested.
- slow/one_connection.sh sends over 2^32 packets on one connection. The gate doesn't run it.
