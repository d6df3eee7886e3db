# flowmove

A simulated gateway has one overloaded core. flowmove hashes its made-up connections into buckets,
gives the buckets to worker threads, and moves busy ones, with their state, without reordering a
packet. It runs the same traffic under each balancing policy, and compares them.

    stet build
    tmp/main

```
5,000,000 packets of shifting traffic: 10,000 connections, 256 buckets, 3 workers

                            packets  handover                        million  % of bytes
policy    imbalance  moves     held    median       99%   longest  packets/s  by worker
fixed          2.20      0        0         -         -         -       11.9  26 19 55
heaviest       1.05    914   46,012    616 µs    930 µs  1,234 µs       19.6  33 33 34
best-fit       1.04    722   27,869    648 µs  1,250 µs  2,112 µs       18.9  33 33 33
patient        1.06     55   24,053    582 µs  1,121 µs  1,121 µs       20.0  33 33 34

Imbalance is the busiest worker's load over the average. Over time, from ▁ 1.00 to █ 2.21:
fixed     ████████████████████████████████████████████████████████████
heaviest  ▃▁▁▁▁▁▂▁▁▁▁▁▂▁▁▁▁▁▂▁▁▁▁▁▂▁▁▁▁▁▂▁▁▁▁▁▂▁▁▁▁▁▁▁▁▁▁▁▃▁▁▁▁▁▂▁▁▁▁▁
best-fit  ▃▁▁▁▁▁▂▁▁▁▁▁▂▁▁▁▁▁▁▁▁▁▁▁▂▁▁▁▁▁▁▁▁▁▁▁▁▁▁▁▁▁▂▁▁▁▁▁▁▁▁▁▁▁▂▁▁▁▁▁
patient   ▃▁▁▁▁▁▃▁▁▁▁▁▃▁▁▁▁▁▃▁▁▁▁▁▃▁▁▁▁▁▂▁▁▁▁▁▂▁▁▁▁▁▁▁▁▁▁▁▂▁▁▁▁▁▂▁▁▁▁▁

Audit of every connection:
fixed     5,000,000 packets and 4,377,296,549 bytes, in order and exact
heaviest  5,000,000 packets and 4,377,296,549 bytes, in order and exact
best-fit  5,000,000 packets and 4,377,296,549 bytes, in order and exact
patient   5,000,000 packets and 4,377,296,549 bytes, in order and exact
```

Delays, held packets and speed are measured on real threads, so they vary. The rest repeats exactly.
These figures are from four cores, and each worker and the dispatcher want a core of their own.
If they have one, they keep it busy for a moment while they wait, since waking a thread is slow.
A worker reads several connections' payloads at once, but each connection's in order. So once the
load is even, the busiest connection sets the speed.

    tmp/main --help                                # every option
    tmp/main --traffic elephant                    # one connection that no policy can split
    tmp/main --queue 2 --batch 32                  # short queues, for much quicker handovers
    tmp/main --policy patient --work 0             # no payload work: about 70 million packets/s
    tmp/main --policy best-fit --packets 20 --window 10 --trace   # every move and packet

It exits with 1 if an audit fails, 2 for a wrong option, 3 if the system refuses a thread, and 101
if output is lost. It takes about 3 MB as it stands, and 32 bytes more for each connection, active
or not. A busy gateway's traffic, `--packets 20000000 --connections 200000 --buckets 4096`, takes
10 MB and about 4 s, or 1 s with `--work 0`.

## How a bucket moves
After each window of packets, the balancer may move a few buckets from the busiest worker to the
idlest. The dispatcher sends a marker through the old owner's queue, and holds the bucket's new
packets. At the marker, the old owner hands back the state. The new owner is sent that, and then the
held packets. The *handover delay* runs from sending the marker until the new owner has the state.

| Policy | Of the buckets that may move, it takes |
|-|-|
| fixed | none |
| heaviest | the one with the most load |
| best-fit | the one that leaves the two workers most even |
| patient | the same, but only while the busiest worker is over 5% above the average |

| Traffic | 60% of the packets come from |
|-|-|
| hotspot | up to 32 connections that all start on one worker |
| shifting | the same, but they change in each tenth of the run |
| elephant | one connection |
| even | nobody in particular |

In src/, dispatcher.stet and worker.stet are the two ends of a move, placement.stet has the rule for
moving, balancer.stet has the policies, and gateway.stet puts them on threads, with the queues in
inbox.stet. draws.stet makes the traffic's random choices, and payload.stet reads the payloads. Both
do several at once, and plain.tests has the slow versions that they're compared with.

## What's proved
- A proposed move is accepted exactly when its bucket isn't cooling off, and both workers would end
  up below the old owner's load. It reassigns that bucket alone, and never raises the highest load.
  Measuring the loads, and carrying out just the accepted moves, are only tested.
- A worker neither loses nor invents a byte as it counts packets, gives up a bucket or adopts one,
  and a bucket's state leaves and arrives unchanged. That the bytes go to the right connection is
  only tested.
- No packet is in an unfinished batch while its bucket is crossing, or in one for the wrong worker.
  A marker is listed for the old owner after everything else so far, and the state for the new owner
  before the held packets. That no packet is lost on its way into a batch is only tested.

## What's tested, or checked as it runs
- That packets leave once and in order from end to end, and that every run ends, are tested and not
  proved. Tests try generated turns of the dispatcher and the workers, and compare simulated threads
  with a plain version that has no queues. test/trace.py checks real threads from `--trace` alone.
- Every run checks each packet's sequence number, and audits each connection's packets and bytes
  against the traffic's own record.
- The policies' choices, the traffic and the payload checksums are compared with plain versions. The
  queues and the report are tested.
- slow/one_connection.sh sends over 2^32 packets on one connection. The gate doesn't run it.
