# flowmove

flowmove simulates a fiber provider's gateway that has one overloaded core while the others idle. It
hashes connections into buckets, gives the buckets to worker threads, and moves busy ones, with their
state, without reordering a packet. It runs the same traffic under each balancing policy, so that you
can see which one evens out the load best, and what its moves cost. It can also replay a gateway's own
capture, show each subscriber's usage, and try moves of your own.

## Comparing the policies
Build the program, and run it with no options to compare all four policies on made-up traffic.

```sh
stet build
tmp/main
```

```
5,000,000 packets of shifting traffic: 10,000 connections, 256 buckets, 3 workers

                            packets  handover                        million  % of bytes
policy    imbalance  moves     held    median       99%   longest  packets/s  by worker
fixed          2.20      0        0         -         -         -       11.9  26 19 55
heaviest       1.05    914   46,012    616 µs    930 µs  1,234 µs       19.6  33 33 34
best-fit       1.04    722   27,869    648 µs  1,250 µs  2,112 µs       18.9  33 33 33
patient        1.06     55   24,053    582 µs  1,121 µs  1,121 µs       20.0  33 33 34

Imbalance is the busiest worker's load over the average. Over time, from ▁ 1.00 to █ 2.21:
fixed     ████████████████████████████████████████████████████████████
heaviest  ▃▁▁▁▁▁▂▁▁▁▁▁▂▁▁▁▁▁▂▁▁▁▁▁▂▁▁▁▁▁▂▁▁▁▁▁▂▁▁▁▁▁▁▁▁▁▁▁▃▁▁▁▁▁▂▁▁▁▁▁
best-fit  ▃▁▁▁▁▁▂▁▁▁▁▁▂▁▁▁▁▁▁▁▁▁▁▁▂▁▁▁▁▁▁▁▁▁▁▁▁▁▁▁▁▁▂▁▁▁▁▁▁▁▁▁▁▁▂▁▁▁▁▁
patient   ▃▁▁▁▁▁▃▁▁▁▁▁▃▁▁▁▁▁▃▁▁▁▁▁▃▁▁▁▁▁▂▁▁▁▁▁▂▁▁▁▁▁▁▁▁▁▁▁▂▁▁▁▁▁▂▁▁▁▁▁

Audit of every connection:
fixed     5,000,000 packets and 4,377,296,549 bytes, in order and exact
heaviest  5,000,000 packets and 4,377,296,549 bytes, in order and exact
best-fit  5,000,000 packets and 4,377,296,549 bytes, in order and exact
patient   5,000,000 packets and 4,377,296,549 bytes, in order and exact
```

Here the busiest worker has 2.2 times the average load if nothing moves. The other three policies all
even that out, and `patient` does it with far fewer moves. Delays, held packets and speed are measured
on real threads, so yours will differ. The rest repeats exactly.

These are some other runs to try.

```sh
tmp/main --help                                # every option
tmp/main --traffic elephant                    # one connection that no policy can split
tmp/main --queue 2 --batch 32                  # short queues, for much quicker handovers
tmp/main --policy patient --work 0             # no payload work: about 70 million packets/s
tmp/main --policy best-fit --packets 20 --window 10 --trace   # every move and packet
```

The program exits with 1 if an audit fails, 2 for a wrong option or a bad capture, 3 if the system
refuses a thread, 101 if output or a dropped request's line is lost, and 141 if its output's pipe is
closed.

## How a bucket moves
Each window of `--window` packets is followed by a *round*, in which the policy may move up to `--moves`
buckets from the busiest worker to the idlest. A worker's *load* is the bytes that arrived for its
buckets in that window. A bucket only moves if both workers would end up below the busier one's load,
and it then *cools off*, or stays put, for `--cooldown` more rounds.

To move a bucket, the dispatcher sends a marker through the old owner's queue, and holds the bucket's
new packets. At the marker, the old owner hands back the state. The new owner is sent that, and then
the held packets. The *handover delay* runs from the start of the move until the new owner has the
state, so it includes any wait for room in a queue.

| Policy | Of the buckets that may move, it takes |
|-|-|
| fixed | none |
| heaviest | the one with the most load |
| best-fit | the one that leaves the two workers most even |
| patient | the same, but only while the busiest worker is over 5% above the average |

| Traffic | 60% of the packets come from |
|-|-|
| hotspot | up to 32 connections that all start on one worker |
| shifting | the same, but they change in each tenth of the run |
| elephant | one connection |
| even | nobody in particular |

## Replaying a capture, and usage
`--replay FILE` takes the packets from a file, or from standard input for `-`. `--usage` prints what
the workers counted for each subscriber in place of the report, for made-up traffic too.

```sh
tmp/main --replay - --usage --policy best-fit --workers 2 --buckets 6 --window 4 <<END
# source, port, destination, port, bytes
198.18.0.1 443 100.64.0.9 50002 1400
198.18.0.1 443 100.64.0.10 50003 700
100.64.0.9 50005 198.18.0.1 443 100
192.0.2.7 123 198.18.0.1 123 76
100.64.0.9 50002 198.18.0.1 443 40
198.18.0.1 443 100.64.0.10 50003 900
END
```

```
best-fit usage subscriber=100.64.0.9 connections=2 packets=3 bytes=1540
best-fit usage subscriber=100.64.0.10 connections=1 packets=2 bytes=1600
best-fit usage subscriber=other connections=1 packets=1 bytes=76
best-fit total packets=6 bytes=3216 imbalance=1.98 moves=1 workers=3176,40 audit=ok
```

A line is a packet, with five fields between spaces or tabs. Addresses are dotted IPv4, ports are 0
to 65535, and bytes are 20 to 65535, all with no sign or leading zero. Blank lines and `#` comments
are skipped. The first bad line is named, and nothing is replayed. A capture may have up to
16,777,216 connections, and can't be used with `--traffic`, `--packets`, `--connections` or `--seed`.

A file whose size or modification time changes while it's being read is refused, also with
`--replay - < FILE`. One that's only renamed, renamed over or removed is charged as it was. The last
line needs no ending, so **a capture that was already cut short can go unnoticed**, and so can a change
that keeps both size and time.

`--replay` can only be given once. To charge several captures together, pipe them in:

```sh
set -o pipefail   # flowmove can't tell that a file was missing, so let the pipeline fail
awk 1 monday tuesday | tmp/main --replay - --usage
```

Unlike `cat`, `awk 1` ends each file's last line. A pipe hides any change to the files, so wait until
they're finished.

Both directions between two ends are one connection, which is charged to the end that's in a
subscriber block. If both are, it's charged to the lower, and if neither is, to `other`. The block is
100.64.0.0/10 unless you give your own, as in `--subscribers 10.0.0.0/8 --subscribers 192.0.2.7/32`.
Blocks may overlap, repeat and come in any order.

## Moving a bucket by hand
`--reassign ROUND:BUCKET:WORKER` asks for a bucket to move to a worker in that round, under every
policy that runs. The numbers are the ones that `--trace` prints, with no sign or leading zero. Rounds
are 1 to 10^15, and buckets and workers count from 0. Repeat it for more moves, with rounds in any order.

```sh
tmp/main --traffic hotspot --packets 1000 --connections 10 --window 100 --usage \
  --policy fixed --policy best-fit \
  --reassign 1:17:0 --reassign 2:206:0 --reassign 3:17:1 | grep total
```

```
flowmove: fixed dropped --reassign 3:17:1: the bucket is in its cooling-off period
flowmove: best-fit dropped --reassign 2:206:0: the bucket is already on that worker
flowmove: best-fit dropped --reassign 3:17:1: the bucket is in its cooling-off period
fixed total packets=1000 bytes=840477 imbalance=1.34 moves=2 workers=284583,204781,351113 audit=ok
best-fit total packets=1000 bytes=840477 imbalance=1.25 moves=3 workers=274548,228108,337821 audit=ok
```

The `fixed` line shows what your moves do by themselves. Without them, its imbalance is 2.17.

A round's requests come first, in the order given, and don't count toward `--moves`. The policy then
chooses with them counted in the loads. A requested move is traced and counted like any other, and
**it has to obey the same rules**. So a request is dropped if:
- no packets follow that round's window,
- the bucket is already on that worker,
- the bucket is cooling off, which even with `--cooldown 0` lasts for the rest of its round, or
- the move wouldn't leave both workers below the busier one's load in the window just ended. That
  includes a bucket that had no packets in it.

Each policy that drops a request says why on standard error when its run ends, and the exit code
doesn't change. If such a line can't be written, the run finishes as usual, but exits with 101 in place
of 0. A malformed request, or a bucket or worker that doesn't exist, exits with 2.

## Time and memory
These figures are from four cores. Each worker and the dispatcher want a core of their own. If they
have one, they keep it busy for a moment while they wait, since waking a thread is slow. A thread that
does that in vain sleeps at once for a while, so other programs only slow a run a few times over.
`--queue 2 --batch 32` takes 1 s alone, 2 s beside one busy program and 3 s beside two, and four copies
at once take 5 s.

A worker reads several connections' payloads at once, but each connection's in order. So once the
load is even, the busiest connection sets the speed.

Made-up traffic takes about 4 MB, and 32 bytes more for each connection, active or not. A busy
gateway's traffic, `--packets 20000000 --connections 200000 --buckets 4096`, takes 11 MB and about
4 s, or 1 s with `--work 0`. A longer run only adds a count for each handover delay that a worker
hasn't seen before, to the microsecond. Some settings cost far more:
- Each worker takes 32 bytes for every bucket, so 255 workers and 65,536 buckets take 555 MB.
- Each round goes through every bucket, so `--window 10 --buckets 65536` is over 100 times slower.
- A very long queue holds a slow worker's whole backlog, so with `--policy fixed --queue 1000000`,
  50 million packets take hundreds of megabytes.

A capture is read once and kept in memory, at 8 bytes for each packet and about 100 for each
connection. `--usage` adds about 45 bytes for each subscriber under each policy. With all four:

| Capture, with a subscriber for each connection | Report | `--usage` |
|-|-|-|
| 10,000,000 lines of 200,000 connections | 3 s, 91 MB | 3 s, 126 MB |
| 16,777,216 lines, each a new connection | 8 s, 1.8 GB | 28 s, 4.7 GB |

Those packets have up to 1,500 bytes. Payload work grows with size, so a million of the largest take
4 s. The report's speed leaves out the reading, which is about 2 s for ten million lines.
Listing 20,000 subscribers one by one takes about 1.4 times as long as giving one block.

## What's proved
`stet prove` proves these rules for every input. Each part of the program is proved by itself, and the
proofs don't rule out a panic or a hang. The next section says what they leave to the tests.

**Moves obey the rules,** whether a policy or a request proposes them. A move is accepted exactly when
its bucket isn't cooling off and both workers would end up below the old owner's load. It reassigns
that bucket alone, and never raises the highest load. Over a whole run, no bucket moves twice within
`--cooldown` rounds, and each round comes after exactly `--window` packets. The loads are the bytes that
arrived in that window, held or not. Before a round's moves, every bucket has been sent to the worker
that its load is counted for, though its state may still be in that worker's queue.

**Every request is answered once.** It becomes one move, with its round, bucket and worker, or is listed
as dropped. It's too late exactly when no packets follow its round's window, and is otherwise only
dropped if the rule for moves refuses it. Printing a list of drops makes one write for each.

**The dispatcher sends each packet once,** and each bucket's in arrival order, and by the end of a run it
has sent as many as were asked for. It carries out just the accepted moves, once each and in order. A
packet or a marker only goes to a worker that began with its bucket or has been sent the state, and has
had no marker for it since. It holds just the packets whose buckets are crossing, counts each once, and
never holds more than a window's worth. Each worker's messages are handed to its own queue, in order.

**A worker's queue keeps its messages in order,** and loses and repeats none, even once it's closed. It
takes as many as fit, and never has more than `--queue`, counting those that the worker has collected
behind its current one. A thread is only marked as asleep while it has nothing to do, and never both of
a queue's at once. The queue never wakes a thread while it holds its lock.

**A worker's totals are exact,** even past 32 bits. It counts a batch and then passes it on, once and
unchanged. Every connection has its own *slot*, where its totals are kept, and a packet adds to the
bytes and packet count of its slot alone. It sets the next sequence number there, and counts as out of
order exactly when it didn't have the expected one. A bucket's state leaves and arrives unchanged,
checksums included, and no copy stays behind.

**A replay follows its capture.** Each packet's line adds one packet to the end of the capture, with that
line's size and ends, in its own connection's slot. A replay makes those packets in order, and numbers
each connection's from 0. Both directions give the same connection, whose subscriber end is the one in
a block, or the lower if both or neither are. An address is found exactly when one of the given blocks
has it, however they overlap.

**Usage adds up.** Each subscriber, and `other`, is charged exactly the bytes that the workers have on
record for its connections, and each that has any is listed once.

**The exit code tells the result.** A refused capture exits with 2, and no policy runs. If no option,
capture or thread is refused and standard output isn't lost, the code is 1 if any audit found a wrong
total or a packet out of order. Otherwise it's 101 if a dropped request's line couldn't be written, and
else 0.

## What's only tested
What joins the proved parts is only tested: reading the options and passing them in, running the parts
together on threads, and getting their results into the lines that are printed. So it's tested, and
not proved, that packets leave once and in order from end to end, and that every run ends. These
things are only tested too.

| Part | What isn't proved |
|-|-|
| Moves | Which moves a policy proposes, and that no bucket starts out cooling off |
| Requests | Which reason a drop is given, unless it's too late. That requests come before the policy's moves, in the order given, and outside `--moves`. That the drops printed are the run's own, and what their lines say |
| Queues | The loops that try again while a queue is full or empty, and that a thread really wakes when its mark is cleared |
| Workers | That they handle messages in their queue's order, and that packets leave in no other way. A state's way back to the dispatcher, and the checksums' values |
| Made-up traffic | Which packets it has, that each names the right slot, and which subscriber a connection belongs to |
| Replays | Splitting and parsing the lines, refusing a capture that changed, and handing the packets to the dispatcher. Which addresses a block has, and how long finding one takes |
| Usage | The order of the list, and the counts of packets and connections |
| Results | That the audit finds a wrong total or a packet out of order, and the imbalance and the rest of the report |

Every run also checks itself. It checks each packet's sequence number, audits each connection's packets
and bytes against the traffic's own record, and panics if a packet or a marker reaches a worker that
doesn't have its bucket.

`stet test` runs the tests in src/. Those in src/command/ run the whole command on a simulated machine,
where they also change a capture before each file operation. Others try generated turns of the
dispatcher and the workers, or compare simulated threads with the plain versions in plain.tests, which
have no queues. The packets, moves, drops, totals, checksums and usage all have to match, for made-up
and replayed traffic, with and without payload work. The count of held packets has to be between the
fewest and the most that the moves allow, which are the same for windows of up to 64 packets. A
simulated clock checks a run's handover delays, its duration and its speed on a shared core. A run
that's ten times as long has to end with no more memory, give or take a kilobyte.

`stet test --scripts` also runs the scripts in test/, which try the built program on real threads. They
don't compare checksums, and a replay's memory was only measured by hand. The two in slow/ have to be
run by hand too, as in `slow/one_connection.sh tmp/main`.

| Script | What it checks |
|-|-|
| test/trace.py | The order of packets, the moves, the held packets and 1,500 requests, from `--trace` alone |
| test/replay.py | The trace and usage against the capture, from a file and a pipe, and ten million lines' usage |
| test/changing_capture.py | Files that change while they're read, also as standard input |
| test/several_captures.sh | Captures that are piped in together |
| test/many_blocks.py | The time that 20,000 blocks take |
| test/most_connections.sh | A capture at the limit on connections, and one past it |
| test/limits.sh | The ends of the options' ranges, and the count of answers to 30,000 requests |
| test/large_gateway.sh | The figures for 20 million packets |
| test/one_core.py | Speed and answers when the threads share one core |
| test/exit_codes.sh | The codes for help, a wrong option, a refused thread and lost output |
| test/lost_drops.py | A standard error that's full or closed |
| slow/one_connection.sh | Over 2^32 packets on one connection |
| slow/shared_machine.sh | Speed beside busy programs |

## The source
Start with src/main.stet, and then gateway.stet. Each name below is a .stet file in src/.

| Job | Files |
|-|-|
| The command | `main` runs it, `options` checks its options, and `scenario` and `request` have their types. `plan` is what every policy is given. |
| The packets | `workload` is either made up by `traffic` and `draws`, or sent again by `replay`. `sending` has what those share, and `packet` and `address` have the basic types. |
| Captures | `capture` and `capture_line` read one, `input` checks that its file didn't change, and `subscribers` finds each connection's subscriber. |
| The threads | `gateway` starts them. `front` runs on the dispatcher's, and `worker_loop` on each worker's. `inbox` has their queues, and `poller` decides how long they look before they sleep. |
| Choosing moves | `placement` has the rule for moving, `balancer` has the policies, and `agenda` carries out or drops each request. |
| Making moves | `dispatcher` and `worker` are the two ends of a move. `bucket` is the state that moves, and `payload` is the work that's done on each packet. |
| The results | `audit`, `imbalance`, `delays` and `billing` work them out, and `report` and `trace` lay them out. |
| Terms for claims | `history` has the dispatcher's, and `dues` has billing's. |
