# Reviews

## 2027-01-07, at 7ab4861
One bug was found, and it's only one of speed. No wrong answer, lost packet, panic or hang was seen.

### Bug: a long list of `--subscribers` makes a replay take minutes
A provider lists its 20,000 subscribers one by one, and replays 200 connections of each:

```sh
awk 'BEGIN { for (j = 0; j < 4000000; j++) { i = j % 20000
  print "10.0." int(i / 100) "." i % 100 * 2, 1024 + int(j / 20000), "8.8.8.8 443 100" } }' > tmp/capture
blocks=$(awk 'BEGIN { for (i = 0; i < 20000; i++)
  print "--subscribers=10.0." int(i / 100) "." i % 100 * 2 "/32" }')
time tmp/main --replay tmp/capture --usage $blocks > /dev/null
```

- **Right:** a few seconds. The capture has under a quarter of the connections allowed, README.md
  shows `/32` blocks, and it gives no limit or cost for their number. With `--subscribers 10.0.0.0/8`,
  the same output takes 1.9 s.
- **Seen:** that output after 2 min 20 s. Ten million lines of 200,000 connections take 8.8 s with
  those blocks, against 1.7 s with one, so it takes both many blocks and many connections.

### For the owner to decide
1. **A request can't force a move.** This is the open question in NOTES.md. An operator can't try a
   move that doesn't help in the window just ended, such as moving a bucket before it gets busy. That
   follows SPEC.md, and each drop is reported.
2. **A second `--replay` silently replaces the first.** `--replay a --replay b --usage` charges only
   b's bytes and exits with 0, even if a is missing. That's usual for an option, but `--policy`,
   `--subscribers` and `--reassign` add up, so a user could take the usage to cover both files.
3. **A capture that's cut short may be charged without warning.** If its last `1500` is cut to `150`,
   150 bytes are charged, with `audit=ok`. That follows from the last line needing no line ending.
4. **A drop goes unreported if standard error can't be written.** With `2>/dev/full`, the exit code is
   still 0. README.md's "101 if output is lost" only holds for standard output.

### What was tried
- 5,314 random replays on real threads, against a model written for this review. Under all four
  policies, every move, departure, usage line, dropped request and reason matched. They had tied
  loads, repeated requests, requests in and after the last round, 1 to 255 workers, queues, batches
  and windows of 1, cooldowns of 0 to 2^56, and addresses at the edges of blocks.
- The 16 given cases, and README.md's replay and `--reassign` examples. All match.
- Malformed and out-of-range requests and addresses. All exit with 2.
- Captures through links, a slow named pipe, `/dev/stdin` and a partly read file, with odd names,
  with a 500 MB comment, and the program's own trace as a capture.
- Full, closed, stalled and non-blocking outputs. A stalled reader loses no trace line or drop.
- 70,000 requests, a billion packets, 16,777,216 connections in one bucket, `--moves 1000000` with
  65,536 buckets, huge batches and queues, and one core. Each took under 8 s.

### What's called proved
These four slips were made together in a scratch copy, and all 193 claims were still proved. None is
in the program. README.md now says that these parts are only tested.
- Leaving the dropped requests out of a run's outcome, so that none is ever printed.
- Listing each bucket's made-up addresses backward, so that subscribers are charged for each other's
  bytes, with `audit=ok`.
- Starting every bucket in a cooling-off period.
- Listing `other` first.

## 2027-01-07, a second review, at bc77a27
This one looked where the first didn't. It found one more bug, also only of speed, and no wrong
answer, lost packet, panic or hang. The code hasn't changed, so all of the above is still open.

### Bug: with short queues, a run takes minutes if other programs are using some of the cores
On four cores, run README.md's busy gateway with its short queues, beside two busy programs:

```sh
for i in 1 2; do timeout 300 sh -c 'while :; do :; done' & done
time tmp/main --queue 2 --batch 32 --packets 20000000 --connections 200000 --buckets 4096
```

- **Right:** about 15 s or less. It takes 3.8 s on an idle machine, and half of the cores are still
  free. Beside the same two programs, with `STET_CORES=1` in its environment, it takes 14 s. README.md
  says that each thread wants a core of its own, but that doesn't warn of this much.
- **Seen:** 2 min 50 s, and over five minutes of CPU time. The audits pass.

README.md's own `tmp/main --queue 2 --batch 32` shows it too, as when an operator compares settings
side by side. With the default queue and batch, the same busy programs only made it 2 to 3 times slower.

| Beside it | It takes | With `STET_CORES=1` |
|-|-|-|
| nothing | 1.1 s | 1.1 s |
| one busy program | 14 s | 2.1 s |
| two busy programs | 48 s | 3.8 s |
| four busy programs | 4.0 s | 3.4 s |
| three more of the same run | 105 s | 7.0 s |

### For the owner to decide
5. **A capture that's written to during the read may be charged wrongly, without warning.** Each of
   these exits with 0 and `audit=ok`. Most tools that read a file would do no better.
   - Lines that are added after it's opened are left out. If the writer was partway through `1500`,
     150 bytes are charged, though the line is whole before the read gets there. So point 3 can
     happen to a gateway's live capture, and not just to a damaged one.
   - One that's overwritten in place is charged as a mix. With ten million lines each, and
     `dd conv=notrunc` after 0.3 s, 2,878,824 packets were the old file's and the rest the new one's.
6. **A very long `--queue` makes memory grow with the run.** `--policy fixed --queue 1000000` takes
   460 MB for 50 million packets and 1.8 GB for 200 million, against 4 MB with the default. The queue
   was asked for, but README.md says that a longer run only adds counts of delays, and doesn't list
   `--queue` among the costly settings.

### What was tried
- 1,045 random runs of made-up traffic, with 74,669 moves. Each policy had the same packets, in order.
  Its usage lines, and the report's moves and shares, matched figures worked out from `--trace`.
- For 637 of those, the imbalance and its bars were worked out too, and the trace was made into a
  capture with its directions mixed. Replaying that gave the same usage, totals and dropped requests.
- The four patterns of traffic, against README.md's table, and README.md's first report.
- Four settings without `--reassign`, against a build from before the ticket. The usage and totals
  are the same, and the time and memory are within noise.
- A capture that's renamed over or removed during the read, which is charged as it was. One that's
  truncated or copied over, which exits with 2, though the reason given is just "it's busy".
- Captures from a terminal, a socket that's reset, a closed input, a non-blocking pipe that gives a
  byte at a time, and a pipe that stalls for over five minutes.
- A 4.9 GB capture, a line of over 4 GB, a bad line past number 2^31, and three million connections
  laid out as address and port scans.
- Interrupts while reading and running, hundreds of stops and resumes, 840 runs with few file
  descriptors, and 255 workers under all four policies with just enough of them.
- Memory over 100 million packets, with odd batches, queues and windows.
- A release build, with captures through links and pipes, and slow/one_connection.sh, which passes.
