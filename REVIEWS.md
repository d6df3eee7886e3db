# Reviews

## 2027-01-07, at 7ab4861
One bug was found, and it's only one of speed. No wrong answer, lost packet, panic or hang was seen.

### Bug: a long list of `--subscribers` makes a replay take minutes
A provider lists its 20,000 subscribers one by one, and replays 200 connections of each:

```sh
awk 'BEGIN { for (j = 0; j < 4000000; j++) { i = j % 20000
  print "10.0." int(i / 100) "." i % 100 * 2, 1024 + int(j / 20000), "8.8.8.8 443 100" } }' > tmp/capture
blocks=$(awk 'BEGIN { for (i = 0; i < 20000; i++)
  print "--subscribers=10.0." int(i / 100) "." i % 100 * 2 "/32" }')
time tmp/main --replay tmp/capture --usage $blocks > /dev/null
```

- **Right:** a few seconds. The capture has under a quarter of the connections allowed, README.md
  shows `/32` blocks, and it gives no limit or cost for their number. With `--subscribers 10.0.0.0/8`,
  the same output takes 1.9 s.
- **Seen:** that output after 2 min 20 s. Ten million lines of 200,000 connections take 8.8 s with
  those blocks, against 1.7 s with one, so it takes both many blocks and many connections.

### For the owner to decide
1. **A request can't force a move.** This is the open question in NOTES.md. An operator can't try a
   move that doesn't help in the window just ended, such as moving a bucket before it gets busy. That
   follows SPEC.md, and each drop is reported.
2. **A second `--replay` silently replaces the first.** `--replay a --replay b --usage` charges only
   b's bytes and exits with 0, even if a is missing. That's usual for an option, but `--policy`,
   `--subscribers` and `--reassign` add up, so a user could take the usage to cover both files.
3. **A capture that's cut short may be charged without warning.** If its last `1500` is cut to `150`,
   150 bytes are charged, with `audit=ok`. That follows from the last line needing no line ending.
4. **A drop goes unreported if standard error can't be written.** With `2>/dev/full`, the exit code is
   still 0. README.md's "101 if output is lost" only holds for standard output.

### What was tried
- 5,314 random replays on real threads, against a model written for this review. Under all four
  policies, every move, departure, usage line, dropped request and reason matched. They had tied
  loads, repeated requests, requests in and after the last round, 1 to 255 workers, queues, batches
  and windows of 1, cooldowns of 0 to 2^56, and addresses at the edges of blocks.
- The 16 given cases, and README.md's replay and `--reassign` examples. All match.
- Malformed and out-of-range requests and addresses. All exit with 2.
- Captures through links, a slow named pipe, `/dev/stdin` and a partly read file, with odd names,
  with a 500 MB comment, and the program's own trace as a capture.
- Full, closed, stalled and non-blocking outputs. A stalled reader loses no trace line or drop.
- 70,000 requests, a billion packets, 16,777,216 connections in one bucket, `--moves 1000000` with
  65,536 buckets, huge batches and queues, and one core. Each took under 8 s.

### What's called proved
These four slips were made together in a scratch copy, and all 193 claims were still proved. None is
in the program. README.md now says that these parts are only tested.
- Leaving the dropped requests out of a run's outcome, so that none is ever printed.
- Listing each bucket's made-up addresses backward, so that subscribers are charged for each other's
  bytes, with `audit=ok`.
- Starting every bucket in a cooling-off period.
- Listing `other` first.
