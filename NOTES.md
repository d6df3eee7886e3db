# Notes

## Open questions about the spec
None.

## Rules that must always hold
1. The packets of one connection, in both directions together, leave in the order that they arrived.
   In a replay, that's the capture's order.
2. Every packet leaves exactly once, and each connection's byte total is exact, however often its
   bucket moves. A full queue makes the dispatcher wait, and never drops a packet.
3. A bucket moves only if that lowers the busier worker's measured load, and leaves the other worker
   below where the busier one was, even on request. So a move never raises the highest load, and a
   tie is refused. The load is counted in bytes, and not in CPU time.
4. A bucket never moves during its cooling-off period, even on request. Every move starts one, so a
   bucket that moves in round r may next move in round r + `--cooldown` + 1. One that has never moved
   may move in the first round.
5. A run always ends: no size of queue or batch makes the threads wait for each other forever, or
   makes a run collapse when other programs are using the cores.
6. Policies are compared fairly. The same options give each the same packets, even from a pipe, and
   give the same moves and `--usage` lines on every run, however busy the machine is.
7. Every byte of a capture is charged exactly once, to the right subscriber or to `other`, whatever
   the policy and however often buckets move, or else the run is refused.
8. Under each policy, every `--reassign` request is either carried out once or reported as dropped. If
   a drop can't be reported, the exit code isn't 0.

## Other rules

### Rounds and moves
- A round's states are all sent to their new owners before the next round's moves begin. A state may
  still be in a queue then, so handover delays can overlap.
- A round ends once the busiest worker has no bucket that may move. Ties go to the lowest number.
- Nothing moves after the last window.
- A batch that isn't full is sent when the window ends, before a marker, and after held packets.
- A tenth of a shifting run is rounded up, so one of 81 packets or fewer may have under ten phases.

### Requests
- Each request is judged once, with its round's earlier moves counted in the loads. One that's dropped
  changes nothing, and one that's given twice is two requests.
- Drops are reported by round, and then in the order given, each with the first reason in README.md's
  list that applies. If one's line is lost, the others are still tried.

### Output
- Imbalance is measured in each window before that round's moves, and windows count by their bytes.
- Speed leaves out making up the connections, the audit, and adding up usage.
- Policies are reported once each and in a fixed order, however `--policy` lists them.
- Every policy's trace comes before the report, or the first `usage` line. A `move` line is printed
  as the move begins, so the old owner's last packets may follow it.
- A `usage` line's `connections` leaves out a connection that sent nothing.

### Captures and blocks
- A line may be of any length. A comment may be indented and may hold any bytes, but can't follow a
  packet's fields. Outside a comment, a byte-order mark or a CR that no LF follows makes a bad line.
- A block needs its `/N`, which has no sign or leading zero.
- Options are checked before a capture is read, and reading stops at the first thing that's wrong. If
  the capture's file has changed by then, that's the reason given, and not a bad line.
- A file on standard input is checked for changes even if part of it was read before the run, or it's
  open for writing too. In those two cases, that takes a system that has /dev/stdin.
