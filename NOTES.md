# Notes

## Open questions about the spec
- **"Without making the other worse than it was": than who was?** Any bucket worth moving raises the
  receiver's own load, so that reading would forbid every move. It's read as "than the busier worker
  was". A tie is refused too, since the two workers would only trade places.
- **What is "measured load"?** It's taken to be the bytes that arrived for a worker's buckets in the
  last window of packets, and not CPU time. A worker's effort grows with bytes, and a count gives
  every policy the same evidence on every machine.
- **How long is the cooling-off period?** It's an option, counted in balancing rounds and not in
  seconds, since the traffic has no clock of its own.

## Rules that must always hold
1. The packets of one connection leave in the order that they arrived.
2. Every packet leaves exactly once, and each connection's byte total is exact, however often its
   bucket moves.
3. A bucket moves only if that lowers the busier worker's measured load, and leaves the other worker
   below where the busier one was. So a move never raises the highest load.
4. A bucket never moves during its cooling-off period.
5. A run always ends: no size of queue or batch makes the threads wait for each other forever.
6. Policies are compared fairly. The same options give each the same packets, and give the same
   moves on every run.

## Other rules
- A full queue makes the dispatcher wait. No packet is ever dropped.
- A bucket that moves in round r may next move in round r + cooldown + 1. One that has never moved
  may move in the first round.
- A round's states are all sent to their new owners before the next round's moves begin, so at most
  one window's packets are held. A state may still be in a queue then, so delays can overlap.
- A round ends once the busiest worker has no bucket that may move. Ties go to the lowest number.
- Nothing moves after the last window.
- A tenth of a shifting run is rounded up, so one of 81 packets or fewer may have under ten phases.
- A batch that isn't full is sent when the window ends, before a marker, and after held packets.
- Imbalance is measured in each window before that round's moves, and windows count by their bytes.
- Speed leaves out making up the connections, and the audit.
- Policies are reported once each and in a fixed order, however `--policy` lists them.
- A trace comes before the report. A `move` line is printed as the move begins, so the old owner's
  last packets may follow it.
