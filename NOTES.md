# Notes

## Open questions about the spec
- **Is a lost leader replaced?** The spec names takeovers but no view change, so the two leaders are
  fixed. One leader and a majority of the replicas are enough to go on. With both leaders down,
  nothing runs until one returns.
- **How much of the Copilot paper is meant?** We follow its ordering, execution, fast takeovers and
  skipping of entries whose command has run. We leave out its ping-pong batching, so cycles and
  second round trips are more common than there. The fast path takes a simple majority. That's the
  paper's quorum for 3 and 5 replicas, and is smaller from 7 up. It's safe because only the two
  leaders take entries over, and each knows its own log, so it would have to grow with view changes.
- **What survives a crash?** We assume a disk. A replica that restarts still has its logs, its
  promises and its record of what it executed. It loses its timers, the rounds that it was leading
  and every message that reached it while it was down.
- **What does a command do?** The spec doesn't say, so a command is just an identity: its client and
  that client's count. Executing it adds it to the replica's order.

## Rules that must always hold
1. Every replica executes commands in the same order.
2. No command is executed twice, although it's in both logs.
3. When entries depend on each other in a circle, the first leader's goes first.
4. A takeover never changes an entry that may already have committed.
5. A command that was answered is never lost: every replica that stays up executes it.
6. One slow, paused or crashed machine doesn't stall the night.

## Other rules
- A leader takes over a blocking entry once its own entry has been committed for `--takeover-after`.
- The resend period is ten times `--latency`, and at least 20ms. Clients resend and replicas send a
  heartbeat once in each. A leader's wait between resends doubles, up to 16 periods.
- An unfinished entry that blocks nothing is also taken over, after `--takeover-after` and four or
  five resend periods. So a leader that stays very slow has most of its entries taken over.
- A leader "takes back" its own unfinished entries after a restart, or if the other leader began a
  takeover and didn't finish it. The report counts these as takeovers.
- A takeover is reported when its leader commits the entry. One that finds it committed isn't.
- A leader whose entry became a no-op proposes the command again, unless it has been executed.
- Each client has one command under way at a time, and the commands are dealt out to them in turn.
- A night finishes when every command has been answered, and executed by every replica that isn't
  paused or down for good. Faults that haven't begun by then don't happen, and aren't listed.
- A night stalls after `--patience` with nothing executed, no client between commands and no fault
  due to end.
