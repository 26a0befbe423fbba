# Notes

## Open questions about the spec
- **Is a lost leader replaced?** The spec names takeovers but no view change, so the two leaders are
  fixed. One leader and a majority of the replicas are enough to go on. With both leaders down,
  nothing runs until one returns.
- **What survives a crash?** We assume a disk. A replica that restarts still has its logs, its
  promises and its record of what it executed. It loses its timers, the rounds that it was leading
  and every message that reached it while it was down.
- **What does a command do?** The spec doesn't say, so a command is just an identity: its client and
  that client's count. Executing it adds it to the replica's order.

## Rules that must always hold
1. Every replica executes commands in the same order.
2. No command is executed twice, although it's in both logs.
3. When entries depend on each other in a circle, the first leader's goes first.
4. A takeover never changes an entry that may already have committed.
5. A command that was answered is never lost: every replica that stays up executes it.
6. One slow, paused or crashed machine doesn't stall the night.
