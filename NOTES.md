# Notes

## Open questions about the spec
- **Should a very slow leader resend less often?** It resends each unfinished entry at least every
  16 periods. So 100,000 commands with `--slow pilot@100ms --slow-by 20s` take about 90 seconds to
  simulate, where the default slowness takes 3. A longer wait would cut that, but would slow down
  nights that lose many messages.
- **Should the size of a night be limited?** No option has an upper limit. Millions of `--replicas`
  use gigabytes, and `--pause pilot@1ms+1000h` runs for minutes, since every heartbeat is simulated.
  The alternative is to refuse such plans with exit code 2.

## Rules that must always hold
1. Every replica executes commands in the same order.
2. No command is executed twice, although it's in both logs.
3. When entries depend on each other in a circle, the first leader's goes first.
4. A takeover never changes an entry that may already have committed.
5. A command that was answered is never lost: every replica that stays up executes it.
6. One faulty machine never stalls the night, however often and in whatever ways it fails.
   README.md gives the bound on the delay.
7. A leader that restarts while the other is down for good still finishes the night.
8. With a leader and a majority up, the leaders never keep each other from finishing, however many
   machines are slow.

## Other rules
- The two leaders are fixed, with no view change. One leader and a majority of the replicas are
  enough to go on. With both leaders down, nothing runs until one returns.
- We follow the Copilot paper's ordering, execution, fast takeovers and skipping of entries whose
  command has run. We leave out its ping-pong batching, so cycles and second round trips are more
  common than there.
- The fast path takes a simple majority. That's the paper's quorum for 3 and 5 replicas, and is
  smaller from 7 up. It's safe because only the two leaders take entries over, and each knows its
  own log, so it would have to grow with view changes.
- A replica doesn't agree to a proposal on the fast path if it knows of more than 1,024 entries of
  the other log beyond those that the proposal depends on.
- A replica that restarts still has its logs, its promises and its record of what it executed. It
  loses its timers, the rounds that it was leading and every message that reached it while it was
  down.
- A command is just an identity: its client and that client's count. Executing it adds it to the
  replica's order.
- A leader takes over a blocking entry once its own entry has been committed for `--takeover-after`.
- The resend period is ten times `--latency`, and at least 20ms. Clients resend and replicas send a
  heartbeat once in each. A leader's wait between resends doubles, up to 16 periods.
- An unfinished entry that blocks nothing is also taken over, after `--takeover-after` and four or
  five resend periods. So a leader that stays very slow has most of its entries taken over. The
  wait starts again if one of the waiting leader's own entries is overdue by then, which means that
  it's unfinished after a resend or the start of a takeover.
- A leader that restarts carries on with its own unfinished entries, from what's on its disk. That
  isn't a takeover.
- A leader "takes back" its own entry only if a takeover of it began and wasn't finished. It first
  waits at least a resend period, even after a restart. The report counts these as takeovers.
- A leader that's outbid for an entry gives the other one resend period for each ballot so far, and
  no less than last time. If a majority has replied to it meanwhile, it gives at least four times as
  long as last time. So with several slow machines, a command can take some 40 times `--slow-by`.
- A takeover is reported when its leader commits the entry. One that finds it committed isn't.
- A leader whose entry became a no-op proposes the command again, unless it has been executed.
- Each client has one command under way at a time, and the commands are dealt out to them in turn.
- A night finishes when every command has been answered, and executed by every replica that isn't
  paused or down for good. Faults that haven't begun by then don't happen, and aren't listed.
- A night stalls after `--patience` with nothing executed, no client between commands and no fault
  due to end. But if only slow machines are behind by then, it finishes without them, provided that
  every command was answered and a machine that's still up has executed them all. The summary shows
  how far each one got.
