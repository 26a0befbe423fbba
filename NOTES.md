# Notes

## Open questions about the spec
None.

## Rules that must always hold
1. Every replica executes commands in the same order, and none twice, although each is in both logs.
2. When entries depend on each other in a circle, the first leader's goes first.
3. A takeover never changes an entry that may already have committed.
4. A command that was answered is never lost: every replica that stays up executes it, if a leader
   and a majority are up in the end.
5. One faulty machine never stalls the night, however often and in whatever ways it fails.
   README.md gives the bound on the delay.
6. One leader and a majority of the replicas finish the night, even if that leader has restarted,
   the other is down for good or any number of machines are slow. Once the trouble is over, waiting
   commands are answered within README.md's bound, which doesn't grow with how long it lasted.
7. A command that's first sent while both leaders are crashed or paused runs before every command
   that's first sent after it, within the limits that README.md gives.
8. Only the script's commands take effect, each as written and at most once, so no frame number is
   repeated or skipped.
9. Replicas that have executed equally many commands have identical telescopes, and an observer is
   only ever told the logbook's result.
10. Only the holder moves the telescope, changes its filter or exposes.
11. The telescope is only ever taken by a `claim`, and only from a holder who has been idle for
    `--idle-limit`. Without that option it's never taken. The owner has settled that an outage
    counts as idle time.

## Other rules

### The protocol
- The two leaders are fixed, with no view change. With both down, nothing runs until one returns.
- We follow the Copilot paper's ordering, execution, fast takeovers and skipping of entries whose
  command has run. We leave out its ping-pong batching, so cycles and second round trips are more
  common than there.
- The fast path takes a simple majority. That's the paper's quorum for 3 and 5 replicas, and is
  smaller from 7 up. It's safe because only the two leaders take entries over, and each knows its
  own log, so it would have to grow with view changes.
- A replica doesn't agree to a proposal on the fast path if it knows of more than 1,024 entries of
  the other log beyond those that the proposal depends on.
- A leader whose entry became a no-op proposes the command again, unless it has been executed.
- A replica that restarts loses its timers, the rounds that it was leading and the commands that it
  was gathering. A leader carries on with its own unfinished entries, from what's on its disk.
- The report lists a takeover when its leader commits the entry, and not if it finds it committed.
  That includes a leader that "takes back" its own entry, which it only does if a takeover of it
  began and wasn't finished. Carrying on after a restart isn't a takeover.

### Waiting
- The resend period is ten times `--latency`, and at least 20ms. Observers resend and replicas send a
  heartbeat once in each. A leader's wait between resends doubles, up to 16 periods.
- A leader takes over a blocking entry once its own entry has been committed for `--takeover-after`.
  An unfinished entry that blocks nothing gets four or five resend periods more, so a leader that
  stays very slow has most of its entries taken over. That longer wait starts again if one of the
  waiting leader's own entries is still unfinished after a resend or the start of a takeover.
- A leader that has been outbid, or has restarted, holds back before it acts:
  - When it's outbid for an entry, it gives the other leader one resend period for each ballot so
    far, and no less than last time. If a majority has replied to it meanwhile, it gives at least
    four times as long as last time. So with several slow machines, a command can take some 40 times
    `--slow-by`.
  - It looks every 16 periods, and stops waiting if it has had no reminder for 100, which is 2
    seconds by default. A leader sends one with each heartbeat while it has a takeover that it has
    had to resend.
  - After a restart, it waits a period before it takes an entry back. For a period and a quarter,
    which is 25ms by default, it only gathers new commands, and then it proposes them in the order
    they were first sent. It does so even if the other leader is up, and not after a pause.

### Commands and scripts
- A command is known by its observer and that observer's count. Each observer has one under way at
  a time, and all observers read the same clock.
- Made-up commands are dealt out to the observers in turn. They have no action and no result, so
  executing one only adds it to the replica's order.
- A script's names and words are case-sensitive, and are printed as they were written. A `#` only
  starts a comment as a line's first word, so `slew #5` has a target and `claim # mine` is a bad
  line. So is a negative time, and a command that isn't UTF-8. A byte-order mark is ignored.
- In a scripted night, each `--chaos` fault picks a command at random, and may begin before or after
  its scripted time. A night with no commands gets no such faults.

### The end of a night
- A night finishes when every command has been answered, and executed by every replica that isn't
  paused or down for good. Faults that haven't begun by then don't happen, and aren't listed.
- A night stalls after `--patience` with nothing executed, no observer between commands and no fault
  due to end. An observer that's waiting for a scripted time is between commands, even before its
  first. One that's waiting for an answer isn't, however much later its next command is due.
- If only slow machines are behind by then, the night finishes without them, provided that every
  command was answered and a machine that's still up has executed them all. The summary shows how
  far each one got.
- The audit checks every answer that reached an observer, and not only the first for each command.
  It compares a replica that's behind with the logbook as it was after that many commands.
