# Notes

## Open questions about the spec
None.

## Rules that must always hold
1. Every replica executes commands in the same order.
2. No command is executed twice, although it's in both logs.
3. When entries depend on each other in a circle, the first leader's goes first.
4. A takeover never changes an entry that may already have committed.
5. A command that was answered is never lost: every replica that stays up executes it, if a leader
   and a majority are up in the end.
6. One faulty machine never stalls the night, however often and in whatever ways it fails.
   README.md gives the bound on the delay.
7. A leader that restarts while the other is down for good still finishes the night.
8. With a leader and a majority up, the leaders never keep each other from finishing, however many
   machines are slow.
9. Replicas that have executed equally many commands have identical telescopes, and an observer is
   only ever told the logbook's result.
10. Only the holder moves the telescope, changes its filter or exposes.
11. Only the script's commands take effect, each as written and at most once, so no frame number is
    repeated or skipped.
12. The telescope is only ever taken by a `claim`, and only from a holder who has been idle for
    `--idle-limit`. Without that option it's never taken.
13. A command that's first sent while both leaders are crashed or paused runs before every command
    that's first sent after it, within the limits that README.md gives.
14. A cluster that has recovered answers its waiting commands within a bound that doesn't grow with
    how long its trouble lasted. README.md gives the bound.

## Other rules
- The two leaders are fixed, with no view change. One leader and a majority of the replicas are
  enough to go on. With both leaders down, nothing runs until one returns.
- We follow the Copilot paper's ordering, execution, fast takeovers and skipping of entries whose
  command has run. We leave out its ping-pong batching, so cycles and second round trips are more
  common than there.
- The fast path takes a simple majority. That's the paper's quorum for 3 and 5 replicas, and is
  smaller from 7 up. It's safe because only the two leaders take entries over, and each knows its
  own log, so it would have to grow with view changes.
- A replica doesn't agree to a proposal on the fast path if it knows of more than 1,024 entries of
  the other log beyond those that the proposal depends on.
- A replica that restarts still has its logs, its promises, its telescope and its record of what it
  executed, with each result. It loses its timers, the rounds that it was leading, the commands that
  it was gathering and every message that reached it while it was down.
- A command is known by its client and that client's count. A scripted one carries its action. A
  made-up one has no action and no result, so executing it only adds it to the replica's order.
- For idle time, a command counts from when it was first sent, however late it's executed. That's
  later than its scripted time if it had to wait for its observer's previous answer. So a holder that's
  catching up on its script isn't idle, and a `claim` that was sent too early is refused even if the
  limit has passed by the time it runs. All observers read the same clock.
- An outage counts as idle time, as the owner has settled. A holder whose last command was first sent
  the limit or more before a claim can lose the telescope, even if it was waiting for an answer.
- A leader takes over a blocking entry once its own entry has been committed for `--takeover-after`.
- The resend period is ten times `--latency`, and at least 20ms. Clients resend and replicas send a
  heartbeat once in each. A leader's wait between resends doubles, up to 16 periods. The
  owner has settled that this stays, although a very slow leader makes a night slow to simulate.
- An unfinished entry that blocks nothing is also taken over, after `--takeover-after` and four or
  five resend periods. So a leader that stays very slow has most of its entries taken over. The
  wait starts again if one of the waiting leader's own entries is overdue by then, which means that
  it's unfinished after a resend or the start of a takeover.
- A leader that restarts carries on with its own unfinished entries, from what's on its disk. That
  isn't a takeover.
- For a resend period and a quarter after a restart, which is 25ms by default, a leader only gathers
  new commands. Then it proposes them in the order they were first sent. It does so even if the
  other leader is up, and not after a pause.
- A leader "takes back" its own entry only if a takeover of it began and wasn't finished. It first
  waits at least a resend period, even after a restart. The report counts these as takeovers.
- A leader that's outbid for an entry gives the other one resend period for each ballot so far, and
  no less than last time. If a majority has replied to it meanwhile, it gives at least four times as
  long as last time. So with several slow machines, a command can take some 40 times `--slow-by`.
- That wait ends early once the other leader has shown no sign of a takeover for 100 resend periods,
  which is 2 seconds by default. A leader looks every 16 periods. The sign is a reminder, which a
  leader sends with each heartbeat while it has a takeover that it has had to resend.
- A takeover is reported when its leader commits the entry. One that finds it committed isn't.
- A leader whose entry became a no-op proposes the command again, unless it has been executed.
- Each client has one command under way at a time. Made-up commands are dealt out to them in turn.
- A night's size has no limit, as the owner has settled. A huge one runs out of memory or takes long.
  The owner also accepts the time that it takes to simulate an idle day.
- A script's names and words are case-sensitive, and are printed as they were written. A `#` only
  starts a comment as a line's first word, so `slew #5` has a target and `claim # mine` is a bad
  line. So is a negative time, and a command that isn't UTF-8. A byte-order mark is ignored.
- In a scripted night, a `--chaos` fault begins up to 20ms before or after the scripted time of a
  command that's picked at random. A script with no commands gets no such faults.
- The audit checks every answer that reached an observer, and not only the first for each command.
  It compares a replica that's behind with the logbook as it was after that many commands.
- A night finishes when every command has been answered, and executed by every replica that isn't
  paused or down for good. Faults that haven't begun by then don't happen, and aren't listed.
- A night stalls after `--patience` with nothing executed, no client between commands and no fault
  due to end. But if only slow machines are behind by then, it finishes without them, provided that
  every command was answered and a machine that's still up has executed them all. The summary shows
  how far each one got.
- An observer that's waiting for a scripted time is between commands, even before its first. One
  that's waiting for an answer isn't, however much later its next command is due.
