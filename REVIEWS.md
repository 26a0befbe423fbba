# Reviews

## 2027-01-09, of 139d297: no bug found

### What I tried
- 150,000 random scripted nights on 3 to 9 replicas, with overlapping faults, loss and idle limits.
  I checked each finished one against my own model of the telescope, of when commands are sent and
  of which must run first. All agreed, to the report's 0.1ms. 401 stalled, all with 30 to 50% loss
  and 5 to 30 times the default latency, and all of those finished with `--patience 1h`.
- 100,000 nights of up to 40 faults on one machine. The longest delay was 23.3ms, within the 25ms.
- 6,000 nights with one to five slow machines, many with a leader failing too. All finished.
- Large nights: a million commands, 100,000 observers at one instant, 200,000 targets, 201 replicas,
  eight-hour outages and backlogs of 200,000 commands. The slowest took 21 seconds.
- Odd times, limits and words, a script given twice over, one cut short, a link, a pipe, a folder
  and a full disk.

### Gaps for the owner to decide
README.md or NOTES.md names the first three, so I don't count them as bugs. The worst is first.

1. **After an outage, a holder who never stopped working can lose the telescope.** This is the open
   question in NOTES.md. The ticket says that it's only taken from a holder who has been idle for
   the limit, and an outage much shorter than the limit is enough to break that:

       0s  ann claim
       0s  ann slew M31
       29m ann expose
       31m bob claim
       33m ann expose

   With `--idle-limit 30m --crash pilot@28m+4m --crash copilot@28m+4m --seed 2`, bob gets
   `ok: taken from ann`, although the report shows that ann sent a command two minutes before him.
   Both of her exposures are refused, and the exit code is 0. With `--seed 1`, or with no outage,
   he's refused and she gets both frames. In a longer outage, with both leaders down at `90s+40m`,
   a holder who was scripted to expose every minute for an hour lost 58 of her 60 frames to a claim
   at 35m. Should a command that has been sent, and is still unanswered, protect its holder?
2. **With both leaders down for good, an answered command can be missing from every machine that's
   still up.** Rule 5 in NOTES.md has no such exception, though a later line says that nothing runs
   without a leader. `--replicas 5 --clients 1 --commands 1 --gap 0s --loss 30 --seed 90
   --crash pilot@5ms --crash copilot@5ms` answers its command, and none of the three followers ever
   executes it. The night is reported as stalled. Should rule 5 say that it needs a leader?
3. **Idle time is slow to simulate.** The script `0s ann claim`, `30d ann release` takes 78 seconds,
   and a ten-hour script of 360 commands takes 12 seconds on 25 replicas. That matters if a script
   is to cover many nights.
4. **A carriage return with no line feed after it doesn't end a line.** Only LF and CRLF were asked
   for. But a script with CR endings whose first line is a comment runs as an empty night, with exit
   code 0. And a last line of `1s ann slew M31` and a lone CR keeps the CR in the target's name.
