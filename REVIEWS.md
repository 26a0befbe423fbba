# Reviews

## 2027-01-09, of 139d297: no bug found

### What I tried
- 150,000 random scripted nights on 3 to 9 replicas, with overlapping faults, loss and idle limits.
  I checked each finished one against my own model of the telescope, of when commands are sent and
  of which must run first. All agreed, to the report's 0.1ms. 401 stalled, all with 30 to 50% loss
  and 5 to 30 times the default latency, and all of those finished with `--patience 1h`.
- 100,000 nights of up to 40 faults on one machine. The longest delay was 23.3ms, within the 25ms.
- 6,000 nights with one to five slow machines, many with a leader failing too. All finished.
- Large nights: a million commands, 100,000 observers at one instant, 200,000 targets, 201 replicas,
  eight-hour outages and backlogs of 200,000 commands. The slowest took 21 seconds.
- Odd times, limits and words, a script given twice over, one cut short, a link, a pipe, a folder
  and a full disk.

### Gaps for the owner to decide
README.md or NOTES.md names the first three, so I don't count them as bugs. The worst is first.

1. **After an outage, a holder who never stopped working can lose the telescope.** This is the open
   question in NOTES.md. The ticket says that it's only taken from a holder who has been idle for
   the limit, and an outage much shorter than the limit is enough to break that:

       0s  ann claim
       0s  ann slew M31
       29m ann expose
       31m bob claim
       33m ann expose

   With `--idle-limit 30m --crash pilot@28m+4m --crash copilot@28m+4m --seed 2`, bob gets
   `ok: taken from ann`, although the report shows that ann sent a command two minutes before him.
   Both of her exposures are refused, and the exit code is 0. With `--seed 1`, or with no outage,
   he's refused and she gets both frames. In a longer outage, with both leaders down at `90s+40m`,
   a holder who was scripted to expose every minute for an hour lost 58 of her 60 frames to a claim
   at 35m. Should a command that has been sent, and is still unanswered, protect its holder?
2. **With both leaders down for good, an answered command can be missing from every machine that's
   still up.** Rule 5 in NOTES.md has no such exception, though a later line says that nothing runs
   without a leader. `--replicas 5 --clients 1 --commands 1 --gap 0s --loss 30 --seed 90
   --crash pilot@5ms --crash copilot@5ms` answers its command, and none of the three followers ever
   executes it. The night is reported as stalled. Should rule 5 say that it needs a leader?
3. **Idle time is slow to simulate.** The script `0s ann claim`, `30d ann release` takes 78 seconds,
   and a ten-hour script of 360 commands takes 12 seconds on 25 replicas. That matters if a script
   is to cover many nights.
4. **A carriage return with no line feed after it doesn't end a line.** Only LF and CRLF were asked
   for. But a script with CR endings whose first line is a comment runs as an empty night, with exit
   code 0. And a last line of `1s ann slew M31` and a lone CR keeps the CR in the target's name.

## 2027-01-09, of 62034bc: one bug

### What I tried
I looked where the review above didn't.
- 60,000 random nights on 3 to 8 replicas, with latencies from 0 to 200ms and takeover timeouts from
  0 to 20s. Each finished report's rows, takeovers, counts and percentiles agreed with each other.
  13 stalled, all with a latency of 200ms, and I didn't follow those up.
- 20,000 of those nights on the program as it was before `--idle-limit`. All printed the same.
- About 30,000 nights in which a leader fails just as a slow spell or an outage of the majority ends.
  These found the bug.
- 900 nights of up to 30,000 observers, with faults and loss. All finished, the slowest in 37 seconds.
- Ten-hour scripts with long outages, options at their extremes or given twice, odd times, and names
  such as `nobody` and `none`. README.md's first example prints what it shows.

### Bug: a night can stall with a healthy leader and a healthy majority
It happens when one leader fails at the end of a long stretch in which commits were held up. Here the
followers are slow for a minute, and then the pilot crashes:

    tmp/main --replicas 5 --seed 59 --slow-by 10s --slow follower1@0s+1m --slow follower2@0s+1m \
      --slow follower3@0s+1m --crash pilot@1m

**The right answer** is 12 of 12 answered, and exit code 0. From 1m on, the copilot and all three
followers are up and at full speed, and nothing is lost. NOTES.md says that one leader and a majority
are enough to go on, and its rule 8 says that the leaders then never keep each other from finishing.
The same night finishes by 60.4s if the pilot crashes at 1s, or never. It even finishes at 61.1s with
one more fault, `--crash copilot@61s+1ms`.

**The program** answers 0 of 12, prints `Stalled, and gave up at 120000.0ms` and exits with 1. So it
does with `--pause pilot@1m` in place of the crash, and with seed 64, the only other of the first 100.
With `--patience 1h` it finishes at 132.8s, so the four healthy machines execute nothing for over 70s.

It doesn't take a slow machine. This also answers 0 of 12 and exits with 1, a minute after the
followers are back. With `--crash copilot@3h` instead, it finishes within 3s of their return.

    tmp/main --replicas 5 --seed 330 --latency 20ms --crash follower1@60ms+4h \
      --crash follower2@60ms+4h --crash follower3@60ms+4h --crash copilot@4h

At the default latency I saw no outage end in a stall, but one of 8 hours cost a further 31s, and one
of 36 hours a further 70s. NOTES.md does say that an outbid leader waits longer each time. I count
this as a bug because it doesn't say that the wait may stall a cluster that has recovered.

### A gap for the owner to decide
**After an outage, different observers' commands can run in another order than they were sent in,
even minutes apart.** This is akin to gap 1 above, but needs no `--idle-limit`. README.md only
promises that a command runs after those that had been answered when it was sent.

    0s  ann claim
    0s  ann slew M31
    10m ann release
    11m bob claim
    11m bob expose

With `--crash pilot@9m+4m --crash copilot@9m+4m --seed 3`, bob's claim runs before ann's release and
is refused. He gets no frame, nobody holds the telescope, and the exit code is 0. With seeds 1, 2 and
4 he gets his frame. Should commands that waited out an outage run in the order they were sent?
