# Two Leaders, One Order

An observatory's telescope takes commands from several observers. To survive a failure, several
machines, called replicas, each execute those commands, and they have to do so in the same order.
Usually one machine leads and picks the order. But if that leader becomes slow without actually
failing, every observer waits for it, and part of the night is lost.

This program simulates a night with two leaders, as in the Copilot protocol, so that one slow
machine doesn't hold anybody up. You choose which machines freeze, crash or slow down, and when. It
reports the order in which the commands ran, how long each one took and what the leaders did about
the trouble. It can also rehearse a real night from a script of telescope commands.

## Running it

Build it with `stet build`, which writes tmp/main. In this night, three observers send nine
commands, and the first leader, called the pilot, freezes for half a second. The second leader, the
copilot, carries on, and no command takes longer than 20ms:

    $ tmp/main --clients 3 --commands 9 --gap 1ms --pause pilot@9ms+500ms
    Faults
      at 9.0ms  pilot pauses for 500.0ms

    Execution order
         command  entry    sent   delay  answered by
      1  obs2#1   C1      0.5ms   2.8ms  copilot
      2  obs3#1   P2      0.6ms   6.1ms  pilot        first in a cycle
      3  obs1#1   P3      0.7ms   5.9ms  pilot        first in a cycle
      4  obs2#2   P4      4.3ms   7.0ms  copilot      first in a cycle
      5  obs1#2   P5      7.6ms  19.8ms  copilot
      6  obs3#2   C5      7.7ms  19.6ms  copilot
      7  obs2#3   C7     12.2ms  14.8ms  copilot
      8  obs3#3   C8     28.3ms   3.6ms  copilot
      9  obs1#3   C9     28.4ms   4.0ms  copilot

    Takeovers
      at 25.9ms  copilot took over P5 and kept obs1#2: it may have committed on the fast path
      at 28.5ms  copilot took over P6 and made it a no-op: nobody in the majority had agreed to it

    Summary
      answered   9 of 9
      executed   pilot 9, copilot 9, follower1 9
      cycles     3
      takeovers  2 (1 kept, 1 no-op)
      delays     median 6.1ms, 99th percentile 19.8ms, longest 19.8ms

    Finished at 509.0ms. The replicas agree on one order, and no command ran twice.

Add `--takeover-after 1h` to see the same night if the copilot just waits for the pilot. Then the
longest delay is 502.5ms.

### Reading the report

Observers send each command to both leaders. Each leader adds it to its own log, in an entry that
says which entries of the other log it depends on. The entry is *committed* once a majority of the
replicas have agreed to it. Every replica merges the two logs into one order, and executes each
command only the first time that it comes up. The replicas that don't lead are called followers.

- `obs2#1` is the second observer's first command. `P5` is the fifth entry of the pilot's log, and
  `C5` is the fifth of the copilot's.
- A *delay* runs from a command's first sending to its first answer.
- A *cycle* arises when entries of the two logs depend on each other, so that each would wait for the
  other. The pilot's entry then goes first.
- An entry commits on the *fast path* if a majority agree to it just as its leader proposed it, which
  takes one round trip. Otherwise it gets more dependencies, and needs a second round trip.
- In a *takeover*, a leader that has waited too long for one of the other's entries finishes that
  entry itself. The takeover timeout, `--takeover-after`, says how long is too long.
- A takeover keeps the entry's command if it may already have committed. Otherwise it makes the entry
  a *no-op*, which is an entry that does nothing, and the command runs from another entry.

The last line gives the result of an audit, which compares the replicas at the end of every night.

### Adding faults

| Fault | What it does |
|-|-|
| `--pause WHO@START+LENGTH` | The machine freezes. Its messages wait for it. |
| `--crash WHO@START+LENGTH` | It loses its messages, and then restarts from its disk. |
| `--slow WHO@START+LENGTH` | Its messages, in and out, take `--slow-by` longer. |
| `--chaos N` | Adds N random faults of those kinds. |
| `--loss PERCENT` | Loses that share of all messages. |

WHO is `pilot`, `copilot`, `follower1`, `follower2` and so on. A fault with no `+LENGTH` never ends.
Faults can be repeated and can overlap. `--seed` picks another night, and `--help` has the rest.

    tmp/main --replicas 5 --commands 10000 --clients 10 --chaos 50 --loss 5 --summary

### Exit codes and sizes

The program exits with 0 if the night finished, 1 if it stalled or the report couldn't be written, 2
for a wrong option or script, 3 if the audit found a broken rule and 102 if memory ran out.

A night's size has no limit. A million commands on three replicas take about 9 seconds and 1.5 GB,
or 15 seconds and 2 GB from a script. Each simulated day takes about 5 seconds, even if it's idle.

## Three promises about delays and order

All three are for the default `--latency` and `--takeover-after`. They depend on timing, so they're
tested and not proved.

1. **No command takes longer than 25ms if all of the night's faults strike one machine,** and there's
   no `--loss`. That holds for any number of crashes, pauses and slow spells on it, of any lengths.
   The 25ms is the takeover timeout of 10ms, and ten messages of at most 1.5ms: one from the
   observer, four to commit, four to take over and one back. Faults on two machines can exceed it
   even if they don't overlap, since the first may not have caught up.

2. **A command that's first sent while both leaders are crashed or paused runs before every command
   that's first sent after it,** whether the leaders return together, in turn or only one does. That
   holds if a majority is up once a leader returns, and there's no loss, slow machine or further
   fault. Commands that are first sent within 2ms of each other may run either way. Other outages,
   such as of a majority, can still reorder waiting commands.

3. **After a recovery, waiting commands are answered within 5 seconds, plus twice `--slow-by` if a
   machine was slow,** however long the trouble lasted. That's counted from when a leader and a
   majority are up, with no slow machine, loss or further fault, and holds for up to 9 replicas. With
   other settings the bound differs, but still doesn't grow with the length of the trouble.

## Rehearsing a night

The commands above are made up, and do nothing. With `--script FILE`, observers send real commands
to a simulated telescope, and a logbook records the result of each. That option takes the place of
`--clients`, `--commands` and `--gap`.

Each line of a script is `TIME OBSERVER ACTION`, and blank lines and those that start with `#` are
skipped. An observer's name is ASCII letters and digits. Observers' lines may mix, but one
observer's times may not decrease. A line ends with LF, CRLF or a lone CR, and a script may mix
them.

    $ cat night.txt
    # First light
    0s   ann claim
    1s   ann slew M31
    2s   ann expose
    2.5s bob claim
    3s   ann filter R
    90s  ann expose

    $ tmp/main --script night.txt --logbook
    ann#1 claim -> ok
    ann#2 slew M31 -> ok
    ann#3 expose -> frame 1: M31, filter clear
    bob#1 claim -> refused: held by ann
    ann#4 filter R -> ok
    ann#5 expose -> frame 2: M31, filter R
    Telescope: target M31, filter R, frames 2, held by ann

| Action | What it does |
|-|-|
| `claim` | Makes this observer the holder, unless another is and hasn't been idle for `--idle-limit`. Only the holder may do the rest. |
| `release` | Leaves no holder, and keeps the target and the filter. |
| `slew TARGET`, `filter NAME` | Sets it, to any one word. |
| `expose` | Takes the night's next frame, if there's a target. |

A refused command changes nothing but its sender's idle time, and counts as executed and answered.
Commands that no replica executed come last in the logbook, as `not run`. `--logbook` prints just
the logbook. Otherwise it's a section of the report, unless you ask for `--summary`.

A command is sent at its time, or when its observer's previous command is answered, if that's later.
So a stall holds later commands back without adding to their delays, and the summary also gives the
`lateness`, which runs from a command's scripted time to its first answer. The 25ms bound is on
delays. Every fault works as it does without a script, except that those of `--chaos` begin within
20ms of some command's time.

### Taking an idle telescope

With `--idle-limit TIME`, another observer's `claim` takes the telescope once its holder has been
idle for at least that long. The option needs `--script`, and a time above zero. Without it, a
holder keeps the telescope until it releases it.

    $ cat night.txt
    0s  ann claim
    1m  ann slew M31
    20m bob claim
    40m bob claim
    41m bob expose

    $ tmp/main --script night.txt --logbook --idle-limit 30m
    ann#1 claim -> ok
    ann#2 slew M31 -> ok
    bob#1 claim -> refused: held by ann
    bob#2 claim -> ok: taken from ann
    bob#3 expose -> frame 1: M31, filter clear
    Telescope: target M31, filter clear, frames 1, held by bob

Each of the holder's commands starts its idle time again, even a refused one, and so does the
`claim` that made it the holder. An idle holder loses nothing until somebody claims, and no other
action takes the telescope. Taking it keeps its target, filter and frames.

A command carries the time when it was first sent, which is the report's `sent`, so replicas agree
however late they execute it. Idle time runs from the holder's last command before the `claim` in
the execution order, to the `claim`. So a holder that's catching up on its script isn't idle, but
one that's kept waiting by an outage can count as idle. A `claim` that was sent too early is
refused, even if the limit has passed by the time it runs.

## What's proved

The compiler proves these rules. They hold for the code that the program runs, in every run of a
cluster of any size. The network may lose, delay, repeat and reorder messages, timers may fire at
any time, and any replica may restart any number of times.

### The order

- **Every replica executes commands in the same order, and none twice.** A command only runs from an
  entry that has committed it.
- **The pilot wins every cycle, of any length.** A copilot entry never runs before the commands of
  the pilot entries that it depends on. A pilot entry only runs ahead of a copilot entry if that
  one, or an earlier one in its log, depends on it.
- **A takeover never changes an entry that may have committed.** An entry is settled once a majority
  has accepted one value in one attempt, or its leader has counted a majority for its first proposal.
  From then on no other value can commit, even if no other replica knows of it yet.
- An entry only commits once it's settled, and only ever with one value: the command that its leader
  proposed, or a no-op.
- **Only commands that an observer sent are executed,** with the actions that they were sent with.
- A command is only answered once it has been executed, and no replica can skip it afterward.

### The telescope

- **Replicas that have executed equally many commands have identical telescopes.** A command's
  result follows from its place in the order, whichever leader answers it and however often.
- **Only the holder moves the telescope, changes its filter, exposes or releases it.** Each action
  does just what the table of actions says. A refusal gives a true reason, and changes nothing but
  the holder's idle time. No frame number is repeated or skipped.
- **The telescope is only taken by a `claim`, and only from a holder who has been idle for the
  limit.** The proof counts idle time from the sending of the holder's last *executed* command to the
  sending of the claim. Commands that are still waiting to run don't count, so an outage can cost a
  busy holder the telescope. Once the limit has passed, a claim always succeeds and names the holder.
  With no limit, a holder only loses the telescope by releasing it.

### Each replica

- It never takes back what it executed, voted, promised or committed, and its replies say what it
  has recorded.
- Each attempt to commit an entry has a number, called its ballot. A ballot has one leader, which
  makes one proposal and asks for one value, even after a restart. Unless a replica knows that the
  entry has committed, it refuses a request exactly when it has promised a higher ballot.
- Once it starts executing, it goes on until it has to wait for a commit. A takeover that has heard
  from a majority can always choose a value, unless one of its leader's own entries is unfinished.
- After a restart, a leader can pick up each of its unfinished entries without a panic.

### A simulated night

- The simulator keeps the conditions that the rules above rest on. The night has one order, and each
  replica has executed all of it or its beginning.
- A scripted night executes only the commands that were read from its script, each at most once.
  Idle time is measured by the sending times that the night records.
- The logbook has the results and the telescope that this order gives under the night's idle limit.
  Every answer that the audit looks at has the logbook's result.
- If the report can be printed, the exit code is 3 exactly when the audit found a broken rule.

### Where the proofs stop

The proofs say that nothing wrong happens, and not that anything happens: replicas that sent nothing
would pass. So it isn't proved that a night finishes, or that an answered command reaches every
replica. Reading the script and the options, and printing the report and the logbook, are only
tested. Apart from the one above, panics aren't ruled out.

The proofs assume that:

- No message or timer is made up or altered.
- A replica handles each input whole before it can crash, and its logs, its order, its telescope and
  its results survive the crash.
- All replicas have the same idle limit.
- A resent command keeps its first sending time. With another, it would count as a new command.

## What's only tested or checked

The tests check these rules on the nights that they try, and nothing proves them.

- Every command is executed in the end, by every replica that stays up, and one leader with a
  majority can finish. The tests run 3 to 7 replicas under random schedules that lose, repeat and
  reorder messages, fire timers early and restart any replica.
- The 25ms bound is tested on random runs of up to 40 faults on one machine, with 3 to 25 replicas
  and up to 100 observers, fewer in the larger clusters. Fixed nights try 2,000 reboots, 51 replicas
  and 1,000 observers. Scripted nights are tested in the same way on 3 to 6 replicas, and with 1,000
  observers who begin at one instant.
- The leaders don't keep each other from finishing when several machines are slow. That's tested on
  3 to 6 replicas, with any of them slowed by about a second.
- Commands that waited for both leaders keep their order. That's tested on 3 to 9 replicas, with
  random mixes of crashes and pauses, and commands that are sent around both ends of the outage.
- The 5-second bound after a recovery is tested on 3 to 9 replicas, after random troubles of up to a
  minute. Fixed nights try outages of four hours, and a leader that has missed 60,000 commands.
- A command never runs before one that had been answered by the time it was sent.
- A script is read as it was written, each command is sent when it should be, and the logbook's lines
  are in order and worded rightly. Logbooks of up to 100,000 commands are compared with a plain model
  of the telescope, with and without an idle limit.
- `--idle-limit` is read rightly, and the time that a command carries is when it was first sent.
- The faults do what their table says, and the audit and the report are right.

At the end of every night, the audit checks the replicas again, without relying on the proofs: that
they agree on the order and on each committed entry, that no command ran twice or from an entry that
hadn't committed it, that no replica ran a copilot entry before a pilot entry that it depends on,
and that every answered command ran. It also compares each replica's telescope, and every result
that an observer was told, with the logbook. A replica that's told of two different commits for one
entry would stop the program with a panic, and exit code 101.

## The code

A replica is a value that takes a message or a timer and returns what to send. Start at
src/replica.stet, which uses logs.stet to vote, merge.stet to execute and leader.stet to lead. A
merge keeps a logbook.stet, which performs each command's action by the rules in telescope.stet.

leader.stet takes in commands and restarts, and has three parts in src/leader/. round.stet brings an
entry to a commit, watch.stet says when to take one over, and duel.stet says how long a leader waits
once the other has outbid it. takeover.stet chooses the value that a takeover commits.

main.stet runs the night that options.stet reads from the command line, as a plan.stet.
workload.stet gives each observer its next command, which is made up or comes from script.stet.
simulation.stet and machine.stet are the network and its faults. At the end, audit.stet checks the
replicas and report.stet words the outcome.

src/safety/ has the proof for a whole cluster. rules.stet states the theorems, and any_run.stet says
what a run is. world.stet defines when an entry is decided, and soundness.stet has the invariant.
Each method of a leader or a replica claims to keep that invariant. origins.stet traces each command
back to an observer.

A module's tests are beside it, in its .tests file. The tests of whole nights are in src/nights/,
with a file for each rule, and the scripts in test/ run the largest nights through the built
program. `stet prove` checks the proofs, and `stet test --scripts` runs all of the tests.
