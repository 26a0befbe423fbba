# Two Leaders, One Order

The Copilot replication protocol, in a simulated observatory. Observers send each command to two
leaders, the pilot and the copilot. Each leader puts it in its own log, with a dependency on the
other log, and every replica merges the two logs into one order. A leader that's kept waiting takes
over the entries that block it, so one slow machine doesn't stall the night.

## Running it

Build it with `stet build`, which writes tmp/main. Here the pilot freezes for half a second, and no
command takes longer than 20ms:

    $ tmp/main --clients 3 --commands 9 --gap 1ms --pause pilot@9ms+500ms
    Faults
      at 9.0ms  pilot pauses for 500.0ms

    Execution order
         command  entry    sent   delay  answered by
      1  obs2#1   C1      0.5ms   2.8ms  copilot
      2  obs3#1   P2      0.6ms   6.1ms  pilot        first in a cycle
      3  obs1#1   P3      0.7ms   5.9ms  pilot        first in a cycle
      4  obs2#2   P4      4.3ms   7.0ms  copilot      first in a cycle
      5  obs1#2   P5      7.6ms  19.8ms  copilot
      6  obs3#2   C5      7.7ms  19.6ms  copilot
      7  obs2#3   C7     12.2ms  14.8ms  copilot
      8  obs3#3   C8     28.3ms   3.6ms  copilot
      9  obs1#3   C9     28.4ms   4.0ms  copilot

    Takeovers
      at 25.9ms  copilot took over P5 and kept obs1#2: it may have committed on the fast path
      at 28.5ms  copilot took over P6 and made it a no-op: nobody in the majority had agreed to it

    Summary
      answered   9 of 9
      executed   pilot 9, copilot 9, follower1 9
      cycles     3
      takeovers  2 (1 kept, 1 no-op)
      delays     median 6.1ms, 99th percentile 19.8ms, longest 19.8ms

    Finished at 509.0ms. The replicas agree on one order, and no command ran twice.

`obs2#1` is the second observer's first command. `P5` is the fifth entry of the pilot's log, and `C5`
of the copilot's. A delay runs from a command's first sending to its first answer. Add
`--takeover-after 1h` to see the same night without takeovers, where the longest delay is 502.5ms.

| Fault | What it does |
|-|-|
| `--pause WHO@START+LENGTH` | The machine freezes. Its messages wait for it. |
| `--crash WHO@START+LENGTH` | It loses its messages, and then restarts from its disk. |
| `--slow WHO@START+LENGTH` | Its messages, in and out, take `--slow-by` longer. |
| `--chaos N` | Adds N random faults of those kinds. |
| `--loss PERCENT` | Loses that share of all messages. |

WHO is `pilot`, `copilot`, `follower1`, `follower2` and so on. A fault with no `+LENGTH` never ends.
Faults can be repeated and can overlap. `--seed` picks another night, and `--help` has the rest.

    tmp/main --replicas 5 --commands 10000 --clients 10 --chaos 50 --loss 5 --summary

With the default latency and takeover timeout and no loss, **no command takes longer than 25ms while
only one machine is faulty.** That holds for any number of crashes, pauses and slow spells on it, of
any lengths. It's the takeover timeout of 10ms, and ten messages of at most 1.5ms: one from the
observer, four to commit, four to take over and one back.

The program exits with 0 if the night finished, 1 if it stalled, 2 for a wrong option and 3 if the
replicas broke a rule. A million commands on three replicas take about 9 seconds and 1 GB.

## The code

A node is a value that takes a message or a timer and returns what to send. Start at
src/replica.stet, which uses logs.stet to vote, merge.stet to execute, and leader.stet and
takeover.stet to lead. simulation.stet and machine.stet are the network and its faults.

## What's proved

- A replica never executes a command twice.
- Two replicas execute the same order, whatever each has seen so far, provided that every entry
  commits one value, which is its proposed command or a no-op, and that of any two commands in
  different logs, one depends on the other. A merge stops only where it has to wait for a commit.
- If the next entries of the two logs depend on each other, the pilot's is executed first.
- A replica never takes back what it executed, voted, promised or committed, even in a restart. Its
  logs refuse any ballot below its promise.
- If two entries each take the latest dependency that a majority voted for, one depends on the other.
- The value that a takeover chooses is the one that a majority accepted, or that committed on the
  fast path, provided that no earlier takeover changed it and nothing incompatible has committed.
  In the second case it may first wait, but only while one of its leader's own entries is unfinished.

## What's only tested or checked

Those proofs are single steps. That the leaders' messages meet their conditions throughout a run,
so that the whole cluster keeps one order and no takeover changes a commit, is only tested. The
tests run 3 to 7 replicas under random schedules that lose, repeat and reorder messages, fire timers
early and restart replicas. It's also only tested that every command is executed in the end, that
the 25ms bound holds, on random runs of up to 40 faults on one machine, and that the simulator and
its report are right.

At the end of every run, the program checks that the replicas agree on the order and on each
committed entry, that no command ran twice, that no copilot entry ran before a pilot entry that it
depends on, and that every answered command ran. A replica that's told of two different commits for
one entry stops the program.
