import ./logbook { Logbook }
import ./merge { Execution }
import ./samples { c, command, p, run }
import ./simulation { Answer, Trip }
import ./takeover { Choice }

fn sample() -> Outcome {
  Outcome {
    ended: 2s,
    is_stalled: true,
    order: [
      Execution { command: command(1), entry: p(1), broke_cycle: true },
      Execution { command: command(0), entry: c(2) },
    ],
    executed: [0, 2, 1],
    logbook: Logbook(),
    trips: Map.of_pairs([
      (command(0), Trip { sent: 1ms }),
      (command(1), Trip { sent: 250us, answer: Answer { delay: 17_940us, leader: 1 } }),
    ]),
    faults: [
      Fault { kind: :crash, replica: 0, from: 3ms },
      Fault { kind: :pause, replica: 2, from: 20ms, length: 1s },
    ],
    takeovers: [
      Takeover {
        at: 15ms,
        leader: 1,
        entry: p(1),
        choice: Choice { value: run(1, after: 2), reason: :accepted },
      },
      Takeover {
        at: 16ms,
        leader: 1,
        entry: c(1),
        choice: Choice { value: :no_op, reason: :owner_promised },
      },
    ],
    violation: none,
  }
}

test "a report has the order, the takeovers and the delays" {
  expect report(Plan { commands: 3 }, sample(), is_summary: false) == """
    Faults
      at 3.0ms   pilot is down for good
      at 20.0ms  follower1 pauses for 1000.0ms

    Execution order
         command  entry   sent   delay  answered by
      1  obs1#2   P1     0.3ms  17.9ms  copilot      first in a cycle
      2  obs1#1   C2     1.0ms       -  nobody

    Takeovers
      at 15.0ms  copilot took over P1 and kept obs1#2: a replica had accepted that
      at 16.0ms  copilot took back C1 and made it a no-op: its owner hadn't committed it

    Summary
      answered   1 of 3
      executed   pilot 0, copilot 2, follower1 1
      cycles     1
      takeovers  2 (1 kept, 1 no-op)
      delays     median 17.9ms, 99th percentile 17.9ms, longest 17.9ms

    Stalled, and gave up at 2000.0ms. The replicas agree on one order, and no command ran twice.

    """
}

test "a broken rule takes the place of the verdict" {
  expect verdict(Outcome { ..sample(), violation: :executed_twice })
    == "A RULE WAS BROKEN: a command was executed twice."
}

test describe_delays {
  []                                => "none"
  [1ms, 2ms, 9ms]                   => "median 2.0ms, 99th percentile 9.0ms, longest 9.0ms"
  List.filled_by(200, n => n * 1ms) => "median 99.0ms, 99th percentile 197.0ms, longest 199.0ms"
}
