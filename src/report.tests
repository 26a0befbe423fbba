import ./entries { Placement }
import ./merge { Execution }
import ./samples { c, command, p, run }
import ./simulation { Answer, Trip }
import ./takeover { Choice }

fn sample() -> Outcome {
  Outcome {
    ended: 2s,
    is_stalled: true,
    order: [
      Execution { command: command(1), entry: p(1), broke_cycle: true },
      Execution { command: command(0), entry: c(2) },
    ],
    executed: [0, 2, 1],
    logbook: Logbook(),
    trips: Map.of_pairs([
      (command(0), Trip { sent: 1ms }),
      (command(1), Trip { sent: 250us, answer: Answer { delay: 17_940us, leader: 1 } }),
    ]),
    faults: [
      Fault { kind: :crash, replica: 0, from: 3ms },
      Fault { kind: :pause, replica: 2, from: 20ms, length: 1s },
    ],
    takeovers: [
      Takeover {
        at: 15ms,
        leader: 1,
        entry: p(1),
        choice: Choice { value: run(1, after: 2), reason: :accepted },
      },
      Takeover {
        at: 16ms,
        leader: 1,
        entry: c(1),
        choice: Choice { value: :no_op, reason: :owner_promised },
      },
    ],
    violation: none,
  }
}

test "a report has the order, the takeovers and the delays" {
  expect report(Plan { commands: 3 }, sample(), is_summary: false) == """
    Faults
      at 3.0ms   pilot is down for good
      at 20.0ms  follower1 pauses for 1000.0ms

    Execution order
         command  entry   sent   delay  answered by
      1  obs1#2   P1     0.3ms  17.9ms  copilot      first in a cycle
      2  obs1#1   C2     1.0ms       -  nobody

    Takeovers
      at 15.0ms  copilot took over P1 and kept obs1#2: a replica had accepted that
      at 16.0ms  copilot took back C1 and made it a no-op: its owner hadn't committed it

    Summary
      answered   1 of 3
      executed   pilot 0, copilot 2, follower1 1
      cycles     1
      takeovers  2 (1 kept, 1 no-op)
      delays     median 17.9ms, 99th percentile 17.9ms, longest 17.9ms

    Stalled, and gave up at 2000.0ms. The replicas agree on one order, and no command ran twice.

    """
}

test "a broken rule takes the place of the verdict" {
  expect verdict(Outcome { ..sample(), violation: :executed_twice })
    == "A RULE WAS BROKEN: a command was executed twice."
}

test describe_delays {
  []                                => "none"
  [1ms, 2ms, 9ms]                   => "median 2.0ms, 99th percentile 9.0ms, longest 9.0ms"
  List.filled_by(200, n => n * 1ms) => "median 99.0ms, 99th percentile 197.0ms, longest 199.0ms"
}

// Two of its five commands were answered, one more ran, one was only sent and one never was.
fn scripted_sample() -> (Plan, Outcome) {
  script =
    Script.read("0s ann claim\n9ms bob release\n1ms ann slew M31\n2ms ann expose\n0s cy claim")
  [claimed, released, slewed, _, rival] =
    script.cues.map(cue => cue.command) else panic("five lines")
  order = [
    Execution { command: claimed, entry: p(1) },
    Execution { command: rival, entry: c(1) },
    Execution { command: slewed, entry: p(2) },
  ]
  choice = Choice { value: :run(Placement { command: rival, after: 1 }), reason: :accepted }
  outcome = Outcome {
    ..sample(),
    order,
    executed: [3, 2, 1],
    logbook: Logbook.of(order.map(execution => execution.command)),
    trips: Map.of_pairs([
      (claimed, Trip { sent: 0s, answer: Answer { delay: 7ms, leader: 0 } }),
      (rival, Trip { sent: 0s }),
      (slewed, Trip { sent: 7ms, answer: Answer { delay: 4ms, leader: 0 } }),
      (released, Trip { sent: 9ms }),
    ]),
    faults: [],
    takeovers: [Takeover { at: 5ms, leader: 0, entry: c(1), choice }],
  }

  (Plan { script }, outcome)
}

test "a scripted night's report has its observers' names, its logbook and its lateness" {
  (plan, outcome) = scripted_sample()
  expect report(plan, outcome, is_summary: false) == """
    Execution order
         command  entry   sent  delay  answered by
      1  ann#1    P1     0.0ms  7.0ms  pilot
      2  cy#1     C1     0.0ms      -  nobody
      3  ann#2    P2     7.0ms  4.0ms  pilot

    Takeovers
      at 5.0ms  pilot took over C1 and kept cy#1: a replica had accepted that

    Logbook
      ann#1 claim -> ok
      cy#1 claim -> refused: held by ann
      ann#2 slew M31 -> ok
      bob#1 release -> not run
      ann#3 expose -> not run
      Telescope: target M31, filter clear, frames 0, held by ann

    Summary
      answered   2 of 5
      executed   pilot 3, copilot 2, follower1 1
      cycles     0
      takeovers  1 (1 kept, 0 no-op)
      delays     median 4.0ms, 99th percentile 7.0ms, longest 7.0ms
      lateness   median 7.0ms, 99th percentile 10.0ms, longest 10.0ms

    Stalled, and gave up at 2000.0ms. The replicas agree on one order, and no command ran twice.

    """
}

test "a scripted night's summary has the lateness, and no logbook" {
  (plan, outcome) = scripted_sample()
  summary = report(plan, outcome, is_summary: true)
  expect summary.starts_with("Summary\n") and summary.contains("\n  lateness   median 7.0ms")
}
