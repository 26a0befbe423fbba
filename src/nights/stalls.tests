// When a night is given up, and what it then reports.
import random
import server/scenarios
import ../entries { ReplicaId, Side }
import ../machine { Fault }
import ../main { expect_logbook, expect_report }
import ../plan { Plan }
import ../script { Script }
import ../simulation { run_night }
import ../span { random_span }
import ./checks { expect_complete }
import ./draws { random_script }

test "a night without a network stalls" {
  outcome = run_night(Plan { loss: 100, patience: 1s })
  expect outcome.is_stalled and outcome.order == [] and outcome.violation is none
}

test "a night that outlasts the clock is given up" {
  ages = 24h * 365 * 30_000
  expect run_night(Plan { gap: ages, latency: ages, patience: ages }).is_stalled
}

test "the night stalls without a leader or without a majority, and goes on when they return" {
  plan = Plan { patience: 1s }
  down: List<ReplicaId> = each([0, 1], [1, 2])
  lost = down.map(replica => Fault { kind: :crash, replica, from: 15ms })
  outcome = run_night(plan, lost)
  expect outcome.is_stalled and outcome.violation is none
  expect_complete(plan, run_night(plan, lost.map(fault => Fault { ..fault, length: 3s })))
}

test "a slow machine doesn't excuse a night whose commands are unanswered, or left on no machine" {
  plan = Plan { clients: 1, commands: 1, gap: 0s, slow_by: 1h, patience: 1s }
  slow = Fault { kind: :slow, replica: 2, from: 0s }
  (from, executed) = each((0s, [0, 0, 0]), (100ms, [1, 1, 0]))
  lost = Side.all.map(side => Fault { kind: :crash, replica: side.replica(), from })
  outcome = run_night(plan, lost + [slow])
  expect outcome.is_stalled and outcome.executed == executed
}

test "a night without leaders has this exact report" with scenarios {
  options = "--commands 2 --patience 1s --crash pilot@0s --crash copilot@0s"
  expect_report(options, exit_code: 1, """
    Faults
      at 0.0ms  pilot is down for good
      at 0.0ms  copilot is down for good

    Summary
      answered   0 of 2
      executed   pilot 0, copilot 0, follower1 0
      cycles     0
      takeovers  0 (0 kept, 0 no-op)
      delays     none

    Stalled, and gave up at 1003.5ms. The replicas agree on one order, and no command ran twice.
    """)
}

test "waiting for a scripted time is never a stall, but waiting for an answer is" {
  plan = Plan { script: Script.read("5s ann claim\n10s ann release\n20s bob claim"), patience: 1s }
  expect_complete(plan, run_night(plan))

  outcome = run_night(Plan { ..plan, loss: 100 })
  expect outcome.is_stalled and outcome.ended == 21s
  expect outcome.trips.values().map(trip => trip.sent) == [5s, 20s]
}

test "a night that stalls halfway through its script passes the audit" (seed: u64) {
  var rng = random.new(seed)
  plan = Plan { script: random_script(edit rng), loss: 10, patience: 100ms }
  faults =
    [0, 1, 2].map(replica => Fault { kind: :crash, replica, from: random_span(edit rng, 80ms) })
  outcome = run_night(plan, faults)
  expect outcome.violation is none and outcome.logbook.results.size == outcome.order.size
}

test "what a stalled night didn't run follows in the script's order" with scenarios {
  options = "--crash pilot@2500ms --crash copilot@2500ms"
  script = """
    0s ann claim
    1s ann slew M31
    2s ann expose
    5s bob claim
    3s ann expose
    4s ann release
    """
  expect_logbook(options, script, exit_code: 1, """
    ann#1 claim -> ok
    ann#2 slew M31 -> ok
    ann#3 expose -> frame 1: M31, filter clear
    bob#1 claim -> not run
    ann#4 expose -> not run
    ann#5 release -> not run
    Telescope: target M31, filter clear, frames 1, held by ann
    """)
}
