// A command that's first sent while both leaders are out runs before all that are sent later.
import random
import server/scenarios
import ../machine { Fault }
import ../main { expect_logbook, expect_script_report }
import ../plan { Plan }
import ../samples { everyone }
import ../script { Script }
import ../simulation { run_night }
import ./checks { expect_complete }
import ./draws { UpToNine, absence, any_span }

// Both leaders are out from `from` until `until`, when one or both return. Any follower may be out
// too, but a majority is up from then on.
fn leaderless(
  replicas: Size,
  from: Duration,
  until: Duration,
  edit rng: random.Rng,
) -> List<Fault> {
  var late = rng.sample(everyone(replicas)[..2], if rng.chance(0.7) { 1 } else { 0 })
  late.append(rng.sample(everyone(replicas)[2..], rng.between(0, (replicas - 1) / 2 - late.size)))
  var faults = List<Fault>()
  for id in everyone(replicas) {
    if id >= 2 and rng.chance(0.5) { continue }
    back: Duration? = if not late.has(id) {
      until
    } else if rng.chance(0.25) {
      none
    } else {
      until + any_span(edit rng)
    }

    faults.append(absence(id, max(from - any_span(edit rng), 0s), back, edit rng))
  }

  faults
}

// Observers who each begin near one of these times, and send a few commands in a row.
fn script_around(times: [Duration], edit rng: random.Rng) -> Script {
  var text = ""
  for observer in 0..rng.between(2, 12) {
    near = times[rng.below(times.size)]
    at = max(near + any_span(edit rng) * [-1, 1][rng.below(2)], 0s)
    text.add("{at} o{observer} claim\n".repeat(rng.between(1, 3)))
  }

  Script.read(text)
}

test "a command that's first sent while both leaders are out runs before all that are sent later" (
  seed: u64,
  replicas: UpToNine,
) {
  set_time_limit(120s)
  var rng = random.new(seed)
  for _ in 0..5 {
    from = any_span(edit rng)
    until = from + any_span(edit rng)
    script = script_around([from, until], edit rng)
    plan = Plan { seed: rng.below(1_000_000), replicas, script }
    outcome = run_night(plan, leaderless(replicas, from, until, edit rng))
    expect_complete(plan, outcome)

    var latest_sent = 0s
    for execution in outcome.order {
      sent = outcome.trips[execution.command.unstamped()].sent
      if from <= sent <= until { expect latest_sent <= sent + 2ms }
      latest_sent = max(latest_sent, sent)
    }
  }
}

test "a holder whose command waited for the leaders keeps the telescope" with scenarios {
  options = "--idle-limit 30m --crash pilot@28m+4m --crash copilot@28m+4m --seed 2"
  script = """
    0s ann claim
    0s ann slew M31
    29m ann expose
    31m bob claim
    33m ann expose
    """
  expect_logbook(options, script, exit_code: 0, """
    ann#1 claim -> ok
    ann#2 slew M31 -> ok
    ann#3 expose -> frame 1: M31, filter clear
    bob#1 claim -> refused: held by ann
    ann#4 expose -> frame 2: M31, filter clear
    Telescope: target M31, filter clear, frames 2, held by ann
    """)
}

test "a release that waited for the leaders runs before a later claim" with scenarios {
  options = "--crash pilot@9m+4m --crash copilot@9m+4m --seed 3"
  script = """
    0s ann claim
    0s ann slew M31
    10m ann release
    11m bob claim
    11m bob expose
    """
  expect_logbook(options, script, exit_code: 0, """
    ann#1 claim -> ok
    ann#2 slew M31 -> ok
    ann#3 release -> ok
    bob#1 claim -> ok
    bob#2 expose -> frame 1: M31, filter clear
    Telescope: target M31, filter clear, frames 1, held by bob
    """)
}

test "a command that's sent just as the only leader returns doesn't jump the queue" with scenarios {
  options = "--idle-limit 10s --replicas 5 --pause pilot@5s --crash copilot@5s+25s"
  script = """
    0s ann claim
    1s ann slew M42
    30s eve claim
    25s dee claim
    22s cy claim
    12s bob claim
    8s ann expose
    31s cy expose
    """
  expect_logbook(options, script, exit_code: 0, """
    ann#1 claim -> ok
    ann#2 slew M42 -> ok
    ann#3 expose -> frame 1: M42, filter clear
    bob#1 claim -> refused: held by ann
    cy#1 claim -> ok: taken from ann
    dee#1 claim -> refused: held by cy
    eve#1 claim -> refused: held by cy
    cy#2 expose -> frame 2: M42, filter clear
    Telescope: target M42, filter clear, frames 2, held by cy
    """)
}

test "a scripted night with an outage has this exact report" with scenarios {
  options = "--latency 0s --crash pilot@500ms+4500ms --crash copilot@500ms"
  script = """
    0s ann claim
    1s ann slew M31
    2s ann expose
    3s bob claim
    8s bob expose
    """
  expect_script_report(options, script, exit_code: 0, """
    Faults
      at 500.0ms  pilot is down for 4500.0ms
      at 500.0ms  copilot is down for good

    Execution order
         command  entry      sent     delay  answered by
      1  ann#1    P1        0.0ms     0.0ms  copilot      first in a cycle
      2  ann#2    P2     1000.0ms  4025.0ms  pilot
      3  bob#1    P3     3000.0ms  2025.0ms  pilot
      4  ann#3    P4     5025.0ms     0.0ms  pilot
      5  bob#2    P5     8000.0ms     0.0ms  pilot

    Logbook
      ann#1 claim -> ok
      ann#2 slew M31 -> ok
      bob#1 claim -> refused: held by ann
      ann#3 expose -> frame 1: M31, filter clear
      bob#2 expose -> refused: held by ann
      Telescope: target M31, filter clear, frames 1, held by ann

    Summary
      answered   5 of 5
      executed   pilot 5, copilot 1, follower1 5
      cycles     1
      takeovers  0 (0 kept, 0 no-op)
      delays     median 0.0ms, 99th percentile 4025.0ms, longest 4025.0ms
      lateness   median 2025.0ms, 99th percentile 4025.0ms, longest 4025.0ms

    Finished at 8000.0ms. The replicas agree on one order, and no command ran twice.
    """)
}
