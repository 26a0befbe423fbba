// One leader and a majority finish the night, and answer within 5 seconds once its trouble is over.
import random
import server/scenarios { run_command }
import ../entries { Side }
import ../machine { Fault, FaultKind }
import ../main { expect_report, with_tool }
import ../plan { Percent, Plan }
import ../samples { everyone }
import ../simulation { run_night }
import ../span { random_span }
import ./checks { expect_complete, longest_delay }
import ./draws { Replicas, UpToNine, absence, any_span, troubles, varied_plan }

// Trouble that ends at `until`, and leaves a leader and a majority up. A leader falters just before
// most machines get a fault of this kind, so that a takeover is held up and the leaders vie for it.
fn long_trouble(
  replicas: Size,
  kind: FaultKind,
  until: Duration,
  edit rng: random.Rng,
) -> List<Fault> {
  falters = random_span(edit rng, 20ms)
  var faults = absence(rng.below(2), falters, falters + 30ms, edit rng)
  from = falters + random_span(edit rng, 15ms)
  for replica in 0..replicas {
    if rng.chance(if replica < 2 { 0.1 } else { 0.9 }) {
      faults.push(Fault { kind, replica, from, length: until - from })
    }

    if rng.chance(0.1) {
      start = random_span(edit rng, until)
      length = random_span(edit rng, until - start)
      faults.push(Fault { kind: FaultKind.all[rng.below(3)], replica, from: start, length })
    }
  }

  // At the end, a leader is lost or comes straight back, and so may some followers be.
  followers = rng.sample(everyone(replicas)[2..], rng.between(0, (replicas - 1) / 2 - 1))
  for replica in rng.sample(everyone(replicas)[..2], 1) + followers {
    back: Duration? = if rng.chance(0.7) { none } else { until }
    faults.append(absence(replica, until - any_span(edit rng), back, edit rng))
  }

  faults
}

// Faults that end

test "every command runs once through any mix of faults that end" (
  seed: Int,
  replicas: Replicas,
  loss: Percent,
  is_hasty: Bool,
) {
  takeover_after = if is_hasty { 0s } else { 10ms }
  plan = Plan { seed, replicas, clients: 4, commands: 40, chaos: 8, loss: loss / 2, takeover_after }
  outcome = run_night(plan)
  expect_complete(plan, outcome)
  expect outcome.executed.all(count => count == 40)
}

test "a leader whose faults all end finishes the night, whenever the other is lost for good" (
  seed: u64,
  replicas: Replicas,
) {
  var rng = random.new(seed)
  for side in Side.all {
    plan = varied_plan(replicas, edit rng)
    faults = troubles(side.replica(), edit rng).filter(fault => fault.length is not none)
    lost = Fault {
      kind: :crash,
      replica: side.other().replica(),
      from: random_span(edit rng, 60ms),
    }

    expect_complete(plan, run_night(plan, faults + [lost]))
  }
}

test "a leader that restarts while the other is down for good finishes the night" with scenarios {
  with_tool(() => {
    expect run_command("--summary --crash pilot@5ms --crash copilot@5ms+10s").exit_code == 0
  })
}

// Several slow machines

test "leaders that can only reach a majority slowly still finish the night" with scenarios {
  arguments = each("--slow pilot@0s --crash follower1@0s", "--slow pilot@0s --slow follower1@0s")
  with_tool(() => {
    result = run_command("--summary --slow-by 1s {arguments}")
    expect result.exit_code == 0 and result.stdout.contains("answered   12 of 12")
  })
}

test "healthy leaders finish the night although their followers are slow" with scenarios {
  followers = each("--replicas 4", "--replicas 5 --slow follower3@0s")
  with_tool(() => {
    result =
      run_command("--summary --slow-by 60ms --slow follower1@0s --slow follower2@0s {followers}")
    expect result.exit_code == 0 and result.stdout.contains("answered   12 of 12")
    expect result.stdout.contains(" kept, 0 no-op)")
  })
}

// A command needs up to ten messages, and each may be slowed at both ends. The bound leaves five
// times that for the leaders to stop interrupting each other.
test "with a majority up, delays keep in proportion to the slowness, whoever is slow" (
  seed: u64,
  replicas: Replicas,
) {
  set_time_limit(120s)
  var rng = random.new(seed)
  slow_by = 500ms + random_span(edit rng, 1s)
  plan = Plan { ..varied_plan(replicas, edit rng), commands: 4, slow_by, patience: 100 * slow_by }
  down = rng.sample(everyone(replicas)[2..], rng.between(0, (replicas - 1) / 2))
  faults = everyone(replicas).filter(id => down.has(id) or rng.chance(0.5)).map(replica => Fault {
    kind: if down.has(replica) { :crash } else { :slow },
    replica,
    from: random_span(edit rng, 20ms),
  })

  outcome = run_night(plan, faults)
  expect_complete(plan, outcome)
  expect longest_delay(outcome) <= 100 * slow_by
}

test "a takeover that's very slow isn't mistaken for one that has stopped, even with heavy loss" {
  set_time_limit(120s)
  plan = Plan { seed: each(1..=4), commands: 4, loss: each(0, 70), slow_by: 10s, patience: 1000s }
  faults = [0, 2].map(replica => Fault { kind: :slow, replica, from: 0s })
  expect_complete(plan, run_night(plan, faults))
}

// The bound after a recovery

test "a cluster that has recovered answers within the bound, whatever its trouble was" (
  seed: u64,
  replicas: UpToNine,
) {
  set_time_limit(120s)
  var rng = random.new(seed)
  for kind in [FaultKind.slow, :slow, :slow, :crash, :pause] {
    plan = Plan { ..varied_plan(replicas, edit rng), slow_by: random_span(edit rng, 4s) }
    until = 1s + random_span(edit rng, if kind == :slow { plan.slow_by * 15 } else { 10s })
    faults = long_trouble(replicas, kind, until, edit rng)
    outcome = run_night(plan, faults)
    expect_complete(plan, outcome)

    bound = if faults.any(fault => fault.kind == :slow) { 5s + plan.slow_by * 2 } else { 5s }
    for _, trip in outcome.trips {
      expect trip.answer is some(answer)
        and trip.sent + answer.delay <= max(trip.sent, until) + bound
    }
  }
}

test "leaders that vie through a long outage don't wait long for each other afterward" {
  (lost, from) = (each(0..2), each(5ms, 8ms, 12ms))
  plan = Plan { replicas: 5, patience: 5s }
  outage = [2, 3, 4].map(replica => Fault { kind: :crash, replica, from, length: 1m })
  expect_complete(plan, run_night(plan, outage + [Fault { kind: :crash, replica: lost, from: 1m }]))
}

test "a cluster that recovers just as a leader fails finishes the night" with scenarios {
  set_time_limit(120s)
  arguments = each(
    "--seed 59 --slow-by 10s --slow follower1@0s+1m --slow follower2@0s+1m --slow follower3@0s+1m --crash pilot@1m",
    "--seed 330 --latency 20ms --crash follower1@60ms+4h --crash follower2@60ms+4h --crash follower3@60ms+4h --crash copilot@4h",
    "--seed 473 --patience 6s --crash follower1@6ms+2h --crash follower2@6ms+2h --crash follower3@6ms+2h --pause pilot@2h",
  )
  with_tool(() => {
    result = run_command("--summary --replicas 5 {arguments}")
    expect result.exit_code == 0 and result.stdout.contains("answered   12 of 12")
  })
}

test "a night that recovers from a slow minute has this exact summary" with scenarios {
  options = "--summary --replicas 5 --seed 64 --slow-by 10s --slow follower1@0s+1m --slow follower2@0s+1m --slow follower3@0s+1m --pause pilot@1m"
  expect_report(options, exit_code: 0, """
    Faults
      at 0.0ms      follower1 is slow for 60000.0ms
      at 0.0ms      follower2 is slow for 60000.0ms
      at 0.0ms      follower3 is slow for 60000.0ms
      at 60000.0ms  pilot pauses for good

    Summary
      answered   12 of 12
      executed   pilot 0, copilot 12, follower1 12, follower2 12, follower3 12
      cycles     1
      takeovers  2 (2 kept, 0 no-op)
      delays     median 3.9ms, 99th percentile 62046.6ms, longest 62046.6ms

    Finished at 62091.1ms. The replicas agree on one order, and no command ran twice.
    """)
}
