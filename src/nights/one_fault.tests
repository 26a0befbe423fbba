// One faulty machine never stalls the night, and holds no command up for more than 25ms.
import random
import server/scenarios { run_command }
import ../machine { Fault, FaultKind }
import ../main { with_tool }
import ../plan { Plan }
import ../simulation { run_night }
import ../span { random_span }
import ./checks { expect_complete, expect_follows, longest_delay }
import ./draws { Replicas, random_script, troubles, varied_plan }

type Moments = u16 where it <= 50_000
type ManyReplicas = Size where 3 <= it <= 25

// Repeats a crash, as in `--crash pilot@4ms+7ms --crash pilot@13ms+7ms`.
fn crashes(who: Str, count: Size, first: Duration, period: Duration, length: Duration) -> Text {
  List.filled_by(count, n => "--crash {who}@{(first + period * n).ms()}ms+{length}").join(" ")
}

fn longest_delay_ms(summary: Str) -> F64? {
  (_, rest) = summary.cut_text("longest ")
  (number, _) = (try rest).cut_text("ms")
  number.to_float()
}

// The bound

// The bound is the takeover timeout of 10ms, and ten messages that take at most 1.5ms each: one
// from the client, two round trips to commit, two to take over, and one back.
test "no one machine holds a command up for long, whatever befalls it" (
  seed: Int,
  replicas: Replicas,
  kind: FaultKind,
  victim: u8,
  micros: Moments,
  is_forever: Bool,
) {
  plan = Plan { seed, replicas, clients: 3, commands: 60, gap: 2ms }
  length: Duration? = if is_forever { none } else { 100ms }
  fault = Fault { kind, replica: Int(victim) % replicas, from: Int(micros) * 1us, length }
  outcome = run_night(plan, [fault])
  expect_complete(plan, outcome)
  expect longest_delay(outcome) <= 25ms
}

test "no one machine holds a command up for longer by failing many times, in many ways" (
  seed: u64,
  replicas: Replicas,
) {
  set_time_limit(120s)
  var rng = random.new(seed)
  for victim in [0, 1, 0, 1, 0, 1, 2] {
    plan = varied_plan(replicas, edit rng)
    outcome = run_night(plan, troubles(victim, edit rng))
    expect_complete(plan, outcome)
    expect longest_delay(outcome) <= 25ms
  }
}

// A night's work grows with replicas times observers, so the small clusters get the largest crowds.
test "the bound also holds with many replicas or many observers, whichever machine fails" (
  seed: u64,
  replicas: ManyReplicas,
) {
  set_time_limit(120s)
  var rng = random.new(seed)
  for victim in [0, 1, rng.between(2, replicas - 1)] {
    clients = rng.between(6, 300 / replicas)
    plan = Plan { ..varied_plan(replicas, edit rng), clients, commands: 5 * clients }
    outcome = run_night(plan, troubles(victim, edit rng))
    expect_complete(plan, outcome)
    expect longest_delay(outcome) <= 25ms
  }
}

test "no one machine holds a scripted command up for long" (seed: u64, replicas: Replicas) {
  set_time_limit(120s)
  var rng = random.new(seed)
  for victim in [0, 1, 0, 1, 2] {
    script = random_script(edit rng)
    plan = Plan { ..varied_plan(replicas, edit rng), script }
    outcome = run_night(plan, troubles(victim, edit rng))
    expect_complete(plan, outcome)
    expect_follows(script, outcome)
    expect longest_delay(outcome) <= 25ms
  }
}

test "a leader that restarts and falters again holds no command up for long" with scenarios {
  arguments: Text = each(
    crashes("copilot", 60, first: 5ms, period: 17ms, length: 15ms),
    "--crash copilot@4ms+13ms --crash copilot@18ms --patience 40ms",
    "--clients 10 --commands 100 --crash copilot@11ms+5ms --slow copilot@16ms --slow-by 10ms",
    "--clients 10 --commands 100 " + crashes("pilot", 10, first: 4ms, period: 9ms, length: 7ms),
    "--seed 184 --commands 6 --crash copilot@4ms+13ms --pause copilot@18ms --patience 40ms",
  )
  with_tool(() => {
    result = run_command("--summary {arguments}")
    expect result.exit_code == 0
    expect longest_delay_ms(result.stdout) is some(longest) and longest <= 25.0
  })
}

test "without takeovers, a paused leader does stall the night" {
  plan = Plan { clients: 4, commands: 60, gap: 0s }
  pause = Fault { kind: :pause, replica: each(0..2), from: 20ms, length: 500ms }
  expect longest_delay(run_night(Plan { ..plan, takeover_after: 1h }, [pause])) > 450ms
  outcome = run_night(plan, [pause])
  expect longest_delay(outcome) <= 25ms and outcome.takeovers != []
  expect outcome.executed == [60, 60, 60]
}

// A machine that stays behind for longer than the patience

// However a machine ends up, it doesn't matter that it would take longer than anyone will wait.
test "no one machine stalls the night, however slow it is and however short the patience" (
  seed: u64,
  replicas: Replicas,
  last_kind: FaultKind,
) {
  set_time_limit(120s)
  var rng = random.new(seed)
  for victim in [0, 1, 2] {
    plan = Plan {
      ..varied_plan(replicas, edit rng),
      slow_by: random_span(edit rng, [100ms, 1s, 1000h][rng.below(3)]),
      patience: 50ms + random_span(edit rng, 500ms),
    }

    last = Fault { kind: last_kind, replica: victim, from: random_span(edit rng, 100ms) }
    outcome = run_night(plan, troubles(victim, edit rng) + [last])
    expect not outcome.is_stalled and outcome.violation is none
    expect longest_delay(outcome) <= 25ms
    for id, count in outcome.executed { expect id == victim or count == plan.commands }
  }
}

test "a machine that's slower than the patience doesn't stall the night" with scenarios {
  (arguments, executed) = each(
    ("--slow pilot@0s --slow-by 100s", "pilot 0, copilot 12, follower1 12"),
    ("--slow follower1@0s --commands 2 --patience 40ms", "pilot 2, copilot 2, follower1 0"),
  )
  with_tool(() => {
    result = run_command("--summary {arguments}")
    expect result.exit_code == 0 and result.stdout.contains("Finished at")
    expect result.stdout.contains("executed   {executed}\n")
  })
}
