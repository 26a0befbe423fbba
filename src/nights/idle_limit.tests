// The telescope is only taken by a claim, and only from a holder who has been idle for the limit.
import random
import server/scenarios
import ../machine { Fault, FaultKind }
import ../main { expect_logbook }
import ../plan { Percent, Plan }
import ../script { Script }
import ../simulation { Outcome, run_night }
import ./checks { expect_complete, expect_follows }
import ./draws { Replicas, random_script }

const outage = "--idle-limit 1m --crash pilot@5s+5m --crash copilot@5s+5m"

// Works out who holds the telescope from the results alone, and how long it has been idle from when
// the observers sent their commands. Returns how often the telescope was taken.
fn expect_taken_when_idle(outcome: Outcome, limit: Duration) -> Int {
  var holder: Size? = none, last_sent = Map<Size, Duration>(), taken = 0
  for command, result in outcome.logbook.results {
    sent = outcome.trips[command.unstamped()].sent
    if holder is some(held_by) and held_by != command.client {
      is_due = command.action == :claim and sent >= last_sent[held_by] + limit
      expect result == if is_due { :taken_from(held_by) } else { :refused(:held_by(held_by)) }
      if is_due { taken += 1 }
    } else if command.action == :claim {
      expect result == :ok
    }

    last_sent[command.client] = sent
    if result is not :refused(_) {
      holder = if command.action == :release { none } else { command.client }
    }
  }

  taken
}

fn idle_night(replicas: Size, loss: Percent, edit rng: random.Rng) -> Int {
  idle_limit = [1us, 5ms, 10ms, 60ms][rng.below(4)]
  script = random_script(edit rng)
  plan = Plan { seed: rng.below(1_000_000), replicas, script, idle_limit, chaos: 8, loss }
  outcome = run_night(plan)
  expect_complete(plan, outcome)
  expect_follows(script, outcome)
  expect_taken_when_idle(outcome, idle_limit)
}

// Who takes the telescope, and when

test "a forgotten telescope goes to the next claim, with its target, filter and frames"
    with scenarios {
  script = """
    0s ann claim
    1m ann slew M31
    2m ann filter R
    3m ann expose
    # ann goes to bed
    40m bob claim
    41m bob expose
    42m ann expose
    43m bob release
    """
  expect_logbook("--idle-limit 30m", script, exit_code: 0, """
    ann#1 claim -> ok
    ann#2 slew M31 -> ok
    ann#3 filter R -> ok
    ann#4 expose -> frame 1: M31, filter R
    bob#1 claim -> ok: taken from ann
    bob#2 expose -> frame 2: M31, filter R
    ann#5 expose -> refused: held by bob
    bob#3 release -> ok
    Telescope: target M31, filter R, frames 2, held by nobody
    """)
}

test "only a claim takes the telescope, and a refused one doesn't wait in line" with scenarios {
  script = """
    0s ann claim
    10s ann slew M42
    40s bob claim
    60s bob claim
    80s bob slew M13
    85s bob release
    90s bob expose
    100s bob claim
    110s bob expose
    """
  expect_logbook("--idle-limit 1m", script, exit_code: 0, """
    ann#1 claim -> ok
    ann#2 slew M42 -> ok
    bob#1 claim -> refused: held by ann
    bob#2 claim -> refused: held by ann
    bob#3 slew M13 -> refused: held by ann
    bob#4 release -> refused: held by ann
    bob#5 expose -> refused: held by ann
    bob#6 claim -> ok: taken from ann
    bob#7 expose -> frame 1: M42, filter clear
    Telescope: target M42, filter clear, frames 1, held by bob
    """)
}

test "a repeated claim or a refused command starts the holder's idle time again" with scenarios {
  script = """
    0s ann claim
    50s ann claim
    90s bob claim
    100s ann expose
    140s bob claim
    170s bob claim
    """
  expect_logbook("--idle-limit 1m", script, exit_code: 0, """
    ann#1 claim -> ok
    ann#2 claim -> ok
    bob#1 claim -> refused: held by ann
    ann#3 expose -> refused: no target
    bob#2 claim -> refused: held by ann
    bob#3 claim -> ok: taken from ann
    Telescope: target none, filter clear, frames 0, held by bob
    """)
}

test "an idle holder loses nothing until somebody claims" with scenarios {
  script = """
    0s ann claim
    1m ann slew M51
    2m ann claim
    3m ann expose
    3m5s bob claim
    5m bob filter B
    """
  expect_logbook("--idle-limit 10s", script, exit_code: 0, """
    ann#1 claim -> ok
    ann#2 slew M51 -> ok
    ann#3 claim -> ok
    ann#4 expose -> frame 1: M51, filter clear
    bob#1 claim -> refused: held by ann
    bob#2 filter B -> refused: held by ann
    Telescope: target M51, filter clear, frames 1, held by ann
    """)
}

test "a new holder gets the whole limit, and the previous one can take the telescope back"
    with scenarios {
  script = """
    0s ann claim
    5s ann slew M1
    30s bob claim
    35s cy claim
    38s ann claim
    60s ann claim
    65s ann expose
    70s ann release
    2m cy claim
    """
  expect_logbook("--idle-limit 10s --replicas 5", script, exit_code: 0, """
    ann#1 claim -> ok
    ann#2 slew M1 -> ok
    bob#1 claim -> ok: taken from ann
    cy#1 claim -> refused: held by bob
    ann#3 claim -> refused: held by bob
    ann#4 claim -> ok: taken from bob
    ann#5 expose -> frame 1: M1, filter clear
    ann#6 release -> ok
    cy#2 claim -> ok
    Telescope: target M1, filter clear, frames 1, held by cy
    """)
}

test "without an idle limit, the telescope is never taken" with scenarios {
  script = """
    0s ann claim
    2h bob claim
    """
  expect_logbook("", script, exit_code: 0, """
    ann#1 claim -> ok
    bob#1 claim -> refused: held by ann
    Telescope: target none, filter clear, frames 0, held by ann
    """)
}

test "of two claims at one instant, only one takes an idle telescope" (seed: Int) {
  script = Script.read("0s ann claim\n1s bob claim\n1s cy claim")
  plan = Plan { seed, script, idle_limit: 1s }
  outcome = run_night(plan)
  expect_complete(plan, outcome)
  expect expect_taken_when_idle(outcome, 1s) == 1
}

// Idle time through faults

test "rivals take the telescope just when its holder is idle, through any mix of faults that end" (
  seed: u64,
  replicas: Replicas,
  loss: Percent,
) {
  var rng = random.new(seed)
  _ = idle_night(replicas, loss / 2, edit rng)
}

test "such nights do have the telescope taken" {
  var rng = random.new(1), taken = 0
  for _ in 0..10 { taken += idle_night(3, 10, edit rng) }
  expect taken >= 10
}

test "a command is stamped when it's first sent, however often it's resent or late it runs" {
  script = Script.read("1s ann claim\n2s ann release\n3s bob claim")
  (kind, answered) = each((FaultKind.crash, 5025ms), (FaultKind.pause, 5s))
  faults = [0, 1].map(replica => Fault { kind, replica, from: 0s, length: 5s })
  outcome = run_night(Plan { script, latency: 0s }, faults)
  stamps = outcome.order.map(execution => execution.command.sent).sorted()
  expect stamps == [1s, 3s, answered]
}

test "replicas that catch up long afterward agree on when the limit passed" with scenarios {
  fault =
    each("", "--pause follower1@0s+5m", "--crash pilot@30s+5m", "--slow copilot@0s --slow-by 30s")
  script = """
    0s ann claim
    59s bob claim
    1m cy claim
    119999ms bob claim
    """
  expect_logbook("--idle-limit 1m {fault}", script, exit_code: 0, """
    ann#1 claim -> ok
    bob#1 claim -> refused: held by ann
    cy#1 claim -> ok: taken from ann
    bob#2 claim -> refused: held by cy
    Telescope: target none, filter clear, frames 0, held by cy
    """)
}

test "a holder that's catching up on its script after an outage isn't idle" with scenarios {
  script = """
    0s ann claim
    10s ann slew M31
    20s ann expose
    5m30s bob claim
    """
  expect_logbook(outage, script, exit_code: 0, """
    ann#1 claim -> ok
    ann#2 slew M31 -> ok
    ann#3 expose -> frame 1: M31, filter clear
    bob#1 claim -> refused: held by ann
    Telescope: target M31, filter clear, frames 1, held by ann
    """)
}

test "a claim that was sent too early is refused, however long an outage holds it up"
    with scenarios {
  expect_logbook(outage, "0s ann claim\n10s bob claim\n", exit_code: 0, """
    ann#1 claim -> ok
    bob#1 claim -> refused: held by ann
    Telescope: target none, filter clear, frames 0, held by ann
    """)
}
