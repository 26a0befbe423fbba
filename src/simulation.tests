import ./machine { FaultKind }
import ./nights/checks { expect_complete, expect_follows, longest_delay }
import ./nights/draws {
  Replicas, UpToNine, absence, any_span, random_script, troubles, varied_plan,
}
import ./plan { Percent }
import ./samples { command, everyone, p, run }
import ./script { Script }

test "a quiet night needs no takeovers" (seed: Int) {
  plan = Plan { seed, clients: 3, commands: 40 }
  outcome = run_night(plan)
  expect_complete(plan, outcome)
  expect outcome.executed == [40, 40, 40]
  expect outcome.takeovers == []
  expect longest_delay(outcome) < 15ms
}

test "a seed gives the same night again, and another seed doesn't" {
  expect run_night(Plan { loss: 20 }) == run_night(Plan { loss: 20 })
  expect run_night(Plan { seed: 1 }) != run_night(Plan { seed: 2 })
}

test "odd plans finish" {
  plan = each(
    Plan { commands: 0 },
    Plan { clients: 20, commands: 3 },
    Plan { clients: Int.max_value(), commands: 3 },
    Plan { latency: 0s, gap: 0s, takeover_after: 0s },
    Plan { latency: 2s, takeover_after: 0s },
    Plan { gap: 3s, patience: 1s, commands: 4 },
    Plan { replicas: 4, loss: 60 },
  )
  expect_complete(plan, run_night(plan))
}

test "the outcome has the audit of every replica, and of the answers" {
  var night = Simulation(Plan {}, [])
  expect night.outcome().violation is none
  night.answered.push(command(1))
  expect night.outcome().violation == :answer_lost

  // The first and last replicas are told of commits that no leader sent.
  night.run_replica(0, :message(1, :commit(p(2), run(1, after: 0))))
  night.run_replica(2, :message(1, :commit(p(2), run(2, after: 0))))
  expect night.outcome().violation == :entry_changed
}

// The bounds below would mean little if the faults had no teeth.
test "a slow machine delays each message that it sends or receives" {
  (replica, delay) = each((0, 8ms), (2, 4ms))
  plan = Plan { clients: 1, commands: 1, latency: 0s, slow_by: 2ms }
  faults = [Fault { kind: :crash, replica: 1, from: 0s }, Fault { kind: :slow, replica, from: 0s }]
  expect longest_delay(run_night(plan, faults)) == delay
}

test "a timer that was set before a crash does nothing after it" {
  (crashes, is_live) = each((0, false), (1, true))
  var night = Simulation(Plan {}, [])
  crash = Fault { kind: :crash, replica: 2, from: 0s, length: 1ms }
  night.begin(crash)
  night.end(crash)
  night.agenda = Agenda.new()
  night.handle(:ring(2, crashes, :heartbeat))
  expect (night.agenda.next() is not none) == is_live
}

test "chaos strikes every machine in every way, for up to ten resend periods" {
  var rng = random.new(1)
  faults = Plan { replicas: 5, chaos: 300 }.random_faults(edit rng)
  expect Set.of(faults.map(fault => (fault.replica, fault.kind))).size == 5 * 3
  lengths = faults.filter_map(fault => fault.length)
  expect lengths.size == 300 and lengths.max() is some(longest) and 190ms < longest <= 200ms
}

test "a script is followed through any mix of faults that end" (
  seed: u64,
  replicas: Replicas,
  loss: Percent,
) {
  var rng = random.new(seed)
  script = random_script(edit rng)
  plan = Plan { seed: rng.below(1_000_000), replicas, script, chaos: 8, loss: loss / 2 }
  outcome = run_night(plan)
  expect_complete(plan, outcome)
  expect_follows(script, outcome)
}

test "a script with no commands is a finished night, whatever its chaos" {
  plan = Plan { script: Script.read(""), chaos: each(0, 5), patience: each(0s, 1s) }
  expect_complete(plan, run_night(plan))
}

test "chaos begins within 20ms of a scripted time, and comes to each of them" {
  times = [5ms, 90s, 8h]
  script = Script.read(times.map(at => "{at} ann claim").join("\n"))
  var rng = random.new(1)
  starts = Plan { script, chaos: 300 }.random_faults(edit rng).map(fault => fault.from)
  expect starts.size == 300
  expect starts.all(from => from >= 0s and times.any(at => (from - at).abs() <= 20ms))
  expect times.all(at => starts.any(from => (from - at).abs() <= 20ms))
}

test "the outcome's audit sees each answer, even after the first" {
  script = Script.read("0s ann claim")
  var night = Simulation(Plan { script }, [])
  while not night.is_finished() {
    night.handle(night.agenda.next() else panic("nothing is due"))
  }

  expect night.outcome().violation is none
  night.on_answer(Told { command: script.cues[0].command, result: :refused(:not_claimed) }, 0)
  expect night.outcome().violation == :wrong_result
}

test "a command is stamped when it's first sent, however often it's resent or late it runs" {
  script = Script.read("1s ann claim\n2s ann release\n3s bob claim")
  (kind, answered) = each((FaultKind.crash, 5025ms), (FaultKind.pause, 5s))
  faults = [0, 1].map(replica => Fault { kind, replica, from: 0s, length: 5s })
  outcome = run_night(Plan { script, latency: 0s }, faults)
  stamps = outcome.order.map(execution => execution.command.sent).sorted()
  expect stamps == [1s, 3s, answered]
}

// Works out who holds the telescope from the results alone, and how long it has been idle from when
// the observers sent their commands. Returns how often the telescope was taken.
fn expect_taken_when_idle(outcome: Outcome, limit: Duration) -> Int {
  var holder: Size? = none, last_sent = Map<Size, Duration>(), taken = 0
  for command, result in outcome.logbook.results {
    sent = outcome.trips[command.unstamped()].sent
    if holder is some(held_by) and held_by != command.client {
      is_due = command.action == :claim and sent >= last_sent[held_by] + limit
      expect result == if is_due { :taken_from(held_by) } else { :refused(:held_by(held_by)) }
      if is_due { taken += 1 }
    } else if command.action == :claim {
      expect result == :ok
    }

    last_sent[command.client] = sent
    if result is not :refused(_) {
      holder = if command.action == :release { none } else { command.client }
    }
  }

  taken
}

fn idle_night(replicas: Size, loss: Percent, edit rng: random.Rng) -> Int {
  idle_limit = [1us, 5ms, 10ms, 60ms][rng.below(4)]
  script = random_script(edit rng)
  plan = Plan { seed: rng.below(1_000_000), replicas, script, idle_limit, chaos: 8, loss }
  outcome = run_night(plan)
  expect_complete(plan, outcome)
  expect_follows(script, outcome)
  expect_taken_when_idle(outcome, idle_limit)
}

test "rivals take the telescope just when its holder is idle, through any mix of faults that end" (
  seed: u64,
  replicas: Replicas,
  loss: Percent,
) {
  var rng = random.new(seed)
  _ = idle_night(replicas, loss / 2, edit rng)
}

test "such nights do have the telescope taken" {
  var rng = random.new(1), taken = 0
  for _ in 0..10 { taken += idle_night(3, 10, edit rng) }
  expect taken >= 10
}

test "of two claims at one instant, only one takes an idle telescope" (seed: Int) {
  script = Script.read("0s ann claim\n1s bob claim\n1s cy claim")
  plan = Plan { seed, script, idle_limit: 1s }
  outcome = run_night(plan)
  expect_complete(plan, outcome)
  expect expect_taken_when_idle(outcome, 1s) == 1
}
