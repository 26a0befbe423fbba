// The simulator itself. The rules that a whole night has to keep are tested in nights/.
import ./nights/checks { expect_complete, longest_delay }
import ./samples { command, p, run }
import ./script { Script }

// Plans

test "a quiet night needs no takeovers" (seed: Int) {
  plan = Plan { seed, clients: 3, commands: 40 }
  outcome = run_night(plan)
  expect_complete(plan, outcome)
  expect outcome.executed == [40, 40, 40]
  expect outcome.takeovers == []
  expect longest_delay(outcome) < 15ms
}

test "a seed gives the same night again, and another seed doesn't" {
  expect run_night(Plan { loss: 20 }) == run_night(Plan { loss: 20 })
  expect run_night(Plan { seed: 1 }) != run_night(Plan { seed: 2 })
}

test "odd plans finish" {
  plan = each(
    Plan { commands: 0 },
    Plan { clients: 20, commands: 3 },
    Plan { clients: Int.max_value(), commands: 3 },
    Plan { latency: 0s, gap: 0s, takeover_after: 0s },
    Plan { latency: 2s, takeover_after: 0s },
    Plan { gap: 3s, patience: 1s, commands: 4 },
    Plan { replicas: 4, loss: 60 },
  )
  expect_complete(plan, run_night(plan))
}

// Faults

// The bounds in nights/ would mean little if the faults had no teeth.
test "a slow machine delays each message that it sends or receives" {
  (replica, delay) = each((0, 8ms), (2, 4ms))
  plan = Plan { clients: 1, commands: 1, latency: 0s, slow_by: 2ms }
  faults = [Fault { kind: :crash, replica: 1, from: 0s }, Fault { kind: :slow, replica, from: 0s }]
  expect longest_delay(run_night(plan, faults)) == delay
}

test "a timer that was set before a crash does nothing after it" {
  (crashes, is_live) = each((0, false), (1, true))
  var night = Simulation(Plan {}, [])
  crash = Fault { kind: :crash, replica: 2, from: 0s, length: 1ms }
  night.begin(crash)
  night.end(crash)
  night.agenda = Agenda.new()
  night.handle(:ring(2, crashes, :heartbeat))
  expect (night.agenda.next() is not none) == is_live
}

// The audit

test "the outcome has the audit of every replica, and of the answers" {
  var night = Simulation(Plan {}, [])
  expect night.outcome().violation is none
  night.answered.push(command(1))
  expect night.outcome().violation == :answer_lost

  // The first and last replicas are told of commits that no leader sent.
  night.run_replica(0, :message(1, :commit(p(2), run(1, after: 0))))
  night.run_replica(2, :message(1, :commit(p(2), run(2, after: 0))))
  expect night.outcome().violation == :entry_changed
}

test "the outcome's audit sees each answer, even after the first" {
  script = Script.read("0s ann claim")
  var night = Simulation(Plan { script }, [])
  while not night.is_finished() {
    night.handle(night.agenda.next() else panic("nothing is due"))
  }

  expect night.outcome().violation is none
  night.on_answer(Told { command: script.cues[0].command, result: :refused(:not_claimed) }, 0)
  expect night.outcome().violation == :wrong_result
}
