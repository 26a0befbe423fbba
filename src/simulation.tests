fn Outcome.longest_delay(self) -> Duration {
  @trips.values().filter_map(trip => trip.answer?.delay).max() else 0s
}

// Every command ran, and none ran before one that had been answered by the time it was sent.
fn expect_complete(plan: Plan, outcome: Outcome) {
  expect outcome.violation is none
  expect not outcome.is_stalled
  expect outcome.order.size == plan.commands and outcome.trips.size == plan.commands
  var latest_sent = 0s
  for execution in outcome.order {
    trip = outcome.trips[execution.command]
    latest_sent = max(latest_sent, trip.sent)
    expect trip.answer is some(answer) and trip.sent + answer.delay >= latest_sent
  }
}

test "a quiet night needs no takeovers" (seed: Int) {
  plan = Plan { seed, clients: 3, commands: 40 }
  outcome = run_night(plan)
  expect_complete(plan, outcome)
  expect outcome.executed == [40, 40, 40]
  expect outcome.takeovers == []
  expect outcome.longest_delay() < 15ms
}

test "a seed gives the same night again, and another seed doesn't" {
  expect run_night(Plan { loss: 20 }) == run_night(Plan { loss: 20 })
  expect run_night(Plan { seed: 1 }) != run_night(Plan { seed: 2 })
}

test "odd plans finish" {
  plan = each(
    Plan { commands: 0 },
    Plan { clients: 20, commands: 3 },
    Plan { latency: 0s, gap: 0s, takeover_after: 0s },
    Plan { latency: 2s, takeover_after: 0s },
    Plan { gap: 3s, patience: 1s, commands: 4 },
    Plan { replicas: 4, loss: 60 },
  )
  expect_complete(plan, run_night(plan))
}

test "a night without a network stalls" {
  outcome = run_night(Plan { loss: 100, patience: 1s })
  expect outcome.is_stalled and outcome.order == [] and outcome.violation is none
}
