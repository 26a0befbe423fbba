// What the tests of whole nights expect of an outcome.
import ../plan { Plan }
import ../script { Script }
import ../simulation { Outcome }

pub fn longest_delay(outcome: Outcome) -> Duration {
  outcome.trips.values().filter_map(trip => trip.answer?.delay).max() else 0s
}

// Every command ran on every machine that isn't lost for good, and none ran before one that had
// been answered by the time it was sent.
pub fn expect_complete(plan: Plan, outcome: Outcome) {
  expect outcome.violation is none
  expect not outcome.is_stalled
  expect outcome.order.size == plan.command_count() and outcome.trips.size == plan.command_count()
  lost = outcome.faults.filter(fault => fault.kind != :slow and fault.length is none)
  for id, count in outcome.executed {
    expect count == plan.command_count() or lost.any(fault => fault.replica == id)
  }

  var latest_sent = 0s
  for execution in outcome.order {
    trip = outcome.trips[execution.command.unstamped()]
    expect execution.command.sent == trip.sent
    latest_sent = max(latest_sent, trip.sent)
    expect trip.answer is some(answer) and trip.sent + answer.delay >= latest_sent
  }
}

// Each of the script's commands ran, and was sent at its time or on its observer's last answer.
pub fn expect_follows(script: Script, outcome: Outcome) {
  expect Set.of(outcome.order.map(execution => execution.command.unstamped()))
    == Set.of(script.cues.map(cue => cue.command))
  var last_answers = List.filled(script.observer_count(), 0s)
  for cue in script.cues {
    trip = outcome.trips[cue.command]
    expect trip.sent == max(cue.at, last_answers[cue.command.client])
    last_answers[cue.command.client] = trip.sent + (trip.answer?.delay else panic("no answer"))
  }
}
