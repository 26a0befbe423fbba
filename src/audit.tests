import ./samples { c, command, p, run }

const first = Execution { command: command(1), entry: p(1) }
const second = Execution { command: command(2), entry: c(1) }

// Audits two replicas that hold a cycle of P1 and C1, unless the second has another value for C1.
fn verdict(
  ours: [Execution],
  theirs: [Execution],
  their_c1: Value = run(2, after: 1),
) -> Violation? {
  var our_logs = Logs(), their_logs = Logs()
  our_logs.commit(p(1), run(1, after: 1))
  our_logs.commit(c(1), run(2, after: 1))
  their_logs.commit(c(1), their_c1)
  audit(
    [Record { logs: our_logs, order: ours }, Record { logs: their_logs, order: theirs }],
    [command(1)],
  )
}

test "a replica may be behind" {
  expect verdict([first, second], [first]) is none
  expect verdict([], [first, second]) is none
}

test "each broken rule is noticed" {
  expect verdict([first, second], [second]) == :orders_differ
  expect verdict([first, Execution { ..second, command: command(1) }], []) == :executed_twice
  expect verdict([second, first], []) == :pilot_overtaken
  expect verdict([first], [], their_c1: :no_op) == :entry_changed
  expect verdict([second], []) == :answer_lost
}
