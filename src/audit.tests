import ./entries { EntryId, Placement }
import ./samples { c, command, p, run }
import ./telescope { Action, Word, clear_filter }

const first = Execution { command: command(1), entry: p(1) }
const second = Execution { command: command(2), entry: c(1) }

const actions: List<Action> = [:claim, :slew(Word(1)), :expose]
const commands = List.filled_by(3, n => Command { ..command(n), action: actions[n] })

fn logs_with(commits: [(EntryId, Value)]) -> Logs {
  var logs = Logs()
  for (entry, value) in commits { logs.commit(entry, value) }
  logs
}

const cycle: List<(EntryId, Value)> = [(p(1), run(1, after: 1)), (c(1), run(2, after: 1))]

// Audits two replicas that hold a cycle of P1 and C1, unless the second has other commits. The
// answer mustn't depend on which replica is listed first.
fn verdict(
  ours: [Execution],
  theirs: [Execution],
  their_commits: [(EntryId, Value)] = cycle,
) -> Violation? {
  our_logs = logs_with(cycle)
  their_logs = logs_with(their_commits)
  records = [
    Record { logs: our_logs, order: ours, telescope: Telescope {} },
    Record { logs: their_logs, order: theirs, telescope: Telescope {} },
  ]
  violation = audit(records, Logbook(), [command(1)], [])
  expect audit(records.reversed(), Logbook(), [command(1)], []) == violation
  violation
}

// Audits one replica that has rightly executed these commands, from the pilot's log.
fn logbook_verdict(
  logbook: Logbook,
  executed: [Command],
  telescope: Telescope,
  answers: [Told] = [],
) -> Violation? {
  order = List.filled_by(executed.size, n => Execution { command: executed[n], entry: p(n + 1) })
  logs = logs_with(
    order.map(ran => (ran.entry, Value.run(Placement { command: ran.command, after: 0 })))
  )
  audit([Record { logs, order, telescope }], logbook, [], answers)
}

test "a replica may be behind" {
  expect verdict([first, second], [first]) is none
  expect verdict([], [first, second]) is none
  expect verdict([first, second], [], their_commits: []) is none
}

test "each broken rule is noticed" {
  expect verdict([first, second], [second]) == :orders_differ
  expect verdict([first, Execution { ..second, command: command(1) }], []) == :executed_twice
  expect verdict([second, first], []) == :pilot_overtaken
  expect verdict([first], [], their_commits: [(each(p(1), c(1)), :no_op)]) == :entry_changed
  expect verdict([], []) == :answer_lost
}

test "a replica that's behind is caught running an entry that it hasn't committed" {
  expect verdict([first, second], [first], their_commits: []) == :ran_uncommitted
  expect verdict([Execution { ..first, command: command(3) }], []) == :ran_uncommitted
}

test "a pilot entry is overtaken even if it never ran, or only another replica saw it commit" {
  expect verdict([second], []) == :pilot_overtaken
  expect verdict([], [second], their_commits: cycle[1..]) == :pilot_overtaken
}

test "a pilot entry isn't overtaken if it's a no-op, or its command ran from the other log" {
  needed = each(Value.no_op, run(2, after: 1))
  logs = logs_with([(p(1), needed), (c(1), run(2, after: 0)), (c(2), run(3, after: 1))])
  order = [second, Execution { command: command(3), entry: c(2) }]
  expect audit([Record { logs, order, telescope: Telescope {} }], Logbook(), [], []) is none
}

test "a replica's telescope has to be the logbook's after as many commands" {
  stages = [
    Telescope {},
    Telescope { holder: 0 },
    Telescope { holder: 0, target: Word(1) },
    Telescope { holder: 0, target: Word(1), frames: 1 },
  ]
  (count, stage) = (each(0..4), each(0..4))
  violation = logbook_verdict(Logbook.of(commands), commands[..count], stages[stage])
  expect if stage == count { violation is none } else { violation == :wrong_telescope }
}

test "each answer has to have the logbook's result" {
  logbook = Logbook.of(commands)
  right = Told { command: commands[2], result: :frame(1, Word(1), clear_filter) }
  expect logbook_verdict(logbook, commands, logbook.telescope, [right, right]) is none

  result: Result? = each(:frame(2, Word(1), clear_filter), :ok, none)
  expect logbook_verdict(logbook, commands, logbook.telescope, [right, Told { ..right, result }])
    == :wrong_result
}

test "a replica that's behind is compared under the night's idle limit" {
  claims =
    List.filled_by(3, client => Command { client, number: 0, action: :claim, sent: client * 1m })
  (telescope, violation): (Telescope, Violation?) = each(
    (Telescope { holder: 1, idle_since: 1m }, none),
    (Telescope { holder: 1, idle_since: 0s }, :wrong_telescope),
    (Telescope { holder: 0 }, :wrong_telescope),
  )
  expect logbook_verdict(Logbook.of(claims, idle_limit: 1m), claims[..2], telescope) == violation
}
