// Checks the replicas against each other, from outside. No replica can see what this sees.
import ./entries { Command, Side, Value }
import ./logbook { Logbook }
import ./logs { Logs }
import ./merge { Execution }
import ./telescope { Result, Telescope }

pub table Violation | description: Str {
  orders_differ     | "two replicas executed commands in different orders"
  executed_twice    | "a command was executed twice"
  ran_uncommitted   | "a command ran from an entry that hadn't committed it"
  pilot_overtaken   | "a copilot entry ran before a pilot entry that it depends on"
  entry_changed     | "an entry committed two different values"
  answer_lost       | "a command was answered and never executed"
  wrong_telescope   | "a replica's telescope differs from the logbook's"
  wrong_result      | "an observer was told a result that differs from the logbook's"
}

// What one replica holds.
pub data Record { logs: read Logs, order: [Execution], telescope: Telescope }

// An answer that reached its observer.
pub data Told { command: Command, result: Result? }

// Returns the first rule that it finds broken. The logbook is that of the longest order.
pub fn audit(
  records: [Record],
  logbook: Logbook,
  answered: [Command],
  answers: [Told],
) -> Violation? {
  furthest = records.max_by(record => record.order.size) else panic("a cluster has replicas")
  if records.any(record => record.order != furthest.order[..record.order.size]) {
    return :orders_differ
  }

  var positions = Map<Command, Size>()
  for position, execution in furthest.order { positions[execution.command] = position }
  if positions.size < furthest.order.size { return :executed_twice }
  if records.any(record => ran_uncommitted(record)) { return :ran_uncommitted }
  pilot_commits = commits_in(records, :pilot) else return :entry_changed
  if commits_in(records, :copilot) is none { return :entry_changed }
  if records.any(record => is_pilot_overtaken(record, pilot_commits, positions)) {
    return :pilot_overtaken
  }

  if answered.any(command => not positions.has(command)) { return :answer_lost }
  if records.any(record => record.telescope != logbook.telescope_at(record.order.size)) {
    return :wrong_telescope
  }

  if answers.any(told => told.result != logbook.results.get(told.command)) { return :wrong_result }
  none
}

fn ran_uncommitted(record: Record) -> Bool {
  not record.order.all(execution => {
    record.logs.slot(execution.entry).committed is some(:run(placement))
      and placement.command == execution.command
  })
}

// What each entry of a log has committed on any replica. Returns none if two replicas disagree.
fn commits_in(records: [Record], side: Side) -> List<Value?>? {
  var values = List<Value?>()
  for record in records {
    values.grow_to(record.logs.of(side).size, none)
    for index, slot in record.logs.of(side) {
      value = slot.committed else continue
      if values[index] is some(other) and other != value { return none }
      values[index] = value
    }
  }

  values
}

// A pilot entry counts even if this replica never heard of its commit, or never ran its command.
fn is_pilot_overtaken(
  record: Record,
  pilot_commits: [Value?],
  positions: Map<Command, Size>,
) -> Bool {
  var checked = 0
  for position, execution in record.order {
    if execution.entry.side == :copilot
        and record.logs.slot(execution.entry).committed is some(:run(placement)) {
      for value in pilot_commits[checked..max(checked, placement.after)] {
        if value is some(:run(needed))
            and not (positions.get(needed.command) is some(ran) and ran < position) {
          return true
        }
      }

      checked = max(checked, placement.after)
    }
  }

  false
}
