// Checks the replicas against each other, from outside. No replica can see what this sees.
import ./entries { Command, Side, Value }
import ./logs { Logs }
import ./merge { Execution }

pub table Violation | description: Str {
  orders_differ     | "two replicas executed commands in different orders"
  executed_twice    | "a command was executed twice"
  pilot_overtaken   | "a copilot entry ran before a pilot entry that it depends on"
  entry_changed     | "an entry committed two different values"
  answer_lost       | "a command was answered and never executed"
}

// What one replica holds.
pub data Record { logs: read Logs, order: [Execution] }

pub fn audit(records: [Record], answered: [Command]) -> Violation? {
  furthest = records.max_by(record => record.order.size) else panic("a cluster has replicas")
  if records.any(record => record.order != furthest.order[..record.order.size]) {
    return :orders_differ
  }

  executed = Set.of(furthest.order.map(execution => execution.command))
  if executed.size < furthest.order.size { return :executed_twice }
  if is_pilot_overtaken(furthest) { return :pilot_overtaken }
  if Side.all.any(side => commits_differ(records, side)) { return :entry_changed }
  if answered.any(command => not executed.has(command)) { return :answer_lost }
  none
}

fn is_pilot_overtaken(record: Record) -> Bool {
  var depended_on = 0
  for execution in record.order {
    entry = execution.entry
    if entry.side == :pilot {
      if entry.index < depended_on { return true }
    } else if record.logs.slot(entry).committed is some(:run(placement)) {
      depended_on = max(depended_on, placement.after)
    }
  }

  false
}

fn commits_differ(records: [Record], side: Side) -> Bool {
  var values = Map<Size, Value>()
  for record in records {
    for index, slot in record.logs.of(side) {
      if slot.committed is some(value) and values.get_or_insert(index, value) != value {
        return true
      }
    }
  }

  false
}
