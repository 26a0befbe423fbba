// Why every replica executes the same order. The finished logs allow only one, and a merge never
// strays from it, however little of them it has seen.
part of merge

// The value that each entry ends up with, which no replica may know yet.
pub data Finished { pilot: List<Value>, copilot: List<Value> }

// Of any two commands in different logs, at least one depends on the other.
pub spec fn is_compatible(finished: Finished) -> Bool {
  every i, ours in finished.pilot {
    every k, theirs in finished.copilot {
      if ours is :run(a) and theirs is :run(b) { a.after > k or b.after > i }
    }
  }
}

// A replica's logs are an early view of the finished ones.
pub spec fn leads_to(logs: Logs, finished: Finished) -> Bool {
  log_leads_to(logs.pilot, finished.pilot) and log_leads_to(logs.copilot, finished.copilot)
}

spec fn log_leads_to(slots: [Slot], values: [Value]) -> Bool {
  slots.size <= values.size and every i, slot in slots {
    (slot.committed is none or slot.committed == values[i])
      and if slot.vote is some(vote) and values[i] is :run(placement) {
        placement.command == vote.proposal.command
      }
  }
}

pub spec fn has_run(order: [Execution], command: Command) -> Bool {
  any execution in order { execution.command == command }
}

// The first entries of a log have nothing left to execute.
spec fn are_spent(values: [Value], count: Int, order: [Execution]) -> Bool {
  every i, value in values {
    if i < count and value is :run(placement) { has_run(order, placement.command) }
  }
}

// The entry is its log's first whose command hasn't run.
spec fn is_first(values: [Value], index: Int, order: [Execution]) -> Bool {
  0 <= index < values.size
    and values[index] is :run(placement)
    and not has_run(order, placement.command)
    and are_spent(values, index, order)
}

// The copilot's first entry is next if nothing that it depends on is left. The pilot's is next if
// the copilot's depends on it, whatever it depends on itself. That's how cycles favor the pilot.
spec fn is_next(finished: Finished, order: [Execution], next: Execution) -> Bool {
  index = next.entry.index
  if next.entry.side == :copilot {
    is_first(finished.copilot, index, order)
      and finished.copilot[index] is :run(placement)
      and placement.command == next.command
      and are_spent(finished.pilot, placement.after, order)
  } else {
    is_first(finished.pilot, index, order)
      and finished.pilot[index] is :run(placement)
      and placement.command == next.command
      and every k, value in finished.copilot {
        if is_first(finished.copilot, k, order) and value is :run(theirs) { theirs.after > index }
      }
  }
}

spec fn is_in_order(finished: Finished, order: [Execution]) -> Bool {
  every n in 0..order.size { is_next(finished, order[..n], order[n]) }
}

pub spec fn Merge.follows(self, finished: Finished) -> Bool {
  is_in_order(finished, @order)
    and are_spent(finished.pilot, @pilot_done, @order)
    and are_spent(finished.copilot, @copilot_done, @order)
}

// It has executed the start of the one order, however these logs are finished.
pub spec fn Merge.keeps_to(self, logs: Logs) -> Bool {
  opaque
  every finished: Finished {
    if is_compatible(finished) and leads_to(logs, finished) { @follows(finished) }
  }
}

pub proof fn keeps_to_later_logs(merge: Merge, earlier: Logs, later: Logs) {
  about merge.keeps_to(earlier), merge.keeps_to(later)
  claim if merge.keeps_to(earlier)
      and carries_on(earlier.pilot, later.pilot)
      and carries_on(earlier.copilot, later.copilot) {
    merge.keeps_to(later)
  }
}

// Two replicas that follow the same finished logs execute the same commands in the same order.
pub proof fn replicas_agree(a: Merge, b: Merge, finished: Finished) {
  require a.follows(finished) and b.follows(finished)
  claim every n in 0..min(a.order.size, b.order.size) { a.order[n].command == b.order[n].command }

  orders_agree(finished, a.order, b.order, min(a.order.size, b.order.size))
}

proof fn orders_agree(finished: Finished, a: [Execution], b: [Execution], size: Int) {
  require is_in_order(finished, a) and is_in_order(finished, b)
  require 0 <= size <= a.size and size <= b.size
  claim every n in 0..size { a[n].command == b[n].command }
  decreases size

  // Once the same commands have run, `is_next` allows only one to follow.
  if size > 0 { orders_agree(finished, a, b, size - 1) }
}

// Every cycle has a copilot entry that depends on a pilot entry, and there the pilot's command
// always runs first. It doesn't matter how long the cycle is, or when its entries committed.
pub proof fn pilot_goes_first(merge: Merge, finished: Finished, position: Size, pilot_index: Size) {
  require merge.follows(finished) and position < merge.order.size

  spec entry = merge.order[position].entry
  claim if entry.side == :copilot
      and finished.copilot.get(entry.index) is some(:run(ours))
      and pilot_index < ours.after
      and finished.pilot.get(pilot_index) is some(:run(theirs)) {
    has_run(merge.order[..position], theirs.command)
  }
}

// A pilot entry only runs ahead of a copilot entry that it depends on if they're in a cycle: that
// entry, or one before it that's still to run, depends on the pilot's.
pub proof fn only_cycles_are_broken(
  merge: Merge,
  finished: Finished,
  position: Size,
  copilot_index: Size,
) {
  require merge.follows(finished) and position < merge.order.size

  spec entry = merge.order[position].entry
  claim if entry.side == :pilot
      and finished.copilot.get(copilot_index) is some(:run(theirs))
      and not has_run(merge.order[..position], theirs.command) {
    any k, value in finished.copilot { k <= copilot_index and value.dependency() > entry.index }
  }
}
