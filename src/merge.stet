// Merges the two logs into the one order in which commands are executed.
part one_order

import ./entries { Command, EntryId, Placement, Side, Value }
import ./logbook { Logbook }
import ./logs { Logs, Slot, carries_on }
import ./telescope { IdleLimit, Result }

// A command that was executed, and the entry that it ran from.
pub data Execution { command: Command, entry: EntryId, broke_cycle: Bool = false }

pub type Merge {
  pub readonly order: List<Execution> = [],
  pub readonly logbook: Logbook = Logbook(),
  executed: Set<Command> = Set(),
  // How many entries of each log have been executed or passed over.
  pilot_done: Size = 0,
  copilot_done: Size = 0,
}
  claim every execution in @order { @executed.has(execution.command) }
  claim every command in @executed { has_run(@order, command) }
  // No command is executed twice.
  claim every later in 0..@order.size {
    every earlier in 0..later { @order[earlier].command != @order[later].command }
  }
  // The telescope and the results come from the order alone.
  claim @logbook.is_of(commands_of(@order))
  claim every method { @stands_by(old self) }

pub spec fn commands_of(order: [Execution]) -> [Command] {
  order.map(execution => execution.command)
}

// It has executed the command, with this result.
pub spec fn Merge.gave(self, command: Command, outcome: Result?) -> Bool {
  has_run(@order, command) and @logbook.results.get(command) == outcome
}

// A result never changes once it has been given.
pub spec fn Merge.stands_by(self, earlier: Merge) -> Bool {
  every command: Command {
    if has_run(earlier.order, command) { @gave(command, earlier.logbook.results.get(command)) }
  }
}

pub fn Merge.new(idle_limit: IdleLimit? = none) -> Merge {
  claim every finished: Finished { result.follows(finished) }

  Merge { logbook: Logbook(idle_limit) }
}

pub fn Merge.has_executed(self, command: Command) -> Bool { @executed.has(command) }

// The index of the first entry of a log that's still to be executed or passed over.
pub fn Merge.next_in(self, side: Side) -> Size {
  if side == :pilot { @pilot_done } else { @copilot_done }
}

// Whether an entry would hold up those that depend on it.
pub fn Merge.must_wait_for(self, logs: Logs, entry: EntryId) -> Bool {
  @head(logs.of(entry.side), entry.index) is :open
}

// Executes every command whose turn is certain.
pub fn Merge.advance(edit self, logs: Logs) {
  // It keeps to the one order that the finished logs allow.
  claim every finished: Finished {
    if is_compatible(finished) and leads_to(logs, finished) and (old self).follows(finished) {
      @follows(finished)
    }
  }

  claim if (old self).keeps_to(logs) { @keeps_to(logs) }

  // It stops only where it has to wait for a commit.
  claim @is_blocked(logs)

  while @step(logs) {}
}

// This reads the logs themselves, so that a slip in `head` can't change it too.
spec fn Merge.is_blocked(self, logs: Logs) -> Bool {
  match (logs.pilot.get(@pilot_done)?.committed, logs.copilot.get(@copilot_done)?.committed) {
    (none, none) => true
    (some(:run(placement)), none) => placement.after > @copilot_done
    (none, some(:run(placement))) => placement.after > @pilot_done
    else => false
  }
}

// Passes over one entry or executes it. Returns false if it has to wait for a commit.
fn Merge.step(edit self, logs: Logs) -> Bool {
  claim every finished: Finished {
    if is_compatible(finished) and leads_to(logs, finished) and (old self).follows(finished) {
      @follows(finished)
    }
  }

  claim result or @is_blocked(logs)

  // If the next entries of the two logs depend on each other, the pilot's is executed.
  claim if (old self).head(logs.pilot, old @pilot_done) is :committed(ours)
      and (old self).head(logs.copilot, old @copilot_done) is :committed(theirs)
      and ours.after > old @copilot_done
      and theirs.after > old @pilot_done {
    @order.size == old @order.size + 1 and @order[old @order.size].command == ours.command
  }

  pilot = @head(logs.pilot, @pilot_done)
  copilot = @head(logs.copilot, @copilot_done)
  if pilot is :spent {
    @pilot_done += 1
  } else if copilot is :spent {
    @copilot_done += 1
  } else if copilot is :committed(placement) and placement.after <= @pilot_done {
    entry = EntryId { side: :copilot, index: @copilot_done }
    @execute(Execution { command: placement.command, entry })
  } else if pilot is :committed(placement) {
    // If the copilot's entry has committed, it's waiting for this one. So if this one is waiting
    // too, they're in a cycle, which the pilot wins.
    is_waiting = placement.after > @copilot_done
    if is_waiting and copilot is :open { return false }
    entry = EntryId { side: :pilot, index: @pilot_done }
    @execute(Execution { command: placement.command, entry, broke_cycle: is_waiting })
  } else {
    return false
  }

  true
}

fn Merge.execute(edit self, execution: Execution) {
  proved require not @executed.has(execution.command)

  @executed.add(execution.command)
  @order.push(execution)
  @logbook.execute(execution.command)
}

// The state of a log's next entry. A spent one has nothing left to execute.
type Head = spent | committed(Placement) | open

fn Merge.head(self, log: [Slot], index: Size) -> Head {
  slot = log.get(index) else return :open
  match slot.committed {
    some(:no_op) => :spent
    some(:run(placement)) => if @has_executed(placement.command) {
      :spent
    } else {
      :committed(placement)
    }
    // An entry commits its proposed command or a no-op. If that command has run, it doesn't matter
    // which, so nobody waits for a slow leader to finish its copy.
    none => if slot.vote is some(vote) and @has_executed(vote.proposal.command) {
      :spent
    } else {
      :open
    }
  }
}
