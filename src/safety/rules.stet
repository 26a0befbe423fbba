// The rules that hold in any run, with no further conditions. Start here to see what's proved.
import ../entries { Ballot, Command, EntryId, Placement, ReplicaId, Value }
import ../logbook { counts_frames, idles_from_last_command, last_sent, result_at, telescope_after }
import ../logs { Acceptance }
import ../merge { commands_of, has_run, only_cycles_are_broken, pilot_goes_first }
import ../messages { Request }
import ../telescope { Observer, Result }
import ./any_run { Deed, Run, world_of }
import ./finish { final_value, finished_of, follows_world, orders_match }
import ./origins { executes_only }
import ./world {
  decided_is_placed, entry_has_one_value, later_ballots_keep_decision, sent_commit_is_decided,
}

pub spec fn has_recorded(run: Run, entry: EntryId, value: Value) -> Bool {
  any replica in run.replicas { replica.logs.slot(entry).committed == value }
}

// Some replica has recorded this commit, or sent it.
pub spec fn has_committed(run: Run, entry: EntryId, value: Value) -> Bool {
  has_recorded(run, entry, value)
    or any id in 0..run.replicas.size { run.has_sent(id, :commit(entry, value)) }
}

// Every replica executes commands in the same order.
pub proof fn one_order(run: Run, first: ReplicaId, second: ReplicaId) {
  require first < run.replicas.size and second < run.replicas.size

  spec ours = run.replicas[first].merge.order
  spec theirs = run.replicas[second].merge.order
  claim every n in 0..min(ours.size, theirs.size) { ours[n].command == theirs[n].command }

  orders_match(run.replicas)
}

// A commit had a majority, which accepted it under one ballot or agreed to it on the fast path.
pub proof fn commit_had_majority(run: Run, entry: EntryId, value: Value) {
  require has_committed(run, entry, value)
  claim world_of(run.replicas).has_decided(entry, value)

  // A recorded commit is part of the invariant, which leaves those that were only sent.
  world = world_of(run.replicas)
  prove every id in 0..run.replicas.size {
    if run.has_sent(id, :commit(entry, value)) { world.has_decided(entry, value) }
  } by {
    sent_commit_is_decided(world, id, entry, value)
  }
}

// An entry never commits two values.
pub proof fn one_commit(run: Run, entry: EntryId, first: Value, second: Value) {
  require has_committed(run, entry, first) and has_committed(run, entry, second)
  claim first == second

  // Both values were decided.
  commit_had_majority(run, entry, first)
  commit_had_majority(run, entry, second)
  entry_has_one_value(world_of(run.replicas), entry, first, second)
}

// An entry that doesn't commit a no-op commits the command that its owner proposed.
pub proof fn commits_what_was_proposed(run: Run, entry: EntryId, placement: Placement) {
  require has_committed(run, entry, :run(placement))
  claim run.replicas[entry.side.replica()].logs.slot(entry).vote is some(vote)
    and vote.proposal.command == placement.command
  claim every from: ReplicaId {
    every proposal: Placement {
      if run.has_sent(from, :request(entry, :propose(proposal))) {
        proposal.command == placement.command
      }
    }
  }

  commit_had_majority(run, entry, :run(placement))
  decided_is_placed(world_of(run.replicas), entry, placement)
}

// A ballot has one leader, which makes one proposal and asks for one value, even across restarts.
pub proof fn one_leader_and_value(
  run: Run,
  entry: EntryId,
  first_from: ReplicaId,
  first: Request,
  second_from: ReplicaId,
  second: Request,
) {
  require run.has_sent(first_from, :request(entry, first))
  require run.has_sent(second_from, :request(entry, second))
  require first.ballot() == second.ballot()
  claim first_from == second_from
  claim if first is :propose(ours) and second is :propose(theirs) { ours == theirs }
  claim if first is :accept(_, ours) and second is :accept(_, theirs) { ours == theirs }
}

// A takeover never changes an entry that may already have committed. Once a majority has decided
// it, even if nobody knows so, later ballots only ask for that value, and only that value commits.
pub proof fn takeover_keeps_decision(run: Run, decided: Acceptance, ballot: Ballot, value: Value) {
  require world_of(run.replicas).decides(decided)
  claim every from: ReplicaId {
    if ballot >= decided.ballot
        and run.has_sent(from, :request(decided.entry, :accept(ballot, value))) {
      value == decided.value
    }
  } by {
    prove world_of(run.replicas).was_sent(from, :request(decided.entry, :accept(ballot, value)))
    later_ballots_keep_decision(world_of(run.replicas), decided, Acceptance {
      entry: decided.entry,
      ballot,
      value,
    })
  }

  claim if has_committed(run, decided.entry, value) { value == decided.value } by {
    commit_had_majority(run, decided.entry, value)
    entry_has_one_value(world_of(run.replicas), decided.entry, value, decided.value)
  }
}

// A command only runs from an entry that has committed it.
pub proof fn runs_only_commits(run: Run, id: ReplicaId, position: Size) {
  require id < run.replicas.size and position < run.replicas[id].merge.order.size

  spec execution = run.replicas[id].merge.order[position]
  claim any replica in run.replicas {
    replica.logs.slot(execution.entry).committed is some(:run(placement))
      and placement.command == execution.command
  }

  follows_world(run.replicas)
  prove final_value(world_of(run.replicas), execution.entry) is :run(placement)
    and placement.command == execution.command
}

// When entries depend on each other in a circle, the pilot's goes first. Before a copilot entry
// runs, so has every pilot entry that it depends on, whenever and wherever that one commits.
pub proof fn pilot_is_never_overtaken(
  run: Run,
  id: ReplicaId,
  position: Size,
  dependency: EntryId,
  ours: Placement,
  theirs: Placement,
) {
  require id < run.replicas.size and position < run.replicas[id].merge.order.size

  spec order = run.replicas[id].merge.order

  require order[position].entry.side == :copilot
    and has_recorded(run, order[position].entry, :run(ours))
  require dependency.side == :pilot and dependency.index < ours.after
  require has_recorded(run, dependency, :run(theirs))

  claim has_run(order[..position], theirs.command)

  follows_world(run.replicas)
  pilot_goes_first(
    run.replicas[id].merge,
    finished_of(world_of(run.replicas)),
    position,
    dependency.index,
  )
}

// A pilot entry only runs ahead of a copilot entry if that one, or an earlier one, depends on it.
pub proof fn copilot_only_loses_cycles(
  run: Run,
  id: ReplicaId,
  position: Size,
  passed: EntryId,
  theirs: Placement,
) {
  require id < run.replicas.size and position < run.replicas[id].merge.order.size

  spec order = run.replicas[id].merge.order

  require order[position].entry.side == :pilot and passed.side == :copilot
  require has_recorded(run, passed, :run(theirs)) and not has_run(order[..position], theirs.command)

  claim any index: Size {
    index <= passed.index and any replica in run.replicas {
      replica.logs.slot(EntryId { side: :copilot, index }).committed is some(:run(placement))
        and placement.after > order[position].entry.index
    }
  }

  follows_world(run.replicas)
  only_cycles_are_broken(
    run.replicas[id].merge,
    finished_of(world_of(run.replicas)),
    position,
    passed.index,
  )
}

// An answered command has its place in the order for good: no replica can get past it without
// executing it.
pub proof fn answer_is_in_order(
  run: Run,
  leader: ReplicaId,
  command: Command,
  told: Result?,
  id: ReplicaId,
) {
  require run.deeds.has(Deed { author: leader, output: :answer(command, told) })
    and id < run.replicas.size
  claim leader < run.replicas.size and any position, execution in run.replicas[leader].merge.order {
    execution.command == command
      and if run.replicas[id].merge.order.get(position) is some(theirs) {
        theirs.command == command
      }
  }

  one_order(run, leader, id)
}

// Replicas that have executed equally many commands have identical telescopes.
pub proof fn one_telescope(run: Run, first: ReplicaId, second: ReplicaId) {
  require first < run.replicas.size and second < run.replicas.size

  spec ours = run.replicas[first].merge
  spec theirs = run.replicas[second].merge
  claim if ours.order.size == theirs.order.size {
    ours.logbook.telescope == theirs.logbook.telescope
  }

  one_order(run, first, second)
}

// An observer is only told the result that its command has in the order, on whichever replica has
// got that far. So both leaders tell it the same, however often it asks.
pub proof fn one_result(
  run: Run,
  leader: ReplicaId,
  command: Command,
  told: Result?,
  id: ReplicaId,
) {
  require run.deeds.has(Deed { author: leader, output: :answer(command, told) })
    and id < run.replicas.size

  spec commands = commands_of(run.replicas[id].merge.order)
  claim every at, executed in commands {
    if executed == command { told == result_at(commands, at, run.config.idle_limit) }
  } by {
    one_order(run, leader, id)
    answer_is_in_order(run, leader, command, told, id)
    prove commands[..at] == commands_of(run.replicas[leader].merge.order)[..at]
  }
}

// No frame number is repeated or skipped: each is one more than the number of frames before it.
pub proof fn frames_count_up(run: Run, id: ReplicaId, position: Size) {
  require id < run.replicas.size and position < run.replicas[id].merge.order.size

  spec logbook = run.replicas[id].merge.logbook
  spec commands = commands_of(run.replicas[id].merge.order)
  claim if logbook.results.get(commands[position]) is some(:frame(number, _, _)) {
    number == logbook.frames_among(commands[..position]) + 1
  }

  counts_frames(logbook, commands, position)
}

// A holder only loses the telescope by releasing it, or to a claim that was sent at least the idle
// limit after the holder's last command. Such a claim always takes it, and names the holder.
pub proof fn only_idle_holders_lose_it(run: Run, id: ReplicaId, position: Size, holder: Observer) {
  require id < run.replicas.size and position < run.replicas[id].merge.order.size

  spec commands = commands_of(run.replicas[id].merge.order)
  spec idle_limit = run.config.idle_limit

  require telescope_after(commands[..position], idle_limit).holder == holder

  spec command = commands[position]
  spec is_released = command.client == holder and command.action == :release
  spec is_taken = command.client != holder
    and command.action == :claim
    and idle_limit is some(limit)
    and last_sent(commands[..position], holder) is some(last)
    and command.sent - last >= limit

  claim (telescope_after(commands[..=position], idle_limit).holder != holder)
    == (is_released or is_taken)
  claim (run.replicas[id].merge.logbook.results.get(command) == :taken_from(holder)) == is_taken

  idles_from_last_command(commands[..position], idle_limit)
}

// A replica only executes commands that an observer sent, with the actions that they were sent
// with.
pub proof fn runs_only_what_was_sent(run: Run, id: ReplicaId) {
  require id < run.replicas.size
  claim every execution in run.replicas[id].merge.order { run.sent.has(execution.command) }

  executes_only(run.replicas, SpecSet.of(run.sent.keys()))
}
