// Why only commands that an observer sent are executed: no replica ever votes on any other, or
// holds one back to propose later.
import ../entries { Command, EntryId, ReplicaId }
import ../logs { Logs }
import ../messages { Input }
import ../replica { Replica }
import ./any_run { is_sound, world_of }
import ./finish { final_value, final_value_is_decided, follows_world }
import ./world { World, decided_is_placed }

// Each proposal that these logs have voted on is for one of the commands that were sent.
pub spec fn votes_within(logs: Logs, sent: SpecSet<Command>) -> Bool {
  every entry: EntryId {
    if logs.slot(entry).vote is some(vote) { sent.has(vote.proposal.command) }
  }
}

pub spec fn all_vote_within(world: World, sent: SpecSet<Command>) -> Bool {
  every disk in world.disks { votes_within(disk, sent) }
}

// If an input brings a command to vote on, it's one of those that were sent.
pub spec fn brings_only(input: Input, sent: SpecSet<Command>) -> Bool {
  match input {
    :command(command) => sent.has(command)
    :message(_, :request(_, :propose(proposal))) => sent.has(proposal.command)
    else => true
  }
}

pub spec fn adds_no_command(earlier: Logs, logs: Logs) -> Bool {
  every sent: SpecSet<Command> {
    if votes_within(earlier, sent) { votes_within(logs, sent) }
  }
}

pub spec fn adds_only(input: Input, earlier: Replica, replica: Replica) -> Bool {
  every sent: SpecSet<Command> {
    if earlier.knows_only(sent) and brings_only(input, sent) { replica.knows_only(sent) }
  }
}

// A proposal is for a command that its sender has voted on.
pub proof fn passes_on_only(world: World, id: ReplicaId, input: Input, sent: SpecSet<Command>) {
  require world.may_give(id, input) and all_vote_within(world, sent)
  claim input is :command(_) or brings_only(input, sent)
}

pub proof fn executes_only(replicas: [Replica], sent: SpecSet<Command>) {
  require is_sound(replicas) and all_vote_within(world_of(replicas), sent)
  claim every replica in replicas {
    every execution in replica.merge.order { sent.has(execution.command) }
  } by {
    follows_world(replicas)
    final_value_is_decided(world_of(replicas), execution.entry)
    if final_value(world_of(replicas), execution.entry) is :run(placement) {
      decided_is_placed(world_of(replicas), execution.entry, placement)
    }
  }
}
