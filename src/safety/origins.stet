// Why only commands that an observer sent are executed: no replica ever votes on any other, or
// holds one back to propose later. Each step of a leader or a replica claims `adds_only`, and the
// claims differ only in which commands the step is given.
import ../entries { Command, EntryId, ReplicaId }
import ../logs { Logs }
import ../messages { Input }
import ../replica { Replica }
import ./any_run { is_sound, world_of }
import ./finish { final_value, final_value_is_decided, follows_world }
import ./world { World, decided_is_placed }

// Each proposal that these logs have voted on is for one of the commands that were sent.
pub spec fn votes_within(logs: Logs, sent: SpecSet<Command>) -> Bool {
  every entry: EntryId {
    if logs.slot(entry).vote is some(vote) { sent.has(vote.proposal.command) }
  }
}

pub spec fn all_vote_within(world: World, sent: SpecSet<Command>) -> Bool {
  every disk in world.disks { votes_within(disk, sent) }
}

// Where a node keeps commands: in the votes in its logs, and held back after a restart.
pub spec data Memory { logs: Logs, held: [Command] }

pub spec fn Memory.is_within(self, sent: SpecSet<Command>) -> Bool {
  votes_within(@logs, sent) and are_within(@held, sent)
}

spec fn are_within(commands: [Command], sent: SpecSet<Command>) -> Bool {
  every command in commands { sent.has(command) }
}

// No command is made up: a step only votes on or holds back those that the node had voted on, and
// those that it's given. It may also go on holding what it held.
pub spec fn adds_only(given: [Command], earlier: Memory, later: Memory) -> Bool {
  every sent: SpecSet<Command> {
    if votes_within(earlier.logs, sent) and are_within(given, sent) {
      votes_within(later.logs, sent)
        and every command in later.held { sent.has(command) or earlier.held.has(command) }
    }
  }
}

// The commands that an input gives to a node. A timer may release those that it was holding back.
pub spec fn given_by(input: Input, memory: Memory) -> [Command] {
  match input {
    :command(command) => [command]
    :message(_, :request(_, :propose(proposal))) => [proposal.command]
    :timer(_) => memory.held
    else => []
  }
}

// A proposal is for a command that its sender has voted on.
pub proof fn passes_on_only(world: World, id: ReplicaId, input: Input, sent: SpecSet<Command>) {
  require world.may_give(id, input) and all_vote_within(world, sent)
  claim if input is :message(_, :request(_, :propose(proposal))) { sent.has(proposal.command) }
}

pub proof fn executes_only(replicas: [Replica], sent: SpecSet<Command>) {
  require is_sound(replicas) and all_vote_within(world_of(replicas), sent)
  claim every replica in replicas {
    every execution in replica.merge.order { sent.has(execution.command) }
  } by {
    follows_world(replicas)
    final_value_is_decided(world_of(replicas), execution.entry)
    if final_value(world_of(replicas), execution.entry) is :run(placement) {
      decided_is_placed(world_of(replicas), execution.entry, placement)
    }
  }
}
