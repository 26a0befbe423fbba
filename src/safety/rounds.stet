// The invariant of a leader's rounds: each is under its own ballot, asks for what its logs record
// and has counted only true replies.
part of leader

spec fn Round.is_justified(self, world: World, side: Side, logs: Logs, entry: EntryId) -> Bool {
  slot = logs.slot(entry)
  is_ours = leader_of(entry, @ballot) == side
  entry.index < logs.of(entry.side).size and match @phase {
    :voting(proposal, votes) => is_ours
      and @ballot == first_ballot
      and slot.vote is some(vote)
      and vote.proposal == proposal
      and is_unused(logs, entry, @ballot)
      and world.has_votes(entry, votes)
    :preparing(reports) => is_ours
      and first_ballot < @ballot <= slot.promised
      and is_unused(logs, entry, @ballot)
      and world.has_reports(entry, @ballot, reports)
    :accepting(value, acceptors) => {
      asked = Acceptance { entry, ballot: @ballot, value }
      is_ours
        and logs.history.has(asked)
        and every id in acceptors { id < world.disks.size and world.disks[id].history.has(asked) }
    }
    :yielding => true
  }
}

spec fn is_unused(logs: Logs, entry: EntryId, ballot: Ballot) -> Bool {
  every past: Acceptance {
    not (logs.history.has(past) and past.entry == entry and past.ballot == ballot)
  }
}

pub spec fn Leader.is_justified(self, world: World, id: ReplicaId, logs: Logs) -> Bool {
  id == @side.replica()
    and @config.replicas == world.disks.size
    and every entry, round in @rounds { round.is_justified(world, @side, logs, entry) }
}

// All that this leader holds and has sent so far keeps the cluster sound.
pub spec fn Leader.behaves(self, world: World, logs: Logs, out: [Output]) -> Bool {
  world.approves(@side.replica(), logs, out) and @is_justified(world, @side.replica(), logs)
}

// In any world, sound or not, it takes nothing back, and leaves answering to its replica.
pub spec fn only_leads(earlier: Logs, logs: Logs, earlier_out: [Output], out: [Output]) -> Bool {
  carries_on(earlier.pilot, logs.pilot)
    and carries_on(earlier.copilot, logs.copilot)
    and every output in out { output is not :answer(_, _) or earlier_out.has(output) }
}

pub spec fn Leader.held(self) -> [Command] {
  if @gathered is some(commands) { commands.keys() } else { [] }
}

spec fn Leader.memory(self, logs: Logs) -> Memory { Memory { logs, held: @held() } }

// What a leader has counted stays true as the other replicas move on.
pub proof fn rounds_outlast_world(
  leader: Leader,
  world: World,
  later: World,
  id: ReplicaId,
  logs: Logs,
) {
  require world.precedes(later) and leader.is_justified(world, id, logs)
  claim leader.is_justified(later, id, logs)
}

// In a sound cluster, a leader that restarts can rebuild the round of each of its entries.
pub proof fn resuming_never_panics(world: World, entry: EntryId) {
  require world.is_sound() and entry.index < world.length(entry.side)
  claim Round.resumed(world.leader(entry.side).slot(entry)) returns _
}
