// The logs of a whole cluster at one moment, as only a proof can see them, and what it means for
// an entry to be decided there.
part ballots, soundness, evidence, choices

import ../entries { Ballot, EntryId, Placement, ReplicaId, Side, Value, first_ballot }
import ../logs { Acceptance, Logs }
import ../messages { Input, Message, Output, Reply, Request, Timer }
import ../takeover { Report, follows_from }

// Each replica's logs, by its id.
pub data World { disks: List<Logs> } where disks.size >= 2

pub spec fn World.leader(self, side: Side) -> Logs { @disks[side.replica()] }

// How many entries a log's own leader has proposed.
pub spec fn World.length(self, side: Side) -> Int { @leader(side).of(side).size }

pub spec fn World.precedes(self, later: World) -> Bool {
  later.disks.size == @disks.size and every id, disk in @disks { later.disks[id].extends(disk) }
}

// More than half of the replicas pass the test.
pub spec fn World.most(self, passes: fn(Logs) -> Bool) -> Bool {
  2 * @disks.count(passes) > @disks.size
}

// The one leader that may use a ballot.
pub spec fn leader_of(entry: EntryId, ballot: Ballot) -> Side {
  if ballot == first_ballot { entry.side } else if ballot % 2 == 1 { :pilot } else { :copilot }
}

// The ballot's leader has settled on this value.
pub spec fn World.is_asked(self, asked: Acceptance) -> Bool {
  @leader(leader_of(asked.entry, asked.ballot)).history.has(asked)
}

pub spec fn agrees_with(disk: Logs, entry: EntryId, value: Value) -> Bool {
  disk.slot(entry).vote is some(vote)
    and value == :run(vote.proposal)
    and vote.after == vote.proposal.after
}

// A ballot has decided its value once a majority has accepted it, or on the fast path, once a
// majority has agreed with the proposal and its owner has settled on it. Nobody may know it yet.
pub spec fn World.decides(self, asked: Acceptance) -> Bool {
  opaque
  @is_asked(asked)
    and (@most(disk => disk.history.has(asked))
      or (asked.ballot == first_ballot
        and @most(disk => agrees_with(disk, asked.entry, asked.value))))
}

pub spec fn World.has_decided(self, entry: EntryId, value: Value) -> Bool {
  any ballot: Ballot { @decides(Acceptance { entry, ballot, value }) }
}

pub proof fn decision_stands(world: World, later: World, asked: Acceptance) {
  require world.precedes(later) and world.decides(asked)
  claim later.decides(asked)

  majority_carries_over(
    world,
    disk => disk.history.has(asked),
    later,
    disk => disk.history.has(asked),
  )
  majority_carries_over(
    world,
    disk => agrees_with(disk, asked.entry, asked.value),
    later,
    disk => agrees_with(disk, asked.entry, asked.value),
  )
}

pub proof fn majorities_share(world: World, first: fn(Logs) -> Bool, second: fn(Logs) -> Bool) {
  require world.most(first) and world.most(second)
  claim any disk in world.disks { first(disk) and second(disk) }
}

pub proof fn majority_carries_over(
  from: World,
  was: fn(Logs) -> Bool,
  to: World,
  is_now: fn(Logs) -> Bool,
) {
  require from.disks.size == to.disks.size
  require every id, disk in from.disks {
    if was(disk) { is_now(to.disks[id]) }
  }

  claim if from.most(was) { to.most(is_now) }

  prove every n in 0..=from.disks.size { from.disks[..n].count(was) <= to.disks[..n].count(is_now) }
}

pub proof fn ids_make_majority(world: World, ids: [ReplicaId], passes: fn(Logs) -> Bool) {
  require ids.all_distinct(id => id) and 2 * ids.size > world.disks.size
  require every id in ids { id < world.disks.size and passes(world.disks[id]) }
  claim world.most(passes)

  counts_ids(world.disks, ids, passes)
}

proof fn counts_ids(disks: [Logs], ids: [ReplicaId], passes: fn(Logs) -> Bool) {
  require ids.all_distinct(id => id)
  require every id in ids { id < disks.size and passes(disks[id]) }
  claim ids.size <= disks.count(passes)
  decreases disks.size

  if disks.size > 0 {
    last = disks.size - 1
    if ids.find(last) is some(at) {
      counts_ids(disks[..last], ids.without(at), passes)
    } else {
      counts_ids(disks[..last], ids, passes)
    }
  }
}
