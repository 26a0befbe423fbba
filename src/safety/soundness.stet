// The invariant of a cluster's logs, and why it gives each entry one value that's compatible with
// every value in the other log.
part of world

// All that these logs hold for replica `id` has its reason in the world.
pub spec fn World.explains(self, id: ReplicaId, logs: Logs) -> Bool {
  @explains_sizes(id, logs)
    and @explains_votes(id, logs)
    and @explains_history(id, logs)
    and @explains_commits(logs)
}

// Only a log's leader adds to it, and it votes for each entry that it adds.
pub spec fn World.explains_sizes(self, id: ReplicaId, logs: Logs) -> Bool {
  (every side: Side { id == side.replica() or logs.of(side).size <= @length(side) })
    and every entry: EntryId {
      if id == entry.side.replica() and entry.index < logs.of(entry.side).size {
        logs.slot(entry).vote is not none
      }
    }
}

pub spec fn World.has_proposed(self, entry: EntryId, proposal: Placement) -> Bool {
  @leader(entry.side).slot(entry).vote is some(vote) and vote.proposal == proposal
}

pub spec fn World.explains_votes(self, id: ReplicaId, logs: Logs) -> Bool {
  every entry: EntryId {
    if logs.slot(entry).vote is some(vote) {
      vote.after <= @length(entry.side.other())
        and (id == entry.side.replica() or @has_proposed(entry, vote.proposal))
    }
  }
}

// A ballot's leader settles on one permitted value, and nobody accepts any other.
pub spec fn World.explains_history(self, id: ReplicaId, logs: Logs) -> Bool {
  every asked: Acceptance {
    if logs.history.has(asked) {
      if id == leader_of(asked.entry, asked.ballot).replica() {
        @permits(asked) and every rival: Acceptance {
          if logs.history.has(rival)
              and rival.entry == asked.entry
              and rival.ballot == asked.ballot {
            rival == asked
          }
        }
      } else {
        @is_asked(asked)
      }
    }
  }
}

pub spec fn World.explains_commits(self, logs: Logs) -> Bool {
  every entry: EntryId {
    if logs.slot(entry).committed is some(value) { @has_decided(entry, value) }
  }
}

pub spec fn World.is_sound(self) -> Bool {
  opaque
  every id, disk in @disks { @explains(id, disk) }
}

// A replica may move on from its logs in the world to these.
pub spec fn World.allows(self, id: ReplicaId, logs: Logs) -> Bool {
  id < @disks.size
    and logs.extends(@disks[id])
    and (every side: Side {
      if id == side.replica() { proposes_in_turn(side, @disks[id], logs) }
    })
    and @explains(id, logs)
}

pub spec fn World.updated(self, id: ReplicaId, logs: Logs) -> World {
  require id < @disks.size

  World { disks: @disks.with_item_at(id, logs) }
}

pub proof fn stays_sound(world: World, id: ReplicaId, logs: Logs) {
  require world.is_sound() and world.allows(id, logs)
  claim world.leads_to(world.updated(id, logs))
  claim world.updated(id, logs).is_sound()

  later = world.updated(id, logs)
  prove every at, disk in later.disks { later.explains(at, disk) } by {
    explanation_stands(world, later, at, disk)
  }
}

proof fn explanation_stands(world: World, later: World, id: ReplicaId, logs: Logs) {
  require world.leads_to(later) and world.explains(id, logs)
  claim later.explains(id, logs)

  prove every asked: Acceptance {
    if world.permits(asked) { later.permits(asked) }
  } by {
    permission_stands(world, later, asked)
  }

  prove every asked: Acceptance {
    if world.decides(asked) { later.decides(asked) }
  } by {
    decision_stands(world, later, asked)
  }
}

// Whatever any replica has accepted is the one permitted value of its ballot.
pub proof fn accepted_is_permitted(world: World, id: ReplicaId, asked: Acceptance) {
  require world.is_sound() and id < world.disks.size and world.disks[id].history.has(asked)
  claim world.is_asked(asked) and world.permits(asked)
}

pub proof fn ballot_has_one_value(world: World, first: Acceptance, second: Acceptance) {
  require world.is_sound() and world.is_asked(first) and world.is_asked(second)
  require first.entry == second.entry and first.ballot == second.ballot
  claim first.value == second.value
}

// Once a ballot has decided a value, no leader asks for another under that ballot or a later one.
pub proof fn later_ballots_keep_decision(world: World, decided: Acceptance, asked: Acceptance) {
  require world.is_sound() and world.decides(decided) and world.is_asked(asked)
  require decided.entry == asked.entry and decided.ballot <= asked.ballot
  claim asked.value == decided.value

  // Under the same ballot there's only one value, and a later one had to be safe.
  if decided.ballot == asked.ballot {
    ballot_has_one_value(world, decided, asked)
  } else {
    decided_is_possible(world, decided)
  }
}

proof fn decided_is_possible(world: World, asked: Acceptance) {
  require world.is_sound() and world.decides(asked)
  claim world.may_decide(asked)

  majority_carries_over(
    world,
    disk => agrees_with(disk, asked.entry, asked.value),
    world,
    disk => may_agree(disk, asked.entry, asked.value),
  )
}

pub proof fn entry_has_one_value(world: World, entry: EntryId, first: Value, second: Value) {
  require world.is_sound() and world.has_decided(entry, first) and world.has_decided(entry, second)
  claim first == second

  prove every a: Acceptance {
    every b: Acceptance {
      if world.decides(a) and world.decides(b) and a.entry == b.entry and a.ballot <= b.ballot {
        a.value == b.value
      }
    }
  } by {
    later_ballots_keep_decision(world, a, b)
  }
}

pub proof fn decided_is_placed(world: World, entry: EntryId, placement: Placement) {
  require world.is_sound() and world.has_decided(entry, :run(placement))
  claim world.is_placed(entry, placement)
}

// Of two decided commands in different logs, at least one depends on the other.
pub proof fn decisions_are_compatible(
  world: World,
  ours: EntryId,
  our_placement: Placement,
  theirs: EntryId,
  their_placement: Placement,
) {
  require world.is_sound() and ours.side != theirs.side
  require world.has_decided(ours, :run(our_placement))
  require world.has_decided(theirs, :run(their_placement))
  claim our_placement.after > theirs.index or their_placement.after > ours.index

  decided_is_placed(world, ours, our_placement)
  decided_is_placed(world, theirs, their_placement)
  if world.leader(ours.side).slot(ours).committed is some(value) {
    entry_has_one_value(world, ours, value, :run(our_placement))
  }

  if world.leader(theirs.side).slot(theirs).committed is some(value) {
    entry_has_one_value(world, theirs, value, :run(their_placement))
  }

  if world.most(disk => voted_within(disk, ours, our_placement.after))
      and world.most(disk => voted_within(disk, theirs, their_placement.after)) {
    majorities_share(
      world,
      disk => voted_within(disk, ours, our_placement.after),
      disk => voted_within(disk, theirs, their_placement.after),
    )
  }
}

// A decided entry and its dependency are among the entries that have been proposed.
pub proof fn decided_was_proposed(entry: EntryId, value: Value) {
  claim every world: World {
    if world.is_sound() and world.has_decided(entry, value) {
      entry.index < world.length(entry.side)
        and value.dependency() <= world.length(entry.side.other())
    }
  }
}
