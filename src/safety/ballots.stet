// The conditions under which a leader may settle on a value, and why they stay true once they hold.
part of world

// The replica has accepted this, or hasn't promised not to.
pub spec fn may_accept(disk: Logs, asked: Acceptance) -> Bool {
  disk.history.has(asked) or disk.slot(asked.entry).promised <= asked.ballot
}

// The replica has agreed with this proposal, or still could.
pub spec fn may_agree(disk: Logs, entry: EntryId, value: Value) -> Bool {
  (agrees_with(disk, entry, value) or disk.slot(entry).promised == first_ballot)
    and every other: EntryId {
      if other.side != entry.side and disk.slot(other).vote is some(vote) {
        value.dependency() > other.index or vote.after > entry.index
      }
    }
}

pub spec fn World.may_decide_fast(self, asked: Acceptance) -> Bool {
  owner = @leader(asked.entry.side)
  asked.ballot == first_ballot
    and may_accept(owner, asked)
    and (every past: Acceptance {
      if owner.history.has(past) and past.entry == asked.entry and past.ballot == first_ballot {
        past == asked
      }
    })
    and @most(disk => may_agree(disk, asked.entry, asked.value))
}

// The ballot has decided this value, or still could.
pub spec fn World.may_decide(self, asked: Acceptance) -> Bool {
  opaque
  @most(disk => may_accept(disk, asked)) or @may_decide_fast(asked)
}

// No lower ballot has decided another value, and none ever will.
pub spec fn World.is_safe(self, asked: Acceptance) -> Bool {
  opaque
  every lower: Acceptance {
    if lower.entry == asked.entry and lower.ballot < asked.ballot and @may_decide(lower) {
      lower.value == asked.value
    }
  }
}

pub spec fn voted_within(disk: Logs, entry: EntryId, after: Size) -> Bool {
  disk.slot(entry).vote is some(vote) and vote.after <= after
}

// A takeover may bring a proposal back if every entry of its leader's own log is sure to be
// compatible with it. That leader has heard of the entry, so its later ones will be too.
pub spec fn clears_own_log(taker: Logs, entry: EntryId, after: Size) -> Bool {
  entry.index < taker.of(entry.side).size and every own: EntryId {
    slot = taker.slot(own)
    if own.side != entry.side and own.index < taker.of(own.side).size {
      after > own.index
        or slot.committed == :no_op
        or (slot.committed is some(:run(placement)) and placement.after > entry.index)
        or (slot.vote is some(vote) and vote.proposal.after > entry.index)
    }
  }
}

// The command is the one that was proposed, and its dependency is late enough for every entry of
// the other log.
pub spec fn World.is_placed(self, entry: EntryId, placement: Placement) -> Bool {
  opaque
  @leader(entry.side).slot(entry).vote is some(vote)
    and placement.command == vote.proposal.command
    and vote.proposal.after <= placement.after <= @length(entry.side.other())
    and (@most(disk => voted_within(disk, entry, placement.after))
      or clears_own_log(@leader(entry.side.other()), entry, placement.after))
}

pub spec fn World.permits(self, asked: Acceptance) -> Bool {
  @is_safe(asked) and if asked.value is :run(placement) { @is_placed(asked.entry, placement) }
}

// A leader's new entries depend on all that it had heard of in the other log.
pub spec fn proposes_in_turn(side: Side, earlier: Logs, later: Logs) -> Bool {
  every own: EntryId {
    if own.side == side and earlier.of(side).size <= own.index < later.of(side).size {
      later.slot(own).vote is some(vote) and vote.proposal.after >= earlier.of(side.other()).size
    }
  }
}

pub spec fn World.leads_to(self, later: World) -> Bool {
  @precedes(later)
    and every side: Side { proposes_in_turn(side, @leader(side), later.leader(side)) }
}

pub proof fn permission_stands(world: World, later: World, asked: Acceptance) {
  require world.leads_to(later) and world.permits(asked)
  claim later.permits(asked)

  prove every lower: Acceptance {
    if later.may_decide(lower) { world.may_decide(lower) }
  } by {
    chances_only_shrink(world, later, lower)
  }

  if asked.value is :run(placement) { placing_stands(world, later, asked.entry, placement) }
}

proof fn chances_only_shrink(world: World, later: World, asked: Acceptance) {
  require world.precedes(later)
  claim if later.may_decide(asked) { world.may_decide(asked) }

  majority_carries_over(
    later,
    disk => may_accept(disk, asked),
    world,
    disk => may_accept(disk, asked),
  )
  majority_carries_over(
    later,
    disk => may_agree(disk, asked.entry, asked.value),
    world,
    disk => may_agree(disk, asked.entry, asked.value),
  )
}

proof fn placing_stands(world: World, later: World, entry: EntryId, placement: Placement) {
  require world.leads_to(later) and world.is_placed(entry, placement)
  claim later.is_placed(entry, placement)

  majority_carries_over(
    world,
    disk => voted_within(disk, entry, placement.after),
    later,
    disk => voted_within(disk, entry, placement.after),
  )
}
