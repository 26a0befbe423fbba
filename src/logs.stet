// One replica's copy of both logs, and the rules by which it votes, promises and accepts.
// All of it survives a crash.
import ./entries { Ballot, EntryId, Placement, Side, Value, are_compatible, first_ballot }

// A replica's answer to a proposal: the dependency that it wants the entry to have.
pub data Vote { proposal: Placement, after: Size }

pub data Accepted { ballot: Ballot, value: Value }

// What a replica knows of one entry.
pub data Slot {
  // The vote is kept even after a value is accepted, since a later ballot may bring the proposal
  // back.
  vote: Vote? = none,
  promised: Ballot = first_ballot,
  accepted: Accepted? = none,
  committed: Value? = none,
}

pub type Logs { pub readonly pilot: List<Slot> = [], pub readonly copilot: List<Slot> = [] }
  // A replica never votes for two entries that could run in either order.
  claim every i, ours in @pilot {
    every k, theirs in @copilot {
      if ours.vote is some(a) and theirs.vote is some(b) { a.after > k or b.after > i }
    }
  }
  // It never goes back on a vote, a promise or a commit.
  claim every method {
    carries_on(old @pilot, @pilot) and carries_on(old @copilot, @copilot)
  }

pub spec fn carries_on(earlier: [Slot], later: [Slot]) -> Bool {
  earlier.size <= later.size and every i, was in earlier {
    later[i].promised >= was.promised
      and (was.vote is none or later[i].vote == was.vote)
      and (was.committed is none or later[i].committed == was.committed)
  }
}

pub fn Logs.new() -> Logs { Logs {} }

pub fn Logs.of(self, side: Side) -> [Slot] {
  if side == :pilot { @pilot } else { @copilot }
}

// An entry that the replica hasn't heard of has an empty slot.
pub fn Logs.slot(self, entry: EntryId) -> Slot { @of(entry.side).get(entry.index) else Slot {} }

// Notes that a log has at least this many entries.
pub fn Logs.hear_of(edit self, side: Side, size: Size) {
  edit log = if side == :pilot { @pilot } else { @copilot }
  log.grow_to(size, Slot {})
}

// Votes on an owner's proposal. The vote is for the proposed dependency if that's compatible with
// every earlier vote, and otherwise for the latest entry of the other log. There's no vote once a
// takeover has begun.
pub fn Logs.vote(edit self, entry: EntryId, proposal: Placement) -> Vote? {
  claim (result is none) == ((old self).slot(entry).promised > first_ballot)
  claim if result is some(cast) { @slot(entry).vote == cast }

  slot = @slot(entry)
  if slot.promised > first_ballot { return none }
  if slot.vote is some(earlier) { return earlier }

  others = @of(entry.side.other())
  after = if clashes(others, entry.index, proposal.after) { others.size } else { proposal.after }
  vote = Vote { proposal, after }
  store(edit @pilot, edit @copilot, entry, Slot { ..slot, vote })
  vote
}

fn clashes(others: [Slot], index: Size, after: Size) -> Bool {
  for other in after..others.size {
    if others[other].vote is some(vote) and not are_compatible(index, after, other, vote.after) {
      return true
    }
  }

  false
}

// Promises to ignore lower ballots. Returns false if a higher one has been promised.
pub fn Logs.promise(edit self, entry: EntryId, ballot: Ballot) -> Bool {
  claim result == (ballot >= (old self).slot(entry).promised)
  claim @slot(entry)
    == Slot { ..(old self).slot(entry), promised: max(ballot, (old self).slot(entry).promised) }

  slot = @slot(entry)
  if ballot < slot.promised { return false }
  store(edit @pilot, edit @copilot, entry, Slot { ..slot, promised: ballot })
  true
}

// Returns false, and accepts nothing, if a higher ballot has been promised.
pub fn Logs.accept(edit self, entry: EntryId, ballot: Ballot, value: Value) -> Bool {
  claim result == (ballot >= (old self).slot(entry).promised)
  claim if result {
    @slot(entry).accepted == Accepted { ballot, value } and @slot(entry).promised == ballot
  } else {
    self == old self
  }

  slot = @slot(entry)
  if ballot < slot.promised { return false }
  accepted = Accepted { ballot, value }
  store(edit @pilot, edit @copilot, entry, Slot { ..slot, promised: ballot, accepted })
  true
}

pub fn Logs.commit(edit self, entry: EntryId, value: Value) {
  claim @slot(entry).committed == value

  slot = @slot(entry)
  if slot.committed is some(earlier) and earlier != value { panic("an entry committed two values") }
  store(edit @pilot, edit @copilot, entry, Slot { ..slot, committed: value })
  if value is :run(placement) { @hear_of(entry.side.other(), placement.after) }
}

fn store(edit pilot: List<Slot>, edit copilot: List<Slot>, entry: EntryId, slot: Slot) {
  edit log = if entry.side == :pilot { pilot } else { copilot }
  log.grow_to(entry.index + 1, Slot {})
  log[entry.index] = slot
}
