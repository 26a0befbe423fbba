// One replica's copy of both logs, and the rules by which it votes, promises and accepts.
// All of it survives a crash.
import ./entries { Ballot, EntryId, Placement, Side, Value, are_compatible, first_ballot }

// A replica's answer to a proposal: the dependency that it wants the entry to have.
pub data Vote { proposal: Placement, after: Size }

pub data Accepted { ballot: Ballot, value: Value }

// What a replica knows of one entry.
pub data Slot {
  // The vote is kept even after a value is accepted, since a later ballot may bring the proposal
  // back.
  vote: Vote? = none,
  promised: Ballot = first_ballot,
  accepted: Accepted? = none,
  committed: Value? = none,
}

pub data Acceptance { entry: EntryId, ballot: Ballot, value: Value }

pub type Logs {
  pub readonly pilot: List<Slot> = [],
  pub readonly copilot: List<Slot> = [],
  // All that it has ever accepted. A slot only keeps the latest, but the proofs need the others.
  pub readonly history: ProofOnly<SpecSet<Acceptance>> = proof_only(SpecSet<Acceptance>()),
}
  // The history and the slots agree, and no accepted ballot is above the promise.
  claim every past: Acceptance {
    if @history.has(past) {
      slot_in(@pilot, @copilot, past.entry).accepted is some(latest)
        and past.ballot <= latest.ballot
    }
  }
  claim every entry: EntryId {
    slot = slot_in(@pilot, @copilot, entry)
    if slot.accepted is some(latest) {
      latest.ballot <= slot.promised
        and @history.has(Acceptance { entry, ballot: latest.ballot, value: latest.value })
    }
  }
  // A vote never makes a dependency earlier.
  claim every entry: EntryId {
    if slot_in(@pilot, @copilot, entry).vote is some(vote) { vote.after >= vote.proposal.after }
  }
  // A replica never votes for two entries that could run in either order.
  claim every i, ours in @pilot {
    every k, theirs in @copilot {
      if ours.vote is some(a) and theirs.vote is some(b) { a.after > k or b.after > i }
    }
  }
  // It never goes back on a vote, a promise or a commit.
  claim every method {
    carries_on(old @pilot, @pilot) and carries_on(old @copilot, @copilot)
  }
  // It keeps its promises too.
  claim every method { @extends(old self) }

pub spec fn carries_on(earlier: [Slot], later: [Slot]) -> Bool {
  earlier.size <= later.size and every i, was in earlier {
    later[i].promised >= was.promised
      and (was.vote is none or later[i].vote == was.vote)
      and (was.committed is none or later[i].committed == was.committed)
  }
}

spec fn slot_in(pilot: [Slot], copilot: [Slot], entry: EntryId) -> Slot {
  if entry.side == :pilot {
    pilot.get(entry.index) else Slot {}
  } else {
    copilot.get(entry.index) else Slot {}
  }
}

// These logs can come after the earlier ones: nothing is taken back, and each promise is kept.
pub spec fn Logs.extends(self, earlier: Logs) -> Bool {
  earlier.pilot.size <= @pilot.size
    and earlier.copilot.size <= @copilot.size
    and (every entry: EntryId {
      was = earlier.slot(entry)
      now = @slot(entry)
      now.promised >= was.promised
        and (now.vote == was.vote or (was.vote is none and was.promised == first_ballot))
        and (now.committed == was.committed or was.committed is none)
    })
    and every past: Acceptance {
      if earlier.history.has(past) {
        @history.has(past)
      } else {
        not @history.has(past) or past.ballot >= earlier.slot(past.entry).promised
      }
    }
}

// Only this entry's slot differs, and its log has grown no more than it had to.
pub spec fn Logs.differs_only_at(self, earlier: Logs, entry: EntryId) -> Bool {
  @of(entry.side).size <= max(earlier.of(entry.side).size, entry.index + 1)
    and @of(entry.side.other()).size == earlier.of(entry.side.other()).size
    and every other: EntryId { other == entry or @slot(other) == earlier.slot(other) }
}

pub fn Logs.new() -> Logs { Logs {} }

pub fn Logs.of(self, side: Side) -> [Slot] {
  if side == :pilot { @pilot } else { @copilot }
}

// An entry that the replica hasn't heard of has an empty slot.
pub fn Logs.slot(self, entry: EntryId) -> Slot { @of(entry.side).get(entry.index) else Slot {} }

// Notes that a log has at least this many entries.
pub fn Logs.hear_of(edit self, side: Side, size: Size) {
  claim @of(side).size == max((old self).of(side).size, size)
  claim @of(side.other()).size == (old self).of(side.other()).size
  claim every entry: EntryId { @slot(entry) == (old self).slot(entry) }

  edit log = if side == :pilot { @pilot } else { @copilot }
  log.grow_to(size, Slot {})
}

// Votes on an owner's proposal. The vote is for the proposed dependency if that's compatible with
// every earlier vote and isn't far behind, and otherwise for the latest entry of the other log.
// There's no vote once a takeover has begun.
pub fn Logs.vote(edit self, entry: EntryId, proposal: Placement) -> Vote? {
  claim (result is none) == ((old self).slot(entry).promised > first_ballot)
  claim if result is some(cast) { @slot(entry).vote == cast }
  claim @differs_only_at(old self, entry)
  claim @slot(entry) == Slot { ..(old self).slot(entry), vote: @slot(entry).vote }
  claim if (old self).slot(entry).vote is none and result is some(cast) {
    cast.proposal == proposal
      and cast.after <= max(proposal.after, (old self).of(entry.side.other()).size)
  }

  slot = @slot(entry)
  if slot.promised > first_ballot { return none }
  if slot.vote is some(earlier) { return earlier }

  others = @of(entry.side.other())
  after = if may_clash(others, entry.index, proposal.after) { others.size } else { proposal.after }
  vote = Vote { proposal, after }
  store(edit @pilot, edit @copilot, entry, Slot { ..slot, vote })
  vote
}

// A later dependency is always safe, and only costs a round trip. Without this limit, a replica
// that had missed a long stretch of one log would search all of it for each of a backlog of
// proposals.
const max_search = 1024

fn may_clash(others: [Slot], index: Size, after: Size) -> Bool {
  if others.size - after > max_search { return true }
  for other in after..others.size {
    if others[other].vote is some(vote) and not are_compatible(index, after, other, vote.after) {
      return true
    }
  }

  false
}

// Promises to ignore lower ballots. Returns false if a higher one has been promised.
pub fn Logs.promise(edit self, entry: EntryId, ballot: Ballot) -> Bool {
  claim result == (ballot >= (old self).slot(entry).promised)
  claim @slot(entry)
    == Slot { ..(old self).slot(entry), promised: max(ballot, (old self).slot(entry).promised) }
  claim @differs_only_at(old self, entry) and entry.index < @of(entry.side).size

  slot = @slot(entry)
  if ballot < slot.promised { return false }
  store(edit @pilot, edit @copilot, entry, Slot { ..slot, promised: ballot })
  true
}

// Returns false, and accepts nothing, if a higher ballot has been promised.
pub fn Logs.accept(edit self, entry: EntryId, ballot: Ballot, value: Value) -> Bool {
  claim result == (ballot >= (old self).slot(entry).promised)
  claim if result {
    @slot(entry).accepted == Accepted { ballot, value } and @slot(entry).promised == ballot
  } else {
    self == old self
  }

  claim @differs_only_at(old self, entry)
  claim @slot(entry).vote == (old self).slot(entry).vote
  claim @slot(entry).committed == (old self).slot(entry).committed
  claim every past: Acceptance {
    @history.has(past)
      == ((old @history).has(past) or (result and past == Acceptance { entry, ballot, value }))
  }

  slot = @slot(entry)
  if ballot < slot.promised { return false }
  accepted = Accepted { ballot, value }
  store(edit @pilot, edit @copilot, entry, Slot { ..slot, promised: ballot, accepted })
  @history = proof_only(@history.with_key(Acceptance { entry, ballot, value }))
  true
}

pub fn Logs.commit(edit self, entry: EntryId, value: Value) {
  claim @slot(entry) == Slot { ..(old self).slot(entry), committed: value }
  claim every other: EntryId { other == entry or @slot(other) == (old self).slot(other) }
  claim @of(entry.side).size == max((old self).of(entry.side).size, entry.index + 1)
  claim @of(entry.side.other()).size
    == max((old self).of(entry.side.other()).size, value.dependency())

  slot = @slot(entry)
  if slot.committed is some(earlier) and earlier != value { panic("an entry committed two values") }
  store(edit @pilot, edit @copilot, entry, Slot { ..slot, committed: value })
  if value is :run(placement) { @hear_of(entry.side.other(), placement.after) }
}

fn store(edit pilot: List<Slot>, edit copilot: List<Slot>, entry: EntryId, slot: Slot) {
  edit log = if entry.side == :pilot { pilot } else { copilot }
  log.grow_to(entry.index + 1, Slot {})
  log[entry.index] = slot
}
