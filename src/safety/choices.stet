// Why the values that a leader settles on are permitted, given a majority's replies.
part of world

pub spec fn World.has_votes(self, entry: EntryId, votes: Map<ReplicaId, Size>) -> Bool {
  every from, after in votes {
    from < @disks.size and @disks[from].slot(entry).vote is some(vote) and vote.after == after
  }
}

pub spec fn World.has_reports(
  self,
  entry: EntryId,
  ballot: Ballot,
  reports: Map<ReplicaId, Report>,
) -> Bool {
  every from, report in reports {
    from < @disks.size and is_true_report(@disks[from], entry, ballot, report)
  }
}

// An owner may take the latest dependency that a majority voted for.
pub proof fn counted_votes_permit(
  entry: EntryId,
  proposal: Placement,
  votes: Map<ReplicaId, Size>,
  after: Size,
) {
  spec placement = Placement { ..proposal, after }
  spec asked = Acceptance { entry, ballot: first_ballot, value: :run(placement) }
  claim every world: World {
    if world.is_sound()
        and world.has_proposed(entry, proposal)
        and world.has_votes(entry, votes)
        and 2 * votes.size > world.disks.size
        and after >= proposal.after
        and (every _, vote in votes { vote <= after })
        and (after == proposal.after or any _, vote in votes { vote == after }) {
      world.permits(asked)
        and if after == proposal.after {
          world.most(disk => agrees_with(disk, entry, :run(proposal)))
        }
    }
  } by {
    ids_make_majority(world, votes.keys(), disk => voted_within(disk, entry, after))
    if after == proposal.after {
      ids_make_majority(world, votes.keys(), disk => agrees_with(disk, entry, :run(proposal)))
    }
  }
}

pub proof fn choice_is_permitted(asked: Acceptance, reports: Map<ReplicaId, Report>) {
  claim every world: World {
    if world.is_sound() and is_chosen_fairly(world, asked, reports) { world.permits(asked) }
  } by {
    // This is the hard half. A command that's chosen is placed too, since it was either accepted
    // before or clears the taker's own log.
    choice_is_safe(world, asked, reports)
  }
}

// A takeover's choice keeps whatever any lower ballot has decided, or still could.
proof fn choice_is_safe(world: World, asked: Acceptance, reports: Map<ReplicaId, Report>) {
  require world.is_sound() and is_chosen_fairly(world, asked, reports)
  claim world.is_safe(asked)

  prove every lower: Acceptance {
    if lower.entry == asked.entry and lower.ballot < asked.ballot and world.may_decide(lower) {
      lower.value == asked.value
    }
  } by {
    if world.may_decide_fast(lower) {
      choice_keeps_fast_commit(world, asked, reports, lower)
    } else {
      choice_keeps_accepted(world, asked, reports, lower)
    }
  }
}

// The ballot's leader chose this value from true reports by a majority that includes itself.
pub spec fn is_chosen_fairly(
  world: World,
  asked: Acceptance,
  reports: Map<ReplicaId, Report>,
) -> Bool {
  taker = leader_of(asked.entry, asked.ballot)
  asked.ballot > first_ballot
    and world.has_reports(asked.entry, asked.ballot, reports)
    and 2 * reports.size > world.disks.size
    and reports.has(taker.replica())
    and follows_from(asked.entry, reports, world.leader(taker).of(taker), asked.value)
}

// Any majority has a replica that has reported.
proof fn reporter_among(world: World, reports: Map<ReplicaId, Report>, passes: fn(Logs) -> Bool) {
  require world.most(passes) and 2 * reports.size > world.disks.size
  require every from, _ in reports { from < world.disks.size }
  claim any from, _ in reports { passes(world.disks[from]) }

  if not any from, _ in reports { passes(world.disks[from]) } {
    // Then the reporters would be a second majority, with nobody in the first.
    ids_make_majority(world, reports.keys(), disk => not passes(disk))

    // But any two majorities have a replica in common.
    majorities_share(world, passes, disk => not passes(disk))
  }
}

proof fn choice_keeps_accepted(
  world: World,
  asked: Acceptance,
  reports: Map<ReplicaId, Report>,
  lower: Acceptance,
) {
  require world.is_sound() and is_chosen_fairly(world, asked, reports)
  require lower.entry == asked.entry and lower.ballot < asked.ballot
  require world.most(disk => may_accept(disk, lower))
  claim lower.value == asked.value

  reporter_among(world, reports, disk => may_accept(disk, lower))

  prove every from, report in reports {
    if report.accepted is some(latest) and latest.ballot >= lower.ballot {
      latest.value == lower.value
    }
  } by {
    if report.accepted is some(latest) {
      later = Acceptance { entry: asked.entry, ballot: latest.ballot, value: latest.value }
      accepted_is_permitted(world, from, later)
      if later.ballot == lower.ballot { ballot_has_one_value(world, later, lower) }
    }
  }
}

// While a proposal may commit on the fast path, no replica accepts or commits anything else.
proof fn nothing_beats_fast_path(world: World, fast: Acceptance) {
  require world.is_sound() and world.may_decide_fast(fast)
  claim every id, disk in world.disks {
    every asked: Acceptance {
      if disk.history.has(asked) and asked.entry == fast.entry { asked.value == fast.value }
    }
  } by {
    accepted_is_permitted(world, id, asked)
  }

  claim every asked: Acceptance {
    if world.decides(asked) and asked.entry == fast.entry { asked.value == fast.value }
  }
}

// Nor is any entry decided that's incompatible with it.
proof fn nothing_outvotes_fast_path(
  world: World,
  fast: Acceptance,
  proposal: Placement,
  rival: EntryId,
  placement: Placement,
) {
  require world.is_sound() and world.may_decide_fast(fast)
  require fast.value == :run(proposal) and world.has_proposed(fast.entry, proposal)
  require rival.side != fast.entry.side and world.has_decided(rival, :run(placement))
  claim proposal.after > rival.index or placement.after > fast.entry.index

  decided_is_placed(world, rival, placement)
  unfold world.is_sound()
  nothing_beats_fast_path(world, fast)
  if world.most(disk => voted_within(disk, rival, placement.after)) {
    majorities_share(
      world,
      disk => voted_within(disk, rival, placement.after),
      disk => may_agree(disk, fast.entry, fast.value),
    )
  }
}

proof fn choice_keeps_fast_commit(
  world: World,
  asked: Acceptance,
  reports: Map<ReplicaId, Report>,
  fast: Acceptance,
) {
  require world.is_sound() and is_chosen_fairly(world, asked, reports)
  require fast.entry == asked.entry and world.may_decide_fast(fast)
  claim fast.value == asked.value

  entry = asked.entry
  nothing_beats_fast_path(world, fast)
  if every _, report in reports { report.accepted is none } {
    reporter_among(world, reports, disk => may_agree(disk, fast.entry, fast.value))
    prove not reports.has(entry.side.replica())
    if fast.value is :run(proposal) {
      prove world.has_proposed(entry, proposal)
      prove every _, report in reports {
        report.fast_accepted is none or report.fast_accepted == proposal
      }

      taker = entry.side.other()
      prove every index, own in world.leader(taker).of(taker) {
        if own.committed is some(:run(placement)) {
          proposal.after > index or placement.after > entry.index
        }
      } by {
        if own.committed is some(:run(placement)) {
          nothing_outvotes_fast_path(
            world,
            fast,
            proposal,
            EntryId { side: taker, index },
            placement,
          )
        }
      }
    }
  }
}

// A replica that has accepted a ballot has accepted its leader's value, and a majority decides it.
pub proof fn acceptors_decide(asked: Acceptance, from: ReplicaId, acceptors: Set<ReplicaId>) {
  claim every world: World {
    if world.is_sound()
        and world.is_asked(asked)
        and world.was_sent(from, :reply(asked.entry, :accepted(asked.ballot))) {
      world.disks[from].history.has(asked)
    }
  }

  claim every world: World {
    if world.is_asked(asked)
        and 2 * acceptors.size > world.disks.size
        and every id in acceptors { id < world.disks.size and world.disks[id].history.has(asked) } {
      world.decides(asked)
    }
  } by {
    ids_make_majority(world, acceptors.keys(), disk => disk.history.has(asked))
  }
}
