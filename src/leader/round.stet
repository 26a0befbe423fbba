// How a leader brings one entry to a commit: it sends a request, counts the replies until it has a
// majority, and sends the request again while it hasn't.
part of leader

// Each phase collects the replies to one request, until a majority has answered.
type Phase =
  | voting(Placement, votes: Map<ReplicaId, Size>)
  | preparing(reports: Map<ReplicaId, Report>)
  | accepting(Value, acceptors: Set<ReplicaId>)
  | yielding  // a takeover has begun under the round's ballot, and gets time to finish

// A leader's attempt to commit one entry.
data Round {
  ballot: Ballot,
  phase: Phase,
  reason: Reason? = none,  // why a takeover chose its value
  backoff: Size = 1,       // how many resend periods to wait for replies
  duel: Duel = Duel {},
}

// Without backoff, a very slow leader buries itself in repeats of requests that are still on their
// way.
const max_backoff = 16

fn Round.request(self) -> Request? {
  match @phase {
    :voting(proposal, _) => :propose(proposal)
    :preparing(_) => :prepare(@ballot)
    :accepting(value, _) => :accept(@ballot, value)
    :yielding => none
  }
}

// Rebuilds a leader's round for one of its own entries after a crash. It records each request
// before anyone else sees it, so the slot has all that it ever asked for under the first ballot.
fn Round.resumed(slot: Slot) -> Round {
  // It asks for the value that it last asked for, or for nothing once a takeover has begun.
  claim match result.request() {
    some(:propose(proposal)) => slot.accepted is none and slot.vote?.proposal == proposal
    some(:accept(ballot, value)) => ballot == first_ballot and slot.accepted?.value == value
    some(:prepare(_)) => false
    none => slot.promised > first_ballot
  }

  phase: Phase = if slot.promised > first_ballot {
    :yielding
  } else if slot.accepted is some(accepted) {
    :accepting(accepted.value, Set())
  } else {
    vote = slot.vote else panic("a leader votes for each entry that it proposes")
    :voting(vote.proposal, Map())
  }

  Round { ballot: slot.promised, phase }
}

// Sends a round's request, and sets the timer that will send it again.
fn Leader.pursue(edit self, entry: EntryId, take round: Round, edit out: List<Output>) {
  claim every world: World {
    every logs: Logs {
      if (old self).behaves(world, logs, old out)
          and round.is_justified(world, @side, logs, entry) {
        @behaves(world, logs, out)
      }
    }
  }

  if round.request() is some(request) { @broadcast(:request(entry, request), edit out) }
  out.push(:set_timer(@config.resend_after * round.backoff, :retry(entry, round.ballot)))
  @rounds[entry] = round
}

fn Leader.retry(edit self, entry: EntryId, edit logs: Logs, edit out: List<Output>) {
  claim every world: World {
    if (old self).behaves(world, old logs, old out) { @behaves(world, logs, out) }
  }

  round = @rounds[entry]
  promised = logs.slot(entry).promised
  if promised > round.ballot {
    @give_way(entry, promised, round.duel.outbid(promised, @config), edit out)
  } else if round.phase is :yielding {
    @end_spell(entry, edit logs, edit out)
  } else {
    @pursue(entry, Round { ..round, backoff: min(2 * round.backoff, max_backoff) }, edit out)
  }
}

pub fn Leader.on_reply(
  edit self,
  from: ReplicaId,
  entry: EntryId,
  reply: Reply,
  edit logs: Logs,
  edit out: List<Output>,
) {
  claim only_leads(old logs, logs, old out, out)
  claim adds_only([], (old self).memory(old logs), @memory(logs))
  claim every world: World {
    if (old self).behaves(world, old logs, old out)
        and identical(world.leader(@side), old logs)
        and world.was_sent(from, :reply(entry, reply)) {
      @behaves(world, logs, out)
    }
  }

  edit round = @rounds.get(entry) else return
  round.note_reply(from)

  // An owner that has promised a takeover must not commit on the fast path afterward.
  if logs.slot(entry).promised > round.ballot { return }

  majority = majority_of(@config.replicas)
  match reply {
    :voted(after) => if edit round.phase is :voting(proposal, votes) {
      votes[from] = after
      if votes.size >= majority {
        @count_votes(entry, proposal, votes.values(), edit logs, edit out)
      }
    }
    :promised(ballot, report) => if ballot == round.ballot
        and edit round.phase is :preparing(reports) {
      reports[from] = report
      if reports.size >= majority
          and reports.has(@side.replica())
          and choose(entry, reports, logs.of(@side)) is some(choice) {
        proof choice_is_permitted(Acceptance { entry, ballot, value: choice.value }, reports)
        round.reason = choice.reason
        @ask_to_accept(entry, choice.value, edit logs, edit out)
      }
    }
    :accepted(ballot) => if ballot == round.ballot
        and edit round.phase is :accepting(value, acceptors) {
      acceptors.add(from)
      proof acceptors_decide(Acceptance { entry, ballot, value }, from, acceptors)
      if acceptors.size >= majority { @commit(entry, value, edit out) }
    }
    :refused(promised) => {
      _ = logs.promise(entry, promised)
      proof approval_survives(@side.replica(), old logs, logs, out)
    }
  }
}

// If a majority agrees with the proposal, it commits at once. That's the fast path. Otherwise the
// entry takes the latest dependency that any of them asked for, which a majority has to accept.
fn Leader.count_votes(
  edit self,
  entry: EntryId,
  proposal: Placement,
  votes: [Size],
  edit logs: Logs,
  edit out: List<Output>,
) {
  claim every world: World {
    if (old self).behaves(world, old logs, old out)
        and identical(world.leader(@side), old logs)
        and (old logs).slot(entry).promised == first_ballot
        and (old @rounds).get(entry)?.phase is some(:voting(asked, counted))
        and asked == proposal
        and counted.values() == votes
        and 2 * votes.size > world.disks.size {
      @behaves(world, logs, out)
    }
  }

  after = dependency_for(proposal, votes)
  proof if @rounds.get(entry)?.phase is some(:voting(_, counted)) {
    counted_votes_permit(entry, proposal, counted, after)
  }

  if after == proposal.after {
    _ = logs.accept(entry, first_ballot, :run(proposal))
    proof approval_survives(@side.replica(), old logs, logs, out)
    @commit(entry, :run(proposal), edit out)
  } else {
    @ask_to_accept(entry, :run(Placement { ..proposal, after }), edit logs, edit out)
  }
}

fn dependency_for(proposal: Placement, votes: [Size]) -> Size {
  claim result >= proposal.after and every vote in votes { result >= vote }
  claim result == proposal.after or votes.has(result)

  var after = proposal.after
  for vote in votes { after = max(after, vote) }
  after
}

fn Leader.ask_to_accept(
  edit self,
  entry: EntryId,
  value: Value,
  edit logs: Logs,
  edit out: List<Output>,
) {
  claim every world: World {
    if (old self).behaves(world, old logs, old out)
        and (old @rounds).get(entry) is some(round)
        and round.phase is :voting(_, _) | :preparing(_)
        and (old logs).slot(entry).promised <= round.ballot
        and world.permits(Acceptance { entry, ballot: round.ballot, value }) {
      @behaves(world, logs, out)
    }
  }

  ballot = @rounds[entry].ballot
  _ = logs.accept(entry, ballot, value)
  proof approval_survives(@side.replica(), old logs, logs, out)
  @rounds[entry].phase = :accepting(value, Set())
  @broadcast(:request(entry, :accept(ballot, value)), edit out)
}

fn Leader.commit(edit self, entry: EntryId, value: Value, edit out: List<Output>) {
  claim every world: World {
    every logs: Logs {
      if (old self).behaves(world, logs, old out)
          and world.backs(@side.replica(), logs, :commit(entry, value)) {
        @behaves(world, logs, out)
      }
    }
  }

  if @rounds.swap_remove(entry)?.reason is some(reason) {
    out.push(:took_over(entry, Choice { value, reason }))
  }

  @broadcast(:commit(entry, value), edit out)
}

fn Leader.broadcast(self, message: Message, edit out: List<Output>) {
  claim every output in out {
    (old out).has(output) or (output is :send(_, sent) and sent == message)
  }

  for to in 0..@config.replicas { out.push(:send(to, message)) }
}
