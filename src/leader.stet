// What the pilot and the copilot do beyond following: they bring entries to a commit.
// All of this state is lost in a crash, so a leader records each decision in its logs before it
// sends it.
//
// An owner never outbids a takeover of its entry before a healthy leader would have finished it.
// Otherwise a faulty owner could keep interrupting the healthy one.
import ./entries {
  Ballot, Command, EntryId, Placement, ReplicaId, Side, Value, first_ballot, majority_of,
}
import ./logs { Logs, Slot }
import ./merge { Merge }
import ./messages { Config, Message, Output, Reply, Request, Timer }
import ./takeover { Choice, Reason, Report, choose }

// Each phase collects the replies to one request, until a majority has answered.
type Phase =
  | voting(Placement, votes: Map<ReplicaId, Size>)
  | preparing(reports: Map<ReplicaId, Report>)
  | accepting(Value, acceptors: Set<ReplicaId>)
  | yielding  // a takeover has begun under the round's ballot, and gets some time to finish

// A leader's attempt to commit one entry.
data Round {
  ballot: Ballot,
  phase: Phase,
  reason: Reason? = none,  // why a takeover chose its value
  backoff: Size = 1,       // how many resend periods to wait for replies
}

// Without backoff, a very slow leader buries itself in repeats of requests that are still on their
// way.
const max_backoff = 16

fn Round.request(self) -> Request? {
  match @phase {
    :voting(proposal, _) => :propose(proposal)
    :preparing(_) => :prepare(@ballot)
    :accepting(value, _) => :accept(@ballot, value)
    :yielding => none
  }
}

// Rebuilds a leader's round for one of its own entries after a crash. It records each request
// before anyone else sees it, so the slot has all that it ever asked for under the first ballot.
fn Round.resumed(slot: Slot) -> Round {
  phase: Phase = if slot.promised > first_ballot {
    :yielding
  } else if slot.accepted is some(accepted) {
    :accepting(accepted.value, Set())
  } else {
    vote = slot.vote else panic("a leader votes for each entry that it proposes")
    :voting(vote.proposal, Map())
  }

  Round { ballot: slot.promised, phase }
}

pub type Leader {
  side: Side,
  config: Config,
  proposed: Set<Command> = Set(),
  rounds: Map<EntryId, Round> = Map(),
  awaited: Size = 0,  // how many of the other log's entries have had a `blocked` timer
  watched: Size = 0,  // and how many have had an `abandoned` one
}

// An entry that blocks nothing is given this many resend periods on top of the takeover timeout.
const abandoned_after_resends = 4

// A leader that restarts carries on with its unfinished entries, and takes no new ballot for them.
pub fn Leader.start(side: Side, config: Config, logs: Logs, edit out: List<Output>) -> Leader {
  var leader = Leader { side, config }
  for index, slot in logs.of(side) {
    if slot.committed is none {
      leader.pursue(EntryId { side, index }, Round.resumed(slot), edit out)
    }
  }

  leader
}

// Puts a client's command in this leader's log, unless it's there already.
pub fn Leader.order(edit self, command: Command, edit logs: Logs, edit out: List<Output>) {
  if @proposed.has(command) { return }
  @propose(command, edit logs, edit out)
}

// A new entry depends on all that this leader has heard of in the other log.
fn Leader.propose(edit self, command: Command, edit logs: Logs, edit out: List<Output>) {
  entry = EntryId { side: @side, index: logs.of(@side).size }
  proposal = Placement { command, after: logs.of(@side.other()).size }
  _ = logs.vote(entry, proposal)
  @proposed.add(command)
  @pursue(entry, Round { ballot: first_ballot, phase: :voting(proposal, Map()) }, edit out)
}

pub fn Leader.on_reply(
  edit self,
  from: ReplicaId,
  entry: EntryId,
  reply: Reply,
  edit logs: Logs,
  edit out: List<Output>,
) {
  edit round = @rounds.get(entry) else return

  // An owner that has promised a takeover must not commit on the fast path afterward.
  if logs.slot(entry).promised > round.ballot { return }

  majority = majority_of(@config.replicas)
  match reply {
    :voted(after) => if edit round.phase is :voting(proposal, votes) {
      votes[from] = after
      if votes.size >= majority {
        @count_votes(entry, proposal, votes.values(), edit logs, edit out)
      }
    }
    :promised(ballot, report) => if ballot == round.ballot
        and edit round.phase is :preparing(reports) {
      reports[from] = report
      if reports.size >= majority
          and reports.has(@side.replica())
          and choose(entry, reports, logs.of(@side)) is some(choice) {
        round.reason = choice.reason
        @ask_to_accept(entry, choice.value, edit logs, edit out)
      }
    }
    :accepted(ballot) => if ballot == round.ballot
        and edit round.phase is :accepting(value, acceptors) {
      acceptors.add(from)
      if acceptors.size >= majority { @commit(entry, value, edit out) }
    }
    :refused(promised) => _ = logs.promise(entry, promised)
  }
}

// Follows up an entry's commit, whoever made it, once the replica has executed all that it can.
pub fn Leader.on_commit(
  edit self,
  entry: EntryId,
  value: Value,
  merge: Merge,
  edit logs: Logs,
  edit out: List<Output>,
) {
  @rounds.swap_remove(entry)
  if entry.side != @side { return }

  match value {
    :run(placement) => {
      from = max(@awaited, merge.next_in(@side.other()))
      if from < placement.after {
        out.push(:set_timer(@config.takeover_after, :blocked(from, placement.after)))
        @awaited = placement.after
      }
    }
    // The command's other entry may have become a no-op too, so it needs a new one.
    :no_op => if logs.slot(entry).vote is some(vote)
        and not merge.has_executed(vote.proposal.command) {
      @propose(vote.proposal.command, edit logs, edit out)
    }
  }
}

pub fn Leader.on_timer(
  edit self,
  timer: Timer,
  merge: Merge,
  edit logs: Logs,
  edit out: List<Output>,
) {
  match timer {
    :blocked(from, to) => for index in from..to {
      entry = EntryId { side: @side.other(), index }
      if merge.must_wait_for(logs, entry) and not @rounds.has(entry) {
        @take_over(entry, edit logs, edit out)
      }
    }
    :abandoned(from, to) => @take_over_unfinished(from, to, edit logs, edit out)
    :heartbeat => @watch_other_log(logs, edit out)
    :retry(entry, ballot) => if @rounds.get(entry)?.ballot == ballot {
      @retry(entry, edit logs, edit out)
    }
  }
}

// An entry that doesn't block this leader may still block a replica that missed its proposal, and
// its owner may have executed it and then crashed. So every entry is finished in the end.
fn Leader.watch_other_log(edit self, logs: Logs, edit out: List<Output>) {
  size = logs.of(@side.other()).size
  if size == @watched { return }
  wait = @config.takeover_after + @config.resend_after * abandoned_after_resends
  out.push(:set_timer(wait, :abandoned(@watched, size)))
  @watched = size
}

fn Leader.take_over_unfinished(
  edit self,
  from: Size,
  to: Size,
  edit logs: Logs,
  edit out: List<Output>,
) {
  for index in from..to {
    entry = EntryId { side: @side.other(), index }
    if logs.slot(entry).committed is none and not @rounds.has(entry) {
      @take_over(entry, edit logs, edit out)
    }
  }
}

fn Leader.retry(edit self, entry: EntryId, edit logs: Logs, edit out: List<Output>) {
  round = @rounds[entry]
  promised = logs.slot(entry).promised
  if promised > round.ballot {
    // The wait grows with the ballot, so two leaders can't keep interrupting each other.
    @rounds[entry] = Round { ballot: promised, phase: :yielding }
    out.push(:set_timer(@config.resend_after * promised, :retry(entry, promised)))
  } else if round.phase is :yielding {
    @take_over(entry, edit logs, edit out)
  } else {
    @pursue(entry, Round { ..round, backoff: min(2 * round.backoff, max_backoff) }, edit out)
  }
}

// Promising first records the ballot, so that it's never used again, even after a crash.
fn Leader.take_over(edit self, entry: EntryId, edit logs: Logs, edit out: List<Output>) {
  ballot = @side.ballot_above(logs.slot(entry).promised)
  _ = logs.promise(entry, ballot)
  @pursue(entry, Round { ballot, phase: :preparing(Map()) }, edit out)
}

// Sends a round's request, and sets the timer that will send it again.
fn Leader.pursue(edit self, entry: EntryId, take round: Round, edit out: List<Output>) {
  if round.request() is some(request) { @broadcast(:request(entry, request), edit out) }
  out.push(:set_timer(@config.resend_after * round.backoff, :retry(entry, round.ballot)))
  @rounds[entry] = round
}

// If a majority agrees with the proposal, it commits at once. That's the fast path. Otherwise the
// entry takes the latest dependency that any of them asked for, which a majority has to accept.
fn Leader.count_votes(
  edit self,
  entry: EntryId,
  proposal: Placement,
  votes: [Size],
  edit logs: Logs,
  edit out: List<Output>,
) {
  after = dependency_for(proposal, votes)
  if after == proposal.after {
    _ = logs.accept(entry, first_ballot, :run(proposal))
    @commit(entry, :run(proposal), edit out)
  } else {
    @ask_to_accept(entry, :run(Placement { ..proposal, after }), edit logs, edit out)
  }
}

fn dependency_for(proposal: Placement, votes: [Size]) -> Size {
  claim result >= proposal.after and every vote in votes { result >= vote }
  claim result == proposal.after or votes.has(result)

  var after = proposal.after
  for vote in votes { after = max(after, vote) }
  after
}

fn Leader.ask_to_accept(
  edit self,
  entry: EntryId,
  value: Value,
  edit logs: Logs,
  edit out: List<Output>,
) {
  ballot = @rounds[entry].ballot
  _ = logs.accept(entry, ballot, value)
  @rounds[entry].phase = :accepting(value, Set())
  @broadcast(:request(entry, :accept(ballot, value)), edit out)
}

fn Leader.commit(edit self, entry: EntryId, value: Value, edit out: List<Output>) {
  if @rounds.swap_remove(entry)?.reason is some(reason) {
    out.push(:took_over(entry, Choice { value, reason }))
  }

  @broadcast(:commit(entry, value), edit out)
}

fn Leader.broadcast(self, message: Message, edit out: List<Output>) {
  for to in 0..@config.replicas { out.push(:send(to, message)) }
}
