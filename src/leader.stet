// What the pilot and the copilot do beyond following: they bring entries to a commit.
// All of this state is lost in a crash, so a leader records each decision in its logs before it
// sends it.
//
// The claims about `behaves` say that each method keeps the cluster safe. `world` stands for every
// replica's logs as they were when the input arrived.
part leader/duel, safety/rounds

import ./entries {
  Ballot, Command, EntryId, Placement, ReplicaId, Side, Value, first_ballot, majority_of,
}
import ./logs { Acceptance, Logs, Slot, carries_on }
import ./merge { Merge }
import ./messages { Config, Message, Output, Reply, Request, Timer }
import ./safety/origins { adds_no_command, votes_within }
import ./safety/world {
  World, acceptors_decide, approval_survives, choice_is_permitted, counted_votes_permit,
  is_true_timer, leader_of,
}
import ./takeover { Choice, Reason, Report, choose }

// Each phase collects the replies to one request, until a majority has answered.
type Phase =
  | voting(Placement, votes: Map<ReplicaId, Size>)
  | preparing(reports: Map<ReplicaId, Report>)
  | accepting(Value, acceptors: Set<ReplicaId>)
  | yielding  // a takeover has begun under the round's ballot, and gets time to finish

// A leader's attempt to commit one entry.
data Round {
  ballot: Ballot,
  phase: Phase,
  reason: Reason? = none,  // why a takeover chose its value
  backoff: Size = 1,       // how many resend periods to wait for replies
  duel: Duel = Duel {},
}

// Without backoff, a very slow leader buries itself in repeats of requests that are still on their
// way.
const max_backoff = 16

fn Round.request(self) -> Request? {
  match @phase {
    :voting(proposal, _) => :propose(proposal)
    :preparing(_) => :prepare(@ballot)
    :accepting(value, _) => :accept(@ballot, value)
    :yielding => none
  }
}

// It has been sent again, or a takeover has begun.
fn Round.is_overdue(self) -> Bool { @backoff > 1 or @ballot > first_ballot }

// Rebuilds a leader's round for one of its own entries after a crash. It records each request
// before anyone else sees it, so the slot has all that it ever asked for under the first ballot.
fn Round.resumed(slot: Slot) -> Round {
  // It asks for the value that it last asked for, or for nothing once a takeover has begun.
  claim match result.request() {
    some(:propose(proposal)) => slot.accepted is none and slot.vote?.proposal == proposal
    some(:accept(ballot, value)) => ballot == first_ballot and slot.accepted?.value == value
    some(:prepare(_)) => false
    none => slot.promised > first_ballot
  }

  phase: Phase = if slot.promised > first_ballot {
    :yielding
  } else if slot.accepted is some(accepted) {
    :accepting(accepted.value, Set())
  } else {
    vote = slot.vote else panic("a leader votes for each entry that it proposes")
    :voting(vote.proposal, Map())
  }

  Round { ballot: slot.promised, phase }
}

pub type Leader {
  side: Side,
  config: Config,
  proposed: Set<Command> = Set(),
  gathered: Set<Command>? = none,  // what it's holding back, just after a restart
  rounds: Map<EntryId, Round> = Map(),
  awaited: Size = 0,  // how many of the other log's entries have had a `blocked` timer
  watched: Size = 0,  // and how many have had an `abandoned` one
  silence: Size = 0,  // heartbeats since the other leader's last reminder
}

// An entry that blocks nothing is given this many resend periods on top of the takeover timeout.
const abandoned_after_resends = 4

// A leader that restarts carries on with its unfinished entries, and takes no new ballot for them.
pub fn Leader.start(side: Side, config: Config, logs: Logs, edit out: List<Output>) -> Leader {
  claim every world: World {
    if world.approves(side.replica(), logs, old out) and config.replicas == world.disks.size {
      result.behaves(world, logs, out) and result.is_justified(world, side.replica(), logs)
    }
  }

  var leader = Leader { side, config }
  for index, slot in logs.of(side) {
    if slot.committed is none {
      leader.pursue(EntryId { side, index }, Round.resumed(slot), edit out)
    }
  }

  leader
}

// The commands that a crashed leader missed come again in any order, as their clients resend them.
// So it proposes none until it has them all, which takes a resend period and one message. A paused
// leader has no such need, since its messages wait for it in order.
pub fn Leader.gather(edit self, edit out: List<Output>) {
  claim every world: World {
    every logs: Logs {
      if (old self).behaves(world, logs, old out) { @behaves(world, logs, out) }
    }
  }

  @gathered = Set()
  out.push(:set_timer(@config.resend_after + @config.longest_trip(), :gathered))
}

// Puts a client's command in this leader's log, unless it's there already.
pub fn Leader.order(edit self, command: Command, edit logs: Logs, edit out: List<Output>) {
  claim only_leads(old logs, logs, old out, out)
  claim every sent: SpecSet<Command> {
    if (old self).knows_only(old logs, sent) and sent.has(command) { @knows_only(logs, sent) }
  }

  claim every world: World {
    if (old self).behaves(world, old logs, old out) { @behaves(world, logs, out) }
  }

  if edit @gathered is some(commands) {
    commands.add(command)
  } else if not @proposed.has(command) {
    @propose(command, edit logs, edit out)
  }
}

// Each log is executed in its own order, so commands that both leaders missed keep their turn.
fn Leader.order_gathered(edit self, edit logs: Logs, edit out: List<Output>) {
  claim only_leads(old logs, logs, old out, out)
  claim every sent: SpecSet<Command> {
    if (old self).knows_only(old logs, sent) { @knows_only(logs, sent) }
  }

  claim every world: World {
    if (old self).behaves(world, old logs, old out) { @behaves(world, logs, out) }
  }

  gathered = @gathered.take() else return
  for command in gathered.keys().sorted_by(held => held.sent) {
    @order(command, edit logs, edit out)
  }
}

// A new entry depends on all that this leader has heard of in the other log.
fn Leader.propose(edit self, command: Command, edit logs: Logs, edit out: List<Output>) {
  claim every world: World {
    if (old self).behaves(world, old logs, old out) { @behaves(world, logs, out) }
  }

  entry = EntryId { side: @side, index: logs.of(@side).size }
  proposal = Placement { command, after: logs.of(@side.other()).size }
  _ = logs.vote(entry, proposal)
  proof approval_survives(@side.replica(), old logs, logs, out)
  @proposed.add(command)
  @pursue(entry, Round { ballot: first_ballot, phase: :voting(proposal, Map()) }, edit out)
}

pub fn Leader.on_reply(
  edit self,
  from: ReplicaId,
  entry: EntryId,
  reply: Reply,
  edit logs: Logs,
  edit out: List<Output>,
) {
  claim only_leads(old logs, logs, old out, out)
  claim adds_no_command(old logs, logs)
  claim every world: World {
    if (old self).behaves(world, old logs, old out)
        and identical(world.leader(@side), old logs)
        and world.was_sent(from, :reply(entry, reply)) {
      @behaves(world, logs, out)
    }
  }

  edit round = @rounds.get(entry) else return
  round.note_reply(from)

  // An owner that has promised a takeover must not commit on the fast path afterward.
  if logs.slot(entry).promised > round.ballot { return }

  majority = majority_of(@config.replicas)
  match reply {
    :voted(after) => if edit round.phase is :voting(proposal, votes) {
      votes[from] = after
      if votes.size >= majority {
        @count_votes(entry, proposal, votes.values(), edit logs, edit out)
      }
    }
    :promised(ballot, report) => if ballot == round.ballot
        and edit round.phase is :preparing(reports) {
      reports[from] = report
      if reports.size >= majority
          and reports.has(@side.replica())
          and choose(entry, reports, logs.of(@side)) is some(choice) {
        proof choice_is_permitted(Acceptance { entry, ballot, value: choice.value }, reports)
        round.reason = choice.reason
        @ask_to_accept(entry, choice.value, edit logs, edit out)
      }
    }
    :accepted(ballot) => if ballot == round.ballot
        and edit round.phase is :accepting(value, acceptors) {
      acceptors.add(from)
      proof acceptors_decide(Acceptance { entry, ballot, value }, from, acceptors)
      if acceptors.size >= majority { @commit(entry, value, edit out) }
    }
    :refused(promised) => {
      _ = logs.promise(entry, promised)
      proof approval_survives(@side.replica(), old logs, logs, out)
    }
  }
}

// Follows up an entry's commit, whoever made it, once the replica has executed all that it can.
pub fn Leader.on_commit(
  edit self,
  entry: EntryId,
  value: Value,
  merge: Merge,
  edit logs: Logs,
  edit out: List<Output>,
) {
  claim only_leads(old logs, logs, old out, out)
  claim adds_no_command(old logs, logs)
  claim every world: World {
    if (old self).behaves(world, old logs, old out)
        and value.dependency() <= (old logs).of(entry.side.other()).size {
      @behaves(world, logs, out)
    }
  }

  @rounds.swap_remove(entry)
  if entry.side != @side { return }

  match value {
    :run(placement) => {
      from = max(@awaited, merge.next_in(@side.other()))
      if from < placement.after {
        out.push(:set_timer(@config.takeover_after, :blocked(from, placement.after)))
        @awaited = placement.after
      }
    }
    // The command's other entry may have become a no-op too, so it needs a new one.
    :no_op => if logs.slot(entry).vote is some(vote)
        and not merge.has_executed(vote.proposal.command) {
      @propose(vote.proposal.command, edit logs, edit out)
    }
  }
}

pub fn Leader.on_timer(
  edit self,
  timer: Timer,
  merge: Merge,
  edit logs: Logs,
  edit out: List<Output>,
) {
  claim only_leads(old logs, logs, old out, out)
  claim every sent: SpecSet<Command> {
    if (old self).knows_only(old logs, sent) { @knows_only(logs, sent) }
  }

  claim every world: World {
    if (old self).behaves(world, old logs, old out)
        and is_true_timer(@side.replica(), old logs, timer) {
      @behaves(world, logs, out)
    }
  }

  match timer {
    :blocked(from, to) => for index in from..to {
      entry = EntryId { side: @side.other(), index }
      if merge.must_wait_for(logs, entry) and not @rounds.has(entry) {
        @take_over(entry, edit logs, edit out)
      }
    }
    :abandoned(from, to) => if @is_behind() {
      @watched = min(@watched, from)  // The next heartbeat starts their wait again.
    } else {
      @take_over_unfinished(from, to, edit logs, edit out)
    }
    :gathered => @order_gathered(edit logs, edit out)
    :heartbeat => {
      @watch_other_log(logs, edit out)
      @tend_duels(edit out)
    }
    :retry(entry, ballot) => if @rounds.get(entry)?.ballot == ballot {
      @retry(entry, edit logs, edit out)
    }
  }
}

// An entry that doesn't block this leader may still block a replica that missed its proposal, and
// its owner may have executed it and then crashed. So every entry is finished in the end.
fn Leader.watch_other_log(edit self, logs: Logs, edit out: List<Output>) {
  claim every world: World {
    if (old self).behaves(world, logs, old out) { @behaves(world, logs, out) }
  }

  size = logs.of(@side.other()).size
  if size == @watched { return }
  wait = @config.takeover_after + @config.resend_after * abandoned_after_resends
  out.push(:set_timer(wait, :abandoned(@watched, size)))
  @watched = size
}

// While one of its own entries is overdue, a leader can't tell an abandoned entry from one that's
// held up as its own is. If each took the other's over, they could make no-ops of them for ever.
fn Leader.is_behind(self) -> Bool {
  @rounds.any((entry, round) => entry.side == @side and round.is_overdue())
}

fn Leader.take_over_unfinished(
  edit self,
  from: Size,
  to: Size,
  edit logs: Logs,
  edit out: List<Output>,
) {
  claim every world: World {
    if (old self).behaves(world, old logs, old out) and to <= (old logs).of(@side.other()).size {
      @behaves(world, logs, out)
    }
  }

  for index in from..to {
    entry = EntryId { side: @side.other(), index }
    if logs.slot(entry).committed is none and not @rounds.has(entry) {
      @take_over(entry, edit logs, edit out)
    }
  }
}

fn Leader.retry(edit self, entry: EntryId, edit logs: Logs, edit out: List<Output>) {
  claim every world: World {
    if (old self).behaves(world, old logs, old out) { @behaves(world, logs, out) }
  }

  round = @rounds[entry]
  promised = logs.slot(entry).promised
  if promised > round.ballot {
    @give_way(entry, promised, round.duel.outbid(promised, @config), edit out)
  } else if round.phase is :yielding {
    @end_spell(entry, edit logs, edit out)
  } else {
    @pursue(entry, Round { ..round, backoff: min(2 * round.backoff, max_backoff) }, edit out)
  }
}

// Promising first records the ballot, so that it's never used again, even after a crash.
fn Leader.take_over(edit self, entry: EntryId, edit logs: Logs, edit out: List<Output>) {
  claim every world: World {
    if (old self).behaves(world, old logs, old out)
        and entry.index < (old logs).of(entry.side).size {
      @behaves(world, logs, out)
    }
  }

  ballot = @side.ballot_above(logs.slot(entry).promised)
  _ = logs.promise(entry, ballot)
  proof approval_survives(@side.replica(), old logs, logs, out)
  duel = @rounds.get(entry)?.duel else Duel {}
  @pursue(entry, Round { ballot, phase: :preparing(Map()), duel }, edit out)
}

// Sends a round's request, and sets the timer that will send it again.
fn Leader.pursue(edit self, entry: EntryId, take round: Round, edit out: List<Output>) {
  claim every world: World {
    every logs: Logs {
      if (old self).behaves(world, logs, old out)
          and round.is_justified(world, @side, logs, entry) {
        @behaves(world, logs, out)
      }
    }
  }

  if round.request() is some(request) { @broadcast(:request(entry, request), edit out) }
  out.push(:set_timer(@config.resend_after * round.backoff, :retry(entry, round.ballot)))
  @rounds[entry] = round
}

// If a majority agrees with the proposal, it commits at once. That's the fast path. Otherwise the
// entry takes the latest dependency that any of them asked for, which a majority has to accept.
fn Leader.count_votes(
  edit self,
  entry: EntryId,
  proposal: Placement,
  votes: [Size],
  edit logs: Logs,
  edit out: List<Output>,
) {
  claim every world: World {
    if (old self).behaves(world, old logs, old out)
        and identical(world.leader(@side), old logs)
        and (old logs).slot(entry).promised == first_ballot
        and (old @rounds).get(entry)?.phase is some(:voting(asked, counted))
        and asked == proposal
        and counted.values() == votes
        and 2 * votes.size > world.disks.size {
      @behaves(world, logs, out)
    }
  }

  after = dependency_for(proposal, votes)
  proof if @rounds.get(entry)?.phase is some(:voting(_, counted)) {
    counted_votes_permit(entry, proposal, counted, after)
  }

  if after == proposal.after {
    _ = logs.accept(entry, first_ballot, :run(proposal))
    proof approval_survives(@side.replica(), old logs, logs, out)
    @commit(entry, :run(proposal), edit out)
  } else {
    @ask_to_accept(entry, :run(Placement { ..proposal, after }), edit logs, edit out)
  }
}

fn dependency_for(proposal: Placement, votes: [Size]) -> Size {
  claim result >= proposal.after and every vote in votes { result >= vote }
  claim result == proposal.after or votes.has(result)

  var after = proposal.after
  for vote in votes { after = max(after, vote) }
  after
}

fn Leader.ask_to_accept(
  edit self,
  entry: EntryId,
  value: Value,
  edit logs: Logs,
  edit out: List<Output>,
) {
  claim every world: World {
    if (old self).behaves(world, old logs, old out)
        and (old @rounds).get(entry) is some(round)
        and round.phase is :voting(_, _) | :preparing(_)
        and (old logs).slot(entry).promised <= round.ballot
        and world.permits(Acceptance { entry, ballot: round.ballot, value }) {
      @behaves(world, logs, out)
    }
  }

  ballot = @rounds[entry].ballot
  _ = logs.accept(entry, ballot, value)
  proof approval_survives(@side.replica(), old logs, logs, out)
  @rounds[entry].phase = :accepting(value, Set())
  @broadcast(:request(entry, :accept(ballot, value)), edit out)
}

fn Leader.commit(edit self, entry: EntryId, value: Value, edit out: List<Output>) {
  claim every world: World {
    every logs: Logs {
      if (old self).behaves(world, logs, old out)
          and world.backs(@side.replica(), logs, :commit(entry, value)) {
        @behaves(world, logs, out)
      }
    }
  }

  if @rounds.swap_remove(entry)?.reason is some(reason) {
    out.push(:took_over(entry, Choice { value, reason }))
  }

  @broadcast(:commit(entry, value), edit out)
}

fn Leader.broadcast(self, message: Message, edit out: List<Output>) {
  claim every output in out {
    (old out).has(output) or (output is :send(_, sent) and sent == message)
  }

  for to in 0..@config.replicas { out.push(:send(to, message)) }
}
