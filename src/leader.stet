// What the pilot and the copilot do beyond following: they bring entries to a commit.
// All of this state is lost in a crash.
import ./entries {
  Ballot, Command, EntryId, Placement, ReplicaId, Side, Value, first_ballot, majority_of,
}
import ./logs { Logs }
import ./messages { Config, Message, Output, Reply, Request }

// Each phase collects the replies to one request, until a majority has answered.
type Phase =
  | voting(Placement, votes: Map<ReplicaId, Size>)
  | accepting(Value, acceptors: Set<ReplicaId>)

// A leader's attempt to commit one entry.
data Round { ballot: Ballot, phase: Phase }

pub type Leader {
  pub readonly side: Side,
  config: Config,
  proposed: Set<Command> = Set(),
  rounds: Map<EntryId, Round> = Map(),
}

pub fn Leader.new(side: Side, config: Config) -> Leader { Leader { side, config } }

// Puts a client's command in this leader's log, unless it's there already.
pub fn Leader.order(edit self, command: Command, edit logs: Logs, edit out: List<Output>) {
  if @proposed.has(command) { return }
  @propose(command, edit logs, edit out)
}

// A new entry depends on all that this leader has heard of in the other log.
fn Leader.propose(edit self, command: Command, edit logs: Logs, edit out: List<Output>) {
  entry = EntryId { side: @side, index: logs.of(@side).size }
  proposal = Placement { command, after: logs.of(@side.other()).size }
  _ = logs.vote(entry, proposal)
  @proposed.add(command)
  @rounds[entry] = Round { ballot: first_ballot, phase: :voting(proposal, Map()) }
  @broadcast(:request(entry, :propose(proposal)), edit out)
}

pub fn Leader.on_reply(
  edit self,
  from: ReplicaId,
  entry: EntryId,
  reply: Reply,
  edit out: List<Output>,
) {
  edit round = @rounds.get(entry) else return
  majority = majority_of(@config.replicas)
  match reply {
    :voted(after) => if edit round.phase is :voting(proposal, votes) {
      votes[from] = after
      if votes.size >= majority { @count_votes(entry, proposal, votes.values(), edit out) }
    }
    :accepted(ballot) => if ballot == round.ballot
        and edit round.phase is :accepting(value, acceptors) {
      acceptors.add(from)
      if acceptors.size >= majority { @commit(entry, value, edit out) }
    }
    :refused(_) => {}
  }
}

// If a majority agrees with the proposal, it commits at once. That's the fast path. Otherwise the
// entry takes the latest dependency that any of them asked for, which a majority has to accept.
fn Leader.count_votes(
  edit self,
  entry: EntryId,
  proposal: Placement,
  votes: [Size],
  edit out: List<Output>,
) {
  after = dependency_for(proposal, votes)
  if after == proposal.after {
    @commit(entry, :run(proposal), edit out)
  } else {
    @ask_to_accept(entry, :run(Placement { ..proposal, after }), edit out)
  }
}

fn dependency_for(proposal: Placement, votes: [Size]) -> Size {
  claim result >= proposal.after and every vote in votes { result >= vote }
  claim result == proposal.after or votes.has(result)

  var after = proposal.after
  for vote in votes { after = max(after, vote) }
  after
}

fn Leader.ask_to_accept(edit self, entry: EntryId, value: Value, edit out: List<Output>) {
  @rounds[entry].phase = :accepting(value, Set())
  @broadcast(:request(entry, :accept(@rounds[entry].ballot, value)), edit out)
}

fn Leader.commit(edit self, entry: EntryId, value: Value, edit out: List<Output>) {
  @rounds.swap_remove(entry)
  @broadcast(:commit(entry, value), edit out)
}

fn Leader.broadcast(self, message: Message, edit out: List<Output>) {
  for to in 0..@config.replicas { out.push(:send(to, message)) }
}
