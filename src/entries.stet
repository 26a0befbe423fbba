// The terms that every part of the protocol shares: the two logs, their entries and ballots.
import ./telescope { Action }

// A leader, and the log that it fills. The pilot is the first leader.
pub table Side | letter: Str {
  pilot        | "P"
  copilot      | "C"
}

pub fn Side.other(self) -> Side {
  if self == :pilot { :copilot } else { :pilot }
}

// Replicas are numbered from 0. The first two are the leaders, and the rest only follow.
pub type ReplicaId = Size

pub fn Side.replica(self) -> ReplicaId {
  if self == :pilot { 0 } else { 1 }
}

pub fn majority_of(replicas: Size) -> Size {
  claim 2 * result > replicas and 2 * (result - 1) <= replicas

  replicas / 2 + 1
}

// An observing command, known by its client and its place among that client's commands. Only a
// scripted one has an action. Its client stamps it with the time when it's first sent, so that
// every replica takes it to have happened at the same time, however late it executes it.
pub data Command { client: Size, number: Size, action: Action? = none, sent: Duration = 0s }

// The command as it was planned, before it was sent.
pub fn Command.unstamped(self) -> Command { Command { ..self, sent: 0s } }

pub data EntryId { side: Side, index: Size }

// A command with its dependency: it runs after the first `after` entries of the other log.
pub data Placement { command: Command, after: Size }

// What an entry can commit. Only a takeover makes a no-op.
pub type Value = run(Placement) | no_op

pub spec fn Value.dependency(self) -> Int {
  if self is :run(placement) { placement.after } else { 0 }
}

// Two entries of different logs are compatible if at least one depends on the other. Otherwise
// replicas could execute them in either order.
pub fn are_compatible(index: Size, after: Size, other_index: Size, other_after: Size) -> Bool {
  after > other_index or other_after > index
}

// Each entry has its own ballots. Its owner proposes under ballot 0, and takeovers use higher ones.
pub type Ballot = Size

pub const first_ballot: Ballot = 0

// The pilot has the odd ballots and the copilot the even ones, so they never share one.
pub fn Side.ballot_above(self, ballot: Ballot) -> Ballot {
  claim result > ballot
  claim (result % 2 == 1) == (self == :pilot)

  if (ballot % 2 == 0) == (self == :pilot) { ballot + 1 } else { ballot + 2 }
}

test Side.ballot_above {
  :pilot, 0   => 1
  :pilot, 1   => 3
  :copilot, 0 => 2
  :copilot, 3 => 4
}
