// All that goes into a replica and comes out of it. A replica has no clock and no network of its
// own.
import ./entries { Ballot, Command, EntryId, Placement, ReplicaId, Value }

// What a leader asks of every replica, about one entry.
pub type Request =
  | propose(Placement)  // FastAccept, in the Copilot paper
  | accept(Ballot, Value)

pub type Reply = voted(after: Size) | accepted(Ballot) | refused(promised: Ballot)

// A message may be lost, delayed, reordered or repeated.
pub type Message = request(EntryId, Request) | reply(EntryId, Reply) | commit(EntryId, Value)

pub type Input = command(Command) | message(from: ReplicaId, Message)

pub type Output =
  | send(to: ReplicaId, Message)
  | answer(Command)  // tells the command's client that it has been executed

// What every replica of a cluster is told in advance.
pub data Config { replicas: Size }
