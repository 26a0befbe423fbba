// All that goes into a replica and comes out of it. A replica has no clock and no network of its
// own.
import ./entries { Ballot, Command, EntryId, Placement, ReplicaId, Side, Value, first_ballot }
import ./takeover { Choice, Report }
import ./telescope { IdleLimit, Result }

// What a leader asks of every replica, about one entry.
pub type Request =
  | propose(Placement)  // FastAccept, in the Copilot paper
  | prepare(Ballot)     // begins a takeover
  | accept(Ballot, Value)

pub spec fn Request.ballot(self) -> Ballot {
  match self {
    :propose(_) => first_ballot
    :prepare(ballot) | :accept(ballot, _) => ballot
  }
}

pub type Reply =
  | voted(after: Size)
  | promised(Ballot, Report)
  | accepted(Ballot)
  | refused(promised: Ballot)

// A message may be lost, delayed, reordered or repeated.
pub type Message =
  | request(EntryId, Request)
  | reply(EntryId, Reply)
  | commit(EntryId, Value)
  | progress(Side, next: Size, size: Size)  // how far the sender has got in a log, and its length
  | reminder  // from one leader to the other: it's still at work on a takeover

// Timers only make things happen sooner or later. Replicas agree on the order whenever they fire.
pub type Timer =
  | blocked(from: Size, to: Size)    // an entry has waited too long for these in the other log
  | abandoned(from: Size, to: Size)  // these entries of the other log should have committed by now
  | gathered                         // every waiting command has come again since a restart
  | heartbeat
  | retry(EntryId, Ballot)  // a round may have lost its messages, or lost to a higher ballot

pub type Input =
  | start  // the first input, and again after each crash, which cancels all timers
  | command(Command)
  | message(from: ReplicaId, Message)
  | timer(Timer)

pub type Output =
  | send(to: ReplicaId, Message)
  | answer(Command, Result?)  // tells the command's client that it has run, and with what result
  | set_timer(Duration, Timer)
  | took_over(EntryId, Choice)  // for the record only

// With fewer than three, no majority would be left without one of the leaders.
pub type ClusterSize = Int where it >= 3

// What every replica of a cluster is told in advance.
pub data Config {
  replicas: ClusterSize,
  takeover_after: Duration,  // how long a committed entry waits for the other leader
  resend_after: Duration,    // longer than the two round trips that a healthy round takes
  idle_limit: IdleLimit? = none,
}

// The most that one message takes between healthy machines, since a round has four.
pub fn Config.longest_message_delay(self) -> Duration { @resend_after / 4 }
