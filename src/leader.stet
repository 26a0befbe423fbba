// What the pilot and the copilot do beyond following: they bring entries to a commit.
// All of this state is lost in a crash, so a leader records each decision in its logs before it
// sends it.
//
// This file takes in commands, commits and timers. In leader/, round.stet votes and commits,
// watch.stet says when to take an entry over, and duel.stet says how long to wait when outbid.
//
// The claims about `behaves` say that each method keeps the cluster safe. `world` stands for every
// replica's logs as they were when the input arrived.
part leader/round, leader/watch, leader/duel, safety/rounds

import ./entries {
  Ballot, Command, EntryId, Placement, ReplicaId, Side, Value, first_ballot, majority_of,
}
import ./logs { Acceptance, Logs, Slot, carries_on }
import ./merge { Merge }
import ./messages { Config, Message, Output, Reply, Request, Timer }
import ./safety/origins { Memory, adds_only }
import ./safety/world {
  World, acceptors_decide, approval_survives, choice_is_permitted, counted_votes_permit,
  is_true_timer, leader_of,
}
import ./takeover { Choice, Reason, Report, choose }

pub type Leader {
  side: Side,
  config: Config,
  proposed: Set<Command> = Set(),
  gathered: Set<Command>? = none,  // what it's holding back, just after a restart
  rounds: Map<EntryId, Round> = Map(),
  awaited: Size = 0,  // how many of the other log's entries have had a `blocked` timer
  watched: Size = 0,  // and how many have had an `abandoned` one
  silence: Size = 0,  // heartbeats since the other leader's last reminder
}

pub fn Leader.new(side: Side, config: Config) -> Leader { Leader { side, config } }

// A leader that restarts carries on with its unfinished entries, and takes no new ballot for them.
//
// The commands that it missed come again in any order, as their clients resend them. So it proposes
// none until it has gathered them all, which takes a resend period and one message. A paused leader
// has no such need, since its messages wait for it in order.
pub fn Leader.restart(side: Side, config: Config, logs: Logs, edit out: List<Output>) -> Leader {
  claim every world: World {
    if world.approves(side.replica(), logs, old out) and config.replicas == world.disks.size {
      result.behaves(world, logs, out) and result.is_justified(world, side.replica(), logs)
    }
  }

  var leader = Leader { side, config, gathered: Set() }
  for index, slot in logs.of(side) {
    if slot.committed is none {
      leader.pursue(EntryId { side, index }, Round.resumed(slot), edit out)
    }
  }

  out.push(:set_timer(config.resend_after + config.longest_message_delay(), :gathered))
  leader
}

// Puts a client's command in this leader's log, unless it's there already.
pub fn Leader.order(edit self, command: Command, edit logs: Logs, edit out: List<Output>) {
  claim only_leads(old logs, logs, old out, out)
  claim adds_only([command], (old self).memory(old logs), @memory(logs))
  claim every world: World {
    if (old self).behaves(world, old logs, old out) { @behaves(world, logs, out) }
  }

  if edit @gathered is some(commands) {
    commands.add(command)
  } else if not @proposed.has(command) {
    @propose(command, edit logs, edit out)
  }
}

// Each log is executed in its own order, so commands that both leaders missed keep their turn.
fn Leader.order_gathered(edit self, edit logs: Logs, edit out: List<Output>) {
  claim only_leads(old logs, logs, old out, out)
  claim adds_only((old self).held(), (old self).memory(old logs), @memory(logs))
  claim every world: World {
    if (old self).behaves(world, old logs, old out) { @behaves(world, logs, out) }
  }

  gathered = @gathered.take() else return
  for command in gathered.keys().sorted_by(held => held.sent) {
    @order(command, edit logs, edit out)
  }
}

// A new entry depends on all that this leader has heard of in the other log.
fn Leader.propose(edit self, command: Command, edit logs: Logs, edit out: List<Output>) {
  claim every world: World {
    if (old self).behaves(world, old logs, old out) { @behaves(world, logs, out) }
  }

  entry = EntryId { side: @side, index: logs.of(@side).size }
  proposal = Placement { command, after: logs.of(@side.other()).size }
  _ = logs.vote(entry, proposal)
  proof approval_survives(@side.replica(), old logs, logs, out)
  @proposed.add(command)
  @pursue(entry, Round { ballot: first_ballot, phase: :voting(proposal, Map()) }, edit out)
}

// Follows up an entry's commit, whoever made it, once the replica has executed all that it can.
pub fn Leader.on_commit(
  edit self,
  entry: EntryId,
  value: Value,
  merge: Merge,
  edit logs: Logs,
  edit out: List<Output>,
) {
  claim only_leads(old logs, logs, old out, out)
  claim adds_only([], (old self).memory(old logs), @memory(logs))
  claim every world: World {
    if (old self).behaves(world, old logs, old out)
        and value.dependency() <= (old logs).of(entry.side.other()).size {
      @behaves(world, logs, out)
    }
  }

  @rounds.swap_remove(entry)
  if entry.side != @side { return }

  match value {
    :run(placement) => @await_dependencies(placement, merge, edit out)
    // The command's other entry may have become a no-op too, so it needs a new one.
    :no_op => if logs.slot(entry).vote is some(vote)
        and not merge.has_executed(vote.proposal.command) {
      @propose(vote.proposal.command, edit logs, edit out)
    }
  }
}

pub fn Leader.on_timer(
  edit self,
  timer: Timer,
  merge: Merge,
  edit logs: Logs,
  edit out: List<Output>,
) {
  claim only_leads(old logs, logs, old out, out)
  claim adds_only((old self).held(), (old self).memory(old logs), @memory(logs))
  claim every world: World {
    if (old self).behaves(world, old logs, old out)
        and is_true_timer(@side.replica(), old logs, timer) {
      @behaves(world, logs, out)
    }
  }

  match timer {
    :blocked(from, to) => @on_blocked(from, to, merge, edit logs, edit out)
    :abandoned(from, to) => @on_abandoned(from, to, edit logs, edit out)
    :gathered => @order_gathered(edit logs, edit out)
    :heartbeat => {
      @watch_other_log(logs, edit out)
      @tend_duels(edit out)
    }
    :retry(entry, ballot) => if @rounds.get(entry)?.ballot == ballot {
      @retry(entry, edit logs, edit out)
    }
  }
}
