// The rules that each node follows. Every replica votes, keeps both logs and executes them, and the
// first two also lead.
part safety/steps

import ./entries { Command, EntryId, ReplicaId, Side, Value }
import ./leader { Leader, rounds_outlast_world }
import ./logs { Accepted, Logs, Slot, carries_on }
import ./merge { Merge }
import ./messages { Config, Input, Message, Output, Reply, Request }
import ./safety/origins { Memory, adds_only, given_by }
import ./safety/world {
  World, approval_survives, backing_outlasts_logs, backing_outlasts_world, decided_was_proposed,
  inputs_outlast_world, is_true_reply, stays_sound,
}
import ./takeover { Report }

// A replica that's behind gets at most this many entries of a log for each heartbeat that it sends.
const catch_up_batch = 256

pub type Replica {
  id: ReplicaId,
  config: Config,
  pub readonly logs: Logs = Logs(),
  pub readonly merge: Merge,
  has_started: Bool = false,
  leader: Leader? = none,
  heartbeats: Size = 0,
}
  // No input, not even a restart, makes it forget what it executed, voted, promised or committed.
  claim every method { (old @merge.order).is_prefix_of(@merge.order) }
  claim every method { @merge.stands_by(old @merge) }
  claim every method {
    carries_on(old @logs.pilot, @logs.pilot) and carries_on(old @logs.copilot, @logs.copilot)
  }
  claim @merge.keeps_to(@logs)

pub fn Replica.new(id: ReplicaId, config: Config) -> Replica {
  Replica { id, config, merge: Merge(config.idle_limit) }
}

// Takes one input, and returns what has to be done about it. A replica's messages to itself never
// reach the network, so it has recorded its own reply before anyone else sees a request.
pub fn Replica.handle(edit self, input: Input) -> List<Output> {
  // A sound cluster stays sound, whichever of its messages and timers arrives.
  claim every world: World {
    if (old self).is_due(world, input) { @has_moved_on(world, @id, result) }
  }

  // It only answers a command that it has executed, and with the result that it had.
  claim are_answers_earned(result, @merge)

  // It never makes a command up.
  spec before = (old self).memory()
  spec given = given_by(input, before)
  claim every world: World {
    if (old self).is_due(world, input) { adds_only(given, before, @memory()) }
  }

  var outputs = List<Output>(), inputs = Deque<Input>()
  inputs.push_back(input)
  while inputs.pop_front() is some(next) {
    invariant every world: World {
      if (old self).is_due(world, input) { @is_under_way(world, outputs, inputs.items()) }
    }

    invariant are_answers_earned(outputs, @merge)
    invariant every queued in inputs.items() {
      queued == input or (queued is :message(from, _) and from == @id)
    }

    invariant every world: World {
      if (old self).is_due(world, input) { adds_only(given, before, @memory()) }
    }

    spec was = self
    var out = List<Output>()
    @react(next, edit out)
    prove every world: World {
      if (old self).is_due(world, input) {
        @is_under_way(world, outputs, inputs.items()) and @is_under_way(world, out, inputs.items())
      }
    } by {
      is_ready(was, world.updated(was.id, was.logs))
      next_step(was, self, world, outputs, out, inputs.items())
    }

    // Most inputs lead to no message to itself, and then there's nothing to sort out.
    if outputs.is_empty()
        and inputs.is_empty()
        and not out.any(output => output is :send(to, _) and to == @id) {
      return out
    }

    for output in out {
      if output is :send(to, message) and to == @id {
        inputs.push_back(:message(@id, message))
      } else {
        outputs.push(output)
      }
    }
  }

  outputs
}

pub spec fn are_answers_earned(out: [Output], merge: Merge) -> Bool {
  every output in out {
    if output is :answer(command, outcome) { merge.gave(command, outcome) }
  }
}

fn Replica.react(edit self, input: Input, edit out: List<Output>) {
  claim if are_answers_earned(old out, old @merge) { are_answers_earned(out, @merge) }
  claim adds_only(given_by(input, (old self).memory()), (old self).memory(), @memory())
  claim every world: World {
    if (old self).behaves(world, old out)
        and (old self).is_in(world, @id)
        and world.may_give(@id, input) {
      @behaves(world, out)
    }
  }

  match input {
    :start => @start(edit out)
    :command(command) => @on_command(command, edit out)
    :message(from, :request(entry, request)) => {
      out.push(:send(from, @respond(entry, request)))
      @execute(edit out)  // A proposal can show that an entry isn't worth waiting for.
    }
    :message(from, :reply(entry, reply)) => if edit @leader is some(leader) {
      leader.on_reply(from, entry, reply, edit @logs, edit out)
    }
    :message(_, :commit(entry, value)) => @on_commit(entry, value, edit out)
    :message(from, :progress(side, next, size)) => @help_catch_up(from, side, next, size, edit out)
    :message(_, :reminder) => if edit @leader is some(leader) { leader.on_reminder() }
    :timer(timer) => {
      if timer is :heartbeat { @send_heartbeat(edit out) }
      if edit @leader is some(leader) { leader.on_timer(timer, @merge, edit @logs, edit out) }
    }
  }
}

// Only the logs, the merge and the fact that it has started are kept from before a crash.
fn Replica.start(edit self, edit out: List<Output>) {
  claim every world: World {
    if (old self).behaves(world, old out) { @behaves(world, out) }
  }

  @heartbeats = 0
  if Side.all.first_where(side => side.replica() == @id) is some(led) {
    @leader = if @has_started {
      Leader.restart(led, @config, @logs, edit out)
    } else {
      Leader(led, @config)
    }
  }

  @has_started = true
  @send_heartbeat(edit out)
}

// Each heartbeat goes to the next replica in turn, since any of them may be the only one that's up
// and knows of a commit.
fn Replica.send_heartbeat(edit self, edit out: List<Output>) {
  claim every world: World {
    if (old self).behaves(world, old out) { @behaves(world, out) }
  }

  peer = (@id + 1 + @heartbeats % (@config.replicas - 1)) % @config.replicas
  @heartbeats += 1
  for side in Side.all {
    out.push(:send(peer, :progress(side, @merge.next_in(side), @logs.of(side).size)))
  }

  out.push(:set_timer(@config.resend_after, :heartbeat))
}

fn Replica.help_catch_up(
  edit self,
  peer: ReplicaId,
  side: Side,
  next: Size,
  size: Size,
  edit out: List<Output>,
) {
  claim every world: World {
    if (old self).behaves(world, old out)
        and (old self).is_in(world, @id)
        and world.was_sent(peer, :progress(side, next, size)) {
      @behaves(world, out)
    }
  }

  @logs.hear_of(side, size)
  proof approval_survives(@id, old @logs, @logs, out)
  for offset, slot in @logs.of(side)[next..].first_items(catch_up_batch) {
    if slot.committed is some(value) {
      out.push(:send(peer, :commit(EntryId { side, index: next + offset }, value)))
    }
  }
}

fn Replica.on_command(edit self, command: Command, edit out: List<Output>) {
  claim every world: World {
    if (old self).behaves(world, old out) { @behaves(world, out) }
  }

  edit leader = @leader else return
  leader.order(command, edit @logs, edit out)
  if @merge.has_executed(command) { out.push(@answer(command)) }
}

fn Replica.respond(edit self, entry: EntryId, request: Request) -> Message {
  claim every world: World {
    every from: ReplicaId {
      if world.is_sound()
          and (old self).is_in(world, @id)
          and world.was_sent(from, :request(entry, request)) {
        @behaves(world, []) and world.backs(@id, @logs, result)
      }
    }
  }

  // It answers with the commit if it knows of one, and otherwise with what it has just recorded.
  claim if (old @logs).slot(entry).committed is some(value) {
    result == :commit(entry, value) and identical(@logs, old @logs)
  } else {
    result is :reply(about, reply)
      and about == entry
      and answers(request, reply, (old @logs).slot(entry), @logs.slot(entry))
      and is_true_reply(@logs, entry, reply)
  }

  slot = @logs.slot(entry)
  if slot.committed is some(value) { return :commit(entry, value) }

  reply: Reply? = match request {
    :propose(proposal) => @logs.vote(entry, proposal).map(vote => Reply.voted(vote.after))
    :prepare(ballot) => if @logs.promise(entry, ballot) {
      :promised(ballot, Report.of(slot))
    } else {
      none
    }
    :accept(ballot, value) => if @logs.accept(entry, ballot, value) {
      :accepted(ballot)
    } else {
      none
    }
  }

  :reply(entry, reply else :refused(slot.promised))
}

// A request is refused just if its ballot is below the promise, and then nothing is recorded.
spec fn answers(request: Request, reply: Reply, was: Slot, now: Slot) -> Bool {
  if request.ballot() < was.promised { return reply == :refused(was.promised) and now == was }
  match request {
    :propose(proposal) => now.vote is some(vote)
      and reply == :voted(vote.after)
      and (was.vote == vote or vote.proposal == proposal)
    :prepare(ballot) => reply == :promised(ballot, Report.of(now)) and now.promised == ballot
    :accept(ballot, value) => reply == :accepted(ballot)
      and now.accepted == Accepted { ballot, value }
      and now.promised == ballot
  }
}

fn Replica.on_commit(edit self, entry: EntryId, value: Value, edit out: List<Output>) {
  claim every world: World {
    if (old self).behaves(world, old out)
        and (old self).is_in(world, @id)
        and world.has_decided(entry, value) {
      @behaves(world, out)
    }
  }

  is_news = @logs.slot(entry).committed is none
  @logs.commit(entry, value)
  proof decided_was_proposed(entry, value)
  proof approval_survives(@id, old @logs, @logs, out)
  @execute(edit out)
  if is_news and edit @leader is some(leader) {
    leader.on_commit(entry, value, @merge, edit @logs, edit out)
  }
}

// Both leaders answer each command, and its client takes the first answer.
fn Replica.execute(edit self, edit out: List<Output>) {
  claim if are_answers_earned(old out, old @merge) { are_answers_earned(out, @merge) }
  claim every world: World {
    if (old self).behaves(world, old out) { @behaves(world, out) }
  }

  already = @merge.order.size
  @merge.advance(@logs)
  if @leader is none { return }
  for execution in @merge.order[already..] { out.push(@answer(execution.command)) }
}

// The result is the one that was recorded, so a resent command gets the result that it first had.
fn Replica.answer(self, command: Command) -> Output {
  :answer(command, @merge.logbook.results.get(command))
}
