// What each message tells of its sender's logs. It stays true however late the message arrives.
part of world

pub spec fn is_true_report(logs: Logs, entry: EntryId, ballot: Ballot, report: Report) -> Bool {
  logs.slot(entry).promised >= ballot
    and (ballot == first_ballot or every proposal: Placement {
      (report.fast_accepted == proposal) == agrees_with(logs, entry, :run(proposal))
    })
    and (if report.accepted is some(latest) {
      logs.history.has(Acceptance { entry, ballot: latest.ballot, value: latest.value })
    })
    and every past: Acceptance {
      if logs.history.has(past) and past.entry == entry and past.ballot < ballot {
        report.accepted is some(latest) and latest.ballot >= past.ballot
      }
    }
}

pub spec fn is_true_reply(logs: Logs, entry: EntryId, reply: Reply) -> Bool {
  match reply {
    :voted(after) => logs.slot(entry).vote is some(vote) and vote.after == after
    :promised(ballot, report) => is_true_report(logs, entry, ballot, report)
    :accepted(ballot) => any value: Value { logs.history.has(Acceptance { entry, ballot, value }) }
    :refused(promised) => logs.slot(entry).promised >= promised
  }
}

// A request comes from its ballot's leader, which has already recorded it.
pub spec fn is_true_request(id: ReplicaId, logs: Logs, entry: EntryId, request: Request) -> Bool {
  match request {
    :propose(proposal) => id == entry.side.replica()
      and logs.slot(entry).vote is some(vote)
      and vote.proposal == proposal
    :prepare(ballot) => id == leader_of(entry, ballot).replica()
      and first_ballot < ballot <= logs.slot(entry).promised
    :accept(ballot, value) => id == leader_of(entry, ballot).replica()
      and logs.history.has(Acceptance { entry, ballot, value })
  }
}

// Replica `id` may send this message, if it has these logs. They may be ahead of the world's copy.
pub spec fn World.backs(self, id: ReplicaId, logs: Logs, message: Message) -> Bool {
  opaque
  match message {
    :request(entry, request) => is_true_request(id, logs, entry, request)
    :reply(entry, reply) => is_true_reply(logs, entry, reply)
    :commit(entry, value) => @has_decided(entry, value)
      or (id == entry.side.replica()
        and logs.history.has(Acceptance { entry, ballot: first_ballot, value })
        and @most(disk => agrees_with(disk, entry, value)))
    :progress(side, _, size) => size <= logs.of(side).size
    :reminder => true
  }
}

pub spec fn World.was_sent(self, from: ReplicaId, message: Message) -> Bool {
  from < @disks.size and @backs(from, @disks[from], message)
}

// A leader's timers only name entries of the other log that it has heard of.
pub spec fn is_true_timer(id: ReplicaId, logs: Logs, timer: Timer) -> Bool {
  match timer {
    :blocked(_, to) | :abandoned(_, to) => every side: Side {
      if id == side.replica() { to <= logs.of(side.other()).size }
    }
    :gathered | :heartbeat | :retry(_, _) => true
  }
}

pub spec fn World.backs_output(self, id: ReplicaId, logs: Logs, output: Output) -> Bool {
  match output {
    :send(_, message) => @backs(id, logs, message)
    :set_timer(_, timer) => is_true_timer(id, logs, timer)
    :answer(_, _) | :took_over(_, _) => true
  }
}

// The replica has made only allowed changes since the world was seen, and said only what's true.
pub spec fn World.approves(self, id: ReplicaId, logs: Logs, out: [Output]) -> Bool {
  @is_sound() and @allows(id, logs) and every output in out { @backs_output(id, logs, output) }
}

pub proof fn backing_outlasts_logs(world: World, id: ReplicaId, earlier: Logs, logs: Logs) {
  require logs.extends(earlier)
  claim every message: Message {
    if world.backs(id, earlier, message) { world.backs(id, logs, message) }
  }
}

pub proof fn backing_outlasts_world(world: World, later: World, id: ReplicaId, logs: Logs) {
  require world.precedes(later)
  claim every message: Message {
    if world.backs(id, logs, message) { later.backs(id, logs, message) }
  } by {
    if message is :commit(entry, value) {
      prove every asked: Acceptance {
        if world.decides(asked) { later.decides(asked) }
      } by {
        decision_stands(world, later, asked)
      }

      majority_carries_over(
        world,
        disk => agrees_with(disk, entry, value),
        later,
        disk => agrees_with(disk, entry, value),
      )
    }
  }
}

// No commit is ever sent without a majority behind it.
pub proof fn sent_commit_is_decided(world: World, from: ReplicaId, entry: EntryId, value: Value) {
  require world.was_sent(from, :commit(entry, value))
  claim world.has_decided(entry, value)
}

// What a replica has said stays approved through any further change that the world explains.
pub proof fn approval_survives(id: ReplicaId, earlier: Logs, logs: Logs, out: [Output]) {
  require logs.extends(earlier)
  claim every world: World {
    if world.approves(id, earlier, out) and world.explains(id, logs) and every side: Side {
      if id == side.replica() { proposes_in_turn(side, earlier, logs) }
    } {
      world.approves(id, logs, out)
    }
  } by {
    backing_outlasts_logs(world, id, earlier, logs)
  }
}

// A replica is only given messages that were sent, and timers that it set.
pub spec fn World.may_give(self, id: ReplicaId, input: Input) -> Bool {
  id < @disks.size and match input {
    :message(from, message) => @was_sent(from, message)
    :timer(timer) => is_true_timer(id, @disks[id], timer)
    :start | :command(_) => true
  }
}

pub proof fn inputs_outlast_world(world: World, later: World) {
  require world.precedes(later)
  claim every id: ReplicaId {
    every input: Input {
      if world.may_give(id, input) { later.may_give(id, input) }
    }
  } by {
    if input is :message(from, _) {
      backing_outlasts_world(world, later, from, later.disks[from])
    }
  }
}
