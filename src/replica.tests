import ./cluster { Cluster, copilot, pilot }
import ./samples { c, command, config_for, p, placed, run }
import ./telescope { Action, Result, Telescope, Word, clear_filter }

// The copilot is taking over P1, and only the pilot has promised so far.
fn takeover_under_way() -> Cluster {
  var cluster = Cluster(3)
  cluster.submit(pilot, 1)
  cluster.deliver(pilot, copilot)
  cluster.in_flight.clear()
  cluster.submit(copilot, 2)
  cluster.settle([copilot, 2])
  cluster.time_out(copilot)
  cluster.deliver(copilot, pilot)
  cluster.in_flight.retain(packet => packet.from == copilot)
  cluster
}

// One observer's commands, which each leader gets in turn.
fn Cluster.observe(edit self, actions: [Action]) -> List<Command> {
  commands = List.filled_by(actions.size, n => Command { ..command(n), action: actions[n] })
  for sent in commands {
    for leader in [pilot, copilot] { @give(leader, :command(sent)) }
    @settle([0, 1, 2])
  }

  commands
}

test "a proposal that a majority agrees with commits in one round trip" {
  var cluster = Cluster(3)
  cluster.submit(pilot, 1)
  expect cluster.answered == []
  cluster.round_trip(pilot, 2)
  expect cluster.committed(pilot, p(1)) == run(1, after: 0)
  expect cluster.answered == [1]
}

test "a repeated vote isn't counted twice" {
  var cluster = Cluster(5)
  cluster.submit(pilot, 1)
  for _ in 0..3 { cluster.give(pilot, :message(2, :reply(p(1), :voted(0)))) }
  expect cluster.committed(pilot, p(1)) is none
}

test "of two proposals that cross, the later takes a second round trip and a dependency" {
  var cluster = Cluster(3)
  cluster.submit(pilot, 1)
  cluster.submit(copilot, 2)
  cluster.round_trip(copilot, 2)
  cluster.round_trip(pilot, 2)
  expect cluster.committed(pilot, p(1)) is none
  cluster.round_trip(pilot, 2)
  expect cluster.committed(pilot, p(1)) == run(1, after: 1)
  cluster.settle([0, 1, 2])
  expect cluster.order(each(0..3)) == [2, 1]
}

test "leaders that hear each other first make a cycle, which the pilot wins" {
  var cluster = Cluster(3)
  cluster.submit(copilot, 2)
  cluster.submit(pilot, 1)
  cluster.settle([pilot, copilot])
  cluster.settle([0, 1, 2])
  expect cluster.committed(2, p(1)) == run(1, after: 1)
  expect cluster.committed(2, c(1)) == run(2, after: 1)
  expect cluster.order(each(0..3)) == [1, 2]
}

test "a command is in each log once and runs once, however often it's sent" {
  var cluster = Cluster(3)
  for leader in [pilot, copilot, pilot, copilot] {
    cluster.submit(leader, 1)
    cluster.settle([0, 1, 2])
  }

  logs = cluster.replicas[2].logs
  expect (logs.pilot.size, logs.copilot.size) == (1, 1)
  expect cluster.order(each(0..3)) == [1]
}

test "a command that's sent again after it ran is answered again" {
  var cluster = Cluster(3)
  cluster.submit(pilot, 1)
  cluster.settle([0, 1, 2])
  cluster.answered.clear()
  cluster.submit(pilot, 1)
  expect cluster.answered == [1]
}

test "either leader takes over an entry that blocks it" {
  (slow, waiting, blocking) = each((pilot, copilot, p(1)), (copilot, pilot, c(1)))
  var cluster = Cluster(3)
  cluster.submit(slow, 1)
  cluster.deliver(slow, waiting)
  cluster.submit(waiting, 2)
  cluster.settle([waiting, 2])
  expect cluster.order(waiting) == []

  cluster.time_out(waiting)
  cluster.settle([waiting, 2])
  expect cluster.takeovers == [(blocking, :fast_accepted)]
  expect cluster.order(waiting) == [1, 2]

  cluster.settle([0, 1, 2])
  expect cluster.order(each(0..3)) == [1, 2]
}

test "nothing is taken over from a leader that finishes in time" {
  var cluster = Cluster(3)
  cluster.submit(pilot, 1)
  cluster.deliver(pilot, copilot)
  cluster.submit(copilot, 2)
  cluster.settle([copilot, 2])
  cluster.settle([0, 1, 2])
  cluster.time_out(copilot)
  expect cluster.in_flight == []
}

test "a takeover keeps an entry that only its owner knows to have committed" {
  var cluster = Cluster(5)
  cluster.submit(pilot, 1)
  cluster.round_trip(pilot, 2)
  cluster.round_trip(pilot, 3)
  expect cluster.order(pilot) == [1]

  // Of the copilot's majority, only replica 3 has seen the entry.
  cluster.submit(copilot, 2)
  cluster.settle([copilot, 3, 4])
  cluster.time_out(copilot)
  cluster.settle([copilot, 3, 4])
  expect cluster.committed(copilot, p(1)) == run(1, after: 0)
  expect cluster.order(copilot) == [1, 2]
}

test "an owner that has promised doesn't commit on late votes, and proposes its command again" {
  var cluster = Cluster(5)
  cluster.submit(pilot, 1)
  for follower in 2..5 { cluster.deliver(pilot, follower) }
  cluster.submit(copilot, 2)
  cluster.settle([copilot, 2, 3])
  cluster.time_out(copilot)
  cluster.round_trip(copilot, pilot)
  for follower in 2..5 { cluster.deliver(follower, pilot) }
  expect cluster.committed(pilot, p(1)) is none

  cluster.settle([0, 1, 2, 3, 4])
  expect cluster.takeovers == [(p(1), :owner_promised)]
  expect cluster.committed(pilot, p(2)) == run(1, after: 1)
  expect cluster.order(each(0..5)) == [2, 1]
}

test "a request that was lost is sent again" {
  var cluster = Cluster(3)
  cluster.submit(pilot, 1)
  cluster.in_flight.clear()
  cluster.retry(pilot)
  cluster.settle([0, 1, 2])
  expect cluster.order(each(0..3)) == [1]
}

test "the wait between resends doubles, up to a limit" {
  var replica = Replica(pilot, config_for(3))
  _ = replica.handle(:start)
  _ = replica.handle(:command(command(1)))
  for wait in [40ms, 80ms, 160ms, 320ms, 320ms] {
    expect replica.handle(:timer(:retry(p(1), 0))).has(:set_timer(wait, :retry(p(1), 0)))
  }
}

test "an owner yields to a takeover, and takes its entry back if that isn't finished" {
  var cluster = Cluster(3)
  cluster.submit(pilot, 1)
  cluster.deliver(pilot, copilot)
  cluster.submit(copilot, 2)
  cluster.settle([copilot, 2])
  cluster.time_out(copilot)
  cluster.deliver(copilot, 2)

  // The copilot is heard from no more.
  cluster.settle([pilot, 2])
  cluster.in_flight.clear()
  cluster.retry(pilot)
  expect cluster.in_flight == []
  cluster.retry(pilot)
  cluster.settle([pilot, 2])
  expect cluster.takeovers == [(p(1), :owner_promised)]
  expect cluster.order(2) == [2, 1]
}

test "a replica that missed more than one batch of commits catches up" {
  var cluster = Cluster(3)
  numbers = List.filled_by(catch_up_batch + 1, number => number)
  for number in numbers {
    cluster.submit(pilot, number)
    cluster.settle([pilot, copilot])
    cluster.in_flight.clear()
  }

  for _ in 0..2 {
    cluster.heartbeat(2)
    cluster.settle([0, 1, 2])
  }

  expect cluster.order(2) == numbers
}

test "a leader that restarts finishes its own entries" {
  var cluster = Cluster(3)
  cluster.submit(pilot, 1)
  cluster.in_flight.clear()
  cluster.restart(pilot)
  cluster.settle([pilot, 2])
  expect cluster.committed(2, p(1)) == run(1, after: 0)
  expect cluster.takeovers == []
  expect cluster.order(2) == [1]
}

test "a leader that restarts gathers commands, and orders them as they were first sent" {
  var cluster = Cluster(3)
  cluster.restart(pilot)
  for number in [3, 1, 2, 1] {
    cluster.give(pilot, :command(Command { ..command(number), sent: 1s * number }))
  }

  expect cluster.replicas[pilot].logs.pilot.is_empty()
  cluster.fire(pilot, timer => timer is :gathered)
  cluster.submit(pilot, 4)
  cluster.settle([pilot, 2])
  expect cluster.order(2) == [1, 2, 3, 4]
  expect cluster.replicas[pilot].logs.pilot.size == 4
}

test "a leader that restarts in its second round trip keeps the value that it asked for" {
  var cluster = Cluster(5)
  cluster.submit(copilot, 2)
  cluster.deliver(copilot, 2)
  cluster.submit(pilot, 1)
  for follower in [2, 3] { cluster.round_trip(pilot, follower) }

  // A new vote among these three would agree with the proposal, which has no dependency.
  cluster.in_flight.clear()
  cluster.restart(pilot)
  cluster.settle([pilot, 3, 4])
  expect cluster.committed(pilot, p(1)) == run(1, after: 1)
}

test "a leader that restarts doesn't interrupt a takeover of its entry" {
  var cluster = takeover_under_way()
  cluster.restart(pilot)
  cluster.deliver(pilot, 2)
  cluster.settle([copilot, 2])
  expect cluster.takeovers == [(p(1), :fast_accepted)]
  expect cluster.order(copilot) == [1, 2]
}

test "a leader that restarts takes its entry back if that takeover isn't finished" {
  var cluster = takeover_under_way()
  cluster.restart(pilot)
  cluster.retry(pilot)
  cluster.settle([pilot, 2])
  expect cluster.takeovers == [(p(1), :owner_promised)]
  expect cluster.committed(2, p(2)) == run(1, after: 1)
}

test "a command that only a crashed leader executed is found and finished" {
  var cluster = Cluster(3)
  cluster.submit(pilot, 1)
  cluster.round_trip(pilot, 2)
  expect cluster.answered == [1]

  cluster.in_flight.clear()
  cluster.heartbeat(2)
  cluster.settle([copilot, 2])
  cluster.heartbeat(copilot)
  cluster.fire(copilot, timer => timer is :abandoned(_, _))
  cluster.settle([copilot, 2])
  expect cluster.order(each(0..3)) == [1]
}

test "replies to a leader's earlier ballot don't count toward its later one" {
  var cluster = Cluster(3)
  cluster.submit(pilot, 1)
  cluster.give(pilot, :message(copilot, :request(p(1), :prepare(2))))

  // It takes P1 back under ballot 3, and then 5.
  for _ in 0..2 {
    cluster.restart(pilot)
    cluster.retry(pilot)
  }

  cluster.in_flight.clear()

  cluster.give(pilot, :message(2, :reply(p(1), :promised(3, Report {}))))
  expect cluster.in_flight == []
  cluster.give(pilot, :message(2, :reply(p(1), :promised(5, Report {}))))
  cluster.give(pilot, :message(2, :reply(p(1), :accepted(3))))
  expect cluster.committed(pilot, p(1)) is none
  cluster.give(pilot, :message(2, :reply(p(1), :accepted(5))))
  expect cluster.committed(pilot, p(1)) == :no_op
}

test "a late proposal of a command that has run frees what waited for its entry" {
  var cluster = Cluster(3)
  cluster.give(2, :message(copilot, :commit(c(1), run(1, after: 0))))
  cluster.give(2, :message(copilot, :commit(c(2), run(2, after: 1))))
  expect cluster.order(2) == [1]
  cluster.give(2, :message(pilot, :request(p(1), :propose(placed(1, after: 0)))))
  expect cluster.order(2) == [1, 2]
}

test "a blocked leader doesn't take over an entry whose command has run" {
  var cluster = Cluster(3)
  cluster.submit(copilot, 1)
  cluster.settle([copilot, 2])
  for number in [3, 1] { cluster.submit(pilot, number) }
  cluster.deliver(pilot, copilot)
  cluster.submit(copilot, 2)
  cluster.settle([copilot, 2])
  cluster.time_out(copilot)
  cluster.settle([copilot, 2])
  expect cluster.takeovers.map(((entry, _)) => entry) == [p(1)]
  expect cluster.order(copilot).last() == 2
}

test "each replica's telescope changes once for each command, and survives a restart" {
  var cluster = Cluster(3)
  _ = cluster.observe([:claim, :slew(Word(1)), :expose, :expose])
  id = each(0..3)
  cluster.restart(id)
  cluster.settle([0, 1, 2])
  expect cluster.replicas[id].merge.logbook.telescope
    == Telescope { holder: 0, target: Word(1), frames: 2 }
}

test "a resent command gets the result that it first had, from either leader, even after a restart" {
  var cluster = Cluster(3)
  sent = cluster.observe([:expose, :claim, :slew(Word(1)), :expose, :slew(Word(2)), :expose])
  leader = each(pilot, copilot)
  if each(false, true) { cluster.restart(leader) }
  (at, result) = each((0, Result.refused(:not_claimed)), (3, :frame(1, Word(1), clear_filter)))
  expect cluster.replicas[leader].handle(:command(sent[at])).has(:answer(sent[at], result))
}
