// A leader by itself, whose messages to its own replica never arrive.
import ./logs { Accepted }
import ./samples { c, command, config_for, p, placed, run }

test "an owner has recorded its decision by the time that it sends it, on either path" {
  after = each(0, 1)
  var logs = Logs(), out = List<Output>()
  var leader = Leader(:pilot, config_for(3))
  leader.order(command(1), edit logs, edit out)
  leader.on_reply(0, p(1), :voted(0), edit logs, edit out)
  leader.on_reply(2, p(1), :voted(after), edit logs, edit out)
  expect logs.slot(p(1)).accepted == Accepted { ballot: 0, value: run(1, after) }

  out.clear()
  _ = Leader.restart(:pilot, config_for(3), logs, edit out)
  expect out.has(:send(2, :request(p(1), :accept(0, run(1, after)))))
}

test "a takeover chooses nothing until it has its own leader's report" {
  var logs = Logs(), out = List<Output>()
  var leader = Leader(:copilot, config_for(3))
  leader.on_timer(:abandoned(0, 1), Merge(), edit logs, edit out)
  out.clear()
  agreed = Report { fast_accepted: placed(1, after: 0) }
  for from in [0, 2] {
    leader.on_reply(from, p(1), :promised(2, agreed), edit logs, edit out)
  }

  expect out == []
  leader.on_reply(1, p(1), :promised(2, Report {}), edit logs, edit out)
  expect logs.slot(p(1)).accepted == Accepted { ballot: 2, value: :no_op }
}

test "an owner that's outbid waits longer the higher the ballot, so duels die down" {
  (ballot, wait) = each((2, 40ms), (6, 120ms))
  var logs = Logs(), out = List<Output>()
  var leader = Leader(:pilot, config_for(3))
  leader.order(command(1), edit logs, edit out)
  leader.on_reply(2, p(1), :refused(ballot), edit logs, edit out)
  out.clear()
  leader.on_timer(:retry(p(1), 0), Merge(), edit logs, edit out)
  expect out == [:set_timer(wait, :retry(p(1), ballot))]
}

test "a leader that's outbid again waits four times as long, if a majority had replied to it" {
  (heard, wait): (List<ReplicaId>, Duration) = each(([0, 2], 160ms), ([0, 0], 80ms))
  var logs = Logs(), out = List<Output>()
  var leader = Leader(:pilot, config_for(3))
  leader.order(command(1), edit logs, edit out)
  leader.on_reply(2, p(1), :refused(2), edit logs, edit out)
  for ballot in [0, 2] {
    leader.on_timer(:retry(p(1), ballot), Merge(), edit logs, edit out)
  }

  for from in heard {
    leader.on_reply(from, p(1), :refused(4), edit logs, edit out)
  }

  out.clear()
  leader.on_timer(:retry(p(1), 3), Merge(), edit logs, edit out)
  expect out == [:set_timer(wait, :retry(p(1), 4))]
}

test "a long wait for a takeover goes on only while reminders come, and never past its end" {
  (reminded_for, expected) = each((0s, 2240ms), (5s, 7040ms), (1h, 10s))
  var logs = Logs(), out = List<Output>()
  var leader = Leader(:pilot, config_for(3))
  leader.order(command(1), edit logs, edit out)
  leader.on_reply(2, p(1), :refused(500), edit logs, edit out)
  out.clear()
  leader.on_timer(:retry(p(1), 0), Merge(), edit logs, edit out)

  var waited = 0s
  while out.pop() is some(:set_timer(spell, :retry(_, 500))) {
    for _ in 0..spell.ms() / 20 {
      waited += 20ms
      leader.on_timer(:heartbeat, Merge(), edit logs, edit out)
      if waited <= reminded_for { leader.on_reminder() }
    }

    leader.on_timer(:retry(p(1), 500), Merge(), edit logs, edit out)
  }

  expect waited == expected and out.has(:send(2, :request(p(1), :prepare(501))))
}

fn Leader.reminds(edit self, edit logs: Logs) -> Bool {
  var out = List<Output>()
  @on_timer(:heartbeat, Merge(), edit logs, edit out)
  out.has(:send(@side.other().replica(), :reminder))
}

test "a leader sends reminders from when it resends a takeover until it yields" {
  var logs = Logs(), out = List<Output>()
  var leader = Leader(:copilot, config_for(3))
  leader.on_timer(:abandoned(0, 1), Merge(), edit logs, edit out)
  leader.order(command(1), edit logs, edit out)
  leader.on_timer(:retry(c(1), 0), Merge(), edit logs, edit out)
  expect not leader.reminds(edit logs)
  leader.on_timer(:retry(p(1), 2), Merge(), edit logs, edit out)
  expect leader.reminds(edit logs)
  leader.on_reply(2, p(1), :refused(3), edit logs, edit out)
  leader.on_timer(:retry(p(1), 2), Merge(), edit logs, edit out)
  expect not leader.reminds(edit logs)
}

test "an entry that blocks nothing gets the takeover timeout and four resend periods" {
  var logs = Logs(), out = List<Output>()
  var leader = Leader(:copilot, config_for(3))
  logs.hear_of(:pilot, 2)
  for _ in 0..2 { leader.on_timer(:heartbeat, Merge(), edit logs, edit out) }
  expect out == [:set_timer(90ms, :abandoned(0, 2))]
}

test "a leader whose own entry is overdue takes nothing over as abandoned, and then waits again" {
  var logs = Logs(), out = List<Output>()
  var leader = Leader(:copilot, config_for(3))
  logs.hear_of(:pilot, 1)
  leader.order(command(1), edit logs, edit out)
  for timer in [Timer.heartbeat, :retry(c(1), 0)] {
    leader.on_timer(timer, Merge(), edit logs, edit out)
  }

  out.clear()
  for timer in [Timer.abandoned(0, 1), :heartbeat] {
    leader.on_timer(timer, Merge(), edit logs, edit out)
  }

  expect out == [:set_timer(90ms, :abandoned(0, 1))]
  leader.on_commit(c(1), run(1, after: 1), Merge(), edit logs, edit out)
  leader.on_timer(:abandoned(0, 1), Merge(), edit logs, edit out)
  expect out.has(:send(2, :request(p(1), :prepare(2))))
}
