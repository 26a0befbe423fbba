import ./logs { Accepted }
import ./samples { c, command, config_for, p, placed, run }

// A leader by itself, whose messages to its own replica never arrive.
data Lone { leader: Leader, logs: Logs = Logs(), out: List<Output> = [] }

fn Lone.new(side: Side) -> Lone { Lone { leader: Leader(side, config_for(3)) } }

fn Lone.order(edit self, number: Size) { @leader.order(command(number), edit @logs, edit @out) }

fn Lone.hear(edit self, from: ReplicaId, reply: Reply) {
  @leader.on_reply(from, p(1), reply, edit @logs, edit @out)
}

fn Lone.fire(edit self, timer: Timer) { @leader.on_timer(timer, Merge(), edit @logs, edit @out) }

fn Lone.reminds(edit self) -> Bool {
  @out.clear()
  @fire(:heartbeat)
  @out.has(:send(@leader.side.other().replica(), :reminder))
}

// The pilot has proposed P1, been refused for this ballot and begun to give way.
fn outbid_pilot(ballot: Ballot) -> Lone {
  var pilot = Lone(:pilot)
  pilot.order(1)
  pilot.hear(2, :refused(ballot))
  pilot.out.clear()
  pilot.fire(:retry(p(1), 0))
  pilot
}

// Bringing an entry to a commit

test "an owner has recorded its decision by the time that it sends it, on either path" {
  after = each(0, 1)
  var pilot = Lone(:pilot)
  pilot.order(1)
  pilot.hear(0, :voted(0))
  pilot.hear(2, :voted(after))
  expect pilot.logs.slot(p(1)).accepted == Accepted { ballot: 0, value: run(1, after) }

  var out = List<Output>()
  _ = Leader.restart(:pilot, config_for(3), pilot.logs, edit out)
  expect out.has(:send(2, :request(p(1), :accept(0, run(1, after)))))
}

test "a takeover chooses nothing until it has its own leader's report" {
  var copilot = Lone(:copilot)
  copilot.fire(:abandoned(0, 1))
  copilot.out.clear()
  agreed = Report { fast_accepted: placed(1, after: 0) }
  for from in [0, 2] { copilot.hear(from, :promised(2, agreed)) }
  expect copilot.out == []
  copilot.hear(1, :promised(2, Report {}))
  expect copilot.logs.slot(p(1)).accepted == Accepted { ballot: 2, value: :no_op }
}

// Watching the other log

test "an entry that blocks nothing gets the takeover timeout and four resend periods" {
  var copilot = Lone(:copilot)
  copilot.logs.hear_of(:pilot, 2)
  for _ in 0..2 { copilot.fire(:heartbeat) }
  expect copilot.out == [:set_timer(90ms, :abandoned(0, 2))]
}

test "a leader whose own entry is overdue takes nothing over as abandoned, and then waits again" {
  var copilot = Lone(:copilot)
  copilot.logs.hear_of(:pilot, 1)
  copilot.order(1)
  for timer in [Timer.heartbeat, :retry(c(1), 0)] { copilot.fire(timer) }
  copilot.out.clear()
  for timer in [Timer.abandoned(0, 1), :heartbeat] { copilot.fire(timer) }
  expect copilot.out == [:set_timer(90ms, :abandoned(0, 1))]

  copilot.leader.on_commit(c(1), run(1, after: 1), Merge(), edit copilot.logs, edit copilot.out)
  copilot.fire(:abandoned(0, 1))
  expect copilot.out.has(:send(2, :request(p(1), :prepare(2))))
}

// Giving way in a duel

test "an owner that's outbid waits longer the higher the ballot, so duels die down" {
  (ballot, wait) = each((2, 40ms), (6, 120ms))
  expect outbid_pilot(ballot).out == [:set_timer(wait, :retry(p(1), ballot))]
}

test "a leader that's outbid again waits four times as long, if a majority had replied to it" {
  (heard, wait): (List<ReplicaId>, Duration) = each(([0, 2], 160ms), ([0, 0], 80ms))
  var pilot = outbid_pilot(2)
  pilot.fire(:retry(p(1), 2))
  for from in heard { pilot.hear(from, :refused(4)) }
  pilot.out.clear()
  pilot.fire(:retry(p(1), 3))
  expect pilot.out == [:set_timer(wait, :retry(p(1), 4))]
}

test "a long wait for a takeover goes on only while reminders come, and never past its end" {
  (reminded_for, expected) = each((0s, 2240ms), (5s, 7040ms), (1h, 10s))
  var pilot = outbid_pilot(500), waited = 0s
  while pilot.out.pop() is some(:set_timer(spell, :retry(_, 500))) {
    for _ in 0..spell.ms() / 20 {
      waited += 20ms
      pilot.fire(:heartbeat)
      if waited <= reminded_for { pilot.leader.on_reminder() }
    }

    pilot.fire(:retry(p(1), 500))
  }

  expect waited == expected and pilot.out.has(:send(2, :request(p(1), :prepare(501))))
}

test "a leader sends reminders from when it resends a takeover until it yields" {
  var copilot = Lone(:copilot)
  copilot.fire(:abandoned(0, 1))
  copilot.order(1)
  copilot.fire(:retry(c(1), 0))
  expect not copilot.reminds()
  copilot.fire(:retry(p(1), 2))
  expect copilot.reminds()
  copilot.hear(2, :refused(3))
  copilot.fire(:retry(p(1), 2))
  expect not copilot.reminds()
}
