import ./samples { command, config_for }

const pause = Fault { kind: :pause, replica: 0, from: 0s, length: 1s }
const crash = Fault { ..pause, kind: :crash }

fn running_pilot() -> Machine {
  var machine = Machine(0, config_for(3))
  _ = machine.receive(:start)
  machine
}

test "a paused machine gets its inputs afterward, in order" {
  var machine = running_pilot()
  machine.begin(pause)
  for number in 1..=2 { expect machine.receive(:command(command(number))) == [] }
  expect machine.end(pause) == [:command(command(1)), :command(command(2))]
}

test "a crash loses what was waiting, and a restart waits for a pause to end" {
  var machine = running_pilot()
  machine.begin(pause)
  _ = machine.receive(:command(command(1)))
  machine.begin(crash)
  _ = machine.receive(:command(command(2)))
  expect machine.end(crash) == [:start]
  expect machine.receive(:start) == []
  expect machine.end(pause) == [:start]
}

test "a machine stays down until the last of its crashes ends" {
  var machine = running_pilot()
  machine.begin(crash)
  machine.begin(crash)
  _ = machine.end(crash)
  expect machine.receive(:start) == []
  _ = machine.end(crash)
  expect machine.receive(:start) != []
}
