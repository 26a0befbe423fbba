// Why the rules hold in a simulated night too: it only delivers what a replica has sent or set.
part of simulation

spec fn replicas_of(machines: [Machine]) -> [Replica] { machines.map(machine => machine.replica) }

spec fn is_genuine(machines: [Machine], id: ReplicaId, input: Input) -> Bool {
  machines.size >= 2
    and if id < machines.size { world_of(replicas_of(machines)).may_give(id, input) }
}

spec fn is_genuine_event(machines: [Machine], event: Event) -> Bool {
  match event {
    :arrive(id, input) => is_genuine(machines, id, input)
    :ring(id, _, timer) => is_genuine(machines, id, :timer(timer))
    :answer(told, leader) => was_given(machines, leader, told)
    :submit(_) | :begin(_) | :end(_) => true
  }
}

spec fn was_given(machines: [Machine], leader: ReplicaId, told: Told) -> Bool {
  leader < machines.size and machines[leader].replica.merge.gave(told.command, told.result)
}

// Each answer has the result that a machine recorded, which is the logbook's.
proof fn told_is_in_logbook(
  machines: [Machine],
  leader: ReplicaId,
  told: Told,
  commands: [Command],
  logbook: Logbook,
) {
  require was_given(machines, leader, told) and logbook.is_of(commands)
  require machines[leader].replica.merge.logbook.idle_limit == logbook.idle_limit
  require commands_of(machines[leader].replica.merge.order).is_prefix_of(commands)
  claim told.result == logbook.results.get(told.command)
}

// Nothing that was true of the machines has become false.
spec fn have_moved_on(was: [Machine], now: [Machine]) -> Bool {
  was.size == now.size and every id: ReplicaId {
    every input: Input {
      if is_genuine(was, id, input) { is_genuine(now, id, input) }
    }
  }
}

proof fn machines_stay_sound(was: [Machine], now: [Machine], id: ReplicaId, out: [Output]) {
  require id < was.size and now.size == was.size <= Size.max_items()
  require is_sound(replicas_of(was))
  require every other in 0..was.size {
    other == id or identical(now[other].replica, was[other].replica)
  }

  require (identical(now[id].replica, was[id].replica) and out.is_empty())
    or now[id].replica.has_moved_on(world_of(replicas_of(was)), id, out)
  claim is_sound(replicas_of(now)) and have_moved_on(was, now)
  claim every output in out {
    world_of(replicas_of(now)).backs_output(id, now[id].replica.logs, output)
  }

  if now[id].replica.has_moved_on(world_of(replicas_of(was)), id, out) {
    cluster_stays_sound(replicas_of(was), replicas_of(now), id, out)
    inputs_outlast_world(world_of(replicas_of(was)), world_of(replicas_of(now)))
  }
}

// A command that's yet to be stamped. In a scripted night, it's one of the script's.
spec fn is_planned(plan: Plan, command: Command) -> Bool {
  command.sent == 0s and if plan.script is some(script) { script.commands().has(command) }
}

// A planned command only ever gets one stamp, which is the time when its trip began.
spec fn is_stamped(plan: Plan, trips: Map<Command, Trip>, command: Command) -> Bool {
  is_planned(plan, command.unstamped()) and trips.get(command.unstamped())?.sent == command.sent
}

// If the input is a command, a client has submitted it. `is_genuine` covers the other inputs.
spec fn was_submitted(sent: SpecSet<Command>, input: Input) -> Bool {
  if input is :command(command) { sent.has(command) }
}

// A client only submits planned commands, and the network only carries those that were submitted.
spec fn is_planned_or_submitted(plan: Plan, sent: SpecSet<Command>, event: Event) -> Bool {
  match event {
    :submit(command) => is_planned(plan, command)
    :arrive(_, input) => was_submitted(sent, input)
    :answer(_, _) | :ring(_, _, _) | :begin(_) | :end(_) => true
  }
}

spec fn keep_to_sent(sent: SpecSet<Command>, machines: [Machine]) -> Bool {
  every machine in machines {
    machine.replica.memory().is_within(sent)
      and every input in machine.waiting { was_submitted(sent, input) }
  }
}
