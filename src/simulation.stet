// Runs replicas and their clients on a simulated network. A run depends only on its plan.
part safety/genuine

import random
import ./agenda { Agenda }
import ./audit { Record, Told, Violation, audit }
import ./entries { Command, EntryId, ReplicaId, Side }
import ./logbook { Logbook, are_distinct, telescope_after }
import ./machine { Fault, Machine }
import ./merge { Execution, commands_of }
import ./messages { Input, Output, Timer }
import ./plan { Plan }
import ./replica { Replica }
import ./safety/any_run { cluster_stays_sound, is_sound, starts_sound, world_of }
import ./safety/finish { orders_match }
import ./safety/origins { executes_only, passes_on_only }
import ./safety/world { inputs_outlast_world }
import ./span { random_span }
import ./takeover { Choice }

// A command as its client saw it.
pub data Trip { sent: Duration, answer: Answer? = none }
pub data Answer { delay: Duration, leader: ReplicaId }

pub data Takeover { at: Duration, leader: ReplicaId, entry: EntryId, choice: Choice }

pub data Outcome {
  ended: Duration,
  is_stalled: Bool,
  order: List<Execution>,     // the order of the replica that got furthest
  executed: List<Size>,       // how much of it each replica executed
  logbook: Logbook,           // worked out afresh from that order
  trips: Map<Command, Trip>,  // by each command as it was planned
  faults: List<Fault>,        // those that began before the run ended
  takeovers: List<Takeover>,
  violation: Violation?,
}

type Event =
  | submit(Command)  // its client sends it, unless it has been answered
  | answer(Told, from: ReplicaId)
  | arrive(ReplicaId, Input)
  | ring(ReplicaId, crashes: Size, Timer)
  | begin(Fault)
  | end(Fault)

type Simulation {
  plan: Plan,
  rng: random.Rng,
  machines: List<Machine>,
  agenda: Agenda<Event> = Agenda.new(),
  trips: Map<Command, Trip> = Map(),
  sent: ProofOnly<SpecSet<Command>> = proof_only(SpecSet<Command>()),  // with their stamps
  answered: List<Command> = [],
  told: List<Told> = [],  // every answer to a scripted command, repeats included
  faults: List<Fault> = [],
  takeovers: List<Takeover> = [],
  busy_until: Duration = 0s,  // patience runs from here
}
  claim is_sound(replicas_of(@machines))
  claim every event in @agenda.events() { is_genuine_event(@machines, event) }
  claim every id, machine in @machines {
    every input in machine.waiting { is_genuine(@machines, id, input) }
  }
  claim every method { identical(@plan, old @plan) }
  claim every told in @told {
    any leader in 0..@machines.size { was_given(@machines, leader, told) }
  }
  claim every machine in @machines { machine.replica.merge.logbook.idle_limit == @plan.idle_limit }
  claim every command: Command {
    if @sent.has(command) { is_stamped(@plan, @trips, command) }
  }
  claim keep_to_sent(@sent, @machines)
  claim every event in @agenda.events() { is_planned_or_submitted(@plan, @sent, event) }

pub fn run_night(plan: Plan, faults: [Fault] = []) -> Outcome {
  require faults.all(fault => fault.replica < plan.replicas)

  // Only the script's commands are executed, each as it was read and at most once.
  claim if plan.script is some(script) {
    every execution in result.order { script.commands().has(execution.command.unstamped()) }
  }

  claim are_distinct(result.order.map(execution => execution.command.unstamped()))

  // The logbook is what the order gives, with the plan's idle limit and the times of sending.
  claim result.logbook.is_of(commands_of(result.order))
    and result.logbook.idle_limit == plan.idle_limit
  claim every execution in result.order {
    result.trips.get(execution.command.unstamped())?.sent == execution.command.sent
  }

  var night = Simulation(plan, faults)
  while not night.is_finished() {
    event = night.agenda.next() else panic("an unfinished night always has a timer set")

    // Times stop growing at the clock's limit, so reaching the deadline has to be enough.
    if night.agenda.now >= night.deadline() { break }
    night.handle(event)
  }

  night.outcome()
}

fn Simulation.new(plan: Plan, faults: [Fault]) -> Simulation {
  claim identical(result.plan, plan)

  machines = List.filled_by(plan.replicas, id => Machine(id, plan.config()))
  proof starts_sound(replicas_of(machines))
  var night = Simulation { plan, rng: random.new(plan.seed), machines }
  for id in 0..plan.replicas { night.agenda.add(0s, :arrive(id, :start)) }
  for fault in faults + plan.random_faults(edit night.rng) {
    night.agenda.add(fault.from, :begin(fault))
  }

  for client in 0..plan.workload().client_count() { night.plan_command(client, 0) }
  night
}

fn Simulation.deadline(self) -> Duration { @busy_until + @plan.patience }

// Every command has been answered, and executed on every machine that isn't lost for good.
fn Simulation.is_finished(self) -> Bool {
  @answered.size == @plan.command_count()
    and @machines.all(machine => machine.is_lost() or @is_done(machine))
}

// A night can also finish without its slow machines, once its patience has run out. They would
// catch up in the end, as long as there's a machine to catch up from.
fn Simulation.only_slow_are_behind(self) -> Bool {
  @answered.size == @plan.command_count()
    and @machines.all(machine => machine.is_lost() or @is_done(machine) or machine.suffers(:slow))
    and @machines.any(machine => not machine.is_lost() and @is_done(machine))
}

fn Simulation.is_done(self, machine: Machine) -> Bool {
  machine.replica.merge.order.size >= @plan.command_count()
}

fn Simulation.handle(edit self, event: Event) {
  proved require is_genuine_event(@machines, event) and is_planned_or_submitted(@plan, @sent, event)

  match event {
    :submit(command) => @submit(command)
    :answer(told, leader) => @on_answer(told, leader)
    :arrive(id, input) => @run_replica(id, input)
    :ring(id, crashes, timer) => if crashes == @machines[id].crashes {
      @run_replica(id, :timer(timer))
    }
    :begin(fault) => @begin(fault)
    :end(fault) => @end(fault)
  }
}

fn Simulation.begin(edit self, fault: Fault) {
  @machines[fault.replica].begin(fault)
  @faults.push(fault)
  if fault.length is some(length) {
    @agenda.add(length, :end(fault))
    @stay_busy_for(length)
  }
}

fn Simulation.end(edit self, fault: Fault) {
  inputs = @machines[fault.replica].end(fault)
  for input in inputs {
    invariant every waited in inputs {
      is_genuine(@machines, fault.replica, waited) and was_submitted(@sent, waited)
    }

    @run_replica(fault.replica, input)
  }
}

fn Simulation.run_replica(edit self, id: ReplicaId, input: Input) {
  proved require is_genuine(@machines, id, input) and was_submitted(@sent, input)
  claim have_moved_on(old @machines, @machines)

  executed = @machines[id].replica.merge.order.size
  proof passes_on_only(world_of(replicas_of(@machines)), id, input, @sent)
  outputs = @machines[id].receive(input)
  proof machines_stay_sound(old @machines, @machines, id, outputs)
  for output in outputs {
    match output {
      :send(to, message) => @transmit(:arrive(to, :message(id, message)), @lag(id) + @lag(to))
      :answer(command, result) => @transmit(:answer(Told { command, result }, id), @lag(id))
      :set_timer(wait, timer) => @agenda.add(wait, :ring(id, @machines[id].crashes, timer))
      :took_over(entry, choice) =>
        @takeovers.push(Takeover { at: @agenda.now, leader: id, entry, choice })
    }
  }

  if @machines[id].replica.merge.order.size > executed { @stay_busy_for(0s) }
}

// Each message takes its own time, so one can overtake another.
fn Simulation.transmit(edit self, take event: Event, lag: Duration) {
  proved require is_genuine_event(@machines, event) and is_planned_or_submitted(@plan, @sent, event)

  if @rng.below(100) < @plan.loss { return }
  @agenda.add(@plan.latency / 2 + random_span(edit @rng, @plan.latency) + lag, event)
}

fn Simulation.lag(self, id: ReplicaId) -> Duration {
  if @machines[id].suffers(:slow) { @plan.slow_by } else { 0s }
}

// A client sends its command to both leaders, again and again until one of them answers. Every copy
// has the same stamp, or the replicas would take it for another command.
fn Simulation.submit(edit self, command: Command) {
  proved require is_planned(@plan, command)

  trip = @trips.get_or_insert(command, Trip { sent: @agenda.now })
  if trip.answer is not none { return }
  stamped = Command { ..command, sent: trip.sent }
  @sent = proof_only(@sent.with_key(stamped))
  for side in Side.all {
    @transmit(:arrive(side.replica(), :command(stamped)), @lag(side.replica()))
  }

  @agenda.add(@plan.config().resend_after, :submit(command))
}

// Each client has one command under way at a time.
fn Simulation.on_answer(edit self, told: Told, leader: ReplicaId) {
  proved require was_given(@machines, leader, told)

  command = told.command.unstamped()
  if @plan.workload().has_results() { @told.push(told) }
  edit trip = @trips[command]
  if trip.answer is not none { return }
  trip.answer = Answer { delay: @agenda.now - trip.sent, leader }
  @answered.push(told.command)
  @plan_command(command.client, command.number + 1)
}

fn Simulation.plan_command(edit self, client: Size, number: Size) {
  turn = @plan.workload().turn(client, number, @agenda.now, edit @rng) else return
  @agenda.add(turn.wait, :submit(turn.command))
  @stay_busy_for(turn.wait)
}

fn Simulation.stay_busy_for(edit self, span: Duration) {
  @busy_until = max(@busy_until, @agenda.now + span)
}

fn Simulation.outcome(self) -> Outcome {
  // Each replica has executed the start of the order that's reported.
  claim every machine in @machines {
    every n, execution in machine.replica.merge.order {
      result.order.get(n)?.command == execution.command
    }
  }

  // Each replica's telescope is what its share of that order gives.
  claim every machine in @machines {
    merge = machine.replica.merge
    merge.logbook.telescope
      == telescope_after(commands_of(result.order)[..merge.order.size], @plan.idle_limit)
  }

  // An observer was only ever told the logbook's result.
  claim every told in @told { told.result == result.logbook.results.get(told.command) }

  // The logbook is what that order gives.
  claim are_distinct(commands_of(result.order)) and result.logbook.is_of(commands_of(result.order))
  claim result.logbook.idle_limit == @plan.idle_limit

  // It has nothing but planned commands, each with the time when it was first sent.
  claim every execution in result.order { is_stamped(@plan, result.trips, execution.command) }

  proof orders_match(replicas_of(@machines))
  proof executes_only(replicas_of(@machines), @sent)
  records = @machines.map(machine => Record {
    logs: machine.replica.logs,
    order: machine.replica.merge.order,
    telescope: machine.replica.merge.logbook.telescope,
  })

  furthest = records.max_by(record => record.order.size) else panic("a cluster has replicas")
  logbook = Logbook.of(furthest.order.map(execution => execution.command), @plan.idle_limit)
  spec commands = commands_of(furthest.order)
  prove every machine in @machines {
    commands_of(machine.replica.merge.order) == commands[..machine.replica.merge.order.size]
  }

  prove every told in @told {
    every leader in 0..@machines.size {
      if was_given(@machines, leader, told) { told.result == logbook.results.get(told.command) }
    }
  } by {
    told_is_in_logbook(@machines, leader, told, commands, logbook)
  }

  violation = audit(records, logbook, @answered, @told)
  Outcome {
    ended: min(@agenda.now, @deadline()),
    is_stalled: not (@is_finished() or @only_slow_are_behind()),
    order: copy furthest.order,
    executed: records.map(record => record.order.size),
    logbook,
    trips: @trips,
    faults: @faults,
    takeovers: @takeovers,
    violation,
  }
}
