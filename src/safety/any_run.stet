// Any run of a cluster. The network may lose, delay, repeat, reorder or misdirect any message, any
// timer may fire at any time, and any replica may restart between two inputs. The program never
// builds a Run. It's what the theorems in rules.stet are about.
import ../entries { Command, ReplicaId }
import ../logs { Acceptance }
import ../messages { Config, Input, Message, Output }
import ../replica { Replica, stays_in_world }
import ./origins { passes_on_only }
import ./world { World, backing_outlasts_logs, backing_outlasts_world, decision_stands }

// Something that a replica has put out.
pub data Deed { author: ReplicaId, output: Output }

pub type Run {
  pub readonly config: Config,
  pub readonly replicas: List<Replica>,
  pub readonly deeds: List<Deed> = [],
  pub readonly sent: Set<Command> = Set(),  // by observers
}
  claim is_sound(@replicas)
  claim every replica in @replicas { replica.merge.logbook.idle_limit == @config.idle_limit }
  claim every deed in @deeds { is_true_deed(@replicas, deed) }
  claim every replica in @replicas { replica.memory().is_within(SpecSet.of(@sent.keys())) }

pub spec fn world_of(replicas: [Replica]) -> World {
  require replicas.size >= 2

  World { disks: replicas.map(replica => replica.logs) }
}

pub spec fn is_sound(replicas: [Replica]) -> Bool {
  replicas.size >= 2
    and world_of(replicas).is_sound()
    and every id, replica in replicas { replica.is_in(world_of(replicas), id) }
}

spec fn is_true_deed(replicas: [Replica], deed: Deed) -> Bool {
  replicas.size >= 2
    and deed.author < replicas.size
    and world_of(replicas).backs_output(deed.author, replicas[deed.author].logs, deed.output)
    and if deed.output is :answer(command, told) { replicas[deed.author].merge.gave(command, told) }
}

pub fn Run.new(config: Config) -> Run {
  claim result.replicas.size == config.replicas

  replicas = List.filled_by(config.replicas, id => Replica(id, config))
  Run { config, replicas }
}

pub proof fn starts_sound(replicas: [Replica]) {
  require replicas.size >= 2 and every id, replica in replicas { replica.is_new(id, replicas.size) }
  claim is_sound(replicas)
}

// The one thing that a network can't do is make up a message, or a timer.
pub spec fn Run.may_give(self, id: ReplicaId, input: Input) -> Bool {
  id < @replicas.size and match input {
    :start | :command(_) => true
    :message(from, message) => @has_sent(from, message)
    :timer(timer) => any deed in @deeds {
      deed.author == id and deed.output is :set_timer(_, set) and set == timer
    }
  }
}

pub spec fn Run.has_sent(self, from: ReplicaId, message: Message) -> Bool {
  any deed in @deeds {
    deed.author == from and deed.output is :send(_, sent) and sent == message
  }
}

pub fn Run.give(edit self, id: ReplicaId, input: Input) {
  proved require @may_give(id, input)

  // Whatever has been decided stays decided.
  claim every asked: Acceptance {
    if world_of(old @replicas).decides(asked) { world_of(@replicas).decides(asked) }
  } by {
    decision_stands(world_of(old @replicas), world_of(@replicas), asked)
  }

  claim world_of(old @replicas).precedes(world_of(@replicas))

  if input is :command(command) { @sent.add(command) }
  proof passes_on_only(world_of(@replicas), id, input, SpecSet.of(@sent.keys()))
  outputs = @replicas[id].handle(input)
  proof cluster_stays_sound(old @replicas, @replicas, id, outputs)
  @deeds.append(outputs.map(output => Deed { author: id, output }))
}

pub proof fn cluster_stays_sound(was: [Replica], now: [Replica], id: ReplicaId, out: [Output]) {
  require is_sound(was) and id < was.size and now.size == was.size
  require every other in 0..was.size { other == id or identical(now[other], was[other]) }
  require now[id].has_moved_on(world_of(was), id, out)
  claim is_sound(now) and world_of(was).precedes(world_of(now))
  claim every output in out { world_of(now).backs_output(id, now[id].logs, output) }
  claim every author in 0..was.size {
    every output: Output {
      if world_of(was).backs_output(author, was[author].logs, output) {
        world_of(now).backs_output(author, now[author].logs, output)
      }
    }
  } by {
    backing_outlasts_logs(world_of(was), author, was[author].logs, now[author].logs)
    backing_outlasts_world(world_of(was), world_of(now), author, now[author].logs)
  }

  prove identical(world_of(was).updated(id, now[id].logs), world_of(now))
  prove every other, replica in now { replica.is_in(world_of(now), other) } by {
    if other != id { stays_in_world(replica, world_of(was), world_of(now), other) }
  }
}
