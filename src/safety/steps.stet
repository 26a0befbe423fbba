// What it means for a replica to be a sound part of a world, and to keep it sound.
part of replica

// The world has this replica's logs as they are now, and has all that its leader has counted.
pub spec fn Replica.is_in(self, world: World, id: ReplicaId) -> Bool {
  @id == id and id < world.disks.size and identical(world.disks[id], @logs) and @is_justified(world)
}

spec fn Replica.is_justified(self, world: World) -> Bool {
  @config.replicas == world.disks.size
    and if @leader is some(leader) { leader.is_justified(world, @id, @logs) }
}

pub spec fn Replica.is_due(self, world: World, input: Input) -> Bool {
  world.is_sound() and @is_in(world, @id) and world.may_give(@id, input)
}

// All that this replica has done since the world was seen keeps the cluster sound.
spec fn Replica.behaves(self, world: World, out: [Output]) -> Bool {
  world.approves(@id, @logs, out) and @is_justified(world)
}

// The replica went from a sound world to a sound one, where all of its outputs are true.
pub spec fn Replica.has_moved_on(self, world: World, id: ReplicaId, out: [Output]) -> Bool {
  require id < world.disks.size

  later = world.updated(id, @logs)
  later.is_sound()
    and world.precedes(later)
    and @is_in(later, id)
    and every output in out { later.backs_output(id, @logs, output) }
}

proof fn step_is_sound(replica: Replica, world: World, out: [Output]) {
  require replica.behaves(world, out)
  claim replica.has_moved_on(world, replica.id, out)

  later = world.updated(replica.id, replica.logs)
  stays_sound(world, replica.id, replica.logs)
  backing_outlasts_world(world, later, replica.id, replica.logs)
  if replica.leader is some(leader) {
    rounds_outlast_world(leader, world, later, replica.id, replica.logs)
  }
}

// Part of the way through an input, with some messages to itself still to be handled.
spec fn Replica.is_under_way(self, world: World, out: [Output], inputs: [Input]) -> Bool {
  @id < world.disks.size
    and @has_moved_on(world, @id, out)
    and every input in inputs { world.updated(@id, @logs).may_give(@id, input) }
}

proof fn next_step(
  was: Replica,
  now: Replica,
  world: World,
  earlier: [Output],
  out: [Output],
  inputs: [Input],
) {
  require was.is_under_way(world, earlier, inputs) and now.id == was.id
  require now.behaves(world.updated(was.id, was.logs), out)
  claim now.is_under_way(world, earlier, inputs) and now.is_under_way(world, out, inputs)

  middle = world.updated(was.id, was.logs)
  later = world.updated(now.id, now.logs)
  step_is_sound(now, middle, out)
  prove identical(middle.updated(now.id, now.logs), later)
  inputs_outlast_world(middle, later)
  backing_outlasts_logs(middle, now.id, was.logs, now.logs)
  backing_outlasts_world(middle, later, now.id, now.logs)
}

proof fn is_ready(replica: Replica, world: World) {
  require world.is_sound() and replica.is_in(world, replica.id)
  claim replica.behaves(world, [])
}

pub spec fn Replica.memory(self) -> Memory {
  Memory { logs: @logs, held: if @leader is some(leader) { leader.held() } else { [] } }
}

pub spec fn Replica.is_new(self, id: ReplicaId, replicas: Int) -> Bool {
  @id == id
    and @config.replicas == replicas
    and @leader is none
    and @logs.pilot.is_empty()
    and @logs.copilot.is_empty()
}

// A replica that does nothing stays in step with a world where others move on.
pub proof fn stays_in_world(replica: Replica, world: World, later: World, id: ReplicaId) {
  require replica.is_in(world, id)
    and world.precedes(later)
    and identical(later.disks[id], world.disks[id])
  claim replica.is_in(later, id)
}
