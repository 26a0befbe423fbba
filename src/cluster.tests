// A cluster whose messages a test delivers by hand.
import ./entries { EntryId, ReplicaId, Value }
import ./messages { Input, Message, Timer }
import ./replica { Replica }
import ./samples { command, config_for }
import ./takeover { Reason }

pub const pilot: ReplicaId = 0
pub const copilot: ReplicaId = 1

pub data Packet { from: ReplicaId, to: ReplicaId, message: Message }

pub data Cluster {
  replicas: List<Replica>,
  in_flight: List<Packet> = [],
  timers: List<(ReplicaId, Timer)> = [],
  answered: List<Int> = [],
  takeovers: List<(EntryId, Reason)> = [],
}

pub fn Cluster.new(size: Size) -> Cluster {
  var cluster = Cluster { replicas: List.filled_by(size, id => Replica(id, config_for(size))) }
  for id in 0..size { cluster.give(id, :start) }
  cluster.in_flight.clear()
  cluster
}

pub fn Cluster.give(edit self, id: ReplicaId, input: Input) {
  for output in @replicas[id].handle(input) {
    match output {
      :send(to, message) => @in_flight.push(Packet { from: id, to, message })
      :answer(done, _) => @answered.push_unique(done.number)
      :set_timer(_, timer) => @timers.push((id, timer))
      :took_over(entry, choice) => @takeovers.push((entry, choice.reason))
    }
  }
}

pub fn Cluster.submit(edit self, leader: ReplicaId, number: Size) {
  @give(leader, :command(command(number)))
}

// Delivers what's now on its way from one replica to another.
pub fn Cluster.deliver(edit self, from: ReplicaId, to: ReplicaId) {
  due = @in_flight.filter(packet => packet.from == from and packet.to == to)
  @in_flight.retain(packet => packet.from != from or packet.to != to)
  for packet in due { @give(to, :message(from, packet.message)) }
}

// Delivers a leader's requests to a replica, and then its replies.
pub fn Cluster.round_trip(edit self, leader: ReplicaId, other: ReplicaId) {
  @deliver(leader, other)
  @deliver(other, leader)
}

// Lets these replicas talk until they've nothing left to say. Other messages stay in flight.
pub fn Cluster.settle(edit self, among: [ReplicaId]) {
  while @in_flight.find_where(packet => among.has(packet.from) and among.has(packet.to))
      is some(at) {
    packet = @in_flight.remove(at)
    @give(packet.to, :message(packet.from, packet.message))
  }
}

// Fires the timers that a replica has set so far and that `is_due` picks.
pub fn Cluster.fire(edit self, id: ReplicaId, is_due: fn(Timer) -> Bool) {
  due = @timers.filter(((owner, timer)) => owner == id and is_due(timer))
  @timers.retain(set => not due.has(set))
  for (_, timer) in due { @give(id, :timer(timer)) }
}

pub fn Cluster.time_out(edit self, leader: ReplicaId) {
  @fire(leader, timer => timer is :blocked(_, _))
}

pub fn Cluster.retry(edit self, leader: ReplicaId) { @fire(leader, timer => timer is :retry(_, _)) }

pub fn Cluster.heartbeat(edit self, id: ReplicaId) { @fire(id, timer => timer is :heartbeat) }

pub fn Cluster.restart(edit self, id: ReplicaId) {
  @timers.retain(((owner, _)) => owner != id)
  @give(id, :start)
}

pub fn Cluster.order(self, id: ReplicaId) -> List<Int> {
  @replicas[id].merge.order.map(execution => execution.command.number)
}

pub fn Cluster.committed(self, id: ReplicaId, entry: EntryId) -> Value? {
  @replicas[id].logs.slot(entry).committed
}
