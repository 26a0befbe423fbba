// A cluster whose messages a test delivers by hand.
import ./entries { EntryId, ReplicaId, Value }
import ./messages { Config, Input, Message }
import ./replica { Replica }
import ./samples { command }

pub const pilot: ReplicaId = 0
pub const copilot: ReplicaId = 1

pub data Packet { from: ReplicaId, to: ReplicaId, message: Message }

pub data Cluster { replicas: List<Replica>, in_flight: List<Packet> = [], answered: List<Int> = [] }

pub fn Cluster.new(size: Size) -> Cluster {
  config = Config { replicas: size }
  Cluster { replicas: List.filled_by(size, id => Replica(id, config)) }
}

pub fn Cluster.give(edit self, id: ReplicaId, input: Input) {
  for output in @replicas[id].handle(input) {
    match output {
      :send(to, message) => @in_flight.push(Packet { from: id, to, message })
      :answer(done) => @answered.push_unique(done.number)
    }
  }
}

pub fn Cluster.submit(edit self, leader: ReplicaId, number: Size) {
  @give(leader, :command(command(number)))
}

// Delivers what's now on its way from one replica to another.
pub fn Cluster.deliver(edit self, from: ReplicaId, to: ReplicaId) {
  due = @in_flight.filter(packet => packet.from == from and packet.to == to)
  @in_flight.retain(packet => packet.from != from or packet.to != to)
  for packet in due { @give(to, :message(from, packet.message)) }
}

// Delivers a leader's requests to a replica, and then its replies.
pub fn Cluster.round_trip(edit self, leader: ReplicaId, other: ReplicaId) {
  @deliver(leader, other)
  @deliver(other, leader)
}

// Lets these replicas talk until they've nothing left to say. Other messages stay in flight.
pub fn Cluster.settle(edit self, among: [ReplicaId]) {
  while @in_flight.find_where(packet => among.has(packet.from) and among.has(packet.to))
      is some(at) {
    packet = @in_flight.remove(at)
    @give(packet.to, :message(packet.from, packet.message))
  }
}

pub fn Cluster.order(self, id: ReplicaId) -> List<Int> {
  @replicas[id].merge.order.map(execution => execution.command.number)
}

pub fn Cluster.committed(self, id: ReplicaId, entry: EntryId) -> Value? {
  @replicas[id].logs.slot(entry).committed
}
