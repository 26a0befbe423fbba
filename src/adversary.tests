// Runs the replicas under schedules that no real network would be unkind enough to produce. Any
// message may be lost, repeated or held back, any timer may fire at once, and any replica may
// restart at any moment.
import random
import ./audit { Record, audit }
import ./cluster { Cluster, Packet }
import ./entries { EntryId, ReplicaId, Value }
import ./logbook { Logbook }
import ./samples { command, everyone }

const command_count = 4

// Each run has its own mix of trouble. With one command and no commits getting through, the leaders
// fight over the same entries, ballot after ballot.
data Adversary {
  rng: random.Rng,
  commands: Size,
  restart_rate: F64,
  timer_rate: F64,
  commit_loss: F64,
  stuck: ReplicaId = 0,                  // this replica's messages are held back for now
  settled: Map<EntryId, Value> = Map(),  // the entries that some leader could have seen commit
}

fn Adversary.new(edit rng: random.Rng) -> Adversary {
  Adversary {
    rng: random.new(rng.next()),
    commands: [1, command_count][rng.below(2)],
    restart_rate: [0.005, 0.03][rng.below(2)],
    timer_rate: [0.1, 0.25][rng.below(2)],
    commit_loss: [0.5, 1.0][rng.below(2)],
  }
}

fn Adversary.act(edit self, edit cluster: Cluster) {
  size = cluster.replicas.size
  if @rng.chance(0.05) { @stuck = @rng.below(size) }
  if @rng.chance(0.08) {
    cluster.submit(@rng.below(2), @rng.below(@commands))
  } else if @rng.chance(@restart_rate) {
    // The leaders have the most to lose, so they get their share of restarts in any cluster.
    cluster.restart(@rng.below(if @rng.chance(0.5) { 2 } else { size }))
  } else if @rng.chance(@timer_rate) {
    (id, timer) = cluster.timers.swap_remove(@rng.below(cluster.timers.size))
    cluster.give(id, :timer(timer))
  } else if not cluster.in_flight.is_empty() {
    @pass_message(edit cluster, @rng.below(cluster.in_flight.size))
  }
}

fn Adversary.pass_message(edit self, edit cluster: Cluster, at: Size) {
  Packet { from, to, message } = copy cluster.in_flight[at]
  if from == @stuck or to == @stuck { return }
  if not @rng.chance(0.1) { cluster.in_flight.swap_remove(at) }
  if @rng.chance(if message is :commit(_, _) { @commit_loss } else { 0.1 }) { return }
  cluster.give(to, :message(from, message))
  if message is :request(entry, _) | :reply(entry, _) { @expect_unchanged(cluster, entry) }
}

// An entry may have committed once a majority has accepted it under one ballot, even if no leader
// has heard so. From then on its value has to stay the same.
fn Adversary.expect_unchanged(edit self, cluster: Cluster, entry: EntryId) {
  slots = cluster.replicas.map(replica => replica.logs.slot(entry))
  for slot in slots {
    if slot.committed is some(value) { expect @settled.get_or_insert(entry, value) == value }
    if slot.accepted is some(accepted)
        and 2 * slots.count(other => other.accepted == accepted) > slots.size {
      expect @settled.get_or_insert(entry, accepted.value) == accepted.value
    }
  }
}

fn Cluster.expect_rules_hold(self) {
  records = @replicas.map(replica => Record {
    logs: replica.logs,
    order: replica.merge.order,
    telescope: replica.merge.logbook.telescope,
  })

  expect audit(records, Logbook(), @answered.map(number => command(number)), []) is none
}

// One leader and a bare majority get a network that works, and clients that keep asking.
fn Cluster.recover(edit self, survivors: [ReplicaId]) {
  for _ in 0..2 * @replicas.size + 4 {
    @in_flight.retain(packet => survivors.has(packet.from) and survivors.has(packet.to))
    for number in 0..command_count { @submit(survivors[0], number) }
    @settle(survivors)
    for id in survivors { @fire(id, _ => true) }
  }
}

type Replicas = Int where 3 <= it <= 7

test "the rules hold under any schedule, and a leader with a majority finishes" (
  seed: u64,
  size: Replicas,
) {
  set_time_limit(120s)
  var rng = random.new(seed)
  for _ in 0..20 {
    var cluster = Cluster(size), adversary = Adversary(edit rng)
    for _ in 0..rng.below(150 * size) { adversary.act(edit cluster) }
    cluster.expect_rules_hold()

    survivors = rng.sample(everyone(size)[..2], 1) + rng.sample(everyone(size)[2..], size / 2)
    cluster.recover(survivors)
    cluster.expect_rules_hold()
    for id in survivors { expect cluster.order(id).sorted() == [0, 1, 2, 3] }

    // What the others did before they were cut off still has to fit.
    cluster.recover(everyone(size))
    cluster.expect_rules_hold()
    for id in 0..size { expect cluster.order(id) == cluster.order(survivors[0]) }
  }
}
