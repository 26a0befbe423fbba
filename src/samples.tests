// Short ways to write clusters, entries and values in tests. Entries count from 1 here, as in a
// report, so `run(7, after: 2)` in the pilot's log depends on C2.
import ./entries { Command, EntryId, Placement, ReplicaId, Value }
import ./messages { ClusterSize, Config }

pub fn config_for(replicas: ClusterSize) -> Config {
  Config { replicas, takeover_after: 10ms, resend_after: 20ms }
}

pub fn everyone(replicas: Size) -> List<ReplicaId> { List.filled_by(replicas, id => id) }

pub fn p(number: Size) -> EntryId { EntryId { side: :pilot, index: number - 1 } }
pub fn c(number: Size) -> EntryId { EntryId { side: :copilot, index: number - 1 } }
pub fn command(number: Size) -> Command { Command { client: 0, number } }

pub fn placed(number: Size, after: Size) -> Placement {
  Placement { command: command(number), after }
}

pub fn run(number: Size, after: Size) -> Value { :run(placed(number, after)) }
