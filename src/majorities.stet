// Why a decision made with one majority binds every later one. Each lemma is one step of the
// protocol's argument. That its conditions hold throughout a run is tested, in adversary.tests.
import ./entries { Ballot, EntryId, Placement, ReplicaId, Value, majority_of }
import ./logs { Logs, Slot }
import ./takeover { Report, choose }

pub spec fn is_majority(ids: [ReplicaId], replicas: Size) -> Bool {
  ids.all_distinct(id => id)
    and ids.size >= majority_of(replicas)
    and every id in ids { id < replicas }
}

proof fn majorities_meet(a: [ReplicaId], b: [ReplicaId], replicas: Size) {
  require is_majority(a, replicas) and is_majority(b, replicas)
  claim any id in a { b.has(id) }

  if not a.any(id => b.has(id)) { pigeonhole_in_range(a + b, id => id, 0, replicas) }
}

// Each of these replicas voted for this dependency, or for an earlier one.
pub spec fn covers_votes(
  cluster: [Logs],
  voters: [ReplicaId],
  entry: EntryId,
  after: Size,
) -> Bool {
  is_majority(voters, cluster.size) and every id in voters {
    cluster[id].slot(entry).vote is some(vote) and vote.after <= after
  }
}

// If each owner takes the latest dependency that a majority voted for, one entry depends on the
// other.
pub proof fn voted_entries_are_compatible(
  cluster: [Logs],
  pilot_index: Size,
  pilot_after: Size,
  pilot_voters: [ReplicaId],
  copilot_index: Size,
  copilot_after: Size,
  copilot_voters: [ReplicaId],
) {
  require covers_votes(
    cluster,
    pilot_voters,
    EntryId { side: :pilot, index: pilot_index },
    pilot_after,
  )
  require covers_votes(
    cluster,
    copilot_voters,
    EntryId { side: :copilot, index: copilot_index },
    copilot_after,
  )
  claim pilot_after > copilot_index or copilot_after > pilot_index

  majorities_meet(pilot_voters, copilot_voters, cluster.size)
}

// A takeover keeps a value that a majority accepted, provided that no later ballot has had another.
pub proof fn accepted_value_survives(
  replicas: Size,
  entry: EntryId,
  ballot: Ballot,
  value: Value,
  acceptors: [ReplicaId],
  reports: Map<ReplicaId, Report>,
  own_log: [Slot],
) {
  require is_majority(acceptors, replicas) and is_majority(reports.keys(), replicas)
  require every id, report in reports {
    if acceptors.has(id) {
      report.accepted is some(accepted) and accepted.ballot >= ballot
    }
  }

  require every _, report in reports {
    if report.accepted is some(accepted) and accepted.ballot >= ballot { accepted.value == value }
  }

  claim choose(entry, reports, own_log) is some(choice) and choice.value == value

  majorities_meet(acceptors, reports.keys(), replicas)
}

// A takeover keeps a proposal that committed on the fast path, or else waits. The owner isn't among
// those who report, since it would have answered with the commit.
pub proof fn fast_commit_survives(
  replicas: Size,
  entry: EntryId,
  proposal: Placement,
  voters: [ReplicaId],
  reports: Map<ReplicaId, Report>,
  own_log: [Slot],
) {
  require is_majority(voters, replicas) and is_majority(reports.keys(), replicas)
  require not reports.has(entry.side.replica())
  require every id, report in reports {
    report.fast_accepted == proposal or (report.fast_accepted is none and not voters.has(id))
  }

  // No earlier takeover has changed it, and nothing incompatible with it has committed.
  require every _, report in reports {
    if report.accepted is some(accepted) { accepted.value == :run(proposal) }
  }

  require every index, slot in own_log {
    if slot.committed is some(:run(own)) { proposal.after > index or own.after > entry.index }
  }

  claim if choose(entry, reports, own_log) is some(choice) { choice.value == :run(proposal) }

  majorities_meet(voters, reports.keys(), replicas)
}
