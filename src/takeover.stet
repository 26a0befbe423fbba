// Chooses the value with which a leader finishes an entry that it has taken over.
import ./entries { EntryId, Placement, ReplicaId, Value, are_compatible }
import ./logs { Accepted, Slot }

// What a replica had done about an entry when it promised. One that had seen the entry commit sends
// the commit instead.
pub data Report { fast_accepted: Placement? = none, accepted: Accepted? = none }

pub fn Report.of(slot: Slot) -> Report {
  claim result.accepted == slot.accepted
  claim every proposal: Placement {
    (result.fast_accepted == proposal)
      == (slot.vote is some(vote) and vote.proposal == proposal and vote.after == proposal.after)
  }

  var report = Report { accepted: slot.accepted }
  if slot.vote is some(vote) and vote.after == vote.proposal.after {
    report.fast_accepted = vote.proposal
  }

  report
}

pub table Reason | explanation: Str {
  accepted       | "a replica had accepted that"
  fast_accepted  | "it may have committed on the fast path"
  owner_promised | "its owner hadn't committed it"
  unsupported    | "nobody in the majority had agreed to it"
  outvoted       | "a conflicting entry had committed"
}

pub data Choice { value: Value, reason: Reason }

// The value that was accepted under the highest ballot, if any was. Otherwise the proposal, if it
// may have committed on the fast path, or a no-op if it can't have.
pub spec fn follows_from(
  entry: EntryId,
  reports: Map<ReplicaId, Report>,
  own_log: [Slot],
  value: Value,
) -> Bool {
  if any _, report in reports { report.accepted is not none } {
    return any _, report in reports {
      report.accepted is some(latest) and latest.value == value and every _, other in reports {
        if other.accepted is some(accepted) { accepted.ballot <= latest.ballot }
      }
    }
  }

  match value {
    :run(proposal) => not reports.has(entry.side.replica())
      and (any _, report in reports { report.fast_accepted == proposal })
      and every index, own in own_log { proposal.after > index or is_sure_to_follow(own, entry) }
    :no_op => reports.has(entry.side.replica())
      or (every _, report in reports { report.fast_accepted is none })
      or any _, report in reports {
        report.fast_accepted is some(proposal) and any index, own in own_log {
          own.committed is some(:run(placement))
            and proposal.after <= index
            and placement.after <= entry.index
        }
      }
  }
}

// A proposal is only revived if each of the leader's own entries is sure to be compatible with it.
spec fn is_sure_to_follow(own: Slot, entry: EntryId) -> Bool {
  match own.committed {
    some(:no_op) => true
    some(:run(placement)) => placement.after > entry.index
    none => own.vote is some(vote) and vote.proposal.after > entry.index
  }
}

// The reports come from a majority that includes the leader itself, and `own_log` is the log that
// it leads. Returns none if the choice has to wait for one of the leader's own entries to commit.
pub fn choose(entry: EntryId, reports: Map<ReplicaId, Report>, own_log: [Slot]) -> Choice? {
  claim if result is some(choice) { follows_from(entry, reports, own_log, choice.value) }

  // It only ever waits for an entry that's unfinished, and only if nothing has been accepted.
  claim if result is none {
    (any own in own_log { own.committed is none })
      and every _, report in reports { report.accepted is none }
  }

  if latest_accepted(reports) is some(latest) {
    return Choice { value: latest.value, reason: :accepted }
  }

  // Only the owner can commit on the fast path, and it has now promised not to. This also settles
  // every entry that a leader takes back in its own log, so below, `own_log` is the opposite one.
  if reports.has(entry.side.replica()) { return Choice { value: :no_op, reason: :owner_promised } }

  // The fast path takes a majority, which would have someone in common with this one.
  proposal = fast_accepted(reports) else return Choice { value: :no_op, reason: :unsupported }

  // So it may have committed, or it may have lost to an entry that's incompatible with it. Any such
  // entry is this leader's own, and the ones that it proposes from now on will depend on this one.
  var is_unsure = false
  for index in proposal.after..own_log.size {
    match standing(entry.index, proposal, index, own_log[index]) {
      :conflicts => return Choice { value: :no_op, reason: :outvoted }
      :may_conflict => is_unsure = true
      :harmless => {}
    }
  }

  if is_unsure { none } else { Choice { value: :run(proposal), reason: :fast_accepted } }
}

fn latest_accepted(reports: Map<ReplicaId, Report>) -> Accepted? {
  reports.values().filter_map(report => report.accepted).max_by(accepted => accepted.ballot)
}

fn fast_accepted(reports: Map<ReplicaId, Report>) -> Placement? {
  for _, report in reports {
    if report.fast_accepted is some(proposal) { return proposal }
  }

  none
}

type Standing = harmless | may_conflict | conflicts

// How one of the leader's own entries stands to the proposal at `index` in the other log. An
// entry's dependency never ends up earlier than the one that was proposed.
fn standing(index: Size, proposal: Placement, own_index: Size, own: Slot) -> Standing {
  match (own.committed, own.vote) {
    (some(:no_op), _) => :harmless
    (some(:run(placement)), _) => {
      if are_compatible(index, proposal.after, own_index, placement.after) {
        :harmless
      } else {
        :conflicts
      }
    }
    (none, some(vote)) if are_compatible(index, proposal.after, own_index, vote.proposal.after) =>
      :harmless
    (none, _) => :may_conflict
  }
}
