// When a leader takes over the other's entries. One that blocks its own gets the takeover timeout,
// and any other gets a little longer before it counts as abandoned.
part of leader

// Starts the timeout for the entries that one of this leader's commits is waiting for.
fn Leader.await_dependencies(
  edit self,
  placement: Placement,
  merge: Merge,
  edit out: List<Output>,
) {
  from = max(@awaited, merge.next_in(@side.other()))
  if from < placement.after {
    out.push(:set_timer(@config.takeover_after, :blocked(from, placement.after)))
    @awaited = placement.after
  }
}

fn Leader.on_blocked(
  edit self,
  from: Size,
  to: Size,
  merge: Merge,
  edit logs: Logs,
  edit out: List<Output>,
) {
  @take_over_where(
    from,
    to,
    (known, entry) => merge.must_wait_for(known, entry),
    edit logs,
    edit out,
  )
}

// An entry that blocks nothing is given this many resend periods on top of the takeover timeout.
const abandoned_after_resends = 4

// An entry that doesn't block this leader may still block a replica that missed its proposal, and
// its owner may have executed it and then crashed. So every entry is finished in the end.
fn Leader.watch_other_log(edit self, logs: Logs, edit out: List<Output>) {
  claim every world: World {
    if (old self).behaves(world, logs, old out) { @behaves(world, logs, out) }
  }

  size = logs.of(@side.other()).size
  if size == @watched { return }
  wait = @config.takeover_after + @config.resend_after * abandoned_after_resends
  out.push(:set_timer(wait, :abandoned(@watched, size)))
  @watched = size
}

fn Leader.on_abandoned(edit self, from: Size, to: Size, edit logs: Logs, edit out: List<Output>) {
  if @is_behind() {
    @watched = min(@watched, from)  // The next heartbeat starts their wait again.
  } else {
    @take_over_where(from, to, is_unfinished, edit logs, edit out)
  }
}

fn is_unfinished(logs: Logs, entry: EntryId) -> Bool { logs.slot(entry).committed is none }

// While one of its own entries is overdue, a leader can't tell an abandoned entry from one that's
// held up as its own is. If each took the other's over, they could make no-ops of them for ever.
fn Leader.is_behind(self) -> Bool {
  @rounds.any((entry, round) => entry.side == @side and round.is_overdue())
}

// It has been sent again, or a takeover has begun.
fn Round.is_overdue(self) -> Bool { @backoff > 1 or @ballot > first_ballot }

// Goes through a stretch of the other log, and passes over entries that already have a round.
fn Leader.take_over_where(
  edit self,
  from: Size,
  to: Size,
  is_wanted: fn(Logs, EntryId) -> Bool,
  edit logs: Logs,
  edit out: List<Output>,
) {
  claim every world: World {
    if (old self).behaves(world, old logs, old out) and to <= (old logs).of(@side.other()).size {
      @behaves(world, logs, out)
    }
  }

  for index in from..to {
    entry = EntryId { side: @side.other(), index }
    if is_wanted(logs, entry) and not @rounds.has(entry) { @take_over(entry, edit logs, edit out) }
  }
}

// Promising first records the ballot, so that it's never used again, even after a crash.
fn Leader.take_over(edit self, entry: EntryId, edit logs: Logs, edit out: List<Output>) {
  claim every world: World {
    if (old self).behaves(world, old logs, old out)
        and entry.index < (old logs).of(entry.side).size {
      @behaves(world, logs, out)
    }
  }

  ballot = @side.ballot_above(logs.slot(entry).promised)
  _ = logs.promise(entry, ballot)
  proof approval_survives(@side.replica(), old logs, logs, out)
  duel = @rounds.get(entry)?.duel else Duel {}
  @pursue(entry, Round { ballot, phase: :preparing(Map()), duel }, edit out)
}
