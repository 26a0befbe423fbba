// How long a leader waits when the other has outbid it for an entry. This is the whole rule:
//
// - It gives way for long enough that a healthy leader would finish, and for longer each time.
//   Otherwise the two could keep interrupting each other.
// - That wait has no limit, since the network's slowness has none. So it's served in spells, and a
//   leader whose takeover is slow keeps reminding the other that it's still at work.
// - After each spell, the waiting leader takes the entry over if the wait is used up, or if the
//   reminders have stopped.
// - A restart forgets the duel, and leaves an owner to wait for one resend period.
part of leader

// This reaches a round trip of seconds within a few ballots, each of which costs a round trip.
const duel_growth = 4

// These are in resend periods, which are 20ms by default. The silence is long so that heavy loss
// seldom mimics it, but it has to fit README.md's 5 seconds for a recovery. Once the other leader
// is gone, this one may have to wait for the silence, which is 2s, and for four timers of up to
// 320ms each (`max_backoff` is as long as a spell):
//
// 1. the one that resends its request, which is refused,
// 2. the next, at which it acts on the refusal,
// 3. the spell during which the silence becomes long enough, and
// 4. the first spell of a new wait, if its takeover meets a higher ballot that it hadn't heard of.
//
// Even with no overlap, that's 3.28s, which leaves 1.72s for finishing the entries.
const longest_spell = 16
const longest_silence = 100

// What a leader remembers from one ballot to the next, while the other leader keeps outbidding it.
data Duel {
  wait: Duration = 0s,            // how long it last gave the other leader to finish
  left: Duration = 0s,            // how much of that is still to come after the current spell
  heard: Set<ReplicaId> = Set(),  // who has replied since that wait began, under whichever ballot
}

// The wait is a resend period for each ballot so far, and never shrinks. If a majority has replied
// and the entry is still unfinished, the leaders are too hasty for the network, and the wait is
// multiplied. It isn't while no majority is up, since that says nothing of their haste.
fn Duel.outbid(self, ballot: Ballot, config: Config) -> Duel {
  growth = if @heard.size >= majority_of(config.replicas) { duel_growth } else { 1 }
  wait = max(config.resend_after * ballot, @wait * growth)
  Duel { wait, left: wait }
}

// Replies under the first ballot came before any duel, so they don't count.
fn Round.note_reply(edit self, from: ReplicaId) {
  if @ballot > first_ballot { @duel.heard.add(from) }
}

// Begins the next spell of a wait for the other leader's takeover.
fn Leader.give_way(
  edit self,
  entry: EntryId,
  ballot: Ballot,
  take duel: Duel,
  edit out: List<Output>,
) {
  spell = min(duel.left, @config.resend_after * longest_spell)
  duel.left -= spell
  out.push(:set_timer(spell, :retry(entry, ballot)))
  @rounds[entry] = Round { ballot, phase: :yielding, duel }
}

fn Leader.end_spell(edit self, entry: EntryId, edit logs: Logs, edit out: List<Output>) {
  claim every world: World {
    if (old self).behaves(world, old logs, old out) { @behaves(world, logs, out) }
  }

  round = @rounds[entry]
  if round.duel.left > 0s and @silence < longest_silence {
    @give_way(entry, logs.slot(entry).promised, round.duel, edit out)
  } else {
    @take_over(entry, edit logs, edit out)
  }
}

pub fn Leader.on_reminder(edit self) { @silence = 0 }

// With each heartbeat, a leader counts the other's silence and breaks its own. However slow the
// network is, reminders arrive as often as they're sent. So a leader can tell a slow takeover from
// one that has stopped, without knowing how long a takeover should take.
fn Leader.tend_duels(edit self, edit out: List<Output>) {
  claim every world: World {
    every logs: Logs {
      if (old self).behaves(world, logs, old out) { @behaves(world, logs, out) }
    }
  }

  @silence += 1
  if @rounds.any((_, round) => round.is_resent_takeover()) {
    out.push(:send(@side.other().replica(), :reminder))
  }
}

fn Round.is_resent_takeover(self) -> Bool { @backoff > 1 and @ballot > first_ballot }
