import random
import ./entries { Value }
import ./samples { c, command, p, placed, run }

fn numbers(merge: Merge) -> List<Int> { merge.order.map(execution => execution.command.number) }

fn merged(pilot: [Value], copilot: [Value]) -> Merge {
  var logs = Logs(), merge = Merge {}
  for index, value in pilot { logs.commit(p(index + 1), value) }
  for index, value in copilot { logs.commit(c(index + 1), value) }
  merge.advance(logs)
  merge
}

test "entries run after what they depend on" {
  merge = merged([run(2, after: 1), run(4, after: 2)], [run(1, after: 0), run(3, after: 1)])
  expect numbers(merge) == [1, 2, 3, 4]
  expect merge.order.all(execution => not execution.broke_cycle)
}

test "a command in both logs runs once" {
  expect numbers(merged([run(1, after: 0)], [run(1, after: 1), run(2, after: 1)])) == [1, 2]
}

test "the pilot wins a cycle" {
  expect merged([run(1, after: 1)], [run(2, after: 1)]).order == [
    Execution { command: command(1), entry: p(1), broke_cycle: true },
    Execution { command: command(2), entry: c(1) },
  ]
}

test "all of the pilot's entries in a long cycle go first" {
  merge = merged([run(1, after: 2), run(2, after: 2)], [run(3, after: 2), run(4, after: 2)])
  expect numbers(merge) == [1, 2, 3, 4]
}

test "an entry waits for its dependency to commit, if only as a no-op" {
  expect numbers(merged([run(1, after: 1)], [])) == []
  expect numbers(merged([], [run(1, after: 1)])) == []
  expect numbers(merged([:no_op], [run(1, after: 1)])) == [1]
}

test "nothing waits for an unfinished entry whose command has run" {
  var logs = Logs(), merge = Merge {}
  _ = logs.vote(p(1), placed(1, after: 1))
  logs.commit(c(1), run(1, after: 0))
  logs.commit(c(2), run(2, after: 1))
  merge.advance(logs)
  expect numbers(merge) == [1, 2]
}

// An entry as it was proposed, and whether a takeover then made it a no-op.
data Planned { number: Size, after: Size, is_dropped: Bool }

const log_size = 6

// Two logs of random entries, with the copilot's dependencies raised until all are compatible.
fn random_logs(edit rng: random.Rng) -> (List<Planned>, List<Planned>) {
  var pilot = List<Planned>(), copilot = List<Planned>()
  for _ in 0..log_size {
    pilot.push(random_entry(edit rng))
    copilot.push(random_entry(edit rng))
  }

  for k, edit ours in copilot {
    for i, theirs in pilot {
      if not theirs.is_dropped and theirs.after <= k { ours.after = max(ours.after, i + 1) }
    }
  }

  (pilot, copilot)
}

fn random_entry(edit rng: random.Rng) -> Planned {
  Planned { number: rng.below(8), after: rng.below(log_size + 1), is_dropped: rng.chance(0.2) }
}

// The slow model sees both finished logs. It takes each log's first command that hasn't run, and
// runs the pilot's unless the copilot's doesn't depend on it.
fn model_order(pilot: [Planned], copilot: [Planned]) -> List<Int> {
  var order = List<Int>()
  loop {
    first = pilot.find_where(entry => not entry.is_dropped and not order.has(entry.number))
    second = copilot.first_where(entry => not entry.is_dropped and not order.has(entry.number))
    match (first, second) {
      (some(at), some(entry)) =>
        order.push(if entry.after > at { pilot[at].number } else { entry.number })
      (some(at), none) => order.push(pilot[at].number)
      (none, some(entry)) => order.push(entry.number)
      (none, none) => return order
    }
  }
}

type News = proposed(EntryId) | committed(EntryId)

test "the order is the model's, however the news of entries arrives" (seed: u64) {
  var rng = random.new(seed)
  for _ in 0..20 {
    (pilot, copilot) = random_logs(edit rng)
    var news = List<News>(), logs = Logs(), merge = Merge {}
    for number in 1..=log_size {
      for entry in [p(number), c(number)] { news.extend([:proposed(entry), :committed(entry)]) }
    }

    rng.shuffle(edit news)
    for item in news {
      entry = match item {
        :proposed(entry) | :committed(entry) => entry
      }

      planned = if entry.side == :pilot { pilot[entry.index] } else { copilot[entry.index] }
      placement = placed(planned.number, planned.after)
      match item {
        :proposed(_) => _ = logs.vote(entry, placement)
        :committed(_) =>
          logs.commit(entry, if planned.is_dropped { :no_op } else { :run(placement) })
      }

      merge.advance(logs)
    }

    expect numbers(merge) == model_order(pilot, copilot)
  }
}
