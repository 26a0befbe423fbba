import ./logs { Vote }
import ./samples { p, placed, run }

const proposal = placed(1, after: 0)
const agreed = Report { fast_accepted: proposal }

// The copilot takes over P1, with reports from itself and two followers.
fn choice(first: Report, second: Report, own_log: [Slot]) -> Choice? {
  choose(p(1), Map.of_pairs([(1, Report {}), (2, first), (3, second)]), own_log)
}

fn accepted(ballot: Size, value: Value) -> Report {
  Report { accepted: Accepted { ballot, value } }
}

fn unfinished(after: Size) -> Slot { Slot { vote: Vote { proposal: placed(2, after), after } } }

test "the value accepted under the highest ballot is kept" {
  expect choice(agreed, accepted(0, run(1, after: 3)), [])?.value == run(1, after: 3)
  expect choice(accepted(2, :no_op), accepted(0, run(1, after: 3)), [])?.value == :no_op
  expect choice(accepted(2, :no_op), accepted(3, run(1, after: 3)), [])?.value == run(1, after: 3)
}

test "an entry that can't have committed becomes a no-op" {
  expect choice(Report {}, Report {}, []) == Choice { value: :no_op, reason: :unsupported }
  expect choose(p(1), Map.of_pairs([(0, agreed), (1, agreed)]), [])
    == Choice { value: :no_op, reason: :owner_promised }
  expect choice(agreed, Report {}, [unfinished(0), Slot { committed: run(2, after: 0) }])
    == Choice { value: :no_op, reason: :outvoted }
}

test "one replica's agreement keeps an entry that nothing conflicts with" {
  own = each(Slot { committed: :no_op }, Slot { committed: run(2, after: 1) }, unfinished(1))
  expect choice(Report {}, agreed, [own])
    == Choice { value: :run(proposal), reason: :fast_accepted }
}

test "the choice waits while an entry that may conflict is unfinished" {
  expect choice(agreed, Report {}, [unfinished(0)]) is none
}

test "a vote for another dependency isn't agreement" {
  expect Report.of(Slot { vote: Vote { proposal, after: 1 } }) == Report {}
}
