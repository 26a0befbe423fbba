import ./samples { c, p, placed, run }

test "a compatible proposal gets the dependency that it asked for" {
  var logs = Logs {}
  expect logs.vote(p(1), placed(1, after: 0))?.after == 0
  expect logs.vote(c(1), placed(1, after: 1))?.after == 1
  expect logs.vote(p(2), placed(2, after: 1))?.after == 1
}

test "a proposal that ignores an earlier vote is sent after the other log's latest entry" {
  var logs = Logs {}
  _ = logs.vote(c(1), placed(1, after: 0))
  _ = logs.vote(c(2), placed(2, after: 1))
  expect logs.vote(p(1), placed(1, after: 0))?.after == 2
}

test "a proposal that's too far behind to search is sent after the other log's latest entry" {
  (size, after) = each((max_search + 1, 1), (max_search + 2, max_search + 2))
  var logs = Logs {}
  logs.hear_of(:copilot, size)
  expect logs.vote(p(1), placed(1, after: 1))?.after == after
}

test "a repeated proposal gets the same vote" {
  var logs = Logs {}
  first = logs.vote(p(1), placed(1, after: 0))
  _ = logs.vote(c(1), placed(1, after: 0))
  expect logs.vote(p(1), placed(1, after: 0)) == first
}

test "a vote still counts after a no-op is accepted in its place" {
  var logs = Logs {}
  _ = logs.vote(c(1), placed(1, after: 0))
  expect logs.accept(c(1), 1, :no_op)
  expect logs.vote(p(1), placed(2, after: 0))?.after == 1
}

test "a promise shuts out the owner and lower ballots, for that entry alone" {
  var logs = Logs {}
  expect logs.promise(p(2), 2)
  expect logs.vote(p(2), placed(1, after: 0)) is none
  expect not logs.accept(p(2), 0, run(1, after: 0))
  expect not logs.promise(p(2), 1)
  expect logs.accept(p(2), 2, :no_op)
  expect logs.accept(p(1), 0, run(1, after: 0))
}

test "a commit reveals the entries that it depends on" {
  var logs = Logs {}
  logs.commit(c(2), run(1, after: 3))
  expect (logs.pilot.size, logs.copilot.size) == (3, 2)
}
