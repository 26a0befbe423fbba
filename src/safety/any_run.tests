import ../samples { command, config_for, p, run }

// The proofs would be empty if no run could get anywhere.
test "a run that delivers all that's sent executes and answers a command" {
  var night = Run(config_for(3))
  for id in 0..3 { night.give(id, :start) }
  night.give(0, :command(command(1)))
  var delivered = 0
  while night.deeds.get(delivered) is some(deed) {
    delivered += 1
    if deed.output is :send(to, message) { night.give(to, :message(deed.author, message)) }
  }

  expect night.replicas.all(replica => replica.logs.slot(p(1)).committed == run(1, after: 0))
  expect night.deeds.has(Deed { author: 0, output: :answer(command(1), none) })
}
