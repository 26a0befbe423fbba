test "chaos strikes every machine in every way, for up to ten resend periods" {
  var rng = random.new(1)
  faults = Plan { replicas: 5, chaos: 300 }.random_faults(edit rng)
  expect Set.of(faults.map(fault => (fault.replica, fault.kind))).size == 5 * 3
  lengths = faults.filter_map(fault => fault.length)
  expect lengths.size == 300 and lengths.max() is some(longest) and 190ms < longest <= 200ms
}

test "chaos begins within 20ms of a scripted time, and comes to each of them" {
  times = [5ms, 90s, 8h]
  script = Script.read(times.map(at => "{at} ann claim").join("\n"))
  var rng = random.new(1)
  starts = Plan { script, chaos: 300 }.random_faults(edit rng).map(fault => fault.from)
  expect starts.size == 300
  expect starts.all(from => from >= 0s and times.any(at => (from - at).abs() <= 20ms))
  expect times.all(at => starts.any(from => (from - at).abs() <= 20ms))
}
