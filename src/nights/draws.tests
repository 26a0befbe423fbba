// Random plans, scripts and faults that the tests of several rules draw.
import random
import ../entries { ReplicaId }
import ../machine { Fault, FaultKind }
import ../plan { Plan }
import ../script { Script }
import ../span { random_span }

pub type Replicas = Size where 3 <= it <= 6
pub type UpToNine = Size where 3 <= it <= 9

// From nothing to longer than any timer, with each scale as likely as the next.
pub fn any_span(edit rng: random.Rng) -> Duration {
  random_span(edit rng, [0s, 3ms, 10ms, 30ms, 100ms, 1s][rng.below(6)])
}

pub fn varied_plan(replicas: Size, edit rng: random.Rng) -> Plan {
  clients = rng.between(1, 5)
  Plan {
    seed: rng.below(1_000_000),
    replicas,
    clients,
    commands: 12 * clients,
    gap: random_span(edit rng, 8ms),
    slow_by: random_span(edit rng, [3ms, 15ms, 100ms][rng.below(3)]),
  }
}

// Up to six observers, who often act at the same instant, or before they've had their last answer.
pub fn random_script(edit rng: random.Rng) -> Script {
  actions = ["claim", "claim", "release", "slew M31", "slew M42", "filter R", "expose", "expose"]
  var times = List.filled(rng.between(1, 6), 0s), text = ""
  for _ in 0..40 {
    observer = rng.below(times.size)
    times[observer] += [0s, 1ms, 5ms, 10ms, 60ms][rng.below(5)]
    text.add("{times[observer]} o{observer} {actions[rng.below(actions.size)]}\n")
  }

  Script.read(text)
}

// Up to 40 faults on one machine, which may overlap. Each night has its own pace, from faults that
// are shorter than a message to ones that outlast every timer. The last may never end.
pub fn troubles(replica: ReplicaId, edit rng: random.Rng) -> List<Fault> {
  paces = [1ms, 4ms, 12ms, 30ms, 150ms]
  longest = paces[rng.below(paces.size)]
  longest_lull = paces[rng.below(paces.size)]
  var faults = List<Fault>(), from = random_span(edit rng, 20ms)
  for _ in 0..rng.between(1, 40) {
    kind = [FaultKind.crash, :crash, :pause, :slow][rng.below(4)]
    length = random_span(edit rng, longest)
    faults.push(Fault { kind, replica, from, length })
    from += random_span(edit rng, longest_lull) + if rng.chance(0.7) { length } else { 0s }
  }

  if rng.chance(0.3) { faults[faults.size - 1].length = none }
  faults
}

// Keeps a machine out for the whole of a stretch, by crashes and pauses that overlap or touch.
pub fn absence(
  replica: ReplicaId,
  from: Duration,
  until: Duration?,
  edit rng: random.Rng,
) -> List<Fault> {
  kinds = [FaultKind.crash, :pause]
  end = until else return [Fault { kind: kinds[rng.below(2)], replica, from }]
  var faults = List<Fault>(), covered = from
  for left in reverse 0..rng.between(1, 3) {
    start = if rng.chance(0.5) { covered } else { from + random_span(edit rng, covered - from) }
    covered = if left == 0 { end } else { covered + random_span(edit rng, end - covered) }
    faults.push(Fault { kind: kinds[rng.below(2)], replica, from: start, length: covered - start })
  }

  faults
}
