// The machine that a replica runs on, with the faults that can befall it.
import ./entries { ReplicaId }
import ./messages { Config, Input, Output }
import ./replica { Replica }

pub type FaultKind =
  | pause  // it handles nothing, and its messages and timers wait for it
  | crash  // it loses its timers and messages, and all that isn't on its disk
  | slow   // it works, but its messages take longer, in and out

// A fault with no length never ends.
pub data Fault { kind: FaultKind, replica: ReplicaId, from: Duration, length: Duration? = none }

pub type Machine {
  pub readonly replica: Replica,
  // a timer counts only if there has been no crash since it was set
  pub readonly crashes: Size = 0,
  faults: List<Fault> = [],  // those in force, which may overlap
  // What has arrived during a pause, in order. Repeats are left out, or a long pause would fill it
  // with identical heartbeats.
  pub readonly waiting: Set<Input> = Set(),
}

pub fn Machine.new(id: ReplicaId, config: Config) -> Machine {
  Machine { replica: Replica(id, config) }
}

pub fn Machine.suffers(self, kind: FaultKind) -> Bool { @faults.any(fault => fault.kind == kind) }

pub fn Machine.is_lost(self) -> Bool {
  @faults.any(fault => fault.kind != :slow and fault.length is none)
}

pub fn Machine.receive(edit self, input: Input) -> List<Output> {
  if @suffers(:crash) or @is_lost() { return [] }
  if not @suffers(:pause) { return @replica.handle(input) }
  @waiting.add(input)
  []
}

pub fn Machine.begin(edit self, fault: Fault) {
  @faults.push(fault)
  if fault.kind == :crash {
    @crashes += 1
    @waiting.clear()
  }
}

// Returns the inputs that the machine should now be given: its restart, or what waited for it.
pub fn Machine.end(edit self, fault: Fault) -> List<Input> {
  @faults.remove(@faults.find(fault) else panic("a fault ends after it begins"))
  match fault.kind {
    :crash => [:start]
    :pause => replace(edit @waiting, Set()).keys()
    :slow => []
  }
}
