// Reads whom a fault strikes and when, as in pilot@20ms+1s. With no length, it never ends.
import ./entries { ReplicaId }
import ./machine { Fault, FaultKind }
import ./names { replica_name, replica_named }
import ./span { Span, parse_span }

pub data Window { replica: ReplicaId, from: Span, length: Span? = none }

pub fn Window.fault(self, kind: FaultKind) -> Fault {
  Fault { kind, replica: @replica, from: @from, length: @length }
}

pub Window is Shown {
  fn text(self) -> Text {
    start = "{replica_name(@replica)}@{@from}"
    if @length is some(length) { "{start}+{length}" } else { start }
  }
}

pub Window is FromText {
  misfit = "must be like pilot@20ms+1s, copilot@20ms or follower1@0s+50ms"

  fn read(text: Str) -> Window? {
    (name, times) = text.cut('@')
    (from, length) = (try times).cut('+')
    var window = Window { replica: try replica_named(name), from: try parse_span(from) }
    if length is some(given) { window.length = try parse_span(given) }
    window
  }
}

expect Window.read("pilot@20ms+1s") == Window { replica: 0, from: 20ms, length: 1s }
expect Window.read("follower2@0s") == Window { replica: 3, from: 0s }

test "anything else is refused" {
  expect Window.read(each("pilot", "pilot@20", "pilot@1s+", "pilot@1s+-1s", "captain@1s")) is none
}

test "a window reads back" (window: Window) { expect Window.read("{window}") == window }
