// What a simulated night is to be like.
import ./messages { ClusterSize, Config }

pub type Span = Duration where it >= 0s, "can't be negative"
pub type Clients = Size where it >= 1, "must be at least 1"
pub type Percent = Int where 0 <= it <= 100, "must be from 0 to 100"

// Simulates an observatory whose commands are ordered by two leaders, as in the Copilot protocol.
pub data Plan {
  replicas: ClusterSize = 3,    // how many machines, counting both leaders
  clients: Clients = 2,         // how many observers share the commands
  commands: Size = 12,          // how many commands in all
  gap: Span = 5ms,              // an observer's wait between an answer and its next command
  latency: Span = 1ms,          // a message takes from half to one and a half times this
  loss: Percent = 0,            // the percentage of messages that are lost
  takeover_after: Span = 10ms,  // how long a blocked leader waits for the other
  patience: Span = 60s,         // give up after this long without progress
  seed: Int = 1,                // the same seed gives the same night
}

// Two round trips take at most six times the latency.
pub fn Plan.config(self) -> Config {
  Config {
    replicas: @replicas,
    takeover_after: @takeover_after,
    resend_after: max(20ms, @latency * 10),
  }
}
