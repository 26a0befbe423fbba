// What a simulated night is to be like.
import cli
import random
import ./machine { Fault, FaultKind }
import ./messages { ClusterSize, Config }
import ./script { Script }
import ./span { Span, random_span }
import ./telescope { IdleLimit }
import ./workload { Clients, MadeUp, Workload }

pub type Percent = Int where 0 <= it <= 100

// The comments on these fields are the command's help.
pub data Plan {
  replicas: ClusterSize = 3,      // how many machines, counting both leaders
  clients: Clients = 2,           // how many observers share the commands
  commands: Size = 12,            // how many commands in all
  gap: Span = 5ms,                // an observer's wait between an answer and its next command
  latency: Span = 1ms,            // a message takes from half to one and a half times this
  loss: Percent = 0,              // the percentage of messages that are lost
  slow_by: Span = 50ms,           // what a slow machine adds to each message
  chaos: Size = 0,                // how many random faults to add, all of which end
  takeover_after: Span = 10ms,    // how long a blocked leader waits for the other
  patience: Span = 60s,           // give up after this long without progress
  seed: Int = 1,                  // the same seed gives the same night
  idle_limit: IdleLimit? = none,  // a claim takes the telescope from a holder idle for this long
  script: Script? = none,         // takes the place of clients, commands and gap
}

pub Plan is cli.Cli {
  loss as "--loss PERCENT"
  skip script
}

pub fn Plan.workload(self) -> Workload {
  if @script is some(script) { return :scripted(script) }
  :made_up(MadeUp { clients: @clients, commands: @commands, gap: @gap })
}

pub fn Plan.command_count(self) -> Size { @workload().command_count() }

// Two round trips take at most six times the latency.
pub fn Plan.config(self) -> Config {
  Config {
    replicas: @replicas,
    takeover_after: @takeover_after,
    resend_after: max(20ms, @latency * 10),
    idle_limit: @idle_limit,
  }
}

// These last up to ten resends.
pub fn Plan.random_faults(self, edit rng: random.Rng) -> List<Fault> {
  if @command_count() == 0 { return [] }
  List.filled_by(@chaos, _ => Fault {
    kind: FaultKind.all[rng.below(FaultKind.all.size)],
    replica: rng.below(@replicas),
    from: @workload().random_busy_time(@latency, edit rng),
    length: random_span(edit rng, @config().resend_after * 10),
  })
}
