// Which commands a night's clients send, and when. A night is made up or scripted, and this is all
// that differs between the two in a simulation.
import random
import ./entries { Command }
import ./script { Script }
import ./span { Span, random_span }

pub type Workload = made_up(MadeUp) | scripted(read Script)

pub type Clients = Int where it >= 1

pub data MadeUp { clients: Clients, commands: Size, gap: Span }

// A client's next command, and how long the client waits before it sends it.
pub data Turn { wait: Duration, command: Command }

pub fn Workload.command_count(self) -> Size {
  match self {
    :made_up(made_up) => made_up.commands
    :scripted(script) => script.cues.size
  }
}

// How many clients have anything to send.
pub fn Workload.client_count(self) -> Size {
  match self {
    :made_up(made_up) => min(made_up.clients, made_up.commands)
    :scripted(script) => script.observer_count()
  }
}

// A made-up command has no action, so its answer has no result to audit.
pub fn Workload.has_results(self) -> Bool { self is :scripted(_) }

// The turn of a client that has had `number` of its commands answered by `now`. Returns none once
// it has no more to send.
pub fn Workload.turn(
  self,
  client: Size,
  number: Size,
  now: Duration,
  edit rng: random.Rng,
) -> Turn? {
  match self {
    // The first waits are random, so that the clients don't all begin at once.
    :made_up(made_up) => {
      if number >= made_up.share_of(client) { return none }
      wait = if number == 0 { random_span(edit rng, made_up.gap) } else { made_up.gap }
      Turn { wait, command: Command { client, number } }
    }
    // A command is sent at its time, or at once if that has passed.
    :scripted(script) => {
      cue = try script.cue(client, number)
      Turn { wait: max(cue.at - now, 0s), command: cue.command }
    }
  }
}

// The commands are dealt out to the clients in turn.
fn MadeUp.share_of(self, client: Size) -> Size {
  @commands / @clients + if client < @commands % @clients { 1 } else { 0 }
}

const cue_reach = 20ms

// A time at which a fault is likely to meet a command.
pub fn Workload.random_busy_time(self, latency: Span, edit rng: random.Rng) -> Duration {
  require @command_count() > 0

  match self {
    // It's within the time that the commands would take without faults.
    :made_up(MadeUp { clients, commands, gap }) =>
      random_span(edit rng, (gap + latency * 5) * commands.ceil_div(clients))
    // A script is mostly idle, so it's near one of the commands.
    :scripted(script) => {
      at = script.cues[rng.below(script.cues.size)].at
      earliest = max(at - cue_reach, 0s)
      earliest + random_span(edit rng, at + cue_reach - earliest)
    }
  }
}
