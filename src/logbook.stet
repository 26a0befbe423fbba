// What comes of executing commands in some order: their results, and the telescope that they leave.
import ./entries { Command }
import ./telescope { Result, Telescope }

pub type Logbook {
  pub readonly telescope: Telescope = Telescope {},
  pub readonly results: Map<Command, Result> = Map(),  // in execution order
}

pub fn Logbook.new() -> Logbook { Logbook {} }

pub fn Logbook.of(commands: [Command]) -> Logbook {
  var logbook = Logbook()
  for command in commands { logbook.execute(command) }
  logbook
}

// A made-up command has no action, and leaves no trace here.
pub fn Logbook.execute(edit self, command: Command) {
  action = command.action else return
  @results[command] = @telescope.perform(command.client, action)
}

// The telescope as it was after this many commands.
pub fn Logbook.telescope_at(self, count: Size) -> Telescope {
  if count >= @results.size { @telescope } else { Logbook.of(@results.keys()[..count]).telescope }
}
