// What comes of executing commands in some order: their results, and the telescope that they leave.
import ./entries { Command }
import ./telescope { Result, Telescope }

pub type Logbook {
  pub readonly telescope: Telescope = Telescope {},
  pub readonly results: Map<Command, Result> = Map(),  // in execution order
}

pub fn Logbook.new() -> Logbook { Logbook {} }

// A made-up command has no action, and leaves no trace here.
pub fn Logbook.execute(edit self, command: Command) {
  action = command.action else return
  @results[command] = @telescope.perform(command.client, action)
}
