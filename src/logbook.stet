// What comes of executing commands in some order: their results, and the telescope that they leave.
import ./entries { Command }
import ./telescope { Action, Observer, Result, Telescope }

pub type Logbook {
  pub readonly telescope: Telescope = Telescope {},
  pub readonly results: Map<Command, Result> = Map(),  // in execution order
}

pub fn Logbook.new() -> Logbook {
  claim result.is_of([])

  Logbook {}
}

pub fn Logbook.of(commands: [Command]) -> Logbook {
  claim if are_distinct(commands) { result.is_of(commands) }

  var logbook = Logbook()
  for command in commands { logbook.execute(command) }
  logbook
}

// A made-up command has no action, and leaves no trace here.
pub fn Logbook.execute(edit self, command: Command) {
  claim every earlier: List<Command> {
    if (old self).is_of(earlier) and not earlier.has(command) and earlier.size < Size.max_items() {
      @is_of(earlier + [command])
    }
  }

  action = command.action else return
  @results[command] = @telescope.perform(command.client, action)
}

// The telescope as it was after this many commands.
pub fn Logbook.telescope_at(self, count: Size) -> Telescope {
  if count >= @results.size { @telescope } else { Logbook.of(@results.keys()[..count]).telescope }
}

// This is for the claims below, which can't call a method that edits.
fn performed(before: Telescope, observer: Observer, action: Action) -> (Telescope, Result) {
  require before.frames < Size.max_items()
  claim never panics

  var telescope = before
  outcome = telescope.perform(observer, action)
  (telescope, outcome)
}

pub spec fn are_distinct(commands: [Command]) -> Bool {
  every later in 0..commands.size {
    every earlier in 0..later { commands[earlier] != commands[later] }
  }
}

// What a new telescope becomes when these commands are performed on it, one after another.
pub spec fn telescope_after(commands: [Command]) -> Telescope {
  require commands.size <= Size.max_items()
  claim result.frames <= commands.size

  last = commands.last() else return Telescope {}
  before = telescope_after(commands[..commands.size - 1])
  if last.action is some(action) { performed(before, last.client, action).0 } else { before }
}

pub spec fn result_at(commands: [Command], at: Int) -> Result? {
  require 0 <= at < commands.size <= Size.max_items()

  action = commands[at].action else return none
  performed(telescope_after(commands[..at]), commands[at].client, action).1
}

// It has the telescope that these commands leave, the result of each and nothing else.
pub spec fn Logbook.is_of(self, commands: [Command]) -> Bool {
  opaque
  commands.size <= Size.max_items()
    and @telescope == telescope_after(commands)
    and (every at, command in commands { @results.get(command) == result_at(commands, at) })
    and every command, _ in @results { commands.has(command) }
}

// How many of these commands took a frame.
pub spec fn Logbook.frames_among(self, commands: [Command]) -> Int {
  commands.count(command => @results.get(command) is some(:frame(_, _, _)))
}

pub proof fn counts_frames(logbook: Logbook, commands: [Command], count: Size) {
  require logbook.is_of(commands) and count <= commands.size
  claim telescope_after(commands[..count]).frames == logbook.frames_among(commands[..count])
  decreases count

  if count > 0 { counts_frames(logbook, commands, count - 1) }
}
