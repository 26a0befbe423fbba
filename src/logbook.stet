// What comes of executing commands in some order: their results, and the telescope that they leave.
import ./entries { Command }
import ./telescope { IdleLimit, Observer, Result, Telescope }

pub type Logbook {
  pub readonly idle_limit: IdleLimit?,
  pub readonly telescope: Telescope = Telescope {},
  pub readonly results: Map<Command, Result> = Map(),  // in execution order
}

pub fn Logbook.new(idle_limit: IdleLimit? = none) -> Logbook {
  claim result.is_of([])

  Logbook { idle_limit }
}

pub fn Logbook.of(commands: [Command], idle_limit: IdleLimit? = none) -> Logbook {
  claim if are_distinct(commands) { result.is_of(commands) }

  var logbook = Logbook(idle_limit)
  for command in commands { logbook.execute(command) }
  logbook
}

// A made-up command has no action, and leaves no trace here.
pub fn Logbook.execute(edit self, command: Command) {
  claim every earlier: List<Command> {
    if (old self).is_of(earlier) and not earlier.has(command) and earlier.size < Size.max_items() {
      @is_of(earlier + [command])
    }
  }

  action = command.action else return
  @results[command] = @telescope.perform(command.client, action, command.sent, @idle_limit)
}

// The telescope as it was after this many commands.
pub fn Logbook.telescope_at(self, count: Size) -> Telescope {
  if count >= @results.size { return @telescope }
  Logbook.of(@results.keys()[..count], @idle_limit).telescope
}

// This is for the claims below, which can't call a method that edits.
fn performed(before: Telescope, command: Command, idle_limit: IdleLimit?) -> (Telescope, Result?) {
  require before.frames < Size.max_items()
  claim never panics

  action = command.action else return (before, none)
  var telescope = before
  outcome = telescope.perform(command.client, action, command.sent, idle_limit)
  (telescope, outcome)
}

pub spec fn are_distinct(commands: [Command]) -> Bool {
  every later in 0..commands.size {
    every earlier in 0..later { commands[earlier] != commands[later] }
  }
}

// What a new telescope becomes when these commands are performed on it, one after another.
pub spec fn telescope_after(commands: [Command], idle_limit: IdleLimit?) -> Telescope {
  require commands.size <= Size.max_items()
  claim result.frames <= commands.size

  last = commands.last() else return Telescope {}
  performed(telescope_after(commands[..commands.size - 1], idle_limit), last, idle_limit).0
}

pub spec fn result_at(commands: [Command], at: Int, idle_limit: IdleLimit?) -> Result? {
  require 0 <= at < commands.size <= Size.max_items()

  performed(telescope_after(commands[..at], idle_limit), commands[at], idle_limit).1
}

// It has the telescope that these commands leave, the result of each and nothing else.
pub spec fn Logbook.is_of(self, commands: [Command]) -> Bool {
  opaque
  commands.size <= Size.max_items()
    and @telescope == telescope_after(commands, @idle_limit)
    and (every at, command in commands {
      @results.get(command) == result_at(commands, at, @idle_limit)
    })
    and every command, _ in @results { commands.has(command) }
}

// How many of these commands took a frame.
pub spec fn Logbook.frames_among(self, commands: [Command]) -> Int {
  commands.count(command => @results.get(command) is some(:frame(_, _, _)))
}

pub proof fn counts_frames(logbook: Logbook, commands: [Command], count: Size) {
  require logbook.is_of(commands) and count <= commands.size
  claim telescope_after(commands[..count], logbook.idle_limit).frames
    == logbook.frames_among(commands[..count])
  decreases count

  if count > 0 { counts_frames(logbook, commands, count - 1) }
}

// When an observer sent the last of its commands among these.
pub spec fn last_sent(commands: [Command], observer: Observer) -> Duration? {
  last = commands.last() else return none
  if last.client == observer and last.action is not none { return last.sent }
  last_sent(commands[..commands.size - 1], observer)
}

pub proof fn idles_from_last_command(commands: [Command], idle_limit: IdleLimit?) {
  require commands.size <= Size.max_items()

  spec telescope = telescope_after(commands, idle_limit)
  claim if telescope.holder is some(holder) { last_sent(commands, holder) == telescope.idle_since }

  decreases commands.size

  if commands.size > 0 {
    idles_from_last_command(commands[..commands.size - 1], idle_limit)
  }
}
