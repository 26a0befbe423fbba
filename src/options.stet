// Reads the command line, and refuses options that don't go together.
import cli
import io
import ./machine { Fault }
import ./plan { Plan }
import ./script { Script }
import ./window { Window }

pub const program_name: Literal = "two-leaders"

pub type Printout = report | summary | logbook

// Simulates an observatory whose commands are ordered by two leaders, as in the Copilot protocol.
pub type Options {
  plan: Plan,
  pause: List<Window>,  // freeze a machine, as in pilot@20ms+1s. With no length, it's for good
  crash: List<Window>,  // stop a machine, which then restarts from its disk
  slow: List<Window>,   // delay a machine's messages
  summary: Bool,        // don't list each command and takeover
  script: cli.File?,    // take the commands from lines such as: 90s ann slew M31
  logbook: Bool,        // print only the script's logbook
}

pub Options is cli.Cli {
  pause as "--pause WHO@START+LENGTH",
  crash as "--crash WHO@START+LENGTH",
  slow as "--slow WHO@START+LENGTH",
  script as "--script FILE"
}

pub fn Options.read() -> Options {
  options = cli.read<Options>(program_name)
  if options.clash() is some(message) { fail cli.invalid(program_name, message) }
  options
}

fn Options.clash(self) -> LogLine? {
  has_script = @script is not none
  if @logbook and @summary { return "--logbook can't be used with --summary" }
  if @logbook and not has_script { return "--logbook needs --script" }
  if @plan.idle_limit is not none and not has_script { return "--idle-limit needs --script" }
  if @faults().any(fault => fault.replica >= @plan.replicas) {
    return "a fault names a follower that --replicas leaves out"
  }

  if has_script and asks_for_made_up_commands() {
    return "--script can't be used with --clients, --commands or --gap"
  }

  none
}

// A plan can't tell an option that was left out from one that was given its default value.
fn asks_for_made_up_commands() -> Bool {
  Env.args().any(argument => argument.cut('=').0 is "--clients" | "--commands" | "--gap")
}

// The plan, with its script if it has one.
pub fn Options.load_plan(self) -> Plan {
  file = @script else return @plan
  Plan { ..@plan, script: Script.read(io.read(file.path())) }
}

pub fn Options.faults(self) -> List<Fault> {
  @pause.map(window => window.fault(:pause))
    + @crash.map(window => window.fault(:crash))
    + @slow.map(window => window.fault(:slow))
}

pub fn Options.printout(self) -> Printout {
  if @logbook { :logbook } else if @summary { :summary } else { :report }
}
