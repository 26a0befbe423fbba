// Reads a plan from the command line, simulates the night and prints the report.
import cli
import io
import ./machine { Fault }
import ./plan { Plan }
import ./report { logbook_lines, report }
import ./script { BadLine, Script }
import ./simulation { Outcome, run_night }
import ./window { Window }

// Simulates an observatory whose commands are ordered by two leaders, as in the Copilot protocol.
data Options {
  plan: Plan,
  pause: List<Window>,  // freeze a machine, as in pilot@20ms+1s. With no length, it's for good
  crash: List<Window>,  // stop a machine, which then restarts from its disk
  slow: List<Window>,   // delay a machine's messages
  summary: Bool,        // don't list each command and takeover
  script: cli.File?,    // take the commands from lines such as: 90s ann slew M31
  logbook: Bool,        // print only the script's logbook
}
  where not (logbook and summary), "--logbook can't be used with --summary",
    not logbook or script is not none, "--logbook needs --script",
    plan.idle_limit is none or script is not none, "--idle-limit needs --script"

Options is cli.Cli {
  pause as "--pause WHO@START+LENGTH",
  crash as "--crash WHO@START+LENGTH",
  slow as "--slow WHO@START+LENGTH",
  script as "--script FILE"
}

fn Options.faults(self) -> List<Fault> {
  @pause.map(window => window.fault(:pause))
    + @crash.map(window => window.fault(:crash))
    + @slow.map(window => window.fault(:slow))
}

// A plan can't tell an option that was left out from one that was given its default value.
fn asks_for_made_up_commands() -> Bool {
  Env.args().any(argument => argument.cut('=').0 is "--clients" | "--commands" | "--gap")
}

const stalled_code: u8 = 1
const mistake_code: u8 = 2
const broken_rule_code: u8 = 3

fn main() -> u8 {
  // The exit code is 3 just if the audit found a broken rule, even in a night that also stalled.
  claim every run_night returned outcome {
    if succeeds { (result == 3) == (outcome.violation is not none) }
  }

  options = cli.read<Options>("two-leaders") catch e { return cli.report(e) }
  faults = options.faults()
  if faults.any(fault => fault.replica >= options.plan.replicas) {
    return cli.report(
      cli.invalid("two-leaders", "a fault names a follower that --replicas leaves out")
    )
  }

  var plan = options.plan
  if options.script is some(file) {
    if asks_for_made_up_commands() {
      return cli.report(
        cli.invalid("two-leaders", "--script can't be used with --clients, --commands or --gap")
      )
    }

    plan.script = Script.read(io.read(file.path())) catch e {
      return io.report(mistake_code, match e {
        BadLine(bad) => "two-leaders: line {bad.number}: {bad.mistake.message}"
        io.Error(reason) => "two-leaders: {reason}"
      })
    }
  }

  conclude(plan, run_night(plan, faults), options.summary, options.logbook)
}

// Prints the report or the logbook, and returns the exit code.
fn conclude(plan: Plan, outcome: Outcome, is_summary: Bool, is_logbook: Bool = false) -> u8 {
  text = if is_logbook and plan.script is some(script) {
    logbook_lines(script, outcome.logbook)
  } else {
    report(plan, outcome, is_summary)
  }

  io.with_stdout(add => add(text))
  if outcome.violation is not none {
    broken_rule_code
  } else if outcome.is_stalled {
    stalled_code
  } else {
    0
  }
}
