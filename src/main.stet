// Reads a plan from the command line, simulates the night and prints the report.
import cli
import io
import ./machine { Fault }
import ./plan { Plan }
import ./report { report }
import ./simulation { Outcome, run_night }
import ./window { Window }

// Simulates an observatory whose commands are ordered by two leaders, as in the Copilot protocol.
data Options {
  plan: Plan,
  pause: List<Window>,  // freeze a machine, as in pilot@20ms+1s. With no length, it's for good
  crash: List<Window>,  // stop a machine, which then restarts from its disk
  slow: List<Window>,   // delay a machine's messages
  summary: Bool,        // don't list each command and takeover
}

Options is cli.Cli {
  pause as "--pause WHO@START+LENGTH",
  crash as "--crash WHO@START+LENGTH",
  slow as "--slow WHO@START+LENGTH"
}

fn Options.faults(self) -> List<Fault> {
  @pause.map(window => window.fault(:pause))
    + @crash.map(window => window.fault(:crash))
    + @slow.map(window => window.fault(:slow))
}

const stalled_code: u8 = 1
const broken_rule_code: u8 = 3

fn main() -> u8 {
  // The exit code is 3 just if the audit found a broken rule, even in a night that also stalled.
  claim every run_night returned outcome {
    if succeeds { (result == 3) == (outcome.violation is not none) }
  }

  options = cli.read<Options>("two-leaders") catch e { return cli.report(e) }
  faults = options.faults()
  if faults.any(fault => fault.replica >= options.plan.replicas) {
    return cli.report(
      cli.invalid("two-leaders", "a fault names a follower that --replicas leaves out")
    )
  }

  conclude(options.plan, run_night(options.plan, faults), options.summary)
}

// Prints the report, and returns the exit code.
fn conclude(plan: Plan, outcome: Outcome, is_summary: Bool) -> u8 {
  io.with_stdout(add => add(report(plan, outcome, is_summary)))
  if outcome.violation is not none {
    broken_rule_code
  } else if outcome.is_stalled {
    stalled_code
  } else {
    0
  }
}
