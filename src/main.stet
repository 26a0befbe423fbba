// Reads a plan from the command line, simulates the night and prints the report.
import cli
import io
import ./options { Options, Printout, program_name }
import ./plan { Plan }
import ./report { logbook_lines, report }
import ./script { BadLine }
import ./simulation { Outcome, run_night }

const stalled_code: u8 = 1
const mistake_code: u8 = 2
const broken_rule_code: u8 = 3

fn main() -> u8 {
  // The exit code is 3 just if the audit found a broken rule, even in a night that also stalled.
  claim every run_night returned outcome {
    if succeeds { (result == 3) == (outcome.violation is not none) }
  }

  options = Options.read() catch e { return cli.report(e) }
  plan = options.load_plan() catch e {
    return io.report(mistake_code, match e {
      BadLine(bad) => "{program_name}: line {bad.number}: {bad.mistake.message}"
      io.Error(reason) => "{program_name}: {reason}"
    })
  }

  conclude(plan, run_night(plan, options.faults()), options.printout())
}

// Prints what was asked for, and returns the exit code.
fn conclude(plan: Plan, outcome: Outcome, printout: Printout) -> u8 {
  text = match printout {
    :report => report(plan, outcome, is_summary: false)
    :summary => report(plan, outcome, is_summary: true)
    :logbook => logbook_lines(plan.script else panic("--logbook needs --script"), outcome.logbook)
  }

  io.with_stdout(add => add(text))
  if outcome.violation is not none {
    broken_rule_code
  } else if outcome.is_stalled {
    stalled_code
  } else {
    0
  }
}
