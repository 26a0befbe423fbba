// The exit codes and whole reports, and the helpers with which other tests run the program.
import server/scenarios { CommandResult, run_command, write_file }
import ./script { Script }

pub fn with_tool(scene: fn()) { scenarios.run(main, autostart: false, scene) }

pub fn expect_report(options: Str, exit_code: u8, lines: Str) {
  with_tool(() => {
    expect run_command(options) == CommandResult { exit_code, stdout: "{lines}\n" }
  })
}

pub fn expect_script_report(options: Str, script: Str, exit_code: u8, lines: Str) {
  with_tool(() => {
    write_file("night.txt", script)
    expect run_command("--script night.txt {options}")
      == CommandResult { exit_code, stdout: "{lines}\n" }
  })
}

pub fn expect_logbook(options: Str, script: Str, exit_code: u8, lines: Str) {
  expect_script_report("--logbook {options}", script, exit_code, lines)
}

// No options lead to a broken rule, so these two stand in for main and plant one.
fn conclude_broken_night() -> u8 {
  plan = Plan { loss: if Env.args().is_empty() { 0 } else { 100 }, patience: 1s }
  outcome = Outcome { ..run_night(plan), violation: :orders_differ }
  conclude(plan, outcome, :summary) catch e { panic("{e}") }
}

fn conclude_broken_logbook() -> u8 {
  plan = Plan { script: Script.read("0s ann claim") catch _ { panic("it's a good line") } }
  outcome = Outcome { ..run_night(plan), violation: :wrong_result }
  conclude(plan, outcome, :logbook) catch e { panic("{e}") }
}

// Exit codes

test "a night with a crashed leader is reported, and ends with 0" with scenarios {
  with_tool(() => {
    result = run_command("--crash copilot@12ms --clients 4 --gap 1ms")
    expect result.exit_code == 0 and result.stderr == ""
    expect result.stdout.starts_with(
      "Faults\n  at 12.0ms  copilot is down for good\n\nExecution order\n"
    )
    expect result.stdout.contains("pilot took over C")
    expect result.stdout.contains("answered   12 of 12")
  })
}

test "a night that stalls ends with 1" with scenarios {
  with_tool(() => {
    result = run_command("--crash pilot@0s --crash copilot@0s --patience 1s")
    expect result.exit_code == 1
    expect result.stdout.contains("answered   0 of 12") and result.stdout.contains("Stalled")
  })
}

test "a night whose audit fails says so and ends with 3, even if it stalled" with scenarios {
  (arguments, answered) = each(("", "12 of 12"), ("stall", "0 of 12"))
  scenarios.run(conclude_broken_night, autostart: false, () => {
    result = run_command(arguments)
    expect result.exit_code == 3 and result.stdout.contains("answered   {answered}")
    expect result.stdout.ends_with(
      "A RULE WAS BROKEN: two replicas executed commands in different orders.\n"
    )
  })
}

test "a logbook whose audit fails is printed, and ends with 3" with scenarios {
  scenarios.run(conclude_broken_logbook, autostart: false, () => {
    result = run_command("")
    expect result.exit_code == 3 and result.stdout.starts_with("ann#1 claim -> ok\nTelescope: ")
  })
}

// Whole reports

test "a night without faults has this exact report" with scenarios {
  expect_report("--commands 6", exit_code: 0, """
    Execution order
         command  entry    sent  delay  answered by
      1  obs2#1   C1      2.6ms  3.6ms  copilot
      2  obs1#1   P2      3.5ms  6.4ms  pilot
      3  obs2#2   P3     11.2ms  3.3ms  pilot
      4  obs1#2   C4     14.9ms  3.0ms  copilot
      5  obs2#3   P5     19.5ms  6.5ms  copilot      first in a cycle
      6  obs1#3   P6     22.9ms  4.3ms  pilot

    Summary
      answered   6 of 6
      executed   pilot 6, copilot 6, follower1 6
      cycles     1
      takeovers  0 (0 kept, 0 no-op)
      delays     median 3.6ms, 99th percentile 6.5ms, longest 6.5ms

    Finished at 27.1ms. The replicas agree on one order, and no command ran twice.
    """)
}

test "README.md's night with a paused pilot has this exact report" with scenarios {
  options = "--clients 3 --commands 9 --gap 1ms --pause pilot@9ms+500ms"
  expect_report(options, exit_code: 0, """
    Faults
      at 9.0ms  pilot pauses for 500.0ms

    Execution order
         command  entry    sent   delay  answered by
      1  obs2#1   C1      0.5ms   2.8ms  copilot
      2  obs3#1   P2      0.6ms   6.1ms  pilot        first in a cycle
      3  obs1#1   P3      0.7ms   5.9ms  pilot        first in a cycle
      4  obs2#2   P4      4.3ms   7.0ms  copilot      first in a cycle
      5  obs1#2   P5      7.6ms  19.8ms  copilot
      6  obs3#2   C5      7.7ms  19.6ms  copilot
      7  obs2#3   C7     12.2ms  14.8ms  copilot
      8  obs3#3   C8     28.3ms   3.6ms  copilot
      9  obs1#3   C9     28.4ms   4.0ms  copilot

    Takeovers
      at 25.9ms  copilot took over P5 and kept obs1#2: it may have committed on the fast path
      at 28.5ms  copilot took over P6 and made it a no-op: nobody in the majority had agreed to it

    Summary
      answered   9 of 9
      executed   pilot 9, copilot 9, follower1 9
      cycles     3
      takeovers  2 (1 kept, 1 no-op)
      delays     median 6.1ms, 99th percentile 19.8ms, longest 19.8ms

    Finished at 509.0ms. The replicas agree on one order, and no command ran twice.
    """)
}

test "a night whose only leader takes an entry back has this exact report" with scenarios {
  options = "--commands 4 --gap 1ms --seed 207 --crash pilot@5ms+15ms --crash copilot@20ms"
  expect_report(options, exit_code: 0, """
    Faults
      at 5.0ms   pilot is down for 15.0ms
      at 20.0ms  copilot is down for good

    Execution order
         command  entry   sent   delay  answered by
      1  obs1#1   P1     0.0ms   2.5ms  pilot
      2  obs2#1   P2     0.5ms   4.0ms  pilot
      3  obs1#2   P3     3.5ms  80.7ms  pilot
      4  obs2#2   C4     5.5ms  78.5ms  pilot

    Takeovers
      at 83.2ms  pilot took back P3 and kept obs1#2: a replica had accepted that

    Summary
      answered   4 of 4
      executed   pilot 4, copilot 2, follower1 4
      cycles     0
      takeovers  1 (1 kept, 0 no-op)
      delays     median 4.0ms, 99th percentile 80.7ms, longest 80.7ms

    Finished at 84.2ms. The replicas agree on one order, and no command ran twice.
    """)
}
