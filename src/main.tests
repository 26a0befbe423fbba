import server/scenarios { CommandResult, run_command, write_file }
import ./script { Script }

pub fn with_tool(scene: fn()) { scenarios.run(main, autostart: false, scene) }

pub fn expect_report(options: Str, exit_code: u8, lines: Str) {
  with_tool(() => {
    expect run_command(options) == CommandResult { exit_code, stdout: "{lines}\n" }
  })
}

pub fn expect_script_report(options: Str, script: Str, exit_code: u8, lines: Str) {
  with_tool(() => {
    write_file("night.txt", script)
    expect run_command("--script night.txt {options}")
      == CommandResult { exit_code, stdout: "{lines}\n" }
  })
}

pub fn expect_logbook(options: Str, script: Str, exit_code: u8, lines: Str) {
  expect_script_report("--logbook {options}", script, exit_code, lines)
}

test "a night with a crashed leader is reported, and ends with 0" with scenarios {
  with_tool(() => {
    result = run_command("--crash copilot@12ms --clients 4 --gap 1ms")
    expect result.exit_code == 0 and result.stderr == ""
    expect result.stdout.starts_with(
      "Faults\n  at 12.0ms  copilot is down for good\n\nExecution order\n"
    )
    expect result.stdout.contains("pilot took over C")
    expect result.stdout.contains("answered   12 of 12")
  })
}

test "each option gives its own kind of fault, and a summary has no lists" with scenarios {
  with_tool(() => {
    result =
      run_command("--summary --pause pilot@1ms+2ms --slow follower1@2ms --crash copilot@3ms+1ms")
    expect result.stdout.starts_with("""
      Faults
        at 1.0ms  pilot pauses for 2.0ms
        at 2.0ms  follower1 is slow for good
        at 3.0ms  copilot is down for 1.0ms

      Summary
      """)
  })
}

test "a night that stalls ends with 1" with scenarios {
  with_tool(() => {
    result = run_command("--crash pilot@0s --crash copilot@0s --patience 1s")
    expect result.exit_code == 1
    expect result.stdout.contains("answered   0 of 12") and result.stdout.contains("Stalled")
  })
}

// No options lead to a broken rule, so this stands in for main and plants one.
fn conclude_broken_night() -> u8 {
  plan = Plan { loss: if Env.args().is_empty() { 0 } else { 100 }, patience: 1s }
  outcome = Outcome { ..run_night(plan), violation: :orders_differ }
  conclude(plan, outcome, :summary) catch e { panic("{e}") }
}

test "a night whose audit fails says so and ends with 3, even if it stalled" with scenarios {
  (arguments, answered) = each(("", "12 of 12"), ("stall", "0 of 12"))
  scenarios.run(conclude_broken_night, autostart: false, () => {
    result = run_command(arguments)
    expect result.exit_code == 3 and result.stdout.contains("answered   {answered}")
    expect result.stdout.ends_with(
      "A RULE WAS BROKEN: two replicas executed commands in different orders.\n"
    )
  })
}

test "a plan that makes no sense ends with 2" with scenarios {
  (arguments, message) = each(
    ("--replicas 2", "--replicas must be at least 3"),
    ("--clients 0", "--clients must be at least 1"),
    ("--crash follower2@1s", "a fault names a follower that --replicas leaves out"),
    ("--pause pilot", "--pause must be like pilot@20ms+1s, copilot@20ms or follower1@0s+50ms"),
  )
  with_tool(() => {
    expect run_command(arguments)
      == CommandResult { exit_code: 2, stderr: "two-leaders: {message} (see --help)\n" }
  })
}

test "a night without faults has this exact report" with scenarios {
  expect_report("--commands 6", exit_code: 0, """
    Execution order
         command  entry    sent  delay  answered by
      1  obs2#1   C1      2.6ms  3.6ms  copilot
      2  obs1#1   P2      3.5ms  6.4ms  pilot
      3  obs2#2   P3     11.2ms  3.3ms  pilot
      4  obs1#2   C4     14.9ms  3.0ms  copilot
      5  obs2#3   P5     19.5ms  6.5ms  copilot      first in a cycle
      6  obs1#3   P6     22.9ms  4.3ms  pilot

    Summary
      answered   6 of 6
      executed   pilot 6, copilot 6, follower1 6
      cycles     1
      takeovers  0 (0 kept, 0 no-op)
      delays     median 3.6ms, 99th percentile 6.5ms, longest 6.5ms

    Finished at 27.1ms. The replicas agree on one order, and no command ran twice.
    """)
}

test "README.md's night with a paused pilot has this exact report" with scenarios {
  options = "--clients 3 --commands 9 --gap 1ms --pause pilot@9ms+500ms"
  expect_report(options, exit_code: 0, """
    Faults
      at 9.0ms  pilot pauses for 500.0ms

    Execution order
         command  entry    sent   delay  answered by
      1  obs2#1   C1      0.5ms   2.8ms  copilot
      2  obs3#1   P2      0.6ms   6.1ms  pilot        first in a cycle
      3  obs1#1   P3      0.7ms   5.9ms  pilot        first in a cycle
      4  obs2#2   P4      4.3ms   7.0ms  copilot      first in a cycle
      5  obs1#2   P5      7.6ms  19.8ms  copilot
      6  obs3#2   C5      7.7ms  19.6ms  copilot
      7  obs2#3   C7     12.2ms  14.8ms  copilot
      8  obs3#3   C8     28.3ms   3.6ms  copilot
      9  obs1#3   C9     28.4ms   4.0ms  copilot

    Takeovers
      at 25.9ms  copilot took over P5 and kept obs1#2: it may have committed on the fast path
      at 28.5ms  copilot took over P6 and made it a no-op: nobody in the majority had agreed to it

    Summary
      answered   9 of 9
      executed   pilot 9, copilot 9, follower1 9
      cycles     3
      takeovers  2 (1 kept, 1 no-op)
      delays     median 6.1ms, 99th percentile 19.8ms, longest 19.8ms

    Finished at 509.0ms. The replicas agree on one order, and no command ran twice.
    """)
}

test "a night whose only leader takes an entry back has this exact report" with scenarios {
  options = "--commands 4 --gap 1ms --seed 207 --crash pilot@5ms+15ms --crash copilot@20ms"
  expect_report(options, exit_code: 0, """
    Faults
      at 5.0ms   pilot is down for 15.0ms
      at 20.0ms  copilot is down for good

    Execution order
         command  entry   sent   delay  answered by
      1  obs1#1   P1     0.0ms   2.5ms  pilot
      2  obs2#1   P2     0.5ms   4.0ms  pilot
      3  obs1#2   P3     3.5ms  80.7ms  pilot
      4  obs2#2   C4     5.5ms  78.5ms  pilot

    Takeovers
      at 83.2ms  pilot took back P3 and kept obs1#2: a replica had accepted that

    Summary
      answered   4 of 4
      executed   pilot 4, copilot 2, follower1 4
      cycles     0
      takeovers  1 (1 kept, 0 no-op)
      delays     median 4.0ms, 99th percentile 80.7ms, longest 80.7ms

    Finished at 84.2ms. The replicas agree on one order, and no command ran twice.
    """)
}

test "a logbook has names and words as they were written, and no byte-order mark" with scenarios {
  script =
    "\u{feff}0s ann claim\n1s ann slew #5\n2s Ann expose\n3s ann filter clear\n4s ann expose\n"
  expect_logbook("", script, exit_code: 0, """
    ann#1 claim -> ok
    ann#2 slew #5 -> ok
    Ann#1 expose -> refused: held by ann
    ann#3 filter clear -> ok
    ann#4 expose -> frame 1: #5, filter clear
    Telescope: target #5, filter clear, frames 1, held by ann
    """)
}

test "a script may have comments, blank lines, tabs and CRLF" with scenarios {
  script = "# First light\r\n0s ann claim\r\n\r\n1s\tann  slew M31\r\n2s ann expose\r\n  # now in red\r\n3s ann filter R\r\n90s ann expose\r\n2m ann release\r\n"
  expect_logbook("", script, exit_code: 0, """
    ann#1 claim -> ok
    ann#2 slew M31 -> ok
    ann#3 expose -> frame 1: M31, filter clear
    ann#4 filter R -> ok
    ann#5 expose -> frame 2: M31, filter R
    ann#6 release -> ok
    Telescope: target M31, filter R, frames 2, held by nobody
    """)
}

test "a mistake with a script ends with 2, and prints nothing" with scenarios {
  clash = "--script can't be used with --clients, --commands or --gap (see --help)"
  (arguments, message) = each(
    ("--script missing.txt", "\"missing.txt\": no such file or folder"),
    (
      "--script bad.txt",
      "line 4: the time is earlier than that of this observer's previous command",
    ),
    ("--script night.txt --clients 2", clash),
    ("--commands=12 --script night.txt", clash),
    ("--script night.txt --gap 5ms", clash),
    (
      "--script night.txt --logbook --summary",
      "--logbook can't be used with --summary (see --help)",
    ),
    ("--logbook", "--logbook needs --script (see --help)"),
    ("--idle-limit 30m", "--idle-limit needs --script (see --help)"),
    ("--script night.txt --idle-limit 0s", "--idle-limit: must be more than zero (see --help)"),
    (
      "--script night.txt --idle-limit -1m",
      "--idle-limit has to be a length of time, such as 250ms, 30s or 1h30m (see --help)",
    ),
  )
  with_tool(() => {
    write_file("night.txt", "0s ann claim\n")
    write_file(
      "bad.txt",
      "# ann goes back in time\n5s ann claim\n1s bob claim\n4s ann release\n6s ann dance\n",
    )
    expect run_command(arguments)
      == CommandResult { exit_code: 2, stderr: "two-leaders: {message}\n" }
  })
}

test "of several mistakes, the first in this order is the one that's named" with scenarios {
  (arguments, message) = each(
    ("--logbook --summary --idle-limit 1m", "--logbook can't be used with --summary"),
    ("--logbook --idle-limit 1m", "--logbook needs --script"),
    ("--idle-limit 1m --crash follower2@1s", "--idle-limit needs --script"),
    (
      "--script night.txt --gap 5ms --crash follower2@1s",
      "a fault names a follower that --replicas leaves out",
    ),
    ("--script night.txt --gap 5ms", "--script can't be used with --clients, --commands or --gap"),
  )
  with_tool(() => {
    write_file("night.txt", "0s ann dance\n")
    expect run_command(arguments)
      == CommandResult { exit_code: 2, stderr: "two-leaders: {message} (see --help)\n" }
  })
}

fn conclude_broken_logbook() -> u8 {
  plan = Plan { script: Script.read("0s ann claim") catch _ { panic("it's a good line") } }
  outcome = Outcome { ..run_night(plan), violation: :wrong_result }
  conclude(plan, outcome, :logbook) catch e { panic("{e}") }
}

test "a logbook whose audit fails is printed, and ends with 3" with scenarios {
  scenarios.run(conclude_broken_logbook, autostart: false, () => {
    result = run_command("")
    expect result.exit_code == 3 and result.stdout.starts_with("ann#1 claim -> ok\nTelescope: ")
  })
}

test "--help describes the idle limit" with scenarios {
  with_tool(() => {
    expect run_command("--help").stdout.contains("--idle-limit TIME")
  })
}

test "a lone CR ends a line, even a comment or the last" with scenarios {
  script = "# First light\r0s ann claim\r\n1s ann filter R\n\r2s ann slew M42\r3s ann expose\r4s ann slew M31\r"
  expect_logbook("", script, exit_code: 0, """
    ann#1 claim -> ok
    ann#2 filter R -> ok
    ann#3 slew M42 -> ok
    ann#4 expose -> frame 1: M42, filter R
    ann#5 slew M31 -> ok
    Telescope: target M31, filter R, frames 1, held by ann
    """)
}

test "a bad line's number counts each kind of ending once" with scenarios {
  with_tool(() => {
    write_file("night.txt", "# First light\r0s ann claim\r\n\r1s ann slew M31\n2s ann dance\r")
    result = run_command("--script night.txt")
    expect result.exit_code == 2 and result.stdout == ""
    expect result.stderr.starts_with("two-leaders: line 5: the action must be")
  })
}
