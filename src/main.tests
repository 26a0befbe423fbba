import server/scenarios { CommandResult, run_command }

fn with_tool(scene: fn()) { scenarios.run(main, autostart: false, scene) }

test "a night with a crashed leader is reported, and ends with 0" with scenarios {
  with_tool(() => {
    result = run_command("--crash copilot@12ms --clients 4 --gap 1ms")
    expect result.exit_code == 0 and result.stderr == ""
    expect result.stdout.starts_with(
      "Faults\n  at 12.0ms  copilot is down for good\n\nExecution order\n"
    )
    expect result.stdout.contains("pilot took over C")
    expect result.stdout.contains("answered   12 of 12")
  })
}

test "each option gives its own kind of fault, and a summary has no lists" with scenarios {
  with_tool(() => {
    result =
      run_command("--summary --pause pilot@1ms+2ms --slow follower1@2ms --crash copilot@3ms+1ms")
    expect result.stdout.starts_with("""
      Faults
        at 1.0ms  pilot pauses for 2.0ms
        at 2.0ms  follower1 is slow for good
        at 3.0ms  copilot is down for 1.0ms

      Summary
      """)
  })
}

test "a night that stalls ends with 1" with scenarios {
  with_tool(() => {
    result = run_command("--crash pilot@0s --crash copilot@0s --patience 1s")
    expect result.exit_code == 1
    expect result.stdout.contains("answered   0 of 12") and result.stdout.contains("Stalled")
  })
}

// No options lead to a broken rule, so this stands in for main and plants one.
fn conclude_broken_night() -> u8 {
  plan = Plan { loss: if Env.args().is_empty() { 0 } else { 100 }, patience: 1s }
  outcome = Outcome { ..run_night(plan), violation: :orders_differ }
  conclude(plan, outcome, is_summary: true) catch e { panic("{e}") }
}

test "a night whose audit fails says so and ends with 3, even if it stalled" with scenarios {
  (arguments, answered) = each(("", "12 of 12"), ("stall", "0 of 12"))
  scenarios.run(conclude_broken_night, autostart: false, () => {
    result = run_command(arguments)
    expect result.exit_code == 3 and result.stdout.contains("answered   {answered}")
    expect result.stdout.ends_with(
      "A RULE WAS BROKEN: two replicas executed commands in different orders.\n"
    )
  })
}

test "a plan that makes no sense ends with 2" with scenarios {
  (arguments, message) = each(
    ("--replicas 2", "--replicas must be at least 3"),
    ("--clients 0", "--clients must be at least 1"),
    ("--crash follower2@1s", "a fault names a follower that --replicas leaves out"),
    ("--pause pilot", "--pause must be like pilot@20ms+1s, copilot@20ms or follower1@0s+50ms"),
  )
  with_tool(() => {
    expect run_command(arguments)
      == CommandResult { exit_code: 2, stderr: "two-leaders: {message} (see --help)\n" }
  })
}

// Repeats a crash, as in `--crash pilot@4ms+7ms --crash pilot@13ms+7ms`.
fn crashes(who: Str, count: Size, first: Duration, period: Duration, length: Duration) -> Text {
  List.filled_by(count, n => "--crash {who}@{(first + period * n).ms()}ms+{length}").join(" ")
}

fn longest_delay_ms(summary: Str) -> F64? {
  (_, rest) = summary.cut_text("longest ")
  (number, _) = (try rest).cut_text("ms")
  number.to_float()
}

test "a leader that restarts and falters again holds no command up for long" with scenarios {
  arguments: Text = each(
    crashes("copilot", 60, first: 5ms, period: 17ms, length: 15ms),
    "--crash copilot@4ms+13ms --crash copilot@18ms --patience 40ms",
    "--clients 10 --commands 100 --crash copilot@11ms+5ms --slow copilot@16ms --slow-by 10ms",
    "--clients 10 --commands 100 " + crashes("pilot", 10, first: 4ms, period: 9ms, length: 7ms),
    "--seed 184 --commands 6 --crash copilot@4ms+13ms --pause copilot@18ms --patience 40ms",
  )
  with_tool(() => {
    result = run_command("--summary {arguments}")
    expect result.exit_code == 0
    expect longest_delay_ms(result.stdout) is some(longest) and longest <= 25.0
  })
}

test "a leader that restarts while the other is down for good finishes the night" with scenarios {
  with_tool(() => {
    expect run_command("--summary --crash pilot@5ms --crash copilot@5ms+10s").exit_code == 0
  })
}

test "a machine that's slower than the patience doesn't stall the night" with scenarios {
  (arguments, executed) = each(
    ("--slow pilot@0s --slow-by 100s", "pilot 0, copilot 12, follower1 12"),
    ("--slow follower1@0s --commands 2 --patience 40ms", "pilot 2, copilot 2, follower1 0"),
  )
  with_tool(() => {
    result = run_command("--summary {arguments}")
    expect result.exit_code == 0 and result.stdout.contains("Finished at")
    expect result.stdout.contains("executed   {executed}\n")
  })
}

test "leaders that can only reach a majority slowly still finish the night" with scenarios {
  arguments = each("--slow pilot@0s --crash follower1@0s", "--slow pilot@0s --slow follower1@0s")
  with_tool(() => {
    result = run_command("--summary --slow-by 1s {arguments}")
    expect result.exit_code == 0 and result.stdout.contains("answered   12 of 12")
  })
}

test "healthy leaders finish the night although their followers are slow" with scenarios {
  followers = each("--replicas 4", "--replicas 5 --slow follower3@0s")
  with_tool(() => {
    result =
      run_command("--summary --slow-by 60ms --slow follower1@0s --slow follower2@0s {followers}")
    expect result.exit_code == 0 and result.stdout.contains("answered   12 of 12")
    expect result.stdout.contains(" kept, 0 no-op)")
  })
}

test "a night without faults has this exact report" with scenarios {
  with_tool(() => {
    result = run_command("--commands 6")
    expect result.exit_code == 0
    expect result.stdout == """
      Execution order
           command  entry    sent  delay  answered by
        1  obs2#1   C1      2.6ms  3.6ms  copilot
        2  obs1#1   P2      3.5ms  6.4ms  pilot
        3  obs2#2   P3     11.2ms  3.3ms  pilot
        4  obs1#2   C4     14.9ms  3.0ms  copilot
        5  obs2#3   P5     19.5ms  6.5ms  copilot      first in a cycle
        6  obs1#3   P6     22.9ms  4.3ms  pilot

      Summary
        answered   6 of 6
        executed   pilot 6, copilot 6, follower1 6
        cycles     1
        takeovers  0 (0 kept, 0 no-op)
        delays     median 3.6ms, 99th percentile 6.5ms, longest 6.5ms

      Finished at 27.1ms. The replicas agree on one order, and no command ran twice.

      """
  })
}
