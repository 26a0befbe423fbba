import server/scenarios { CommandResult, run_command }

fn with_tool(scene: fn()) { scenarios.run(main, autostart: false, scene) }

test "a night with a crashed leader is reported, and ends with 0" with scenarios {
  with_tool(() => {
    result = run_command("--crash copilot@12ms --clients 4 --gap 1ms")
    expect result.exit_code == 0 and result.stderr == ""
    expect result.stdout.starts_with(
      "Faults\n  at 12.0ms  copilot is down for good\n\nExecution order\n"
    )
    expect result.stdout.contains("pilot took over C")
    expect result.stdout.contains("answered   12 of 12")
  })
}

test "each option gives its own kind of fault, and a summary has no lists" with scenarios {
  with_tool(() => {
    result =
      run_command("--summary --pause pilot@1ms+2ms --slow follower1@2ms --crash copilot@3ms+1ms")
    expect result.stdout.starts_with("""
      Faults
        at 1.0ms  pilot pauses for 2.0ms
        at 2.0ms  follower1 is slow for good
        at 3.0ms  copilot is down for 1.0ms

      Summary
      """)
  })
}

test "a night that stalls ends with 1" with scenarios {
  with_tool(() => {
    result = run_command("--crash pilot@0s --crash copilot@0s --patience 1s")
    expect result.exit_code == 1
    expect result.stdout.contains("answered   0 of 12") and result.stdout.contains("Stalled")
  })
}

test "a plan that makes no sense ends with 2" with scenarios {
  (arguments, message) = each(
    ("--replicas 2", "--replicas must be at least 3"),
    ("--clients 0", "--clients must be at least 1"),
    ("--crash follower2@1s", "a fault names a follower that --replicas leaves out"),
    ("--pause pilot", "--pause must be like pilot@20ms+1s, copilot@20ms or follower1@0s+50ms"),
  )
  with_tool(() => {
    expect run_command(arguments)
      == CommandResult { exit_code: 2, stderr: "two-leaders: {message} (see --help)\n" }
  })
}
