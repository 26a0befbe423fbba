import server/scenarios { CommandResult, run_command, write_file }
import ./main { with_tool }

// There's a good script in night.txt, and one with mistakes in bad.txt.
fn expect_refused(arguments: Str, message: Str) {
  with_tool(() => {
    write_file("night.txt", "0s ann claim\n")
    write_file(
      "bad.txt",
      "# ann goes back in time\n5s ann claim\n1s bob claim\n4s ann release\n6s ann dance\n",
    )
    expect run_command(arguments)
      == CommandResult { exit_code: 2, stderr: "two-leaders: {message}\n" }
  })
}

test "each option gives its own kind of fault, and a summary has no lists" with scenarios {
  with_tool(() => {
    result =
      run_command("--summary --pause pilot@1ms+2ms --slow follower1@2ms --crash copilot@3ms+1ms")
    expect result.stdout.starts_with("""
      Faults
        at 1.0ms  pilot pauses for 2.0ms
        at 2.0ms  follower1 is slow for good
        at 3.0ms  copilot is down for 1.0ms

      Summary
      """)
  })
}

test "--help describes the idle limit" with scenarios {
  with_tool(() => {
    expect run_command("--help").stdout.contains("--idle-limit TIME")
  })
}

test "a plan that makes no sense ends with 2" with scenarios {
  (arguments, message) = each(
    ("--replicas 2", "--replicas must be at least 3"),
    ("--clients 0", "--clients must be at least 1"),
    ("--crash follower2@1s", "a fault names a follower that --replicas leaves out"),
    ("--pause pilot", "--pause must be like pilot@20ms+1s, copilot@20ms or follower1@0s+50ms"),
  )
  expect_refused(arguments, "{message} (see --help)")
}

test "a mistake with a script ends with 2, and prints nothing" with scenarios {
  clash = "--script can't be used with --clients, --commands or --gap (see --help)"
  (arguments, message) = each(
    ("--script missing.txt", "\"missing.txt\": no such file or folder"),
    (
      "--script bad.txt",
      "line 4: the time is earlier than that of this observer's previous command",
    ),
    ("--script night.txt --clients 2", clash),
    ("--commands=12 --script night.txt", clash),
    ("--script night.txt --gap 5ms", clash),
    (
      "--script night.txt --logbook --summary",
      "--logbook can't be used with --summary (see --help)",
    ),
    ("--logbook", "--logbook needs --script (see --help)"),
    ("--idle-limit 30m", "--idle-limit needs --script (see --help)"),
    ("--script night.txt --idle-limit 0s", "--idle-limit: must be more than zero (see --help)"),
    (
      "--script night.txt --idle-limit -1m",
      "--idle-limit has to be a length of time, such as 250ms, 30s or 1h30m (see --help)",
    ),
  )
  expect_refused(arguments, message)
}

test "of several mistakes, the first in this order is the one that's named" with scenarios {
  (arguments, message) = each(
    ("--logbook --summary --idle-limit 1m", "--logbook can't be used with --summary"),
    ("--logbook --idle-limit 1m", "--logbook needs --script"),
    ("--idle-limit 1m --crash follower2@1s", "--idle-limit needs --script"),
    (
      "--script bad.txt --gap 5ms --crash follower2@1s",
      "a fault names a follower that --replicas leaves out",
    ),
    ("--script bad.txt --gap 5ms", "--script can't be used with --clients, --commands or --gap"),
  )
  expect_refused(arguments, "{message} (see --help)")
}
