// A scripted night sends each command when it's due, and performs it once, whatever its faults.
import random
import server/scenarios { run_command, write_file }
import ../main { expect_logbook, expect_script_report, with_tool }
import ../plan { Percent, Plan }
import ../script { Script }
import ../simulation { run_night }
import ./checks { expect_complete, expect_follows }
import ./draws { Replicas, random_script }

// Sending the commands

test "a script is followed through any mix of faults that end" (
  seed: u64,
  replicas: Replicas,
  loss: Percent,
) {
  var rng = random.new(seed)
  script = random_script(edit rng)
  plan = Plan { seed: rng.below(1_000_000), replicas, script, chaos: 8, loss: loss / 2 }
  outcome = run_night(plan)
  expect_complete(plan, outcome)
  expect_follows(script, outcome)
}

test "a script with no commands is a finished night, whatever its chaos" {
  plan = Plan { script: Script.read(""), chaos: each(0, 5), patience: each(0s, 1s) }
  expect_complete(plan, run_night(plan))
}

test "a stall that the delays hide shows in the lateness" with scenarios {
  with_tool(() => {
    write_file("night.txt", List.filled_by(200, n => "{n * 50}ms ann claim\n").join(""))
    result = run_command(
      "--script night.txt --summary --latency 0s --pause pilot@1s+5s --pause copilot@1s+5s"
    )
    expect result.exit_code == 0
    expect result.stdout.contains("""
        delays     median 0.0ms, 99th percentile 0.0ms, longest 5000.0ms
        lateness   median 0.0ms, 99th percentile 4900.0ms, longest 5000.0ms
      """)
  })
}

test "a scripted night with chaos and loss has this exact summary" with scenarios {
  options = "--chaos 4 --loss 10 --seed 5 --summary"
  script = """
    0s ann claim
    1s ann slew M31
    2s ann expose
    """
  expect_script_report(options, script, exit_code: 0, """
    Faults
      at 1009.6ms  pilot is slow for 112.8ms
      at 1012.9ms  copilot pauses for 103.3ms
      at 1994.5ms  copilot is slow for 76.2ms
      at 1999.2ms  follower1 is slow for 144.0ms

    Summary
      answered   3 of 3
      executed   pilot 3, copilot 3, follower1 3
      cycles     3
      takeovers  1 (1 kept, 0 no-op)
      delays     median 6.9ms, 99th percentile 91.4ms, longest 91.4ms
      lateness   median 6.9ms, 99th percentile 91.4ms, longest 91.4ms

    Finished at 2141.2ms. The replicas agree on one order, and no command ran twice.
    """)
}

// The telescope

test "only the holder is obeyed, while the pilot is paused" with scenarios {
  options = "--pause pilot@250ms+2s"
  script = """
    100ms ann slew M31
    200ms ann claim
    300ms ann expose
    400ms ann claim
    700ms ann slew M42
    800ms ann filter Ha
    900ms ann expose
    1s ann release
    1100ms ann release
    1400ms ann expose
    500ms bob claim
    600ms bob release
    1200ms bob claim
    1300ms bob expose
    """
  expect_logbook(options, script, exit_code: 0, """
    ann#1 slew M31 -> refused: not claimed
    ann#2 claim -> ok
    ann#3 expose -> refused: no target
    ann#4 claim -> ok
    bob#1 claim -> refused: held by ann
    bob#2 release -> refused: held by ann
    ann#5 slew M42 -> ok
    ann#6 filter Ha -> ok
    ann#7 expose -> frame 1: M42, filter Ha
    ann#8 release -> ok
    ann#9 release -> refused: not claimed
    bob#3 claim -> ok
    bob#4 expose -> frame 2: M42, filter Ha
    ann#10 expose -> refused: held by bob
    Telescope: target M42, filter Ha, frames 2, held by bob
    """)
}

test "no frame is repeated or skipped through loss and chaos" with scenarios {
  options = "--loss 30 --chaos 10 --replicas 5 --seed 7"
  script = """
    0s ann claim
    0s ann slew NGC-7000
    0s ann expose
    0s ann expose
    0s ann filter V
    0s ann expose
    0s ann slew M13
    0s ann expose
    0s ann expose
    0s ann release
    """
  expect_logbook(options, script, exit_code: 0, """
    ann#1 claim -> ok
    ann#2 slew NGC-7000 -> ok
    ann#3 expose -> frame 1: NGC-7000, filter clear
    ann#4 expose -> frame 2: NGC-7000, filter clear
    ann#5 filter V -> ok
    ann#6 expose -> frame 3: NGC-7000, filter V
    ann#7 slew M13 -> ok
    ann#8 expose -> frame 4: M13, filter V
    ann#9 expose -> frame 5: M13, filter V
    ann#10 release -> ok
    Telescope: target M13, filter V, frames 5, held by nobody
    """)
}

test "the telescope outlasts a crash of every machine, and an hour's wait" with scenarios {
  options = "--patience 1s --crash pilot@10s+1s --crash copilot@10s+2s --crash follower1@10s+3s"
  script = """
    0s ann claim
    1s ann slew M51
    2s ann filter B
    3s ann expose
    1h bob claim
    1h1s ann expose
    """
  expect_logbook(options, script, exit_code: 0, """
    ann#1 claim -> ok
    ann#2 slew M51 -> ok
    ann#3 filter B -> ok
    ann#4 expose -> frame 1: M51, filter B
    bob#1 claim -> refused: held by ann
    ann#5 expose -> frame 2: M51, filter B
    Telescope: target M51, filter B, frames 2, held by ann
    """)
}

test "a script with no commands leaves the telescope as it began" with scenarios {
  script = "# Clouded out\n"
  expect_logbook("", script, exit_code: 0, """
    Telescope: target none, filter clear, frames 0, held by nobody
    """)
}
