// Words the outcome of a night.
import unicode
import ./entries { Command }
import ./logbook { Logbook }
import ./machine { Fault }
import ./names { command_name, entry_name, replica_name }
import ./plan { Plan }
import ./script { Script }
import ./simulation { Outcome, Takeover }
import ./telescope { Action, Refusal, Result, Telescope }

// A summary leaves out the line for each command and for each takeover, and the logbook.
pub fn report(plan: Plan, outcome: Outcome, is_summary: Bool) -> Text {
  var sections = List<Text>()
  if not outcome.faults.is_empty() {
    sections.push(section("Faults", outcome.faults.map(fault_row)))
  }

  if not is_summary and not outcome.order.is_empty() {
    sections.push(order_section(outcome, plan.script))
  }

  if not is_summary and not outcome.takeovers.is_empty() {
    sections.push(
      section("Takeovers", outcome.takeovers.map(takeover => takeover_row(takeover, plan.script)))
    )
  }

  if not is_summary and plan.script is some(script) {
    sections.push(titled("Logbook", logbook_lines(script, outcome.logbook)))
  }

  sections.push(section("Summary", summary_rows(plan, outcome)))
  sections.push("{verdict(outcome)}\n")
  sections.join("\n")
}

fn section(title: Str, rows: [List<Text>], alignments: [unicode.Align] = []) -> Text {
  titled(title, unicode.format_table(rows, alignments))
}

fn titled(title: Str, lines: Str) -> Text {
  var text = "{title}\n"
  for line in lines.lines() { text.add("  {line}\n") }
  text
}

fn fault_row(fault: Fault) -> List<Text> {
  verb = match fault.kind {
    :pause => "pauses"
    :crash => "is down"
    :slow => "is slow"
  }

  length = if fault.length is some(span) { "for {ms(span)}" } else { "for good" }
  ["at {ms(fault.from)}", "{replica_name(fault.replica)} {verb} {length}"]
}

fn order_section(outcome: Outcome, script: Script?) -> Text {
  var rows: List<List<Text>> = [["", "command", "entry", "sent", "delay", "answered by"]]
  for at, execution in outcome.order {
    trip = outcome.trips[execution.command.unstamped()]
    var row: List<Text> = [
      "{at + 1}",
      command_name(execution.command, script),
      entry_name(execution.entry),
      ms(trip.sent),
    ]
    if trip.answer is some(answer) {
      row.extend([ms(answer.delay), replica_name(answer.leader)])
    } else {
      row.extend(["-", "nobody"])
    }

    if execution.broke_cycle { row.push("first in a cycle") }
    rows.push(row)
  }

  section("Execution order", rows, [:right, :left, :left, :right, :right])
}

fn takeover_row(takeover: Takeover, script: Script?) -> List<Text> {
  entry = entry_name(takeover.entry)
  verb = if takeover.entry.side.replica() == takeover.leader { "took back" } else { "took over" }
  ending = match takeover.choice.value {
    :run(placement) => "kept {command_name(placement.command, script)}"
    :no_op => "made it a no-op"
  }

  [
    "at {ms(takeover.at)}",
    "{replica_name(takeover.leader)} {verb} {entry} and {ending}: {takeover.choice.reason.explanation}",
  ]
}

pub fn logbook_lines(script: Script, logbook: Logbook) -> Text {
  var lines = "", executed = Set<Command>()
  for command, result in logbook.results {
    executed.add(command.unstamped())
    lines.add("{describe_command(script, command)} -> {describe_result(script, result)}\n")
  }

  for cue in script.cues {
    if not executed.has(cue.command) {
      lines.add("{describe_command(script, cue.command)} -> not run\n")
    }
  }

  lines + "Telescope: {describe_telescope(script, logbook.telescope)}\n"
}

fn describe_command(script: Script, command: Command) -> Text {
  action: Text = match command.action else panic("a scripted command has an action") {
    :claim => "claim"
    :release => "release"
    :slew(target) => "slew {script.spell(target)}"
    :filter(name) => "filter {script.spell(name)}"
    :expose => "expose"
  }

  "{command_name(command, script)} {action}"
}

fn describe_result(script: Script, result: Result) -> Text {
  match result {
    :ok => "ok"
    :taken_from(holder) => "ok: taken from {script.name_of(holder)}"
    :frame(number, target, filter) =>
      "frame {number}: {script.spell(target)}, filter {script.spell(filter)}"
    :refused(:held_by(holder)) => "refused: held by {script.name_of(holder)}"
    :refused(:not_claimed) => "refused: not claimed"
    :refused(:no_target) => "refused: no target"
  }
}

fn describe_telescope(script: Script, telescope: Telescope) -> Text {
  target = if telescope.target is some(word) { script.spell(word) } else { "none" }
  holder = if telescope.holder is some(observer) { script.name_of(observer) } else { "nobody" }
  "target {target}, filter {script.spell(telescope.filter)}, frames {telescope.frames}, held by {holder}"
}

fn summary_rows(plan: Plan, outcome: Outcome) -> List<List<Text>> {
  delays = outcome.trips.values().filter_map(trip => trip.answer?.delay).sorted()
  var executed = List<Text>()
  for id, count in outcome.executed { executed.push("{replica_name(id)} {count}") }
  kept = outcome.takeovers.count(takeover => takeover.choice.value != :no_op)
  var rows: List<List<Text>> = [
    ["answered", "{delays.size} of {plan.command_count()}"],
    ["executed", executed.join(", ")],
    ["cycles", "{outcome.order.count(execution => execution.broke_cycle)}"],
    ["takeovers", "{outcome.takeovers.size} ({kept} kept, {outcome.takeovers.size - kept} no-op)"],
    ["delays", describe_delays(delays)],
  ]
  if plan.script is some(script) {
    rows.push(["lateness", describe_delays(lateness(script, outcome).sorted())])
  }

  rows
}

// Unlike its delay, a command's lateness counts the wait for its observer's earlier commands.
fn lateness(script: Script, outcome: Outcome) -> List<Duration> {
  script.cues.filter_map(cue => {
    trip = try outcome.trips.get(cue.command)
    trip.sent + (try trip.answer).delay - cue.at
  })
}

fn describe_delays(sorted: [Duration]) -> Text {
  longest = sorted.last() else return "none"
  "median {ms(percentile(sorted, 50))}, 99th percentile {ms(percentile(sorted, 99))}, longest {ms(longest)}"
}

// The shortest delay that at least this percentage of the commands kept to.
fn percentile(sorted: [Duration], percent: Int) -> Duration {
  sorted[(sorted.size * percent).ceil_div(100) - 1]
}

fn verdict(outcome: Outcome) -> Text {
  if outcome.violation is some(violation) { return "A RULE WAS BROKEN: {violation.description}." }
  ending = if outcome.is_stalled { "Stalled, and gave up" } else { "Finished" }
  "{ending} at {ms(outcome.ended)}. The replicas agree on one order, and no command ran twice."
}

// Rounds to the nearest tenth of a millisecond.
fn ms(span: Duration) -> Text {
  tenths = (span.micros() + 50) / 100
  "{tenths / 10}.{tenths % 10}ms"
}
