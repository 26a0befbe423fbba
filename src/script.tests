import server/scenarios { run_command, write_file }
import ./main { expect_logbook, with_tool }
import ./telescope { clear_filter }

fn cue(at: Span, client: Observer, number: Size, action: Action) -> Cue {
  Cue { at, command: Command { client, number, action } }
}

table Ending | text: Str {
  lf         | "\n"
  crlf       | "\r\n"
  cr         | "\r"
}

type Line = blank | comment | slew

// Commands and their words

test "observers' lines mix in any order, and each counts its own commands" {
  script = Script.read("""
    5s ann claim
    1m30s Bob2 slew M31
    5s ann filter R
    0s cy expose
    1h ann slew M31
    90s Bob2 release
    """)
  expect script.cues == [
    cue(5s, 0, 0, :claim),
    cue(90s, 1, 0, :slew(Word(1))),
    cue(5s, 0, 1, :filter(Word(2))),
    cue(0s, 2, 0, :expose),
    cue(1h, 0, 2, :slew(Word(1))),
    cue(90s, 1, 1, :release),
  ]
  expect script.observer_count() == 3 and script.name_of(1) == "Bob2"
  expect script.cue(1, 1) == script.cues[5] and script.cue(1, 2) is none
}

test "any one word is a target, and is kept as it was written" {
  word = each("#5", "none", "clear", "Clear", "NGC-7000", "α\u{a0}Cen", "a\u{c}b")
  script = Script.read("0s ann slew {word}\n")
  expect script.cues[0].command.action is some(:slew(target)) and script.spell(target) == word
  expect script.spell(clear_filter) == "clear"
}

test "a logbook has names and words as they were written, and no byte-order mark" with scenarios {
  script =
    "\u{feff}0s ann claim\n1s ann slew #5\n2s Ann expose\n3s ann filter clear\n4s ann expose\n"
  expect_logbook("", script, exit_code: 0, """
    ann#1 claim -> ok
    ann#2 slew #5 -> ok
    Ann#1 expose -> refused: held by ann
    ann#3 filter clear -> ok
    ann#4 expose -> frame 1: #5, filter clear
    Telescope: target #5, filter clear, frames 1, held by ann
    """)
}

// Spacing and line endings

test "spacing, line endings, comments and a byte-order mark make no difference" {
  text = each(
    "1s ann slew M31",
    " \t1s\tann  slew \t M31 \t\r\n",
    "\n \t\r\n#\n  #1s ann claim\n1s ann slew M31\n\n",
    "\u{feff}1s ann slew M31\n",
  )
  script = Script.read(text)
  expect script.cues == [cue(1s, 0, 0, :slew(Word(1)))] and script.spell(Word(1)) == "M31"
}

test "any mix of endings gives the lines that were written, and their numbers" (
  lines: List<(Line, Ending)>,
) {
  var text = "", slews = 0
  for (line, ending) in lines {
    text.add(match line {
      :blank => if text.ends_with("\r") and ending == :lf { " " } else { "" }  // or it's one CRLF
      :comment => "# tonight"
      :slew => "0s ann slew M31"
    })

    text.add(ending.text)
    if line == :slew { slews += 1 }
  }

  script = Script.read(text)
  expect script.cues == List.filled_by(slews, number => cue(0s, 0, number, :slew(Word(1))))
  expect slews == 0 or script.spell(Word(1)) == "M31"
  expect Script.read("{text}nonsense") fails BadLine { number: lines.size + 1, mistake: :too_short }
}

test "a script may have comments, blank lines, tabs and CRLF" with scenarios {
  script = "# First light\r\n0s ann claim\r\n\r\n1s\tann  slew M31\r\n2s ann expose\r\n  # now in red\r\n3s ann filter R\r\n90s ann expose\r\n2m ann release\r\n"
  expect_logbook("", script, exit_code: 0, """
    ann#1 claim -> ok
    ann#2 slew M31 -> ok
    ann#3 expose -> frame 1: M31, filter clear
    ann#4 filter R -> ok
    ann#5 expose -> frame 2: M31, filter R
    ann#6 release -> ok
    Telescope: target M31, filter R, frames 2, held by nobody
    """)
}

test "a lone CR ends a line, even a comment or the last" with scenarios {
  script = "# First light\r0s ann claim\r\n1s ann filter R\n\r2s ann slew M42\r3s ann expose\r4s ann slew M31\r"
  expect_logbook("", script, exit_code: 0, """
    ann#1 claim -> ok
    ann#2 filter R -> ok
    ann#3 slew M42 -> ok
    ann#4 expose -> frame 1: M42, filter R
    ann#5 slew M31 -> ok
    Telescope: target M31, filter R, frames 1, held by ann
    """)
}

test "a bad line's number counts each kind of ending once" with scenarios {
  with_tool(() => {
    write_file("night.txt", "# First light\r0s ann claim\r\n\r1s ann slew M31\n2s ann dance\r")
    result = run_command("--script night.txt")
    expect result.exit_code == 2 and result.stdout == ""
    expect result.stderr.starts_with("two-leaders: line 5: the action must be")
  })
}

// Bad lines

test "the first bad line is named, counting every line" {
  (line, mistake) = each(
    ("6s ann", Mistake.too_short),
    ("6 ann claim", :bad_time),
    ("-1s bob claim", :bad_time),
    ("ann 6s claim", :bad_time),
    ("6s ann_2 claim", :bad_name),
    ("6s zoë claim", :bad_name),
    ("6s ann dance", :bad_action),
    ("6s ann Claim", :bad_action),
    ("6s ann slew", :bad_action),
    ("6s ann filter deep red", :bad_action),
    ("6s ann expose # twice", :bad_action),
    ("4999ms ann release", :back_in_time),
  )
  expect Script.read("# tonight\n5s ann claim\r\n\n{line}\nnonsense\n") fails BadLine {
    number: 4,
    mistake,
  }
}

test "only a command has to be UTF-8" {
  latin1: List<u8> = [0xe9, '\n']
  expect Script.read(concat(["# caf", latin1, "0s ann slew caf", latin1])) fails BadLine {
    number: 2,
    mistake: :not_utf8,
  }
}

test "any bytes are read or refused" (contents: List<u8>) {
  lone_crs = contents.lines().sum(line => line.count(byte => byte == '\r'))
  _ = Script.read(contents) catch bad { expect 1 <= bad.number <= contents.lines().size + lone_crs }
}
