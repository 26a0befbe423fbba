import ./telescope { clear_filter }

fn cue(at: Span, client: Observer, number: Size, action: Action) -> Cue {
  Cue { at, command: Command { client, number, action } }
}

test "observers' lines mix in any order, and each counts its own commands" {
  script = Script.read("""
    5s ann claim
    1m30s Bob2 slew M31
    5s ann filter R
    0s cy expose
    1h ann slew M31
    90s Bob2 release
    """)
  expect script.cues == [
    cue(5s, 0, 0, :claim),
    cue(90s, 1, 0, :slew(Word(1))),
    cue(5s, 0, 1, :filter(Word(2))),
    cue(0s, 2, 0, :expose),
    cue(1h, 0, 2, :slew(Word(1))),
    cue(90s, 1, 1, :release),
  ]
  expect script.observer_count() == 3 and script.name_of(1) == "Bob2"
  expect script.cue(1, 1) == script.cues[5] and script.cue(1, 2) is none
}

test "spacing, line endings, comments and a byte-order mark make no difference" {
  text = each(
    "1s ann slew M31",
    " \t1s\tann  slew \t M31 \t\r\n",
    "\n \t\r\n#\n  #1s ann claim\n1s ann slew M31\n\n",
    "\u{feff}1s ann slew M31\n",
  )
  script = Script.read(text)
  expect script.cues == [cue(1s, 0, 0, :slew(Word(1)))] and script.spell(Word(1)) == "M31"
}

test "any one word is a target, and is kept as it was written" {
  word = each("#5", "none", "clear", "Clear", "NGC-7000", "α\u{a0}Cen", "a\u{c}b")
  script = Script.read("0s ann slew {word}\n")
  expect script.cues[0].command.action is some(:slew(target)) and script.spell(target) == word
  expect script.spell(clear_filter) == "clear"
}

test "the first bad line is named, counting every line" {
  (line, mistake) = each(
    ("6s ann", Mistake.too_short),
    ("6 ann claim", :bad_time),
    ("-1s bob claim", :bad_time),
    ("ann 6s claim", :bad_time),
    ("6s ann_2 claim", :bad_name),
    ("6s zoë claim", :bad_name),
    ("6s ann dance", :bad_action),
    ("6s ann Claim", :bad_action),
    ("6s ann slew", :bad_action),
    ("6s ann filter deep red", :bad_action),
    ("6s ann expose # twice", :bad_action),
    ("4999ms ann release", :back_in_time),
  )
  expect Script.read("# tonight\n5s ann claim\r\n\n{line}\nnonsense\n") fails BadLine {
    number: 4,
    mistake,
  }
}

test "only a command has to be UTF-8" {
  latin1: List<u8> = [0xe9, '\n']
  expect Script.read(concat(["# caf", latin1, "0s ann slew caf", latin1])) fails BadLine {
    number: 2,
    mistake: :not_utf8,
  }
}

test "any bytes are read or refused" (contents: List<u8>) {
  lone_crs = contents.lines().sum(line => line.count(byte => byte == '\r'))
  _ = Script.read(contents) catch bad { expect 1 <= bad.number <= contents.lines().size + lone_crs }
}

table Ending | text: Str {
  lf         | "\n"
  crlf       | "\r\n"
  cr         | "\r"
}

type Line = blank | comment | slew

test "any mix of endings gives the lines that were written, and their numbers" (
  lines: List<(Line, Ending)>,
) {
  var text = "", slews = 0
  for (line, ending) in lines {
    text.add(match line {
      :blank => if text.ends_with("\r") and ending == :lf { " " } else { "" }  // or it's one CRLF
      :comment => "# tonight"
      :slew => "0s ann slew M31"
    })

    text.add(ending.text)
    if line == :slew { slews += 1 }
  }

  script = Script.read(text)
  expect script.cues == List.filled_by(slews, number => cue(0s, 0, number, :slew(Word(1))))
  expect slews == 0 or script.spell(Word(1)) == "M31"
  expect Script.read("{text}nonsense") fails BadLine { number: lines.size + 1, mistake: :too_short }
}
