// The commands of a real night, read from lines such as `90s ann slew M31`.
import ./entries { Command }
import ./span { Span, parse_span }
import ./telescope { Action, Observer, Word }

// A command, and the time before which it isn't sent.
pub data Cue { at: Span, command: Command }

// Observers and words are numbered by their positions here.
pub type Script {
  pub readonly cues: List<Cue> = [],         // in the script's order
  observers: Map<Text, List<Size>> = Map(),  // where each one's commands are in `cues`
  words: Set<Text> = Set.of(["clear"]),
}
  claim every cue in @cues { cue.command.sent == 0s }

pub table Mistake | message: LogLine {
  not_utf8        | "it isn't UTF-8"
  too_short       | "expected TIME OBSERVER ACTION, as in 90s ann slew M31"
  bad_time        | "the time must be like 250ms, 90s or 1h30m, and can't be negative"
  bad_name        | "an observer's name must be ASCII letters and digits"
  bad_action      | "the action must be claim, release, slew TARGET, filter NAME or expose"
  back_in_time    | "the time is earlier than that of this observer's previous command"
}

pub data BadLine { number: Size, mistake: Mistake }

const byte_order_mark = "\u{feff}"
const separators = ascii_set(" \t")

// It takes bytes, so that a line that isn't UTF-8 is named in its turn, and a comment needn't be.
pub fn Script.read(contents: [u8]) -> Script {
  var script = Script {}
  unmarked = contents.strip_prefix(byte_order_mark) else contents
  for index, line in unmarked.replace("\r\n", "\n").replace("\r", "\n").lines() {
    script.add_line(line) catch mistake { fail BadLine { number: index + 1, mistake } }
  }

  script
}

fn Script.add_line(edit self, line: [u8]) {
  first = line.get(line.skip(0, separators)) else return
  if first == '#' { return }

  text = line.utf8() else fail Mistake.not_utf8
  words = text.split_in(separators).filter(word => not word.is_empty())
  [time, name, _, ..] = words else fail Mistake.too_short
  at = parse_span(time) else fail Mistake.bad_time
  if not name.bytes.all(byte => byte.is_letter() or byte.is_digit()) { fail Mistake.bad_name }
  action = @read_action(words[2..])

  client = @observers.position_or_insert(name, [])
  edit places = @observers.value_at(client)
  if places.last() is some(previous) and at < @cues[previous].at { fail Mistake.back_in_time }
  command = Command { client, number: places.size, action }
  places.push(@cues.size)
  @cues.push(Cue { at, command })
}

fn Script.read_action(edit self, words: [Str]) -> Action {
  match words {
    ["claim"] => :claim
    ["release"] => :release
    ["slew", target] => :slew(@number_word(target))
    ["filter", name] => :filter(@number_word(name))
    ["expose"] => :expose
    else => fail Mistake.bad_action
  }
}

fn Script.number_word(edit self, word: Str) -> Word {
  @words.add(word)
  Word(u32(@words.position(word) else panic("the word has just been added")))
}

pub spec fn Script.commands(self) -> SpecSet<Command> { SpecSet.of(@cues.map(cue => cue.command)) }

pub fn Script.observer_count(self) -> Size { @observers.size }

// One of an observer's commands, counting from 0. Returns none after its last.
pub fn Script.cue(self, observer: Observer, number: Size) -> Cue? {
  claim if result is some(cue) { @commands().has(cue.command) and cue.command.sent == 0s }

  @cues[try @observers.value_at(observer).get(number)]
}

pub fn Script.name_of(self, observer: Observer) -> Str { @observers.key_at(observer) }

pub fn Script.spell(self, word: Word) -> Str { @words.key_at(Int(u32(word))) }
