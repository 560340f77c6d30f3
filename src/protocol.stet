// Reads the lines that a console sends. README.md lists them.
import ./craft { Action, Degrees, Frames, Levels }
import ./minutes { Minute }
import ./records { Outcome, Report, StepId }
import ./sequences { Cue, Sequence }
import ./timeline { Delay, Speed }

pub const usage = "ADD H:MM turn DEGREES|photo FRAMES|sample,"
  + " SEQUENCE H:MM and 2 to 20 of those steps with commas and any wait MINUTES between them,"
  + " MOVE STEP H:MM, DROP STEP,"
  + " REPORT H:MM done|failed|idle BATTERY FREE, DELAY H:MM, SPEED N, SKIP H:MM"

type Wait = Int where 1 <= it <= 60

pub type Command =
  | add(at: Minute, action: Action)
  | sequence(at: Minute, cues: Sequence)
  | move(id: StepId, to: Minute)
  | drop(id: StepId)
  | report(at: Minute, report: Report)
  | delay(Delay)
  | speed(Speed)
  | skip(to: Minute)

// Returns the token in a LOGIN line.
pub fn parse_login(line: [u8]) -> Str? {
  (verb, token) = (try line.utf8()).trim().cut(' ')
  if verb.equals_no_case_ascii("login") { (try token).trim() } else { none }
}

pub fn parse_command(line: [u8]) -> Command? {
  text = (try line.utf8()).lower_ascii()
  words = text.words().list()
  match words {
    ["add", at, ..] => :add(try minutes.parse(at), try parse_action(words[2..]))
    ["sequence", at, ..] =>
      :sequence(try minutes.parse(at), try parse_sequence(words[2..].join(" ")))
    ["move", id, to] => :move(try StepId.of(try id.to_int()), try minutes.parse(to))
    ["drop", id] => :drop(try StepId.of(try id.to_int()))
    ["report", at, outcome, battery, free_memory] =>
      :report(try minutes.parse(at), try parse_report(outcome, battery, free_memory))
    ["delay", delay] => :delay(try Delay.of(try minutes.parse(delay)))
    ["speed", speed] => :speed(try Speed.of(try speed.to_int()))
    ["skip", to] => :skip(try minutes.parse(to))
    else => none
  }
}

fn parse_sequence(items: Str) -> Sequence? {
  var cues = List<Cue>(), offset = 0, follows_step = false
  for item in items.split(',') {
    words = item.words().list()
    if words is ["wait", length] {
      if not follows_step { return none }
      offset += try Wait.of(try length.to_int())
      follows_step = false
    } else {
      cues.push(Cue { offset, action: try parse_action(words) })
      offset += 1
      follows_step = true
    }
  }

  if follows_step { Sequence.of(cues) } else { none }
}

fn parse_action(words: [Str]) -> Action? {
  match words {
    ["turn", degrees] => :turn(try Degrees.of(try degrees.to_int()))
    ["photo", frames] => :photo(try Frames.of(try frames.to_int()))
    ["sample"] => :sample
    else => none
  }
}

fn parse_report(outcome: Str, battery: Str, free_memory: Str) -> Report? {
  levels = Levels { battery: try battery.to_int(), free_memory: try free_memory.to_int() }
  if not levels.are_possible() { return none }
  Report { outcome: try Outcome.from_name(outcome), levels }
}
