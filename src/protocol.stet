// Reads the lines that a console sends. README.md lists them.
import ./craft { Action, Degrees, Frames }
import ./minutes { Minute }

pub const usage = "ADD H:MM turn DEGREES|photo FRAMES|sample"

pub type Command = add(at: Minute, action: Action)

// Returns the token in a LOGIN line.
pub fn parse_login(line: [u8]) -> Str? {
  (verb, token) = (try line.utf8()).trim().cut(' ')
  if verb.equals_no_case_ascii("login") { (try token).trim() } else { none }
}

pub fn parse_command(line: [u8]) -> Command? {
  text = (try line.utf8()).lower_ascii()
  words = text.words().list()
  match words {
    ["add", at, ..] => :add(try minutes.parse(at), try parse_action(words[2..]))
    else => none
  }
}

fn parse_action(words: [Str]) -> Action? {
  match words {
    ["turn", degrees] => :turn(try Degrees.of(try degrees.to_int()))
    ["photo", frames] => :photo(try Frames.of(try frames.to_int()))
    ["sample"] => :sample
    else => none
  }
}
