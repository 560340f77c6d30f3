// Reads the lines that a console sends. README.md lists them.
import ./craft { Action, Degrees, Frames }
import ./minutes { Minute }

pub type Command = add(at: Minute, action: Action)

pub fn parse_command(line: [u8]) -> Command? {
  text = (try line.utf8()).lower_ascii()
  words = text.words().list()
  match words {
    ["add", at, ..] => :add(try minutes.parse(at), try parse_action(words[2..]))
    else => none
  }
}

fn parse_action(words: [Str]) -> Action? {
  match words {
    ["turn", degrees] => :turn(try Degrees.of(try degrees.to_int()))
    ["photo", frames] => :photo(try Frames.of(try frames.to_int()))
    ["sample"] => :sample
    else => none
  }
}
