// Reads a line as a command. Every number's range is checked here.
import ./tower { Tap }

pub type Command = describe_tap(Tap)

pub type ParseError = unknown_command | bad_argument(usage: Text)

pub fn parse(line: [u8]) -> Command {
  words = (line.utf8() else fail ParseError.unknown_command).words().list()
  verb = words.first() else fail ParseError.unknown_command
  arguments = words[1..]
  match verb {
    "tap" => :describe_tap(parse_tap(arguments))
    else => fail ParseError.unknown_command
  }
}

fn parse_tap(arguments: [Str]) -> Tap {
  if arguments is [word] and tower.find_tap(word) is some(tap) { return tap }
  fail ParseError.bad_argument("give a tap from N1A to W6D")
}
