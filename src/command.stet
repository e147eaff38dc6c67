// Reads a line as a command. Every number's range is checked here.
import ./plan { Plan }
import ./recording { Seconds }
import ./strength { Rating }
import ./tower { Tap }
import ./units { Angle, Speed, Tenths }

const default_seconds = 5

pub type Command =
  | describe_tap(Tap)
  | show_limit(Angle)
  | show_rating
  | set_rating(Rating)
  | status
  | set_speed(Speed)
  | set_angle(Angle)
  | wait
  | zero
  | record(Seconds)
  | set_blocked(tap: Tap, is_blocked: Bool)
  | sweep(Plan)
  | show_summary(number: Int?)
  | show_result(number: Int, angle: Angle)

pub type ParseError = unknown_command | bad_argument(usage: Text)

pub fn parse(line: [u8]) -> Command {
  words = (line.utf8() else fail ParseError.unknown_command).words().list()
  verb = words.first() else fail ParseError.unknown_command
  arguments = words[1..]
  match verb {
    "tap" => :describe_tap(parse_tap(arguments))
    "limit" => :show_limit(parse_angle(arguments))
    "rating" => if arguments.is_empty() {
      :show_rating
    } else {
      :set_rating(parse_rating(arguments))
    }
    "status" => without_arguments(:status, arguments)
    "speed" => :set_speed(parse_speed(arguments))
    "angle" => :set_angle(parse_angle(arguments))
    "wait" => without_arguments(:wait, arguments)
    "zero" => without_arguments(:zero, arguments)
    "record" => :record(parse_seconds(arguments))
    "block" => :set_blocked(parse_tap(arguments), true)
    "unblock" => :set_blocked(parse_tap(arguments), false)
    "sweep" => :sweep(parse_plan(arguments))
    "summary" => :show_summary(if arguments.is_empty() { none } else { parse_number(arguments) })
    "result" => :show_result(parse_number(arguments.first_items(1)), parse_angle(arguments[1..]))
    else => fail ParseError.unknown_command
  }
}

fn without_arguments(command: Command, arguments: [Str]) -> Command {
  if not arguments.is_empty() {
    fail ParseError.bad_argument("give nothing after the command")
  }

  command
}

fn parse_tap(arguments: [Str]) -> Tap {
  if arguments is [word] and tower.find_tap(word) is some(tap) { return tap }
  fail ParseError.bad_argument("give a tap from N1A to W6D")
}

fn parse_angle(arguments: [Str]) -> Angle {
  if parse_tenths(arguments) is some(tenths) and Angle.of(tenths) is some(angle) { return angle }
  fail ParseError.bad_argument("give an angle from 0 to 359.9 degrees, in steps of 0.1")
}

fn parse_speed(arguments: [Str]) -> Speed {
  if parse_tenths(arguments) is some(tenths) and Speed.of(tenths) is some(speed) { return speed }
  fail ParseError.bad_argument("give a speed from 0 to 30 m/s, in steps of 0.1")
}

fn parse_seconds(arguments: [Str]) -> Seconds {
  if arguments.is_empty() { return default_seconds }
  if arguments is [word] and word.to_int() is some(number) and Seconds.of(number) is some(seconds) {
    return seconds
  }

  fail ParseError.bad_argument("give a whole number of seconds from 1 to 300")
}

fn parse_rating(arguments: [Str]) -> Rating {
  if arguments is [word] and word.to_int() is some(number) and Rating.of(number) is some(rating) {
    return rating
  }

  fail ParseError.bad_argument("give a whole number of newtons from 1 to 60")
}

fn parse_plan(arguments: [Str]) -> Plan {
  [speed, from, to, step, ..] = arguments
    else fail ParseError.bad_argument("give a speed, two angles, a step and optionally the seconds")
  Plan.between(
    parse_speed([speed]),
    parse_angle([from]),
    parse_angle([to]),
    parse_angle([step]),
    parse_seconds(arguments[4..]),
  ) else fail ParseError.bad_argument("give a speed and a step above 0, and at most 360 directions")
}

fn parse_number(arguments: [Str]) -> Int {
  if arguments is [word] {
    if word.to_int() is some(number) and number >= 1 { return number }

    // One that's too large for an Int is still a whole number, and no sweep gets that far.
    digits = word.trim_prefix("+").bytes
    if digits.all(byte => byte.is_digit()) and digits.any(byte => byte != '0') {
      return Int.max_value()
    }
  }

  fail ParseError.bad_argument("give a sweep's number, which is a whole number from 1 up")
}

fn parse_tenths(arguments: [Str]) -> Int? {
  [word] = arguments else return none
  (try Tenths.read(word)).units
}
