test "an angle is read exactly, or not at all" {
  expect parse("limit 359.9") == :show_limit(3599)
  expect parse("  limit\t0 ") == :show_limit(0)
  expect parse("limit {each("100.00", "1e2")}") == :show_limit(1000)
  word = each(
    "",
    "360",
    "-0.1",
    "1.25",
    "1e999999999999",
    "1e-2",
    "nan",
    "north",
    "1 2",
    "99999999999999999999",
  )
  expect parse("limit {word}") fails :bad_argument(_)
}

test "a speed or a length is refused outside its range" {
  expect parse("speed 30") == :set_speed(300)
  expect parse("record") == :record(5)
  expect parse("record 300") == :record(300)
  line = each("speed", "speed -1", "speed 30.1", "record 0", "record 301", "record 1.5", "zero now")
  expect parse(line) fails :bad_argument(_)
}

test "a rating is a whole number from 1 to 60, written as a recording's seconds are" {
  expect parse("rating") == :show_rating
  expect (parse("rating 1"), parse("rating 60")) == (Command.set_rating(1), Command.set_rating(60))
  word = each("15", "015", "+15")
  expect parse("rating {word}") == :set_rating(15) and parse("record {word}") == :record(15)
  wrong = each("0", "61", "-1", "15.0", "1e1", "15 15", "15N", "99999999999999999999")
  expect parse("rating {wrong}") fails :bad_argument(_)
}

test "a sweep's numbers are written as for speed, angle and record" {
  expect Plan.between(205, 3400, 450, 225, 5).map(plan => Command.sweep(plan))
    == parse("sweep 20.5 340 45.0 22.5")
  expect parse("sweep 30 0 359.9 1 300") is :sweep(Plan { seconds: 300, directions: 360, .. })
  arguments = each(
    "",
    "20 0 90",
    "20 0 90 10 5 5",
    "30.1 0 90 10",
    "20 360 90 10",
    "20 0 360 10",
    "20 0 90 360",
    "20 0 90 -10",
    "20 0 90 0.05",
    "20 0 90 10 0",
    "20 0 90 10 301",
    "20 0 90 10 1.5",
  )
  expect parse("sweep {arguments}") fails :bad_argument(_)
}

test "a sweep's number is a whole number from 1 up, however large" {
  expect parse("summary") == :show_summary(none)
  expect parse("summary {each("1", "01", "+1")}") == :show_summary(1)
  expect parse("result 21 22.5") == :show_result(21, 225)
  expect parse("summary {each("", "+")}99999999999999999999") is :show_summary(some(_))
  word = each("0", "00", "-1", "+", "++1", "1.0", "1e1", "one", "-99999999999999999999", "1 1")
  expect parse(each("summary {word}", "result {word} 0")) fails :bad_argument(_)
}

test "a result needs a number and a direction" {
  expect parse(each("result", "result 1", "result 1 360", "result 1 0.05")) fails :bad_argument(_)
}

test "no line makes the parser panic" (line: List<u8>) {
  _ = parse(line) catch _ {}
}
