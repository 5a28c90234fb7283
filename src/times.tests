test "a clock time has hours, minutes and seconds" {
  expect parse_clock("18:27:10.4") == 66_430.4
  expect parse_clock("0:00:05") == 5
  expect clock_text(66_430.499) == "18:27:10.4"
}

test "what isn't a clock time is refused" {
  expect parse_clock(each("", "18:27", "24:00:00", "18:60:00", "18:27:60", "18:27:-1")) is none
  expect parse_clock(each("-1:00:00", "1:2:3:4", "99999999999999999999:00:00")) is none
}

test "a clock time reads back exactly" (time: TimeOfDay) {
  expect parse_clock(exact_clock_text(time)) == time
}

expect stopwatch_text(125.35) == "2:05.3"
expect long_stopwatch_text(3599.999) == "59:59.9" and long_stopwatch_text(3600) == "1:00:00.0"
expect seconds_text(0.001) == "0.1s" and seconds_text(10) == "10s"
expect signed_text(0) == "+0" and signed_text(-2.5) == "-2.5"
