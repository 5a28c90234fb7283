test "an offset is hours, and then optional minutes and seconds" {
  (written, offset) = each(
    ("+2", Seconds(7200)),
    ("-5:30", Seconds(-19_800)),
    ("+0:00:01.5", Seconds(1.5)),
    ("-0:00:01.2", Seconds(-1.2)),
    ("-0:30", Seconds(-1800)),
    ("+13:59:59.999", Seconds(50_399.999)),
    ("+1:00:00.05", Seconds(3600.05)),
    ("+14", Seconds(50_400)),
    ("-14", Seconds(-50_400)),
    ("+0", Seconds(0)),
  )

  expect parse(written) == offset and text(offset) == written
  expect parse(written.trim_prefix("+")) == offset
}

expect parse("+02:00:00.000") == 7200 and parse("-0") == 0 and parse("5:3") == 18_180

test "an offset in any other form, or past 14 hours, is refused" {
  expect parse(
    each(
      "",
      "+",
      "-",
      "two",
      "+ 2",
      "++2",
      "+-2",
      "-+2",
      "--2",
      "+2:",
      ":30",
      "+2::",
      "1:2:3:4",
      "+2:60",
      "+5.5",
      "+5:30.5",
      "+2:-1",
      "+2:+1",
      "0:00:60",
      "0:00:+1",
      "0:00:-0",
      "0:00:1e1",
      "0:00:01.",
      "0:00:.5",
      "0:00:01.-5",
      "0:00:01.0005",
      "+15",
      "-14:00:01",
      "+14:00:00.001",
      "9223372036854775807",
      "99999999999999999999",
    )
  ) is none
}

test "an offset reads back exactly" (offset: UtcOffset) { expect parse(text(offset)) == offset }
