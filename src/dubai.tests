fn shown(text: Str) -> Text? { Time.read(text).map(read => "{read}") }

test "a time with no offset is on Dubai's clock" {
  written = each("2026-03-01 14:30", "2026-03-01T14:30:00", "2026-03-01T10:30:00Z")
  expect Time.read(written)?.moment == time.parse("2026-03-01T14:30:00+04:00")
  expect shown(written) == "2026-03-01 14:30"
}

test "a fraction of a second is read alike, with or without an offset" {
  fraction = each("5", "123", "000900", "999999", "1234567")
  expect Time.read("2026-03-01 14:30:00.{fraction}")?.moment
    == time.parse("2026-03-01T10:30:00.{fraction}Z")
}

test "the day changes at midnight in Dubai, and not in UTC" {
  expect shown("2026-03-01T19:59:59.999999Z") == "2026-03-01 23:59:59"
  expect shown("2026-03-01T20:00:00Z") == "2026-03-02 00:00"
  expect shown("1969-12-31T19:59:59.999999Z") == "1969-12-31 23:59:59"
}

test "what isn't a date with a time of day is refused" {
  expect Time.read(
    each(
      "",
      "2026-03-01",
      "2026-02-30 10:00",
      "01/03/2026 10:00",
      "2026-03-01 24:00",
      "2026-03-01 14",
      "2026-03-01 14:",
      "2026-03-01 14:30+04",
      "2026-03-01 14:30.5",
    )
  ) is none
}

test "a time has to be within Dubai's calendar" {
  expect shown("9999-12-31 23:59") == "9999-12-31 23:59"
  expect shown("0000-01-01 00:00") == "0000-01-01 00:00"
  expect Time.read("9999-12-31T20:00:00Z") is none
}

test "a day ends just before the next one starts" (day: Day) {
  end = Time.end_of(date(day))
  expect Time.of(end.moment) == end
  expect Time.of(end.moment + 1us)?.day == Day.of(day + 1)
}

test "no time comes after the latest" {
  expect Time.of(Time.latest().moment) == Time.latest()
  expect Time.of(Time.latest().moment + 1us) is none
}
