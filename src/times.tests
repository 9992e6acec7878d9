test "each way to write a time" {
  text = each(
    "202701070900",
    "20270107090000",
    "20270107T0900",
    "20270107.090000Z",
    "20270107_1000+0100",
    "20270106-233000-0930",
  )

  expect parse_time(text) == time.parse("2027-01-07T09:00:00Z")
}

expect parse_time("20270107090059") == time.parse("2027-01-07T09:00:59Z")

test "a time that doesn't exist or is cut short is refused" {
  text = each(
    "",
    "20270107",
    "2027010709",
    "2027010709001",
    "202702290900",
    "202701072400",
    "20270107090061",
    "202701070900+01",
    "202701070900+1500",
    "202701070900-0915",
    "202701070900Zx",
  )

  expect parse_time(text) is none
}

expect [0s, 15m, 90m, 72h + 5s].map(format_duration) == ["0s", "15m", "1h30m", "72h5s"]

test "local times, as summer time ends" {
  berlin = zone.parse_posix("CET-1CEST,M3.5.0,M10.5.0/3") else panic("the rule is valid")
  now = each("00:45", "01:45")
  clock = NameClock.local(berlin, time.parse("2026-10-25T{now}:00Z") else panic("it's a time"))
  expect parse_time("202610250130", clock) == time.parse("2026-10-24T23:30:00Z")
  expect parse_time("202610250130Z", clock) == time.parse("2026-10-25T01:30:00Z")
  expect parse_time("202610250245", clock) == time.parse("2026-10-25T{now}:00Z")
}

test "a printed time reads back, even from beyond the years that can be printed" {
  name = each("20270107090059", "196912312359", "000001010000+0100", "999912312359-0100")
  moment = parse_time(name) else panic("that's a time")
  expect parse_printed(format_time(moment)) == as_printed(moment)
}

expect parse_printed(each("2027-01-07T10:00:00+01:00", "2027-01-07T09:00:00.5Z", "")) is none
