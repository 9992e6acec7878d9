fn fields(file_name: Str, pattern: Str = default_pattern) -> Text? {
  name = try (Pattern.parse(pattern) else panic("the pattern is valid")).read(file_name)
  "{name.switch} {name.stamp.counter.zero_pad(name.counter_digits)} {times.format_time(name.stamp.time)}"
}

test "the default pattern" {
  expect fields("LON_0042_202701070900.dat") == "LON 0042 2027-01-07T09:00:00Z"
  expect fields("Köln_01_7_20270107_100030+0100") == "Köln_01 7 2027-01-07T09:00:30Z"
}

test "other vendors' patterns" {
  expect fields("A20270107.1000+0100-1015+0100_MSC7_-_12.xml", `A{time}-*_{switch}_-_{counter}.xml`)
    == "MSC7 12 2027-01-07T09:00:00Z"

  // This counter looks like an offset.
  expect fields("202701070900-0100.LON", `{time}-{counter}.{switch}`)
    == "LON 0100 2027-01-07T09:00:00Z"
}

test "a name that doesn't match isn't read" {
  file_name = each(
    "README",
    "_0042_202701070900.dat",
    "LON__202701070900.dat",
    "LON_-1_202701070900.dat",
    "LON_0042_202713070900.dat",
    "LON_0042_2027010709001.dat",
    "LON_1234567890123456789_202701070900.dat",
  )

  expect fields(file_name) is none
}

test "a pattern needs each field once, with text between them" {
  pattern = each(
    "",
    `{switch}_{counter}`,
    `{switch}_{counter}_{time}_{time}`,
    `{switch}{counter}_{time}`,
    `*{switch}_{counter}_{time}`,
    `{switch}_{counter}_{time}.{kind}`,
  )

  expect Pattern.parse(pattern) is none
}

test "a name reads back as it was written" (switch: Text, counter: Counter, minutes: u16) {
  moment = Moment.epoch() + 1m * minutes
  digits = times.format_time(moment).replace("-", "").replace(":", "")
  pattern = Pattern.parse(default_pattern) else panic("the pattern is valid")
  expect pattern.read("s{switch}_{counter}_{digits}.dat") == Name {
    switch: "s{switch}",
    stamp: Stamp { time: moment, counter },
    counter_digits: "{counter}".size,
  }
}

test "a temporary name gives the fields of the real one" {
  switch = each("A", "lon.net", "lon.example.org")
  (form, stem, extension): (Str, Text, Str) = each(
    (`{switch}_{counter}_{time}`, "{switch}_0042_202701070900", each("", ".dat", ".xml.gz")),
    (`{switch}.{time}.{counter}`, "{switch}.202701070900.000042", each("", ".dat")),
    (`{counter}_{time}_{switch}`, "0042_202701070900_{switch}", each("", ".dat")),
  )

  real = stem + extension
  ending = each(".part", ".partial", ".filepart", ".tmp")
  temporary = each(real + ending, stem + ending, ".{real}", ".{real}{ending}", ".{real}.x7Qz1a")
  pattern = Pattern.parse(form + extension) else panic("the pattern is valid")
  expect is_temporary(temporary) and not is_temporary(real)
  expect pattern.read_temporary(temporary)?.switch == switch
  expect pattern.read_temporary(temporary) == pattern.read(real)
}

fn temporary_switch(file_name: Str, pattern: Str) -> Text? {
  (Pattern.parse(pattern) else panic("the pattern is valid")).read_temporary(file_name)?.switch
}

expect temporary_switch("A_0003_202701070930.tmp", `{switch}_{counter}_{time}.dat`) == "A"
expect temporary_switch(".0003_202701070930_lon.net", `{counter}_{time}_{switch}`) == "lon.net"
expect temporary_switch("A_0003_202701070930.tmp", `{switch}_{counter}_{time}.*`) == "A"
