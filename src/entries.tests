import ./made_up { time_of }

const between = "between 0041 (2027-01-07T09:00:00Z) and 0043 (2027-01-07T09:30:00Z)"
const one_missing = "missing  LON: {between}: 0042 is missing"

fn stamp(counter: Int, time: Str) -> Stamp { Stamp { time: time_of("20270107{time}"), counter } }

fn only_entry(text: Str) -> Entry {
  entries = parse(text)
  expect entries.size == 1 and entries[0].size == 1
  entries[0][0]
}

fn spans(ends: [(Int, Int)]) -> List<Span> { ends.map(((low, high)) => Span { low, high }) }

test "each form of line is read" {
  gap = Loss { form: :gap, before: stamp(41, "0900"), after: stamp(43, "0930") }
  expect only_entry(one_missing) == Entry {
    line_number: 1,
    switch: "LON",
    loss: Loss { ..gap, numbers: spans([(42, 42)]) },
    reason: none,
  }

  expect only_entry("missing  A: {between}: 9999, 1-000002 (3 files) are missing").loss
    == Loss { ..gap, numbers: spans([(9999, 9999), (1, 2)]) }
  expect only_entry("missing  A: {between}: the switch restarted and 0001 is missing").loss
    == Loss { ..gap, numbers: spans([(1, 1)]) }

  either = "unclear  A: {between}: either 0042 is missing, or the switch restarted"
  expect only_entry(either).loss == Loss { ..gap, numbers: spans([(42, 42)]) }
  expect only_entry("{either} and 0001-0042 (42 files) are missing").loss
    == Loss { ..gap, numbers: spans([(42, 42)]), if_restart: spans([(1, 42)]) }

  down = "unclear  A: {between}: either the switch was down, or files from 0042 on are missing"
  expect only_entry(down).loss == Loss { ..gap, form: :pause }

  lap = "lap      A: {between}: there was time to lose a whole lap of the counter unseen"
  expect only_entry(lap).loss == Loss { ..gap, form: :lap }

  lasted = each("1h", "46m", "72h5s", "1h2m3s")
  expect only_entry("silent   A: nothing for {lasted}, since 0041 (2027-01-07T09:00:00Z)").loss
    == Loss { form: :silence, before: gap.before, after: gap.before }
}

test "blank lines, comments and white space are skipped, and still counted" {
  expect parse(each("", "\n", " \t\r\n", "# note", "  #note\r", "\u{feff}# note")).is_empty()
  expect only_entry("# note\r\n\r\n \t{one_missing} \r").line_number == 3
}

test "a reason is all that follows the mark" {
  expect only_entry("{one_missing} # disk failed").reason == "disk failed"
  expect only_entry("{one_missing}\t  #  \tticket # 5: disk \r\n").reason == "ticket # 5: disk"
  expect only_entry(one_missing + each(" #", " # ", " # \r\n")).reason is none
}

test "any other line is refused, by its number" {
  bad = each(
    "LON",
    "1 switch, 1 problem",
    "switch   LON: 5 files, every 15m, counter 0001-9999, 0 wraparounds",
    "accepted LON: {between}: 0042 is missing",
    "awaited  LON: {between}: 0042 is not here yet",
    "restart  LON: {between}: the switch restarted",
    "missing  LON: {between}: the switch restarted",
    "missing  LON: {between}: 0042 is not here yet",
    "missing  LON: {between}: either 0042 is missing, or the switch restarted",
    "unclear  LON: {between}: 0042 is missing",
    "lap      LON: {between}: 0042 is missing",
    "silent   LON: {between}: 0042 is missing",
    "missing LON: {between}: 0042 is missing",
    "missing  : {between}: 0042 is missing",
    "missing  LON: {between}: 0042-0420 (2 files) are missing",
    "missing  LON: {between}: 0043-0042 (0 files) are missing",
    "missing  LON: {between}: 1000000000000000000 is missing",
    "missing  LON: {between}: {"0-999999999999999999, ".repeat(10)}1 (1 files) are missing",
    "silent   LON: nothing for {each("", "ages", "1m1h", "h")}, since 1 (2027-01-07T09:00:00Z)",
    one_missing.replace("01-07T09:30", "02-30T09:30"),
    one_missing + each(" disk failed", "# disk failed", " #disk failed", " too # disk failed"),
  )

  expect parse("# note\n\n{one_missing}\n{bad}\nalso bad\n") fails BadLine { line_number: 4 }
}

test "a line that's cut short is refused" {
  expect parse(one_missing[..each(1..one_missing.size)]) fails BadLine { line_number: 1 }
}

test "a switch may have any name" {
  name = each(" LON", "LON ", "#1", "a # b", "a: b", ":", "Zürich", "a: between 1 (")
  entry = only_entry("missing  {name}: {between}: 0042 is missing # why")
  expect entry.switch == name and entry.reason == "why"
}

test "a line that reads two ways is for the longest name that has files" {
  forged = "LON: {between}: 0042 is missing # PAR"
  readings = parse("missing  {forged}: {between}: 0042 is missing")[0]
  expect choose(readings, Set.of<Text>(["LON", forged])).switch == forged
  expect choose(readings, Set.of<Text>(["LON"])).reason == "PAR: {between}: 0042 is missing"
  expect choose(readings, Set()).switch == "LON"
}

test "a damaged line is read or refused, and never crashes" (at: u8, cut: u8, added: Text) {
  start = at % one_missing.size
  text = one_missing[..start] + added + one_missing[min(start + cut, one_missing.size)..]
  _ = parse(text) catch BadLine { .. } { return }
}
