// Reads the file of --accept, whose entries are lines that were copied from earlier reports.
import scan { Scanner }
import unicode
import ./counter { Counter, Span }
import ./losses { Loss }
import ./names { Stamp }
import ./times

// `switch` is a name as the report prints it.
pub data Entry { line_number: Int, switch: Text, loss: Loss, reason: Text? }

// A switch's name and a reason can both have an entry's words in them, so there may be several ways
// to read one line. These are in order of the name's length.
pub type Readings = List<Entry> where it.size > 0

pub data BadLine { line_number: Int }

pub fn parse(text: Str) -> List<Readings> {
  var entries = List<Readings>()
  for at, untrimmed in text.lines() {
    line = unicode.trim(untrimmed)
    if line.is_empty() or line.starts_with("#") { continue }

    readings = readings_of(line, at + 1)
    if readings.is_empty() { fail BadLine { line_number: at + 1 } }
    entries.push(readings)
  }

  entries
}

// The longest name that's a switch's wins, so that a line which was copied from a switch with a
// forged name isn't taken for another switch's with a reason.
pub fn choose(readings: Readings, switches: Set<Text>) -> Entry {
  readings.last_where(entry => switches.has(entry.switch)) else readings[0]
}

// The name begins in a fixed column, and any spaces after that are a part of it.
const name_column = "accepted ".size

fn readings_of(line: Str, line_number: Int) -> List<Entry> {
  var readings = List<Entry>()
  kind = line.first_bytes(name_column)
  for name_end in name_column + 1..line.size {
    if line[name_end] != ':' { continue }
    var words = scan.new(line[name_end..])
    loss = read_loss(edit words, kind) else continue
    reason = reason_in(line[name_end + words.offset()..]) else continue
    readings.push(Entry {
      line_number,
      switch: line[kind.size..name_end],
      loss,
      reason: if reason.is_empty() { none } else { reason },
    })
  }

  readings
}

// Returns none unless the rest of a line is empty or a reason. It has been trimmed already.
fn reason_in(rest: Str) -> Str? {
  if rest.is_empty() { return rest }
  (space, after_mark) = rest.cut_text(" #")
  reason = try after_mark
  is_marked = unicode.trim(space).is_empty() and (reason.is_empty() or reason.starts_with(" "))
  if is_marked { unicode.trim(reason) } else { none }
}

fn read_loss(edit words: Scanner, kind: Str) -> Loss? {
  if kind == "silent   " {
    if not (words.eat(": nothing for ") and skip_duration(edit words)) { return none }
    since = try read_stamp(edit words, ", since ")
    return Loss { form: :silence, before: since, after: since }
  }

  before = try read_stamp(edit words, ": between ")
  after = try read_stamp(edit words, " and ")
  gap = Loss { form: :gap, before, after }
  if kind == "missing  " and words.eat(": ") {
    _ = words.eat("the switch restarted and ")
    Loss { ..gap, numbers: try read_missing(edit words) }
  } else if kind == "unclear  " and words.eat(": either the switch was down, or files from ") {
    _ = try read_number(edit words)
    if words.eat(" on are missing") { Loss { form: :pause, before, after } } else { none }
  } else if kind == "unclear  " and words.eat(": either ") {
    numbers = try read_missing(edit words)
    if not words.eat(", or the switch restarted") { return none }
    if_restart: List<Span> = if words.eat(" and ") { try read_missing(edit words) } else { [] }
    Loss { ..gap, numbers, if_restart }
  } else if kind == "lap      "
      and words.eat(": there was time to lose a whole lap of the counter unseen") {
    Loss { form: :lap, before, after }
  } else {
    none
  }
}

// Reads "0042 is missing" or "9999, 0001-0002 (3 files) are missing".
fn read_missing(edit words: Scanner) -> List<Span>? {
  var spans = List<Span>(), count = 0
  while spans.is_empty() or words.eat(", ") {
    low = try read_number(edit words)
    high = if words.eat("-") { try read_number(edit words) } else { low }
    if high < low { return none }
    spans.push(Span { low, high })
    count = try count.checked_add(high - low + 1)
  }

  ending = if count == 1 { " is missing" } else { " ({count} files) are missing" }
  if words.eat(ending) { spans } else { none }
}

fn read_stamp(edit words: Scanner, lead_in: Str) -> Stamp? {
  if not words.eat(lead_in) { return none }
  counter = try read_number(edit words)
  if not words.eat(" (") { return none }
  time = try times.parse_printed(words.eat_until(')'))
  if words.eat(")") { Stamp { time, counter } } else { none }
}

const digits = ascii_set("0123456789")

fn read_number(edit words: Scanner) -> Counter? {
  Counter.of(try words.eat_while(digits).parse_digits(10))
}

// Returns false unless a duration such as 1h30m comes next.
fn skip_duration(edit words: Scanner) -> Bool {
  var rest = words.eat_until(',')
  if rest.is_empty() { return false }
  for unit in ["h", "m", "s"] {
    size = rest.skip(0, digits)
    if size > 0 and rest[size..].starts_with(unit) { rest = rest[size + 1..] }
  }

  rest.is_empty()
}
