// Reads the switch, the counter and the time from a file's name, by the operator's pattern.
import ./counter { Counter, max_digits }
import ./times { NameClock }

// What tells one of a switch's files from another.
pub data Stamp { time: Moment, counter: Counter }

pub data Name { switch: Text, stamp: Stamp, counter_digits: Int }

pub const default_pattern = `{switch}_{counter}_{time}*`

pub type Pattern { parts: List<Part>, clock: NameClock }

type Part = literal(Text) | switch | counter | time | anything

// Returns none unless the pattern has each of the three fields once, with text between them.
pub fn Pattern.parse(text: Str, take clock: NameClock = :utc) -> Pattern? {
  var parts = List<Part>(), rest = text
  while not rest.is_empty() {
    (part, size) = try first_part(rest)
    if parts.last() is some(previous) and not may_follow(previous, part) { return none }

    parts.push(part)
    rest = rest[size..]
  }

  fields: [Part; 3] = [:switch, :counter, :time]
  if fields.all(field => parts.count(part => part == field) == 1) {
    Pattern { parts, clock }
  } else {
    none
  }
}

// Without text between two parts, there would be no telling where the first one ends.
table may_follow(previous: Part, next: Part) -> Bool {
  :literal(_) | _           => true
  _           | :literal(_) => true
  :time       | :anything   => true
  _           | _           => false
}

const special = ascii_set("\{*")

fn first_part(text: Str) -> (Part, Int)? {
  if text.starts_with("*") { return (:anything, 1) }
  if text.starts_with(`{switch}`) { return (:switch, `{switch}`.size) }
  if text.starts_with(`{counter}`) { return (:counter, `{counter}`.size) }
  if text.starts_with(`{time}`) { return (:time, `{time}`.size) }

  size = text.find_in(special) else text.size
  if size == 0 { none } else { (:literal(text[..size]), size) }
}

pub fn Pattern.read(self, file_name: Str) -> Name? {
  var name = Name {
    switch: "",
    stamp: Stamp { time: Moment.epoch(), counter: 0 },
    counter_digits: 0,
  }

  if @matches(@parts, file_name, edit name) { name } else { none }
}

const temporary_endings: List<Text> = [".part", ".partial", ".filepart", ".tmp"]

fn has_temporary_ending(file_name: Str) -> Bool {
  temporary_endings.any(ending => file_name.ends_with(ending))
}

// Whether it's a name that transfer programs use until a file is complete.
pub fn is_temporary(file_name: Str) -> Bool {
  file_name.starts_with(".") or has_temporary_ending(file_name)
}

// Reads the name that a file will have, from NAME.part, .NAME or rsync's .NAME.XXXXXX. The .part
// may stand in place of the extension.
pub fn Pattern.read_temporary(self, file_name: Str) -> Name? {
  visible = file_name.trim_prefix(".")
  (stem, ending) = visible.cut_last('.')
  if has_temporary_ending(visible) {
    return @read(stem) else @read(stem + @extension()) else @read(visible)
  }

  // Any other ending may belong to the name, as in a switch called lon.net.
  if ending?.size == "XXXXXX".size {
    @read(stem) else @read(visible)
  } else {
    @read(visible) else @read(stem)
  }
}

// Returns what the pattern ends with, such as .dat, or else nothing.
fn Pattern.extension(self) -> Str {
  some(:literal(literal)) = @parts.last() else return ""
  literal[literal.find_or_end('.')..]
}

const decimal_digits = ascii_set("0123456789")

// Each field of `name` is filled in once all that follows it has matched.
fn Pattern.matches(self, parts: [Part], text: Str, edit name: Name) -> Bool {
  part = parts.first() else return text.is_empty()
  later = parts[1..]
  match part {
    :literal(literal) =>
      text.strip_prefix(literal) is some(rest) and @matches(later, rest, edit name)
    :anything => later.is_empty() or @shortest_match(later, text, 0, edit name) is not none
    :switch => {
      size = @shortest_match(later, text, 1, edit name) else return false
      name.switch = text[..size]
      true
    }
    :counter => {
      size = text.skip(0, decimal_digits)
      if size > max_digits { return false }
      number = text[..size].parse_digits(10) else return false
      if not @matches(later, text[size..], edit name) { return false }
      name.stamp.counter = Counter.of(number) else panic("18 digits fit in a counter")
      name.counter_digits = size
      true
    }
    :time => {
      for size in reverse 1..=min(text.size, times.max_time_bytes) {
        rest = text.slice(size, text.size) else continue
        if rest.get(0) is some(byte) and byte.is_digit() { continue }
        moment = times.parse_time(text[..size], @clock) else continue
        if @matches(later, rest, edit name) {
          name.stamp.time = moment
          return true
        }
      }

      false
    }
  }
}

// Returns the fewest bytes to pass over, so that the parts match the rest of the text.
fn Pattern.shortest_match(self, parts: [Part], text: Str, at_least: Int, edit name: Name) -> Int? {
  for size in at_least..=text.size {
    rest = text.slice(size, text.size) else continue  // This is inside a character.
    if @matches(parts, rest, edit name) { return size }
  }

  none
}
