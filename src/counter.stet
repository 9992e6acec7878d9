// A switch's counter, which runs from its first number to its last and then starts over.

pub const max_digits = 18  // Any number of this many digits fits in an Int, even when doubled.

pub type Counter = Int where 0 <= it <= 999_999_999_999_999_999

pub data Range { first: Counter, last: Counter } where first < last

// The numbers from `low` to `high`, including both.
pub data Span { low: Counter, high: Counter } where low <= high

pub fn Span.size(self) -> Int { @high - @low + 1 }

pub spec fn covers(spans: [Span], number: Int) -> Bool {
  any span in spans { span.low <= number <= span.high }
}

pub fn Range.size(self) -> Int { @last - @first + 1 }

pub fn Range.has(self, number: Counter) -> Bool { @first <= number <= @last }

// Returns how many times the counter ticks to get from one number to another, which is 0 if they're
// the same.
pub fn Range.ticks(self, from: Counter, to: Counter) -> Int {
  require @has(from), @has(to)
  claim 0 <= result < @size()
  claim from + result == to or from + result == to + @size()

  if from <= to { to - from } else { to - from + @size() }
}

// Returns the numbers that the counter passes after `from` and before it next shows `to`.
pub fn Range.between(self, from: Counter, to: Counter) -> List<Span> {
  require @has(from), @has(to)
  claim every number: Int { covers(result, number) == is_between(self, from, to, number) }
  claim result.sum(span => span.size()) == @count_between(from, to)

  if from < to { spans_of(from + 1, to - 1) } else { spans_of(from + 1, @last) + @before(to) }
}

pub spec fn is_between(range: Range, from: Int, to: Int, number: Int) -> Bool {
  if from < to {
    from < number < to
  } else {
    from < number <= range.last or range.first <= number < to
  }
}

pub fn Range.count_between(self, from: Counter, to: Counter) -> Int {
  require @has(from), @has(to)

  if from == to { @size() - 1 } else { @ticks(from, to) - 1 }
}

// Returns the fewest files that are lost between two numbers, with a restart or without.
pub fn Range.fewest_lost(self, from: Counter, to: Counter) -> Int {
  require @has(from), @has(to)

  min(@count_between(from, to), to - @first)
}

pub fn Range.previous(self, number: Counter) -> Counter {
  require @has(number)

  if number == @first { @last } else { number - 1 }
}

// Returns the numbers that a counter that has just restarted passes before it shows `to`.
pub fn Range.before(self, to: Counter) -> List<Span> {
  claim every number: Int { covers(result, number) == (@first <= number < to) }

  spans_of(@first, to - 1)
}

fn spans_of(low: Int, high: Int) -> List<Span> {
  if low <= high { [Span { low, high }] } else { [] }
}

// Guesses a switch's range from the most digits that its names gave the counter. Four digits mean 1
// to 9999, or 0 to 9999 if it has been seen to use 0.
pub fn guess_range(digits: Int, uses_zero: Bool) -> Range {
  require 1 <= digits <= max_digits

  Range { first: if uses_zero { 0 } else { 1 }, last: 10.pow(digits) - 1 }
}

// A range that the operator gave, for one switch or else for all.
pub data RangeRule { switch: Text?, range: Range }

// Reads FIRST-LAST or SWITCH=FIRST-LAST.
pub fn RangeRule.parse(text: Str) -> RangeRule? {
  (name, after_name) = text.cut_last('=')
  (first_digits, last_digits) = (after_name else text).cut('-')
  first = try Counter.of(try first_digits.parse_digits(10))
  last = try Counter.of(try (try last_digits).parse_digits(10))
  if first >= last { return none }
  RangeRule { switch: after_name.map(_ => Text(name)), range: Range { first, last } }
}

// A rule that names the switch wins over one for all.
pub fn given_range(rules: [RangeRule], switch: Str) -> Range? {
  named = rules.last_where(rule => rule.switch is some(name) and name == switch)
  (named else rules.last_where(rule => rule.switch is none))?.range
}
