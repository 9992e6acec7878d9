// What a line of the report says was lost, and whether one such loss covers another.
import ./counter { Span, covers }
import ./names { Stamp }

// A pause is one before a restart.
pub type Form = gap | pause | lap | silence

// A gap lists `numbers`, and `if_restart` too if it has a second reading. A silence has its "since"
// file as both `before` and `after`.
pub data Loss {
  form: Form,
  before: Stamp,
  after: Stamp,
  numbers: List<Span> = [],
  if_restart: List<Span> = [],
}

const longest_period = 365 * 24h

// Times that go back, or that leap by years, come from a wrong clock.
pub fn Loss.has_period(self) -> Bool {
  @form is not :silence and 0s <= @after.time - @before.time <= longest_period
}

// Whether `other` is this loss, or what could be left of it once some files were fetched again.
pub fn Loss.covers(self, other: Loss) -> Bool {
  is_within = if @has_period() {
    @before.time <= other.before.time <= @after.time
      and @before.time <= other.after.time <= @after.time
  } else {
    other.before == @before and other.after == @after
  }

  other.form == @form
    and is_within
    and other.numbers.all(span => @lists_all(span))
    and other.if_restart.all(span => @lists_all(span))
}

fn Loss.lists_all(self, wanted: Span) -> Bool {
  var next: Int = wanted.low
  while next <= wanted.high {
    span = @numbers.first_where(span => span.low <= next <= span.high)
      else @if_restart.first_where(span => span.low <= next <= span.high)
      else return false
    next = span.high + 1
  }

  true
}
