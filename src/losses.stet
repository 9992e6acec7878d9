// What a line of the report says was lost, and whether one such loss covers another.
import ./audit { Link }
import ./counter { Span, covers }
import ./names { Stamp }
import ./times { as_printed }

// A pause is one before a restart.
pub type Form = gap | pause | lap | silence

// A gap lists `numbers`, and `if_restart` too if it has a second reading. A silence has its "since"
// file as both `before` and `after`.
pub data Loss {
  form: Form,
  before: Stamp,
  after: Stamp,
  numbers: List<Span> = [],
  if_restart: List<Span> = [],
}

pub fn Loss.gap_of(link: Link) -> Loss {
  gap = Loss.between(:gap, link.before, link.after)
  match link.step {
    :next | :wraparound => gap
    :loss(numbers) | :restart(numbers) => Loss { ..gap, numbers }
    :loss_or_restart(numbers, if_restart) => Loss { ..gap, numbers, if_restart }
  }
}

pub fn Loss.between(form: Form, before: Stamp, after: Stamp) -> Loss {
  Loss { form, before: printed_stamp(before), after: printed_stamp(after) }
}

// An entry only knows a file by what was printed of it.
fn printed_stamp(stamp: Stamp) -> Stamp { Stamp { ..stamp, time: as_printed(stamp.time) } }

const longest_period = 365 * 24h

// Times that go back, or that leap by years, come from a wrong clock.
pub fn Loss.has_period(self) -> Bool {
  @form is not :silence and 0s <= @after.time - @before.time <= longest_period
}

// Whether `other` is this loss, or what could be left of it once some files were fetched again.
pub fn Loss.covers(self, other: Loss) -> Bool {
  claim result == meets_terms(self, other)

  is_within = if @has_period() {
    @before.time <= other.before.time <= @after.time
      and @before.time <= other.after.time <= @after.time
  } else {
    other.before == @before and other.after == @after
  }

  other.form == @form
    and is_within
    and other.numbers.all(span => @lists_all(span))
    and other.if_restart.all(span => @lists_all(span))
}

// The terms on which an entry accepts a line of its own switch, as README.md gives them.
pub spec fn meets_terms(entry: Loss, line: Loss) -> Bool {
  (from, to) = (entry.before.time, entry.after.time)
  is_in_time = if entry.form is :silence or to < from or to - from > 365 * 24h {
    line.before == entry.before and line.after == entry.after
  } else {
    from <= line.before.time <= to and from <= line.after.time <= to
  }

  line.form == entry.form
    and is_in_time
    and every number: Int { not line.lists(number) or entry.lists(number) }
}

spec fn Loss.lists(self, number: Int) -> Bool {
  covers(@numbers, number) or covers(@if_restart, number)
}

fn Loss.lists_all(self, wanted: Span) -> Bool {
  claim result == every number in wanted.low..=wanted.high { @lists(number) }

  var next: Int = wanted.low
  while next <= wanted.high {
    span = @numbers.first_where(span => span.low <= next <= span.high)
      else @if_restart.first_where(span => span.low <= next <= span.high)
      else return false
    next = span.high + 1
  }

  true
}
