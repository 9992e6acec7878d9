import ./made_up

fn stamp(counter: Int, minute: Int) -> Stamp {
  Stamp { time: Moment.epoch() + 1m * minute, counter }
}

fn between(form: Form, before: Stamp, after: Stamp) -> Loss { Loss { form, before, after } }

test "a period covers the times within it, ends included, of its own form" {
  form = each(Form.gap, Form.pause, Form.lap)
  entry = between(form, stamp(1, 10), stamp(9, 20))
  (from, to) = (each(9, 10, 15, 20, 21), each(9, 10, 15, 20, 21))
  other = each(Form.all)
  expect entry.covers(between(other, stamp(3, from), stamp(4, to)))
    == (other == form and from is 10..=20 and to is 10..=20)
}

test "times that go back, or are over 365 days apart, only cover the same neighbors" {
  year = 365 * 24 * 60
  (form, end) = (each(Form.gap, Form.pause, Form.lap), each(-1, 0, year, year + 1))
  entry = between(form, stamp(1, 0), stamp(9, end))
  expect entry.covers(entry)

  other = each(between(form, stamp(2, 0), stamp(9, end)), between(form, stamp(1, 0), stamp(8, end)))

  expect entry.covers(other) == (end == 0 or end == year)
  expect entry.covers(between(form, stamp(1, 0), stamp(9, 5))) == (end == year)
}

test "a silence only covers one since the same file" {
  since = stamp(each(41, 42), each(0, 15))
  expect between(:silence, stamp(42, 15), stamp(42, 15)).covers(between(:silence, since, since))
    == (since == stamp(42, 15))
}

type Digit = Int where 0 <= it <= 9
type Reading = List<(Digit, Digit)> where it.size <= 2

fn spans_of(reading: Reading) -> List<Span> {
  reading.map(((one, other)) => Span { low: min(one, other), high: max(one, other) })
}

fn gap(readings: (Reading, Reading)) -> Loss {
  Loss {
    ..between(:gap, stamp(1, 0), stamp(9, 20)),
    numbers: spans_of(readings.0),
    if_restart: spans_of(readings.1),
  }
}

fn Loss.listed(self) -> Set<Int> { Set.of(made_up.listed(@numbers + @if_restart)) }

test "a gap covers another if it lists all of its numbers, in either reading" (
  entry: (Reading, Reading),
  line: (Reading, Reading),
) {
  expect gap(entry).covers(gap(line)) == gap(entry).listed().has_all(gap(line).listed())
}

test "two readings may cover a span between them" {
  expect gap(([(4, 6)], [(1, 3)])).covers(gap(([(2, 5)], [])))
  expect not gap(([(4, 6)], [(1, 2)])).covers(gap(([(2, 5)], [])))
}
