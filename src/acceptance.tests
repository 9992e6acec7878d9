import random
import ./counter { Range }
import ./made_up {
  Event, Findings, Written, arrived, findings_of, listed, play, time_of, timing_at,
}

const start = time_of("202701010000")

fn report_of(switches: [(Text, List<Stamp>)], range: Range) -> Findings {
  findings_of(switches, range, timing_at(start + 1000 * 24h))
}

// The switch writes a file every 15 minutes, and is about to wrap around.
fn written_in(events: [Event<12>], range: Range) -> List<Written> {
  opening: List<Event<12>> = [:deliver(3)]
  play(opening + events, range, Stamp { time: start, counter: range.last - 5 })
}

fn delivered(events: [Event<12>], range: Range) -> List<Stamp> {
  arrived(written_in(events, range))
}

test "a line that can be accepted reads back as its loss, and no other line is an entry" (
  events: List<Event<12>>,
) {
  range = Range { first: 1, last: each(9, 9999) }
  for line in report_of([("LON", delivered(events, range))], range).lines() {
    if line.loss is some(loss) {
      expect entries.parse(line.printed())
        == [[entries.Entry { line_number: 1, switch: "LON", loss, reason: none }]]
    } else {
      expect entries.parse(line.printed()) fails entries.BadLine { line_number: 1 }
    }
  }
}

fn Findings.copied_lines(self) -> List<Text> {
  @lines()
    .filter(line => line.kind is :missing | :unclear | :lap | :silent)
    .map(line => line.printed())
}

fn check_all_accepted(findings: Findings) {
  after = findings.with_entries(findings.copied_lines().join(""))
  expect after.lines.size == findings.lines().size
  for at, line in findings.lines() {
    is_copied = line.kind is :missing | :unclear | :lap | :silent
    expect after.lines[at].printed()
      == if is_copied { "accepted" + line.printed()[8..] } else { line.printed() }
  }
}

test "every line that's copied is accepted, and nothing else changes" (
  switches: List<(Text, List<Event<12>>)>,
) {
  range = Range { first: 1, last: each(9, 9999) }
  named =
    Map.of(switches.first_items(3), ((name, events)) => (name + "x", delivered(events, range)))
  check_all_accepted(report_of(named.map((name, stamps) => (name, stamps)), range))
}

test "a copied line is accepted though its times are before the years that can be printed" {
  first = time_of("000001010000+0100")
  stamps = [1, 3, 4].map(counter => Stamp { time: first + 15m * (counter - 1), counter })
  findings = report_of([("LON", stamps)], Range { first: 1, last: 9999 })
  expect findings.copied_lines().size == 2
  check_all_accepted(findings)
}

test "a copied silence is accepted though it's since a file that reuses a number" {
  stamps = [(1, 0), (2, 15), (3, 30), (4, 45), (4, 50)].map(((counter, minute)) => {
    Stamp { time: start + 1m * minute, counter }
  })

  findings = report_of([("LON", stamps)], Range { first: 1, last: 9999 })
  expect findings.lines().map(line => line.kind) == [:switch, :conflict, :silent]
  check_all_accepted(findings)
}

// These check what's accepted against a slow model of the rules, which shares no code with them.

fn numbers_in(spans: [Span]) -> Set<Int> { Set.of(listed(spans)) }

fn meets_terms_slowly(entry: Loss, line: Loss) -> Bool {
  if entry.form != line.form { return false }
  if entry.form is :silence { return entry.before == line.before }

  (from, to) = (entry.before.time, entry.after.time)
  is_in_time = if to < from or to > from + 365 * 24h {
    (entry.before, entry.after) == (line.before, line.after)
  } else {
    [line.before.time, line.after.time].all(time => from <= time <= to)
  }

  is_in_time
    and numbers_in(entry.numbers + entry.if_restart)
      .has_all(numbers_in(line.numbers + line.if_restart))
}

// Returns the places of the lines that meet an entry's terms and aren't another loss.
fn accepted_by_model(entry: Loss, lines: [Line], order: [Stamp]) -> List<Int> {
  (first, last) = (order.find(entry.before) else 0, order.find(entry.after) else order.size)
  var places = List<Int>(), excused = Set<Int>()
  for at in List
      .filled_by(lines.size, at => at)
      .sorted_by(at => lines[at].loss?.before.time else start) {
    loss = lines[at].loss else continue
    if not meets_terms_slowly(entry, loss) or excused.has_any(numbers_in(loss.numbers)) { continue }

    // The entry's first file may itself have been lost, beside another with the same time.
    is_first_lost = not order.has(entry.before) and loss.before.time == entry.before.time
    if is_first_lost and numbers_in(loss.numbers).has(entry.before.counter) { continue }
    if loss.form is :silence
        or [loss.before, loss.after].all(
          stamp => order.find(stamp) is some(place) and first <= place <= last
        ) {
      places.push(at)
      excused.add_all(numbers_in(loss.numbers))
    }
  }

  places
}

// Returns the files that are there after some were fetched again, and a few others were lost.
fn later_files(events: [Event<12>], range: Range, seed: u16) -> List<Stamp> {
  var rng = random.new(seed)
  written_in(events, range).filter_map(file => {
    if rng.below(10) < (if file.has_arrived { 9 } else { 4 }) { file.stamp } else { none }
  })
}

test "a later audit accepts what the model does, with the first entry's reason" (
  events: List<Event<12>>,
  seed: u16,
) {
  range = Range { first: 1, last: each(9, 9999) }
  later = report_of([("LON", later_files(events, range, seed))], range)

  // Some entries are from two audits, so that a line may have several.
  earlier = [delivered(events, range), later_files(events, range, seed +% 1)]
  known = earlier
    .flat_map(stamps => report_of([("LON", stamps)], range).lines())
    .filter(line => line.loss is not none)
  var expected = later.lines().map(line => line.printed()), text = ""
  for at, line in known {
    text.add("{line.printed().trim()} # reason {at}\n")
    places =
      accepted_by_model(line.loss else continue, later.lines(), later.background.orders["LON"])
    if places.is_empty() {
      expected.push("unused   LON: line {at + 1} of --accept matches no problem\n")
    }

    for place in places {
      if expected[place].starts_with("accepted") { continue }
      expected[place] = "accepted LON: {later.lines()[place].details} # reason {at}\n"
    }
  }

  expect later.with_entries(text).lines.map(line => line.printed()) == expected
}

test "a steady switch's gap is accepted just when none of its files is newly lost" (
  events: List<Event<12>>,
  seed: u16,
) {
  range = Range { first: 1, last: 9999 }
  opening: List<Event<12>> = [:deliver(12), :deliver(12), :deliver(12)]
  steady = opening + events.filter(event => event is :deliver(_) | :lose(_)) + opening
  (earlier, later) = (delivered(steady, range), later_files(steady, range, seed))
  findings = report_of([("LON", later)], range)
  after = findings.with_entries(report_of([("LON", earlier)], range).copied_lines().join(""))
  for at, line in findings.lines() {
    if line.loss is some(loss) and loss.form is :gap {
      is_news = earlier.any(stamp => loss.before.time < stamp.time < loss.after.time)
      expect (line, after.lines[at].kind.is_problem) == (line, is_news)
    }
  }
}
