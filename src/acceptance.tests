import random
import ./audit { Timing }
import ./counter { Range }
import ./inventory { File, Switch }
import ./times

const start = times.parse_time("202701010000") else panic("that's a time")

data Audited { findings: Report, background: Background }

fn Audited.lines(self) -> [Line] { @findings.lines }

fn report_of(switches: [(Text, List<Stamp>)], range: Range) -> Audited {
  now = start + 1000 * 24h
  var findings = Report.new(), background = Background.new()
  for (name, stamps) in switches {
    var switch = Switch { counter_digits: 4 }
    for stamp in stamps {
      switch.files[stamp] = File { was_in_first_look: true, was_in_second_look: true }
    }

    timing = Timing { started: now, ended: now, transit: 15m }
    audited = SwitchAudit.of(switch, range, timing)
    findings.add_switch(name, audited)
    background.add_switch(name, audited)
  }

  Audited { findings, background }
}

type Few = Int where 1 <= it <= 12

// What a switch does, if it writes a file every 15 minutes.
type Event = deliver(Few) | lose(Few) | restart | idle(Few) | set_back(Few) | unset_clock

// Returns the files that were written, each with whether it arrived.
fn play(events: [Event], range: Range) -> List<(Stamp, Bool)> {
  var written = List<(Stamp, Bool)>(), time = start, counter = range.last - 5, is_unset = false
  opening: List<Event> = [:deliver(3)]
  for event in opening + events {
    match event {
      :restart => counter = range.last
      :idle(hours) => time += 1h * hours
      :set_back(tens) => time -= 10m * tens
      :unset_clock => is_unset = not is_unset
      :deliver(count) | :lose(count) => for _ in 0..count {
        counter = counter % range.last + 1
        time += 15m
        shown = if is_unset { time - 27 * 365 * 24h } else { time }
        written.push((Stamp { time: shown, counter }, event is :deliver(_)))
      }
    }
  }

  written
}

fn delivered(events: [Event], range: Range) -> List<Stamp> {
  play(events, range).filter(file => file.1).map(file => file.0)
}

test "a line that can be accepted reads back as its loss, and no other line is an entry" (
  events: List<Event>,
) {
  range = Range { first: 1, last: each(9, 9999) }
  for line in report_of([("LON", delivered(events, range))], range).lines() {
    if line.loss is some(loss) {
      expect entries.parse(line.printed())
        == [[entries.Entry { line_number: 1, switch: "LON", loss, reason: none }]]
    } else {
      expect entries.parse(line.printed()) fails entries.BadLine { line_number: 1 }
    }
  }
}

fn Audited.with_entries(self, text: Str) -> Report {
  apply(@findings, @background, entries.parse(text))
}

fn Audited.copied_lines(self) -> List<Text> {
  @lines()
    .filter(line => line.kind is :missing | :unclear | :lap | :silent)
    .map(line => line.printed())
}

fn check_all_accepted(findings: Audited) {
  after = findings.with_entries(findings.copied_lines().join(""))
  expect after.lines.size == findings.lines().size
  for at, line in findings.lines() {
    is_copied = line.kind is :missing | :unclear | :lap | :silent
    expect after.lines[at].printed()
      == if is_copied { "accepted" + line.printed()[8..] } else { line.printed() }
  }
}

test "every line that's copied is accepted, and nothing else changes" (
  switches: List<(Text, List<Event>)>,
) {
  range = Range { first: 1, last: each(9, 9999) }
  named =
    Map.of(switches.first_items(3), ((name, events)) => (name + "x", delivered(events, range)))
  check_all_accepted(report_of(named.map((name, stamps) => (name, stamps)), range))
}

test "so is a line whose times are before the years that can be printed" {
  first = times.parse_time("000001010000+0100") else panic("that's a time")
  stamps = [1, 3, 4].map(counter => Stamp { time: first + 15m * (counter - 1), counter })
  findings = report_of([("LON", stamps)], Range { first: 1, last: 9999 })
  expect findings.copied_lines().size == 2
  check_all_accepted(findings)
}

test "so is a silence since a file that reuses a number" {
  stamps = [(1, 0), (2, 15), (3, 30), (4, 45), (4, 50)].map(((counter, minute)) => {
    Stamp { time: start + 1m * minute, counter }
  })

  findings = report_of([("LON", stamps)], Range { first: 1, last: 9999 })
  expect findings.lines().map(line => line.kind) == [:switch, :conflict, :silent]
  check_all_accepted(findings)
}

// The rest of this file checks what's accepted against a slow model of the rules.

fn numbers_in(spans: [Span]) -> Set<Int> {
  Set.of(spans.flat_map(span => List.filled_by(span.size(), at => span.low + at)))
}

fn meets_terms_slowly(entry: Loss, line: Loss) -> Bool {
  if entry.form != line.form { return false }
  if entry.form is :silence { return entry.before == line.before }

  (from, to) = (entry.before.time, entry.after.time)
  is_in_time = if to < from or to > from + 365 * 24h {
    (entry.before, entry.after) == (line.before, line.after)
  } else {
    [line.before.time, line.after.time].all(time => from <= time <= to)
  }

  is_in_time
    and numbers_in(entry.numbers + entry.if_restart)
      .has_all(numbers_in(line.numbers + line.if_restart))
}

// Returns the places of the lines that meet an entry's terms and aren't another loss.
fn accepted_by_model(entry: Loss, lines: [Line], order: [Stamp]) -> List<Int> {
  (first, last) = (order.find(entry.before) else 0, order.find(entry.after) else order.size)
  var places = List<Int>(), excused = Set<Int>()
  for at in List
      .filled_by(lines.size, at => at)
      .sorted_by(at => lines[at].loss?.before.time else start) {
    loss = lines[at].loss else continue
    if not meets_terms_slowly(entry, loss) or excused.has_any(numbers_in(loss.numbers)) { continue }

    // The entry's first file may itself have been lost, beside another with the same time.
    is_first_lost = not order.has(entry.before) and loss.before.time == entry.before.time
    if is_first_lost and numbers_in(loss.numbers).has(entry.before.counter) { continue }
    if loss.form is :silence
        or [loss.before, loss.after].all(
          stamp => order.find(stamp) is some(place) and first <= place <= last
        ) {
      places.push(at)
      excused.add_all(numbers_in(loss.numbers))
    }
  }

  places
}

// Returns the files that are there after some were fetched again, and a few others were lost.
fn later_files(events: [Event], range: Range, seed: u16) -> List<Stamp> {
  var rng = random.new(seed)
  play(events, range).filter_map(((stamp, has_arrived)) => {
    if rng.below(10) < (if has_arrived { 9 } else { 4 }) { stamp } else { none }
  })
}

test "a later audit accepts what the model does, with the first entry's reason" (
  events: List<Event>,
  seed: u16,
) {
  range = Range { first: 1, last: each(9, 9999) }
  later = report_of([("LON", later_files(events, range, seed))], range)

  // Some entries are from two audits, so that a line may have several.
  earlier = [delivered(events, range), later_files(events, range, seed +% 1)]
  known = earlier
    .flat_map(stamps => report_of([("LON", stamps)], range).lines())
    .filter(line => line.loss is not none)
  var expected = later.lines().map(line => line.printed()), text = ""
  for at, line in known {
    text.add("{line.printed().trim()} # reason {at}\n")
    places =
      accepted_by_model(line.loss else continue, later.lines(), later.background.orders["LON"])
    if places.is_empty() {
      expected.push("unused   LON: line {at + 1} of --accept matches no problem\n")
    }

    for place in places {
      if expected[place].starts_with("accepted") { continue }
      expected[place] = "accepted LON: {later.lines()[place].details} # reason {at}\n"
    }
  }

  expect later.with_entries(text).lines.map(line => line.printed()) == expected
}

test "a steady switch's gap is accepted just when none of its files is newly lost" (
  events: List<Event>,
  seed: u16,
) {
  range = Range { first: 1, last: 9999 }
  opening: List<Event> = [:deliver(12), :deliver(12), :deliver(12)]
  steady = opening + events.filter(event => event is :deliver(_) | :lose(_)) + opening
  (earlier, later) = (delivered(steady, range), later_files(steady, range, seed))
  findings = report_of([("LON", later)], range)
  after = findings.with_entries(report_of([("LON", earlier)], range).copied_lines().join(""))
  for at, line in findings.lines() {
    if line.loss is some(loss) and loss.form is :gap {
      is_news = earlier.any(stamp => loss.before.time < stamp.time < loss.after.time)
      expect (line, after.lines[at].kind.is_problem) == (line, is_news)
    }
  }
}
