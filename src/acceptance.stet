// Applies the entries of --accept to a report.
import printf
import sorted { SortedMap }
import ./audit { SwitchAudit }
import ./counter { Counter, Span }
import ./entries { Entry, Readings }
import ./losses { Loss, meets_terms }
import ./names { Stamp }
import ./report { Line, Report }

// What it takes to tell one loss from another, and a report's lines don't say. `orders` has each
// switch's files in the order that it wrote them. `old_gaps` has the gaps that get no line, because
// they're history.
pub type Background { orders: Map<Text, List<Stamp>> = Map(), old_gaps: List<(Text, Loss)> = [] }

pub fn Background.new() -> Background { Background {} }

pub fn Background.add_switch(edit self, name: Str, audit: SwitchAudit) {
  @orders[name] = audit.sequence.stamps
  for link in audit.links {
    if not link.is_awaited and not audit.period.shows(link) {
      @old_gaps.push((name, Loss.gap_of(link)))
    }
  }
}

// Marks the lines that the entries accept, and adds a line for each entry that accepts none. With
// --since it adds no line, since an entry may be for an older loss.
pub fn apply(take findings: Report, background: Background, given: [Readings]) -> Report {
  spec was = old findings.lines
  spec first_ignored = was.find_where(line => line.kind is :ignored) else was.size
  spec added = result.lines.size - was.size

  // Every line keeps its place, and is unchanged unless an entry accepts it. The only new ones are
  // for unused entries.
  claim added >= 0 and if (old findings.since) is not none { added == 0 }
  claim every at, line in was {
    now = result.lines[if at < first_ignored { at } else { at + added }]
    now == line or any readings in given {
      any entry in readings { is_accepted(line, entry, now) }
    }
  }

  claim every at in first_ignored..first_ignored + added { result.lines[at].kind is :unused }

  // A line is accepted if there's an entry that says just what it does.
  claim every at, line in was {
    if any readings in given {
      every entry in readings { is_copy(entry, line) }
    } {
      result.lines[if at < first_ignored { at } else { at + added }].kind is :accepted
    }
  }

  var problems = Problems.new(acceptable(findings.lines, background.old_gaps))
  for name, stamps in background.orders { problems.add_switch(printed_name(name), stamps) }
  switches = Set.of(background.orders.map((name, _) => printed_name(name)))
  chosen = given.map(readings => entries.choose(readings, switches))
  unused_at = findings.lines.find_where(line => line.kind is :ignored) else findings.lines.size
  var unused = apply_each(edit findings, problems, chosen)
  if findings.since is not none { unused.clear() }
  findings.end_accepting(unused, unused_at)
  findings
}

// Returns the entries that accept nothing.
fn apply_each(edit findings: Report, problems: Problems, chosen: [Entry]) -> List<Entry> {
  proved require are_problems_of(problems.in_order, findings.lines)
  spec was = old findings.lines
  claim findings.since == old findings.since and findings.lines.size == was.size
  claim every at, line in was {
    now = findings.lines[at]
    (now == line or any entry in chosen { is_accepted(line, entry, now) })
      and if chosen.any(entry => is_copy(entry, line)) { now.kind is :accepted }
  }

  var unused = List<Entry>()
  for done, entry in chosen {
    invariant every at, line in was {
      now = findings.lines[at]
      (now == line or any other in chosen { is_accepted(line, other, now) })
        and if chosen[..done].any(other => is_copy(other, line)) { now.kind is :accepted }
    }

    accepted = problems.accepted_by(entry)
    if accepted.is_empty() { unused.push(entry) }
    accept_all(edit findings, accepted, entry)
  }

  unused
}

// A line that's accepted already keeps the first entry's reason.
fn accept_all(edit findings: Report, places: [Size], entry: Entry) {
  claim findings.since == old findings.since and findings.lines.size == (old findings.lines).size
  claim every at, line in old findings.lines {
    if places.has(at) and line.kind is not :accepted {
      line.is_marked_as(findings.lines[at], entry.reason)
    } else {
      findings.lines[at] == line
    }
  }

  for place in places {
    if findings.lines[place].kind is not :accepted { findings.mark_accepted(place, entry.reason) }
  }
}

// Whether the entry may accept the line, and `now` is that line with the entry's reason.
spec fn is_accepted(line: Line, entry: Entry, now: Line) -> Bool {
  line.loss is some(loss)
    and entry.switch == printed_name(line.subject)
    and meets_terms(entry.loss, loss)
    and line.is_marked_as(now, entry.reason)
}

spec fn is_copy(entry: Entry, line: Line) -> Bool {
  line.loss is some(loss) and entry.loss == loss and entry.switch == printed_name(line.subject)
}

spec fn are_problems_of(problems: [Problem], lines: [Line]) -> Bool {
  (every problem in problems {
    if problem.at is some(at) { at < lines.size and is_for(problem, lines[at]) }
  })
    and every at, line in lines {
      line.loss is none or any problem in problems { problem.at == at }
    }
}

spec fn is_for(problem: Problem, line: Line) -> Bool {
  line.loss is some(loss) and problem.loss == loss and problem.switch == printed_name(line.subject)
}

fn acceptable(lines: [Line], old_gaps: [(Text, Loss)]) -> List<Problem> {
  claim are_problems_of(result, lines)

  var problems =
    old_gaps.map(((name, loss)) => Problem { at: none, switch: printed_name(name), loss })
  for at, line in lines {
    invariant are_problems_of(problems, lines[..at])

    if line.loss is some(loss) {
      problems.push(Problem { at, switch: printed_name(line.subject), loss })
    }
  }

  problems
}

fn printed_name(name: Str) -> Text { printf.replace_control_chars(name) }

// A line that can be accepted. `at` is its place in the report, and `switch` is as it's printed.
// A gap that --since leaves out has no place, but still uses up the numbers of an entry.
data Problem { at: Size?, switch: Text, loss: Loss }

// Where each of a switch's files comes in its order.
type Order { places: Map<Stamp, Int> }

fn Order.of(stamps: [Stamp]) -> Order {
  var places = Map<Stamp, Int>()
  for at, stamp in stamps { places[stamp] = at }
  Order { places }
}

// A batch's files have the same time, and a wrong clock can give another run's the same times too.
// Whether the order shows that `other` lies outside the two files of `known` all the same.
fn Order.sets_apart(self, known: Loss, other: Loss) -> Bool {
  @comes_before(other.before, known.before)
    or @comes_before(known.after, other.after)
    or @has_grown_in_batch(known, other)
}

// Whether the first file of `known` has been lost too. A restart's reading may list its number.
fn Order.has_grown_in_batch(self, known: Loss, other: Loss) -> Bool {
  not @places.has(known.before)
    and other.before.time == known.before.time
    and other.numbers.any(span => span.low <= known.before.counter <= span.high)
}

fn Order.comes_before(self, one: Stamp, other: Stamp) -> Bool {
  @places.get(one) is some(early) and @places.get(other) is some(late) and early < late
}

// They're kept in order of switch and time, so that an entry only has to look at its own period.
// `shared_names` has those that several switches are printed as.
type Problems {
  in_order: List<Problem>,
  orders: Map<Text, Order> = Map(),
  shared_names: Set<Text> = Set(),
}
  claim @in_order.is_sorted_by(problem => (problem.switch[..], problem.loss.before.time))

fn Problems.new(take problems: List<Problem>) -> Problems {
  claim every problem: Problem { result.in_order.has(problem) == (old problems).has(problem) }

  problems.sort_by(problem => (problem.switch[..], problem.loss.before.time))
  Problems { in_order: problems }
}

// `name` is as it's printed, and `stamps` are in the order that the switch wrote them.
fn Problems.add_switch(edit self, name: Str, stamps: [Stamp]) {
  claim @in_order == old @in_order

  if @orders.has(name) { @shared_names.add(name) }
  @orders[name] = Order.of(stamps)
}

// Returns the places of the lines that the entry accepts.
fn Problems.accepted_by(self, entry: Entry) -> List<Size> {
  // An entry accepts no other switch's line, and none that's outside its terms.
  claim every at in result {
    any problem in @in_order {
      problem.at == at and problem.switch == entry.switch and meets_terms(entry.loss, problem.loss)
    }
  }

  // It accepts the line that it was copied from.
  claim every problem in @in_order {
    if problem.at is some(at) and problem.switch == entry.switch and problem.loss == entry.loss {
      result.has(at)
    }
  }

  names_one_switch = not @shared_names.has(entry.switch)
  var accepted = List<Size>(), excused = Excused {}
  for problem in @near(entry) {
    is_left_of_it = names_one_switch
      and entry.loss.covers(problem.loss)
      and @orders.get(entry.switch) is some(order)
      and not order.sets_apart(entry.loss, problem.loss)
      and not problem.loss.numbers.any(span => excused.overlaps(span))
    if problem.loss == entry.loss or is_left_of_it {
      if problem.at is some(at) { accepted.push(at) }
      for span in problem.loss.numbers { excused.add(span) }
    }
  }

  accepted
}

// The numbers that an entry has excused so far. One that comes again is on another lap or after
// another restart, which the entry's period had hidden.
type Excused { high_by_low: SortedMap<Counter, Counter> = SortedMap() }

fn Excused.add(edit self, span: Span) { _ = @high_by_low.put(span.low, span.high) }

fn Excused.overlaps(self, span: Span) -> Bool {
  var below = @high_by_low.iter().at_most(span.high).descending()
  below.next() is some(nearest) and nearest.value >= span.low
}

// Returns the problems of the entry's switch that begin in its period, or else at its first time.
fn Problems.near(self, entry: Entry) -> [Problem] {
  claim every problem in result { @in_order.has(problem) and problem.switch == entry.switch }
  claim every problem in @in_order {
    if problem.switch == entry.switch and meets_terms(entry.loss, problem.loss) {
      result.has(problem)
    }
  }

  from = entry.loss.before.time
  to = if entry.loss.has_period() { entry.loss.after.time } else { from }
  start = @in_order.partition_point(problem => {
    (problem.switch[..], problem.loss.before.time) < (entry.switch[..], from)
  })

  end = @in_order.partition_point(problem => {
    (problem.switch[..], problem.loss.before.time) <= (entry.switch[..], to)
  })

  @in_order[start..end]
}
