// Finds the lines of a report that an entry of --accept accepts.
import sorted { SortedMap }
import ./counter { Counter, Span }
import ./entries { Entry }
import ./losses { Loss, meets_terms }
import ./names { Stamp }

// A line that can be accepted. `at` is its place in the report, and `switch` is as it's printed.
// A gap that --since leaves out has no place, but still uses up the numbers of an entry.
pub data Problem { at: Size?, switch: Text, loss: Loss }

// Where each of a switch's files comes in its order.
type Order { places: Map<Stamp, Int> }

fn Order.of(stamps: [Stamp]) -> Order {
  var places = Map<Stamp, Int>()
  for at, stamp in stamps { places[stamp] = at }
  Order { places }
}

// A batch's files have the same time, and a wrong clock can give another run's the same times too.
// Whether the order shows that `other` lies outside the two files of `known` all the same.
fn Order.sets_apart(self, known: Loss, other: Loss) -> Bool {
  @comes_before(other.before, known.before)
    or @comes_before(known.after, other.after)
    or @has_grown_in_batch(known, other)
}

// Whether the first file of `known` has been lost too. A restart's reading may list its number.
fn Order.has_grown_in_batch(self, known: Loss, other: Loss) -> Bool {
  not @places.has(known.before)
    and other.before.time == known.before.time
    and other.numbers.any(span => span.low <= known.before.counter <= span.high)
}

fn Order.comes_before(self, one: Stamp, other: Stamp) -> Bool {
  @places.get(one) is some(early) and @places.get(other) is some(late) and early < late
}

// They're kept in order of switch and time, so that an entry only has to look at its own period.
// `shared_names` has those that several switches are printed as.
pub type Problems {
  pub readonly in_order: List<Problem>,
  orders: Map<Text, Order> = Map(),
  shared_names: Set<Text> = Set(),
}
  claim @in_order.is_sorted_by(problem => (problem.switch[..], problem.loss.before.time))

pub fn Problems.new(take problems: List<Problem>) -> Problems {
  claim every problem: Problem { result.in_order.has(problem) == (old problems).has(problem) }

  problems.sort_by(problem => (problem.switch[..], problem.loss.before.time))
  Problems { in_order: problems }
}

// `name` is as it's printed, and `stamps` are in the order that the switch wrote them.
pub fn Problems.add_switch(edit self, name: Str, stamps: [Stamp]) {
  claim @in_order == old @in_order

  if @orders.has(name) { @shared_names.add(name) }
  @orders[name] = Order.of(stamps)
}

// Returns the places of the lines that the entry accepts.
pub fn Problems.accepted_by(self, entry: Entry) -> List<Size> {
  // An entry accepts no other switch's line, and none that's outside its terms.
  claim every at in result {
    any problem in @in_order {
      problem.at == at and problem.switch == entry.switch and meets_terms(entry.loss, problem.loss)
    }
  }

  // It accepts the line that it was copied from.
  claim every problem in @in_order {
    if problem.at is some(at) and problem.switch == entry.switch and problem.loss == entry.loss {
      result.has(at)
    }
  }

  names_one_switch = not @shared_names.has(entry.switch)
  var accepted = List<Size>(), excused = Excused {}
  for problem in @near(entry) {
    is_left_of_it = names_one_switch
      and entry.loss.covers(problem.loss)
      and @orders.get(entry.switch) is some(order)
      and not order.sets_apart(entry.loss, problem.loss)
      and not problem.loss.numbers.any(span => excused.overlaps(span))
    if problem.loss == entry.loss or is_left_of_it {
      if problem.at is some(at) { accepted.push(at) }
      for span in problem.loss.numbers { excused.add(span) }
    }
  }

  accepted
}

// The numbers that an entry has excused so far. One that comes again is on another lap or after
// another restart, which the entry's period had hidden.
type Excused { high_by_low: SortedMap<Counter, Counter> = SortedMap() }

fn Excused.add(edit self, span: Span) { _ = @high_by_low.put(span.low, span.high) }

fn Excused.overlaps(self, span: Span) -> Bool {
  var below = @high_by_low.iter().at_most(span.high).descending()
  below.next() is some(nearest) and nearest.value >= span.low
}

// Returns the problems of the entry's switch that begin in its period, or else at its first time.
fn Problems.near(self, entry: Entry) -> [Problem] {
  claim every problem in result { @in_order.has(problem) and problem.switch == entry.switch }
  claim every problem in @in_order {
    if problem.switch == entry.switch and meets_terms(entry.loss, problem.loss) {
      result.has(problem)
    }
  }

  from = entry.loss.before.time
  to = if entry.loss.has_period() { entry.loss.after.time } else { from }
  start = @in_order.partition_point(problem => {
    (problem.switch[..], problem.loss.before.time) < (entry.switch[..], from)
  })

  end = @in_order.partition_point(problem => {
    (problem.switch[..], problem.loss.before.time) <= (entry.switch[..], to)
  })

  @in_order[start..end]
}
