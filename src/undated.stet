// Finds places for the files of a switch that had lost the time, and dated them in 1970 or 2000.
import sorted { SortedMap }
import ./counter { Counter, Range, Span }
import ./names { Stamp }
import ./steps { Step }

const year = 365 * 24h

// Files up to `undated_until` are undated.
pub data Dating { undated_until: Moment? = none }

// A file is undated if a pause of over a year lies between it and the later files, leaving aside
// those after `horizon`, which are dated in the future.
pub fn Dating.of(by_time: [Stamp], horizon: Moment) -> Dating {
  for at in reverse 1..by_time.size {
    (before, after) = (by_time[at - 1].time, by_time[at].time)
    if after <= horizon and after - before > year { return Dating { undated_until: before } }
  }

  Dating {}
}

pub fn Dating.is_undated(self, stamp: Stamp) -> Bool {
  @undated_until is some(until) and stamp.time <= until
}

// Returns the time between two files, or none if that's just the clock jumping to another year.
pub fn Dating.elapsed(self, before: Stamp, after: Stamp) -> Duration? {
  elapsed = after.time - before.time
  if @is_undated(before) and elapsed > year { none } else { elapsed }
}

// The position of the dated file that a file goes before, and by how many ticks, as a negative.
pub type Place = (Int, Int)

// Returns the place of each dated file, and of each undated one that has a place. The first are in
// their order, and the second in order of time. `judge` says what lies between two dated files.
pub fn places_of(
  range: Range,
  dated: [Stamp],
  undated: [Stamp],
  judge: fn(Stamp, Stamp) -> Step,
) -> Map<Stamp, Place> {
  var filler = Filler { range }
  for stamp in undated {
    filler.spare.get_or_insert(stamp.counter, Deque()).push_back(stamp)
  }

  for at, stamp in dated { filler.places[stamp] = (at, 0) }

  // Numbers that only one of two readings leaves absent may not be a hole at all. Unless they're
  // all there, they wait until the sure holes have been filled.
  var waiting = List<(Span, Int)>()
  for at in 1..dated.size {
    (before, after) = (dated[at - 1].counter, dated[at].counter)
    (sure, doubtful) = holes_of(range, before, judge(dated[at - 1], dated[at]), after)
    for span in sure { filler.fill(span, at, after) }
    if doubtful is some(span) {
      if filler.has_all(span) { filler.fill(span, at, after) } else { waiting.push((span, at)) }
    }
  }

  for (span, at) in waiting { filler.fill(span, at, dated[at].counter) }
  if dated.first() is some(oldest) { filler.count_up_to(oldest.counter) }
  filler.places
}

// Returns the numbers that are absent by every reading of a step, and those absent by just one.
fn holes_of(range: Range, before: Counter, step: Step, after: Counter) -> (List<Span>, Span?) {
  match step {
    :next | :wraparound => ([], none)
    :loss(lost) | :restart(lost) => (lost, none)
    :loss_or_restart(if_loss, _) if before < after =>
      (if_loss, Span { low: range.first, high: before })
    :loss_or_restart(_, if_restart) => (if_restart, Span { low: before + 1, high: range.last })
  }
}

// `spare` has the undated files that have no place yet, by number, the earliest first.
data Filler {
  range: Range,
  spare: SortedMap<Counter, Deque<Stamp>> = SortedMap(),
  places: Map<Stamp, Place> = Map(),
}

fn Filler.spare_in(self, span: Span) -> List<Counter> {
  @spare.iter().at_least(span.low).at_most(span.high).map((number, _) => number)
}

fn Filler.has_all(self, span: Span) -> Bool { @spare_in(span).size == span.size() }

fn Filler.fill(edit self, span: Span, at: Int, after: Counter) {
  for number in @spare_in(span) {
    edit files = @spare.get(number) else panic("it was just listed")
    stamp = files.pop_front() else panic("a number is dropped with its last file")
    if files.is_empty() { _ = @spare.remove(number) }
    @places[stamp] = (at, -@range.ticks(number, after))
  }
}

fn Filler.count_up_to(edit self, oldest: Counter) {
  var number = oldest, ticks = 0
  loop {
    number = @range.previous(number)
    ticks += 1
    edit files = @spare.get(number) else return
    stamp = files.pop_back() else return
    @places[stamp] = (0, -ticks)
  }
}
