// Finds places for the files of a switch that had lost the time, and dated them in 1970 or 2000.
import sorted { SortedMap }
import ./counter { Counter, Range, Span, covers, is_between }
import ./names { Stamp }
import ./sequence { Sequence }
import ./steps { Step }

const year = 365 * 24h

// Files up to `undated_until` are undated.
pub data Dating { undated_until: Moment? = none }

// A file is undated if a pause of over a year lies between it and the later files, leaving aside
// those after `horizon`, which are dated in the future.
pub fn Dating.of(by_time: [Stamp], horizon: Moment) -> Dating {
  for at in reverse 1..by_time.size {
    (before, after) = (by_time[at - 1].time, by_time[at].time)
    if after <= horizon and after - before > year { return Dating { undated_until: before } }
  }

  Dating {}
}

pub fn Dating.has_undated(self) -> Bool { @undated_until is not none }

pub fn Dating.is_undated(self, stamp: Stamp) -> Bool {
  @undated_until is some(until) and stamp.time <= until
}

// Returns the time between two files, or none if that's just the clock jumping to another year.
pub fn Dating.elapsed(self, before: Stamp, after: Stamp) -> Duration? {
  elapsed = after.time - before.time
  if @is_undated(before) and elapsed > year { none } else { elapsed }
}

// Puts each of these undated files in the sequence, or else among its unplaced ones.
pub fn place(edit sequence: Sequence, files: [Stamp]) {
  spec dated = old sequence.stamps
  claim sequence.range == old sequence.range and sequence.reused == old sequence.reused
  claim every wanted: Stamp {
    sequence.stamps.count(stamp => stamp == wanted)
        + sequence.unplaced.count(stamp => stamp == wanted)
      == dated.count(stamp => stamp == wanted)
        + (old sequence.unplaced).count(stamp => stamp == wanted)
        + files.count(stamp => stamp == wanted)
  }

  // Each file that's added comes between two dated neighbors that left its number absent, or counts
  // up to the oldest.
  claim every position, stamp in sequence.stamps {
    dated.has(stamp) or any at in 0..dated.size {
      fits_before(at, stamp, sequence.range, dated, files, (old sequence).all_steps())
        and (every other in sequence.stamps[..position] {
          files.has(other) or dated[..at].has(other)
        })
        and every other in sequence.stamps[position + 1..] {
          files.has(other) or dated[at..].has(other)
        }
    }
  }

  between = sequence.all_steps()
  places = places_of(sequence.range, sequence.stamps, files, between)
  sequence.stamps.append(files.filter(stamp => places.has(stamp)))
  sequence.unplaced.append(files.filter(stamp => not places.has(stamp)))
  sequence.stamps.sort_by(stamp => places[stamp])
  prove every stamp in sequence.stamps { places.has(stamp) }
  prove every j in 0..sequence.stamps.size {
    every i in 0..j { places[sequence.stamps[i]] <= places[sequence.stamps[j]] }
  }

  prove every position, stamp in sequence.stamps {
    (at, offset) = places[stamp]
    dated.has(stamp)
      or (offset < 0
        and fits_before(at, stamp, sequence.range, dated, files, between)
        and (every other in sequence.stamps[..position] {
          files.has(other) or dated[..at].has(other)
        })
        and every other in sequence.stamps[position + 1..] {
          files.has(other) or dated[at..].has(other)
        })
  }
}

// The position of the dated file that a file goes before, and by how many ticks, as a negative.
type Place = (Int, Int)

// Whether an undated file may go just before the dated file at `at`.
spec fn fits_before(
  at: Int,
  stamp: Stamp,
  range: Range,
  dated: [Stamp],
  undated: [Stamp],
  between: [Step],
) -> Bool {
  0 <= at < dated.size
    and if at == 0 {
      counts_up(range, undated, stamp.counter, dated[0].counter)
    } else {
      between.get(at - 1) is some(step) and leaves_absent(step, stamp.counter)
    }
}

// Whether some reading of a step lists this number as missing.
spec fn leaves_absent(step: Step, number: Int) -> Bool {
  match step {
    :next | :wraparound => false
    :loss(lost) | :restart(lost) => covers(lost, number)
    :loss_or_restart(if_loss, if_restart) => covers(if_loss, number) or covers(if_restart, number)
  }
}

// Whether there's an undated file for each number between this one and the oldest dated file's.
spec fn counts_up(range: Range, undated: [Stamp], number: Int, oldest: Int) -> Bool {
  every later: Int {
    if is_between(range, number, oldest, later) { undated.any(stamp => stamp.counter == later) }
  }
}

spec fn are_well_placed(
  places: Map<Stamp, Place>,
  range: Range,
  dated: [Stamp],
  undated: [Stamp],
  between: [Step],
) -> Bool {
  dated.all(stamp => places.has(stamp)) and every stamp, (at, offset) in places {
    if offset == 0 {
      dated.get(at) == stamp
    } else {
      offset < 0 and undated.has(stamp) and fits_before(at, stamp, range, dated, undated, between)
    }
  }
}

// Returns the place of each dated file, and of each undated one that has a place. The first are in
// their order, and the second in order of time. `between` has the step after each dated file.
fn places_of(range: Range, dated: [Stamp], undated: [Stamp], between: [Step]) -> Map<Stamp, Place> {
  require between.size == max(dated.size - 1, 0)
  proved require every at in 1..dated.size {
    steps.lists_rightly(between[at - 1], range, dated[at - 1].counter, dated[at].counter)
  }

  claim are_well_placed(result, range, dated, undated, between)

  var filler = Filler { range, undated: proof_only(undated) }
  for stamp in undated {
    invariant filler.range == range and filler.undated == undated and filler.places.is_empty()

    filler.spare.get_or_insert(stamp.counter, Deque()).push_back(stamp)
  }

  for at, stamp in dated {
    invariant filler.range == range and filler.undated == undated
    invariant dated[..at].all(done => filler.places.has(done))
    invariant every done, (to, offset) in filler.places { offset == 0 and dated.get(to) == done }

    filler.places[stamp] = (at, 0)
  }

  // Numbers that only one of two readings leaves absent may not be a hole at all. Unless they're
  // all there, they wait until the sure holes have been filled.
  var waiting = List<(Span, Int)>()
  for at in 1..dated.size {
    invariant filler.range == range and filler.undated == undated
    invariant are_well_placed(filler.places, range, dated, undated, between)
    invariant every (span, to) in waiting {
      0 < to < dated.size and every number in span.low..=span.high {
        number != dated[to].counter and leaves_absent(between[to - 1], number)
      }
    }

    (before, after) = (dated[at - 1].counter, dated[at].counter)
    (sure, doubtful) = holes_of(range, before, between[at - 1], after)
    prove not leaves_absent(between[at - 1], after)
    for span in sure {
      invariant filler.range == range and filler.undated == undated
      invariant are_well_placed(filler.places, range, dated, undated, between)

      prove every number in span.low..=span.high { covers(sure, number) }
      prove every number in span.low..=span.high {
        leaves_absent(between[at - 1], number) and number != after
      }

      filler.fill(span, at, after)
    }

    if doubtful is some(span) {
      if filler.has_all(span) { filler.fill(span, at, after) } else { waiting.push((span, at)) }
    }
  }

  for (span, at) in waiting {
    invariant filler.range == range and filler.undated == undated
    invariant are_well_placed(filler.places, range, dated, undated, between)

    filler.fill(span, at, dated[at].counter)
  }

  if dated.first() is some(oldest) { filler.count_up_to(oldest.counter) }
  filler.places
}

// Returns the numbers that are absent by every reading of a step, and those absent by just one.
fn holes_of(range: Range, before: Counter, step: Step, after: Counter) -> (List<Span>, Span?) {
  proved require steps.lists_rightly(step, range, before, after)
  claim every number: Int {
    (covers(result.0, number) or (result.1 is some(span) and span.low <= number <= span.high))
      == leaves_absent(step, number)
  }

  match step {
    :next | :wraparound => ([], none)
    :loss(lost) | :restart(lost) => (lost, none)
    :loss_or_restart(if_loss, _) if before < after =>
      (if_loss, Span { low: range.first, high: before })
    :loss_or_restart(_, if_restart) => (if_restart, Span { low: before + 1, high: range.last })
  }
}

// `spare` has the undated files that have no place yet, by number, the earliest first.
type Filler {
  range: Range,
  undated: ProofOnly<List<Stamp>>,
  spare: SortedMap<Counter, Deque<Stamp>> = SortedMap(),
  places: Map<Stamp, Place> = Map(),
}
  claim @spare.is_valid()
  claim every entry in @spare.entries() {
    every stamp in entry.value { stamp.counter == entry.key and @undated.has(stamp) }
  }
  claim every method { @range == old @range and @undated == old @undated }
  claim every method {
    every stamp, _ in old @places { @places.has(stamp) }
  }

fn Filler.spare_in(self, span: Span) -> List<Counter> {
  claim every number in result { span.low <= number <= span.high }

  @spare.iter().at_least(span.low).at_most(span.high).map((number, _) => number)
}

fn Filler.has_all(self, span: Span) -> Bool { @spare_in(span).size == span.size() }

fn Filler.fill(edit self, span: Span, at: Int, after: Counter) {
  claim every stamp, place in @places {
    (old @places).get(stamp) == place
      or (@undated.has(stamp)
        and span.low <= stamp.counter <= span.high
        and place.0 == at
        and (place.1 < 0 or stamp.counter == after))
  }

  for number in @spare_in(span) {
    invariant @spare.is_valid()
    invariant every entry in @spare.entries() {
      every stamp in entry.value { stamp.counter == entry.key and @undated.has(stamp) }
    }

    edit files = @spare.get(number) else panic("it was just listed")
    prove every stamp in files { stamp.counter == number and @undated.has(stamp) }
    stamp = files.pop_front() else panic("a number is dropped with its last file")
    prove stamp.counter == number and @undated.has(stamp)
    prove span.low <= number <= span.high
    if files.is_empty() { _ = @spare.remove(number) }
    @places[stamp] = (at, -@range.ticks(number, after))
  }
}

fn Filler.count_up_to(edit self, oldest: Counter) {
  claim every stamp, place in @places {
    (old @places).get(stamp) == place
      or (@undated.has(stamp)
        and place.0 == 0
        and place.1 < 0
        and counts_up(@range, @undated, stamp.counter, oldest))
  }

  var number = oldest, ticks = 0
  loop {
    invariant if ticks == 0 {
      number == oldest
    } else {
      ticks > 0
        and counts_up(@range, @undated, number, oldest)
        and @undated.any(stamp => stamp.counter == number)
    }

    number = @range.previous(number)
    ticks += 1
    edit files = @spare.get(number) else return
    stamp = files.pop_back() else return
    @places[stamp] = (0, -ticks)
  }
}
