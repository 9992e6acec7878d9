// Learns a switch's rhythm. The rhythm comes from the order of the files, but it takes a rhythm to
// put them in order, so the stages that order them work with guesses.
//
// - `guess_by_neighbors` is for files that are in order, or nearly.
// - `guess_by_numbers` is for files whose runs may still be mixed. It's slower.
// - `to_report` gives the rhythm that's reported, and that gaps, pauses and silence are judged by.
//
// They all build on `measure`, which believes whatever order it's given.
import ./counter { Range }
import ./names { Stamp }
import ./rhythm { Batch, Interval, Rhythm }
import ./runs { Run }
import ./sequence { Sequence }
import ./undated { Dating }

// A clock that's set back can mix all the files, so that no neighbors are in a row. Only their
// numbers then show the rhythm.
pub fn guess_by_neighbors(range: Range, stamps: [Stamp]) -> Rhythm? {
  has_two_in_a_row = any at in 1..stamps.size {
    range.ticks(stamps[at - 1].counter, stamps[at].counter) == 1
      and stamps[at - 1].time < stamps[at].time
  }

  if has_two_in_a_row or stamps.is_empty() {
    measure(range, stamps)
  } else {
    guess_by_numbers(range, stamps)
  }
}

// Deals the files into runs by their numbers, and measures those. It does so twice, since the first
// guess helps to tell apart runs that have the same numbers.
pub fn guess_by_numbers(range: Range, by_time: [Stamp]) -> Rhythm? {
  first = try measure(range, in_turn(runs.deal_by_numbers(range, by_time, none)))
  second = try measure(range, in_turn(runs.deal_by_numbers(range, by_time, first)))
  if second.batch == 1 or second.usual == second.quick { return second }

  // After many restarts, the numbers alone can scatter a batch among runs that ended long ago. That
  // makes the switch look slow and unsteady, and a right clock look wrong.
  in_order_of_time = measure(range, by_time) else return second
  Rhythm { ..second, quick: min(second.quick, in_order_of_time.quick) }
}

fn in_turn(all: [Run]) -> List<Stamp> { all.flat_map(run => run.stamps) }

// Completes the guess that a sequence has so far. Undated files are placed after that's made, so a
// sequence that has any is measured again. Times after `horizon` are known to be wrong.
pub fn to_report(sequence: Sequence, horizon: Moment) -> Rhythm? {
  (range, dating) = (sequence.range, sequence.dating)
  measured = if dating.has_undated() { measure(range, sequence.stamps, dating) } else { none }
  believable =
    sequence.stamps.filter(stamp => not dating.is_undated(stamp) and stamp.time <= horizon)
  with_waits_before_restarts(measured else sequence.rhythm, range, believable)
}

// A wait that ends in a restart may hide a loss, so `measure` leaves it out. This lets it into
// the rhythm once it has kept coming back, as the night does if a counter starts over each morning.
fn with_waits_before_restarts(learned: Rhythm?, range: Range, stamps: [Stamp]) -> Rhythm? {
  latest = stamps.max_by(stamp => stamp.time) else return learned
  var longer = List<Interval>()
  for at in 1..stamps.size {
    (from, to) = (stamps[at - 1], stamps[at])
    if latest.time - to.time >= recurring_within { continue }
    is_restart = to.counter <= from.counter < range.last
    if not is_restart and range.ticks(from.counter, to.counter) != 1 { continue }
    absent = range.fewest_lost(from.counter, to.counter)
    wait = to.time - from.time - (learned?.usual else 0s) * absent
    if wait > (learned?.slow else 0s) { longer.push(wait) }
  }

  slow = longer.sorted().get(longer.size - recurrences) else return learned
  if learned is some(rhythm) { return Rhythm { ..rhythm, slow } }

  // The switch starts over each time that it writes.
  batch = stamps.chunks_by(stamp => stamp.time).map(tie => tie.size).max() else 1
  Rhythm { quick: slow, usual: slow, slow, batch }
}

// A switch's pace can be changed, so the present one is judged from its latest intervals.
const recent_for_quick = 100
const recent_for_usual = 1000

// Takes the files to be in order, and measures the waits between neighbors. Returns none if they
// don't show how long the switch takes for a file.
pub fn measure(range: Range, stamps: [Stamp], dating: Dating = Dating {}) -> Rhythm? {
  var seen = List<Interval>(), estimated = List<Interval>()
  var batch: Batch = 1, run: Size = 1
  for at in 1..stamps.size {
    from = stamps[at - 1]
    to = stamps[at]
    ticks = range.ticks(from.counter, to.counter)
    elapsed = dating.elapsed(from, to) else {
      run = 1
      continue
    }

    run = if ticks == 1 and elapsed == 0s { run + 1 } else { 1 }
    batch = max(batch, run)
    if ticks == 1 {
      if elapsed > 0s { seen.push(elapsed) }
    } else if from.counter < to.counter and elapsed / ticks > 0s {
      estimated.push(elapsed / ticks)
    }
  }

  // Steps over a gap are only used for a switch that has no two files in a row.
  intervals = if seen.is_empty() { estimated } else { seen }
  if intervals.is_empty() { return none }

  recent = intervals.last_items(recent_for_usual)
  usual = percentile(recent, 50)
  Rhythm {
    quick: min(percentile(intervals, 10), percentile(intervals.last_items(recent_for_quick), 10)),
    usual,
    slow: max(percentile(recent, 99), longest_recurring(intervals) else usual),
    batch,
  }
}

// This rounds down, so that a single outage never counts as a switch's slow pace.
fn percentile(intervals: [Interval], percent: Int) -> Interval {
  require intervals.size > 0, 0 <= percent <= 100

  intervals.sorted()[(intervals.size - 1) * percent / 100]
}

const recurring_within = 10 * 24h
const recurrences = 5

// A busy switch's quiet night is too few of its intervals for any percentile. Returns the longest
// wait that has kept coming back lately.
fn longest_recurring(intervals: [Interval]) -> Interval? {
  var start = intervals.size, covered = 0s
  while start > 0 and covered < recurring_within {
    start -= 1
    covered += intervals[start]
  }

  lately = intervals[start..].sorted()
  lately.get(lately.size - recurrences)
}
