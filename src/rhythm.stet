// How often a switch writes a file, as learned from the files that it has written.
import ./counter { Range }
import ./names { Stamp }
import ./undated { Dating }

type Interval = Duration where it > 0s
type Batch = Size where it > 0

pub data Rhythm {
  quick: Interval,  // about the shortest wait for the next file
  usual: Interval,
  slow: Interval,  // about the longest wait that keeps coming back, such as a quiet night
  batch: Batch,    // the most files in a row that had the same time
}

// A switch's pace can be changed, so the present one is judged from its latest intervals.
const recent_for_quick = 100
const recent_for_usual = 1000

// Returns none if the files, which are in order, don't show how long the switch takes for one.
pub fn Rhythm.learn(range: Range, stamps: [Stamp], dating: Dating = Dating {}) -> Rhythm? {
  var seen = List<Interval>(), estimated = List<Interval>()
  var batch: Batch = 1, run: Size = 1
  for at in 1..stamps.size {
    from = stamps[at - 1]
    to = stamps[at]
    ticks = range.ticks(from.counter, to.counter)
    elapsed = dating.elapsed(from, to) else {
      run = 1
      continue
    }

    run = if ticks == 1 and elapsed == 0s { run + 1 } else { 1 }
    batch = max(batch, run)
    if ticks == 1 {
      if elapsed > 0s { seen.push(elapsed) }
    } else if from.counter < to.counter and elapsed / ticks > 0s {
      estimated.push(elapsed / ticks)
    }
  }

  // Steps over a gap are only used for a switch that has no two files in a row.
  intervals = if seen.is_empty() { estimated } else { seen }
  if intervals.is_empty() { return none }

  recent = intervals.last_items(recent_for_usual)
  usual = percentile(recent, 50)
  Rhythm {
    quick: min(percentile(intervals, 10), percentile(intervals.last_items(recent_for_quick), 10)),
    usual,
    slow: max(percentile(recent, 99), longest_recurring(intervals) else usual),
    batch,
  }
}

// This rounds down, so that a single outage never counts as a switch's slow pace.
fn percentile(intervals: [Interval], percent: Int) -> Interval {
  require intervals.size > 0, 0 <= percent <= 100

  intervals.sorted()[(intervals.size - 1) * percent / 100]
}

const recurring_within = 10 * 24h
const recurrences = 5

// A busy switch's quiet night is too few of its intervals for any percentile. Returns the longest
// wait that has kept coming back lately.
fn longest_recurring(intervals: [Interval]) -> Interval? {
  var start = intervals.size, covered = 0s
  while start > 0 and covered < recurring_within {
    start -= 1
    covered += intervals[start]
  }

  lately = intervals[start..].sorted()
  lately.get(lately.size - recurrences)
}

// A wait that ends in a restart may hide a loss, so `learn` leaves it out. This lets it into the
// rhythm once it has kept coming back, as the night does if a counter starts over each morning.
pub fn with_restarts(learned: Rhythm?, range: Range, stamps: [Stamp]) -> Rhythm? {
  latest = stamps.max_by(stamp => stamp.time) else return learned
  var longer = List<Interval>()
  for at in 1..stamps.size {
    (from, to) = (stamps[at - 1], stamps[at])
    if latest.time - to.time >= recurring_within { continue }
    is_restart = to.counter <= from.counter < range.last
    if not is_restart and range.ticks(from.counter, to.counter) != 1 { continue }
    absent = range.fewest_lost(from.counter, to.counter)
    wait = to.time - from.time - (learned?.usual else 0s) * absent
    if wait > (learned?.slow else 0s) { longer.push(wait) }
  }

  slow = longer.sorted().get(longer.size - recurrences) else return learned
  if learned is some(rhythm) { return Rhythm { ..rhythm, slow } }

  // The switch starts over each time that it writes.
  batch = stamps.chunks_by(stamp => stamp.time).map(tie => tie.size).max() else 1
  Rhythm { quick: slow, usual: slow, slow, batch }
}

// Returns the most files that the switch could have written between two that are this far apart.
// It errs toward more, by an interval and a ninth, since that only adds a reading to the report.
pub fn Rhythm.room(self, elapsed: Duration) -> Int {
  claim never panics
  claim result >= 0 and elapsed.micros() < @quick.micros() * (result + 1)

  quickest = @quick - @quick / 10
  batches = max(elapsed, 0s) / quickest + 1

  // No counter has so many numbers that more room would change a reading.
  (batches.checked_mul(@batch) else Int.max_value()) - 1
}

// `quiet_for` counts from the time in the latest name. That's often when the file was opened, so
// the next one may be a usual interval old when it's sent, and then it has to get here.
pub fn Rhythm.is_silent(self, quiet_for: Duration, transit: Duration) -> Bool {
  require transit >= 0s

  claim result == (quiet_for > @slow + @usual + transit)

  // A switch that's within its own rhythm is never called silent, nor one whose file is in transit.
  claim if quiet_for <= @slow or quiet_for <= @usual + transit { not result }

  quiet_for > @slow + @usual + transit
}
