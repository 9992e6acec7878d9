// Tells apart the files from before and after a restart that set the clock back, which are mixed by
// time, as in 518, 1, 519, 2, 520, 3.
import ./counter { Counter, Range }
import ./learning
import ./names { Stamp }
import ./runs { Run }
import ./schedule { Schedule }

// Given files in order of time, keeps those whose numbers follow one another together, with the run
// that began first in front. A clock that's wrong without a restart leaves its files mixed.
pub fn separate(range: Range, edit stamps: [Stamp]) {
  claim is_permutation(stamps, old stamps)

  if fewest_lost(range, stamps) == 0 { return }
  rhythm = learning.guess_by_numbers(range, stamps) else return
  schedule = Schedule { range, rhythm }
  for overlap in overlaps_of(join_fronts(range, runs.deal(schedule, stamps))) {
    (start, end) = (overlap.start, overlap.end)
    turns = turns_of(schedule, overlap.runs, is_oldest: start == 0)
    separated = stamps[start..end].sorted_by(stamp => turns[stamp])
    is_one_run = overlap.runs is [run] and goes_on_past_front(range, run)
    if is_one_run or is_set_back(schedule, stamps[start..end], separated) {
      stamps[start..end].sort_by(stamp => turns[stamp])
    }
  }
}

// Joins each front to its run. The runs are in the order that they start, and stay so.
fn join_fronts(range: Range, take all: List<Run>) -> List<Run> {
  var ending_on = Map<Counter, List<Int>>(), fronts = Set<Int>()
  for at, run in all { ending_on.get_or_insert(run.last().counter, []).push(at) }
  for at in 0..all.size {
    if fronts.has(at) { continue }
    began = all[at].first().time
    while edit ending_on.get(range.previous(all[at].first().counter)) is some(others) {
      found = others.partition_point(other => all[other].rest()[0].time < began)
      front = others.get(found) else break
      if front == at or not all[front].is_front_of(range, all[at]) { break }
      _ = others.remove(found)
      fronts.add(front)
      all[at] = joined(all[front], all[at])
    }
  }

  var kept = List<Run>()
  for at, run in take all {
    if not fronts.has(at) { kept.push(run) }
  }

  kept.sort_by(run => run.start)
  kept
}

fn joined(front: Run, run: Run) -> Run {
  Run {
    stamps: front.stamps + run.stamps,
    start: min(front.start, run.start),
    end: max(front.end, run.end),
    ahead: front.stamps.size + run.ahead,
  }
}

// Whether a run counts straight on past its front, which is dated in one of its usual waits. A
// night may leave time for a restart and a loss there, but the front comes first.
fn goes_on_past_front(range: Range, run: Run) -> Bool {
  front = run.stamps[..run.ahead].last() else return false
  rest = run.rest()
  at = rest.find_where(stamp => stamp.time > front.time) else return false
  rhythm = learning.measure(range, rest) else return false
  rest.size > 2  // or the wait would be its own measure
    and range.ticks(rest[0].counter, rest[at].counter) == at
    and rest[at - 1].time < front.time
    and rest[at].time - rest[at - 1].time < rhythm.slow + rhythm.usual / 2
}

// The clock is believed, unless it leaves no time for a loss that the other order does without.
fn is_set_back(schedule: Schedule, by_time: [Stamp], separated: [Stamp]) -> Bool {
  // A single step is given the benefit of the doubt, so two together can show more. Those are two
  // files in a row, and three.
  is_crowded_anywhere = any end in 2..=by_time.size {
    is_crowded(schedule, by_time[..end].last_items(2))
      or is_crowded(schedule, by_time[..end].last_items(3))
  }

  is_crowded_anywhere
    and fewest_lost(schedule.range, separated) < fewest_lost(schedule.range, by_time)
}

// Whether files would be lost among these that there was no time to write.
fn is_crowded(schedule: Schedule, stamps: [Stamp]) -> Bool {
  lost = fewest_lost(schedule.range, stamps)
  lost > 0 and lost + stamps.size - 2 > schedule.room(stamps[0], stamps[stamps.size - 1])
}

fn fewest_lost(range: Range, stamps: [Stamp]) -> i128 {
  var lost: i128 = 0
  for at in 1..stamps.size {
    lost += range.fewest_lost(stamps[at - 1].counter, stamps[at].counter)
  }

  lost
}

// Runs that are mixed together, in the files from `start` up to `end`.
data Overlap { start: Size, end: Size, runs: List<Run> }

fn overlaps_of(take all: List<Run>) -> List<Overlap> {
  var overlaps = List<Overlap>()
  for run in take all {
    if edit overlaps.last() is some(latest) and run.start < latest.end {
      latest.end = max(latest.end, run.end)
      latest.runs.push(run)
    } else {
      overlaps.push(Overlap { start: run.start, end: run.end, runs: [run] })
    }
  }

  overlaps.retain(overlap => overlap.runs.size > 1 or overlap.runs[0].ahead > 0)
  overlaps
}

// A run's turn, and how far in front of that run's other files one goes, as a negative.
type Turn = (Int, Int)

// Gives each file its run's turn. A run lies within the earlier run that reaches furthest. If it's
// no restart, it shares that outer run's turn, unless it has a front and goes on for longer.
fn turns_of(schedule: Schedule, mixed: [Run], is_oldest: Bool) -> Map<Stamp, Turn> {
  leader = if is_oldest { oldest(schedule, mixed) } else { 0 }
  var turns = Map<Stamp, Turn>(), outer = leader
  give_turn(edit turns, mixed[leader], -1)
  for at, run in mixed {
    if at == leader { continue }
    outlasts = run.end > mixed[outer].end
    if is_restart(schedule.range, run, mixed[outer]) or (run.ahead > 0 and outlasts) {
      give_turn(edit turns, run, at)
    } else {
      (shared, _) = turns[mixed[outer].first()]
      for stamp in run.stamps { turns[stamp] = (shared, 0) }
    }

    if outlasts { outer = at }
  }

  turns
}

fn give_turn(edit turns: Map<Stamp, Turn>, run: Run, turn: Int) {
  for at, stamp in run.stamps { turns[stamp] = (turn, min(at - run.ahead, 0)) }
}

// If a run isn't the switch starting over, it's files that were sent again, or some of the outer
// run's own with a wrong time.
fn is_restart(range: Range, run: Run, outer: Run) -> Bool {
  (number, reached) = (run.first().counter, outer.last().counter)
  lost = number - range.first
  if lost == 0 { return true }
  if number > reached or lost > max(reached - number, run.stamps.size) { return false }

  // The outer run goes on after a file that's sent again, and lacks one whose time is wrong.
  if outer.has(number) {
    run.end > outer.end
  } else {
    outer.stamps.all(stamp => stamp.counter > number)
  }
}

// Returns the run that began first. Its start may have been purged, so that a restart is dated
// before all that's left of it. Its counter still shows when it began.
fn oldest(schedule: Schedule, mixed: [Run]) -> Int {
  (range, rhythm) = (schedule.range, schedule.rhythm)
  at = mixed.find_min_by(
    run => run.first().time - rhythm.usual * (run.first().counter - range.first)
  ) else panic("an overlap has runs")

  // The earliest is no restart if the other comes close to counting on from it, fills a hole there,
  // or only repeats its numbers while it goes on.
  (earliest, other) = (mixed[0], mixed[at])
  number = other.first().counter
  skipped = range.count_between(earliest.last().counter, number)
  is_apart = if number > earliest.last().counter {
    skipped >= min(earliest.stamps.size, other.stamps.size)
      or other.first().time == earliest.first().time
  } else {
    earliest.has(number) and (other.end > earliest.end or not earliest.has(other.last().counter))
  }

  if is_apart and skipped >= earliest.first().counter - range.first { at } else { 0 }
}
