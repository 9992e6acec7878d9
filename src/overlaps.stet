// Tells apart the files from before and after a restart that set the clock back, which are mixed by
// time, as in 518, 1, 519, 2, 520, 3.
import ./counter { Range }
import ./fronts { Joined }
import ./learning
import ./names { Stamp }
import ./runs { Run }
import ./schedule { Schedule }

// Given files in order of time, keeps those whose numbers follow one another together, with the run
// that began first in front. A clock that's wrong without a restart leaves its files mixed.
pub fn separate(range: Range, edit stamps: [Stamp]) {
  claim is_permutation(stamps, old stamps)

  if fewest_lost(range, stamps) == 0 { return }
  rhythm = learning.guess_by_numbers(range, stamps) else return
  schedule = Schedule { range, rhythm }
  for overlap in overlaps_of(fronts.join(range, runs.deal(schedule, stamps))) {
    (start, end) = (overlap.start, overlap.end)
    turns = turns_of(schedule, overlap.runs, is_oldest: start == 0)
    separated = stamps[start..end].sorted_by(stamp => turns[stamp])
    is_one_run = overlap.runs is [joined] and joined.goes_on_past_front(range)
    if is_one_run or is_set_back(schedule, stamps[start..end], separated) {
      stamps[start..end].sort_by(stamp => turns[stamp])
    }
  }
}

// The clock is believed, unless it leaves no time for a loss that the other order does without.
fn is_set_back(schedule: Schedule, by_time: [Stamp], separated: [Stamp]) -> Bool {
  // The step between two files is given the benefit of the doubt, so three files can show more.
  is_crowded_anywhere = any end in 2..=by_time.size {
    is_crowded(schedule, by_time[..end].last_items(2))
      or is_crowded(schedule, by_time[..end].last_items(3))
  }

  is_crowded_anywhere
    and fewest_lost(schedule.range, separated) < fewest_lost(schedule.range, by_time)
}

// Whether files would be lost among these that there was no time to write.
fn is_crowded(schedule: Schedule, stamps: [Stamp]) -> Bool {
  lost = fewest_lost(schedule.range, stamps)
  lost > 0 and lost + stamps.size - 2 > schedule.room(stamps[0], stamps[stamps.size - 1])
}

fn fewest_lost(range: Range, stamps: [Stamp]) -> i128 {
  var lost: i128 = 0
  for at in 1..stamps.size {
    lost += range.fewest_lost(stamps[at - 1].counter, stamps[at].counter)
  }

  lost
}

// Runs that are mixed together, in the files from `start` up to `end`.
data Overlap { start: Size, end: Size, runs: List<Joined> }

fn overlaps_of(take all: List<Joined>) -> List<Overlap> {
  var overlaps = List<Overlap>()
  for joined in take all {
    (start, end) = (joined.run.start, joined.run.end)
    if edit overlaps.last() is some(latest) and start < latest.end {
      latest.end = max(latest.end, end)
      latest.runs.push(joined)
    } else {
      overlaps.push(Overlap { start, end, runs: [joined] })
    }
  }

  overlaps.retain(overlap => overlap.runs.size > 1 or overlap.runs[0].has_front())
  overlaps
}

// Files go by their run's turn, then by their rank in its front, and then by time.
data Turn { of_run: Int, front_rank: Int = 0 }

Turn is Ordered

// Gives each file its run's turn. A run lies within the earlier run that reaches furthest. If it's
// no restart, it shares that outer run's turn, unless it has a front and goes on for longer.
fn turns_of(schedule: Schedule, mixed: [Joined], is_oldest: Bool) -> Map<Stamp, Turn> {
  leader = if is_oldest { oldest(schedule, mixed) } else { 0 }
  var turns = Map<Stamp, Turn>(), outer = leader
  give_turn(edit turns, mixed[leader], -1)
  for at, joined in mixed {
    if at == leader { continue }
    run = joined.run
    outlasts = run.end > mixed[outer].run.end
    if is_restart(schedule.range, run, mixed[outer].run) or (joined.has_front() and outlasts) {
      give_turn(edit turns, joined, at)
    } else {
      shared = Turn { of_run: turns[mixed[outer].run.first()].of_run }
      for stamp in run.stamps { turns[stamp] = shared }
    }

    if outlasts { outer = at }
  }

  turns
}

fn give_turn(edit turns: Map<Stamp, Turn>, joined: Joined, of_run: Int) {
  for at, stamp in joined.run.stamps {
    turns[stamp] = Turn { of_run, front_rank: joined.front_rank(at) }
  }
}

// If a run isn't the switch starting over, it's files that were sent again, or some of the outer
// run's own with a wrong time.
fn is_restart(range: Range, run: Run, outer: Run) -> Bool {
  (number, reached) = (run.first().counter, outer.last().counter)
  lost = number - range.first
  if lost == 0 { return true }
  if number > reached or lost > max(reached - number, run.stamps.size) { return false }

  // The outer run goes on after a file that's sent again, and lacks one whose time is wrong.
  if outer.has(number) {
    run.end > outer.end
  } else {
    outer.stamps.all(stamp => stamp.counter > number)
  }
}

// Returns the run that began first. Its start may have been purged, so that a restart is dated
// before all that's left of it. Its counter still shows when it began.
fn oldest(schedule: Schedule, mixed: [Joined]) -> Int {
  (range, rhythm) = (schedule.range, schedule.rhythm)
  at = mixed.find_min_by(joined => {
    first = joined.run.first()
    first.time - rhythm.usual * (first.counter - range.first)
  }) else panic("an overlap has runs")

  // The earliest is no restart if the other comes close to counting on from it, fills a hole there,
  // or only repeats its numbers while it goes on.
  (earliest, other) = (mixed[0].run, mixed[at].run)
  number = other.first().counter
  skipped = range.count_between(earliest.last().counter, number)
  is_apart = if number > earliest.last().counter {
    skipped >= min(earliest.stamps.size, other.stamps.size)
      or other.first().time == earliest.first().time
  } else {
    earliest.has(number) and (other.end > earliest.end or not earliest.has(other.last().counter))
  }

  if is_apart and skipped >= earliest.first().counter - range.first { at } else { 0 }
}
