// Tells apart the files from before and after a restart that set the clock back, which are mixed by
// time, as in 518, 1, 519, 2, 520, 3.
import ./counter { Range }
import ./names { Stamp }
import ./rhythm { Rhythm }
import ./runs { Run }

// Given files in order of time, keeps those whose numbers follow one another together, with the run
// that began first in front. A clock that's wrong without a restart leaves its files mixed.
pub fn separate(range: Range, edit stamps: [Stamp]) {
  claim is_permutation(stamps, old stamps)

  if fewest_lost(range, stamps) == 0 { return }
  rhythm = runs.learn_rhythm(range, stamps) else return
  for overlap in overlaps_of(runs.deal(range, rhythm, stamps)) {
    (start, end) = (overlap.start, overlap.end)
    turns = turns_of(range, rhythm, overlap.runs, is_oldest: start == 0)
    separated = stamps[start..end].sorted_by(stamp => turns[stamp])
    if is_set_back(range, rhythm, stamps[start..end], separated) {
      stamps[start..end].sort_by(stamp => turns[stamp])
    }
  }
}

// The clock is believed, unless it leaves no time for a loss that the other order does without.
fn is_set_back(range: Range, rhythm: Rhythm, by_time: [Stamp], separated: [Stamp]) -> Bool {
  // A single step is given the benefit of the doubt, so two together can show more.
  is_crowded_anywhere = any end in 2..=by_time.size {
    is_crowded(range, rhythm, by_time[..end].last_items(2))
      or is_crowded(range, rhythm, by_time[..end].last_items(3))
  }

  is_crowded_anywhere and fewest_lost(range, separated) < fewest_lost(range, by_time)
}

// Whether files would be lost among these that there was no time to write.
fn is_crowded(range: Range, rhythm: Rhythm, stamps: [Stamp]) -> Bool {
  lost = fewest_lost(range, stamps)
  lost > 0 and lost + stamps.size - 2 > rhythm.room(stamps[stamps.size - 1].time - stamps[0].time)
}

fn fewest_lost(range: Range, stamps: [Stamp]) -> i128 {
  var lost: i128 = 0
  for at in 1..stamps.size {
    lost += range.fewest_lost(stamps[at - 1].counter, stamps[at].counter)
  }

  lost
}

// Runs that are mixed together, in the files from `start` up to `end`.
data Overlap { start: Size, end: Size, runs: List<Run> }

fn overlaps_of(take all: List<Run>) -> List<Overlap> {
  var overlaps = List<Overlap>()
  for run in take all {
    if edit overlaps.last() is some(latest) and run.start < latest.end {
      latest.end = max(latest.end, run.end)
      latest.runs.push(run)
    } else {
      overlaps.push(Overlap { start: run.start, end: run.end, runs: [run] })
    }
  }

  overlaps.retain(overlap => overlap.runs.size > 1)
  overlaps
}

// Numbers each file by its run's turn. A run that's no restart shares the turn of its host, which
// is the earlier run that reaches furthest.
fn turns_of(range: Range, rhythm: Rhythm, mixed: [Run], is_oldest: Bool) -> Map<Stamp, Int> {
  leader = if is_oldest { oldest(range, rhythm, mixed) } else { 0 }
  var turns = Map.of(mixed[leader].stamps, stamp => (stamp, -1)), host = leader
  for at, run in mixed {
    if at == leader { continue }
    turn = if is_restart(range, run, mixed[host]) { at } else { turns[mixed[host].first()] }
    for stamp in run.stamps { turns[stamp] = turn }
    if run.end > mixed[host].end { host = at }
  }

  turns
}

// If a run isn't the switch starting over, it's files that were sent again, or some of its host's
// own with a wrong time.
fn is_restart(range: Range, run: Run, host: Run) -> Bool {
  (number, reached) = (run.first().counter, host.last().counter)
  lost = number - range.first
  if lost == 0 { return true }
  if number > reached or lost > max(reached - number, run.stamps.size) { return false }

  // The host goes on after a file that's sent again, and lacks one whose time is wrong.
  if host.has(number) {
    run.end > host.end
  } else {
    host.stamps.all(stamp => stamp.counter > number)
  }
}

// Returns the run that began first. Its start may have been purged, so that a restart is dated
// before all that's left of it. Its counter still shows when it began.
fn oldest(range: Range, rhythm: Rhythm, mixed: [Run]) -> Int {
  at = mixed.find_min_by(
    run => run.first().time - rhythm.usual * (run.first().counter - range.first)
  ) else panic("an overlap has runs")

  // The earliest is no restart if the other comes close to counting on from it, fills a hole there,
  // or only repeats its numbers while it goes on.
  (earliest, other) = (mixed[0], mixed[at])
  number = other.first().counter
  skipped = range.count_between(earliest.last().counter, number)
  is_apart = if number > earliest.last().counter {
    skipped >= min(earliest.stamps.size, other.stamps.size)
      or other.first().time == earliest.first().time
  } else {
    earliest.has(number) and (other.end > earliest.end or not earliest.has(other.last().counter))
  }

  if is_apart and skipped >= earliest.first().counter - range.first { at } else { 0 }
}
