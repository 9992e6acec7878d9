// Puts a switch's files in the order that it wrote them.
import ./counter { Counter, Range }
import ./names { Stamp }
import ./overlaps
import ./rhythm { Rhythm }
import ./steps { Step }

// `reused` has the files that repeat a number with another time, and so have no place of their own.
pub data Sequence { range: Range, stamps: List<Stamp>, reused: List<Reuse>, rhythm: Rhythm? }

pub data Reuse { original: Stamp, again: Stamp }

// Files go in order of time, except where the counter shows that a time is wrong. Times after
// `horizon` are known to be wrong.
pub fn Sequence.rebuild(range: Range, take by_time: List<Stamp>, horizon: Moment) -> Sequence {
  // Each file is in the sequence or among the reuses, once, and no file is made up.
  claim every wanted: Stamp {
    result.stamps.count(stamp => stamp == wanted)
        + result.reused.count(reuse => reuse.again == wanted)
      == (old by_time).count(stamp => stamp == wanted)
  }

  sort_by_time(range, edit by_time)
  move_ancient_run(range, edit by_time)
  overlaps.separate(range, edit by_time)
  var sequence = Sequence { range, stamps: [], reused: [], rhythm: Rhythm.learn(range, by_time) }
  var run_start: Size = 0
  for at, stamp in by_time {
    invariant every wanted: Stamp {
      sequence.stamps.count(other => other == wanted)
          + sequence.reused.count(reuse => reuse.again == wanted)
        == by_time[..at].count(other => other == wanted)
    }

    // Time only goes back here at a restart, and what follows has no place among earlier files.
    if at > 0 and stamp.time < by_time[at - 1].time { run_start = sequence.stamps.size }
    match sequence.place_for(by_time, at, run_start, horizon) {
      :end => sequence.stamps.push(stamp)
      :hole_before(next) => sequence.stamps.insert(next, stamp)
      :taken_by(original) => sequence.reused.push(Reuse { original, again: stamp })
    }
  }

  sequence
}

type Place = end | hole_before(Int) | taken_by(Stamp)

// When a clock is set back, the files from before and after it are mixed by time, as in 10, 14, 11,
// 15, 12. Taken as they come, those would be gaps and restarts, though every file is there.
fn Sequence.place_for(self, by_time: [Stamp], at: Size, run_start: Size, horizon: Moment) -> Place {
  stamp = by_time[at]
  tail = @stamps[run_start..].last() else return :end
  behind = @range.ticks(stamp.counter, tail.counter)
  if behind > @range.count_between(tail.counter, stamp.counter) { return :end }

  lost_after_restart = stamp.counter - @range.first
  fits_at_end =
    stamp.time <= horizon and @can_follow(tail, stamp, stamp.time - by_time[at - 1].time)

  match @look_back(behind, run_start) {
    :hole_before(next) if not fits_at_end or @is_due_in_hole(stamp, next) => :hole_before(next)

    // A restart that lost a few files also lands on a used number, but far back, and for good.
    :taken_by(original)
      if not fits_at_end and (behind < lost_after_restart or @resumes(by_time[at..], tail)) =>
        :taken_by(original)
    else => :end
  }
}

// Whether there was time for a loss or a restart to take the counter from one file to the other.
fn Sequence.can_follow(self, before: Stamp, after: Stamp, elapsed: Duration) -> Bool {
  @range.fewest_lost(before.counter, after.counter) <= @room(elapsed)
}

// Returns the place of the number that's this many ticks behind the last file's.
fn Sequence.look_back(self, behind: Int, run_start: Size) -> Place {
  var left = behind
  for at in reverse run_start..@stamps.size {
    if left == 0 { return :taken_by(@stamps[at]) }
    if at == run_start { break }
    left -= @range.count_between(@stamps[at - 1].counter, @stamps[at].counter) + 1
    if left < 0 { return :hole_before(at) }
  }

  :end
}

// Whether the counter jumped over this hole faster than the switch writes files, and `stamp` came
// when the hole's first file was due. Just after a wraparound, it would otherwise pass for a
// restart.
fn Sequence.is_due_in_hole(self, stamp: Stamp, next: Int) -> Bool {
  rhythm = @rhythm else return false
  (before, after) = (@stamps[next - 1], @stamps[next])
  not @can_follow(before, after, after.time - before.time)
    and stamp.time - before.time <= rhythm.slow + rhythm.usual
}

// Whether the counter takes up again from `tail`, after the numbers in a row that begin `coming`.
fn Sequence.resumes(self, coming: [Stamp], tail: Stamp) -> Bool {
  for at in 1..coming.size {
    if @range.ticks(coming[at - 1].counter, coming[at].counter) != 1 {
      return @range.ticks(tail.counter, coming[at].counter) == 1
    }
  }

  false
}

// Files that have the same time go in the counter's order, which may wrap or restart among them.
fn sort_by_time(range: Range, edit stamps: [Stamp]) {
  claim is_permutation(stamps, old stamps)

  stamps.sort_by(stamp => (stamp.time, stamp.counter))
  var start = 0
  while start < stamps.size {
    var end = start + 1
    while end < stamps.size and stamps[end].time == stamps[start].time { end += 1 }
    if end - start > 1 {
      previous = if start > 0 { stamps[start - 1].counter } else { last_of(range, stamps[..end]) }
      stamps[start..end].sort_by(stamp => range.count_between(previous, stamp.counter))
    }

    start = end
  }
}

const year = 365 * 24h

// A switch that has lost the time dates its files in 1970 or 2000, until its clock is set. If the
// first files are over a year older than the rest, and exactly fill a hole, they belong there.
fn move_ancient_run(range: Range, edit stamps: [Stamp]) {
  claim is_permutation(stamps, old stamps)

  var size = 1
  while size < stamps.size and range.ticks(stamps[size - 1].counter, stamps[size].counter) == 1 {
    size += 1
  }

  if size >= stamps.size or stamps[size].time - stamps[size - 1].time <= year { return }
  hole = hole_for(range, stamps[..size], stamps[size..]) else return

  // Together, these move the run to just before the hole's end.
  stamps[..size].reverse()
  stamps[size..size + hole].reverse()
  stamps[..size + hole].reverse()
}

// Returns the position in `others` before which `run` is just what's missing.
fn hole_for(range: Range, run: [Stamp], others: [Stamp]) -> Size? {
  (first, last) = (run[0].counter, run[run.size - 1].counter)
  for at in 1..others.size {
    (before, after) = (others[at - 1].counter, others[at].counter)
    starts_there = first == range.first or range.ticks(before, first) == 1
    if starts_there and range.ticks(last, after) == 1 and before != last { return at }
  }

  none
}

// Returns the counter that these stamps, sorted by counter, end at: the one before the widest hole.
fn last_of(range: Range, stamps: [Stamp]) -> Counter {
  var last = stamps[stamps.size - 1].counter
  var widest = range.count_between(last, stamps[0].counter)
  for at in 1..stamps.size {
    hole = range.count_between(stamps[at - 1].counter, stamps[at].counter)
    if hole > widest {
      widest = hole
      last = stamps[at - 1].counter
    }
  }

  last
}

// Without a rhythm, no reading can be ruled out.
fn Sequence.room(self, elapsed: Duration) -> Int {
  if @rhythm is some(known) { known.room(elapsed) } else { @range.size() }
}

pub fn Sequence.step(self, before: Stamp, after: Stamp) -> Step {
  steps.judge(@range, before.counter, after.counter, @room(after.time - before.time))
}

// Returns true if there was time for the counter to go all the way around between two neighbors,
// which would leave no trace in their numbers. `caught_up` is time that only passed on the clock.
pub fn Sequence.may_hide_lap(self, before: Stamp, after: Stamp, caught_up: Duration = 0s) -> Bool {
  rhythm = @rhythm else return false
  rhythm.room(after.time - before.time - caught_up)
    >= @range.fewest_lost(before.counter, after.counter) + @range.size()
}

// A clock that a restart set back leaps ahead when it's put right, and that's no pause. Returns how
// much of the wait for each file may be such a leap.
pub fn Sequence.catch_ups(self) -> Map<Stamp, Duration> {
  var catch_ups = Map<Stamp, Duration>(), behind = 0s
  rhythm = @rhythm else return catch_ups
  for at in 1..@stamps.size {
    (before, after) = (@stamps[at - 1], @stamps[at])
    elapsed = after.time - before.time
    if elapsed < 0s and after.counter <= before.counter {
      behind += rhythm.usual - elapsed
    } else if behind > 0s and elapsed > rhythm.slow + rhythm.usual {
      catch_ups[after] = min(behind, elapsed - rhythm.usual)
      behind -= catch_ups[after]
    }
  }

  catch_ups
}
