// Puts a run's first files in front of it, when they're dated within it (rule 14 in NOTES.md).
//
// A switch may boot with its clock ahead, and have it put right a few files later. In order of time
// that's 3, 4, 1, 5, 2, 6, which is dealt into two runs. The one that ends on the number just
// before the other's first, and is dated wholly within it, is that run's front. Taken for a run of
// its own, it would be a second restart, and the first would seem to have lost those files.
//
// 1. While runs.stet deals the files, a `Lookout` keeps a front from taking a later run's files.
// 2. `join` then makes one run of each front and the run that it leads up to.
// 3. overlaps.stet sorts that run's files by `front_rank`. It only changes the order of time if a
//    right clock doesn't fit, or if `goes_on_past_front`. That leaves the rule's exception: a front
//    that's dated in an unusual pause stays where it is.
import ./counter { Counter, Range }
import ./learning
import ./names { Stamp }
import ./runs { Run }
import ./schedule { Schedule }

// Whether `front` ends on the number just before the run's first, and is dated wholly within
// `rest`. That has the run's files, apart from any front that it has already.
fn is_front(range: Range, front: Run, run: Run, rest: [Stamp]) -> Bool {
  // Half a lap on, the run is about to come to these numbers itself. And it takes files of its own
  // to show that it went on all the while, at least one for every two of the front's.
  within = rest.first_items(range.size() / 2)
  front.last().counter == range.previous(run.first().counter)
    and front.stamps.size <= 2 * within.size
    and within[0].time <= front.first().time
    and front.last().time <= within[within.size - 1].time
}

// Spots fronts among runs that are still being dealt. A run is known by its position among them.
pub type Lookout {
  range: Range,
  beginning_after: Map<Counter, Int> = Map(),  // the latest run to begin just after each number
}

pub fn Lookout.new(range: Range) -> Lookout { Lookout { range } }

pub fn Lookout.add_run(edit self, run: Int, first: Stamp) {
  @beginning_after[@range.previous(first.counter)] = run
}

// Whether a run is a front that would have missed its beat by `next`. It's then over, even on a
// switch that often pauses, or it could stand in for the files that a later restart lost.
pub fn Lookout.is_over(self, schedule: Schedule, all: [Run], run: Int, next: Stamp) -> Bool {
  last = all[run].last()
  schedule.lateness(last, next) > schedule.rhythm.usual / 2
    and @beginning_after.get(last.counter) is some(other)
    and other != run
    and is_front(@range, all[run], all[other], all[other].stamps)
}

// A run with its front, if it has one. That's its first `front_size` files, which are dated among
// the rest. So unlike a run that was dealt, it may not be in order of time.
pub data Joined { run: Run, front_size: Size = 0 }

pub fn Joined.has_front(self) -> Bool { @front_size > 0 }

fn Joined.rest(self) -> [Stamp] { @run.stamps[@front_size..] }

// Sorts the front's files first, in their own order. The rest all get 0, and keep their order of
// time.
pub fn Joined.front_rank(self, at: Size) -> Int { min(at - @front_size, 0) }

// Joins each front to its run. The runs are in the order that they start, and stay so.
pub fn join(range: Range, take dealt: List<Run>) -> List<Joined> {
  var all = List<Joined>(), ending_on = Map<Counter, List<Int>>(), fronts = Set<Int>()
  all.reserve(dealt.size)
  for at, run in take dealt {
    ending_on.get_or_insert(run.last().counter, []).push(at)
    all.push(Joined { run })
  }

  for at in 0..all.size {
    if fronts.has(at) { continue }
    began = all[at].run.first().time

    // A front may have a front of its own.
    while edit ending_on.get(range.previous(all[at].run.first().counter)) is some(others) {
      found = others.partition_point(other => all[other].rest()[0].time < began)
      front = others.get(found) else break
      if front == at or not is_front(range, all[front].run, all[at].run, all[at].rest()) { break }
      _ = others.remove(found)
      fronts.add(front)
      all[at] = all[at].with_front(all[front].run)
    }
  }

  var kept = List<Joined>()
  for at, joined in take all {
    if not fronts.has(at) { kept.push(joined) }
  }

  kept.sort_by(joined => joined.run.start)
  kept
}

fn Joined.with_front(self, front: Run) -> Joined {
  run = Run {
    stamps: front.stamps + @run.stamps,
    start: min(front.start, @run.start),
    end: max(front.end, @run.end),
  }

  Joined { run, front_size: front.stamps.size + @front_size }
}

// Whether a run counts straight on past its front, which is dated in one of its usual waits. A
// night may leave time for a restart and a loss there, but the front comes first.
pub fn Joined.goes_on_past_front(self, range: Range) -> Bool {
  front = @run.stamps[..@front_size].last() else return false
  rest = @rest()
  at = rest.find_where(stamp => stamp.time > front.time) else return false
  rhythm = learning.measure(range, rest) else return false
  rest.size > 2  // or the wait would be its own measure
    and range.ticks(rest[0].counter, rest[at].counter) == at
    and rest[at - 1].time < front.time
    and rest[at].time - rest[at - 1].time < rhythm.slow + rhythm.usual / 2
}
