// Puts a switch's files in the order that it wrote them.
import ./counter { Counter, Range }
import ./names { Stamp }
import ./rhythm { Rhythm }
import ./steps { Step }

pub data Sequence { range: Range, stamps: List<Stamp>, rhythm: Rhythm? }

pub fn Sequence.rebuild(range: Range, take stamps: List<Stamp>) -> Sequence {
  sort_by_time(range, edit stamps)
  rhythm = Rhythm.learn(range, stamps)
  Sequence { range, stamps, rhythm }
}

// Files that have the same time go in the counter's order, which may wrap or restart among them.
fn sort_by_time(range: Range, edit stamps: [Stamp]) {
  stamps.sort_by(stamp => (stamp.time, stamp.counter))
  var start = 0
  while start < stamps.size {
    var end = start + 1
    while end < stamps.size and stamps[end].time == stamps[start].time { end += 1 }
    if end - start > 1 {
      previous = if start > 0 { stamps[start - 1].counter } else { last_of(range, stamps[..end]) }
      stamps[start..end].sort_by(stamp => range.count_between(previous, stamp.counter))
    }

    start = end
  }
}

// Returns the counter that these stamps, sorted by counter, end at: the one before the widest hole.
fn last_of(range: Range, stamps: [Stamp]) -> Counter {
  var last = stamps[stamps.size - 1].counter
  var widest = range.count_between(last, stamps[0].counter)
  for at in 1..stamps.size {
    hole = range.count_between(stamps[at - 1].counter, stamps[at].counter)
    if hole > widest {
      widest = hole
      last = stamps[at - 1].counter
    }
  }

  last
}

// Without a rhythm, no reading can be ruled out.
fn Sequence.room(self, elapsed: Duration) -> Int {
  if @rhythm is some(known) { known.room(elapsed) } else { @range.size() }
}

pub fn Sequence.step(self, before: Stamp, after: Stamp) -> Step {
  steps.judge(@range, before.counter, after.counter, @room(after.time - before.time))
}

// Returns true if there was time for the counter to go all the way around between two neighbors,
// which would leave no trace in their numbers.
pub fn Sequence.may_hide_lap(self, before: Stamp, after: Stamp) -> Bool {
  rhythm = @rhythm else return false
  with_lap = @range.count_between(before.counter, after.counter) + @range.size()
  rhythm.room(after.time - before.time) >= with_lap
}
