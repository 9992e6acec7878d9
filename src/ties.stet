// Orders the files that have the same time, such as those of a batch.
import ./counter { Counter, Range }
import ./names { Stamp }

// The files are in order of time, and then of number. Each tie goes in the counter's order, which
// may wrap or restart within it.
pub fn order(range: Range, edit stamps: [Stamp]) {
  claim is_permutation(stamps, old stamps)

  largest = largest_tie(stamps)
  var start = 0
  while start < stamps.size {
    end = end_of_tie(stamps, start)
    if end - start > 1 {
      // A batch isn't split around the file before it, whose number it may pass after a restart.
      last = last_of(range, stamps[start..end])
      is_one_batch = stamps[start..end].all(stamp => range.ticks(stamp.counter, last) < largest)
      previous = if start == 0 or is_one_batch { last } else { stamps[start - 1].counter }
      stamps[start..end].sort_by(stamp => range.count_between(previous, stamp.counter))
    }

    start = end
  }
}

// Returns the most files that have the same time.
fn largest_tie(by_time: [Stamp]) -> Int {
  var largest = 0, start = 0
  while start < by_time.size {
    end = end_of_tie(by_time, start)
    largest = max(largest, end - start)
    start = end
  }

  largest
}

fn end_of_tie(by_time: [Stamp], start: Int) -> Int {
  var end = start + 1
  while end < by_time.size and by_time[end].time == by_time[start].time { end += 1 }
  end
}

// Returns the counter that these stamps, sorted by counter, end at: the one before the widest hole.
fn last_of(range: Range, stamps: [Stamp]) -> Counter {
  var last = stamps[stamps.size - 1].counter
  var widest = range.count_between(last, stamps[0].counter)
  for at in 1..stamps.size {
    hole = range.count_between(stamps[at - 1].counter, stamps[at].counter)
    if hole > widest {
      widest = hole
      last = stamps[at - 1].counter
    }
  }

  last
}
