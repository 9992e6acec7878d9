// Moves each file whose time can't be right back to the hole that its number fills.
//
// When a clock is set back without a restart, the files from before and after are mixed by time, as
// in 10, 14, 11, 15, 12. Taken as they come, those would be gaps and restarts, though every file is
// there. If a file's number turns out to be taken, it's a reuse that reuses.set_aside has left.
import ./counter { Range }
import ./names { Stamp }
import ./reuses { Reuse }
import ./rhythm { Rhythm }
import ./schedule { Schedule }
import ./sequence { Sequence }

// The files are in order of time, except that runs which overlap have been separated. Times after
// `horizon` are known to be wrong.
pub fn fill(range: Range, guess: Rhythm?, files: [Stamp], horizon: Moment) -> Sequence {
  claim result.range == range and result.unplaced.is_empty()
  claim every wanted: Stamp {
    result.stamps.count(stamp => stamp == wanted)
        + result.reused.count(reuse => reuse.extra == wanted)
      == files.count(stamp => stamp == wanted)
  }

  schedule = guess.map(rhythm => Schedule { range, rhythm })
  var order = Order { range, schedule, horizon }, reused = List<Reuse>()
  for at, stamp in files {
    invariant every wanted: Stamp {
      order.stamps.count(other => other == wanted) + reused.count(reuse => reuse.extra == wanted)
        == files[..at].count(other => other == wanted)
    }

    // Time only goes back here at a restart, and what follows has no place among earlier files.
    if at > 0 and stamp.time < files[at - 1].time { order.run_start = order.stamps.size }
    match order.place_for(files, at) {
      :end => order.stamps.push(stamp)
      :hole_before(next) => order.stamps.insert(next, stamp)
      :taken_by(placed) => reused.push(Reuse { placed, extra: stamp })
    }
  }

  Sequence { range, stamps: order.stamps, reused, rhythm: guess }
}

// The files that have been placed so far. No more can go among those before `run_start`.
type Order {
  range: Range,
  schedule: Schedule?,
  horizon: Moment,
  stamps: List<Stamp> = [],
  run_start: Size = 0,
}

type Place = end | hole_before(Int) | taken_by(Stamp)

fn Order.place_for(self, files: [Stamp], at: Size) -> Place {
  stamp = files[at]
  tail = @stamps[@run_start..].last() else return :end
  behind = @range.ticks(stamp.counter, tail.counter)
  if behind > @range.count_between(tail.counter, stamp.counter) { return :end }

  lost_after_restart = stamp.counter - @range.first
  fits_at_end = @fits_after(Stamp { counter: tail.counter, time: files[at - 1].time }, stamp)

  match @look_back(behind) {
    // The clock may go back to before the oldest file, as it does once the archive is purged.
    :hole_before(0) if not fits_at_end and behind < lost_after_restart => :hole_before(0)
    :hole_before(next) if next > 0 and (not fits_at_end or @is_due_in_hole(stamp, next)) =>
      :hole_before(next)

    // A restart that lost a few files also lands on a used number, but far back, and for good. So
    // it's only a reuse if the number is a recent one, or the run goes on afterward.
    :taken_by(placed)
      if not fits_at_end and (behind < lost_after_restart or @resumes(files[at..], tail)) =>
        :taken_by(placed)
    else => :end
  }
}

// `reached` has the highest number and the latest time so far, which may be two files'. Without a
// rhythm, only a time in the future shows that a file is out of place.
fn Order.fits_after(self, reached: Stamp, stamp: Stamp) -> Bool {
  if stamp.time > @horizon { return false }
  schedule = @schedule else return true
  schedule.can_follow(reached, stamp)
}

// Returns the place of the number that's this many ticks behind the last file's.
fn Order.look_back(self, behind: Int) -> Place {
  var left = behind
  for at in reverse @run_start + 1..@stamps.size {
    if left == 0 { return :taken_by(@stamps[at]) }
    left -= @range.count_between(@stamps[at - 1].counter, @stamps[at].counter) + 1
    if left < 0 { return :hole_before(at) }
  }

  if left == 0 { return :taken_by(@stamps[@run_start]) }
  if @run_start == 0 { :hole_before(0) } else { :end }
}

// Whether the counter jumped over this hole faster than the switch writes files, and `stamp` came
// when the hole's first file was due. Just after a wraparound, it would otherwise pass for a
// restart.
fn Order.is_due_in_hole(self, stamp: Stamp, next: Int) -> Bool {
  schedule = @schedule else return false
  (before, after) = (@stamps[next - 1], @stamps[next])
  not schedule.can_follow(before, after)
    and stamp.time - before.time <= schedule.rhythm.slow + schedule.rhythm.usual
}

// Whether the counter takes up again from `tail`, after the numbers in a row that begin `coming`.
fn Order.resumes(self, coming: [Stamp], tail: Stamp) -> Bool {
  for at in 1..coming.size {
    if @range.ticks(coming[at - 1].counter, coming[at].counter) != 1 {
      return @range.ticks(tail.counter, coming[at].counter) == 1
    }
  }

  false
}
