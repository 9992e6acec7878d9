// A switch's files in the order that it wrote them, and what happened between two of them.
// ordering.stet works out that order.
import ./counter { Range }
import ./names { Stamp }
import ./reuses { Reuse }
import ./rhythm { Rhythm }
import ./steps { Step }
import ./undated { Dating }

// `reused` has the files that repeat a number with another time, and so have no place of their own.
// `unplaced` has the undated files that no place was found for, in order of time. `rhythm` is the
// one to report, once ordering is over.
pub data Sequence {
  range: Range,
  stamps: List<Stamp> = [],
  reused: List<Reuse> = [],
  unplaced: List<Stamp> = [],
  rhythm: Rhythm?,
  dating: Dating = Dating {},
}

pub spec fn Sequence.has(self, stamp: Stamp) -> Bool {
  @stamps.has(stamp) or @reused.any(reuse => reuse.extra == stamp) or @unplaced.has(stamp)
}

// Without a rhythm, no reading can be ruled out, unless the time goes back.
fn Sequence.room(self, elapsed: Duration) -> Int {
  if @rhythm is some(known) { return known.room(elapsed) }
  if elapsed < 0s { 0 } else { @range.size() }
}

pub fn Sequence.step(self, before: Stamp, after: Stamp) -> Step {
  spec from = before.counter
  spec to = after.counter

  // This is the step that's reported, so no gap may pass for a wraparound here either.
  claim (result is :wraparound) == (from == @range.last and to == @range.first)
  claim (result is :next) == (to == from + 1)
  claim steps.lists_rightly(result, @range, from, to)

  // When there was time for both readings, both are given.
  spec room = @room(@dating.elapsed(before, after) else 0s)
  claim if 0 < @range.count_between(from, to) <= room
      and to - @range.first <= room
      and from != @range.last {
    result is :loss_or_restart(_, _)
  }

  // A restart is only the sole reading if, at its quick pace, the switch had no time to count on to
  // the later number. This says nothing of files that it wrote and lost before it restarted.
  spec waited = after.time - before.time
  claim if result is :restart(_) and not @dating.is_undated(before) {
    if @rhythm is some(pace) {
      waited.micros() < pace.quick.micros() * @range.count_between(from, to)
    } else {
      waited < 0s
    }
  }

  elapsed = @dating.elapsed(before, after) else 0s
  steps.judge(@range, before.counter, after.counter, @room(elapsed))
}

// Returns the step after each file but the last.
pub fn Sequence.all_steps(self) -> List<Step> {
  claim result.size == max(@stamps.size - 1, 0)
  claim every at, step in result { step == @step(@stamps[at], @stamps[at + 1]) }
  claim every at, step in result {
    steps.lists_rightly(step, @range, @stamps[at].counter, @stamps[at + 1].counter)
  }

  List.filled_by(max(@stamps.size - 1, 0), at => @step(@stamps[at], @stamps[at + 1]))
}
