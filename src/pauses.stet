// Judges the pause before a restart. The switch may have been down, or have written files that were
// lost, and the numbers can't show which.
import ./names { Stamp }
import ./sequence { Sequence }

// Whether a restart is the only reading between two neighbors, and there was time to lose files
// before it. `leap` is time that only passed on the clock.
pub fn may_hide_loss(sequence: Sequence, before: Stamp, after: Stamp, leap: Duration) -> Bool {
  // The pause is what's left after one usual interval for each number that the restart's line
  // lists.
  spec elapsed_on_clock = after.time - before.time
  claim result
    == (sequence.step(before, after) is :restart(lost)
      and sequence.rhythm is some(pace)
      and not (sequence.dating.is_undated(before) and elapsed_on_clock > 365 * 24h)
      and elapsed_on_clock - leap - pace.usual * lost.sum(span => span.size())
        >= pace.slow + pace.usual)

  // The first file that may be lost has a number that the counter can show.
  claim if result { before.counter < sequence.range.last }

  rhythm = sequence.rhythm else return false
  if sequence.step(before, after) is not :restart(_) { return false }
  elapsed = sequence.dating.elapsed(before, after) else return false
  absent = after.counter - sequence.range.first
  elapsed - leap - rhythm.usual * absent >= rhythm.slow + rhythm.usual
}

// Returns how much of the wait for each file may be a set-back clock being put right. Unlike
// Sequence.catch_ups, which is for laps, it follows a clock that's set back without a restart too,
// and is exact enough for a pause of one file.
pub fn leaps_of(sequence: Sequence) -> Map<Stamp, Duration> {
  // Allowing for wrong clocks never hides the loss of a switch whose time hasn't gone back.
  claim if sequence.stamps.is_sorted_by(stamp => stamp.time) { result.is_empty() }

  var leaps = Map<Stamp, Duration>(), behind = 0s
  var ahead = 0s  // The last long pause may have been the clock going ahead by this much.
  var latest: Stamp? = none  // the last dated file
  var due_after = 0s  // the usual time for the files since then, present or absent
  rhythm = sequence.rhythm else return leaps
  for at, after in sequence.stamps {
    invariant if sequence.stamps.is_sorted_by(stamp => stamp.time) {
      behind == 0s
        and leaps.is_empty()
        and if latest is some(stamp) { at > 0 and stamp.time <= sequence.stamps[at - 1].time }
    }

    if at > 0 {
      absent = sequence.range.fewest_lost(sequence.stamps[at - 1].counter, after.counter)
      due_after += rhythm.usual * (absent + 1)
    }

    if sequence.dating.is_undated(after) { continue }
    expected = replace(edit due_after, 0s)
    before = replace(edit latest, after) else continue
    late = after.time - before.time - expected
    if after.time < before.time {
      // Going back by as much as the clock had gone ahead leaves it right.
      if (ahead + late).abs() >= rhythm.usual { behind -= late }
      ahead = 0s
    } else if late >= rhythm.slow and behind == 0s {
      ahead = late
    } else if late >= rhythm.slow {
      leaps[after] = min(behind, late)
      behind -= leaps[after]

      // The file at the set-back may just have come early, so this much mustn't excuse a pause.
      if behind < rhythm.usual { behind = 0s }
    }
  }

  leaps
}
