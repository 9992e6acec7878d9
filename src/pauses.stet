// Judges the pauses in which files could be lost without a trace in the numbers. There are two
// kinds: one before a restart, and one that's long enough for a whole lap of the counter.
//
// A clock that was set back leaps ahead when it's put right. That leap is a catch-up. It only
// passed on the clock, so it comes off the pause. Each kind of pause has its own measure of it.
import ./names { Stamp }
import ./sequence { Sequence }

// Whether a restart is the only reading between two neighbors, and there was time to lose files
// before it. The switch may just have been down, but the numbers can't show that.
pub fn has_pause_before_restart(
  sequence: Sequence,
  before: Stamp,
  after: Stamp,
  catch_up: Duration,
) -> Bool {
  // The pause is what's left after one usual interval for each number that the restart's line
  // lists.
  spec elapsed_on_clock = after.time - before.time
  claim result
    == (sequence.step(before, after) is :restart(lost)
      and sequence.rhythm is some(pace)
      and not (sequence.dating.is_undated(before) and elapsed_on_clock > 365 * 24h)
      and elapsed_on_clock - catch_up - pace.usual * lost.sum(span => span.size())
        >= pace.slow + pace.usual)

  // The first file that may be lost has a number that the counter can show.
  claim if result { before.counter < sequence.range.last }

  rhythm = sequence.rhythm else return false
  if sequence.step(before, after) is not :restart(_) { return false }
  elapsed = sequence.dating.elapsed(before, after) else return false
  absent = after.counter - sequence.range.first
  elapsed - catch_up - rhythm.usual * absent >= rhythm.slow + rhythm.usual
}

// Returns the catch-up in the wait for each file, for judging a pause before a restart. That pause
// may be as short as one file, so this follows every set-back, with a restart or without. It allows
// for the time that absent files took, and for a clock that had gone ahead first.
pub fn catch_ups_after_any_set_back(sequence: Sequence) -> Map<Stamp, Duration> {
  // Allowing for wrong clocks never hides the loss of a switch whose time hasn't gone back.
  claim if sequence.stamps.is_sorted_by(stamp => stamp.time) { result.is_empty() }

  var catch_ups = Map<Stamp, Duration>(), behind = 0s
  var ahead = 0s  // The last long pause may have been the clock going ahead by this much.
  var latest: Stamp? = none  // the last dated file
  var due_after = 0s  // the usual time for the files since then, present or absent
  rhythm = sequence.rhythm else return catch_ups
  for at, after in sequence.stamps {
    invariant if sequence.stamps.is_sorted_by(stamp => stamp.time) {
      behind == 0s
        and catch_ups.is_empty()
        and if latest is some(stamp) { at > 0 and stamp.time <= sequence.stamps[at - 1].time }
    }

    if at > 0 {
      absent = sequence.range.fewest_lost(sequence.stamps[at - 1].counter, after.counter)
      due_after += rhythm.usual * (absent + 1)
    }

    if sequence.dating.is_undated(after) { continue }
    expected = replace(edit due_after, 0s)
    before = replace(edit latest, after) else continue
    late = after.time - before.time - expected
    if after.time < before.time {
      // Going back by as much as the clock had gone ahead leaves it right.
      if (ahead + late).abs() >= rhythm.usual { behind -= late }
      ahead = 0s
    } else if late >= rhythm.slow and behind == 0s {
      ahead = late
    } else if late >= rhythm.slow {
      catch_ups[after] = min(behind, late)
      behind -= catch_ups[after]

      // The file at the set-back may just have come early, so this much mustn't excuse a pause.
      if behind < rhythm.usual { behind = 0s }
    }
  }

  catch_ups
}

// Returns true if there was time for the counter to go all the way around just before the file at
// `at`, which would leave no trace in the numbers.
pub fn may_hide_lap(sequence: Sequence, at: Int, now: Moment, catch_up: Duration = 0s) -> Bool {
  claim if result and catch_up >= 0s { has_had_a_lap(sequence, sequence.stamps[at - 1], now) }

  rhythm = sequence.rhythm else return false
  (before, after) = (sequence.stamps[at - 1], sequence.stamps[at])
  if before.time > now or sequence.dating.elapsed(before, after) is none { return false }

  pause = latest_write_time(sequence, at, now) - before.time - catch_up
  lost_with_lap = sequence.range.fewest_lost(before.counter, after.counter) + sequence.range.size()
  rhythm.room(pause) >= lost_with_lap and pause >= time_around(sequence, at, now)
}

pub spec fn has_had_a_lap(sequence: Sequence, since: Stamp, now: Moment) -> Bool {
  sequence.rhythm is some(pace) and pace.room(now - since.time) >= sequence.range.size()
}

// Returns the latest that the file at `at` was written. If it's dated in the future, it was still
// written by now, and before the next one that isn't.
fn latest_write_time(sequence: Sequence, at: Int, now: Moment) -> Moment {
  claim result <= now

  if sequence.stamps[at].time <= now { return sequence.stamps[at].time }
  later = sequence.stamps[at..]
  later.first_where(stamp => stamp.time <= now and not sequence.dating.is_undated(stamp))?.time
    else now
}

// A switch may only keep up its quick pace for a burst. Returns how long it really took for the
// files around the pause before `at`, up to a twentieth of a lap on each side. The longest wait
// among those is left out, since it may be another lost lap.
fn time_around(sequence: Sequence, at: Int, now: Moment) -> Duration {
  reach = sequence.range.size() / 20
  var total = 0s, longest = 0s
  for other in max(at - reach, 1)..min(at + reach + 1, sequence.stamps.size) {
    (before, after) = (sequence.stamps[other - 1], sequence.stamps[other])
    if other == at or before.time > now or after.time > now { continue }
    wait = sequence.dating.elapsed(before, after) else continue
    total += wait
    longest = max(longest, wait)
  }

  total - longest
}

// Returns the catch-up in the wait for each file, for judging a lap. That pause is long, so this is
// rough: it only follows a clock that a restart set back, and takes each step for one usual
// interval.
pub fn catch_ups_after_restart(sequence: Sequence) -> Map<Stamp, Duration> {
  claim every _, catch_up in result { catch_up >= 0s }

  var catch_ups = Map<Stamp, Duration>(), behind = 0s
  rhythm = sequence.rhythm else return catch_ups
  for at in 1..sequence.stamps.size {
    (before, after) = (sequence.stamps[at - 1], sequence.stamps[at])
    elapsed = after.time - before.time
    if elapsed < 0s and after.counter <= before.counter {
      behind += rhythm.usual - elapsed
    } else if behind > 0s and elapsed > rhythm.slow + rhythm.usual {
      catch_ups[after] = min(behind, elapsed - rhythm.usual)
      behind -= catch_ups[after]
    }
  }

  catch_ups
}
