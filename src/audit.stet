// Works out what's missing from one switch's files.
import ./counter { Range }
import ./inventory { Switch }
import ./names { Stamp }
import ./ordering
import ./pauses
import ./period { Period }
import ./rhythm { Rhythm }
import ./sequence { Sequence }
import ./steps { Step }

// The longest that a file takes to get here, counted from when its switch has finished it.
pub type Transit = Duration where it >= 0s, "can't be negative"

// `started` and `ended` are the times of the survey. `since` is the start of the period to report
// on.
pub data Timing { started: Moment, ended: Moment, transit: Transit, since: Moment? = none }

// A time that's well in the future is wrong, and mustn't excuse a gap for ever.
fn Timing.horizon(self) -> Moment { @ended + @transit }

fn Timing.is_future(self, time: Moment) -> Bool { time > @horizon() }

fn Timing.is_recent(self, time: Moment) -> Bool {
  time > @started - @transit and not @is_future(time)
}

// Two neighbors in a sequence. Files that are missing between them may yet come if `is_awaited`.
// If `is_purged`, all the files up to `before` had gone by the second look. If
// `has_pause_before_restart`, the step is a restart, and there was time to lose files before it.
pub data Link {
  before: Stamp,
  after: Stamp,
  step: Step,
  is_awaited: Bool,
  is_purged: Bool,
  may_hide_lap: Bool,
  has_pause_before_restart: Bool,
}

pub fn Link.goes_back_in_time(self) -> Bool { @after.time < @before.time }

// Whether files may have been lost between the two, awaited or not.
pub fn Link.has_loss(self) -> Bool {
  @step is not :next | :wraparound | :restart([]) or @has_pause_before_restart or @may_hide_lap
}

// A purge that overtakes the first look leaves holes among the files that it saw.
fn Link.is_notable(self) -> Bool {
  not @is_purged and (@step is not :next or @may_hide_lap or @goes_back_in_time())
}

// `links` leaves out those where one number simply follows another, and those that were purged.
pub data SwitchAudit {
  sequence: Sequence,
  links: List<Link>,
  silence: Silence?,
  future_dated: List<Stamp>,
  out_of_range: List<Stamp>,
  period: Period,
}

pub data Silence { latest: Stamp, lasted: Duration }

pub fn SwitchAudit.of(switch: Switch, given_range: Range?, timing: Timing) -> SwitchAudit {
  spec order = result.sequence.stamps

  // Each file that's present is accounted for, and no other.
  claim every stamp: Stamp {
    switch.files.has(stamp) == (result.sequence.has(stamp) or result.out_of_range.has(stamp))
  }

  // A range that the operator gave is used, and only files outside the range are left out.
  claim if given_range is some(given) { result.sequence.range == given }
  claim every stamp in result.out_of_range { not result.sequence.range.has(stamp.counter) }

  // Neighbors have a link unless there's nothing to say of them, or they come before the oldest
  // file that the second look saw. No other link is made up.
  claim every at in 1..order.size {
    is_uneventful(result.sequence, at, timing)
      or is_purged_before(at, order, switch)
      or any link in result.links { is_link_at(link, at, result.sequence, switch, timing) }
  }

  claim every link in result.links {
    not link.is_purged
      and any at in 1..order.size { is_link_at(link, at, result.sequence, switch, timing) }
  }

  // Time that hasn't come yet hides no lap: the switch had time for one before the audit ended.
  claim every link in result.links {
    if link.may_hide_lap {
      pauses.has_had_a_lap(result.sequence, link.before, timing.ended)
    }
  }

  // The silence is judged from all the files, by the rhythm of their sequence.
  claim (result.silence is not none)
    == is_overdue(switch.files.keys(), result.sequence.rhythm, timing)

  // The period is the one that was asked for, and only has history's files if the time goes back.
  claim result.period.start == timing.since
  claim result.period.writes_singly == (result.sequence.rhythm is some(pace) and pace.batch == 1)
  claim if order.is_sorted_by(stamp => stamp.time) {
    every stamp in result.period.misdated { not period.is_history(stamp, timing.since) }
  }

  stamps = switch.files.keys().sorted_by(stamp => stamp.time)
  range = given_range
    else counter.guess_range(switch.counter_digits, stamps.any(stamp => stamp.counter == 0))
  sequence =
    ordering.rebuild(range, stamps.filter(stamp => range.has(stamp.counter)), timing.horizon())
  prove every stamp: Stamp { stamps.has(stamp) == switch.files.has(stamp) }
  prove every stamp: Stamp {
    sequence.has(stamp) == (stamps.has(stamp) and range.has(stamp.counter))
  }

  all_links = links_of(sequence, switch, timing)
  links = all_links.filter(link => link.is_notable())
  prove every at in 1..sequence.stamps.size {
    not all_links[at - 1].is_notable() or links.has(all_links[at - 1])
  }

  SwitchAudit {
    sequence,
    links,
    silence: silence_of(stamps, sequence.rhythm, timing),
    future_dated: stamps.filter(stamp => timing.is_future(stamp.time)),
    out_of_range: stamps.filter(stamp => not range.has(stamp.counter)),
    period: Period.of(timing.since, sequence, timing.horizon()),
  }
}

spec fn is_uneventful(sequence: Sequence, at: Int, timing: Timing) -> Bool {
  (before, after) = (sequence.stamps[at - 1], sequence.stamps[at])
  after.counter == before.counter + 1
    and before.time <= after.time
    and not has_room_for_lap(sequence, at, timing)
}

spec fn has_room_for_lap(sequence: Sequence, at: Int, timing: Timing) -> Bool {
  catch_up = pauses.catch_ups_after_restart(sequence).get(sequence.stamps[at]) else 0s
  pauses.may_hide_lap(sequence, at, timing.ended, catch_up)
}

spec fn has_room_before_restart(sequence: Sequence, before: Stamp, after: Stamp) -> Bool {
  catch_up = pauses.catch_ups_after_any_set_back(sequence).get(after) else 0s
  pauses.has_pause_before_restart(sequence, before, after, catch_up)
}

// Whether a link has the judgment of the step up to the file at `at`. It's awaited just when the
// first look saw no file on one side of it, or the file after it is dated within the transit time.
spec fn is_link_at(
  link: Link,
  at: Int,
  sequence: Sequence,
  switch: Switch,
  timing: Timing,
) -> Bool {
  order = sequence.stamps
  0 < at < order.size
    and link.before == order[at - 1]
    and link.after == order[at]
    and link.step == sequence.step(link.before, link.after)
    and link.may_hide_lap == has_room_for_lap(sequence, at, timing)
    and link.has_pause_before_restart == has_room_before_restart(sequence, link.before, link.after)
    and link.is_purged == is_purged_before(at, order, switch)
    and link.is_awaited
      == ((every earlier in 0..at { not was_seen_first(switch, order[earlier]) })
        or (every later in at..order.size { not was_seen_first(switch, order[later]) })
        or timing.started - timing.transit < link.after.time <= timing.ended + timing.transit)
}

spec fn was_seen_first(switch: Switch, stamp: Stamp) -> Bool {
  switch.files.get(stamp) is some(file) and file.was_in_first_look
}

spec fn is_purged_before(at: Int, order: [Stamp], switch: Switch) -> Bool {
  every earlier in 0..at { not was_seen_second(switch, order[earlier]) }
}

spec fn was_seen_second(switch: Switch, stamp: Stamp) -> Bool {
  switch.files.get(stamp) is some(file) and file.was_in_second_look
}

// Whether every file is older than the rhythm allows. One that's dated in the future is no sign of
// life.
spec fn is_overdue(stamps: [Stamp], rhythm: Rhythm?, timing: Timing) -> Bool {
  horizon = timing.ended + timing.transit
  rhythm is some(pace)
    and (any stamp in stamps { stamp.time <= horizon })
    and every stamp in stamps {
      stamp.time > horizon or timing.started - stamp.time > pace.slow + pace.usual + timing.transit
    }
}

fn silence_of(stamps: [Stamp], known_rhythm: Rhythm?, timing: Timing) -> Silence? {
  claim (result is not none) == is_overdue(stamps, known_rhythm, timing)

  rhythm = try known_rhythm
  believable = stamps.filter(stamp => not timing.is_future(stamp.time))
  latest = try believable.max_by(stamp => stamp.time)
  lasted = timing.started - latest.time
  if rhythm.is_silent(lasted, timing.transit) { Silence { latest, lasted } } else { none }
}

fn links_of(sequence: Sequence, switch: Switch, timing: Timing) -> List<Link> {
  // Every pair of neighbors is judged.
  claim result.size == max(sequence.stamps.size - 1, 0)
  claim every at, link in result { is_link_at(link, at + 1, sequence, switch, timing) }
  claim every link in result {
    if link.may_hide_lap { pauses.has_had_a_lap(sequence, link.before, timing.ended) }
  }

  first_seen = sequence.stamps.find_where(stamp => switch.files[stamp].was_in_first_look)
    else sequence.stamps.size
  last_seen = sequence.stamps.find_last_where(stamp => switch.files[stamp].was_in_first_look) else 0
  oldest_kept = sequence.stamps.find_where(stamp => switch.files[stamp].was_in_second_look)
    else sequence.stamps.size
  prove every at in 0..sequence.stamps.size {
    (at < oldest_kept) == is_purged_before(at + 1, sequence.stamps, switch)
  }

  prove every at in 0..sequence.stamps.size {
    (at < first_seen)
      == every earlier in 0..at + 1 { not was_seen_first(switch, sequence.stamps[earlier]) }
  }

  prove every at in 0..sequence.stamps.size {
    (at >= last_seen) == every later in at + 1..sequence.stamps.size {
      not was_seen_first(switch, sequence.stamps[later])
    }
  }

  lap_catch_ups = pauses.catch_ups_after_restart(sequence)
  pause_catch_ups = pauses.catch_ups_after_any_set_back(sequence)
  List.filled_by(max(sequence.stamps.size - 1, 0), at => {
    before = sequence.stamps[at]
    after = sequence.stamps[at + 1]
    had_two_looks = first_seen <= at < last_seen
    is_awaited = not had_two_looks or timing.is_recent(after.time)
    may_hide_lap =
      pauses.may_hide_lap(sequence, at + 1, timing.ended, lap_catch_ups.get(after) else 0s)
    has_pause_before_restart =
      pauses.has_pause_before_restart(sequence, before, after, pause_catch_ups.get(after) else 0s)
    step = sequence.step(before, after)
    Link {
      before,
      after,
      step,
      is_awaited,
      is_purged: at < oldest_kept,
      may_hide_lap,
      has_pause_before_restart,
    }
  })
}
