// Chooses what's reported with --since. Each switch has been judged from all of its files by then,
// since its history shows its rhythm and range, and where a gap began.
import ./audit { Link, Silence, SwitchAudit }
import ./names { Stamp }
import ./reuses { Reuse }
import ./rhythm { Rhythm }
import ./sequence { Sequence }

// The period, as it falls on one switch. Files from before `start` are history, and without a start
// none are. `misdated` has those that may have been written after the start, whatever their names
// say.
pub data Period { start: Moment?, writes_singly: Bool, misdated: Set<Stamp> = Set() }

// Times after `horizon` are known to be wrong.
pub fn Period.of(start: Moment?, sequence: Sequence, horizon: Moment) -> Period {
  claim result.start == start
  claim result.writes_singly == (sequence.rhythm is some(pace) and pace.batch == 1)

  // Allowing for wrong clocks never brings back the history of a switch whose time hasn't gone
  // back.
  claim if sequence.stamps.is_sorted_by(stamp => stamp.time) {
    every stamp in result.misdated { not is_history(stamp, start) }
  }

  by_names = Period { start, writes_singly: sequence.rhythm?.batch == 1 }
  if start is none { return by_names }

  order = sequence.stamps.filter(stamp => stamp.time <= horizon)
  Period { ..by_names, misdated: Set.of(by_names.misdated_in(order, sequence.rhythm, horizon)) }
}

// Returns the files with a clock that's behind, just before the period's first file or after it.
fn Period.misdated_in(self, order: [Stamp], rhythm: Rhythm?, horizon: Moment) -> List<Stamp> {
  claim if order.is_sorted_by(stamp => stamp.time) {
    every stamp in result { not is_history(stamp, @start) }
  }

  var latest: Moment? = none
  var behind = List<Stamp>()  // the files since the latest, which are dated before it
  for at, stamp in order {
    invariant if order.is_sorted_by(file => file.time) {
      behind.is_empty() and if latest is some(time) { at > 0 and time <= order[at - 1].time }
    }

    if latest is some(time) and stamp.time < time {
      behind.push(stamp)
      continue
    }

    // If there's been no time since for the files that follow, it's this one's clock that was
    // ahead.
    following = order[at + 1..]
    if rhythm is some(pace) and following.size > pace.room(horizon - stamp.time) { continue }

    if not @reaches_before(stamp) { behind.clear() }
    if @has(stamp) {
      return behind + following.filter(later => not @reaches_before(later))
    }

    latest = stamp.time
  }

  []
}

pub spec fn is_history(stamp: Stamp, since: Moment?) -> Bool {
  since is some(start) and stamp.time < start
}

// Whether the file is the period's by its name.
pub fn Period.has(self, stamp: Stamp) -> Bool {
  start = @start else return true
  stamp.time >= start
}

pub fn Period.may_have(self, stamp: Stamp) -> Bool { @has(stamp) or @misdated.has(stamp) }

// Whether the file that was written just before this one may be the period's, going by this name.
fn Period.reaches_before(self, stamp: Stamp) -> Bool {
  @has(stamp) and not (@writes_singly and @start == stamp.time)
}

pub fn Period.shows(self, link: Link) -> Bool {
  if not link.has_loss() { return @has(link.before) or @has(link.after) }
  @has(link.before) or @reaches_before(link.after) or @misdated.has(link.after)
}

// What one switch has to show for the period. `files` leaves out those that are out of range.
pub data News {
  files: Int,
  wraparounds: Int,
  links: List<Link>,
  reused: List<Reuse>,
  silence: Silence?,
  unplaced: List<Stamp>,
  future_dated: List<Stamp>,
  out_of_range: List<Stamp>,
}

pub fn News.of(audit: SwitchAudit) -> News {
  spec since = audit.period.start
  spec misdated = audit.period.misdated

  // Without --since, nothing is left out.
  claim if since is none {
    result.links == audit.links
      and result.reused == audit.sequence.reused
      and result.unplaced == audit.sequence.unplaced
      and result.future_dated == audit.future_dated
      and result.out_of_range == audit.out_of_range
  }

  // Whatever touches a file of the period is kept, unless it's a loss that's wholly history.
  claim every link in audit.links {
    if not (is_history(link.before, since) and is_history(link.after, since))
        and not is_old_loss(link, audit.period) {
      result.links.has(link)
    }
  }

  claim every reuse in audit.sequence.reused {
    if not (is_history(reuse.placed, since) and is_history(reuse.extra, since)) {
      result.reused.has(reuse)
    }
  }

  claim result.silence == audit.silence

  // Nothing is made up, and nothing is kept of history's files unless they're misdated.
  claim every link in result.links {
    audit.links.has(link)
      and (misdated.has(link.after)
        or not (is_old_loss(link, audit.period)
          or (is_history(link.before, since) and is_history(link.after, since))))
  }

  claim every reuse in result.reused {
    audit.sequence.reused.has(reuse)
      and (misdated.has(reuse.placed)
        or not (is_history(reuse.placed, since) and is_history(reuse.extra, since)))
  }

  claim every stamp: Stamp {
    is_new = not is_history(stamp, since)
    result.unplaced.has(stamp) == (is_new and audit.sequence.unplaced.has(stamp))
      and result.future_dated.has(stamp) == (is_new and audit.future_dated.has(stamp))
      and result.out_of_range.has(stamp) == (is_new and audit.out_of_range.has(stamp))
  }

  (period, sequence) = (audit.period, audit.sequence)
  unplaced = sequence.unplaced.filter(stamp => period.has(stamp))
  News {
    files: sequence.stamps.count(stamp => period.has(stamp))
      + sequence.reused.count(reuse => period.has(reuse.extra))
      + unplaced.size,
    wraparounds: audit.links.count(
      link => link.step is :wraparound and period.has(link.before) and period.has(link.after)
    ),
    links: audit.links.filter(link => period.shows(link)),
    reused: sequence.reused.filter(
      reuse => period.may_have(reuse.placed) or period.has(reuse.extra)
    ),
    silence: audit.silence,  // It lasts into the period, whenever it began.
    unplaced,
    future_dated: audit.future_dated.filter(stamp => period.has(stamp)),
    out_of_range: audit.out_of_range.filter(stamp => period.has(stamp)),
  }
}

// Whether a gap, a pause or a lap ends at the period's very start, with no batch to reach into it.
spec fn is_old_loss(link: Link, period: Period) -> Bool {
  (link.has_pause_before_restart
      or link.may_hide_lap
      or link.step is not :next | :wraparound | :restart([]))
    and is_history(link.before, period.start)
    and period.start == link.after.time
    and period.writes_singly
}

pub fn News.is_empty(self) -> Bool {
  @files == 0
    and @links.is_empty()
    and @reused.is_empty()
    and @silence is none
    and @unplaced.is_empty()
    and @future_dated.is_empty()
    and @out_of_range.is_empty()
}
