// Chooses what's reported with --since. Each switch has been judged from all of its files by then,
// since its history shows its rhythm and range, and where a gap began.
import ./audit { Link, Silence, SwitchAudit }
import ./names { Stamp }
import ./sequence { Reuse, Sequence }

// Files from before `start` are history. Without a start, none are.
pub data Period { start: Moment?, writes_singly: Bool }

pub fn Period.of(start: Moment?, sequence: Sequence) -> Period {
  Period { start, writes_singly: sequence.rhythm?.batch == 1 }
}

pub fn Period.has(self, stamp: Stamp) -> Bool {
  start = @start else return true
  stamp.time >= start
}

// Whether the file that was written just before this one may be the period's.
fn Period.reaches_before(self, stamp: Stamp) -> Bool {
  @has(stamp) and not (@writes_singly and @start == stamp.time)
}

pub fn Period.shows(self, link: Link) -> Bool {
  @has(link.before) or if link.has_loss() { @reaches_before(link.after) } else { @has(link.after) }
}

// What one switch has to show for the period. `files` leaves out those that are out of range.
pub data News {
  files: Int,
  wraparounds: Int,
  links: List<Link>,
  reused: List<Reuse>,
  silence: Silence?,
  unplaced: List<Stamp>,
  future_dated: List<Stamp>,
  out_of_range: List<Stamp>,
}

pub fn News.of(audit: SwitchAudit) -> News {
  (period, sequence) = (audit.period, audit.sequence)
  unplaced = sequence.unplaced.filter(stamp => period.has(stamp))
  News {
    files: sequence.stamps.count(stamp => period.has(stamp))
      + sequence.reused.count(reuse => period.has(reuse.again))
      + unplaced.size,
    wraparounds: audit.links.count(
      link => link.step is :wraparound and period.has(link.before) and period.has(link.after)
    ),
    links: audit.links.filter(link => period.shows(link)),
    reused: sequence.reused.filter(reuse => period.has(reuse.original) or period.has(reuse.again)),
    silence: audit.silence,  // It lasts into the period, whenever it began.
    unplaced,
    future_dated: audit.future_dated.filter(stamp => period.has(stamp)),
    out_of_range: audit.out_of_range.filter(stamp => period.has(stamp)),
  }
}

pub fn News.is_empty(self) -> Bool {
  @files == 0
    and @links.is_empty()
    and @reused.is_empty()
    and @silence is none
    and @unplaced.is_empty()
    and @future_dated.is_empty()
    and @out_of_range.is_empty()
}
