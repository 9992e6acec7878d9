// Makes up switches for the tests to audit, and tells them what really happened.
import random
import ./acceptance { Background }
import ./audit { Link, SwitchAudit, Timing }
import ./counter { Range, Span }
import ./entries
import ./inventory { File, Switch }
import ./names { Stamp }
import ./report { Line, Report }
import ./times

pub type UpTo<most> = Int where 1 <= it <= most

pub type Few = UpTo<4>
pub type Files = UpTo<12>
pub type Minutes = Int where 0 <= it <= 280

pub const four_digits = Range { first: 1, last: 9999 }

pub fn minute(number: Int) -> Moment { Moment.epoch() + 1m * number }

// Takes a time as a name has it, such as 202701070900.
pub fn time_of(digits: Str) -> Moment { times.parse_time(digits) else panic("that's a time") }

pub fn listed(spans: [Span]) -> List<Int> {
  spans.flat_map(span => List.filled_by(span.size(), at => span.low + at))
}

// What a switch does next. Each test chooses the `most` files, hours or tens of minutes in one
// event.
pub type Event<most> =
  | deliver(UpTo<most>)
  | lose(UpTo<most>)
  | restart
  | idle(hours: UpTo<most>)
  | set_back(tens_of_minutes: UpTo<most>)
  | unset_clock  // or put right one that's unset

pub type RightClockEvent<most> = Event<most> where it is not :set_back(_) | :unset_clock

pub type Pace =
  | punctual  // a file every 15 minutes
  | steady  // the same, give or take 20 seconds
  | uneven(waits: List<Duration>)  // its own wait before each file
  | batches(size: Int)  // several every 15 minutes, starting anew after a restart or idling
  | unbroken_batches(size: Int)  // the same, but a batch goes on through those

// A jittery switch misses its quarter of an hour by minutes, and an irregular one has no beat.
pub table Spread | quickest: Duration | slowest: Duration {
  jittery        | 12m                | 18m
  irregular      | 1m                 | 90m
}

pub fn draw_waits(spread: Spread, files: Int, seed: u16) -> List<Duration> {
  var rng = random.new(seed)
  seconds = (spread.slowest - spread.quickest) / 1s
  List.filled_by(files, _ => spread.quickest + 1s * rng.below(seconds + 1))
}

// `at` is when the file was really written.
pub data Written { stamp: Stamp, at: Moment, has_arrived: Bool, follows_restart: Bool }

// Returns the files that a switch writes after `previous`.
pub fn play<most>(
  events: [Event<most>],
  range: Range,
  previous: Stamp,
  pace: Pace = :punctual,
) -> List<Written> {
  var written = List<Written>(), at = previous.time, counter: Int = previous.counter
  var behind = 0s, is_unset = false, follows_restart = false, in_a_row = 0
  for event in events {
    match event {
      :restart => {
        counter = range.last
        follows_restart = true
        in_a_row = 0
      }
      :idle(hours) => {
        at += 1h * hours
        in_a_row = 0
      }
      :set_back(tens) => behind += 10m * tens
      :unset_clock => is_unset = not is_unset
      :deliver(count) | :lose(count) => for _ in 0..count {
        counter = if counter == range.last { range.first } else { counter + 1 }
        at += match pace {
          :punctual | :steady => 15m
          :uneven(waits) => waits[written.size]
          :batches(size) => if in_a_row % size == 0 { 15m } else { 0s }
          :unbroken_batches(size) => if written.size % size == 0 { 15m } else { 0s }
        }

        var time = at - behind
        if pace is :steady { time += 20s * (counter % 3 - 1) }
        if is_unset { time -= 27 * 365 * 24h }
        has_arrived = event is :deliver(_)
        written.push(Written { stamp: Stamp { time, counter }, at, has_arrived, follows_restart })
        follows_restart = false
        in_a_row += 1
      }
    }
  }

  written
}

pub fn arrived(written: [Written]) -> List<Stamp> {
  written.filter(file => file.has_arrived).map(file => file.stamp)
}

// After a restart, the first `wrong` of the `files` are dated this many minutes early.
pub data Restart { files: Int, wrong: Int, early_by: Int }

// Returns what a switch writes, a file every 15 minutes. Before its first restart it has written
// `reached` files, of which the last `kept` are still there.
pub fn written_by(
  reached: Int,
  kept: Int,
  restarts: [Restart],
  range: Range = four_digits,
) -> List<Stamp> {
  var written = List<Stamp>()
  for count in max(reached - kept, 0)..reached {
    written.push(Stamp { time: minute(15 * written.size), counter: count % range.last + 1 })
  }

  for restart in restarts {
    for count in 0..restart.files {
      early_by = if count < restart.wrong { restart.early_by } else { 0 }
      written.push(Stamp { time: minute(15 * written.size - early_by), counter: count + 1 })
    }
  }

  written
}

// Returns the files of a switch that writes from the start of each day, for `open_for`.
pub fn by_day(days: Int, interval: Duration, open_for: Duration) -> List<Stamp> {
  var written = List<Stamp>()
  for day in 0..days {
    for at in 0..open_for / interval {
      time = minute(0) + 24h * day + interval * at
      written.push(Stamp { time, counter: written.size % 9999 + 1 })
    }
  }

  written
}

// Both looks saw these files.
pub fn switch_of(stamps: [Stamp], counter_digits: Int = 4) -> Switch {
  settled = File { was_in_first_look: true, was_in_second_look: true }
  Switch { counter_digits, files: Map.of(stamps, stamp => (stamp, settled)) }
}

pub fn timing_at(now: Moment, since: Moment? = none) -> Timing {
  Timing { started: now, ended: now, transit: 15m, since }
}

// Audits long after the last file, so that nothing is awaited.
pub fn audit_of(stamps: [Stamp], range: Range = four_digits) -> SwitchAudit {
  SwitchAudit.of(switch_of(stamps), range, timing_at(minute(10_000_000)))
}

pub fn is_gap(link: Link) -> Bool {
  not link.is_awaited
    and (link.has_pause_before_restart or link.step is not :next | :wraparound | :restart([]))
}

pub fn is_clean(audited: SwitchAudit) -> Bool {
  audited.sequence.reused.is_empty()
    and not audited.links.any(link => is_gap(link) or link.may_hide_lap)
}

// Returns the file before each pause that has both readings.
pub fn pauses_in(written: [Stamp]) -> List<Stamp> {
  audit_of(written).links.filter(link => link.has_pause_before_restart).map(link => link.before)
}

// A report, with what it takes to accept its lines.
pub data Findings { report: Report, background: Background }

pub fn findings_of(switches: [(Text, List<Stamp>)], range: Range, timing: Timing) -> Findings {
  var findings = Findings { report: Report.new(timing.since), background: Background.new() }
  for (name, stamps) in switches {
    audited = SwitchAudit.of(switch_of(stamps), range, timing)
    findings.report.add_switch(name, audited)
    findings.background.add_switch(name, audited)
  }

  findings
}

pub fn Findings.lines(self) -> [Line] { @report.lines }

pub fn Findings.with_entries(self, text: Str) -> Report {
  acceptance.apply(@report, @background, entries.parse(text))
}
