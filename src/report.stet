// Words the findings for an operator, one to a line.
import printf
import ./audit { Link, SwitchAudit }
import ./copies { Verdict }
import ./counter { Counter, Range, Span }
import ./names { Stamp }
import ./survey { Folders }
import ./times { format_duration, format_time }

// Each line begins with its kind, for grep. A problem is something that an operator has to act on.
pub table Kind | is_problem: Bool {
  switch       | false
  missing      | true
  unclear      | true
  lap          | true
  conflict     | true
  unread       | true
  silent       | true
  undated      | true
  future       | true
  range        | true
  awaited      | false
  restart      | false
  clock        | false
  copies       | false
  ignored      | false
}

pub type Report { text: Text = "", pub readonly problems: Int = 0 }

pub fn Report.new() -> Report { Report {} }

pub fn Report.add(edit self, kind: Kind, subject: Str, details: Str) {
  // Anyone who can put a file in the folders chooses a name, and mustn't be able to forge a line.
  @text.add(printf.replace_control_chars("{kind.name.pad_end(8)} {subject}: {details}"))
  @text.add("\n")
  if kind.is_problem { @problems += 1 }
}

pub fn Report.finish(self, switches: Int) -> Text {
  "{@text}{switches.with_noun("switch", "switches")}, {@problems.with_noun("problem", "problems")}\n"
}

pub fn Report.add_switch(edit self, name: Str, audit: SwitchAudit) {
  @add(:switch, name, summary(audit))
  range = audit.sequence.range
  for link in audit.links {
    between = between_text(range, link.before, link.after)
    if finding(range, link) is some((kind, details)) { @add(kind, name, "{between}: {details}") }

    if link.goes_back_in_time() { @add(:clock, name, "{between}: the time goes back") }
    if link.may_hide_lap {
      @add(:lap, name, "{between}: there was time to lose a whole lap of the counter unseen")
    }
  }

  for reuse in audit.sequence.reused {
    again = format_time(reuse.again.time)
    @add(:conflict, name, "the number of {stamp_text(range, reuse.original)} is reused at {again}")
  }

  if audit.silence is some(silence) {
    lasted = format_duration(silence.lasted)
    @add(:silent, name, "nothing for {lasted}, since {stamp_text(range, silence.latest)}")
  }

  if audit.sequence.unplaced.first() is some(first) {
    count = audit.sequence.unplaced.size.with_noun("file is", "files are")
    @add(:undated, name, "{count} too old to place, starting with {stamp_text(range, first)}")
  }

  if audit.future_dated.first() is some(first) {
    count = audit.future_dated.size.with_noun("file is", "files are")
    @add(:future, name, "{count} dated in the future, starting with {stamp_text(range, first)}")
  }

  if audit.out_of_range.first() is some(first) {
    count = audit.out_of_range.size.with_noun("file is", "files are")
    @add(:range, name, "{count} outside --counter, starting with {stamp_text(range, first)}")
  }
}

pub fn Report.add_copies(edit self, name: Str, folders: Folders, verdict: Verdict) {
  match verdict {
    :agree => {}
    :conflict(one, other) =>
      @add(:conflict, name, "{folders.display(one)} differs from {folders.display(other)}")
    :being_written(location) =>
      @add(:awaited, name, "{folders.display(location)} is still being written")
    :compressed_differently(one, other) => {
      both = "{folders.display(one)} and {folders.display(other)}"
      @add(:copies, name, "{both} are compressed differently, and weren't compared")
    }
    :unreadable(e) => @add(:unread, name, "copies couldn't be compared: {e.unquoted()}")
  }
}

fn summary(audit: SwitchAudit) -> Text {
  sequence = audit.sequence
  range = sequence.range
  wraparounds = audit.links.count(link => link.step is :wraparound)
  pace = if sequence.rhythm is some(rhythm) {
    "every {format_duration(rhythm.usual)}"
  } else {
    "rhythm unknown"
  }

  parts: List<Text> = [
    (sequence.stamps.size + sequence.reused.size + sequence.unplaced.size).with_noun(
      "file",
      "files",
    ),
    pace,
    "counter {number(range, range.first)}-{range.last}",
    wraparounds.with_noun("wraparound", "wraparounds"),
  ]

  parts.join(", ")
}

fn finding(range: Range, link: Link) -> (Kind, Text)? {
  // The word "missing" is kept for what has been declared so.
  absent = if link.is_awaited { "not here yet" } else { "missing" }
  (kind, details): (Kind, Text) = match link.step {
    :next | :wraparound => return none
    :restart([]) => return (:restart, "the switch restarted")
    :loss(lost) => (:missing, "{numbers(range, lost)} {absent}")
    :restart(lost) => (:missing, restart_text(range, lost, absent))
    :loss_or_restart(if_loss, if_restart) => (
      :unclear,
      "either {numbers(range, if_loss)} {absent}, or {restart_text(range, if_restart, absent)}",
    )
  }

  (if link.is_awaited { :awaited } else { kind }, details)
}

fn restart_text(range: Range, lost: [Span], absent: Str) -> Text {
  if lost.is_empty() { return "the switch restarted" }
  "the switch restarted and {numbers(range, lost)} {absent}"
}

// Gives the numbers with their verb, as in "0042 is" or "9999, 0001-0002 (3 files) are".
fn numbers(range: Range, spans: [Span]) -> Text {
  listed = spans.map(span => {
    low = number(range, span.low)
    if span.size() == 1 { low } else { "{low}-{number(range, span.high)}" }
  })

  count = spans.sum(span => span.size())
  if count == 1 { "{listed[0]} is" } else { "{listed.join(", ")} ({count} files) are" }
}

fn number(range: Range, counter: Counter) -> Text { counter.zero_pad("{range.last}".size) }

fn stamp_text(range: Range, stamp: Stamp) -> Text {
  "{number(range, stamp.counter)} ({format_time(stamp.time)})"
}

fn between_text(range: Range, before: Stamp, after: Stamp) -> Text {
  "between {stamp_text(range, before)} and {stamp_text(range, after)}"
}
