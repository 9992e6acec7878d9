// Words the findings for an operator, one to a line.
import printf
import ./audit { Link, SwitchAudit }
import ./copies { Verdict }
import ./counter { Counter, Range, Span }
import ./entries { Entry }
import ./losses { Loss }
import ./names { Stamp }
import ./period { News }
import ./sequence { Sequence }
import ./survey { Folders }
import ./times { format_duration, format_time }

// Each line begins with its kind, for grep. A problem is something that an operator has to act on.
pub table Kind | is_problem: Bool {
  switch       | false
  missing      | true
  unclear      | true
  lap          | true
  conflict     | true
  unread       | true
  silent       | true
  undated      | true
  future       | true
  range        | true
  awaited      | false
  restart      | false
  clock        | false
  copies       | false
  ignored      | false
  accepted     | false
  unused       | false
}

// `loss` is what the details say, for the kinds of line that can be accepted.
pub data Line { kind: Kind, subject: Text, details: Text, loss: Loss? }
  where (loss is not none) == (kind is :missing | :unclear | :lap | :silent)

// Anyone who can put a file in the folders chooses a name, and mustn't be able to forge a line.
pub fn Line.printed(self) -> Text {
  printf.replace_control_chars("{@kind.name.pad_end(8)} {@subject}: {@details}") + "\n"
}

pub type Report {
  pub readonly lines: List<Line> = [],
  counts_accepted: Bool = false,
  pub readonly since: Moment?,
}

pub fn Report.new(since: Moment? = none) -> Report { Report { since } }

pub spec fn Report.kinds(self) -> [Kind] { @lines.map(line => line.kind) }

pub fn Report.add(
  edit self,
  kind: Kind,
  subject: Str,
  take details: Text,
  take loss: Loss? = none,
) {
  claim @kinds() == (old self).kinds() + [kind]
  claim @has_problem() == ((old self).has_problem() or kind.is_problem)

  @lines.push(Line { kind, subject, details, loss })
}

pub fn Report.problems(self) -> Int {
  claim (result > 0) == @has_problem()

  @lines.count(line => line.kind.is_problem)
}

pub spec fn Report.is_printed_in(self, out: [u8]) -> Bool {
  @lines.flat_map(line => line.printed().bytes).is_prefix_of(out)
}

pub fn Report.finish(self) -> Text {
  claim @is_printed_in(result)

  var text = ""
  for line in @lines { text.add(line.printed()) }
  text + @last_line()
}

fn Report.last_line(self) -> Text {
  switches = @lines.count(line => line.kind is :switch)
  problems = @problems().with_noun("problem", "problems")
  var text = "{switches.with_noun("switch", "switches")}, {problems}"
  if @counts_accepted {
    text.add(", {@lines.count(line => line.kind is :accepted).with_commas()} accepted")
  }

  if @since is some(moment) { text.add(", since {format_time(moment)}") }
  text + "\n"
}

// Whether `now` is this line as it's worded once it's accepted.
pub spec fn Line.is_marked_as(self, now: Line, reason: Text?) -> Bool {
  now.kind is :accepted
    and now.subject == @subject
    and if reason is some(words) {
      now.details.bytes == @details.bytes + " # ".bytes + words.bytes
    } else {
      now.details == @details
    }
}

// Words the line at `place` as accepted. acceptance.stet decides which lines are.
pub fn Report.mark_accepted(edit self, place: Size, reason: Text?) {
  claim @since == old @since and @lines.size == (old @lines).size
  claim every at, line in old @lines {
    if at == place { line.is_marked_as(@lines[at], reason) } else { @lines[at] == line }
  }

  line = @lines[place]
  details = if reason is some(words) { "{line.details} # {words}" } else { line.details }
  @lines[place] = Line { kind: :accepted, subject: line.subject, details, loss: none }
}

// Adds a line for each unused entry at `place`, and has the last line count those that are
// accepted.
pub fn Report.end_accepting(edit self, unused: [Entry], place: Size) {
  claim @lines.size == (old @lines).size + unused.size
  claim every at, line in old @lines {
    @lines[if at < place { at } else { at + unused.size }] == line
  }

  claim every at in place..place + unused.size { @lines[at].kind is :unused }

  rest = @lines.split_off(place)
  @lines.append(unused.map(entry => unused_line(entry)))
  @lines.append(rest)
  @counts_accepted = true
}

fn unused_line(entry: Entry) -> Line {
  details = "line {entry.line_number} of --accept matches no problem"
  Line { kind: :unused, subject: entry.switch, details, loss: none }
}

// The lines that are owed for one link, by README.md's table.
spec fn kinds_for(link: Link) -> [Kind] {
  for_step: [Kind] = match link.step {
    :next | :wraparound => []
    :restart([]) => [:restart]
    :loss(_) | :restart(_) => if link.is_awaited { [:awaited] } else { [:missing] }
    :loss_or_restart(_, _) => if link.is_awaited { [:awaited] } else { [:unclear] }
  }

  for_pause =
    only_if(link.has_pause_before_restart, if link.is_awaited { :awaited } else { :unclear })
  for_step
    + for_pause
    + only_if(link.after.time < link.before.time, :clock)
    + only_if(link.may_hide_lap, :lap)
}

spec fn only_if(is_due: Bool, kind: Kind) -> [Kind] {
  if is_due { [kind] } else { [] }
}

pub fn Report.add_switch(edit self, name: Str, audit: SwitchAudit) {
  spec shown = News.of(audit)

  // Each finding of the period gets one line, of its own kind.
  claim @kinds()
    == (old self).kinds()
      + only_if(audit.period.start is none or not shown.is_empty(), :switch)
      + shown.links.flat_map(link => kinds_for(link))
      + shown.reused.map(_ => Kind.conflict)
      + only_if(shown.silence is not none, :silent)
      + only_if(shown.unplaced.size > 0, :undated)
      + only_if(shown.future_dated.size > 0, :future)
      + only_if(shown.out_of_range.size > 0, :range)

  claim @has_problem() == ((old self).has_problem() or needs_action(shown))

  news = News.of(audit)
  if audit.period.start is not none and news.is_empty() { return }

  @add(:switch, name, summary(audit.sequence, news))
  range = audit.sequence.range
  spec before_links = self
  for at, link in news.links {
    invariant @kinds() == before_links.kinds() + news.links[..at].flat_map(done => kinds_for(done))
    invariant @has_problem()
      == (before_links.has_problem()
        or news.links[..at].any(done => is_declared_gap(done) or done.may_hide_lap))

    @add_link(name, range, link)
  }

  spec before_reuses = self
  for at, reuse in news.reused {
    invariant @kinds() == before_reuses.kinds() + news.reused[..at].map(_ => Kind.conflict)
    invariant @has_problem() == (before_reuses.has_problem() or at > 0)

    (earlier, later) = (stamp_text(range, reuse.earlier()), format_time(reuse.later().time))
    @add(:conflict, name, "the number of {earlier} is reused at {later}")
  }

  if news.silence is some(silence) {
    lasted = format_duration(silence.lasted)
    loss = Loss.between(:silence, silence.latest, silence.latest)
    @add(:silent, name, "nothing for {lasted}, since {stamp_text(range, silence.latest)}", loss)
  }

  if news.unplaced.first() is some(first) {
    count = news.unplaced.size.with_noun("file is", "files are")
    @add(:undated, name, "{count} too old to place, starting with {stamp_text(range, first)}")
  }

  if news.future_dated.first() is some(first) {
    count = news.future_dated.size.with_noun("file is", "files are")
    @add(:future, name, "{count} dated in the future, starting with {stamp_text(range, first)}")
  }

  if news.out_of_range.first() is some(first) {
    count = news.out_of_range.size.with_noun("file is", "files are")
    @add(:range, name, "{count} outside --counter, starting with {stamp_text(range, first)}")
  }
}

fn Report.add_link(edit self, name: Str, range: Range, link: Link) {
  claim @kinds() == (old self).kinds() + kinds_for(link)
  claim @has_problem() == ((old self).has_problem() or is_declared_gap(link) or link.may_hide_lap)

  between = between_text(range, link.before, link.after)
  if finding(range, link) is some((kind, details)) {
    @add(kind, name, "{between}: {details}", if kind.is_problem { Loss.gap_of(link) } else { none })
  }

  if link.has_pause_before_restart {
    lost = "files from {number(range, link.before.counter + 1)} on are {absence(link)}"
    kind: Kind = if link.is_awaited { :awaited } else { :unclear }
    loss = if link.is_awaited { none } else { Loss.between(:pause, link.before, link.after) }
    @add(kind, name, "{between}: either the switch was down, or {lost}", loss)
  }

  if link.goes_back_in_time() { @add(:clock, name, "{between}: the time goes back") }
  if link.may_hide_lap {
    loss = Loss.between(:lap, link.before, link.after)
    @add(:lap, name, "{between}: there was time to lose a whole lap of the counter unseen", loss)
  }
}

pub spec fn Report.has_problem(self) -> Bool { @lines.any(line => line.kind.is_problem) }

// What an operator has to hear of, whichever kinds of line are called problems.
pub spec fn needs_action(news: News) -> Bool {
  news.links.any(link => is_declared_gap(link) or link.may_hide_lap)
    or news.reused.size > 0
    or news.silence is not none
    or news.unplaced.size > 0
    or news.future_dated.size > 0
    or news.out_of_range.size > 0
}

spec fn is_declared_gap(link: Link) -> Bool {
  not link.is_awaited
    and (link.has_pause_before_restart or link.step is not :next | :wraparound | :restart([]))
}

pub fn Report.add_copies(edit self, name: Str, folders: Folders, verdict: Verdict) {
  claim @kinds()
    == (old self).kinds() + match verdict {
      :agree => []
      :conflict(_, _) => [:conflict]
      :being_written(_) => [:awaited]
      :compressed_differently(_, _) => [:copies]
      :unreadable(_) => [:unread]
    }

  claim @has_problem() == ((old self).has_problem() or verdict is :conflict(_, _) | :unreadable(_))

  match verdict {
    :agree => {}
    :conflict(one, other) =>
      @add(:conflict, name, "{folders.display(one)} differs from {folders.display(other)}")
    :being_written(location) =>
      @add(:awaited, name, "{folders.display(location)} is still being written")
    :compressed_differently(one, other) => {
      both = "{folders.display(one)} and {folders.display(other)}"
      @add(:copies, name, "{both} are compressed differently, and weren't compared")
    }
    :unreadable(e) => @add(:unread, name, "copies couldn't be compared: {e.unquoted()}")
  }
}

pub fn Report.add_unknown_switches(edit self, names: [Text]) {
  claim @kinds() == (old self).kinds() + names.map(_ => Kind.range)
  claim @has_problem() == ((old self).has_problem() or names.size > 0)

  for name in names {
    @add(:range, name, "--counter names this switch, but it has no files")
  }
}

fn summary(sequence: Sequence, news: News) -> Text {
  range = sequence.range
  pace = if sequence.rhythm is some(rhythm) {
    "every {format_duration(rhythm.usual)}"
  } else {
    "rhythm unknown"
  }

  parts: List<Text> = [
    news.files.with_noun("file", "files"),
    pace,
    "counter {number(range, range.first)}-{range.last}",
    news.wraparounds.with_noun("wraparound", "wraparounds"),
  ]

  parts.join(", ")
}

// The word "missing" is kept for what has been declared so.
fn absence(link: Link) -> Str {
  if link.is_awaited { "not here yet" } else { "missing" }
}

fn finding(range: Range, link: Link) -> (Kind, Text)? {
  absent = absence(link)
  (kind, details): (Kind, Text) = match link.step {
    :next | :wraparound => return none
    :restart([]) => return (:restart, "the switch restarted")
    :loss(lost) => (:missing, "{numbers(range, lost)} {absent}")
    :restart(lost) => (:missing, restart_text(range, lost, absent))
    :loss_or_restart(if_loss, if_restart) => (
      :unclear,
      "either {numbers(range, if_loss)} {absent}, or {restart_text(range, if_restart, absent)}",
    )
  }

  (if link.is_awaited { :awaited } else { kind }, details)
}

fn restart_text(range: Range, lost: [Span], absent: Str) -> Text {
  if lost.is_empty() { return "the switch restarted" }
  "the switch restarted and {numbers(range, lost)} {absent}"
}

// Gives the numbers with their verb, as in "0042 is" or "9999, 0001-0002 (3 files) are".
fn numbers(range: Range, spans: [Span]) -> Text {
  listed = spans.map(span => {
    low = number(range, span.low)
    if span.size() == 1 { low } else { "{low}-{number(range, span.high)}" }
  })

  count = spans.sum(span => span.size())
  if count == 1 { "{listed[0]} is" } else { "{listed.join(", ")} ({count} files) are" }
}

fn number(range: Range, counter: Counter) -> Text { counter.zero_pad("{range.last}".size) }

fn stamp_text(range: Range, stamp: Stamp) -> Text {
  "{number(range, stamp.counter)} ({format_time(stamp.time)})"
}

fn between_text(range: Range, before: Stamp, after: Stamp) -> Text {
  "between {stamp_text(range, before)} and {stamp_text(range, after)}"
}
