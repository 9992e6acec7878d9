// These tests play a switch, and check the report on a period against what really happened.
import ./acceptance { Background }
import ./audit { Timing }
import ./counter { Range }
import ./entries
import ./inventory { File, Switch }
import ./report { Report }
import ./times

const first_time = times.parse_time("202701010000") else panic("that's a time")
const four_digits = Range { first: 1, last: 9999 }

type Few = Int where 1 <= it <= 6
type Event = deliver(Few) | lose(Few) | restart | idle(Few)
type Events = List<Event> where it.size <= 60

// `at` is when the file was really written.
data Written { stamp: Stamp, at: Moment, has_arrived: Bool }

// The switch writes `batch` files every 15 minutes, and begins and ends by losing none.
fn play(events: [Event], range: Range, batch: Int = 1) -> List<Written> {
  var written = List<Written>(), at = first_time, counter = range.last - 20 % range.last
  steady: List<Event> = [:deliver(6), :deliver(6)]
  for event in steady + events + steady {
    match event {
      :restart => counter = range.last
      :idle(hours) => at += 1h * hours
      :deliver(count) | :lose(count) => for _ in 0..count {
        counter = counter % range.last + 1
        if written.size % batch == 0 { at += 15m }
        has_arrived = event is :deliver(_)
        written.push(Written { stamp: Stamp { time: at, counter }, at, has_arrived })
      }
    }
  }

  written
}

// Audits just as the last file stops being awaited.
fn report_of(
  written: [Written],
  range: Range,
  since: Moment?,
  entries_text: Str? = none,
) -> Report {
  var switch = Switch { counter_digits: 4 }
  for file in written.filter(file => file.has_arrived) {
    switch.files[file.stamp] = File { was_in_first_look: true, was_in_second_look: true }
  }

  now = written[written.size - 1].at + 15m
  timing = Timing { started: now, ended: now, transit: 15m, since }
  audited = SwitchAudit.of(switch, range, timing)
  var findings = Report.new(since), background = Background.new()
  findings.add_switch("LON", audited)
  background.add_switch("LON", audited)
  acceptance.apply(findings, background, entries.parse(entries_text else return findings))
}

// Returns a start that's at a file's time, or between two.
fn some_start(written: [Written], pick: u16) -> Moment {
  written[pick % written.size].at - each(0s, 5m)
}

// Returns the two files of each line that tells of a loss.
fn losses_in(findings: Report) -> List<(Stamp, Stamp)> {
  findings.lines.filter_map(line => line.loss).map(loss => (loss.before, loss.after))
}

test "a period has the losses of its own files, and none that's surely older" (
  events: Events,
  pick: u16,
) {
  (range, batch) = (Range { first: 1, last: each(99, 9999) }, each(1, 3))
  written = play(events, range, batch)
  start = some_start(written, pick)
  findings = report_of(written, range, start)
  whole = report_of(written, range, none)
  (all, shown) = (losses_in(whole), losses_in(findings))
  by_names = all.filter(((_, after)) => after.time > start or (after.time == start and batch > 1))
  expect by_names.all(gap => shown.has(gap)) and shown.all(gap => all.has(gap))

  // Many restarts among batches can make a right clock pass for a wrong one, with --since or
  // without.
  is_clock_believed = whole.lines.all(line => line.kind is not :clock)
  expect shown == by_names or (batch > 1 and not is_clock_believed)

  for lost in written.filter(file => not file.has_arrived and file.at >= start) {
    around = all.filter(((before, after)) => before.time <= lost.at <= after.time)
    expect around.all(gap => shown.has(gap))
  }

  arrived =
    Set.of(written.filter(file => file.has_arrived and file.at >= start).map(file => file.stamp))
  expect findings.lines[0].details.starts_with("{arrived.size.with_commas()} file")
}

test "a period that has every file leaves nothing out" (events: Events) {
  range = Range { first: 1, last: each(9, 9999) }
  written = play(events, range)
  expect report_of(written, range, first_time).lines == report_of(written, range, none).lines
}

type Early = Int where 16 <= it <= 280

test "after a restart with a wrong clock, a loss fails the period just if it may be in it" (
  wrong: Few,
  minutes: Early,
) {
  early_by = each(1m * minutes, 27 * 365 * 24h)
  var written = play([:deliver(6), :restart, :deliver(6)], Range { first: 1, last: 520 })
  lost = 18 + wrong
  for edit file in written[18..lost + 2] { file.stamp.time -= early_by }
  written[lost].has_arrived = false
  expect report_of(written, four_digits, none).problems() == 1

  // Once a wrong clock has passed the time of the last right file, its names are believed.
  (last_right, next, put_right) =
    (written[17].at, written[lost + 1].stamp.time, written[lost + 2].at)
  for start in written.map(file => file.at) {
    may_be_new = start <= last_right or start < next or (next < last_right and start < put_right)
    expect (start, report_of(written, four_digits, start).problems())
      == (start, if may_be_new { 1 } else { 0 })
  }
}

test "an entry accepts a period's line just when it does without --since" (
  events: Events,
  fetched: List<u16>,
  pick: u16,
) {
  range = Range { first: 1, last: each(9, 9999) }
  var written = play(events, range)
  earlier = report_of(written, range, none).lines.filter(line => line.loss is not none)
  given = earlier.map(line => line.printed()).join("")
  for at in fetched { written[at % written.size].has_arrived = true }

  all = report_of(written, range, none, given).lines.filter(line => line.kind is not :unused)
  shown = report_of(written, range, some_start(written, pick), given).lines[1..]
  expect shown == all.last_items(shown.size)
}
