// These tests play a switch, and check the report on a period against what really happened.
import ./counter { Range }
import ./made_up { Event, Findings, RightClockEvent, UpTo, Written, four_digits, play, time_of }

const first_time = time_of("202701010000")

type Events = List<RightClockEvent<6>> where it.size <= 60

// The switch writes `batch` files every 15 minutes, and begins and ends by losing none.
fn written_in(events: [Event<6>], range: Range, batch: Int = 1) -> List<Written> {
  steady: List<Event<6>> = [:deliver(6), :deliver(6)]
  previous = Stamp { time: first_time, counter: range.last - 20 % range.last }
  play(steady + events + steady, range, previous, :unbroken_batches(batch))
}

// Audits just as the last file stops being awaited.
fn report_of(written: [Written], range: Range, since: Moment?) -> Findings {
  timing = made_up.timing_at(written[written.size - 1].at + 15m, since)
  made_up.findings_of([("LON", made_up.arrived(written))], range, timing)
}

// Returns a start that's at a file's time, or between two.
fn some_start(written: [Written], pick: u16) -> Moment {
  written[pick % written.size].at - each(0s, 5m)
}

// Returns the two files of each line that tells of a loss.
fn losses_in(findings: Findings) -> List<(Stamp, Stamp)> {
  findings.lines().filter_map(line => line.loss).map(loss => (loss.before, loss.after))
}

test "a period has the losses of its own files, and none that's surely older" (
  events: Events,
  pick: u16,
) {
  (range, batch) = (Range { first: 1, last: each(99, 9999) }, each(1, 3))
  written = written_in(events, range, batch)
  start = some_start(written, pick)
  findings = report_of(written, range, start)
  whole = report_of(written, range, none)
  (all, shown) = (losses_in(whole), losses_in(findings))
  by_names = all.filter(((_, after)) => after.time > start or (after.time == start and batch > 1))
  expect by_names.all(gap => shown.has(gap)) and shown.all(gap => all.has(gap))

  // Many restarts among batches can make a right clock pass for a wrong one, with --since or
  // without.
  is_clock_believed = whole.lines().all(line => line.kind is not :clock)
  expect shown == by_names or (batch > 1 and not is_clock_believed)

  for lost in written.filter(file => not file.has_arrived and file.at >= start) {
    around = all.filter(((before, after)) => before.time <= lost.at <= after.time)
    expect around.all(gap => shown.has(gap))
  }

  arrived =
    Set.of(written.filter(file => file.has_arrived and file.at >= start).map(file => file.stamp))
  expect findings.lines()[0].details.starts_with("{arrived.size.with_commas()} file")
}

test "a period that has every file leaves nothing out" (events: Events) {
  range = Range { first: 1, last: each(9, 9999) }
  written = written_in(events, range)
  expect report_of(written, range, first_time).lines() == report_of(written, range, none).lines()
}

type Early = Int where 16 <= it <= 280

test "after a restart with a wrong clock, a loss fails the period just if it may be in it" (
  wrong: UpTo<6>,
  minutes: Early,
) {
  early_by = each(1m * minutes, 27 * 365 * 24h)
  var written = written_in([:deliver(6), :restart, :deliver(6)], Range { first: 1, last: 520 })
  lost = 18 + wrong
  for edit file in written[18..lost + 2] { file.stamp.time -= early_by }
  written[lost].has_arrived = false
  expect report_of(written, four_digits, none).report.problems() == 1

  // Once a wrong clock has passed the time of the last right file, its names are believed.
  (last_right, next, put_right) =
    (written[17].at, written[lost + 1].stamp.time, written[lost + 2].at)
  for start in written.map(file => file.at) {
    may_be_new = start <= last_right or start < next or (next < last_right and start < put_right)
    expect (start, report_of(written, four_digits, start).report.problems())
      == (start, if may_be_new { 1 } else { 0 })
  }
}

test "an entry accepts a period's line just when it does without --since" (
  events: Events,
  fetched: List<u16>,
  pick: u16,
) {
  range = Range { first: 1, last: each(9, 9999) }
  var written = written_in(events, range)
  earlier = report_of(written, range, none).lines().filter(line => line.loss is not none)
  given = earlier.map(line => line.printed()).join("")
  for at in fetched { written[at % written.size].has_arrived = true }

  all = report_of(written, range, none)
    .with_entries(given).lines
    .filter(line => line.kind is not :unused)
  shown = report_of(written, range, some_start(written, pick)).with_entries(given).lines[1..]
  expect shown == all.last_items(shown.size)
}
