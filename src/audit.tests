import ./made_up {
  Event, Few, Files, Minutes, Pace, Restart, RightClockEvent, Spread, audit_of, draw_waits,
  four_digits, is_clean, is_gap, listed, minute, pauses_in, play, switch_of, timing_at, written_by,
}
import ./report { Line, Report }
import ./times { format_time }

// A switch that writes file n at minute 15n. `late` has those that only the second look saw.
fn steady_switch(counters: [Int], late: [Int] = []) -> Switch {
  var switch = switch_of(counters.map(counter => Stamp { time: minute(15 * counter), counter }))
  for stamp, edit file in switch.files { file.was_in_first_look = not late.has(stamp.counter) }
  switch
}

fn gaps_after(switch: Switch, now: Moment) -> List<Int> {
  SwitchAudit.of(switch, none, timing_at(now)).links
    .filter(link => is_gap(link))
    .map(link => link.before.counter)
}

test "a gap is awaited until the transit time has passed" {
  switch = steady_switch([97, 98, 100])
  expect gaps_after(switch, minute(1514)).is_empty()
  expect gaps_after(switch, minute(1515)) == [98]
}

test "a file that's dated far in the future doesn't excuse a gap" {
  expect gaps_after(steady_switch([97, 98, 100]), minute(0)) == [98]
}

test "a gap that only the second look revealed is awaited" {
  switch = steady_switch([90, 92, 93, 95, 97, 99], late: [90, 95, 99])
  expect gaps_after(switch, minute(9000)) == [93, 95]
}

// These switches have right clocks, and the audit is checked against what really happened.

// What happened between two files that were delivered. `lost` counts from the restart, if any, and
// `has_lost` covers the files before it too.
data Truth { before: Stamp, after: Stamp, has_restarted: Bool, lost: List<Int>, has_lost: Bool }

fn history_of(range: Range, start: Int, events: [Event<4>], pace: Pace) -> List<Truth> {
  var truths = List<Truth>(), latest = Stamp { time: minute(0), counter: start }
  var lost = List<Int>(), has_restarted = false, has_lost = false
  opening: List<Event<4>> = [:deliver(3)]
  for file in play(opening + events + [:deliver(1)], range, latest, pace) {
    if file.follows_restart {
      has_restarted = true
      lost.clear()
    }

    if not file.has_arrived {
      lost.push(file.stamp.counter)
      has_lost = true
      continue
    }

    truths.push(Truth { before: latest, after: file.stamp, has_restarted, lost, has_lost })
    latest = file.stamp
    has_restarted = false
    has_lost = false
    lost.clear()
  }

  truths
}

fn SwitchAudit.lines(self) -> List<Line> {
  var findings = Report.new()
  findings.add_switch("A", self)
  findings.lines
}

fn Line.is_about(self, truth: Truth) -> Bool {
  @details.contains("{truth.before.counter} ({format_time(truth.before.time)}) and ")
    and @details.contains("{truth.after.counter} ({format_time(truth.after.time)}): ")
}

fn Line.is_for_pause(self) -> Bool { @details.contains("either the switch was down") }

// No names can show a restart at the last number, or one that catches up with the counter.
fn Truth.hides_restart(self, range: Range) -> Bool {
  @has_restarted and (@before.counter == range.last or @after.counter == @before.counter + 1)
}

// Whether a stretch of files interrupts a run, and ends on the number just before that run's first.
fn has_front(range: Range, written: [Stamp]) -> Bool {
  var first = 0
  for start in 1..written.size {
    reached = written[start - 1].counter
    if range.ticks(reached, written[start].counter) == 1 { continue }
    if any end in start + 1..written.size {
      range.ticks(written[end - 1].counter, written[first].counter) == 1
        and range.ticks(reached, written[end].counter) == 1
    } {
      return true
    }

    first = start
  }

  false
}

fn check_history(range: Range, start: Int, events: [Event<4>], pace: Pace = :steady) {
  truths = history_of(range, start, events, pace)
  written = [truths[0].before] + truths.map(truth => truth.after)
  result = audit_of(written.reversed(), range)

  // A later run that has just the numbers which an earlier one lacks may be taken for its front.
  if result.sequence.stamps != written and has_front(range, written) { return }
  expect result.sequence.stamps == written
  pause_lines = result.lines().filter(line => line.is_for_pause())

  for truth in truths {
    link = result.links.first_where(link => link.after == truth.after)
    (if_loss, if_restart): (List<Int>?, List<Int>?) = match link?.step else :next {
      :next | :wraparound => (List<Int>(), none)
      :loss(lost) => (listed(lost), none)
      :restart(lost) => (none, listed(lost))
      :loss_or_restart(one, other) => (listed(one), listed(other))
    }

    if truth.lost.size >= range.size() {
      expect link?.may_hide_lap == true
    } else if truth.has_restarted {
      expect truth.hides_restart(range) or if_restart == truth.lost
    } else {
      expect if_loss == truth.lost
      expect (link is some(found) and is_gap(found)) == (truth.lost.size > 0)
    }

    // Where a restart is the only reading, a long pause before it gets the other.
    is_long = if_loss is none
      and if_restart is some(absent)
      and result.sequence.rhythm is some(rhythm)
      and truth.after.time - truth.before.time >= rhythm.usual * (absent.size + 1) + rhythm.slow
    expect pause_lines.any(line => line.is_about(truth)) == is_long
  }
}

fn check_at_each_counter(events: [Event<4>], before_last: Few, pace: Pace) {
  check_history(Range { first: 0, last: 9 }, 9 - before_last, events, pace)
  check_history(Range { first: 1, last: 9999 }, 9999 - 4 * before_last, events, pace)
  check_history(Range { first: 1, last: 9999 }, 500, events, pace)
}

test "what really happened is among the readings" (
  events: List<RightClockEvent<4>>,
  before_last: Few,
) {
  check_at_each_counter(events, before_last, :steady)
}

test "a punctual switch has a problem wherever it lost files, even before a restart" (
  events: List<RightClockEvent<4>>,
  before_last: Few,
) {
  never_down = events.filter(event => event is not :idle(_))
  truths = history_of(four_digits, each(500, 9999 - 4 * before_last), never_down, :punctual)
  written = [truths[0].before] + truths.map(truth => truth.after)
  result = audit_of(written)
  if result.sequence.stamps != written and has_front(four_digits, written) { return }
  lines = result.lines()

  // A loss at a restart that no names show passes for a slow interval, and a short pause for one
  // too. So does a loss that has come before five restarts.
  pauses = truths.count(truth => {
    truth.after.counter <= truth.before.counter
      and truth.after.time - truth.before.time > 15m * truth.after.counter
  })

  looks_slow =
    pauses >= 5 or truths.any(truth => truth.has_lost and truth.hides_restart(four_digits))
  for truth in truths.filter(truth => not truth.hides_restart(four_digits)) {
    if not truth.has_lost {
      expect not lines.any(line => line.is_for_pause() and line.is_about(truth))
    } else if truth.lost.size > 0 or not looks_slow {
      expect lines.any(line => line.kind.is_problem and line.is_about(truth))
    }
  }
}

// Returns enough waits for these events, and for the four files that are played around them.
fn waits_for(events: [Event<4>], spread: Spread, seed: u16) -> List<Duration> {
  draw_waits(spread, 4 * events.size + 4, seed)
}

test "an uneven switch that has shown its quick pace is read rightly" (
  events: List<RightClockEvent<4>>,
  before_last: Few,
  spread: Spread,
  seed: u16,
) {
  // A tenth of the intervals set the quick pace, and a reading only fits if there was time at that.
  opening: List<Event<4>> = List.filled(events.size / 2 + 1, :deliver(1))
  waits = List.filled(opening.size, spread.quickest) + waits_for(events, spread, seed)
  check_at_each_counter(opening + events, before_last, :uneven(waits))
}

test "any uneven switch that loses nothing, or doesn't start over, is read rightly" (
  events: List<RightClockEvent<4>>,
  before_last: Few,
  spread: Spread,
  seed: u16,
) {
  pace = Pace.uneven(waits_for(events, spread, seed))
  check_at_each_counter(events.filter(event => event is not :lose(_)), before_last, pace)
  check_history(four_digits, 500, events.filter(event => event is not :restart), pace)
}

test "a switch that writes in batches is read rightly" (
  events: List<RightClockEvent<4>>,
  before_last: Few,
  others_in_batch: Few,
) {
  whole_batch: List<Event<4>> = [:deliver(4)]
  check_at_each_counter(whole_batch + events, before_last, :batches(1 + others_in_batch))
}

test "many restarts don't make a batch-writing switch look as if its clock was set back" {
  runs: List<List<Event<4>>> = [
    [:deliver(4), :idle(1), :deliver(3), :lose(3), :deliver(2)],
    [:restart, :deliver(3)],
    [:restart, :lose(1), :idle(1), :deliver(2)],
    [:restart, :lose(3), :deliver(2)],
    [:restart, :lose(2), :idle(1), :deliver(4), :lose(2), :deliver(3)],
    [:restart, :deliver(1), :idle(1), :lose(2), :idle(1), :deliver(3)],
    [:restart, :deliver(2), :lose(4), :deliver(1)],
    [:restart, :idle(2), :lose(4), :deliver(3)],
  ]

  check_history(Range { first: 0, last: 9 }, 8, runs.flat_map(events => events), :batches(4))
}

test "restarts that lose files under a right clock aren't reuses" {
  twice: List<Event<4>> = [:deliver(4), :lose(3), :restart, :deliver(2), :restart, :lose(1)]
  check_history(four_digits, 9987, twice, :punctual)
  check_history(Range { first: 0, last: 9 }, 8, [:lose(4), :lose(3), :deliver(2), :lose(1)])
}

test "a second restart doesn't make up for the file that the first one lost" {
  slow_switch: List<Event<4>> = [:idle(4), :deliver(1), :idle(4), :deliver(1)]
  check_history(
    Range { first: 1, last: 9999 },
    500,
    slow_switch + [:restart, :lose(1), :deliver(2), :restart, :deliver(2)],
  )
}

test "a whole lap that's lost after a restart is noticed" {
  check_history(Range { first: 0, last: 9 }, 8, [:restart, :lose(2), :lose(4), :lose(4)])
}

test "two lost laps don't hide each other, however close they are" {
  three_digits = Range { first: 1, last: 999 }
  written = written_by(2300, 2300, [], three_digits)
  between = each(1, 2, 49, 50, 100)
  kept = written[..100] + written[1099..1099 + between] + written[2098 + between..]
  expect audit_of(kept, three_digits).links.count(link => link.may_hide_lap) == 2
}

// These switches write several files within seconds, and then nothing until the next period.

// `seconds` has the wait for each file of a burst.
fn bursts(range: Range, first: Int, count: Int, period: Duration, seconds: [Int]) -> List<Stamp> {
  var written = List<Stamp>()
  for burst in 0..count {
    var time = minute(0) + period * burst
    for wait in seconds {
      time += 1s * wait
      written.push(Stamp { time, counter: (first - 1 + written.size) % range.last + 1 })
    }
  }

  written
}

test "the hour between two bursts hides no lap" {
  expect is_clean(audit_of(bursts(four_digits, 9990, count: 24, period: 1h, seconds: [0, 0, 0, 1])))
}

type Second = Int where 0 <= it <= 3
type Burst = List<Second> where 1 <= it.size <= 12

test "a switch that writes in bursts has a lap just when it lost one" (
  burst: Burst,
  first: u16,
  minutes: Minutes,
  more_bursts: Files,
) {
  range = Range { first: 1, last: each(999, 9999) }
  (start, period) = (1 + first % range.last, 5m * (1 + minutes))
  kept = bursts(range, start, 3 + more_bursts, period, burst)
  expect is_clean(audit_of(kept, range))

  all = bursts(range, start, 4 + more_bursts + range.last / burst.size, period, burst)
  at = kept.size / 2

  // After a pause of over a year, the files before it are undated.
  if all[at + range.last].time - all[at - 1].time > 365 * 24h { return }
  links = audit_of(all[..at] + all[at + range.last..], range).links
  expect links.filter(link => link.may_hide_lap).map(link => link.before) == [all[at - 1]]
}

test "a backlog that's written all at once doesn't make each later pause a lap" {
  three_digits = Range { first: 1, last: 999 }
  var written = written_by(2000, 2000, [], three_digits)
  for edit stamp in written[1000..1600] { stamp.time = minute(15 * 1600) }

  // The wait for the backlog itself had time for one.
  for link in audit_of(written, three_digits).links {
    expect not link.may_hide_lap or link.before == written[999]
  }
}

// These switches come back from their restarts with the wrong time.

fn are_all_named_apart(stamps: [Stamp]) -> Bool { Set.of(stamps).size == stamps.size }

// Returns the numbers that each gap leaves missing, by its smaller reading.
fn SwitchAudit.missing(self) -> List<Int> {
  @links.flat_map(link => match link.step {
    :next | :wraparound => List<Int>()
    :loss(lost) | :restart(lost) => listed(lost)
    :loss_or_restart(one, other) => if listed(one).size < listed(other).size {
      listed(one)
    } else {
      listed(other)
    }
  })
}

test "a clock that's set back at a restart leaves the order alone, whatever the counter" {
  reached = each(2, 3, 4, 5, 8, 12, 520, 5000, 7520, 9998, 9999, 10_001, 10_004)
  kept = min(reached, 8)
  for early_by in 1..15 * kept {
    for (files, wrong) in [(3, 3), (4, 4), (12, 12), (6, 3)] {
      written = written_by(reached, kept, [Restart { files, wrong, early_by }])
      if not are_all_named_apart(written) { continue }
      result = audit_of(written)

      // With a right clock, or nearly, there was time to lose 9999.
      expect is_clean(result) == not (reached == 9998 and early_by == 1)

      // The counter has just wrapped, and these names skip no number in order of time. A right
      // clock could have given them.
      if reached == 10_001 and early_by == 45 { continue }

      // A restart that's dated within the older run, and ends just before what's left of it, is
      // taken for its front.
      is_front =
        reached - kept == files and written[kept + files - 1].time <= written[kept - 1].time
      order = if is_front { written[kept..] + written[..kept] } else { written }
      expect (early_by, files, result.sequence.stamps) == (early_by, files, order)
      expect result.sequence.rhythm?.usual == 15m
    }
  }
}

test "a clock that's set back to before the oldest file leaves the order alone" {
  (reached, wrong) = (each(40, 520, 7520, 9998), each(2, 12))
  for early_by in 60..200 {
    written = written_by(reached, 4, [Restart { files: 12, wrong, early_by }])
    expect audit_of(written).sequence.stamps == written
  }
}

test "a file that's lost around a restart that set the clock back is reported" {
  reached = each(8, 520, 7520, 9998)
  for early_by in 1..100 by 7 {
    written = written_by(reached, 8, [Restart { files: 10, wrong: 10, early_by }])

    // No names can show the loss of the oldest file, or of the last of a run.
    for lost in written[1..7] + written[8..17] {
      result = audit_of(written.filter(stamp => stamp != lost))
      expect (early_by, result.missing()) == (early_by, [Int(lost.counter)])
      expect result.sequence.reused.is_empty()
    }
  }
}

type SetBacks = List<(Files, Minutes)> where it.size <= 4

test "restarts that set the clock back are no problem" (reached: u16, set_backs: SetBacks) {
  restarts = set_backs.map(((files, early_by)) => Restart { files, wrong: files, early_by })
  written = written_by(100 + reached % 9800, 20, restarts)

  // Runs that are dated alike have the same numbers at the same times, and names can't part them.
  starts = written.filter(stamp => stamp.counter == 1).map(stamp => stamp.time).sorted()
  if any at in 1..starts.size { starts[at] - starts[at - 1] < 45m } { return }

  var result = audit_of(written)
  expect result.links.count(link => link.step is :restart(_)) == restarts.size

  // A set-back that doesn't make the time go back leaves the names of a quick restart. Putting that
  // clock right looks like a pause.
  is_unseen = result.links.any(link => 0s <= link.after.time - link.before.time < 15m)
  if is_unseen {
    for edit link in result.links { link.has_pause_before_restart = false }
  }

  expect is_clean(result)
}

test "putting right a clock that a restart set back is no pause, but a later one is" {
  two_digits = Range { first: 1, last: 99 }
  restart = Restart { files: 60, wrong: each(1, 2, 50), early_by: each(1400, 1505, 2000) }
  var written = written_by(150, 150, [restart], two_digits)
  expect is_clean(audit_of(written, two_digits))

  written.push(Stamp { time: written[209].time + 15m * 100, counter: 61 })
  expect audit_of(written, two_digits).links.count(link => link.may_hide_lap) == 1
}

// A clock that's unset starts in 1970 or in 2000, and has run for a while by the first file.
data Unset { undated: Few, dated: Files, is_1970: Bool, running_for: Minutes }

type Unsets = List<Unset> where 1 <= it.size <= 4

// Returns none if a restart's first dated file has the number after the one before the restart,
// which leaves no hole to show it.
fn written_with_unset_clocks(reached: Int, unsets: [Unset]) -> List<Stamp>? {
  var restarts = List<Restart>(), count = 20, last = reached
  for unset in unsets {
    if unset.undated == last { return none }
    years = if unset.is_1970 { 57 } else { 27 }
    early_by = years * 365 * 24 * 60 + 15 * count - unset.running_for
    last = unset.undated + unset.dated
    restarts.push(Restart { files: last, wrong: unset.undated, early_by })
    count += last
  }

  written = written_by(reached, 20, restarts)
  if are_all_named_apart(written) { written } else { none }
}

test "restarts with an unset clock are no problem" (reached: u16, unsets: Unsets) {
  written = written_with_unset_clocks(20 + reached % 9900, unsets) else return
  result = audit_of(written)
  expect result.sequence.stamps.map(stamp => stamp.counter) == written.map(stamp => stamp.counter)
  expect is_clean(result)
  expect result.links.count(link => link.step is :restart(_)) == unsets.size
}

test "a file that's lost after a restart with an unset clock is reported" (unsets: Unsets) {
  written = written_with_unset_clocks(520, unsets) else return
  for at, lost in written {
    // No names can show the loss of the last file before a restart.
    next = written.get(at + 1) else break
    if at == 0 or next.counter == 1 { continue }

    // Nor can they show a restart whose first dated file goes on from the one before.
    rest = written.filter(stamp => stamp != lost)
    dated = rest.filter(stamp => stamp.time >= minute(0))
    if any later in 1..dated.size {
      dated[later].counter == dated[later - 1].counter + 1
        and dated[later].time - dated[later - 1].time > 15m
    } {
      continue
    }

    expect (lost, audit_of(rest).missing()) == (lost, [Int(lost.counter)])
  }
}

// These switches have their clocks set back while they go on counting.

type Style = steady | uneven(Spread) | batches(others: Few)

// The clock goes back by `minutes` after `before` files, and `after` more follow. In a batch, it
// waits for the next.
data SetBack { after: Files, minutes: Minutes, style: Style, seed: u16 }

fn SetBack.written(self, first: Int, before: Int) -> List<Stamp> {
  files = before + @after - 1
  pace: Pace = match @style {
    :steady => :steady
    :uneven(spread) => :uneven(draw_waits(spread, files, @seed))
    :batches(others) => :batches(1 + others)
  }

  oldest = Stamp { time: minute(0), counter: first }
  events: List<Event<1>> = List.filled(files, :deliver(1))
  var written = [oldest] + made_up.arrived(play(events, four_digits, oldest, pace))
  set_at = copy written[before - 1].time
  for edit stamp in written {
    if stamp.time > set_at { stamp.time -= 1m * @minutes }
  }

  written
}

test "a clock that's set back without a restart makes no gap, and hides none" (
  first: u16,
  set_back: SetBack,
) {
  // With a short history, the clock may go back to before the oldest file.
  before = each(15, 120)
  written = set_back.written(1000 + first % 8000, before)
  result = audit_of(written)
  expect result.sequence.stamps == written
  expect is_clean(result)

  for lost in written[before - 10..written.size - 1] {
    expect (lost, audit_of(written.filter(stamp => stamp != lost)).missing())
      == (lost, [Int(lost.counter)])
  }
}

// Here a restart may fit the names too, so there may be more gaps than the true one.
test "a clock that's set back near a wraparound doesn't hide a loss" (
  early: u8,
  set_back: SetBack,
) {
  written = set_back.written(9999 - 100 - early % 40, before: 120)
  for lost in written[110..written.size - 1] {
    // If the clock leaves no time for the last number, its loss is a restart for all that names
    // show.
    if lost.counter == 9999 { continue }
    expect (lost, is_clean(audit_of(written.filter(stamp => stamp != lost)))) == (lost, false)
  }
}

// These switches restart after their clocks have been wrong.

// Adds a run of three files, after a wait that's longer than the usual one by `late`.
fn restarted(written: [Stamp], late: Duration) -> List<Stamp> {
  start = written[written.size - 1].time + 15m + late
  written + List.filled_by(3, at => Stamp { time: start + 15m * at, counter: at + 1 })
}

// The leap that puts the clock right at a restart is no pause, but one more interval is, and so is
// one before a later restart.
fn check_put_right(written: [Stamp], behind: Duration) {
  put_right = restarted(written, behind)
  expect pauses_in(put_right).is_empty()
  expect pauses_in(restarted(written, behind + 14m)).is_empty()
  expect pauses_in(restarted(written, behind + 15m)) == written.last_items(1)
  expect pauses_in(restarted(put_right, 15m)) == put_right.last_items(1)
}

test "a restart may put right a clock that was set back, with a restart or without" (
  minutes: Minutes,
) {
  early_by = 16 + minutes
  var written = written_by(520, 40, [Restart { files: 30, wrong: 30, early_by }])
  if each(false, true) {
    for at, edit stamp in written { stamp.counter = 481 + at }
  }

  // Another loss, at the set-back or after it, doesn't change how far behind the clock is.
  if early_by > 30 and each(none, 40, 65) is some(lost) { _ = written.remove(lost) }
  check_put_right(written, 1m * early_by)
}

test "a clock that's been put right excuses no later pause" (minutes: Minutes, quicker_by: Files) {
  unset = 27 * 365 * 24 * 60
  restart = Restart { files: 30, wrong: each(1, 5), early_by: 16 + minutes + each(0, unset) }
  var written = written_by(520, 40, [restart])
  for edit stamp in written[40..] { stamp.time -= 1m * quicker_by }
  check_put_right(written, 0s)
}

test "a clock that was ahead and has come back excuses no later pause" (minutes: Minutes) {
  var written = written_by(520, 80, [])
  for edit stamp in written[20..20 + each(1, 4)] { stamp.time += 1m * (16 + minutes) }
  check_put_right(written, 0s)
}

test "an earlier outage isn't taken for a clock that was ahead" {
  var written = written_by(520, 40, [Restart { files: 30, wrong: 30, early_by: 58 }])
  outage = each(30m, 43m, 73m, 24h)
  for edit stamp in written[20..] { stamp.time += outage }
  check_put_right(written, 58m)
}

test "the time for undated files isn't taken for a clock that was ahead" (minutes: Minutes) {
  // The undated files overtake the counter, so the dated ones alone skip too few numbers.
  unset = Restart { files: 40, wrong: 5, early_by: 27 * 365 * 24 * 60 }
  set_back = Restart { files: 30, wrong: 30, early_by: 16 + minutes }
  check_put_right(written_by(10_002, 20, [unset, set_back]), 1m * set_back.early_by)
}

test "the jump from an undated file to a restart is no pause" {
  dated = restarted(written_by(9990, 4, []), 3h)
  undated = Stamp { time: minute(-1_000_000), counter: 9991 }
  link = audit_of(dated + [undated]).links[1]
  expect link.before == undated and link.step == :restart([]) and not link.has_pause_before_restart
}

// These switches have files that are dated in the future.

// Returns the file before each pause that could hide a lap of a counter with two digits.
fn laps_in(written: [Stamp], now: Moment) -> List<Stamp> {
  SwitchAudit.of(switch_of(written, counter_digits: 2), none, timing_at(now)).links
    .filter(link => link.may_hide_lap)
    .map(link => link.before)
}

test "a file from the future has a lap before it just when one dated at the audit would" (
  quiet_for: Minutes,
  ahead: u16,
  more: Few,
) {
  written = written_by(40, 40, [])
  now = written[39].time + 20h + 1m * quiet_for
  future = List.filled_by(more, at => Stamp {
    time: now + 1h * (1 + Int(ahead)) * (at + 1),
    counter: 41 + at,
  })

  expect laps_in(written + future, now)
    == laps_in(written + [Stamp { time: now, counter: 41 }], now)
}

test "one in the middle of a run makes no lap, and hides none" (ahead: u16, more: Few) {
  has_lost_lap = each(false, true)
  var written =
    written_by(if has_lost_lap { 239 } else { 140 }, 400, [], Range { first: 1, last: 99 })
  if has_lost_lap { written.remove_range(120, 219) }
  now = written[written.size - 1].time
  first = each(112, 120, 123)
  for at in 0..more {
    written[first + at].time = now + 1h * (1 + Int(ahead)) * (at + 1)
  }

  expect laps_in(written, now) == if has_lost_lap { [written[119]] } else { [] }
}
