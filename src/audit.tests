import ./made_up {
  Event, Few, Pace, RightClockEvent, Spread, audit_of, draw_waits, four_digits, is_gap, listed,
  minute, play, switch_of, timing_at,
}
import ./report { Line, Report }
import ./times { format_time }

// A switch that writes file n at minute 15n. `late` has those that only the second look saw.
fn steady_switch(counters: [Int], late: [Int] = []) -> Switch {
  var switch = switch_of(counters.map(counter => Stamp { time: minute(15 * counter), counter }))
  for stamp, edit file in switch.files { file.was_in_first_look = not late.has(stamp.counter) }
  switch
}

fn gaps_after(switch: Switch, now: Moment) -> List<Int> {
  SwitchAudit.of(switch, none, timing_at(now)).links
    .filter(link => is_gap(link))
    .map(link => link.before.counter)
}

test "a gap is awaited until the transit time has passed" {
  switch = steady_switch([97, 98, 100])
  expect gaps_after(switch, minute(1514)).is_empty()
  expect gaps_after(switch, minute(1515)) == [98]
}

test "a file that's dated far in the future doesn't excuse a gap" {
  expect gaps_after(steady_switch([97, 98, 100]), minute(0)) == [98]
}

test "a gap that only the second look revealed is awaited" {
  switch = steady_switch([90, 92, 93, 95, 97, 99], late: [90, 95, 99])
  expect gaps_after(switch, minute(9000)) == [93, 95]
}

// These switches have right clocks, and the audit is checked against what really happened.

// What happened between two files that were delivered. `lost` counts from the restart, if any, and
// `has_lost` covers the files before it too.
data Truth { before: Stamp, after: Stamp, has_restarted: Bool, lost: List<Int>, has_lost: Bool }

fn history_of(range: Range, start: Int, events: [Event<4>], pace: Pace) -> List<Truth> {
  var truths = List<Truth>(), latest = Stamp { time: minute(0), counter: start }
  var lost = List<Int>(), has_restarted = false, has_lost = false
  opening: List<Event<4>> = [:deliver(3)]
  for file in play(opening + events + [:deliver(1)], range, latest, pace) {
    if file.follows_restart {
      has_restarted = true
      lost.clear()
    }

    if not file.has_arrived {
      lost.push(file.stamp.counter)
      has_lost = true
      continue
    }

    truths.push(Truth { before: latest, after: file.stamp, has_restarted, lost, has_lost })
    latest = file.stamp
    has_restarted = false
    has_lost = false
    lost.clear()
  }

  truths
}

fn SwitchAudit.lines(self) -> List<Line> {
  var findings = Report.new()
  findings.add_switch("A", self)
  findings.lines
}

fn Line.is_about(self, truth: Truth) -> Bool {
  @details.contains("{truth.before.counter} ({format_time(truth.before.time)}) and ")
    and @details.contains("{truth.after.counter} ({format_time(truth.after.time)}): ")
}

fn Line.is_for_pause(self) -> Bool { @details.contains("either the switch was down") }

// No names can show a restart at the last number, or one that catches up with the counter.
fn Truth.hides_restart(self, range: Range) -> Bool {
  @has_restarted and (@before.counter == range.last or @after.counter == @before.counter + 1)
}

// Whether a stretch of files interrupts a run, and ends on the number just before that run's first.
fn has_front(range: Range, written: [Stamp]) -> Bool {
  var first = 0
  for start in 1..written.size {
    reached = written[start - 1].counter
    if range.ticks(reached, written[start].counter) == 1 { continue }
    if any end in start + 1..written.size {
      range.ticks(written[end - 1].counter, written[first].counter) == 1
        and range.ticks(reached, written[end].counter) == 1
    } {
      return true
    }

    first = start
  }

  false
}

fn check_history(range: Range, start: Int, events: [Event<4>], pace: Pace = :steady) {
  truths = history_of(range, start, events, pace)
  written = [truths[0].before] + truths.map(truth => truth.after)
  result = audit_of(written.reversed(), range)

  // A later run that has just the numbers which an earlier one lacks may be taken for its front.
  if result.sequence.stamps != written and has_front(range, written) { return }
  expect result.sequence.stamps == written
  pause_lines = result.lines().filter(line => line.is_for_pause())

  for truth in truths {
    link = result.links.first_where(link => link.after == truth.after)
    (if_loss, if_restart): (List<Int>?, List<Int>?) = match link?.step else :next {
      :next | :wraparound => (List<Int>(), none)
      :loss(lost) => (listed(lost), none)
      :restart(lost) => (none, listed(lost))
      :loss_or_restart(one, other) => (listed(one), listed(other))
    }

    if truth.lost.size >= range.size() {
      expect link?.may_hide_lap == true
    } else if truth.has_restarted {
      expect truth.hides_restart(range) or if_restart == truth.lost
    } else {
      expect if_loss == truth.lost
      expect (link is some(found) and is_gap(found)) == (truth.lost.size > 0)
    }

    // Where a restart is the only reading, a long pause before it gets the other.
    is_long = if_loss is none
      and if_restart is some(absent)
      and result.sequence.rhythm is some(rhythm)
      and truth.after.time - truth.before.time >= rhythm.usual * (absent.size + 1) + rhythm.slow
    expect pause_lines.any(line => line.is_about(truth)) == is_long
  }
}

fn check_at_each_counter(events: [Event<4>], before_last: Few, pace: Pace) {
  check_history(Range { first: 0, last: 9 }, 9 - before_last, events, pace)
  check_history(Range { first: 1, last: 9999 }, 9999 - 4 * before_last, events, pace)
  check_history(Range { first: 1, last: 9999 }, 500, events, pace)
}

test "what really happened is among the readings" (
  events: List<RightClockEvent<4>>,
  before_last: Few,
) {
  check_at_each_counter(events, before_last, :steady)
}

test "a punctual switch has a problem wherever it lost files, even before a restart" (
  events: List<RightClockEvent<4>>,
  before_last: Few,
) {
  never_down = events.filter(event => event is not :idle(_))
  truths = history_of(four_digits, each(500, 9999 - 4 * before_last), never_down, :punctual)
  written = [truths[0].before] + truths.map(truth => truth.after)
  result = audit_of(written)
  if result.sequence.stamps != written and has_front(four_digits, written) { return }
  lines = result.lines()

  // A loss at a restart that no names show passes for a slow interval, and a short pause for one
  // too. So does a loss that has come before five restarts.
  pauses = truths.count(truth => {
    truth.after.counter <= truth.before.counter
      and truth.after.time - truth.before.time > 15m * truth.after.counter
  })

  looks_slow =
    pauses >= 5 or truths.any(truth => truth.has_lost and truth.hides_restart(four_digits))
  for truth in truths.filter(truth => not truth.hides_restart(four_digits)) {
    if not truth.has_lost {
      expect not lines.any(line => line.is_for_pause() and line.is_about(truth))
    } else if truth.lost.size > 0 or not looks_slow {
      expect lines.any(line => line.kind.is_problem and line.is_about(truth))
    }
  }
}

// Returns enough waits for these events, and for the four files that are played around them.
fn waits_for(events: [Event<4>], spread: Spread, seed: u16) -> List<Duration> {
  draw_waits(spread, 4 * events.size + 4, seed)
}

test "an uneven switch that has shown its quick pace is read rightly" (
  events: List<RightClockEvent<4>>,
  before_last: Few,
  spread: Spread,
  seed: u16,
) {
  // A tenth of the intervals set the quick pace, and a reading only fits if there was time at that.
  opening: List<Event<4>> = List.filled(events.size / 2 + 1, :deliver(1))
  waits = List.filled(opening.size, spread.quickest) + waits_for(events, spread, seed)
  check_at_each_counter(opening + events, before_last, :uneven(waits))
}

test "any uneven switch that loses nothing, or doesn't start over, is read rightly" (
  events: List<RightClockEvent<4>>,
  before_last: Few,
  spread: Spread,
  seed: u16,
) {
  pace = Pace.uneven(waits_for(events, spread, seed))
  check_at_each_counter(events.filter(event => event is not :lose(_)), before_last, pace)
  check_history(four_digits, 500, events.filter(event => event is not :restart), pace)
}

test "a switch that writes in batches is read rightly" (
  events: List<RightClockEvent<4>>,
  before_last: Few,
  others_in_batch: Few,
) {
  whole_batch: List<Event<4>> = [:deliver(4)]
  check_at_each_counter(whole_batch + events, before_last, :batches(1 + others_in_batch))
}

test "many restarts don't make a batch-writing switch look as if its clock was set back" {
  runs: List<List<Event<4>>> = [
    [:deliver(4), :idle(1), :deliver(3), :lose(3), :deliver(2)],
    [:restart, :deliver(3)],
    [:restart, :lose(1), :idle(1), :deliver(2)],
    [:restart, :lose(3), :deliver(2)],
    [:restart, :lose(2), :idle(1), :deliver(4), :lose(2), :deliver(3)],
    [:restart, :deliver(1), :idle(1), :lose(2), :idle(1), :deliver(3)],
    [:restart, :deliver(2), :lose(4), :deliver(1)],
    [:restart, :idle(2), :lose(4), :deliver(3)],
  ]

  check_history(Range { first: 0, last: 9 }, 8, runs.flat_map(events => events), :batches(4))
}

test "restarts that lose files under a right clock aren't reuses" {
  twice: List<Event<4>> = [:deliver(4), :lose(3), :restart, :deliver(2), :restart, :lose(1)]
  check_history(four_digits, 9987, twice, :punctual)
  check_history(Range { first: 0, last: 9 }, 8, [:lose(4), :lose(3), :deliver(2), :lose(1)])
}

test "a second restart doesn't make up for the file that the first one lost" {
  slow_switch: List<Event<4>> = [:idle(4), :deliver(1), :idle(4), :deliver(1)]
  check_history(
    Range { first: 1, last: 9999 },
    500,
    slow_switch + [:restart, :lose(1), :deliver(2), :restart, :deliver(2)],
  )
}

test "a whole lap that's lost after a restart is noticed" {
  check_history(Range { first: 0, last: 9 }, 8, [:restart, :lose(2), :lose(4), :lose(4)])
}
