import ./counter { Span }
import ./inventory { File }

fn minute(number: Int) -> Moment { Moment.epoch() + 1m * number }

fn at_minute(number: Int) -> Timing {
  Timing { started: minute(number), ended: minute(number), transit: 15m }
}

// A switch that writes file n at minute 15n. `late` has those that only the second look saw.
fn steady_switch(counters: [Int], late: [Int] = []) -> Switch {
  var switch = Switch { counter_digits: 4 }
  for counter in counters {
    stamp = Stamp { time: minute(15 * counter), counter }
    switch.files[stamp] = File { was_in_first_look: not late.has(counter) }
  }

  switch
}

fn Link.is_gap(self) -> Bool {
  not @is_awaited and @step is not :next | :wraparound | :restart([])
}

fn gaps_after(switch: Switch, timing: Timing) -> List<Int> {
  SwitchAudit.of(switch, none, timing).links
    .filter(link => link.is_gap())
    .map(link => link.before.counter)
}

test "a gap is awaited until the transit time has passed" {
  switch = steady_switch([97, 98, 100])
  expect gaps_after(switch, at_minute(1514)).is_empty()
  expect gaps_after(switch, at_minute(1515)) == [98]
}

test "a file that's dated far in the future doesn't excuse a gap" {
  expect gaps_after(steady_switch([97, 98, 100]), at_minute(0)) == [98]
}

test "a gap that only the second look revealed is awaited" {
  switch = steady_switch([90, 92, 93, 95, 97, 99], late: [90, 95, 99])
  expect gaps_after(switch, at_minute(9000)) == [93, 95]
}

// The rest of this file plays a switch, and checks the audit against what really happened.

type Few = Int where 1 <= it <= 4
type Event = deliver(Few) | lose(Few) | restart | idle(Few)

// What happened between two files that were delivered. `lost` counts from the restart, if any.
data Truth { before: Stamp, after: Stamp, has_restarted: Bool, lost: List<Int> }

// The switch writes a file every 15 minutes, give or take 20 seconds.
fn play(range: Range, start: Int, events: [Event]) -> List<Truth> {
  var truths = List<Truth>(), lost = List<Int>(), has_restarted = false
  var latest = Stamp { time: minute(0), counter: start }, clock = minute(0), shown = start
  opening: List<Event> = [:deliver(3)]
  for event in opening + events + [:deliver(1)] {
    match event {
      :idle(hours) => clock += 1h * hours
      :restart => {
        shown = range.last
        has_restarted = true
        lost.clear()
      }
      :deliver(count) | :lose(count) => for _ in 0..count {
        shown = if shown == range.last { range.first } else { shown + 1 }
        clock += 15m
        if event is :lose(_) {
          lost.push(shown)
          continue
        }

        stamp = Stamp { time: clock + 20s * (shown % 3 - 1), counter: shown }
        truths.push(Truth { before: latest, after: stamp, has_restarted, lost })
        latest = stamp
        has_restarted = false
        lost.clear()
      }
    }
  }

  truths
}

fn listed(spans: [Span]) -> List<Int> {
  spans.flat_map(span => List.filled_by(span.size(), at => span.low + at))
}

fn check_history(range: Range, start: Int, events: [Event]) {
  truths = play(range, start, events)
  written = [truths[0].before] + truths.map(truth => truth.after)
  var switch = Switch { counter_digits: 4 }
  for stamp in reverse written { switch.files[stamp] = File { was_in_first_look: true } }
  result = SwitchAudit.of(switch, range, at_minute(10_000_000))
  expect result.sequence.stamps == written

  for truth in truths {
    link = result.links.first_where(link => link.after == truth.after)
    (if_loss, if_restart): (List<Int>?, List<Int>?) = match link?.step else :next {
      :next | :wraparound => (List<Int>(), none)
      :loss(lost) => (listed(lost), none)
      :restart(lost) => (none, listed(lost))
      :loss_or_restart(one, other) => (listed(one), listed(other))
    }

    if truth.lost.size >= range.size() {
      expect link?.may_hide_lap == true
    } else if truth.has_restarted {
      // No names can show a restart at the last number, or one that catches up with the counter.
      is_hidden =
        truth.before.counter == range.last or truth.after.counter == truth.before.counter + 1
      expect is_hidden or if_restart == truth.lost
    } else {
      expect if_loss == truth.lost
      expect (link?.is_gap() else false) == (truth.lost.size > 0)
    }
  }
}

test "what really happened is among the readings" (events: List<Event>, before_last: Few) {
  check_history(Range { first: 0, last: 9 }, 9 - before_last, events)
  check_history(Range { first: 1, last: 9999 }, 9999 - 4 * before_last, events)
  check_history(Range { first: 1, last: 9999 }, 500, events)
}

test "a second restart doesn't make up for the file that the first one lost" {
  slow_switch: List<Event> = [:idle(4), :deliver(1), :idle(4), :deliver(1)]
  check_history(
    Range { first: 1, last: 9999 },
    500,
    slow_switch + [:restart, :lose(1), :deliver(2), :restart, :deliver(2)],
  )
}

test "a whole lap that's lost after a restart is noticed" {
  check_history(Range { first: 0, last: 9 }, 8, [:restart, :lose(2), :lose(4), :lose(4)])
}
