// Checks which pauses may hide a lap, and which may hide a loss before a restart.
import ./audit { SwitchAudit }
import ./counter { Range }
import ./made_up {
  Few, Files, Minutes, Restart, audit_of, four_digits, is_clean, minute, pauses_in, switch_of,
  timing_at, written_by,
}

test "two lost laps don't hide each other, however close they are" {
  three_digits = Range { first: 1, last: 999 }
  written = written_by(2300, 2300, [], three_digits)
  between = each(1, 2, 49, 50, 100)
  kept = written[..100] + written[1099..1099 + between] + written[2098 + between..]
  expect audit_of(kept, three_digits).links.count(link => link.may_hide_lap) == 2
}

test "putting right a clock that a restart set back is no pause, but a later one is" {
  two_digits = Range { first: 1, last: 99 }
  restart = Restart { files: 60, wrong: each(1, 2, 50), early_by: each(1400, 1505, 2000) }
  var written = written_by(150, 150, [restart], two_digits)
  expect is_clean(audit_of(written, two_digits))

  written.push(Stamp { time: written[209].time + 15m * 100, counter: 61 })
  expect audit_of(written, two_digits).links.count(link => link.may_hide_lap) == 1
}

// These switches write several files within seconds, and then nothing until the next period.

// `seconds` has the wait for each file of a burst.
fn bursts(range: Range, first: Int, count: Int, period: Duration, seconds: [Int]) -> List<Stamp> {
  var written = List<Stamp>()
  for burst in 0..count {
    var time = minute(0) + period * burst
    for wait in seconds {
      time += 1s * wait
      written.push(Stamp { time, counter: (first - 1 + written.size) % range.last + 1 })
    }
  }

  written
}

test "the hour between two bursts hides no lap" {
  expect is_clean(audit_of(bursts(four_digits, 9990, count: 24, period: 1h, seconds: [0, 0, 0, 1])))
}

type Second = Int where 0 <= it <= 3
type Burst = List<Second> where 1 <= it.size <= 12

test "a switch that writes in bursts has a lap just when it lost one" (
  burst: Burst,
  first: u16,
  minutes: Minutes,
  more_bursts: Files,
) {
  range = Range { first: 1, last: each(999, 9999) }
  (start, period) = (1 + first % range.last, 5m * (1 + minutes))
  kept = bursts(range, start, 3 + more_bursts, period, burst)
  expect is_clean(audit_of(kept, range))

  all = bursts(range, start, 4 + more_bursts + range.last / burst.size, period, burst)
  at = kept.size / 2

  // After a pause of over a year, the files before it are undated.
  if all[at + range.last].time - all[at - 1].time > 365 * 24h { return }
  links = audit_of(all[..at] + all[at + range.last..], range).links
  expect links.filter(link => link.may_hide_lap).map(link => link.before) == [all[at - 1]]
}

test "a backlog that's written all at once doesn't make each later pause a lap" {
  three_digits = Range { first: 1, last: 999 }
  var written = written_by(2000, 2000, [], three_digits)
  for edit stamp in written[1000..1600] { stamp.time = minute(15 * 1600) }

  // The wait for the backlog itself had time for one.
  for link in audit_of(written, three_digits).links {
    expect not link.may_hide_lap or link.before == written[999]
  }
}

// These switches have files that are dated in the future.

// Returns the file before each pause that could hide a lap of a counter with two digits.
fn laps_in(written: [Stamp], now: Moment) -> List<Stamp> {
  SwitchAudit.of(switch_of(written, counter_digits: 2), none, timing_at(now)).links
    .filter(link => link.may_hide_lap)
    .map(link => link.before)
}

test "a file from the future has a lap before it just when one dated at the audit would" (
  quiet_for: Minutes,
  ahead: u16,
  more: Few,
) {
  written = written_by(40, 40, [])
  now = written[39].time + 20h + 1m * quiet_for
  future = List.filled_by(more, at => Stamp {
    time: now + 1h * (1 + Int(ahead)) * (at + 1),
    counter: 41 + at,
  })

  expect laps_in(written + future, now)
    == laps_in(written + [Stamp { time: now, counter: 41 }], now)
}

test "a file from the future in the middle of a run makes no lap, and hides none" (
  ahead: u16,
  more: Few,
) {
  has_lost_lap = each(false, true)
  var written =
    written_by(if has_lost_lap { 239 } else { 140 }, 400, [], Range { first: 1, last: 99 })
  if has_lost_lap { written.remove_range(120, 219) }
  now = written[written.size - 1].time
  first = each(112, 120, 123)
  for at in 0..more {
    written[first + at].time = now + 1h * (1 + Int(ahead)) * (at + 1)
  }

  expect laps_in(written, now) == if has_lost_lap { [written[119]] } else { [] }
}

// These switches restart after their clocks have been wrong.

// Adds a run of three files, after a wait that's longer than the usual one by `late`.
fn restarted(written: [Stamp], late: Duration) -> List<Stamp> {
  start = written[written.size - 1].time + 15m + late
  written + List.filled_by(3, at => Stamp { time: start + 15m * at, counter: at + 1 })
}

// The leap that puts the clock right at a restart is no pause, but one more interval is, and so is
// one before a later restart.
fn check_put_right(written: [Stamp], behind: Duration) {
  put_right = restarted(written, behind)
  expect pauses_in(put_right).is_empty()
  expect pauses_in(restarted(written, behind + 14m)).is_empty()
  expect pauses_in(restarted(written, behind + 15m)) == written.last_items(1)
  expect pauses_in(restarted(put_right, 15m)) == put_right.last_items(1)
}

test "a restart may put right a clock that was set back, with a restart or without" (
  minutes: Minutes,
) {
  early_by = 16 + minutes
  var written = written_by(520, 40, [Restart { files: 30, wrong: 30, early_by }])
  if each(false, true) {
    for at, edit stamp in written { stamp.counter = 481 + at }
  }

  // Another loss, at the set-back or after it, doesn't change how far behind the clock is.
  if early_by > 30 and each(none, 40, 65) is some(lost) { _ = written.remove(lost) }
  check_put_right(written, 1m * early_by)
}

test "a clock that's been put right excuses no later pause" (minutes: Minutes, quicker_by: Files) {
  unset = 27 * 365 * 24 * 60
  restart = Restart { files: 30, wrong: each(1, 5), early_by: 16 + minutes + each(0, unset) }
  var written = written_by(520, 40, [restart])
  for edit stamp in written[40..] { stamp.time -= 1m * quicker_by }
  check_put_right(written, 0s)
}

test "a clock that was ahead and has come back excuses no later pause" (minutes: Minutes) {
  var written = written_by(520, 80, [])
  for edit stamp in written[20..20 + each(1, 4)] { stamp.time += 1m * (16 + minutes) }
  check_put_right(written, 0s)
}

test "an earlier outage isn't taken for a clock that was ahead" {
  var written = written_by(520, 40, [Restart { files: 30, wrong: 30, early_by: 58 }])
  outage = each(30m, 43m, 73m, 24h)
  for edit stamp in written[20..] { stamp.time += outage }
  check_put_right(written, 58m)
}

test "the time for undated files isn't taken for a clock that was ahead" (minutes: Minutes) {
  // The undated files overtake the counter, so the dated ones alone skip too few numbers.
  unset = Restart { files: 40, wrong: 5, early_by: 27 * 365 * 24 * 60 }
  set_back = Restart { files: 30, wrong: 30, early_by: 16 + minutes }
  check_put_right(written_by(10_002, 20, [unset, set_back]), 1m * set_back.early_by)
}

test "the jump from an undated file to a restart is no pause" {
  dated = restarted(written_by(9990, 4, []), 3h)
  undated = Stamp { time: minute(-1_000_000), counter: 9991 }
  link = audit_of(dated + [undated]).links[1]
  expect link.before == undated and link.step == :restart([]) and not link.has_pause_before_restart
}
