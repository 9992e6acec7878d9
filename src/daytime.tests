// These switches only write during the day. Some start over in the morning.
import ./audit { SwitchAudit }
import ./made_up {
  Few, Files, UpTo, audit_of, by_day, is_clean, minute, pauses_in, switch_of, timing_at, written_by,
}
import ./names { Stamp }

fn is_silent_after(written: [Stamp], quiet_for: Duration) -> Bool {
  now = written[written.size - 1].time + quiet_for
  SwitchAudit.of(switch_of(written), none, timing_at(now)).silence is not none
}

test "a switch that writes every five minutes by day isn't silent at night" {
  expect not is_silent_after(by_day(20, interval: 5m, open_for: 10h), 6h)
}

type Hours = UpTo<22>

test "a switch is silent just when it outstays its night, however busy its day is" (
  minutes: Files,
  hours: Hours,
  more_days: Few,
) {
  interval = 1m * minutes
  written = by_day(5 + more_days, interval, open_for: 1h * hours)
  night = minute(0) + 24h * (5 + more_days) - written[written.size - 1].time
  expect not is_silent_after(written, night + interval + 15m)
  expect is_silent_after(written, night + interval + 16m)
}

test "a few outages, or many old ones, don't excuse a silence" (minutes: Files, hours: Hours) {
  (interval, outage) = (1m * minutes, 1h * hours)
  steady = List.filled(11 * 24h / interval, interval)
  waits = each(steady + List.filled(4, outage), List.filled(20, outage) + steady)
  var written: List<Stamp> = [Stamp { time: minute(0), counter: 1 }]
  for at, wait in waits {
    written.push(Stamp { time: written[at].time + wait, counter: (at + 1) % 9999 + 1 })
  }

  expect is_silent_after(written, interval * 2 + 16m)
}

// Numbers the files from 0001 again on each day that `starts_over` picks.
fn starting_over(written: [Stamp], starts_over: fn(Int) -> Bool) -> List<Stamp> {
  var numbered = copy written
  for at in 1..numbered.size {
    (yesterday, day) =
      ((written[at - 1].time - minute(0)) / 24h, (written[at].time - minute(0)) / 24h)
    numbered[at].counter = if day > yesterday and starts_over(day) {
      1
    } else {
      numbered[at - 1].counter + 1
    }
  }

  numbered
}

test "a usual night is no silence and no pause, whether the counter runs on or starts over" (
  minutes: Files,
  hours: Hours,
  more_days: Few,
  runs_on: u16,
) {
  (interval, days) = (5m + 1m * minutes, 5 + more_days)
  written = starting_over(by_day(days, interval, 1h * hours), day => (runs_on >> day) % 2 == 0)
  night = minute(0) + 24h * days - written[written.size - 1].time
  expect not is_silent_after(written, night + interval + 15m)
  expect is_silent_after(written, night + interval + 16m)
  expect is_clean(audit_of(written))

  // One more morning is late by a usual interval, or by a little less.
  last = written[written.size - 1]
  for late in [interval - 1s, interval] {
    pauses = pauses_in(written + [Stamp { time: last.time + night + late, counter: 1 }])
    expect pauses == if late == interval { [last] } else { [] }
  }
}

test "a wait before a restart is usual once it has come five times in ten days" (hours: Hours) {
  // Only the latest `nights` waits are long, and they end `apart` from one another.
  (nights, apart) = (each(4, 5), each(24h, 59h, 60h))
  wait = 1h * hours
  var written = written_by(500, 40, [])
  for night in 0..nights {
    start = written[written.size - 1].time + wait
    files = if night == nights - 1 { 1 } else { (apart - wait) / 15m + 1 }
    written += List.filled_by(files, at => Stamp { time: start + 15m * at, counter: at + 1 })
  }

  is_usual = nights == 5 and apart < 60h
  expect pauses_in(written).size == if is_usual { 0 } else { nights }
  expect is_silent_after(written, wait + 30m) == not is_usual
}

test "a night stays usual though a file is lost after it, undated or dated in the future" {
  var written = starting_over(by_day(6, interval: 15m, open_for: 10h), _ => true)
  quiet_for = 14h
  match each(0, 1, 2) {
    0 => _ = written.remove(80)
    1 => written[80].time -= 27 * 365 * 24h
    else => written.insert(0, Stamp { time: minute(2_000_000), counter: 41 })
  }

  expect not is_silent_after(written, quiet_for)
}

test "a switch that writes just 0001 each morning has a rhythm after five nights" {
  written = starting_over(by_day(6, interval: 1h, open_for: 1h), _ => true)
  expect audit_of(written[1..]).sequence.rhythm is none
  expect is_clean(audit_of(written))
  expect not is_silent_after(written, 48h) and is_silent_after(written, 49h)
}
