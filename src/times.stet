// Reads the time in a file's name, and writes and reads the times in a report.
import time
import zone

// What a time without an offset means.
pub type NameClock = utc | local(zone: zone.Zone, now: Moment)

fn NameClock.resolve(self, shown: zone.LocalTime) -> Moment {
  :local(local_zone, now) = self else return shown.date.at(shown.time)
  match local_zone.to_moment(shown) {
    :unique(moment) | :skipped(_, moment) => moment

    // An hour repeats when summer time ends. Its earlier reading would make live switches look
    // silent, and the counters put the files in order either way.
    :ambiguous(earlier, later) => if later <= now { later } else { earlier }
  }
}

// Reads YYYYMMDDhhmm or YYYYMMDDhhmmss. There may be a separator after the date, and a Z or an
// offset such as +0100 at the end.
pub fn parse_time(text: [u8], clock: NameClock = :utc) -> Moment? {
  date = try time.Date.of(try number(text, 0, 4), try number(text, 4, 2), try number(text, 6, 2))
  var at = if (try text.get(8)) is 'T' | '_' | '-' | '.' { 9 } else { 8 }
  hour = try number(text, at, 2)
  minute = try number(text, at + 2, 2)
  at += 4
  second = number(text, at, 2)
  if second is not none { at += 2 }

  time_of_day = try time.TimeOfDay.of(hour, minute, second else 0)
  suffix = try text.slice(at, text.size)
  if suffix.is_empty() {
    return clock.resolve(zone.LocalTime { date, time: time_of_day })
  }

  date.at(time_of_day) - try parse_offset(suffix)
}

pub const max_time_bytes = "YYYYMMDDThhmmss+hhmm".size

fn parse_offset(text: [u8]) -> Duration? {
  if text is ['Z'] { return 0s }
  if text is not ['+' | '-', _, _, _, _] { return none }
  hours = try number(text, 1, 2)
  minutes = try number(text, 3, 2)
  if hours > 14 or minutes is not 0 | 30 | 45 { return none }

  size = 1h * hours + 1m * minutes
  if text[0] == '+' { size } else { -size }
}

fn number(text: [u8], at: Int, digits: Int) -> Int? {
  Int.of(try (try text.slice(at, at + digits)).parse_digits(10))
}

// Writes a time in UTC to the second, which is all that a name has.
pub fn format_time(moment: Moment) -> Text { "{time.Timestamp.of(moment.round_down(1s))}" }

// Returns a time as the report shows it. An offset in a name can take one outside the years 0 to
// 9999, and it's then shown as their first or last moment.
pub fn as_printed(moment: Moment) -> Moment { time.Timestamp.of(moment.round_down(1s)).moment() }

// Reads just what format_time writes.
pub fn parse_printed(text: Str) -> Moment? {
  moment = try time.parse(text)
  if text == format_time(moment) or text == last_printed { moment } else { none }
}

const last_printed = "9999-12-31T23:59:59.999999999Z"

// Writes a duration to the second, as in 1h30m.
pub fn format_duration(duration: Duration) -> Text {
  seconds = duration.seconds()
  units = [(seconds / 3600, "h"), (seconds / 60 % 60, "m"), (seconds % 60, "s")]
  parts = units.filter(unit => unit.0 != 0).map(((count, unit)) => "{count}{unit}")
  if parts.is_empty() { "0s" } else { parts.join("") }
}
