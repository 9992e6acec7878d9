// Works out what's missing from one switch's files.
import ./counter { Range }
import ./inventory { Switch }
import ./names { Stamp }
import ./rhythm { Rhythm }
import ./sequence { Sequence }
import ./steps { Step }

// The longest that a file takes to get here, counted from when its switch has finished it.
pub type Transit = Duration where it >= 0s, "can't be negative"

// `started` and `ended` are the times of the survey.
pub data Timing { started: Moment, ended: Moment, transit: Transit }

// A time that's well in the future is wrong, and mustn't excuse a gap for ever.
fn Timing.horizon(self) -> Moment { @ended + @transit }

fn Timing.is_future(self, time: Moment) -> Bool { time > @horizon() }

fn Timing.is_recent(self, time: Moment) -> Bool {
  time > @started - @transit and not @is_future(time)
}

// Two neighbors in a sequence. Files that are missing between them may yet come if `is_awaited`.
pub data Link { before: Stamp, after: Stamp, step: Step, is_awaited: Bool, may_hide_lap: Bool }

pub fn Link.goes_back_in_time(self) -> Bool { @after.time < @before.time }

fn Link.is_notable(self) -> Bool { @step is not :next or @may_hide_lap or @goes_back_in_time() }

// `links` leaves out those where one number simply follows another.
pub data SwitchAudit {
  sequence: Sequence,
  links: List<Link>,
  silence: Silence?,
  future_dated: List<Stamp>,
  out_of_range: List<Stamp>,
}

pub data Silence { latest: Stamp, lasted: Duration }

pub fn SwitchAudit.of(switch: Switch, given_range: Range?, timing: Timing) -> SwitchAudit {
  stamps = switch.files.keys().sorted_by(stamp => stamp.time)
  range = given_range
    else counter.guess_range(switch.counter_digits, stamps.any(stamp => stamp.counter == 0))
  sequence =
    Sequence.rebuild(range, stamps.filter(stamp => range.has(stamp.counter)), timing.horizon())
  in_first_look = sequence.stamps.map(stamp => switch.files[stamp].was_in_first_look)
  links = links_of(sequence, in_first_look, timing).filter(link => link.is_notable())
  SwitchAudit {
    sequence,
    links,
    silence: silence_of(stamps, sequence.rhythm, timing),
    future_dated: stamps.filter(stamp => timing.is_future(stamp.time)),
    out_of_range: stamps.filter(stamp => not range.has(stamp.counter)),
  }
}

fn silence_of(stamps: [Stamp], known_rhythm: Rhythm?, timing: Timing) -> Silence? {
  // A switch is silent just when every one of its files is older than its rhythm allows. One that's
  // dated in the future is no sign of life.
  claim (result is not none)
    == (known_rhythm is some(pace)
      and (any stamp in stamps { not timing.is_future(stamp.time) })
      and every stamp in stamps {
        timing.is_future(stamp.time) or pace.is_silent(timing.started - stamp.time, timing.transit)
      })

  rhythm = try known_rhythm
  believable = stamps.filter(stamp => not timing.is_future(stamp.time))
  latest = try believable.max_by(stamp => stamp.time)
  lasted = timing.started - latest.time
  if rhythm.is_silent(lasted, timing.transit) { Silence { latest, lasted } } else { none }
}

fn links_of(sequence: Sequence, in_first_look: [Bool], timing: Timing) -> List<Link> {
  require in_first_look.size == sequence.stamps.size

  // Every pair of neighbors is judged.
  claim result.size == max(sequence.stamps.size - 1, 0)
  claim every at, link in result {
    link.before == sequence.stamps[at]
      and link.after == sequence.stamps[at + 1]
      and link.step == sequence.step(link.before, link.after)
  }

  // A gap is only declared if the first look had already seen files on both sides of it, and if its
  // files have had the transit time to arrive. Then it's always declared.
  claim every at, link in result {
    link.is_awaited
      == ((every earlier in 0..=at { not in_first_look[earlier] })
        or (every later in at + 1..in_first_look.size { not in_first_look[later] })
        or timing.started - timing.transit < link.after.time <= timing.ended + timing.transit)
  }

  first_seen = in_first_look.find_where(seen => seen) else in_first_look.size
  last_seen = in_first_look.find_last_where(seen => seen) else 0
  catch_ups = sequence.catch_ups()
  List.filled_by(max(sequence.stamps.size - 1, 0), at => {
    before = sequence.stamps[at]
    after = sequence.stamps[at + 1]
    had_two_looks = first_seen <= at < last_seen
    is_awaited = not had_two_looks or timing.is_recent(after.time)
    may_hide_lap = sequence.may_hide_lap(before, after, catch_ups.get(after) else 0s)
    Link { before, after, step: sequence.step(before, after), is_awaited, may_hide_lap }
  })
}
