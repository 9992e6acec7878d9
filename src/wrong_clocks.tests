// Audits switches whose clocks are set back or unset, and checks that no gap is made up or hidden.
import ./audit { SwitchAudit }
import ./made_up {
  Event, Few, Files, Minutes, Pace, Restart, Spread, audit_of, draw_waits, four_digits, is_clean,
  listed, minute, play, written_by,
}
import ./names { Stamp }

// These switches come back from their restarts with the wrong time.

fn are_all_named_apart(stamps: [Stamp]) -> Bool { Set.of(stamps).size == stamps.size }

// Returns the numbers that each gap leaves missing, by its smaller reading.
fn SwitchAudit.missing(self) -> List<Int> {
  @links.flat_map(link => match link.step {
    :next | :wraparound => List<Int>()
    :loss(lost) | :restart(lost) => listed(lost)
    :loss_or_restart(one, other) => if listed(one).size < listed(other).size {
      listed(one)
    } else {
      listed(other)
    }
  })
}

test "a clock that's set back at a restart leaves the order alone, whatever the counter" {
  reached = each(2, 3, 4, 5, 8, 12, 520, 5000, 7520, 9998, 9999, 10_001, 10_004)
  kept = min(reached, 8)
  for early_by in 1..15 * kept {
    for (files, wrong) in [(3, 3), (4, 4), (12, 12), (6, 3)] {
      written = written_by(reached, kept, [Restart { files, wrong, early_by }])
      if not are_all_named_apart(written) { continue }
      result = audit_of(written)

      // With a right clock, or nearly, there was time to lose 9999.
      expect is_clean(result) == not (reached == 9998 and early_by == 1)

      // The counter has just wrapped, and these names skip no number in order of time. A right
      // clock could have given them.
      if reached == 10_001 and early_by == 45 { continue }

      // A restart that's dated within the older run, and ends just before what's left of it, is
      // taken for its front.
      is_front =
        reached - kept == files and written[kept + files - 1].time <= written[kept - 1].time
      order = if is_front { written[kept..] + written[..kept] } else { written }
      expect (early_by, files, result.sequence.stamps) == (early_by, files, order)
      expect result.sequence.rhythm?.usual == 15m
    }
  }
}

test "a clock that's set back to before the oldest file leaves the order alone" {
  (reached, wrong) = (each(40, 520, 7520, 9998), each(2, 12))
  for early_by in 60..200 {
    written = written_by(reached, 4, [Restart { files: 12, wrong, early_by }])
    expect audit_of(written).sequence.stamps == written
  }
}

test "a file that's lost around a restart that set the clock back is reported" {
  reached = each(8, 520, 7520, 9998)
  for early_by in 1..100 by 7 {
    written = written_by(reached, 8, [Restart { files: 10, wrong: 10, early_by }])

    // No names can show the loss of the oldest file, or of the last of a run.
    for lost in written[1..7] + written[8..17] {
      result = audit_of(written.filter(stamp => stamp != lost))
      expect (early_by, result.missing()) == (early_by, [Int(lost.counter)])
      expect result.sequence.reused.is_empty()
    }
  }
}

type SetBacks = List<(Files, Minutes)> where it.size <= 4

test "restarts that set the clock back are no problem" (reached: u16, set_backs: SetBacks) {
  restarts = set_backs.map(((files, early_by)) => Restart { files, wrong: files, early_by })
  written = written_by(100 + reached % 9800, 20, restarts)

  // Runs that are dated alike have the same numbers at the same times, and names can't part them.
  starts = written.filter(stamp => stamp.counter == 1).map(stamp => stamp.time).sorted()
  if any at in 1..starts.size { starts[at] - starts[at - 1] < 45m } { return }

  var result = audit_of(written)
  expect result.links.count(link => link.step is :restart(_)) == restarts.size

  // A set-back that doesn't make the time go back leaves the names of a quick restart. Putting that
  // clock right looks like a pause.
  is_unseen = result.links.any(link => 0s <= link.after.time - link.before.time < 15m)
  if is_unseen {
    for edit link in result.links { link.has_pause_before_restart = false }
  }

  expect is_clean(result)
}

// A clock that's unset starts in 1970 or in 2000, and has run for a while by the first file.
data Unset { undated: Few, dated: Files, is_1970: Bool, running_for: Minutes }

type Unsets = List<Unset> where 1 <= it.size <= 4

// Returns none if a restart's first dated file has the number after the one before the restart,
// which leaves no hole to show it.
fn written_with_unset_clocks(reached: Int, unsets: [Unset]) -> List<Stamp>? {
  var restarts = List<Restart>(), count = 20, last = reached
  for unset in unsets {
    if unset.undated == last { return none }
    years = if unset.is_1970 { 57 } else { 27 }
    early_by = years * 365 * 24 * 60 + 15 * count - unset.running_for
    last = unset.undated + unset.dated
    restarts.push(Restart { files: last, wrong: unset.undated, early_by })
    count += last
  }

  written = written_by(reached, 20, restarts)
  if are_all_named_apart(written) { written } else { none }
}

test "restarts with an unset clock are no problem" (reached: u16, unsets: Unsets) {
  written = written_with_unset_clocks(20 + reached % 9900, unsets) else return
  result = audit_of(written)
  expect result.sequence.stamps.map(stamp => stamp.counter) == written.map(stamp => stamp.counter)
  expect is_clean(result)
  expect result.links.count(link => link.step is :restart(_)) == unsets.size
}

test "a file that's lost after a restart with an unset clock is reported" (unsets: Unsets) {
  written = written_with_unset_clocks(520, unsets) else return
  for at, lost in written {
    // No names can show the loss of the last file before a restart.
    next = written.get(at + 1) else break
    if at == 0 or next.counter == 1 { continue }

    // Nor can they show a restart whose first dated file goes on from the one before.
    rest = written.filter(stamp => stamp != lost)
    dated = rest.filter(stamp => stamp.time >= minute(0))
    if any later in 1..dated.size {
      dated[later].counter == dated[later - 1].counter + 1
        and dated[later].time - dated[later - 1].time > 15m
    } {
      continue
    }

    expect (lost, audit_of(rest).missing()) == (lost, [Int(lost.counter)])
  }
}

// These switches have their clocks set back while they go on counting.

type Style = steady | uneven(Spread) | batches(others: Few)

// The clock goes back by `minutes` after `before` files, and `after` more follow. In a batch, it
// waits for the next.
data SetBack { after: Files, minutes: Minutes, style: Style, seed: u16 }

fn SetBack.written(self, first: Int, before: Int) -> List<Stamp> {
  files = before + @after - 1
  pace: Pace = match @style {
    :steady => :steady
    :uneven(spread) => :uneven(draw_waits(spread, files, @seed))
    :batches(others) => :batches(1 + others)
  }

  oldest = Stamp { time: minute(0), counter: first }
  events: List<Event<1>> = List.filled(files, :deliver(1))
  var written = [oldest] + made_up.arrived(play(events, four_digits, oldest, pace))
  set_at = copy written[before - 1].time
  for edit stamp in written {
    if stamp.time > set_at { stamp.time -= 1m * @minutes }
  }

  written
}

test "a clock that's set back without a restart makes no gap, and hides none" (
  first: u16,
  set_back: SetBack,
) {
  // With a short history, the clock may go back to before the oldest file.
  before = each(15, 120)
  written = set_back.written(1000 + first % 8000, before)
  result = audit_of(written)
  expect result.sequence.stamps == written
  expect is_clean(result)

  for lost in written[before - 10..written.size - 1] {
    expect (lost, audit_of(written.filter(stamp => stamp != lost)).missing())
      == (lost, [Int(lost.counter)])
  }
}

// Here a restart may fit the names too, so there may be more gaps than the true one.
test "a clock that's set back near a wraparound doesn't hide a loss" (
  early: u8,
  set_back: SetBack,
) {
  written = set_back.written(9999 - 100 - early % 40, before: 120)
  for lost in written[110..written.size - 1] {
    // If the clock leaves no time for the last number, its loss is a restart for all that names
    // show.
    if lost.counter == 9999 { continue }
    expect (lost, is_clean(audit_of(written.filter(stamp => stamp != lost)))) == (lost, false)
  }
}
