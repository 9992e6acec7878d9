// These switches date a run's first files ahead.
import ./made_up { Few, Minutes, Restart, audit_of, by_day, written_by }

// What comes before the run: nothing, a restart, or a wraparound that lost its last number.
type Opening = oldest(first: u8) | restart | wraparound

// The run's first `files` are dated this much more than a usual interval ahead of the rest. So is
// all that comes before, if the hour repeats.
data Ahead { opening: Opening, files: Few, minutes: Minutes, is_repeated_hour: Bool }

fn Ahead.written(self) -> List<Stamp> {
  restarts = List.filled(2, Restart { files: 40, wrong: 0, early_by: 0 })
  var written = match @opening {
    :oldest(first) => written_by(40 + first, 40, restarts[..1])
    :restart => written_by(5007, 30, restarts)
    :wraparound => written_by(10_039, 71, restarts[..1]).filter(stamp => stamp.counter != 9999)
  }

  start = written.size - 80
  for edit stamp in written[(if @is_repeated_hour { 0 } else { start })..start + @files] {
    stamp.time += 1m * (15 * @files + 1 + @minutes)
  }

  written
}

test "a run's first files stay in front of it, and a lost one is still missing" (ahead: Ahead) {
  written = ahead.written()
  expect audit_of(written).sequence.stamps == written

  // The next run loses as many files as were ahead, or this one loses one of its own.
  next_run = written.size - 40
  without_first = written[..next_run] + written[next_run + ahead.files..]
  expect audit_of(without_first).sequence.stamps == without_first
  for lost in written[next_run - 39 + ahead.files..next_run - 1] {
    rest = written.filter(stamp => stamp != lost)
    expect (lost, audit_of(rest).sequence.stamps) == (lost, rest)
  }
}

test "a run's first file stays in front of it when it's dated in the switch's usual night" {
  var written = by_day(4, interval: 15m, open_for: 2h)
  written[0].time += 5h
  expect audit_of(written).sequence.stamps == written
}
