const range = Range { first: 1, last: 9999 }

// Each file is a counter and a time in minutes.
fn rebuilt(files: [(Int, Int)]) -> Sequence {
  stamps = files.map(((counter, minute)) => Stamp { time: Moment.epoch() + 1m * minute, counter })
  Sequence.rebuild(range, stamps, horizon: Moment.epoch() + 1m * 20_000)
}

fn order(files: [(Int, Int)]) -> List<Int> {
  rebuilt(files).stamps.map(stamp => Int(stamp.counter))
}

test "files go in order of time" {
  expect order([(1, 30), (9998, 0), (2, 45), (9999, 15)]) == [9998, 9999, 1, 2]
  expect order([]).is_empty()
}

test "files with the same time follow the counter" {
  expect order([(9997, 0), (1, 15), (9998, 15), (9999, 15), (2, 30)]) == [9997, 9998, 9999, 1, 2]
  expect order([(499, 0), (1, 15), (500, 15), (2, 30)]) == [499, 500, 1, 2]
  expect order([(1, 0), (9999, 0), (2, 0), (3, 15)]) == [9999, 1, 2, 3]
}

test "without a rhythm, a fall has both readings" {
  sequence = rebuilt([(500, 0), (1, 15)])
  expect sequence.step(sequence.stamps[0], sequence.stamps[1]) is :loss_or_restart(_, _)
}

test "a long enough pause may hide a whole lap" {
  sequence = rebuilt([(1, 0), (2, 1), (3, 2), (4, 1000), (5, 11_000)])
  expect not sequence.may_hide_lap(sequence.stamps[2], sequence.stamps[3])
  expect sequence.may_hide_lap(sequence.stamps[3], sequence.stamps[4])
}

// Returns files in a row, 15 minutes apart.
fn in_a_row(first: Int, count: Int, from_minute: Int) -> List<(Int, Int)> {
  List.filled_by(count, at => ((first + at - 1) % 9999 + 1, from_minute + 15 * at))
}

test "a clock that's set back leaves the order alone, even at a wraparound" {
  first = each(100, 9999 - each(15..=25))
  before = in_a_row(first, 20, 0)
  after = in_a_row(first + 20, 20, 300 - each(15, 30, 60, 120, 67))
  expect order(before + after) == (before + after).map(file => file.0)
}

test "one file with a wrong time keeps its place" {
  var files = in_a_row(100, 40, 0)
  files[20].1 = each(22, 530, 30_000)
  expect order(files) == files.map(file => file.0)
}

test "a restart doesn't fill an earlier gap" {
  expect order([(1, 0), (3, 30), (4, 45), (5, 60), (2, 90), (3, 105)]) == [1, 3, 4, 5, 2, 3]
}

test "files that are sent again with new times are reuses, and not a restart" {
  resent = each(3, 38)
  sequence =
    rebuilt(in_a_row(1, 40, 0) + [(resent, 590), (resent + 1, 591)] + in_a_row(41, 20, 600))
  expect sequence.stamps.map(stamp => Int(stamp.counter)) == List.filled_by(60, at => at + 1)
  expect sequence.reused.map(reuse => Int(reuse.original.counter)) == [resent, resent + 1]
}

test "a restart that's too quick for its losses isn't a reuse" {
  expect rebuilt(in_a_row(1, 40, 0) + in_a_row(4, 50, 600)).reused.is_empty()
}

test "files from a clock that was lost go in the hole that they fill" {
  first = each(1, 120)
  ancient = each(-1_000_000, 300)
  files = in_a_row(100, 20, 0) + in_a_row(first, 2, ancient) + in_a_row(first + 2, 20, 330)
  expect order(files) == files.map(file => file.0)
}

test "old files stay first if they fill no hole" {
  files = in_a_row(1, 2, -1_000_000) + in_a_row(100, 5, 0) + in_a_row(1, 5, 75)
  expect order(files) == files.map(file => file.0)
}

test "a run that's over doesn't stand in for a file that the next run lost" {
  set_back = each(0, 20, 50)
  pause = each(0, 100)
  after = in_a_row(1, 7, 120 - set_back) + in_a_row(9, 4, 240 - set_back + pause)
  files = in_a_row(1, 8, 0) + after
  expect order(files) == files.map(file => file.0)
}

test "a counter that leaps ahead under a right clock stays in order of time" {
  files = in_a_row(1, 3, 0) + in_a_row(517, 4, 45) + in_a_row(1, 30, 105) + in_a_row(600, 4, 555)
  expect order(files) == files.map(file => file.0)
}
