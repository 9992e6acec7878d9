const range = Range { first: 1, last: 9999 }

// Each file is a counter and a time in minutes.
fn rebuilt(files: [(Int, Int)]) -> Sequence {
  stamps = files.map(((counter, minute)) => Stamp { time: Moment.epoch() + 1m * minute, counter })
  Sequence.rebuild(range, stamps)
}

fn order(files: [(Int, Int)]) -> List<Int> {
  rebuilt(files).stamps.map(stamp => Int(stamp.counter))
}

test "files go in order of time" {
  expect order([(1, 30), (9998, 0), (2, 45), (9999, 15)]) == [9998, 9999, 1, 2]
  expect order([]).is_empty()
}

test "files with the same time follow the counter" {
  expect order([(9997, 0), (1, 15), (9998, 15), (9999, 15), (2, 30)]) == [9997, 9998, 9999, 1, 2]
  expect order([(499, 0), (1, 15), (500, 15), (2, 30)]) == [499, 500, 1, 2]
  expect order([(1, 0), (9999, 0), (2, 0), (3, 15)]) == [9999, 1, 2, 3]
}

test "without a rhythm, a fall has both readings" {
  sequence = rebuilt([(500, 0), (1, 15)])
  expect sequence.step(sequence.stamps[0], sequence.stamps[1]) is :loss_or_restart(_, _)
}

test "a long enough pause may hide a whole lap" {
  sequence = rebuilt([(1, 0), (2, 1), (3, 2), (4, 1000), (5, 11_000)])
  expect not sequence.may_hide_lap(sequence.stamps[2], sequence.stamps[3])
  expect sequence.may_hide_lap(sequence.stamps[3], sequence.stamps[4])
}
