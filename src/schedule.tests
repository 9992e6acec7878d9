const steady = Schedule {
  range: Range { first: 1, last: 9999 },
  rhythm: Rhythm { quick: 15m, usual: 15m, slow: 15m, batch: 1 },
}

fn file(counter: Int, minute: Int) -> Stamp {
  Stamp { time: Moment.epoch() + 1m * minute, counter }
}

test "a file can follow another by a loss or a restart, but only counts on by a loss" {
  expect steady.can_follow(file(500, 0), file(2, 15))
  expect not steady.can_follow(file(500, 0), file(3, 15))
  expect not steady.can_count_on(file(500, 0), file(2, 15))

  expect steady.can_follow(file(500, 0), file(502, 15))
  expect not steady.can_count_on(file(500, 0), file(502, 15))
  expect steady.can_count_on(file(500, 0), file(502, 30))
}

test "a file is due a usual interval later for each tick, even across a wraparound" {
  expect steady.lateness(file(9998, 0), file(1, 31)) == 1m
  expect steady.lateness(file(9998, 0), file(1, 20)) == -10m
  expect steady.is_on_time(file(9998, 0), file(1, each(0, 37)))
  expect not steady.is_on_time(file(9998, 0), file(1, 38))
}
