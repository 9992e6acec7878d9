const range = Range { first: 1, last: 9999 }

fn span(low: Counter, high: Counter) -> Span { Span { low, high } }

test "the next number and a wraparound are normal, however long they took" {
  room = each(0, 1, 1_000_000)
  expect judge(range, 41, 42, room) == :next
  expect judge(range, 9999, 1, room) == :wraparound
  expect judge(Range { first: 0, last: 9999 }, 9999, 0, room) == :wraparound
}

test "skipped numbers are a loss" {
  expect judge(range, 41, 44, room: 3) == :loss([span(42, 43)])
  expect judge(range, 9999, 3, room: 3) == :loss([span(1, 2)])
  expect judge(Range { first: 0, last: 9999 }, 9999, 1, room: 2) == :loss([span(0, 0)])
}

test "a counter that falls too soon to have wrapped has restarted" {
  expect judge(range, 500, 1, room: 1) == :restart([])
  expect judge(range, 500, 3, room: 3) == :restart([span(1, 2)])
  expect judge(range, 1, 1, room: 1) == :restart([])
}

test "both readings are given when there was time for both" {
  expect judge(range, 9990, 1, room: 8) == :restart([])
  expect judge(range, 9990, 1, room: 9) == :loss_or_restart([span(9991, 9999)], [])
  expect judge(range, 9998, 2, room: 3)
    == :loss_or_restart([span(9999, 9999), span(1, 1)], [span(1, 1)])
  expect judge(range, 5, 9, room: 8) == :loss_or_restart([span(6, 8)], [span(1, 8)])
}

test "when there was time for neither, a far larger reading is still ruled out" {
  expect judge(range, 100, 104, room: 1) == :loss([span(101, 103)])
  expect judge(range, 500, 4, room: 1) == :restart([span(1, 3)])
  expect judge(range, 9998, 4, room: 1)
    == :loss_or_restart([span(9999, 9999), span(1, 3)], [span(1, 3)])
}
