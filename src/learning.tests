const range = Range { first: 1, last: 9999 }

// Learns from files in a row, with these many minutes between them.
fn learned(minutes: [Int]) -> Rhythm {
  var stamps: List<Stamp> = [Stamp { time: Moment.epoch(), counter: 1 }]
  for at, wait in minutes {
    stamps.push(Stamp { time: stamps[at].time + 1m * wait, counter: at + 2 })
  }

  measure(range, stamps) else panic("these files have a rhythm")
}

const steady = Rhythm { quick: 15m, usual: 15m, slow: 15m, batch: 1 }

test "one outage doesn't change a rhythm" {
  expect learned([15, 15, 600, 15]) == steady
  expect learned([600, 15]) == steady
}

test "a quiet night that keeps coming back is part of the rhythm" {
  day = List.filled(40, 15) + [840]
  expect learned(day + day + day) == Rhythm { ..steady, slow: 14h }
}

test "a new pace takes over" {
  expect learned(List.filled(5000, 15) + List.filled(20, 5)).quick == 5m
  expect learned(List.filled(5000, 15) + List.filled(20, 60)).slow == 1h
}

test "a switch with no two files in a row gets an estimate, and a lone file gets none" {
  first = Stamp { time: Moment.epoch(), counter: 100 }
  expect measure(range, [first, Stamp { time: first.time + 45m, counter: 103 }]) == steady
  expect measure(range, [first, Stamp { time: first.time + 45m, counter: 1 }]) is none
  expect measure(range, [first]) is none
  expect measure(range, []) is none
}

test "a switch that writes in batches has room for whole batches" {
  rhythm = learned([0, 0, 15, 0, 0, 15])
  expect rhythm == Rhythm { ..steady, batch: 3 }
  expect rhythm.room(0s) == 2
  expect rhythm.room(15m) == 5
}
