const range = Range { first: 1, last: 9999 }

// Learns from files in a row, with these many minutes between them.
fn learned(minutes: [Int]) -> Rhythm {
  var stamps: List<Stamp> = [Stamp { time: Moment.epoch(), counter: 1 }]
  for at, wait in minutes {
    stamps.push(Stamp { time: stamps[at].time + 1m * wait, counter: at + 2 })
  }

  Rhythm.learn(range, stamps) else panic("these files have a rhythm")
}

const steady = Rhythm { quick: 15m, usual: 15m, slow: 15m, batch: 1 }

test "one outage doesn't change a rhythm" {
  expect learned([15, 15, 600, 15]) == steady
  expect learned([600, 15]) == steady
}

test "a quiet night that keeps coming back is part of the rhythm" {
  day = List.filled(40, 15) + [840]
  expect learned(day + day + day) == Rhythm { ..steady, slow: 14h }
}

test "a new pace takes over" {
  expect learned(List.filled(5000, 15) + List.filled(20, 5)).quick == 5m
  expect learned(List.filled(5000, 15) + List.filled(20, 60)).slow == 1h
}

test "a switch with no two files in a row gets an estimate, and a lone file gets none" {
  first = Stamp { time: Moment.epoch(), counter: 100 }
  expect Rhythm.learn(range, [first, Stamp { time: first.time + 45m, counter: 103 }]) == steady
  expect Rhythm.learn(range, [first, Stamp { time: first.time + 45m, counter: 1 }]) is none
  expect Rhythm.learn(range, [first]) is none
  expect Rhythm.learn(range, []) is none
}

test "there's always room for what a steady switch did write" (lost: u16) {
  expect steady.room(15m * (Int(lost) + 1)) > lost
}

expect steady.room(15m) == 1
expect steady.room(-1h) == 0

test "a switch that writes in batches has room for whole batches" {
  rhythm = learned([0, 0, 15, 0, 0, 15])
  expect rhythm == Rhythm { ..steady, batch: 3 }
  expect rhythm.room(0s) == 2
  expect rhythm.room(15m) == 5
}

expect not steady.is_silent(40m, transit: 10m)
expect steady.is_silent(40m + 1s, transit: 10m)
