const steady = Rhythm { quick: 15m, usual: 15m, slow: 15m, batch: 1 }

test "there's always room for what a steady switch did write" (lost: u16) {
  expect steady.room(15m * (Int(lost) + 1)) > lost
}

expect steady.room(15m) == 1
expect steady.room(-1h) == 0

expect not steady.is_silent(40m, transit: 10m)
expect steady.is_silent(40m + 1s, transit: 10m)
