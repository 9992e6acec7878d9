import ./inventory { File }

fn minute(number: Int) -> Moment { Moment.epoch() + 1m * number }

fn at_minute(number: Int) -> Timing {
  Timing { started: minute(number), ended: minute(number), transit: 15m }
}

// A switch that writes file n at minute 15n. `late` has those that only the second look saw.
fn steady_switch(counters: [Int], late: [Int] = []) -> Switch {
  var switch = Switch { counter_digits: 4 }
  for counter in counters {
    stamp = Stamp { time: minute(15 * counter), counter }
    switch.files[stamp] = File { was_in_first_look: not late.has(counter) }
  }

  switch
}

fn gaps_after(switch: Switch, timing: Timing) -> List<Int> {
  SwitchAudit.of(switch, none, timing).links
    .filter(link => link.is_gap())
    .map(link => link.before.counter)
}

test "a gap is awaited until the transit time has passed" {
  switch = steady_switch([97, 98, 100])
  expect gaps_after(switch, at_minute(1514)).is_empty()
  expect gaps_after(switch, at_minute(1515)) == [98]
}

test "a file that's dated far in the future doesn't excuse a gap" {
  expect gaps_after(steady_switch([97, 98, 100]), at_minute(0)) == [98]
}

test "a gap that only the second look revealed is awaited" {
  switch = steady_switch([90, 92, 93, 95, 97, 99], late: [90, 95, 99])
  expect gaps_after(switch, at_minute(9000)) == [93, 95]
}
