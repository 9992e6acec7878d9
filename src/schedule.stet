// What a switch's range and rhythm say about one file coming after another. The stages that put
// files in order all ask these questions.
import ./counter { Range }
import ./names { Stamp }
import ./rhythm { Rhythm }

pub data Schedule { range: Range, rhythm: Rhythm }

// Returns the most files that the switch could have written between the two.
pub fn Schedule.room(self, before: Stamp, after: Stamp) -> Int {
  @rhythm.room(after.time - before.time)
}

// Whether there was time for a loss or a restart to take the counter from one file to the other.
pub fn Schedule.can_follow(self, before: Stamp, after: Stamp) -> Bool {
  @range.fewest_lost(before.counter, after.counter) <= @room(before, after)
}

// Whether there was time to write the files in between and then `after`, with no restart. That asks
// more than `can_follow`, since `room` allows a file to spare.
pub fn Schedule.can_count_on(self, before: Stamp, after: Stamp) -> Bool {
  @range.count_between(before.counter, after.counter) < @room(before, after)
}

// Returns how long after it was due `after` came, if the counter ran on from `before` at its usual
// pace. That's negative for a file that's early.
pub fn Schedule.lateness(self, before: Stamp, after: Stamp) -> Duration {
  ticks = @range.count_between(before.counter, after.counter) + 1
  after.time - before.time - @rhythm.usual * ticks
}

// Whether the wait, with its lost files taken off, is less than half a usual interval longer than
// the slow one. Any later, and it's nearer to the time of another file. An early file is on time.
pub fn Schedule.is_on_time(self, before: Stamp, after: Stamp) -> Bool {
  @lateness(before, after) < @rhythm.slow - @rhythm.usual / 2
}
