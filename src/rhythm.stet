// How often a switch writes a file. learning.stet works that out from the files that it has
// written.

pub type Interval = Duration where it > 0s
pub type Batch = Size where it > 0

pub data Rhythm {
  quick: Interval,  // about the shortest wait for the next file
  usual: Interval,
  slow: Interval,  // about the longest wait that keeps coming back, such as a quiet night
  batch: Batch,    // the most files in a row that had the same time
}

// Returns the most files that the switch could have written between two that are this far apart.
// It errs toward more, by an interval and a ninth, since that only adds a reading to the report.
pub fn Rhythm.room(self, elapsed: Duration) -> Int {
  claim never panics
  claim result >= 0 and elapsed.micros() < @quick.micros() * (result + 1)

  quickest = @quick - @quick / 10
  batches = max(elapsed, 0s) / quickest + 1

  // No counter has so many numbers that more room would change a reading.
  (batches.checked_mul(@batch) else Int.max_value()) - 1
}

// `quiet_for` counts from the time in the latest name. That's often when the file was opened, so
// the next one may be a usual interval old when it's sent, and then it has to get here.
pub fn Rhythm.is_silent(self, quiet_for: Duration, transit: Duration) -> Bool {
  require transit >= 0s

  claim result == (quiet_for > @slow + @usual + transit)

  // A switch that's within its own rhythm is never called silent, nor one whose file is in transit.
  claim if quiet_for <= @slow or quiet_for <= @usual + transit { not result }

  quiet_for > @slow + @usual + transit
}
