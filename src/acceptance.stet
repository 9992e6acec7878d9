// Finds the lines of a report that an entry of --accept accepts.
import ./entries { Entry }
import ./losses { Loss }

// A line that can be accepted. `at` is its place in the report, and `switch` is as it's printed.
pub data Problem { at: Size, switch: Text, loss: Loss }

// They're kept in order of switch and time, so that an entry only has to look at its own period.
pub type Problems { in_order: List<Problem> }

pub fn Problems.new(take problems: List<Problem>) -> Problems {
  problems.sort_by(problem => (problem.switch[..], problem.loss.before.time))
  Problems { in_order: problems }
}

// Returns the places of the lines that the entry accepts.
pub fn Problems.accepted_by(self, entry: Entry) -> List<Size> {
  @near(entry).filter(problem => entry.loss.covers(problem.loss)).map(problem => problem.at)
}

// Returns the problems of the entry's switch that begin in its period, or else at its first time.
fn Problems.near(self, entry: Entry) -> [Problem] {
  from = entry.loss.before.time
  to = if entry.loss.has_period() { entry.loss.after.time } else { from }
  start = @in_order.partition_point(problem => {
    (problem.switch[..], problem.loss.before.time) < (entry.switch[..], from)
  })

  end = @in_order.partition_point(problem => {
    (problem.switch[..], problem.loss.before.time) <= (entry.switch[..], to)
  })

  @in_order[start..end]
}
