// Decides what happened between two files that are neighbors in a switch's sequence.
import ./counter { Counter, Range, Span, covers, is_between }

// Each list has the numbers that are missing, if that's what happened.
pub type Step =
  | next
  | wraparound
  | loss(List<Span>)
  | restart(List<Span>)
  | loss_or_restart(if_loss: List<Span>, if_restart: List<Span>)

// Whether each reading lists exactly the numbers that it leaves missing.
pub spec fn lists_rightly(step: Step, range: Range, from: Int, to: Int) -> Bool {
  every number: Int {
    match step {
      :next | :wraparound => true
      :loss(lost) => covers(lost, number) == is_between(range, from, to, number)
      :restart(lost) => covers(lost, number) == (range.first <= number < to)
      :loss_or_restart(if_loss, if_restart) => covers(if_loss, number)
          == is_between(range, from, to, number)
        and covers(if_restart, number) == (range.first <= number < to)
    }
  }
}

// `room` is the most files that the switch had time to write between the two.
pub fn judge(range: Range, from: Counter, to: Counter, room: Int) -> Step {
  require range.has(from), range.has(to)

  // A normal wraparound is never a gap, and nothing else passes for one.
  claim (result is :wraparound) == (from == range.last and to == range.first)
  claim (result is :next) == (to == from + 1)

  claim lists_rightly(result, range, from, to)

  // When both readings fit, both are given. After the last number they'd be the same reading.
  spec skipped = if from < to { to - from - 1 } else { range.last - from + to - range.first }
  claim if 0 < skipped <= room and to - range.first <= room and from != range.last {
    result is :loss_or_restart(_, _)
  }

  // If just one fits, it's the only one given.
  claim if 0 < skipped <= room < to - range.first { result is :loss(_) }
  claim if to - range.first <= room < skipped { result is :restart(_) }

  // A restart is only the sole reading if the counter didn't rise, and had no time to go around.
  claim if result is :restart(_) { to <= from and skipped > room }

  lost = range.count_between(from, to)
  if lost == 0 {
    return if from < to { :next } else { :wraparound }
  }

  // If neither reading fits, the switch was quicker than its rhythm. We can't tell by how much, so
  // allow it twice what the smaller reading needs.
  lost_after_restart = to - range.first
  fewest = min(lost, lost_after_restart)
  limit = if fewest > room { 2 * fewest } else { room }

  if lost > limit {
    :restart(range.before(to))
  } else if lost_after_restart > limit or from == range.last {
    :loss(range.between(from, to))
  } else {
    :loss_or_restart(range.between(from, to), range.before(to))
  }
}
