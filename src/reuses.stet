// Finds the files that repeat a run's numbers under other times (rule 13 in NOTES.md). That happens
// at two stages of ordering.
//
// - `set_aside` comes early, and catches those that are dated while their run goes on, however many
//   there are. Left among the others, they would pass for restarts and gaps, and many at once would
//   pass for the switch's pace. It needs a rhythm, and spares whatever may be a run of its own.
// - holes.fill catches some of the rest, one at a time, when it finds a number taken and no time
//   for a restart. Those come after their run's last file, or only show once overlapping runs have
//   been separated.
import ./counter { Counter, Range }
import ./learning
import ./names { Stamp }
import ./runs
import ./schedule { Schedule }
import ./sequence { Sequence }
import ./ties
import ./trail

// Two files with one number. `placed` has the number's place in the order, and `extra` has none.
// Either may be the earlier.
pub data Reuse { placed: Stamp, extra: Stamp }

pub fn Reuse.earlier(self) -> Stamp {
  if @extra.time < @placed.time { @extra } else { @placed }
}

pub fn Reuse.later(self) -> Stamp {
  if @extra.time < @placed.time { @placed } else { @extra }
}

// The files that were set aside, in order of time, and the run's own file for each one's number.
pub data Repeats { files: List<Stamp> = [], own_files: Map<Stamp, Stamp> = Map() }

// Takes the repeats out of `by_time`, and leaves the others as if those had never come. Its ties
// are in order, and stay so.
pub fn set_aside(range: Range, edit by_time: List<Stamp>) -> Repeats {
  claim every wanted: Stamp {
    by_time.count(stamp => stamp == wanted) + result.files.count(stamp => stamp == wanted)
      == (old by_time).count(stamp => stamp == wanted)
  }

  own_files = find(range, by_time)
  if own_files.is_empty() { return Repeats {} }

  files = by_time.filter(stamp => own_files.has(stamp))
  by_time = by_time.filter(stamp => not own_files.has(stamp))
  by_time.sort_by(stamp => (stamp.time, stamp.counter))
  ties.order(range, edit by_time)
  Repeats { files, own_files }
}

// Adds the files that were set aside as reuses. One that's the earliest with its number may take
// that number's place in the order.
pub fn add(edit sequence: Sequence, repeats: Repeats) {
  claim sequence.range == old sequence.range and sequence.unplaced == old sequence.unplaced
  claim every wanted: Stamp {
    sequence.stamps.count(stamp => stamp == wanted)
        + sequence.reused.count(reuse => reuse.extra == wanted)
      == (old sequence.stamps).count(stamp => stamp == wanted)
        + (old sequence.reused).count(reuse => reuse.extra == wanted)
        + repeats.files.count(stamp => stamp == wanted)
  }

  if repeats.files.is_empty() { return }
  own_files = repeats.own_files
  reused = Set.of(own_files.values())
  var places = Map<Stamp, Int>()
  for at, stamp in sequence.stamps {
    if reused.has(stamp) { places[stamp] = at }
  }

  for repeat in repeats.files {
    place = places.get(own_files[repeat])
    if place is some(at) and may_stand_in(sequence, repeat, at) {
      sequence.reused.push(Reuse {
        placed: repeat,
        extra: replace(edit sequence.stamps[at], repeat),
      })
    } else {
      sequence.reused.push(Reuse {
        placed: place.map(at => sequence.stamps[at]) else own_files[repeat],
        extra: repeat,
      })
    }
  }

  sequence.reused.sort_by(reuse => reuse.later().time)
}

// Whether a file is dated before the one at `at`, and wouldn't make or hide a loss in its place.
// It's either on the same beat, or has no gap next to it and is seen to be put right by the next
// file. Half of the quick pace is where the beat before would be nearer.
fn may_stand_in(sequence: Sequence, repeat: Stamp, at: Int) -> Bool {
  rhythm = sequence.rhythm else return false
  early_by = sequence.stamps[at].time - repeat.time
  around = sequence.stamps[max(at - 1, 0)..].first_items(3)  // the file and its two neighbors
  is_in_a_row = at > 0 and every next in 1..around.size {
    sequence.range.ticks(around[next - 1].counter, around[next].counter) == 1
  }

  0s < early_by < rhythm.quick / 2 or (is_in_a_row and early_by >= rhythm.slow)
}

// Returns each repeat, with the run's own file of that number.
fn find(range: Range, by_time: [Stamp]) -> Map<Stamp, Stamp> {
  if not falls_back(range, by_time) or not repeats_any(by_time) { return Map() }
  rhythm = learning.guess_by_neighbors(range, without_repeats(range, by_time)) else return Map()
  var own_files = trail.repeats_in(Schedule { range, rhythm }, by_time)
  if not own_files.is_empty() { spare_restarts(range, by_time, edit own_files) }
  own_files
}

// Whether the counter ever goes back or stands still, other than by starting over.
fn falls_back(range: Range, by_time: [Stamp]) -> Bool {
  any at in 1..by_time.size {
    (before, after) = (by_time[at - 1].counter, by_time[at].counter)
    after != range.first and (after <= before or range.ticks(after, before) < range.size() / 2)
  }
}

fn repeats_any(by_time: [Stamp]) -> Bool {
  numbers = by_time.map(stamp => stamp.counter).sorted()
  any at in 1..numbers.size { numbers[at] == numbers[at - 1] }
}

// Returns files to learn the pace from. A number is left out if it comes twice within about a lap,
// with no restart between. If that leaves too few, the first file with each has to serve.
fn without_repeats(range: Range, by_time: [Stamp]) -> List<Stamp> {
  var firsts = List<Stamp>(), first_at = Map<Counter, Int>(), repeated = Set<Stamp>(), restart = 0

  // This counts files. It's a tenth short, since a lap that has lost some comes around sooner.
  lap = range.size() - range.size() / 10 - 1
  for at, stamp in by_time {
    if stamp.counter == range.first and at > 0 and by_time[at - 1].counter != range.last {
      restart = at
    }

    if first_at.get(stamp.counter) is some(first) and first >= max(restart, at - lap) {
      repeated.add(by_time[first])
    } else {
      first_at[stamp.counter] = at
      firsts.push(stamp)
    }
  }

  lone = firsts.filter(stamp => not repeated.has(stamp))
  times = lone.chunks_by(stamp => stamp.time).size

  // A counter of one digit repeats most of its numbers at any restart.
  if min(times, lap) > trail.look_ahead and times >= repeated.size { lone } else { firsts }
}

// A run that begins at the first number is a restart, and reuses none of an earlier run's numbers.
fn spare_restarts(range: Range, by_time: [Stamp], edit own_files: Map<Stamp, Stamp>) {
  rhythm = learning.guess_by_numbers(range, by_time) else return
  all = runs.deal(Schedule { range, rhythm }, by_time).filter(run => run.is_solid(range))
  var run_of = Map<Stamp, Int>()
  for at, run in all {
    for stamp in run.stamps { run_of[stamp] = at }
  }

  own_files.retain((repeat, own) => {
    (some(one), some(other)) = (run_of.get(repeat), run_of.get(own)) else return true
    one == other or all[max(one, other)].first().counter != range.first
  })
}
