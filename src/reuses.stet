// Finds the files that repeat a run's numbers under other times (rule 13 in NOTES.md). That happens
// at two stages of ordering.
//
// - `set_aside` comes early, and catches those that are dated while their run goes on, however many
//   there are. Left among the others, they would pass for restarts and gaps, and many at once would
//   pass for the switch's pace. It needs a rhythm, and spares whatever may be a run of its own.
// - holes.fill catches some of the rest, one at a time, when it finds a number taken and no time
//   for a restart. Those come after their run's last file, or only show once overlapping runs have
//   been separated.
import ./counter { Counter, Range }
import ./learning
import ./names { Stamp }
import ./runs { Run }
import ./schedule { Schedule }
import ./sequence { Sequence }
import ./ties

// Two files with one number. `placed` has the number's place in the order, and `extra` has none.
// Either may be the earlier.
pub data Reuse { placed: Stamp, extra: Stamp }

pub fn Reuse.earlier(self) -> Stamp {
  if @extra.time < @placed.time { @extra } else { @placed }
}

pub fn Reuse.later(self) -> Stamp {
  if @extra.time < @placed.time { @placed } else { @extra }
}

// The files that were set aside, in order of time, and the run's own file for each one's number.
pub data Repeats { files: List<Stamp> = [], own_files: Map<Stamp, Stamp> = Map() }

// Takes the repeats out of `by_time`, and leaves the others as if those had never come. Its ties
// are in order, and stay so.
pub fn set_aside(range: Range, edit by_time: List<Stamp>) -> Repeats {
  claim every wanted: Stamp {
    by_time.count(stamp => stamp == wanted) + result.files.count(stamp => stamp == wanted)
      == (old by_time).count(stamp => stamp == wanted)
  }

  own_files = find(range, by_time)
  if own_files.is_empty() { return Repeats {} }

  files = by_time.filter(stamp => own_files.has(stamp))
  by_time = by_time.filter(stamp => not own_files.has(stamp))
  by_time.sort_by(stamp => (stamp.time, stamp.counter))
  ties.order(range, edit by_time)
  Repeats { files, own_files }
}

// Adds the files that were set aside as reuses. One that's the earliest with its number may take
// that number's place in the order.
pub fn add(edit sequence: Sequence, repeats: Repeats) {
  claim sequence.range == old sequence.range and sequence.unplaced == old sequence.unplaced
  claim every wanted: Stamp {
    sequence.stamps.count(stamp => stamp == wanted)
        + sequence.reused.count(reuse => reuse.extra == wanted)
      == (old sequence.stamps).count(stamp => stamp == wanted)
        + (old sequence.reused).count(reuse => reuse.extra == wanted)
        + repeats.files.count(stamp => stamp == wanted)
  }

  if repeats.files.is_empty() { return }
  own_files = repeats.own_files
  reused = Set.of(own_files.values())
  var places = Map<Stamp, Int>()
  for at, stamp in sequence.stamps {
    if reused.has(stamp) { places[stamp] = at }
  }

  for repeat in repeats.files {
    place = places.get(own_files[repeat])
    if place is some(at) and may_stand_in(sequence, repeat, at) {
      sequence.reused.push(Reuse {
        placed: repeat,
        extra: replace(edit sequence.stamps[at], repeat),
      })
    } else {
      sequence.reused.push(Reuse {
        placed: place.map(at => sequence.stamps[at]) else own_files[repeat],
        extra: repeat,
      })
    }
  }

  sequence.reused.sort_by(reuse => reuse.later().time)
}

// Whether a file is dated before the one at `at`, and wouldn't make or hide a loss in its place.
// It's either on the same beat, or has no gap next to it and is seen to be put right by the next
// file.
fn may_stand_in(sequence: Sequence, repeat: Stamp, at: Int) -> Bool {
  rhythm = sequence.rhythm else return false
  early_by = sequence.stamps[at].time - repeat.time
  around = sequence.stamps[max(at - 1, 0)..].first_items(3)  // the file and its two neighbors
  is_in_a_row = at > 0 and every next in 1..around.size {
    sequence.range.ticks(around[next - 1].counter, around[next].counter) == 1
  }

  0s < early_by < rhythm.quick / 2 or (is_in_a_row and early_by >= rhythm.slow)
}

// Returns each repeat, with the run's own file of that number.
fn find(range: Range, by_time: [Stamp]) -> Map<Stamp, Stamp> {
  var own_files = Map<Stamp, Stamp>()
  if not falls_back(range, by_time) or not repeats_any(by_time) { return own_files }
  rhythm = learning.guess_by_neighbors(range, without_repeats(range, by_time)) else return own_files
  var coming = by_time
  while coming.first() is some(first) {
    // Follow one run to its end.
    var host = Host { schedule: Schedule { range, rhythm }, stamps: [first], ticks: [0] }
    coming = coming[1..]
    while host.next_in(coming) is some(next) {
      host.pass_over(coming[..next])
      host.add(coming[next])
      coming = coming[next + 1..]
    }

    // A burst just after its end outlasts it, and begins no other.
    next = coming.find_where(stamp => host.are_apart(host.last(), stamp)) else coming.size
    for stamp in host.strays(coming.first_items(next + look_ahead)) {
      if host.own_file(stamp) is some(own) { own_files[stamp] = own }
    }

    coming = coming[next..]
  }

  if not own_files.is_empty() { spare_restarts(range, by_time, edit own_files) }
  own_files
}

// This many files are enough to show how a run goes on.
const look_ahead = 10

// Whether the counter ever goes back or stands still, other than by starting over.
fn falls_back(range: Range, by_time: [Stamp]) -> Bool {
  any at in 1..by_time.size {
    (before, after) = (by_time[at - 1].counter, by_time[at].counter)
    after != range.first and (after <= before or range.ticks(after, before) < range.size() / 2)
  }
}

fn repeats_any(by_time: [Stamp]) -> Bool {
  numbers = by_time.map(stamp => stamp.counter).sorted()
  any at in 1..numbers.size { numbers[at] == numbers[at - 1] }
}

// Returns files to learn the pace from. A number is left out if it comes twice within about a lap,
// with no restart between. If that leaves too few, the first file with each has to serve.
fn without_repeats(range: Range, by_time: [Stamp]) -> List<Stamp> {
  var firsts = List<Stamp>(), first_at = Map<Counter, Int>(), repeated = Set<Stamp>(), restart = 0
  lap = range.size() - range.size() / 10 - 1
  for at, stamp in by_time {
    if stamp.counter == range.first and at > 0 and by_time[at - 1].counter != range.last {
      restart = at
    }

    if first_at.get(stamp.counter) is some(first) and first >= max(restart, at - lap) {
      repeated.add(by_time[first])
    } else {
      first_at[stamp.counter] = at
      firsts.push(stamp)
    }
  }

  lone = firsts.filter(stamp => not repeated.has(stamp))
  times = lone.chunks_by(stamp => stamp.time).size

  // A counter of one digit repeats most of its numbers at any restart.
  if min(times, lap) > look_ahead and times >= repeated.size { lone } else { firsts }
}

// A run that begins at the first number is a restart, and reuses none of an earlier run's numbers.
fn spare_restarts(range: Range, by_time: [Stamp], edit own_files: Map<Stamp, Stamp>) {
  rhythm = learning.guess_by_numbers(range, by_time) else return
  all = runs.deal(Schedule { range, rhythm }, by_time).filter(run => is_solid(range, run))
  var run_of = Map<Stamp, Int>()
  for at, run in all {
    for stamp in run.stamps { run_of[stamp] = at }
  }

  own_files.retain((repeat, own) => {
    (some(one), some(other)) = (run_of.get(repeat), run_of.get(own)) else return true
    one == other or all[max(one, other)].first().counter != range.first
  })
}

// Scattered repeats can be dealt into a run by chance, but then it lacks most of its numbers.
fn is_solid(range: Range, run: Run) -> Bool {
  range.ticks(run.first().counter, run.last().counter) < 2 * run.stamps.size
}

// The run that's being followed. It has the first pick of the files, so no repeat can break it up.
type Host {
  schedule: Schedule,
  stamps: List<Stamp>,
  ticks: List<i128>,  // from the first file to each
  passed_over: List<Stamp> = [],
  timely: Set<Stamp> = Set(),  // those that left time for a restart and its losses
}

fn Host.last(self) -> Stamp { @stamps[@stamps.size - 1] }

fn Host.length(self) -> i128 { @ticks[@ticks.size - 1] }

fn Host.ticks_to(self, stamp: Stamp) -> Int {
  @schedule.range.ticks(@last().counter, stamp.counter)
}

// Whether the host's counter has been past this file's number.
fn Host.spans(self, stamp: Stamp) -> Bool {
  @schedule.range.ticks(stamp.counter, @last().counter) <= @length()
}

fn Host.add(edit self, stamp: Stamp) {
  @ticks.push(@length() + @ticks_to(stamp))
  @stamps.push(stamp)
}

fn Host.pass_over(edit self, files: [Stamp]) {
  first = files.first() else return
  if @spans(first) and @had_time_for(files) { @timely.add(first) }
  @passed_over.extend(files)
}

// Returns the position of the host's next file, or none if it has ended.
fn Host.next_in(self, coming: [Stamp]) -> Int? {
  var waited = 0, latest = @last()
  for at, stamp in coming {
    if @counts_on(@last(), stamp) and not @is_premature(coming[at..]) {
      return if at > 0 and @is_overtaken(coming[..=at]) { none } else { at }
    }

    // Waiting no longer than the host has lasted keeps the whole search linear.
    if @are_apart(latest, stamp) {
      waited += 1
      latest = stamp
      if waited > @stamps.size + look_ahead { break }
    }
  }

  none
}

// Whether two files are too far apart to be one burst of repeats.
fn Host.are_apart(self, before: Stamp, after: Stamp) -> Bool {
  after.time - before.time >= @schedule.rhythm.quick / 2
}

// Whether a counter had time to go on from one file to the other.
fn Host.counts_on(self, before: Stamp, after: Stamp) -> Bool {
  lost = @schedule.range.count_between(before.counter, after.counter)
  lost == 0 or (lost < @schedule.range.size() / 2 and @schedule.can_count_on(before, after))
}

fn Host.is_due(self, stamp: Stamp) -> Bool {
  (usual, slow) = (@schedule.rhythm.usual, @schedule.rhythm.slow)
  leeway = min(max(slow - usual, usual / 10), usual / 2)
  @schedule.lateness(@last(), stamp).abs() <= leeway
}

// Whether the first of these files skips numbers that are about to come, or is early and has a twin
// that's more on time.
fn Host.is_premature(self, coming: [Stamp]) -> Bool {
  (stamp, ticks) = (coming[0], @ticks_to(coming[0]))
  skips = ticks > 1 and coming.first_items(look_ahead).any(later => 0 < @ticks_to(later) < ticks)
  if skips and not @is_due(stamp) { return true }

  early_by = @schedule.rhythm.quick * ticks - (stamp.time - @last().time)
  if @schedule.rhythm.batch > 1 or early_by <= 0s { return false }
  nearer = coming.partition_point(later => later.time - stamp.time < early_by * 2)
  coming[1..nearer].any(later => later.counter == stamp.counter)
}

// Whether the last of these files, which could be the host's next, is a later run's.
fn Host.is_overtaken(self, coming: [Stamp]) -> Bool {
  (between, next) = (coming[..coming.size - 1], coming[coming.size - 1])
  if @had_time_for(coming) { return true }
  if @is_due(next) or @schedule.lateness(@last(), next) < 0s { return false }

  // Files that keep up the switch's pace while the host is late are a run of their own, if they
  // lead up to the next or may follow a restart.
  others = @passed_over.last_items(look_ahead) + between
  var strides = 0
  for at in others.size - between.size..others.size {
    if others[..at].last_items(3).any(before => @is_stride(before, others[at])) { strides += 1 }
  }

  strides > 0 and between.any(other => {
    @schedule.range.fewest_lost(other.counter, next.counter) < strides
      or other.counter - @schedule.range.first <= @schedule.room(@last(), other)
  })
}

fn Host.is_stride(self, before: Stamp, after: Stamp) -> Bool {
  @counts_on(before, after) and @are_apart(before, after) and @schedule.is_on_time(before, after)
}

// Whether the switch could have gone on to write these files in turn, and any that it lost.
fn Host.had_time_for(self, coming: [Stamp]) -> Bool {
  var before = @last(), written: i128 = 0
  for stamp in coming {
    if not @schedule.can_follow(before, stamp) { return false }
    written += @schedule.range.fewest_lost(before.counter, stamp.counter) + 1
    before = stamp
  }

  written - 1 <= @schedule.room(@last(), before)
}

// Returns the files that were passed over, apart from runs that may be the switch's own. The files
// that follow the host's end show which of those outlast it.
fn Host.strays(self, following: [Stamp]) -> List<Stamp> {
  if @passed_over.is_empty() { return [] }
  others = runs.deal(@schedule, @passed_over + following).filter(run => {
    is_solid(@schedule.range, run)
      and (run.end > @passed_over.size
        or @timely.has(run.first())
        or not (@spans(run.first()) and @spans(run.last())))
  })

  spared = Set.of(others.flat_map(run => run.stamps))
  @passed_over.filter(stamp => not spared.has(stamp))
}

// Returns the host's file with this one's number, on the lap that's nearest to it in time. A lap
// that the host came nowhere near doesn't count.
fn Host.own_file(self, stamp: Stamp) -> Stamp? {
  near = max(@stamps.partition_point(own => own.time <= stamp.time) - 1, 0)
  behind = @schedule.range.ticks(stamp.counter, @stamps[near].counter)
  (earlier, later) = (@ticks[near] - behind, @ticks[near] - behind + @schedule.range.size())
  is_later = behind > @schedule.range.size() / 2 and later <= @length() + @passed_over.size
  wanted = if is_later { later } else { earlier }
  at = @ticks.partition_point(ticks => ticks < wanted)
  if @ticks.get(at) == wanted { @stamps[at] } else { none }
}
