// Follows each run through a switch's files, to find those that repeat its numbers on the way.
// runs.deal can't do that, since it deals every file as it comes, and a repeat could break up a
// run.
import ./names { Stamp }
import ./runs
import ./schedule { Schedule }

// This many files are enough to show how a run goes on.
pub const look_ahead = 10

// Returns each repeat, with the run's own file of that number.
pub fn repeats_in(schedule: Schedule, by_time: [Stamp]) -> Map<Stamp, Stamp> {
  var own_files = Map<Stamp, Stamp>(), coming = by_time
  while coming.first() is some(first) {
    // Follow one run to its end.
    var trail = Trail { schedule, stamps: [first], ticks: [0] }
    coming = coming[1..]
    while trail.next_in(coming) is some(next) {
      trail.pass_over(coming[..next])
      trail.add(coming[next])
      coming = coming[next + 1..]
    }

    // A burst just after its end outlasts it, and begins no other.
    next = coming.find_where(stamp => trail.are_apart(trail.last(), stamp)) else coming.size
    for stamp in trail.possible_repeats(coming.first_items(next + look_ahead)) {
      if trail.own_file(stamp) is some(own) { own_files[stamp] = own }
    }

    coming = coming[next..]
  }

  own_files
}

// The run that's being followed. It has the first pick of the files, so no repeat can break it up.
type Trail {
  schedule: Schedule,
  stamps: List<Stamp>,
  ticks: List<i128>,  // from the first file to each
  passed_over: List<Stamp> = [],
  timely: Set<Stamp> = Set(),  // those that left time for a restart and its losses
}

fn Trail.last(self) -> Stamp { @stamps[@stamps.size - 1] }

fn Trail.length(self) -> i128 { @ticks[@ticks.size - 1] }

fn Trail.ticks_to(self, stamp: Stamp) -> Int {
  @schedule.range.ticks(@last().counter, stamp.counter)
}

// Whether the run's counter has been past this file's number.
fn Trail.spans(self, stamp: Stamp) -> Bool {
  @schedule.range.ticks(stamp.counter, @last().counter) <= @length()
}

fn Trail.add(edit self, stamp: Stamp) {
  @ticks.push(@length() + @ticks_to(stamp))
  @stamps.push(stamp)
}

fn Trail.pass_over(edit self, files: [Stamp]) {
  first = files.first() else return
  if @spans(first) and @had_time_for(files) { @timely.add(first) }
  @passed_over.extend(files)
}

// Returns the position of the run's next file, or none if it has ended.
fn Trail.next_in(self, coming: [Stamp]) -> Int? {
  var waited = 0, latest = @last()
  for at, stamp in coming {
    if @counts_on(@last(), stamp) and not @is_premature(coming[at..]) {
      return if at > 0 and @is_overtaken(coming[..=at]) { none } else { at }
    }

    // Waiting no longer than the run has lasted keeps the whole search linear.
    if @are_apart(latest, stamp) {
      waited += 1
      latest = stamp
      if waited > @stamps.size + look_ahead { break }
    }
  }

  none
}

// Whether two files are too far apart to be one burst of repeats. They are once the time between
// them is nearer to the switch's quick pace than to none.
fn Trail.are_apart(self, before: Stamp, after: Stamp) -> Bool {
  after.time - before.time >= @schedule.rhythm.quick / 2
}

// Whether a counter had time to go on from one file to the other. Half a lap ahead or more, a
// number is taken to be behind.
fn Trail.counts_on(self, before: Stamp, after: Stamp) -> Bool {
  lost = @schedule.range.count_between(before.counter, after.counter)
  lost == 0 or (lost < @schedule.range.size() / 2 and @schedule.can_count_on(before, after))
}

// Whether a file is neither early nor late, by the switch's own spread. Even a punctual switch gets
// a tenth of an interval, and none gets over half, where the next file's time is nearer.
fn Trail.is_due(self, stamp: Stamp) -> Bool {
  (usual, slow) = (@schedule.rhythm.usual, @schedule.rhythm.slow)
  leeway = min(max(slow - usual, usual / 10), usual / 2)
  @schedule.lateness(@last(), stamp).abs() <= leeway
}

// Whether the first of these files skips numbers that are about to come, or is early and has a twin
// that's more on time.
fn Trail.is_premature(self, coming: [Stamp]) -> Bool {
  (stamp, ticks) = (coming[0], @ticks_to(coming[0]))
  skips = ticks > 1 and coming.first_items(look_ahead).any(later => 0 < @ticks_to(later) < ticks)
  if skips and not @is_due(stamp) { return true }

  early_by = @schedule.rhythm.quick * ticks - (stamp.time - @last().time)
  if @schedule.rhythm.batch > 1 or early_by <= 0s { return false }

  // A twin is nearer to the due time until it's as late as this file is early.
  nearer = coming.partition_point(later => later.time - stamp.time < early_by * 2)
  coming[1..nearer].any(later => later.counter == stamp.counter)
}

// Whether the last of these files, which could be the run's next, is a later run's.
fn Trail.is_overtaken(self, coming: [Stamp]) -> Bool {
  (between, next) = (coming[..coming.size - 1], coming[coming.size - 1])
  if @had_time_for(coming) { return true }
  if @is_due(next) or @schedule.lateness(@last(), next) < 0s { return false }

  // Files that keep up the switch's pace while the run is late are a run of their own, if they
  // lead up to the next or may follow a restart.
  others = @passed_over.last_items(look_ahead) + between
  var strides = 0
  for at in others.size - between.size..others.size {
    if others[..at].last_items(stride_reach).any(before => @is_stride(before, others[at])) {
      strides += 1
    }
  }

  strides > 0 and between.any(other => {
    @schedule.range.fewest_lost(other.counter, next.counter) < strides
      or other.counter - @schedule.range.first <= @schedule.room(@last(), other)
  })
}

// Another run's files may have repeats among them, so a stride can begin this many files back. That
// allows for two in between, and keeps the search short.
const stride_reach = 3

// Whether two files could be neighbors in a run that keeps up the switch's pace.
fn Trail.is_stride(self, before: Stamp, after: Stamp) -> Bool {
  @counts_on(before, after) and @are_apart(before, after) and @schedule.is_on_time(before, after)
}

// Whether the switch could have gone on to write these files in turn, and any that it lost.
fn Trail.had_time_for(self, coming: [Stamp]) -> Bool {
  var before = @last(), written: i128 = 0
  for stamp in coming {
    if not @schedule.can_follow(before, stamp) { return false }
    written += @schedule.range.fewest_lost(before.counter, stamp.counter) + 1
    before = stamp
  }

  written - 1 <= @schedule.room(@last(), before)
}

// Returns the files that were passed over, apart from runs that may be the switch's own. The files
// that follow the run's end show which of those outlast it.
fn Trail.possible_repeats(self, following: [Stamp]) -> List<Stamp> {
  if @passed_over.is_empty() { return [] }
  others = runs.deal(@schedule, @passed_over + following).filter(run => {
    run.is_solid(@schedule.range)
      and (run.end > @passed_over.size
        or @timely.has(run.first())
        or not (@spans(run.first()) and @spans(run.last())))
  })

  spared = Set.of(others.flat_map(run => run.stamps))
  @passed_over.filter(stamp => not spared.has(stamp))
}

// Returns the run's file with this one's number, on the lap that's nearest to it in time. A lap
// that the run came nowhere near doesn't count.
fn Trail.own_file(self, stamp: Stamp) -> Stamp? {
  near = max(@stamps.partition_point(own => own.time <= stamp.time) - 1, 0)
  behind = @schedule.range.ticks(stamp.counter, @stamps[near].counter)
  (earlier, later) = (@ticks[near] - behind, @ticks[near] - behind + @schedule.range.size())
  is_later = behind > @schedule.range.size() / 2 and later <= @length() + @passed_over.size
  wanted = if is_later { later } else { earlier }
  at = @ticks.partition_point(ticks => ticks < wanted)
  if @ticks.get(at) == wanted { @stamps[at] } else { none }
}
