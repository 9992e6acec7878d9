// Puts a switch's files in the order that it wrote them.
import ./counter { Range }
import ./holes
import ./learning
import ./names { Stamp }
import ./overlaps
import ./reuses
import ./rhythm { Rhythm }
import ./steps { Step }
import ./ties
import ./undated { Dating }

// `reused` has the files that repeat a number with another time, and so have no place of their own.
// `unplaced` has the undated files that no place was found for, in order of time.
pub data Sequence {
  range: Range,
  stamps: List<Stamp> = [],
  reused: List<Reuse> = [],
  unplaced: List<Stamp> = [],
  rhythm: Rhythm?,
  dating: Dating = Dating {},
}

// `original` is the one that has the number's place, and may be dated after the other.
pub data Reuse { original: Stamp, again: Stamp }

pub fn Reuse.earlier(self) -> Stamp {
  if @again.time < @original.time { @again } else { @original }
}

pub fn Reuse.later(self) -> Stamp {
  if @again.time < @original.time { @original } else { @again }
}

pub spec fn Sequence.has(self, stamp: Stamp) -> Bool {
  @stamps.has(stamp) or @reused.any(reuse => reuse.again == stamp) or @unplaced.has(stamp)
}

// Files go in order of time, except where the counter shows that a time is wrong. Times after
// `horizon` are known to be wrong.
pub fn Sequence.rebuild(range: Range, take by_time: List<Stamp>, horizon: Moment) -> Sequence {
  // Each file is in the sequence, among the reuses or unplaced, once, and no file is made up. So
  // one file fills one hole at most.
  claim every wanted: Stamp {
    result.stamps.count(stamp => stamp == wanted)
        + result.reused.count(reuse => reuse.again == wanted)
        + result.unplaced.count(stamp => stamp == wanted)
      == (old by_time).count(stamp => stamp == wanted)
  }

  claim every stamp: Stamp { result.has(stamp) == (old by_time).has(stamp) }
  claim result.range == range

  by_time.sort_by(stamp => (stamp.time, stamp.counter))
  dating = Dating.of(by_time, horizon)
  var sequence =
    Sequence.of_dated(range, by_time.filter(stamp => not dating.is_undated(stamp)), horizon)
  sequence.add_undated(dating, by_time.filter(stamp => dating.is_undated(stamp)), horizon)
  prove every wanted: Stamp {
    sequence.stamps.count(stamp => stamp == wanted)
        + sequence.reused.count(reuse => reuse.again == wanted)
        + sequence.unplaced.count(stamp => stamp == wanted)
      == (old by_time).count(stamp => stamp == wanted)
  }

  prove every wanted: Stamp { sequence.has(wanted) == (old by_time).has(wanted) } by {
    counted_once(sequence, old by_time, wanted)
  }

  sequence
}

proof fn counted_once(sequence: Sequence, files: [Stamp], wanted: Stamp) {
  require sequence.stamps.count(stamp => stamp == wanted)
      + sequence.reused.count(reuse => reuse.again == wanted)
      + sequence.unplaced.count(stamp => stamp == wanted)
    == files.count(stamp => stamp == wanted)
  claim sequence.has(wanted) == files.has(wanted)
}

fn Sequence.add_undated(edit self, dating: Dating, files: [Stamp], horizon: Moment) {
  claim @range == old @range
  claim every wanted: Stamp {
    @stamps.count(stamp => stamp == wanted) + @unplaced.count(stamp => stamp == wanted)
      == (old @stamps).count(stamp => stamp == wanted)
        + (old @unplaced).count(stamp => stamp == wanted)
        + files.count(stamp => stamp == wanted)
  }

  if files.is_empty() { return }
  @dating = dating
  @rhythm = @rhythm else learning.measure(@range, files, dating)
  @place_undated(files)
  @rhythm = learning.to_report(self, horizon)
}

fn Sequence.place_undated(edit self, files: [Stamp]) {
  spec dated = old @stamps
  claim @range == old @range and @reused == old @reused
  claim every wanted: Stamp {
    @stamps.count(stamp => stamp == wanted) + @unplaced.count(stamp => stamp == wanted)
      == dated.count(stamp => stamp == wanted)
        + (old @unplaced).count(stamp => stamp == wanted)
        + files.count(stamp => stamp == wanted)
  }

  // Each file that's added comes between two dated neighbors that left its number absent, or counts
  // up to the oldest.
  claim every position, stamp in @stamps {
    dated.has(stamp) or any at in 0..dated.size {
      undated.fits_before(at, stamp, @range, dated, files, (old self).all_steps())
        and (every other in @stamps[..position] { files.has(other) or dated[..at].has(other) })
        and every other in @stamps[position + 1..] { files.has(other) or dated[at..].has(other) }
    }
  }

  between = @all_steps()
  places = undated.places_of(@range, @stamps, files, between)
  @stamps.append(files.filter(stamp => places.has(stamp)))
  @unplaced.append(files.filter(stamp => not places.has(stamp)))
  @stamps.sort_by(stamp => places[stamp])
  prove every stamp in @stamps { places.has(stamp) }
  prove every j in 0..@stamps.size {
    every i in 0..j { places[@stamps[i]] <= places[@stamps[j]] }
  }

  prove every position, stamp in @stamps {
    (at, offset) = places[stamp]
    dated.has(stamp)
      or (offset < 0
        and undated.fits_before(at, stamp, @range, dated, files, between)
        and (every other in @stamps[..position] { files.has(other) or dated[..at].has(other) })
        and every other in @stamps[position + 1..] { files.has(other) or dated[at..].has(other) })
  }
}

fn Sequence.all_steps(self) -> List<Step> {
  claim result.size == max(@stamps.size - 1, 0)
  claim every at, step in result { step == @step(@stamps[at], @stamps[at + 1]) }
  claim every at, step in result {
    steps.lists_rightly(step, @range, @stamps[at].counter, @stamps[at + 1].counter)
  }

  List.filled_by(max(@stamps.size - 1, 0), at => @step(@stamps[at], @stamps[at + 1]))
}

fn Sequence.of_dated(range: Range, take by_time: List<Stamp>, horizon: Moment) -> Sequence {
  claim result.range == range and result.unplaced.is_empty()
  claim every wanted: Stamp {
    result.stamps.count(stamp => stamp == wanted)
        + result.reused.count(reuse => reuse.again == wanted)
      == (old by_time).count(stamp => stamp == wanted)
  }

  ties.order(range, edit by_time)
  originals = reuses.find(range, by_time)
  if originals.is_empty() { return Sequence.in_order(range, by_time, horizon) }

  // The others are put in order as if the repeats had never come.
  repeats = by_time.filter(stamp => originals.has(stamp))
  var others = by_time.filter(stamp => not originals.has(stamp))
  others.sort_by(stamp => (stamp.time, stamp.counter))
  ties.order(range, edit others)
  prove every wanted: Stamp {
    others.count(stamp => stamp == wanted) + repeats.count(stamp => stamp == wanted)
      == (old by_time).count(stamp => stamp == wanted)
  }

  var sequence = Sequence.in_order(range, others, horizon)
  sequence.add_repeats(repeats, originals)
  sequence
}

// `repeats` are in order of time. One that's the earliest with its number may take its place.
fn Sequence.add_repeats(edit self, repeats: [Stamp], originals: Map<Stamp, Stamp>) {
  claim @range == old @range and @unplaced == old @unplaced
  claim every wanted: Stamp {
    @stamps.count(stamp => stamp == wanted) + @reused.count(reuse => reuse.again == wanted)
      == (old @stamps).count(stamp => stamp == wanted)
        + (old @reused).count(reuse => reuse.again == wanted)
        + repeats.count(stamp => stamp == wanted)
  }

  reused = Set.of(originals.values())
  var places = Map<Stamp, Int>()
  for at, stamp in @stamps {
    if reused.has(stamp) { places[stamp] = at }
  }

  for again in repeats {
    place = places.get(originals[again])
    if place is some(at) and @may_stand_in(again, at) {
      @reused.push(Reuse { original: again, again: replace(edit @stamps[at], again) })
    } else {
      @reused.push(Reuse { original: place.map(at => @stamps[at]) else originals[again], again })
    }
  }

  @reused.sort_by(reuse => reuse.later().time)
}

// Whether a file is dated before the one at `at`, and wouldn't make or hide a loss in its place.
// It's either on the same beat, or has no gap next to it and is seen to be put right by the next
// file.
fn Sequence.may_stand_in(self, again: Stamp, at: Int) -> Bool {
  rhythm = @rhythm else return false
  early_by = @stamps[at].time - again.time
  around = @stamps[max(at - 1, 0)..].first_items(3)
  is_in_a_row = at > 0 and every next in 1..around.size {
    @range.ticks(around[next - 1].counter, around[next].counter) == 1
  }

  0s < early_by < rhythm.quick / 2 or (is_in_a_row and early_by >= rhythm.slow)
}

// `by_time` has its ties in order.
fn Sequence.in_order(range: Range, take by_time: List<Stamp>, horizon: Moment) -> Sequence {
  claim result.range == range and result.unplaced.is_empty()
  claim every wanted: Stamp {
    result.stamps.count(stamp => stamp == wanted)
        + result.reused.count(reuse => reuse.again == wanted)
      == (old by_time).count(stamp => stamp == wanted)
  }

  overlaps.separate(range, edit by_time)
  guess = learning.guess_by_neighbors(range, by_time)
  var sequence = holes.fill(range, guess, by_time, horizon)
  sequence.rhythm = learning.to_report(sequence, horizon)
  sequence
}

// Without a rhythm, no reading can be ruled out, unless the time goes back.
fn Sequence.room(self, elapsed: Duration) -> Int {
  if @rhythm is some(known) { return known.room(elapsed) }
  if elapsed < 0s { 0 } else { @range.size() }
}

pub fn Sequence.step(self, before: Stamp, after: Stamp) -> Step {
  spec from = before.counter
  spec to = after.counter

  // This is the step that's reported, so no gap may pass for a wraparound here either.
  claim (result is :wraparound) == (from == @range.last and to == @range.first)
  claim (result is :next) == (to == from + 1)
  claim steps.lists_rightly(result, @range, from, to)

  // When there was time for both readings, both are given.
  spec room = @room(@dating.elapsed(before, after) else 0s)
  claim if 0 < @range.count_between(from, to) <= room
      and to - @range.first <= room
      and from != @range.last {
    result is :loss_or_restart(_, _)
  }

  // A restart is only the sole reading if, at its quick pace, the switch had no time to count on to
  // the later number. This says nothing of files that it wrote and lost before it restarted.
  spec waited = after.time - before.time
  claim if result is :restart(_) and not @dating.is_undated(before) {
    if @rhythm is some(pace) {
      waited.micros() < pace.quick.micros() * @range.count_between(from, to)
    } else {
      waited < 0s
    }
  }

  elapsed = @dating.elapsed(before, after) else 0s
  steps.judge(@range, before.counter, after.counter, @room(elapsed))
}
