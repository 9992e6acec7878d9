// Puts a switch's files in the order that it wrote them. They go in order of time, except where the
// counter shows that a time is wrong. Each kind of wrong time has a stage, which takes it out of
// the way of the later ones.
import ./counter { Range }
import ./holes
import ./learning
import ./names { Stamp }
import ./overlaps
import ./reuses
import ./sequence { Sequence }
import ./ties
import ./undated { Dating }

// Times after `horizon` are known to be wrong.
pub fn rebuild(range: Range, take files: List<Stamp>, horizon: Moment) -> Sequence {
  // Each file is in the sequence, among the reuses or unplaced, once, and no file is made up. So
  // one file fills one hole at most.
  claim every wanted: Stamp {
    result.stamps.count(stamp => stamp == wanted)
        + result.reused.count(reuse => reuse.extra == wanted)
        + result.unplaced.count(stamp => stamp == wanted)
      == (old files).count(stamp => stamp == wanted)
  }

  claim every stamp: Stamp { result.has(stamp) == (old files).has(stamp) }
  claim result.range == range

  // 1. Undated files wait until the end, since their times say nothing of where they belong.
  files.sort_by(stamp => (stamp.time, stamp.counter))
  dating = Dating.of(files, horizon)
  var dated = files.filter(stamp => not dating.is_undated(stamp))
  undated_files = files.filter(stamp => dating.is_undated(stamp))

  // 2. Ties come next, since every later stage compares a file with the one before it.
  ties.order(range, edit dated)

  // 3. Files that were sent again are set aside, before they can be taken for runs.
  repeats = reuses.set_aside(range, edit dated)

  // 4. Runs that overlap in time are separated, so that one can't fill another's holes.
  overlaps.separate(range, edit dated)
  prove every wanted: Stamp {
    dated.count(stamp => stamp == wanted)
        + repeats.files.count(stamp => stamp == wanted)
        + undated_files.count(stamp => stamp == wanted)
      == (old files).count(stamp => stamp == wanted)
  }

  // 5. Within each run, a file whose time is wrong goes back to its hole. That shows the restarts,
  // which the rhythm needs.
  var sequence = holes.fill(range, learning.guess_by_neighbors(range, dated), dated, horizon)
  sequence.rhythm = learning.to_report(sequence, horizon)

  // 6. The repeats come back as reuses, now that they can't change the order or that rhythm.
  reuses.add(edit sequence, repeats)

  // 7. Undated files go in the holes that are left, and the rhythm is learned again with them.
  add_undated(edit sequence, dating, undated_files, horizon)

  prove every wanted: Stamp {
    sequence.stamps.count(stamp => stamp == wanted)
        + sequence.reused.count(reuse => reuse.extra == wanted)
        + sequence.unplaced.count(stamp => stamp == wanted)
      == (old files).count(stamp => stamp == wanted)
  }

  prove every wanted: Stamp { sequence.has(wanted) == (old files).has(wanted) } by {
    counted_once(sequence, old files, wanted)
  }

  sequence
}

proof fn counted_once(sequence: Sequence, files: [Stamp], wanted: Stamp) {
  require sequence.stamps.count(stamp => stamp == wanted)
      + sequence.reused.count(reuse => reuse.extra == wanted)
      + sequence.unplaced.count(stamp => stamp == wanted)
    == files.count(stamp => stamp == wanted)
  claim sequence.has(wanted) == files.has(wanted)
}

fn add_undated(edit sequence: Sequence, dating: Dating, files: [Stamp], horizon: Moment) {
  claim sequence.range == old sequence.range and sequence.reused == old sequence.reused
  claim every wanted: Stamp {
    sequence.stamps.count(stamp => stamp == wanted)
        + sequence.unplaced.count(stamp => stamp == wanted)
      == (old sequence.stamps).count(stamp => stamp == wanted)
        + (old sequence.unplaced).count(stamp => stamp == wanted)
        + files.count(stamp => stamp == wanted)
  }

  if files.is_empty() { return }
  sequence.dating = dating

  // It takes a rhythm to judge the holes, and the dated files may be too few to show one.
  sequence.rhythm = sequence.rhythm else learning.measure(sequence.range, files, dating)
  undated.place(edit sequence, files)
  sequence.rhythm = learning.to_report(sequence, horizon)
}
