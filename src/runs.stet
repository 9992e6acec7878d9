// Deals a switch's files into runs whose numbers follow one another, though they may overlap in
// time.
import ./counter { Counter, Range }
import ./fronts
import ./names { Stamp }
import ./rhythm { Rhythm }
import ./schedule { Schedule }

// Its files are in order of time, and are among those from `start` up to `end`.
pub data Run { stamps: List<Stamp>, start: Size, end: Size }

pub fn Run.first(self) -> Stamp { @stamps[0] }

pub fn Run.last(self) -> Stamp { @stamps[@stamps.size - 1] }

pub fn Run.has(self, number: Counter) -> Bool { @stamps.any(stamp => stamp.counter == number) }

// Whether it has at least half of its numbers. Scattered repeats can be dealt into a run by chance,
// but then it lacks most of them.
pub fn Run.is_solid(self, range: Range) -> Bool {
  range.ticks(@first().counter, @last().counter) < 2 * @stamps.size
}

// Returns the runs in the order that they start.
pub fn deal(schedule: Schedule, by_time: [Stamp]) -> List<Run> {
  var dealer = Dealer.new(schedule.range, by_time.first() else return [])
  for at in 1..by_time.size {
    stamp = by_time[at]
    chosen = dealer.choose(schedule, stamp, twin_of(by_time, at))
    if chosen is none and schedule.can_follow(by_time[at - 1], stamp) {
      dealer.first_open = dealer.runs.size
    }

    dealer.add(stamp, chosen)
  }

  dealer.runs
}

// Deals by the numbers alone, for when the rhythm isn't known yet. Where several runs end on the
// same number, a guess at it helps to choose among them.
pub fn deal_by_numbers(range: Range, by_time: [Stamp], guess: Rhythm?) -> List<Run> {
  var dealer = Dealer.new(range, by_time[0])
  for at in 1..by_time.size {
    (stamp, twin) = (by_time[at], twin_of(by_time, at))
    if dealer.is_plainly_next(stamp, twin) {
      dealer.add(stamp, dealer.current)
      continue
    }

    found = dealer.leading_to(stamp, (_, count) => count < most_choices)
    chosen = if guess is some(rhythm) {
      dealer.best_of(found, Schedule { range, rhythm }, stamp, twin)
    } else if twin is not none
        or (found.size > 1 and dealer.runs[found[0]].last().time == stamp.time) {
      found.first_items(2).last()
    } else {
      found.first()
    }

    dealer.add(stamp, chosen)
  }

  dealer.runs
}

// A switch that keeps crashing can leave thousands of runs that end on one number. Only the latest
// few are tried, or dealing would be quadratic. A file and its twin need two, and one is to spare.
const most_choices = 3

// A file's twin has the same number, and comes next, or as good as: in a tie with the next.
fn twin_of(by_time: [Stamp], at: Size) -> Stamp? {
  coming = by_time[at + 1..].first_items(2)
  coming.first_where(next => next.counter == by_time[at].counter and next.time == coming[0].time)
}

// A run is known by its position in `runs`.
data Dealer {
  range: Range,
  runs: List<Run>,
  current: Int = 0,                            // has the latest file
  previous: Int = 0,                           // was current before that
  set_aside: Map<Counter, List<Int>> = Map(),  // the others by their last number, the latest last
  lookout: fronts.Lookout,

  // This run and those after it may have a clock that's behind, and go on when it's put right.
  first_open: Int = 0,
}

fn Dealer.new(range: Range, first: Stamp) -> Dealer {
  var lookout = fronts.Lookout.new(range)
  lookout.add_run(0, first)
  Dealer { range, runs: [Run { stamps: [first], start: 0, end: 1 }], lookout }
}

fn Dealer.last_of(self, run: Int) -> Stamp { @runs[run].last() }

fn Dealer.latest(self) -> Stamp { @last_of(@current) }

// Adds the next file to the chosen run, or else to a new one.
fn Dealer.add(edit self, stamp: Stamp, chosen: Int?) {
  at = @runs[@current].end
  run = chosen else @runs.size
  if chosen is none {
    @runs.push(Run { stamps: [], start: at, end: at })
    @lookout.add_run(run, stamp)
  } else if run != @current {
    number = @last_of(run).counter
    edit others = @set_aside[number]
    _ = others.remove(others.find_last_where(other => other == run) else panic("it's set aside"))
    if others.is_empty() { _ = @set_aside.swap_remove(number) }
    @first_open = min(@first_open, run + 1)
  }

  if run != @current {
    @set_aside.get_or_insert(@latest().counter, []).push(@current)
    @previous = @current
    @current = run
  }

  @runs[run].stamps.push(stamp)
  @runs[run].end = at + 1
}

// Returns the runs that `stamp` counts straight on from, the latest first, until one doesn't pass.
fn Dealer.leading_to(self, stamp: Stamp, passes: fn(Int, Int) -> Bool) -> List<Int> {
  number = @range.previous(stamp.counter)
  var found: List<Int> = if @latest().counter == number { [@current] } else { [] }
  if @set_aside.get(number) is some(others) {
    for run in reverse others {
      if not passes(run, found.size) { break }
      found.push(run)
    }
  }

  found
}

// Whether only the current run can take a file, as with nearly all. That needs no search.
fn Dealer.is_plainly_next(self, stamp: Stamp, twin: Stamp?) -> Bool {
  number = @latest().counter
  twin is none and number == @range.previous(stamp.counter) and not @set_aside.has(number)
}

fn Dealer.choose(self, schedule: Schedule, stamp: Stamp, twin: Stamp?) -> Int? {
  if @is_plainly_next(stamp, twin) { return @current }

  // A run that's late can only be the best if it's the latest, so the search stops short of others.
  straight = @leading_to(stamp, (run, count) => {
    if count == 0 {
      @may_take(schedule, run, stamp)
    } else {
      schedule.is_on_time(@last_of(run), stamp)
    }
  })

  if straight.has(@current) { return @best_of(straight, schedule, stamp, twin) }

  // The run that began last may be a front of the one before.
  nearby = [@current, @previous, @runs.size - 1, max(@runs.size - 2, 0)]
  after_loss = nearby.filter(
    run => @could_lose_up_to(schedule, run, stamp) and @may_take(schedule, run, stamp)
  )
  @best_of(straight + after_loss, schedule, stamp, twin)
}

// Prefers a run that's due, then the one that lost fewest, then the one that's most on time. The
// only run there is goes to the twin, if that suits it better.
fn Dealer.best_of(self, choices: [Int], schedule: Schedule, stamp: Stamp, twin: Stamp?) -> Int? {
  best = try choices.min_by(run => {
    off_beat = schedule.lateness(@last_of(run), stamp).abs()
    (off_beat > schedule.rhythm.usual / 2, @lost_up_to(run, stamp), off_beat)
  })

  is_for_twin = twin is some(next)
    and choices.size == 1
    and schedule.lateness(@last_of(best), next).abs()
      < schedule.lateness(@last_of(best), stamp).abs()
  if is_for_twin { none } else { best }
}

fn Dealer.lost_up_to(self, run: Int, stamp: Stamp) -> Int {
  @range.count_between(@last_of(run).counter, stamp.counter)
}

// Whether a run had time to write the files before `stamp` and then that one, and a restart would
// have lost more.
fn Dealer.could_lose_up_to(self, schedule: Schedule, run: Int, stamp: Stamp) -> Bool {
  0 < @lost_up_to(run, stamp) < stamp.counter - @range.first
    and schedule.can_count_on(@last_of(run), stamp)
}

// With a right clock, a run is over once another has begun. So it takes evidence to go back to one,
// or it could stand in for a file that a later run lost.
fn Dealer.may_take(self, schedule: Schedule, run: Int, stamp: Stamp) -> Bool {
  if @lookout.is_over(schedule, @runs, run, stamp) { return false }
  if run >= @current or schedule.is_on_time(@last_of(run), stamp) { return true }

  is_straight = @lost_up_to(run, stamp) == 0
  is_put_right =
    is_straight and run >= @first_open and not @could_lose_up_to(schedule, @current, stamp)

  // A pause is likelier than a leap of the counter over more files than have come meanwhile.
  overlaps = @runs[run].end > @runs[@current].start
  meanwhile = @runs[@current].end - @runs[run].end
  has_paused = (is_straight or overlaps)
    and not schedule.can_follow(@latest(), stamp)
    and @range.fewest_lost(@latest().counter, stamp.counter) >= meanwhile

  is_put_right or has_paused
}
