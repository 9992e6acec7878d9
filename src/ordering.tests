import ./pauses

const range = Range { first: 1, last: 9999 }
const now = Moment.epoch() + 1m * 20_000

// Each file is a counter and a time in minutes.
fn rebuilt(files: [(Int, Int)]) -> Sequence {
  stamps = files.map(((counter, minute)) => Stamp { time: Moment.epoch() + 1m * minute, counter })
  rebuild(range, stamps, horizon: now)
}

fn order(files: [(Int, Int)]) -> List<Int> {
  rebuilt(files).stamps.map(stamp => Int(stamp.counter))
}

test "files go in order of time" {
  expect order([(1, 30), (9998, 0), (2, 45), (9999, 15)]) == [9998, 9999, 1, 2]
  expect order([]).is_empty()
}

test "files with the same time follow the counter" {
  expect order([(9997, 0), (1, 15), (9998, 15), (9999, 15), (2, 30)]) == [9997, 9998, 9999, 1, 2]
  expect order([(499, 0), (1, 15), (500, 15), (2, 30)]) == [499, 500, 1, 2]
  expect order([(1, 0), (9999, 0), (2, 0), (3, 15)]) == [9999, 1, 2, 3]
}

test "a batch stays whole when a restart makes it pass the number before it" {
  first_run: List<(Int, Int)> = [(497, 0), (498, 0), (499, 0), (500, 0), (1, 15), (2, 15)]
  expect order(first_run + [(1, 30), (2, 30), (3, 30), (4, 30), (5, 45)])[6..] == [1, 2, 3, 4, 5]
  expect order(first_run + [(1, 30), (4, 30), (5, 45)])[6..] == [1, 4, 5]
}

test "without a rhythm, a fall has both readings" {
  sequence = rebuilt([(500, 0), (1, 15)])
  expect sequence.step(sequence.stamps[0], sequence.stamps[1]) is :loss_or_restart(_, _)
}

test "a long enough pause may hide a whole lap" {
  sequence = rebuilt([(1, 0), (2, 1), (3, 2), (4, 1000), (5, 11_000)])
  expect not pauses.may_hide_lap(sequence, 3, now)
  expect pauses.may_hide_lap(sequence, 4, now)
}

// Returns files in a row, 15 minutes apart.
fn in_a_row(first: Int, count: Int, from_minute: Int) -> List<(Int, Int)> {
  List.filled_by(count, at => ((first + at - 1) % 9999 + 1, from_minute + 15 * at))
}

test "a clock that's set back leaves the order alone, even at a wraparound" {
  first = each(100, 9999 - each(15..=25))
  before = in_a_row(first, 20, 0)
  after = in_a_row(first + 20, 20, 300 - each(15, 30, 60, 120, 67))
  expect order(before + after) == (before + after).map(file => file.0)
}

test "a clock that's set back to before the oldest file leaves the order alone" {
  files = in_a_row(5000, 10, 0) + in_a_row(5010, each(1, 20), each(0, -10, -200))
  expect order(files) == files.map(file => file.0)
}

test "a clock that's set back leaves the order alone, even if it mixes all the batches" {
  files: List<(Int, Int)> = [(194, 0), (195, 0), (196, 15), (197, 15), (198, 1), (199, 1)]
  expect order(files) == files.map(file => file.0)
}

test "one file with a wrong time keeps its place" {
  var files = in_a_row(100, 40, 0)
  files[20].1 = each(-60, 22, 530, 30_000)
  expect order(files) == files.map(file => file.0)
}

test "a restart doesn't fill an earlier gap" {
  expect order([(1, 0), (3, 30), (4, 45), (5, 60), (2, 90), (3, 105)]) == [1, 3, 4, 5, 2, 3]
}

test "files that are sent again with new times are reuses, and not a restart" {
  resent = each(3, 38)
  sequence =
    rebuilt(in_a_row(1, 40, 0) + [(resent, 590), (resent + 1, 591)] + in_a_row(41, 20, 600))
  expect sequence.stamps.map(stamp => Int(stamp.counter)) == List.filled_by(60, at => at + 1)
  expect sequence.reused.map(reuse => Int(reuse.placed.counter)) == [resent, resent + 1]
}

test "a number that's repeated after the run's last file is a reuse, if it's a recent one" {
  expect rebuilt(in_a_row(1, 40, 0) + [(38, 590)]).reused.size == 1
  expect rebuilt(in_a_row(1, 40, 0) + [(5, 590)]).reused.is_empty()
}

test "an old number that's repeated while two runs overlap is a reuse, if its run goes on" {
  files = in_a_row(1, 12, 0) + in_a_row(1, 20, 50)
  sequence = rebuilt(files + [(3, 217)])
  expect sequence.stamps == rebuilt(files).stamps
  expect sequence.reused.map(reuse => Int(reuse.extra.counter)) == [3]
}

test "a restart that's too quick for its losses isn't a reuse" {
  expect rebuilt(in_a_row(1, 40, 0) + in_a_row(4, 50, 600)).reused.is_empty()
}

test "files from a clock that was lost go in the hole that they fill" {
  first = each(1, 120)
  ancient = each(-1_000_000, 300)
  files = in_a_row(100, 20, 0) + in_a_row(first, 2, ancient) + in_a_row(first + 2, 20, 330)
  expect order(files) == files.map(file => file.0)
}

const long_ago = -1_000_000

// Returns each placed file as it was given.
fn placed(files: [(Int, Int)]) -> List<(Int, Int)> {
  rebuilt(files).stamps.map(stamp => (Int(stamp.counter), (stamp.time - Moment.epoch()) / 1m))
}

test "old files have no place if they fill no hole" {
  dated = in_a_row(100, 5, 0) + in_a_row(1, 5, 75)
  files = in_a_row(1, 2, long_ago) + dated
  expect placed(files) == dated
  expect rebuilt(files).unplaced.map(stamp => Int(stamp.counter)) == [1, 2]
}

test "a file is undated after a pause of over a year, unless that ends in the future" {
  year = 365 * 24 * 60
  expect rebuilt([(7, -year), (100, 0), (101, 15)]).unplaced.is_empty()
  expect rebuilt([(7, -year - 1), (100, 0), (101, 15)]).unplaced.size == 1
  expect rebuilt([(7, -3 * year), (9, -year - 1), (100, 0), (101, 15)]).unplaced.size == 2
  expect rebuilt([(7, 0), (8, 15), (100, 2 * year)]).unplaced.is_empty()
}

test "the oldest hole takes the earliest file, and a file fills one hole" {
  (first, second, third) = (in_a_row(2, 4, 75), in_a_row(2, 4, 150), in_a_row(2, 4, 225))
  files = in_a_row(100, 4, 0) + [(1, long_ago)] + first + [(1, long_ago + 1)] + second + third
  expect placed(files) == files
}

test "an undated file may fill part of a hole, even at a wraparound" {
  files = in_a_row(9995, 3, 0) + [(9999, long_ago), (1, long_ago + 15)] + in_a_row(3, 3, 105)
  expect placed(files) == files
}

test "a gap that may be a restart doesn't take the files that a sure restart lacks" {
  files =
    in_a_row(20, 4, 0) + in_a_row(25, 4, 1000) + in_a_row(1, 2, long_ago) + in_a_row(3, 4, 1090)
  expect placed(files) == files
}

test "a restart that overtakes the counter while undated keeps what's left of its files" {
  undated = in_a_row(1, 2, long_ago) + in_a_row(4, 4, long_ago + 45)
  files = in_a_row(2, 4, 0) + undated + in_a_row(8, 3, 165)
  expect placed(files) == files
}

test "undated files that count up to the oldest dated one go before it, over any number of laps" {
  files = in_a_row(9000, 12_000, long_ago) + in_a_row(21_000, 3, 0)
  expect placed([(5, long_ago - 15)] + files) == files
}

test "the jump to a dated file is no pause" {
  sequence = rebuilt(in_a_row(1, 3, long_ago) + [(4, 0)])
  (undated, dated) = (sequence.stamps[2], sequence.stamps[3])
  expect not pauses.may_hide_lap(sequence, 3, now)
  expect sequence.step(undated, Stamp { ..dated, counter: 5 }) is :loss(_)
  expect rebuilt([(1, long_ago), (2, 0)]).rhythm is none
}

test "a restart with an unset clock is plain even without a rhythm" {
  sequence = rebuilt([(520, 0), (1, long_ago), (2, 30)])
  expect sequence.step(sequence.stamps[0], sequence.stamps[1]) == :restart([])
}

test "a run that's over doesn't stand in for a file that the next run lost" {
  set_back = each(0, 20, 50)
  pause = each(0, 100)
  after = in_a_row(1, 7, 120 - set_back) + in_a_row(9, 4, 240 - set_back + pause)
  files = in_a_row(1, 8, 0) + after
  expect order(files) == files.map(file => file.0)
}

test "a counter that leaps ahead under a right clock stays in order of time" {
  files = in_a_row(1, 3, 0) + in_a_row(517, 4, 45) + in_a_row(1, 30, 105) + in_a_row(600, 4, 555)
  expect order(files) == files.map(file => file.0)
}

test "wild names don't stop the audit" {
  today = Moment.epoch() + 57 * 365 * 24h
  stamps = List.filled_by(50, at => Stamp { time: today, counter: 10 + at }) + [
    Stamp { time: today + 1m, counter: 50_000_059 },
    Stamp { time: today + 7900 * 365 * 24h, counter: 1 },
  ]

  widest = Range { first: 1, last: 999_999_999_999_999_999 }
  expect rebuild(widest, stamps, horizon: today).stamps == stamps
}

test "files that begin at the first number, outlast the run or had time for losses are a restart" {
  (before, after) = (in_a_row(1, 17, 0), in_a_row(18, 7, 255))
  others = each(in_a_row(1, 3, 241), in_a_row(3, 12, 241), [(2, 254)])
  expect rebuilt(before + others + after).reused.is_empty()
}

test "a file that's sent again is matched on its own lap, however far back that is" {
  (files, again) = each((in_a_row(1, 12_000, 0), 1990), (in_a_row(1, 9000, 0), 5))
  sent_at = 15 * (files.size - 5) + 1
  stamps = (files + [(again, sent_at), (again + 2, sent_at)]).map(((counter, minute)) => {
    Stamp { time: Moment.epoch() + 1m * minute, counter }
  })

  sequence = rebuild(range, stamps, horizon: Moment.epoch() + 1m * 200_000)
  own = files.find_last_where(file => file.0 == again) else panic("the run has it")
  expect sequence.reused.map(reuse => reuse.placed) == [stamps[own], stamps[own + 2]]
}

test "a file with a wrong time isn't a reuse of the lap before" {
  var files = in_a_row(1, 10_100, -150_000)
  files[10_050].1 += each(-100, 100)
  expect order(files) == files.map(file => file.0)
}

test "a file isn't a front if it's dated in a pause that left time for a restart and its losses" {
  files = in_a_row(9995, 5, 0) + [(2, 120), (1, 135), (3, 180)]
  expect placed(files) == files
}

test "a file isn't a front if it's dated after the run, or ends on another number" {
  run = in_a_row(5000, 8, 0) + in_a_row(3, 8, 150)
  other = each(in_a_row(1, 2, 250), in_a_row(1, 1, 200))
  expect placed(run + other) == run + other
}
