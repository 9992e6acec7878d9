# Notes

## Rules that must always hold
1. A file that's only moving between the folders is never called missing. Nothing is called missing
   until a second look, through incoming, working and archive in that order, has failed to find it.
2. A normal wraparound is never a gap.
3. No loss is hidden: each number that a switch skipped is in a gap, or is explained by a restart.
   That holds after a restart with a wrong clock too, and one file fills one hole at most. Rules 12
   and 14 come first.
4. When a restart and a loss both fit, the report gives both readings. That includes a long pause
   before a restart, which is a problem unless it's awaited, or has joined the rhythm under rule 6.
5. Copies of a file that differ are reported, and copies that are the same aren't. Rule 12 comes
   first.
6. A switch is called silent when it's later than its own rhythm allows, and not before. Its usual
   night is part of that rhythm, whether its counter runs on or starts over. A wait that ends in a
   restart joins the rhythm once it has come five times in ten days, and no sooner.
7. The audit changes nothing in the folders, and gives no verdict if it couldn't read them all.
8. A clock that's set back or unset doesn't by itself make a pause before a restart. A restart with
   such a clock gives no `missing`, `unclear`, `lap` or `conflict` line when every file is there
   under its own name, and would have given none with a right clock. Where the names can't tell that
   from a loss, rules 3 and 4 come first, and where they can't tell it from a reuse, rule 13 does.
9. An entry of `--accept` never excuses a different loss: not another switch's, not a number that it
   doesn't list, and not the same number on another lap or after another restart. That holds even
   for a loss that's within the entry's terms.
10. Any `missing`, `unclear`, `lap` or `silent` line that the audit prints is accepted when it's
    copied into that file unchanged. Where switches' names print alike, this comes before rule 9.
11. Accepting drops no line and changes no finding. The audit exits with 1 just when a problem is
    left unaccepted.
12. Only `--since` leaves findings out, and only old ones. Each switch is judged from all of its
    files, but a loss that's wholly history never fails such an audit. The exceptions are a gap that
    ends in the period, and a loss that a wrong clock may have dated too early. That's one which
    comes after a file that's dated in the period, even by a clock that was ahead, or one among
    files that lead up to the period's first while dated before those that they follow, however
    many.
13. Files that repeat a run's numbers while it goes on are conflicts, however many there are, and
    neither make a gap nor hide one. The exceptions are those that begin at the counter's first
    number or outlast that run, and a restart whose losses there was time for, however soon the run
    goes on after it.
14. A run that ends on the number just before another's first, and is dated wholly within that other
    run, goes in front of it. The exception is one that's dated in an unusual pause of the other
    run, where the names also fit a right clock, a second restart and a loss. That loss is reported.

## Other rules
README.md explains the terms. A *hole* is a place in a switch's order where numbers are absent.

### Folders and names
- There's also no verdict if an option is wrong, no file's name matches, or the file of `--accept`
  can't be read or has a bad line.
- Subfolders are surveyed too, except for hidden ones and lost+found. Links inside the folders
  aren't followed. One of the three folders may be inside another, but no two may be the same.
- Nothing before the oldest file that the second look saw is missing, so the archive may be purged.
- One pattern covers a whole audit. With `--local-time`, a time in the hour that repeats is read as
  the later one, once that has come.
- A name that begins with a dot, or ends in .part, .partial, .filepart or .tmp, is a transfer under
  way. It counts as present until it has been unchanged for the transit time. Such an ending may
  stand in place of the pattern's extension. A hidden name's ending of six characters is rsync's.

### Copies
- Files with the same switch, counter and time are copies, whatever else their names have.
- A copy that's just the start of another is awaited until it has been unchanged for the transit
  time, and is a conflict after that.
- A copy that ends in .gz, .bz2, .xz, .zst, .zip or .Z is only compared with others that end so.
- A copy that moves after the survey is looked for under the same path in the other folders. If it
  has gone to a new subfolder or name, it's left for the next audit to compare.

### Counters
- A counter has at most 18 digits. Its range is guessed from the most digits that a switch's names
  have: four mean 1 to 9999, or 0 to 9999 if it has a file numbered 0. So without `--counter`, the
  loss of a switch's only file 0 goes unnoticed.
- A range that names the switch wins over one for all. Each name in `--counter` that has no files at
  all gets one `range` line, and isn't counted as a switch. These lines come in order of name, after
  all the switches' lines and before any `ignored` line.
- After a restart, a counter begins at the number that it wraps around to. One that goes up by one
  is never taken for a restart.

### Rhythm and silence
- The slow and the usual interval are the 99th percentile and the median of a switch's last 1,000
  intervals. The slow one is at least the fifth longest of its last ten days, which is a busy
  switch's night. The quick pace is the 10th percentile, over all the intervals or the last 100,
  whichever is less.
- For rule 6, a wait counts if it ended less than ten days before the switch's latest file. Waits
  without a restart count toward the five, and one usual interval comes off for each number that's
  absent after a restart. If a switch starts over each time that it writes, that wait is its rhythm.
- Files that are sent again are no part of the rhythm. Undated files that have no place only give
  the rhythm if the others don't show one.
- A switch is silent once its latest name is older than its slow interval, its usual one and the
  transit time together. A switch whose rhythm is unknown is never called silent.
- A file is dated in the future if it's ahead by more than the transit time. It's no sign of life,
  and doesn't make a gap awaited.

### Order
- Files go in order of time, and the clock is believed unless that would need lost files that there
  was no time for. A file whose time can't be right goes in the hole that its number fills, or in
  front if its number comes before them all.
- Files with the same time count on from the file before them. But if their numbers span no more
  than the switch's largest batch, they stay in their own order, and a restart comes before them.
- Where the files from before and after a restart overlap in time, those whose numbers follow one
  another stay together, and the run that began first comes first. The oldest run's start may have
  been purged, so its counter and the rhythm say when it began.
- Under rule 14, the run that goes in front is at most twice as long as the other, and is dated
  within its first half lap.
- Each extra file with a reused number gets a line, which gives the earlier time first. The earlier
  file takes the number's place in the order, and may get a `clock` line, unless its time could
  change a gap or a pause. Otherwise the run's own file does.
- A file is undated if a pause of over 365 days lies between it and the switch's later files,
  leaving aside those dated in the future. It goes in a hole that its number fills, wholly or
  partly, which may be the numbers absent just after a restart. Or it goes just before the oldest
  dated file, if it counts straight up to that, even across a wraparound. Any that are left make no
  gap, and get one `undated` line.
- With a choice among undated files, the oldest hole takes the earliest, and counting up takes the
  latest. Numbers that only one reading of an `unclear` gap leaves absent are filled last, unless
  there's a file for each of them.

### Gaps and pauses
- A reading fits if the switch had time for its missing files, at a ninth above its quick pace. If
  neither fits, the smaller is given, along with the other if it's at most twice as large. A switch
  whose rhythm is unknown gets both, unless its time goes back there.
- The jump from an undated file to a dated one counts as no time, and so is no pause.
- A pause before a restart is the time between the two files, less one usual interval for each
  number that's absent after the restart. Its line comes straight after the restart's own, and is
  awaited like any gap. A gap that has two readings already doesn't get one, nor does a switch whose
  rhythm is unknown.
- A pause gets a `lap` line if a lap fits in it, unless the files around it took longer than the
  pause, as when a switch writes in bursts. Those are up to a twentieth of a lap on each side, less
  their longest wait. A pause that ends in the future only counts up to the audit's time, or up to
  the next file in the order that isn't dated in the future.
- After a restart has set the clock back, a leap ahead by up to as much gives no `lap` line.
- Where the time goes back, with a restart or without, the clock is behind by as much as the file is
  early. The next long pauses put it right, and that much of them is no pause before a restart. If
  less than a usual interval is left over, the clock counts as right.
- A clock that goes back by the length of the last long pause, to within a usual interval, had gone
  ahead and is right again. So it excuses no later pause.

### `--accept`
- The file of entries is read before the survey. It may be empty or begin with a byte-order mark,
  and its comments and reasons needn't be UTF-8. White space around a line or a reason is skipped,
  and a `#` with nothing after it gives no reason.
- An entry is worded and spaced as the audit prints it, apart from the padding of its numbers. Any
  other line is a bad line, and the error gives its number. So is one whose kind doesn't go with its
  words, or whose count of files is wrong.
- An entry's terms are those in README.md's table. Its times include both ends, and the numbers of
  both readings count, in the entry and in the line. A year there is 365 days.
- One entry must cover a whole line. If several do, the first gives the reason, and they all count
  as used.
- An entry accepts no line that comes before its first file or after its second, in the switch's
  order, even where a batch or a wrong clock gives them the same times. Nor does it accept the loss
  of that first file.
- An entry excuses each number once, even if that was in history. If files that were fetched again
  show it missing on two laps or runs, only the earlier line is accepted. Of an `unclear` gap, the
  first reading counts for this.
- Names that differ only in bytes that can't be printed look the same in the report. Their entries
  only accept a line that hasn't changed at all.
- If a switch's name has an entry's words in it, so that the entry can be read in several ways, it's
  for the longest name that has files, or else for the shortest.
- The last line groups the thousands in each of its counts, as in `10,000 accepted`.

### `--since`
- The period includes its start, which can't be after `--now` or the audit's start. It keeps any
  fraction of a second, which the last line leaves off.
- A `switch` line counts the period's files, and the wraparounds between them. A switch with nothing
  to show gets no lines and isn't counted, so an audit may pass with `0 switches`. A silent one is
  shown however long ago it stopped, and so is every `ignored` line.
- A gap that begins in history and ends in the period is reported whole. It's only history if the
  file after it is dated at the period's very start, by a switch that's known to write one file at a
  time.
- A file with an old name has its losses and conflicts reported under the exceptions in rule 12. A
  file whose clock was ahead only brings back those after it if the switch has had time since its
  date, at the quick pace, for all the files that follow it.
- A restart, a clock that goes back or a reused number is reported if either of its two files is the
  period's. A restart is left out along with its loss, if that's wholly history.
- The `undated` and `range` lines count only the period's files. Those dated in the future are the
  period's.
