# Missing Switch Files

`switch-audit` checks the numbered statistics files of network switches, while collectors go on
moving them from an incoming folder to a working folder to an archive. It tells real gaps from
counter wraparound, restarts and files still on their way, and reports conflicting duplicates and
silent switches. It only reads, and keeps nothing between runs.

    stet release -o out/switch-audit
    out/switch-audit INCOMING WORKING ARCHIVE

For example:

    mkdir -p /tmp/demo/in /tmp/demo/work /tmp/demo/old
    touch /tmp/demo/old/LON_9998_202701070900.dat /tmp/demo/old/LON_9999_202701070915.dat
    touch /tmp/demo/work/LON_0001_202701070930.dat
    touch /tmp/demo/old/PAR_9997_202701070900.dat /tmp/demo/old/PAR_9998_202701070915.dat
    touch /tmp/demo/work/PAR_0001_202701070945.dat /tmp/demo/in/PAR_0002_202701071000.dat
    out/switch-audit /tmp/demo/in /tmp/demo/work /tmp/demo/old --now 2027-01-07T10:30:00Z

```text
switch   LON: 3 files, every 15m, counter 0001-9999, 1 wraparound
silent   LON: nothing for 1h, since 0001 (2027-01-07T09:30:00Z)
switch   PAR: 4 files, every 15m, counter 0001-9999, 0 wraparounds
unclear  PAR: between 9998 (2027-01-07T09:15:00Z) and 0001 (2027-01-07T09:45:00Z): either 9999 is missing, or the switch restarted
2 switches, 2 problems
```

It exits with 0 if all is well and with 1 if there are problems. It exits with 2, and gives no
verdict, if an option is wrong, a folder can't be read, no file's name matches, or the file of
`--accept` can't be read or has a bad line.

## Options
| Option | Default | Meaning |
|-|-|-|
| `--names PATTERN` | `{switch}_{counter}_{time}*` | How files are named. `*` is any text. A time is `YYYYMMDDhhmm`, and may have seconds, one of `T_-.` after the date, and `Z` or `+hhmm` at the end. Names with an end time, such as `202701070900-0915`, need `{time}-*`, or the end can pass for an offset |
| `--local-time` | UTC | A time without an offset is in the zone of `TZ`, or else the machine's |
| `--counter RANGE` | by its digits | `1-9999` for all switches, or `LON=0-65535` for one. It can be repeated. A name that has no files is a problem |
| `--transit DURATION` | `15m` | The longest that a finished file takes to arrive |
| `--wait DURATION` | `2s` | The pause before the second look |
| `--now TIME` | the present | Judge lateness as of this time, as for a copy of the folders |
| `--accept FILE` | none | Known losses, as lines from earlier reports. They're then no problem |
| `--since WHEN` | everything | Only report from this time on. It's a time as for `--now`, or a length such as `12h`, counted back from `--now` or the audit's start. It can't be later than that |

## The report
Each line begins with its kind.

| Kind | A problem? | Meaning |
|-|-|-|
| `missing` | yes | A true gap, which may follow a restart |
| `unclear` | yes | A restart and a loss both fit, and the line gives both |
| `lap` | yes | A pause so long that a whole lap of the counter could have been lost in it by now |
| `conflict` | yes | Copies of a file differ, or a number was reused with another time |
| `unread` | yes | Copies couldn't be read to compare them |
| `silent` | yes | The switch is later than its rhythm allows |
| `undated` | yes | Files are over a year older than the rest, and no place was found for them |
| `future` | yes | Files are dated in the future, so a clock or the time zone is wrong |
| `range` | yes | Counters are outside the range given by `--counter`, or it names a switch that has no files |
| `switch` | no | A summary of one switch |
| `awaited` | no | Files may still be on their way |
| `restart` | no | The switch restarted, and no number after that is absent |
| `clock` | no | The time goes back from one file to the next |
| `copies` | no | Copies weren't compared, because they're compressed differently |
| `accepted` | no | A `missing`, `unclear`, `lap` or `silent` line that an entry of `--accept` accepts |
| `unused` | no | An entry of `--accept` accepts nothing, and can be pruned |
| `ignored` | no | Something in the folders isn't a statistics file |

[NOTES.md](NOTES.md) has the finer rules. Two million files on a RAM disk take 5 seconds and 800 MB.
Half a million take about a second, with 10,000 entries in `--accept` or without.

## Accepting known losses
A file that's gone for good would fail every audit until the archive is purged. Keep such losses in
a file, and only news fails the audit. The audit never writes that file. With the example above, and
`switch-audit` on the PATH:

1. **Audit.** The file may be empty at first.

       cd /tmp/demo
       touch accepted.txt
       switch-audit in work old --now 2027-01-07T10:30:00Z --accept accepted.txt > report.txt

2. **Accept.** Look into each problem. If it can't be mended, copy its line into the file, with a
   reason after ` # ` if you like.

       grep '^unclear  PAR:' report.txt | sed 's/$/ # disk failed/' >> accepted.txt

   The next audit gives that line as `accepted`, with its reason, and ends with `2 switches, 1
   problem, 1 accepted`.

3. **Prune.** Once the files have been fetched again or the archive has been purged, the entry
   accepts nothing, and the report gives its line's number. Delete those lines, the last one first.

   ```text
   unused   PAR: line 1 of --accept matches no problem
   ```

An *entry* is a `missing`, `unclear`, `lap` or `silent` line. Blank lines, lines that begin with `#`,
and white space around a line or a reason are skipped. Any other line is an error, which gives its
number. An entry only accepts lines of its own switch and form:

| Form | It's accepted if |
|-|-|
| A gap that lists numbers, `missing` or `unclear` | Both of its times lie within the entry's, ends included, and the entry lists every number that it lists, in either reading |
| A pause before a restart | Both of its times lie within the entry's |
| A `lap` line | Both of its times lie within the entry's |
| A `silent` line | It has the same "since" file, however long the silence has lasted. That's how to retire a switch |

So what's left of a gap stays accepted when some files are fetched again. But one entry must cover a
whole line, and a gap that has grown is a problem, all of it. If an entry's second time is before its
first, or over 365 days after it, the line must have the very same two neighbors. If several entries
accept a line, the first gives the reason, and they all count as used.

A line that meets these terms is still a problem if it's plainly another loss: one that reaches
beyond the entry's two files in the switch's order, or lacks a number that the entry has excused
already. That takes a wrong clock, a batch, or a lap or restart that was hidden in the entry's
period. Once the entry's own two files have been purged, the order can't show that any more.

Names that differ only in bytes that can't be printed look the same in the report. For such switches
an entry only accepts a line that hasn't changed, and if two have the very same line, it accepts both.

## Reporting on last night only
With `--since`, the *period* begins at that moment and includes it. Files whose names are dated
before then are *history*. With the first example:

    switch-audit in work old --now 2027-01-07T10:30:00Z --since 40m

```text
switch   LON: 0 files, every 15m, counter 0001-9999, 0 wraparounds
silent   LON: nothing for 1h, since 0001 (2027-01-07T09:30:00Z)
switch   PAR: 1 file, every 15m, counter 0001-9999, 0 wraparounds
2 switches, 1 problem, since 2027-01-07T09:50:00Z
```

- Gaps, restarts, conflicts and the like among history's files get no line, and are no problem.
  History still shows each switch's rhythm and range, so the audit takes about as long.
- A `switch` line counts the period's files, and the wraparounds between them. A switch with nothing
  to show gets no lines and isn't counted, but one that's silent is always shown.
- A gap that begins in history and ends in the period is reported whole, since no name says when its
  files were written. It's only history if it ends at the period's very start, and the switch's
  rhythm shows that it writes one file at a time.
- `ignored` lines stay, and a name in `--counter` is only a problem if it has no files at all.
- `--accept` works on the lines that are left. There are no `unused` lines, so prune without
  `--since`.

**Let each period overlap the last,** as with `--since 26h` once a day. A gap that was still awaited
at one audit would otherwise be history at the next.

A restart can set a clock back or unset it, and give last night's files old names. Their losses and
conflicts are still reported if they come after one of the period's files in the switch's order, or
if they lead up to the period's first file while dated before the files that they follow. Otherwise
the names are believed, so undated files that have no place are history. So are the files of a clock
that's still behind, once they've passed the time at which it was set back. A file whose clock was
ahead can bring back the losses after it, but only if the switch has had time since its date, at the
quick pace, for all the files that follow it.

So a period has these limits:
- **A loss just before it fails the audit,** if the file after the gap is dated after its start.
- **An old loss can fail it** if a clock was ahead, or if one that was behind for days was put right
  in the period.
- **A clock that's set back at its very start hides the losses** until it has passed that time.

## A pause before a restart
Before a restart, a switch may have been down, or have written files that were lost. Take the time
between the two files, less one usual interval for each number that's absent after the restart. If
that's at least the switch's slow interval and its usual one together, both readings are given:

```text
restart  LON: between 0500 (2027-01-06T09:45:00Z) and 0001 (2027-01-07T10:00:00Z): the switch restarted
unclear  LON: between 0500 (2027-01-06T09:45:00Z) and 0001 (2027-01-07T10:00:00Z): either the switch was down, or files from 0501 on are missing
```

That's a problem, even if the switch really was down. **A shorter pause can still hide a loss.** For
a switch that writes every 15 minutes, that's one under 30 minutes. For one that's quiet at night,
it's as long as the night.

A wait that ends in a restart joins the rhythm once it has come five times in ten days. So a switch
that starts at 0001 each morning isn't silent at night, and only gets its `restart` lines, unless a
night is longer by a usual interval. **A loss that comes as often passes for a night.**

## Files that are sent again
Files that repeat a run's numbers under other times while it goes on get a `conflict` line each,
with the earlier time first. They neither make a gap nor hide one. But these can pass for a restart,
with the gaps that it would leave:
- Files that begin at the counter's first number. **So a reuse of 0001 is no problem,** and only
  gets `restart` and `clock` lines.
- Files that outlast the run.
- A number so low that there was time for a restart to lose those before it, such as 0002 after a
  usual interval, or many more in a night. That holds even if the run then goes on too soon for a
  restart to have lost the numbers in between.
- Files that could be an earlier run's own, because they count on from it, or are dated before the
  wraparound that they follow. So can files dated before their regular ones that are most of a run.

## Wrong clocks
A restart with a clock that's set back or unset gets a `restart` line and a `clock` line, and is no
problem. The leap ahead when a set-back clock is put right is no pause before a restart.

A run's first files may be dated ahead, as when a switch boots on local time. A run that ends on the
number just before another's first, and is dated wholly within that other run, goes in front of it
and gets a `clock` line.

A file is *undated* if a pause of over a year (365 days) lies between it and the switch's later
files, leaving aside those dated in the future. It goes in a hole that its number fills, wholly or
partly, which may be the numbers absent just after a restart. Or it goes just before the oldest
dated file, if it counts straight up to that. The jump from it to a dated file is no pause. Any that
are left make no gap, and get one `undated` line. **A switch that really paused for over a year is
treated the same way,** so its old files may fill a hole, and a lap lost in that pause isn't
reported.

Names can't show everything:
- If they also fit a right clock and a loss, the loss is reported. That happens when all of a
  restart's files are dated before the switch's oldest, or within one of its pauses. It can also
  happen when runs that overlap have nearly the same numbers at the same times, or when a clock is
  set back at a low counter. Both are commoner on a switch that writes in batches.
- **A second restart with its clock set back can leave the same names as first files that are dated
  ahead.** If it writes just the numbers that the first one lost, that loss goes unseen. So it can
  with a right clock, if it falls in one of the switch's usual waits, such as its night.
- First files that are dated ahead into an unusual pause of their run also fit a right clock, a
  second restart and a loss. That loss is reported.
- If a restart is dated around all that's left of the run before, and has its numbers too, those
  files are conflicts.
- Files that were lost just before a restart go unseen if that restart sets the clock back or unsets
  it, or if their pause passes for a set-back clock being put right.
- A set-back of one interval or less doesn't make the time go back, and one that's been purged has
  left no trace. Putting such a clock right at a restart looks like a pause, as does setting a clock
  ahead.
- A loss goes unseen if another run ends on the lost number just when it was due, or if the numbers
  on both sides of a restart follow one another. It can also pass for a restart, if the clock is set
  back right at the loss while the counter is low or wrapping.
- With `--local-time`, the hour that repeats is a clock that's set back. If the counter wraps in
  that hour, a file may be called missing until it's over, and a lost last number can go unseen.

## Other limits
- **The quick pace is trusted.** A switch that loses files faster than that, just after a restart or
  a wraparound, can have its right clock taken for a wrong one. The audit may then report a reuse,
  the wrong numbers or, very rarely, nothing.
- **A range may be guessed.** Without `--counter`, a wrap at 65535 looks like a restart, so the loss
  of the last files only shows if it leaves a long pause.
- **There's no list of switches.** One with a single file is never called silent, and one with none
  is only reported if `--counter` names it. An archive that isn't mounted passes if the other
  folders have files.
- **A weekend is no part of a rhythm.** A switch that only writes on weekdays is silent each
  weekend.
- **An ordinary pause isn't always trusted.** With a counter of one or two digits, a night or the
  wait between bursts can get a `lap` line. With any counter, a restart between bursts can be
  `unclear`.
- **Compressed copies aren't unpacked.** The same data, compressed twice by gzip, can be a
  `conflict`.
- **A night that leaves time to reach the counter's last number** makes each morning's 0001
  `unclear`, since the files up to there may be missing.
- **A restart just after the last number hides its pause.** It's a plain wraparound. With unpadded
  counters and no `--counter`, so is one after 999.
- **A switch that has sped up keeps its old allowance** for a while, and isn't called silent within
  it.
- **An empty file counts as present,** if it's the only copy.
- **A checksum file stands in for its lost data,** unless the pattern ends with the data's
  extension.
- **A purge has to remove the oldest files first, and leave none behind.** One in the folder's own
  order, as by `find -delete`, fails an audit that it overlaps. One old file that's left in any
  folder makes a gap that grows with each purge, so yesterday's entry doesn't accept it.
- **`--now` doesn't say how long a file has been unchanged.** In a fresh copy of the folders, an
  abandoned transfer stands in for its lost file. And a short copy that would have been awaited then
  is a `conflict` hours later.
- **Some hidden names make up a switch,** until they've been unchanged for the transit time.
  ProFTPD's `.in.NAME.` and macOS's `._NAME` do, and the first doesn't count for its file.
- **The default pattern can misread a counter of 12 digits** as a time, if the switch's name ends in
  a number, as `MSC_7` does.
- **Two busy counters under one name are slow.** Half a million such files can take minutes.

## What's proved
The numbers are those of the rules in [NOTES.md](NOTES.md), and each item says which part of them is
proved. Each proof is about a run that doesn't crash.

**The proofs take a switch's order and rhythm as given.** Working those out is only tested. So it
isn't proved that a file which is called missing is really absent, or that every loss is found. A
wrong clock can put files in the wrong order, as the limits above say.

- **Two looks (1, 7).** No report is printed until incoming, working and archive have been listed
  twice in that order, with no listing failing. If the audit fails, it exits with 2. The program
  only reads files, and runs no other program. It's only tested that a listing finds every file,
  that it fails if a subfolder can't be read, and that its files are credited to the right look.
- **What's present (1).** A file counts as present just when either look saw it, under its own name
  or as a transfer under way. Reading a name, and telling a transfer that's under way from one that
  was abandoned, are only tested.
- **No file is dropped (3).** Every switch is audited. Each of its files is in its order, or set
  aside as a reuse, as too old to place or as out of range. Putting files in order neither drops,
  repeats nor invents one, so one file fills one hole at most.
- **Undated files (3).** One is only put between two dated files if its number may be missing there.
  It's only put before the oldest if there are undated files for all the numbers in between. It's
  only tested which files are undated, that one is placed whenever it could be, and which file goes
  in which hole.
- **Wraparounds and gaps (2, 3).** Every pair of neighbors in the order is judged, starting at the
  oldest file that the second look saw. A step from the counter's last number to its first is always
  a wraparound, and nothing else is. For any other skip, each reading lists exactly the numbers that
  were skipped. Finding a switch's range, from `--counter` or by guessing, is only tested.
- **Restart or loss (4).** If there was time for both, both readings are kept, unless they'd name
  the same files. After a dated file, a restart is only the sole reading if the counter had no time
  to go around at the switch's quick pace.
- **A pause before a restart (4, 8).** A restart that's the sole reading gets a second one just when
  its pause is as long as is said above. The jump from an undated file never does. If the switch's
  time goes back somewhere, part of a pause may be put down to its clock being put right, and how
  much is only tested. Otherwise the whole pause counts.
- **Laps.** A pause only gets a `lap` line if, between the file before it and the audit's time, the
  switch had time for a whole lap at its quick pace. That it gets one whenever it should is only
  tested.
- **Names in `--counter`.** It's a problem if one names a switch that has no files. That each gets
  just one line, in order of name, is only tested.
- **Awaited (1).** A gap is awaited just when the first look hadn't seen files on both sides of it,
  or the file after it is dated within the transit time.
- **Copies (5).** If a file was seen in several places and isn't history, each copy is looked for in
  all three folders, until there's a conflict or a read fails. If the copies that are opened don't
  change meanwhile, they pass just when those that are compressed alike have the same bytes. Two
  that differ are a conflict, unless one is the start of the other. That such a short copy is
  awaited at first, and a conflict later, is only tested.
- **Silence (6).** A switch with a known rhythm is judged silent just when its latest file is older
  than that rhythm and the transit time allow. Files dated in the future don't count.
- **Accepting (9, 10, 11).** Every line keeps its order and its words, and the only new ones are
  `unused` lines. A line only becomes `accepted` if an entry has its switch's printed name and meets
  the terms in the table above, and it ends with such an entry's reason. An entry that says just
  what a line says always accepts it, unless that entry can also be read in another way.

  It's only tested that a different loss within an entry's terms is refused, and that what's left of
  a loss stays accepted. So are reading an entry, comparing a line by the times and numbers that it
  shows, which entry gives the reason, which entries are unused, and the count on the last line.
- **The period (12).** Without `--since`, no finding is left out, and with it none is made up.
  It keeps a silence, and whatever was found about a file that's dated in the period, apart from a
  loss that ends at the period's very start, as said above. Every such file has its copies checked.
  A gap between two of history's files is left out if the switch's time never goes back.

  So it isn't proved that an old loss never fails the audit. What's kept when the time does go back
  is only tested. So are reading WHEN, leaving out history's copies and the `unused` lines, that an
  entry doesn't excuse a number again in the period, and the counts of files, wraparounds and
  switches.
- **Lines and the exit code.** Each gap that's kept gets one line, of the kind that the table above
  gives, and so does each other finding on a switch or its copies. Every line is printed. A finished
  audit exits with 1 just when it has a line that the table calls a problem and that isn't accepted,
  and otherwise with 0. A line's words, including the switch and the numbers that it names, are only
  tested.

## What's only tested
Besides what's named above: reading the options, working out how many files a pause leaves time for,
seeing through a wrong clock (rules 8 and 14), learning a night that ends in a restart (rule 6),
and noticing a reused number (rule 13) or a file from the future.

The tests play switches that are steady, jittery, irregular or write in batches, and check the audit
against what really happened. With a right clock, their files have to stay in order of time, unless
rule 14 applies. (An uneven one that both loses files and starts over is first made to show its
quick pace.) Each kind also has its clock set back without a restart, and steady ones restart with
it set back or unset. A punctual one has to have its losses before a restart reported. Others write
in bursts, or only by day, with a counter that runs on or starts over. Steady ones also send files
again, and date a run's first files ahead or others in the future. More tests move a file or purge
the archive before each of the audit's file operations in turn, fail the disk during a survey, and
run the built program among real collectors and on a large archive. For `--accept`, made-up switches
lose files and get some back, and what's accepted is compared with a slow model. A script goes
through the routine with 10,000 entries. For `--since`, made-up switches lose files on both sides of
the start, some after a restart with a wrong clock, and the report is compared with what happened
and with the whole audit's.

## What's checked at run time
The limits in package.stet also keep the program from changing any file, or reading outside the
folders and the file that it's given and the machine's time zone.
