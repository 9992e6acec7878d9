# Missing Switch Files

Network switches write numbered statistics files, and collectors move them from an incoming folder
to a working folder to an archive. `switch-audit` reads the files' names while that goes on, and
tells you which files are lost, which copies disagree and which switches have gone silent. It
changes nothing, and remembers nothing from one audit to the next.

## The daily audit
Build the program, and put it on your PATH:

```sh
stet release -o out/switch-audit
export PATH="$PWD/out:$PATH"
```

Then give it the three folders. This example makes a few files first, and uses `--now` to pretend
that they're recent.

```sh
cd "$(mktemp -d)"
mkdir in work old
touch old/LON_9998_202701070900.dat old/LON_9999_202701070915.dat work/LON_0001_202701070930.dat
touch old/PAR_9997_202701070900.dat old/PAR_9998_202701070915.dat
touch work/PAR_0001_202701070945.dat in/PAR_0002_202701071000.dat
switch-audit in work old --now 2027-01-07T10:30:00Z
```

```text
switch   LON: 3 files, every 15m, counter 0001-9999, 1 wraparound
silent   LON: nothing for 1h, since 0001 (2027-01-07T09:30:00Z)
switch   PAR: 4 files, every 15m, counter 0001-9999, 0 wraparounds
unclear  PAR: between 9998 (2027-01-07T09:15:00Z) and 0001 (2027-01-07T09:45:00Z): either 9999 is missing, or the switch restarted
2 switches, 2 problems
```

LON has lost nothing, but has stopped writing. PAR either lost a file or restarted. The audit exits
with 0 if all is well, with 1 if there are problems, and with 2 if it can't give a verdict, as when
a folder can't be read.

### Accept the losses that you know of
A file that's gone for good would fail every audit. So copy its line into a file for `--accept`,
with a reason after ` # ` if you like:

```sh
switch-audit in work old --now 2027-01-07T10:30:00Z > report.txt
grep '^unclear' report.txt | sed 's/$/ # disk failed/' >> accepted.txt
switch-audit in work old --now 2027-01-07T10:30:00Z --accept accepted.txt
```

That line now begins with `accepted`, and the report ends with `2 switches, 1 problem, 1 accepted`.
Such an *entry* can be any `missing`, `unclear`, `lap` or `silent` line, and accepts lines of its
own switch and form. If its times go back, or are over a year apart, the line must be between the
very same two files.

| Form | The line is accepted if |
|-|-|
| A gap that lists numbers | Its times lie within the entry's, and the entry lists all of its numbers. |
| A pause before a restart, or a `lap` line | Its times lie within the entry's. |
| A `silent` line | It has the same "since" file. That's how to retire a switch. |

So a gap stays accepted while you fetch its files again, but not if it grows. When an entry is no
longer needed, an `unused` line gives its line number, and you can delete it.

### Report on the last day only
`--since` reports on a *period*, and leaves out the *history* before it. Once a day, use
`--since 26h`, so that the periods overlap.

```sh
switch-audit in work old --now 2027-01-07T10:30:00Z --since 40m
```

```text
switch   LON: 0 files, every 15m, counter 0001-9999, 0 wraparounds
silent   LON: nothing for 1h, since 0001 (2027-01-07T09:30:00Z)
switch   PAR: 1 file, every 15m, counter 0001-9999, 0 wraparounds
2 switches, 1 problem, since 2027-01-07T09:50:00Z
```

`--accept` works on the lines that are left. There are no `unused` lines, so look for those without
`--since`.

## Reading the report
A switch's *counter* numbers its files. After its last number it *wraps around* to its first, and
once all the way around is a *lap*. It also goes back to its first number when the switch
*restarts*. A *run* is the files from one restart to the next, a *gap* is numbers that a switch
skipped, and a *batch* is several files with the same time.

The audit learns each switch's *rhythm* from the waits between its files. The *usual interval* is
the typical wait. The *slow interval* is the longest that keeps coming back, such as a quiet night.
The *quick pace* is about the shortest, and shows how many files there was time to lose.

| Kind of line | A problem? | Meaning |
|-|-|-|
| `missing` | yes | Files are lost. |
| `unclear` | yes | A restart and a loss both fit, and the line gives both *readings*. |
| `lap` | yes | A pause was so long that a whole lap could have been lost in it. |
| `conflict` | yes | Copies of a file differ, or a number was *reused* with another time. |
| `unread` | yes | Copies couldn't be read to compare them. |
| `silent` | yes | The switch is later than its rhythm allows. |
| `undated` | yes | Files are *undated*, or over a year older than the rest, and fit nowhere. |
| `future` | yes | Files are dated in the future, so a clock or the time zone is wrong. |
| `range` | yes | Files are outside the range of `--counter`, or it names a switch that has none. |
| `switch` | no | This sums up one switch. |
| `awaited` | no | Files may still be on their way. |
| `restart` | no | The switch restarted, and no number after that is absent. |
| `clock` | no | The time goes back from one file to the next. |
| `copies` | no | Copies weren't compared, because they're compressed differently. |
| `accepted` | no | An entry accepts this line. |
| `unused` | no | An entry accepts nothing. |
| `ignored` | no | Something in the folders isn't a statistics file. |

A *pause before a restart* is `unclear` once it lasts the slow and the usual interval together,
since the switch may have been down, or have written files that were lost. A restart may set the
clock back, or unset it to 1970 or 2000. That gets a `clock` line, and is no problem.
[NOTES.md](NOTES.md) has the finer rules.

## Options
| Option | Default | Meaning |
|-|-|-|
| `--names PATTERN` | `{switch}_{counter}_{time}*` | This is how files are named, where `*` is any text. |
| `--local-time` | UTC | A time without an offset is in the zone of `TZ`, or else the machine's. |
| `--counter RANGE` | a guess | Give `1-9999` for all switches, or `LON=0-65535` for one. It can be repeated. |
| `--transit DURATION` | `15m` | The *transit time* is the longest that a finished file takes to arrive. |
| `--wait DURATION` | `2s` | The audit looks through the folders twice, and waits this long in between. |
| `--now TIME` | the present | Lateness is judged as of this time, as for a copy of the folders. |
| `--accept FILE` | none | The file has your entries. Blank lines and those that begin with `#` are skipped. |
| `--since WHEN` | everything | The period begins at this time, or this long before the audit. |

A time in a name is `YYYYMMDDhhmm`. It may have seconds, one of `T_-.` after the date, and `Z` or
`+hhmm` at the end. Half a million files on a RAM disk take about a second, and two million take 5
seconds and 800 MB.

## Limits
### A loss can pass
Names and folders:
- There's no list of switches. One with no files is only reported if `--counter` names it, and an
  archive that isn't mounted passes if the other folders have files.
- An empty file counts as present, if it's the only copy.
- A checksum file stands in for its lost data, unless the pattern ends with the data's extension.
- In a fresh copy of the folders, an abandoned transfer stands in for its file, even with `--now`.

Restarts and pauses:
- A short pause before a restart can hide a loss. That's under 30 minutes for a switch that writes
  every 15, and up to a night for one that's quiet at night.
- A loss before a restart passes for a night once it has come five times in ten days.
- Without `--counter`, a wraparound at 65535 looks like a restart, so losing the last files only
  shows if it leaves a long pause.
- A restart just after the last number is a plain wraparound, which hides its pause. So is one after
  999, with unpadded counters and no `--counter`.
- A switch that loses files faster than its quick pace, just after a restart or a wraparound, can
  have its clock doubted. You may get a reuse, the wrong numbers or, very rarely, nothing.
- After a real pause of over a year, the old files count as undated. They may fill a gap, and a lap
  lost in that pause isn't reported.

Wrong clocks:
- Files lost just before a restart go unseen if it sets the clock back or unsets it, or if their
  pause passes for a clock being put right.
- A loss goes unseen if another run ends on the lost number just when it was due, or if the numbers
  on both sides of a restart follow one another.
- A loss can pass for a restart, if the clock is set back right there while the counter is low or
  wrapping.
- A second restart that writes just the numbers that the first one lost passes for first files that
  were dated ahead, if its clock is set back or it falls in a usual wait, such as a night.
- With `--local-time`, a lost last number can go unseen in the hour that repeats.

`--since` and `--accept`:
- If periods don't overlap, a gap that's awaited at one audit is history at the next.
- Old names are believed unless the order contradicts them. So undated files that fit nowhere are
  history, and so are the files of a clock that's behind, once they pass the time at which it was
  set back. A set-back at the period's very start hides the losses until then.
- Once an entry's own two files are purged, it may accept another loss with the same times and
  numbers.
- If two switches' names print alike and they have the very same line, one entry accepts both.

### Another problem can pass
- A switch with a single file is never called silent, and one that has sped up keeps its old
  allowance for a while.
- A reuse of the counter's first number is no problem, and only gets `restart` and `clock` lines.

### A report can be wrong, or a false alarm
Files that are sent again under other times pass for a restart, with the gaps that it would leave,
in these cases:
- They begin at the counter's first number, or outlast their run.
- Their number is so low that there was time for a restart to lose those before it, such as 0002
  after a usual interval, or many more in a night. That holds even if the run goes on too soon
  afterward.
- They could be an earlier run's, because they count on from it or are dated before the wraparound
  that they follow.
- They're dated before their regular files, and are most of a run.

Wrong clocks:
- If names also fit a right clock and a loss, the loss is reported. That happens when a restart's
  files are all dated before the switch's oldest, or within one of its pauses. It can also happen,
  more often with batches, when overlapping runs have nearly the same numbers at the same times, or
  a clock is set back at a low counter.
- A run's first files are called missing if they're dated ahead into an unusual pause of that run.
- If a restart is dated around all that a purge has left of the run before, and has its numbers too,
  those files are conflicts.
- Setting a clock ahead at a restart looks like a pause. So does putting right a set-back that was
  one interval or less, or that has been purged.
- With `--local-time`, a counter that wraps in the repeated hour may have a file called missing
  until that hour is over.

Rhythms:
- A long pause before a restart is a problem even if the switch really was down.
- A switch that only writes on weekdays is silent each weekend.
- With a counter of one or two digits, a night or a wait between bursts can get a `lap` line. With
  any counter, a restart between bursts can be `unclear`.
- A night that leaves time to reach the counter's last number makes each morning's 0001 `unclear`.

Names and folders:
- A purge has to remove the oldest files first, so `find -delete` fails an audit that it overlaps.
  One old file that's left behind makes a gap that grows with each purge, so no entry accepts it for
  long.
- Copies aren't unpacked, so the same data, compressed twice by gzip, can be a `conflict`.
- A copy that was still being written at `--now` is a `conflict` if the audit is run hours later.
- ProFTPD's `.in.NAME.` and macOS's `._NAME` make up a switch until they've been unchanged for the
  transit time, and the first doesn't count for its file.
- The default pattern can take a counter of 12 digits for a time, if the switch's name ends in a
  number, as `MSC_7` does. An end time, as in `202701070900-0915`, can pass for an offset unless the
  pattern has `{time}-*`.

`--since`:
- A loss just before the period fails the audit, if the file after it is dated after the start.
- An old loss can fail it if a clock was ahead, or if one that was behind for days was put right in
  the period.

### An audit can be slow
Two busy counters under one switch's name can take minutes for half a million files.

## What's proved, and what's only tested
**The proofs take a switch's order and rhythm as given, and working those out is only tested.** So
it isn't proved that a file which is called missing is really absent, or that every loss is found.
Each proof is about an audit that doesn't crash. The numbers are rules in [NOTES.md](NOTES.md).

| Subject | This is proved | This is only tested |
|-|-|-|
| Two looks (1, 7) | Nothing is reported until the three folders have been listed twice, in order, with no listing failing. A failed audit exits with 2. The program only reads files, and runs no other program. | A listing finds every file, fails on an unreadable subfolder, and counts for the right look. |
| What's present (1) | A file is present just when either look saw it, complete or as a transfer under way. | Names are read rightly, and abandoned transfers are told apart. |
| No file is dropped (3) | Every switch is audited. Each file is in its order once, or set aside as a reuse, as undated or as out of range. None is made up. | Wrong clocks (8, 14), reuses (13) and files from the future are noticed. |
| Undated files (3) | One only goes where its number may be missing, or before the oldest file if undated ones have all the numbers in between. | The right files count as undated, and each goes in the right place if it has one. |
| Gaps (2, 3) | All neighbors are judged, from the oldest file that the second look saw. A step from the last number to the first is a wraparound, and nothing else is. Each reading lists exactly the numbers that it skips. | The right range is chosen or guessed. |
| Restart or loss (4) | If there was time for both, both readings are kept, unless they'd name the same files. After a dated file, a restart is only the sole reading if the counter had no time to go around at the quick pace. | The time for files is worked out rightly. |
| Pauses (4, 8) | A restart that's the sole reading gets a second just when its pause is long enough, and never for the jump from an undated file. The whole pause counts if the switch's time never goes back. | The right amount comes off for a clock that's put right. |
| Laps | A `lap` line needs time for a whole lap at the quick pace before the audit. | Every such pause gets one. |
| Awaited gaps (1) | A gap is awaited just when the first look hadn't seen files on both sides, or the file after it is dated within the transit time. | |
| Copies (5) | If a file that isn't history was seen in several places, each copy is looked for in all three folders, until there's a conflict or a read fails. If the opened copies hold still, they pass just when those that are compressed alike are equal. Two that differ conflict, unless one is the start of the other. | Such a short copy is awaited at first, and conflicts later. |
| Silence (6) | A switch with a known rhythm is silent just when its latest file is older than that rhythm and the transit time allow. Files from the future don't count. | A night that ends in a restart joins the rhythm. |
| `--counter` | Naming a switch that has no files is a problem. | Each such name gets one line, in order. |
| `--accept` (9, 10, 11) | Lines keep their order and words, and only `unused` ones are added. A line is only accepted by an entry that has its switch's printed name and meets the terms in the first table, and it gets such an entry's reason. An exact copy accepts it, unless the copy can be read another way. | Entries are read, and compared by what a line shows. Another loss is refused, and what's left of one stays accepted. The reasons, unused entries and count are right. |
| `--since` (12) | Without it no finding is left out, and with it none is made up. It keeps silences, and all findings on the period's files except a loss that ends at its very start. The period's files have their copies checked. A gap within history is left out if the switch's time never goes back. | The right lines are kept if the time does go back, so it isn't proved that an old loss never fails. WHEN is read, old copies and `unused` lines are left out, no number is excused twice, and the counts are right. |
| The report | Each finding on a switch or its copies that's kept gets one line of its kind, and every line is printed. A finished audit exits with 1 just when a problem is left unaccepted, and otherwise with 0. | The options are read rightly, and each line has the right words, switch and numbers. |

The tests make up steady, uneven, batched and daytime switches, with losses, restarts, wrong clocks
and files sent again, and check the audit against what really happened. An uneven one that both
loses files and restarts is first made to show its quick pace. Other tests compare `--accept` with a
slow model, move or purge files before each file operation, fail the disk, and run the built program
among real collectors and on large archives.

While the program runs, the limits in package.stet keep it from changing any file, or reading
anything but what its arguments name and the machine's time zone.

## Changing the program
Run `stet prove --thorough`, and then `stet test --thorough --scripts`. Start reading at
src/main.stet. src/ordering.stet gives the stages that put a switch's files in order, src/audit.stet
judges them, and src/report.stet words the findings. The tests share src/made_up.tests,
src/scenes/helpers.tests and test/common.py.
