# Missing Switch Files

`switch-audit` checks the numbered statistics files of network switches, while collectors go on
moving them from an incoming folder to a working folder to an archive. It tells real gaps from
counter wraparound, restarts and files still on their way, and reports conflicting duplicates and
silent switches. It only reads, and keeps nothing between runs.

    stet release -o out/switch-audit
    out/switch-audit INCOMING WORKING ARCHIVE

For example:

    mkdir -p /tmp/demo/in /tmp/demo/work /tmp/demo/old
    touch /tmp/demo/old/LON_9998_202701070900.dat /tmp/demo/old/LON_9999_202701070915.dat
    touch /tmp/demo/work/LON_0001_202701070930.dat
    touch /tmp/demo/old/PAR_9997_202701070900.dat /tmp/demo/old/PAR_9998_202701070915.dat
    touch /tmp/demo/work/PAR_0001_202701070945.dat /tmp/demo/in/PAR_0002_202701071000.dat
    out/switch-audit /tmp/demo/in /tmp/demo/work /tmp/demo/old --now 2027-01-07T10:30:00Z

```text
switch   LON: 3 files, every 15m, counter 0001-9999, 1 wraparound
silent   LON: nothing for 1h, since 0001 (2027-01-07T09:30:00Z)
switch   PAR: 4 files, every 15m, counter 0001-9999, 0 wraparounds
unclear  PAR: between 9998 (2027-01-07T09:15:00Z) and 0001 (2027-01-07T09:45:00Z): either 9999 is missing, or the switch restarted
2 switches, 2 problems
```

It exits with 0 if all is well and with 1 if there are problems. It exits with 2, and gives no
verdict, if an option is wrong, a folder can't be read or no file's name matches.

## Options
| Option | Default | Meaning |
|-|-|-|
| `--names PATTERN` | `{switch}_{counter}_{time}*` | How files are named. `*` is any text. A time is `YYYYMMDDhhmm`, and may have seconds, one of `T_-.` after the date, and `Z` or `+hhmm` at the end |
| `--local-time` | UTC | A time without an offset is in the zone of `TZ`, or else the machine's |
| `--counter RANGE` | by its digits | `1-9999` for all switches, or `LON=0-65535` for one. It can be repeated |
| `--transit DURATION` | `15m` | The longest that a finished file takes to arrive |
| `--wait DURATION` | `2s` | The pause before the second look |
| `--now TIME` | the present | Judge lateness as of this time, as for a copy of the folders |

## The report
Each line begins with its kind.

| Kind | A problem? | Meaning |
|-|-|-|
| `missing` | yes | A true gap, which may follow a restart |
| `unclear` | yes | A restart and a loss both fit, and the line gives both |
| `lap` | yes | A pause so long that a whole lap of the counter could have been lost in it |
| `conflict` | yes | Copies of a file differ, or a number was reused with another time |
| `unread` | yes | Copies couldn't be read to compare them |
| `silent` | yes | The switch is later than its rhythm allows |
| `undated` | yes | Files are over a year older than the rest, and no place was found for them |
| `future` | yes | Files are dated in the future, so a clock or the time zone is wrong |
| `range` | yes | Counters are outside the range given by `--counter` |
| `switch` | no | A summary of one switch |
| `awaited` | no | Files may still be on their way |
| `restart` | no | The switch restarted, and nothing is known to be lost |
| `clock` | no | The time goes back from one file to the next |
| `copies` | no | Copies weren't compared, because they're compressed differently |
| `ignored` | no | Something in the folders isn't a statistics file |

[NOTES.md](NOTES.md) has the finer rules. Two million files on a RAM disk take 5 seconds and 800 MB.

## Wrong clocks
A restart with a clock that's set back or unset gets a `restart` line and a `clock` line, and is no
problem.

A file is *undated* if a pause of over a year (365 days) lies between it and the switch's later
files, leaving aside those dated in the future. It goes in a hole that its number fills, wholly or
partly, which may be the numbers absent just after a restart. Or it goes just before the oldest
dated file, if it counts straight up to that. The jump from it to a dated file is no pause. Any that
are left make no gap, and get one `undated` line. **A switch that really paused for over a year is
treated the same way,** so its old files may fill a hole, and a lap lost in that pause isn't
reported.

Names can't show everything:
- If they also fit a right clock and a loss, the loss is reported. That happens when all of a
  restart's files are dated before the switch's oldest, or within one of its pauses. It can also
  happen when runs that overlap have nearly the same numbers at the same times.
- A loss goes unseen if another run ends on the lost number just when it was due, or if the numbers
  on both sides of a restart follow one another.

## What's proved
- No report is printed until incoming, working and archive have been listed twice in that order,
  with no listing failing.
- Putting a switch's files in order neither drops, repeats nor invents one: each is in the order, or
  set aside as a reuse or as too old to place. So one file fills one hole at most. Every pair of
  neighbors in that order is judged. That the order is the right one is only tested.
- Given the counter's range, a step from its last number to its first is always judged a
  wraparound, and nothing else is. Each reading of any other skip lists exactly the numbers that it
  leaves missing.
- Given how many files there was time for, both readings are kept when a restart and a loss both
  fit, unless they'd name the same files. A restart is only the sole reading if the counter had no
  time to go around at the switch's quick pace. Files lost just before a restart can't be seen.
- A gap counts as awaited just when the first look hadn't seen files on both sides of it, or the
  file after it is dated within the transit time.
- Given a switch's rhythm, it's judged silent just when all of its files, apart from any dated in
  the future, are older than that rhythm and the transit time allow.

## What's only tested
Reading names, walking the folders, guessing a counter's range, learning a rhythm and how many files
it leaves time for, seeing through a wrong clock, comparing copies, and turning the judgments into
lines and an exit code. The tests check the audit against simulated switches, with right and wrong
clocks, move a file before each of the audit's file operations in turn, and run the built program
among real collectors and on a large archive.

That the program can't change any file is enforced at run time, by the limits in package.stet.
