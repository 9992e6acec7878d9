# Reviews
Bugs 1-3 and 5-7 have been fixed since. The owner has decided that the rest stays as it is, and
README.md gives each item as a limit.

## 2027-01-07, at 8457259
I ran the built program on:
- 3,000 made-up switches with right clocks (steady, jittery, irregular, in batches, quiet at night),
  with losses, wraparounds and restarts, and 2,000 whose clocks were set back, unset or ahead. Each
  was checked against what happened, with `--since` and without. The first 3,000 also had their own
  lines fed to `--accept`.
- Both changes of summer time, odd values of `--since`, `--now` and `--transit`, and odd bytes in names.
- Copies that are short, equal, different or hard links, folders that are nested or reached by a
  link, a report piped into `--accept`, and 153 audits while a collector moved 30,000 files.
- A month of files a minute apart, in eleven awkward shapes. The slowest took 2.3 s.

I saw no panic. Folders that can't be read weren't tried, since the review ran as root.

### Bugs
In each, switch A writes every 15 minutes, files are named like `A_0002_202701070015.dat`, and the
audit has `--now 2027-01-07T06:00:00Z`. Times are those in the names.

**1. Last night's loss passes with `--since`, if an earlier restart's first file was dated ahead.**
- Input: 5000-5007 from 12-30 22:00. After a restart, 0001 at 12-31 01:00 (an hour ahead), and
  0002-0672 from 12-31 00:15 (the clock is right again). After another restart, 0001 is lost, and
  0002-0024 follow from 01-07 00:15. Run with `--since 12h`.
- Right: `missing`, between 0672 and 0002 of 01-07, and exit 1 (rule 3). That's the answer if the old
  0001 is dated 00:00.
- Got: exit 0 and `0 problems`, with `restart` and `clock` lines "between 0672
  (2027-01-06T23:45:00Z) and 0001 (2026-12-31T01:00:00Z)". Without `--since`, a 0001 is called
  missing on 12-31, where it's present, and nothing is on 01-07. So an operator who accepts that
  line never hears of the real loss.

**2. A file that's in the archive is called missing, if a restart's first files are dated ahead.**
- Input: 5000-5007 from 01-06 22:00, 0001 at 01-07 01:00, and 0002-0024 from 01-07 00:15. Nothing is
  lost. A switch that boots on local time and then gets UTC would do this.
- Right: one restart and no `missing` line. SPEC.md asks for true gaps, and NOTES.md says that a file
  whose time can't be right goes in the hole that its number fills.
- Got: exit 1, "the switch restarted and 0001 is missing", and a second restart that never happened,
  "between 0024 (2027-01-07T05:45:00Z) and 0001 (2027-01-07T01:00:00Z)". It's the same with two or
  three files an hour ahead, or with one that's two or five hours ahead.

**3. After such a restart, a week-old loss fails an audit with `--since`.**
- Input: 5000-5007 from 12-30 22:00. After a restart, 0001 is lost, 0002 and 0003 are at 12-31 01:15
  and 01:30 (an hour ahead), and 0004-0696 follow from 12-31 00:45. Run with `--since 12h`.
- Right: exit 0 with just the `switch` line. The restart, the loss and every wrong name are a week
  before the period (rule 14, and the ticket's first "must hold").
- Got: exit 1, and "between 0696 (2027-01-07T05:45:00Z) and 0002 (2026-12-31T01:15:00Z): the switch
  restarted and 0001 is missing". If nothing is lost, the old restart still gets `restart` and
  `clock` lines in last night's report.

**4. A nine-day-old loss fails an audit with `--since`, if a wrong clock was put right last night.**
- Input: 5000-5199, ending at 12-27 23:45. After a restart that unsets the clock, 0001-0960 from
  2000-01-01 00:00, without 0100. Then 0961-0984 from 01-07 00:00. Run with `--since 12h`.
- Right: exit 0 (rule 14). The loss is history by the names, and by the order too: 884 files follow
  it, and the period has time for about 50. README.md describes this answer, but the ticket rules it
  out, and NOTES.md only makes an exception where the order shows that a file may be the period's.
- Got: exit 1, and "0100 is missing". It's the same with the clock set back by 11 or 30 days.

### For the owner to decide
README.md or NOTES.md names each of these. I tried them, and they could hurt. The first five pass
with exit 0 although a file is gone.
- **Periods that only touch lose a gap for good.** With 0523 lost and 0524 dated 06:00, `--since 24h`
  at 06:05 says `awaited`, and the next day's says nothing. That's the morning shift's obvious routine.
- **A set-back at the period's start hides its losses.** The period and a restart both begin at
  18:00, the clock goes back an hour, and the next file is lost. `--since` shows no problem, and no
  `restart` or `clock` line. The whole audit reports the loss.
- **Files lost just before a restart that unsets the clock go unseen.** Eight lost files gave only
  `restart` and `clock` lines, though the dated files on both sides leave time for them.
- **A checksum file stands in for its lost data.** The default pattern takes `….dat.md5` for the file.
- **An archive that isn't mounted passes,** if incoming has even one file.
- **A loss just before the period fails the audit.** With 01:45 lost and 02:00 present, `--since`
  01:59 fails and 02:00 passes. A length such as `12h` hardly ever lands on a file's time, so this is
  the usual case. It's the first open question in NOTES.md.
- **A clock that was ahead brings back an old loss.** The files due at 02:00 and 02:15 are dated
  three hours ahead, and the one due at 02:45 is lost. A period that begins at 04:00 fails on it,
  though both neighbors are rightly dated before then. Rule 14 has no such exception.
- **With `--local-time`, a counter that wraps in the repeated hour** has files called missing that
  are there, until the hour is over.

## 2027-01-07, at 3bec0e5
The code hasn't changed since the review above, so its bugs stand. I looked elsewhere, and ran the
built program on:
- 5,250 made-up switches with right clocks and counters of 2 to 18 digits, checked against what
  happened. Some changed pace, restarted daily or kept crashing. None had its files put out of order.
- 2,700 with files that were sent again under another time, alone, several at once or next to a loss.
- Folders and copies that can't be read, odd bytes in folders' names, very deep folders, a FIFO, a
  full disk for the report, and too few file handles. Each gave the right report, or exit 2.
- Other programs' temporary names, a copy of the folders, a purge during the audit, and a month of
  files in twelve more awkward shapes.

I saw no panic.

### Bugs
They're numbered on from above, worst first. Names, pace and `--now` are as above, unless it says
otherwise. *The usual run* is 0001-0120 from 01-06 00:00, which passes by itself.

**5. A reused number passes, if the extra file is dated before the regular one.**
- Input: the usual run, in which 0100 is at 01-07 00:45, and another 0100 at 00:30.
- Right: a `conflict` line and exit 1. SPEC.md asks for conflicting duplicates, and NOTES.md says
  that files which repeat a run's numbers while it goes on are reuses. That's the answer if the extra
  file is dated 01:01, or if the archive has an earlier restart.
- Got: exit 0, with `restart` and `clock` lines "between 0100 (2027-01-07T00:30:00Z) and 0001
  (2027-01-06T00:00:00Z)". It's the same with `--since 12h`, and at 00:44 or an hour early. If the
  run is 0101-0220 and 0200 is doubled, there's no conflict either, but "the switch restarted and
  0001-0100 (100 files) are missing". Half of about 300 such switches got one answer or the other.

**6. Two files that are sent again have a hundred others called missing, though all are there.**
- Input: the usual run, with 0020 again at 01-07 03:01 and 0040 again at 03:02.
- Right: two `conflict` lines and no gap, by the same rule of NOTES.md. That's the answer for 0020
  and 0021.
- Got: no conflict, but "the switch restarted and 0001-0019 (19 files) are missing", "0021-0039 (19
  files) are missing", and an `unclear` line for 0041-0109. With three files sent again, 130 of 300
  switches got a wrong report.
- One file is enough if the next regular one is lost. With 0020 again at 03:01 and without 0110, the
  right answer is a conflict and "0110 is missing". It calls 0001-0019 missing, and gives an
  `unclear` line for 0021-0110.

**7. A switch whose counter starts over each morning is called silent every night.**
- Input: for 30 days up to 01-06, 0001-0056 each day, from 08:00 to 21:45.
- Right: no `silent` line (rule 6). It has kept the same night 29 times, and NOTES.md makes a wait
  that came five times in ten days part of the rhythm. With the same times and a counter that runs
  on, the audit passes.
- Got: exit 1, and "nothing for 8h15m, since 0056". The line is there by 22:31. Each night also gets
  an `unclear` line, though it's no longer than the switch's usual night. Both lines are new every
  day, so `--accept` doesn't help.

**8. A loss passes in a fresh copy of the folders, if its transfer was abandoned.**
- Input: 0100-0123 from 01-07 00:00, where 0105 is only `A_0105_202701070115.dat.part` in incoming,
  unchanged for longer than the transit time. Copy the folders with `cp -a`, and audit the copy.
- Right: "0105 is missing" and exit 1, as for the original. README.md offers `--now` to judge
  lateness "as for a copy of the folders".
- Got: exit 0, and "is still being written", even with the file last modified hours before `--now`.
- The reverse happens too. A short copy that was modified a minute before `--now` should be awaited,
  and is a `conflict` when the audit is run hours later.

**9. The default pattern misreads a 12-digit counter, if the switch's name ends in a number.**
- Input: `MSC_7_000001009990_202701070000.dat` and the next 23 files.
- Right: one switch, MSC_7, and exit 0. That's the answer with 10 digits, or with the name MSC.
- Got: exit 1 and 14 problems. From 000001010000 on, the files go to a switch MSC, with counter 7 and
  times in the year 0000.

**10. Two busy counters under one name take three minutes.**
- Input: 259,200 files from 200000 on, one every 10 seconds for 30 days, and as many from 600000 on,
  each 5 seconds later. Two cards of one switch could write these.
- Right: a few seconds. README.md gives about one for half a million files, and these take 1.3 s
  under two names.
- Got: 177 s. With files a minute apart it's 3 s.

### For the owner to decide
I tried each of these, and they could hurt. The first four pass with exit 0.
- **A reuse of 0001 is no problem.** Sent again in the middle of a run, it only gets `restart` and
  `clock` lines. NOTES.md makes this exception.
- **An empty file counts as present,** if it's the only copy.
- **A restart just after the last number hides its pause.** Eight hours between 9999 and 0001 are a
  plain wraparound. With unpadded counters and no `--counter`, so are eight between 999 and 1.
- **A switch that has sped up keeps its old allowance.** After 20 daily files and then 200 at 15
  minutes, 20 hours without a file aren't called silent.
- **One file left behind in the folders makes the purge a gap.** Everything between it and the
  archive's oldest file is `missing`. The gap grows with each purge, so yesterday's entry doesn't
  accept it.
- **A purge in the folder's own order, as by `find -delete`, fails an audit that it overlaps.** Six
  of six audits had about 150 problems, and none afterwards. NOTES.md asks for the oldest first, but
  README.md doesn't warn of it.
- **Some hidden names make up a switch,** until they've been unchanged for the transit time. ProFTPD's
  `.in.NAME.` gives a switch `in.A`, and doesn't count for A's file. macOS's `._NAME` gives a switch
  `_A`, with `missing` and `silent` lines of its own.
