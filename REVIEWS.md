# Reviews

## 2027-01-07, at 8457259
I ran the built program on:
- 3,000 made-up switches with right clocks (steady, jittery, irregular, in batches, quiet at night),
  with losses, wraparounds and restarts, and 2,000 whose clocks were set back, unset or ahead. Each
  was checked against what happened, with `--since` and without. The first 3,000 also had their own
  lines fed to `--accept`.
- Both changes of summer time, odd values of `--since`, `--now` and `--transit`, and odd bytes in names.
- Copies that are short, equal, different or hard links, folders that are nested or reached by a
  link, a report piped into `--accept`, and 153 audits while a collector moved 30,000 files.
- A month of files a minute apart, in eleven awkward shapes. The slowest took 2.3 s.

I saw no panic. Folders that can't be read weren't tried, since the review ran as root.

### Bugs
In each, switch A writes every 15 minutes, files are named like `A_0002_202701070015.dat`, and the
audit has `--now 2027-01-07T06:00:00Z`. Times are those in the names.

**1. Last night's loss passes with `--since`, if an earlier restart's first file was dated ahead.**
- Input: 5000-5007 from 12-30 22:00. After a restart, 0001 at 12-31 01:00 (an hour ahead), and
  0002-0672 from 12-31 00:15 (the clock is right again). After another restart, 0001 is lost, and
  0002-0024 follow from 01-07 00:15. Run with `--since 12h`.
- Right: `missing`, between 0672 and 0002 of 01-07, and exit 1 (rule 3). That's the answer if the old
  0001 is dated 00:00.
- Got: exit 0 and `0 problems`, with `restart` and `clock` lines "between 0672
  (2027-01-06T23:45:00Z) and 0001 (2026-12-31T01:00:00Z)". Without `--since`, a 0001 is called
  missing on 12-31, where it's present, and nothing is on 01-07. So an operator who accepts that
  line never hears of the real loss.

**2. A file that's in the archive is called missing, if a restart's first files are dated ahead.**
- Input: 5000-5007 from 01-06 22:00, 0001 at 01-07 01:00, and 0002-0024 from 01-07 00:15. Nothing is
  lost. A switch that boots on local time and then gets UTC would do this.
- Right: one restart and no `missing` line. SPEC.md asks for true gaps, and NOTES.md says that a file
  whose time can't be right goes in the hole that its number fills.
- Got: exit 1, "the switch restarted and 0001 is missing", and a second restart that never happened,
  "between 0024 (2027-01-07T05:45:00Z) and 0001 (2027-01-07T01:00:00Z)". It's the same with two or
  three files an hour ahead, or with one that's two or five hours ahead.

**3. After such a restart, a week-old loss fails an audit with `--since`.**
- Input: 5000-5007 from 12-30 22:00. After a restart, 0001 is lost, 0002 and 0003 are at 12-31 01:15
  and 01:30 (an hour ahead), and 0004-0696 follow from 12-31 00:45. Run with `--since 12h`.
- Right: exit 0 with just the `switch` line. The restart, the loss and every wrong name are a week
  before the period (rule 14, and the ticket's first "must hold").
- Got: exit 1, and "between 0696 (2027-01-07T05:45:00Z) and 0002 (2026-12-31T01:15:00Z): the switch
  restarted and 0001 is missing". If nothing is lost, the old restart still gets `restart` and
  `clock` lines in last night's report.

**4. A nine-day-old loss fails an audit with `--since`, if a wrong clock was put right last night.**
- Input: 5000-5199, ending at 12-27 23:45. After a restart that unsets the clock, 0001-0960 from
  2000-01-01 00:00, without 0100. Then 0961-0984 from 01-07 00:00. Run with `--since 12h`.
- Right: exit 0 (rule 14). The loss is history by the names, and by the order too: 884 files follow
  it, and the period has time for about 50. README.md describes this answer, but the ticket rules it
  out, and NOTES.md only makes an exception where the order shows that a file may be the period's.
- Got: exit 1, and "0100 is missing". It's the same with the clock set back by 11 or 30 days.

### For the owner to decide
README.md or NOTES.md names each of these. I tried them, and they could hurt. The first five pass
with exit 0 although a file is gone.
- **Periods that only touch lose a gap for good.** With 0523 lost and 0524 dated 06:00, `--since 24h`
  at 06:05 says `awaited`, and the next day's says nothing. That's the morning shift's obvious routine.
- **A set-back at the period's start hides its losses.** The period and a restart both begin at
  18:00, the clock goes back an hour, and the next file is lost. `--since` shows no problem, and no
  `restart` or `clock` line. The whole audit reports the loss.
- **Files lost just before a restart that unsets the clock go unseen.** Eight lost files gave only
  `restart` and `clock` lines, though the dated files on both sides leave time for them.
- **A checksum file stands in for its lost data.** The default pattern takes `….dat.md5` for the file.
- **An archive that isn't mounted passes,** if incoming has even one file.
- **A loss just before the period fails the audit.** With 01:45 lost and 02:00 present, `--since`
  01:59 fails and 02:00 passes. A length such as `12h` hardly ever lands on a file's time, so this is
  the usual case. It's the first open question in NOTES.md.
- **A clock that was ahead brings back an old loss.** The files due at 02:00 and 02:15 are dated
  three hours ahead, and the one due at 02:45 is lost. A period that begins at 04:00 fails on it,
  though both neighbors are rightly dated before then. Rule 14 has no such exception.
- **With `--local-time`, a counter that wraps in the repeated hour** has files called missing that
  are there, until the hour is over.
