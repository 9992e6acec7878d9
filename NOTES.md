# Notes

## Open questions
- **How are the files named?** The spec doesn't say. We assume `LON-01_0042_202701070900.dat`, in
  UTC, and let the operator give another pattern.
- **What is a counter's range?** We work it out for each switch from its names, and let the
  operator give it instead.
- **Where does a counter start after a restart?** We assume at the number that it wraps around to.

## Rules that must always hold
1. A file that's only moving between the folders is never called missing. Nothing is called missing
   until a second look, through incoming, working and archive in that order, has failed to find it.
2. A normal wraparound is never a gap.
3. No loss is hidden: each number that a switch skipped is in a gap, or is explained by a restart.
4. When a restart and a loss both fit, the report gives both readings.
5. Copies of a file that differ are reported, and copies that are the same aren't.
6. A switch is called silent when it's later than its own rhythm allows, and not before.
7. The audit changes nothing in the folders, and gives no verdict if it couldn't read them all.
