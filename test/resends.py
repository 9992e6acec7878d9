#!/usr/bin/env python3
"""Audits long runs whose files are sent again or dated ahead. An argument sets a run's files."""
import collections

from common import NEW_YEAR, archive, audit, long_name, make_folders, size_argument

FILES = size_argument(20_000)
START = NEW_YEAR - 60 * FILES


def write(switch, number, seconds):
    archive(long_name(switch, number, START + seconds))


make_folders()

for at in range(FILES):
    write("BURST", at + 1, 60 * at)
    write("SCATTERED", at + 1, 60 * at)

    # This one restarts after every 20 files, and dates the first of them five minutes ahead.
    write("AHEAD", at % 20 + 1, 60 * at + (300 if at % 20 == 0 else 0))

for number in range(2, FILES // 2 + 2):
    write("BURST", number, 60 * (FILES - 10) + 30)

for at in range(10, FILES, 10):
    write("SCATTERED", at // 2, 60 * at + 1)

lines = collections.Counter(tuple(line.split()[:2]) for line in audit(NEW_YEAR, 1)[:-1])
assert lines == {
    ("switch", "AHEAD:"): 1,
    ("restart", "AHEAD:"): FILES // 20 - 1,
    ("clock", "AHEAD:"): FILES // 20,
    ("switch", "BURST:"): 1,
    ("conflict", "BURST:"): FILES // 2,
    ("switch", "SCATTERED:"): 1,
    ("conflict", "SCATTERED:"): FILES // 10 - 1,
}, lines
