#!/usr/bin/env python3
"""Audits switches with long histories of wrong clocks. An argument sets the files in a run."""
from common import NEW_YEAR, archive, audit, long_name, make_folders, size_argument

FILES = size_argument(20_000)
YEAR_2000 = 946_684_800


def write(switch, first, count, start):
    """Writes files in a row, a minute apart."""
    for at in range(count):
        archive(long_name(switch, first + at, start + 60 * at))


make_folders()

start = NEW_YEAR - 60 * FILES
write("SET-BACK", 3_000_000, FILES, start)
write("SET-BACK", 1, FILES, start + 20)

write("UNSET", 3_000_000, 10, start - 600)
write("UNSET", 1, FILES - 10, YEAR_2000)
write("UNSET", FILES - 9, 10, NEW_YEAR - 600)

write("LOOP", 3_000_000, 10, start - 600)
for restart in range(FILES // 4):
    write("LOOP", 1, 2, YEAR_2000 + restart)
    write("LOOP", 3, 2, start + 240 * restart + 120)

kinds = [line.split()[0] for line in audit(NEW_YEAR, 0)]
assert kinds.count("restart") == kinds.count("clock") == 2 + FILES // 4
