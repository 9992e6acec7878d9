#!/usr/bin/env python3
"""Audits an archive of many switches, in a folder for each day. An argument sets the days."""
from common import (
    NEW_YEAR, archive, audit, day_folder, make_folders, name, printed_time, size_argument
)

SWITCHES = 200
DAYS = size_argument(10)
NOW = NEW_YEAR + 86400 * DAYS
LOST = 500

make_folders()
for number in range(DAYS * 96):
    seconds = NEW_YEAR + 900 * number
    folder = day_folder(seconds)
    for switch in range(SWITCHES):
        if number != LOST:
            archive(name(f"MSC-{switch}", (9700 + switch + number) % 9999 + 1, seconds), folder)

lines = audit(NOW, 1)
assert lines[-1] == f"{SWITCHES} switches, {SWITCHES} problems", lines[-1]
assert sum(line.startswith("missing ") for line in lines) == SWITCHES
assert len(lines) == 2 * SWITCHES + 1

# Each switch's loss is in a period that begins with it, and is history from the next file on.
for first, problems in [(LOST, SWITCHES), (LOST + 1, 0)]:
    files = DAYS * 96 - LOST - 1
    since = printed_time(NEW_YEAR + 900 * first)
    length = f"{15 * (DAYS * 96 - first)}m"
    lines = audit(NOW, min(problems, 1), "--since", length)
    assert lines[-1] == f"{SWITCHES} switches, {problems} problems, since {since}", lines[-1]
    assert sum(f": {files:,} files, every 15m" in line for line in lines) == SWITCHES
    assert len(lines) == SWITCHES + problems + 1
