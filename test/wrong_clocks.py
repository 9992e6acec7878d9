#!/usr/bin/env python3
"""Audits switches with long histories of wrong clocks. An argument sets the files in a run."""
import os
import subprocess
import sys
import time

FILES = int(sys.argv[1]) if len(sys.argv) > 1 else 20_000
NOW = 1_798_761_600
YEAR_2000 = 946_684_800


def write(switch, first, count, start):
    """Writes files in a row, a minute apart."""
    for at in range(count):
        stamp = time.strftime("%Y%m%d%H%M%S", time.gmtime(start + 60 * at))
        open(f"old/{switch}_{first + at:07}_{stamp}", "w").close()


for folder in ["in", "work", "old"]:
    os.mkdir(folder)

start = NOW - 60 * FILES
write("SET-BACK", 3_000_000, FILES, start)
write("SET-BACK", 1, FILES, start + 20)

write("UNSET", 3_000_000, 10, start - 600)
write("UNSET", 1, FILES - 10, YEAR_2000)
write("UNSET", FILES - 9, 10, NOW - 600)

write("LOOP", 3_000_000, 10, start - 600)
for restart in range(FILES // 4):
    write("LOOP", 1, 2, YEAR_2000 + restart)
    write("LOOP", 3, 2, start + 240 * restart + 120)

now = time.strftime("%Y-%m-%dT%H:%M:%SZ", time.gmtime(NOW))
command = [os.environ["PROGRAM"], "in", "work", "old", "--wait", "0s", "--now", now]
result = subprocess.run(command, capture_output=True, text=True)
kinds = [line.split()[0] for line in result.stdout.splitlines()]
assert result.returncode == 0, result.stdout[:1000] + result.stderr
assert kinds.count("restart") == kinds.count("clock") == 2 + FILES // 4
