#!/usr/bin/env python3
"""Audits long runs whose files are sent again or dated ahead. An argument sets a run's files."""
import collections
import os
import subprocess
import sys
import time

FILES = int(sys.argv[1]) if len(sys.argv) > 1 else 20_000
NOW = 1_798_761_600
START = NOW - 60 * FILES


def write(switch, number, seconds):
    stamp = time.strftime("%Y%m%d%H%M%S", time.gmtime(START + seconds))
    open(f"old/{switch}_{number:07}_{stamp}", "w").close()


for folder in ["in", "work", "old"]:
    os.mkdir(folder)

for at in range(FILES):
    write("BURST", at + 1, 60 * at)
    write("SCATTERED", at + 1, 60 * at)

    # This one restarts after every 20 files, and dates the first of them five minutes ahead.
    write("AHEAD", at % 20 + 1, 60 * at + (300 if at % 20 == 0 else 0))

for number in range(2, FILES // 2 + 2):
    write("BURST", number, 60 * (FILES - 10) + 30)

for at in range(10, FILES, 10):
    write("SCATTERED", at // 2, 60 * at + 1)

now = time.strftime("%Y-%m-%dT%H:%M:%SZ", time.gmtime(NOW))
command = [os.environ["PROGRAM"], "in", "work", "old", "--wait", "0s", "--now", now]
result = subprocess.run(command, capture_output=True, text=True)
assert result.returncode == 1, result.stderr
lines = collections.Counter(tuple(line.split()[:2]) for line in result.stdout.splitlines()[:-1])
assert lines == {
    ("switch", "AHEAD:"): 1,
    ("restart", "AHEAD:"): FILES // 20 - 1,
    ("clock", "AHEAD:"): FILES // 20,
    ("switch", "BURST:"): 1,
    ("conflict", "BURST:"): FILES // 2,
    ("switch", "SCATTERED:"): 1,
    ("conflict", "SCATTERED:"): FILES // 10 - 1,
}, lines
