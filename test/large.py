#!/usr/bin/env python3
"""Audits an archive of many switches, in a folder for each day. An argument sets the days."""
import os
import subprocess
import sys
import time

SWITCHES = 200
DAYS = int(sys.argv[1]) if len(sys.argv) > 1 else 10
START = 1_798_761_600
LOST = 500

os.mkdir("in")
os.mkdir("work")
for number in range(DAYS * 96):
    stamp = time.strftime("%Y%m%d%H%M", time.gmtime(START + 900 * number))
    os.makedirs(f"old/{stamp[:8]}", exist_ok=True)
    for switch in range(SWITCHES):
        if number != LOST:
            counter = (9700 + switch + number) % 9999 + 1
            open(f"old/{stamp[:8]}/MSC-{switch}_{counter:04}_{stamp}.dat", "w").close()

now = time.strftime("%Y-%m-%dT%H:%M:%SZ", time.gmtime(START + 86400 * DAYS))
command = [os.environ["PROGRAM"], "in", "work", "old", "--wait", "0s", "--now", now]
result = subprocess.run(command, capture_output=True, text=True)
lines = result.stdout.splitlines()
assert result.returncode == 1, result.stderr
assert lines[-1] == f"{SWITCHES} switches, {SWITCHES} problems", lines[-1]
assert sum(line.startswith("missing ") for line in lines) == SWITCHES
assert len(lines) == 2 * SWITCHES + 1

# Each switch's loss is in a period that begins with it, and is history from the next file on.
for first, problems in [(LOST, SWITCHES), (LOST + 1, 0)]:
    files = DAYS * 96 - LOST - 1
    since = time.strftime("%Y-%m-%dT%H:%M:%SZ", time.gmtime(START + 900 * first))
    length = f"{15 * (DAYS * 96 - first)}m"
    result = subprocess.run(command + ["--since", length], capture_output=True, text=True)
    lines = result.stdout.splitlines()
    assert result.returncode == min(problems, 1), result.stderr
    assert lines[-1] == f"{SWITCHES} switches, {problems} problems, since {since}", lines[-1]
    assert sum(f": {files:,} files, every 15m" in line for line in lines) == SWITCHES
    assert len(lines) == SWITCHES + problems + 1
