#!/usr/bin/env python3
"""Audits, accepts and prunes, with 10,000 gaps in one switch. An argument sets the files."""
import os
import subprocess
import sys
import time

FILES = int(sys.argv[1]) if len(sys.argv) > 1 else 100_000
GAPS = 10_000
START = 1_767_225_600
SPACING = FILES // GAPS + 1
WRITTEN = FILES + GAPS


def write(number):
    stamp = time.strftime("%Y%m%d%H%M", time.gmtime(START + 60 * number))
    os.makedirs(f"old/{stamp[:8]}", exist_ok=True)
    open(f"old/{stamp[:8]}/LON_{number % 9999 + 1:04}_{stamp}.dat", "w").close()


def audit(exit_code, last_line, *options):
    now = time.strftime("%Y-%m-%dT%H:%M:%SZ", time.gmtime(START + 60 * WRITTEN))
    timing = ["--wait", "0s", "--now", now, "--transit", "1m"]  # So the last gap isn't awaited.
    command = [os.environ["PROGRAM"], "in", "work", "old", *timing, *options]
    began = time.monotonic()
    result = subprocess.run(command, capture_output=True, text=True)
    print(f"{time.monotonic() - began:.2f}s: {last_line}")
    lines = result.stdout.splitlines()
    assert result.returncode == exit_code, result.stderr
    assert lines[-1] == last_line, lines[-1]
    return lines


def save(entries):
    with open("accepted.txt", "w") as file:
        file.writelines(f"{entry}\n" for entry in entries)


os.mkdir("in")
os.mkdir("work")
lost = range(SPACING // 2, WRITTEN, SPACING)
for number in range(WRITTEN):
    if number not in lost:
        write(number)

report = audit(1, f"1 switch, {GAPS:,} problems")
entries = [line for line in report if line.startswith(("missing ", "unclear "))]
save(entries)
accepted = audit(0, f"1 switch, 0 problems, {GAPS:,} accepted", "--accept", "accepted.txt")
assert [line[9:] for line in accepted[:-1]] == [line[9:] for line in report[:-1]]

write(lost[2])
last_line = f"1 switch, 0 problems, {GAPS - 1:,} accepted"
report = audit(0, last_line, "--accept", "accepted.txt")
assert report[-2] == "unused   LON: line 3 of --accept matches no problem", report[-2]

save(entries[:2] + entries[3:])
assert audit(0, last_line, "--accept", "accepted.txt") == report[:-2] + [last_line]
