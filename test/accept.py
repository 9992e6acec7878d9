#!/usr/bin/env python3
"""Audits, accepts and prunes, with 10,000 gaps in one switch. An argument sets the files."""
import time

from common import archive, audit, day_folder, make_folders, name, size_argument

FILES = size_argument(100_000)
GAPS = 10_000
START = 1_767_225_600
SPACING = FILES // GAPS + 1
WRITTEN = FILES + GAPS


def write(number):
    seconds = START + 60 * number
    archive(name("LON", number % 9999 + 1, seconds), day_folder(seconds))


def check(exit_code, last_line, *options):
    began = time.monotonic()
    transit = ["--transit", "1m"]  # So the last gap isn't awaited.
    lines = audit(START + 60 * WRITTEN, exit_code, *transit, *options)
    print(f"{time.monotonic() - began:.2f}s: {last_line}")
    assert lines[-1] == last_line, lines[-1]
    return lines


def save(entries):
    with open("accepted.txt", "w") as file:
        file.writelines(f"{entry}\n" for entry in entries)


make_folders()
lost = range(SPACING // 2, WRITTEN, SPACING)
for number in range(WRITTEN):
    if number not in lost:
        write(number)

report = check(1, f"1 switch, {GAPS:,} problems")
entries = [line for line in report if line.startswith(("missing ", "unclear "))]
save(entries)
accepted = check(0, f"1 switch, 0 problems, {GAPS:,} accepted", "--accept", "accepted.txt")
assert [line[9:] for line in accepted[:-1]] == [line[9:] for line in report[:-1]]

write(lost[2])
last_line = f"1 switch, 0 problems, {GAPS - 1:,} accepted"
report = check(0, last_line, "--accept", "accepted.txt")
assert report[-2] == "unused   LON: line 3 of --accept matches no problem", report[-2]

save(entries[:2] + entries[3:])
assert check(0, last_line, "--accept", "accepted.txt") == report[:-2] + [last_line]
