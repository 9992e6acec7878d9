#!/usr/bin/env python3
"""Audits real folders again and again, while several collectors move files through them.

Every audit has to report exactly the files that were left out on purpose.
"""
import os
import re
import shutil
import threading
import time

from common import NEW_YEAR, audit, make_folders, name

SWITCHES = 4
FILES = 4000
FIRST = 8000  # So each counter wraps around.
LOST = {500, 2500}


def counter(number):
    return (FIRST + number - 1) % 9999 + 1


def file_name(switch, number):
    return name(f"S{switch}", counter(number), NEW_YEAR + 60 * number)


def collect(switch):
    for number in range(FILES):
        if number in LOST:
            continue
        file = file_name(switch, number)
        day = f"old/{number // 100}"
        os.rename(f"in/{file}", f"work/{file}")
        os.makedirs(day, exist_ok=True)
        if number % 2:
            os.rename(f"work/{file}", f"{day}/{file}")
        else:  # As for an archive on another disk.
            shutil.copy2(f"work/{file}", f"{day}/{file}")
            os.remove(f"work/{file}")
        time.sleep(0.001)


def check():
    report = "\n".join(audit(NEW_YEAR + 60 * FILES, 1))
    missing = re.findall(r"^missing +(\w+): .*: (\d+) is missing$", report, re.MULTILINE)
    expected = [(f"S{s}", f"{counter(n):04}") for s in range(SWITCHES) for n in sorted(LOST)]
    assert missing == expected, report
    assert report.endswith(f" {len(expected)} problems"), report


make_folders()
for switch in range(SWITCHES):
    for number in set(range(FILES)) - LOST:
        with open(f"in/{file_name(switch, number)}", "w") as file:
            file.write(f"statistics {number}\n")

collectors = [threading.Thread(target=collect, args=[s], daemon=True) for s in range(SWITCHES)]
for collector in collectors:
    collector.start()
while any(collector.is_alive() for collector in collectors):
    check()
assert os.listdir("in") == [] and os.listdir("work") == []
check()
