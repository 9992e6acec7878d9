#!/usr/bin/env python3
"""Audits real folders again and again, while several collectors move files through them.

Every audit has to report exactly the files that were left out on purpose.
"""
import os
import re
import shutil
import subprocess
import threading
import time

SWITCHES = 4
FILES = 4000
FIRST = 8000  # So each counter wraps around.
LOST = {500, 2500}
START = 1_798_761_600


def counter(number):
    return (FIRST + number - 1) % 9999 + 1


def name(switch, number):
    stamp = time.strftime("%Y%m%d%H%M", time.gmtime(START + 60 * number))
    return f"S{switch}_{counter(number):04}_{stamp}.dat"


def collect(switch):
    for number in range(FILES):
        if number in LOST:
            continue
        file = name(switch, number)
        day = f"old/{number // 100}"
        os.rename(f"in/{file}", f"work/{file}")
        os.makedirs(day, exist_ok=True)
        if number % 2:
            os.rename(f"work/{file}", f"{day}/{file}")
        else:  # As for an archive on another disk.
            shutil.copy2(f"work/{file}", f"{day}/{file}")
            os.remove(f"work/{file}")
        time.sleep(0.001)


def audit():
    now = time.strftime("%Y-%m-%dT%H:%M:%SZ", time.gmtime(START + 60 * FILES))
    command = [os.environ["PROGRAM"], "in", "work", "old", "--wait", "0s", "--now", now]
    result = subprocess.run(command, capture_output=True, text=True)
    shown = result.stdout + result.stderr
    assert result.returncode == 1, shown
    missing = re.findall(r"^missing +(\w+): .*: (\d+) is missing$", result.stdout, re.MULTILINE)
    expected = [(f"S{s}", f"{counter(n):04}") for s in range(SWITCHES) for n in sorted(LOST)]
    assert missing == expected, shown
    assert result.stdout.endswith(f" {len(expected)} problems\n"), shown


for folder in ["in", "work", "old"]:
    os.mkdir(folder)
for switch in range(SWITCHES):
    for number in set(range(FILES)) - LOST:
        with open(f"in/{name(switch, number)}", "w") as file:
            file.write(f"statistics {number}\n")

collectors = [threading.Thread(target=collect, args=[s], daemon=True) for s in range(SWITCHES)]
for collector in collectors:
    collector.start()
while any(collector.is_alive() for collector in collectors):
    audit()
assert os.listdir("in") == [] and os.listdir("work") == []
audit()
