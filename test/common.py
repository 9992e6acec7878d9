"""What the scripts share: the three folders, the files' names and the command."""
import os
import subprocess
import sys
import time

NEW_YEAR = 1_798_761_600  # 2027-01-01, in seconds, as every time here is


def size_argument(default):
    return int(sys.argv[1]) if len(sys.argv) > 1 else default


def make_folders():
    for folder in ["in", "work", "old"]:
        os.mkdir(folder)


def printed_time(seconds):
    return time.strftime("%Y-%m-%dT%H:%M:%SZ", time.gmtime(seconds))


def name(switch, counter, seconds):
    """Returns a usual name, with a counter of four digits and a time to the minute."""
    return f"{switch}_{counter:04}_{time.strftime('%Y%m%d%H%M', time.gmtime(seconds))}.dat"


def long_name(switch, counter, seconds):
    """Returns a name with a counter of seven digits and a time to the second."""
    return f"{switch}_{counter:07}_{time.strftime('%Y%m%d%H%M%S', time.gmtime(seconds))}"


def archive(file_name, folder="old"):
    open(f"{folder}/{file_name}", "w").close()


def day_folder(seconds):
    """Returns the archive's folder for a day, and makes it if it's new."""
    folder = time.strftime("old/%Y%m%d", time.gmtime(seconds))
    os.makedirs(folder, exist_ok=True)
    return folder


def audit(now, exit_code, *options):
    """Runs the built program, checks its exit code and returns the report's lines."""
    timing = ["--wait", "0s", "--now", printed_time(now)]
    command = [os.environ["PROGRAM"], "in", "work", "old", *timing, *options]
    result = subprocess.run(command, capture_output=True, text=True)
    assert result.returncode == exit_code, result.stdout[:1000] + result.stderr
    return result.stdout.splitlines()
