#!/bin/sh
# Tests the output and exit codes of the built program, $PROGRAM. It runs in an empty folder.
set -eu

# Runs an audit, saves what it prints in the files out and err, and checks its exit code.
expect_exit() {
  expected_code=$1
  shift
  code=0
  "$PROGRAM" --wait 0s "$@" > out 2> err || code=$?
  if [ "$code" != "$expected_code" ]; then
    echo "$*: expected exit code $expected_code, but got $code: $(cat out err)"
    exit 1
  fi
}

expect_text() {
  grep -aqF -- "$2" "$1" || { echo "expected '$2' in $1, but got: $(cat "$1")"; exit 1; }
}

mkdir -p in work disk/2027
ln -s disk old
touch old/2027/A_0040_202701070900 work/A_0041_202701070915 in/A_0043_202701070945
expect_exit 1 in work old --now 2027-01-07T10:00:00Z
expect_text out '0042 is missing'

# Odd entries are listed, and neither stop the audit nor count as files.
touch "in/$(printf 'bad\377name')"
mkfifo in/A_0042_202701070930
ln -s / old/everything
expect_exit 1 in work old --now 2027-01-07T10:00:00Z
expect_text out '0042 is missing'
expect_text out 'ignored  in/bad'
expect_text out 'ignored  old/everything'

# A transfer that's under way isn't a gap, but one that was given up is.
touch in/A_0042_202701070930.part
expect_exit 0 in work old --now 2027-01-07T10:00:00Z
expect_text out 'awaited  A: in/A_0042_202701070930.part is still being written'
sleep 1
expect_exit 1 in work old --now 2027-01-07T10:00:00Z --transit 500ms
expect_text out '0042 is missing'
expect_text out 'ignored  in/A_0042_202701070930.part'

touch work/A_0042_202701070930
expect_exit 0 in work old --now 2027-01-07T10:00:00Z
expect_text out '1 switch, 0 problems'

export TZ=CET-1
expect_exit 0 in work old --now 2027-01-07T09:00:00Z --local-time
expect_exit 1 in work old --now 2027-01-07T09:00:00Z
expect_text out 'dated in the future'

expect_exit 2 in work gone
expect_text err 'no such file or folder'

expect_exit 0 --help
expect_text out usage
expect_text out '--since WHEN'
