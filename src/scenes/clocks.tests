// Audits switches whose clocks are wrong.
import server/scenarios
import ./helpers {
  audit_at, before_restart, between, down_or_lost, in_a_row, printed, summary_of, with_files,
  wrapping,
}

// These switches restart with a clock that's set back.

test "a clock that's set back at a restart is no problem" with scenarios {
  files: List<Text> = [
    "old/LON_0517_202701070900.dat",
    "old/LON_0518_202701070915.dat",
    "old/LON_0519_202701070930.dat",
    "old/LON_0520_202701070945.dat",
    "old/LON_0001_202701070940.dat",
    "work/LON_0002_202701070955.dat",
    "in/LON_0003_202701071010.dat",
  ]

  with_files(files, () => {
    between = "LON: between 0520 (2027-01-07T09:45:00Z) and 0001 (2027-01-07T09:40:00Z)"
    expect audit_at("10:30") == printed(0, [
      "switch   LON: 7 files, every 15m, counter 0001-9999, 0 wraparounds",
      "restart  {between}: the switch restarted",
      "clock    {between}: the time goes back",
      "1 switch, 0 problems",
    ])
  })
}

test "a clock that one restart sets back and the next puts right is no problem" with scenarios {
  after = in_a_row(1, 5, "202701070902") + in_a_row(1, 2, "202701071115")
  with_files(in_a_row(7516, 5, "202701070845") + after, () => {
    first = "LON: between 7520 (2027-01-07T09:45:00Z) and 0001 (2027-01-07T09:02:00Z)"
    second = "LON: between 0005 (2027-01-07T10:02:00Z) and 0001 (2027-01-07T11:15:00Z)"
    expect audit_at("11:45") == printed(
      0,
      summary_of(12) + [
        "restart  {first}: the switch restarted",
        "clock    {first}: the time goes back",
        "restart  {second}: the switch restarted",
        "1 switch, 0 problems",
      ],
    )
  })
}

test "a file that's lost after the clock was set back at a restart is missing" with scenarios {
  after = in_a_row(1, 5, "202701070902") + in_a_row(7, 2, "202701071032")
  with_files(in_a_row(7515, 6, "202701070830") + after, () => {
    between = "LON: between 7520 (2027-01-07T09:45:00Z) and 0001 (2027-01-07T09:02:00Z)"
    expect audit_at("11:00") == printed(1, [
      "switch   LON: 13 files, every 15m, counter 0001-9999, 0 wraparounds",
      "restart  {between}: the switch restarted",
      "clock    {between}: the time goes back",
      "missing  LON: between 0005 (2027-01-07T10:02:00Z) and 0007 (2027-01-07T10:32:00Z): 0006 is missing",
      "1 switch, 1 problem",
    ])
  })
}

// These switches start with a clock that's unset.

// Returns the lines for LON's restart after a file, with 0001 dated this many minutes into 2000.
fn restart_in_2000(number: Str, time: Str, minute: Str = "00") -> List<Text> {
  between = "LON: between {number} (2027-01-07T{time}:00Z) and 0001 (2000-01-01T00:{minute}:00Z)"
  ["restart  {between}: the switch restarted", "clock    {between}: the time goes back"]
}

test "a clock that starts in 2000 after a restart is no problem" with scenarios {
  after = in_a_row(1, 2, "200001010000") + in_a_row(3, 2, "202701071030")
  with_files(before_restart + after, () => {
    expect audit_at("11:00")
      == printed(0, summary_of(8) + restart_in_2000("0520", "09:45") + ["1 switch, 0 problems"])
  })
}

test "a clock that starts in 2000 at two restarts is no problem, nor hides a silence"
    with scenarios {
  first = in_a_row(1, 2, "200001010000") + in_a_row(3, 5, "202701071030")
  second = in_a_row(1, 1, "200001010001") + in_a_row(2, 3, "202701071200")
  with_files(before_restart + first + second, () => {
    lines =
      summary_of(15) + restart_in_2000("0520", "09:45") + restart_in_2000("0007", "11:30", "01")
    expect audit_at("12:45") == printed(0, lines + ["1 switch, 0 problems"])
    expect audit_at("13:16") == printed(
      1,
      lines + [
        "silent   LON: nothing for 46m, since 0004 (2027-01-07T12:30:00Z)",
        "1 switch, 1 problem",
      ],
    )
  })
}

test "a file that's lost while the clock is in 2000 is reported" with scenarios {
  undated = in_a_row(1, 1, "200001010000") + in_a_row(3, 1, "200001010030")
  with_files(before_restart + undated + in_a_row(4, 2, "202701071045"), () => {
    expect audit_at("11:20") == printed(
      1,
      summary_of(8) + restart_in_2000("0520", "09:45") + [
        "unclear  LON: between 0001 (2000-01-01T00:00:00Z) and 0003 (2000-01-01T00:30:00Z): either 0002 is missing, or the switch restarted and 0001-0002 (2 files) are missing",
        "1 switch, 1 problem",
      ],
    )
  })
}

test "a switch's first files may be dated in 2000" with scenarios {
  with_files(in_a_row(1, 2, "200001010000") + in_a_row(3, 3, "202701070900"), () => {
    expect audit_at("09:45") == printed(0, summary_of(5) + ["1 switch, 0 problems"])
  })
}

test "files from 2000 that have no place get one line" with scenarios {
  with_files(before_restart + in_a_row(1, 3, "200001010000"), () => {
    expect audit_at("10:45") == printed(
      1,
      summary_of(7) + [
        "silent   LON: nothing for 1h, since 0520 (2027-01-07T09:45:00Z)",
        "undated  LON: 3 files are too old to place, starting with 0001 (2000-01-01T00:00:00Z)",
        "1 switch, 2 problems",
      ],
    )
  })
}

test "the line for undated files comes before the one for the future" with scenarios {
  others = in_a_row(7, 1, "200001010000") + in_a_row(521, 1, "202701080000")
  with_files(before_restart + others, () => {
    expect audit_at("10:00") == printed(
      1,
      summary_of(6) + [
        "undated  LON: 1 file is too old to place, starting with 0007 (2000-01-01T00:00:00Z)",
        "future   LON: 1 file is dated in the future, starting with 0521 (2027-01-08T00:00:00Z)",
        "1 switch, 2 problems",
      ],
    )
  })
}

// These switches have a run's first files dated ahead.

test "a restart's first file isn't missing when it's dated ahead" with scenarios {
  after = in_a_row(1, 1, "202701070100") + in_a_row(2, 23, "202701070015")
  with_files(in_a_row(5000, 8, "202701062200") + after, () => {
    restart = between("LON", "5007", "06T23:45", "0001", "07T01:00")
    expect audit_at("06:00") == printed(
      1,
      summary_of(32) + [
        "restart  {restart}: the switch restarted",
        down_or_lost(restart, "5008"),
        "clock    {between("LON", "0001", "07T01:00", "0002", "07T00:15")}: the time goes back",
        "1 switch, 1 problem",
      ],
    )
  })
}

test "a first file that's dated ahead doesn't stand in for one that a later restart lost"
    with scenarios {
  first = in_a_row(1, 1, "202701061900") + in_a_row(2, 23, "202701061815")
  with_files(in_a_row(5000, 8, "202701061600") + first + in_a_row(2, 23, "202701070015"), () => {
    restart = between("LON", "0024", "06T23:45", "0002", "07T00:15")
    expect audit_at("06:00", "--since 8h") == printed(
      1,
      summary_of(31) + [
        "missing  {restart}: the switch restarted and 0001 is missing",
        "1 switch, 1 problem, since 2027-01-06T22:00:00Z",
      ],
    )
  })
}

test "first files that are dated ahead don't bring an old restart's loss into the period"
    with scenarios {
  after = in_a_row(2, 2, "202701060115") + in_a_row(4, 117, "202701060045")
  with_files(in_a_row(5000, 8, "202701052200") + after, () => {
    expect audit_at("06:00", "--since 12h")
      == printed(0, summary_of(48) + ["1 switch, 0 problems, since 2027-01-06T18:00:00Z"])
  })
}

test "the hour may repeat just after a wraparound, or a switch's oldest files" with scenarios {
  lon_files = in_a_row(9990, 9, "202701070000")
    + in_a_row(1, 1, "202701070230")
    + in_a_row(2, 17, "202701070145")
  par_files = in_a_row(3, 2, "202701070300", "PAR") + in_a_row(5, 14, "202701070230", "PAR")
  with_files(lon_files + par_files, () => {
    wrap = between("LON", "9998", "07T02:00", "0001", "07T02:30")
    expect audit_at("06:00") == printed(
      1,
      summary_of(27)
        + [
          "unclear  {wrap}: either 9999 is missing, or the switch restarted",
          "clock    {between("LON", "0001", "07T02:30", "0002", "07T01:45")}: the time goes back",
        ]
        + summary_of(16, "PAR")
        + [
          "clock    {between("PAR", "0004", "07T03:15", "0005", "07T02:30")}: the time goes back",
          "2 switches, 1 problem",
        ],
    )
  })
}

// These switches have files that are dated in the future.

test "a file from the future is reported, and doesn't hide a silence" with scenarios {
  with_files(wrapping + ["in/A_0003_202701090000"], () => {
    expect audit_at("12:00") == printed(1, [
      "switch   A: 5 files, every 15m, counter 0001-9999, 1 wraparound",
      "silent   A: nothing for 2h15m, since 0002 (2027-01-07T09:45:00Z)",
      "future   A: 1 file is dated in the future, starting with 0003 (2027-01-09T00:00:00Z)",
      "1 switch, 2 problems",
    ])
  })
}

test "a file from the future only hides a lap if one fits before the audit" with scenarios {
  lon_files = in_a_row(4, 6, "202701070430") + in_a_row(10, 1, "202901070600")
  par_files = in_a_row(4, 6, "202607010430", "PAR") + in_a_row(10, 1, "202701070800", "PAR")
  with_files(lon_files + par_files, () => {
    pause = "between 0009 (2026-07-01T05:45:00Z) and 0010 (2027-01-07T08:00:00Z)"
    expect audit_at("06:00") == printed(
      1,
      summary_of(7)
        + ["future   LON: 1 file is dated in the future, starting with 0010 (2029-01-07T06:00:00Z)"]
        + summary_of(7, "PAR")
        + [
          "lap      PAR: {pause}: there was time to lose a whole lap of the counter unseen",
          "silent   PAR: nothing for 4560h15m, since 0009 (2026-07-01T05:45:00Z)",
          "future   PAR: 1 file is dated in the future, starting with 0010 (2027-01-07T08:00:00Z)",
          "2 switches, 4 problems",
        ],
    )
  })
}
