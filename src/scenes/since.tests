// Reports on a period with --since.
import server/scenarios { CommandResult, run_command, wait, write_file }
import ../made_up { time_of }
import ./helpers {
  accepting, audit_at, between, down_or_lost, in_a_row, in_laps, printed, refused, summary_of,
  with_files,
}

const from_nine = "--since 2027-01-07T09:00:00Z"

// Audits at 10:15, for the period from 09:00.
fn audit_period(options: Str = "") -> CommandResult { audit_at("10:15", "{from_nine} {options}") }

fn since_nine(counts: Str) -> Text { "{counts}, since 2027-01-07T09:00:00Z" }

// Returns LON's files from 0040 at 07:00 to 0052 at 10:00. The one at 09:00 is 0048.
fn morning_without(lost: [Int]) -> List<Text> {
  in_a_row(40, 13, "202701070700").filter(path => not lost.any(n => path.contains("_00{n}_")))
}

const lost_0050: Text = "{between("LON", "0049", "07T09:15", "0051", "07T09:45")}: 0050 is missing"

test "history's gaps and restarts get no line" with scenarios {
  with_files(morning_without([42])[..4] + in_a_row(1, 8, "202701070815"), () => {
    expect audit_period() == printed(0, summary_of(5) + [since_nine("1 switch, 0 problems")])
  })
}

test "the period's gaps and restarts are reported" with scenarios {
  paris = in_a_row(500, 11, "202701070700", "PAR") + in_a_row(1, 2, "202701070945", "PAR")
  with_files(morning_without([42, 50]) + paris, () => {
    restart = between("PAR", "0510", "07T09:30", "0001", "07T09:45")
    expect audit_at("10:15", "--since 2027-01-07T10:00:00+01:00") == printed(
      1,
      summary_of(4)
        + ["missing  {lost_0050}"]
        + summary_of(5, "PAR")
        + ["restart  {restart}: the switch restarted", since_nine("2 switches, 1 problem")],
    )
  })
}

test "a length is counted back, and only wraparounds between the period's files count"
    with scenarios {
  london = in_a_row(9997, 3, "202701070700") + in_a_row(1, 10, "202701070745")
  paris = in_a_row(9989, 11, "202701070700", "PAR") + in_a_row(1, 2, "202701070945", "PAR")
  with_files(london + paris, () => {
    expect audit_at("10:15", "--since 1h5m") == printed(
      0,
      summary_of(4) + [
        "switch   PAR: 4 files, every 15m, counter 0001-9999, 1 wraparound",
        "2 switches, 0 problems, since 2027-01-07T09:10:00Z",
      ],
    )
    expect audit_at("10:15", "--since 30m") == printed(
      0,
      summary_of(2) + summary_of(2, "PAR") + ["2 switches, 0 problems, since 2027-01-07T09:45:00Z"],
    )
  })
}

test "without --now, a length is counted back from the audit's start" with scenarios {
  // The simulated clock starts just after 09:00 on 2027-03-01.
  with_files(in_a_row(517, 4, "202703010815"), () => {
    expect run_command("in work old --since 20m --wait 10s")
      == printed(0, summary_of(2) + ["1 switch, 0 problems, since 2027-03-01T08:40:00Z"])
  })
}

test "only the period's copies conflict, and strays stay" with scenarios {
  with_files(morning_without([]) + ["old/notes.txt"], () => {
    name = "LON_0049_20270107T091500Z.dat"
    for other in ["LON_0042_20270107T073000Z.dat", name] { write_file("work/{other}", "other") }
    write_file("in/LON_0039_202701070645.dat.part", "")
    expect audit_period() == printed(
      1,
      summary_of(5) + [
        "conflict LON: work/{name} differs from old/{name}",
        "ignored  old/notes.txt: the name doesn't match the pattern",
        since_nine("1 switch, 1 problem"),
      ],
    )
  })
}

const daily: List<Text> = List.filled_by(5, at => "old/OSL_001{at + 1}_2027010{at + 3}0000.dat")

test "a switch with nothing to show gets no lines, even if --counter names it" with scenarios {
  with_files(morning_without([]) + daily, () => {
    expect audit_period("--counter OSL=1-9999 --counter ROM=1-9999") == printed(
      1,
      summary_of(5) + [
        "range    ROM: --counter names this switch, but it has no files",
        since_nine("1 switch, 1 problem"),
      ],
    )
  })
}

test "a period may be empty, and then the audit passes" with scenarios {
  with_files(daily, () => {
    expect audit_at("10:15", "--since {each("0s", "2027-01-07T10:15:00Z")}")
      == printed(0, ["0 switches, 0 problems, since 2027-01-07T10:15:00Z"])
  })
}

test "there's no verdict if --since isn't a time or a length, or is too late" with scenarios {
  with_files(morning_without([]), () => {
    for when in ["yesterday", "12", "2027-01-07", ""] {
      expect audit_at("10:15", "--since={when}")
        == refused("--since needs a time such as 2027-01-07T09:00:00Z, or a length such as 12h")
    }

    for when in ["2027-01-07T10:15:01Z", "-1s"] {
      expect audit_at("10:15", "--since {when}")
        == refused("--since can't be after the time of the audit")
    }
  })
}

test "a gap that reaches into the period is reported whole" with scenarios {
  with_files(morning_without([47, 48]), () => {
    gap = between("LON", "0046", "07T08:30", "0049", "07T09:15")
    expect audit_period() == printed(
      1,
      summary_of(4)
        + ["missing  {gap}: 0047-0048 (2 files) are missing", since_nine("1 switch, 1 problem")],
    )
  })
}

test "a pause that reaches into the period has both readings, by history's rhythm" with scenarios {
  with_files(in_a_row(500, 4, "202701070700") + in_a_row(1, 1, "202701071000"), () => {
    pause = between("LON", "0503", "07T07:45", "0001", "07T10:00")
    expect audit_period() == printed(1, [
      "switch   LON: 1 file, every 15m, counter 0001-9999, 0 wraparounds",
      "restart  {pause}: the switch restarted",
      down_or_lost(pause, "0504"),
      since_nine("1 switch, 1 problem"),
    ])
  })
}

test "a switch that stopped before the period is silent" with scenarios {
  with_files(morning_without([42])[..4], () => {
    expect audit_period() == printed(
      1,
      summary_of(0) + [
        "silent   LON: nothing for 2h15m, since 0044 (2027-01-07T08:00:00Z)",
        since_nine("1 switch, 1 problem"),
      ],
    )
  })
}

test "a number that's reused in the period is a conflict, and one in history isn't" with scenarios {
  again: List<Text> = ["old/LON_0042_202701070735.dat", "old/LON_0047_202701070905.dat"]
  with_files(morning_without([]) + again, () => {
    expect audit_period() == printed(
      1,
      summary_of(6) + [
        "conflict LON: the number of 0047 (2027-01-07T08:45:00Z) is reused at 2027-01-07T09:05:00Z",
        since_nine("1 switch, 1 problem"),
      ],
    )
  })
}

test "files that are undated or out of range only count in the period" with scenarios {
  odd: List<Text> = ["old/LON_0007_200001010000", "old/LON_0053_202701090000"]
  with_files(morning_without([]) + odd, () => {
    expect audit_period() == printed(
      1,
      summary_of(6) + [
        "future   LON: 1 file is dated in the future, starting with 0053 (2027-01-09T00:00:00Z)",
        since_nine("1 switch, 1 problem"),
      ],
    )
    expect audit_period("--counter 42-52").stdout.lines()[2]
      == "range    LON: 1 file is outside --counter, starting with 53 (2027-01-09T00:00:00Z)"
    expect audit_at("10:15", "--since 2000-01-01T00:00:00Z").stdout.contains("undated  LON: 1 file")
  })
}

test "--accept works on the period's lines, and lists no unused entry" with scenarios {
  with_files(morning_without([42, 50]), () => {
    entries: List<Text> = [
      "missing  {between("LON", "0041", "07T07:15", "0043", "07T07:45")}: 0042 is missing # disk",
      "missing  {lost_0050} # link down",
      "missing  {between("PAR", "0007", "07T09:15", "0009", "07T09:45")}: 0008 is missing",
    ]

    expect accepting(entries, "10:15", from_nine) == printed(
      0,
      summary_of(4)
        + ["accepted {lost_0050} # link down", since_nine("1 switch, 0 problems, 1 accepted")],
    )
  })
}

test "an entry that has excused a number in history doesn't on the period's lap" with scenarios {
  all = in_laps(16, time_of("202701070700"), "RIO").map(name => "old/{name}")
  with_files(all[..3] + all[13..], () => {
    known = copy audit_at("11:00").stdout.lines()[1]
    for path in all[4..12] { write_file(path, "fetched again") }
    expect accepting([known], "11:00", from_nine) == printed(1, [
      "switch   RIO: 7 files, every 15m, counter 1-9, 1 wraparound",
      "missing  {between("RIO", "3", "07T09:45", "5", "07T10:15")}: 4 is missing",
      since_nine("1 switch, 1 problem, 0 accepted"),
    ])
  })
}

test "an entry isn't passed on from a switch with no lines to one that prints alike"
    with scenarios {
  renamed = morning_without([50]).map(path => path.replace("LON", "L\u{1}N"))
  with_files(renamed, () => {
    wider = between("L\u{fffd}N", "0048", "07T09:00", "0051", "07T09:45")
    entries: List<Text> = ["missing  {wider}: 0049-0050 (2 files) are missing"]
    expect accepting(entries, "10:15", from_nine).exit_code == 0

    for path in daily { write_file(path.replace("OSL", "L\u{2}N"), "") }
    expect accepting(entries, "10:15", from_nine).stdout
      .ends_with(since_nine("1 switch, 1 problem, 0 accepted") + "\n")
  })
}

test "a gap that ends at the period's very start is history" with scenarios {
  with_files(morning_without([47]), () => {
    expect audit_period() == printed(0, summary_of(5) + [since_nine("1 switch, 0 problems")])
    expect audit_at("10:15", "--since 2027-01-07T08:45:00Z").stdout.contains("0047 is missing")
  })
}

test "a pause that ends at the period's very start is history, but a restart alone is shown"
    with scenarios {
  paris = in_a_row(500, 4, "202701070800", "PAR") + in_a_row(1, 5, "202701070900", "PAR")
  with_files(in_a_row(500, 4, "202701070700") + in_a_row(1, 5, "202701070900") + paris, () => {
    expect audit_period() == printed(
      0,
      summary_of(5) + summary_of(5, "PAR") + [
        "restart  {between("PAR", "0503", "07T08:45", "0001", "07T09:00")}: the switch restarted",
        since_nine("2 switches, 0 problems"),
      ],
    )
  })
}

test "a batch at the period's start may have lost its first file" with scenarios {
  batches = ["0041_202701070845", "0042_202701070845", "0044_202701070900", "0045_202701070915"]
  files = batches.map(name => "old/LON_{name}")
  with_files(files, () => {
    result = audit_at("09:30", from_nine)
    expect result.exit_code == 1 and result.stdout.contains("0043 is missing")
  })
}

// Returns the kinds of line that an audit of the period prints, apart from the last.
fn kinds_in_period(time: Str) -> List<Text> {
  report = audit_at(time, from_nine).stdout
  lines = report.lines()
  lines[..lines.size - 1].map(line => Text(line.cut(' ').0))
}

test "a loss after a restart in the period is reported, though its clock is behind" with scenarios {
  wrong = each("202701070500", "200001010000")
  restarted = in_a_row(1, 4, wrong) + in_a_row(5, 3, "202701071115")
  with_files(morning_without([42]) + restarted[..1] + restarted[2..], () => {
    expect kinds_in_period("12:00") == ["switch", "restart", "clock", "unclear"]
    report = audit_at("12:00", from_nine).stdout
    expect report.starts_with("switch   LON: 8 files,") and report.contains("0002 is missing")

    write_file(restarted[2].replace("old/", "work/"), "other")
    expect kinds_in_period("12:00").last() == "conflict"
  })
}

test "a loss among undated files that lead up to the period is reported, unless it's surely older"
    with scenarios {
  undated = in_a_row(1, 1, "200001010000") + in_a_row(3, 2, "200001010030")
  with_files(in_a_row(500, 8, "202701070600") + undated + in_a_row(5, 4, "202701071030"), () => {
    expect kinds_in_period("11:30") == ["switch", "unclear"]
    for start in ["10:30", "10:31"] {
      expect audit_at("11:30", "--since 2027-01-07T{start}:00Z").exit_code == 0
    }
  })
}

test "an old file from a clock that was ahead doesn't bring back the losses after it"
    with scenarios {
  (ahead, kinds): (Text, List<Text>) =
    each(("202701070905", ["switch", "clock"]), ("202701090000", ["switch", "clock", "future"]))

  steady = in_a_row(100, 41, "202701070000")
  with_files(steady[..5] + in_a_row(105, 1, ahead) + steady[6..20] + steady[21..], () => {
    expect audit_at("10:15").stdout.contains("0120 is missing")
    expect kinds_in_period("10:15") == kinds
  })
}
