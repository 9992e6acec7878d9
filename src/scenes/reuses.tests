// These switches send files again, under other times.
import server/scenarios
import ./helpers { audit_at, between, in_a_row, printed, summary_of, with_files, wrapping }

test "a wrong time isn't a gap, and a reused number is a conflict" with scenarios {
  others: List<Text> = [
    "in/A_0003_202701070940",
    "in/A_0004_202701071015",
    "in/A_0004_202701071030",
  ]

  with_files(wrapping + others, () => {
    expect audit_at("11:10") == printed(1, [
      "switch   A: 7 files, every 15m, counter 0001-9999, 1 wraparound",
      "clock    A: between 0002 (2027-01-07T09:45:00Z) and 0003 (2027-01-07T09:40:00Z): the time goes back",
      "conflict A: the number of 0004 (2027-01-07T10:15:00Z) is reused at 2027-01-07T10:30:00Z",
      "1 switch, 1 problem",
    ])
  })
}

const usual_run: List<Text> = in_a_row(1, 24, "202701070000")

fn reuse_of(number: Str, earlier: Str, later: Str) -> Text {
  (first, again) = ("2027-01-07T{earlier}:00Z", "2027-01-07T{later}:00Z")
  "conflict LON: the number of {number} ({first}) is reused at {again}"
}

test "a reused number is a conflict, though the extra file is the earlier one" with scenarios {
  with_files(usual_run + in_a_row(20, 1, "202701070440"), () => {
    expect audit_at("06:00")
      == printed(1, summary_of(25) + [reuse_of("0020", "04:40", "04:45"), "1 switch, 1 problem"])
  })
}

test "files that are sent again are conflicts, and make no gap" with scenarios {
  again = in_a_row(5, 1, "202701070401") + in_a_row(10, 1, "202701070402")
  with_files(usual_run + again, () => {
    conflicts = [reuse_of("0005", "01:00", "04:01"), reuse_of("0010", "02:15", "04:02")]
    expect audit_at("06:00") == printed(1, summary_of(26) + conflicts + ["1 switch, 2 problems"])
  })
}

test "a file that's sent again doesn't change the gap after it" with scenarios {
  with_files(usual_run[..17] + usual_run[18..] + in_a_row(5, 1, "202701070401"), () => {
    expect audit_at("06:00") == printed(
      1,
      summary_of(24) + [
        "missing  {between("LON", "0017", "07T04:00", "0019", "07T04:30")}: 0018 is missing",
        reuse_of("0005", "01:00", "04:01"),
        "1 switch, 2 problems",
      ],
    )
  })
}

test "an extra file that's far too early shows that the time goes back" with scenarios {
  with_files(usual_run + in_a_row(20, 1, "202701070340"), () => {
    expect audit_at("06:00") == printed(
      1,
      summary_of(25) + [
        "clock    {between("LON", "0019", "07T04:30", "0020", "07T03:40")}: the time goes back",
        reuse_of("0020", "03:40", "04:45"),
        "1 switch, 1 problem",
      ],
    )
  })
}

test "an early extra file next to a gap gets no clock line, which would leave room for a restart"
    with scenarios {
  with_files(usual_run[..6] + usual_run[7..] + in_a_row(6, 1, "202701070001"), () => {
    expect audit_at("06:00") == printed(
      1,
      summary_of(24) + [
        "missing  {between("LON", "0006", "07T01:15", "0008", "07T01:45")}: 0007 is missing",
        reuse_of("0006", "00:01", "01:15"),
        "1 switch, 2 problems",
      ],
    )
  })
}

test "0001 is a restart if it comes again, or is dated in an unusual pause of its run"
    with scenarios {
  par_files = in_a_row(9995, 5, "202701070245", "PAR")
    + in_a_row(2, 1, "202701070445", "PAR")
    + in_a_row(1, 1, "202701070500", "PAR")
    + in_a_row(3, 1, "202701070545", "PAR")
  with_files(usual_run + in_a_row(1, 1, "202701070401") + par_files, () => {
    again = between("LON", "0024", "07T05:45", "0001", "07T04:01")
    expect audit_at("06:00") == printed(
      1,
      summary_of(25)
        + ["restart  {again}: the switch restarted", "clock    {again}: the time goes back"]
        + summary_of(8, "PAR")
        + [
          "missing  {between("PAR", "9999", "07T03:45", "0002", "07T04:45")}: 0001 is missing",
          "restart  {between("PAR", "0002", "07T04:45", "0001", "07T05:00")}: the switch restarted",
          "unclear  {between("PAR", "0001", "07T05:00", "0003", "07T05:45")}: either 0002 is missing, or the switch restarted and 0001-0002 (2 files) are missing",
          "2 switches, 2 problems",
        ],
    )
  })
}
