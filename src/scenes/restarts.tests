// Audits switches that restart, or that pause for long enough to hide a loss.
import server/scenarios { write_file }
import ./helpers { audit_at, between, down_or_lost, in_a_row, printed, summary_of, with_files }

test "restarts, with one reading or with two" with scenarios {
  with_files([], () => {
    for switch, (previous, next) in [(500, 1), (500, 2), (9998, 1)] {
      write_file("old/S{switch}_{(previous - 1).zero_pad(4)}_202701070900", "")
      write_file("old/S{switch}_{previous.zero_pad(4)}_202701070915", "")
      write_file("old/S{switch}_{next.zero_pad(4)}_202701070945", "")
    }

    summary = "3 files, every 15m, counter 0001-9999, 0 wraparounds"
    (before, after) = ("(2027-01-07T09:15:00Z)", "(2027-01-07T09:45:00Z)")
    expect audit_at("10:00") == printed(1, [
      "switch   S0: {summary}",
      "restart  S0: between 0500 {before} and 0001 {after}: the switch restarted",
      "unclear  S0: between 0500 {before} and 0001 {after}: either the switch was down, or files from 0501 on are missing",
      "switch   S1: {summary}",
      "missing  S1: between 0500 {before} and 0002 {after}: the switch restarted and 0001 is missing",
      "switch   S2: {summary}",
      "unclear  S2: between 9998 {before} and 0001 {after}: either 9999 is missing, or the switch restarted",
      "3 switches, 3 problems",
    ])
  })
}

test "a day without files before a restart has both readings" with scenarios {
  with_files(in_a_row(497, 4, "202701060900") + in_a_row(1, 3, "202701071000"), () => {
    between = "LON: between 0500 (2027-01-06T09:45:00Z) and 0001 (2027-01-07T10:00:00Z)"
    expect audit_at("10:45") == printed(
      1,
      summary_of(7) + [
        "restart  {between}: the switch restarted",
        "unclear  {between}: either the switch was down, or files from 0501 on are missing",
        "1 switch, 1 problem",
      ],
    )
  })
}

test "a day in which the counter could have wrapped gets no second line" with scenarios {
  with_files(in_a_row(9917, 4, "202701060900") + in_a_row(1, 2, "202701070945"), () => {
    between = "LON: between 9920 (2027-01-06T09:45:00Z) and 0001 (2027-01-07T09:45:00Z)"
    expect audit_at("10:15") == printed(
      1,
      summary_of(6) + [
        "unclear  {between}: either 9921-9999 (79 files) are missing, or the switch restarted",
        "1 switch, 1 problem",
      ],
    )
  })
}

test "a counter that starts over at midnight may have lost the day's last file" with scenarios {
  lon_files = in_a_row(93, 3, "202701062300") + in_a_row(1, 3, "202701070000")
  par_files = in_a_row(93, 3, "202701062300", "PAR") + in_a_row(1, 3, "202701062359", "PAR")
  with_files(lon_files + par_files, () => {
    lon = "LON: between 0095 (2027-01-06T23:30:00Z) and 0001 (2027-01-07T00:00:00Z)"
    par = "PAR: between 0095 (2027-01-06T23:30:00Z) and 0001 (2027-01-06T23:59:00Z)"
    expect audit_at("00:45") == printed(
      1,
      summary_of(6)
        + ["restart  {lon}: the switch restarted", down_or_lost(lon, "0096")]
        + summary_of(6, "PAR")
        + ["restart  {par}: the switch restarted", "2 switches, 1 problem"],
    )
  })
}

test "files that are absent after a restart account for some of the pause" with scenarios {
  lon_files = in_a_row(498, 3, "202701070915") + in_a_row(3, 3, "202701071030")
  par_files = in_a_row(498, 3, "202701070915", "PAR") + in_a_row(3, 3, "202701071045", "PAR")
  with_files(lon_files + par_files, () => {
    lon = "LON: between 0500 (2027-01-07T09:45:00Z) and 0003 (2027-01-07T10:30:00Z)"
    par = "PAR: between 0500 (2027-01-07T09:45:00Z) and 0003 (2027-01-07T10:45:00Z)"
    lost = "the switch restarted and 0001-0002 (2 files) are missing"
    expect audit_at("11:30") == printed(
      1,
      summary_of(6)
        + ["missing  {lon}: {lost}"]
        + summary_of(6, "PAR")
        + ["missing  {par}: {lost}", down_or_lost(par, "0501"), "2 switches, 3 problems"],
    )
  })
}

test "the files of a pause before a restart are awaited, and then missing" with scenarios {
  with_files(in_a_row(497, 4, "202701070600") + in_a_row(1, 1, "202701071000"), () => {
    between = "LON: between 0500 (2027-01-07T06:45:00Z) and 0001 (2027-01-07T10:00:00Z)"
    lines = summary_of(5) + ["restart  {between}: the switch restarted"]
    expect audit_at("10:10") == printed(
      0,
      lines + [
        "awaited  {between}: either the switch was down, or files from 0501 on are not here yet",
        "1 switch, 0 problems",
      ],
    )
    expect audit_at("10:15")
      == printed(1, lines + [down_or_lost(between, "0501"), "1 switch, 1 problem"])
  })
}

// Returns files 0495 to 0500, which come after 15 and 45 minutes by turns.
fn in_pairs(switch: Str) -> List<Text> {
  in_a_row(495, 2, "202701070600", switch)
    + in_a_row(497, 2, "202701070700", switch)
    + in_a_row(499, 2, "202701070800", switch)
}

test "a pause before a restart is measured by the switch's slow interval" with scenarios {
  lon_files = in_pairs("LON") + in_a_row(1, 1, "202701070914")
  par_files = in_pairs("PAR") + in_a_row(1, 1, "202701070915", "PAR")
  rom_files = in_a_row(9995, 3, "202701070730", "ROM") + in_a_row(1, 2, "202701070900", "ROM")
  with_files(lon_files + par_files + rom_files, () => {
    lon = "LON: between 0500 (2027-01-07T08:15:00Z) and 0001 (2027-01-07T09:14:00Z)"
    par = "PAR: between 0500 (2027-01-07T08:15:00Z) and 0001 (2027-01-07T09:15:00Z)"
    rom = "ROM: between 9997 (2027-01-07T08:00:00Z) and 0001 (2027-01-07T09:00:00Z)"
    expect audit_at("09:45") == printed(
      1,
      summary_of(7)
        + ["restart  {lon}: the switch restarted"]
        + summary_of(7, "PAR")
        + ["restart  {par}: the switch restarted", down_or_lost(par, "0501")]
        + summary_of(5, "ROM")
        + [
          "unclear  {rom}: either 9998-9999 (2 files) are missing, or the switch restarted",
          "3 switches, 2 problems",
        ],
    )
  })
}

// These switches write a few files on each of these mornings, from 0001 on.

const mornings: List<Text> = [
  "20261231", "20270101", "20270102", "20270103", "20270104", "20270105", "20270106",
]

test "a counter that starts over each morning keeps its night, but not a longer one"
    with scenarios {
  files = mornings.flat_map(day => in_a_row(1, if day == "20270103" { 3 } else { 4 }, "{day}0800"))
  with_files(files, () => {
    first = "LON: between 0004 (2026-12-31T08:45:00Z) and 0001 (2027-01-01T08:00:00Z)"
    longer = between("LON", "0003", "03T08:30", "0001", "04T08:00")
    restarts = [1, 2, 4, 5].map(day => {
      "restart  {between("LON", "0004", "0{day}T08:45", "0001", "0{day + 1}T08:00")}: the switch restarted"
    })

    expect audit_at("06:00") == printed(
      1,
      summary_of(27)
        + ["restart  {first}: the switch restarted"]
        + restarts[..2]
        + ["restart  {longer}: the switch restarted", down_or_lost(longer, "0004")]
        + restarts[2..]
        + ["1 switch, 1 problem"],
    )
  })
}

fn night_after(switch: Str, day: Int) -> Text {
  between(switch, "0003", "0{day}T08:30", "0001", "0{day + 1}T08:00")
}

test "a night before a restart is a pause four times, and part of the rhythm the fifth"
    with scenarios {
  lon_files = mornings[2..].flat_map(day => in_a_row(1, 3, "{day}0800"))
  par_files = mornings[1..].flat_map(day => in_a_row(1, 3, "{day}0800", "PAR"))
  with_files(lon_files + par_files, () => {
    var lines = summary_of(15)
    for day in 2..=5 {
      lines.push("restart  {night_after("LON", day)}: the switch restarted")
      lines.push(down_or_lost(night_after("LON", day), "0004"))
    }

    lines.push("silent   LON: nothing for 21h30m, since 0003 (2027-01-06T08:30:00Z)")
    lines += summary_of(18, "PAR")
    for day in 1..=5 {
      lines.push("restart  {night_after("PAR", day)}: the switch restarted")
    }

    expect audit_at("06:00") == printed(1, lines + ["2 switches, 5 problems"])
  })
}

test "a pause that could hide a whole lap is a problem" with scenarios {
  with_files(["old/A_5_202701070700", "old/A_6_202701070715", "old/A_7_202701070945"], () => {
    expect audit_at("10:00") == printed(1, [
      "switch   A: 3 files, every 15m, counter 1-9, 0 wraparounds",
      "lap      A: between 6 (2027-01-07T07:15:00Z) and 7 (2027-01-07T09:45:00Z): there was time to lose a whole lap of the counter unseen",
      "1 switch, 1 problem",
    ])
  })
}
