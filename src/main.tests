// These tests run the real main on a simulated machine.
import sim
import server/scenarios { CommandResult, main_host, run_command, start_command, wait, write_file }
import ./made_up { time_of }
import ./scenes/helpers {
  audit_at, before_restart, between, down_or_lost, in_a_row, in_laps, printed, refused, summary_of,
  with_files, with_gap, wrapping,
}

test "a wraparound across the folders is no problem, and nor is a stray" with scenarios {
  with_files(wrapping + ["in/read\nme"], () => {
    expect audit_at("10:00") == printed(0, [
      "switch   A: 4 files, every 15m, counter 0001-9999, 1 wraparound",
      "ignored  in/read\u{fffd}me: the name doesn't match the pattern",
      "1 switch, 0 problems",
    ])
  })
}

test "a gap is awaited, and then missing" with scenarios {
  with_files(with_gap, () => {
    summary = "switch   A: 3 files, every 15m, counter 0001-9999, 0 wraparounds"
    gap = "A: between 0041 (2027-01-07T09:15:00Z) and 0044 (2027-01-07T10:00:00Z): 0042-0043"
    expect audit_at("10:10")
      == printed(0, [summary, "awaited  {gap} (2 files) are not here yet", "1 switch, 0 problems"])
    expect audit_at("10:20")
      == printed(1, [summary, "missing  {gap} (2 files) are missing", "1 switch, 1 problem"])
  })
}

test "restarts, with one reading or with two" with scenarios {
  with_files([], () => {
    for switch, (previous, next) in [(500, 1), (500, 2), (9998, 1)] {
      write_file("old/S{switch}_{(previous - 1).zero_pad(4)}_202701070900", "")
      write_file("old/S{switch}_{previous.zero_pad(4)}_202701070915", "")
      write_file("old/S{switch}_{next.zero_pad(4)}_202701070945", "")
    }

    summary = "3 files, every 15m, counter 0001-9999, 0 wraparounds"
    (before, after) = ("(2027-01-07T09:15:00Z)", "(2027-01-07T09:45:00Z)")
    expect audit_at("10:00") == printed(1, [
      "switch   S0: {summary}",
      "restart  S0: between 0500 {before} and 0001 {after}: the switch restarted",
      "unclear  S0: between 0500 {before} and 0001 {after}: either the switch was down, or files from 0501 on are missing",
      "switch   S1: {summary}",
      "missing  S1: between 0500 {before} and 0002 {after}: the switch restarted and 0001 is missing",
      "switch   S2: {summary}",
      "unclear  S2: between 9998 {before} and 0001 {after}: either 9999 is missing, or the switch restarted",
      "3 switches, 3 problems",
    ])
  })
}

test "there's no verdict without three readable folders and a file to audit" with scenarios {
  with_files(wrapping, () => {
    expect run_command("in work gone") == refused(`"gone": no such file or folder`)
    expect run_command("in work ./in") == refused("the three folders must be different")
    expect audit_at("10:00", `--names {time}_{switch}_{counter}`)
      == refused(`no file is named like {time}_{switch}_{counter}`)
    expect audit_at("10:00", "--names *").exit_code == 2
    expect audit_at("10:00", "--transit=-1s").exit_code == 2

    write_file("old/private/x", "")
    main_host().edit_disk(disk => { disk.denied = ["old/private"] })
    expect audit_at("10:00") == refused(`"old/private": access is denied`)
  })
}

test "a switch is silent by its own rhythm" with scenarios {
  others: List<Text> = [
    "old/hourly_0001_202701070800",
    "old/hourly_0002_202701070900",
    "old/new_0001_202701070100",
  ]

  with_files(wrapping + others, () => {
    expect audit_at("10:30").exit_code == 0
    expect audit_at("10:31") == printed(1, [
      "switch   A: 4 files, every 15m, counter 0001-9999, 1 wraparound",
      "silent   A: nothing for 46m, since 0002 (2027-01-07T09:45:00Z)",
      "switch   hourly: 2 files, every 1h, counter 0001-9999, 0 wraparounds",
      "switch   new: 1 file, rhythm unknown, counter 0001-9999, 0 wraparounds",
      "3 switches, 1 problem",
    ])
    expect audit_at("10:31", "--transit 20m").exit_code == 0
  })
}

test "without --now, lateness is judged by the machine's clock" with scenarios {
  // The simulated clock starts just after 09:00 on 2027-03-01.
  with_files(in_a_row(517, 4, "202703010815"), () => {
    expect run_command("in work old") == printed(0, summary_of(4) + ["1 switch, 0 problems"])
    wait(1h)
    expect run_command("in work old").stdout.contains("silent   LON: nothing for 1h")
  })
}

test "the operator can give a counter's range" with scenarios {
  files: List<Text> = ["old/A_254_202701070900", "old/A_255_202701070915", "in/A_0_202701070930"]
  with_files(files, () => {
    expect audit_at("10:00").stdout.contains("restart  A")
    expect audit_at("10:00", "--counter A=0-255") == printed(0, [
      "switch   A: 3 files, every 15m, counter 000-255, 1 wraparound",
      "1 switch, 0 problems",
    ])
    expect audit_at("10:00", "--counter 1-99") == printed(1, [
      "switch   A: 0 files, rhythm unknown, counter 01-99, 0 wraparounds",
      "range    A: 3 files are outside --counter, starting with 254 (2027-01-07T09:00:00Z)",
      "1 switch, 1 problem",
    ])
    expect audit_at("10:00", "--counter 255")
      == refused("--counter needs a range such as 1-9999 or SWITCH=0-65535")
  })
}

test "a misspelled name in --counter is a problem, and the audit goes on" with scenarios {
  files: List<Text> = [
    "old/LON_65532_202701070900.dat",
    "old/LON_65533_202701070915.dat",
    "old/LON_65534_202701070930.dat",
    "work/LON_00000_202701071000.dat",
    "in/LON_00001_202701071015.dat",
    "old/README",
  ]

  with_files(files, () => {
    between = "LON: between 65534 (2027-01-07T09:30:00Z) and 00000 (2027-01-07T10:00:00Z)"
    options = "--counter LNO=0-65535 --counter AMS=1-999 --counter LNO=0-65535"
    expect audit_at("10:30", options) == printed(1, [
      "switch   LON: 5 files, every 15m, counter 00000-99999, 0 wraparounds",
      "restart  {between}: the switch restarted",
      down_or_lost(between, "65535"),
      "range    AMS: --counter names this switch, but it has no files",
      "range    LNO: --counter names this switch, but it has no files",
      "ignored  old/README: the name doesn't match the pattern",
      "1 switch, 3 problems",
    ])
  })
}

// In order of name. Only A has files, and the last rule is for all switches.
table Named | prefix: Str {
  upper     | "A="
  longer    | "AB="
  other     | "Z="
  lower     | "a="
  unnamed   | ""
}

test "each name in --counter is either audited or reported, once" (given: List<Named>)
    with scenarios {
  with_files(wrapping + ["in/stray"], () => {
    result = audit_at("10:00", given.map(named => "--counter {named.prefix}1-9999").join(" "))
    unused = Named.all.filter(named => given.has(named) and named is not :upper | :unnamed)
    lines = unused.map(named => {
      "range    {named.prefix.trim_suffix("=")}: --counter names this switch, but it has no files"
    })

    expect result == printed(
      if unused.is_empty() { 0 } else { 1 },
      ["switch   A: 4 files, every 15m, counter 0001-9999, 1 wraparound"] + lines + [
        "ignored  in/stray: the name doesn't match the pattern",
        "1 switch, {unused.size.with_noun("problem", "problems")}",
      ],
    )
  })
}

test "with no file to audit, a name in --counter doesn't make a verdict" with scenarios {
  with_files(["old/README"], () => {
    expect audit_at("10:30", "--counter LNO=0-65535")
      == refused(`no file is named like {switch}_{counter}_{time}*`)
  })
}

test "names with an end time are read rightly by the pattern that README.md gives" with scenarios {
  files: List<Text> = [
    "old/LON_0001_202701070900-0915.dat",
    "old/LON_0002_202701070915-0930.dat",
    "old/LON_0003_202701070930-0945.dat",
    "old/LON_0004_202701070945-1000.dat",
  ]

  with_files(files, () => {
    expect audit_at("10:15", `--names {switch}_{counter}_{time}-*`)
      == printed(0, summary_of(4) + ["1 switch, 0 problems"])
  })
}

test "duplicates are a problem only if they differ" with scenarios {
  with_files(wrapping + ["in/A_9998_202701070900.dat"], () => {
    expect audit_at("10:00").exit_code == 0
    write_file("in/A_9999_202701070915.dat.1", "other data")
    expect audit_at("10:00") == printed(1, [
      "switch   A: 4 files, every 15m, counter 0001-9999, 1 wraparound",
      "conflict A: in/A_9999_202701070915.dat.1 differs from old/A_9999_202701070915.dat",
      "1 switch, 1 problem",
    ])
  })
}

test "copies that weren't compared are a problem only if they couldn't be read" with scenarios {
  name = "A_9998_202701070900.dat"
  with_files(wrapping + ["in/{name}.gz"], () => {
    summary = "switch   A: 4 files, every 15m, counter 0001-9999, 1 wraparound"
    expect audit_at("10:00") == printed(0, [
      summary,
      "copies   A: in/{name}.gz and old/{name} are compressed differently, and weren't compared",
      "1 switch, 0 problems",
    ])

    main_host().edit_disk(disk => { disk.denied = ["old/{name}"] })
    expect audit_at("10:00") == printed(1, [
      summary,
      "unread   A: copies couldn't be compared: old/{name}: access is denied",
      "1 switch, 1 problem",
    ])
  })
}

test "a transfer that's under way fills its gap, and is awaited" with scenarios {
  with_files(before_restart + ["in/LON_0521_202701071000.part", "in/LON_0522_202701071015"], () => {
    expect audit_at("10:40") == printed(
      0,
      summary_of(6) + [
        "awaited  LON: in/LON_0521_202701071000.part is still being written",
        "1 switch, 0 problems",
      ],
    )
  })
}

test "a day without files before a restart has both readings" with scenarios {
  with_files(in_a_row(497, 4, "202701060900") + in_a_row(1, 3, "202701071000"), () => {
    between = "LON: between 0500 (2027-01-06T09:45:00Z) and 0001 (2027-01-07T10:00:00Z)"
    expect audit_at("10:45") == printed(
      1,
      summary_of(7) + [
        "restart  {between}: the switch restarted",
        "unclear  {between}: either the switch was down, or files from 0501 on are missing",
        "1 switch, 1 problem",
      ],
    )
  })
}

test "a day in which the counter could have wrapped gets no second line" with scenarios {
  with_files(in_a_row(9917, 4, "202701060900") + in_a_row(1, 2, "202701070945"), () => {
    between = "LON: between 9920 (2027-01-06T09:45:00Z) and 0001 (2027-01-07T09:45:00Z)"
    expect audit_at("10:15") == printed(
      1,
      summary_of(6) + [
        "unclear  {between}: either 9921-9999 (79 files) are missing, or the switch restarted",
        "1 switch, 1 problem",
      ],
    )
  })
}

test "a counter that starts over at midnight may have lost the day's last file" with scenarios {
  lon_files = in_a_row(93, 3, "202701062300") + in_a_row(1, 3, "202701070000")
  par_files = in_a_row(93, 3, "202701062300", "PAR") + in_a_row(1, 3, "202701062359", "PAR")
  with_files(lon_files + par_files, () => {
    lon = "LON: between 0095 (2027-01-06T23:30:00Z) and 0001 (2027-01-07T00:00:00Z)"
    par = "PAR: between 0095 (2027-01-06T23:30:00Z) and 0001 (2027-01-06T23:59:00Z)"
    expect audit_at("00:45") == printed(
      1,
      summary_of(6)
        + ["restart  {lon}: the switch restarted", down_or_lost(lon, "0096")]
        + summary_of(6, "PAR")
        + ["restart  {par}: the switch restarted", "2 switches, 1 problem"],
    )
  })
}

test "files that are absent after a restart account for some of the pause" with scenarios {
  lon_files = in_a_row(498, 3, "202701070915") + in_a_row(3, 3, "202701071030")
  par_files = in_a_row(498, 3, "202701070915", "PAR") + in_a_row(3, 3, "202701071045", "PAR")
  with_files(lon_files + par_files, () => {
    lon = "LON: between 0500 (2027-01-07T09:45:00Z) and 0003 (2027-01-07T10:30:00Z)"
    par = "PAR: between 0500 (2027-01-07T09:45:00Z) and 0003 (2027-01-07T10:45:00Z)"
    lost = "the switch restarted and 0001-0002 (2 files) are missing"
    expect audit_at("11:30") == printed(
      1,
      summary_of(6)
        + ["missing  {lon}: {lost}"]
        + summary_of(6, "PAR")
        + ["missing  {par}: {lost}", down_or_lost(par, "0501"), "2 switches, 3 problems"],
    )
  })
}

test "the files of a pause before a restart are awaited, and then missing" with scenarios {
  with_files(in_a_row(497, 4, "202701070600") + in_a_row(1, 1, "202701071000"), () => {
    between = "LON: between 0500 (2027-01-07T06:45:00Z) and 0001 (2027-01-07T10:00:00Z)"
    lines = summary_of(5) + ["restart  {between}: the switch restarted"]
    expect audit_at("10:10") == printed(
      0,
      lines + [
        "awaited  {between}: either the switch was down, or files from 0501 on are not here yet",
        "1 switch, 0 problems",
      ],
    )
    expect audit_at("10:15")
      == printed(1, lines + [down_or_lost(between, "0501"), "1 switch, 1 problem"])
  })
}

// Returns files 0495 to 0500, which come after 15 and 45 minutes by turns.
fn in_pairs(switch: Str) -> List<Text> {
  in_a_row(495, 2, "202701070600", switch)
    + in_a_row(497, 2, "202701070700", switch)
    + in_a_row(499, 2, "202701070800", switch)
}

test "a pause before a restart is measured by the switch's slow interval" with scenarios {
  lon_files = in_pairs("LON") + in_a_row(1, 1, "202701070914")
  par_files = in_pairs("PAR") + in_a_row(1, 1, "202701070915", "PAR")
  rom_files = in_a_row(9995, 3, "202701070730", "ROM") + in_a_row(1, 2, "202701070900", "ROM")
  with_files(lon_files + par_files + rom_files, () => {
    lon = "LON: between 0500 (2027-01-07T08:15:00Z) and 0001 (2027-01-07T09:14:00Z)"
    par = "PAR: between 0500 (2027-01-07T08:15:00Z) and 0001 (2027-01-07T09:15:00Z)"
    rom = "ROM: between 9997 (2027-01-07T08:00:00Z) and 0001 (2027-01-07T09:00:00Z)"
    expect audit_at("09:45") == printed(
      1,
      summary_of(7)
        + ["restart  {lon}: the switch restarted"]
        + summary_of(7, "PAR")
        + ["restart  {par}: the switch restarted", down_or_lost(par, "0501")]
        + summary_of(5, "ROM")
        + [
          "unclear  {rom}: either 9998-9999 (2 files) are missing, or the switch restarted",
          "3 switches, 2 problems",
        ],
    )
  })
}

// Each is where a collector takes a file from, and where it puts it.
table Move     | from: Str  | to: Str {
  pick_up      | "in"       | "work"
  archive      | "work"     | "old/new-day"
  skip_working | "in"       | "old"
  retry        | "work"     | "in"
  restore      | "old/2027" | "in"
  refile       | "old/2027" | "old/2026"
}

fn move_file(name: Str, from: Str, to: Str) {
  (source, target) = (system.any_path(from), system.any_path(to))
  {
    io.make_folders(target)
    io.rename("{source}/{name}", "{target}/{name}")
  } catch e {
    panic("the move failed: {e}")
  }
}

const max_operations = 160

// Runs an audit, and calls `meanwhile` just before its nth file operation. Returns none if the
// audit made fewer than that.
fn audit_interrupted(operation: Int, meanwhile: concurrent fn()) -> CommandResult? {
  (result, interruption) =
    sim.pause_at_file_operation(operation, 1m, () => audit_at("10:00"), _ => meanwhile())

  if operation == max_operations { expect interruption is none }  // So no moment was left out.
  interruption.map(_ => result)
}

test "a file that moves at any moment of the audit isn't missing" with scenarios {
  move = each(Move.all)
  name = "A_9999_202701070915.dat"
  others = wrapping.filter(path => not path.ends_with(name))
  with_files(others + ["old/2026/.keep/x", "{move.from}/{name}"], () => {
    result = audit_interrupted(each(1..=max_operations), () => move_file(name, move.from, move.to))
      else return

    expect result == printed(0, [
      "switch   A: 4 files, every 15m, counter 0001-9999, 1 wraparound",
      "1 switch, 0 problems",
    ])
  })
}

test "a conflict is found even if a copy moves on during the audit" with scenarios {
  name = "A_9999_202701070915.dat"
  with_files(wrapping, () => {
    write_file("in/{name}", "other data")
    result =
      audit_interrupted(each(1..=max_operations), () => move_file(name, "in", "work")) else return

    expect result.exit_code == 1 and result.stdout.contains("{name} differs from old/{name}")
  })
}

// LON's files 0001 to 0005, each in a folder of its own, as if for each day.
const by_day: List<Text> = [
  "old/1/LON_0001_202701070845",
  "old/2/LON_0002_202701070900",
  "old/3/LON_0003_202701070915",
  "old/4/LON_0004_202701070930",
  "old/5/LON_0005_202701070945",
]

// Removes the oldest folders, the oldest first.
fn purge(days: Int) {
  for day in 1..=days {
    io.remove_tree("old/{day}") catch e { panic("the purge failed: {e}") }
  }
}

test "a purge that overtakes the first look leaves no gap" with scenarios {
  with_files(by_day, () => {
    result = audit_interrupted(each(1..=max_operations), () => purge(2)) else return
    expect result.exit_code == 0
  })
}

test "a purge at any moment leaves the findings that an audit after it has" with scenarios {
  // With a counter of one digit, nine files are a whole lap. The last day has really lost one.
  (per_day, days) = (each(3, 4, 9), each(1..=4))
  all = in_laps(5 * per_day, time_of("202701070945") - 15m * (5 * per_day), "LON")
  var files = List.filled_by(all.size, at => "old/{at / per_day + 1}/{all[at]}")
  _ = files.remove(files.size - 2)
  with_files(files, () => {
    during = audit_interrupted(each(1..=max_operations), () => purge(days)) else return
    after = audit_at("10:00")
    expect during.exit_code == 1 and after.stdout.ends_with(" 1 problem\n")

    // The summary may count files that were there when the audit began.
    expect during.stdout.lines()[1..] == after.stdout.lines()[1..]
  })
}

test "a file that turns up between the looks isn't missing" with scenarios {
  with_files(with_gap, () => {
    process = start_command("in work old --now 2027-01-07T10:20:00Z --wait 1m")
    wait(30s)
    write_file("work/A_0042_202701070930.dat", "")
    expect process.wait_for_exit(1m) == 1
    expect process.stdout().contains("(2027-01-07T10:00:00Z): 0043 is missing\n1 switch, 1 problem")
  })
}

test "a pause that could hide a whole lap is a problem" with scenarios {
  with_files(["old/A_5_202701070700", "old/A_6_202701070715", "old/A_7_202701070945"], () => {
    expect audit_at("10:00") == printed(1, [
      "switch   A: 3 files, every 15m, counter 1-9, 0 wraparounds",
      "lap      A: between 6 (2027-01-07T07:15:00Z) and 7 (2027-01-07T09:45:00Z): there was time to lose a whole lap of the counter unseen",
      "1 switch, 1 problem",
    ])
  })
}

// This switch writes four files each morning, from 0001 on, and has for a week.

const mornings: List<Text> = [
  "20261231", "20270101", "20270102", "20270103", "20270104", "20270105", "20270106",
]

test "a counter that starts over each morning keeps its night, but not a longer one"
    with scenarios {
  files = mornings.flat_map(day => in_a_row(1, if day == "20270103" { 3 } else { 4 }, "{day}0800"))
  with_files(files, () => {
    first = "LON: between 0004 (2026-12-31T08:45:00Z) and 0001 (2027-01-01T08:00:00Z)"
    longer = between("LON", "0003", "03T08:30", "0001", "04T08:00")
    restarts = [1, 2, 4, 5].map(day => {
      "restart  {between("LON", "0004", "0{day}T08:45", "0001", "0{day + 1}T08:00")}: the switch restarted"
    })

    expect audit_at("06:00") == printed(
      1,
      summary_of(27)
        + ["restart  {first}: the switch restarted"]
        + restarts[..2]
        + ["restart  {longer}: the switch restarted", down_or_lost(longer, "0004")]
        + restarts[2..]
        + ["1 switch, 1 problem"],
    )
  })
}
