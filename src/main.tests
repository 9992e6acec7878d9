// These tests run the real main on a simulated machine. The files in scenes/ have more, by subject.
import server/scenarios { main_host, run_command, wait, write_file }
import ./scenes/helpers {
  audit_at, before_restart, between, down_or_lost, in_a_row, printed, refused, summary_of,
  with_files, with_gap, wrapping,
}

// Gaps

test "a wraparound across the folders is no problem, and nor is a stray" with scenarios {
  with_files(wrapping + ["in/read\nme"], () => {
    expect audit_at("10:00") == printed(0, [
      "switch   A: 4 files, every 15m, counter 0001-9999, 1 wraparound",
      "ignored  in/read\u{fffd}me: the name doesn't match the pattern",
      "1 switch, 0 problems",
    ])
  })
}

test "a gap is awaited, and then missing" with scenarios {
  with_files(with_gap, () => {
    summary = "switch   A: 3 files, every 15m, counter 0001-9999, 0 wraparounds"
    gap = "A: between 0041 (2027-01-07T09:15:00Z) and 0044 (2027-01-07T10:00:00Z): 0042-0043"
    expect audit_at("10:10")
      == printed(0, [summary, "awaited  {gap} (2 files) are not here yet", "1 switch, 0 problems"])
    expect audit_at("10:20")
      == printed(1, [summary, "missing  {gap} (2 files) are missing", "1 switch, 1 problem"])
  })
}

test "a gap in a batch is found, after a wraparound in another" with scenarios {
  files: List<Text> = [
    "old/LON_9995_202701070900.dat", "old/LON_9996_202701070900.dat",
    "old/LON_9997_202701070900.dat", "old/LON_9998_202701070915.dat",
    "old/LON_9999_202701070915.dat", "old/LON_0001_202701070915.dat",
    "work/LON_0002_202701070930.dat", "work/LON_0004_202701070930.dat",
    "in/LON_0005_202701070945.dat", "in/LON_0006_202701070945.dat", "in/LON_0007_202701070945.dat",
  ]

  with_files(files, () => {
    expect audit_at("10:15") == printed(1, [
      "switch   LON: 11 files, every 15m, counter 0001-9999, 1 wraparound",
      "missing  {between("LON", "0002", "07T09:30", "0004", "07T09:30")}: 0003 is missing",
      "1 switch, 1 problem",
    ])
  })
}

// Silence

test "a switch is silent by its own rhythm" with scenarios {
  others: List<Text> = [
    "old/hourly_0001_202701070800",
    "old/hourly_0002_202701070900",
    "old/new_0001_202701070100",
  ]

  with_files(wrapping + others, () => {
    expect audit_at("10:30").exit_code == 0
    expect audit_at("10:31") == printed(1, [
      "switch   A: 4 files, every 15m, counter 0001-9999, 1 wraparound",
      "silent   A: nothing for 46m, since 0002 (2027-01-07T09:45:00Z)",
      "switch   hourly: 2 files, every 1h, counter 0001-9999, 0 wraparounds",
      "switch   new: 1 file, rhythm unknown, counter 0001-9999, 0 wraparounds",
      "3 switches, 1 problem",
    ])
    expect audit_at("10:31", "--transit 20m").exit_code == 0
  })
}

test "a longer transit time puts off both a gap and a silence" with scenarios {
  lon_files: List<Text> = [
    "old/LON_0040_202701070900.dat", "work/LON_0041_202701070915.dat",
    "in/LON_0043_202701070945.dat",
  ]
  others = in_a_row(70, 3, "202701070829", "PAR") + in_a_row(70, 3, "202701070830", "ROM")
  with_files(lon_files + others, () => {
    gap = between("LON", "0041", "07T09:15", "0043", "07T09:45")
    expect audit_at("10:30", "--transit 1h") == printed(
      1,
      summary_of(3)
        + ["awaited  {gap}: 0042 is not here yet"]
        + summary_of(3, "PAR")
        + ["silent   PAR: nothing for 1h31m, since 0072 (2027-01-07T08:59:00Z)"]
        + summary_of(3, "ROM")
        + ["3 switches, 1 problem"],
    )
  })
}

test "without --now, lateness is judged by the machine's clock" with scenarios {
  // The simulated clock starts just after 09:00 on 2027-03-01.
  with_files(in_a_row(517, 4, "202703010815"), () => {
    expect run_command("in work old") == printed(0, summary_of(4) + ["1 switch, 0 problems"])
    wait(1h)
    expect run_command("in work old").stdout.contains("silent   LON: nothing for 1h")
  })
}

// Folders and names

test "there's no verdict without three readable folders and a file to audit" with scenarios {
  with_files(wrapping, () => {
    expect run_command("in work gone") == refused(`"gone": no such file or folder`)
    expect run_command("in work ./in") == refused("the three folders must be different")
    expect audit_at("10:00", `--names {time}_{switch}_{counter}`)
      == refused(`no file is named like {time}_{switch}_{counter}`)
    expect audit_at("10:00", "--names *").exit_code == 2
    expect audit_at("10:00", "--transit=-1s").exit_code == 2

    write_file("old/private/x", "")
    main_host().edit_disk(disk => { disk.denied = ["old/private"] })
    expect audit_at("10:00") == refused(`"old/private": access is denied`)
  })
}

test "names with an end time are read rightly by the pattern that README.md gives" with scenarios {
  files: List<Text> = [
    "old/LON_0001_202701070900-0915.dat",
    "old/LON_0002_202701070915-0930.dat",
    "old/LON_0003_202701070930-0945.dat",
    "old/LON_0004_202701070945-1000.dat",
  ]

  with_files(files, () => {
    expect audit_at("10:15", `--names {switch}_{counter}_{time}-*`)
      == printed(0, summary_of(4) + ["1 switch, 0 problems"])
  })
}

test "there's no verdict if the pattern has the wrong separators" with scenarios {
  files: List<Text> = [
    "old/LON_0040_202701070900.dat", "work/LON_0041_202701070915.dat",
    "in/LON_0042_202701070930.dat",
  ]
  with_files(files, () => {
    expect audit_at("10:15", `--names {switch}-{counter}-{time}*`)
      == refused(`no file is named like {switch}-{counter}-{time}*`)
  })
}

test "neither a snapshot nor a checksum file fills a gap, if the pattern has the extension"
    with scenarios {
  files: List<Text> = [
    "old/07/20270107T0900+0100_LON_0040.dat",
    "old/07/20270107T0915+0100_LON_0041.dat",
    "old/07/20270107T0930+0100_LON_0042.dat.md5",
    "old/.snapshot/20270107T0930+0100_LON_0042.dat",
    "work/20270107T0845Z_LON_0043.dat",
    "in/20270107090000_LON_0044.dat",
  ]

  with_files(files, () => {
    expect audit_at("09:20", `--names {time}_{switch}_{counter}.dat`) == printed(
      1,
      summary_of(4) + [
        "missing  {between("LON", "0041", "07T08:15", "0043", "07T08:45")}: 0042 is missing",
        "ignored  {files[2]}: the name doesn't match the pattern",
        "1 switch, 1 problem",
      ],
    )
  })
}

// Ranges

test "the operator can give a counter's range" with scenarios {
  files: List<Text> = ["old/A_254_202701070900", "old/A_255_202701070915", "in/A_0_202701070930"]
  with_files(files, () => {
    expect audit_at("10:00").stdout.contains("restart  A")
    expect audit_at("10:00", "--counter A=0-255") == printed(0, [
      "switch   A: 3 files, every 15m, counter 000-255, 1 wraparound",
      "1 switch, 0 problems",
    ])
    expect audit_at("10:00", "--counter 1-99") == printed(1, [
      "switch   A: 0 files, rhythm unknown, counter 01-99, 0 wraparounds",
      "range    A: 3 files are outside --counter, starting with 254 (2027-01-07T09:00:00Z)",
      "1 switch, 1 problem",
    ])
    expect audit_at("10:00", "--counter 255")
      == refused("--counter needs a range such as 1-9999 or SWITCH=0-65535")
  })
}

test "a switch's own range wins over one for all, and a file outside it makes no gap"
    with scenarios {
  files: List<Text> = [
    "old/OSL_254_202701070900.dat",
    "old/OSL_255_202701070915.dat",
    "old/OSL_300_202701070920.dat",
    "work/OSL_0_202701070930.dat",
    "in/OSL_1_202701070945.dat",
  ]

  with_files(files + in_a_row(4999, 2, "202701070915") + in_a_row(1, 1, "202701070945"), () => {
    expect audit_at("10:15", "--counter OSL=0-255 --counter 1-5000") == printed(1, [
      "switch   LON: 3 files, every 15m, counter 0001-5000, 1 wraparound",
      "switch   OSL: 4 files, every 15m, counter 000-255, 1 wraparound",
      "range    OSL: 1 file is outside --counter, starting with 300 (2027-01-07T09:20:00Z)",
      "2 switches, 1 problem",
    ])
  })
}

test "a misspelled name in --counter is a problem, and the audit goes on" with scenarios {
  files: List<Text> = [
    "old/LON_65532_202701070900.dat",
    "old/LON_65533_202701070915.dat",
    "old/LON_65534_202701070930.dat",
    "work/LON_00000_202701071000.dat",
    "in/LON_00001_202701071015.dat",
    "old/README",
  ]

  with_files(files, () => {
    between = "LON: between 65534 (2027-01-07T09:30:00Z) and 00000 (2027-01-07T10:00:00Z)"
    options = "--counter LNO=0-65535 --counter AMS=1-999 --counter LNO=0-65535"
    expect audit_at("10:30", options) == printed(1, [
      "switch   LON: 5 files, every 15m, counter 00000-99999, 0 wraparounds",
      "restart  {between}: the switch restarted",
      down_or_lost(between, "65535"),
      "range    AMS: --counter names this switch, but it has no files",
      "range    LNO: --counter names this switch, but it has no files",
      "ignored  old/README: the name doesn't match the pattern",
      "1 switch, 3 problems",
    ])
  })
}

// In order of name. Only A has files, and the last rule is for all switches.
table Named | prefix: Str {
  upper     | "A="
  longer    | "AB="
  other     | "Z="
  lower     | "a="
  unnamed   | ""
}

test "each name in --counter is either audited or reported, once" (given: List<Named>)
    with scenarios {
  with_files(wrapping + ["in/stray"], () => {
    result = audit_at("10:00", given.map(named => "--counter {named.prefix}1-9999").join(" "))
    unused = Named.all.filter(named => given.has(named) and named is not :upper | :unnamed)
    lines = unused.map(named => {
      "range    {named.prefix.trim_suffix("=")}: --counter names this switch, but it has no files"
    })

    expect result == printed(
      if unused.is_empty() { 0 } else { 1 },
      ["switch   A: 4 files, every 15m, counter 0001-9999, 1 wraparound"] + lines + [
        "ignored  in/stray: the name doesn't match the pattern",
        "1 switch, {unused.size.with_noun("problem", "problems")}",
      ],
    )
  })
}

test "with no file to audit, a name in --counter doesn't make a verdict" with scenarios {
  with_files(["old/README"], () => {
    expect audit_at("10:30", "--counter LNO=0-65535")
      == refused(`no file is named like {switch}_{counter}_{time}*`)
  })
}

// Copies

test "duplicates are a problem only if they differ" with scenarios {
  with_files(wrapping + ["in/A_9998_202701070900.dat"], () => {
    expect audit_at("10:00").exit_code == 0
    write_file("in/A_9999_202701070915.dat.1", "other data")
    expect audit_at("10:00") == printed(1, [
      "switch   A: 4 files, every 15m, counter 0001-9999, 1 wraparound",
      "conflict A: in/A_9999_202701070915.dat.1 differs from old/A_9999_202701070915.dat",
      "1 switch, 1 problem",
    ])
  })
}

test "copies that weren't compared are a problem only if they couldn't be read" with scenarios {
  name = "A_9998_202701070900.dat"
  with_files(wrapping + ["in/{name}.gz"], () => {
    summary = "switch   A: 4 files, every 15m, counter 0001-9999, 1 wraparound"
    expect audit_at("10:00") == printed(0, [
      summary,
      "copies   A: in/{name}.gz and old/{name} are compressed differently, and weren't compared",
      "1 switch, 0 problems",
    ])

    main_host().edit_disk(disk => { disk.denied = ["old/{name}"] })
    expect audit_at("10:00") == printed(1, [
      summary,
      "unread   A: copies couldn't be compared: old/{name}: access is denied",
      "1 switch, 1 problem",
    ])
  })
}

test "a transfer that's under way fills its gap, and is awaited" with scenarios {
  with_files(before_restart + ["in/LON_0521_202701071000.part", "in/LON_0522_202701071015"], () => {
    expect audit_at("10:40") == printed(
      0,
      summary_of(6) + [
        "awaited  LON: in/LON_0521_202701071000.part is still being written",
        "1 switch, 0 problems",
      ],
    )
  })
}

test "an equal copy, a compressed one and a transfer are no problem" with scenarios {
  files = in_a_row(40, 4, "202701070900")
    + in_a_row(40, 4, "202701070900", "PAR")
    + in_a_row(40, 2, "202701070900", "ROM")
    + in_a_row(43, 1, "202701070945", "ROM")
  with_files(files + ["work/LON_0042_20270107T093000Z.dat"], () => {
    name = "PAR_0042_20270107T093000Z.dat"
    write_file("work/{name}.gz", "packed")
    write_file("in/ROM_0042_202701070930.dat.part", "RO")
    copies = "work/{name}.gz and old/{name} are compressed differently, and weren't compared"
    expect audit_at("10:15") == printed(
      0,
      summary_of(4) + summary_of(4, "PAR") + ["copies   PAR: {copies}"] + summary_of(4, "ROM") + [
        "awaited  ROM: in/ROM_0042_202701070930.dat.part is still being written",
        "3 switches, 0 problems",
      ],
    )
  })
}
