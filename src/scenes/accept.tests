// Accepts known losses with --accept.
import io
import server/scenarios { main_host, write_file }
import ../made_up { time_of }
import ./helpers {
  accepting, audit_at, between, down_or_lost, in_a_row, in_laps, printed, refused, summary_of,
  with_files, with_gap,
}

const without_0042: List<Text> = in_a_row(40, 2, "202701070845") + in_a_row(43, 3, "202701070930")
const lost_0042: Text = "{between("LON", "0041", "07T09:00", "0043", "07T09:30")}: 0042 is missing"

test "an accepted gap is no problem, and the first entry gives its reason" with scenarios {
  with_files(without_0042, () => {
    entries: List<Text> = [
      "# Known losses\r",
      "\r",
      "missing  {lost_0042} # disk failed\r",
      "  missing  {lost_0042} # written twice\r",
    ]

    last = "1 switch, 0 problems, 1 accepted"
    expect accepting(entries, "10:15")
      == printed(0, summary_of(5) + ["accepted {lost_0042} # disk failed", last])

    unpadded = "missing  {between("LON", "41", "07T09:00", "000043", "07T09:30")}: 42 is missing"
    expect accepting([unpadded] + entries, "10:15")
      == printed(0, summary_of(5) + ["accepted {lost_0042}", last])
  })
}

test "an entry doesn't accept its number after another restart, or of another switch"
    with scenarios {
  both = ["0001_202701050000", "0002_202701050600", "0004_202701051800"]
  lon = ["0001_202701060000", "0002_202701060600", "0004_202701061800", "0001_202701070000"]
  par = ["0005_202701060000", "0006_202701060600", "0007_202701061200", "0008_202701061800"]
  files = (both[..] + lon + ["0002_202701070600"]).map(name => "old/LON_{name}.dat")
    + (both[..] + par + ["0009_202701070000", "0010_202701070600"]).map(
      name => "old/PAR_{name}.dat"
    )
  with_files(files, () => {
    known = "{between("LON", "0002", "05T06:00", "0004", "05T18:00")}: 0003 is missing"
    expect accepting(["missing  {known}"], "07:00") == printed(1, [
      "switch   LON: 8 files, every 6h, counter 0001-9999, 0 wraparounds",
      "accepted {known}",
      "restart  {between("LON", "0004", "05T18:00", "0001", "06T00:00")}: the switch restarted",
      "missing  {between("LON", "0002", "06T06:00", "0004", "06T18:00")}: 0003 is missing",
      "restart  {between("LON", "0004", "06T18:00", "0001", "07T00:00")}: the switch restarted",
      "switch   PAR: 9 files, every 6h, counter 0001-9999, 0 wraparounds",
      "missing  {between("PAR", "0002", "05T06:00", "0004", "05T18:00")}: 0003 is missing",
      "2 switches, 2 problems, 1 accepted",
    ])
  })
}

test "what's left of a gap stays accepted when files are fetched again" with scenarios {
  files = in_a_row(40, 2, "202701070845")
    + in_a_row(44, 1, "202701070945")
    + in_a_row(47, 2, "202701071030")
    + in_a_row(9996, 2, "202701070845", "PAR")
    + in_a_row(9999, 1, "202701070930", "PAR")
    + in_a_row(1, 5, "202701070945", "PAR")
  with_files(files, () => {
    why = "are missing # collector down"
    entries: List<Text> = [
      "missing  {between("LON", "0041", "07T09:00", "0047", "07T10:30")}: 0042-0046 (5 files) {why}",
      "unclear  {between("PAR", "9997", "07T09:00", "0001", "07T09:45")}: either 9998-9999 (2 files) are missing, or the switch restarted",
    ]

    expect accepting(entries, "11:00") == printed(
      0,
      summary_of(5) + [
        "accepted {between("LON", "0041", "07T09:00", "0044", "07T09:45")}: 0042-0043 (2 files) {why}",
        "accepted {between("LON", "0044", "07T09:45", "0047", "07T10:30")}: 0045-0046 (2 files) {why}",
        "switch   PAR: 8 files, every 15m, counter 0001-9999, 1 wraparound",
        "accepted {between("PAR", "9997", "07T09:00", "9999", "07T09:30")}: 9998 is missing",
        "2 switches, 0 problems, 3 accepted",
      ],
    )
  })
}

test "a gap that has grown is a problem, and entries that accept nothing are listed"
    with scenarios {
  files = in_a_row(40, 2, "202701070845")
    + in_a_row(45, 2, "202701071000")
    + in_a_row(70, 7, "202701070845", "PAR")
  with_files(files + ["in/notes.txt"], () => {
    entries: List<Text> = [
      "missing  {between("PAR", "0071", "07T09:00", "0073", "07T09:30")}: 0072 is missing # fetched since",
      "# the next two were accepted while 0043 was still there",
      "missing  {lost_0042}",
      "missing  {between("LON", "0043", "07T09:30", "0045", "07T10:00")}: 0044 is missing",
    ]

    grown = between("LON", "0041", "07T09:00", "0045", "07T10:00")
    expect accepting(entries, "10:30", "--counter LNO=1-9999") == printed(
      1,
      summary_of(4)
        + ["missing  {grown}: 0042-0044 (3 files) are missing"]
        + summary_of(7, "PAR")
        + [
          "range    LNO: --counter names this switch, but it has no files",
          "unused   PAR: line 1 of --accept matches no problem",
          "unused   LON: line 3 of --accept matches no problem",
          "unused   LON: line 4 of --accept matches no problem",
          "ignored  in/notes.txt: the name doesn't match the pattern",
          "2 switches, 2 problems, 0 accepted",
        ],
    )
  })
}

test "a pause and a lap are accepted, but not a gap in their period" with scenarios {
  rio = ["1_202701070530", "2_202701070545", "3_202701070600", "4_202701070900", "5_202701070915"]
  files = in_a_row(499, 3, "202701060845")
    + in_a_row(503, 2, "202701060945")
    + in_a_row(1, 3, "202701070900")
    + (rio[..] + ["6_202701070930"]).map(name => "old/RIO_{name}.dat")
  with_files(files, () => {
    pause = down_or_lost(between("LON", "0500", "06T09:00", "0001", "07T09:00"), "0501")
    lap = "{between("RIO", "3", "07T06:00", "4", "07T09:00")}: there was time to lose a whole lap of the counter unseen # planned work"
    restart = between("LON", "0504", "06T10:00", "0001", "07T09:00")
    expect accepting(["{pause} # power cut", "lap      {lap}"], "09:45") == printed(
      1,
      summary_of(8) + [
        "missing  {between("LON", "0501", "06T09:15", "0503", "06T09:45")}: 0502 is missing",
        "restart  {restart}: the switch restarted",
        "accepted {restart}: either the switch was down, or files from 0505 on are missing # power cut",
        "switch   RIO: 6 files, every 15m, counter 1-9, 0 wraparounds",
        "accepted {lap}",
        "2 switches, 1 problem, 2 accepted",
      ],
    )
  })
}

test "a retired switch stays accepted, but not one that wrote again" with scenarios {
  files = in_a_row(40, 3, "202701060900")
    + in_a_row(70, 3, "202701060900", "PAR")
    + in_a_row(73, 2, "202701061400", "PAR")
  with_files(files, () => {
    entries = [
      "silent   LON: nothing for 1h, since 0042 (2027-01-06T09:30:00Z) # retired",
      "silent   PAR: nothing for 1h, since 0072 (2027-01-06T09:30:00Z) # planned work",
    ]

    retired = "accepted LON: nothing for 23h30m, since 0042 (2027-01-06T09:30:00Z) # retired"
    expect accepting(entries, "09:00") == printed(
      1,
      summary_of(3) + [retired] + summary_of(5, "PAR") + [
        "silent   PAR: nothing for 18h45m, since 0074 (2027-01-06T14:15:00Z)",
        "unused   PAR: line 2 of --accept matches no problem",
        "2 switches, 1 problem, 1 accepted",
      ],
    )
  })
}

test "an entry whose time goes back only accepts its own neighbors" with scenarios {
  files = in_a_row(700, 3, "202701070530")
    + in_a_row(2, 10, "202701070630")
    + in_a_row(2, 2, "200001010015")
    + in_a_row(4, 3, "202701070945")
  with_files(files, () => {
    unset = "LON: between 0011 (2027-01-07T08:45:00Z) and 0002 (2000-01-01T00:15:00Z)"
    lost = "the switch restarted and 0001 is missing"
    expect accepting(["missing  {unset}: {lost} # clock unset"], "10:30") == printed(
      1,
      summary_of(18) + [
        "missing  {between("LON", "0702", "07T06:00", "0002", "07T06:30")}: {lost}",
        "accepted {unset}: {lost} # clock unset",
        "clock    {unset}: the time goes back",
        "1 switch, 1 problem, 1 accepted",
      ],
    )
  })
}

test "there's no verdict if the entries can't be read, or have another line" with scenarios {
  with_files(without_0042, () => {
    conflict =
      "conflict LON: old/LON_0040_202701070845.dat differs from work/LON_0040_202701070845.dat"
    expect accepting(["# Known losses", "missing  {lost_0042}", conflict], "10:15")
      == refused("line 3 of --accept isn't a missing, unclear, lap or silent line from a report")
    expect audit_at("10:15", "--accept gone") == refused(`"gone": no such file or folder`)

    main_host().edit_disk(disk => { disk.denied = ["accepted.txt"] })
    expect audit_at("10:15", "--accept accepted.txt") == refused(`"accepted.txt": access is denied`)
  })
}

test "an empty file accepts nothing, and an awaited line stays as it is" with scenarios {
  with_files(with_gap, () => {
    gap = "{between("A", "0041", "07T09:15", "0044", "07T10:00")}: 0042-0043 (2 files) are"
    write_file("empty", "")
    expect audit_at("10:20", "--accept empty") == printed(
      1,
      summary_of(3, "A") + ["missing  {gap} missing", "1 switch, 1 problem, 0 accepted"],
    )
    expect accepting(["missing  {gap} missing"], "10:10") == printed(
      0,
      summary_of(3, "A") + [
        "awaited  {gap} not here yet",
        "unused   A: line 1 of --accept matches no problem",
        "1 switch, 0 problems, 0 accepted",
      ],
    )
  })
}

test "a reason can't forge a line, and needn't be UTF-8" with scenarios {
  with_files(without_0042, () => {
    write_file("latin", concat(["# caf", [u8(0xe9)], "\nmissing  {lost_0042} # a\rb", [u8(0xe9)]]))
    expect audit_at("10:15", "--accept latin").stdout.lines()[1]
      == "accepted {lost_0042} # a\u{fffd}b\u{fffd}"
  })
}

test "an entry doesn't accept another run's loss, where a set-back clock gives it the same times"
    with scenarios {
  first_run = in_a_row(1, 10, "202701070000") + in_a_row(23, 6, "202701070530")
  second_run = in_a_row(1, 11, "202701070152") + in_a_row(13, 14, "202701070452")
  with_files(first_run + second_run, () => {
    known =
      "{between("LON", "0010", "07T02:15", "0023", "07T05:30")}: 0011-0022 (12 files) are missing"
    other = "missing  {between("LON", "0011", "07T04:22", "0013", "07T04:52")}: 0012 is missing"
    lines = accepting(["missing  {known}"], "08:30").stdout.lines().map(line => Text(line))
    expect lines[1] == "accepted {known}"
    expect lines.last_items(2) == [other, "1 switch, 1 problem, 1 accepted"]

    for path in in_a_row(11, 12, "202701070230") { write_file(path, "fetched again") }
    expect accepting(["missing  {known}"], "08:30").stdout.lines().last_items(3) == [
      other,
      "unused   LON: line 1 of --accept matches no problem",
      "1 switch, 1 problem, 0 accepted",
    ]
  })
}

test "an entry doesn't accept a gap in the batch that it begins at" with scenarios {
  batch = ["0001_202701070900", "0003_202701070900", "0005_202701070915", "0006_202701070915"]
  files = batch.map(name => "old/LON_{name}")
  with_files(files, () => {
    [_, in_batch, known, ..] = audit_at("10:00").stdout.lines() else panic("there are two gaps")
    expect known.ends_with("the switch restarted and 0001-0004 (4 files) are missing")
    result = accepting([known], "10:00")
    expect result.stdout.lines()[1..3] == [in_batch, known.replace("unclear ", "accepted")]
  })
}

test "an entry doesn't accept its number twice, when a lap turns up in its period" with scenarios {
  all = in_laps(16, time_of("202701070500"), "RIO").map(name => "old/{name}")
  with_files(all[..3] + all[13..], () => {
    known = "unclear  {between("RIO", "3", "07T05:30", "5", "07T08:15")}: either 4 is missing, or the switch restarted and 1-4 (4 files) are missing"
    expect accepting([known], "09:00").stdout.ends_with("1 switch, 1 problem, 1 accepted\n")

    for path in all[4..12] { write_file(path, "fetched again") }
    expect accepting([known], "09:00") == printed(1, [
      "switch   RIO: 14 files, every 15m, counter 1-9, 1 wraparound",
      "accepted {between("RIO", "3", "07T05:30", "5", "07T06:00")}: 4 is missing",
      "missing  {between("RIO", "3", "07T07:45", "5", "07T08:15")}: 4 is missing",
      "1 switch, 1 problem, 1 accepted",
    ])
  })
}

test "what's left of an unclear gap stays accepted, though its restarts list the same numbers"
    with scenarios {
  with_files(in_a_row(1, 2, "202701070500") + in_a_row(8, 2, "202701070945"), () => {
    known = copy audit_at("10:15").stdout.lines()[1]
    write_file(in_a_row(5, 1, "202701070700")[0], "fetched again")
    result = accepting([known], "10:15")
    expect result.stdout.count("or the switch restarted and 0001-") == 2
    expect result.stdout.ends_with("1 switch, 0 problems, 2 accepted\n")
  })
}

test "switches whose names print alike don't accept each other's losses" with scenarios {
  (one, other) = ("L\u{1}N", "L\u{2}N")
  files = in_a_row(40, 2, "202701070845", one)
    + in_a_row(44, 2, "202701070945", one)
    + without_0042.map(path => path.replace("LON", other))
  with_files(files, () => {
    report = audit_at("10:15").stdout
    [_, wider, _, narrower, _] = report.lines() else panic("each switch has one gap")
    result = accepting([wider], "10:15")
    expect result.stdout.lines().has(narrower)
      and result.stdout.ends_with(" 1 problem, 1 accepted\n")
    expect accepting([wider, narrower], "10:15").stdout.ends_with(" 0 problems, 2 accepted\n")
  })
}

test "a switch's lines are accepted whatever its name, and no other's" with scenarios {
  name = each(" LON", "LON ", "LON # 2", "LON: 2", "L\nN", "{lost_0042} # forged")
  renamed = without_0042.map(path => path.replace("LON", name))
  with_files(without_0042 + renamed, () => {
    report = audit_at("10:15").stdout
    gaps = report.lines().filter(line => line.starts_with("missing"))
    expect gaps.size == 2
    for at, gap in gaps {
      result = accepting([gap], "10:15")
      expect result.stdout.lines().has(gaps[1 - at])
      expect result.stdout.ends_with("2 switches, 1 problem, 1 accepted\n")
    }
  })
}

test "a gap that has grown within a batch is a problem" with scenarios {
  batch = ["0002_202701070900", "0003_202701070900", "0005_202701070915", "0006_202701070915"]
  files = batch.map(name => "old/LON_{name}") + ["old/LON_0001_202701070900"]
  with_files(files, () => {
    known = copy audit_at("09:35").stdout.lines()[1]
    expect known.ends_with(
      "0004 is missing, or the switch restarted and 0001-0004 (4 files) are missing"
    )

    io.remove("old/LON_0003_202701070900") catch e { panic("the removal failed: {e}") }
    expect accepting([known], "09:35").stdout.ends_with("1 switch, 1 problem, 0 accepted\n")
  })
}
