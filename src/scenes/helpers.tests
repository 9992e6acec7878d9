// What the scenes share. Each runs the real main on a simulated machine, as main.tests does.
import server/scenarios { CommandResult, main_host, run_command, write_file }
import ../made_up { time_of }
import ../main
import ../times

// Running an audit

// Starts with these files, whose contents are all the same.
pub fn with_files(paths: [Str], scene: fn()) {
  scenarios.run(main.main, autostart: false, () => {
    main_host().edit_disk(disk => {
      for folder in ["in", "work", "old"] { disk.folders[folder] = true }
    })

    for path in paths { write_file(path, "statistics") }
    scene()
  })
}

pub fn audit_at(time: Str, options: Str = "") -> CommandResult {
  run_command("in work old --now 2027-01-07T{time}:00Z {options}".trim())
}

pub fn accepting(entries: [Str], time: Str, options: Str = "") -> CommandResult {
  write_file("accepted.txt", entries.join("\n") + "\n")
  audit_at(time, "--accept accepted.txt {options}")
}

// Naming files

// Writes a time as a name has it.
fn name_time(time: Moment) -> Text { times.format_time(time).replace("-", "").replace(":", "") }

// Returns a switch's files in a row, 15 minutes apart, the first at a time such as 202701070900.
pub fn in_a_row(first: Int, count: Int, from: Str, switch: Str = "LON") -> List<Text> {
  start = time_of(from)
  List.filled_by(
    count,
    at => "old/{switch}_{(first + at).zero_pad(4)}_{name_time(start + 15m * at)}.dat",
  )
}

// Returns names without a folder, 15 minutes apart, whose counter goes around from 1 to 9.
pub fn in_laps(count: Int, start: Moment, switch: Str) -> List<Text> {
  List.filled_by(count, at => "{switch}_{at % 9 + 1}_{name_time(start + 15m * at)}")
}

pub const wrapping: List<Text> = [
  "old/A_9998_202701070900.dat",
  "old/A_9999_202701070915.dat",
  "work/A_0001_202701070930.dat",
  "in/A_0002_202701070945.dat",
]

pub const with_gap: List<Text> = [
  "old/A_0040_202701070900.dat",
  "old/A_0041_202701070915.dat",
  "in/A_0044_202701071000.dat",
]

pub const before_restart: List<Text> = in_a_row(517, 4, "202701070900")

// Wording what's expected

pub fn printed(exit_code: Int, lines: [Str]) -> CommandResult {
  CommandResult { exit_code, stdout: lines.join("\n") + "\n" }
}

pub fn refused(reason: Str) -> CommandResult {
  CommandResult { exit_code: 2, stderr: "switch-audit: {reason}\n" }
}

pub fn summary_of(files: Int, switch: Str = "LON") -> List<Text> {
  ["switch   {switch}: {files} files, every 15m, counter 0001-9999, 0 wraparounds"]
}

// Takes each file as its number and its day and time, as in "0041", "07T09:00".
pub fn between(switch: Str, first: Str, from: Str, second: Str, to: Str) -> Text {
  "{switch}: between {first} (2027-01-{from}:00Z) and {second} (2027-01-{to}:00Z)"
}

pub fn down_or_lost(between: Str, from: Str) -> Text {
  "unclear  {between}: either the switch was down, or files from {from} on are missing"
}
