// Moves and purges files while the audit runs.
import io
import sim
import system
import server/scenarios { CommandResult, start_command, wait, write_file }
import ../made_up { time_of }
import ./helpers { audit_at, in_laps, printed, with_files, with_gap, wrapping }

// Each is where a collector takes a file from, and where it puts it.
table Move     | from: Str  | to: Str {
  pick_up      | "in"       | "work"
  archive      | "work"     | "old/new-day"
  skip_working | "in"       | "old"
  retry        | "work"     | "in"
  restore      | "old/2027" | "in"
  refile       | "old/2027" | "old/2026"
}

fn move_file(name: Str, from: Str, to: Str) {
  (source, target) = (system.any_path(from), system.any_path(to))
  {
    io.make_folders(target)
    io.rename("{source}/{name}", "{target}/{name}")
  } catch e {
    panic("the move failed: {e}")
  }
}

const max_operations = 160

// Runs an audit, and calls `meanwhile` just before its nth file operation. Returns none if the
// audit made fewer than that.
fn audit_interrupted(operation: Int, meanwhile: concurrent fn()) -> CommandResult? {
  (result, interruption) =
    sim.pause_at_file_operation(operation, 1m, () => audit_at("10:00"), _ => meanwhile())

  if operation == max_operations { expect interruption is none }  // So no moment was left out.
  interruption.map(_ => result)
}

test "a file that moves at any moment of the audit isn't missing" with scenarios {
  move = each(Move.all)
  name = "A_9999_202701070915.dat"
  others = wrapping.filter(path => not path.ends_with(name))
  with_files(others + ["old/2026/.keep/x", "{move.from}/{name}"], () => {
    result = audit_interrupted(each(1..=max_operations), () => move_file(name, move.from, move.to))
      else return

    expect result == printed(0, [
      "switch   A: 4 files, every 15m, counter 0001-9999, 1 wraparound",
      "1 switch, 0 problems",
    ])
  })
}

test "a conflict is found even if a copy moves on during the audit" with scenarios {
  name = "A_9999_202701070915.dat"
  with_files(wrapping, () => {
    write_file("in/{name}", "other data")
    result =
      audit_interrupted(each(1..=max_operations), () => move_file(name, "in", "work")) else return

    expect result.exit_code == 1 and result.stdout.contains("{name} differs from old/{name}")
  })
}

// LON's files 0001 to 0005, each in a folder of its own, as if for each day.
const by_day: List<Text> = [
  "old/1/LON_0001_202701070845",
  "old/2/LON_0002_202701070900",
  "old/3/LON_0003_202701070915",
  "old/4/LON_0004_202701070930",
  "old/5/LON_0005_202701070945",
]

// Removes the oldest folders, the oldest first.
fn purge(days: Int) {
  for day in 1..=days {
    io.remove_tree("old/{day}") catch e { panic("the purge failed: {e}") }
  }
}

test "a purge that overtakes the first look leaves no gap" with scenarios {
  with_files(by_day, () => {
    result = audit_interrupted(each(1..=max_operations), () => purge(2)) else return
    expect result.exit_code == 0
  })
}

test "a purge at any moment leaves the findings that an audit after it has" with scenarios {
  // With a counter of one digit, nine files are a whole lap. The last day has really lost one.
  (per_day, days) = (each(3, 4, 9), each(1..=4))
  all = in_laps(5 * per_day, time_of("202701070945") - 15m * (5 * per_day), "LON")
  var files = List.filled_by(all.size, at => "old/{at / per_day + 1}/{all[at]}")
  _ = files.remove(files.size - 2)
  with_files(files, () => {
    during = audit_interrupted(each(1..=max_operations), () => purge(days)) else return
    after = audit_at("10:00")
    expect during.exit_code == 1 and after.stdout.ends_with(" 1 problem\n")

    // The summary may count files that were there when the audit began.
    expect during.stdout.lines()[1..] == after.stdout.lines()[1..]
  })
}

test "a file that turns up between the looks isn't missing" with scenarios {
  with_files(with_gap, () => {
    process = start_command("in work old --now 2027-01-07T10:20:00Z --wait 1m")
    wait(30s)
    write_file("work/A_0042_202701070930.dat", "")
    expect process.wait_for_exit(1m) == 1
    expect process.stdout().contains("(2027-01-07T10:00:00Z): 0043 is missing\n1 switch, 1 problem")
  })
}
