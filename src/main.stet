// switch-audit INCOMING WORKING ARCHIVE
//
// Surveys the three folders, and reports what's wrong with each switch's numbered files.
import cli
import io
import system
import time
import zone
import ./acceptance { Background }
import ./audit { SwitchAudit, Timing, Transit }
import ./copies
import ./counter { Range, RangeRule }
import ./entries { Readings }
import ./inventory { Inventory, Switch }
import ./names { Pattern }
import ./period { News }
import ./report { Report }
import ./survey { Folders }
import ./times { NameClock }

// The audit changes nothing in the folders, or anywhere else.
claim never uses files except [files.read]
claim never uses programs

// Audits the numbered statistics files of network switches, while collectors go on moving them.
// Exits with 0 if all is well, with 1 if there are problems, and with 2 if there's no verdict.
data Options {
  incoming: cli.File,
  working: cli.File,
  archive: cli.File,
  names: Text = names.default_pattern,  // how the files are named
  local_time: Bool,  // names are in the time zone of TZ or this machine, and not UTC
  counters: List<Text>,  // FIRST-LAST, or SWITCH=FIRST-LAST for one switch
  transit: Transit = 15m,  // the longest that a finished file takes to arrive
  wait: Wait = 2s,  // the pause before the second look
  now: Moment?,  // judge lateness as of this time, as for a copy of the folders
  accept: cli.File?,  // known losses, as lines from earlier reports, which are then no problem
  since: Text?,  // only report from this time on, or on the last while, such as 12h
}

Options is cli.Cli {
  incoming as "INCOMING"
  working as "WORKING"
  archive as "ARCHIVE"
  names as "--names PATTERN"
  counters as "--counter RANGE"
  transit as "--transit DURATION"
  wait as "--wait DURATION"
  now as "--now TIME"
  accept as "--accept FILE"
  since as "--since WHEN"
}

type Wait = Duration where it >= 0s, "can't be negative"

type NoVerdict { reason: Text }

fn run(options: Options) -> u8 {
  // Nothing is reported until both looks are complete.
  claim before io.write_stdout(_) { survey.run returned _ }

  // The report is on what both looks saw. It's printed, and it alone sets the exit code.
  claim before Inventory.of(looks, _) { last survey.run returned surveyed and surveyed == looks }
  claim before report_on(audited, _, _, _, _) {
    last Inventory.of returned all and identical(all, audited)
  }

  claim if succeeds and options.accept is none {
    last report_on returned findings
      and io.printed() is some(out)
      and is_verdict(findings, out, result)
  }

  // There's only a period if the operator asked for one.
  claim before report_on(_, _, _, at_time, _) { (at_time.since is none) == (options.since is none) }

  // With --accept, that goes for the same report once the file's entries have been applied.
  claim before acceptance.apply(judged, _, given) {
    last report_on returned findings
      and identical(findings, judged)
      and last read_entries returned known
      and known == given
  }

  claim if succeeds and options.accept is not none {
    last acceptance.apply returned findings
      and io.printed() is some(out)
      and is_verdict(findings, out, result)
  }

  started = options.now else Clock.now()
  clock: NameClock = if options.local_time {
    :local(zone.local(system.time_zone()), started)
  } else {
    :utc
  }

  pattern = Pattern.parse(options.names, clock) else fail NoVerdict {
    reason: `--names needs {switch}, {counter} and {time}, once each and with text between them`,
  }

  ranges = options.counters.map(text => RangeRule.parse(text)
    else fail NoVerdict { reason: "--counter needs a range such as 1-9999 or SWITCH=0-65535" })

  since = options.since.map(when => start_of_period(when, started))
  known_losses = options.accept.map(file => read_entries(file.path()))

  folders = Folders {
    incoming: options.incoming.path(),
    working: options.working.path(),
    archive: options.archive.path(),
  }

  if not folders.are_distinct() {
    fail NoVerdict { reason: "the three folders must be different" }
  }

  seen = Inventory.of(survey.run(folders, options.wait, options.transit), pattern)
  timing = Timing { started, ended: options.now else Clock.now(), transit: options.transit, since }

  // A wrong pattern or a disk that isn't mounted mustn't pass for a clean audit.
  if seen.switches.is_empty() {
    fail NoVerdict { reason: "no file is named like {options.names}" }
  }

  var background = Background.new()
  var findings = report_on(seen, folders, ranges, timing, edit background)
  if known_losses is some(given) { findings = acceptance.apply(findings, background, given) }
  io.write_stdout(findings.finish())
  if findings.problems() > 0 { 1 } else { 0 }
}

spec fn is_verdict(findings: Report, out: [u8], exit_code: u8) -> Bool {
  findings.is_printed_in(out) and exit_code == (if findings.has_problem() { 1 } else { 0 })
}

fn start_of_period(when: Str, now: Moment) -> Moment {
  start = time.parse(when)
    else time.parse_duration(when).map(length => now - length)
    else fail NoVerdict {
      reason: "--since needs a time such as 2027-01-07T09:00:00Z, or a length such as 12h",
    }

  if start > now {
    fail NoVerdict { reason: "--since can't be after the time of the audit" }
  }

  start
}

fn read_entries(path: Path) -> List<Readings> {
  text = io.read(path).utf8_lossy()
  entries.parse(text) catch bad {
    expected = "a missing, unclear, lap or silent line from a report"
    fail NoVerdict { reason: "line {bad.line_number} of --accept isn't {expected}" }
  }
}

// Also fills in the `background` that --accept needs.
fn report_on(
  seen: Inventory,
  folders: Folders,
  ranges: [RangeRule],
  timing: Timing,
  edit background: Background,
) -> Report {
  // Every switch is audited, and every file's copies are checked unless it's history.
  claim every name, switch in seen.switches {
    was_audited(switch, counter.given_range(ranges, name), timing)
      and has_checked_copies(switch, timing.since)
  }

  // All that they find goes in the one report.
  claim Report.new.calls.size == 1
  claim after SwitchAudit.of(_, _, _) returned audit { Report.add_switch(audit: audit) called }
  claim after SwitchAudit.of(_, _, _) returned audit { Background.add_switch(audit: audit) called }
  claim after copies.check(_, _, _) returned verdict { Report.add_copies(verdict: verdict) called }

  // There's a problem just when one of those found something that needs action, or the operator
  // named a switch that wasn't audited.
  claim result.has_problem()
    == ((any SwitchAudit.of(_, _, _) returned audit { report.needs_action(News.of(audit)) })
      or names_unknown_switch(ranges, seen)
      or any copies.check(_, _, _) returned verdict { verdict is :conflict(_, _) | :unreadable(_) })

  var findings = Report.new(timing.since)
  in_order = seen.switches.keys().sorted()
  for at, name in in_order {
    invariant every done in in_order[..at] {
      seen.switches.get(done) is some(switch)
        and was_audited(switch, counter.given_range(ranges, done), timing)
        and has_checked_copies(switch, timing.since)
    }

    invariant findings.has_problem()
      == ((any SwitchAudit.of(_, _, _) returned audit { report.needs_action(News.of(audit)) })
        or any copies.check(_, _, _) returned verdict {
          verdict is :conflict(_, _) | :unreadable(_)
        })

    switch = seen.switches[name]
    audited = SwitchAudit.of(switch, counter.given_range(ranges, name), timing)
    findings.add_switch(name, audited)
    background.add_switch(name, audited)
    for stamp, file in switch.files {
      invariant every done, checked in switch.files {
        _rest.has(done)
          or period.is_history(done, timing.since)
          or copies.check(file: checked) returned _
      }

      if not audited.period.may_have(stamp) { continue }
      findings.add_copies(name, folders, copies.check(folders, file, timing.transit))
    }

    prove has_checked_copies(switch, timing.since)
  }

  findings.add_unknown_switches(unknown_switches(ranges, seen))
  for location, reason in seen.strays {
    findings.add(:ignored, folders.display(location), reason.message)
  }

  findings
}

// Returns the switches that have a range but no files, once each and in order of name.
fn unknown_switches(ranges: [RangeRule], seen: Inventory) -> List<Text> {
  claim every name: Text {
    result.has(name) == (ranges.any(rule => rule.switch == name) and not seen.switches.has(name))
  }

  claim (result.size > 0) == names_unknown_switch(ranges, seen)

  named = Set.of(ranges.filter_map(rule => rule.switch))
  named.keys().filter(name => not seen.switches.has(name)).sorted()
}

spec fn names_unknown_switch(ranges: [RangeRule], seen: Inventory) -> Bool {
  any rule in ranges { rule.switch is some(name) and not seen.switches.has(name) }
}

spec fn was_audited(switch: Switch, range: Range?, timing: Timing) -> Bool {
  any SwitchAudit.of(audited, given, at_time) returned _ {
    identical(audited, switch) and given == range and at_time == timing
  }
}

spec fn has_checked_copies(switch: Switch, since: Moment?) -> Bool {
  every stamp, file in switch.files {
    period.is_history(stamp, since) or copies.check(file: file) returned _
  }
}

fn main() -> u8 {
  // The exit code is the audit's, or 2 if the audit couldn't be finished.
  claim every run(_) returned code { result == code }
  claim if run failed _ { result == 2 }

  options = cli.read<Options>("switch-audit") catch e { return cli.report(e) }
  run(options) catch failure {
    match failure {
      NoVerdict(e) => io.report(2, "switch-audit: {system.unquoted_line(e.reason)}")
      zone.UnknownZone(e) => io.report(2, "switch-audit: {e}")
      io.Error(e) => io.report(2, "switch-audit: {e}")
    }
  }
}
