import ./audit { Timing }
import ./entries
import ./inventory { File, Switch }

const start = times.parse_time("202701010000") else panic("that's a time")

fn report_of(switches: [(Text, List<Stamp>)], range: Range) -> Report {
  now = start + 1000 * 24h
  var findings = Report.new()
  for (name, stamps) in switches {
    var switch = Switch { counter_digits: 4 }
    for stamp in stamps {
      switch.files[stamp] = File { was_in_first_look: true, was_in_second_look: true }
    }

    timing = Timing { started: now, ended: now, transit: 15m }
    findings.add_switch(name, SwitchAudit.of(switch, range, timing))
  }

  findings
}

type Few = Int where 1 <= it <= 12

// What a switch does, if it writes a file every 15 minutes.
type Event = deliver(Few) | lose(Few) | restart | idle(Few) | set_back(Few) | unset_clock

// Returns the files that were written, each with whether it arrived.
fn play(events: [Event], range: Range) -> List<(Stamp, Bool)> {
  var written = List<(Stamp, Bool)>(), time = start, counter = range.last - 5, is_unset = false
  opening: List<Event> = [:deliver(3)]
  for event in opening + events {
    match event {
      :restart => counter = range.last
      :idle(hours) => time += 1h * hours
      :set_back(tens) => time -= 10m * tens
      :unset_clock => is_unset = not is_unset
      :deliver(count) | :lose(count) => for _ in 0..count {
        counter = counter % range.last + 1
        time += 15m
        shown = if is_unset { time - 27 * 365 * 24h } else { time }
        written.push((Stamp { time: shown, counter }, event is :deliver(_)))
      }
    }
  }

  written
}

fn delivered(events: [Event], range: Range) -> List<Stamp> {
  play(events, range).filter(file => file.1).map(file => file.0)
}

test "a line that can be accepted reads back as its loss, and no other line is an entry" (
  events: List<Event>,
) {
  range = Range { first: 1, last: each(9, 9999) }
  for line in report_of([("LON", delivered(events, range))], range).lines {
    if line.loss is some(loss) {
      expect entries.parse(line.printed())
        == [[entries.Entry { line_number: 1, switch: "LON", loss, reason: none }]]
    } else {
      expect entries.parse(line.printed()) fails entries.BadLine { line_number: 1 }
    }
  }
}
