// These switches send files again, under other times.
import ./audit { SwitchAudit }
import ./made_up { Files, Restart, audit_of, written_by }

// A run whose first file has the count `from`, unless it follows another. It loses the files that
// `lost` picks, and another run may follow it.
data Regular { from: u16, more_files: Files, lost: FewPicks, follows: Bool, is_followed: Bool }

type FewPicks = List<u16> where it.size <= 3

// Returns the files before the run, those of it that arrive, and those after it.
fn Regular.written(self) -> (List<Stamp>, List<Stamp>, List<Stamp>) {
  files = 20 + 4 * @more_files
  restarts = List.filled(2, Restart { files, wrong: 0, early_by: 0 })
  all = if @follows {
    written_by(8 + @from % 9000, 8, restarts)
  } else {
    written_by(@from + files, files, restarts[..1])
  }

  (start, end) = (all.size - 2 * files, all.size - files)
  lost = @lost.map(pick => all[start + 1 + pick % (files - 2)])
  run = all[start..end].filter(stamp => not lost.has(stamp))
  (all[..start], run, all[end..].first_items(if @is_followed { files } else { 0 }))
}

table Spacing | apart: Duration {
  together    | 0s
  burst       | 1s
  one_by_one  | 1m
  in_step     | 15m
}

// Some files in a row, which are sent again from the minute that `when` picks.
data Resend { first: u16, files: Files, when: u16, spacing: Spacing }

// Returns the files that come while the run goes on. It leaves out the exceptions: the first
// number, and one that's so low that there was time for a restart to lose those before it.
fn Resend.sent(self, run: [Stamp]) -> List<Stamp> {
  (start, end) = (run[0].time, run[run.size - 1].time)
  from = start + 1m * (1 + @when % ((end - start) / 1m))
  originals = run[@first % run.size..].first_items(@files)
  all = List.filled_by(originals.size, at => {
    Stamp { ..originals[at], time: from + @spacing.apart * at }
  })

  all.filter(again => {
    previous = run.last_where(stamp => stamp.time < again.time) else panic("the run began earlier")
    again.time < end
      and not run.has(again)
      and again.time - previous.time < 13m * (again.counter - 1)
  })
}

// Returns each restart and loss, by the numbers on both sides.
fn SwitchAudit.breaks(self) -> List<(Int, Int, Bool)> {
  @links
    .filter(link => link.has_loss() or link.step is :restart(_))
    .map(link => (Int(link.before.counter), Int(link.after.counter), link.has_loss()))
}

fn check_reuses(regular: Regular, sent: [Stamp]) {
  (before, run, after) = regular.written()

  // A number that the earlier run hadn't reached may be its own, if the restart set the clock back.
  extras = sent.filter(again => before.is_empty() or again.counter <= before[7].counter)
  result = audit_of(before + run + after + extras)
  expect result.breaks() == audit_of(before + run + after).breaks()
  expect result.sequence.reused.map(reuse => reuse.extra.counter).sorted()
    == Set.of(extras).map(stamp => stamp.counter).sorted()
  expect result.sequence.rhythm?.usual == 15m
}

type Resends = List<Resend> where it.size <= 6

test "files that are sent again are conflicts, and neither make a gap nor hide one" (
  regular: Regular,
  resends: Resends,
) {
  (_, run, _) = regular.written()
  later = resends
    .flat_map(resend => resend.sent(run))
    .filter(again => run.any(own => own.counter == again.counter and own.time < again.time))
  check_reuses(regular, later)
}

test "files that are sent again are conflicts even if they're dated before the regular ones" (
  regular: Regular,
  resends: Resends,
) {
  (_, run, _) = regular.written()

  // A wraparound may be a restart, and a file that's dated before it is then another run's.
  wrapped = run.min_by(stamp => stamp.counter) else panic("a run has files")
  extras = resends
    .flat_map(resend => resend.sent(run))
    .filter(again => again.time > wrapped.time or again.counter >= run[0].counter)

  // If they're most of the run, theirs passes for the switch's pace, and leaves time for restarts.
  check_reuses(regular, extras.first_items(run.size / 3))
}
