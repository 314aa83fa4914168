// The one limit on a store that a version without stocktakes has fed.
//
// That version kept a total for each slot, and not which changes were in it. So the latest report
// that it saved for a machine is that machine's cutoff. A stocktake or an emptying before the
// cutoff can't be applied, since the total may hold changes that are later than it.
part of inbox

pub spec fn Inbox.is_before_cutoff(self, report: Report) -> Bool {
  report.effect is :stocktake(_, _) | :emptied
    and @machine(report.machine).cutoff is some(older)
    and report.position() < older
}

pub fn Inbox.cuts_off(self, report: Report) -> Bool {
  claim result == @is_before_cutoff(report)

  if report.effect is :change(_, _) { return false }
  machine = @machines.get(report.machine) else return false
  machine.cutoff is some(older) and report.position() < older
}

pub spec fn Inbox.has_same_cutoffs(self, start: Inbox) -> Bool {
  every name: Text { @machine(name).cutoff == start.machine(name).cutoff }
}

// True if each machine's cutoff is the latest of its own in `start` and its reports in `batch`.
pub spec fn Inbox.has_raised_cutoffs(self, start: Inbox, batch: [Report]) -> Bool {
  covers_batch = every report in batch {
    not is_later(report.position(), @machine(report.machine).cutoff)
  }

  covers_batch and every name: Text {
    cutoff = @machine(name).cutoff
    before = start.machine(name).cutoff
    cutoff == before or any report in batch {
      report.machine == name and cutoff == report.position() and is_later(report.position(), before)
    }
  }
}

// Records that a version without stocktakes saved these reports, which have been applied.
pub fn Inbox.raise_cutoffs(edit self, batch: [Report]) {
  claim every name: Text {
    identical(@machine(name).trackers, (old self).machine(name).trackers)
      and identical(@machine(name).slots, (old self).machine(name).slots)
      and @machine(name).emptyings == (old self).machine(name).emptyings
  }

  claim @has_raised_cutoffs(old self, batch)

  for report in batch {
    edit machine = @machines.get(report.machine) else panic("the report has been applied")
    machine.raise_cutoff(report.position())
  }
}
