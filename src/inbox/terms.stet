// The terms in which claims about an inbox are written. None of this is compiled.
part of inbox

// What an inbox holds

pub spec fn Inbox.machine(self, name: Text) -> Machine { @machines.get(name) else Machine.new() }
pub spec fn Inbox.slot(self, name: Text, slot: Text) -> Slot { @machine(name).slot(slot) }
pub spec fn Inbox.stock(self, name: Text, slot: Text) -> Int { @slot(name, slot).stock() }

pub spec fn Inbox.is_boundary(self, name: Text, slot: Text, point: Position?) -> Bool {
  @slot(name, slot).is_boundary(point, @machine(name).trackers)
}

// One report

pub spec fn is_same_report(a: Report, b: Report) -> Bool {
  a.machine == b.machine and a.generation == b.generation and a.sequence == b.sequence
}

pub spec fn Inbox.has_seen(self, report: Report) -> Bool {
  @machine(report.machine).has_seen(report)
}

pub spec fn Inbox.accepts(self, report: Report) -> Bool {
  not @has_seen(report) and not @is_before_cutoff(report)
}

// What `report` adds to the changes of a slot that are later than `point`.
pub spec fn change_to(report: Report, name: Text, slot: Text, point: Position?) -> Int {
  :change(changed, change) = report.effect else return 0
  is_here = report.machine == name and changed == slot
  if is_here and is_later(report.position(), point) { change } else { 0 }
}

// What `report` makes of a slot's stocktakes.
spec fn stocktakes_with(kept: Stocktakes, report: Report, name: Text, slot: Text) -> Stocktakes {
  if report.machine != name { return kept }
  position = report.position()
  match report.effect {
    :stocktake(counted, quantity) if counted == slot => {
      kept.including(Stocktake { position, quantity })
    }
    :emptied => kept.including(Stocktake { position, quantity: 0 })
    else => kept
  }
}

spec fn names_slot(report: Report, name: Text, slot: Text) -> Bool {
  match report.effect {
    :change(named, _) | :stocktake(named, _) => report.machine == name and named == slot
    :emptied => false
  }
}

// A batch

// True if this inbox will have seen `report` once `batch` has arrived.
pub spec fn Inbox.will_have_seen(self, report: Report, batch: [Report]) -> Bool {
  @has_seen(report) or any other in batch { is_same_report(other, report) and @accepts(other) }
}

// The reports in `batch` that should be applied: the first copy of each that this inbox accepts.
pub spec fn Inbox.first_copies(self, batch: [Report]) -> [Report] {
  last = batch.last() else return []
  earlier = batch[..batch.size - 1]
  is_first = @accepts(last) and not @will_have_seen(last, earlier)
  if is_first { @first_copies(earlier) + [last] } else { @first_copies(earlier) }
}

pub spec fn stocktakes_with_all(
  kept: Stocktakes,
  applied: [Report],
  name: Text,
  slot: Text,
) -> Stocktakes {
  last = applied.last() else return kept
  stocktakes_with(
    stocktakes_with_all(kept, applied[..applied.size - 1], name, slot),
    last,
    name,
    slot,
  )
}

// True if this is `start` after `batch` has arrived: it has seen the reports that it accepts and no
// others, and each of them has changed its slots exactly once.
pub spec fn Inbox.is_after(self, start: Inbox, batch: [Report]) -> Bool {
  applied = start.first_copies(batch)
  is_tracked = every report: Report { @has_seen(report) == start.will_have_seen(report, batch) }
  has_stocktakes = every name: Text, slot: Text {
    @slot(name, slot).stocktakes
      == stocktakes_with_all(start.slot(name, slot).stocktakes, applied, name, slot)
  }

  has_changes = every name: Text, slot: Text, point: Position? {
    if @is_boundary(name, slot, point) {
      @slot(name, slot).changes_after(point)
        == start.slot(name, slot).changes_after(point)
          + applied.sum(report => change_to(report, name, slot, point))
    }
  }

  is_tracked and has_stocktakes and has_changes
}

pub spec fn Inbox.new_in(self, batch: [Report]) -> [Report] {
  batch.filter(report => @accepts(report))
}

pub proof fn only_new_reports_matter(start: Inbox, batch: [Report]) {
  claim start.first_copies(start.new_in(batch)) == start.first_copies(batch)

  if not batch.is_empty() { only_new_reports_matter(start, batch[..batch.size - 1]) }
}

// True if each report is called a duplicate exactly when it's in `start` or was applied earlier in
// `batch`, and each of the rest is applied unless it's before its machine's cutoff.
pub spec fn are_right(verdicts: [Verdict], start: Inbox, batch: [Report]) -> Bool {
  verdicts.size == batch.size and every at, report in batch {
    verdicts[at]
      == if start.will_have_seen(report, batch[..at]) {
        Verdict.duplicate
      } else if start.is_before_cutoff(report) {
        Verdict.before_cutoff
      } else {
        Verdict.applied
      }
  }
}

// Compacting and restoring

// True if nothing that arrives or is asked later can tell this from `start`.
pub spec fn Inbox.stands_for(self, start: Inbox) -> Bool {
  has_same_names = every name: Text {
    @machines.has(name) == start.machines.has(name)
      and @machine(name).slots.keys() == start.machine(name).slots.keys()
  }

  has_same_names and @is_after(start, []) and @has_same_cutoffs(start)
}

// True if this is `start` with `machine` under `name`.
pub spec fn Inbox.has_restored(self, start: Inbox, name: Str, machine: Machine) -> Bool {
  every other: Text {
    identical(@machine(other), if other == name { machine } else { start.machine(other) })
  }
}
