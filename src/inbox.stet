// All of the machines, and the verdict that each report gets.
import ./machine { Machine }
import ./reports { Position, Report }
import ./slot { Slot, Stocktake, Stocktakes, is_later }

pub type Inbox { pub readonly machines: Map<Text, Machine> = Map() }

pub type Verdict = applied | duplicate | before_cutoff

pub spec fn is_same_report(a: Report, b: Report) -> Bool {
  a.machine == b.machine and a.generation == b.generation and a.sequence == b.sequence
}

pub spec fn Inbox.machine(self, name: Text) -> Machine { @machines.get(name) else Machine.new() }
pub spec fn Inbox.slot(self, name: Text, slot: Text) -> Slot { @machine(name).slot(slot) }
pub spec fn Inbox.stock(self, name: Text, slot: Text) -> Int { @slot(name, slot).stock() }

pub spec fn Inbox.has_seen(self, report: Report) -> Bool {
  @machine(report.machine).has_seen(report)
}

pub spec fn Inbox.is_before_cutoff(self, report: Report) -> Bool {
  report.effect is :stocktake(_, _) | :emptied
    and @machine(report.machine).cutoff is some(older)
    and report.position() < older
}

pub spec fn Inbox.is_boundary(self, name: Text, slot: Text, point: Position?) -> Bool {
  @slot(name, slot).is_boundary(point, @machine(name).trackers)
}

pub spec fn Inbox.has_same_cutoffs(self, start: Inbox) -> Bool {
  every name: Text { @machine(name).cutoff == start.machine(name).cutoff }
}

// What `report` adds to the changes of a slot that are later than `point`.
pub spec fn change_to(report: Report, name: Text, slot: Text, point: Position?) -> Int {
  :change(changed, change) = report.effect else return 0
  is_here = report.machine == name and changed == slot
  if is_here and is_later(report.position(), point) { change } else { 0 }
}

// What `report` makes of a slot's stocktakes.
spec fn stocktakes_with(kept: Stocktakes, report: Report, name: Text, slot: Text) -> Stocktakes {
  if report.machine != name { return kept }
  position = report.position()
  match report.effect {
    :stocktake(counted, quantity) if counted == slot => {
      kept.including(Stocktake { position, quantity })
    }
    :emptied => kept.including(Stocktake { position, quantity: 0 })
    else => kept
  }
}

spec fn names_slot(report: Report, name: Text, slot: Text) -> Bool {
  match report.effect {
    :change(named, _) | :stocktake(named, _) => report.machine == name and named == slot
    :emptied => false
  }
}

pub fn Inbox.new() -> Inbox {
  claim every report: Report {
    not result.has_seen(report) and not result.is_before_cutoff(report)
  }

  claim every name: Text, slot: Text { result.stock(name, slot) == 0 }

  Inbox {}
}

pub fn Inbox.is_new(self, report: Report) -> Bool {
  claim result == not @has_seen(report)

  machine = @machines.get(report.machine) else return true
  machine.is_new(report)
}

// True of a stocktake or an emptying whose later changes may be in an older version's count.
pub fn Inbox.cuts_off(self, report: Report) -> Bool {
  claim result == @is_before_cutoff(report)

  if report.effect is :change(_, _) { return false }
  machine = @machines.get(report.machine) else return false
  machine.cutoff is some(older) and report.position() < older
}

pub fn Inbox.apply(edit self, report: Report) -> Verdict {
  claim (result is :duplicate) == (old self).has_seen(report)
  claim (result is :applied) == (old self).accepts(report)
  claim if result is :before_cutoff { identical(self, old self) }
  claim @has_same_cutoffs(old self)

  // A point never becomes a boundary, so what was joined never has to be taken apart.
  claim every name: Text, slot: Text, point: Position? {
    if @is_boundary(name, slot, point) { (old self).is_boundary(name, slot, point) }
  }

  // No report is forgotten, and none is taken for another.
  claim every other: Report {
    @has_seen(other)
      == ((result is :applied and is_same_report(other, report)) or (old self).has_seen(other))
  }

  // A report that's applied changes its own slot and no other, or all of its own machine's if it's
  // an emptying. The rest change none.
  claim every name: Text, slot: Text {
    kept = (old self).slot(name, slot).stocktakes
    @slot(name, slot).stocktakes
      == if result is :applied { stocktakes_with(kept, report, name, slot) } else { kept }
  }

  claim every name: Text, slot: Text, point: Position? {
    if @is_boundary(name, slot, point) {
      @slot(name, slot).changes_after(point)
        == (old self).slot(name, slot).changes_after(point)
          + (if result is :applied { change_to(report, name, slot, point) } else { 0 })
    }
  }

  // So a change is in the count exactly if it's later than the latest stocktake, or there's none.
  claim every name: Text, slot: Text {
    counted_at = (old self).slot(name, slot).stocktakes.latest?.position
    if report.effect is :change(_, _) or result is not :applied {
      @stock(name, slot)
        == (old self).stock(name, slot)
          + (if result is :applied { change_to(report, name, slot, counted_at) } else { 0 })
    }
  }

  // Only a report that names a slot can list it, so an emptying lists none. No slot is dropped.
  claim every name: Text, slot: Text {
    @machine(name).slots.has(slot)
      == ((old self).machine(name).slots.has(slot)
        or (result is :applied and names_slot(report, name, slot)))
  }

  // No other machine changes at all, and a repeat changes no slot, present or to come.
  claim every name: Text {
    if name != report.machine { identical(@machine(name), (old self).machine(name)) }
  }

  claim if result is :duplicate {
    every name: Text, slot: Text { identical(@slot(name, slot), (old self).slot(name, slot)) }
  }

  if @cuts_off(report) and @is_new(report) { return :before_cutoff }
  edit machine = @machines.get_or_insert(report.machine, Machine.new())
  if machine.admit(report) { :applied } else { :duplicate }
}

pub spec fn Inbox.accepts(self, report: Report) -> Bool {
  not @has_seen(report) and not @is_before_cutoff(report)
}

// True if this inbox will have seen `report` once `batch` has arrived.
pub spec fn Inbox.will_have_seen(self, report: Report, batch: [Report]) -> Bool {
  @has_seen(report) or any other in batch { is_same_report(other, report) and @accepts(other) }
}

// The reports in `batch` that should be applied: the first copy of each that this inbox accepts.
pub spec fn Inbox.first_copies(self, batch: [Report]) -> [Report] {
  last = batch.last() else return []
  earlier = batch[..batch.size - 1]
  is_first = @accepts(last) and not @will_have_seen(last, earlier)
  if is_first { @first_copies(earlier) + [last] } else { @first_copies(earlier) }
}

pub spec fn stocktakes_with_all(
  kept: Stocktakes,
  applied: [Report],
  name: Text,
  slot: Text,
) -> Stocktakes {
  last = applied.last() else return kept
  stocktakes_with(
    stocktakes_with_all(kept, applied[..applied.size - 1], name, slot),
    last,
    name,
    slot,
  )
}

// True if this is `start` after `batch` has arrived: it has seen the reports that it accepts and no
// others, and each of them has changed its slots exactly once.
pub spec fn Inbox.is_after(self, start: Inbox, batch: [Report]) -> Bool {
  applied = start.first_copies(batch)
  is_tracked = every report: Report { @has_seen(report) == start.will_have_seen(report, batch) }
  has_stocktakes = every name: Text, slot: Text {
    @slot(name, slot).stocktakes
      == stocktakes_with_all(start.slot(name, slot).stocktakes, applied, name, slot)
  }

  has_changes = every name: Text, slot: Text, point: Position? {
    if @is_boundary(name, slot, point) {
      @slot(name, slot).changes_after(point)
        == start.slot(name, slot).changes_after(point)
          + applied.sum(report => change_to(report, name, slot, point))
    }
  }

  is_tracked and has_stocktakes and has_changes
}

pub spec fn Inbox.new_in(self, batch: [Report]) -> [Report] {
  batch.filter(report => @accepts(report))
}

pub proof fn only_new_reports_matter(start: Inbox, batch: [Report]) {
  claim start.first_copies(start.new_in(batch)) == start.first_copies(batch)

  if not batch.is_empty() { only_new_reports_matter(start, batch[..batch.size - 1]) }
}

// True if each report is called a duplicate exactly when it's in `start` or was applied earlier in
// `batch`, and each of the rest is applied unless it's before its machine's cutoff.
pub spec fn are_right(verdicts: [Verdict], start: Inbox, batch: [Report]) -> Bool {
  verdicts.size == batch.size and every at, report in batch {
    verdicts[at]
      == if start.will_have_seen(report, batch[..at]) {
        Verdict.duplicate
      } else if start.is_before_cutoff(report) {
        Verdict.before_cutoff
      } else {
        Verdict.applied
      }
  }
}

// Applies the reports in order, and returns a verdict for each.
pub fn Inbox.apply_all(edit self, batch: [Report]) -> List<Verdict> {
  claim are_right(result, old self, batch)
  claim @is_after(old self, batch)
  claim @has_same_cutoffs(old self)

  // Sending reports again never moves a count.
  claim if every report in batch { (old self).has_seen(report) } {
    every name: Text, slot: Text { @stock(name, slot) == (old self).stock(name, slot) }
  }

  var verdicts = List<Verdict>()
  for at, report in batch {
    // The prover can find these two by itself, but only after a long search.
    invariant are_right(verdicts, old self, batch[..at])
    invariant @is_after(old self, batch[..at])
    invariant @has_same_cutoffs(old self)

    verdicts.push(@apply(report))
  }

  verdicts
}

// True if each machine's cutoff is the latest of its own in `start` and its reports in `batch`.
pub spec fn Inbox.has_raised_cutoffs(self, start: Inbox, batch: [Report]) -> Bool {
  covers_batch = every report in batch {
    not is_later(report.position(), @machine(report.machine).cutoff)
  }

  covers_batch and every name: Text {
    cutoff = @machine(name).cutoff
    before = start.machine(name).cutoff
    cutoff == before or any report in batch {
      report.machine == name and cutoff == report.position() and is_later(report.position(), before)
    }
  }
}

// Records that a version without stocktakes saved these reports, which have been applied.
pub fn Inbox.raise_cutoffs(edit self, batch: [Report]) {
  claim every name: Text {
    identical(@machine(name).trackers, (old self).machine(name).trackers)
      and identical(@machine(name).slots, (old self).machine(name).slots)
      and @machine(name).emptyings == (old self).machine(name).emptyings
  }

  claim @has_raised_cutoffs(old self, batch)

  for report in batch {
    edit machine = @machines.get(report.machine) else panic("the report has been applied")
    machine.raise_cutoff(report.position())
  }
}

// True if nothing that arrives or is asked later can tell this from `start`.
pub spec fn Inbox.stands_for(self, start: Inbox) -> Bool {
  has_same_names = every name: Text {
    @machines.has(name) == start.machines.has(name)
      and @machine(name).slots.keys() == start.machine(name).slots.keys()
  }

  has_same_names and @is_after(start, []) and @has_same_cutoffs(start)
}

// Frees the room that was kept for gaps which have since been filled.
pub fn Inbox.condense(edit self) {
  claim @stands_for(old self)

  for _, edit machine in @machines { machine.condense() }
}

// True if this is `start` with `machine` under `name`.
pub spec fn Inbox.has_restored(self, start: Inbox, name: Str, machine: Machine) -> Bool {
  every other: Text {
    identical(@machine(other), if other == name { machine } else { start.machine(other) })
  }
}

// Puts back a machine that was saved whole. Returns false, and changes nothing, if the inbox
// already has one with that name.
pub fn Inbox.restore(edit self, name: Str, take machine: Machine) -> Bool {
  claim result == not (old @machines).has(name)
  claim if result {
    @machines.get(name) is some(restored) and identical(restored, old machine)
  }

  claim every report: Report {
    if (old self).has_seen(report) { @has_seen(report) }
  }

  // The other machines stay as they were.
  claim if result { @has_restored(old self, name, old machine) } else { identical(self, old self) }

  if @machines.has(name) { return false }
  @machines[name] = machine
  true
}
