// All of the machines, and the verdict that each report gets.
part inbox/cutoff, inbox/terms

import ./machine { Machine }
import ./reports { Position, Report }
import ./slot { Slot, Stocktake, Stocktakes, is_later }

pub type Inbox { pub readonly machines: Map<Text, Machine> = Map() }

pub type Verdict = applied | duplicate | before_cutoff

pub fn Inbox.new() -> Inbox {
  claim every report: Report {
    not result.has_seen(report) and not result.is_before_cutoff(report)
  }

  claim every name: Text, slot: Text { result.stock(name, slot) == 0 }

  Inbox {}
}

pub fn Inbox.is_new(self, report: Report) -> Bool {
  claim result == not @has_seen(report)

  machine = @machines.get(report.machine) else return true
  machine.is_new(report)
}

pub fn Inbox.apply(edit self, report: Report) -> Verdict {
  claim (result is :duplicate) == (old self).has_seen(report)
  claim (result is :applied) == (old self).accepts(report)
  claim if result is :before_cutoff { identical(self, old self) }
  claim @has_same_cutoffs(old self)

  // A point never becomes a boundary, so what was joined never has to be taken apart.
  claim every name: Text, slot: Text, point: Position? {
    if @is_boundary(name, slot, point) { (old self).is_boundary(name, slot, point) }
  }

  // No report is forgotten, and none is taken for another.
  claim every other: Report {
    @has_seen(other)
      == ((result is :applied and is_same_report(other, report)) or (old self).has_seen(other))
  }

  // A report that's applied changes its own slot and no other, or all of its own machine's if it's
  // an emptying. The rest change none.
  claim every name: Text, slot: Text {
    kept = (old self).slot(name, slot).stocktakes
    @slot(name, slot).stocktakes
      == if result is :applied { stocktakes_with(kept, report, name, slot) } else { kept }
  }

  claim every name: Text, slot: Text, point: Position? {
    if @is_boundary(name, slot, point) {
      @slot(name, slot).changes_after(point)
        == (old self).slot(name, slot).changes_after(point)
          + (if result is :applied { change_to(report, name, slot, point) } else { 0 })
    }
  }

  // So a change is in the count exactly if it's later than the latest stocktake, or there's none.
  claim every name: Text, slot: Text {
    counted_at = (old self).slot(name, slot).stocktakes.latest?.position
    if report.effect is :change(_, _) or result is not :applied {
      @stock(name, slot)
        == (old self).stock(name, slot)
          + (if result is :applied { change_to(report, name, slot, counted_at) } else { 0 })
    }
  }

  // Only a report that names a slot can list it, so an emptying lists none. No slot is dropped.
  claim every name: Text, slot: Text {
    @machine(name).slots.has(slot)
      == ((old self).machine(name).slots.has(slot)
        or (result is :applied and names_slot(report, name, slot)))
  }

  // No other machine changes at all, and a repeat changes no slot, present or to come.
  claim every name: Text {
    if name != report.machine { identical(@machine(name), (old self).machine(name)) }
  }

  claim if result is :duplicate {
    every name: Text, slot: Text { identical(@slot(name, slot), (old self).slot(name, slot)) }
  }

  if @cuts_off(report) and @is_new(report) { return :before_cutoff }
  edit machine = @machines.get_or_insert_by(report.machine, Machine.new)
  if machine.admit(report) { :applied } else { :duplicate }
}

// Applies the reports in order, and returns a verdict for each.
pub fn Inbox.apply_all(edit self, batch: [Report]) -> List<Verdict> {
  claim are_right(result, old self, batch)
  claim @is_after(old self, batch)
  claim @has_same_cutoffs(old self)

  // Sending reports again never moves a count.
  claim if every report in batch { (old self).has_seen(report) } {
    every name: Text, slot: Text { @stock(name, slot) == (old self).stock(name, slot) }
  }

  var verdicts = List<Verdict>()
  for at, report in batch {
    // The prover can find these two by itself, but only after a long search.
    invariant are_right(verdicts, old self, batch[..at])
    invariant @is_after(old self, batch[..at])
    invariant @has_same_cutoffs(old self)

    verdicts.push(@apply(report))
  }

  verdicts
}

// Frees the room that was kept for gaps which have since been filled.
pub fn Inbox.condense(edit self) {
  claim @stands_for(old self)

  for _, edit machine in @machines { machine.condense() }
}

// Puts back a machine that was saved whole. Returns false, and changes nothing, if the inbox
// already has one with that name.
pub fn Inbox.restore(edit self, name: Str, take machine: Machine) -> Bool {
  claim result == not (old @machines).has(name)
  claim if result {
    @machines.get(name) is some(restored) and identical(restored, old machine)
  }

  // The other machines stay as they were.
  claim if result { @has_restored(old self, name, old machine) } else { identical(self, old self) }

  if @machines.has(name) { return false }
  @machines[name] = machine
  true
}
