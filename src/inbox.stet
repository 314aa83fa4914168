// The stock counts and the duplicate tracking, which only ever change together.
import bytes { Bytes }
import ./reports { Generation, Position, Report }
import ./slot { Slot, Subtotal, Trackers, is_later }
import ./tracker { Sequence, Tracker }

// Trackers of old generations are kept for good, since a straggler can be any age.
pub type Machine {
  pub readonly trackers: Trackers = Map(),
  pub readonly slots: Map<Text, Slot> = Map(),
  // The latest report that a version without stocktakes saved. It kept no history up to there.
  pub readonly last_older: Position? = none,
}

pub Machine is Bytes {
  is_saved = true
  version = 2

  // The old snapshot doesn't say where a slot's changes were, so they all go at the very start,
  // which is earlier than any stocktake that can be applied.
  fn upgrade(take old: MachineV1) -> Machine {
    start = Position { generation: 0, sequence: 1 }
    var slots = Map<Text, Slot>()
    for name, count in old.counts {
      slots[name] = Slot.of(Subtotal { position: start, amount: count })
    }

    Machine { last_older: last_seen(old.trackers), trackers: old.trackers, slots }
  }
}

fn last_seen(trackers: Trackers) -> Position? {
  var last: Position? = none
  for generation, tracker in trackers {
    sequence = Sequence.of(tracker.watermark) else continue
    position = Position { generation, sequence }
    if is_later(position, last) { last = position }
  }

  last
}

// A machine as it was saved before there were stocktakes.
data MachineV1 { trackers: Map<Generation, Tracker> = Map(), counts: Map<Text, i128> = Map() }
pub MachineV1 is Bytes

pub type Inbox { pub readonly machines: Map<Text, Machine> = Map() }

pub type Verdict = applied | duplicate

pub spec fn is_same_report(a: Report, b: Report) -> Bool {
  a.machine == b.machine and a.generation == b.generation and a.sequence == b.sequence
}

pub spec fn Machine.has_seen(self, report: Report) -> Bool {
  @trackers.get(report.generation) is some(tracker) and tracker.has_seen(report.sequence)
}

pub spec fn Machine.stock(self, slot: Text) -> Int {
  kept = @slots.get(slot) else return 0
  kept.subtotals.sum(subtotal => subtotal.amount)
}

pub spec fn Inbox.has_seen(self, report: Report) -> Bool {
  @machines.get(report.machine) is some(machine) and machine.has_seen(report)
}

pub spec fn Inbox.stock(self, name: Text, slot: Text) -> Int {
  machine = @machines.get(name) else return 0
  machine.stock(slot)
}

spec fn change_to(report: Report, name: Text, slot: Text) -> Int {
  if report.machine == name and report.slot == slot { report.change } else { 0 }
}

pub fn Inbox.new() -> Inbox {
  claim every report: Report { not result.has_seen(report) }
  claim every name: Text, slot: Text { result.stock(name, slot) == 0 }

  Inbox {}
}

pub fn Inbox.is_new(self, report: Report) -> Bool {
  claim result == not @has_seen(report)

  machine = @machines.get(report.machine) else return true
  tracker = machine.trackers.get(report.generation) else return true
  tracker.is_new(report.sequence)
}

pub fn Inbox.apply(edit self, report: Report) -> Verdict {
  claim (result is :duplicate) == (old self).has_seen(report)

  // No report is forgotten, and none is taken for another.
  claim every other: Report {
    @has_seen(other) == (is_same_report(other, report) or (old self).has_seen(other))
  }

  // A new report changes its own slot and no other, and a duplicate changes none.
  claim every name: Text, slot: Text {
    @stock(name, slot)
      == (old self).stock(name, slot)
        + (if result is :applied { change_to(report, name, slot) } else { 0 })
  }

  edit machine = @machines.get_or_insert(report.machine, Machine {})
  edit tracker = machine.trackers.get_or_insert(report.generation, Tracker.new())
  if not tracker.admit(report.sequence) { return :duplicate }
  edit slot = machine.slots.get_or_insert(report.slot, Slot.new())
  slot.add(Subtotal { position: report.position(), amount: report.change }, machine.trackers)
  :applied
}

// What `batch` should add to a slot: the change of the first copy of each report that's not in
// `start`.
spec fn total_of_new(start: Inbox, batch: [Report], name: Text, slot: Text) -> Int {
  last = batch.last() else return 0
  earlier = batch[..batch.size - 1]
  is_repeat = start.has_seen(last) or any other in earlier { is_same_report(other, last) }
  total_of_new(start, earlier, name, slot)
    + (if is_repeat { 0 } else { change_to(last, name, slot) })
}

// True if this is `start` after `batch` has arrived: it has seen those reports and no others, and
// each of them has changed stock exactly once.
pub spec fn Inbox.is_after(self, start: Inbox, batch: [Report]) -> Bool {
  is_tracked = every report: Report {
    @has_seen(report)
      == (start.has_seen(report) or any other in batch { is_same_report(other, report) })
  }

  is_counted = every name: Text, slot: Text {
    @stock(name, slot) == start.stock(name, slot) + total_of_new(start, batch, name, slot)
  }

  is_tracked and is_counted
}

pub spec fn Inbox.new_in(self, batch: [Report]) -> [Report] {
  batch.filter(report => not @has_seen(report))
}

pub proof fn only_new_reports_matter(start: Inbox, batch: [Report]) {
  claim every name: Text, slot: Text {
    total_of_new(start, start.new_in(batch), name, slot) == total_of_new(start, batch, name, slot)
  }

  if not batch.is_empty() { only_new_reports_matter(start, batch[..batch.size - 1]) }
}

// True if each report is called a duplicate exactly when it's in `start` or earlier in `batch`.
pub spec fn are_right(verdicts: [Verdict], start: Inbox, batch: [Report]) -> Bool {
  verdicts.size == batch.size and every at, report in batch {
    (verdicts[at] is :duplicate)
      == (start.has_seen(report) or any other in batch[..at] { is_same_report(other, report) })
  }
}

// Applies the reports in order, and returns a verdict for each.
pub fn Inbox.apply_all(edit self, batch: [Report]) -> List<Verdict> {
  claim are_right(result, old self, batch)
  claim @is_after(old self, batch)

  // Sending reports again never moves a count.
  claim if every report in batch { (old self).has_seen(report) } {
    every name: Text, slot: Text { @stock(name, slot) == (old self).stock(name, slot) }
  }

  var verdicts = List<Verdict>()
  for at, report in batch {
    // The prover can find these two by itself, but only after a long search.
    invariant are_right(verdicts, old self, batch[..at])
    invariant @is_after(old self, batch[..at])

    verdicts.push(@apply(report))
  }

  verdicts
}

// Records that a version without stocktakes saved these reports, which have been applied.
pub fn Inbox.mark_as_older(edit self, batch: [Report]) {
  for report in batch {
    edit machine = @machines.get(report.machine) else panic("the report has been applied")
    if is_later(report.position(), machine.last_older) { machine.last_older = report.position() }
  }
}

// Frees the room that was kept for gaps which have since been filled.
pub fn Inbox.condense(edit self) {
  claim @is_after(old self, [])

  for _, edit machine in @machines {
    for _, edit slot in machine.slots { slot.condense(machine.trackers) }
  }
}

// True if this is `start` with the counts and the tracking of `machine` under `name`.
pub spec fn Inbox.has_restored(self, start: Inbox, name: Str, machine: Machine) -> Bool {
  is_tracked = every report: Report {
    @has_seen(report)
      == if report.machine == name { machine.has_seen(report) } else { start.has_seen(report) }
  }

  is_counted = every other: Text, slot: Text {
    @stock(other, slot)
      == if other == name { machine.stock(slot) } else { start.stock(other, slot) }
  }

  is_tracked and is_counted
}

// Puts back a machine that was saved whole. Returns false, and changes nothing, if the inbox
// already has one with that name.
pub fn Inbox.restore(edit self, name: Str, take machine: Machine) -> Bool {
  claim result == not (old @machines).has(name)
  claim if result {
    @machines.get(name) is some(restored) and identical(restored, old machine)
  }

  claim every report: Report {
    if (old self).has_seen(report) { @has_seen(report) }
  }

  // The other machines stay as they were.
  claim if result { @has_restored(old self, name, old machine) } else { identical(self, old self) }

  if @machines.has(name) { return false }
  @machines[name] = machine
  true
}
