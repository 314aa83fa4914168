// One machine's stock counts and duplicate tracking, which only ever change together.
import bytes { Bytes }
import ./older_formats { MachineBeforeStocktakes }
import ./reports { Position, Report }
import ./slot { Slot, Stocktake, Stocktakes, Subtotal, Trackers, has_arrived, is_later }
import ./tracker { Tracker }

// Trackers of old generations are kept for good, since a straggler can be any age.
pub type Machine {
  pub readonly trackers: Trackers = Map(),
  pub readonly slots: Map<Text, Slot> = Map(),
  // The latest report that a version without stocktakes saved (inbox/cutoff.stet).
  pub readonly cutoff: Position? = none,
  // The last two emptyings. A new slot starts with them, since its reports may have been delayed.
  pub readonly emptyings: Stocktakes = Stocktakes {},
}

pub Machine is Bytes {
  is_saved = true
  version = 2
  cutoff as "last_older"

  fn upgrade(take saved: MachineBeforeStocktakes) -> Machine {
    claim (old saved).is_kept_by(result)

    saved.upgraded()
  }
}

pub fn Machine.new() -> Machine { Machine {} }

pub fn Machine.of(
  take trackers: Trackers,
  take slots: Map<Text, Slot>,
  cutoff: Position?,
) -> Machine {
  Machine { trackers, slots, cutoff }
}

pub spec fn Machine.has_seen(self, report: Report) -> Bool {
  has_arrived(report.position(), @trackers)
}

pub spec fn Machine.slot(self, slot: Text) -> Slot { @slots.get(slot) else Slot.new(@emptyings) }

pub fn Machine.is_new(self, report: Report) -> Bool {
  tracker = @trackers.get(report.generation) else return true
  tracker.is_new(report.sequence)
}

fn Machine.empty(edit self, position: Position) {
  claim every slot: Text {
    before = (old self).slot(slot)
    @slots.has(slot) == (old @slots).has(slot)
      and @slot(slot).subtotals == before.subtotals
      and @slot(slot).stocktakes == before.stocktakes.including(Stocktake { position, quantity: 0 })
  }

  emptying = Stocktake { position, quantity: 0 }
  @emptyings = @emptyings.including(emptying)
  for _, edit slot in @slots { slot.take_stock(emptying) }
}

// Applies the report, or returns false if its number has arrived before. Inbox.apply's claims say
// what that does.
pub fn Machine.admit(edit self, report: Report) -> Bool {
  edit tracker = @trackers.get_or_insert_by(report.generation, Tracker.new)
  if not tracker.admit(report.sequence) { return false }

  position = report.position()
  match report.effect {
    :change(name, amount) => {
      edit slot = @slots.get_or_insert_by(name, () => Slot.new(@emptyings))
      slot.add(Subtotal { position, amount }, @trackers)
    }
    :stocktake(name, quantity) => {
      edit slot = @slots.get_or_insert_by(name, () => Slot.new(@emptyings))
      slot.take_stock(Stocktake { position, quantity })
    }
    :emptied => @empty(position)
  }

  true
}

pub fn Machine.raise_cutoff(edit self, position: Position) {
  if is_later(position, @cutoff) { @cutoff = position }
}

pub spec fn Machine.stands_for(self, start: Machine) -> Bool {
  identical(@trackers, start.trackers)
    and @cutoff == start.cutoff
    and @slots.keys() == start.slots.keys()
    and every slot: Text { @slot(slot).stands_for(start.slot(slot), @trackers) }
}

pub fn Machine.condense(edit self) {
  claim @stands_for(old self)

  for _, edit slot in @slots { slot.condense(@trackers) }
}
