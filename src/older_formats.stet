// What earlier versions saved, and how each part of it reaches today's form.
//
//     The version          Its reports               Its snapshots
//     before stocktakes    ReportBeforeStocktakes    MachineBeforeStocktakes
//     before emptyings     ReportBeforeEmptyings     Machine, whose `emptyings` then read as none
//     of today             Report                    Machine
//
// Each old type has an `upgraded`, which gives today's type in one step. The decoder calls that by
// way of the `upgrade` of Report or of Machine, whose `version = 2` counts the layouts of that one
// type, and not the versions above. A batch from before stocktakes is the exception. It's a case of
// its own in the store's Record, since replaying it also raises each machine's cutoff.
import bytes { Bytes }
import ./machine { Machine }
import ./reports { Effect, Generation, Position, Quantity, Report }
import ./slot { Slot, Subtotal, Trackers, has_arrived, is_later }
import ./tracker { Sequence, Tracker }

// Before stocktakes

pub data ReportBeforeStocktakes {
  machine: Text,
  generation: Generation,
  sequence: Sequence,
  slot: Text,
  change: Int,
}

pub fn ReportBeforeStocktakes.upgraded(self) -> Report {
  Report {
    machine: @machine,
    generation: @generation,
    sequence: @sequence,
    effect: :change(@slot, @change),
  }
}

pub data MachineBeforeStocktakes {
  trackers: Map<Generation, Tracker> = Map(),
  counts: Map<Text, i128> = Map(),
}

pub MachineBeforeStocktakes is Bytes

// The old snapshot doesn't say where a slot's changes were, so they all go at the very start,
// which is earlier than any stocktake that can be applied.
pub fn MachineBeforeStocktakes.upgraded(take self) -> Machine {
  start = Position { generation: 0, sequence: 1 }
  var slots = Map<Text, Slot>()
  for name, count in @counts {
    slots[name] = Slot.of(Subtotal { position: start, amount: count })
  }

  cutoff = last_seen(@trackers)
  Machine.of(@trackers, slots, cutoff)
}

// True if `machine` has this snapshot's gaps and counts, and its last report for a cutoff.
pub spec fn MachineBeforeStocktakes.is_kept_by(self, machine: Machine) -> Bool {
  identical(machine.trackers, @trackers)
    and machine.cutoff == last_seen(@trackers)
    and every slot: Text { machine.slot(slot).stock() == (@counts.get(slot) else 0) }
}

fn last_seen(trackers: Trackers) -> Position? {
  claim if result is some(position) { has_arrived(position, trackers) }
  claim every position: Position {
    if has_arrived(position, trackers) { not is_later(position, result) }
  }

  var last: Position? = none
  for generation, tracker in trackers {
    invariant every position: Position {
      if has_arrived(position, trackers) and not _rest.has(position.generation) {
        not is_later(position, last)
      }
    }

    sequence = Sequence.of(tracker.watermark) else continue
    position = Position { generation, sequence }
    if is_later(position, last) { last = position }
  }

  last
}

// Before emptyings

// Every report had a slot.
pub data ReportBeforeEmptyings {
  machine: Text,
  generation: Generation,
  sequence: Sequence,
  slot: Text,
  effect: EffectBeforeEmptyings,
}

pub ReportBeforeEmptyings is Bytes

pub type EffectBeforeEmptyings = change(Int) | stocktake(Quantity)

pub fn ReportBeforeEmptyings.upgraded(take self) -> Report {
  effect: Effect = match @effect {
    :change(amount) => :change(@slot, amount)
    :stocktake(quantity) => :stocktake(@slot, quantity)
  }

  Report { machine: @machine, generation: @generation, sequence: @sequence, effect }
}
