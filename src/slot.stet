// What's remembered of one slot's reports.
//
// A stocktake that arrives late has to keep the changes that are later than it, so one total isn't
// enough. But it can only land on a number that hasn't arrived. So the changes in an unbroken run
// of numbers are all on the same side of it, and one subtotal can stand for them.
import bytes { Bytes }
import ./reports { Generation, Position }
import ./tracker { Tracker }

pub type Trackers = Map<Generation, Tracker>

// The sum of some changes that no stocktake can come between. `position` is that of one of them.
//
// It has 128 bits, so that no report is refused for the order in which it came: it would take 2^64
// of the largest changes to overflow them.
pub data Subtotal { position: Position, amount: i128 }

// The subtotals are in no particular order.
pub type Slot { pub readonly subtotals: List<Subtotal> = [] }
pub Slot is Bytes

pub fn Slot.new() -> Slot { Slot {} }
pub fn Slot.of(subtotal: Subtotal) -> Slot { Slot { subtotals: [subtotal] } }

// Adds up the changes that are later than `point`, or all of them if it's none.
fn Slot.sum_after(self, point: Position?) -> i128 {
  @subtotals.sum(subtotal => if is_later(subtotal.position, point) { subtotal.amount } else { 0 })
}

pub fn is_later(position: Position, point: Position?) -> Bool {
  if point is some(start) { start < position } else { true }
}

pub fn Slot.count(self) -> i128 { @sum_after(none) }

fn is_one_run(low: Position, high: Position, trackers: Trackers) -> Bool {
  require low <= high

  low.generation == high.generation
    and trackers.get(low.generation) is some(tracker)
    and tracker.is_unbroken(low.sequence, high.sequence)
}

// Adds a change, or a subtotal of them, whose number `trackers` already has. It's only joined to
// the last subtotal, which is enough for reports that come in order. `condense` does the rest.
pub fn Slot.add(edit self, added: Subtotal, trackers: Trackers) {
  if @subtotals.last() is some(last) {
    low = min(last.position, added.position)
    high = max(last.position, added.position)
    if is_one_run(low, high, trackers) {
      @subtotals[@subtotals.size - 1].amount += added.amount
      return
    }
  }

  @subtotals.push(added)
}

// Joins the subtotals that stragglers have left apart, so that each unbroken run has one at most.
pub fn Slot.condense(edit self, trackers: Trackers) {
  var scattered = replace(edit @subtotals, [])
  scattered.sort_by(subtotal => subtotal.position)
  for subtotal in scattered { @add(subtotal, trackers) }
}
