// What's remembered of one slot's reports.
//
// A stocktake that arrives late has to keep the changes that are later than it, so one total isn't
// enough. But it can only land on a number that hasn't arrived. So the changes in an unbroken run
// of numbers are all on the same side of it, and one subtotal can stand for them.
import bytes { Bytes }
import ./reports { Generation, Position, Quantity }
import ./tracker { Tracker }

pub type Trackers = Map<Generation, Tracker>

// The sum of some changes that no stocktake can come between. `position` is that of one of them.
//
// It has 128 bits, so that no report is refused for the order in which it came: it would take 2^64
// of the largest changes to overflow them.
pub data Subtotal { position: Position, amount: i128 }

pub data Stocktake { position: Position, quantity: Quantity }

// The count starts from a slot's latest stocktake, and the audit compares that with the one before
// it. No earlier one can ever matter again.
pub data Stocktakes { latest: Stocktake? = none, previous: Stocktake? = none }

// The subtotals are in no particular order.
pub type Slot {
  pub readonly stocktakes: Stocktakes = Stocktakes {},
  pub readonly subtotals: List<Subtotal> = [],
}

pub Slot is Bytes

pub fn Slot.new(stocktakes: Stocktakes) -> Slot { Slot { stocktakes } }
pub fn Slot.of(subtotal: Subtotal) -> Slot { Slot { subtotals: [subtotal] } }

// With no point, every position is later.
pub fn is_later(position: Position, point: Position?) -> Bool {
  claim result
    == (point is not some(earlier)
      or position.generation > earlier.generation
      or (position.generation == earlier.generation and position.sequence > earlier.sequence))

  if point is some(start) { start < position } else { true }
}

pub spec fn has_arrived(position: Position, trackers: Trackers) -> Bool {
  trackers.get(position.generation) is some(tracker) and tracker.has_seen(position.sequence)
}

// True of each point that a count may ever have to start from: the very start, a number that hasn't
// arrived, and the two stocktakes. No subtotal has changes from both sides of one.
pub spec fn Slot.is_boundary(self, point: Position?, trackers: Trackers) -> Bool {
  position = point else return true
  not has_arrived(position, trackers)
    or point == @stocktakes.latest?.position
    or point == @stocktakes.previous?.position
}

spec fn total_after(subtotals: [Subtotal], point: Position?) -> Int {
  subtotals.sum(subtotal => if is_later(subtotal.position, point) { subtotal.amount } else { 0 })
}

pub spec fn Slot.changes_after(self, point: Position?) -> Int { total_after(@subtotals, point) }

pub spec fn Slot.stock(self) -> Int {
  (@stocktakes.latest?.quantity else 0) + @changes_after(@stocktakes.latest?.position)
}

pub spec fn Slot.discrepancy(self) -> Int {
  latest = @stocktakes.latest else return 0
  between = @changes_after(@stocktakes.previous?.position) - @changes_after(latest.position)
  latest.quantity - ((@stocktakes.previous?.quantity else 0) + between)
}

// Returns the latest two of these and `added`.
pub fn Stocktakes.including(self, added: Stocktake) -> Stocktakes {
  if is_later(added.position, @latest?.position) {
    Stocktakes { latest: added, previous: @latest }
  } else if is_later(added.position, @previous?.position) {
    Stocktakes { latest: @latest, previous: added }
  } else {
    self
  }
}

pub fn Slot.take_stock(edit self, stocktake: Stocktake) {
  @stocktakes = @stocktakes.including(stocktake)
}

fn Slot.sum_after(self, point: Position?) -> i128 {
  @subtotals.sum(subtotal => if is_later(subtotal.position, point) { subtotal.amount } else { 0 })
}

// Returns what the count would be if `start` were the latest stocktake.
fn Slot.count_from(self, start: Stocktake?) -> i128 {
  (start?.quantity else 0) + @sum_after(start?.position)
}

pub fn Slot.count(self) -> i128 {
  claim result == @stock()

  @count_from(@stocktakes.latest)
}

// Returns the latest stocktake less the count that the reports before it give. The changes that
// are later than it are in both of these counts, and so cancel out.
pub fn Slot.off(self) -> i128 {
  require @stocktakes.latest is not none
  claim result == @discrepancy()

  @count() - @count_from(@stocktakes.previous)
}

fn is_between(stocktake: Stocktake?, low: Position, high: Position) -> Bool {
  stocktake is some(taken) and low <= taken.position < high
}

// True if no stocktake that matters is between these two changes, and none can arrive there.
fn Slot.can_join(self, a: Position, b: Position, trackers: Trackers) -> Bool {
  claim if result {
    every point: Position? {
      if @is_boundary(point, trackers) { is_later(a, point) == is_later(b, point) }
    }
  }

  (low, high) = if a < b { (a, b) } else { (b, a) }
  low.generation == high.generation
    and not is_between(@stocktakes.latest, low, high)
    and not is_between(@stocktakes.previous, low, high)
    and trackers.get(low.generation) is some(tracker)
    and tracker.is_unbroken(low.sequence, high.sequence)
}

// Adds a change, or a subtotal of them, whose number `trackers` already has. It's only joined to
// the last subtotal, which is enough for reports that come in order. `condense` does the rest.
pub fn Slot.add(edit self, added: Subtotal, trackers: Trackers) {
  claim @stocktakes == old @stocktakes
  claim every point: Position? {
    if @is_boundary(point, trackers) {
      @changes_after(point)
        == (old self).changes_after(point)
          + (if is_later(added.position, point) { added.amount } else { 0 })
    }
  }

  if @subtotals.last() is some(last) and @can_join(last.position, added.position, trackers) {
    @subtotals[@subtotals.size - 1].amount += added.amount
  } else {
    @subtotals.push(added)
  }
}

// True if no count or audit can tell this from `start`, whatever arrives later.
pub spec fn Slot.stands_for(self, start: Slot, trackers: Trackers) -> Bool {
  @stocktakes == start.stocktakes and every point: Position? {
    if @is_boundary(point, trackers) { @changes_after(point) == start.changes_after(point) }
  }
}

// Joins the subtotals that stragglers and earlier stocktakes have left apart. Afterwards there's
// one at most for each unbroken run, and one more for each of the two stocktakes.
pub fn Slot.condense(edit self, trackers: Trackers) {
  claim @stands_for(old self, trackers)

  var scattered = replace(edit @subtotals, [])
  scattered.sort_by(subtotal => subtotal.position)
  for at, subtotal in scattered {
    invariant every point: Position? {
      if @is_boundary(point, trackers) {
        @changes_after(point) == total_after(scattered[..at], point)
      }
    }

    @add(subtotal, trackers)
  }
}
