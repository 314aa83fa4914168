// Proves that an inbox's counts follow from all the reports that it has ever received, though it
// only keeps subtotals and two stocktakes for each slot. None of this is compiled.
import ./inbox { Inbox, change_to, stocktakes_with_all }
import ./reports { Position, Report }
import ./slot { Stocktake, Stocktakes, is_later }

// An emptying is a stocktake of 0 for every slot of its machine.
spec fn stocktake_in(report: Report, name: Text, slot: Text) -> Stocktake? {
  if report.machine != name { return none }
  if report.effect is :emptied {
    return Stocktake { position: report.position(), quantity: 0 }
  }

  :stocktake(counted, quantity) = report.effect else return none
  if counted != slot { return none }
  Stocktake { position: report.position(), quantity }
}

// True if `kept` is the latest stocktake of this slot in `applied` that's earlier than `limit`, or
// is none because there's no such stocktake. With no limit, it's the latest of all.
spec fn is_latest(
  kept: Stocktake?,
  applied: [Report],
  name: Text,
  slot: Text,
  limit: Position?,
) -> Bool {
  is_one = kept is not some(found)
    or (is_earlier(found.position, limit)
      and any report in applied { stocktake_in(report, name, slot) == found })
  is_one and every report in applied {
    if stocktake_in(report, name, slot) is not none and is_earlier(report.position(), limit) {
      not is_later(report.position(), kept?.position)
    }
  }
}

spec fn is_earlier(position: Position, limit: Position?) -> Bool {
  limit is not some(end) or position < end
}

spec fn are_latest_two(kept: Stocktakes, applied: [Report], name: Text, slot: Text) -> Bool {
  is_latest(kept.latest, applied, name, slot, none)
    and is_latest(kept.previous, applied, name, slot, kept.latest?.position)
}

proof fn first_copies_have_arrived(start: Inbox, batch: [Report]) {
  claim every report in start.first_copies(batch) { batch.has(report) and start.accepts(report) }

  if not batch.is_empty() { first_copies_have_arrived(start, batch[..batch.size - 1]) }
}

proof fn keeps_the_latest_two(start: Inbox, batch: [Report], name: Text, slot: Text) {
  claim are_latest_two(
    stocktakes_with_all(Stocktakes {}, start.first_copies(batch), name, slot),
    start.first_copies(batch),
    name,
    slot,
  )

  if not batch.is_empty() {
    keeps_the_latest_two(start, batch[..batch.size - 1], name, slot)
    first_copies_have_arrived(start, batch[..batch.size - 1])
  }
}

spec fn count_from(start: Stocktake?, applied: [Report], name: Text, slot: Text) -> Int {
  (start?.quantity else 0) + applied.sum(report => change_to(report, name, slot, start?.position))
}

// A slot's count is its latest stocktake plus the first copy of each change that's later than that.
// Nothing here depends on the order of the first copies.
pub proof fn counts_follow_the_reports(state: Inbox, received: [Report], name: Text, slot: Text) {
  require state.is_after(Inbox.new(), received)

  spec applied = Inbox.new().first_copies(received)
  spec kept = state.slot(name, slot).stocktakes
  claim are_latest_two(kept, applied, name, slot)
  claim state.stock(name, slot) == count_from(kept.latest, applied, name, slot)

  // The audit's `off` leaves out the changes that are later than the latest stocktake.
  claim if kept.latest is some(latest) {
    later = applied.sum(report => change_to(report, name, slot, latest.position))
    state.slot(name, slot).discrepancy()
      == latest.quantity - (count_from(kept.previous, applied, name, slot) - later)
  }

  keeps_the_latest_two(Inbox.new(), received, name, slot)
}

proof fn first_copies_join(start: Inbox, middle: Inbox, first: [Report], second: [Report]) {
  require middle.is_after(start, first) and middle.has_same_cutoffs(start)
  claim start.first_copies(first + second)
    == start.first_copies(first) + middle.first_copies(second)

  if not second.is_empty() {
    first_copies_join(start, middle, first, second[..second.size - 1])
  }
}

proof fn stocktakes_join(
  kept: Stocktakes,
  first: [Report],
  second: [Report],
  name: Text,
  slot: Text,
) {
  claim stocktakes_with_all(kept, first + second, name, slot)
    == stocktakes_with_all(stocktakes_with_all(kept, first, name, slot), second, name, slot)

  if not second.is_empty() {
    stocktakes_join(kept, first, second[..second.size - 1], name, slot)
  }
}

// Batches and compactions, one after another, come to the same as one long batch.
pub proof fn steps_add_up(
  start: Inbox,
  middle: Inbox,
  end: Inbox,
  first: [Report],
  second: [Report],
) {
  require middle.is_after(start, first) and middle.has_same_cutoffs(start)
  require end.is_after(middle, second)
  claim end.is_after(start, first + second)

  first_copies_join(start, middle, first, second)
  prove every name: Text, slot: Text {
    end.slot(name, slot).stocktakes == stocktakes_with_all(
      start.slot(name, slot).stocktakes,
      start.first_copies(first + second),
      name,
      slot,
    )
  } by {
    stocktakes_join(
      start.slot(name, slot).stocktakes,
      start.first_copies(first),
      middle.first_copies(second),
      name,
      slot,
    )
  }

  prove every name: Text, slot: Text, point: Position? {
    if end.is_boundary(name, slot, point) { middle.is_boundary(name, slot, point) }
  } by {
    stocktakes_land_on_boundaries(middle, second, name, slot)
    if point is some(Position { generation, sequence }) {
      spec report = Report { machine: name, generation, sequence, effect: :change(slot, 0) }
      prove if middle.has_seen(report) { end.has_seen(report) }
    }
  }
}

proof fn stocktakes_land_on_boundaries(start: Inbox, batch: [Report], name: Text, slot: Text) {
  spec kept =
    stocktakes_with_all(start.slot(name, slot).stocktakes, start.first_copies(batch), name, slot)
  claim start.is_boundary(name, slot, kept.latest?.position)
  claim start.is_boundary(name, slot, kept.previous?.position)

  if not batch.is_empty() {
    stocktakes_land_on_boundaries(start, batch[..batch.size - 1], name, slot)
  }
}
