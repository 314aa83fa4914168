import ./samples { Sample }

// One slot, with the trackers that its machine would keep.
type Fixture { slot: Slot = Slot.new(Stocktakes {}), trackers: Trackers = Map() }

// Returns false if the number has arrived before.
fn Fixture.admit(edit self, position: Position) -> Bool {
  @trackers.get_or_insert(position.generation, Tracker.new()).admit(position.sequence)
}

fn Fixture.change(edit self, position: Position, amount: Int) {
  if @admit(position) { @slot.add(Subtotal { position, amount }, @trackers) }
}

fn Fixture.take_stock(edit self, position: Position, quantity: Quantity) {
  if @admit(position) { @slot.take_stock(Stocktake { position, quantity }) }
}

fn Fixture.amounts(self) -> List<i128> { @slot.subtotals.map(subtotal => subtotal.amount) }

fn at(generation: Generation, sequence: tracker.Sequence) -> Position {
  Position { generation, sequence }
}

test "an unbroken run takes one subtotal, whether it comes forwards or backwards" {
  var fixture = Fixture {}
  is_forwards = each(true, false)
  for step in 1..=100 {
    fixture.change(at(1, if is_forwards { step } else { 101 - step }), 2)
  }

  expect fixture.amounts() == [200]
}

test "changes stay apart across a gap or a reset, until the gap is filled" {
  var fixture = Fixture {}
  fixture.change(at(1, 3), 1)
  fixture.change(at(2, 1), 2)
  fixture.change(at(1, 1), 4)
  fixture.slot.condense(fixture.trackers)
  expect fixture.amounts() == [4, 1, 2]

  expect fixture.admit(at(1, 2))  // Another slot's report fills the gap.
  fixture.slot.condense(fixture.trackers)
  expect fixture.amounts() == [5, 2]
}

test "the changes after any missing number still add up" (steps: List<(Sample, Bool)>) {
  var fixture = Fixture {}, accepted = List<(Position, Int)>()
  for (sample, condenses) in steps {
    position = at(sample.generation, sample.sequence)
    match sample.effect {
      :change(change) => {
        if accepted.all(other => other.0 != position) { accepted.push((position, change)) }
        fixture.change(position, change)
      }
      :stocktake(quantity) => {
        accepted.push((position, 0))
        fixture.take_stock(position, quantity)
      }
      :emptied => {
        accepted.push((position, 0))
        fixture.take_stock(position, 0)
      }
    }

    if condenses { fixture.slot.condense(fixture.trackers) }
  }

  expect fixture.slot.sum_after(none) == accepted.sum(other => other.1)
  for generation in 0..=2 {
    for sequence in 1..=9 {
      point = at(generation, sequence)
      if accepted.any(other => other.0 == point) { continue }
      expect fixture.slot.sum_after(point)
        == accepted.filter(other => other.0 > point).sum(other => other.1)
    }
  }
}

test "a late stocktake keeps the later changes, and a straggler only changes how far it's off" {
  var fixture = Fixture {}
  fixture.change(at(1, 1), 10)
  fixture.change(at(1, 5), -1)
  fixture.change(at(2, 1), -2)
  fixture.slot.condense(fixture.trackers)
  fixture.take_stock(at(1, 4), 6)
  expect fixture.slot.count() == 3 and fixture.slot.off() == -4

  fixture.change(at(1, 3), -3)
  expect fixture.slot.count() == 3 and fixture.slot.off() == -1
  fixture.take_stock(at(1, 2), 8)
  expect fixture.slot.count() == 3 and fixture.slot.off() == 1
  fixture.take_stock(at(0, 1), 99)
  expect fixture.slot.count() == 3 and fixture.slot.off() == 1
}

test "only the last two stocktakes keep changes apart" {
  var fixture = Fixture {}
  for turn in 1..=100 {
    fixture.take_stock(at(1, 2 * turn - 1), 50)
    fixture.change(at(1, 2 * turn), turn)
  }

  fixture.slot.condense(fixture.trackers)
  expect fixture.amounts() == [4851, 99, 100]
  expect fixture.slot.count() == 150 and fixture.slot.off() == -99
}
