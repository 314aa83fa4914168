// With so few numbers, generated arrivals often repeat and fill each other's gaps.
type Small = Int where 1 <= it <= 12

fn tracker_after(numbers: [Sequence]) -> Tracker {
  var tracker = Tracker.new()
  for number in numbers { _ = tracker.admit(number) }
  tracker
}

test "a straggler splits, shrinks or closes its gap" {
  expect tracker_after([6]).gaps() == [Gap { first: 1, last: 5 }]
  expect tracker_after([6, 3]).gaps() == [Gap { first: 1, last: 2 }, Gap { first: 4, last: 5 }]
  expect tracker_after([6, 1, 5]).gaps() == [Gap { first: 2, last: 4 }]
  expect tracker_after([3, 1, 2]).gaps().is_empty()
}

test "the largest number leaves one gap" {
  top = Int.max_value()
  var tracker = tracker_after([top])
  expect tracker.gaps() == [Gap { first: 1, last: top - 1 }]
  expect not tracker.admit(top)
  expect tracker.admit(top - 1)
  expect tracker.watermark == top
}

test "a tracker agrees with a plain set" (numbers: List<Small>) {
  var tracker = Tracker.new(), seen = Set<Int>(), highest = 0
  for number in numbers {
    expect tracker.is_new(number) == not seen.has(number)
    expect tracker.admit(number) == not seen.has(number)
    seen.add(number)
    highest = max(highest, number)

    var expected = List<Gap>()
    for absent in 1..highest {
      if seen.has(absent) { continue }
      if absent == 1 or seen.has(absent - 1) {
        expected.push(Gap { first: absent, last: absent })
      } else {
        expected[expected.size - 1].last = absent
      }
    }

    expect tracker.watermark == highest
    expect tracker.gaps() == expected
  }
}

test "a run is unbroken if each of its numbers has arrived" (numbers: List<Small>) {
  tracker = tracker_after(numbers.map(number => Sequence(number)))
  for first in 1..=13 {
    var has_all = true
    for last in first..=13 {
      has_all = has_all and numbers.any(number => number == last)
      expect tracker.is_unbroken(first, last) == has_all
    }
  }
}

test "a saved tracker comes back the same" (numbers: List<Small>) {
  original = tracker_after(numbers.map(number => Sequence(number)))
  restored = restore(original.stand_in()) else panic("it was refused")
  expect restored.watermark == original.watermark and restored.gaps() == original.gaps()
}

test "saved gaps that are backwards, out of range, out of order or touching are refused" {
  (first, last) = each((7, 6), (6, 9), (1, 1), (4, 6), (5, 6))
  gaps: List<Gap> = [Gap { first: 3, last: 4 }, Gap { first, last }]
  expect restore(Saved { watermark: 9, gaps }) is none
}
