// Tracks which sequence numbers have arrived from one generation of one machine.
import sorted

pub type Sequence = Int where it >= 1
pub type Watermark = Int where it >= 0  // It's 0 until a number arrives.

// A run of missing numbers, which includes both of its ends.
pub data Gap { first: Int, last: Int }

// `missing` maps each gap's last number to its first. Whole runs are kept, so a jump of a billion
// costs no more than a jump of two.
pub type Tracker { pub readonly watermark: Watermark, missing: sorted.SortedMap<Int, Int> }
  claim @missing.is_valid()

  // Every gap is below the watermark.
  claim every gap in @missing.entries() { 1 <= gap.value <= gap.key < @watermark }

  // Gaps neither overlap nor touch.
  claim every low in @missing.entries() {
    every high in @missing.entries() {
      if low.key < high.key { low.key + 1 < high.value }
    }
  }

pub spec fn Tracker.has_seen(self, number: Int) -> Bool {
  1 <= number <= @watermark
    and every gap in @missing.entries() { not (gap.value <= number <= gap.key) }
}

pub fn Tracker.new() -> Tracker {
  claim every number: Int { not result.has_seen(number) }

  Tracker { watermark: 0, missing: sorted.SortedMap.new() }
}

fn Tracker.gap_around(self, number: Int) -> Gap? {
  claim if result is some(gap) {
    gap.first <= number <= gap.last and @missing.get(gap.last) == gap.first
  } else {
    every gap in @missing.entries() { not (gap.value <= number <= gap.key) }
  }

  var later = @missing.iter().at_least(number)
  next = try later.next()
  if next.value <= number { Gap { first: next.value, last: next.key } } else { none }
}

pub fn Tracker.is_new(self, number: Sequence) -> Bool {
  claim result == not @has_seen(number)

  number > @watermark or @gap_around(number) is not none
}

// Records that `number` has arrived, and returns whether this is the first time.
pub fn Tracker.admit(edit self, number: Sequence) -> Bool {
  claim result == not (old self).has_seen(number)
  claim every other: Int {
    @has_seen(other) == (other == number or (old self).has_seen(other))
  }

  claim @watermark == max(old @watermark, number)

  if number > @watermark {
    if number - 1 > @watermark { _ = @missing.put(number - 1, @watermark + 1) }
    @watermark = number
    return true
  }

  gap = @gap_around(number) else return false
  _ = @missing.remove(gap.last)
  if gap.first < number { _ = @missing.put(number - 1, gap.first) }
  if number < gap.last { _ = @missing.put(gap.last, number + 1) }
  true
}

// Returns the gaps in ascending order.
pub fn Tracker.gaps(self) -> List<Gap> {
  claim every number: Int {
    (any gap in result { gap.first <= number <= gap.last })
      == (1 <= number <= @watermark and not @has_seen(number))
  }

  @missing.iter().map((last, first) => Gap { first, last })
}
