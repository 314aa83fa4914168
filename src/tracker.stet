// Tracks which sequence numbers have arrived from one generation of one machine.
import sorted

pub type Sequence = Int where it >= 1
pub type Watermark = Int where it >= 0  // It's 0 until a number arrives.

// A run of missing numbers, which includes both of its ends.
pub data Gap { first: Int, last: Int }

// `missing` maps each gap's last number to its first. Whole runs are kept, so a jump of a billion
// costs no more than a jump of two.
pub type Tracker { pub readonly watermark: Watermark, missing: sorted.SortedMap<Int, Int> }
  claim @missing.is_valid()

  // Every gap is below the watermark.
  claim every gap in @missing.entries() { 1 <= gap.value <= gap.key < @watermark }

  // Gaps neither overlap nor touch.
  claim every low in @missing.entries() {
    every high in @missing.entries() {
      if low.key < high.key { low.key + 1 < high.value }
    }
  }

pub spec fn Tracker.has_seen(self, number: Int) -> Bool {
  1 <= number <= @watermark
    and every gap in @missing.entries() { not (gap.value <= number <= gap.key) }
}

pub proof fn watermark_is_highest_seen(tracker: Tracker) {
  claim tracker.watermark == 0 or tracker.has_seen(tracker.watermark)
  claim every number: Int {
    if tracker.has_seen(number) { number <= tracker.watermark }
  }
}

pub fn Tracker.new() -> Tracker {
  claim every number: Int { not result.has_seen(number) }

  Tracker { watermark: 0, missing: sorted.SortedMap.new() }
}

fn Tracker.gap_around(self, number: Int) -> Gap? {
  claim if result is some(gap) {
    gap.first <= number <= gap.last and @missing.get(gap.last) == gap.first
  } else {
    every gap in @missing.entries() { not (gap.value <= number <= gap.key) }
  }

  var later = @missing.iter().at_least(number)
  next = try later.next()
  if next.value <= number { Gap { first: next.value, last: next.key } } else { none }
}

pub fn Tracker.is_new(self, number: Sequence) -> Bool {
  claim result == not @has_seen(number)

  number > @watermark or @gap_around(number) is not none
}

// True if every number from `first` to `last` has arrived.
pub fn Tracker.is_unbroken(self, first: Sequence, last: Sequence) -> Bool {
  require first <= last
  claim result == every number in first..=last { @has_seen(number) }

  if last > @watermark { return false }
  var later = @missing.iter().at_least(first)
  next = later.next() else return true
  prove not @has_seen(max(first, next.value))
  last < next.value
}

// Records that `number` has arrived, and returns whether this is the first time.
pub fn Tracker.admit(edit self, number: Sequence) -> Bool {
  claim result == not (old self).has_seen(number)
  claim every other: Int {
    @has_seen(other) == (other == number or (old self).has_seen(other))
  }

  claim @watermark == max(old @watermark, number)

  if number > @watermark {
    if number - 1 > @watermark { _ = @missing.put(number - 1, @watermark + 1) }
    @watermark = number
    return true
  }

  gap = @gap_around(number) else return false
  _ = @missing.remove(gap.last)
  if gap.first < number { _ = @missing.put(number - 1, gap.first) }
  if number < gap.last { _ = @missing.put(gap.last, number + 1) }
  true
}

// True if the gaps ascend, with a number that has arrived after each of them.
spec fn are_in_order(gaps: [Gap], watermark: Int) -> Bool {
  every at, gap in gaps {
    1 <= gap.first <= gap.last < watermark and (at == 0 or gaps[at - 1].last + 1 < gap.first)
  }
}

pub fn Tracker.gaps(self) -> List<Gap> {
  claim are_in_order(result, @watermark)
  claim every number: Int {
    (any gap in result { gap.first <= number <= gap.last })
      == (1 <= number <= @watermark and not @has_seen(number))
  }

  @missing.iter().map((last, first) => Gap { first, last })
}

// A tracker as it's saved, with its gaps in ascending order.
pub data Saved { watermark: Watermark, gaps: List<Gap> }

// Returns none if the gaps aren't ones that a tracker could have had.
fn restore(saved: Saved) -> Tracker? {
  claim (result is not none) == are_in_order(saved.gaps, saved.watermark)
  claim if result is some(tracker) {
    tracker.watermark == saved.watermark and every number: Int {
      tracker.has_seen(number)
        == (1 <= number <= saved.watermark
          and every gap in saved.gaps { not (gap.first <= number <= gap.last) })
    }
  }

  var missing = sorted.SortedMap<Int, Int>.new(), after = 0
  for at, gap in saved.gaps {
    invariant missing.is_valid()
    invariant are_in_order(saved.gaps[..at], saved.watermark)
    invariant every entry in missing.entries() {
      entry.key < after and saved.gaps[..at].has(Gap { first: entry.value, last: entry.key })
    }

    invariant every done in saved.gaps[..at] { missing.get(done.last) == done.first }
    invariant every low in missing.entries() {
      every high in missing.entries() {
        if low.key < high.key { low.key + 1 < high.value }
      }
    }

    invariant after == if at == 0 { 0 } else { saved.gaps[at - 1].last + 1 }

    if not (after < gap.first <= gap.last < saved.watermark) { return none }
    _ = missing.put(gap.last, gap.first)
    after = gap.last + 1
  }

  Tracker { watermark: saved.watermark, missing }
}

pub Tracker is StandIn {
  fn stand_in(self) -> Saved { Saved { watermark: @watermark, gaps: @gaps() } }
  fn from_stand_in(take saved: Saved) -> Tracker? { restore(saved) }
}

pub proof fn saving_forgets_nothing(tracker: Tracker) {
  claim Tracker.from_stand_in(tracker.stand_in()) is some(restored)
    and restored.watermark == tracker.watermark
    and every number: Int { restored.has_seen(number) == tracker.has_seen(number) }
}
