// Counts the numbers in a machine's gaps that are later than a report. It keeps running totals, so
// that an audit doesn't have to go through every gap for every slot.
import ./reports { Position }
import ./slot { Trackers }

// `total` is how many numbers are missing in the gap that begins here, and in all the earlier ones.
// It has 128 bits, since each generation can be missing almost 2^63.
data Tally { start: Position, total: i128 }

pub type Missing { tallies: List<Tally> }  // They're in order.

pub fn Missing.of(trackers: Trackers) -> Missing {
  var tallies = List<Tally>(), total: i128 = 0
  for generation in trackers.keys().sorted() {
    for gap in trackers[generation].gaps() {
      total += gap.last - gap.first + 1
      tallies.push(Tally { start: Position { generation, sequence: gap.first }, total })
    }
  }

  Missing { tallies }
}

fn Missing.in_first(self, gaps: Size) -> i128 {
  if gaps == 0 { 0 } else { @tallies[gaps - 1].total }
}

// `point` is a report that has arrived, so it isn't inside a gap. With none, every gap counts.
pub fn Missing.after(self, point: Position?) -> i128 {
  all = @in_first(@tallies.size)
  position = point else return all
  all - @in_first(@tallies.partition_point(tally => tally.start < position))
}
