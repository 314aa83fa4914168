// The lines that the counts, gaps and audit commands print. They're sorted, so they don't depend on
// the order in which reports arrived.
import ./machine { Machine }
import ./missing { Missing }
import ./tracker { Gap }

// Returns a line for each slot, such as "lobby A3 7".
pub fn counts(name: Str, machine: Machine) -> Text {
  var lines = ""
  for slot in machine.slots.keys().sorted() {
    lines.add("{name} {slot} {machine.slots[slot].count()}\n")
  }

  lines
}

fn describe(gap: Gap) -> Text {
  if gap.first == gap.last { "{gap.first}" } else { "{gap.first}-{gap.last}" }
}

// Returns a line for each generation, such as "lobby 1 watermark 9 missing 2-4,7".
pub fn gaps(name: Str, machine: Machine) -> Text {
  var lines = ""
  for generation in machine.trackers.keys().sorted() {
    tracker = machine.trackers[generation]
    runs = tracker.gaps().map(describe)
    missing: Text = if runs.is_empty() { "none" } else { runs.join(",") }
    lines.add("{name} {generation} watermark {tracker.watermark} missing {missing}\n")
  }

  lines
}

// Returns a line for each slot, such as "lobby A3 5 counted 1 6 off -2 missing 1".
pub fn audit(name: Str, machine: Machine) -> Text {
  missing = Missing.of(machine.trackers)
  var lines = ""
  for slot_name in machine.slots.keys().sorted() {
    slot = machine.slots[slot_name]
    counted_at = slot.stocktakes.latest?.position
    stocktake: Text = if counted_at is some(position) {
      "counted {position.generation} {position.sequence} off {slot.off()}"
    } else {
      "uncounted"
    }

    lines.add("{name} {slot_name} {slot.count()} {stocktake} missing {missing.after(counted_at)}\n")
  }

  lines
}
