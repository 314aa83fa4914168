// The lines that the counts and gaps commands print. They're sorted, so they don't depend on the
// order in which reports arrived.
import ./inbox { Machine }
import ./tracker { Gap }

// Returns a line for each slot, such as "lobby A3 7".
pub fn counts(name: Str, machine: Machine) -> Text {
  var lines = ""
  for slot in machine.slots.keys().sorted() {
    lines.add("{name} {slot} {machine.slots[slot].count()}\n")
  }

  lines
}

fn describe(gap: Gap) -> Text {
  if gap.first == gap.last { "{gap.first}" } else { "{gap.first}-{gap.last}" }
}

// Returns a line for each generation, such as "lobby 1 watermark 9 missing 2-4,7".
pub fn gaps(name: Str, machine: Machine) -> Text {
  var lines = ""
  for generation in machine.trackers.keys().sorted() {
    tracker = machine.trackers[generation]
    runs = tracker.gaps().map(describe)
    missing: Text = if runs.is_empty() { "none" } else { runs.join(",") }
    lines.add("{name} {generation} watermark {tracker.watermark} missing {missing}\n")
  }

  lines
}
