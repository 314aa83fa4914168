// What each command should print, worked out from a plain list of the accepted reports. It's
// written from the spec, and calls none of the program's code.
import ./samples { Sample }

pub fn input(samples: [Sample]) -> Text {
  samples.map(sample => "{id(sample)} {last_fields(sample)}\n").join("")
}

fn last_fields(sample: Sample) -> Text {
  match sample.effect {
    :change(change) => "{sample.slot.name} {change}"
    :stocktake(quantity) => "{sample.slot.name} ={quantity}"
    :emptied => "emptied"
  }
}

pub fn id(sample: Sample) -> Text {
  "{sample.machine.name} {sample.generation} {sample.sequence}"
}

pub fn feed(edit accepted: List<Sample>, samples: [Sample]) -> Text {
  var answers = ""
  for sample in samples {
    if accepted.any(other => id(other) == id(sample)) {
      answers.add("{id(sample)} duplicate\n")
    } else {
      accepted.push(sample)
      answers.add("{id(sample)} applied\n")
    }
  }

  answers
}

// A line of input. One that's `malformed` has a report's number, but lacks its change.
pub type Line = report(Sample) | malformed(Sample) | blank

pub fn Line.text(self) -> Text {
  match self {
    :report(sample) => input([sample])
    :malformed(sample) => "{id(sample)} {sample.slot.name}\n"
    :blank => "\n"
  }
}

pub fn feed_lines(edit accepted: List<Sample>, lines: [Line]) -> Text {
  var answers = ""
  for at, line in lines {
    match line {
      :report(sample) => answers.add(feed(edit accepted, [sample]))
      :malformed(_) => {
        answers.add("line {at + 1} rejected: expected MACHINE GENERATION SEQUENCE SLOT CHANGE\n")
      }
      :blank => {}
    }
  }

  answers
}

fn place(sample: Sample) -> (Int, Int) { (sample.generation, sample.sequence) }

// A slot's own reports and its machine's emptyings, or nothing if it has no report of its own.
pub fn in_slot(accepted: [Sample], machine: Str, slot: Str) -> List<Sample> {
  here = accepted.filter(sample => {
    sample.machine.name == machine and (sample.effect is :emptied or sample.slot.name == slot)
  })

  if here.all(sample => sample.effect is :emptied) { [] } else { here }
}

// Plays one slot's reports in the order in which they happened.
pub fn count(here: [Sample]) -> Int {
  var held = 0
  for sample in here.sorted_by(place) {
    match sample.effect {
      :change(change) => held += change
      :stocktake(quantity) => held = quantity
      :emptied => held = 0
    }
  }

  held
}

pub fn counts(accepted: [Sample]) -> Text {
  var lines = ""
  for machine in ["a", "b"] {
    for slot in ["a", "b"] {
      here = in_slot(accepted, machine, slot)
      if here.is_empty() { continue }
      lines.add("{machine} {slot} {count(here)}\n")
    }
  }

  lines
}

pub fn audit(accepted: [Sample]) -> Text {
  var lines = ""
  for machine in ["a", "b"] {
    sent = accepted.filter(sample => sample.machine.name == machine)
    for slot in ["a", "b"] {
      here = in_slot(accepted, machine, slot).sorted_by(place)
      if here.is_empty() { continue }
      var stocktake = "uncounted", counted_at = (-1, 0)
      for at, sample in here {
        if sample.effect is :change(_) { continue }
        off = count([sample]) - count(here[..at])
        stocktake = "counted {sample.generation} {sample.sequence} off {off}"
        counted_at = place(sample)
      }

      missing_since = missing_places(sent).count(absent => absent > counted_at)
      lines.add("{machine} {slot} {count(here)} {stocktake} missing {missing_since}\n")
    }
  }

  lines
}

// Lists each number that hasn't come from one machine, though a higher one of its generation has.
fn missing_places(sent: [Sample]) -> List<(Int, Int)> {
  var places = List<(Int, Int)>()
  for sample in sent {
    for number in 1..sample.sequence {
      absent: (Int, Int) = (sample.generation, number)
      if sent.all(other => place(other) != absent) { places.push_unique(absent) }
    }
  }

  places
}

pub fn gaps(accepted: [Sample]) -> Text {
  var lines = ""
  for machine in ["a", "b"] {
    for generation in 0..=2 {
      seen = accepted
        .filter(sample => sample.machine.name == machine and sample.generation == generation)
        .map(sample => Int(sample.sequence))
      highest = seen.max() else continue
      lines.add("{machine} {generation} watermark {highest} missing {missing(seen, highest)}\n")
    }
  }

  lines
}

fn missing(seen: [Int], highest: Int) -> Text {
  var runs = List<Text>(), start = 1
  for number in 1..=highest {
    if not seen.has(number) { continue }
    if start == number - 1 { runs.push("{start}") }
    if start < number - 1 { runs.push("{start}-{number - 1}") }
    start = number + 1
  }

  if runs.is_empty() { "none" } else { runs.join(",") }
}
