import random
import ./model
import ./samples { Sample, report }
import ./tracker { Sequence }

fn Inbox.count(self, name: Str, slot: Str) -> i128? {
  (try @machines.get(name)).slots.get(slot)?.count()
}

test "a repeat changes nothing, even if it names another slot and quantity" {
  var inbox = Inbox.new()
  expect inbox.apply_all([report("m 1 1 A 10"), report("m 1 1 A 10"), report("m 1 1 B 7")])
    == [:applied, :duplicate, :duplicate]
  expect inbox.count("m", "A") == 10
  expect inbox.count("m", "B") is none
}

test "a reused number is new after a reset, and a straggler still fills its gap" {
  var inbox = Inbox.new()
  _ = inbox.apply_all([report("m 1 1 A 10"), report("m 1 3 A -1")])
  expect inbox.apply_all([report("m 2 1 A -2"), report("m 2 2 A -1")]) == [:applied, :applied]
  expect inbox.apply_all([report("m 1 2 A -3"), report("m 1 3 A -1")]) == [:applied, :duplicate]
  expect inbox.count("m", "A") == 3
  expect inbox.machines["m"].trackers[1].gaps().is_empty()
}

test "a count can go below zero, and beyond 64 bits" {
  var inbox = Inbox.new()
  for sequence in 1..=3 {
    _ = inbox.apply(report("m 1 {sequence} A {Int.min_value()}"))
  }

  expect inbox.count("m", "A") == i128(Int.min_value()) * 3
}

fn emptying(sequence: Sequence) -> Report {
  Report { machine: "m", generation: 1, sequence, effect: :emptied }
}

test "an emptying keeps later changes, and leaves other machines alone" {
  var inbox = Inbox.new()
  _ = inbox.apply_all(
    ["m 1 1 A 10", "m 1 2 B =4", "m 1 4 B 6", "n 1 1 A 8"].map(line => report(line))
  )
  expect inbox.apply_all([emptying(3), emptying(3), emptying(4)])
    == [:applied, :duplicate, :duplicate]
  expect inbox.count("m", "A") == 0 and inbox.machines["m"].slots["A"].off() == -10
  expect inbox.count("m", "B") == 6 and inbox.machines["m"].slots["B"].off() == -4
  expect inbox.count("n", "A") == 8
}

test "a slot that's first heard of after two emptyings gets both" {
  var inbox = Inbox.new()
  (first, second) = each((2, 4), (4, 2))
  _ = inbox.apply_all([emptying(first), emptying(second)])
  expect inbox.machines["m"].slots.is_empty()

  _ = inbox.apply_all([report("m 1 1 A 1"), report("m 1 3 A 2"), report("m 1 5 A 4")])
  inbox.condense()
  expect inbox.count("m", "A") == 4 and inbox.machines["m"].slots["A"].off() == -2
}

test "only the last two emptyings keep changes apart" {
  var inbox = Inbox.new()
  for turn in 1..=100 {
    _ = inbox.apply_all([emptying(2 * turn - 1), report("m 1 {2 * turn} A {turn}")])
  }

  inbox.condense()
  expect inbox.machines["m"].slots["A"].subtotals.map(subtotal => subtotal.amount)
    == [4851, 99, 100]
}

test "however reports are repeated and shuffled, each counts once" (
  samples: List<Sample>,
  seed: u32,
) {
  var sent = List<Sample>()
  _ = model.feed(edit sent, samples)

  var rng = random.new(seed), arrived = List<Report>()
  for original in sent { arrived.grow_by(1 + rng.below(3), original.report()) }
  rng.shuffle(edit arrived)

  var inbox = Inbox.new()
  expect inbox.apply_all(arrived).count(verdict => verdict is :applied) == sent.size
  for original in sent {
    in_slot = model.in_slot(sent, original.machine.name, original.slot.name)
    expected: i128? = if in_slot.is_empty() { none } else { model.count(in_slot) }
    expect inbox.count(original.machine.name, original.slot.name) == expected
    expect not inbox.is_new(original.report())
  }
}
