import system { FakeDisk }
import ./samples { Sample, report }
import ./views

with Fs, Disk, FileInfo, FileControl = FakeDisk.new()

// Ends a store as the end of its process would.
fn Store.end(take self) { wal.ended(@log) }

test "a reopened store knows what it has received" {
  var first = open("stock")
  expect first.receive([report("m 1 3 A -1"), report("m 1 1 A 10")]) == [:applied, :applied]
  first.end()

  var second = open("stock")
  expect second.receive([report("m 1 3 A -1"), report("m 1 2 A -2")]) == [:duplicate, :applied]
  expect load("stock").machines["m"].slots["A"].count() == 7
}

test "duplicates take no room on the disk" {
  var store = open("stock")
  _ = store.receive([report("m 1 1 A 10")])
  files = copy Fs.files
  expect store.receive([report("m 1 1 A 10")]) == [:duplicate]
  expect Fs.files == files
}

test "a report that couldn't be saved is still new" {
  var store = open("stock")
  Fs.failing_syncs = 1
  expect store.receive([report("m 1 1 A 10")]) fails error.Error { .. }
  expect store.state.is_new(report("m 1 1 A 10"))
  expect load("stock").machines.is_empty()
}

test "a record that can't be understood is damage, and isn't skipped" {
  var store = open("stock")
  store.log.append("not a record")
  store.end()
  expect load("stock") fails error.Error { cause: :damaged, .. }
  expect open("stock") fails error.Error { cause: :damaged, .. }
}

test "compaction keeps the log small, and keeps the counts and the gaps" {
  var store = open("stock", compact_after: 1000)
  _ = store.receive([report("m 1 5 B {Int.max_value()}"), report("m 1 9 B {Int.max_value()}")])
  for sequence in 1..=2000 {
    _ = store.receive([report("m 2 {sequence} A -1")])
    store.compact_if_due()
  }

  store.end()
  records = log_files.load("stock", 0, (edit count, _) => {
    count += 1
    true
  })

  expect records < 50

  var reopened = open("stock")
  expect reopened.state.machines["m"].slots["A"].count() == -2000
  expect reopened.state.machines["m"].slots["B"].count() == i128(Int.max_value()) * 2
  expect reopened.receive([report("m 1 5 B 1"), report("m 1 6 B 1"), report("m 2 7 A -1")])
    == [:duplicate, :applied, :duplicate]
}

test "compaction frees the subtotals of gaps that other slots' reports have filled" {
  var store = open("stock", compact_after: 0)
  _ = store.receive(List.filled_by(100, i => report("m 1 {2 * i + 2} A 1")))
  _ = store.receive(List.filled_by(100, i => report("m 1 {2 * i + 1} B 1")))
  store.compact_if_due()
  for state in [store.state, load("stock")] {
    for _, slot in state.machines["m"].slots {
      expect slot.subtotals.size == 1 and slot.count() == 100
    }
  }
}

// No proof covers the bytes of a snapshot.
test "replaying the snapshots gives back every count, watermark and gap" (
  crowded: List<Sample>,
  scattered: List<Report>,
) {
  var original = Inbox.new(), restored = Inbox.new()
  _ = original.apply_all(crowded.map(sample => sample.report()) + scattered)
  _ = put_snapshots(original, record => { expect replay(edit restored, record) })

  expect restored.machines.keys() == original.machines.keys()
  for name, machine in original.machines {
    expect views.counts(name, restored.machines[name]) == views.counts(name, machine)
    expect views.gaps(name, restored.machines[name]) == views.gaps(name, machine)
    expect views.audit(name, restored.machines[name]) == views.audit(name, machine)
  }
}

test "a record of reports reads back as it was written" (batch: List<Report>) {
  decoded = bytes.try_decode<Record>(bytes.encode(Record.batch(batch)))
  expect decoded is some(:batch(read_back)) and read_back == batch
}

test "the latest report that an older version saved is remembered through compaction" {
  var store = open("stock")
  older = [(2, 3), (1, 9), (2, 1)].map(((generation, sequence)) => {
    ReportBeforeStocktakes { machine: "m", generation, sequence, slot: "A", change: 1 }
  })

  store.log.append(bytes.encode(Record.batch_before_stocktakes(older)))
  store.end()

  var reopened = open("stock", compact_after: each(0, default_compact_after))
  _ = reopened.receive([report("m 3 1 A 1"), report("n 1 1 A 1")])
  reopened.compact_if_due()
  machines = load("stock").machines
  expect machines["m"].cutoff == reports.Position { generation: 2, sequence: 3 }
  expect machines["n"].cutoff is none

  // A stocktake that's rejected takes no room on the disk.
  files = copy Fs.files
  expect reopened.receive([report("m 2 2 A =1")]) == [:before_cutoff]
  expect Fs.files == files
}

test "a second snapshot of a machine is damage" {
  var store = open("stock")
  _ = store.receive([report("m 1 1 A 10")])
  store.log.append(bytes.encode(Record.snapshot("m", store.state.machines["m"])))
  expect load("stock") fails error.Error { cause: :damaged, .. }
}

test "loading gives up if the disk stays busy" {
  open("stock").end()
  for _ in 0..100 { Disk.read_at.answer_next(:failed(:busy)) }
  expect load("stock") fails error.Error { cause: :busy, .. }
}

test "loading starts again if the disk is busy for a while" {
  var store = open("stock")
  _ = store.receive([report("m 1 1 A 10")])
  for _ in 0..50 { Disk.read_at.answer_next(:failed(:busy)) }
  expect load("stock").machines["m"].slots["A"].count() == 10
}
