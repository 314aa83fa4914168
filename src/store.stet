// Keeps an inbox in a folder, as a write-ahead log of the reports that it has accepted.
//
// The counts and the tracking are never saved apart. Replaying a report updates both, a snapshot of
// a machine holds both, and a record is replayed whole or not at all. So a crash can't leave them
// disagreeing.
import bytes { Bytes }
import error
import server/wal
import ./inbox { Inbox, Verdict }
import ./log_files { Digest, LogFiles }
import ./machine { Machine }
import ./older_formats { ReportBeforeStocktakes }
import ./reports { Report }

pub const default_compact_after = 4 << 20

// A compacted log begins with a snapshot of each machine.
type Record =
  | batch(List<Report>)
  | snapshot(name: Text, Machine)
  | batch_before_stocktakes(List<ReportBeforeStocktakes>)  // This is read, but never written.

Record is Bytes {
  is_saved = true
  batch_before_stocktakes as "reports"
}

// Returns false if the record can't be understood.
fn replay(edit state: Inbox, record: [u8]) -> Bool {
  claim match bytes.try_decode<Record>(record) {
    some(:batch(batch)) => {
      result and state.is_after(old state, batch) and state.has_same_cutoffs(old state)
    }
    some(:batch_before_stocktakes(older)) => {
      batch = older.map(report => report.upgraded())
      result and state.is_after(old state, batch) and state.has_raised_cutoffs(old state, batch)
    }
    some(:snapshot(name, machine)) => {
      if (old state).machines.has(name) {
        not result
      } else {
        result and state.has_restored(old state, name, machine)
      }
    }
    none => not result
  }

  claim if not result { identical(state, old state) }

  decoded = bytes.try_decode<Record>(record) else return false
  match take decoded {
    :batch(batch) => {
      _ = state.apply_all(batch)
      true
    }
    :batch_before_stocktakes(older) => {
      batch = older.map(report => report.upgraded())
      _ = state.apply_all(batch)
      state.raise_cutoffs(batch)
      true
    }
    :snapshot(name, machine) => state.restore(name, machine)
  }
}

// Returns what the folder holds, without changing it or waiting for a writer.
pub fn load(folder: Path) -> Inbox { log_files.load(folder, Inbox.new(), replay) }

pub unique type Store { state: Inbox, log: wal.BlockingLog, files: LogFiles }

// Opens the store for writing, and creates it if it's missing. Only one process can have it open.
// The log is compacted once it has grown by `compact_after` bytes, or by the size of its snapshots
// if that's more.
pub fn open(folder: Path, compact_after: Size = default_compact_after) -> Store {
  var state = Inbox.new()
  var (log, files) = log_files.open(folder, record => replay(edit state, record))
  log.set_checkpoint_size(compact_after)
  Store { state, log, files }
}

fn Store.append(edit self, record: [u8]) {
  @log.append(record)
  @files.follow_append(record)
}

fn Store.repair(edit self) {
  if not @log.repair() {
    fail error.other("the disk has no room to recover the store")
  }
}

// A log with no mark after its last record is taken to have crashed. If the log has left the mark
// out, an empty batch gives it another try.
fn Store.ensure_mark(edit self) {
  claim if succeeds { not @files.lacks_mark() }

  for _ in 0..log_files.tries_for_mark {
    if @files.lacks_mark() { @append(bytes.encode(Record.batch([]))) }
  }

  if @files.lacks_mark() {
    fail error.other("the end of the store's log couldn't be written")
  }
}

// Applies the batch, and returns a verdict for each report once all of them are safe on disk.
pub fn Store.receive(edit self, batch: [Report]) -> List<Verdict> {
  // A report is only acknowledged if it was here already, or the log has confirmed a record with
  // it.
  claim if succeeds {
    every report in batch {
      (old @state).has_seen(report)
        or (old @state).is_before_cutoff(report)
        or any wal.BlockingLog.append(_, record) returned _ { holds(record, report) }
    }
  }

  // The log gets the batch's new reports, and nothing else, in one record. Any after it is empty.
  claim before wal.BlockingLog.append(_, record) {
    if wal.BlockingLog.append called {
      bytes.spells(record, Record.batch([]))
    } else {
      bytes.spells(record, Record.batch((old @state).new_in(batch)))
    }
  }

  // Damage to a record that was acknowledged can't pass for a write that never finished.
  claim if succeeds and wal.BlockingLog.append called { not @files.lacks_mark() }

  // A new report is answered `applied` and changes its slot, and a repeat does neither.
  claim if succeeds { inbox.are_right(result, old @state, batch) }
  claim if succeeds { @state.is_after(old @state, batch) }
  claim @state.has_same_cutoffs(old @state)

  // Replaying that record adds what was added in memory, although it leaves out the old reports.
  claim if succeeds { @state.is_after(old @state, (old @state).new_in(batch)) } by {
    inbox.only_new_reports_matter(old @state, batch)
  }

  // Only the disk can make it fail, and then nothing changes.
  claim fails
    == (wal.BlockingLog.repair returned false
      or LogFiles.check failed _
      or wal.BlockingLog.append failed _
      or LogFiles.follow_append failed _
      or Store.ensure_mark failed _)
  claim if fails { identical(@state, old @state) }

  // After a crash on a full disk, what was replayed may not be durable yet. Calling one of those
  // reports a duplicate would acknowledge it, so nothing is answered until the log is repaired.
  claim if succeeds { last wal.BlockingLog.repair returned true }

  // The log only looks at its files as it writes, and a duplicate writes nothing.
  claim if succeeds { LogFiles.check returned _ }

  @repair()
  @files.check()
  fresh = batch.filter(report => @state.is_new(report) and not @state.cuts_off(report))
  if not fresh.is_empty() {
    @append(bytes.encode(Record.batch(fresh)))
    @ensure_mark()
  }

  @state.apply_all(batch)
}

// Leaves the store with nothing to recover, even if it was given no new report.
pub fn Store.finish(edit self) {
  claim if succeeds { last wal.BlockingLog.repair returned true }

  @repair()

  // Opening the log rewrites its mark. A disk that's too full even for that mustn't fail a feed of
  // duplicates.
  @ensure_mark() catch error.Error { cause: :full | :too_large, .. } {
    Log.line("refill-inbox: the disk is full, and the next feed may need room to recover the store")
  }
}

// A claim can't name the calls of `put`, so they all go through here.
fn put_record(record: [u8], put: fn([u8])) { put(record) }

// Passes `put` a snapshot of each machine, and nothing else. Returns their digest.
fn put_snapshots(state: Inbox, put: fn([u8])) -> Digest {
  claim put_record.calls.size == state.machines.size
  claim every name, machine in state.machines {
    any put_record(record, _) returned _ { bytes.spells(record, Record.snapshot(name, machine)) }
  }

  var digest = Digest {}
  for name, machine in state.machines {
    snapshot = bytes.encode(Record.snapshot(name, machine))
    put_record(snapshot, put)
    digest.add(snapshot)
  }

  digest
}

// If compacting fails, that's logged and the old log stays in use.
pub fn Store.compact_if_due(edit self) {
  claim wal.BlockingLog.checkpoint_if_due called
  claim @state.stands_for(old @state)
  claim before put_snapshots(state, _) { state.stands_for(old @state) }

  var snapshots: Digest? = none
  @log.checkpoint_if_due(put => {
    // Whatever this puts replaces the whole log, so putting nothing would empty the store.
    claim put_snapshots.calls.size == 1

    @state.condense()
    snapshots = put_snapshots(@state, put)
  })

  if snapshots is some(digest) { @files.follow_compaction(digest) }
}

spec fn holds(record: [u8], report: Report) -> Bool {
  any batch: List<Report> {
    bytes.spells(record, Record.batch(batch)) and batch.has(report)
  }
}
