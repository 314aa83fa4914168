// Opens a store's log, and watches its two files for what server/wal doesn't report.
//
// This is the one module that knows their layout. A file is a series of lines, and then zeros. Each
// line has a newline at both ends and none inside it, and begins with a checksum and a space.
import backoff
import error
import io
import xxh
import server/wal

const log_name = "inbox"

// The last step in creating a log is to write a line of dashes, of this size, to its second file.
const new_spare_size = 64

// The log leaves out its mark if that would cross a 512-byte sector, or can't be written. Each
// record gives it another try, and this many are always enough to reach the next sector.
pub const tries_for_mark = 2

fn first_file(folder: Path) -> Path { "{folder}/{log_name}.0" }
fn second_file(folder: Path) -> Path { "{folder}/{log_name}.1" }

// A checksum of a series of records.
pub data Digest { hash: u64 = 0 }

pub fn Digest.add(edit self, record: [u8]) { @hash = xxh.xxh64(record, seed: @hash) }

type Line =
  | header(epoch: Int)  // It begins a compacted log, and its number rises with each compaction.
  | start               // It begins a new log, or follows a compacted one's snapshots.
  | record              // It has a batch or a snapshot.
  | mark                // It says that the last record was synced. The next is written over it.
  | other               // The spare file, which isn't in use, begins with a line of dashes.

fn Line.of(text: [u8]) -> Line {
  (_, some(rest)) = text.cut(' ') else return :other
  (tag, body) = rest.cut(' ')
  if tag.starts_with("=") { return :mark }
  if tag.strip_prefix("#")?.to_int() is some(epoch) { return :header(epoch) }
  if body is some(bytes) and not bytes.is_empty() { :record } else { :start }
}

// A file as it was when it was last scanned. Its next record goes at the offset `end`.
type LogFile { path: Path, stat: io.Stat, epoch: Int = 0, end: Int = 0, lacks_mark: Bool = false }

// Goes through all of a file's lines. It doesn't check or decode their records.
fn LogFile.scan(path: Path) -> LogFile {
  file = io.open(path)
  var seen = LogFile { path, stat: file.stat() }
  seen.scan_new_lines(file)
  seen
}

// Goes through just the lines after `end`, which have been added since the last scan.
fn LogFile.scan_new_lines(edit self, file: io.File) {
  var reader = file.reader(at: @end)
  while reader.fill(1) > 0 and reader.buffered()[0] != 0 {
    start = reader.position()
    text = reader.read_until('\n') else break
    if text.is_empty() { continue }
    if reader.position() == start + text.size { break }  // A write failed before its newline.

    line = Line.of(text)
    @lacks_mark = line is :record
    match line {
      :header(epoch) => @epoch = epoch
      :start | :record => {}
      :mark | :other => break
    }

    @end = reader.position()
  }
}

// A backup may have the same size, and be copied within one tick of the disk's clock, so this also
// looks for the end of the last line.
fn LogFile.is_untouched(self) -> Bool {
  file = io.open(@path)
  file.stat() == @stat and (@end == 0 or file.read_exact(@end - 1, 1)?.first() == '\n')
}

// `digest` is of the records that the files have to hold.
pub type LogFiles { folder: Path, live: LogFile, spare: LogFile, digest: Digest }

// Scans both files, and has server/wal read all of their records for the digest.
fn LogFiles.survey(folder: Path) -> LogFiles {
  // These come first, so that a change while the records are read is noticed afterwards.
  var live = LogFile.scan(first_file(folder)), spare = LogFile.scan(second_file(folder))
  if spare.epoch > live.epoch { swap(edit live, edit spare) }

  var digest = Digest {}
  wal.read(folder, log_name, record => {
    digest.add(record)
    true
  })

  LogFiles { folder, live, spare, digest }
}

fn changed() -> error.Error {
  error.other("the store's files were replaced or overwritten while it was being fed")
}

// True if a log has some of its files, but less than a new one has. If those hold no record,
// server/wal takes them for a creation that was interrupted, but a ruined copy looks the same.
fn is_cut_short(folder: Path) -> Bool {
  second = io.stat(second_file(folder)) else return io.exists(first_file(folder))
  second.size < new_spare_size
}

// Returns none if the log has no record.
fn replay_once<State: Copy>(
  folder: Path,
  empty: State,
  replay: fn(edit State, [u8]) -> Bool,
) -> State? {
  var state = copy empty, has_records = false
  wal.read(folder, log_name, record => {
    has_records = true
    replay(edit state, record)
  })

  if has_records { state } else { none }
}

// Replays the log onto `empty`, without changing it or waiting for a writer. A read is busy if a
// writer compacts the log meanwhile, or if the disk says so, which may never end.
pub fn load<State: Copy + Owned>(
  folder: Path,
  take empty: State,
  replay: fn(edit State, [u8]) -> Bool,
) -> State {
  replayed = backoff.retry(
    () => replay_once(folder, empty, replay),
    should_retry: e => e.cause is :busy,
    max_attempts: 100,
    first_delay: 1ms,
    max_delay: 100ms,
  ) catch error.Error { cause: :missing, .. } {
    fail error.other("there's no store in {folder.display()}, or one of its files is missing")
  }

  if take replayed is some(state) { return state }
  if is_cut_short(folder) {
    fail error.other("the store in {folder.display()} was cut short, or never fully created")
  }

  empty
}

// Replays the log, and returns it open for writing, with a watch on its files. A log that's missing
// or was cut short is created anew.
pub fn open(folder: Path, replay: fn([u8]) -> Bool) -> (wal.BlockingLog, LogFiles) {
  was_cut_short = is_cut_short(folder)  // Opening the log makes it whole.
  var has_records = false, replayed = Digest {}
  log = wal.open_blocking(folder, log_name, record => {
    has_records = true
    replayed.add(record)
    replay(record)
  })

  if not has_records {
    if was_cut_short {
      Log.line("refill-inbox: the store's files were incomplete, so a new empty store was created")
    }

    // If the first feed was killed before this sync, a power cut could make the store look ruined.
    io.sync(second_file(folder))
  }

  files = LogFiles.survey(folder)
  if files.digest != replayed { fail changed() }
  (log, files)
}

// Surveys the files again, and fails unless their records have one of these digests. It also fails
// if a file has been replaced, even by a copy, since the log still has the old one open.
fn LogFiles.verify_records(edit self, expected: [Digest]) {
  claim if succeeds { expected.has(@digest) and wal.read returned _ }

  now = LogFiles.survey(@folder)
  for stat in [now.live.stat, now.spare.stat] {
    if not stat.is_same_file(@live.stat) and not stat.is_same_file(@spare.stat) { fail changed() }
  }

  if not expected.has(now.digest) { fail changed() }
  self = now
}

// True if the log ends with a record, as it would after a crash.
pub fn LogFiles.lacks_mark(self) -> Bool { @live.lacks_mark }

fn LogFiles.are_untouched(self) -> Bool { @live.is_untouched() and @spare.is_untouched() }

// Fails unless the files still hold their records.
pub fn LogFiles.check(edit self) {
  claim if succeeds { @digest == old @digest }
  claim if succeeds {
    LogFiles.are_untouched returned true or LogFiles.verify_records returned _
  }

  if not @are_untouched() { @verify_records([@digest]) }
}

// Fails unless the record that the log has just appended has reached the files.
pub fn LogFiles.follow_append(edit self, record: [u8]) {
  file = io.open(@live.path)
  var grown = LogFile { ..@live, stat: file.stat() }
  grown.scan_new_lines(file)
  if grown.end - @live.end < record.size or not grown.stat.is_same_file(@live.stat) {
    fail changed()
  }

  @live = grown
  @digest.add(record)
}

// Fails unless the files hold the snapshots, or else their old records, if the compaction failed.
pub fn LogFiles.follow_compaction(edit self, snapshots: Digest) {
  @verify_records([snapshots, @digest])
}
