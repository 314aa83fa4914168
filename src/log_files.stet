// Watches the two files of a store's log, for what server/wal doesn't report. It only reads them.
//
// This is the one module that knows their layout. A file is a series of lines, and then zeros. Each
// line has a newline at both ends and none inside it, and begins with a checksum and a space.
import error
import io
import xxh
import server/wal

pub const log_name = "inbox"

// The last step in creating a log is to write a line of dashes, of this size, to its second file.
const new_spare_size = 64

// True if a log has some of its files, but less than a new one has.
pub fn is_incomplete(folder: Path) -> Bool {
  second = io.stat("{folder}/{log_name}.1") else return io.exists("{folder}/{log_name}.0")
  second.size < new_spare_size
}

// A checksum of a series of records.
pub data Digest { hash: u64 = 0 }

pub fn Digest.add(edit self, record: [u8]) { @hash = xxh.xxh64(record, seed: @hash) }

type Line =
  | header(epoch: Int)  // It begins a compacted log, and its number rises with each compaction.
  | start               // It begins a new log, or follows a compacted one's snapshots.
  | record              // It has a batch or a snapshot.
  | mark                // It says that the last record was synced. The next is written over it.
  | other               // The spare file, which isn't in use, begins with a line of dashes.

fn Line.of(text: [u8]) -> Line {
  (_, some(rest)) = text.cut(' ') else return :other
  (tag, body) = rest.cut(' ')
  if tag.starts_with("=") { return :mark }
  if tag.strip_prefix("#")?.to_int() is some(epoch) { return :header(epoch) }
  if body is some(bytes) and not bytes.is_empty() { :record } else { :start }
}

// A file as it was when it was last scanned. Its next record goes at the offset `end`.
type LogFile { path: Path, stat: io.Stat, epoch: Int = 0, end: Int = 0, lacks_mark: Bool = false }

// Goes through all of a file's lines. It doesn't check or decode their records.
fn LogFile.scan(path: Path) -> LogFile {
  file = io.open(path)
  var seen = LogFile { path, stat: file.stat() }
  seen.scan_new_lines(file)
  seen
}

// Goes through just the lines after `end`, which have been added since the last scan.
fn LogFile.scan_new_lines(edit self, file: io.File) {
  var reader = file.reader(at: @end)
  while reader.fill(1) > 0 and reader.buffered()[0] != 0 {
    start = reader.position()
    text = reader.read_until('\n') else break
    if text.is_empty() { continue }
    if reader.position() == start + text.size { break }  // A write failed before its newline.

    line = Line.of(text)
    @lacks_mark = line is :record
    match line {
      :header(epoch) => @epoch = epoch
      :start | :record => {}
      :mark | :other => break
    }

    @end = reader.position()
  }
}

// A backup may have the same size, and be copied within one tick of the disk's clock, so this also
// looks for the end of the last line.
fn LogFile.is_untouched(self) -> Bool {
  file = io.open(@path)
  file.stat() == @stat and (@end == 0 or file.read_exact(@end - 1, 1)?.first() == '\n')
}

// `digest` is of the records that the files have to hold.
pub type LogFiles { folder: Path, live: LogFile, spare: LogFile, digest: Digest }

// Scans both files, and has server/wal read all of their records for the digest.
fn LogFiles.survey(folder: Path) -> LogFiles {
  // These come first, so that a change while the records are read is noticed afterwards.
  var live = LogFile.scan("{folder}/{log_name}.0"), spare = LogFile.scan("{folder}/{log_name}.1")
  if spare.epoch > live.epoch { swap(edit live, edit spare) }

  var digest = Digest {}
  wal.read(folder, log_name, record => {
    digest.add(record)
    true
  })

  LogFiles { folder, live, spare, digest }
}

fn changed() -> error.Error {
  error.other("the store's files were replaced or overwritten while it was being fed")
}

// Starts to watch a log that has just been opened.
pub fn watch(folder: Path, replayed: Digest) -> LogFiles {
  files = LogFiles.survey(folder)
  if files.digest != replayed { fail changed() }
  files
}

// Surveys the files again, and fails unless their records have one of these digests. It also fails
// if a file has been replaced, even by a copy, since the log still has the old one open.
fn LogFiles.verify_records(edit self, expected: [Digest]) {
  claim if succeeds { expected.has(@digest) and wal.read returned _ }

  now = LogFiles.survey(@folder)
  for stat in [now.live.stat, now.spare.stat] {
    if not stat.is_same_file(@live.stat) and not stat.is_same_file(@spare.stat) { fail changed() }
  }

  if not expected.has(now.digest) { fail changed() }
  self = now
}

// True if the log ends with a record, as it would after a crash.
pub fn LogFiles.lacks_mark(self) -> Bool { @live.lacks_mark }

fn LogFiles.are_untouched(self) -> Bool { @live.is_untouched() and @spare.is_untouched() }

// Fails unless the files still hold their records.
pub fn LogFiles.check(edit self) {
  claim if succeeds { @digest == old @digest }
  claim if succeeds {
    LogFiles.are_untouched returned true or LogFiles.verify_records returned _
  }

  if not @are_untouched() { @verify_records([@digest]) }
}

// Fails unless the record that the log has just appended has reached the files.
pub fn LogFiles.follow_append(edit self, record: [u8]) {
  file = io.open(@live.path)
  var grown = LogFile { ..@live, stat: file.stat() }
  grown.scan_new_lines(file)
  if grown.end - @live.end < record.size or not grown.stat.is_same_file(@live.stat) {
    fail changed()
  }

  @live = grown
  @digest.add(record)
}

// Fails unless the files hold the snapshots, or else their old records, if the compaction failed.
pub fn LogFiles.follow_compaction(edit self, snapshots: Digest) {
  @verify_records([snapshots, @digest])
}
