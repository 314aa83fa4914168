// A feed's input, which may be a file that someone writes over while it's being read.
//
// The start of an old line and the end of a new one could read as a report that nobody sent. A
// file's size and time can't tell that from an append. So a file is read through once before the
// feed begins, and each piece is only handed over if it still has the checksum that it had then.
import error
import io
import xxh

// What one read of a file returned.
data Piece { size: Size, checksum: u64 }

fn Piece.of(bytes: [u8]) -> Piece { Piece { size: bytes.size, checksum: xxh.xxh64(bytes) } }

// The first of the unread pieces is at the offset `at`.
type CheckedFile { file: io.File, at: Int, unread: Deque<Piece> }

pub type Input = file(CheckedFile) | stream(io.Reader)

// Where a file's first reading comes from.
type Source = whole_file(io.Reader) | rest_of_stdin(RestOfStdin)

// Nothing says where in its file this starts, so that's counted back once its end has been read.
type RestOfStdin { size_read: Int = 0, start: Int = 0 }

fn changed() -> error.Error { error.other("the input changed while it was being read") }

// Opens standard input if there's no path.
pub fn open(path: Path?) -> Input {
  opened = if path is some(named) { io.open(named) } else { io.open_stdin() }
  file = take opened else return open_rest_of_stdin()
  if file.stat().kind is not :file { return :stream(file.into_reader()) }

  source = Source.whole_file(file.reader())
  :file(first_reading(file, source))
}

// `io.open_stdin` takes a file for a stream if it's partly read, or open for writing too.
fn open_rest_of_stdin() -> Input {
  opened = {
    if io.stat("/dev/stdin")?.kind == :file { io.open("/dev/stdin") } else { none }
  } catch io.Error { reason: :denied, .. } {
    none
  }

  file = take opened else return :stream(io.stdin())
  :file(first_reading(file, :rest_of_stdin(RestOfStdin {})))
}

fn first_reading(take file: io.File, take source: Source) -> CheckedFile {
  var unread = Deque<Piece>()
  {
    while source.next(file) is some(bytes) { unread.push_back(Piece.of(bytes)) }
  } catch io.Error { reason: :busy, .. } {
    fail changed()
  }

  CheckedFile { file, at: source.start(), unread }
}

// Like any reader, this fails with `:busy` if the file has shrunk.
fn Source.next(edit self, file: io.File) -> List<u8>? {
  match edit self {
    :whole_file(reader) => reader.next()
    :rest_of_stdin(rest) => rest.next(file)
  }
}

fn Source.start(self) -> Int {
  match self {
    :whole_file(_) => 0
    :rest_of_stdin(rest) => rest.start
  }
}

fn RestOfStdin.next(edit self, file: io.File) -> List<u8>? {
  end = file.size()  // This comes before the last read, in case lines are appended after it.
  bytes = io.read_stdin_chunk() else {
    if end < @size_read { fail file.error(:busy) }
    @start = end - @size_read
    return none
  }

  @size_read += bytes.size
  bytes
}

fn CheckedFile.next(edit self) -> List<u8>? {
  // A piece has the size and checksum that it had at first, and the input only ends after the last.
  claim if succeeds and result is some(bytes) { (old @unread).first() == Piece.of(bytes) }
  claim if succeeds { (result is none) == ((old @unread).size == 0) }

  piece = try @unread.pop_front()
  bytes = @file.read_exact(@at, piece.size) else fail changed()
  if Piece.of(bytes) != piece { fail changed() }
  @at += piece.size
  bytes
}

// Returns the next piece of the input, which may end partway through a line, or none at its end.
pub fn Input.next(edit self) -> List<u8>? {
  match edit self {
    :file(file) => file.next()
    :stream(reader) => reader.next()
  }
}
