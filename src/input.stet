// A feed's input, which may be a file that someone writes over while it's being read.
//
// The start of an old line and the end of a new one could read as a report that nobody sent. A
// file's size and time can't tell that from an append. So a file is read through once before the
// feed begins, and each piece is only handed over if it still has the checksum that it had then.
import error
import io
import xxh

// What one read of a file returned.
data Piece { size: Size, checksum: u64 }

fn Piece.of(bytes: [u8]) -> Piece { Piece { size: bytes.size, checksum: xxh.xxh64(bytes) } }

// The first of the unread pieces is at the offset `at`.
type CheckedFile { file: io.File, at: Int, unread: Deque<Piece> }

pub type Input = file(CheckedFile) | stream(io.Reader)

// Where a file's first reading comes from.
type Source = whole_file(io.Reader) | rest_of_stdin(RestOfStdin)

// Nothing says where in its file this starts, so that's counted back once its end has been read.
type RestOfStdin { size_read: Int = 0, start: Int = 0 }

// True if a reader has been asked just once, and `chunk` is what it returned.
spec fn is_one_read(chunk: [u8]?) -> Bool {
  io.Reader.next.calls.size == 1 and last io.Reader.next returned bytes and bytes == chunk
}

fn changed() -> error.Error { error.other("the input changed while it was being read") }

// Opens standard input if there's no path.
pub fn open(path: Path?) -> Input {
  // The first reading goes on to the file's end, and notes a piece for each read.
  claim if succeeds and result is :file(checked) {
    last Source.next returned none
      and checked.unread.size == Source.next.calls.size - 1
      and every Source.next(_, _) returned chunk {
        if chunk is some(bytes) {
          any piece in checked.unread { piece == Piece.of(bytes) }
        }
      }
  }

  opened = if path is some(named) { io.open(named) } else { io.open_stdin() }
  file = take opened else return open_rest_of_stdin()
  if file.stat().kind is not :file { return :stream(file.into_reader()) }

  source = Source.whole_file(file.reader())
  :file(first_reading(file, source))
}

// `io.open_stdin` takes a file for a stream if it's partly read, or open for writing too.
fn open_rest_of_stdin() -> Input {
  opened = {
    if io.stat("/dev/stdin")?.kind == :file { io.open("/dev/stdin") } else { none }
  } catch io.Error { reason: :denied, .. } {
    none
  }

  file = take opened else return :stream(io.stdin())
  :file(first_reading(file, :rest_of_stdin(RestOfStdin {})))
}

fn first_reading(take file: io.File, take source: Source) -> CheckedFile {
  var unread = Deque<Piece>()
  {
    while source.next(file) is some(bytes) { unread.push_back(Piece.of(bytes)) }
  } catch io.Error { reason: :busy, .. } {
    fail changed()
  }

  CheckedFile { file, at: source.start(), unread }
}

// Like any reader, this fails with `:busy` if the file has shrunk.
fn Source.next(edit self, file: io.File) -> List<u8>? {
  claim if succeeds {
    match old self {
      :whole_file(_) => is_one_read(result)
      :rest_of_stdin(_) => io.read_stdin_chunk.calls.size == 1
        and last io.read_stdin_chunk returned chunk
        and chunk == result
    }
  }

  match edit self {
    :whole_file(reader) => reader.next()
    :rest_of_stdin(rest) => rest.next(file)
  }
}

fn Source.start(self) -> Int {
  match self {
    :whole_file(_) => 0
    :rest_of_stdin(rest) => rest.start
  }
}

fn RestOfStdin.next(edit self, file: io.File) -> List<u8>? {
  end = file.size()  // This comes before the last read, in case lines are appended after it.
  bytes = io.read_stdin_chunk() else {
    if end < @size_read { fail file.error(:busy) }
    @start = end - @size_read
    return none
  }

  @size_read += bytes.size
  bytes
}

// True if `chunk` has the size and checksum of the first piece that `start` had yet to read, and
// just the other pieces are left. It's none only if there was no such piece.
spec fn CheckedFile.has_handed_over(self, chunk: [u8]?, start: CheckedFile) -> Bool {
  bytes = chunk else return start.unread.size == 0
  start.unread.first() == Piece.of(bytes)
    and @unread.size == start.unread.size - 1
    and every at in 0..@unread.size { @unread[at] == start.unread[at + 1] }
}

fn CheckedFile.next(edit self) -> List<u8>? {
  claim if succeeds { @has_handed_over(result, old self) }

  piece = try @unread.pop_front()
  bytes = @file.read_exact(@at, piece.size) else fail changed()
  if Piece.of(bytes) != piece { fail changed() }
  @at += piece.size
  bytes
}

// Returns the next piece of the input, which may end partway through a line, or none at its end.
pub fn Input.next(edit self) -> List<u8>? {
  // No piece is skipped, and the input doesn't end before its file or its stream does.
  claim if succeeds {
    match old self {
      :file(start) => self is :file(file) and file.has_handed_over(result, start)
      :stream(_) => self is :stream(_) and is_one_read(result)
    }
  }

  match edit self {
    :file(file) => file.next()
    :stream(reader) => reader.next()
  }
}
