// Divides the input into pieces that probably end between two rows, so that each can be scanned
// without waiting for the one before it. That's only a guess, which the splitter checks.
import io
import system
import ./cells

// A piece, its marks and its output should fit in one core's cache together.
pub const usual_size = 128 * 1024

// How much of a piece's end is searched for the end of a row.
const search_size = 4096

// A file whose size is known. Each core can read its own pieces of it.
pub type WholeFile { file: io.File, size: Int }

pub data Piece { number: Int, content: Content, is_last: Bool }
pub type Content = in_file(start: Int, end: Int) | loaded(List<u8>)

// `unused` is what has been read from a stream beyond the last piece.
pub type Divider {
  piece_size: Int,
  count: Int = 0,
  position: Int = 0,
  unused: List<u8> = [],
  has_ended: Bool = false,
}

// `stream` is a named pipe or a device.
pub type Input = whole(WholeFile) | stream(io.File) | standard_input

pub fn Input.open(path: Path?) -> Input {
  opened = if path is some(named) { io.open(named) } else { io.open_stdin() }
  file = take opened else return :standard_input
  stat = file.stat()

  // A file that the system makes up as it's read has a size of 0.
  if stat.kind is :file and stat.size > 0 { return :whole(WholeFile { file, size: stat.size }) }
  :stream(file)
}

pub fn Divider.new(piece_size: Int) -> Divider { Divider { piece_size } }

// `spare` returns a list to read into, whose contents don't matter.
pub fn Divider.next(edit self, input: Input, spare: fn() -> List<u8>) -> Piece? {
  // Each piece of a file begins where the last one ended, and the last ends where the file does.
  claim if succeeds and input is :whole(file) and result is some(piece) {
    piece.content == :in_file(old @position, @position)
      and (not piece.is_last or @position == file.size)
  }

  if @has_ended { return none }
  content = if input is :whole(whole) { @next_range(whole) } else { @read_next(input, spare()) }
  @count += 1
  Piece { number: @count - 1, content, is_last: @has_ended }
}

fn Divider.next_range(edit self, whole: WholeFile) -> Content {
  start = @position
  @position = min(start + @piece_size, whole.size)
  @has_ended = @position == whole.size
  if not @has_ended {
    from = max(start, @position - search_size)
    @position = from + likely_row_end(whole.read(from, @position, []))
  }

  :in_file(start, @position)
}

fn Divider.read_next(edit self, input: Input, take text: List<u8>) -> Content {
  var size = @unused.size
  resize(edit text, @piece_size)
  text[..size].copy_from(@unused)
  while size < @piece_size and not @has_ended {
    count = input.read_some(@position, edit text[size..@piece_size])
    size += count
    @position += count
    @has_ended = count == 0
  }

  end = if @has_ended { size } else { likely_row_end(text[..size]) }
  @unused = text[end..size]
  text.truncate(end)
  :loaded(text)
}

pub fn Input.load(self, take content: Content, spare: fn() -> List<u8>) -> List<u8> {
  match take content {
    :loaded(text) => text
    :in_file(start, end) => {
      :whole(whole) = self else panic("only a whole file is divided by offsets")
      whole.read(start, end, spare())
    }
  }
}

// Returns the offset after the last comma that's between ) and (, or else the text's size.
fn likely_row_end(text: [u8]) -> Int {
  for at in reverse max(text.size - search_size, 0)..text.size {
    if text[at] != '(' { continue }
    before = text[..at].trim_end()
    if before.strip_suffix(",") is some(row) and row.trim_end().ends_with(")") {
      return before.size
    }
  }

  text.size
}

fn WholeFile.read(self, start: Int, end: Int, take text: List<u8>) -> List<u8> {
  resize(edit text, end - start)
  if @file.read_at(start, edit text) < text.size { fail @file.error(:busy) }  // It has shrunk.
  text
}

// A new list gets all the room that it will need, since growing it later would double it.
fn resize(edit text: List<u8>, size: Int) {
  if text.is_empty() { text.reserve_exact(size + search_size + cells.padding) }
  text.grow_to(size, 0)
  text.truncate(size)
}

// Returns 0 at the end of the input.
fn Input.read_some(self, position: Int, edit into: [u8]) -> Int {
  if self is :stream(file) { return file.read_at(position, edit into) }
  reason: system.FsError = match system.Stdin.read_into(edit into) {
    :ok(count) => return count
    :closed => return 0
    :failed(cause) => cause
    :canceled => :canceled
    :timed_out => :busy
    :malformed => :other
  }

  fail io.Error { path: io.stdin().name, reason }
}
