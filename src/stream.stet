// Streams a dump to standard output. Each core takes a piece, scans it, waits for its turn with the
// splitter, and rewrites the batch that it gets. The results are written in order.
import cores
import io
import net { ThisCore }
import tasks
import ./cipher { Key }
import ./marks { Scan }
import ./pieces { Divider, Input, Piece }
import ./policy { Policy }
import ./rewriter { Rewriter }
import ./splitter { Splitter }

const turn_passed = tasks.Notify.new()

pub data LostOutput { cause: io.Error }

// The splitter is passed from each piece to the next.
port type Relay { splitter: Splitter?, next_piece: Int = 0 }

locked port Turns = Relay

pub fn Relay.begin(edit self, piece: Int) -> Splitter? {
  if piece == @next_piece { @splitter.take() } else { none }
}

pub fn Relay.pass_on(edit self, take splitter: Splitter) {
  @splitter = splitter
  @next_piece += 1
  turn_passed.derive(@next_piece).wake_all()
}

// Holds values between pieces, each with the number of the core whose cache it's likely to be in.
port type Pool<T: Owned> { idle: List<(Int, T)> = [] }

locked port Buffers = Pool<List<u8>>
locked port Workspaces = Pool<Workspace>

type Workspace { rewriter: Rewriter, spare: Scan }
type Output { text: List<u8>, core: Int, is_reusable: Bool }

// Room that's never used takes no memory, but a list that has been outgrown does.
fn Workspace.new(key: Key) -> Workspace {
  var spare = Scan {}
  spare.marks.reserve(pieces.usual_size / 2)
  Workspace { rewriter: Rewriter.new(key), spare }
}

// Prefers the value that this core used last.
pub fn Pool.fetch<T: Owned>(edit self, core: Int) -> T? {
  if @idle.is_empty() { return none }
  (_, value) = @idle.remove(@idle.find_last_where(((user, _)) => user == core) else 0)
  value
}

pub fn Pool.store<T: Owned>(edit self, core: Int, take value: T) { @idle.push((core, value)) }

fn spare_buffer() -> List<u8> { Buffers.fetch(ThisCore.me()) else [] }

// Returns none if the run has stopped for an earlier piece's failure.
fn wait_for_turn(piece: Int) -> Splitter? {
  :ok(splitter) = turn_passed.derive(piece).wait_for_item(() => Turns.begin(piece)) else return none
  splitter
}

fn disguise_piece(input: Input, key: Key, take piece: Piece) -> Output? {
  // No text goes on to be written unless the rewriter has been through it.
  claim if succeeds and result is not none { Rewriter.rewrite returned _ }

  core = ThisCore.me()
  text = input.load(take piece.content, spare_buffer)
  var workspace = Workspaces.fetch(core) else Workspace.new(key)
  scan = marks.scan(text, replace(edit workspace.spare, Scan {}))

  var splitter = try wait_for_turn(piece.number)
  var cut = splitter.cut(text, scan, piece.is_last)
  Turns.pass_on(splitter)

  // A list that has held a very long row would be wasted on ordinary pieces.
  is_reusable = (cut?.text.size else 0) <= 2 * pieces.usual_size
  if edit cut is some(batch) {
    workspace.rewriter.rewrite(edit batch)
    swap(edit workspace.spare, edit batch.scan)
  }

  Workspaces.store(core, workspace)
  rewritten = try take cut
  Output { text: take rewritten.text, core, is_reusable }
}

fn write(take output: Output) {
  claim if succeeds { io.write_stdout returned _ }

  io.write_stdout(output.text) catch e { fail LostOutput { cause: e } }
  if output.is_reusable { Buffers.store(output.core, take output.text) }
}

// Returns the number of rows in each table.
pub fn disguise(
  input: Input,
  take policy: Policy,
  key: Key,
  piece_size: Int = pieces.usual_size,
) -> List<(Text, Int)> {
  // It only succeeds if the splitter has reached END, and no write has failed.
  claim if succeeds { Splitter.finish returned _ }
  claim if succeeds { io.write_stdout never failed }

  // A pipe holds little, so every core would stall whenever its writer had to wait for one.
  if input is not :whole(_) and cores.count() >= 4 { cores.at_most(cores.count() - 1) }

  with Turns = Relay { splitter: Splitter.new(policy) },
      Buffers = Pool<List<u8>> {},
      Workspaces = Pool<Workspace> {} {
    (piece_count, _) = cores.fold_stream(
      Divider.new(piece_size),
      (edit divider) => divider.next(input, spare_buffer),
      :in_order,
      0,
      (take piece) => disguise_piece(input, key, piece),
      (edit count, take output) => {
        if take output is some(ready) { write(ready) }
        count += 1
      },
    )

    var splitter = Turns.begin(piece_count) else panic("every piece has had its turn")
    splitter.finish()
  }
}
