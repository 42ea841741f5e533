// Streams a dump to standard output. One core at a time reads and cuts a batch, any core rewrites
// it, and the results are written in order.
import cores
import io
import ./cipher { Key }
import ./policy { Policy }
import ./rewriter
import ./splitter { Batch, Splitter }

// A batch, its marks and its output should fit in one core's cache together.
const window_size = 128 * 1024

pub data LostOutput { cause: io.Error }

type Source { reader: io.Reader, splitter: Splitter }

fn Source.next(edit self) -> Batch? {
  if @splitter.has_ended() { return none }
  var wanted = window_size
  loop {
    available = @reader.fill(wanted)
    if @splitter.cut(@reader.buffered(), is_last: available < wanted) is some(batch) {
      @reader.skip(batch.text.size)
      return batch
    }

    // A long row is scanned again from its start, so doubling keeps the total work linear.
    wanted = 2 * available
  }
}

// Returns the number of rows in each table.
pub fn disguise(take reader: io.Reader, take policy: Policy, key: Key) -> List<(Text, Int)> {
  (_, source) = cores.fold_stream(
    Source { reader, splitter: Splitter.new(policy) },
    Source.next,
    :in_order,
    (),
    batch => rewriter.rewrite(key, batch),
    (edit _, take output) => io.write_stdout(output) catch e { fail LostOutput { cause: e } },
  )

  source.splitter.row_counts()
}
