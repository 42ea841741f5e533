// These tests use tiny pieces, so that several cores work on a short dump at once.
import system { FakeDisk, FakeStdin, FakeStdout }
import ./refusal

// Some of the texts look like the end of a row.
fn dump_with(value: Str) -> Text {
  rows = List.filled_by(12, n => "('{"), (".repeat(n % 3 * 4)}', {value})")
  "TABLE t (a TEXT, b INT NULL);\nROWS t\n{rows.join(",\n")};\nEND;\n"
}

fn run(path: Path?) -> List<(Text, Int)> {
  disguise(Input.open(path), Policy.parse("t.a keep\nt.b blank"), Key.new("key"), piece_size: 40)
}

with Stdout = FakeStdout.new(), Stdin = FakeStdin.new(dump_with("7"))
with Fs, Disk, FileInfo, FileControl = FakeDisk.new()

test "a stream's pieces come out in order, whichever core gets ahead" {
  expect simulate(only: [], () => run(none)) == [("t", 12)]
  expect Stdout.out == dump_with("NULL").bytes
}

test "a file's pieces come out in order, whichever core gets ahead" {
  io.save("dump", dump_with("7"))
  expect simulate(only: [], () => run("dump")) == [("t", 12)]
  expect Stdout.out == dump_with("NULL").bytes
}

test "the first fault is the one that's reported, whichever core gets ahead" {
  Stdin.input = dump_with("7").replace_first("(', 7),\n(", "(', x),\n(1,").into_bytes()
  expect simulate(only: [], () => run(none)) fails refusal.Refusal { line: 4, .. }
  expect dump_with("NULL").bytes.starts_with(Stdout.out) and not Stdout.out.contains("END")
}

const secret = "48151623"

// Each of these takes the place of the ")" at the end of a row.
const faults = [
  "x)",
  ", {secret})",
  ") {secret}",
  "); {secret} (",
  "), ('{secret}\n', 1)",
  "); TABLE u (pin INT); ROWS u ({secret}); ROWS t ('', 1)",
  "); END; ({secret})",
]

test "a fault in any row leaves no END in the output, and no value in its message" (n: u8) {
  rows = dump_with(secret).split_text("{secret})").list()
  row = 1 + n % 12
  (before, after) = (rows[..row].join("{secret})"), rows[row..].join("{secret})"))
  fault = faults[n % faults.size]
  Stdin.input = concat([before, secret, fault, after])
  message = "{simulate(only: [], () => run(none))}" catch e { "{e}" }
  expect message.starts_with("line {row + 2}: ") and not message.contains(secret)
  expect concat([before.replace(secret, "NULL"), "NULL", fault]).starts_with(Stdout.out)
  expect not Stdout.out.contains("END") and not Stdout.out.contains(secret)
}

// Fails one write, and would take any that came after it.
shared type FlakyOutput { failing_write: Int, writes: Int = 0, out: List<u8> = [] }

FlakyOutput is Stdout {
  forward write, flush

  fn write_unbuffered(edit self, data: [u8], _more_ms: Int) -> Stdout.write_unbuffered {
    @writes += 1
    if @writes == @failing_write { return :failed(:full) }
    @out.extend(data)
    :done
  }
}

test "nothing is written after a write has failed"
    with Stdout = FlakyOutput { failing_write: each(1, 3, 6) } {
  expect simulate(only: [], () => run(none)) fails LostOutput { .. }
  expect Stdout.writes == Stdout.failing_write and dump_with("NULL").bytes.starts_with(Stdout.out)
}

// Gives a byte at a time, and then fails instead of ending.
shared type BrokenInput { bytes: List<u8> }

BrokenInput is Stdin {
  forward open_file, stat_file

  fn read(self, _max_bytes: Int) -> Stdin.read { :failed(:other) }

  fn read_into(edit self, edit into: [u8]) -> Stdin.read_into {
    if @bytes.is_empty() { return :failed(:other) }
    into[0] = @bytes.remove(0)
    :ok(1)
  }
}

test "END isn't written if a read fails, even after it"
    with Stdin = BrokenInput { bytes: concat([dump_with("7"), " ".repeat(each(0, 100))]) } {
  expect simulate(only: [], () => run(none)) fails io.Error { reason: :other, .. }
  expect dump_with("NULL").bytes.starts_with(Stdout.out) and not Stdout.out.contains("END")
}

test "a value gets the same substitute whichever core's tables it meets" {
  row = "(4815, 1984-05-06, 'Ann Lee')"
  dump = "TABLE t (a INT, b DATE, c TEXT); ROWS t\n{"{row},\n".repeat(40)}{row};\nEND;"
  Stdin.input = dump.into_bytes()
  all_made_up = Policy.parse("t.a substitute x\nt.b substitute x\nt.c alias")
  _ = simulate(only: [], () => disguise(Input.open(none), all_made_up, Key.new("key"), 300))
  rows = Stdout.out.utf8_lossy().lines()[1..42].map(line => "{line.trim_chars(ascii_set(",;"))}")
  expect rows == List.filled(41, rows[0])
  expect not row.split(',').any(value => rows[0].contains(value))
}
