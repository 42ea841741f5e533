// These tests use tiny pieces, so that several cores work on a short dump at once.
import system { FakeDisk, FakeStdin, FakeStdout }
import ./refusal

// Some of the texts look like the end of a row.
fn dump_with(secret: Str) -> Text {
  rows = List.filled_by(12, n => "('{"), (".repeat(n % 3 * 4)}', {secret})")
  "TABLE t (a TEXT, b INT NULL);\nROWS t\n{rows.join(",\n")};\nEND;\n"
}

fn run(path: Path?) -> List<(Text, Int)> {
  disguise(Input.open(path), Policy.parse("t.a keep\nt.b blank"), Key.new("key"), piece_size: 40)
}

with Stdout = FakeStdout.new(), Stdin = FakeStdin.new(dump_with("7"))
with Fs, Disk, FileInfo, FileControl = FakeDisk.new()

test "a stream's pieces come out in order, whichever core gets ahead" {
  expect simulate(only: [], () => run(none)) == [("t", 12)]
  expect Stdout.out == dump_with("NULL").bytes
}

test "a file's pieces come out in order, whichever core gets ahead" {
  io.save("dump", dump_with("7"))
  expect simulate(only: [], () => run("dump")) == [("t", 12)]
  expect Stdout.out == dump_with("NULL").bytes
}

test "the first fault is the one that's reported, whichever core gets ahead" {
  Stdin.input = dump_with("7").replace_first("(', 7),\n(", "(', x),\n(1,").into_bytes()
  expect simulate(only: [], () => run(none)) fails refusal.Refusal { line: 4, .. }
  expect dump_with("NULL").bytes.starts_with(Stdout.out) and not Stdout.out.contains("END")
}
