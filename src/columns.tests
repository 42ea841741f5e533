// Helps to test the code that works on a column's cells.
import ./cells { Cells, Rows, lanes }
import ./cipher { Key }
import ./identifiers

pub const test_key = Key.new("test key")
pub const salt: u64 = 5

// Lays values out in rows, and calls `rewrite` on each 64 of them. Returns what each value has
// become, or none if `rewrite` left its lane out, in which case it mustn't have changed.
pub fn rewritten(values: [Text], rewrite: fn(edit [u8], Cells) -> u64) -> List<Text?> {
  var results = List<Text?>()
  for group in values.chunks(lanes) {
    var text = concat(["(", group.join(","), ")"]), offsets: List<Int> = [0]
    for k, value in group { offsets.push(offsets[k] + value.size + 1) }
    size = text.size
    text.grow_to(cells.window_size + cells.padding, ' ')

    var rows = Rows.new()
    rows.select(offsets, List.filled_by(group.size, k => k), 1, 0)
    found = rows.next(text)
    done = rewrite(edit text, found)
    after = List.filled_by(group.size, k => text[offsets[k] + 1..offsets[k + 1]].utf8_lossy())
    expect text[..size + cells.padding].trim_end() == "({after.join(",")})".bytes
    for k, value in after {
      expect cells.has(done, k) or value == group[k]
      results.push(if cells.has(done, k) { value } else { none })
    }
  }

  results
}

pub fn plain_substitute(original: Str) -> Text {
  var value = copy original.bytes
  pair = identifiers.to_pair(test_key, salt, value)
  identifiers.write(test_key, salt, cipher.permute(test_key, pair), edit value)
  value.into_text_lossy()
}
