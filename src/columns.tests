// Helps to test the code that works on a column's cells.
import ./cells { Cells, Edges, lanes }
import ./cipher { Key }
import ./identifiers

pub const test_key = Key.new("test key")
pub const salt: u64 = 5

// Lays values out in rows, and calls `rewrite` on each 64 of them. Returns what each value has
// become, or none if `rewrite` left its lane out, in which case it mustn't have changed.
pub fn rewritten(values: [Text], rewrite: fn(edit [u8], Cells) -> u64) -> List<Text?> {
  var results = List<Text?>()
  for group in values.chunks(lanes) {
    var text = concat(["(", group.join(","), ")", " ".repeat(cells.padding)])
    var offsets: List<Int> = [0], rows = [0; lanes], edges = [Edges {}; 2]
    for k, value in group {
      offsets.push(offsets[k] + value.size + 1)
      rows[k] = k
    }

    for side in 0..2 { edges[side].read(text, offsets, rows, group.size, side) }
    done = rewrite(edit text, Cells.between(text, edges[0], edges[1], group.size))
    after = List.filled_by(group.size, k => text[offsets[k] + 1..offsets[k + 1]].utf8_lossy())
    expect text.trim_end() == "({after.join(",")})".bytes
    for k, value in after {
      expect cells.has(done, k) or value == group[k]
      results.push(if cells.has(done, k) { value } else { none })
    }
  }

  results
}

pub fn plain_substitute(original: Str) -> Text {
  var value = copy original.bytes
  pair = identifiers.to_pair(test_key, salt, value)
  identifiers.write(test_key, salt, cipher.permute(test_key, pair), edit value)
  value.into_text_lossy()
}
