// The proofs of the lanes take it on trust that `Rows.next` describes each value correctly.
test "each value is found and sorted, whatever space is around it" {
  values = ["7", "-7", "''", "'-'", "'NULL'", "NULL", "NULL7", "NUL", "Null", "7 -7", ""]
  (before, after) = (each("", " ", "\n\t"), each("", " ", "\r\n"))
  var text = List<u8>(), offsets = List<Int>(), opening_marks = List<Int>()
  for value in values {
    opening_marks.push(offsets.size)
    for part in ["({before}{value}{after}", ",{before}{value}{after}", ")", ","] {
      offsets.push(text.size)
      text.extend(part)
    }
  }

  text.grow_to(window_size + padding, ' ')
  var rows = Rows.new()
  rows.select(offsets, opening_marks, 2, 0)
  for _ in 0..2 {
    found = rows.next(text)
    expect found.spans.count == values.size
    for k, value in values {
      expect text[found.spans.starts[k]..found.spans.end(k)] == value.bytes
      expect has(found.nulls, k) == (value == "NULL")
      expect has(found.strings, k) == value.starts_with("'")
      expect has(found.negatives, k) == value.starts_with("-")
    }
  }
}
