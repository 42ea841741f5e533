// One column's values in up to 64 rows, with a row in each lane. A u64 stands for a set of lanes.
import hint
import masks
import ./marks

pub const lanes = 64

// Values are read and written a whole word or vector at a time, so a text needs this many spare
// bytes at its end.
pub const padding = 128

// The rows have to lie within this many bytes. Then an offset is a u16, which makes vectors of them
// short, and none of them can be out of range.
pub const window_size = 1 << 16

pub inline fn is_window(text: [u8]) -> Bool { text.size == window_size + padding }

pub type Lane = Int where 0 <= it < lanes
pub type LaneCount = Int where 1 <= it <= lanes
pub type Shorts = [u16; lanes]
pub type Words = [u64; lanes]

// How far into a value a word begins.
pub type Reach = Int where 0 <= it <= padding - 8

// The index of each row's opening mark, and where their window begins in the text. The lanes from
// `count` on are unused, and repeat the last row.
pub type Rows { count: LaneCount, opening_marks: [Int; lanes], pub readonly window_start: Int }

// The mark before each value of a column, the byte before that, and the two after it.
pub type Edges { offsets: Shorts, before: Shorts, after: Shorts }

// Parts of a window.
pub data Spans { count: LaneCount, starts: Shorts, sizes: Shorts }

pub data Cells { spans: Spans, nulls: u64, strings: u64, negatives: u64 }

pub inline fn has(set: u64, lane: Lane) -> Bool { (set >> lane) & 1 == 1 }

pub inline fn first_lanes(count: LaneCount) -> u64 { u64.max_value() >> (lanes - count) }

// For a test of Words, four masks of 16 take far fewer instructions than one of 64.
pub inline fn lanes_where(is_chosen: fn(Lane) -> Bool) -> u64 {
  var set: u64 = 0
  for part in 0..4 {
    set |= u64(masks.bitmask_x16(k => is_chosen(16 * part + k))) << (16 * part)
  }

  set
}

pub inline fn each_of<E>(set: u64, visit: fn(Lane) fails E) {
  var rest = set
  while rest != 0 {
    visit(masks.first_set_bit(rest))
    rest = masks.clear_first_set_bit(rest)
  }
}

pub inline fn each_byte(byte: u8) -> u64 { 0x0101_0101_0101_0101 * u64(byte) }

// Whether each byte is below the same byte of `limits`, which is from 1 to 128.
pub inline fn are_below(bytes: u64, limits: u64) -> Bool {
  ((bytes +% (each_byte(0x80) - limits)) | bytes) & each_byte(0x80) == 0
}

pub inline fn Spans.used(self) -> u64 { first_lanes(@count) }

pub inline fn Spans.end(self, lane: Lane) -> Int { Int(@starts[lane]) + @sizes[lane] }

// Returns eight bytes of each span, even if they go past its end.
pub simd fn Spans.load(self, window: [u8], reach: Reach) -> Words {
  require is_window(window)

  shifted = window[reach..][..window_size + 8]
  var words: Words = [0; lanes]
  for k in 0..lanes { words[k] = shifted.load_le64(@starts[k]) }
  words
}

// Flips bits in those bytes. Unlike storing whole words, that can't undo a neighbor's change.
pub fn Spans.flip(self, edit window: [u8], reach: Reach, changes: Words) {
  require is_window(window)

  edit shifted = window[reach..][..window_size + 8]
  for k in 0..@count {
    shifted.store_le64(@starts[k], shifted.load_le64(@starts[k]) ^ changes[k])
  }
}

pub fn Rows.new(opening_marks: [Int], window_start: Int) -> Rows {
  count: LaneCount = opening_marks.size
  var rows = Rows { count, opening_marks: [opening_marks[count - 1]; lanes], window_start }
  rows.opening_marks[..count].copy_from(opening_marks)
  rows
}

pub simd fn Rows.edges(self, window: [u8], mark_offsets: [Int], column: Size) -> Edges {
  require is_window(window)

  of_column = mark_offsets[column..]
  var offsets: Shorts = [0; lanes], firsts: Shorts = [0; lanes], around = [u32(0); lanes]
  for k in 0..lanes { offsets[k] = u16.wrap(of_column[@opening_marks[k]]) }

  // The window may begin with an opening mark, and no value ends at one.
  for k in 0..lanes {
    offsets[k] -%= u16.wrap(@window_start)
    firsts[k] = offsets[k] -% u16(column > 0)
  }

  for k in 0..lanes { around[k] = window.load_le32(firsts[k]) }
  shift = if column > 0 { 16 } else { 8 }
  var before: Shorts = [0; lanes], after: Shorts = [0; lanes]
  for k in 0..lanes {
    (before[k], after[k]) = (u16(around[k] & 0xff), u16.wrap(around[k] >> shift))
  }

  Edges { offsets, before, after }
}

// Returns the values between two sets of marks, without the spaces around them.
pub simd fn Rows.between(self, window: [u8], left: Edges, right: Edges) -> Cells {
  require is_window(window)

  var spans = Spans { count: @count, starts: [0; lanes], sizes: [0; lanes] }
  var firsts: Shorts = [0; lanes]

  // The scan has refused the control characters that aren't spaces.
  for k in 0..lanes {
    has_space = left.after[k] & 0xff <= ' '
    firsts[k] = if has_space { left.after[k] >> 8 } else { left.after[k] & 0xff }
    spans.starts[k] = left.offsets[k] +% if has_space { 2 } else { 1 }
    spans.sizes[k] = right.offsets[k] -% spans.starts[k]
  }

  with_more_space = masks.bitmask_x64(k => min(firsts[k], right.before[k]) <= ' ')
  each_of(with_more_space & spans.used(), k => {
    (start, end) = trim(window, Int(left.offsets[k]) + 1, right.offsets[k])
    (spans.starts[k], spans.sizes[k], firsts[k]) = (u16(start), u16(end - start), window[start])
  })

  var nulls = masks.bitmask_x64(k => (firsts[k] == 'N') & (spans.sizes[k] == 4)) & spans.used()
  if nulls != 0 {
    var words = [u32(0); lanes]
    for k in 0..lanes { words[k] = window.load_le32(spans.starts[k]) }
    nulls &= lanes_where(k => words[k] == "NULL".bytes.load_le32(0))
  }

  strings = masks.bitmask_x64(k => firsts[k] == '\'') & spans.used()
  Cells { spans, nulls, strings, negatives: masks.bitmask_x64(k => firsts[k] == '-') }
}

pub fn trim(text: [u8], from: Int, to: Int) -> (Int, Int) {
  hint.no_inline()
  var start = from, end = to
  while start < end and marks.is_space(text[start]) { start += 1 }
  while start < end and marks.is_space(text[end - 1]) { end -= 1 }
  (start, end)
}
