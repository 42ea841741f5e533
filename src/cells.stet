// One column's values in up to 64 rows, with a row in each lane. A u64 stands for a set of lanes.
import masks
import ./marks

pub const lanes = 64

// Values are read and written a whole word or vector at a time, so a text needs this many spare
// bytes at its end.
pub const padding = 128

pub type Lane = Int where 0 <= it < lanes
pub type LaneCount = Int where 1 <= it <= lanes
pub type Words = [u64; lanes]

// Parts of a text. The lanes from `count` on are unused, but still hold offsets in it.
pub data Spans { count: LaneCount, starts: [Int; lanes], sizes: [Int; lanes] }

// The mark before each value of a column, and the eight bytes from the one before that mark on.
pub data Edges { offsets: [Size; lanes] = [0; lanes], bytes: Words = [0; lanes] }

pub data Cells { spans: Spans, nulls: u64, strings: u64, negatives: u64 }

pub inline fn has(set: u64, lane: Lane) -> Bool { (set >> lane) & 1 == 1 }

pub inline fn each_of<E>(set: u64, visit: fn(Lane) fails E) {
  var rest = set
  while rest != 0 {
    visit(masks.first_set_bit(rest))
    rest = masks.clear_first_set_bit(rest)
  }
}

// For work that vectors can't do. It goes four at a time, so it may visit unused lanes too.
pub inline fn each_lane(count: LaneCount, visit: fn(Lane)) {
  for group in 0..(count + 3) / 4 {
    visit(4 * group)
    visit(4 * group + 1)
    visit(4 * group + 2)
    visit(4 * group + 3)
  }
}

pub inline fn Spans.used(self) -> u64 { u64.max_value() >> (lanes - @count) }

pub inline fn Spans.end(self, lane: Lane) -> Int { @starts[lane] + @sizes[lane] }

// Returns the eight bytes that begin `offset` into each span, even if they go past its end.
pub fn Spans.load(self, text: [u8], offset: Size) -> Words {
  shifted = text[offset..]
  var words: Words = [0; lanes]
  each_lane(@count, k => { words[k] = shifted.load_le64(@starts[k]) })
  words
}

// Flips bits in those bytes. Unlike storing whole words, that can't undo a neighbor's change.
pub fn Spans.flip(self, edit text: [u8], offset: Size, changes: Words) {
  edit shifted = text[offset..]
  for k in 0..@count {
    shifted.store_le64(@starts[k], shifted.load_le64(@starts[k]) ^ changes[k])
  }
}

pub inline fn each_byte(byte: u8) -> u64 { 0x0101_0101_0101_0101 * u64(byte) }

// A mask of a word's first bytes. In a lane where `count` isn't from 1 to 8, it means nothing.
pub inline fn low_bytes(count: u64) -> u64 { u64.max_value() >> Int((0 -% 8 *% count) & 63) }

// Drops a word's first bytes. In a lane where `count` isn't below 8, it means nothing.
pub inline fn from_byte(word: u64, count: u64) -> u64 { word >> Int((8 *% count) & 63) }

// Whether each byte is below the same byte of `limits`, which is from 1 to 128.
pub inline fn are_below(bytes: u64, limits: u64) -> Bool {
  ((bytes +% (each_byte(0x80) - limits)) | bytes) & each_byte(0x80) == 0
}

// `rows` has the index in `offsets` of each row's opening parenthesis.
pub simd fn Edges.read(
  edit self,
  text: [u8],
  offsets: [Int],
  rows: [Int; lanes],
  count: LaneCount,
  column: Size,
) {
  of_column = offsets[column..]
  if column > 0 {
    each_lane(count, k => {
      offset = of_column[rows[k]]
      (@bytes[k], @offsets[k]) = (text.load_le64(offset - 1), offset)
    })
  } else {
    // The text may begin with a parenthesis, and no value ends at one.
    each_lane(count, k => {
      offset = of_column[rows[k]]
      (@bytes[k], @offsets[k]) = (text.load_le64(offset) <<% 8, offset)
    })
  }
}

// Returns the values between two sets of marks, without the spaces around them.
pub simd fn Cells.between(text: [u8], before: Edges, after: Edges, count: LaneCount) -> Cells {
  var spans = Spans { count, starts: [0; lanes], sizes: [0; lanes] }, heads: Words = [0; lanes]
  for k in 0..lanes {
    has_space = begins_with_space(before.bytes[k] >> 16)
    heads[k] = if has_space { before.bytes[k] >> 24 } else { before.bytes[k] >> 16 }
    spans.starts[k] = before.offsets[k] + if has_space { 2 } else { 1 }
    spans.sizes[k] = after.offsets[k] - spans.starts[k]
  }

  with_more_space = masks.bitmask_x64(k => begins_with_space(heads[k]))
    | masks.bitmask_x64(k => begins_with_space(after.bytes[k]))
  each_of(with_more_space & spans.used(), k => {
    (start, end) = trim(text, before.offsets[k] + 1, after.offsets[k])
    (spans.starts[k], spans.sizes[k], heads[k]) = (start, end - start, text.load_le64(start))
  })

  null = u64("NULL".bytes.load_le32(0))
  nulls = masks.bitmask_x64(k => (heads[k] & 0xffff_ffff == null) & (spans.sizes[k] == 4))
  strings = masks.bitmask_x64(k => heads[k] & 0xff == '\'')
  negatives = masks.bitmask_x64(k => heads[k] & 0xff == '-')
  Cells { spans, nulls: nulls & spans.used(), strings: strings & spans.used(), negatives }
}

// The scan has refused all other control characters.
inline fn begins_with_space(bytes: u64) -> Bool { bytes & 0xff <= ' ' }

pub inline fn trim(text: [u8], from: Int, to: Int) -> (Int, Int) {
  var start = from, end = to
  while start < end and marks.is_space(text[start]) { start += 1 }
  while start < end and marks.is_space(text[end - 1]) { end -= 1 }
  (start, end)
}
