// One column's values in up to 64 rows, with a row in each lane. A u64 stands for a set of lanes.
part proofs/cells

import masks

pub const lanes = 64

// Values are read and written a whole word or vector at a time, so a text needs this many spare
// bytes at its end.
pub const padding = 128

// The rows have to lie within this many bytes. Then an offset is a u16, which makes vectors of them
// short, and none of them can be out of range.
pub const window_size = 1 << 16

pub inline fn is_window(text: [u8]) -> Bool { text.size == window_size + padding }

pub type Lane = Int where 0 <= it < lanes
pub type LaneCount = Int where 1 <= it <= lanes
pub type Shorts = [u16; lanes]
pub type Words = [u64; lanes]

// How far into a value a word begins.
pub type Reach = Int where 0 <= it <= padding - 8

// Where some rows' window begins in the text, the offsets in it of its marks, and the index among
// those of each row's opening mark. The lanes from `count` on are unused, and repeat the first row.
pub type Rows {
  count: LaneCount = 1,
  pub readonly window_start: Int = 0,
  marks: List<u16> = [],
  opening_marks: Shorts = [0; lanes],
  next_column: Size = 0,
  next_edges: Edges = Edges {},
}

// The mark before each value of a column, the byte before that, and the two after it.
type Edges { offsets: Shorts = [0; lanes], before: Shorts = [0; lanes], after: Shorts = [0; lanes] }

// Parts of a window.
pub data Spans { count: LaneCount, starts: Shorts, sizes: Shorts }

pub data Cells { spans: Spans, nulls: u64, strings: u64, negatives: u64 }

pub inline fn has(set: u64, lane: Lane) -> Bool { (set >> lane) & 1 == 1 }

pub inline fn first_lanes(count: LaneCount) -> u64 {
  claim every k in 0..lanes { has(result, k) == (k < count) } by bits

  u64.max_value() >> (lanes - count)
}

// For a test of Words, four masks of 16 take far fewer instructions than one of 64.
pub inline fn lanes_where(is_chosen: fn(Lane) -> Bool) -> u64 {
  claim every k in 0..lanes { has(result, k) == is_chosen(k) }

  var set: u64 = 0
  for part in 0..4 {
    set |= u64(masks.bitmask_x16(k => is_chosen(16 * part + k))) << (16 * part)
  }

  set
}

pub inline fn each_of<E>(set: u64, visit: fn(Lane) fails E) {
  var rest = set
  while rest != 0 {
    visit(masks.first_set_bit(rest))
    rest = masks.clear_first_set_bit(rest)
  }
}

pub fn list_of(set: u64) -> List<Lane> {
  claim every k in 0..lanes { has(set, k) == result.has(k) }
  claim every j in 0..result.size {
    every i in 0..j { result[i] < result[j] }
  }

  var found = List<Lane>(), rest = set
  found.reserve(set.count_ones())
  spec var from = 0
  while rest != 0 {
    invariant every k in 0..lanes { has(rest, k) == (k >= from and has(set, k)) }
    invariant every k in 0..lanes { has(rest, k) or not has(set, k) or found.has(k) }
    invariant every j, lane in found {
      lane < from and has(set, lane) and every i in 0..j { found[i] < lane }
    }

    found.push(masks.first_set_bit(rest))
    spec from = masks.first_set_bit(rest) + 1
    rest = masks.clear_first_set_bit(rest)
  }

  found
}

// Splits each word into four, from the low end up.
pub inline fn quarters(words: Words) -> [Shorts; 4] {
  claim every n in 0..4 {
    every k in 0..lanes { result[n][k] == (words[k] >> (16 * n)) & 0xffff }
  }

  var halves = [[u32(0); lanes]; 2], parts = [[u16(0); lanes]; 4]
  for n in 0..2 {
    for k in 0..lanes { halves[n][k] = u32.wrap(words[k] >> (32 * n)) }
  }

  for n in 0..4 {
    for k in 0..lanes { parts[n][k] = u16.wrap(halves[n / 2][k] >> (16 * (n % 2))) }
  }

  parts
}

pub inline fn join_quarters(parts: [Shorts; 4]) -> Words {
  claim every n in 0..4 {
    every k in 0..lanes { parts[n][k] == (result[k] >> (16 * n)) & 0xffff }
  }

  var halves = [[u32(0); lanes]; 2], words: Words = [0; lanes]
  for n in 0..2 {
    for k in 0..lanes {
      halves[n][k] = u32(parts[2 * n][k]) | (u32(parts[2 * n + 1][k]) << 16)
    }
  }

  for k in 0..lanes { words[k] = u64(halves[0][k]) | (u64(halves[1][k]) << 32) }
  words
}

pub inline fn Spans.used(self) -> u64 { first_lanes(@count) }

pub inline fn Spans.end(self, lane: Lane) -> Int { Int(@starts[lane]) + @sizes[lane] }

// The lanes that don't hold a string mean nothing afterward.
pub simd fn Spans.drop_quotes(edit self) {
  claim @count == old @count and every k in 0..lanes {
    @starts[k] == (old @starts)[k] +% 1 and @sizes[k] == (old @sizes)[k] -% 2
  }

  for k in 0..lanes { (@starts[k], @sizes[k]) = (@starts[k] +% 1, @sizes[k] -% 2) }
}

// Returns eight bytes of each span, even if they go past its end.
pub simd fn Spans.load(self, window: [u8], reach: Reach) -> Words {
  require is_window(window)
  claim every k in 0..lanes {
    every n in 0..8 { byte_of(result[k], n) == window[@starts[k] + reach + n] }
  }

  shifted = window[reach..][..window_size + 8]
  var words: Words = [0; lanes]
  for k in 0..lanes { words[k] = shifted.load_le64(@starts[k]) }
  words
}

pub simd fn Spans.load_pair(self, window: [u8], reach: Reach) -> Shorts {
  require is_window(window)
  claim every k in 0..lanes {
    result[k] == window[@starts[k] + reach] + 256 * window[@starts[k] + reach + 1]
  }

  shifted = window[reach..][..window_size + 8]
  var pairs: Shorts = [0; lanes]
  for k in 0..lanes { pairs[k] = shifted.load_le16(@starts[k]) }
  pairs
}

// Flips bits in eight bytes of each span. Unlike storing whole words, that can't undo a neighbor's
// change.
pub fn Spans.flip(self, edit window: [u8], reach: Reach, changes: Words) {
  require is_window(window)
  claim @have_flipped(reach, changes, old window, window)

  edit shifted = window[reach..][..window_size + 8]
  for k in 0..@count {
    invariant every at in 0..shifted.size {
      shifted[at] == (old window)[reach + at] ^ @flips(reach, changes, k, reach + at)
    }

    flip_word(edit shifted, @starts[k], changes[k])
  }
}

inline fn flip_word(edit bytes: [u8], start: u16, change: u64) {
  require bytes.size == window_size + 8
  claim every at in 0..bytes.size { bytes[at] == (old bytes)[at] ^ byte_of(change, at - start) }

  proof {
    loaded_bytes(bytes, start)
    flipped_bytes(bytes.load_le64(start), change)
  }

  bytes.store_le64(start, bytes.load_le64(start) ^ change)
  proof loaded_bytes(bytes, start)
  prove bytes.load_le64(start) == (old bytes).load_le64(start) ^ change
}

pub inline fn look_up(table: [u16], indexes: Shorts) -> Shorts {
  claim every k in 0..lanes { table.get(indexes[k]) == result[k] }

  var found: Shorts = [0; lanes]
  for k in 0..lanes { found[k] = table[indexes[k]] }
  found
}

inline fn load_four(window: [u8], starts: Shorts) -> [u32; lanes] {
  require is_window(window)

  var words = [u32(0); lanes]
  for k in 0..lanes { words[k] = window.load_le32(starts[k]) }
  words
}

pub fn Rows.new() -> Rows { Rows {} }

// Moves on to the rows that have these indexes in `text_marks`, and that end in the window.
pub simd fn Rows.select(
  edit self,
  text_marks: [Int],
  opening_marks: [Int],
  columns: Int,
  window_start: Size,
) {
  (@count, @window_start, @next_column) = (opening_marks.size, window_start, 0)
  first = opening_marks[0]
  @opening_marks = [0; lanes]
  for k in 0..@count { @opening_marks[k] = u16(opening_marks[k] - first) }

  in_window = text_marks[first..=opening_marks[@count - 1] + columns]
  @marks.grow_to(in_window.size, 0)
  edit offsets = @marks[..in_window.size]
  for n, offset in in_window { offsets[n] = u16(offset - window_start) }
}

inline fn Rows.edges(self, window: [u8], column: Size, bytes_before: u16) -> Edges {
  require is_window(window), bytes_before <= 1

  offsets = look_up(@marks[column..], @opening_marks)
  var firsts: Shorts = [0; lanes], before: Shorts = [0; lanes], after: Shorts = [0; lanes]
  for k in 0..lanes { firsts[k] = offsets[k] - bytes_before }
  around = load_four(window, firsts)
  for k in 0..lanes { before[k] = u16(around[k] & 0xff) }
  for k in 0..lanes { after[k] = u16.wrap(around[k] >> (8 + 8 * bytes_before)) }
  Edges { offsets, before, after }
}

// Returns the next column's values, without the spaces around them.
pub simd fn Rows.next(edit self, window: [u8]) -> Cells {
  require is_window(window)
  claim result.spans.are_apart()

  // The window may begin with an opening mark, and no value ends at one.
  left = if @next_column == 0 { @edges(window, 0, bytes_before: 0) } else { @next_edges }
  @next_column += 1
  right = @edges(window, @next_column, bytes_before: 1)
  @next_edges = right

  var spans = Spans { count: @count, starts: [0; lanes], sizes: [0; lanes] }
  var firsts: Shorts = [0; lanes]

  // The scan has refused the control characters that aren't spaces.
  for k in 0..lanes {
    has_space = left.after[k] & 0xff <= ' '
    firsts[k] = if has_space { left.after[k] >> 8 } else { left.after[k] & 0xff }
    spans.starts[k] = left.offsets[k] + if has_space { 2 } else { 1 }
    spans.sizes[k] = right.offsets[k] - spans.starts[k]
  }

  with_more_space = masks.bitmask_x64(k => min(firsts[k], right.before[k]) <= ' ') & spans.used()
  if with_more_space != 0 {
    spans.trim(window, with_more_space, left.offsets, right.offsets, edit firsts)
  }

  spans.check_order()
  var nulls = masks.bitmask_x64(k => (firsts[k] == 'N') & (spans.sizes[k] == 4)) & spans.used()
  if nulls != 0 {
    words = load_four(window, spans.starts)
    nulls &= lanes_where(k => words[k] == "NULL".bytes.load_le32(0))
  }

  strings = masks.bitmask_x64(k => firsts[k] == '\'') & spans.used()
  Cells { spans, nulls, strings, negatives: masks.bitmask_x64(k => firsts[k] == '-') }
}

// The proofs of the lanes rest on this. It costs a few instructions for all 64 values.
inline fn Spans.check_order(self) {
  claim @are_apart()

  var limits = [u16(0); lanes + 1]
  for k in 0..lanes { limits[k + 1] = @starts[k] + @sizes[k] }
  if masks.bitmask_x64(k => @starts[k] < limits[k]) & @used() != 0 { panic("values are in order") }
  prove every k in 1..@count { @end(k - 1) <= @starts[k] }
}

fn Spans.trim(
  edit self,
  window: [u8],
  chosen: u64,
  left: Shorts,
  right: Shorts,
  edit firsts: Shorts,
) {
  each_of(chosen, k => {
    (start, end) = trim(window, Int(left[k]) + 1, right[k])
    (@starts[k], @sizes[k], firsts[k]) = (u16(start), u16(end - start), window[start])
  })
}

// The text between two marks usually has at most one space, at its start.
pub inline fn trim(text: [u8], from: Size, to: Size) -> (Size, Size) {
  // No part of the value is left out, and no space is left at either end.
  claim from <= result.0 and result.1 <= to
  claim every at in from..to { text[at] <= ' ' or result.0 <= at < result.1 }
  claim result.0 >= result.1 or not (text[result.0].is_space() or text[result.1 - 1].is_space())

  start = from + Int(text[from] <= ' ')
  if text[start] > ' ' and text[to - 1] > ' ' { (start, to) } else { trim_any(text, from, to) }
}

fn trim_any(text: [u8], from: Size, to: Size) -> (Size, Size) {
  rest = text[from..to].trim_start()
  (to - rest.size, to - rest.size + rest.trim_end().size)
}
