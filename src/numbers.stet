// Checks and substitutes numbers of up to eight digits, one in each lane. A number's digits are the
// bytes of a word, with the first in the lowest byte.
import ./cells { Cells, Spans, Words, lanes }
import ./round_tables { Halves, RoundTables, max_digits }

// `valid` has the lanes that hold a short, well-formed number, and the others have no digits.
// `spans` leaves out the signs, and `point` is the number of digits before the point.
pub type Numbers { pub readonly valid: u64, spans: Spans, digits: Words, point: Words, places: Int }

// An INT has no places.
pub simd fn Numbers.read(window: [u8], values: Cells, places: Int) -> Numbers {
  require 0 <= places < max_digits

  var spans = values.spans
  for k in 0..lanes {
    sign = u16(cells.has(values.negatives, k))
    spans.starts[k] +%= sign
    spans.sizes[k] -%= sign
  }

  first_bytes = spans.load(window, 0)
  later_bytes = if places > 0 { spans.load(window, 1) } else { first_bytes }
  var digits: Words = [0; lanes], point: Words = [0; lanes]
  for k in 0..lanes {
    count = u64(spans.sizes[k]) -% u64(places > 0)
    whole = count -% u64(places)
    joined = (first_bytes[k] & low_bytes(whole)) | (later_bytes[k] & ~low_bytes(whole))
    found = (joined ^ cells.each_byte('0')) & low_bytes(count)
    is_valid = (count <= max_digits)
      & (count > u64(places))
      & cells.are_below(found, cells.each_byte(10))
      & ((places == 0) | (from_byte(first_bytes[k], whole) & 0xff == '.'))
      & ((found & 0xff != 0) | (whole == 1))
    digits[k] = if is_valid { found } else { 0 }
    point[k] = if is_valid { whole } else { 0 }
  }

  negative_zeros = values.negatives & cells.lanes_where(k => digits[k] == 0)
  Numbers {
    valid: cells.lanes_where(k => point[k] != 0) & ~negative_zeros & spans.used(),
    spans,
    digits,
    point,
    places,
  }
}

// Writes the substitutes that `identifiers` would.
pub simd fn Numbers.substitute(self, edit tables: RoundTables, edit window: [u8]) {
  var zeros: Words = [0; lanes], counts: Words = [0; lanes], halves: Words = [0; lanes]
  for k in 0..lanes {
    zeros[k] = u64(@digits[k].trailing_zeros()) / 8
    counts[k] = if @digits[k] == 0 { 0 } else { @point[k] +% u64.wrap(@places) -% zeros[k] }
    halves[k] = if @digits[k] == 0 { 0 } else { to_halves(from_byte(@digits[k], zeros[k])) }
  }

  var digit_counts: Halves = [0; lanes], left: Halves = [0; lanes], right: Halves = [0; lanes]
  for k in 0..lanes {
    digit_counts[k] = u16.wrap(counts[k])
    left[k] = u16.wrap(halves[k])
    right[k] = u16.wrap(halves[k] >> 16)
  }

  tables.permute(digit_counts, edit left, edit right)

  // Each pair of digits has one from each half.
  var pairs = [[u16(0); lanes]; max_digits / 2]
  for k in 0..lanes {
    pairs[0][k] = (1 + left[k] % 9) | ((right[k] % 10) << 8)
    (left[k], right[k]) = (left[k] / 9, right[k] / 10)
  }

  for n in 1..max_digits / 2 {
    for k in 0..lanes {
      pairs[n][k] = (left[k] % 10) | ((right[k] % 10) << 8)
      (left[k], right[k]) = (left[k] / 10, right[k] / 10)
    }
  }

  var changes: Words = [0; lanes], ninth_changes: Words = [0; lanes]
  for k in 0..lanes {
    permuted = u64(pairs[0][k])
      | (u64(pairs[1][k]) << 16)
      | (u64(pairs[2][k]) << 32)
      | (u64(pairs[3][k]) << 48)
    digits = (permuted & low_bytes(counts[k])) <<% Int((8 *% zeros[k]) & 63)
    change = if counts[k] == 0 { 0 } else { @digits[k] ^ digits }
    fraction = change & ~low_bytes(@point[k])
    changes[k] = (change ^ fraction) | (fraction <<% 8)
    ninth_changes[k] = fraction >> 56
  }

  @spans.flip(edit window, 0, changes)
  if cells.lanes_where(k => ninth_changes[k] != 0) != 0 {
    @spans.flip(edit window, 8, ninth_changes)
  }
}

// Returns the left half in the low 16 bits, and the right half above it. The first digit isn't 0.
inline fn to_halves(digits: u64) -> u64 {
  left = (digits & 0xff) + 9 * alternate_digits(digits >> 16) -% 1
  left | (alternate_digits(digits >> 8) << 16)
}

// The number whose digits are bytes 0, 2, 4 and 6, from the least significant up.
inline fn alternate_digits(digits: u64) -> u64 {
  tens = (digits >> 16) & 0xf_0000_000f
  pairs = (digits & 0xf_0000_000f) + 10 * tens
  (pairs & 0xff) + 100 * (pairs >> 32)
}

// A mask of a word's first bytes. In a lane where `count` isn't from 1 to 8, it means nothing.
inline fn low_bytes(count: u64) -> u64 { u64.max_value() >> Int((0 -% 8 *% count) & 63) }

// Drops a word's first bytes. In a lane where `count` isn't below 8, it means nothing.
inline fn from_byte(word: u64, count: u64) -> u64 { word >> Int((8 *% count) & 63) }
