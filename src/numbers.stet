// Checks and substitutes numbers of up to eight digits, one in each lane. A number's digits are the
// bytes of a word, with the first in the lowest byte.
import masks
import ./cells { Cells, Shorts, Spans, Words, lanes }
import ./round_tables { RoundTables, max_digits }

// `valid` has the lanes that hold a short, well-formed number, and the others have no digits.
// `spans` leaves out the signs, and `whole` is a mask of the digits before the point.
pub type Numbers {
  pub readonly valid: u64,
  spans: Spans,
  counts: Shorts,
  digits: Words,
  whole: Words,
}

// An INT has no places.
pub simd fn Numbers.read(window: [u8], values: Cells, places: u16) -> Numbers {
  require places < max_digits

  // An empty decimal's count wraps around, which makes it too long.
  var spans = values.spans, counts: Shorts = [0; lanes]
  for k in 0..lanes {
    sign = u16(cells.has(values.negatives, k))
    spans.starts[k] += sign
    spans.sizes[k] -= sign
  }

  for k in 0..lanes {
    counts[k] = values.spans.sizes[k] -% u16(cells.has(values.negatives, k)) -% u16(places > 0)
  }

  var valid =
    masks.bitmask_x64(k => (places < counts[k]) & (counts[k] <= max_digits)) & spans.used()
  var digits = spans.load(window, 0), present: Words = [0; lanes], whole: Words = [0; lanes]
  for k in 0..lanes {
    present[k] = low_bytes(counts[k])
    whole[k] = present[k] >> (8 * places)
  }

  if places > 0 {
    valid &= cells.lanes_where(
      k => (digits[k] ^ each_byte('.')) & ~whole[k] & (whole[k] <<% 8) == 0
    )
    later = spans.load(window, 1)
    for k in 0..lanes { digits[k] = (digits[k] & whole[k]) | (later[k] & ~whole[k]) }
  }

  for k in 0..lanes { digits[k] = (digits[k] ^ each_byte('0')) & present[k] }
  valid &= cells.lanes_where(k => are_digits(digits[k]))

  // A 0 in front has to be the only digit before the point, and zero has no sign.
  valid &= cells.lanes_where(k => digits[k] & 0xff != 0)
    | masks.bitmask_x64(k => counts[k] == places + 1)
  valid &= cells.lanes_where(k => digits[k] != 0) | ~values.negatives
  for k in 0..lanes {
    digits[k] = if cells.has(valid, k) { digits[k] } else { 0 }
  }

  Numbers { valid, spans, counts, digits, whole }
}

// Writes the substitutes that `identifiers` would.
pub simd fn Numbers.substitute(self, edit tables: RoundTables, edit window: [u8]) {
  var zero_bits: Words = [0; lanes], significant: Words = [0; lanes], counts: Shorts = [0; lanes]
  for k in 0..lanes {
    zero_bits[k] = u64(@digits[k].trailing_zeros()) & 56
    significant[k] = @digits[k] >> Int(zero_bits[k])
  }

  // Each pair of digits has one from each half. A lane with no digits has a count of 0.
  var pairs = cells.quarters(significant), left: Shorts = [0; lanes], right: Shorts = [0; lanes]
  for k in 0..lanes { counts[k] = u16(zero_bits[k]) }
  for k in 0..lanes {
    counts[k] = if pairs[0][k] == 0 { 0 } else { @counts[k] - (counts[k] >> 3) }
  }

  for n in 1..4 {
    for k in 0..lanes {
      left[k] = 10 * left[k] + (pairs[4 - n][k] & 0xff)
      right[k] = 10 * right[k] + (pairs[4 - n][k] >> 8)
    }
  }

  for k in 0..lanes {
    left[k] = 9 * left[k] + (pairs[0][k] & 0xff).saturating_sub(1)
    right[k] = 10 * right[k] + (pairs[0][k] >> 8)
  }

  tables.permute(counts, edit left, edit right)
  for k in 0..lanes {
    pairs[0][k] = (1 + left[k] % 9) | ((right[k] % 10) << 8)
    (left[k], right[k]) = (left[k] / 9, right[k] / 10)
  }

  for n in 1..4 {
    for k in 0..lanes {
      pairs[n][k] = (left[k] % 10) | ((right[k] % 10) << 8)
      (left[k], right[k]) = (left[k] / 10, right[k] / 10)
    }
  }

  for k in 0..lanes {
    pairs[0][k] = if counts[k] == 0 { 0 } else { pairs[0][k] }
  }

  var changes = cells.join_quarters(pairs)
  for k in 0..lanes {
    changes[k] = @digits[k] ^ (changes[k] <<% Int(zero_bits[k] & 63))
  }

  @flip_digits(changes, edit window)
}

// The digits after the point are one byte further on, so the last may be the ninth byte.
inline fn Numbers.flip_digits(self, changes: Words, edit window: [u8]) {
  var first_eight: Words = [0; lanes], ninth: Words = [0; lanes], any_ninth: u64 = 0
  for k in 0..lanes {
    fraction = changes[k] & ~@whole[k]
    first_eight[k] = (changes[k] & @whole[k]) | (fraction <<% 8)
    ninth[k] = fraction >> 56
    any_ninth |= ninth[k]
  }

  @spans.flip(edit window, 0, first_eight)
  if any_ninth != 0 { @spans.flip(edit window, 8, ninth) }
}

inline fn each_byte(byte: u8) -> u64 { 0x0101_0101_0101_0101 * u64(byte) }

inline fn are_digits(bytes: u64) -> Bool {
  claim result == every n in 0..8 { (bytes >> (8 * n)) & 0xff < 10 } by bits

  ((bytes +% each_byte(0x80 - 10)) | bytes) & each_byte(0x80) == 0
}

// A mask of a word's first bytes. In a lane where `count` isn't from 1 to 8, it means nothing.
inline fn low_bytes(count: u16) -> u64 { u64.max_value() >> ((0 -% 8 *% count) & 63) }
