// Checks and substitutes numbers of up to eight digits, one in each lane. A number's digits are the
// bytes of a word, with the first in the lowest byte.
part proofs/numbers

import masks
import ./cells { Cells, Lane, Shorts, Spans, Words, byte_of, lanes }
import ./cipher { Key, Pair }
import ./places as value_places { Place, kept_byte, same_shape }
import ./round_tables { RoundTables, max_digits }
import ./substitution { Gathered, gather, places_of }
import ./symbols

// `valid` has the lanes that hold a short, well-formed number, and the others have no digits.
// `spans` leaves out the signs, and `whole` is a mask of the digits before the point.
pub type Numbers {
  pub readonly valid: u64,
  spans: Spans,
  counts: Shorts,
  digits: Words,
  whole: Words,
  pub readonly values: ProofOnly<Spans>,
  places: ProofOnly<u16>,
}

pub spec fn Numbers.are_in(self, window: [u8]) -> Bool {
  @spans.count == @values.count and every k in 0..lanes {
    if cells.has(@valid, k) {
      k < @values.count and @is_in(k, @values.text(window, k))
    } else {
      @digits[k] == 0
    }
  }
}

// An INT has no places.
pub simd fn Numbers.read(window: [u8], values: Cells, places: u16) -> Numbers {
  require places < max_digits
  claim result.values == values.spans
  claim if values.have_signs(window) { result.are_in(window) }

  // An empty decimal's count wraps around, which makes it too long.
  var spans = values.spans, counts: Shorts = [0; lanes]
  for k in 0..lanes {
    sign = u16(cells.has(values.negatives, k))
    spans.starts[k] += sign
    spans.sizes[k] -= sign
  }

  for k in 0..lanes {
    counts[k] = values.spans.sizes[k] -% u16(cells.has(values.negatives, k)) -% u16(places > 0)
  }

  var valid =
    masks.bitmask_x64(k => (places < counts[k]) & (counts[k] <= max_digits)) & spans.used()
  var digits = spans.load(window, 0), present: Words = [0; lanes], whole: Words = [0; lanes]
  for k in 0..lanes {
    present[k] = low_bytes(counts[k])
    whole[k] = present[k] >> (8 * places)
  }

  spec first = digits
  spec short = valid
  spec var next = digits
  prove every k in 0..lanes {
    spans.starts[k] == values.spans.starts[k] + Int(cells.has(values.negatives, k))
  }

  prove every k in 0..lanes {
    not cells.has(short, k) or (k < spans.count and places < counts[k] <= max_digits)
  }

  prove every k in 0..lanes {
    not cells.has(short, k)
      or values.spans.sizes[k] == counts[k] + Int(cells.has(values.negatives, k)) + Int(places > 0)
  }

  prove every k in 0..lanes {
    present[k] == low_bytes(counts[k]) and whole[k] == low_bytes(counts[k]) >> (8 * places)
  }

  prove every k in 0..lanes {
    not cells.has(short, k) or whole[k] == low_bytes(counts[k] -% places)
  } by {
    fewer_low_bytes(counts[k], places)
  }

  if places > 0 {
    valid &= cells.lanes_where(
      k => (digits[k] ^ each_byte('.')) & ~whole[k] & (whole[k] <<% 8) == 0
    )
    later = spans.load(window, 1)
    spec next = later
    for k in 0..lanes { digits[k] = (digits[k] & whole[k]) | (later[k] & ~whole[k]) }
  }

  prove every k in 0..lanes { digits[k] == (first[k] & whole[k]) | (next[k] & ~whole[k]) }
  prove every k in 0..lanes {
    not cells.has(valid, k)
      or (cells.has(short, k)
        and (places == 0 or (first[k] ^ each_byte('.')) & ~whole[k] & (whole[k] <<% 8) == 0))
  }

  spec pointed = valid
  for k in 0..lanes { digits[k] = (digits[k] ^ each_byte('0')) & present[k] }
  valid &= cells.lanes_where(k => are_digits(digits[k]))

  // A 0 in front has to be the only digit before the point, and zero has no sign.
  valid &= cells.lanes_where(k => digits[k] & 0xff != 0)
    | masks.bitmask_x64(k => counts[k] == places + 1)
  valid &= cells.lanes_where(k => digits[k] != 0) | ~values.negatives
  prove every k in 0..lanes {
    not cells.has(valid, k) or (cells.has(pointed, k) and are_digits(digits[k]))
  }

  prove every k in 0..lanes {
    not cells.has(short, k)
      or digits[k] == digits_of(first[k], next[k], counts[k] -% places, counts[k])
  }

  spec found = digits
  for k in 0..lanes {
    digits[k] = if cells.has(valid, k) { digits[k] } else { 0 }
  }

  prove every k in 0..lanes {
    digits[k] == if cells.has(valid, k) { found[k] } else { 0 }
  }

  numbers = Numbers {
    valid,
    spans,
    counts,
    digits,
    whole,
    values: proof_only(values.spans),
    places: proof_only(places),
  }

  prove every k in 0..lanes {
    if values.have_signs(window) and cells.has(valid, k) {
      numbers.is_in(k, values.spans.text(window, k))
    }
  } by {
    lane_is_read(numbers.form(k), first[k], next[k], values.spans.text(window, k))
  }

  numbers
}

pub simd fn Numbers.substitute(self, edit tables: RoundTables, edit window: [u8]) {
  claim tables.key == old tables.key and tables.salt == old tables.salt
  claim if @values.are_apart() and @are_in(old window) {
    substitution.are_substituted(tables.key, tables.salt, @values, @valid, old window, window)
  }

  made_up = @new_digits(edit tables)

  // The digits after the point are one byte further on, so the last may be the ninth byte.
  var first_eight: Words = [0; lanes], ninth: Words = [0; lanes], any_ninth: u64 = 0
  for k in 0..lanes {
    invariant every j in 0..k {
      @spread(j, @digits[j] ^ made_up[j], first_eight[j], ninth[j])
    }

    invariant any_ninth != 0 or every j in 0..lanes { ninth[j] == 0 }

    change = @digits[k] ^ made_up[k]
    fraction = change & ~@whole[k]
    first_eight[k] = (change & @whole[k]) | (fraction <<% 8)
    ninth[k] = fraction >> 56
    any_ninth |= ninth[k]
  }

  @spans.flip(edit window, 0, first_eight)
  spec middle = window
  if any_ninth != 0 { @spans.flip(edit window, 8, ninth) }
  proof if any_ninth == 0 { cells.nothing_flips(@spans, 8, ninth, window) }
  proof if @values.are_apart() and @are_in(old window) {
    lanes_are_written(
      tables.key,
      tables.salt,
      self,
      made_up,
      first_eight,
      ninth,
      old window,
      middle,
      window,
    )
  }
}

inline fn Numbers.new_digits(self, edit tables: RoundTables) -> Words {
  claim tables.key == old tables.key and tables.salt == old tables.salt
  claim every k in 0..lanes {
    if @digits[k] == 0 or (@counts[k] <= max_digits and holds_digits(@digits[k], @counts[k])) {
      are_new_digits(tables.key, tables.salt, @counts[k], @digits[k], result[k])
    }
  }

  var zero_bits: Words = [0; lanes], significant: Words = [0; lanes], counts: Shorts = [0; lanes]
  for k in 0..lanes {
    zero_bits[k] = u64(@digits[k].trailing_zeros()) & 56
    significant[k] = @digits[k] >> Int(zero_bits[k])
  }

  // A lane with no digits has a count of 0.
  pairs = cells.quarters(significant)
  for k in 0..lanes { counts[k] = u16(zero_bits[k]) }
  for k in 0..lanes {
    counts[k] = if pairs[0][k] == 0 { 0 } else { @counts[k] - (counts[k] >> 3) }
  }

  prove every k in 0..lanes { (pairs[0][k] == 0) == (@digits[k] == 0) } by {
    zeros_come_first(@digits[k])
  }

  prove every k in 0..lanes {
    counts[k] == if @digits[k] == 0 { 0 } else { @counts[k] - zeros(@digits[k]) }
  }

  var (left, right) = to_halves(pairs, proof_only(significant))
  spec halves = (left, right)
  tables.permute(counts, edit left, edit right)
  dealt = deal_halves(left, right, counts)
  var made_up: Words = [0; lanes]
  for k in 0..lanes { made_up[k] = dealt[k] <<% Int(zero_bits[k] & 63) }
  prove every k in 0..lanes { made_up[k] == dealt[k] <<% (8 * zeros(@digits[k])) }
  prove every k in 0..lanes {
    if @digits[k] == 0 or (@counts[k] <= max_digits and holds_digits(@digits[k], @counts[k])) {
      are_new_digits(tables.key, tables.salt, @counts[k], @digits[k], made_up[k])
    }
  } by {
    if @digits[k] == 0 {} else {
      zeros_come_first(@digits[k])
      lane_is_permuted(
        tables.key,
        tables.salt,
        @digits[k],
        counts[k],
        (halves.0[k], halves.1[k]),
        (left[k], right[k]),
        dealt[k],
      )
    }
  }

  made_up
}

// Each pair of digits has one from each half.
inline fn to_halves(pairs: [Shorts; 4], words: ProofOnly<Words>) -> (Shorts, Shorts) {
  proved require every n in 0..4 {
    every k in 0..lanes { pairs[n][k] == (words[k] >> (16 * n)) & 0xffff }
  }

  claim every k in 0..lanes { has_halves(words[k], result.0[k], result.1[k]) }

  var left: Shorts = [0; lanes], right: Shorts = [0; lanes]
  for k in 0..lanes {
    (a, b, c, d) = (pairs[0][k], pairs[1][k], pairs[2][k], pairs[3][k])
    left[k] = (a & 0xff).saturating_sub(1) + 9 * ((b & 0xff) + 10 * ((c & 0xff) + 10 * (d & 0xff)))
    right[k] = (a >> 8) + 10 * ((b >> 8) + 10 * ((c >> 8) + 10 * (d >> 8)))
  }

  (left, right)
}

inline fn deal_halves(left: Shorts, right: Shorts, counts: Shorts) -> Words {
  claim every k in 0..lanes { counts[k] == 0 or is_dealt(result[k], left[k], right[k]) }
  claim every k in 0..lanes {
    if counts[k] == 0 and left[k] == 0 and right[k] == 0 { result[k] == 0 }
  }

  var pairs = [[u16(0); lanes]; 4]
  for k in 0..lanes {
    (left_1, right_1) = (left[k] / 9, right[k] / 10)
    (left_2, right_2) = (left_1 / 10, right_1 / 10)
    pairs[0][k] = if counts[k] == 0 { 0 } else { digit_pair(1 + left[k] % 9, right[k] % 10) }
    pairs[1][k] = digit_pair(left_1 % 10, right_1 % 10)
    pairs[2][k] = digit_pair(left_2 % 10, right_2 % 10)
    pairs[3][k] = digit_pair(left_2 / 10 % 10, right_2 / 10 % 10)
  }

  words = cells.join_quarters(pairs)
  prove every k in 0..lanes { counts[k] == 0 or is_dealt(words[k], left[k], right[k]) } by {
    cells.quarters_are_pairs_of_bytes(words[k], pairs[0][k], pairs[1][k], pairs[2][k], pairs[3][k])
  }

  words
}

inline fn digit_pair(first: u16, second: u16) -> u16 {
  require first < 10, second < 10
  claim result & 0xff == first and result >> 8 == second

  first | (second << 8)
}

inline fn each_byte(byte: u8) -> u64 { 0x0101_0101_0101_0101 * u64(byte) }

inline fn are_digits(bytes: u64) -> Bool {
  claim result == every n in 0..8 { (bytes >> (8 * n)) & 0xff < 10 } by bits

  ((bytes +% each_byte(0x80 - 10)) | bytes) & each_byte(0x80) == 0
}

// A mask of a word's first bytes. In a lane where `count` isn't from 1 to 8, it means nothing.
inline fn low_bytes(count: u16) -> u64 { u64.max_value() >> ((0 -% 8 *% count) & 63) }
