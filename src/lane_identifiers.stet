// What `identifiers` does to one value, for all the values on a sheet.
import masks
import ./cells { LaneCount, Words, lanes }
import ./cipher { Key, LaneDraws, Pairs }
import ./identifiers
import ./sheet { Row, Sheet, Width }

// A half has room for symbols whose weights add up to this. A weight is about seven times the
// logarithm of a radix, rounded so that the sum gives the same answers as Half.has_room's product.
const half_room: u8 = 223

inline fn weight(radix: u8) -> u8 { min(radix + 13, 33) }

pub simd fn substitute(key: Key, salt: u64, count: LaneCount, edit values: Sheet) {
  tails = find_tails(edit values)
  has_tails = earliest(tails) < values.width
  var pairs = to_pairs(values, tails)
  tweaks: Words = if has_tails { digest(key, salt, values, tails) } else { [salt; lanes] }
  for k in 0..lanes {
    pairs.tweak[k] = identifiers.tweak_for(tweaks[k], pairs.left_radix[k], pairs.right_radix[k])
  }

  pairs.permute(key, count)
  deal_back(pairs, tails, edit values)
  if has_tails { shift_tails(key, salt, pairs, tails, edit values) }
}

inline fn earliest(positions: Row) -> Width {
  var least: u8 = 255
  for k in 0..lanes { least = min(least, positions[k]) }
  least
}

inline fn latest(positions: Row) -> Width {
  var most: u8 = 0
  for k in 0..lanes { most = max(most, positions[k]) }
  most
}

// Applies the rule for leading zeros, and returns where each value's tail begins, which is at the
// sheet's width if it has none.
inline fn find_tails(edit values: Sheet) -> Row {
  width = u8(values.width)
  var tails = [width; lanes], room = [half_room; lanes], other_room = [half_room; lanes]
  for at in 0..width {
    edit row = values.rows[at]
    for k in 0..lanes {
      is_leading = (other_room[k] == half_room) & (row.radix[k] == 10)
      skipped = if is_leading { min(row.digit[k], 1) } else { 0 }
      radix = if is_leading { 1 + 8 * skipped } else { row.radix[k] }
      (row.first[k], row.radix[k], row.digit[k]) =
        (row.first[k] + skipped, radix, row.digit[k] - skipped)

      is_symbol = radix > 1
      needed = weight(radix)
      tails[k] = if is_symbol & (room[k] < needed) { min(tails[k], at) } else { tails[k] }
      (before, other) = (room[k], other_room[k])
      room[k] = if is_symbol { other } else { before }
      other_room[k] = if is_symbol { before.saturating_sub(needed) } else { other }
    }
  }

  tails
}

// The first symbol is the least significant, so this goes from the last one back.
inline fn to_pairs(values: Sheet, tails: Row) -> Pairs {
  var left = [u32(0); lanes], left_radix = [u32(1); lanes]
  var right = [u32(0); lanes], right_radix = [u32(1); lanes]
  for at in reverse 0..latest(tails) {
    row = values.rows[at]
    dealt = masks.bitmask_x64(k => (row.radix[k] > 1) & (u8(at) < tails[k]))
    if dealt == 0 { continue }
    for k in 0..lanes {
      number = right[k] * u32(row.radix[k]) + u32(row.digit[k])
      radix = right_radix[k] * u32(row.radix[k])
      is_dealt = cells.has(dealt, k)
      right[k] = if is_dealt { left[k] } else { right[k] }
      right_radix[k] = if is_dealt { left_radix[k] } else { right_radix[k] }
      left[k] = if is_dealt { number } else { left[k] }
      left_radix[k] = if is_dealt { radix } else { left_radix[k] }
    }
  }

  Pairs { left, left_radix, right, right_radix }
}

inline fn deal_back(pairs: Pairs, tails: Row, edit values: Sheet) {
  var half = pairs.left, other = pairs.right
  for at in 0..latest(tails) {
    edit row = values.rows[at]
    dealt = masks.bitmask_x64(k => (row.radix[k] > 1) & (u8(at) < tails[k]))
    if dealt == 0 { continue }
    var digits: Row = [0; lanes]
    for k in 0..lanes {
      quotient = divide(half[k], row.radix[k])
      digits[k] = u8.wrap(half[k] -% quotient *% u32(row.radix[k]))
      half[k] = if cells.has(dealt, k) { other[k] } else { half[k] }
      other[k] = if cells.has(dealt, k) { quotient } else { other[k] }
    }

    for k in 0..lanes {
      row.digit[k] = if cells.has(dealt, k) { digits[k] } else { row.digit[k] }
    }
  }
}

// Vectors can't divide, so this multiplies by 2^35 / radix, rounded up.
inline fn divide(number: u32, radix: u32) -> u32 {
  claim if radix is 9 | 10 | 26 { result == number / radix }

  inverse: u32 = if radix == 10 {
    0xcccc_cccd
  } else if radix == 26 {
    0x4ec4_ec4f
  } else {
    0xe38e_38e4
  }

  u32((u64(number) * u64(inverse)) >> 32) >> 3
}

// Like identifiers.digest, for each value from its own start. One that starts at the sheet's width
// gets the salt itself.
pub simd fn digest(key: Key, salt: u64, values: Sheet, starts: Row) -> Words {
  var hashes: Words = [salt; lanes], word: Words = [0; lanes], word_radix: Words = [1; lanes]

  // A word holds at least 13 symbols, so at most one fills up in that many rows.
  for first in earliest(starts)..values.width by 13 {
    var full: Words = [0; lanes], full_radix: Words = [0; lanes]
    for at in first..min(first + 13, values.width) {
      (radixes, digits) = from_starts(values, at, starts)
      for k in 0..lanes {
        radix = u64(radixes[k])
        is_full = (radix > 1)
          & (word_radix[k] > if radix == 10 { u64.max_value() / 10 } else { u64.max_value() / 26 })
        full[k] = if is_full { word[k] } else { full[k] }
        full_radix[k] = if is_full { word_radix[k] } else { full_radix[k] }

        // These only wrap in the lanes that are full, which start a new word instead.
        (sum, product) = (word[k] +% word_radix[k] *% u64(digits[k]), word_radix[k] *% radix)
        word[k] = if is_full { digits[k] } else { sum }
        word_radix[k] = if is_full { radix } else { product }
      }
    }

    chain(key, full, full_radix, cells.lanes_where(k => full_radix[k] != 0), edit hashes)
  }

  chain(key, word, word_radix, masks.bitmask_x64(k => starts[k] < u8(values.width)), edit hashes)
  hashes
}

simd fn chain(key: Key, word: Words, word_radix: Words, chosen: u64, edit hashes: Words) {
  if chosen == 0 { return }
  for k in 0..lanes {
    hash = key.hash_word(hashes[k] ^ word_radix[k], word[k])
    hashes[k] = if cells.has(chosen, k) { hash } else { hashes[k] }
  }
}

// Returns a row's radixes and digits, without the symbols that come before their value's start.
inline fn from_starts(values: Sheet, at: Int, starts: Row) -> (Row, Row) {
  row = values.rows[at]
  var radixes: Row = [0; lanes], digits: Row = [0; lanes]
  for k in 0..lanes {
    radixes[k] = if u8(at) < starts[k] { 1 } else { row.radix[k] }
    digits[k] = if u8(at) < starts[k] { 0 } else { row.digit[k] }
  }

  (radixes, digits)
}

simd fn shift_tails(key: Key, salt: u64, pairs: Pairs, tails: Row, edit values: Sheet) {
  var seeds: Words = [0; lanes]
  for k in 0..lanes {
    seeds[k] = salt ^ (u64(pairs.left[k]) << 32) ^ u64(pairs.right[k])
  }

  var draws = LaneDraws.new(key, seeds)
  for at in earliest(tails)..values.width {
    radixes = from_starts(values, at, tails).0
    drawn = draws.below(radixes)
    edit row = values.rows[at]
    for k in 0..lanes {
      sum = row.digit[k] + drawn[k]
      row.digit[k] = if sum >= row.radix[k] { sum - row.radix[k] } else { sum }
    }
  }
}
