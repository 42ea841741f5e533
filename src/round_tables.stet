// The cipher's rounds for one group's short numbers, worked out in advance.
//
// Half of a number of up to eight digits has at most 10,000 values, so every offset that a round
// can add fits in a small table. Looking them up is about four times as fast as hashing.
part proofs/round_tables

import ./cells { Shorts, lanes }
import ./cipher { Key, Pair }
import ./identifiers

pub const max_digits = 8

// By the count of digits. The first digit isn't 0, and is in the left half.
const left_radixes: [u16; 16] = [1, 9, 9, 90, 90, 900, 900, 9000, 9000, 0, 0, 0, 0, 0, 0, 0]
const right_radixes: [u16; 16] = [1, 1, 10, 10, 100, 100, 1000, 1000, 10_000, 0, 0, 0, 0, 0, 0, 0]

// Where a count's part of each table begins. It has an offset for each right half, which is added
// to the left, and then one for each left half.
const starts: [u16; 16] = part_starts()

fn part_starts() -> [u16; 16] {
  var found = [u16(0); 16]
  for n in 0..=max_digits { found[n + 1] = found[n] + left_radixes[n] + right_radixes[n] }
  found
}

pub type DigitCount = Int where 0 <= it <= max_digits

// Each table has two rounds' offsets. They're filled for counts of digits below `filled`.
pub type RoundTables {
  pub readonly key: Key,
  pub readonly salt: u64,
  filled: Int = 0,
  tables: List<List<u16>> = List.filled(cipher.rounds / 2, []),
}
  claim 0 <= @filled <= max_digits + 1 and @tables.size == cipher.rounds / 2
  claim every index in 0..cipher.rounds / 2 {
    is_filled(@tables[index], @key, @salt, u8(2 * index), @filled)
  }

// The pair of a number that has this many digits, or none if the halves are out of their ranges.
pub spec fn short_pair(salt: u64, count: u16, left: u16, right: u16) -> Pair? {
  if count > max_digits { return none }
  (left_radix, right_radix) = (left_radixes[count], right_radixes[count])
  if left >= left_radix or right >= right_radix { return none }
  Pair { left, left_radix, right, right_radix, tweak: short_tweak(salt, count) }
}

pub fn RoundTables.new(key: Key, salt: u64) -> RoundTables { RoundTables { key, salt } }

fn RoundTables.fill_next(edit self) {
  require @filled <= max_digits

  for index, edit table in @tables {
    invariant every n in 0..cipher.rounds / 2 {
      is_filled(@tables[n], @key, @salt, u8(2 * n), if n < index { @filled + 1 } else { @filled })
    }

    add_part(@key, @salt, u8(2 * index), @filled, edit table)
  }

  @filled += 1
}

fn add_part(key: Key, salt: u64, round: u8, count: DigitCount, edit table: List<u16>) {
  proved require is_filled(table, key, salt, round, count)
  claim is_filled(table, key, salt, round, count + 1)

  (left_radix, right_radix) = (left_radixes[count], right_radixes[count])
  tweak = identifiers.tweak_for(salt, left_radix, right_radix)
  table.reserve_exact(starts[max_digits + 1] - table.size)
  append_offsets(key, tweak, round, left_radix, right_radix, edit table)
  append_offsets(key, tweak, round + 1, right_radix, left_radix, edit table)

  prove has_part(table, key, salt, round, count)
}

fn append_offsets(key: Key, tweak: u64, round: u8, radix: u16, size: u16, edit table: List<u16>) {
  claim table.size == old table.size + size
  claim every at in 0..old table.size { table[at] == (old table)[at] }
  claim lists(table, old table.size, size, key, tweak, round, radix)

  start = table.size
  table.grow_by(size, 0)
  cipher.list_offsets(key, tweak, round, radix, edit table[start..])
}

// Lane k has the halves of a number of `digits[k]` digits.
pub simd fn RoundTables.permute(edit self, digits: Shorts, edit left: Shorts, edit right: Shorts) {
  claim @key == old @key and @salt == old @salt

  // Each lane gets the plain permutation's answer.
  claim every k in 0..lanes {
    if short_pair(@salt, digits[k], (old left)[k], (old right)[k]) is some(pair) {
      short_pair(@salt, digits[k], left[k], right[k]) == cipher.permute(@key, pair)
    }
  }

  var longest: u16 = 0
  var left_radix: Shorts = [0; lanes], right_radix: Shorts = [0; lanes], start: Shorts = [0; lanes]
  for k in 0..lanes {
    longest = max(longest, digits[k])
    left_radix[k] = left_radixes[digits[k] & 15]
    right_radix[k] = right_radixes[digits[k] & 15]
    start[k] = starts[digits[k] & 15]
  }

  prove every k in 0..lanes { digits[k] <= longest }
  while @filled <= longest { @fill_next() }
  prove every k in 0..lanes {
    digits[k] <= max_digits
      and left_radix[k] == left_radixes[digits[k]]
      and right_radix[k] == right_radixes[digits[k]]
      and start[k] == starts[digits[k]]
  }

  var indexes: Shorts = [0; lanes]
  for index, table in @tables {
    spec before = (left, right)
    for k in 0..lanes { indexes[k] = start[k] + right[k] }
    add_offsets(table, indexes, left_radix, edit left)
    prove every k in 0..lanes {
      left[k] == add_offset(table, start[k] + right[k], left_radix[k], before.0[k])
    }

    for k in 0..lanes { indexes[k] = start[k] + right_radix[k] + left[k] }
    add_offsets(table, indexes, right_radix, edit right)
    prove every k in 0..lanes {
      right[k]
        == add_offset(table, start[k] + right_radix[k] + left[k], right_radix[k], before.1[k])
    }

    prove is_filled(table, @key, @salt, u8(2 * index), @filled)
    prove every k in 0..lanes {
      if short_pair(@salt, digits[k], (old left)[k], (old right)[k]) is some(pair) {
        cipher.halves_after(@key, pair, 2 * index + 2) == (Int(left[k]), Int(right[k]))
      }
    } by {
      two_rounds(
        table,
        @key,
        @salt,
        u8(2 * index),
        digits[k],
        ((old left)[k], (old right)[k]),
        (before.0[k], before.1[k]),
        (left[k], right[k]),
      )
    }
  }
}

inline fn add_offsets(table: [u16], indexes: Shorts, radix: Shorts, edit half: Shorts) {
  claim every k in 0..lanes {
    half[k] == add_offset(table, indexes[k], radix[k], (old half)[k])
  }

  offsets = cells.look_up(table, indexes)

  // If the sum is below the radix, subtracting that wraps around to a larger number.
  for k in 0..lanes {
    half[k] = min(half[k] + offsets[k], half[k] + offsets[k] -% radix[k])
  }
}
