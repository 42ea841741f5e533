// The cipher's rounds for one group's short numbers, worked out in advance.
//
// Half of a number of up to eight digits has at most 10,000 values, so every offset that a round
// can add fits in a small table. Looking them up is about four times as fast as hashing.
import ./cells { Shorts, lanes }
import ./cipher { Key }
import ./identifiers

pub const max_digits = 8

// By the count of digits. The first digit isn't 0, and is in the left half.
const left_radixes: [u16; 16] = [1, 9, 9, 90, 90, 900, 900, 9000, 9000, 0, 0, 0, 0, 0, 0, 0]
const right_radixes: [u16; 16] = [1, 1, 10, 10, 100, 100, 1000, 1000, 10_000, 0, 0, 0, 0, 0, 0, 0]

// Where a count's part of each table begins. It has an offset for each right half, which is added
// to the left, and then one for each left half.
const starts: [u16; 16] = part_starts()

fn part_starts() -> [u16; 16] {
  var found = [u16(0); 16]
  for n in 0..=max_digits { found[n + 1] = found[n] + left_radixes[n] + right_radixes[n] }
  found
}

// Each table has two rounds' offsets. They're filled for counts of digits below `filled`.
pub type RoundTables {
  key: Key,
  salt: u64,
  filled: Int = 0,
  tables: List<List<u16>> = List.filled(cipher.rounds / 2, []),
}

pub fn RoundTables.new(key: Key, salt: u64) -> RoundTables { RoundTables { key, salt } }

fn RoundTables.fill_next(edit self) {
  (left_radix, right_radix) = (left_radixes[@filled], right_radixes[@filled])
  tweak = identifiers.tweak_for(@salt, left_radix, right_radix)
  for index, edit table in @tables {
    table.reserve_exact(starts[max_digits + 1] - table.size)
    table.grow_by(left_radix + right_radix, 0)
    edit part = table[starts[@filled]..]
    cipher.list_offsets(@key, tweak, u8(2 * index), left_radix, edit part[..right_radix])
    cipher.list_offsets(
      @key,
      tweak,
      u8(2 * index + 1),
      right_radix,
      edit part[right_radix..][..left_radix],
    )
  }

  @filled += 1
}

// Does what `cipher.permute` does to the pair of a number that has `digits[k]` digits.
pub simd fn RoundTables.permute(edit self, digits: Shorts, edit left: Shorts, edit right: Shorts) {
  var longest: u16 = 0
  var left_radix: Shorts = [0; lanes], right_radix: Shorts = [0; lanes], start: Shorts = [0; lanes]
  for k in 0..lanes {
    longest = max(longest, digits[k])
    left_radix[k] = left_radixes[digits[k] & 15]
    right_radix[k] = right_radixes[digits[k] & 15]
    start[k] = starts[digits[k] & 15]
  }

  while @filled <= longest { @fill_next() }
  var indexes: Shorts = [0; lanes]
  for table in @tables {
    for k in 0..lanes { indexes[k] = start[k] + right[k] }
    add_offsets(table, indexes, left_radix, edit left)
    for k in 0..lanes { indexes[k] = start[k] + right_radix[k] + left[k] }
    add_offsets(table, indexes, right_radix, edit right)
  }
}

inline fn add_offsets(table: [u16], indexes: Shorts, radix: Shorts, edit half: Shorts) {
  offsets = cells.look_up(table, indexes)

  // If the sum is below the radix, subtracting that wraps around to a larger number.
  for k in 0..lanes {
    half[k] = min(half[k] + offsets[k], half[k] + offsets[k] -% radix[k])
  }
}
