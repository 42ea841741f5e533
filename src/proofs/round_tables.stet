// What the tables hold, and why looking it up makes the cipher's rounds.
part of round_tables

spec fn short_tweak(salt: u64, count: DigitCount) -> u64 {
  opaque

  identifiers.tweak_for(salt, left_radixes[count], right_radixes[count])
}

// From `start` on, the table has a round's offset for each of `size` halves.
spec fn lists(
  table: [u16],
  start: Int,
  size: u16,
  key: Key,
  tweak: u64,
  round: u8,
  radix: u16,
) -> Bool {
  0 <= start and start + size <= table.size and every at in start..start + size {
    table[at] == cipher.offset_for(key, tweak, round, u32(at - start), radix)
  }
}

spec fn has_part(table: [u16], key: Key, salt: u64, round: u8, count: DigitCount) -> Bool {
  opaque

  (left_radix, right_radix, tweak) =
    (left_radixes[count], right_radixes[count], short_tweak(salt, count))
  round < 255
    and lists(table, starts[count], right_radix, key, tweak, round, left_radix)
    and lists(table, starts[count] + right_radix, left_radix, key, tweak, round + 1, right_radix)
}

spec fn is_filled(table: [u16], key: Key, salt: u64, round: u8, filled: Int) -> Bool {
  0 <= filled <= max_digits + 1
    and table.size == starts[filled]
    and every count in 0..filled { has_part(table, key, salt, round, count) }
}

spec fn add_offset(table: [u16], at: Int, radix: u16, half: u16) -> Int {
  opaque

  sum = half + (table.get(at) else 0)
  if sum >= radix { sum - radix } else { sum }
}

proof fn two_rounds(
  table: [u16],
  key: Key,
  salt: u64,
  round: u8,
  count: u16,
  first: (u16, u16),
  before: (u16, u16),
  after: (u16, u16),
) {
  require round < cipher.rounds,
    round % 2 == 0,
    count <= max_digits,
    has_part(table, key, salt, round, count)
  require after.0 == add_offset(table, starts[count] + before.1, left_radixes[count], before.0)
  require after.1 == add_offset(
    table,
    starts[count] + right_radixes[count] + after.0,
    right_radixes[count],
    before.1,
  )
  claim if short_pair(salt, count, first.0, first.1) is some(pair)
      and cipher.halves_after(key, pair, round) == (Int(before.0), Int(before.1)) {
    cipher.halves_after(key, pair, round + 2) == (Int(after.0), Int(after.1))
  }

  if short_pair(salt, count, first.0, first.1) is some(pair)
      and cipher.halves_after(key, pair, round) == (Int(before.0), Int(before.1)) {
    unfold has_part(table, key, salt, round, count)
    cipher.rounds_take_turns(key, pair, round + 1)
  }
}
