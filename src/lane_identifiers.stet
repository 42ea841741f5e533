// What `identifiers` does to one value, for all the values on a sheet.
part proofs/lane_identifiers

import masks
import ./cells { Lane, LaneCount, Spans, Words, lanes }
import ./cipher { Key, LaneDraws, Pair, Pairs, Stream }
import ./identifiers
import ./places { Place }
import ./sheet { Row, Sheet, Width }
import ./symbols
import ./substitution { Gathered, Packed, deal, gather, head_size, keep_leading_zeros, pack, shift }

// A half has room for symbols whose weights add up to this. A weight is about seven times the
// logarithm of a radix, rounded so that the sum gives the same answers as Half.has_room's product.
const half_room: u8 = 223

inline fn weight(radix: u8) -> u8 { min(radix + 13, 33) }

// Substitutes the `wanted` values that fit on a sheet, and returns which those are.
pub fn substitute_spans(
  key: Key,
  salt: u64,
  spans: Spans,
  are_texts: Bool,
  wanted: u64,
  edit scratch: Sheet,
  edit window: [u8],
) -> u64 {
  require cells.is_window(window)
  claim every k in 0..lanes { cells.has(wanted, k) or not cells.has(result, k) }
  claim if spans.are_apart() and (not are_texts or spans.are_quoted(wanted, old window)) {
    substitution.are_substituted(key, salt, spans, result, old window, window)
  }

  var inside = spans
  if are_texts { inside.drop_quotes() }
  scratch.read_spans(inside, wanted, window)
  if scratch.held == 0 { return 0 }
  spec read = scratch
  substitute(key, salt, spans.count, edit scratch)
  scratch.write_spans(inside, proof_only(spans), edit window)
  proof if spans.are_apart() and (not are_texts or spans.are_quoted(wanted, old window)) {
    lanes_are_written(key, salt, spans, inside, Int(are_texts), read, scratch, old window, window)
  }

  scratch.held
}

simd fn substitute(key: Key, salt: u64, count: LaneCount, edit values: Sheet) {
  proved require every k in 0..lanes { values.is_sound(k, 0) }
  claim values.is_like(old values)
  claim every k in 0..count {
    values.is_sound(k, values.width)
      and values.column(k)
        == substitution.replaced(key, salt, keep_leading_zeros((old values).column(k)))
  }

  tails = find_tails(edit values)
  spec found = values
  has_tails = earliest(tails) < values.width
  var pairs = to_pairs(values, tails)
  tweaks: Words = if has_tails { digest(key, salt, values, tails) } else { [salt; lanes] }
  prove every k in 0..lanes {
    tweaks[k] == substitution.tail_digest(key, salt, found.column(k)[tails[k]..])
  }

  for k in 0..lanes {
    pairs.tweak[k] = identifiers.tweak_for(tweaks[k], pairs.left_radix[k], pairs.right_radix[k])
  }

  prove every k in 0..lanes {
    pairs.tweak[k] == substitution.mixed(tweaks[k], pairs.left_radix[k], pairs.right_radix[k])
  }

  prove every k in 0..lanes {
    pairs.lane(k) == substitution.pair_of(key, salt, found.column(k))
  }

  pairs.permute(key, count)
  deal_back(pairs, tails, edit values)
  spec dealt = values
  if has_tails { shift_tails(key, salt, pairs, tails, edit values) }
  prove every k in 0..count {
    values.is_sound(k, values.width)
      and values.column(k) == substitution.replaced(key, salt, found.column(k))
  } by {
    steps_replace_a_lane(key, salt, pairs, tails, found, dealt, values, k)
  }
}

inline fn earliest(positions: Row) -> Width {
  claim every k in 0..lanes { result <= positions[k] }

  var least: u8 = 255
  for k in 0..lanes { least = min(least, positions[k]) }
  least
}

inline fn latest(positions: Row) -> Width {
  claim every k in 0..lanes { result >= positions[k] }
  claim result == 0 or any k in 0..lanes { result == positions[k] }

  var most: u8 = 0
  for k in 0..lanes { most = max(most, positions[k]) }
  most
}

// Applies the rule for leading zeros, and returns where each value's tail begins, which is at the
// sheet's width if it has none.
inline fn find_tails(edit values: Sheet) -> Row {
  proved require every k in 0..lanes { values.is_sound(k, 0) }
  claim values.is_like(old values)
  claim every k in 0..lanes {
    values.column(k) == keep_leading_zeros((old values).column(k))
  }

  claim every k in 0..lanes {
    result[k] == head_size(values.column(k), 1, 1) and values.is_sound(k, result[k])
  }

  width = u8(values.width)
  var tails = [width; lanes], room = [half_room; lanes], other_room = [half_room; lanes]
  spec read = values

  for at in 0..width {
    invariant values.is_like(read) and every n in Int(at)..width { values.rows[n] == read.rows[n] }
    invariant every k in 0..lanes {
      is_measured(read.column(k), at, tails[k], room[k], other_room[k])
    }

    invariant every n in 0..Int(at) {
      every k in 0..lanes {
        values.rows[n].is_sound(k)
          and values.rows[n].place(k) == keep_leading_zeros(read.column(k))[n]
      }
    }

    spec was = (tails, room, other_room)
    edit row = values.rows[at]
    for k in 0..lanes {
      invariant every j in k..lanes {
        (tails[j], room[j], other_room[j]) == (was.0[j], was.1[j], was.2[j])
          and row.first[j] == read.rows[at].first[j]
          and row.radix[j] == read.rows[at].radix[j]
          and row.digit[j] == read.rows[at].digit[j]
      }

      invariant every j in 0..k {
        is_measured(read.column(j), at + 1, tails[j], room[j], other_room[j])
      }

      invariant every j in 0..k {
        row.is_sound(j) and row.place(j) == keep_leading_zeros(read.column(j))[at]
      }

      proof measuring_goes_on(read.column(k), at, tails[k], room[k], other_room[k])
      is_leading = (other_room[k] == half_room) & (row.radix[k] == 10)
      skipped = if is_leading { min(row.digit[k], 1) } else { 0 }
      radix = if is_leading { 1 + 8 * skipped } else { row.radix[k] }
      (row.first[k], row.radix[k], row.digit[k]) =
        (row.first[k] + skipped, radix, row.digit[k] - skipped)

      is_symbol = radix > 1
      needed = weight(radix)
      tails[k] = if is_symbol & (room[k] < needed) { min(tails[k], at) } else { tails[k] }
      (before, other) = (room[k], other_room[k])
      room[k] = if is_symbol { other } else { before }
      other_room[k] = if is_symbol { before.saturating_sub(needed) } else { other }
    }
  }

  prove every k in 0..lanes { values.column(k) == keep_leading_zeros(read.column(k)) }
  prove every k in 0..lanes {
    tails[k] == head_size(values.column(k), 1, 1) and values.is_sound(k, tails[k])
  } by {
    measuring_ends(read.column(k), tails[k], room[k], other_room[k])
  }

  tails
}

// The first symbol is the least significant, so this goes from the last one back.
inline fn to_pairs(values: Sheet, tails: Row) -> Pairs {
  proved require every k in 0..lanes { tails[k] <= values.width and values.is_sound(k, tails[k]) }
  claim every k in 0..lanes {
    gather(values.column(k)[..tails[k]]) == Gathered {
      left: result.left[k],
      left_radix: result.left_radix[k],
      right: result.right[k],
      right_radix: result.right_radix[k],
    }
  } by {
    unfold between(values.column(k), 0, tails[k])
  }

  var left = [u32(0); lanes], left_radix = [u32(1); lanes]
  var right = [u32(0); lanes], right_radix = [u32(1); lanes]
  for at in reverse 0..latest(tails) {
    row = values.rows[at]
    dealt = masks.bitmask_x64(k => (row.radix[k] > 1) & (u8(at) < tails[k]))
    prove every k in 0..lanes {
      cells.has(dealt, k)
        or gather(between(values.column(k), at, tails[k]))
          == gather(between(values.column(k), at + 1, tails[k]))
    } by {
      first_between(values.column(k), at, tails[k])
    }

    if dealt == 0 { continue }
    for k in 0..lanes {
      invariant every j in 0..lanes {
        gather(between(values.column(j), if j < k { at } else { at + 1 }, tails[j])) == Gathered {
          left: left[j],
          left_radix: left_radix[j],
          right: right[j],
          right_radix: right_radix[j],
        }
      }

      number = right[k] * u32(row.radix[k]) + u32(row.digit[k])
      radix = right_radix[k] * u32(row.radix[k])
      is_dealt = cells.has(dealt, k)
      right[k] = if is_dealt { left[k] } else { right[k] }
      right_radix[k] = if is_dealt { left_radix[k] } else { right_radix[k] }
      left[k] = if is_dealt { number } else { left[k] }
      left_radix[k] = if is_dealt { radix } else { left_radix[k] }
    }
  }

  Pairs { left, left_radix, right, right_radix }
}

inline fn deal_back(pairs: Pairs, tails: Row, edit values: Sheet) {
  proved require every k in 0..lanes { tails[k] <= values.width and values.is_sound(k, tails[k]) }
  claim values.has_shape_of(old values)
  claim every at in 0..values.width {
    every k in 0..lanes {
      values.rows[at].digit[k] == dealt_digit(old values, tails, pairs, at, k)
    }
  }

  var half = pairs.left, other = pairs.right
  spec found = values

  for at in 0..latest(tails) {
    invariant values.has_shape_of(found)
      and every n in at..found.width { values.rows[n].digit == found.rows[n].digit }
    invariant every n in 0..at {
      every k in 0..lanes {
        values.rows[n].digit[k] == dealt_digit(found, tails, pairs, n, k)
      }
    }

    invariant every k in 0..lanes {
      is_dealing(
        found.column(k),
        at,
        tails[k],
        half[k],
        other[k],
        dealt_head(found, tails, pairs, k),
      )
    }

    edit row = values.rows[at]
    dealt = masks.bitmask_x64(k => (row.radix[k] > 1) & (u8(at) < tails[k]))
    spec was = (half, other)
    prove every k in 0..lanes { found.rows[at].is_sound(k) }
    prove every k in 0..lanes {
      (column, whole) = (found.column(k), dealt_head(found, tails, pairs, k))
      if cells.has(dealt, k) {
        dealt_digit(found, tails, pairs, at, k) == half[k] % row.radix[k]
          and is_dealing(column, at + 1, tails[k], other[k], half[k] / row.radix[k], whole)
      } else {
        dealt_digit(found, tails, pairs, at, k) == row.digit[k]
          and is_dealing(column, at + 1, tails[k], half[k], other[k], whole)
      }
    } by {
      dealing_goes_on(
        found.column(k),
        at,
        tails[k],
        half[k],
        other[k],
        dealt_head(found, tails, pairs, k),
      )
    }

    if dealt == 0 { continue }
    var digits: Row = [0; lanes]
    for k in 0..lanes {
      quotient = divide(half[k], row.radix[k])
      digits[k] = u8.wrap(half[k] -% quotient *% u32(row.radix[k]))
      half[k] = if cells.has(dealt, k) { other[k] } else { half[k] }
      other[k] = if cells.has(dealt, k) { quotient } else { other[k] }
    }

    prove every k in 0..lanes {
      half[k] == if cells.has(dealt, k) { was.1[k] } else { was.0[k] }
    }

    prove every k in 0..lanes {
      other[k] == if cells.has(dealt, k) { was.0[k] / row.radix[k] } else { was.1[k] }
    }

    prove every k in 0..lanes {
      not cells.has(dealt, k) or digits[k] == was.0[k] % row.radix[k]
    }

    for k in 0..lanes {
      row.digit[k] = if cells.has(dealt, k) { digits[k] } else { row.digit[k] }
    }
  }
}

// Vectors can't divide, so this multiplies by 2^35 / radix, rounded up.
inline fn divide(number: u32, radix: u32) -> u32 {
  claim if radix is 9 | 10 | 26 { result == number / radix }

  inverse: u32 = if radix == 10 {
    0xcccc_cccd
  } else if radix == 26 {
    0x4ec4_ec4f
  } else {
    0xe38e_38e4
  }

  u32((u64(number) * u64(inverse)) >> 32) >> 3
}

// Like identifiers.digest, for each value from its own start. One that starts at the sheet's width
// gets the salt itself.
pub simd fn digest(key: Key, salt: u64, values: Sheet, starts: Row) -> Words {
  proved require every k in 0..lanes { starts[k] <= values.width and values.is_sound(k, starts[k]) }
  claim every k in 0..lanes {
    result[k] == substitution.tail_digest(key, salt, values.column(k)[starts[k]..])
  } by {
    unfold between(values.column(k), starts[k], values.width)
  }

  var hashes: Words = [salt; lanes], word: Words = [0; lanes], word_radix: Words = [1; lanes]

  // A word holds at least 13 symbols, so at most one fills up in that many rows.
  for first in earliest(starts)..values.width by 13 {
    invariant every k in 0..lanes {
      packed = Packed { hash: hashes[k], word: word[k], word_radix: word_radix[k] }
      word_radix[k] >= 1 and is_packing(key, salt, values.column(k), first, starts[k], packed)
    }

    var full: Words = [0; lanes], full_radix: Words = [0; lanes]
    for at in first..min(first + 13, values.width) {
      invariant every k in 0..lanes {
        state = packing(hashes, full, full_radix, word, word_radix, k)
        state.has_room(at - first)
          and is_packing(key, salt, values.column(k), at, starts[k], state.packed(key))
      }

      (radixes, digits) = from_starts(values, at, starts)
      for k in 0..lanes {
        invariant every j in 0..lanes {
          (state, next) = (packing(hashes, full, full_radix, word, word_radix, j), at + Int(j < k))
          state.has_room(next - first)
            and is_packing(key, salt, values.column(j), next, starts[j], state.packed(key))
        }

        spec before = packing(hashes, full, full_radix, word, word_radix, k)
        proof packing_goes_on(
          key,
          salt,
          values.column(k),
          at,
          starts[k],
          before,
          at - first,
          radixes[k],
          digits[k],
        )
        radix = u64(radixes[k])
        is_full = (radix > 1)
          & (word_radix[k] > if radix == 10 { u64.max_value() / 10 } else { u64.max_value() / 26 })
        full[k] = if is_full { word[k] } else { full[k] }
        full_radix[k] = if is_full { word_radix[k] } else { full_radix[k] }

        // These only wrap in the lanes that are full, which start a new word instead.
        (sum, product) = (word[k] +% word_radix[k] *% u64(digits[k]), word_radix[k] *% radix)
        word[k] = if is_full { digits[k] } else { sum }
        word_radix[k] = if is_full { radix } else { product }
      }
    }

    chain(key, full, full_radix, cells.lanes_where(k => full_radix[k] != 0), edit hashes)
  }

  chain(key, word, word_radix, masks.bitmask_x64(k => starts[k] < u8(values.width)), edit hashes)
  hashes
}

simd fn chain(key: Key, word: Words, word_radix: Words, chosen: u64, edit hashes: Words) {
  claim every k in 0..lanes {
    hashes[k] == chained(key, word, word_radix, chosen, old hashes, k)
  }

  if chosen == 0 { return }
  for k in 0..lanes {
    hash = key.hash_word(hashes[k] ^ word_radix[k], word[k])
    hashes[k] = if cells.has(chosen, k) { hash } else { hashes[k] }
  }
}

// Returns a row's radixes and digits, without the symbols that come before their value's start.
inline fn from_starts(values: Sheet, at: Int, starts: Row) -> (Row, Row) {
  claim 0 <= at < values.rows.size and every k in 0..lanes {
    (result.0[k], result.1[k])
      == if at < starts[k] { (1, 0) } else { (values.rows[at].radix[k], values.rows[at].digit[k]) }
  }

  row = values.rows[at]
  var radixes: Row = [0; lanes], digits: Row = [0; lanes]
  for k in 0..lanes {
    radixes[k] = if u8(at) < starts[k] { 1 } else { row.radix[k] }
    digits[k] = if u8(at) < starts[k] { 0 } else { row.digit[k] }
  }

  (radixes, digits)
}

simd fn shift_tails(key: Key, salt: u64, pairs: Pairs, tails: Row, edit values: Sheet) {
  proved require every k in 0..lanes { tails[k] <= values.width and values.is_sound(k, tails[k]) }
  claim values.has_shape_of(old values)
  claim every at in 0..values.width {
    every k in 0..lanes {
      values.rows[at].digit[k] == shifted_digit(key, salt, old values, tails, pairs, at, k)
    }
  }

  var seeds: Words = [0; lanes]
  for k in 0..lanes {
    seeds[k] = salt ^ (u64(pairs.left[k]) << 32) ^ u64(pairs.right[k])
  }

  var draws = LaneDraws.new(key, seeds)
  spec dealt = values
  first = earliest(tails)

  for at in first..values.width {
    invariant draws.key == key
      and values.has_shape_of(dealt)
      and every n in at..dealt.width { values.rows[n].digit == dealt.rows[n].digit }
    invariant every n in 0..at {
      every k in 0..lanes {
        values.rows[n].digit[k] == shifted_digit(key, salt, dealt, tails, pairs, n, k)
      }
    }

    invariant every k in 0..lanes {
      is_shifting(
        key,
        dealt.column(k),
        at,
        tails[k],
        draws.stream(k),
        shifted_tail(key, salt, dealt, tails, pairs, k),
      )
    }

    spec was = draws
    radixes = from_starts(values, at, tails).0
    drawn = draws.below(radixes)
    prove every k in 0..lanes { dealt.rows[at].is_sound(k) }
    prove every k in 0..lanes {
      (sum, radix) = (dealt.rows[at].digit[k] + drawn[k], dealt.rows[at].radix[k])
      shifted_digit(key, salt, dealt, tails, pairs, at, k)
          == (if sum >= radix { sum - radix } else { sum })
        and is_shifting(
          key,
          dealt.column(k),
          at + 1,
          tails[k],
          draws.stream(k),
          shifted_tail(key, salt, dealt, tails, pairs, k),
        )
    } by {
      shifting_goes_on(
        key,
        dealt.column(k),
        at,
        tails[k],
        was.stream(k),
        shifted_tail(key, salt, dealt, tails, pairs, k),
      )
    }

    edit row = values.rows[at]
    for k in 0..lanes {
      sum = row.digit[k] + drawn[k]
      row.digit[k] = if sum >= row.radix[k] { sum - row.radix[k] } else { sum }
    }
  }
}
