// Why different values never get the same substitute, and the facts that the loops need.
part of substitution

// Kept bytes play no part in any step.
pub proof fn kept_bytes_are_skipped(bytes: [u8], rest: [Place], radix: Int, other_radix: Int) {
  spec all = kept(bytes) + rest
  claim keep_leading_zeros(all) == kept(bytes) + keep_leading_zeros(rest)
  claim head_size(all, radix, other_radix) == bytes.size + head_size(rest, radix, other_radix)
  claim gather(all) == gather(rest)
  claim deal(all, radix, other_radix) == kept(bytes) + deal(rest, radix, other_radix)

  if bytes.size > 0 {
    prove all[1..] == kept(bytes[1..]) + rest and kept(bytes) == [all[0]] + kept(bytes[1..])
    kept_bytes_are_skipped(bytes[1..], rest, radix, other_radix)
  }
}

pub proof fn packing_skips(key: Key, bytes: [u8], rest: [Place], packed: Packed) {
  claim pack(key, kept(bytes) + rest, packed) == pack(key, rest, packed)

  if bytes.size > 0 {
    prove (kept(bytes) + rest)[1..] == kept(bytes[1..]) + rest
    packing_skips(key, bytes[1..], rest, packed)
  }
}

pub proof fn shifting_skips(key: Key, bytes: [u8], rest: [Place], stream: Stream) {
  claim shift(key, kept(bytes) + rest, stream) == kept(bytes) + shift(key, rest, stream)

  if bytes.size > 0 { shifting_skips(key, bytes[1..], rest, stream) }
}

pub proof fn head_fits(row: [Place], radix: Int, other_radix: Int) {
  require 1 <= radix <= u32.max_value(), 1 <= other_radix <= u32.max_value()

  spec head = gather(row[..head_size(row, radix, other_radix)])
  claim radix * head.left_radix <= u32.max_value()
    and other_radix * head.right_radix <= u32.max_value()

  size = head_size(row, radix, other_radix)
  if size > 0 {
    if row[0].is_kept {
      head_fits(row[1..], radix, other_radix)
    } else {
      head_fits(row[1..], other_radix, radix * row[0].radix)
    }
  }
}

proof fn shape_decides_head(a: [Place], b: [Place], radix: Int, other_radix: Int) {
  require same_shape(a, b)
  claim head_size(a, radix, other_radix) == head_size(b, radix, other_radix)

  if a.size > 0 {
    shape_decides_head(a[1..], b[1..], radix, other_radix)
    shape_decides_head(a[1..], b[1..], other_radix, radix * a[0].radix)
  }
}

proof fn gathering_loses_nothing(a: [Place], b: [Place]) {
  require same_shape(a, b), gather(a).left == gather(b).left, gather(a).right == gather(b).right
  claim a == b

  if a.size > 0 { gathering_loses_nothing(a[1..], b[1..]) }
}

proof fn shifting_loses_nothing(key: Key, a: [Place], b: [Place], stream: Stream) {
  require same_shape(a, b), shift(key, a, stream) == shift(key, b, stream)
  claim a == b

  if a.size > 0 {
    later = if a[0].is_kept { stream } else { stream.draw(key, a[0].radix).1 }
    shifting_loses_nothing(key, a[1..], b[1..], later)
  }
}

proof fn replacing_loses_nothing(key: Key, salt: u64, a: [Place], b: [Place]) {
  require replaced(key, salt, a) == replaced(key, salt, b)
  claim a == b

  shape_decides_head(a, b, 1, 1)
  size = head_size(a, 1, 1)
  (pair, other_pair) = (pair_of(key, salt, a), pair_of(key, salt, b))
  (permuted, other) = (cipher.permute(key, pair), cipher.permute(key, other_pair))
  unfold replaced(key, salt, a)

  // The heads give the permuted pairs, and so the original ones.
  prove replaced(key, salt, a)[..size] == deal(a[..size], permuted.left, permuted.right)
  prove replaced(key, salt, b)[..size] == deal(b[..size], other.left, other.right)
  dealing_loses_nothing(a[..size], permuted.left, permuted.right)
  dealing_loses_nothing(b[..size], other.left, other.right)

  // So the tails had the same offsets, and the same digests.
  stream = tail_stream(key, salt, permuted)
  prove replaced(key, salt, b)[size..] == shift(key, b[size..], stream)
  shifting_loses_nothing(key, a[size..], b[size..], stream)
  if pair != other_pair {
    cipher.different_pairs_never_collide(key, pair, other_pair, cipher.rounds)
  }

  gathering_loses_nothing(a[..size], b[..size])
}

proof fn dealing_loses_nothing(row: [Place], left: Int, right: Int) {
  require 0 <= left < gather(row).left_radix, 0 <= right < gather(row).right_radix
  claim gather(deal(row, left, right)) == Gathered { ..gather(row), left, right }

  if row.size == 0 { return }
  if row[0].is_kept {
    dealing_loses_nothing(row[1..], left, right)
    prove deal(row, left, right)[1..] == deal(row[1..], left, right)
  } else {
    dealing_loses_nothing(row[1..], right, left / row[0].radix)
  }
}

// Undoes `keep_leading_zeros` on places that have had new digits since.
spec fn restored(changed: [Place], row: [Place]) -> [Place] {
  if row.size == 0 or changed.size == 0 { return [] }
  if row[0].is_kept or is_zero(row[0]) { return [row[0]] + restored(changed[1..], row[1..]) }
  if not is_decimal(row[0]) { return changed }
  [Place { ..row[0], digit: (changed[0].digit + 1) % 10 }] + changed[1..]
}

proof fn leading_zeros_are_found_again(changed: [Place], row: [Place]) {
  require same_shape(changed, keep_leading_zeros(row))

  spec found = restored(changed, row)
  claim same_shape(found, row)
    and keep_leading_zeros(found) == changed
    and spell(found) == spell(changed)

  if row.size == 0 { return }
  if row[0].is_kept or is_zero(row[0]) { leading_zeros_are_found_again(changed[1..], row[1..]) }

  prove found[0].bytes() == changed[0].bytes()
}

pub proof fn places_spell_their_value(value: [u8]) {
  claim spell(places_of(value)) == value

  symbols.places_spell_their_text(value)
  leading_zeros_are_spelled_alike(symbols.read(value))
}

proof fn leading_zeros_are_spelled_alike(row: [Place]) {
  claim spell(keep_leading_zeros(row)) == spell(row)

  if row.size > 0 { leading_zeros_are_spelled_alike(row[1..]) }
}

pub spec fn is_leading(row: [Place], at: Int) -> Bool {
  every n in 0..min(at, row.size) { row[n].is_kept or is_zero(row[n]) }
}

// What the rule for leading zeros makes of one place.
pub spec fn as_leading(place: Place) -> Place {
  if not is_decimal(place) { return place }
  if place.digit == 0 { return places.kept_byte('0') }
  Place { is_kept: false, first: '1', radix: 9, digit: place.digit - 1 }
}

pub proof fn leading_zeros_by_place(row: [Place], at: Int) {
  require 0 <= at < row.size
  claim keep_leading_zeros(row)[at]
    == if is_leading(row, at) { as_leading(row[at]) } else { row[at] }

  if at > 0 and (row[0].is_kept or is_zero(row[0])) { leading_zeros_by_place(row[1..], at - 1) }
}

proof fn all_of_it_fits(row: [Place], radix: Int, other_radix: Int) {
  require radix >= 1, radix * gather(row).left_radix <= u32.max_value()
  require other_radix >= 1, other_radix * gather(row).right_radix <= u32.max_value()
  claim head_size(row, radix, other_radix) == row.size

  if row.size == 0 { return }
  if row[0].is_kept {
    all_of_it_fits(row[1..], radix, other_radix)
  } else {
    all_of_it_fits(row[1..], other_radix, radix * row[0].radix)
  }
}

pub spec fn Gathered.of(pair: Pair) -> Gathered {
  Gathered {
    left: pair.left,
    left_radix: pair.left_radix,
    right: pair.right,
    right_radix: pair.right_radix,
  }
}

// A value with no tail has just one text of its shape that gathers to its permuted pair.
pub proof fn pair_decides_substitute(key: Key, salt: u64, value: [u8], pair: Pair, made_up: [u8]) {
  require same_shape(places_of(made_up), places_of(value))
  require gather(places_of(value)) == Gathered.of(pair),
    pair.tweak == mixed(salt, pair.left_radix, pair.right_radix)
  require gather(places_of(made_up)) == Gathered.of(cipher.permute(key, pair))
  claim made_up == substitute(key, salt, value)

  (row, permuted) = (places_of(value), cipher.permute(key, pair))
  all_of_it_fits(row, 1, 1)
  prove row[..row.size] == row and pair_of(key, salt, row) == pair
  unfold replaced(key, salt, row)
  dealing_loses_nothing(row, permuted.left, permuted.right)
  gathering_loses_nothing(places_of(made_up), replaced(key, salt, row))
  places_spell_their_value(made_up)
}

proof fn kept_end_is_outside_the_head(row: [Place], end: [u8], a: Int, b: Int) {
  spec all = row + kept(end)
  claim keep_leading_zeros(all) == keep_leading_zeros(row) + kept(end)
  claim head_size(all, a, b)
    == if head_size(row, a, b) < row.size { head_size(row, a, b) } else { all.size }
  claim gather(all) == gather(row)
  claim deal(all, a, b) == deal(row, a, b) + kept(end)

  if row.size == 0 {
    kept_bytes_are_skipped(end, [], a, b)
  } else {
    kept_end_is_outside_the_head(row[1..], end, a, b)
    kept_end_is_outside_the_head(row[1..], end, b, a * row[0].radix)
    kept_end_is_outside_the_head(row[1..], end, b, a / row[0].radix)
  }
}

proof fn kept_end_is_outside_the_tail(
  key: Key,
  row: [Place],
  end: [u8],
  packed: Packed,
  stream: Stream,
) {
  spec all = row + kept(end)
  claim pack(key, all, packed) == pack(key, row, packed)
  claim shift(key, all, stream) == shift(key, row, stream) + kept(end)

  if row.size == 0 {
    packing_skips(key, end, [], packed)
  } else {
    later = if row[0].is_kept { stream } else { stream.draw(key, row[0].radix).1 }
    kept_end_is_outside_the_tail(key, row[1..], end, packed.add(key, row[0]), later)
  }
}

pub proof fn kept_end_plays_no_part(key: Key, salt: u64, read: [Place], end: [u8]) {
  claim replaced(key, salt, keep_leading_zeros(read + kept(end)))
    == replaced(key, salt, keep_leading_zeros(read)) + kept(end)

  row = keep_leading_zeros(read)
  (all, size) = (row + kept(end), head_size(row, 1, 1))
  permuted = cipher.permute(key, pair_of(key, salt, row))
  kept_end_is_outside_the_head(read, end, 1, 1)
  kept_end_is_outside_the_head(row, end, 1, 1)
  if size < row.size {
    prove all[..size] == row[..size] and all[size..] == row[size..] + kept(end)
    kept_end_is_outside_the_tail(
      key,
      row[size..],
      end,
      Packed { hash: salt },
      tail_stream(key, salt, permuted),
    )
  } else {
    prove all[..all.size] == all and row[..size] == row
    kept_end_is_outside_the_head(row, end, permuted.left, permuted.right)
  }

  prove pair_of(key, salt, all) == pair_of(key, salt, row)
}

pub proof fn kept_start_plays_no_part(key: Key, salt: u64, start: [u8], read: [Place]) {
  claim replaced(key, salt, keep_leading_zeros(kept(start) + read))
    == kept(start) + replaced(key, salt, keep_leading_zeros(read))

  row = keep_leading_zeros(read)
  (all, size) = (kept(start) + row, head_size(row, 1, 1))
  permuted = cipher.permute(key, pair_of(key, salt, row))
  kept_bytes_are_skipped(start, read, 1, 1)
  kept_bytes_are_skipped(start, row, 1, 1)
  kept_bytes_are_skipped(start, row[..size], permuted.left, permuted.right)
  prove all[..start.size + size] == kept(start) + row[..size]
    and all[start.size + size..] == row[size..]
  prove pair_of(key, salt, all) == pair_of(key, salt, row)
  unfold replaced(key, salt, all)
  unfold replaced(key, salt, row)
}

pub proof fn quotes_play_no_part(key: Key, salt: u64, inside: [u8]) {
  require symbols.is_ascii_up_to(inside, inside.size)
  claim substitute(key, salt, "'" + (inside + "'")) == "'" + (substitute(key, salt, inside) + "'")

  quote = "'".bytes
  symbols.quotes_are_kept(inside)
  kept_start_plays_no_part(key, salt, quote, symbols.read(inside) + kept(quote))
  kept_end_plays_no_part(key, salt, symbols.read(inside), quote)
  row = replaced(key, salt, places_of(inside))
  kept_end_spells_itself(row, quote)
}

proof fn kept_end_spells_itself(row: [Place], end: [u8]) {
  claim spell(row + kept(end)) == spell(row) + end

  if row.size == 0 {
    places.kept_bytes_spell_themselves(end, [])
  } else {
    kept_end_spells_itself(row[1..], end)
  }
}
