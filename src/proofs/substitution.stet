// Why different values never get the same substitute, and the facts that the loops need.
part of substitution

// Kept bytes play no part in any step.
pub proof fn kept_bytes_are_skipped(bytes: [u8], rest: [Place], radix: Int, other_radix: Int) {
  spec all = kept(bytes) + rest
  claim keep_leading_zeros(all) == kept(bytes) + keep_leading_zeros(rest)
  claim head_size(all, radix, other_radix) == bytes.size + head_size(rest, radix, other_radix)
  claim gather(all) == gather(rest)
  claim deal(all, radix, other_radix) == kept(bytes) + deal(rest, radix, other_radix)

  if bytes.size > 0 {
    prove all[1..] == kept(bytes[1..]) + rest and kept(bytes) == [all[0]] + kept(bytes[1..])
    kept_bytes_are_skipped(bytes[1..], rest, radix, other_radix)
  }
}

pub proof fn packing_skips(key: Key, bytes: [u8], rest: [Place], packed: Packed) {
  claim pack(key, kept(bytes) + rest, packed) == pack(key, rest, packed)

  if bytes.size > 0 {
    prove (kept(bytes) + rest)[1..] == kept(bytes[1..]) + rest
    packing_skips(key, bytes[1..], rest, packed)
  }
}

pub proof fn shifting_skips(key: Key, bytes: [u8], rest: [Place], stream: Stream) {
  claim shift(key, kept(bytes) + rest, stream) == kept(bytes) + shift(key, rest, stream)

  if bytes.size > 0 {
    prove (kept(bytes) + rest)[1..] == kept(bytes[1..]) + rest
    shifting_skips(key, bytes[1..], rest, stream)
  }
}

pub proof fn head_fits(row: [Place], radix: Int, other_radix: Int) {
  require 1 <= radix <= u32.max_value(), 1 <= other_radix <= u32.max_value()

  spec head = gather(row[..head_size(row, radix, other_radix)])
  claim radix * head.left_radix <= u32.max_value()
    and other_radix * head.right_radix <= u32.max_value()

  size = head_size(row, radix, other_radix)
  if size > 0 {
    prove row[..size][1..] == row[1..][..size - 1]
    if row[0].is_kept {
      head_fits(row[1..], radix, other_radix)
    } else {
      head_fits(row[1..], other_radix, radix * row[0].radix)
    }
  }
}

proof fn shape_decides_head(a: [Place], b: [Place], radix: Int, other_radix: Int) {
  require same_shape(a, b)
  claim head_size(a, radix, other_radix) == head_size(b, radix, other_radix)

  if a.size > 0 {
    shape_decides_head(a[1..], b[1..], radix, other_radix)
    shape_decides_head(a[1..], b[1..], other_radix, radix * a[0].radix)
  }
}

proof fn gathering_loses_nothing(a: [Place], b: [Place]) {
  require same_shape(a, b), gather(a).left == gather(b).left, gather(a).right == gather(b).right
  claim a == b

  if a.size > 0 {
    index_splits(gather(a[1..]).right, a[0].digit, a[0].radix)
    index_splits(gather(b[1..]).right, b[0].digit, a[0].radix)
    prove a[0] == b[0]
    gathering_loses_nothing(a[1..], b[1..])
  }
}

proof fn shifting_loses_nothing(key: Key, a: [Place], b: [Place], stream: Stream) {
  require same_shape(a, b), shift(key, a, stream) == shift(key, b, stream)
  claim a == b

  if a.size > 0 {
    later = if a[0].is_kept { stream } else { stream.draw(key, a[0].radix).1 }
    prove shift(key, a, stream)[0] == shift(key, b, stream)[0] and a[0] == b[0]
    prove shift(key, a, stream)[1..] == shift(key, a[1..], later)
    prove shift(key, b, stream)[1..] == shift(key, b[1..], later)
    shifting_loses_nothing(key, a[1..], b[1..], later)
  }
}

proof fn replacing_loses_nothing(key: Key, salt: u64, a: [Place], b: [Place]) {
  require replaced(key, salt, a) == replaced(key, salt, b)
  claim a == b

  prove same_shape(a, b)

  shape_decides_head(a, b, 1, 1)
  size = head_size(a, 1, 1)
  (pair, other_pair) = (pair_of(key, salt, a), pair_of(key, salt, b))
  (permuted, other) = (cipher.permute(key, pair), cipher.permute(key, other_pair))
  unfold replaced(key, salt, a)
  unfold replaced(key, salt, b)

  // The heads give the permuted pairs, and so the original ones.
  prove replaced(key, salt, a)[..size] == deal(a[..size], permuted.left, permuted.right)
  prove replaced(key, salt, b)[..size] == deal(b[..size], other.left, other.right)
  dealing_loses_nothing(a[..size], permuted.left, permuted.right)
  dealing_loses_nothing(b[..size], other.left, other.right)

  // So the tails had the same offsets, and the same digests.
  stream = tail_stream(key, salt, permuted)
  prove replaced(key, salt, a)[size..] == shift(key, a[size..], stream)
  prove replaced(key, salt, b)[size..] == shift(key, b[size..], stream)
  shifting_loses_nothing(key, a[size..], b[size..], stream)
  prove permuted == other
  if pair != other_pair {
    cipher.different_pairs_never_collide(key, pair, other_pair, cipher.rounds)
  }

  gathering_loses_nothing(a[..size], b[..size])
  prove a == a[..size] + a[size..] and b == b[..size] + b[size..]
}

proof fn dealing_loses_nothing(row: [Place], left: Int, right: Int) {
  require 0 <= left < gather(row).left_radix, 0 <= right < gather(row).right_radix
  claim gather(deal(row, left, right)) == Gathered { ..gather(row), left, right }

  if row.size == 0 { return }
  if row[0].is_kept {
    dealing_loses_nothing(row[1..], left, right)
    prove deal(row, left, right)[1..] == deal(row[1..], left, right)
  } else {
    quotient_bound(left, row[0].radix, gather(row[1..]).right_radix)
    dealing_loses_nothing(row[1..], right, left / row[0].radix)
    prove deal(row, left, right)[1..] == deal(row[1..], right, left / row[0].radix)
  }
}

// Undoes `keep_leading_zeros` on places that have had new digits since.
spec fn restored(changed: [Place], row: [Place]) -> [Place] {
  if row.size == 0 or changed.size == 0 { return [] }
  if row[0].is_kept or is_zero(row[0]) { return [row[0]] + restored(changed[1..], row[1..]) }
  if not is_decimal(row[0]) { return changed }
  [Place { ..row[0], digit: (changed[0].digit + 1) % 10 }] + changed[1..]
}

proof fn leading_zeros_are_found_again(changed: [Place], row: [Place]) {
  require same_shape(changed, keep_leading_zeros(row))

  spec found = restored(changed, row)
  claim same_shape(found, row)
    and keep_leading_zeros(found) == changed
    and spell(found) == spell(changed)

  if row.size == 0 { return }
  prove changed == [changed[0]] + changed[1..] and changed[0].is_like(keep_leading_zeros(row)[0])
  if row[0].is_kept or is_zero(row[0]) {
    prove keep_leading_zeros(row)[1..] == keep_leading_zeros(row[1..])
    leading_zeros_are_found_again(changed[1..], row[1..])
    prove found[1..] == restored(changed[1..], row[1..])
  } else {
    prove found[1..] == changed[1..] and keep_leading_zeros(row)[1..] == row[1..]
  }

  prove found[0].bytes() == changed[0].bytes()
}

pub proof fn places_spell_their_value(value: [u8]) {
  claim spell(places_of(value)) == value

  symbols.places_spell_their_text(value)
  leading_zeros_are_spelled_alike(symbols.read(value))
}

proof fn leading_zeros_are_spelled_alike(row: [Place]) {
  claim spell(keep_leading_zeros(row)) == spell(row)

  if row.size > 0 {
    leading_zeros_are_spelled_alike(row[1..])
    prove keep_leading_zeros(row)[0].bytes() == row[0].bytes()
    prove keep_leading_zeros(row)[1..]
      == if row[0].is_kept or is_zero(row[0]) { keep_leading_zeros(row[1..]) } else { row[1..] }
  }
}
