// Defines a number's or a text's substitute, for proofs. `identifiers` describes the steps.
// None of this is compiled.
part proofs/substitution

import ./cells { Spans }
import ./cipher { Key, Pair, Stream }
import ./places { Place, kept, same_shape, spell }
import ./symbols

// What every way of substituting a number or a text has to give.
pub spec fn substitute(key: Key, salt: u64, value: [u8]) -> [u8] {
  opaque

  spell(replaced(key, salt, places_of(value)))
}

// The chosen lanes have got their substitutes, and nothing else has changed.
pub spec fn are_substituted(
  key: Key,
  salt: u64,
  spans: Spans,
  chosen: u64,
  before: [u8],
  after: [u8],
) -> Bool {
  spans.keep_all_but(chosen, before, after) and every k in 0..spans.count {
    if cells.has(chosen, k) {
      spans.text(after, k) == substitute(key, salt, spans.text(before, k))
    }
  }
}

pub proof fn different_values_never_collide(key: Key, salt: u64, a: [u8], b: [u8]) {
  require a != b
  claim substitute(key, salt, a) != substitute(key, salt, b)

  a_value_keeps_its_shape(key, salt, a)
  a_value_keeps_its_shape(key, salt, b)

  // Different values have different places, since each is spelled by its own.
  prove spell(places_of(a)) == a and spell(places_of(b)) == b by {
    places_spell_their_value(a)
    places_spell_their_value(b)
  }

  if substitute(key, salt, a) == substitute(key, salt, b) {
    replacing_loses_nothing(key, salt, places_of(a), places_of(b))
  }
}

// Each character stays in its alphabet, and leading zeros and all other bytes stay as they are.
pub proof fn a_value_keeps_its_shape(key: Key, salt: u64, value: [u8]) {
  spec made_up = substitute(key, salt, value)
  claim made_up.size == value.size and same_shape(places_of(made_up), places_of(value))
  claim places_of(made_up) == replaced(key, salt, places_of(value))

  changed = replaced(key, salt, places_of(value))
  leading_zeros_are_found_again(changed, symbols.read(value))
  symbols.new_digits_are_read_back(value, restored(changed, symbols.read(value)))
}

pub spec fn places_of(value: [u8]) -> [Place] { keep_leading_zeros(symbols.read(value)) }

pub spec fn is_decimal(place: Place) -> Bool { place.first == '0' and place.radix == 10 }

pub spec fn is_zero(place: Place) -> Bool { is_decimal(place) and place.digit == 0 }

pub spec fn keep_leading_zeros(row: [Place]) -> [Place] {
  claim result.size == row.size

  if row.size == 0 { return [] }
  if row[0].is_kept { return [row[0]] + keep_leading_zeros(row[1..]) }
  if is_zero(row[0]) {
    return [places.kept_byte('0')] + keep_leading_zeros(row[1..])
  }

  if not is_decimal(row[0]) { return row }
  [Place { is_kept: false, first: '1', radix: 9, digit: row[0].digit - 1 }] + row[1..]
}

pub spec fn replaced(key: Key, salt: u64, row: [Place]) -> [Place] {
  opaque

  claim same_shape(result, row)

  filled(key, salt, cipher.permute(key, pair_of(key, salt, row)), row)
}

pub spec fn pair_of(key: Key, salt: u64, row: [Place]) -> Pair {
  opaque
  spec whole = gather(row[..head_size(row, 1, 1)])
  claim result.left == whole.left and result.left_radix == whole.left_radix
  claim result.right == whole.right and result.right_radix == whole.right_radix
  claim result.tweak == mixed(
    tail_digest(key, salt, row[head_size(row, 1, 1)..]),
    result.left_radix,
    result.right_radix,
  )

  proof head_fits(row, 1, 1)
  head = gather(row[..head_size(row, 1, 1)])
  (left_radix, right_radix) = (u32(head.left_radix), u32(head.right_radix))
  tweak = mixed(tail_digest(key, salt, row[head_size(row, 1, 1)..]), left_radix, right_radix)
  Pair { left: u32(head.left), left_radix, right: u32(head.right), right_radix, tweak }
}

pub spec fn filled(key: Key, salt: u64, permuted: Pair, row: [Place]) -> [Place] {
  claim same_shape(result, row)

  size = head_size(row, 1, 1)
  deal(row[..size], permuted.left, permuted.right)
    + shift(key, row[size..], tail_stream(key, salt, permuted))
}

pub spec fn mixed(salt: u64, high: u32, low: u32) -> u64 { salt ^ (u64(high) << 32) ^ u64(low) }

// How many places come before the tail, if the halves already have these radixes.
pub spec fn head_size(row: [Place], radix: Int, other_radix: Int) -> Int {
  claim 0 <= result <= row.size

  if row.size == 0 { return 0 }
  if row[0].is_kept { return 1 + head_size(row[1..], radix, other_radix) }
  if radix * row[0].radix > u32.max_value() { return 0 }
  1 + head_size(row[1..], other_radix, radix * row[0].radix)
}

pub spec data Gathered { left: Int, left_radix: Int, right: Int, right_radix: Int }

pub spec fn gather(head: [Place]) -> Gathered {
  claim 0 <= result.left < result.left_radix and 0 <= result.right < result.right_radix

  if head.size == 0 {
    return Gathered { left: 0, left_radix: 1, right: 0, right_radix: 1 }
  }

  rest = gather(head[1..])
  if head[0].is_kept { return rest }
  Gathered {
    left: rest.right * head[0].radix + head[0].digit,
    left_radix: rest.right_radix * head[0].radix,
    right: rest.left,
    right_radix: rest.left_radix,
  }
}

pub spec fn deal(head: [Place], half: Int, other: Int) -> [Place] {
  claim same_shape(result, head)

  if head.size == 0 { return [] }
  place = head[0]
  if place.is_kept { return [place] + deal(head[1..], half, other) }
  [Place { ..place, digit: u32(max(half, 0) % place.radix) }]
    + deal(head[1..], other, half / place.radix)
}

pub spec fn tail_digest(key: Key, salt: u64, tail: [Place]) -> u64 {
  if tail.size == 0 { salt } else { pack(key, tail, Packed { hash: salt }).finish(key) }
}

// The state of a digest.
pub spec data Packed { hash: u64, word: u64 = 0, word_radix: u64 = 1 }

pub spec fn pack(key: Key, tail: [Place], packed: Packed) -> Packed {
  if tail.size == 0 { packed } else { pack(key, tail[1..], packed.add(key, tail[0])) }
}

pub spec fn Packed.add(self, key: Key, place: Place) -> Packed {
  (radix, digit) = (u64(place.radix), u64(place.digit))
  if @word_radix * radix > u64.max_value() {
    return Packed { hash: @finish(key), word: digit, word_radix: radix }
  }

  Packed { hash: @hash, word: @word +% u64(@word_radix * digit), word_radix: @word_radix * radix }
}

pub spec fn Packed.finish(self, key: Key) -> u64 {
  cipher.word_hash(key, @hash ^ @word_radix, @word)
}

pub spec fn tail_stream(key: Key, salt: u64, permuted: Pair) -> Stream {
  Stream.new(key, mixed(salt, permuted.left, permuted.right))
}

pub spec fn shift(key: Key, tail: [Place], stream: Stream) -> [Place] {
  claim same_shape(result, tail)

  if tail.size == 0 { return [] }
  place = tail[0]
  if place.is_kept { return [place] + shift(key, tail[1..], stream) }
  (offset, later) = stream.draw(key, place.radix)
  sum = place.digit + offset
  [Place { ..place, digit: u32(if sum >= place.radix { sum - place.radix } else { sum }) }]
    + shift(key, tail[1..], later)
}
