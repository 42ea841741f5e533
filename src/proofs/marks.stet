// Why the masks, their carries and the lists of marks agree with a byte-by-byte reading.
part of marks

// The block's masks are those of the text from `from` on.
spec fn Kinds.sort(self, b: Int, text: [u8], from: Int) -> Bool {
  0 <= b < blocks and every k in 0..block_size { @sorts(b, k, byte_at(text, from + k)) }
}

spec fn Kinds.sorts(self, b: Int, k: Int, byte: u8) -> Bool {
  require 0 <= b < blocks, 0 <= k < block_size

  bit(@backslashes[b], k) == (byte == '\\')
    and bit(@quotes[b], k) == (byte == '\'')
    and bit(@escapable[b], k) == is_escapable(byte)
    and bit(@punctuation[b], k) == is_punctuation(byte)
    and bit(@spaces[b], k) == is_blank(byte)
    and bit(@controls[b], k) == (byte < ' ')
}

spec fn Kinds.describe(self, text: [u8], start: Int) -> Bool {
  start >= 0 and every b in 0..blocks { @sort(b, text, start + b * block_size) }
}

spec fn Carry.is_at(self, text: [u8], at: Int) -> Bool {
  @is_escaped == Int(is_escaped(text, at))
    and @is_quoted == Int(is_in_quotes(text, at))
    and @follows_quote == Int(follows(text, :closing_quote, at))
}

// What a mask's bits may stand for.
spec type Meaning = escaped | quoted | landmark(Landmark) | first_after(Landmark) | flaw

spec fn holds(text: [u8], meaning: Meaning, at: Int) -> Bool {
  match meaning {
    :escaped => is_escaped(text, at)
    :quoted => is_in_quotes(text, at + 1)
    :landmark(landmark) => is_landmark(text, landmark, at)
    :first_after(landmark) => follows(text, landmark, at) and not is_blank(byte_at(text, at))
    :flaw => is_flaw(text, at)
  }
}

spec fn means(mask: u64, meaning: Meaning, text: [u8], from: Int) -> Bool {
  every k in 0..block_size { bit(mask, k) == holds(text, meaning, from + k) }
}

spec fn all_mean(stretch: Masks, meaning: Meaning, text: [u8], start: Int) -> Bool {
  every b in 0..blocks { means(stretch[b], meaning, text, start + b * block_size) }
}

proof fn escapes_in_a_block(kinds: Kinds, b: Int, text: [u8], from: Int) {
  require from >= 0, kinds.sort(b, text, from)

  spec backslashes = kinds.backslashes[b]
  spec carry = u64(is_escaped(text, from))
  claim means(escaped_bytes(backslashes, carry).0, :escaped, text, from)
  claim is_escaped(text, from + block_size)
    == (escaped_bytes(backslashes, 0).1 == 1
      or (backslashes == u64.max_value() and is_escaped(text, from)))

  prove every k in 0..block_size {
    bit(escaped_bytes(backslashes, carry).0, k) == is_escaped(text, from + k)
  }

  only_a_full_block_passes_an_escape_on(backslashes)
}

proof fn only_a_full_block_passes_an_escape_on(backslashes: u64) {
  claim (escaped_bytes(backslashes, 1).1 == 1)
    == (escaped_bytes(backslashes, 0).1 == 1 or backslashes == u64.max_value()) by bits
}

proof fn escapes_carry(kinds: Kinds, text: [u8], start: Int, carries: u64, count: Int) {
  require kinds.describe(text, start),
    bit(carries, 0) == is_escaped(text, start),
    0 <= count <= blocks
  require every b in 0..blocks {
    bit(carries, b + 1)
      == (escaped_bytes(kinds.backslashes[b], 0).1 == 1
        or (kinds.backslashes[b] == u64.max_value() and bit(carries, b)))
  }

  decreases count
  claim bit(carries, count) == is_escaped(text, start + count * block_size)

  if count > 0 {
    escapes_carry(kinds, text, start, carries, count - 1)
    escapes_in_a_block(kinds, count - 1, text, start + (count - 1) * block_size)
  }
}

// The mask would mean :quoted, if its block began outside quotes.
spec fn has_parity(mask: u64, text: [u8], from: Int) -> Bool {
  every k in 0..block_size {
    bit(mask, k) == (is_in_quotes(text, from + k + 1) != is_in_quotes(text, from))
  }
}

proof fn quotes_in_a_block(kinds: Kinds, b: Int, text: [u8], from: Int, escaped: u64) {
  require from >= 0, kinds.sort(b, text, from), means(escaped, :escaped, text, from)

  spec quotes = kinds.quotes[b] & ~escaped
  claim has_parity(quoted_bytes(quotes, 0), text, from)
}

proof fn quotes_carry(text: [u8], start: Int, parities: Masks, odd_blocks: u64, count: Int) {
  require odd_blocks <= u32.max_value(), 0 <= count <= blocks
  require every b in 0..blocks { has_parity(parities[b], text, start + b * block_size) }
  require every b in 0..blocks { bit(odd_blocks, b) == (parities[b] >> 63 == 1) }
  decreases count
  claim bit(quoted_bytes(odd_blocks <<% 1, u64(is_in_quotes(text, start))), count)
    == is_in_quotes(text, start + count * block_size)

  if count > 0 { quotes_carry(text, start, parities, odd_blocks, count - 1) }
}

// The bytes that only have space between them and a chosen byte.
spec fn searching(chosen: u64, spaces: u64, carry: u64) -> u64 {
  (spaces +% ((chosen <<% 1) | carry)) ^ spaces
}

proof fn addition_passes_over_spaces(chosen: u64, spaces: u64, carry: u64) {
  require chosen & spaces == 0, carry <= 1

  spec open = searching(chosen, spaces, carry)
  claim bit(open, 0) == (carry == 1) by bits
  claim every k in 0..63 {
    bit(open, k + 1) == (bit(chosen, k) or (bit(spaces, k) and bit(open, k)))
  } by bits

  claim bytes_after(chosen, spaces, carry).0 == open & ~spaces by bits
  claim (bit(chosen, 63) or (bit(spaces, 63) and bit(open, 63)))
    == (bytes_after(chosen, spaces, 0).1 == 1 or (spaces == u64.max_value() and carry == 1)) by bits
}

proof fn search_in_a_block(
  kinds: Kinds,
  b: Int,
  text: [u8],
  from: Int,
  landmark: Landmark,
  chosen: u64,
) {
  require from >= 0, kinds.sort(b, text, from), means(chosen, :landmark(landmark), text, from)

  spec spaces = kinds.spaces[b]
  spec carry = u64(follows(text, landmark, from))
  claim means(bytes_after(chosen, spaces, carry).0, :first_after(landmark), text, from)
  claim follows(text, landmark, from + block_size)
    == (bytes_after(chosen, spaces, 0).1 == 1
      or (spaces == u64.max_value() and follows(text, landmark, from)))

  addition_passes_over_spaces(chosen, spaces, carry)
  prove every k in 0..block_size {
    bit(searching(chosen, spaces, carry), k) == follows(text, landmark, from + k)
  }
}

proof fn searches_carry(
  kinds: Kinds,
  text: [u8],
  start: Int,
  landmark: Landmark,
  chosen: Masks,
  carries: u64,
  count: Int,
) {
  require kinds.describe(text, start), all_mean(chosen, :landmark(landmark), text, start)
  require bit(carries, 0) == follows(text, landmark, start), 0 <= count <= blocks
  require every b in 0..blocks {
    bit(carries, b + 1)
      == (bytes_after(chosen[b], kinds.spaces[b], 0).1 == 1
        or (kinds.spaces[b] == u64.max_value() and bit(carries, b)))
  }

  decreases count
  claim bit(carries, count) == follows(text, landmark, start + count * block_size)

  if count > 0 {
    searches_carry(kinds, text, start, landmark, chosen, carries, count - 1)
    search_in_a_block(
      kinds,
      count - 1,
      text,
      start + (count - 1) * block_size,
      landmark,
      chosen[count - 1],
    )
  }
}

proof fn landmarks_in_a_block(
  kinds: Kinds,
  b: Int,
  text: [u8],
  from: Int,
  escaped: u64,
  quoted: u64,
) {
  require from >= 0,
    kinds.sort(b, text, from),
    means(escaped, :escaped, text, from),
    means(quoted, :quoted, text, from)
  claim means(kinds.quotes[b] & ~escaped & ~quoted, :landmark(:closing_quote), text, from)
  claim means(kinds.punctuation[b] & ~quoted, :landmark(:mark), text, from)
}

spec fn Kinds.flaws(self, b: Int, escaped: u64, quoted: u64, after_quotes: u64) -> u64 {
  require 0 <= b < blocks

  (@controls[b] & (quoted | ~@spaces[b]))
    | (escaped & ~@escapable[b])
    | (after_quotes & ~@punctuation[b])
}

proof fn flaws_in_a_block(
  kinds: Kinds,
  b: Int,
  text: [u8],
  from: Int,
  escaped: u64,
  quoted: u64,
  after_quotes: u64,
) {
  require from >= 0,
    kinds.sort(b, text, from),
    means(escaped, :escaped, text, from),
    means(quoted, :quoted, text, from)
  require means(after_quotes, :first_after(:closing_quote), text, from)
  claim means(kinds.flaws(b, escaped, quoted, after_quotes), :flaw, text, from)
}

// A mask without its first `count` set bits.
spec fn without_first(mask: u64, count: Int) -> u64 {
  if count <= 0 { return mask }
  rest = without_first(mask, count - 1)
  rest & (rest -% 1)
}

spec fn nth_bit(mask: u64, n: Int) -> Int { without_first(mask, n).trailing_zeros() }

spec fn is_packed(packed: u64, mask: u64, count: Int) -> Bool {
  every n in 0..8 {
    cells.byte_of(packed, n) == if n < count { nth_bit(mask, n) } else { 0 }
  }
}

proof fn one_more_is_packed(packed: u64, mask: u64, count: Int) {
  require 0 <= count < 8, is_packed(packed, mask, count)
  claim is_packed(packed | (u64(nth_bit(mask, count)) << (8 * count)), mask, count + 1)

  byte_is_set(packed, u8(nth_bit(mask, count)), count)
}

proof fn byte_is_set(word: u64, byte: u8, at: Int) {
  require 0 <= at < 8

  spec changed = word | (u64(byte) << (8 * at))
  claim every n in 0..8 {
    cells.byte_of(changed, n)
      == if n == at { cells.byte_of(word, n) | byte } else { cells.byte_of(word, n) }
  }
}

proof fn one_bit_fewer(mask: u64) {
  claim (mask == 0) == (mask.count_ones() == 0) by bits
  claim mask == 0 or (mask & (mask -% 1)).count_ones() == mask.count_ones() - 1 by bits
}

proof fn bits_run_out(mask: u64, count: Int) {
  require count >= 0
  claim without_first(mask, count).count_ones() == max(mask.count_ones() - count, 0)
  claim (without_first(mask, count) == 0) == (count >= mask.count_ones())

  one_bit_fewer(without_first(mask, count))
  if count > 0 {
    bits_run_out(mask, count - 1)
    one_bit_fewer(without_first(mask, count - 1))
  }
}

spec fn bits_before(bits: Masks, b: Int) -> Int {
  claim result >= 0

  if b <= 0 or b > blocks { 0 } else { bits_before(bits, b - 1) + bits[b - 1].count_ones() }
}

proof fn blocks_follow_on(bits: Masks, b: Int) {
  require 0 <= b <= blocks
  claim every earlier in 0..b {
    bits_before(bits, earlier) + bits[earlier].count_ones() <= bits_before(bits, b)
  }

  if b > 0 { blocks_follow_on(bits, b - 1) }
}

// The arguments of `list_marks`.
spec data Listing { stretch: List<u8>, start: Int, bits: Masks, after_marks: Masks }

spec fn Listing.entry(self, b: Int, n: Int) -> (Int, u8) {
  opaque

  require 0 <= b < blocks

  k = min(nth_bit(@bits[b], n), 63)
  byte = byte_at(@stretch, b * block_size + k)
  (@start + b * block_size + k, if bit(@after_marks[b], k) { byte } else { byte | after_text })
}

// The lists have a block's marks, or at least the first `count` of them.
spec fn Listing.has_block(self, b: Int, count: Int, offsets: [Int], outline: [u8]) -> Bool {
  first = bits_before(@bits, b)
  0 <= b < blocks and every n in first..first + min(count, @bits[b].count_ones()) {
    n < offsets.size and n < outline.size and (offsets[n], outline[n]) == @entry(b, n - first)
  }
}

// The lists begin with the marks before `end`.
spec fn are_listed(text: [u8], end: Int, offsets: [Int], outline: [u8]) -> Bool {
  every n, at in marks_before(text, end) {
    n < offsets.size
      and n < outline.size
      and offsets[n] == at
      and outline[n] == outline_at(text, at)
  }
}

proof fn block_is_listed(
  text: [u8],
  listing: Listing,
  b: Int,
  k: Int,
  first: Int,
  offsets: [Int],
  outline: [u8],
) {
  spec from = listing.start + b * block_size
  spec done = marks_before(text, from + k).size - marks_before(text, from).size

  require 0 <= b < blocks,
    0 <= k <= block_size,
    listing.start >= 0,
    0 <= first <= min(offsets.size, outline.size)
  require means(listing.bits[b], :landmark(:mark), text, from),
    means(listing.after_marks[b], :first_after(:mark), text, from)
  require every at in 0..stretch_size {
    byte_at(listing.stretch, at) == byte_at(text, listing.start + at)
  }

  require listing.has_block(b, block_size, offsets[first..], outline[first..]),
    are_listed(text, from, offsets, outline)
  require marks_before(text, from).size == first + bits_before(listing.bits, b)
  decreases k

  claim done >= 0
    and are_listed(text, from + k, offsets, outline)
    and done <= listing.bits[b].count_ones()
  claim every j in 0..block_size {
    bit(without_first(listing.bits[b], done), j) == (j >= k and bit(listing.bits[b], j))
  }

  if k == 0 { return }
  block_is_listed(text, listing, b, k - 1, first, offsets, outline)
  at = from + k - 1
  prove bit(listing.bits[b], k - 1) == is_mark(text, at)
  if is_mark(text, at) {
    prove marks_before(text, from + k) == marks_before(text, at) + [at]
    rest = without_first(listing.bits[b], done - 1)
    prove masks.first_set_bit(rest) == k - 1
    prove without_first(listing.bits[b], done) == masks.clear_first_set_bit(rest)
    bits_run_out(listing.bits[b], done - 1)
    prove listing.entry(b, done - 1) == (at, outline_at(text, at)) by {
      unfold listing.entry(b, done - 1)
    }

    n = bits_before(listing.bits, b) + done - 1
    prove n < offsets[first..].size
      and n < outline[first..].size
      and (offsets[first..][n], outline[first..][n]) == listing.entry(b, done - 1)
  } else {
    prove marks_before(text, from + k) == marks_before(text, at)
  }
}

proof fn stretch_is_listed(
  text: [u8],
  listing: Listing,
  count: Int,
  offsets: [Int],
  outline: [u8],
) {
  spec first = marks_before(text, listing.start).size
  spec end = listing.start + count * block_size

  require 0 <= count <= blocks, listing.start >= 0, first <= min(offsets.size, outline.size)
  require all_mean(listing.bits, :landmark(:mark), text, listing.start)
  require all_mean(listing.after_marks, :first_after(:mark), text, listing.start)
  require every at in 0..stretch_size {
    byte_at(listing.stretch, at) == byte_at(text, listing.start + at)
  }

  require every b in 0..blocks {
    listing.has_block(b, block_size, offsets[first..], outline[first..])
  }

  require are_listed(text, listing.start, offsets, outline)
  decreases count

  claim are_listed(text, end, offsets, outline)
  claim marks_before(text, end).size == first + bits_before(listing.bits, count)

  if count > 0 {
    stretch_is_listed(text, listing, count - 1, offsets, outline)
    block_is_listed(text, listing, count - 1, block_size, first, offsets, outline)
    done = marks_before(text, end).size - marks_before(text, end - block_size).size
    bits_run_out(listing.bits[count - 1], done)
  }
}

// Nothing about a byte depends on the bytes after it.
proof fn later_bytes_play_no_part(text: [u8], size: Int, at: Int) {
  require 0 <= at <= size <= text.size

  spec front = text[..size]

  decreases at

  claim is_escaped(front, at) == is_escaped(text, at)
    and is_in_quotes(front, at) == is_in_quotes(text, at)
  claim follows(front, :mark, at) == follows(text, :mark, at)
    and follows(front, :closing_quote, at) == follows(text, :closing_quote, at)
  claim marks_before(front, at) == marks_before(text, at)
  claim every n in 0..at {
    is_flaw(front, n) == is_flaw(text, n) and outline_at(front, n) == outline_at(text, n)
  }

  if at > 0 { later_bytes_play_no_part(text, size, at - 1) }
}

proof fn padding_has_no_marks(text: [u8], end: Int) {
  claim marks_before(text, end) == marks_before(text, min(end, text.size))

  if end > text.size { padding_has_no_marks(text, end - 1) }
}

proof fn only_space_since_the_last_mark(text: [u8], at: Int) {
  require follows(text, :mark, at)
  claim every between in (marks_before(text, at).last() else -1) + 1..at {
    is_blank(byte_at(text, between))
  }

  if at > 0 and not is_mark(text, at - 1) { only_space_since_the_last_mark(text, at - 1) }
}

proof fn earlier_marks_come_first(text: [u8], end: Int, n: Int) {
  require 0 <= n < marks_before(text, end).size
  decreases end
  claim marks_before(text, marks_before(text, end)[n]) == marks_before(text, end)[..n]

  if n < marks_before(text, end - 1).size { earlier_marks_come_first(text, end - 1, n) }
}

pub proof fn outline_matches_text(found: Scan, text: [u8], n: Int) {
  require found.is_of(text), 0 <= n < found.marks.size

  spec at = found.marks[n]
  claim n < found.outline.size and 0 <= at < text.size and text[at] == found.outline[n] & 0x7f
  claim n == 0 or 0 <= found.marks[n - 1] < at
  claim if n > 0 and found.outline[n] < after_text {
    every between in found.marks[n - 1] + 1..at { is_blank(text[between]) }
  }

  earlier_marks_come_first(text, found.flaw?.0 else text.size, n)
  if follows(text, :mark, at) { only_space_since_the_last_mark(text, at) }
}
