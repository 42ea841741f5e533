// Finds a dump's marks: the parentheses, commas and semicolons that are outside quoted text.
//
// Vector comparisons turn each block of 64 bytes into masks, with one bit for each byte. Arithmetic
// on the masks then works out which bytes are escaped and which are quoted. That's done for a whole
// stretch of blocks at once, with a block in each lane.
part proofs/marks

import masks
import ./cells

const block_size = 64
const blocks = 32
const stretch_size = blocks * block_size

// How far past the last mark a vector may write.
const spare_marks = 16

const odd_bits: u64 = 0xaaaa_aaaa_aaaa_aaaa

pub table Flaw      | message: Str {
  control_character | "a quote isn't closed, or a control character isn't escaped"
  unknown_escape    | `a backslash has to be followed by ', \, n, r or t`
  text_after_quote  | "a closing quote has to end its value"
}

// In an outline, this bit is set in a mark that has more than space between it and the mark before.
pub const after_text: u8 = 0x80

// The scan stops at the first flaw, so the other fields only cover the text before it.
pub data Scan {
  marks: List<Int> = [],   // their offsets
  outline: List<u8> = [],  // their bytes
  line_breaks: Int = 0,
  invalid_utf8: Int? = none,
  flaw: (Int, Flaw)? = none,
}

// These define a scan, a byte at a time. The text is taken to go on with spaces.
spec fn byte_at(text: [u8], at: Int) -> u8 {
  if 0 <= at < text.size { text[at] } else { ' ' }
}

pub spec fn is_blank(byte: u8) -> Bool { byte is ' ' | '\t' | '\r' | '\n' }

spec fn is_punctuation(byte: u8) -> Bool { byte is '(' | ')' | ',' | ';' }

spec fn is_escapable(byte: u8) -> Bool { byte is '\'' | '\\' | 'n' | 'r' | 't' }

spec fn is_escaped(text: [u8], at: Int) -> Bool {
  at > 0 and byte_at(text, at - 1) == '\\' and not is_escaped(text, at - 1)
}

spec fn is_quote(text: [u8], at: Int) -> Bool {
  byte_at(text, at) == '\'' and not is_escaped(text, at)
}

// An odd number of quotes come before this offset.
spec fn is_in_quotes(text: [u8], at: Int) -> Bool {
  at > 0 and is_in_quotes(text, at - 1) != is_quote(text, at - 1)
}

spec fn is_mark(text: [u8], at: Int) -> Bool {
  is_punctuation(byte_at(text, at)) and not is_in_quotes(text, at)
}

spec type Landmark = closing_quote | mark

spec fn is_landmark(text: [u8], landmark: Landmark, at: Int) -> Bool {
  if landmark is :mark { is_mark(text, at) } else { is_quote(text, at) and is_in_quotes(text, at) }
}

// There's nothing but space between such a landmark and this offset. The start counts as a mark.
spec fn follows(text: [u8], landmark: Landmark, at: Int) -> Bool {
  if at <= 0 { return landmark is :mark }
  is_landmark(text, landmark, at - 1)
    or (is_blank(byte_at(text, at - 1)) and follows(text, landmark, at - 1))
}

spec fn is_flaw(text: [u8], at: Int) -> Bool {
  byte = byte_at(text, at)
  (byte < ' ' and (is_in_quotes(text, at) or not is_blank(byte)))
    or (is_escaped(text, at) and not is_escapable(byte))
    or (follows(text, :closing_quote, at) and not is_blank(byte) and not is_punctuation(byte))
}

spec fn marks_before(text: [u8], end: Int) -> [Int] {
  claim every n, at in result {
    0 <= at < end and is_mark(text, at) and every m in 0..n { result[m] < at }
  }

  if end <= 0 { return [] }
  if is_mark(text, end - 1) {
    marks_before(text, end - 1) + [end - 1]
  } else {
    marks_before(text, end - 1)
  }
}

spec fn outline_at(text: [u8], at: Int) -> u8 {
  if follows(text, :mark, at) { byte_at(text, at) } else { byte_at(text, at) | after_text }
}

// It stops at the text's first flaw, and has exactly the marks before that.
pub spec fn Scan.is_of(self, text: [u8]) -> Bool {
  end = @flaw?.0 else text.size
  (@flaw is none or (0 <= end < text.size and is_flaw(text, end)))
    and (every at in 0..end { not is_flaw(text, at) })
    and @marks == marks_before(text, end)
    and @outline.size == @marks.size
    and every n, at in @marks { @outline[n] == outline_at(text, at) }
}

// What a stretch needs to know about those before it. Each field is 0 or 1.
type Carry {
  is_escaped: u64 = 0,
  is_quoted: u64 = 0,
  follows_quote: u64 = 0,
  follows_mark: u64 = 1,
}

type Masks = [u64; blocks]

// The kinds of bytes in a stretch.
type Kinds {
  backslashes: Masks = [0; blocks],
  quotes: Masks = [0; blocks],
  escapable: Masks = [0; blocks],
  punctuation: Masks = [0; blocks],
  spaces: Masks = [0; blocks],
  controls: Masks = [0; blocks],
  line_breaks: Masks = [0; blocks],
  beyond_ascii: Masks = [0; blocks],
}

// A set of bytes that differ in their low six bits, so that one shuffle can look up a whole block.
type ByteSet { by_low_bits: [u8; 64] }

const space_set = ByteSet.of(" \n\t\r")
const punctuation_set = ByteSet.of("(),;")
const escapable_set = ByteSet.of(`'\nrt`)

fn ByteSet.of(members: [u8]) -> ByteSet {
  var by_low_bits = [members[0]; 64]
  for member in members { by_low_bits[member & 63] = member }
  ByteSet { by_low_bits }
}

inline fn ByteSet.has(self, byte: u8) -> Bool { @by_low_bits[byte & 63] == byte }

pub inline fn is_space(byte: u8) -> Bool {
  claim result == is_blank(byte)

  space_set.has(byte)
}

spec fn bit(mask: u64, k: Int) -> Bool { (mask >> k) & 1 == 1 }

// Returns the bytes that a backslash escapes, and whether the next block's first byte is one.
pub inline fn escaped_bytes(backslashes: u64, carry: u64) -> (u64, u64) {
  require carry <= 1

  // A byte is escaped exactly when it follows a backslash that isn't escaped itself.
  claim bit(result.0, 0) == (carry == 1) by bits
  claim every k in 0..63 {
    bit(result.0, k + 1) == (bit(backslashes, k) and not bit(result.0, k))
  } by bits

  claim result.1 == if bit(backslashes, 63) and not bit(result.0, 63) { 1 } else { 0 } by bits

  // The subtraction borrows along each run of backslashes, which leaves alternate bits set from
  // the run's start, whether that's at an odd or an even position.
  runs = backslashes & ~carry
  alternating = (((runs <<% 1) | odd_bits) -% runs) ^ odd_bits
  (alternating ^ (backslashes | carry), (alternating & backslashes) >> 63)
}

// Returns the bytes from each opening quote up to, but not including, its closing quote.
inline fn quoted_bytes(quotes: u64, carry: u64) -> u64 {
  require carry <= 1

  // Each quote, and nothing else, switches between quoted and unquoted.
  claim bit(result, 0) == (bit(quotes, 0) != (carry == 1)) by bits
  claim every k in 0..63 { bit(result, k + 1) == (bit(quotes, k + 1) != bit(result, k)) } by bits

  var parity = quotes ^ carry
  parity ^= parity <<% 32
  parity ^= parity <<% 16
  parity ^= parity <<% 8
  parity ^= parity <<% 4
  parity ^= parity <<% 2
  parity ^ (parity <<% 1)
}

// Returns the first byte after each chosen one that isn't a space, and whether the search for one
// goes on in the next block. The addition carries a bit along each run of spaces.
inline fn bytes_after(chosen: u64, spaces: u64, carry: u64) -> (u64, u64) {
  sum = spaces +% ((chosen <<% 1) | carry)
  (sum & ~spaces, (chosen | (spaces & ~sum)) >> 63)
}

// Two masks of 16 take far fewer instructions than one of 32.
inline fn blocks_where(is_chosen: fn(masks.Lane32) -> Bool) -> u32 {
  claim every b in 0..blocks { bit(result, b) == is_chosen(b) }

  u32(masks.bitmask_x16(b => is_chosen(b))) | (u32(masks.bitmask_x16(b => is_chosen(16 + b))) << 16)
}

// Returns a bit for each block that gets a carry, and then one for the next stretch. A block either
// starts a carry whatever it gets, passes on what it gets, or does neither.
inline fn ripple(starts: u32, passes_on: u32, carry: u64) -> u64 {
  require carry <= 1, starts & passes_on == 0

  claim bit(result, 0) == (carry == 1) by bits
  claim every b in 0..blocks {
    bit(result, b + 1) == (bit(starts, b) or (bit(passes_on, b) and bit(result, b)))
  } by bits

  (((u64(starts) << 1) | carry) + u64(passes_on)) ^ u64(passes_on)
}

inline fn Kinds.read(edit self, stretch: [u8]) {
  require stretch.size == stretch_size
  claim @describe(stretch, 0)

  for b in 0..blocks {
    invariant every n in 0..b { @sort(n, stretch, n * block_size) }

    block = stretch[b * block_size..(b + 1) * block_size]
    @backslashes[b] = masks.bitmask_x64(k => block[k] == '\\')
    @quotes[b] = masks.bitmask_x64(k => block[k] == '\'')
    @escapable[b] = masks.bitmask_x64(k => escapable_set.has(block[k]))
    @punctuation[b] = masks.bitmask_x64(k => punctuation_set.has(block[k]))
    @spaces[b] = masks.bitmask_x64(k => space_set.has(block[k]))
    @controls[b] = masks.bitmask_x64(k => block[k] < ' ')
    @line_breaks[b] = masks.bitmask_x64(k => block[k] == '\n')
    @beyond_ascii[b] = masks.bitmask_x64(k => block[k] >= 0x80)
    prove every k in 0..block_size { @sorts(b, k, byte_at(stretch, b * block_size + k)) }
  }
}

// The same as `bytes_after`, for a whole stretch.
inline fn Kinds.after(
  self,
  chosen: Masks,
  edit carry: u64,
  text: ProofOnly<List<u8>>,
  start: ProofOnly<Int>,
  landmark: ProofOnly<Landmark>,
) -> Masks {
  proved require @describe(text, start), all_mean(chosen, :landmark(landmark), text, start)
  proved require carry == Int(follows(text, landmark, start))
  claim all_mean(result, :first_after(landmark), text, start)
  claim carry == Int(follows(text, landmark, start + stretch_size))

  carries = ripple(
    blocks_where(b => bytes_after(chosen[b], @spaces[b], 0).1 == 1),
    blocks_where(b => @spaces[b] == u64.max_value()),
    carry,
  )

  prove every b in 0..=blocks {
    bit(carries, b) == follows(text, landmark, start + b * block_size)
  } by {
    searches_carry(self, text, start, landmark, chosen, carries, b)
  }

  carry = (carries >> blocks) & 1
  var found: Masks = [0; blocks]
  for b in 0..blocks {
    found[b] = bytes_after(chosen[b], @spaces[b], (carries >> b) & 1).0
  }

  prove every b in 0..blocks {
    means(found[b], :first_after(landmark), text, start + b * block_size)
  } by {
    search_in_a_block(self, b, text, start + b * block_size, landmark, chosen[b])
  }

  found
}

// Sets the masks of a stretch's marks, and returns its first flaw.
inline fn Kinds.find_marks(
  self,
  edit carry: Carry,
  edit marks: Masks,
  text: ProofOnly<List<u8>>,
  start: ProofOnly<Int>,
) -> (Int, Flaw)? {
  proved require @describe(text, start), carry.is_at(text, start)
  claim carry.is_at(text, start + stretch_size) and carry.follows_mark == old carry.follows_mark
  claim all_mean(marks, :landmark(:mark), text, start)
  claim every at in 0..(result?.0 else stretch_size) { not is_flaw(text, start + at) }
  claim if result is some((at, _)) { 0 <= at < stretch_size and is_flaw(text, start + at) }

  escape_carries = ripple(
    blocks_where(b => escaped_bytes(@backslashes[b], 0).1 == 1),
    blocks_where(b => @backslashes[b] == u64.max_value()),
    carry.is_escaped,
  )

  var escaped: Masks = [0; blocks], quoted: Masks = [0; blocks]
  for b in 0..blocks {
    escaped[b] = escaped_bytes(@backslashes[b], (escape_carries >> b) & 1).0
  }

  prove every b in 0..=blocks {
    bit(escape_carries, b) == is_escaped(text, start + b * block_size)
  } by {
    escapes_carry(self, text, start, escape_carries, b)
  }

  prove every b in 0..blocks { means(escaped[b], :escaped, text, start + b * block_size) }

  for b in 0..blocks {
    invariant every n in 0..b { has_parity(quoted[n], text, start + n * block_size) }

    proof quotes_in_a_block(self, b, text, start + b * block_size, escaped[b])
    quoted[b] = quoted_bytes(@quotes[b] & ~escaped[b], 0)
  }

  // A block with an odd number of quotes does to later blocks what a quote does to later bytes.
  odd_blocks = u64(blocks_where(b => quoted[b] >> 63 == 1))
  quote_carries = quoted_bytes(odd_blocks << 1, carry.is_quoted)
  spec parities = quoted
  prove every b in 0..=blocks {
    bit(quote_carries, b) == is_in_quotes(text, start + b * block_size)
  } by {
    quotes_carry(text, start, parities, odd_blocks, b)
  }

  var closing: Masks = [0; blocks]
  for b in 0..blocks {
    quoted[b] = if (quote_carries >> b) & 1 == 1 { ~quoted[b] } else { quoted[b] }
    closing[b] = @quotes[b] & ~escaped[b] & ~quoted[b]
    marks[b] = @punctuation[b] & ~quoted[b]
  }

  prove every b in 0..blocks {
    quoted[b] == if bit(quote_carries, b) { ~parities[b] } else { parities[b] }
  }

  prove every b in 0..blocks {
    closing[b] == @quotes[b] & ~escaped[b] & ~quoted[b] and marks[b] == @punctuation[b] & ~quoted[b]
  }

  prove all_mean(quoted, :quoted, text, start)
  prove every b in 0..blocks {
    from = start + b * block_size
    means(closing[b], :landmark(:closing_quote), text, from)
      and means(marks[b], :landmark(:mark), text, from)
  } by {
    landmarks_in_a_block(self, b, text, start + b * block_size, escaped[b], quoted[b])
  }

  carry.is_escaped = (escape_carries >> blocks) & 1
  carry.is_quoted = (quote_carries >> blocks) & 1
  after_quotes = @after(closing, edit carry.follows_quote, text, start, proof_only(:closing_quote))
  var controls: Masks = [0; blocks]
  var unknown_escapes: Masks = [0; blocks]
  var flaws: Masks = [0; blocks]
  for b in 0..blocks {
    controls[b] = @controls[b] & (quoted[b] | ~@spaces[b])
    unknown_escapes[b] = escaped[b] & ~@escapable[b]
    flaws[b] = controls[b] | unknown_escapes[b] | (after_quotes[b] & ~@punctuation[b])
  }

  prove every b in 0..blocks { means(flaws[b], :flaw, text, start + b * block_size) } by {
    flaws_in_a_block(self, b, text, start + b * block_size, escaped[b], quoted[b], after_quotes[b])
  }

  prove every at in 0..stretch_size {
    is_flaw(text, start + at) == bit(flaws[at / block_size], at % block_size)
  }

  first_flaw(flaws, controls, unknown_escapes)
}

inline fn first_flaw(flaws: Masks, controls: Masks, unknown_escapes: Masks) -> (Int, Flaw)? {
  claim if result is some((at, _)) {
    0 <= at < stretch_size and bit(flaws[at / block_size], at % block_size)
  }

  claim every at in 0..(result?.0 else stretch_size) {
    not bit(flaws[at / block_size], at % block_size)
  }

  flawed_blocks = blocks_where(b => flaws[b] != 0)
  if flawed_blocks == 0 { return none }
  block = masks.first_set_bit(flawed_blocks)
  first = masks.first_set_bit(flaws[block])
  offset = block * block_size + first
  if masks.first_set_bit(controls[block]) == first { return (offset, :control_character) }
  if masks.first_set_bit(unknown_escapes[block]) == first { return (offset, :unknown_escape) }
  (offset, :text_after_quote)
}

// Writes the offsets and the outline of a stretch's marks. `after_marks` has those that only follow
// space. It writes eight for each block, whether or not it has that many, since a branch on their
// number would be hard to predict.
inline fn list_marks(
  stretch: [u8],
  start: Size,
  bits: Masks,
  after_marks: Masks,
  edit offsets: [Int],
  edit outline: [u8],
) {
  require stretch.size == stretch_size, offsets.size == outline.size
  claim every b in 0..blocks {
    Listing { stretch, start, bits, after_marks }.has_block(b, block_size, offsets, outline)
  }

  spec listing = Listing { stretch, start, bits, after_marks }
  var rest = bits, first_eight = [u8(0); 8 * blocks + 8], counts = [0; blocks], count = 0
  for b in 0..blocks {
    invariant every m in 0..blocks {
      rest[m] == if m < b { without_first(bits[m], 8) } else { bits[m] }
    }

    invariant every at in 0..8 * b { first_eight[at] == nth_bit(bits[at / 8], at % 8) }

    var packed: u64 = 0
    for n in 0..8 {
      invariant rest[b] == without_first(bits[b], n) and is_packed(packed, bits[b], n)

      proof one_more_is_packed(packed, bits[b], n)
      packed |= u64(rest[b].trailing_zeros()) << (8 * n)
      rest[b] &= rest[b] -% 1
    }

    first_eight.store_le64(8 * b, packed)
    proof cells.loaded_bytes(first_eight, 8 * b)
    prove every n in 0..8 { first_eight[8 * b + n] == cells.byte_of(packed, n) }
  }

  for b in 0..blocks {
    invariant count == bits_before(bits, b)
      and every m in 0..b { counts[m] == bits_before(bits, m) }
    invariant every m in 0..b { listing.has_block(m, 8, offsets, outline) }

    block_start = start + b * block_size
    var block = [u8(0); block_size]
    for k in 0..block_size {
      byte = stretch[b * block_size + k]
      block[k] = if (after_marks[b] >> k) & 1 == 1 { byte } else { byte | after_text }
    }

    proof blocks_follow_on(bits, b)
    prove every n in 0..min(8, bits[b].count_ones()) {
      listing.entry(b, n)
        == (block_start + first_eight[8 * b + n], block[first_eight[8 * b + n] & 63])
    } by {
      bits_run_out(bits[b], n)
      prove first_eight[8 * b + n] == nth_bit(bits[b], n) and nth_bit(bits[b], n) < 64
      unfold listing.entry(b, n)
    }

    edit block_outline = outline[count..count + spare_marks]
    edit block_offsets = offsets[count..count + spare_marks]
    for n in 0..spare_marks { block_outline[n] = block[first_eight[8 * b + n] & 63] }
    for n in 0..8 { block_offsets[n] = block_start + first_eight[8 * b + n] }
    prove every n in 0..min(8, bits[b].count_ones()) {
      (block_offsets[n], block_outline[n]) == listing.entry(b, n)
    }

    counts[b] = count
    count += bits[b].count_ones()
  }

  var crowded = u64(blocks_where(b => rest[b] != 0))
  prove every b in 0..blocks { bit(crowded, b) or bits[b].count_ones() <= 8 } by {
    bits_run_out(bits[b], 8)
  }

  while crowded != 0 {
    invariant every m in 0..blocks {
      listing.has_block(m, if bit(crowded, m) { 8 } else { block_size }, offsets, outline)
    }

    b = masks.first_set_bit(crowded)
    spec unfinished = crowded
    crowded = masks.clear_first_set_bit(crowded)
    var remaining = rest[b], next = counts[b] + 8
    proof blocks_follow_on(bits, b)
    prove every m in b + 1..blocks { counts[b] + bits[b].count_ones() <= bits_before(bits, m) } by {
      blocks_follow_on(bits, m)
    }

    while remaining != 0 {
      invariant every m in 0..blocks {
        m == b
          or listing.has_block(m, if bit(unfinished, m) { 8 } else { block_size }, offsets, outline)
      }

      invariant next >= counts[b] and listing.has_block(b, next - counts[b], offsets, outline)
      invariant remaining == without_first(bits[b], next - counts[b])

      proof {
        bits_run_out(bits[b], next - counts[b])
        unfold listing.entry(b, next - counts[b])
      }

      k = masks.first_set_bit(remaining)
      remaining = masks.clear_first_set_bit(remaining)
      offsets[next] = start + b * block_size + k
      outline[next] = stretch[b * block_size + k] | (after_text * u8((~after_marks[b] >> k) & 1))
      prove (offsets[next], outline[next]) == listing.entry(b, next - counts[b]) by {
        cases bit(after_marks[b], k)
      }

      next += 1
    }

    proof bits_run_out(bits[b], next - counts[b])
  }
}

// Checks a stretch's characters beyond ASCII. `checked` is the end of the last one that was valid.
inline fn find_invalid_utf8(text: [u8], start: Size, bytes: Masks, edit checked: Int) -> Int? {
  // If there are many, it's quicker to check the whole stretch, up to the end of its last
  // character.
  if bit_count(bytes) > block_size {
    from = max(checked, start)
    checked = min(start + stretch_size, text.size)
    while checked < text.size and text[checked] & 0xc0 == 0x80 { checked += 1 }
    return text[from..checked].find_invalid_utf8().map(at => from + at)
  }

  var unchecked_blocks = u64(blocks_where(b => bytes[b] != 0))
  while unchecked_blocks != 0 {
    block = masks.first_set_bit(unchecked_blocks)
    unchecked_blocks = masks.clear_first_set_bit(unchecked_blocks)
    var remaining = bytes[block]
    while remaining != 0 {
      at = start + block * block_size + masks.first_set_bit(remaining)
      remaining = masks.clear_first_set_bit(remaining)
      if at < checked { continue }
      (_, size) = text.decode_char(at) else return at
      checked = at + size
    }
  }

  none
}

// The text has to begin outside quotes, and may end anywhere. It reuses the lists in `spare`.
pub simd fn scan(text: [u8], take spare: Scan = Scan {}) -> Scan {
  claim result.is_of(text)

  var found = Scan { marks: take spare.marks, outline: take spare.outline }
  var mark_count = 0
  var checked = 0
  var kinds = Kinds {}, carry = Carry {}, marks: Masks = [0; blocks]
  var padded = [u8(' '); stretch_size]
  whole_size = text.size - text.size % stretch_size
  padded[..text.size - whole_size].copy_from(text[whole_size..])

  for start in 0..text.size by stretch_size {
    invariant start % stretch_size == 0
    invariant found.flaw is none and every at in 0..min(start, text.size) { not is_flaw(text, at) }
    invariant mark_count == marks_before(text, start).size
      and are_listed(text, start, found.marks, found.outline)

    stretch = if start < whole_size { text[start..start + stretch_size] } else { padded[..] }
    kinds.read(stretch)
    prove every at in 0..stretch_size { byte_at(stretch, at) == byte_at(text, start + at) }

    // A backslash at the very end escapes the padding, which isn't a flaw in the text.
    fault = kinds.find_marks(edit carry, edit marks, proof_only(text), proof_only(start))
    prove every at in start..start + (fault?.0 else stretch_size) {
      not is_flaw(text, start + (at - start))
    }

    if fault is some((at, flaw)) and start + at < text.size {
      proof later_bytes_play_no_part(text, start + at, start + at)
      return Scan { ..scan(text[..start + at]), flaw: (start + at, flaw) }
    }

    first = replace(edit mark_count, mark_count + bit_count(marks))
    end = mark_count + spare_marks
    found.marks.grow_to(end, 0)
    found.outline.grow_to(end, 0)
    after_marks = kinds.after(
      marks,
      edit carry.follows_mark,
      proof_only(text),
      proof_only(start),
      proof_only(:mark),
    )
    list_marks(
      stretch,
      start,
      marks,
      after_marks,
      edit found.marks[first..end],
      edit found.outline[first..end],
    )

    proof stretch_is_listed(
      text,
      Listing { stretch, start, bits: marks, after_marks },
      blocks,
      found.marks,
      found.outline,
    )
    proof padding_has_no_marks(text, start + stretch_size)
    found.line_breaks += bit_count(kinds.line_breaks)
    if found.invalid_utf8 is none {
      found.invalid_utf8 = find_invalid_utf8(text, start, kinds.beyond_ascii, edit checked)
    }
  }

  found.marks.truncate(mark_count)
  found.outline.truncate(mark_count)
  found
}

inline fn bit_count(bits: Masks) -> Int {
  claim result == bits_before(bits, blocks)

  var count = 0
  for b in 0..blocks { count += bits[b].count_ones() }
  count
}
