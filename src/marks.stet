// Finds a dump's marks: the parentheses, commas and semicolons that are outside quoted text.
//
// Vector comparisons turn each block of 64 bytes into masks, with one bit for each byte. Arithmetic
// on the masks then works out which bytes are escaped and which are quoted. That's done for a whole
// stretch of blocks at once, with a block in each lane.
import masks

const block_size = 64
const blocks = 32
const stretch_size = blocks * block_size

// How far past the last mark a vector may write.
const spare_marks = 16

const odd_bits: u64 = 0xaaaa_aaaa_aaaa_aaaa

pub table Flaw      | message: Str {
  control_character | "a quote isn't closed, or a control character isn't escaped"
  unknown_escape    | `a backslash has to be followed by ', \, n, r or t`
  text_after_quote  | "a closing quote has to end its value"
}

// In an outline, this bit is set in a mark that has more than space between it and the mark before.
pub const after_text: u8 = 0x80

// The scan stops at the first flaw, so the other fields only cover the text before it.
pub data Scan {
  marks: List<Int> = [],   // their offsets
  outline: List<u8> = [],  // their bytes
  line_breaks: Int = 0,
  invalid_utf8: Int? = none,
  flaw: (Int, Flaw)? = none,
}

// What a stretch needs to know about those before it. Each field is 0 or 1.
type Carry {
  is_escaped: u64 = 0,
  is_quoted: u64 = 0,
  follows_quote: u64 = 0,
  follows_mark: u64 = 1,
}

type Masks = [u64; blocks]

// The kinds of bytes in a stretch.
type Kinds {
  backslashes: Masks = [0; blocks],
  quotes: Masks = [0; blocks],
  escapable: Masks = [0; blocks],
  punctuation: Masks = [0; blocks],
  spaces: Masks = [0; blocks],
  controls: Masks = [0; blocks],
  line_breaks: Masks = [0; blocks],
  beyond_ascii: Masks = [0; blocks],
}

// A set of bytes that differ in their low six bits, so that one shuffle can look up a whole block.
type ByteSet { by_low_bits: [u8; 64] }

const space_set = ByteSet.of(" \n\t\r")
const punctuation_set = ByteSet.of("(),;")
const escapable_set = ByteSet.of(`'\nrt`)

fn ByteSet.of(members: [u8]) -> ByteSet {
  var by_low_bits = [members[0]; 64]
  for member in members { by_low_bits[member & 63] = member }
  ByteSet { by_low_bits }
}

inline fn ByteSet.has(self, byte: u8) -> Bool { @by_low_bits[byte & 63] == byte }

pub inline fn is_space(byte: u8) -> Bool { space_set.has(byte) }

spec fn bit(mask: u64, k: Int) -> Bool { (mask >> k) & 1 == 1 }

// Returns the bytes that a backslash escapes, and whether the next block's first byte is one.
pub inline fn escaped_bytes(backslashes: u64, carry: u64) -> (u64, u64) {
  require carry <= 1

  // A byte is escaped exactly when it follows a backslash that isn't escaped itself.
  claim bit(result.0, 0) == (carry == 1) by bits
  claim every k in 0..63 {
    bit(result.0, k + 1) == (bit(backslashes, k) and not bit(result.0, k))
  } by bits

  claim result.1 == if bit(backslashes, 63) and not bit(result.0, 63) { 1 } else { 0 } by bits

  // The subtraction borrows along each run of backslashes, which leaves alternate bits set from
  // the run's start, whether that's at an odd or an even position.
  runs = backslashes & ~carry
  alternating = (((runs <<% 1) | odd_bits) -% runs) ^ odd_bits
  (alternating ^ (backslashes | carry), (alternating & backslashes) >> 63)
}

// Returns the bytes from each opening quote up to, but not including, its closing quote.
inline fn quoted_bytes(quotes: u64, carry: u64) -> u64 {
  require carry <= 1

  // Each quote, and nothing else, switches between quoted and unquoted.
  claim bit(result, 0) == (bit(quotes, 0) != (carry == 1)) by bits
  claim every k in 0..63 { bit(result, k + 1) == (bit(quotes, k + 1) != bit(result, k)) } by bits

  var parity = quotes ^ carry
  parity ^= parity <<% 32
  parity ^= parity <<% 16
  parity ^= parity <<% 8
  parity ^= parity <<% 4
  parity ^= parity <<% 2
  parity ^ (parity <<% 1)
}

// Returns the first byte after each chosen one that isn't a space, and whether the search for one
// goes on in the next block. The addition carries a bit along each run of spaces.
inline fn bytes_after(chosen: u64, spaces: u64, carry: u64) -> (u64, u64) {
  sum = spaces +% ((chosen <<% 1) | carry)
  (sum & ~spaces, (chosen | (spaces & ~sum)) >> 63)
}

// Two masks of 16 take far fewer instructions than one of 32.
inline fn blocks_where(is_chosen: fn(masks.Lane32) -> Bool) -> u32 {
  u32(masks.bitmask_x16(b => is_chosen(b))) | (u32(masks.bitmask_x16(b => is_chosen(16 + b))) << 16)
}

// Returns a bit for each block that gets a carry, and then one for the next stretch. A block either
// starts a carry whatever it gets, passes on what it gets, or does neither.
inline fn ripple(starts: u32, passes_on: u32, carry: u64) -> u64 {
  require carry <= 1, starts & passes_on == 0

  claim bit(result, 0) == (carry == 1) by bits
  claim every b in 0..blocks {
    bit(result, b + 1) == (bit(starts, b) or (bit(passes_on, b) and bit(result, b)))
  } by bits

  (((u64(starts) << 1) | carry) + u64(passes_on)) ^ u64(passes_on)
}

inline fn Kinds.read(edit self, stretch: [u8]) {
  require stretch.size == stretch_size

  for b in 0..blocks {
    block = stretch[b * block_size..(b + 1) * block_size]
    @backslashes[b] = masks.bitmask_x64(k => block[k] == '\\')
    @quotes[b] = masks.bitmask_x64(k => block[k] == '\'')
    @escapable[b] = masks.bitmask_x64(k => escapable_set.has(block[k]))
    @punctuation[b] = masks.bitmask_x64(k => punctuation_set.has(block[k]))
    @spaces[b] = masks.bitmask_x64(k => space_set.has(block[k]))
    @controls[b] = masks.bitmask_x64(k => block[k] < ' ')
    @line_breaks[b] = masks.bitmask_x64(k => block[k] == '\n')
    @beyond_ascii[b] = masks.bitmask_x64(k => block[k] >= 0x80)
  }
}

// The same as `bytes_after`, for a whole stretch.
inline fn Kinds.after(self, chosen: Masks, edit carry: u64) -> Masks {
  carries = ripple(
    blocks_where(b => bytes_after(chosen[b], @spaces[b], 0).1 == 1),
    blocks_where(b => @spaces[b] == u64.max_value()),
    carry,
  )

  carry = (carries >> blocks) & 1
  var found: Masks = [0; blocks]
  for b in 0..blocks {
    found[b] = bytes_after(chosen[b], @spaces[b], (carries >> b) & 1).0
  }

  found
}

// Sets the masks of a stretch's marks, and returns its first flaw.
inline fn Kinds.find_marks(self, edit carry: Carry, edit marks: Masks) -> (Int, Flaw)? {
  escape_carries = ripple(
    blocks_where(b => escaped_bytes(@backslashes[b], 0).1 == 1),
    blocks_where(b => @backslashes[b] == u64.max_value()),
    carry.is_escaped,
  )

  var escaped: Masks = [0; blocks], quoted: Masks = [0; blocks]
  for b in 0..blocks {
    escaped[b] = escaped_bytes(@backslashes[b], (escape_carries >> b) & 1).0
  }

  for b in 0..blocks { quoted[b] = quoted_bytes(@quotes[b] & ~escaped[b], 0) }

  // A block with an odd number of quotes does to later blocks what a quote does to later bytes.
  odd_blocks = u64(blocks_where(b => quoted[b] >> 63 == 1))
  quote_carries = quoted_bytes(odd_blocks << 1, carry.is_quoted)
  var closing: Masks = [0; blocks]
  for b in 0..blocks {
    quoted[b] = if (quote_carries >> b) & 1 == 1 { ~quoted[b] } else { quoted[b] }
    closing[b] = @quotes[b] & ~escaped[b] & ~quoted[b]
    marks[b] = @punctuation[b] & ~quoted[b]
  }

  carry.is_escaped = (escape_carries >> blocks) & 1
  carry.is_quoted = (quote_carries >> blocks) & 1
  after_quotes = @after(closing, edit carry.follows_quote)
  var controls: Masks = [0; blocks]
  var unknown_escapes: Masks = [0; blocks]
  var flaws: Masks = [0; blocks]
  for b in 0..blocks {
    controls[b] = @controls[b] & (quoted[b] | ~@spaces[b])
    unknown_escapes[b] = escaped[b] & ~@escapable[b]
    flaws[b] = controls[b] | unknown_escapes[b] | (after_quotes[b] & ~@punctuation[b])
  }

  flawed_blocks = blocks_where(b => flaws[b] != 0)
  if flawed_blocks == 0 { return none }
  block = masks.first_set_bit(flawed_blocks)
  first = masks.first_set_bit(flaws[block])
  offset = block * block_size + first
  if masks.first_set_bit(controls[block]) == first { return (offset, :control_character) }
  if masks.first_set_bit(unknown_escapes[block]) == first { return (offset, :unknown_escape) }
  (offset, :text_after_quote)
}

// Writes the offsets and the outline of a stretch's marks. `after_marks` has those that only follow
// space. It writes eight for each block, whether or not it has that many, since a branch on their
// number would be hard to predict.
inline fn list_marks(
  stretch: [u8],
  start: Size,
  bits: Masks,
  after_marks: Masks,
  edit offsets: [Int],
  edit outline: [u8],
) {
  require stretch.size == stretch_size, offsets.size == outline.size

  var rest = bits, first_eight = [u8(0); 8 * blocks + 8], counts = [0; blocks], count = 0
  for b in 0..blocks {
    var packed: u64 = 0
    for n in 0..8 {
      packed |= u64(rest[b].trailing_zeros()) << (8 * n)
      rest[b] &= rest[b] -% 1
    }

    first_eight.store_le64(8 * b, packed)
  }

  for b in 0..blocks {
    block_start = start + b * block_size
    var block = [u8(0); block_size]
    for k in 0..block_size {
      byte = stretch[b * block_size + k]
      block[k] = if (after_marks[b] >> k) & 1 == 1 { byte } else { byte | after_text }
    }

    edit block_outline = outline[count..count + spare_marks]
    edit block_offsets = offsets[count..count + spare_marks]
    for n in 0..spare_marks { block_outline[n] = block[first_eight[8 * b + n] & 63] }
    for n in 0..8 { block_offsets[n] = block_start + first_eight[8 * b + n] }
    counts[b] = count
    count += bits[b].count_ones()
  }

  var crowded = u64(blocks_where(b => rest[b] != 0))
  while crowded != 0 {
    b = masks.first_set_bit(crowded)
    crowded = masks.clear_first_set_bit(crowded)
    var remaining = rest[b], next = counts[b] + 8
    while remaining != 0 {
      k = masks.first_set_bit(remaining)
      remaining = masks.clear_first_set_bit(remaining)
      offsets[next] = start + b * block_size + k
      outline[next] = stretch[b * block_size + k] | (after_text * u8((~after_marks[b] >> k) & 1))
      next += 1
    }
  }
}

// Checks a stretch's characters beyond ASCII. `checked` is the end of the last one that was valid.
inline fn find_invalid_utf8(text: [u8], start: Size, bytes: Masks, edit checked: Int) -> Int? {
  // If there are many, it's quicker to check the whole stretch, up to the end of its last
  // character.
  if bit_count(bytes) > block_size {
    from = max(checked, start)
    checked = min(start + stretch_size, text.size)
    while checked < text.size and text[checked] & 0xc0 == 0x80 { checked += 1 }
    return text[from..checked].find_invalid_utf8().map(at => from + at)
  }

  var unchecked_blocks = u64(blocks_where(b => bytes[b] != 0))
  while unchecked_blocks != 0 {
    block = masks.first_set_bit(unchecked_blocks)
    unchecked_blocks = masks.clear_first_set_bit(unchecked_blocks)
    var remaining = bytes[block]
    while remaining != 0 {
      at = start + block * block_size + masks.first_set_bit(remaining)
      remaining = masks.clear_first_set_bit(remaining)
      if at < checked { continue }
      (_, size) = text.decode_char(at) else return at
      checked = at + size
    }
  }

  none
}

// The text has to begin outside quotes, and may end anywhere. It reuses the lists in `spare`.
pub simd fn scan(text: [u8], take spare: Scan = Scan {}) -> Scan {
  var found = Scan { marks: take spare.marks, outline: take spare.outline }
  var mark_count = 0
  var checked = 0
  var kinds = Kinds {}, carry = Carry {}, marks: Masks = [0; blocks]
  var padded = [u8(' '); stretch_size]
  whole_size = text.size - text.size % stretch_size
  padded[..text.size - whole_size].copy_from(text[whole_size..])

  for start in 0..text.size by stretch_size {
    stretch = if start < whole_size { text[start..start + stretch_size] } else { padded[..] }
    kinds.read(stretch)

    // A backslash at the very end escapes the padding, which isn't a flaw in the text.
    if kinds.find_marks(edit carry, edit marks) is some((at, flaw)) and start + at < text.size {
      return Scan { ..scan(text[..start + at]), flaw: (start + at, flaw) }
    }

    first = replace(edit mark_count, mark_count + bit_count(marks))
    end = mark_count + spare_marks
    found.marks.grow_to(end, 0)
    found.outline.grow_to(end, 0)
    after_marks = kinds.after(marks, edit carry.follows_mark)
    list_marks(
      stretch,
      start,
      marks,
      after_marks,
      edit found.marks[first..end],
      edit found.outline[first..end],
    )

    found.line_breaks += bit_count(kinds.line_breaks)
    if found.invalid_utf8 is none {
      found.invalid_utf8 = find_invalid_utf8(text, start, kinds.beyond_ascii, edit checked)
    }
  }

  found.marks.truncate(mark_count)
  found.outline.truncate(mark_count)
  found
}

inline fn bit_count(bits: Masks) -> Int {
  var count = 0
  for b in 0..blocks { count += bits[b].count_ones() }
  count
}
