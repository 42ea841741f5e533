// Finds a dump's marks: the parentheses, commas and semicolons that are outside quoted text.
//
// It reads 64 bytes at a time. Vector comparisons turn a block into masks, with one bit for each
// byte, and arithmetic on the masks works out which bytes are escaped and which are quoted.
import masks

const block_size = 64
const odd_bits: u64 = 0xaaaa_aaaa_aaaa_aaaa

pub table Flaw      | message: Str {
  control_character | "a quote isn't closed, or a control character isn't escaped"
  unknown_escape    | `a backslash has to be followed by ', \, n, r or t`
  text_after_quote  | "a closing quote has to end its value"
}

// The scan stops at the first flaw, so every mark comes before it.
pub data Scan { marks: List<Int>, flaw: (Int, Flaw)? = none }

// What a block needs to know about those before it. Each field is 0 or 1.
type Carry { is_escaped: u64 = 0, is_quoted: u64 = 0, follows_quote: u64 = 0 }

// The marks of one block, and the bytes that have each kind of flaw.
type BlockMasks { marks: u64, controls: u64, unknown_escapes: u64, after_quotes: u64 }

pub inline fn is_space(byte: u8) -> Bool {
  (byte == ' ') | (byte == '\n') | (byte == '\t') | (byte == '\r')
}

inline fn is_mark(byte: u8) -> Bool {
  (byte == ',') | (byte == '(') | (byte == ')') | (byte == ';')
}

spec fn bit(mask: u64, k: Int) -> Bool { (mask >> k) & 1 == 1 }

// Returns the bytes that a backslash escapes, and whether the next block's first byte is one.
inline fn escaped_bytes(backslashes: u64, carry: u64) -> (u64, u64) {
  require carry <= 1

  // A byte is escaped exactly when it follows a backslash that isn't escaped itself.
  claim bit(result.0, 0) == (carry == 1) by bits
  claim every k in 0..63 {
    bit(result.0, k + 1) == (bit(backslashes, k) and not bit(result.0, k))
  } by bits

  claim result.1 == if bit(backslashes, 63) and not bit(result.0, 63) { 1 } else { 0 } by bits

  // The subtraction borrows along each run of backslashes, which leaves alternate bits set from
  // the run's start, whether that's at an odd or an even position.
  runs = backslashes & ~carry
  alternating = (((runs <<% 1) | odd_bits) -% runs) ^ odd_bits
  (alternating ^ (backslashes | carry), (alternating & backslashes) >> 63)
}

// Returns the bytes from each opening quote up to, but not including, its closing quote.
inline fn quoted_bytes(quotes: u64, carry: u64) -> u64 {
  require carry <= 1

  // Each quote, and nothing else, switches between quoted and unquoted.
  claim bit(result, 0) == (bit(quotes, 0) != (carry == 1)) by bits
  claim every k in 0..63 { bit(result, k + 1) == (bit(quotes, k + 1) != bit(result, k)) } by bits

  var parity = quotes ^ carry
  parity ^= parity <<% 1
  parity ^= parity <<% 2
  parity ^= parity <<% 4
  parity ^= parity <<% 8
  parity ^= parity <<% 16
  parity ^ (parity <<% 32)
}

// Returns the first byte after each closing quote that isn't a space, and whether the search for
// one goes on in the next block. The addition carries a bit along each run of spaces.
inline fn bytes_after(closing_quotes: u64, spaces: u64, carry: u64) -> (u64, u64) {
  sum = spaces +% ((closing_quotes <<% 1) | carry)
  (sum & ~spaces, (closing_quotes | (spaces & ~sum)) >> 63)
}

inline fn classify(block: [u8], edit carry: Carry) -> BlockMasks {
  require block.size == block_size

  backslashes = masks.bitmask_x64(k => block[k] == '\\')
  all_quotes = masks.bitmask_x64(k => block[k] == '\'')
  punctuation = masks.bitmask_x64(k => is_mark(block[k]))
  spaces = masks.bitmask_x64(k => is_space(block[k]))
  controls = masks.bitmask_x64(k => block[k] < ' ')

  (escaped, is_escaped) = escaped_bytes(backslashes, carry.is_escaped)
  quotes = all_quotes & ~escaped
  quoted = quoted_bytes(quotes, carry.is_quoted)
  (after_quotes, follows_quote) = bytes_after(quotes & ~quoted, spaces, carry.follows_quote)
  carry = Carry { is_escaped, is_quoted: quoted >> 63, follows_quote }

  var unknown_escapes = escaped & ~(backslashes | all_quotes)
  if unknown_escapes != 0 {
    unknown_escapes &= ~masks.bitmask_x64(
      k => (block[k] == 'n') | (block[k] == 'r') | (block[k] == 't')
    )
  }

  BlockMasks {
    marks: punctuation & ~quoted,
    controls: controls & (quoted | ~spaces),
    unknown_escapes,
    after_quotes: after_quotes & ~punctuation,
  }
}

inline fn BlockMasks.first_flaw(self) -> (Int, Flaw)? {
  flaws = @controls | @unknown_escapes | @after_quotes
  if flaws == 0 { return none }
  first = masks.first_set_bit(flaws)
  if masks.first_set_bit(@controls) == first { return (first, :control_character) }
  if masks.first_set_bit(@unknown_escapes) == first { return (first, :unknown_escape) }
  (first, :text_after_quote)
}

// The text has to begin outside quotes, and may end anywhere.
pub simd fn scan(text: [u8]) -> Scan {
  var marks = List<Int>(), carry = Carry {}
  var padded = [u8(' '); block_size]
  for start in 0..text.size by block_size {
    found = if start + block_size <= text.size {
      classify(text[start..start + block_size], edit carry)
    } else {
      padded[..text.size - start].copy_from(text[start..])
      classify(padded, edit carry)
    }

    var remaining = found.marks
    while remaining != 0 {
      marks.push(start + masks.first_set_bit(remaining))
      remaining = masks.clear_first_set_bit(remaining)
    }

    // A backslash at the very end escapes the padding, which isn't a flaw in the text.
    if found.first_flaw() is some((lane, flaw)) and start + lane < text.size {
      marks.retain(mark => mark < start + lane)
      return Scan { marks, flaw: (start + lane, flaw) }
    }
  }

  Scan { marks }
}
