// Substitutes numbers and texts, one to one, by others of the same shape.
//
// A value's letters and digits are dealt alternately into the two numbers of a cipher.Pair, which
// is permuted and dealt back. Case, quotes and punctuation play no part, so 1234, '1234' and
// '12-34' all get the same digits.
//
// A pair holds about 18 digits or 12 letters, and any more are the value's tail. A digest of the
// tail goes into the pair's tweak, and the permuted pair seeds the offsets that are added to the
// tail. So each part depends on the other, and both steps could be undone in reverse order.
import ./cipher { Draws, Key, Pair }
import ./symbols { Symbol }

// Reads the symbols that get replaced. Leading zeros stay, and the digit after them can't become
// one, so a number keeps its magnitude and its one valid spelling.
type Cursor { at: Int = 0, is_leading: Bool = true }

inline fn Cursor.next(edit self, value: [u8]) -> Symbol? {
  loop {
    symbol = try symbols.next(value, edit @at)
    if not @is_leading { return symbol }
    if symbol.first == '0' and symbol.digit == 0 { continue }
    @is_leading = false
    if symbol.first != '0' { return symbol }
    return Symbol { at: symbol.at, first: '1', radix: 9, digit: symbol.digit - 1 }
  }
}

// One of a pair's numbers. Its first symbol is its least significant.
type Half { number: u32 = 0, radix: u32 = 1 }

inline fn Half.has_room(self, symbol: Symbol) -> Bool {
  u64(@radix) * symbol.radix <= u32.max_value()
}

pub fn to_pair(key: Key, salt: u64, value: [u8]) -> Pair {
  var half = Half {}, other = Half {}, is_left = true
  var cursor = Cursor {}, tweak = salt
  while cursor.next(value) is some(symbol) {
    if not half.has_room(symbol) {
      tweak = digest(key, salt, value[symbol.at..])
      break
    }

    half.number += symbol.digit * half.radix
    half.radix *= symbol.radix
    (half, other, is_left) = (other, half, not is_left)
  }

  (left, right) = if is_left { (half, other) } else { (other, half) }
  Pair {
    left: left.number,
    left_radix: left.radix,
    right: right.number,
    right_radix: right.radix,
    tweak: tweak_for(tweak, left.radix, right.radix),
  }
}

// Values of different shapes get unrelated permutations.
pub inline fn tweak_for(salt: u64, left_radix: u32, right_radix: u32) -> u64 {
  salt ^ (u64(left_radix) << 32) ^ u64(right_radix)
}

// Overwrites a value with its substitute. `permuted` is what its own pair was permuted to.
pub fn write(key: Key, salt: u64, permuted: Pair, edit value: [u8]) {
  var half = Half { number: permuted.left }, other = Half { number: permuted.right }
  var cursor = Cursor {}
  while cursor.next(value) is some(symbol) {
    if not half.has_room(symbol) {
      seed = salt ^ (u64(permuted.left) << 32) ^ u64(permuted.right)
      shift_tail(key, seed, edit value[symbol.at..])
      return
    }

    symbol.write(half.number % symbol.radix, edit value)
    half.number /= symbol.radix
    half.radix *= symbol.radix
    (half, other) = (other, half)
  }
}

// Packs a text's symbols into words, and chains a hash through them.
pub fn digest(key: Key, salt: u64, text: [u8]) -> u64 {
  var hash = salt, word: u64 = 0, word_radix: u64 = 1, at = 0
  while symbols.next(text, edit at) is some(symbol) {
    if word_radix.checked_mul(symbol.radix) is none {
      (hash, word, word_radix) = (key.hash(hash ^ word_radix, word.le_bytes()), 0, 1)
    }

    word += word_radix * symbol.digit
    word_radix *= symbol.radix
  }

  key.hash(hash ^ word_radix, word.le_bytes())
}

fn shift_tail(key: Key, seed: u64, edit tail: [u8]) {
  var draws = Draws.new(key, seed), at = 0
  while symbols.next(tail, edit at) is some(symbol) {
    symbol.write((symbol.digit + draws.below(symbol.radix)) % symbol.radix, edit tail)
  }
}
