// Substitutes numbers and texts, one to one, by others of the same shape.
//
// A value's letters and digits are dealt alternately into the two numbers of a cipher.Pair, which
// is permuted and dealt back. Case, quotes and punctuation play no part, so 1234, '1234' and
// '12-34' all get the same digits.
//
// A pair holds about 18 digits or 12 letters, and any more are the value's tail. A digest of the
// tail goes into the pair's tweak, and the permuted pair seeds the offsets that are added to the
// tail. So each part depends on the other, and both steps could be undone in reverse order.
part proofs/identifiers

import ./cipher { Draws, Key, Pair, Stream }
import ./places { Place, kept, spell }
import ./substitution { Gathered, Packed, deal, gather, head_size, pack, places_of, shift }
import ./symbols { Symbol }

// Reads the symbols that get replaced. Leading zeros stay, and the digit after them can't become
// one, so a number keeps its magnitude and its one valid spelling.
type Cursor { at: Int = 0, is_leading: Bool = true }

inline fn Cursor.next(edit self, value: [u8]) -> Symbol? {
  proved require 0 <= @at <= value.size
  claim if result is some(found) {
    old @at <= found.at < @at <= value.size
      and found.ends_at(@at)
      and not @is_leading
      and found.place() is some(place)
      and (old self).rest(value) == kept(value[old @at..found.at]) + ([place] + @rest(value))
      and (old @is_leading or symbols.read(value[found.at..]) == [place] + @rest(value))
  } else {
    (old self).rest(value) == kept(value[old @at..]) + []
  }

  loop {
    invariant @is_leading == old @is_leading
    invariant old @at <= @at <= value.size
    invariant (old self).rest(value) == kept(value[old @at..@at]) + @rest(value)

    spec from = @at
    next = symbols.next(value, edit @at)
    proof {
      to = next?.at else value.size
      substitution.kept_bytes_are_skipped(value[from..to], symbols.read(value[to..]), 0, 0)
      prove kept(value[old @at..to]) == kept(value[old @at..from]) + kept(value[from..to])
      prove (old self).rest(value)
        == kept(value[old @at..to]) + Cursor { ..self, at: to }.rest(value)
      if next is none {
        unfold symbols.read(value[to..])
      } else {
        prove symbols.read(value[to..])[1..] == symbols.read(value[@at..])
      }
    }

    symbol = try next
    if not @is_leading { return symbol }
    if symbol.first == '0' and symbol.digit == 0 {
      prove @at == symbol.at + 1 and value[symbol.at..@at][0] == '0'
      prove kept(value[old @at..@at]) == kept(value[old @at..symbol.at]) + [places.kept_byte('0')]
      continue
    }

    @is_leading = false
    if symbol.first != '0' { return symbol }
    return Symbol { at: symbol.at, first: '1', radix: 9, digit: symbol.digit - 1 }
  }
}

// One of a pair's numbers. Its first symbol is its least significant.
type Half { number: u32 = 0, radix: u32 = 1 }

inline fn Half.has_room(self, symbol: Symbol) -> Bool {
  u64(@radix) * symbol.radix <= u32.max_value()
}

pub fn to_pair(key: Key, salt: u64, value: [u8]) -> Pair {
  claim result == substitution.pair_of(key, salt, places_of(value))

  var half = Half {}, other = Half {}, is_left = true
  var cursor = Cursor {}, tweak = salt
  spec whole = split(places_of(value), half, other, is_left)
  loop {
    invariant 0 <= cursor.at <= value.size and tweak == salt
    invariant not cursor.is_leading or half.radix == 1
    invariant split(cursor.rest(value), half, other, is_left) == whole

    spec from = cursor.at
    symbol = cursor.next(value) else {
      proof split_skips(value[from..], [], half, other, is_left)
      proof unfold split([], half, other, is_left)
      break
    }

    spec place = symbol.place() else places.kept_byte(0)
    proof split_skips(value[from..symbol.at], [place] + cursor.rest(value), half, other, is_left)
    if not half.has_room(symbol) {
      prove whole.tail == symbols.read(value[symbol.at..])
      tweak = digest(key, salt, value[symbol.at..])
      break
    }

    spec before = half
    half.number += symbol.digit * half.radix
    half.radix *= symbol.radix
    proof split_takes(place, cursor.rest(value), before, other, is_left, half)
    (half, other, is_left) = (other, half, not is_left)
  }

  (left, right) = if is_left { (half, other) } else { (other, half) }
  Pair {
    left: left.number,
    left_radix: left.radix,
    right: right.number,
    right_radix: right.radix,
    tweak: tweak_for(tweak, left.radix, right.radix),
  }
}

// Values of different shapes get unrelated permutations.
pub inline fn tweak_for(salt: u64, left_radix: u32, right_radix: u32) -> u64 {
  salt ^ (u64(left_radix) << 32) ^ u64(right_radix)
}

// Overwrites a value with its substitute. `permuted` is what its own pair was permuted to.
pub fn write(key: Key, salt: u64, permuted: Pair, edit value: [u8]) {
  claim value == spell(substitution.filled(key, salt, permuted, places_of(old value)))

  var half = Half { number: permuted.left }, other = Half { number: permuted.right }
  var cursor = Cursor {}
  spec stream = substitution.tail_stream(key, salt, permuted)
  spec whole = unwritten(key, places_of(value), half, other, stream)
  loop {
    invariant 0 <= cursor.at <= value.size and (not cursor.is_leading or half.radix == 1)
    invariant value[..cursor.at] + unwritten(key, cursor.rest(value), half, other, stream) == whole

    spec from = cursor.at
    symbol = cursor.next(value) else {
      proof write_skips(key, value[from..], [], half, other, stream)
      return
    }

    spec place = symbol.place() else places.kept_byte(0)
    spec row = [place] + cursor.rest(value)
    proof write_skips(key, value[from..symbol.at], row, half, other, stream)
    prove value[..symbol.at] + unwritten(key, row, half, other, stream) == whole
    if not half.has_room(symbol) {
      prove unwritten(key, row, half, other, stream) == spell(shift(key, row, stream))

      seed = salt ^ (u64(permuted.left) << 32) ^ u64(permuted.right)
      shift_tail(key, seed, edit value[symbol.at..])
      return
    }

    proof write_takes(key, place, cursor.rest(value), half, other, stream)
    symbol.write(half.number % symbol.radix, edit value)
    half.number /= symbol.radix
    half.radix *= symbol.radix
    (half, other) = (other, half)
  }
}

// Packs a text's symbols into words, and chains a hash through them.
pub fn digest(key: Key, salt: u64, text: [u8]) -> u64 {
  claim result == pack(key, symbols.read(text), Packed { hash: salt }).finish(key)

  var hash = salt, word: u64 = 0, word_radix: u64 = 1, at = 0
  loop {
    invariant pack(key, symbols.read(text[at..]), Packed { hash, word, word_radix })
      == pack(key, symbols.read(text), Packed { hash: salt })

    spec from = at
    spec packed = Packed { hash, word, word_radix }
    next = symbols.next(text, edit at)
    spec to = next?.at else text.size
    proof substitution.packing_skips(key, text[from..to], symbols.read(text[to..]), packed)
    symbol = next else break
    prove symbols.read(text[to..])[1..] == symbols.read(text[at..])
    if word_radix.checked_mul(symbol.radix) is none {
      (hash, word, word_radix) = (key.hash_word(hash ^ word_radix, word), 0, 1)
    }

    word += word_radix * symbol.digit
    word_radix *= symbol.radix
    prove Packed { hash, word, word_radix } == packed.add(key, symbols.read(text[to..])[0])
  }

  key.hash_word(hash ^ word_radix, word)
}

fn shift_tail(key: Key, seed: u64, edit tail: [u8]) {
  claim tail == spell(shift(key, symbols.read(old tail), Stream.new(key, seed)))

  var draws = Draws.new(key, seed), at = 0
  spec whole = spell(shift(key, symbols.read(tail), draws.stream()))
  loop {
    invariant 0 <= at <= tail.size and draws.key == key
    invariant tail[..at] + spell(shift(key, symbols.read(tail[at..]), draws.stream())) == whole

    spec from = at
    spec before = tail
    next = symbols.next(tail, edit at)
    spec to = next?.at else tail.size
    spec row = symbols.read(tail[to..])
    spec shifted = shift(key, row, draws.stream())
    proof substitution.shifting_skips(key, tail[from..to], row, draws.stream())
    proof places.kept_bytes_spell_themselves(tail[from..to], shifted)
    prove tail[..to] + spell(shifted) == whole

    symbol = next else return
    prove row[1..] == symbols.read(tail[at..])
    digit = (symbol.digit + draws.below(symbol.radix)) % symbol.radix
    prove shifted[0].digit == digit and shifted[1..] == shift(key, row[1..], draws.stream())
    symbol.write(digit, edit tail)
    prove tail[at..] == before[at..] and tail[..at] == before[..to] + shifted[0].bytes()
  }
}
