// Sorts characters into alphabets. A character is only ever replaced by another from its own
// alphabet, which keeps its case, its script and its size in UTF-8.
part proofs/symbols

import ./places { Place, kept, same_shape, spell }

// The first character and the size of each byte's alphabet, or zeros if it has none. Looking these
// up avoids a branch between letters and digits, which is hard to predict.
const ascii_alphabets: List<(u8, u8)> = List.filled_by(256, byte => match u8(byte) {
  '0'..='9' => ('0', 10)
  'a'..='z' => ('a', 26)
  'A'..='Z' => ('A', 26)
  else => (0, 0)
})

// Where each alphabet beyond ASCII begins. It runs up to the next one, so every character is in
// one, and a name in an unusual script is still replaced.
const boundaries: [u32] = [
  0x80, 0xc0, 0xd7, 0xd8, 0xdf, 0xf7, 0xf8, 0x100, 0x180, 0x250,  // Latin, with × and ÷ alone
  0x300, 0x370,  // combining accents
  0x391, 0x3a2, 0x3a3, 0x3ac, 0x3cf,  // Greek
  0x400, 0x430, 0x460,  // Cyrillic
  0x5d0, 0x5eb, 0x621, 0x64b,  // Hebrew and Arabic
  0x800, 0x900, 0x980, 0x1e00, 0x1f00,  // three bytes: Devanagari, and more Latin
  0x2000, 0x2070,  // punctuation
  0x3041, 0x3097, 0x30a1, 0x30fb, 0x4e00, 0xa000, 0xac00, 0xd7a4,  // kana, Han and Hangul
  0xd800, 0xe000,  // surrogates, which UTF-8 never holds
  0x1_0000, 0x1_f300, 0x1_f650, 0x11_0000,  // four bytes: emoji
]

// A replaceable character at offset `at`. It's number `digit` of the `radix` characters that begin
// with the code point `first`.
pub data Symbol { at: Int, first: u32, radix: u32, digit: u32 }

// This is none for a character that's never replaced.
pub spec fn place_of(code: Int) -> Place? {
  opaque

  claim if result is some(place) {
    not place.is_kept and place.first + place.digit == code and code != '\\'
  }

  claim if result is some(place) and place.first == '0' { place.radix == 10 }

  (first, end): (Int, Int) = match code {
    0x30..=0x39 => (0x30, 0x3a)
    0x41..=0x5a => (0x41, 0x5b)
    0x61..=0x7a => (0x61, 0x7b)
    0x80..=0x10_ffff if not is_punctuation(u32(code)) =>
      (boundaries[alphabet_index(code)], boundaries[alphabet_index(code) + 1])
    else => return none
  }

  proof if code >= 0x80 { alphabet_is_sound(alphabet_index(code)) }
  Place { is_kept: false, first: u32(first), radix: u32(end - first), digit: u32(code - first) }
}

// The size of a text's first character or escape. Nothing is replaced after invalid UTF-8.
pub spec fn step_size(text: [u8]) -> Int {
  require text.size > 0
  claim 1 <= result <= text.size

  if text[0] == '\\' { return min(2, text.size) }
  if utf8_whole(text, 0) { utf8_width(text[0]) } else { text.size }
}

pub spec fn first_symbol(text: [u8]) -> Place? {
  require text.size > 0

  if utf8_whole(text, 0) { place_of(utf8_point(text, 0)) } else { none }
}

pub spec fn read(text: [u8]) -> [Place] {
  opaque

  decreases text.size
  claim (result.size == 0) == (text.size == 0)

  if text.size == 0 { return [] }
  size = step_size(text)
  if first_symbol(text) is some(place) { return [place] + read(text[size..]) }
  kept(text[..size]) + read(text[size..])
}

pub spec fn Symbol.place(self) -> Place? {
  if @digit >= @radix or @first + @radix > 0x11_0000 { return none }
  Place { is_kept: false, first: @first, radix: @radix, digit: @digit }
}

// Every character of its alphabet would end at this offset.
pub spec fn Symbol.ends_at(self, end: Int) -> Bool {
  @at + width(@first) == end and @at + width(@first + @radix - 1) == end
}

// Returns the next replaceable character, and moves `at` past it. Spaces, punctuation and escapes
// are passed over. The value has to be valid UTF-8.
pub inline fn next(value: [u8], edit at: Int) -> Symbol? {
  claim if 0 <= old at <= value.size {
    if result is some(symbol) {
      skips(value, old at, symbol.at)
        and symbol.at < at <= value.size
        and symbol.ends_at(at)
        and symbol.place() is some(place)
        and read(value[symbol.at..]) == [place] + read(value[at..])
        and place.bytes() == value[symbol.at..at]
        and (symbol.first != '0' or symbol.radix == 10)
    } else {
      skips(value, old at, value.size)
    }
  }

  while at < value.size {
    invariant if 0 <= old at <= value.size { skips(value, old at, min(at, value.size)) }

    proof if 0 <= old at <= value.size { skip_one_step(value, old at, at) }
    if step(value, edit at) is some(symbol) { return symbol }
  }

  none
}

// Moves past one character or escape.
inline fn step(value: [u8], edit at: Int) -> Symbol? {
  spec rest = value[old at..]
  claim 0 <= old at < value.size and min(at, value.size) == old at + step_size(rest)
  claim if result is some(symbol) {
    symbol.at == old at
      and symbol.ends_at(at)
      and at <= value.size
      and symbol.place() is some(place)
      and first_symbol(rest) == place
  } else {
    first_symbol(rest) is none
  }

  start = at
  byte = value[at]
  at += 1
  (first, radix) = ascii_alphabets[byte]
  proof { ascii_table_is_right(byte) }

  if radix > 0 {
    return Symbol { at: start, first, radix, digit: byte - first }
  }

  if byte == '\\' {
    at += 1
  } else if byte >= 0x80 {
    (character, size) = value.decode_char(start) else panic("a value is valid UTF-8")
    at = start + size
    return beyond_ascii(start, u32(Int(character)))
  }

  none
}

inline fn is_punctuation(code: u32) -> Bool { code is 0x80..=0xbf | 0xd7 | 0xf7 | 0x2000..=0x206f }

fn beyond_ascii(at: Int, code: u32) -> Symbol? {
  claim if 0x80 <= code < 0x11_0000 {
    if result is some(symbol) {
      symbol.at == at
        and symbol.ends_at(at + width(code))
        and symbol.place() is some(place)
        and place_of(code) == place
    } else {
      place_of(code) is none
    }
  }

  proof unfold place_of(code)
  if is_punctuation(code) { return none }
  following = boundaries.partition_point(boundary => boundary <= code)
  first = boundaries[following - 1]
  proof if code < 0x11_0000 { alphabet_is_sound(following - 1) }

  Symbol { at, first, radix: boundaries[following] - first, digit: code - first }
}

// Overwrites this character with number `digit` of its alphabet.
pub inline fn Symbol.write(self, digit: u32, edit value: [u8]) {
  require digit < @radix
  claim @first + digit < 0x11_0000
    and 0 <= @at <= value.size - width(@first + digit)
    and value
      == (old value)[..@at] + utf8_of(@first + digit) + (old value)[@at + width(@first + digit)..]

  code = @first + digit
  if code < 0x80 { value[@at] = u8(code) } else { write_utf8(code, edit value[@at..]) }
}

fn write_utf8(code: u32, edit target: [u8]) {
  claim code < 0x11_0000
    and width(code) <= target.size
    and target == utf8_of(code) + (old target)[width(code)..]

  encoded = "{Char.of(code) else panic("only surrogates share an alphabet with a surrogate")}"
  target[..encoded.size].copy_from(encoded)
}
