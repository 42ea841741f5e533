// Sorts characters into alphabets. A character is only ever replaced by another from its own
// alphabet, which keeps its case, its script and its size in UTF-8.

// The first character and the size of each byte's alphabet, or zeros if it has none. Looking these
// up avoids a branch between letters and digits, which is hard to predict.
const ascii_alphabets: List<(u8, u8)> = List.filled_by(256, byte => match u8(byte) {
  '0'..='9' => ('0', 10)
  'a'..='z' => ('a', 26)
  'A'..='Z' => ('A', 26)
  else => (0, 0)
})

// Where each alphabet beyond ASCII begins. It runs up to the next one, so every character is in
// one, and a name in an unusual script is still replaced.
const boundaries: [u32] = [
  0x80, 0xc0, 0xd7, 0xd8, 0xdf, 0xf7, 0xf8, 0x100, 0x180, 0x250,  // Latin, with × and ÷ alone
  0x300, 0x370,  // combining accents
  0x391, 0x3a2, 0x3a3, 0x3ac, 0x3cf,  // Greek
  0x400, 0x430, 0x460,  // Cyrillic
  0x5d0, 0x5eb, 0x621, 0x64b,  // Hebrew and Arabic
  0x800, 0x900, 0x980, 0x1e00, 0x1f00,  // three bytes: Devanagari, and more Latin
  0x2000, 0x2070,  // punctuation
  0x3041, 0x3097, 0x30a1, 0x30fb, 0x4e00, 0xa000, 0xac00, 0xd7a4,  // kana, Han and Hangul
  0xd800, 0xe000,  // surrogates, which UTF-8 never holds
  0x1_0000, 0x1_f300, 0x1_f650, 0x11_0000,  // four bytes: emoji
]

// A replaceable character at offset `at`. It's number `digit` of the `radix` characters that begin
// with the code point `first`.
pub data Symbol { at: Int, first: u32, radix: u32, digit: u32 }

// Returns the next replaceable character, and moves `at` past it. Spaces, punctuation and escapes
// are passed over. The value has to be valid UTF-8.
pub inline fn next(value: [u8], edit at: Int) -> Symbol? {
  while at < value.size {
    start = at
    byte = value[at]
    at += 1
    (first, radix) = ascii_alphabets[byte]
    if radix > 0 {
      return Symbol { at: start, first, radix, digit: byte - first }
    }

    if byte == '\\' {
      at += 1
    } else if byte >= 0x80 {
      (character, size) = value.decode_char(start) else panic("a value is valid UTF-8")
      at = start + size
      if beyond_ascii(start, u32(Int(character))) is some(symbol) { return symbol }
    }
  }

  none
}

fn beyond_ascii(at: Int, code: u32) -> Symbol? {
  is_punctuation = code is 0x80..=0xbf | 0xd7 | 0xf7 | 0x2000..=0x206f
  if is_punctuation { return none }
  following = boundaries.partition_point(boundary => boundary <= code)
  first = boundaries[following - 1]
  Symbol { at, first, radix: boundaries[following] - first, digit: code - first }
}

// Overwrites this character with number `digit` of its alphabet.
pub inline fn Symbol.write(self, digit: u32, edit value: [u8]) {
  require digit < @radix

  code = @first + digit
  if code < 0x80 { value[@at] = u8(code) } else { write_utf8(code, edit value[@at..]) }
}

fn write_utf8(code: u32, edit target: [u8]) {
  encoded = "{Char.of(code) else panic("only surrogates share an alphabet with a surrogate")}"
  target[..encoded.size].copy_from(encoded)
}
