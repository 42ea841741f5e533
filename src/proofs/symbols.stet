// Why a text's places spell it, and are found again whatever digits are written in them.
part of symbols

spec fn is_character(code: Int) -> Bool { 0 <= code < 0xd800 or 0xe000 <= code < 0x11_0000 }

spec fn width(code: Int) -> Int {
  if code < 0x80 { 1 } else if code < 0x800 { 2 } else if code < 0x1_0000 { 3 } else { 4 }
}

proof fn alphabet_is_sound(index: Int) {
  require 0 <= index < boundaries.size - 1

  spec first = boundaries[index]
  spec end = boundaries[index + 1]
  claim 0x80 <= first < end <= 0x11_0000 and every code in first..end {
    width(code) == width(first)
      and is_character(code) == is_character(first)
      and is_punctuation(code) == is_punctuation(first)
  } by {
    cases index
  }
}

proof fn boundaries_rise(low: Int, high: Int) {
  require 0 <= low <= high < boundaries.size
  decreases high
  claim boundaries[low] <= boundaries[high]

  if low < high { boundaries_rise(low, high - 1) }
}

spec fn alphabet_index(code: Int) -> Int {
  opaque

  require 0x80 <= code < 0x11_0000
  claim 0 <= result < boundaries.size - 1 and boundaries[result] <= code < boundaries[result + 1]

  boundaries.partition_point(boundary => boundary <= code) - 1
}

proof fn alphabets_are_apart(index: Int, code: Int) {
  require 0 <= index < boundaries.size - 1, boundaries[index] <= code < boundaries[index + 1]
  claim 0x80 <= code < 0x11_0000 and alphabet_index(code) == index

  found = alphabet_index(code)
  if found < index { boundaries_rise(found + 1, index) }
  if index < found { boundaries_rise(index + 1, found) }
}

// Any character of an alphabet could stand in for another.
proof fn alphabets_are_closed(code: Int, place: Place) {
  require is_character(code), place_of(code) is some(original) and place.is_like(original)

  spec other = place.first + place.digit
  claim place_of(other) == place and is_character(other) and width(other) == width(code)

  if code >= 0x80 { alphabets_are_apart(alphabet_index(code), other) }
}

proof fn character_is_written_back(text: [u8]) {
  require text.size > 0, utf8_whole(text, 0)

  spec code = utf8_point(text, 0)
  claim is_character(code) and width(code) == utf8_width(text[0])
  claim utf8_of(code) == text[..utf8_width(text[0])]
}

pub proof fn places_spell_their_text(text: [u8]) {
  decreases text.size
  claim spell(read(text)) == text

  if text.size > 0 {
    size = step_size(text)
    places_spell_their_text(text[size..])
    places.kept_bytes_spell_themselves(text[..size], read(text[size..]))
    if first_symbol(text) is some(place) { character_is_written_back(text) }
  }
}

proof fn symbol_is_read_back(text: [u8], place: Place, rest: [u8]) {
  require text.size > 0, first_symbol(text) is some(original) and place.is_like(original)
  claim read(place.bytes() + rest) == [place] + read(rest)
  claim place.bytes().size == step_size(text)

  character_is_written_back(text)
  alphabets_are_closed(utf8_point(text, 0), place)
}

pub proof fn new_digits_are_read_back(text: [u8], changed: [Place]) {
  require same_shape(changed, read(text))
  decreases text.size
  claim read(spell(changed)) == changed and spell(changed).size == text.size

  if text.size == 0 { return }
  size = step_size(text)
  if first_symbol(text) is none {
    new_digits_are_read_back(text[size..], changed[size..])
    prove changed[..size] == kept(text[..size])
    prove changed == kept(text[..size]) + changed[size..]
    places.kept_bytes_spell_themselves(text[..size], changed[size..])
  } else {
    new_digits_are_read_back(text[size..], changed[1..])
    symbol_is_read_back(text, changed[0], spell(changed[1..]))
  }
}

// No symbol begins from `from` up to `to`, and a step of `read` ends there.
pub spec fn skips(text: [u8], from: Int, to: Int) -> Bool {
  0 <= from <= to <= text.size and read(text[from..]) == kept(text[from..to]) + read(text[to..])
}

proof fn skip_one_step(text: [u8], from: Int, at: Int) {
  require skips(text, from, at), at < text.size

  spec end = at + step_size(text[at..])
  claim if first_symbol(text[at..]) is some(place) {
    read(text[at..]) == [place] + read(text[end..]) and place.bytes() == text[at..end]
  } else {
    skips(text, from, end)
  }
}

proof fn ascii_table_is_right(byte: u8) {
  claim ascii_alphabets[byte] == match byte {
    '0'..='9' => ('0', 10)
    'a'..='z' => ('a', 26)
    'A'..='Z' => ('A', 26)
    else => (0, 0)
  }
}

pub spec fn ascii_place(byte: u8) -> Place {
  (first, radix): (u32, u32) = match byte {
    '0'..='9' => (0x30, 10)
    'A'..='Z' => (0x41, 26)
    'a'..='z' => (0x61, 26)
    else => return places.kept_byte(byte)
  }

  Place { is_kept: false, first, radix, digit: u32(byte - first) }
}

pub spec fn is_escaped(text: [u8], at: Int) -> Bool {
  0 < at <= text.size and text[at - 1] == '\\' and not is_escaped(text, at - 1)
}

// An escaped byte is kept whatever it is, so it doesn't count.
pub spec fn is_ascii_up_to(text: [u8], end: Int) -> Bool {
  every at in 0..min(end, text.size) { text[at] < 0x80 or is_escaped(text, at) }
}

pub spec fn place_at(text: [u8], at: Int) -> Place {
  require 0 <= at < text.size

  if is_escaped(text, at) { places.kept_byte(text[at]) } else { ascii_place(text[at]) }
}

// In ASCII there's a place for each byte, which is how the lanes see a value.
pub proof fn ascii_is_read_by_bytes(text: [u8], from: Int) {
  require 0 <= from <= text.size, from == text.size or not is_escaped(text, from)
  require is_ascii_up_to(text, text.size)
  decreases text.size - from

  spec row = read(text[from..])
  claim row.size == text.size - from
    and every n in 0..row.size { row[n] == place_at(text, from + n) }

  if from == text.size { return }
  end = from + step_size(text[from..])
  ascii_is_read_by_bytes(text, end)
}

pub proof fn quotes_are_kept(inside: [u8]) {
  require is_ascii_up_to(inside, inside.size)
  claim read("'" + (inside + "'")) == kept("'") + (read(inside) + kept("'"))

  closed = inside + "'"
  prove every at in 0..=inside.size { is_escaped(closed, at) == is_escaped(inside, at) }
  ascii_is_read_by_bytes(inside, 0)
  ascii_is_read_by_bytes(closed, 0)
  prove read(closed) == read(inside) + kept("'")
  unfold read("'" + closed)
}
