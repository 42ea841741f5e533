// How proofs see a value: as a list of places, each a symbol or a byte that stays as it is.
// None of this is compiled.

// It holds the code point `first + digit`. A kept place holds a byte, and has no other choice.
pub spec data Place { is_kept: Bool, first: u32, radix: u32, digit: u32 }
  where digit < radix
    and Int(first) + radix <= 0x11_0000
    and (not is_kept or (radix == 1 and first < 256))

pub spec fn kept_byte(byte: u8) -> Place {
  Place { is_kept: true, first: byte, radix: 1, digit: 0 }
}

pub spec fn kept(bytes: [u8]) -> [Place] { bytes.map(byte => kept_byte(byte)) }

pub spec fn Place.bytes(self) -> [u8] {
  if @is_kept { [u8(@first)] } else { utf8_of(@first + @digit) }
}

pub spec fn spell(places: [Place]) -> [u8] {
  if places.size == 0 { [] } else { places[0].bytes() + spell(places[1..]) }
}

pub spec fn Place.is_like(self, other: Place) -> Bool {
  @is_kept == other.is_kept and @first == other.first and @radix == other.radix
}

// Only the digits differ.
pub spec fn same_shape(a: [Place], b: [Place]) -> Bool {
  a.size == b.size and every i in 0..a.size { a[i].is_like(b[i]) }
}

pub proof fn kept_bytes_spell_themselves(bytes: [u8], rest: [Place]) {
  claim spell(kept(bytes) + rest) == bytes + spell(rest)

  if bytes.size > 0 { kept_bytes_spell_themselves(bytes[1..], rest) }
}

pub proof fn one_byte_each(row: [Place]) {
  claim spell(row).size >= row.size
  claim if spell(row).size == row.size {
    every at, place in row { spell(row)[at] == place.first + place.digit }
  }

  if row.size > 0 { one_byte_each(row[1..]) }
}
