// Why the loops give what `substitution` defines.
part of identifiers

// What the cursor has yet to read.
spec fn Cursor.rest(self, value: [u8]) -> [Place] {
  if @at < 0 or @at > value.size { return [] }
  unread = symbols.read(value[@at..])
  if @is_leading { substitution.keep_leading_zeros(unread) } else { unread }
}

spec data Split { head: Gathered, tail: List<Place> }

// Where `to_pair` ends up, from these halves and with these places to go.
spec fn split(row: [Place], half: Half, other: Half, is_left: Bool) -> Split {
  opaque

  size = head_size(row, half.radix, other.radix)
  rest = gather(row[..size])
  (a, a_radix) = (half.number + half.radix * rest.left, half.radix * rest.left_radix)
  (b, b_radix) = (other.number + other.radix * rest.right, other.radix * rest.right_radix)
  head = if is_left {
    Gathered { left: a, left_radix: a_radix, right: b, right_radix: b_radix }
  } else {
    Gathered { left: b, left_radix: b_radix, right: a, right_radix: a_radix }
  }

  Split { head, tail: row[size..] }
}

proof fn split_skips(bytes: [u8], rest: [Place], half: Half, other: Half, is_left: Bool) {
  claim split(kept(bytes) + rest, half, other, is_left) == split(rest, half, other, is_left)

  size = head_size(rest, half.radix, other.radix)
  substitution.kept_bytes_are_skipped(bytes, rest, half.radix, other.radix)
  substitution.kept_bytes_are_skipped(bytes, rest[..size], 0, 0)
}

proof fn split_takes(
  place: Place,
  rest: [Place],
  half: Half,
  other: Half,
  is_left: Bool,
  grown: Half,
) {
  require not place.is_kept, grown.radix == half.radix * place.radix
  require grown.number == half.number + place.digit * half.radix
  claim split([place] + rest, half, other, is_left) == split(rest, other, grown, not is_left)
}

// What `write` has yet to write, from these halves and with these places to go.
spec fn unwritten(key: Key, row: [Place], half: Half, other: Half, stream: Stream) -> [u8] {
  opaque

  size = head_size(row, half.radix, other.radix)
  spell(deal(row[..size], half.number, other.number) + shift(key, row[size..], stream))
}

proof fn write_skips(
  key: Key,
  bytes: [u8],
  rest: [Place],
  half: Half,
  other: Half,
  stream: Stream,
) {
  claim unwritten(key, kept(bytes) + rest, half, other, stream)
    == bytes + unwritten(key, rest, half, other, stream)

  size = head_size(rest, half.radix, other.radix)
  substitution.kept_bytes_are_skipped(bytes, rest, half.radix, other.radix)
  substitution.kept_bytes_are_skipped(bytes, rest[..size], half.number, other.number)
  (head, tail) = (deal(rest[..size], half.number, other.number), shift(key, rest[size..], stream))
  places.kept_bytes_spell_themselves(bytes, head + tail)
}

proof fn write_takes(
  key: Key,
  place: Place,
  rest: [Place],
  half: Half,
  other: Half,
  stream: Stream,
) {
  require not place.is_kept, half.radix * place.radix <= u32.max_value()

  spec left_over = Half { number: half.number / place.radix, radix: half.radix * place.radix }
  claim unwritten(key, [place] + rest, half, other, stream)
    == utf8_of(place.first + half.number % place.radix)
      + unwritten(key, rest, other, left_over, stream)
}
