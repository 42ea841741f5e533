// Why each lane gives what `substitution` defines.
part of lane_identifiers

// `head_size`, by weights.
spec fn weighed_size(row: [Place], room: Int, other_room: Int) -> Int {
  claim 0 <= result <= row.size

  if row.size == 0 { return 0 }
  if row[0].is_kept { return 1 + weighed_size(row[1..], room, other_room) }
  needed = min(row[0].radix + 13, 33)
  if room < needed { 0 } else { 1 + weighed_size(row[1..], other_room, room - needed) }
}

// How many symbols of each radix a half holds.
spec data Counts { nines: Int = 0, tens: Int = 0, letters: Int = 0 }

spec fn Counts.room(self) -> Int { half_room - 22 * @nines - 23 * @tens - 33 * @letters }

spec fn Counts.radix(self) -> Int { 9.power(@nines) * 10.power(@tens) * 26.power(@letters) }

spec fn Counts.fit(self) -> Bool {
  0 <= @nines <= 1 and @tens >= 0 and @letters >= 0 and @room() >= 0
}

proof fn weights_match_products(nines: Int, tens: Int, letters: Int) {
  require 0 <= nines <= 1, 0 <= tens <= 10, 0 <= letters <= 7

  spec counts = Counts { nines, tens, letters }
  claim (counts.room() >= 0) == (counts.radix() <= u32.max_value())
}

spec fn is_ascii(row: [Place]) -> Bool {
  every place in row { place.is_kept or place.radix is 10 | 26 }
}

proof fn weights_find_the_tail(row: [Place], half: Counts, other: Counts) {
  require is_ascii(row), half.fit(), other.fit()
  claim weighed_size(row, half.room(), other.room()) == head_size(row, half.radix(), other.radix())

  if row.size == 0 { return }
  if row[0].is_kept {
    weights_find_the_tail(row[1..], half, other)
  } else {
    grown = if row[0].radix == 10 {
      Counts { ..half, tens: half.tens + 1 }
    } else {
      Counts { ..half, letters: half.letters + 1 }
    }

    prove grown.radix() == half.radix() * row[0].radix
    weights_match_products(grown.nines, grown.tens, grown.letters)
    if grown.fit() { weights_find_the_tail(row[1..], other, grown) }
  }
}

proof fn weights_find_the_tail_after_zeros(read: [Place]) {
  require is_ascii(read)

  spec row = keep_leading_zeros(read)
  claim weighed_size(row, half_room, half_room) == head_size(row, 1, 1)
  claim every at in head_size(row, 1, 1)..row.size { row[at].radix != 9 }

  if read.size == 0 { return }
  if read[0].is_kept or substitution.is_zero(read[0]) {
    weights_find_the_tail_after_zeros(read[1..])
  } else {
    radix = row[0].radix
    first = Counts { nines: Int(radix == 9), tens: 0, letters: Int(radix == 26) }
    counts = Counts { ..first, tens: Int(radix == 10) }
    weights_find_the_tail(read[1..], Counts {}, counts)
  }
}

// What `find_tails` knows of a lane, when it has come to `at`.
spec fn is_measured(read: [Place], at: Int, tail: Int, room: Int, other_room: Int) -> Bool {
  opaque

  row = keep_leading_zeros(read)
  0 <= at <= read.size
    and room <= half_room
    and other_room <= half_room
    and (other_room == half_room) == substitution.is_leading(read, at)
    and (tail < at or tail == row.size)
    and weighed_size(row, half_room, half_room)
      == if tail < at { tail } else { at + weighed_size(row[at..], room, other_room) }
}

proof fn measuring_goes_on(read: [Place], at: Int, tail: Int, room: Int, other_room: Int) {
  require 0 <= at < read.size, is_measured(read, at, tail, room, other_room)

  spec place = keep_leading_zeros(read)[at]
  spec needed = min(place.radix + 13, 33)
  claim place == if other_room == half_room { substitution.as_leading(read[at]) } else { read[at] }
  claim if place.is_kept {
    is_measured(read, at + 1, tail, room, other_room)
  } else {
    is_measured(
      read,
      at + 1,
      if room < needed { min(tail, at) } else { tail },
      other_room,
      max(room - needed, 0),
    )
  }

  substitution.leading_zeros_by_place(read, at)
}

proof fn measuring_ends(read: [Place], tail: Int, room: Int, other_room: Int) {
  require is_ascii(read), is_measured(read, read.size, tail, room, other_room)

  spec row = keep_leading_zeros(read)
  claim tail == head_size(row, 1, 1) and every at in tail..row.size { row[at].radix != 9 }

  weights_find_the_tail_after_zeros(read)
}

// The places from `at` up to `end`, if there are any.
spec fn between(row: [Place], at: Int, end: Int) -> [Place] {
  opaque

  claim if at >= end { result == [] }

  if 0 <= at < end <= row.size { row[at..end] } else { [] }
}

proof fn first_between(row: [Place], at: Int, end: Int) {
  claim if 0 <= at < end <= row.size {
    between(row, at, end).size > 0
      and between(row, at, end)[0] == row[at]
      and between(row, at, end)[1..] == between(row, at + 1, end)
  }
}

// The rest of `whole`, from `at` on, is what these halves deal out.
spec fn is_dealing(
  row: [Place],
  at: Int,
  tail: Int,
  half: Int,
  other: Int,
  whole: [Place],
) -> Bool {
  opaque

  at >= tail
    or (0 <= at and whole.size == tail and whole[at..] == deal(between(row, at, tail), half, other))
}

proof fn dealing_goes_on(row: [Place], at: Int, tail: Int, half: Int, other: Int, whole: [Place]) {
  require 0 <= at < row.size,
    tail <= row.size,
    half >= 0,
    is_dealing(row, at, tail, half, other, whole)
  claim at >= tail or (whole.size == tail and whole[at].digit == half % row[at].radix)
  claim if at >= tail or row[at].is_kept {
    is_dealing(row, at + 1, tail, half, other, whole)
  } else {
    is_dealing(row, at + 1, tail, other, half / row[at].radix, whole)
  }
}

spec fn dealt_head(values: Sheet, tails: Row, pairs: Pairs, k: Lane) -> [Place] {
  deal(values.column(k)[..min(tails[k], values.width)], pairs.left[k], pairs.right[k])
}

spec fn dealt_digit(values: Sheet, tails: Row, pairs: Pairs, at: Int, k: Lane) -> Int {
  if at < 0 or at >= values.width { return 0 }
  if at < tails[k] {
    dealt_head(values, tails, pairs, k)[at].digit
  } else {
    values.rows[at].digit[k]
  }
}

// The rest of `whole`, from `at` on, is what this stream makes of the tail.
spec fn is_shifting(
  key: Key,
  row: [Place],
  at: Int,
  tail: Int,
  stream: Stream,
  whole: [Place],
) -> Bool {
  opaque

  from = max(at, tail)
  0 <= tail
    and from <= row.size
    and whole.size == row.size - tail
    and whole[from - tail..] == shift(key, row[from..], stream)
}

proof fn shifting_goes_on(
  key: Key,
  row: [Place],
  at: Int,
  tail: Int,
  stream: Stream,
  whole: [Place],
) {
  require 0 <= at < row.size,
    stream.used <= u32.max_value(),
    is_shifting(key, row, at, tail, stream, whole)

  spec drawn = stream.draw(key, if at < tail { 1 } else { row[at].radix })
  spec sum = row[at].digit + drawn.0
  claim is_shifting(key, row, at + 1, tail, drawn.1, whole) and whole.size == row.size - tail
  claim if at < tail {
    drawn.0 == 0
  } else {
    whole[at - tail].digit == if sum >= row[at].radix { sum - row[at].radix } else { sum }
  }
}

spec fn shifted_tail(
  key: Key,
  salt: u64,
  values: Sheet,
  tails: Row,
  pairs: Pairs,
  k: Lane,
) -> [Place] {
  stream = Stream.new(key, substitution.mixed(salt, pairs.left[k], pairs.right[k]))
  shift(key, values.column(k)[min(tails[k], values.width)..], stream)
}

spec fn shifted_digit(
  key: Key,
  salt: u64,
  values: Sheet,
  tails: Row,
  pairs: Pairs,
  at: Int,
  k: Lane,
) -> Int {
  if at < 0 or at >= values.width { return 0 }
  if at < tails[k] { return values.rows[at].digit[k] }
  shifted_tail(key, salt, values, tails, pairs, k)[at - tails[k]].digit
}

spec fn chained(
  key: Key,
  word: Words,
  word_radix: Words,
  chosen: u64,
  hashes: Words,
  k: Lane,
) -> u64 {
  if cells.has(chosen, k) {
    cipher.word_hash(key, hashes[k] ^ word_radix[k], word[k])
  } else {
    hashes[k]
  }
}

// A lane's digest so far. A full word waits to be hashed until the end of its 13 rows.
spec data Packing { hash: u64, full: u64, full_radix: u64, word: u64, word_radix: u64 }

spec fn packing(
  hashes: Words,
  full: Words,
  full_radix: Words,
  word: Words,
  radix: Words,
  k: Lane,
) -> Packing {
  Packing {
    hash: hashes[k],
    full: full[k],
    full_radix: full_radix[k],
    word: word[k],
    word_radix: radix[k],
  }
}

spec fn Packing.packed(self, key: Key) -> Packed {
  hash = if @full_radix == 0 { @hash } else { cipher.word_hash(key, @hash ^ @full_radix, @full) }
  Packed { hash, word: @word, word_radix: @word_radix }
}

spec fn Packing.add(self, radix: u8, digit: u8) -> Packing {
  if radix > 1 and @word_radix > u64.max_value() / if radix == 10 { 10 } else { 26 } {
    return Packing {
      hash: @hash,
      full: @word,
      full_radix: @word_radix,
      word: digit,
      word_radix: radix,
    }
  }

  Packing {
    ..self,
    word: @word +% @word_radix *% u64(digit),
    word_radix: @word_radix *% u64(radix),
  }
}

spec fn Packing.has_room(self, rows: Int) -> Bool {
  @word_radix >= 1 and (@full_radix == 0 or @word_radix <= 26.power(rows))
}

spec fn is_packing(key: Key, salt: u64, row: [Place], at: Int, start: Int, packed: Packed) -> Bool {
  pack(key, between(row, max(at, start), row.size), packed)
    == pack(key, between(row, start, row.size), Packed { hash: salt })
}

proof fn packing_goes_on(
  key: Key,
  salt: u64,
  row: [Place],
  at: Int,
  start: Int,
  state: Packing,
  rows: Int,
  radix: u8,
  digit: u8,
) {
  require 0 <= at < row.size, 0 <= rows < 13, state.has_room(rows), radix is 1 | 10 | 26
  require if at < start {
    radix == 1 and digit == 0
  } else {
    radix == row[at].radix and digit == row[at].digit
  }

  require is_packing(key, salt, row, at, start, state.packed(key))
  claim state.add(radix, digit).has_room(rows + 1)
  claim is_packing(key, salt, row, at + 1, start, state.add(radix, digit).packed(key))

  prove 1 <= 26.power(rows) <= u64.max_value() / 26

  first_between(row, at, row.size)
  prove state.add(radix, digit).packed(key)
    == if at < start { state.packed(key) } else { state.packed(key).add(key, row[at]) }
}

proof fn lane_is_replaced(key: Key, salt: u64, row: [Place], permuted: Pair, found: [Place]) {
  spec tail = head_size(row, 1, 1)

  require permuted == cipher.permute(key, substitution.pair_of(key, salt, row)),
    places.same_shape(found, row)
  require every at in 0..tail {
    found[at].digit == deal(row[..tail], permuted.left, permuted.right)[at].digit
  }

  require every at in tail..row.size {
    found[at].digit
      == shift(key, row[tail..], substitution.tail_stream(key, salt, permuted))[at - tail].digit
  }

  claim found == substitution.replaced(key, salt, row)
}

proof fn steps_replace_a_lane(
  key: Key,
  salt: u64,
  pairs: Pairs,
  tails: Row,
  found: Sheet,
  dealt: Sheet,
  shifted: Sheet,
  k: Lane,
) {
  spec row = found.column(k)
  spec permuted = cipher.permute(key, substitution.pair_of(key, salt, row))

  require tails[k] == head_size(row, 1, 1), found.is_sound(k, tails[k]), pairs.lane(k) == permuted
  require dealt.has_shape_of(found), shifted.has_shape_of(dealt)
  require every at in 0..found.width {
    dealt.rows[at].digit[k] == dealt_digit(found, tails, pairs, at, k)
  }

  require every at in 0..found.width {
    shifted.rows[at].digit[k] == shifted_digit(key, salt, dealt, tails, pairs, at, k)
  }

  claim shifted.is_sound(k, shifted.width)
    and shifted.column(k) == substitution.replaced(key, salt, row)

  prove dealt.column(k)[tails[k]..] == row[tails[k]..]
  prove every at in 0..found.width { dealt.rows[at].is_sound(k) }
  prove every at in 0..found.width { shifted.rows[at].is_sound(k) }
  lane_is_replaced(key, salt, row, permuted, shifted.column(k))
}

proof fn lane_changes_to_its_substitute(
  key: Key,
  salt: u64,
  read: Sheet,
  done: Sheet,
  k: Lane,
  text: [u8],
) {
  require read.holds(k, text),
    cells.has(read.held, k),
    done.is_like(read),
    done.is_sound(k, done.width)
  require done.column(k) == substitution.replaced(key, salt, keep_leading_zeros(read.column(k)))

  spec made_up = substitution.substitute(key, salt, text)
  claim made_up.size == text.size
  claim every at, byte in text { byte ^ done.change(at, k) == made_up[at] } by {
    unfold done.change(at, k)
  }

  claim every at in text.size..done.width { done.change(at, k) == 0 }

  after = read.text(k, read.width)[text.size..]
  row = substitution.replaced(key, salt, substitution.places_of(text))
  symbols.ascii_is_read_by_bytes(text, 0)
  prove read.column(k) == symbols.read(text) + places.kept(after)
  substitution.kept_end_plays_no_part(key, salt, symbols.read(text), after)
  substitution.a_value_keeps_its_shape(key, salt, text)
  places.one_byte_each(row)
  prove every at in 0..done.width {
    done.rows[at].first[k] + done.rows[at].digit[k]
      == if at < text.size { made_up[at] } else { read.rows[at].bytes[k] }
  }

  prove every at in text.size..done.width {
    done.rows[at].first[k] +% done.rows[at].digit[k] == done.rows[at].bytes[k]
  }
}

// `inside` is what's left of the held values without their quotes, if they have any.
proof fn lanes_are_written(
  key: Key,
  salt: u64,
  values: Spans,
  inside: Spans,
  quote: Int,
  read: Sheet,
  done: Sheet,
  before: [u8],
  after: [u8],
) {
  require values.are_apart(),
    inside.count == values.count,
    before.size >= cells.window_size,
    done.is_like(read)
  require quote == 0 or (quote == 1 and values.are_quoted(read.held, before))
  require every k in 0..values.count {
    if cells.has(read.held, k) {
      inside.starts[k] == values.starts[k] + quote
        and inside.end(k) == values.end(k) - quote
        and read.holds(k, inside.text(before, k))
    }
  }

  require every k in 0..values.count {
    done.is_sound(k, done.width)
      and done.column(k) == substitution.replaced(key, salt, keep_leading_zeros(read.column(k)))
  }

  require if done.stays_within(inside, values) {
    done.is_written(done.width, inside, values, before, after)
  }

  claim substitution.are_substituted(key, salt, values, read.held, before, after)

  prove every k in 0..values.count {
    every at in 0..done.width {
      done.change(at, k) == 0 or values.starts[k] <= inside.starts[k] + at < values.end(k)
    }
  } by {
    lane_changes_to_its_substitute(key, salt, read, done, k, inside.text(before, k))
  }

  prove done.is_written(done.width, inside, values, before, after)
  prove every k in 0..values.count {
    cells.has(read.held, k) or values.text(after, k) == values.text(before, k)
  }

  prove every k in 0..values.count {
    if cells.has(read.held, k) {
      values.text(after, k) == substitution.substitute(key, salt, values.text(before, k))
    }
  } by {
    (text, original, written) =
      (inside.text(before, k), values.text(before, k), values.text(after, k))
    made_up = substitution.substitute(key, salt, text)
    lane_changes_to_its_substitute(key, salt, read, done, k, text)
    prove every at, byte in original { written[at] == byte ^ done.change(at - quote, k) }
    prove every at in 0..text.size { written[at + quote] == made_up[at] }
    prove written[quote..written.size - quote] == made_up
    if quote == 1 {
      substitution.quotes_play_no_part(key, salt, text)
      prove original == "'" + (text + "'") and written == "'" + (made_up + "'")
    }
  }
}
