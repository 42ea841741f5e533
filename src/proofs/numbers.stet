// Why the arithmetic on a word of digits gives what `substitution` defines.
part of numbers

// How many bytes a number's sign takes, how many digits come before its point, and how many in all.
spec data Form { sign: Int, whole: Int, count: Int }

spec fn Form.size(self) -> Int { @sign + @count + Int(@whole < @count) }

// How many digits come before an offset.
spec fn Form.digits_before(self, at: Int) -> Int {
  if at <= @sign + @whole { max(at - @sign, 0) } else { at - @sign - 1 }
}

spec fn Form.has_digit(self, at: Int) -> Bool { @sign <= at < @size() and at != @sign + @whole }

spec fn holds_digits(word: u64, count: Int) -> Bool {
  every n in 0..8 {
    byte_of(word, n) < 10 and (n < count or byte_of(word, n) == 0)
  }
}

spec fn Form.is_short(self) -> Bool { 0 <= @sign <= 1 and 1 <= @whole <= @count <= max_digits }

spec fn Form.spells(self, digits: u64, text: [u8]) -> Bool {
  @is_short() and holds_digits(digits, @count) and text.size == @size() and every at, byte in text {
    byte
      == if @has_digit(at) {
        0x30 + byte_of(digits, @digits_before(at))
      } else if at < @sign {
        0x2d
      } else {
        0x2e
      }
  }
}

spec fn Numbers.form(self, k: Lane) -> Form {
  Form {
    sign: @spans.starts[k] - @values.starts[k],
    whole: @counts[k] - @places,
    count: @counts[k],
  }
}

// How many of a word's digits are leading zeros, if it isn't zero.
spec fn zeros(word: u64) -> Int {
  opaque

  claim 0 <= result < 8 and 8 * result == u64(word.trailing_zeros()) & 56

  (u64(word.trailing_zeros()) & 56) / 8
}

proof fn zeros_come_first(word: u64) {
  claim every n in 0..zeros(word) { byte_of(word, n) == 0 }
  claim word == 0 or byte_of(word, zeros(word)) != 0
  claim ((word >> (8 * zeros(word))) & 0xffff == 0) == (word == 0)

  prove every n in 0..8 {
    byte = (word >> (8 * n)) & 0xff
    bits = u64(word.trailing_zeros()) & 56
    (8 * n >= bits or byte == 0) and (8 * n != bits or word == 0 or byte != 0)
  } by bits
}

proof fn shifted_bytes(word: u64, count: Int) {
  require 0 <= count < 8
  claim every n in 0..8 { byte_of(word >> (8 * count), n) == byte_of(word, n + count) }

  claim every n in 0..8 { byte_of(word <<% (8 * count), n) == byte_of(word, n - count) }
}

// Every other digit from the nth on, with the first as the least significant.
spec fn alternate(word: u64, n: Int) -> Int {
  byte_of(word, n)
    + 10 * byte_of(word, n + 2)
    + 100 * byte_of(word, n + 4)
    + 1000 * byte_of(word, n + 6)
}

// How many values every other one of so many digits can have.
spec fn span_of(count: Int) -> Int {
  if count <= 0 {
    1
  } else if count <= 2 {
    10
  } else if count <= 4 {
    100
  } else if count <= 6 {
    1000
  } else {
    10_000
  }
}

// What the digits from the nth on gather to. `first` is the first that isn't zero, or else `count`.
spec fn gathered(word: u64, first: Int, count: Int, n: Int) -> Gathered {
  if n > first or first == count {
    from = max(n, first)
    return Gathered {
      left: alternate(word, from),
      left_radix: span_of(count - from),
      right: alternate(word, from + 1),
      right_radix: span_of(count - from - 1),
    }
  }

  Gathered {
    left: byte_of(word, first) - 1 + 9 * alternate(word, first + 2),
    left_radix: 9 * span_of(count - first - 2),
    right: alternate(word, first + 1),
    right_radix: span_of(count - first - 1),
  }
}

spec fn begins_at(word: u64, first: Int, count: Int) -> Bool {
  0 <= first <= count
    and (first == count or byte_of(word, first) != 0)
    and every n in 0..first { byte_of(word, n) == 0 }
}

spec fn digit_place(word: u64, first: Int, n: Int) -> Place {
  digit = u32(byte_of(word, n))
  if n < first or digit > 9 or (n == first and digit == 0) { return kept_byte('0') }
  if n == first {
    return Place { is_kept: false, first: '1', radix: 9, digit: digit - 1 }
  }

  Place { is_kept: false, first: '0', radix: 10, digit }
}

spec fn Form.place(self, word: u64, first: Int, at: Int) -> Place {
  if @has_digit(at) { return digit_place(word, first, @digits_before(at)) }
  kept_byte(if at < @sign { '-' } else { '.' })
}

proof fn places_of_a_number(form: Form, word: u64, first: Int, text: [u8], at: Int) {
  require form.spells(word, text), begins_at(word, first, form.count), 0 <= at < text.size
  claim places_of(text).size == text.size and places_of(text)[at] == form.place(word, first, at)

  prove every byte in text { byte <= '9' }

  symbols.ascii_is_read_by_bytes(text, 0)
  row = symbols.read(text)
  prove every n in 0..text.size { row[n] == symbols.ascii_place(text[n]) }
  substitution.leading_zeros_by_place(row, at)
  start = form.sign + first + Int(first >= form.whole)
  if at <= start {} else {
    prove text[start] > '0' and not row[start].is_kept and not substitution.is_zero(row[start])
  }
}

proof fn gathering_a_number(form: Form, word: u64, first: Int, row: [Place], at: Int) {
  require form.is_short(), holds_digits(word, form.count), begins_at(word, first, form.count)
  require 0 <= at <= row.size,
    row.size == form.size(),
    every n, place in row { place == form.place(word, first, n) }
  decreases row.size - at
  claim gather(row[at..]) == gathered(word, first, form.count, form.digits_before(at))

  if at < row.size { gathering_a_number(form, word, first, row, at + 1) }
}

// `made_up` has the digits of the substitute for a number of `count` digits.
spec fn are_new_digits(key: Key, salt: u64, count: Int, word: u64, made_up: u64) -> Bool {
  opaque

  claim if result and word == 0 { made_up == 0 }
  claim if result { holds_digits(made_up, count) }

  if word == 0 { return made_up == 0 }
  first = zeros(word)
  holds_digits(made_up, count)
    and begins_at(word, first, count)
    and begins_at(made_up, first, count)
    and any pair: Pair {
      gathered(word, first, count, 0) == Gathered.of(pair)
        and pair.tweak == substitution.mixed(salt, pair.left_radix, pair.right_radix)
        and gathered(made_up, first, count, 0) == Gathered.of(cipher.permute(key, pair))
    }
}

proof fn number_is_gathered(form: Form, word: u64, first: Int, text: [u8]) {
  require form.spells(word, text), begins_at(word, first, form.count)
  claim places_of(text).size == text.size
    and every at, place in places_of(text) { place == form.place(word, first, at) }
  claim gather(places_of(text)) == gathered(word, first, form.count, 0)

  places_of_a_number(form, word, first, text, 0)

  gathering_a_number(form, word, first, places_of(text), 0)
}

proof fn new_digits_spell_the_substitute(
  key: Key,
  salt: u64,
  form: Form,
  word: u64,
  made_up: u64,
  before: [u8],
  after: [u8],
) {
  require form.spells(word, before),
    form.spells(made_up, after),
    are_new_digits(key, salt, form.count, word, made_up)
  claim after == substitution.substitute(key, salt, before)

  first = if word == 0 { form.count } else { zeros(word) }
  number_is_gathered(form, word, first, before)
  number_is_gathered(form, made_up, first, after)

  if word == 0 {
    empty = Pair {
      left: 0,
      left_radix: 1,
      right: 0,
      right_radix: 1,
      tweak: substitution.mixed(salt, 1, 1),
    }

    substitution.pair_decides_substitute(key, salt, before, empty, after)
  } else {
    prove every pair: Pair {
      if gathered(word, first, form.count, 0) == Gathered.of(pair)
          and pair.tweak == substitution.mixed(salt, pair.left_radix, pair.right_radix)
          and gathered(made_up, first, form.count, 0) == Gathered.of(cipher.permute(key, pair)) {
        after == substitution.substitute(key, salt, before)
      }
    } by {
      substitution.pair_decides_substitute(key, salt, before, pair, after)
    }
  }
}

// The halves of a word whose first digit isn't a leading zero.
spec fn has_halves(word: u64, left: Int, right: Int) -> Bool {
  left == max(byte_of(word, 0) - 1, 0) + 9 * alternate(word, 2) and right == alternate(word, 1)
}

spec fn is_dealt(word: u64, left: Int, right: Int) -> Bool {
  byte_of(word, 0) == 1 + left % 9
    and byte_of(word, 1) == right % 10
    and byte_of(word, 2) == left / 9 % 10
    and byte_of(word, 3) == right / 10 % 10
    and byte_of(word, 4) == left / 90 % 10
    and byte_of(word, 5) == right / 100 % 10
    and byte_of(word, 6) == left / 900 % 10
    and byte_of(word, 7) == right / 1000 % 10
}

proof fn dealt_digits_gather(word: u64, count: Int, left: Int, right: Int) {
  require 1 <= count <= max_digits, is_dealt(word, left, right)
  require 0 <= left < 9 * span_of(count - 2), 0 <= right < span_of(count - 1)
  claim holds_digits(word, count) and has_halves(word, left, right)
}

proof fn short_pair_has_these_ranges(salt: u64, count: u16, left: u16, right: u16) {
  require 1 <= count <= max_digits

  spec left_radix = u32(9 * span_of(count - 2))
  spec right_radix = u32(span_of(count - 1))
  claim if round_tables.short_pair(salt, count, left, right) is some(pair) {
    Gathered.of(pair) == Gathered { left, left_radix, right, right_radix }
      and pair.tweak == substitution.mixed(salt, left_radix, right_radix)
  } else {
    left >= left_radix or right >= right_radix
  }
}

proof fn lane_is_permuted(
  key: Key,
  salt: u64,
  word: u64,
  count: u16,
  halves: (u16, u16),
  permuted: (u16, u16),
  dealt: u64,
) {
  spec first = zeros(word)

  require word != 0, first + count <= max_digits, holds_digits(word, first + count)
  require has_halves(word >> (8 * first), halves.0, halves.1),
    is_dealt(dealt, permuted.0, permuted.1)
  require if round_tables.short_pair(salt, count, halves.0, halves.1) is some(pair) {
    round_tables.short_pair(salt, count, permuted.0, permuted.1) == cipher.permute(key, pair)
  }

  claim are_new_digits(key, salt, first + count, word, dealt <<% (8 * first))

  zeros_come_first(word)
  shifted_bytes(word, first)
  shifted_bytes(dealt, first)
  short_pair_has_these_ranges(salt, count, halves.0, halves.1)
  dealt_digits_gather(dealt, count, permuted.0, permuted.1)
  made_up = dealt <<% (8 * first)
  prove every n in 0..9 { byte_of(made_up, first + n) == byte_of(dealt, n) }
  prove every n in 0..9 { byte_of(word, first + n) == byte_of(word >> (8 * first), n) }
  prove holds_digits(made_up, first + count) and begins_at(made_up, first, first + count)
  if round_tables.short_pair(salt, count, halves.0, halves.1) is some(pair) {
    prove gathered(word, first, first + count, 0) == Gathered.of(pair)
    prove gathered(made_up, first, first + count, 0) == Gathered.of(cipher.permute(key, pair))
  }
}

// The nth digit's change, by the offset from the first digit.
proof fn point_is_passed_over(change: u64, whole: u16) {
  require 1 <= whole <= max_digits

  spec fraction = change & ~low_bytes(whole)
  spec first_eight = (change & low_bytes(whole)) | (fraction <<% 8)
  claim every n in 0..8 {
    byte_of(first_eight, n)
      == if n < whole {
        byte_of(change, n)
      } else if n == whole {
        0
      } else {
        byte_of(change, n - 1)
      }
  }

  claim every n in 0..8 {
    byte_of(fraction >> 56, n) == if n == 0 and whole < 8 { byte_of(change, 7) } else { 0 }
  }
}

// `first` and `later` are the words that begin at a number's first digit, and just after it.
spec fn digits_of(first: u64, later: u64, whole: u16, count: u16) -> u64 {
  (((first & low_bytes(whole)) | (later & ~low_bytes(whole))) ^ each_byte('0')) & low_bytes(count)
}

proof fn point_is_left_out(first: u64, later: u64, whole: u16, count: u16) {
  require 1 <= whole <= count <= max_digits

  spec word = digits_of(first, later, whole, count)
  claim every n in 0..8 {
    byte_of(word, n)
      == if n >= count {
        0
      } else {
        byte_of(if n < whole { first } else { later }, n) ^ '0'
      }
  }
}

proof fn fewer_low_bytes(count: u16, places: u16) {
  require places < count <= max_digits
  claim low_bytes(count) >> (8 * places) == low_bytes(count -% places)
}

proof fn point_is_found(first: u64, whole: u16) {
  require 1 <= whole < max_digits,
    (first ^ each_byte('.')) & ~low_bytes(whole) & (low_bytes(whole) <<% 8) == 0
  claim byte_of(first, whole) == '.'
}

proof fn lane_is_read(form: Form, first: u64, later: u64, text: [u8]) {
  require form.is_short(), text.size == form.size(), form.sign == 0 or text[0] == '-'

  spec whole = u16(form.whole)
  spec word = digits_of(first, later, whole, u16(form.count))

  require every n in 0..min(8, text.size - form.sign) { byte_of(first, n) == text[form.sign + n] }
  require every n in form.whole..form.count { byte_of(later, n) == text[form.sign + 1 + n] }
  require whole == form.count
    or (first ^ each_byte('.')) & ~low_bytes(whole) & (low_bytes(whole) <<% 8) == 0
  require are_digits(word)

  claim form.spells(word, text)

  point_is_left_out(first, later, whole, u16(form.count))
  if whole < form.count { point_is_found(first, whole) }
  prove holds_digits(word, form.count)

  prove every at in 0..text.size {
    if form.has_digit(at) { byte_of(word, form.digits_before(at)) == text[at] ^ '0' }
  }
}

spec fn Numbers.is_in(self, k: Lane, text: [u8]) -> Bool {
  @form(k).spells(@digits[k], text) and @whole[k] == low_bytes(u16(@form(k).whole))
}

// The bits that a change to the digits flips at an offset.
spec fn Form.flips(self, change: u64, at: Int) -> u8 {
  if @has_digit(at) { byte_of(change, @digits_before(at)) } else { 0 }
}

spec fn Numbers.spread(self, k: Lane, change: u64, first_eight: u64, ninth: u64) -> Bool {
  fraction = change & ~@whole[k]
  first_eight == (change & @whole[k]) | (fraction <<% 8) and ninth == fraction >> 56
}

proof fn only_digits_flip(
  numbers: Numbers,
  k: Lane,
  made_up: u64,
  first_eight: u64,
  ninth: u64,
  at: Int,
) {
  spec form = numbers.form(k)
  spec change = numbers.digits[k] ^ made_up

  require form.is_short(), numbers.whole[k] == low_bytes(u16(form.whole))
  require holds_digits(numbers.digits[k], form.count), holds_digits(made_up, form.count)
  require numbers.spread(k, change, first_eight, ninth)

  claim byte_of(first_eight, at - form.sign)
    == if at - form.sign < 8 { form.flips(change, at) } else { 0 }
  claim byte_of(ninth, at - form.sign - 8)
    == if at - form.sign < 8 { 0 } else { form.flips(change, at) }

  point_is_passed_over(change, u16(form.whole))
  prove every n in form.count..8 { byte_of(change, n) == 0 }
}

proof fn flips_spell_the_new_digits(
  form: Form,
  word: u64,
  made_up: u64,
  before: [u8],
  after: [u8],
) {
  require form.spells(word, before), holds_digits(made_up, form.count), after.size == before.size
  require every at in 0..before.size { after[at] == before[at] ^ form.flips(word ^ made_up, at) }
  claim form.spells(made_up, after)

  cells.flipped_bytes(word, made_up)
  prove every at in 0..before.size {
    not form.has_digit(at) or after[at] == 0x30 + byte_of(made_up, form.digits_before(at))
  } by {
    digit_flips(byte_of(word, form.digits_before(at)), byte_of(made_up, form.digits_before(at)))
  }
}

proof fn digit_flips(digit: u8, other: u8) {
  require digit < 10, other < 10
  claim u8(0x30 + digit) ^ (digit ^ other) == 0x30 + other by bits
}

proof fn lanes_are_written(
  key: Key,
  salt: u64,
  numbers: Numbers,
  made_up: Words,
  first_eight: Words,
  ninth: Words,
  before: [u8],
  middle: [u8],
  after: [u8],
) {
  spec values = numbers.values

  require values.are_apart(), numbers.are_in(before), before.size >= cells.window_size
  require every k in 0..lanes {
    if cells.has(numbers.valid, k) {
      are_new_digits(key, salt, numbers.counts[k], numbers.digits[k], made_up[k])
    } else {
      made_up[k] == 0
    }
  }

  require every k in 0..lanes {
    numbers.spread(k, numbers.digits[k] ^ made_up[k], first_eight[k], ninth[k])
  }

  require numbers.spans.have_flipped(0, first_eight, before, middle)
  require numbers.spans.have_flipped(8, ninth, middle, after)

  claim substitution.are_substituted(key, salt, values, numbers.valid, before, after)

  prove every k in 0..lanes {
    cells.has(numbers.valid, k) or (first_eight[k] == 0 and ninth[k] == 0)
  }

  prove every k in 0..values.count {
    every n in 0..8 {
      (byte_of(first_eight[k], n) == 0
          or values.starts[k] <= numbers.spans.starts[k] + n < values.end(k))
        and (byte_of(ninth[k], n) == 0
          or values.starts[k] <= numbers.spans.starts[k] + 8 + n < values.end(k))
    }
  } by {
    only_digits_flip(numbers, k, made_up[k], first_eight[k], ninth[k], numbers.form(k).sign + n)
    only_digits_flip(numbers, k, made_up[k], first_eight[k], ninth[k], numbers.form(k).sign + 8 + n)
  }

  cells.values_flip_alone(numbers.spans, values, 0, first_eight, before, middle)
  cells.values_flip_alone(numbers.spans, values, 8, ninth, middle, after)

  prove every k in 0..values.count {
    if cells.has(numbers.valid, k) {
      values.text(after, k) == substitution.substitute(key, salt, values.text(before, k))
    }
  } by {
    (form, word) = (numbers.form(k), numbers.digits[k])
    (original, text) = (values.text(before, k), values.text(after, k))
    prove every at in 0..original.size {
      text[at] == original[at] ^ form.flips(word ^ made_up[k], at)
    } by {
      only_digits_flip(numbers, k, made_up[k], first_eight[k], ninth[k], at)
      prove middle[values.starts[k] + at] == original[at] ^ byte_of(first_eight[k], at - form.sign)
      prove text[at] == middle[values.starts[k] + at] ^ byte_of(ninth[k], at - form.sign - 8)
    }

    flips_spell_the_new_digits(form, word, made_up[k], original, text)
    new_digits_spell_the_substitute(key, salt, form, word, made_up[k], original, text)
  }
}
