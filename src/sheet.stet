// Up to 64 short ASCII values, turned on their side: row p has byte p of each. So code that walks
// through one value's symbols can walk through all of theirs at once.
part proofs/sheet

import masks
import ./cells { Lane, Reach, Shorts, Spans, Words, byte_of, lanes }
import ./places { Place }
import ./symbols

const max_width = 64

pub type Row = [u8; lanes]
pub type Width = Int where 0 <= it <= max_width

// These fields are those of a symbols.Symbol. A byte that stays as it is has a radix of 1.
pub data Symbols { bytes: Row, first: Row, radix: Row, digit: Row }

// `held` has the lanes whose values are on the sheet. Only the first `width` rows mean anything.
pub data Sheet { held: u64, width: Width, rows: [Symbols; max_width] }

pub fn Sheet.new() -> Sheet {
  empty = Symbols { bytes: [0; lanes], first: [0; lanes], radix: [1; lanes], digit: [0; lanes] }
  Sheet { held: 0, width: 0, rows: [empty; max_width] }
}

// Takes the values in the `wanted` lanes, apart from any that are too long or aren't ASCII. `load`
// returns eight bytes of each value.
pub inline fn Sheet.read(edit self, sizes: Shorts, wanted: u64, load: fn(Reach) -> Words) {
  short_sizes = @measure(sizes, wanted)
  for start in 0..@width by 8 { turn(load(start), edit @rows[start..start + 8]) }
  @classify(short_sizes)
}

// Passes `flip` the bits that the new digits have changed in each eight bytes.
pub inline fn Sheet.write(self, flip: fn(Reach, Words)) {
  for start in 0..@width by 8 { flip(start, @changes(start)) }
}

// `read`, for values in a window.
pub inline fn Sheet.read_spans(edit self, spans: Spans, wanted: u64, window: [u8]) {
  claim every k in 0..lanes { @is_sound(k, 0) }
  claim every k in 0..lanes {
    if cells.has(@held, k) { cells.has(wanted, k) and @holds(k, spans.text(window, k)) }
  }

  short_sizes = @measure(spans.sizes, wanted)
  for start in 0..@width by 8 {
    invariant start == 0 or cells.is_window(window)
    invariant every at in 0..start {
      every k in 0..lanes { @rows[at].bytes[k] == window[spans.starts[k] + at] }
    }

    turn(spans.load(window, start), edit @rows[start..start + 8])
  }

  prove every k in 0..lanes {
    not cells.has(@held, k) or @text(k, short_sizes[k]) == spans.text(window, k)
  }

  @classify(short_sizes)
}

// `write`, for values in a window. The spans are all or part of `values`.
pub inline fn Sheet.write_spans(self, spans: Spans, values: ProofOnly<Spans>, edit window: [u8]) {
  claim if @stays_within(spans, values) and cells.is_window(window) {
    @is_written(@width, spans, values, old window, window)
  }

  for start in 0..@width by 8 {
    spec before = window
    changes = @changes(start)
    spans.flip(edit window, start, changes)
    proof if @stays_within(spans, values) {
      eight_more_are_written(self, start, spans, values, changes, old window, before, window)
    }
  }
}

simd fn Sheet.measure(edit self, sizes: Shorts, wanted: u64) -> Row {
  claim every k in 0..lanes { result[k] <= @width }
  claim every k in 0..lanes {
    if cells.has(@held, k) { cells.has(wanted, k) and result[k] == sizes[k] }
  }

  @held = masks.bitmask_x64(k => sizes[k] <= max_width) & wanted
  var short_sizes: Row = [0; lanes], width: u8 = 0
  for k in 0..lanes { short_sizes[k] = u8.wrap(sizes[k]) }
  for k in 0..lanes {
    short_sizes[k] = if cells.has(@held, k) { short_sizes[k] } else { 0 }
    width = max(width, short_sizes[k])
  }

  @width = width
  short_sizes
}

simd fn turn(words: Words, edit rows: [Symbols]) {
  require rows.size == 8
  claim every n in 0..8 {
    every k in 0..lanes { rows[n].bytes[k] == byte_of(words[k], n) }
  }

  quarters = cells.quarters(words)
  prove every n in 0..8 {
    every k in 0..lanes {
      u8.wrap(quarters[n / 2][k] >> (8 * (n % 2))) == byte_of(words[k], n)
    }
  }

  for n in 0..8 {
    for k in 0..lanes {
      rows[n].bytes[k] = u8.wrap(quarters[n / 2][k] >> (8 * (n % 2)))
    }
  }
}

simd fn Sheet.classify(edit self, sizes: Row) {
  claim every k in 0..lanes { @is_sound(k, 0) }
  claim every k in 0..lanes {
    if cells.has(@held, k) and sizes[k] <= @width {
      cells.has(old @held, k) and @holds(k, (old self).text(k, sizes[k]))
    }
  }

  var escaped: u64 = 0, beyond_ascii: u64 = 0
  for at in 0..@width {
    invariant every n in 0..at {
      every k in 0..lanes { @rows[n].is_sound(k) and @rows[n].radix[k] != 9 }
    }

    invariant @is_like(old self)
    invariant every n in 0..at {
      every k in 0..lanes { @rows[n].classifies(k, (old self).text(k, sizes[k]), n) }
    }

    invariant every k in 0..lanes {
      cells.has(escaped, k) == symbols.is_escaped((old self).text(k, sizes[k]), at)
    }

    invariant every k in 0..lanes {
      cells.has(beyond_ascii, k) or symbols.is_ascii_up_to((old self).text(k, sizes[k]), at)
    }

    edit row = @rows[at]
    plain = masks.bitmask_x64(k => u8(at) < sizes[k]) & ~escaped
    escaped = masks.bitmask_x64(k => row.bytes[k] == '\\') & plain
    beyond_ascii |= masks.bitmask_x64(k => row.bytes[k] >= 0x80) & plain
    for k in 0..lanes {
      invariant every j in 0..k {
        row.is_sound(j)
          and row.radix[j] != 9
          and row.place(j)
            == if cells.has(plain, j) {
              symbols.ascii_place(row.bytes[j])
            } else {
              places.kept_byte(row.bytes[j])
            }
      }

      byte = if cells.has(plain, k) { row.bytes[k] } else { 0 }
      (row.radix[k], row.digit[k]) = radix_and_digit(byte)
      row.first[k] = row.bytes[k] - row.digit[k]
    }
  }

  @held &= ~beyond_ascii
}

inline fn radix_and_digit(byte: u8) -> (u8, u8) {
  claim result.0 == symbols.ascii_place(byte).radix and result.1 == symbols.ascii_place(byte).digit

  (as_digit, as_letter) = (byte -% '0', (byte | 0x20) -% 'a')
  radix: u8 = if as_digit < 10 { 10 } else if as_letter < 26 { 26 } else { 1 }
  (radix, if as_digit < 10 { as_digit } else if as_letter < 26 { as_letter } else { 0 })
}

simd fn Sheet.changes(self, start: Int) -> Words {
  require 0 <= start <= max_width - 8
  claim every k in 0..lanes {
    every n in 0..8 { byte_of(result[k], n) == @change(start + n, k) }
  }

  var bytes = [[u8(0); lanes]; 8], quarters = [[u16(0); lanes]; 4]
  for n in 0..8 {
    invariant every m in 0..n {
      every k in 0..lanes { bytes[m][k] == @change(start + m, k) }
    }

    changed = if start + n < @width { @held } else { 0 }
    for k in 0..lanes {
      change = @rows[start + n].bytes[k] ^ (@rows[start + n].first[k] + @rows[start + n].digit[k])
      bytes[n][k] = if cells.has(changed, k) { change } else { 0 }
    }
  }

  for n in 0..4 {
    for k in 0..lanes {
      quarters[n][k] = u16(bytes[2 * n][k]) | (u16(bytes[2 * n + 1][k]) << 8)
    }
  }

  words = cells.join_quarters(quarters)
  prove every n in 0..4 {
    every k in 0..lanes {
      quarters[n][k] & 0xff == bytes[2 * n][k] and quarters[n][k] >> 8 == bytes[2 * n + 1][k]
    }
  }

  prove every k in 0..lanes {
    every n in 0..8 { byte_of(words[k], n) == bytes[n][k] }
  }

  words
}
