// How proofs see a sheet.
part of sheet

pub spec fn Symbols.place(self, k: Lane) -> Place {
  if @digit[k] >= @radix[k] { return places.kept_byte(0) }
  Place { is_kept: @radix[k] == 1, first: @first[k], radix: @radix[k], digit: @digit[k] }
}

pub spec fn Sheet.column(self, k: Lane) -> [Place] {
  opaque

  claim result.size == @width and every at in 0..@width { result[at] == @rows[at].place(k) }

  range_list(0, @width).map(at => @rows[at].place(k))
}

// A radix of 9 is for a number's first digit, which is never at or after `tail`.
pub spec fn Sheet.is_sound(self, k: Lane, tail: Int) -> Bool {
  every at in 0..@width {
    @rows[at].is_sound(k) and (at < tail or @rows[at].radix[k] != 9)
  }
}

pub spec fn Symbols.is_sound(self, k: Lane) -> Bool {
  @digit[k] < @radix[k] and @radix[k] is 1 | 9 | 10 | 26 and (@radix[k] != 10 or @first[k] == '0')
}

// It holds the same values, whatever has become of their symbols.
pub spec fn Sheet.is_like(self, other: Sheet) -> Bool {
  @held == other.held
    and @width == other.width
    and every at in 0..max_width { @rows[at].bytes == other.rows[at].bytes }
}

// Only the digits differ.
pub spec fn Sheet.has_shape_of(self, other: Sheet) -> Bool {
  @is_like(other) and every at in 0..max_width {
    @rows[at].first == other.rows[at].first and @rows[at].radix == other.rows[at].radix
  }
}

// A lane's first bytes.
pub spec fn Sheet.text(self, k: Lane, size: Int) -> [u8] {
  opaque

  claim result.size == size.clamp(0, max_width)
    and every at, byte in result { byte == @rows[at].bytes[k] }

  range_list(0, size.clamp(0, max_width)).map(at => @rows[at].bytes[k])
}

spec fn Symbols.classifies(self, k: Lane, text: [u8], at: Int) -> Bool {
  @place(k)
    == if 0 <= at < text.size { symbols.place_at(text, at) } else { places.kept_byte(@bytes[k]) }
}

// The lane has an ASCII text's places, and after them only bytes that are kept.
pub spec fn Sheet.holds(self, k: Lane, text: [u8]) -> Bool {
  text.size <= @width
    and symbols.is_ascii_up_to(text, text.size)
    and (every at, byte in text { byte == @rows[at].bytes[k] })
    and every at in 0..@width { @rows[at].classifies(k, text, at) }
}

// The bits of a value's byte that its new digit flips.
pub spec fn Sheet.change(self, at: Int, k: Lane) -> u8 {
  opaque

  claim if at < 0 or at >= @width or not cells.has(@held, k) { result == 0 }

  if at < 0 or at >= @width or not cells.has(@held, k) { return 0 }
  @rows[at].bytes[k] ^ (@rows[at].first[k] +% @rows[at].digit[k])
}

// Each lane's changes fall within its own value.
pub spec fn Sheet.stays_within(self, spans: Spans, values: Spans) -> Bool {
  values.are_apart() and spans.count == values.count and every k in 0..spans.count {
    every at in 0..@width {
      @change(at, k) == 0 or values.starts[k] <= spans.starts[k] + at < values.end(k)
    }
  }
}

// The changes to the first `rows` bytes of each span have been made, and no others.
pub spec fn Sheet.is_written(
  self,
  rows: Int,
  spans: Spans,
  values: Spans,
  before: [u8],
  after: [u8],
) -> Bool {
  after.size == before.size
    and before.size >= cells.window_size
    and values.are_apart()
    and (every at in 0..before.size { after[at] == before[at] or values.cover(at) })
    and every k in 0..values.count {
      every at in Int(values.starts[k])..values.end(k) {
        after[at]
          == if at - spans.starts[k] < rows {
            before[at] ^ @change(at - spans.starts[k], k)
          } else {
            before[at]
          }
      }
    }
}

proof fn eight_more_are_written(
  sheet: Sheet,
  start: Int,
  spans: Spans,
  values: Spans,
  changes: Words,
  first: [u8],
  before: [u8],
  after: [u8],
) {
  require sheet.stays_within(spans, values), sheet.is_written(start, spans, values, first, before)
  require every k in 0..lanes {
    every n in 0..8 { byte_of(changes[k], n) == sheet.change(start + n, k) }
  }

  require spans.have_flipped(start, changes, before, after)
  claim sheet.is_written(start + 8, spans, values, first, after)

  cells.values_flip_alone(spans, values, start, changes, before, after)
}
