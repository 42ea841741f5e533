// How proofs see a sheet.
part of sheet

pub spec fn Symbols.place(self, k: Lane) -> Place {
  if @digit[k] >= @radix[k] { return places.kept_byte(0) }
  Place { is_kept: @radix[k] == 1, first: @first[k], radix: @radix[k], digit: @digit[k] }
}

pub spec fn Sheet.column(self, k: Lane) -> [Place] {
  opaque

  claim result.size == @width and every at in 0..@width { result[at] == @rows[at].place(k) }

  range_list(0, @width).map(at => @rows[at].place(k))
}

// A radix of 9 is for a number's first digit, which is never at or after `tail`.
pub spec fn Sheet.is_sound(self, k: Lane, tail: Int) -> Bool {
  every at in 0..@width {
    @rows[at].is_sound(k) and (at < tail or @rows[at].radix[k] != 9)
  }
}

pub spec fn Symbols.is_sound(self, k: Lane) -> Bool {
  @digit[k] < @radix[k] and @radix[k] is 1 | 9 | 10 | 26 and (@radix[k] != 10 or @first[k] == '0')
}

// It holds the same values, whatever has become of their symbols.
pub spec fn Sheet.is_like(self, other: Sheet) -> Bool {
  @held == other.held
    and @width == other.width
    and every at in 0..max_width { @rows[at].bytes == other.rows[at].bytes }
}

// Only the digits differ.
pub spec fn Sheet.has_shape_of(self, other: Sheet) -> Bool {
  @is_like(other) and every at in 0..max_width {
    @rows[at].first == other.rows[at].first and @rows[at].radix == other.rows[at].radix
  }
}
