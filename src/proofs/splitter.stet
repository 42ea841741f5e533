// Facts about where a batch ends, and about runs of rows.
part of splitter

// The offset of the last byte before `end` that isn't a space, or -1.
spec fn last_token(text: [u8], end: Int) -> Int {
  claim -1 <= result < max(end, 0) and result < text.size

  if end <= 0 or end > text.size { return -1 }
  if marks.is_blank(text[end - 1]) { last_token(text, end - 1) } else { end - 1 }
}

spec fn Window.is_scanned(self) -> Bool {
  @outline.size == @marks.size and every n in 0..@marks.size { @is_scanned_at(n) }
}

spec fn Window.is_scanned_at(self, n: Int) -> Bool {
  0 <= n < min(@marks.size, @outline.size)
    and @text.get(@marks[n]) == @outline[n] & 0x7f
    and (n == 0
      or (@marks[n - 1] < @marks[n] and (@outline[n] >= marks.after_text or @follows_space(n))))
}

spec fn Window.follows_space(self, mark: Int) -> Bool {
  0 < mark < @marks.size and every at in @marks[mark - 1] + 1..@marks[mark] {
    0 <= at < @text.size and marks.is_blank(@text[at])
  }
}

// The mark is a comma or a semicolon, with only space between it and a closing parenthesis.
spec fn Window.ends_a_list(self, mark: Int) -> Bool {
  0 < mark < @outline.size
    and @outline[mark - 1] & 0x7f == ')'
    and @outline[mark] & 0x7f is ',' | ';'
    and @follows_space(mark)
}

spec fn Window.has_text_of(self, other: Window) -> Bool {
  @text == other.text
    and @marks == other.marks
    and @outline == other.outline
    and @is_last == other.is_last
}

spec fn Window.is_short_of_end(self) -> Bool { @at == 0 or stops_short(@text, @at) }

// Only the end of the input lets the splitter past END, and then it has accepted everything.
spec fn Window.suits(self, place: Place) -> Bool {
  if place is :after_end { @is_last and @at == @text.size } else { @is_short_of_end() }
}

// The table's number and the opening mark of each of some consecutive rows.
spec fn rows_from(table_number: Int, first_mark: Int, columns: Int, count: Int) -> [(Int, Int)] {
  if count <= 0 { return [] }
  rows_from(table_number, first_mark, columns, count - 1)
    + [(table_number, first_mark + (count - 1) * (columns + 2))]
}

spec fn rows_of(runs: [Run]) -> [(Int, Int)] {
  run = runs.last() else return []
  rows_of(runs[..runs.size - 1])
    + rows_from(run.table_number, run.first_mark, run.plan.rules.size, run.row_count)
}

proof fn rows_join(number: Int, first_mark: Int, columns: Int, count: Int, more: Int) {
  require count >= 0, more >= 0
  decreases more
  claim rows_from(number, first_mark, columns, count + more)
    == rows_from(number, first_mark, columns, count)
      + rows_from(number, first_mark + count * (columns + 2), columns, more)

  if more > 0 { rows_join(number, first_mark, columns, count, more - 1) }
}

proof fn whole_rows_join(outline: [u8], first: Int, columns: Int, count: Int, more: Int) {
  require count >= 0, more >= 0, are_rows(outline, first, columns, count)
  require are_rows(outline, first + count * (columns + 2), columns, more)
  decreases more
  claim are_rows(outline, first, columns, count + more)

  if more > 0 { whole_rows_join(outline, first, columns, count, more - 1) }
}

proof fn alike_rows_are_rows(outline: [u8], first: Int, columns: Int, count: Int) {
  spec step = columns + 2

  require is_row(outline, first, columns), count >= 1, first + count * step <= outline.size
  require every n in first + step..first + count * step { outline[n] == outline[n - step] }
  decreases count

  claim are_rows(outline, first, columns, count)
    and is_row(outline, first + (count - 1) * step, columns)
  claim outline[first + count * step - 1] == outline[first + step - 1]

  if count > 1 { alike_rows_are_rows(outline, first, columns, count - 1) }
}
