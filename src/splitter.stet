// Follows a dump's statements from mark to mark, and cuts it into batches that end between rows.
//
// This is the only stage that has to see the dump in order. It checks the punctuation, and leaves
// the values alone, so that batches can then be rewritten side by side.
part proofs/splitter

import ./marks { Scan }
import ./policy { Plan, Policy }
import ./refusal { Reason, Refusal }
import ./schema { Column, ColumnName, Kind }

// Consecutive rows of one table. Each row has a mark before each of its values, then a closing
// parenthesis, and then a comma or a semicolon.
pub data Run {
  plan: Frozen<Plan>,
  table_number: Int,
  first_mark: Int,
  first_row: Int,
  row_count: Size,
}

pub inline fn Run.opening_mark(self, row: Int) -> Int { @first_mark + row * (@plan.rules.size + 2) }

pub fn Run.add_opening_marks(self, edit opening_marks: List<Int>) {
  (first, marks_per_row) = (@first_mark, @plan.rules.size + 2)
  for row in 0..@row_count { opening_marks.push(first + row * marks_per_row) }
}

// The scan may go on past the end of the text.
pub data Batch { text: List<u8>, scan: Scan, runs: List<Run>, first_line: Int }

type Table { plan: Frozen<Plan>, number: Int, row_count: Int = 0 }
type Place = between_statements | in_rows(table_name: Text) | after_end

pub type Splitter {
  policy: Policy,
  tables: Map<Text, Table> = Map(),
  place: Place = :between_statements,
  line: Int = 1,
  leftover: List<u8> = [],  // what has arrived since the last batch
  retry_size: Int = 0,      // how large that has to grow before it's scanned again
}
  // Rows with one table number all get one plan, so no two tables may share a number.
  claim every name, entry in @tables {
    entry.number < @tables.size
      and every other_name, other in @tables { other.number != entry.number or other_name == name }
  }

  // Each table's plan has the policy's actions for that table's own columns.
  claim every name, entry in @tables {
    every rule in entry.plan.rules { rule.column.name.table_name == name and @policy.gives(rule) }
  }

// The part of the dump that's in memory. Everything before `at` and `next_mark` has been accepted.
type Window {
  text: [u8],
  marks: [Int],
  outline: [u8],
  first_line: Int,
  is_last: Bool,
  at: Int = 0,
  next_mark: Int = 0,
  runs: List<Run> = [],
}

pub fn Splitter.new(take policy: Policy) -> Splitter { Splitter { policy } }

// No dump could end like this part of a text, whatever came before: its last token isn't a
// semicolon, or else follows a parenthesis.
spec fn stops_short(text: [u8], end: Int) -> Bool {
  last = last_token(text, end)
  last >= 0 and (text[last] != ';' or text.get(last_token(text, last)) == ')')
}

spec fn Splitter.has_cut(self, batch: Batch?, is_last: Bool) -> Bool {
  if @place is :after_end { return is_last and @leftover.is_empty() }
  if batch is some(Batch { text, .. }) { stops_short(text, text.size) } else { true }
}

// Takes the next piece of the dump and its scan. Returns a batch for as much as it can, or none if
// it needs to see more. A piece may end anywhere, and `is_last` says that the input ends with it.
pub fn Splitter.cut(edit self, take piece: List<u8>, take scan: Scan, is_last: Bool) -> Batch? {
  proved require scan.is_of(piece)

  // No byte is lost, added or moved.
  claim if succeeds { (result?.text else []) + @leftover == old @leftover + piece }

  // END is only passed on once the input has ended, and no other batch could pass for the last.
  claim if succeeds and old @place is not :after_end { @has_cut(result, is_last) }

  if @leftover.is_empty() { return @cut_scanned(piece, scan, is_last) }

  // The piece may begin inside quotes, so its own scan is of no use.
  @leftover.extend(piece)
  if @leftover.size < @retry_size and not is_last { return none }
  @cut_leftover(is_last)
}

// Call this after the last piece. It fails if that piece's batch stopped at a fault, and otherwise
// returns the number of rows in each table.
pub fn Splitter.finish(edit self) -> List<(Text, Int)> {
  claim succeeds == (old @place is :after_end)

  if @place is not :after_end {
    _ = @cut_leftover(is_last: true)
    panic("the last batch only stops short of END at a fault")
  }

  @tables.map((name, entry) => (name, entry.row_count))
}

fn Splitter.cut_leftover(edit self, is_last: Bool) -> Batch? {
  claim if succeeds { (result?.text else []) + @leftover == old @leftover }
  claim if succeeds and old @place is not :after_end { @has_cut(result, is_last) }

  text = @leftover.take()
  scan = marks.scan(text)
  @cut_scanned(text, scan, is_last)
}

// The text begins where the last batch ended.
fn Splitter.cut_scanned(edit self, take text: List<u8>, take scan: Scan, is_last: Bool) -> Batch? {
  proved require scan.is_of(text), @leftover.is_empty()
  claim if succeeds { (result?.text else []) + @leftover == old text }
  claim if succeeds and old @place is not :after_end { @has_cut(result, is_last) }

  var window = Window { text, marks: scan.marks, outline: scan.outline, first_line: @line, is_last }
  prove every n in 0..scan.marks.size { window.is_scanned_at(n) } by {
    marks.outline_matches_text(scan, text, n)
  }

  // Whatever comes before a fault gets a batch of its own, as one of its values may be an earlier
  // fault. The next call meets this one again.
  @accept_all(edit window) catch e {
    if window.at == 0 { fail e }
  }

  if window.at == 0 {
    if scan.flaw is some((offset, kind)) { fail window.refusal(offset, :flaw(kind)) }
    if is_last { fail window.refusal(text.size, :cut_short) }

    // A long row is scanned again from its start, so doubling keeps the total work linear.
    @retry_size = 2 * text.size
    @leftover = text
    return none
  }

  Window { runs, at: end, first_line, .. } = take window
  @retry_size = 0
  scanned = scan.flaw?.0 else text.size
  @line += scan.line_breaks - text[end..scanned].count(byte => byte == '\n')
  @leftover = text.split_off(end)
  Batch { text, scan, runs, first_line }
}

pub fn line_at(text: [u8], first_line: Int, offset: Int) -> Int {
  first_line + text[..offset].count(byte => byte == '\n')
}

// Each accept_ function returns false if the window ends too soon. Nothing is changed for a
// statement or a row until all of it has been accepted.
fn Splitter.accept_all(edit self, edit window: Window) {
  proved require window.is_scanned()
  claim window.has_text_of(old window) and @leftover == old @leftover
  claim if old @place is not :after_end and (old window).is_short_of_end() { window.suits(@place) }

  loop {
    invariant if old @place is not :after_end and (old window).is_short_of_end() {
      window.suits(@place)
    }

    is_accepted = match @place {
      :between_statements => @accept_statement(edit window)
      :in_rows(table_name) => @accept_rows(table_name, edit window)
      :after_end => false
    }

    if not is_accepted { return }
  }
}

// What comes before a statement's first mark.
type Heading = definition(table_name: Str) | rows(table_name: Str) | end

fn Heading.parse(text: Str) -> Heading? {
  claim if result is some(:rows(_)) { not text.bytes.has(';') }
  claim if result is some(:rows(_)) { text.bytes.has('R') }

  match text.words_n(3)[..] {
    ["TABLE", name] if schema.is_name(name) => :definition(name)
    ["ROWS", name] if schema.is_name(name) => :rows(name)
    ["END"] => :end
    else => none
  }
}

fn Splitter.accept_statement(edit self, edit window: Window) -> Bool {
  proved require window.is_scanned()
  claim window.has_text_of(old window) and @leftover == old @leftover
  claim if old @place is not :after_end and (old window).is_short_of_end() { window.suits(@place) }

  end = window.marks.get(window.next_mark) else return false
  heading = window.text[window.at..end].utf8() else fail window.refusal_here(:bad_statement)
  match (Heading.parse(heading), window.text[end]) {
    (some(:definition(name)), '(') => @accept_table(name, edit window)
    (some(:rows(name)), '(') => {
      if not @tables.has(name) { fail window.refusal_here(:unknown_table(name)) }
      @place = :in_rows(name)
      window.at = end
      true
    }
    (some(:end), ';') => @accept_end(edit window)
    else => fail window.refusal_here(:bad_statement)
  }
}

fn Splitter.accept_table(edit self, name: Str, edit window: Window) -> Bool {
  proved require window.is_scanned()
  claim window.has_text_of(old window) and @leftover == old @leftover
  claim if old @place is not :after_end and (old window).is_short_of_end() { window.suits(@place) }

  if @tables.has(name) { fail window.refusal_here(:repeated_table(name)) }
  closing = window.closing_mark() else return false
  if window.mark(closing + 1) != ';' { fail window.refusal_at_mark(closing + 1, :bad_punctuation) }

  var columns = List<Column>(), names = Set<ColumnName>()
  for mark in window.next_mark..closing {
    invariant every each in columns { each.name.table_name == name }

    start = window.marks[mark] + 1
    column = Column.parse(name, window.text[start..window.marks[mark + 1]])
      else fail window.refusal_from(start, :bad_column)
    if not names.add(column.name) {
      fail window.refusal_from(start, :repeated_column(column.name))
    }

    columns.push(column)
  }

  plan = @policy.plan(columns) catch e { fail window.refusal_here(:unsuitable_policy(e)) }
  @tables[name] = Table { plan: Frozen.of(plan), number: @tables.size }
  window.accept_through(closing + 1)
  true
}

// From `first` on, the marks are a row's: (, the commas between its values, ), and then , or ;.
spec fn is_row(outline: [u8], first: Int, columns: Int) -> Bool {
  closing = first + columns
  0 <= first < closing < outline.size - 1
    and outline[first] & 0x7f == '('
    and (every n in first + 1..closing { outline[n] & 0x7f == ',' })
    and outline[closing] & 0x7f == ')'
    and outline[closing + 1] & 0x7f is ',' | ';'
}

spec fn are_rows(outline: [u8], first: Int, columns: Int, count: Int) -> Bool {
  count <= 0
    or (are_rows(outline, first, columns, count - 1)
      and is_row(outline, first + (count - 1) * (columns + 2), columns))
}

spec fn Window.has_added_rows(self, before: Window, entry: Table, count: Int) -> Bool {
  (first, columns) = (before.next_mark, entry.plan.rules.size)
  count >= 0
    and @next_mark == first + count * (columns + 2)
    and are_rows(@outline, first, columns, count)
    and rows_of(@runs) == rows_of(before.runs) + rows_from(entry.number, first, columns, count)
}

fn Splitter.accept_rows(edit self, table_name: Str, edit window: Window) -> Bool {
  proved require window.is_scanned()
  claim window.has_text_of(old window) and @leftover == old @leftover
  claim if old @place is not :after_end and (old window).is_short_of_end() { window.suits(@place) }

  // Every mark that it passes is in a whole row, which is counted and listed once, in its place.
  claim (old @tables).get(table_name) is some(before)
    and @tables.get(table_name) is some(after)
    and window.has_added_rows(old window, before, after.row_count - before.row_count)

  edit entry = @tables.get(table_name) else panic("a ROWS heading names a defined table")
  expected = entry.plan.rules.size
  spec original = entry
  while window.closing_mark() is some(closing) {
    invariant window.has_text_of(old window)
      and entry.plan == original.plan
      and entry.number == original.number
    invariant window.has_added_rows(old window, original, entry.row_count - original.row_count)
    invariant if (old window).is_short_of_end() { window.is_short_of_end() }

    if not window.is_blank(window.at, window.next_mark) {
      fail window.refusal_here(:bad_punctuation)
    }

    found = closing - window.next_mark
    if found != expected {
      fail window.refusal_here(:wrong_count(table_name, entry.row_count + 1, expected, found))
    }

    count = count_alike(window.outline[window.next_mark..], expected + 2)
    last = closing + 1 + (count - 1) * (expected + 2)
    proof {
      done = entry.row_count - original.row_count
      alike_rows_are_rows(window.outline, window.next_mark, expected, count)
      rows_join(entry.number, (old window).next_mark, expected, done, count)
      whole_rows_join(window.outline, (old window).next_mark, expected, done, count)
    }

    prove window.ends_a_list(last)
    window.add_rows(entry, count)
    entry.row_count += count
    window.accept_through(last)
    if window.mark(last) == ';' {
      @place = :between_statements
      return true
    }
  }

  false
}

// The first row is well formed, and so are those after it whose outline is the same. Returns how
// many that makes. A row that begins or ends a statement is no model for others.
fn count_alike(outline: [u8], marks_per_row: Int) -> Int {
  proved require 0 < marks_per_row <= outline.size
  claim result >= 1 and result * marks_per_row <= outline.size
  claim result == 1 or outline[marks_per_row - 1] == ','
  claim every n in marks_per_row..result * marks_per_row {
    outline[n] == outline[n - marks_per_row]
  }

  if outline[0] != '(' or outline[marks_per_row - 1] != ',' { return 1 }
  1 + outline.common_prefix(outline[marks_per_row..]).size / marks_per_row
}

// END is held back until the input has ended, so that only a complete output has one.
fn Splitter.accept_end(edit self, edit window: Window) -> Bool {
  proved require window.is_scanned()
  claim window.has_text_of(old window) and @leftover == old @leftover
  claim if old @place is not :after_end and (old window).is_short_of_end() { window.suits(@place) }

  if @bad_reference() is some(reason) { fail window.refusal_here(reason) }
  rest = window.marks[window.next_mark] + 1
  if not window.text[rest..].all(marks.is_space) { fail window.refusal_from(rest, :text_after_end) }
  if not window.is_last { return false }
  @place = :after_end
  window.at = window.text.size
  true
}

spec fn Splitter.has_key(self, name: ColumnName, kind: Kind) -> Bool {
  any _, entry in @tables {
    any rule in entry.plan.rules {
      rule.column.name == name and rule.column.is_unique and rule.column.kind == kind
    }
  }
}

// A column may reference one that's defined later, so this has to wait for the end.
fn Splitter.bad_reference(self) -> Reason? {
  // Every link that's accepted leads to a UNIQUE column of its own type.
  claim if result is none {
    every _, entry in @tables {
      every rule in entry.plan.rules {
        if rule.column.references is some(target) { @has_key(target, rule.column.kind) }
      }
    }
  }

  all_columns = @tables.values().flat_map(entry => entry.plan.rules.map(rule => rule.column))
  prove every each in all_columns { not each.is_unique or @has_key(each.name, each.kind) }
  columns = Map.of(all_columns, column => (column.name, column))
  prove every _, entry in @tables {
    every rule in entry.plan.rules { all_columns.has(rule.column) }
  }

  for column in all_columns {
    name = column.references else continue
    if not (columns.get(name) is some(target) and column.can_reference(target)) {
      return :bad_reference(column.name, name)
    }
  }

  none
}

// A run goes on into the next statement if that's for the same table.
fn Window.add_rows(edit self, entry: Table, count: Size) {
  claim rows_of(@runs)
    == rows_of(old @runs) + rows_from(entry.number, @next_mark, entry.plan.rules.size, count)

  if edit @runs.last() is some(run) {
    // The sizes can't differ, but comparing them saves having to prove that.
    is_same_table =
      run.table_number == entry.number and run.plan.rules.size == entry.plan.rules.size
    if is_same_table and run.opening_mark(run.row_count) == @next_mark {
      proof rows_join(run.table_number, run.first_mark, run.plan.rules.size, run.row_count, count)
      run.row_count += count
      return
    }
  }

  @runs.push(Run {
    plan: entry.plan,
    table_number: entry.number,
    first_mark: @next_mark,
    first_row: entry.row_count + 1,
    row_count: count,
  })
}

inline fn Window.mark(self, index: Int) -> u8 { @outline[index] & ~marks.after_text }

// Whether there's nothing but space from an offset up to a mark.
inline fn Window.is_blank(self, offset: Int, mark: Int) -> Bool {
  @text[offset..@marks[mark]].all(marks.is_space)
}

// The next marks have to be a list in parentheses, and then a comma or a semicolon. Returns the
// index of the closing parenthesis, or none if the window ends first.
inline fn Window.closing_mark(self) -> Int? {
  proved require @is_scanned()
  claim if succeeds and result is some(found) {
    is_row(@outline, @next_mark, found - @next_mark) and @ends_a_list(found + 1)
  }

  if @next_mark == @marks.size { return none }
  if @mark(@next_mark) != '(' { fail @refusal_here(:bad_punctuation) }
  var closing = @next_mark + 1
  while closing < @marks.size and @mark(closing) == ',' { closing += 1 }
  if closing + 1 >= @marks.size { return none }
  is_closed = @mark(closing) == ')'
    and @mark(closing + 1) is ',' | ';'
    and @is_blank(@marks[closing] + 1, closing + 1)
  if not is_closed { fail @refusal_at_mark(closing, :bad_punctuation) }
  closing
}

inline fn Window.accept_through(edit self, mark: Int) {
  proved require @is_scanned(), @ends_a_list(mark)
  claim stops_short(@text, @at)

  @at = @marks[mark] + 1
  @next_mark = mark + 1
}

fn Window.refusal(self, offset: Int, take reason: Reason) -> Refusal {
  Refusal { line: line_at(@text, @first_line, offset), reason }
}

// Blames the first byte from this offset on that isn't a space.
fn Window.refusal_from(self, offset: Int, take reason: Reason) -> Refusal {
  @refusal(@text.size - @text[offset..].trim_start().size, reason)
}

fn Window.refusal_here(self, take reason: Reason) -> Refusal { @refusal_from(@at, reason) }

fn Window.refusal_at_mark(self, mark: Int, take reason: Reason) -> Refusal {
  @refusal(@marks[mark], reason)
}
