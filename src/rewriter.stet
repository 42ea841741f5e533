// Checks each value in a batch, and applies its column's rule in place.
//
// It takes 64 rows of a table at a time, and goes through them a column at a time.
import ./aliases
import ./blanks
import ./calendar { Calendar, Days }
import ./cells { Cells, Rows, Spans, lanes, padding, window_size }
import ./cipher { Key, Pair }
import ./dates
import ./dictionary { Dictionary }
import ./identifiers
import ./lane_identifiers
import ./numbers { Numbers }
import ./policy { Action, Rule }
import ./refusal { Refusal }
import ./round_tables { RoundTables }
import ./schema { Column }
import ./sheet { Sheet }
import ./shelf { Shelf }
import ./splitter { Batch }

// With fewer values than this, it's quicker to take them one at a time.
const min_lanes = 8

// A value that waits in the text for its substitute, which has the same size.
type Slot { start: Int, end: Int, salt: u64, is_date: Bool }

// A batch's substitutes are worked out together, so that they can fill the cipher's lanes.
type Pending { key: Key, slots: List<Slot> = [], pairs: List<Pair> = [] }

inline fn Pending.add(edit self, slot: Slot, value: [u8]) {
  @slots.push(slot)
  @pairs.push(
    if slot.is_date {
      dates.to_pair(slot.salt, value)
    } else {
      identifiers.to_pair(@key, slot.salt, value)
    }
  )
}

fn Pending.substitute_all(edit self, edit output: [u8]) {
  cipher.permute_all(@key, edit @pairs)
  for index, slot in @slots {
    edit value = output[slot.start..slot.end]
    if slot.is_date {
      dates.write(@pairs[index], edit value)
    } else {
      identifiers.write(@key, slot.salt, @pairs[index], edit value)
    }
  }

  @slots.clear()
  @pairs.clear()
}

// Each group has a salt of its own, so that different groups get unrelated substitutes.
fn salt_of(key: Key, action: Action) -> u64 {
  if action is :substitute(group) { key.hash(0, group) } else { 0 }
}

// One core's rewriter.
pub type Rewriter {
  key: Key,
  pending: Pending,
  rows: Rows = Rows.new(),
  sheet: Box<Sheet> = Box.of(Sheet.new()),
  dictionary: Dictionary? = none,
  round_tables: Shelf<RoundTables> = Shelf.new(),
  calendars: Shelf<Calendar> = Shelf.new(),
}

// Columns aren't checked in the dump's order, so this value may not be the first bad one.
type SomeBadValue {}

pub fn Rewriter.new(key: Key) -> Rewriter { Rewriter { key, pending: Pending { key } } }

// Leaves the output in the batch's text.
pub fn Rewriter.rewrite(edit self, edit batch: Batch) {
  if batch.scan.invalid_utf8 is some(at) and at < batch.text.size { fail first_bad_value(batch) }
  size = batch.text.size
  batch.text.grow_to(max(size, window_size) + padding, ' ')

  // A table's rows share the lanes even if other tables' statements come between them.
  by_table = batch.runs.sorted_indexes((a, b) => a.table_number < b.table_number)
  for runs in by_table.chunks_by(index => batch.runs[index].table_number) {
    @rewrite_table(edit batch, runs) catch SomeBadValue(_) { fail first_bad_value(batch) }
  }

  @pending.substitute_all(edit batch.text)
  if edit @dictionary is some(words) { words.catch_up(edit batch.text, edit @sheet.value, 1) }
  batch.text.truncate(size + padding)
  blanks.apply(edit batch)
  @round_tables.end_batch()
  @calendars.end_batch()
}

fn Rewriter.rewrite_table(edit self, edit batch: Batch, runs: [Int]) {
  plan = batch.runs[runs[0]].plan
  salts = plan.rules.map(rule => salt_of(@key, rule.action))
  var opening_marks = List<Int>()
  opening_marks.reserve(runs.sum(index => batch.runs[index].row_count))
  for index in runs { batch.runs[index].add_opening_marks(edit opening_marks) }

  marks = batch.scan.marks[..]
  var rest = opening_marks[..]
  while rest.first() is some(first) {
    start = min(marks[first], batch.text.size - padding - window_size)
    in_window = rest.first_items(lanes)
      .partition_point(mark => marks[mark + plan.rules.size] < start + window_size)
    count = max(in_window, 1)
    if count >= min_lanes {
      @rows.select(marks, rest[..count], plan.rules.size, start)
      @rewrite_columns(edit batch.text, plan.rules, salts)
    } else {
      for mark in rest[..count] {
        @rewrite_row(edit batch.text, marks[mark..], plan.rules, salts)
      }
    }

    rest = rest[count..]
  }
}

fn Rewriter.rewrite_row(edit self, edit text: [u8], marks: [Int], rules: [Rule], salts: [u64]) {
  for column, rule in rules {
    (start, end) = cells.trim(text, marks[column] + 1, marks[column + 1])
    @rewrite_value(edit text, rule, salts[column], start, end)
  }
}

fn Rewriter.rewrite_columns(edit self, edit text: [u8], rules: [Rule], salts: [u64]) {
  (from, to) = (@rows.window_start, @rows.window_start + window_size + padding)
  for column, rule in rules {
    values = @rows.next(text[from..to])
    rest = @rewrite_cells(edit text[from..to], from, rule, salts[column], values)
    cells.each_of(rest, k => {
      (start, end) = (from + values.spans.starts[k], from + values.spans.end(k))
      @rewrite_value(edit text, rule, salts[column], start, end)
    })
  }

  if edit @dictionary is some(words) { words.catch_up(edit text, edit @sheet.value, lanes) }
}

// Returns the lanes that have to be taken one at a time.
fn Rewriter.rewrite_cells(
  edit self,
  edit window: [u8],
  window_start: Int,
  rule: Rule,
  salt: u64,
  values: Cells,
) -> u64 {
  proved require values.spans.are_apart()

  if values.nulls != 0 and not rule.column.is_nullable { fail SomeBadValue {} }
  present = values.spans.used() & ~values.nulls
  done = match rule.column.kind {
    :int => @rewrite_numbers(edit window, rule.action, salt, values, 0)
    :decimal(places) => @rewrite_numbers(edit window, rule.action, salt, values, places)
    :date => return present & ~@rewrite_dates(edit window, rule.action, salt, values.spans)
    :text if values.strings != present => fail SomeBadValue {}
    :text => match rule.action {
      :keep | :blank => present
      :alias => @words().write(edit window, window_start, values.spans, present)
      :substitute(_) => 0
    }
  }

  rest = present & ~done
  if rule.action is not :substitute(_) or rest.count_ones() < min_lanes { return rest }
  rest & ~@substitute_identifiers(edit window, rule.column, salt, values.spans, rest)
}

// Each function for a kind of value returns the lanes that it has dealt with.
fn Rewriter.rewrite_numbers(
  edit self,
  edit window: [u8],
  action: Action,
  salt: u64,
  values: Cells,
  places: Int,
) -> u64 {
  if places >= round_tables.max_digits { return 0 }
  short = Numbers.read(window, values, u16(places))
  if action is :substitute(_) and short.valid != 0 {
    key = @key
    edit tables = @round_tables.table_for(salt, () => RoundTables.new(key, salt)) else return 0
    short.substitute(edit tables, edit window)
  }

  short.valid
}

fn Rewriter.rewrite_dates(
  edit self,
  edit window: [u8],
  action: Action,
  salt: u64,
  spans: Spans,
) -> u64 {
  proved require spans.are_apart()

  days = Days.read(window, spans)
  if action is :substitute(_) and days.valid != 0 {
    key = @key
    edit known = @calendars.table_for(salt, () => Calendar.new(key, salt)) else return 0
    known.substitute(days, spans, edit window)
  }

  days.valid
}

fn Rewriter.substitute_identifiers(
  edit self,
  edit window: [u8],
  column: Column,
  salt: u64,
  spans: Spans,
  wanted: u64,
) -> u64 {
  are_texts = column.kind is :text
  if not are_texts {
    cells.each_of(wanted, k => {
      if not column.accepts(window[spans.starts[k]..spans.end(k)]) { fail SomeBadValue {} }
    })
  }

  lane_identifiers.substitute_spans(
    @key,
    salt,
    spans,
    are_texts,
    wanted,
    edit @sheet.value,
    edit window,
  )
}

// A short dump never needs one.
fn Rewriter.words(edit self) -> edit Dictionary {
  if @dictionary is none { @dictionary = Dictionary.new(@key) }
  @dictionary else panic("it has just been made")
}

// The plain way, for any value.
fn Rewriter.rewrite_value(edit self, edit text: [u8], rule: Rule, salt: u64, start: Int, end: Int) {
  if not rule.column.accepts(text[start..end]) { fail SomeBadValue {} }
  if schema.is_null(text[start..end]) { return }
  match rule.action {
    :keep | :blank => {}
    :alias => aliases.write(@key, edit text[start..end])
    :substitute(_) =>
      @pending.add(Slot { start, end, salt, is_date: rule.column.kind is :date }, text[start..end])
  }
}

// Some values may have been rewritten already, but those were valid and still are.
fn first_bad_value(batch: Batch) -> Refusal {
  valid_utf8_size = batch.scan.invalid_utf8 else batch.text.size
  for run in batch.runs {
    for row in 0..run.row_count {
      row_marks = batch.scan.marks[run.opening_mark(row)..]
      for index, rule in run.plan.rules {
        (start, end) = cells.trim(batch.text, row_marks[index] + 1, row_marks[index + 1])
        if end > valid_utf8_size or not rule.column.accepts(batch.text[start..end]) {
          return Refusal {
            line: splitter.line_at(batch.text, batch.first_line, start),
            reason: :bad_value(rule.column.name, run.first_row + row, rule.column.kind),
          }
        }
      }
    }
  }

  panic("the batch has a bad value")
}
