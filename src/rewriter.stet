// Checks each value in a batch, and applies its column's rule in place.
//
// It takes 64 rows of a table at a time, and goes through them a column at a time.
import ./aliases
import ./blanks
import ./calendar { Calendar, Days }
import ./cells { Cells, Edges, LaneCount, Spans, lanes }
import ./cipher { Key, Pair }
import ./dates
import ./dictionary { Dictionary }
import ./identifiers
import ./lane_identifiers
import ./numbers { Numbers }
import ./policy { Action, Rule }
import ./refusal { Refusal }
import ./round_tables { RoundTables }
import ./schema { Column }
import ./sheet { Sheet }
import ./shelf { Shelf }
import ./splitter { Batch }

// With fewer values than this, it's quicker to take them one at a time.
const min_lanes = 8

// A value that waits in the text for its substitute, which has the same size.
type Slot { start: Int, end: Int, salt: u64, is_date: Bool }

// A batch's substitutes are worked out together, so that they can fill the cipher's lanes.
type Pending { key: Key, slots: List<Slot> = [], pairs: List<Pair> = [] }

inline fn Pending.add(edit self, slot: Slot, value: [u8]) {
  @slots.push(slot)
  @pairs.push(
    if slot.is_date {
      dates.to_pair(slot.salt, value)
    } else {
      identifiers.to_pair(@key, slot.salt, value)
    }
  )
}

fn Pending.substitute_all(edit self, edit output: [u8]) {
  cipher.permute_all(@key, edit @pairs)
  for index, slot in @slots {
    edit value = output[slot.start..slot.end]
    if slot.is_date {
      dates.write(@pairs[index], edit value)
    } else {
      identifiers.write(@key, slot.salt, @pairs[index], edit value)
    }
  }

  @slots.clear()
  @pairs.clear()
}

// Each group has a salt of its own, so that different groups get unrelated substitutes.
fn salt_of(key: Key, action: Action) -> u64 {
  if action is :substitute(group) { key.hash(0, group) } else { 0 }
}

// One core's rewriter.
pub type Rewriter {
  key: Key,
  pending: Pending,
  sheet: Box<Sheet> = Box.of(Sheet.new()),
  dictionary: Dictionary? = none,
  round_tables: Shelf<RoundTables> = Shelf.new(),
  calendars: Shelf<Calendar> = Shelf.new(),
}

// Columns aren't checked in the dump's order, so this value may not be the first bad one.
type SomeBadValue {}

pub fn Rewriter.new(key: Key) -> Rewriter { Rewriter { key, pending: Pending { key } } }

// Leaves the output in the batch's text.
pub fn Rewriter.rewrite(edit self, edit batch: Batch) {
  if batch.scan.invalid_utf8 is some(at) and at < batch.text.size { fail first_bad_value(batch) }
  batch.text.grow_by(cells.padding, ' ')

  // A table's rows share the lanes even if other tables' statements come between them.
  by_table = batch.runs.sorted_indexes((a, b) => a.table_number < b.table_number)
  for runs in by_table.chunks_by(index => batch.runs[index].table_number) {
    @rewrite_table(edit batch, runs) catch SomeBadValue(_) { fail first_bad_value(batch) }
  }

  @pending.substitute_all(edit batch.text)
  if edit @dictionary is some(words) { words.finish(edit batch.text, edit @sheet.value) }
  blanks.apply(edit batch)
  @round_tables.end_batch()
  @calendars.end_batch()
}

fn Rewriter.rewrite_table(edit self, edit batch: Batch, runs: [Int]) {
  plan = batch.runs[runs[0]].plan
  salts = plan.rules.map(rule => salt_of(@key, rule.action))
  var rows = [0; lanes], count = 0
  for index in runs {
    run = batch.runs[index]
    for mark in run.first_mark..run.opening_mark(run.row_count) by plan.rules.size + 2 {
      if count == lanes {
        @rewrite_rows(edit batch.text, batch.scan.marks, plan.rules, salts, rows, count)
        count = 0
      }

      rows[count] = mark
      count += 1
    }
  }

  @rewrite_rows(edit batch.text, batch.scan.marks, plan.rules, salts, rows, count)
}

fn Rewriter.rewrite_rows(
  edit self,
  edit text: [u8],
  marks: [Int],
  rules: [Rule],
  salts: [u64],
  rows: [Int; lanes],
  count: LaneCount,
) {
  var edges = [Edges {}; 2]
  edges[0].read(text, marks, rows, count, 0)
  for column, rule in rules {
    edges[(column + 1) % 2].read(text, marks, rows, count, column + 1)
    values = Cells.between(text, edges[column % 2], edges[(column + 1) % 2], count)
    @rewrite_column(edit text, rule, salts[column], values)
  }
}

fn Rewriter.rewrite_column(edit self, edit text: [u8], rule: Rule, salt: u64, values: Cells) {
  if values.nulls != 0 and not rule.column.is_nullable { fail SomeBadValue {} }
  present = values.spans.used() & ~values.nulls
  done = match rule.column.kind {
    :int => @rewrite_numbers(edit text, rule.action, salt, values, 0)
    :decimal(places) => @rewrite_numbers(edit text, rule.action, salt, values, places)
    :date => @rewrite_dates(edit text, rule.action, salt, values.spans)
    :text if values.strings != present => fail SomeBadValue {}
    :text => match rule.action {
      :keep | :blank => present
      :alias => @write_aliases(edit text, values.spans, present)
      :substitute(_) => 0
    }
  }

  var rest = present & ~done
  if rule.action is :substitute(_)
      and rule.column.kind is not :date
      and rest.count_ones() >= min_lanes {
    rest &= ~@substitute_identifiers(edit text, rule.column, salt, values.spans, rest)
  }

  cells.each_of(rest, k => {
    @rewrite_value(edit text, rule, salt, values.spans.starts[k], values.spans.end(k))
  })
}

// Each function for a kind of value returns the lanes that it has dealt with.
fn Rewriter.rewrite_numbers(
  edit self,
  edit text: [u8],
  action: Action,
  salt: u64,
  values: Cells,
  places: Int,
) -> u64 {
  if places >= round_tables.max_digits { return 0 }
  short = Numbers.read(text, values, places)
  if action is :substitute(_) and short.valid != 0 {
    if values.spans.count < min_lanes { return 0 }
    key = @key
    edit tables = @round_tables.table_for(salt, () => RoundTables.new(key, salt)) else return 0
    short.substitute(edit tables, edit text)
  }

  short.valid
}

fn Rewriter.rewrite_dates(
  edit self,
  edit text: [u8],
  action: Action,
  salt: u64,
  spans: Spans,
) -> u64 {
  days = Days.read(text, spans)
  if action is :substitute(_) and days.valid != 0 {
    if spans.count < min_lanes { return 0 }
    key = @key
    edit known = @calendars.table_for(salt, () => Calendar.new(key, salt)) else return 0
    known.substitute(days, spans, edit text)
  }

  days.valid
}

fn Rewriter.substitute_identifiers(
  edit self,
  edit text: [u8],
  column: Column,
  salt: u64,
  spans: Spans,
  wanted: u64,
) -> u64 {
  if column.kind is not :text {
    cells.each_of(wanted, k => {
      if not column.accepts(text[spans.starts[k]..spans.end(k)]) { fail SomeBadValue {} }
    })
  }

  edit values = @sheet.value
  values.read(text, spans, wanted)
  if values.held == 0 { return 0 }
  lane_identifiers.substitute(@key, salt, spans.count, edit values)
  values.write(edit text, spans)
  values.held
}

fn Rewriter.write_aliases(edit self, edit text: [u8], spans: Spans, wanted: u64) -> u64 {
  if spans.count < min_lanes { return 0 }
  if @dictionary is none { @dictionary = Dictionary.new(@key) }
  edit words = @dictionary else panic("it has just been made")
  words.write(edit text, spans, wanted, edit @sheet.value)
}

// The plain way, for any value.
fn Rewriter.rewrite_value(edit self, edit text: [u8], rule: Rule, salt: u64, start: Int, end: Int) {
  if not rule.column.accepts(text[start..end]) { fail SomeBadValue {} }
  match rule.action {
    :keep | :blank => {}
    :alias => aliases.write(@key, edit text[start..end])
    :substitute(_) =>
      @pending.add(Slot { start, end, salt, is_date: rule.column.kind is :date }, text[start..end])
  }
}

// Some values may have been rewritten already, but those were valid and still are.
fn first_bad_value(batch: Batch) -> Refusal {
  valid_utf8_size = batch.scan.invalid_utf8 else batch.text.size
  for run in batch.runs {
    for row in 0..run.row_count {
      row_marks = batch.scan.marks[run.opening_mark(row)..]
      for index, rule in run.plan.rules {
        (start, end) = cells.trim(batch.text, row_marks[index] + 1, row_marks[index + 1])
        if end > valid_utf8_size or not rule.column.accepts(batch.text[start..end]) {
          return Refusal {
            line: splitter.line_at(batch.text, batch.first_line, start),
            reason: :bad_value(rule.column.name, run.first_row + row, rule.column.kind),
          }
        }
      }
    }
  }

  panic("the batch has a bad value")
}
