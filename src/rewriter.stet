// Checks each value in a batch, and applies its column's rule in place.
//
// It takes 64 rows of a table at a time, and goes through them a column at a time.
import masks
import time
import ./aliases
import ./blanks
import ./calendar { Calendar, Days }
import ./cells { Cells, Rows, Spans, lanes, padding, window_size }
import ./cipher { Key, Pair }
import ./dates
import ./dictionary { Dictionary }
import ./identifiers
import ./lane_identifiers
import ./numbers { Numbers }
import ./policy { Action, Rule }
import ./refusal { Refusal }
import ./round_tables { RoundTables }
import ./schema { Column }
import ./sheet { Sheet }
import ./shelf { Shelf }
import ./splitter { Batch }
import ./substitution { places_of }

// With fewer values than this, it's quicker to take them one at a time.
const min_lanes = 8

spec fn is_substitute(key: Key, salt: u64, is_date: Bool, original: [u8], made_up: [u8]) -> Bool {
  if is_date { return dates.is_substitute(key, salt, original, made_up) }
  made_up == substitution.substitute(key, salt, original)
}

// A value that waits in the text for its substitute, which has the same size.
type Slot { start: Int, end: Int, salt: u64, is_date: Bool }

spec fn Slot.text(self, text: [u8]) -> [u8] {
  if 0 <= @start <= @end <= text.size { text[@start..@end] } else { [] }
}

spec fn Slot.has_pair(self, key: Key, value: [u8], pair: Pair) -> Bool {
  if @is_date {
    return time.parsed_date(value) is some(date) and pair == dates.pair_of(@salt, date)
  }

  pair == substitution.pair_of(key, @salt, places_of(value))
}

fn Slot.write(self, key: Key, pair: ProofOnly<Pair>, permuted: Pair, edit value: [u8]) {
  claim if @has_pair(key, old value, pair) and permuted == cipher.permute(key, pair) {
    is_substitute(key, @salt, @is_date, old value, value)
  }

  if @is_date {
    proof if time.parsed_date(value) is some(date) { dates.a_date_keeps_its_year(key, @salt, date) }

    dates.write(permuted, edit value)
  } else {
    proof unfold substitution.replaced(key, @salt, places_of(value))
    identifiers.write(key, @salt, permuted, edit value)
  }
}

// A batch's substitutes are worked out together, so that they can fill the cipher's lanes.
type Pending { key: Key, slots: List<Slot> = [], pairs: List<Pair> = [] }

inline fn Pending.add(edit self, slot: Slot, value: [u8]) {
  claim @key == old @key and @slots == old @slots + [slot]
  claim @pairs.last() is some(pair)
    and @pairs == old @pairs + [pair]
    and slot.has_pair(@key, value, pair)

  @slots.push(slot)
  @pairs.push(
    if slot.is_date {
      dates.to_pair(slot.salt, value)
    } else {
      identifiers.to_pair(@key, slot.salt, value)
    }
  )
}

spec fn Pending.has(self, start: Int, end: Int, salt: u64, is_date: Bool) -> Bool {
  any slot in @slots {
    (slot.start, slot.end, slot.salt, slot.is_date) == (start, end, salt, is_date)
  }
}

// The slots don't overlap, and still hold the values that they were added with.
spec fn Pending.is_waiting_in(self, text: [u8]) -> Bool {
  @pairs.size == @slots.size and every n, slot in @slots {
    slot.has_pair(@key, slot.text(text), @pairs[n])
      and every m in 0..n { @slots[m].end <= slot.start or slot.end <= @slots[m].start }
  }
}

fn Pending.substitute_all(edit self, edit output: [u8]) {
  claim @key == old @key

  // Every value that was handed over gets its substitute.
  claim if (old self).is_waiting_in(old output) {
    every slot in old @slots {
      is_substitute(@key, slot.salt, slot.is_date, slot.text(old output), slot.text(output))
    }
  }

  spec is_waiting = @is_waiting_in(output)
  cipher.permute_all(@key, edit @pairs)
  for index, slot in @slots {
    invariant if is_waiting {
      every n, each in @slots {
        (before, after) = (each.text(old output), each.text(output))
        if n < index {
          is_substitute(@key, each.salt, each.is_date, before, after)
        } else {
          after == before
        }
      }
    }

    spec earlier = output
    permuted = @pairs[index]
    slot.write(@key, proof_only((old @pairs)[index]), permuted, edit output[slot.start..slot.end])
    prove if is_waiting {
      every n, each in @slots { n == index or each.text(output) == each.text(earlier) }
    }
  }

  @slots.clear()
  @pairs.clear()
}

// Each group has a salt of its own, so that different groups get unrelated substitutes.
fn salt_of(key: Key, action: Action) -> u64 {
  if action is :substitute(group) { key.hash(0, group) } else { 0 }
}

// One core's rewriter.
pub type Rewriter {
  key: Key,
  pending: Pending,
  rows: Rows = Rows.new(),
  sheet: Box<Sheet> = Box.of(Sheet.new()),
  dictionary: Dictionary? = none,
  round_tables: Shelf<RoundTables> = Shelf.new(),
  calendars: Shelf<Calendar> = Shelf.new(),
}
  // Every table is for this key, and for the group that it's shelved under.
  claim @pending.key == @key
  claim every each in @round_tables.entries {
    each.table.key == @key and each.table.salt == each.salt
  }
  claim every each in @calendars.entries { each.table.key == @key and each.table.salt == each.salt }

// Columns aren't checked in the dump's order, so this value may not be the first bad one.
type SomeBadValue {}

pub fn Rewriter.new(key: Key) -> Rewriter { Rewriter { key, pending: Pending { key } } }

// Leaves the output in the batch's text.
pub fn Rewriter.rewrite(edit self, edit batch: Batch) {
  // Nothing is left waiting for its substitute or its alias.
  claim if succeeds { @pending.slots.is_empty() }
  claim if succeeds and @dictionary is some(known) { known.waiting_count() == 0 }

  if batch.scan.invalid_utf8 is some(at) and at < batch.text.size { fail first_bad_value(batch) }
  size = batch.text.size
  batch.text.grow_to(max(size, window_size) + padding, ' ')

  // A table's rows share the lanes even if other tables' statements come between them.
  by_table = batch.runs.sorted_indexes((a, b) => a.table_number < b.table_number)
  for runs in by_table.chunks_by(index => batch.runs[index].table_number) {
    @rewrite_table(edit batch, runs) catch SomeBadValue(_) { fail first_bad_value(batch) }
  }

  @pending.substitute_all(edit batch.text)
  if edit @dictionary is some(words) { words.catch_up(edit batch.text, edit @sheet.value, 1) }
  batch.text.truncate(size + padding)
  blanks.apply(edit batch)
  @round_tables.end_batch()
  @calendars.end_batch()
}

fn Rewriter.rewrite_table(edit self, edit batch: Batch, runs: [Int]) {
  plan = batch.runs[runs[0]].plan
  salts = plan.rules.map(rule => salt_of(@key, rule.action))
  var opening_marks = List<Int>()
  opening_marks.reserve(runs.sum(index => batch.runs[index].row_count))
  for index in runs { batch.runs[index].add_opening_marks(edit opening_marks) }

  marks = batch.scan.marks[..]
  var rest = opening_marks[..]
  while rest.first() is some(first) {
    start = min(marks[first], batch.text.size - padding - window_size)
    in_window = rest.first_items(lanes)
      .partition_point(mark => marks[mark + plan.rules.size] < start + window_size)
    count = max(in_window, 1)
    if count >= min_lanes {
      @rows.select(marks, rest[..count], plan.rules.size, start)
      @rewrite_columns(edit batch.text, plan.rules, salts)
    } else {
      for mark in rest[..count] {
        @rewrite_row(edit batch.text, marks[mark..], plan.rules, salts)
      }
    }

    rest = rest[count..]
  }
}

fn Rewriter.rewrite_row(edit self, edit text: [u8], marks: [Int], rules: [Rule], salts: [u64]) {
  for column, rule in rules {
    (start, end) = cells.trim(text, marks[column] + 1, marks[column + 1])
    @rewrite_value(edit text, rule, salts[column], start, end)
  }
}

fn Rewriter.rewrite_columns(edit self, edit text: [u8], rules: [Rule], salts: [u64]) {
  (from, to) = (@rows.window_start, @rows.window_start + window_size + padding)
  for column, rule in rules {
    values = @rows.next(text[from..to])
    @rewrite_column(edit text, from, rule, salts[column], values)
  }

  if edit @dictionary is some(words) { words.catch_up(edit text, edit @sheet.value, lanes) }
}

fn Rewriter.rewrite_column(
  edit self,
  edit text: [u8],
  from: Int,
  rule: Rule,
  salt: u64,
  values: Cells,
) {
  proved require values.spans.are_apart(), 0 <= from <= text.size - window_size - padding
  spec spans = values.spans
  spec is_date = rule.column.kind is :date
  spec before = (old text)[from..from + window_size + padding]

  // Each value in a column that's substituted is NULL, has its substitute, or is waiting for it.
  claim if succeeds and rule.action is :substitute(_) and values.describe(before) {
    every k in 0..spans.count {
      (original, now) =
        (spans.text(before, k), spans.text(text[from..from + window_size + padding], k))
      original == "NULL"
        or is_substitute(old @key, salt, is_date, original, now)
        or (now == original
          and @pending.has(from + spans.starts[k], from + spans.end(k), salt, is_date))
    }
  }

  var rest = @rewrite_cells(edit text[from..from + window_size + padding], from, rule, salt, values)
  spec handed_over = rest
  spec rewritten = text
  while rest != 0 {
    invariant if rule.action is :substitute(_) {
      text == rewritten and every k in 0..lanes {
        (start, end) = (from + values.spans.starts[k], from + values.spans.end(k))
        cells.has(rest, k)
          or not cells.has(handed_over, k)
          or text.slice(start, end) == "NULL".bytes
          or @pending.has(start, end, salt, rule.column.kind is :date)
      }
    }

    k = masks.first_set_bit(rest)
    rest = masks.clear_first_set_bit(rest)
    @rewrite_value(edit text, rule, salt, from + values.spans.starts[k], from + values.spans.end(k))
  }
}

// Returns the lanes that have to be taken one at a time.
fn Rewriter.rewrite_cells(
  edit self,
  edit window: [u8],
  window_start: Int,
  rule: Rule,
  salt: u64,
  values: Cells,
) -> u64 {
  proved require values.spans.are_apart()
  spec spans = values.spans
  claim @key == old @key

  // A lane only counts as done if it has got its substitute, and the rest are left as they were.
  claim if succeeds and rule.action is :substitute(_) and values.describe(old window) {
    spans.keep_all_but(~result, old window, window) and every k in 0..spans.count {
      cells.has(values.nulls, k)
        or cells.has(result, k)
        or is_substitute(
          @key,
          salt,
          rule.column.kind is :date,
          spans.text(old window, k),
          spans.text(window, k),
        )
    }
  }

  if values.nulls != 0 and not rule.column.is_nullable { fail SomeBadValue {} }
  present = values.spans.used() & ~values.nulls
  done = match rule.column.kind {
    :int => @rewrite_numbers(edit window, rule.action, salt, values, 0)
    :decimal(places) => @rewrite_numbers(edit window, rule.action, salt, values, places)
    :date => return present & ~@rewrite_dates(edit window, rule.action, salt, values.spans)
    :text if values.strings != present => fail SomeBadValue {}
    :text => match rule.action {
      :keep | :blank => present
      :alias => @words().write(edit window, window_start, values.spans, present)
      :substitute(_) => 0
    }
  }

  rest = present & ~done
  if rule.action is not :substitute(_) or rest.count_ones() < min_lanes { return rest }
  rest & ~@substitute_identifiers(edit window, rule.column, salt, values.spans, rest)
}

// Each function for a kind of value returns the lanes that it has dealt with.
fn Rewriter.rewrite_numbers(
  edit self,
  edit window: [u8],
  action: Action,
  salt: u64,
  values: Cells,
  places: Int,
) -> u64 {
  claim @key == old @key
  claim if action is :substitute(_) and values.spans.are_apart() and values.have_signs(old window) {
    substitution.are_substituted(@key, salt, values.spans, result, old window, window)
  }

  if places >= round_tables.max_digits { return 0 }
  short = Numbers.read(window, values, u16(places))
  if action is :substitute(_) and short.valid != 0 {
    key = @key
    edit tables = @round_tables.table_for(salt, () => RoundTables.new(key, salt)) else return 0
    short.substitute(edit tables, edit window)
  }

  short.valid
}

fn Rewriter.rewrite_dates(
  edit self,
  edit window: [u8],
  action: Action,
  salt: u64,
  spans: Spans,
) -> u64 {
  proved require spans.are_apart()
  claim @key == old @key
  claim if action is :substitute(_) {
    calendar.are_substituted(@key, salt, spans, result, old window, window)
  }

  days = Days.read(window, spans)
  if action is :substitute(_) and days.valid != 0 {
    key = @key
    edit known = @calendars.table_for(salt, () => Calendar.new(key, salt)) else return 0
    known.substitute(days, spans, edit window)
  }

  days.valid
}

fn Rewriter.substitute_identifiers(
  edit self,
  edit window: [u8],
  column: Column,
  salt: u64,
  spans: Spans,
  wanted: u64,
) -> u64 {
  claim @key == old @key
  claim if succeeds {
    every k in 0..lanes { cells.has(wanted, k) or not cells.has(result, k) }
  }

  claim if succeeds
      and spans.are_apart()
      and (column.kind is not :text or spans.are_quoted(wanted, old window)) {
    substitution.are_substituted(@key, salt, spans, result, old window, window)
  }

  are_texts = column.kind is :text
  if not are_texts {
    cells.each_of(wanted, k => {
      if not column.accepts(window[spans.starts[k]..spans.end(k)]) { fail SomeBadValue {} }
    })
  }

  lane_identifiers.substitute_spans(
    @key,
    salt,
    spans,
    are_texts,
    wanted,
    edit @sheet.value,
    edit window,
  )
}

// A short dump never needs one.
fn Rewriter.words(edit self) -> edit Dictionary {
  if @dictionary is none { @dictionary = Dictionary.new(@key) }
  @dictionary else panic("it has just been made")
}

// The plain way, for any value.
fn Rewriter.rewrite_value(edit self, edit text: [u8], rule: Rule, salt: u64, start: Int, end: Int) {
  claim @key == old @key
  claim if succeeds and rule.action is :substitute(_) {
    slot = Slot { start, end, salt, is_date: rule.column.kind is :date }
    text == old text
      and @pending.slots
        == old @pending.slots + if text[start..end] == "NULL" { [] } else { [slot] }
  }

  if not rule.column.accepts(text[start..end]) { fail SomeBadValue {} }
  if schema.is_null(text[start..end]) { return }
  match rule.action {
    :keep | :blank => {}
    :alias => aliases.write(@key, edit text[start..end])
    :substitute(_) =>
      @pending.add(Slot { start, end, salt, is_date: rule.column.kind is :date }, text[start..end])
  }
}

// Some values may have been rewritten already, but those were valid and still are.
fn first_bad_value(batch: Batch) -> Refusal {
  valid_utf8_size = batch.scan.invalid_utf8 else batch.text.size
  for run in batch.runs {
    for row in 0..run.row_count {
      row_marks = batch.scan.marks[run.opening_mark(row)..]
      for index, rule in run.plan.rules {
        (start, end) = cells.trim(batch.text, row_marks[index] + 1, row_marks[index + 1])
        if end > valid_utf8_size or not rule.column.accepts(batch.text[start..end]) {
          return Refusal {
            line: splitter.line_at(batch.text, batch.first_line, start),
            reason: :bad_value(rule.column.name, run.first_row + row, rule.column.kind),
          }
        }
      }
    }
  }

  panic("the batch has a bad value")
}
