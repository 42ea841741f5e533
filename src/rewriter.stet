// Checks each value in a batch, and applies its column's rule. All other bytes are copied.
import ./aliases
import ./cipher { Key, Pair }
import ./dates
import ./identifiers
import ./marks
import ./policy { Action }
import ./refusal { Refusal }
import ./schema { Column }
import ./splitter { Batch }

// A value that waits in the output for its substitute, which has the same size.
type Slot { start: Int, end: Int, salt: u64, is_date: Bool }

// A batch's substitutes are worked out together, so that they can fill the cipher's lanes.
type Pending { key: Key, slots: List<Slot> = [], pairs: List<Pair> = [] }

inline fn Pending.add(edit self, slot: Slot, value: [u8]) {
  @slots.push(slot)
  @pairs.push(
    if slot.is_date {
      dates.to_pair(slot.salt, value)
    } else {
      identifiers.to_pair(@key, slot.salt, value)
    }
  )
}

fn Pending.substitute_all(edit self, edit output: [u8]) {
  cipher.permute_all(@key, edit @pairs)
  for index, slot in @slots {
    edit value = output[slot.start..slot.end]
    if slot.is_date {
      dates.write(@pairs[index], edit value)
    } else {
      identifiers.write(@key, slot.salt, @pairs[index], edit value)
    }
  }
}

// Each group has a salt of its own, so that different groups get unrelated substitutes.
fn salt_of(key: Key, action: Action) -> u64 {
  if action is :substitute(group) { key.hash(0, group) } else { 0 }
}

pub fn rewrite(key: Key, batch: Batch) -> List<u8> {
  text = batch.text[..]
  valid_utf8_size = batch.invalid_utf8 else text.size
  var output = List<u8>(), copied = 0, pending = Pending { key }
  output.reserve(text.size)

  for run in batch.runs {
    rules = run.plan.rules[..]
    salts = rules.map(rule => salt_of(key, rule.action))
    for row in 0..run.row_count {
      row_marks = batch.marks[run.first_mark + row * (rules.size + 2)..]
      for index, rule in rules {
        (start, end) = trim(text, row_marks[index] + 1, row_marks[index + 1])
        value = text[start..end]
        if end > valid_utf8_size or not rule.column.accepts(value) {
          fail Refusal {
            line: splitter.line_at(text, batch.first_line, start),
            reason: :bad_value(rule.column.name, run.first_row + row, rule.column.kind),
          }
        }

        match rule.action {
          :keep => {}
          :blank => {
            output.extend(text[copied..start])
            add_blank(rule.column, edit output)
            copied = end
          }
          :alias => if not schema.is_null(value) {
            output.extend(text[copied..end])
            copied = end
            aliases.write(key, edit output[output.size - value.size..])
          }
          :substitute(_) => if not schema.is_null(value) {
            shift = output.size - copied
            is_date = rule.column.kind is :date
            slot = Slot { start: start + shift, end: end + shift, salt: salts[index], is_date }
            pending.add(slot, value)
          }
        }
      }
    }
  }

  output.extend(text[copied..])
  pending.substitute_all(edit output)
  output
}

inline fn trim(text: [u8], from: Int, to: Int) -> (Int, Int) {
  var start = from, end = to
  while start < end and marks.is_space(text[start]) { start += 1 }
  while start < end and marks.is_space(text[end - 1]) { end -= 1 }
  (start, end)
}

fn add_blank(column: Column, edit output: List<u8>) {
  match column.kind {
    _ if column.is_nullable => output.extend("NULL")
    :int => output.push('0')
    :decimal(places) => {
      output.extend("0.")
      output.grow_by(places, '0')
    }
    :date => output.extend("1970-01-01")
    :text => output.extend("''")
  }
}
