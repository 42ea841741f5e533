// Checks each value in a batch, and applies its column's rule. All other bytes are copied.
import ./marks
import ./refusal { Refusal }
import ./schema { Column }
import ./splitter { Batch }

pub fn rewrite(batch: Batch) -> List<u8> {
  text = batch.text[..]
  valid_utf8_size = text.find_invalid_utf8() else text.size
  var output = List<u8>(), copied = 0
  output.reserve(text.size)

  for run in batch.runs {
    rules = run.plan.rules[..]
    for row in 0..run.row_count {
      row_marks = batch.marks[run.first_mark + row * (rules.size + 2)..]
      for index, rule in rules {
        (start, end) = trim(text, row_marks[index] + 1, row_marks[index + 1])
        if end > valid_utf8_size or not rule.column.accepts(text[start..end]) {
          fail Refusal {
            line: splitter.line_at(text, batch.first_line, start),
            reason: :bad_value(rule.column.name, run.first_row + row, rule.column.kind),
          }
        }

        match rule.action {
          :keep => {}
          :blank => {
            output.extend(text[copied..start])
            add_blank(rule.column, edit output)
            copied = end
          }
        }
      }
    }
  }

  output.extend(text[copied..])
  output
}

inline fn trim(text: [u8], from: Int, to: Int) -> (Int, Int) {
  var start = from, end = to
  while start < end and marks.is_space(text[start]) { start += 1 }
  while start < end and marks.is_space(text[end - 1]) { end -= 1 }
  (start, end)
}

fn add_blank(column: Column, edit output: List<u8>) {
  match column.kind {
    _ if column.is_nullable => output.extend("NULL")
    :int => output.push('0')
    :decimal(places) => {
      output.extend("0.")
      output.grow_by(places, '0')
    }
    :date => output.extend("1970-01-01")
    :text => output.extend("''")
  }
}
