// Blanks values in place. This is the only action that changes a value's size, so it comes last.
import ./cells
import ./schema { Column }
import ./splitter { Batch }

// The most that a value can grow, which is from 0 to NULL.
const max_growth = 3

// How far a quick move may write past its end.
const overshoot = 128

type Blank { column: Size, text: List<u8>, as_word: u64 }

fn blank_text(column: Column) -> Text {
  match column.kind {
    _ if column.is_nullable => "NULL"
    :int => "0"
    :decimal(places) => "0." + "0".repeat(places)
    :date => "1970-01-01"
    :text => "''"
  }
}

// The batch's values have to be valid, and its text padded. The padding is removed.
pub simd fn apply(edit batch: Batch) {
  edit text = batch.text
  var blanks = List<Blank>()

  // The text is finished up to `written`. From `unread` on it's as it was, but `shift` bytes later.
  var written = 0, unread = 0, shift = 0
  for run in batch.runs {
    rules = run.plan.rules[..]
    blanks.clear()
    for column, rule in rules {
      if rule.action is not :blank { continue }
      bytes = blank_text(rule.column).into_bytes()
      blanks.push(Blank { column, as_word: bytes.first_items(8).load_le64_padded(), text: bytes })
    }

    for row in 0..run.row_count {
      for blank in blanks {
        mark = run.opening_mark(row) + blank.column
        (start, end) =
          cells.trim(text, batch.scan.marks[mark] + shift + 1, batch.scan.marks[mark + 1] + shift)
        blank_at = written + (start - unread)
        if unread - written >= overshoot and blank.text.size <= 8 {
          move_quickly(edit text, unread, written, start - unread)
          text.store_le64(blank_at, blank.as_word)
          unread = end
        } else {
          text.copy_items(unread, written, start - unread)
          unread = end
          if blank_at + blank.text.size > end {
            // That's enough for every blank in the batch.
            room = max_growth * batch.scan.marks.size
            text.replace_range(end, end, List.filled(room, u8(0)))
            unread += room
            shift += room
          }

          text[blank_at..blank_at + blank.text.size].copy_from(blank.text)
        }

        written = blank_at + blank.text.size
      }
    }
  }

  text.truncate(text.size - cells.padding)
  if written < unread { text.remove_range(written, unread) }
}

inline fn move_quickly(edit text: [u8], from: Size, to: Size, size: Size) {
  for done in 0..size by overshoot {
    var block = [u8(0); overshoot]
    block.copy_from(text[from + done..from + done + overshoot])
    text[to + done..to + done + overshoot].copy_from(block)
  }
}
