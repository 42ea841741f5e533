// Blanks values in place. This is the only action that changes a value's size, so it comes last.
import ./cells
import ./schema { Column }
import ./splitter { Batch, Run }

// The most that a value can grow, which is from 0 to NULL.
const max_growth = 3

// How far a quick move may write past its end.
const overshoot = 128

type Blank { column: Size, text: List<u8>, as_word: u64 }

fn blank_text(column: Column) -> Text {
  match column.kind {
    _ if column.is_nullable => "NULL"
    :int => "0"
    :decimal(places) => "0." + "0".repeat(places)
    :date => "1970-01-01"
    :text => "''"
  }
}

// The text is finished up to `written`. From `unread` on it's as it was, but `shift` bytes later.
type Progress { written: Size = 0, unread: Size = 0, shift: Size = 0 }

// The batch's values have to be valid, and its text padded. The padding is removed.
pub fn apply(edit batch: Batch) {
  var blanks = List<Blank>(), progress = Progress {}
  for run in batch.runs {
    blanks.clear()
    for column, rule in run.plan.rules {
      if rule.action is not :blank { continue }
      text = blank_text(rule.column).into_bytes()
      blanks.push(Blank { column, as_word: text.first_items(8).load_le64_padded(), text })
    }

    if blanks.is_empty() { continue }
    blank_rows(edit batch.text, batch.scan.marks, run, blanks, edit progress)
  }

  batch.text.truncate(batch.text.size - cells.padding)
  if progress.written < progress.unread {
    batch.text.remove_range(progress.written, progress.unread)
  }
}

fn blank_rows(
  edit text: List<u8>,
  marks: [Int],
  run: Run,
  blanks: [Blank],
  edit progress: Progress,
) {
  are_short = blanks.all(blank => blank.text.size <= 8)
  var row = 0
  while row < run.row_count {
    for blank in blanks {
      (start, end) = progress.find(text, marks, run.opening_mark(row) + blank.column)
      progress = blank_exactly(edit text, start, end, blank.text, progress, marks.size)
    }

    row += 1
    if are_short {
      row = blank_quickly(edit text, marks, run, row, blanks, edit progress)
    }
  }
}

// Returns where the value after a mark is now.
inline fn Progress.find(self, text: [u8], marks: [Int], mark: Int) -> (Size, Size) {
  cells.trim(text, marks[mark] + @shift + 1, marks[mark + 1] + @shift)
}

// Goes on for as long as the blanks have freed enough room to overshoot, and returns the next row.
simd fn blank_quickly(
  edit text: [u8],
  marks: [Int],
  run: Run,
  first_row: Int,
  blanks: [Blank],
  edit progress: Progress,
) -> Int {
  var now = progress, row = first_row, opening_mark = run.opening_mark(first_row)
  (marks_per_row, min_room) = (run.plan.rules.size + 2, overshoot + max_growth * blanks.size)
  while row < run.row_count and now.unread - now.written >= min_room {
    for blank in blanks {
      (start, end) = now.find(text, marks, opening_mark + blank.column)
      kept: Size = start - now.unread
      move_quickly(edit text, now.unread, now.written, kept)
      text.store_le64(now.written + kept, blank.as_word)
      (now.written, now.unread) = (now.written + kept + blank.text.size, end)
    }

    row += 1
    opening_mark += marks_per_row
  }

  progress = now
  row
}

inline fn move_quickly(edit text: [u8], from: Size, to: Size, size: Size) {
  if size > overshoot {
    text.copy_items(from, to, size)
  } else {
    var block = [u8(0); overshoot]
    block.copy_from(text[from..from + overshoot])
    text[to..to + overshoot].copy_from(block)
  }
}

fn blank_exactly(
  edit text: List<u8>,
  start: Int,
  end: Int,
  blank: [u8],
  progress: Progress,
  max_blanks: Int,
) -> Progress {
  text.copy_items(progress.unread, progress.written, start - progress.unread)
  written = progress.written + (start - progress.unread) + blank.size

  // If this blank doesn't fit, make room for all of them, so that the rest only has to move once.
  room = if written > end { max_growth * max_blanks } else { 0 }
  if room > 0 { text.replace_range(end, end, List.filled(room, u8(0))) }
  text[written - blank.size..written].copy_from(blank)
  Progress { written, unread: end + room, shift: progress.shift + room }
}
