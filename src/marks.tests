fn plain_scan(text: [u8]) -> Scan {
  found = plain_marks(text)
  sound = text[..found.flaw?.0 else text.size]
  line_breaks = sound.count(byte => byte == '\n')
  outline = List.filled_by(found.marks.size, n => {
    between = text[if n == 0 { 0 } else { found.marks[n - 1] + 1 }..found.marks[n]]
    text[found.marks[n]] + if between.trim().is_empty() { 0 } else { after_text }
  })

  Scan { ..found, outline, line_breaks, invalid_utf8: sound.find_invalid_utf8() }
}

fn plain_marks(text: [u8]) -> Scan {
  var marks = List<Int>(), is_quoted = false, is_escaped = false, follows_quote = false
  for at, byte in text {
    is_blank = " \t\r\n".bytes.has(byte)
    is_punctuation = "(),;".bytes.has(byte)
    if byte < 32 and (is_quoted or not is_blank) {
      return Scan { marks, flaw: (at, :control_character) }
    }

    if is_escaped and not `'\nrt`.bytes.has(byte) {
      return Scan { marks, flaw: (at, :unknown_escape) }
    }

    if follows_quote and not is_blank {
      if not is_punctuation { return Scan { marks, flaw: (at, :text_after_quote) } }
      follows_quote = false
    }

    if byte == '\'' and not is_escaped {
      follows_quote = is_quoted
      is_quoted = not is_quoted
    }

    if is_punctuation and not is_quoted { marks.push(at) }
    is_escaped = byte == '\\' and not is_escaped
  }

  Scan { marks }
}

test "only punctuation outside quotes is a mark" {
  (comma, close) = (after_text | ',', after_text | ')')
  expect scan(`(1,'a,b');`) == Scan { marks: [0, 2, 8, 9], outline: ['(', comma, close, ';'] }
  expect scan(`('\',)','\\')`) == Scan { marks: [0, 7, 12], outline: ['(', comma, close] }
  expect scan(`('cut, \`) == Scan { marks: [0], outline: ['('] }
  expect scan("") == Scan { marks: [] }
}

test "the scan stops at the first flaw" {
  expect scan("('a\n')") == Scan { marks: [0], outline: ['('], flaw: (3, :control_character) }
  expect scan(`('\x',1)`) == Scan { marks: [0], outline: ['('], flaw: (3, :unknown_escape) }
  expect scan(`('a' 'b')`) == Scan { marks: [0], outline: ['('], flaw: (5, :text_after_quote) }
}

test "runs of backslashes and spaces carry across blocks" {
  for lead in 0..66 {
    for run in [0, 1, 2, 3, 62, 63, 64, 65, 128, 129] {
      opening = "'" + "a".repeat(lead)
      spaces = " ".repeat(run)
      for rest in [`\`.repeat(run) + "',',", "'{spaces},", "'{spaces}x,"] {
        expect scan(opening + rest) == plain_scan(opening + rest)
      }
    }
  }
}

test "escapes, quotes, spaces and characters carry across stretches" {
  spaces = " ".repeat(each(1, 64, stretch_size + 70))
  backslashes = `\`.repeat(spaces.size)
  for lead in stretch_size - 5..stretch_size + 2 {
    opening = "'" + "a".repeat(lead)
    for rest in ["{backslashes}',',", "'{spaces},", "'{spaces}x,", "🙂',\n", "',{spaces}("] {
      expect scan(opening + rest) == plain_scan(opening + rest)
    }
  }
}

test "a block can be full of marks" {
  expect scan(",".repeat(3000), spare: Scan { marks: [7, 7] }).marks
    == List.filled_by(3000, at => at)
}

test "the first byte that isn't UTF-8 is found" (lead: u8, valid: Text, bytes: List<u8>) {
  text = concat([" ".repeat(lead), valid.bytes.filter(b => b >= 0x80), bytes.map(b => b | 0x80)])
  expect scan(text) == plain_scan(text)
}

test "a long text beyond ASCII is checked across the edge of a stretch" {
  whole = concat([" ".repeat(each(0, 1, 2040, 2041)), "🙂".repeat(each(3, 514, 600))])
  expect scan(whole) == plain_scan(whole)
  for at in stretch_size - 3..min(stretch_size + 3, whole.size) {
    damaged = concat([whole[..at], whole[at + 1..]])
    expect scan(damaged) == plain_scan(damaged)
  }
}

test "every byte is classified as a plain scan would, wherever it stands" {
  for byte in 0..256 {
    for before in ["", "'", `'\`, "''"] {
      text = concat([before, [u8(byte)], ",',"])
      expect scan(text) == plain_scan(text)
    }
  }
}

table Fragment | text: Str {
  quote        | "'"
  backslash    | `\`
  escapes      | `\\\'\n`
  value        | `'it\'s (a), b;',`
  marks        | "),("
  spaces       | "       "
  letters      | "nineteen letters, n"
}

test "the masks agree with a plain scan" (lead: u8, fragments: List<Fragment>) {
  text = " ".repeat(lead) + fragments.map(fragment => fragment.text).join("")
  expect scan(text) == plain_scan(text)
}
