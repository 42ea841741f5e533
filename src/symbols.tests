// Replaces each symbol with the first or the last character of its alphabet.
fn extremes(text: Str, is_last: Bool) -> Text {
  var value = copy text.bytes, at = 0
  while next(value, edit at) is some(symbol) {
    symbol.write(if is_last { symbol.radix - 1 } else { 0 }, edit value)
  }

  value.into_text() else panic("the result isn't UTF-8")
}

test extremes {
  `'O\'Hara\n42\\n'`, true  => `'Z\'Zzzz\n99\\z'`
  "José’s Иван — 李", false => "Aaaß’a Ѐааа — 一"
}

test "a character at either end of an alphabet is replaced by one of the same size" {
  for boundary in boundaries {
    for code in [boundary - 1, boundary] {
      character = Char.of(code) else continue
      expect extremes("{character}", false).size == character.utf8_size()
      expect extremes("{character}", true).size == character.utf8_size()
    }
  }
}
