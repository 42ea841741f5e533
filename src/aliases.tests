fn alias(text: Str, passphrase: Str = "test key") -> Text {
  var value = copy text.bytes
  write(Key.new(passphrase), edit value)
  value.into_text() else panic("the alias isn't UTF-8")
}

test "a word has one alias for each key, wherever it stands and whatever its case" {
  (first, last) = (alias("Margaret"), alias("Hamilton"))
  expect first != "Margaret" and first != last and first != alias("Margaret", "other key")
  expect alias(`'HAMILTON,\nMargaret'`) == "'{last.upper_ascii()},\\n{first}'"
}

test "digits and other scripts are replaced too" {
  word = each("90210", "Иванов", "李小龙")
  expect alias(word) != word and alias(word).char_count() == word.char_count()
}

test "an alias never has three consonants in a row" (letters: List<u8>) {
  word = letters.map(n => 'a' + n % 26).into_text_lossy()
  expect alias(word).split_in(ascii_set("aeiou")).all(consonants => consonants.size < 3)
}

test "any text keeps its length and its punctuation" (text: Text) {
  value = text.replace(`\`, `\\`)
  made_up = alias(value)
  expect made_up.char_count() == value.char_count()
  for at, byte in value.bytes {
    if byte < 0x80 and not byte.is_letter() and not byte.is_digit() { expect made_up[at] == byte }
  }
}
