const test_key = Key.new("test key")

fn substitute(text: Str, salt: u64 = 1) -> Text {
  var value = copy text.bytes
  write(test_key, salt, cipher.permute(test_key, to_pair(test_key, salt, value)), edit value)
  value.into_text() else panic("the substitute isn't UTF-8")
}

fn shape(text: Str) -> List<u8> {
  text.bytes.map(byte => match byte {
    '0'..='9' => '0'
    'a'..='z' => 'a'
    'A'..='Z' => 'A'
    0x80..=0xff => '?'
    else => byte
  })
}

fn differences(a: Str, b: Str) -> Int { List.filled_by(a.size, i => Int(a[i] != b[i])).sum() }

test "numbers of one length are shuffled among themselves" {
  for low in [1, 10, 100, 1000] {
    numbers = List.filled_by(9 * low, i => "{low + i}")
    shuffled = numbers.map(number => substitute(number))
    expect shuffled != numbers and shuffled.sorted() == numbers
  }
}

test "zero, signs and padding stay as they are" {
  expect substitute("0") == "0" and substitute("0.00") == "0.00" and substitute("''") == "''"
  expect substitute("-12.50") == "-{substitute("12.50")}"
  expect substitute("'000731'") == "'000{substitute("731")}'"
}

test "quotes, punctuation and case don't change the letters and digits" {
  long = "1234567890".repeat(5)
  expect substitute("'{long}'") == "'{substitute(long)}'"
  expect substitute("'219-09-9999'").replace("-", "") == "'{substitute("219099999")}'"
  expect substitute("'Ann.Lee@Example.ORG'").lower_ascii() == substitute("'ann.lee@example.org'")
}

test "texts that differ near the start, across the tail's edge or in the tail don't collide" {
  parts = ["", "0", "1", "9", "a", "z", "A", "-", "é", "李", `\n`, `\\`]
  (before, after) = each(("", ""), ("", "x".repeat(20)), ("x".repeat(10), ""), ("x".repeat(24), ""))
  var originals = Set<Text>(), substitutes = Set<Text>()
  for a in parts {
    for b in parts {
      for c in parts {
        original = "'{before}{a}{b}{c}{after}'"
        originals.add(original)
        substitutes.add(substitute(original))
      }
    }
  }

  expect substitutes.size == originals.size
}

test "changing any one letter of a long text changes its whole substitute" {
  original = "x".repeat(60)
  expect differences(substitute(original), original) > 48
  expect differences(substitute(original), substitute(original, salt: 2)) > 48
  for at in 0..60 {
    changed = "x".repeat(at) + "y" + "x".repeat(59 - at)
    expect differences(substitute(original), substitute(changed)) > 48
  }
}

test "any text keeps its shape" (text: Text, salt: u64) {
  value = text.replace(`\`, `\\`)
  expect shape(substitute(value, salt)) == shape(value)
  expect substitute(value, salt).char_count() == value.char_count()
}
