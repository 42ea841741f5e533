import random
import ./columns { salt, test_key }
import ./schema { Column }

// Exactly the valid numbers of up to eight digits are substituted, and as the plain code would.
fn check(values: [Text], places: Int) {
  kind = if places == 0 { "INT" } else { "DECIMAL {places}" }
  column = Column.parse("t", "a {kind}") else panic("the definition is well formed")
  var tables = RoundTables.new(test_key, salt)
  results = columns.rewritten(values, (edit text, found) => {
    short = Numbers.read(text, found, u16(places))
    short.substitute(edit tables, edit text)
    short.valid
  })

  for index, value in values {
    is_short = column.accepts(value) and value.bytes.count(byte => byte.is_digit()) <= 8
    expect results[index] == if is_short { columns.plain_substitute(value) } else { none }
  }
}

test "every short spelling is judged as the schema judges it" {
  var values: List<Text> = [""]
  for _ in 0..5 {
    values = [""] + values.flat_map(rest => ["0", "9", "-", "."].map(c => c + rest))
  }

  check(values + ["1/", ":", "1 2", "1é", "1,5", "NULL"], each(0, 1, 2))
}

test "numbers of every length get the plain code's substitutes" {
  places = each(0, 2, 7)
  var rng = random.new(1)
  values = List.filled_by(300, n => {
    digits = rng.below(10.pow(1 + n % 10)).zero_pad(places + 1)
    point = if places > 0 { "." } else { "" }
    sign = if n % 3 == 0 { "-" } else { "" }
    "{sign}{digits.first_bytes(digits.size - places)}{point}{digits.last_bytes(places)}"
  })

  check(values, places)
}
