import random
import ./columns { salt, test_key }

fn check(values: [Text]) {
  var on_sheet = Sheet.new()
  results = columns.rewritten(values, (edit text, found) => {
    substitute_spans(
      test_key,
      salt,
      found.spans,
      false,
      found.spans.used(),
      edit on_sheet,
      edit text,
    )
  })

  for index, value in values {
    fits = value.size <= 64 and value.bytes.is_ascii()
    expect results[index] == if fits { columns.plain_substitute(value) } else { none }
  }
}

test "short ASCII texts get the plain code's substitutes" (seed: u64) {
  var rng = random.new(seed)
  parts = ["0", "9", "z", "7", "A", "-", "q", `\n`, `\\`, "@", "[", "`", "\{", "/", ":", "é"]
  check(List.filled_by(1 + rng.below(lanes), _ => {
    variety = 1 + rng.below(parts.size)
    List.filled_by(rng.below(67), _ => parts[rng.below(variety)]).join("")
  }))
}

test "texts of every length get the plain code's substitutes" {
  symbol = each("0", "9", "z")
  check(List.filled_by(67, size => symbol.repeat(size)))
}

test "weights fit in a half exactly when the product of their radixes does" {
  for nines in 0..=1 {
    for tens in 0..=10 {
      for letters in 0..=7 {
        total = nines * weight(9) + tens * weight(10) + letters * weight(26)
        product = i128(9.pow(nines) * 10.pow(tens)) * 26.pow(letters)
        expect (total <= half_room) == (product <= u32.max_value())
      }
    }
  }
}
