import time { Date }
import ./columns { salt, test_key }

fn plain_substitute(original: Str) -> Text? {
  if Date.parse(original) is none or original.ends_with("02-29") { return none }
  var value = copy original.bytes
  dates.write(cipher.permute(test_key, dates.to_pair(salt, value)), edit value)
  value.into_text_lossy()
}

// The second time round, the substitutes come from the calendar.
fn check(edit calendar: Calendar, values: [Text]) {
  expected = values.map(value => plain_substitute(value))
  for _ in 0..2 {
    expect expected == columns.rewritten(values, (edit text, found) => {
      days = Days.read(text, found.spans)
      calendar.substitute(days, found.spans, edit text)
      days.valid
    })
  }
}

test "every day gets the plain code's substitute, even in years that share their entries" {
  var calendar = Calendar.new(test_key, salt)
  for year in each(["0000", "1920"], ["9999", "2063"]) {
    check(
      edit calendar,
      List.filled_by(14 * 34, n => "{year}-{(n / 34).zero_pad(2)}-{(n % 34).zero_pad(2)}"),
    )
  }
}

test "a damaged copy of a known date isn't taken for it" {
  var calendar = Calendar.new(test_key, salt)
  date = "2021-01-11"
  var values: List<Text> = [date, "", "2021-01-1", "2021-01-111", "2021-17-11", "2021-01-43"]
  for at in 0..date.size {
    for bit in 0..7 {
      var bytes = copy date.bytes
      bytes[at] ^= u8(1) << bit
      if bytes[at] > ' ' { values.push(bytes.into_text_lossy()) }
    }
  }

  check(edit calendar, values)
}
