test "the days of a year are shuffled among themselves" {
  year: time.Year = each(0, 1900, 2000, 2023, 2024, 9999)
  key = cipher.Key.new("test key")
  first = Date { year, month: 1, day: 1 }
  days = first.through(Date { year, month: 12, day: 31 }).map(date => "{date}".into_bytes())

  var shuffled = days
  for edit value in shuffled { write(cipher.permute(key, to_pair(1, value)), edit value) }
  expect shuffled != days and shuffled.sorted() == days
}
