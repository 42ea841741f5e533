// Facts about days and their spellings.
part of dates

spec fn year_size(year: time.Year) -> Int { 337 + time.days_in_month(year, 2) }

spec fn day_in_year(date: Date) -> Int {
  claim 0 <= result < year_size(date.year)

  time.epoch_day(date) - time.epoch_day(first_of_year(date))
}

spec fn day_of(pair: Pair) -> Int { pair.right * pair.left_radix + pair.left }

proof fn days_stay_in_their_year(date: Date, day: Int) {
  require 0 <= day < year_size(date.year)

  spec found = time.date_of_epoch_day(time.epoch_day(first_of_year(date)) + day)
  claim found.year == date.year and day_in_year(found) == day

  last = Date { year: date.year, month: 12, day: 31 }
  prove day_in_year(last) == year_size(date.year) - 1
}

// The number that two bytes spell, or -1 if they aren't digits.
pub spec fn number_at(text: [u8], at: Int) -> Int {
  require 0 <= at <= text.size - 2

  if text[at].is_digit() and text[at + 1].is_digit() {
    10 * (text[at] - '0') + text[at + 1] - '0'
  } else {
    -1
  }
}

// Which texts are dates, byte by byte.
pub proof fn spelling(text: [u8]) {
  claim (time.parsed_date(text) is not none)
    == (text.size == 10
      and text[4] == '-'
      and text[7] == '-'
      and number_at(text, 0) >= 0
      and number_at(text, 2) >= 0
      and 1 <= number_at(text, 5) <= 12
      and 1
        <= number_at(text, 8)
        <= time.days_in_month(100 * number_at(text, 0) + number_at(text, 2), number_at(text, 5)))
  claim if time.parsed_date(text) is some(date) {
    date.year == 100 * number_at(text, 0) + number_at(text, 2)
      and date.month == number_at(text, 5)
      and date.day == number_at(text, 8)
  }
}
