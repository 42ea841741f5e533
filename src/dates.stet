// Substitutes dates, one to one, by other days of the same year.
import time { Date }
import ./cipher { Pair }

// The days of a year fill a pair exactly, since 365 is 5 × 73 and 366 is 6 × 61.
pub fn to_pair(salt: u64, value: [u8]) -> Pair {
  date = parse(value)
  day = u32(time.days_between(first_of_year(date), date))
  is_leap = time.days_in_month(date.year, 2) == 29
  tweak = salt ^ u64(date.year)
  if is_leap {
    Pair { left: day % 6, left_radix: 6, right: day / 6, right_radix: 61, tweak }
  } else {
    Pair { left: day % 5, left_radix: 5, right: day / 5, right_radix: 73, tweak }
  }
}

// Overwrites a date with its substitute. `permuted` is what its own pair was permuted to.
pub fn write(permuted: Pair, edit value: [u8]) {
  day = Int(permuted.right) * permuted.left_radix + permuted.left
  date = Date.from_day_number(first_of_year(parse(value)).day_number() + day)
  write_two_digits(date.month, edit value[5..7])
  write_two_digits(date.day, edit value[8..10])
}

fn parse(value: [u8]) -> Date {
  Date.parse(value) else panic("a date has already been checked")
}

fn first_of_year(date: Date) -> Date { Date { year: date.year, month: 1, day: 1 } }

fn write_two_digits(number: Int, edit target: [u8]) {
  target.copy_from(['0' + u8(number / 10), '0' + u8(number % 10)])
}
