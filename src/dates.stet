// Substitutes dates, one to one, by other days of the same year.
part proofs/dates

import time { Date }
import ./cipher { Key, Pair }

// The days of a year fill a pair exactly, since 365 is 5 × 73 and 366 is 6 × 61.
pub spec fn pair_of(salt: u64, date: Date) -> Pair {
  opaque

  claim day_of(result) == day_in_year(date)
  claim result.left_radix * result.right_radix == year_size(date.year)

  (day, tweak) = (u32(day_in_year(date)), salt ^ u64(date.year))
  if year_size(date.year) == 366 {
    Pair { left: day % 6, left_radix: 6, right: day / 6, right_radix: 61, tweak }
  } else {
    Pair { left: day % 5, left_radix: 5, right: day / 5, right_radix: 73, tweak }
  }
}

// The day of the original's year that a pair stands for.
pub spec fn date_for(pair: Pair, original: Date) -> Date {
  time.date_of_epoch_day(time.epoch_day(first_of_year(original)) + day_of(pair))
}

// What every way of substituting a date has to give.
pub spec fn substitute(key: Key, salt: u64, date: Date) -> Date {
  opaque

  date_for(cipher.permute(key, pair_of(salt, date)), date)
}

pub spec fn is_substitute(key: Key, salt: u64, original: [u8], made_up: [u8]) -> Bool {
  time.parsed_date(original) is some(date)
    and time.parsed_date(made_up) == substitute(key, salt, date)
}

pub spec fn is_permuted(key: Key, salt: u64, original: [u8], permuted: Pair) -> Bool {
  time.parsed_date(original) is some(date) and permuted == cipher.permute(key, pair_of(salt, date))
}

pub proof fn a_date_keeps_its_year(key: Key, salt: u64, date: Date) {
  claim substitute(key, salt, date).year == date.year
  claim pair_of(salt, substitute(key, salt, date)) == cipher.permute(key, pair_of(salt, date))

  days_stay_in_their_year(date, day_of(cipher.permute(key, pair_of(salt, date))))
}

pub proof fn different_dates_never_collide(key: Key, salt: u64, a: Date, b: Date) {
  require a != b
  claim substitute(key, salt, a) != substitute(key, salt, b)

  a_date_keeps_its_year(key, salt, a)
  a_date_keeps_its_year(key, salt, b)

  // Two days of one year have different pairs, which the cipher keeps apart.
  if a.year == b.year {
    cipher.different_pairs_never_collide(key, pair_of(salt, a), pair_of(salt, b), cipher.rounds)
  }
}

pub fn to_pair(salt: u64, value: [u8]) -> Pair {
  claim time.parsed_date(value) is some(original) and result == pair_of(salt, original)

  date = parse(value)
  day = u32(time.days_between(first_of_year(date), date))
  is_leap = time.days_in_month(date.year, 2) == 29
  tweak = salt ^ u64(date.year)
  if is_leap {
    Pair { left: day % 6, left_radix: 6, right: day / 6, right_radix: 61, tweak }
  } else {
    Pair { left: day % 5, left_radix: 5, right: day / 5, right_radix: 73, tweak }
  }
}

// Overwrites a date with its substitute. `permuted` is what its own pair was permuted to.
pub fn write(permuted: Pair, edit value: [u8]) {
  claim if time.parsed_date(old value) is some(original)
      and date_for(permuted, original).year == original.year {
    time.parsed_date(value) == date_for(permuted, original)
  }

  day = Int(permuted.right) * permuted.left_radix + permuted.left
  date = Date.from_day_number(first_of_year(parse(value)).day_number() + day)
  write_month_and_day(date, edit value)
}

fn write_month_and_day(date: Date, edit value: [u8]) {
  claim if time.parsed_date(old value)?.year == date.year { time.parsed_date(value) == date }

  write_two_digits(date.month, edit value[5..7])
  write_two_digits(date.day, edit value[8..10])
}

fn parse(value: [u8]) -> Date {
  Date.parse(value) else panic("a date has already been checked")
}

fn first_of_year(date: Date) -> Date { Date { year: date.year, month: 1, day: 1 } }

fn write_two_digits(number: Int, edit target: [u8]) {
  target.copy_from(['0' + u8(number / 10), '0' + u8(number % 10)])
}
