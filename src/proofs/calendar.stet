// Why the lanes read the right dates, and a calendar never remembers a wrong substitute.
part of calendar

spec fn code_of(date: Date) -> Int {
  claim 0 < result < codes_per_year and result / 32 + 1 == date.month and result % 32 == date.day

  32 * (date.month - 1) + date.day
}

spec fn index_of(date: Date) -> Int { date.year % years * codes_per_year + code_of(date) }

spec fn entry_for(key: Key, salt: u64, date: Date) -> Int {
  opaque

  claim 0 <= result <= u16.max_value() and result / (1 << day_bits) == date.year / years + 1

  (date.year / years + 1) * (1 << day_bits) + code_of(dates.substitute(key, salt, date))
}

// An entry that's marked with a date's era is right for that date.
spec fn are_right(entries: [u16], key: Key, salt: u64) -> Bool {
  entries.size >= years * codes_per_year and every date: Date {
    entry = entries[index_of(date)]
    entry >> day_bits != date.year / years + 1 or entry == entry_for(key, salt, date)
  }
}

proof fn learning_is_right(entries: [u16], key: Key, salt: u64, learned: Date) {
  require are_right(entries, key, salt)
  claim are_right(
    entries.with_item_at(index_of(learned), u16(entry_for(key, salt, learned))),
    key,
    salt,
  )
}

spec fn two_bytes(text: [u8], at: Int) -> Int {
  require 0 <= at <= text.size - 2

  text[at] + 256 * text[at + 1]
}

spec fn Days.describe(self, k: Lane, text: [u8]) -> Bool {
  opaque

  claim if result {
    text.size == 10
      and time.parsed_date(text) is some(date)
      and @years[k] == date.year
      and @codes[k] == code_of(date)
  }

  text.size == 10
    and time.parsed_date(text) is some(date)
    and @years[k] == date.year
    and @codes[k] == code_of(date)
    and @month[k] == two_bytes(text, 5)
    and @day[k] == two_bytes(text, 8)
}

proof fn pair_of_digits(text: [u8], at: Int, bytes: u16) {
  require 0 <= at <= text.size - 2, bytes == two_bytes(text, at)
  claim (non_digits(bytes) == 0) == (dates.number_at(text, at) >= 0)
  claim non_digits(bytes) != 0 or two_digits(bytes) == dates.number_at(text, at)
}

proof fn lane_is_read(
  days: Days,
  k: Lane,
  text: [u8],
  word: u64,
  century: u16,
  year: u16,
  dash_month: u16,
  month_dash: u16,
) {
  require text.size == 10, every n in 0..8 { byte_of(word, n) == text[n] }
  require century == word & 0xffff, year == (word >> 16) & 0xffff
  require dash_month == (word >> 32) & 0xffff, month_dash == (word >> 48) & 0xffff
  require days.month[k] == (dash_month >> 8) | (month_dash <<% 8), days.day[k] == two_bytes(text, 8)
  require dash_month & 0xff == '-', month_dash >> 8 == '-'
  require non_digits(century) | non_digits(year) == 0,
    non_digits(days.month[k]) | non_digits(days.day[k]) == 0

  spec month = two_digits(days.month[k])
  spec day = two_digits(days.day[k])

  require day -% 1 < month_sizes[min(month, 15)], days.codes[k] == 32 *% (month -% 1) +% day
  require days.years[k] == 100 * two_digits(century) + two_digits(year)

  claim days.describe(k, text)

  prove days.month[k] == (word >> 40) & 0xffff and (word >> 32) & 0xff == '-' and word >> 56 == '-'
  prove byte_of(word, 4) == '-' and byte_of(word, 7) == '-'
  pair_of_digits(text, 0, century)
  pair_of_digits(text, 2, year)
  pair_of_digits(text, 5, days.month[k])
  pair_of_digits(text, 8, days.day[k])
  prove 1 <= month <= 12 and 1 <= day <= time.days_in_month(days.years[k], month)

  dates.spelling(text)
}

// The bits to flip, from a date's third byte on, to give it another month and day.
spec fn Days.changes_to(self, k: Lane, code: u16, change: u64) -> Bool {
  code <= day_mask
    and change
      == (u64(@month[k] ^ digit_bytes(code / 32 + 1)) << 24)
        | (u64(@day[k] ^ digit_bytes(code % 32)) << 48)
}

proof fn lane_is_written(days: Days, k: Lane, date: Date, change: u64, before: [u8], after: [u8]) {
  require days.describe(k, before),
    days.years[k] == date.year,
    days.changes_to(k, u16(code_of(date)), change)
  require after.size == 10, every at in 0..10 { after[at] == before[at] ^ byte_of(change, at - 2) }
  claim time.parsed_date(after) == date

  (month, day) = (digit_bytes(u16(date.month)), digit_bytes(u16(date.day)))
  change_has_two_pairs(days.month[k], month, days.day[k], day, change)
  prove days.month[k] & 0xff == before[5] and days.month[k] >> 8 == before[6]
  prove days.day[k] & 0xff == before[8] and days.day[k] >> 8 == before[9]
  prove after[5] == month & 0xff
    and after[6] == month >> 8
    and after[8] == day & 0xff
    and after[9] == day >> 8
  prove dates.number_at(after, 5) == date.month and dates.number_at(after, 8) == date.day
  prove every at in 0..8 { at is 5 | 6 or after[at] == before[at] }
  dates.spelling(before)
  dates.spelling(after)
}

proof fn change_has_two_pairs(old_month: u16, month: u16, old_day: u16, day: u16, change: u64) {
  require change == (u64(old_month ^ month) << 24) | (u64(old_day ^ day) << 48)
  claim byte_of(change, 0) == 0
    and byte_of(change, 1) == 0
    and byte_of(change, 2) == 0
    and byte_of(change, 5) == 0
  claim u8(old_month & 0xff) ^ byte_of(change, 3) == month & 0xff
  claim u8(old_month >> 8) ^ byte_of(change, 4) == month >> 8
  claim u8(old_day & 0xff) ^ byte_of(change, 6) == day & 0xff
  claim u8(old_day >> 8) ^ byte_of(change, 7) == day >> 8
}

proof fn known_days_are_written(
  key: Key,
  salt: u64,
  days: Days,
  spans: Spans,
  known: u64,
  found: Shorts,
  changes: Words,
  before: [u8],
  after: [u8],
) {
  require spans.are_apart(), days.are_in(before, spans, known), before.size >= cells.window_size
  require spans.have_flipped(2, changes, before, after)
  require every k in 0..lanes {
    if cells.has(known, k) {
      days.changes_to(k, found[k] & day_mask, changes[k])
    } else {
      changes[k] == 0
    }
  }

  require every k in 0..lanes {
    if cells.has(known, k) and time.parsed_date(spans.text(before, k)) is some(date) {
      found[k] == entry_for(key, salt, date)
    }
  }

  claim are_substituted(key, salt, spans, known, before, after)

  cells.values_flip_alone(spans, spans, 2, changes, before, after)

  prove every k in 0..spans.count {
    if cells.has(known, k) {
      dates.is_substitute(key, salt, spans.text(before, k), spans.text(after, k))
    }
  } by {
    if time.parsed_date(spans.text(before, k)) is some(date) {
      unfold entry_for(key, salt, date)
      made_up = dates.substitute(key, salt, date)
      dates.a_date_keeps_its_year(key, salt, date)
      lane_is_written(days, k, made_up, changes[k], spans.text(before, k), spans.text(after, k))
    }
  }
}
