// Checks dates, one in each lane, and remembers their substitutes, since a dump has far more dates
// than there are days.
part proofs/calendar

import masks
import time { Date }
import ./cells { Lane, Shorts, Spans, Words, byte_of, lanes }
import ./cipher { Key, Pair }
import ./dates

// A day of a year is coded as 32 × (month - 1) + day, in nine bits.
const day_bits = 9
const day_mask = (1 << day_bits) - 1
const codes_per_year = 12 * 32

// Years that are this far apart share their entries in a calendar.
const years = 128

// By the month's number. The 29th of February is left to `dates`.
const month_sizes: [u16; 16] = [0, 31, 28, 31, 30, 31, 30, 31, 31, 30, 31, 30, 31, 0, 0, 0]

// `valid` has the lanes that hold a date. `month` and `day` are the bytes of their digits.
pub type Days { pub readonly valid: u64, years: Shorts, codes: Shorts, month: Shorts, day: Shorts }

pub spec fn Days.are_in(self, window: [u8], spans: Spans, chosen: u64) -> Bool {
  every k in 0..lanes {
    if cells.has(chosen, k) { k < spans.count and @describe(k, spans.text(window, k)) }
  }
}

pub simd fn Days.read(window: [u8], spans: Spans) -> Days {
  claim result.are_in(window, spans, result.valid)

  // In pairs of bytes, a date is YY, YY, -M, M- and DD.
  words = spans.load(window, 0)
  [century, year, dash_month, month_dash] = cells.quarters(words)
  day = spans.load_pair(window, 8)
  var month: Shorts = [0; lanes]
  for k in 0..lanes { month[k] = (dash_month[k] >> 8) | (month_dash[k] <<% 8) }

  prove every k in 0..lanes {
    century[k] == words[k] & 0xffff and year[k] == (words[k] >> 16) & 0xffff
  }

  var valid = masks.bitmask_x64(
    k => (spans.sizes[k] == 10) & (dash_month[k] & 0xff == '-') & (month_dash[k] >> 8 == '-')
  )
  valid &= masks.bitmask_x64(k => non_digits(century[k]) | non_digits(year[k]) == 0)
  valid &= masks.bitmask_x64(k => non_digits(month[k]) | non_digits(day[k]) == 0)

  var whole_years: Shorts = [0; lanes], codes: Shorts = [0; lanes], last_days: Shorts = [0; lanes]
  for k in 0..lanes {
    whole_years[k] = 100 * two_digits(century[k]) + two_digits(year[k])
    codes[k] = 32 *% (two_digits(month[k]) -% 1) +% two_digits(day[k])
    last_days[k] = month_sizes[min(two_digits(month[k]), 15)]
  }

  valid &= masks.bitmask_x64(k => two_digits(day[k]) -% 1 < last_days[k])
  days = Days { valid: valid & spans.used(), years: whole_years, codes, month, day }
  prove every k in 0..lanes {
    not cells.has(days.valid, k) or (k < spans.count and cells.has(valid, k))
  }

  prove every k in 0..lanes {
    not cells.has(valid, k)
      or (spans.sizes[k] == 10 and dash_month[k] & 0xff == '-' and month_dash[k] >> 8 == '-')
  }

  prove every k in 0..lanes {
    not cells.has(valid, k) or non_digits(month[k]) | non_digits(day[k]) == 0
  }

  prove every k in 0..lanes {
    if cells.has(days.valid, k) { k < spans.count and days.describe(k, spans.text(window, k)) }
  } by {
    lane_is_read(
      days,
      k,
      spans.text(window, k),
      words[k],
      century[k],
      year[k],
      dash_month[k],
      month_dash[k],
    )
  }

  days
}

// Zero if both bytes are digits.
inline fn non_digits(bytes: u16) -> u16 {
  claim (result == 0) == ('0' <= bytes & 0xff <= '9' and '0' <= bytes >> 8 <= '9') by bits

  ((bytes ^ 0x3030) | ((bytes ^ 0x3030) +% 0x0606)) & 0xf0f0
}

inline fn two_digits(bytes: u16) -> u16 { 10 * (bytes & 15) + ((bytes >> 8) & 15) }

// One group's substitutes. An entry has a substitute's code, and above that the era of the year
// that it's for. No era is 0, so that's an empty entry.
pub type Calendar { pub readonly key: Key, pub readonly salt: u64, entries: List<u16> }
  claim are_right(@entries, @key, @salt)

pub fn Calendar.new(key: Key, salt: u64) -> Calendar {
  Calendar { key, salt, entries: List.filled(years * codes_per_year + day_mask, 0) }
}

inline fn era(year: u16) -> u16 { year / years + 1 }

inline fn index(year: u16, code: u16) -> u16 { year % years * codes_per_year + (code & day_mask) }

// The chosen lanes have got their substitutes, and nothing else has changed.
pub spec fn are_substituted(
  key: Key,
  salt: u64,
  spans: Spans,
  chosen: u64,
  before: [u8],
  after: [u8],
) -> Bool {
  spans.keep_all_but(chosen, before, after) and every k in 0..spans.count {
    if cells.has(chosen, k) {
      dates.is_substitute(key, salt, spans.text(before, k), spans.text(after, k))
    }
  }
}

pub simd fn Calendar.substitute(edit self, days: Days, spans: Spans, edit window: [u8]) {
  proved require spans.are_apart(), days.are_in(window, spans, days.valid)
  claim @key == old @key and @salt == old @salt
  claim are_substituted(@key, @salt, spans, days.valid, old window, window)

  var indexes: Shorts = [0; lanes]
  for k in 0..lanes { indexes[k] = index(days.years[k], days.codes[k]) }

  found = cells.look_up(@entries, indexes)
  known = masks.bitmask_x64(k => found[k] >> day_bits == era(days.years[k])) & days.valid
  prove every k in 0..lanes {
    if cells.has(known, k) and time.parsed_date(spans.text(window, k)) is some(date) {
      indexes[k] == index_of(date) and found[k] == entry_for(@key, @salt, date)
    }
  }

  changes = days.changes(known, found)
  spans.flip(edit window, 2, changes)
  proof known_days_are_written(@key, @salt, days, spans, known, found, changes, old window, window)
  if known != days.valid { @learn(days.valid & ~known, spans, edit window) }
}

// Returns the changes to YY, -M, M- and DD that give the `known` lanes their entries' days.
inline fn Days.changes(self, known: u64, entries: Shorts) -> Words {
  claim every k in 0..lanes {
    if cells.has(known, k) {
      @changes_to(k, entries[k] & day_mask, result[k])
    } else {
      result[k] == 0
    }
  }

  var changes = [[u16(0); lanes]; 4]
  for k in 0..lanes {
    code = entries[k] & day_mask
    month = if cells.has(known, k) { @month[k] ^ digit_bytes(code / 32 + 1) } else { 0 }
    (changes[1][k], changes[2][k]) = (month <<% 8, month >> 8)
    changes[3][k] = if cells.has(known, k) { @day[k] ^ digit_bytes(code % 32) } else { 0 }
  }

  cells.join_quarters(changes)
}

inline fn digit_bytes(number: u16) -> u16 { ('0' + number / 10) | (('0' + number % 10) << 8) }

fn Calendar.learn(edit self, unknown: u64, spans: Spans, edit window: [u8]) {
  proved require spans.are_apart(), cells.is_window(window)
  proved require every k in spans.count..lanes { not cells.has(unknown, k) }
  claim @key == old @key and @salt == old @salt
  claim are_substituted(@key, @salt, spans, unknown, old window, window)

  chosen = cells.list_of(unknown)
  var pairs = chosen.map(k => dates.to_pair(@salt, window[spans.starts[k]..spans.end(k)]))
  cipher.permute_all(@key, edit pairs)
  prove every n, k in chosen {
    k < spans.count and dates.is_permuted(@key, @salt, spans.text(window, k), pairs[n])
  }

  for n, k in chosen {
    invariant @key == old @key and @salt == old @salt and are_right(@entries, @key, @salt)
    invariant every at in 0..window.size { window[at] == (old window)[at] or spans.cover(at) }
    invariant every j in 0..spans.count {
      (before, after) = (spans.text(old window, j), spans.text(window, j))
      if chosen[..n].has(j) {
        dates.is_substitute(@key, @salt, before, after)
      } else {
        after == before
      }
    }

    spec earlier = window
    prove not chosen[..n].has(k)
    @learn_one(pairs[n], edit window[spans.starts[k]..spans.end(k)])
    prove every j in 0..spans.count { j == k or spans.text(window, j) == spans.text(earlier, j) }
  }
}

fn Calendar.learn_one(edit self, permuted: Pair, edit value: [u8]) {
  proved require dates.is_permuted(@key, @salt, value, permuted)
  claim @key == old @key
    and @salt == old @salt
    and dates.is_substitute(@key, @salt, old value, value)

  spec date = time.parsed_date(value) else Date { year: 0, month: 1, day: 1 }
  proof {
    dates.a_date_keeps_its_year(@key, @salt, date)
    unfold dates.substitute(@key, @salt, date)
  }

  (year, code) = year_and_code(value)
  dates.write(permuted, edit value)
  proof { learning_is_right(@entries, @key, @salt, date) }

  @entries[index(year, code)] = (era(year) << day_bits) | year_and_code(value).1
}

fn year_and_code(value: [u8]) -> (u16, u16) {
  claim if time.parsed_date(value) is some(date) {
    result.0 == date.year and result.1 == code_of(date)
  }

  year = 100 * two_digits(value.load_le16(0)) + two_digits(value.load_le16(2))
  (year, 32 * (two_digits(value.load_le16(5)) - 1) + two_digits(value.load_le16(8)))
}
