// Checks dates, one in each lane, and remembers their substitutes, since a dump has far more dates
// than there are days.
import masks
import ./cells { Shorts, Spans, lanes }
import ./cipher { Key, Pair }
import ./dates

// A day of a year is coded as 32 × (month - 1) + day, in nine bits.
const day_bits = 9
const day_mask = (1 << day_bits) - 1
const codes_per_year = 12 * 32

// Years that are this far apart share their entries in a calendar.
const years = 128

// By the month's number. The 29th of February is left to `dates`.
const month_sizes: [u16; 16] = [0, 31, 28, 31, 30, 31, 30, 31, 31, 30, 31, 30, 31, 0, 0, 0]

// `valid` has the lanes that hold a date. `month` and `day` are the bytes of their digits.
pub type Days { pub readonly valid: u64, years: Shorts, codes: Shorts, month: Shorts, day: Shorts }

pub simd fn Days.read(window: [u8], spans: Spans) -> Days {
  // In pairs of bytes, a date is YY, YY, -M, M- and DD.
  [century, year, dash_month, month_dash] = cells.quarters(spans.load(window, 0))
  day = spans.load_pair(window, 8)
  var month: Shorts = [0; lanes]
  for k in 0..lanes { month[k] = (dash_month[k] >> 8) | (month_dash[k] <<% 8) }

  var valid = masks.bitmask_x64(
    k => (spans.sizes[k] == 10) & (dash_month[k] & 0xff == '-') & (month_dash[k] >> 8 == '-')
  )
  valid &= masks.bitmask_x64(k => non_digits(century[k]) | non_digits(year[k]) == 0)
  valid &= masks.bitmask_x64(k => non_digits(month[k]) | non_digits(day[k]) == 0)

  var whole_years: Shorts = [0; lanes], codes: Shorts = [0; lanes], last_days: Shorts = [0; lanes]
  for k in 0..lanes {
    whole_years[k] = 100 * two_digits(century[k]) + two_digits(year[k])
    codes[k] = 32 *% (two_digits(month[k]) -% 1) +% two_digits(day[k])
    last_days[k] = month_sizes[min(two_digits(month[k]), 15)]
  }

  valid &= masks.bitmask_x64(k => two_digits(day[k]) -% 1 < last_days[k])
  Days { valid: valid & spans.used(), years: whole_years, codes, month, day }
}

// Zero if both bytes are digits.
inline fn non_digits(bytes: u16) -> u16 {
  claim (result == 0) == ('0' <= bytes & 0xff <= '9' and '0' <= bytes >> 8 <= '9') by bits

  ((bytes ^ 0x3030) | ((bytes ^ 0x3030) +% 0x0606)) & 0xf0f0
}

inline fn two_digits(bytes: u16) -> u16 { 10 * (bytes & 15) + ((bytes >> 8) & 15) }

// One group's substitutes. An entry has a substitute's code, and above that the era of the year
// that it's for. No era is 0, so that's an empty entry.
pub type Calendar { key: Key, salt: u64, entries: List<u16> }

pub fn Calendar.new(key: Key, salt: u64) -> Calendar {
  Calendar { key, salt, entries: List.filled(years * codes_per_year + day_mask, 0) }
}

inline fn era(year: u16) -> u16 { year / years + 1 }

// Writes the substitutes that `dates` would.
pub simd fn Calendar.substitute(edit self, days: Days, spans: Spans, edit window: [u8]) {
  var indexes: Shorts = [0; lanes]
  for k in 0..lanes {
    indexes[k] = days.years[k] % years * codes_per_year + (days.codes[k] & day_mask)
  }

  found = cells.look_up(@entries, indexes)
  known = masks.bitmask_x64(k => found[k] >> day_bits == era(days.years[k])) & days.valid

  // These are the changes to YY, -M, M- and DD.
  var changes = [[u16(0); lanes]; 4]
  for k in 0..lanes {
    code = found[k] & day_mask
    month = if cells.has(known, k) { days.month[k] ^ digit_bytes(code / 32 + 1) } else { 0 }
    (changes[1][k], changes[2][k]) = (month <<% 8, month >> 8)
    changes[3][k] = if cells.has(known, k) { days.day[k] ^ digit_bytes(code % 32) } else { 0 }
  }

  spans.flip(edit window, 2, cells.join_quarters(changes))
  if known != days.valid {
    @learn(days.valid & ~known, days, indexes, spans, edit window)
  }
}

inline fn digit_bytes(number: u16) -> u16 { ('0' + number / 10) | (('0' + number % 10) << 8) }

fn Calendar.learn(
  edit self,
  unknown: u64,
  days: Days,
  indexes: Shorts,
  spans: Spans,
  edit window: [u8],
) {
  var pairs = List<Pair>(), next = 0
  cells.each_of(
    unknown,
    k => pairs.push(dates.to_pair(@salt, window[spans.starts[k]..spans.end(k)])),
  )
  cipher.permute_all(@key, edit pairs)
  cells.each_of(unknown, k => {
    edit value = window[spans.starts[k]..spans.end(k)]
    dates.write(pairs[next], edit value)
    next += 1
    code = 32 * (two_digits(value.load_le16(5)) - 1) + two_digits(value.load_le16(8))
    @entries[indexes[k]] = (era(days.years[k]) << day_bits) | code
  })
}
