// Checks dates, one in each lane, and remembers their substitutes, since a dump has far more dates
// than there are days.
import masks
import ./cells { Spans, Words, lanes }
import ./cipher { Key, Pair }
import ./dates

// A day of a year is coded as 32 × (month - 1) + day, in nine bits.
const day_bits = 9
const day_mask = (1 << day_bits) - 1
const codes_per_year = 12 * 32

// Years that are this far apart share their entries in a calendar.
const years = 128

// For each month, two bits with its days beyond 28. The 29th of February is left to `dates`.
const extra_days: u64 = 0b11_10_11_10_11_11_10_11_10_11_00_11

// `valid` has the lanes that hold a date.
pub type Days { pub readonly valid: u64, years: [u16; lanes], codes: [u16; lanes] }

pub simd fn Days.read(window: [u8], spans: Spans) -> Days {
  (first_bytes, last_bytes) = (spans.load(window, 0), spans.load(window, 2))
  var packed = [u32(0); lanes]
  for k in 0..lanes {
    digits = first_bytes[k] ^ "0000-00-".bytes.load_le64(0)
    day_digits = (last_bytes[k] ^ cells.each_byte('0')) >> 48
    year = 100 * two_digits(digits) + two_digits(digits >> 16)
    (earlier_months, day) = (two_digits(digits >> 40) -% 1, two_digits(day_digits))
    is_valid = cells.are_below(digits, 0x01_0a0a_01_0a0a0a0a)
      & cells.are_below(day_digits, cells.each_byte(10))
      & (earlier_months < 12)
      & (day -% 1 < 28 + ((extra_days >> Int(2 * (earlier_months & 15))) & 3))
    packed[k] = u32.wrap(if is_valid { (year << 16) | (earlier_months <<% 5) | day } else { 0 })
  }

  var days = Days {
    valid: cells.lanes_where(k => packed[k] != 0)
      & masks.bitmask_x64(k => spans.sizes[k] == 10)
      & spans.used(),
    years: [0; lanes],
    codes: [0; lanes],
  }

  for k in 0..lanes {
    (days.years[k], days.codes[k]) = (u16(packed[k] >> 16), u16.wrap(packed[k]))
  }

  days
}

inline fn two_digits(bytes: u64) -> u64 { 10 * (bytes & 15) + ((bytes >> 8) & 15) }

// One group's substitutes. An entry has a substitute's code, and above that the era of the year
// that it's for. No era is 0, so that's an empty entry.
pub type Calendar { key: Key, salt: u64, entries: List<u16> }

pub fn Calendar.new(key: Key, salt: u64) -> Calendar {
  Calendar { key, salt, entries: List.filled(1 << 16, 0) }  // Any u16 is in range.
}

inline fn era(year: u16) -> u16 { year / years + 1 }

// Writes the substitutes that `dates` would.
pub simd fn Calendar.substitute(edit self, days: Days, spans: Spans, edit window: [u8]) {
  var indexes = [u16(0); lanes], found = [u16(0); lanes]
  for k in 0..lanes {
    indexes[k] = days.years[k] % years * codes_per_year + (days.codes[k] & day_mask)
  }

  entries = @entries[..1 << 16]
  for k in 0..lanes { found[k] = entries[indexes[k]] }
  known = masks.bitmask_x64(k => found[k] >> day_bits == era(days.years[k])) & days.valid

  var months = [u16(0); lanes], days_of_month = [u16(0); lanes], changes: Words = [0; lanes]
  for k in 0..lanes {
    before = days.codes[k]
    after = if cells.has(known, k) { found[k] & day_mask } else { before }
    months[k] = digit_bytes(before / 32 + 1) ^ digit_bytes(after / 32 + 1)
    days_of_month[k] = digit_bytes(before % 32) ^ digit_bytes(after % 32)
  }

  for k in 0..lanes {
    changes[k] = (u64(months[k]) << 24) | (u64(days_of_month[k]) << 48)
  }

  spans.flip(edit window, 2, changes)
  if known != days.valid {
    @learn(days.valid & ~known, days, indexes, spans, edit window)
  }
}

inline fn digit_bytes(number: u16) -> u16 { (number / 10) | ((number % 10) << 8) }

fn Calendar.learn(
  edit self,
  unknown: u64,
  days: Days,
  indexes: [u16; lanes],
  spans: Spans,
  edit window: [u8],
) {
  var pairs = List<Pair>(), next = 0
  cells.each_of(
    unknown,
    k => pairs.push(dates.to_pair(@salt, window[spans.starts[k]..spans.end(k)])),
  )
  cipher.permute_all(@key, edit pairs)
  cells.each_of(unknown, k => {
    edit value = window[spans.starts[k]..spans.end(k)]
    dates.write(pairs[next], edit value)
    next += 1
    code = 32 * (two_digits(value.load_le16(5)) - 1) + two_digits(value.load_le16(8))
    @entries[indexes[k]] = (era(days.years[k]) << day_bits) | u16(code)
  })
}
