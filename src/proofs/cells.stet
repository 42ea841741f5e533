// How proofs see a column's values, and why flipping bits in one leaves the others alone.
part of cells

// Counts from the low end, and is 0 outside the word.
pub spec fn byte_of(word: u64, n: Int) -> u8 {
  opaque

  claim if n < 0 or n >= 8 or word == 0 { result == 0 }

  if 0 <= n < 8 { u8((word >> (8 * n)) & 0xff) } else { 0 }
}

pub proof fn bytes_of(word: u64) {
  claim every n in 0..8 { byte_of(word, n) == (word >> (8 * n)) & 0xff }
}

pub proof fn loaded_bytes(bytes: [u8], at: Int) {
  require 0 <= at <= bytes.size - 8
  claim every n in 0..8 { byte_of(bytes.load_le64(at), n) == bytes[at + n] }
}

pub proof fn flipped_bytes(word: u64, change: u64) {
  claim every n in 0..8 {
    byte_of(word ^ change, n) == byte_of(word, n) ^ byte_of(change, n)
  }
}

pub proof fn quarters_are_pairs_of_bytes(word: u64, a: u16, b: u16, c: u16, d: u16) {
  require a == word & 0xffff,
    b == (word >> 16) & 0xffff,
    c == (word >> 32) & 0xffff,
    d == (word >> 48) & 0xffff
  claim a & 0xff == byte_of(word, 0) and a >> 8 == byte_of(word, 1)
  claim b & 0xff == byte_of(word, 2) and b >> 8 == byte_of(word, 3)
  claim c & 0xff == byte_of(word, 4) and c >> 8 == byte_of(word, 5)
  claim d & 0xff == byte_of(word, 6) and d >> 8 == byte_of(word, 7)
}

pub spec fn Cells.have_signs(self, window: [u8]) -> Bool {
  every k in 0..@spans.count {
    not has(@negatives, k) or window.get(@spans.starts[k]) == '-'
  }
}

// What the rewriter takes on trust from the scan and from `Rows.next`.
pub spec fn Cells.describe(self, window: [u8]) -> Bool {
  is_window(window)
    and @have_signs(window)
    and @spans.are_quoted(@strings, window)
    and every k in 0..@spans.count { not has(@nulls, k) or @spans.text(window, k) == "NULL" }
}

pub spec fn Spans.text(self, window: [u8], k: Lane) -> [u8] {
  if @end(k) <= window.size { window[@starts[k]..@end(k)] } else { [] }
}

pub spec fn Spans.are_apart(self) -> Bool {
  every k in 0..@count {
    @end(k) <= window_size and every j in 0..k { @end(j) <= @starts[k] }
  }
}

pub spec fn Spans.are_quoted(self, chosen: u64, window: [u8]) -> Bool {
  every k in 0..@count {
    not has(chosen, k)
      or (@sizes[k] >= 2 and window.get(@starts[k]) == '\'' and window.get(@end(k) - 1) == '\'')
  }
}

pub spec fn Spans.cover(self, at: Int) -> Bool {
  any k in 0..@count { @starts[k] <= at < @end(k) }
}

// Nothing has changed, apart from the values in the `chosen` lanes.
pub spec fn Spans.keep_all_but(self, chosen: u64, before: [u8], after: [u8]) -> Bool {
  after.size == before.size
    and (every at in 0..before.size { after[at] == before[at] or @cover(at) })
    and every k in 0..@count { has(chosen, k) or @text(after, k) == @text(before, k) }
}

// The bits that the first `count` lanes flip at an offset.
spec fn Spans.flips(self, reach: Int, changes: Words, count: Int, at: Int) -> u8 {
  if count <= 0 or count > lanes { return 0 }
  @flips(reach, changes, count - 1, at)
    ^ byte_of(changes[count - 1], at - @starts[count - 1] - reach)
}

pub spec fn Spans.have_flipped(
  self,
  reach: Int,
  changes: Words,
  before: [u8],
  after: [u8],
) -> Bool {
  opaque

  claim if result { after.size == before.size }

  after.size == before.size
    and every at in 0..before.size { after[at] == before[at] ^ @flips(reach, changes, @count, at) }
}

// Each lane's changes fall within its own value.
pub spec fn Spans.stay_within(self, values: Spans, reach: Int, changes: Words) -> Bool {
  @count == values.count and every k in 0..@count {
    every n in 0..8 {
      byte_of(changes[k], n) == 0 or values.starts[k] <= @starts[k] + reach + n < values.end(k)
    }
  }
}

proof fn only_one_lane_flips(
  spans: Spans,
  values: Spans,
  reach: Int,
  changes: Words,
  count: Int,
  at: Int,
) {
  require values.are_apart(), spans.stay_within(values, reach, changes), 0 <= count <= spans.count
  decreases count

  spec bits = spans.flips(reach, changes, count, at)
  claim bits == 0 or values.cover(at)
  claim every k in 0..spans.count {
    if values.starts[k] <= at < values.end(k) {
      bits == if k < count { byte_of(changes[k], at - spans.starts[k] - reach) } else { 0 }
    }
  }

  if count > 0 {
    only_one_lane_flips(spans, values, reach, changes, count - 1, at)
    last = byte_of(changes[count - 1], at - spans.starts[count - 1] - reach)
    prove last == 0 or values.starts[count - 1] <= at < values.end(count - 1)
  }
}

pub proof fn values_flip_alone(
  spans: Spans,
  values: Spans,
  reach: Int,
  changes: Words,
  before: [u8],
  after: [u8],
) {
  require values.are_apart(), spans.stay_within(values, reach, changes), before.size >= window_size
  require spans.have_flipped(reach, changes, before, after)
  claim every at in 0..before.size { after[at] == before[at] or values.cover(at) } by {
    only_one_lane_flips(spans, values, reach, changes, spans.count, at)
  }

  claim every k in 0..spans.count {
    every at in Int(values.starts[k])..values.end(k) {
      after[at] == before[at] ^ byte_of(changes[k], at - spans.starts[k] - reach)
    }
  } by {
    only_one_lane_flips(spans, values, reach, changes, spans.count, at)
  }
}

pub proof fn nothing_flips(spans: Spans, reach: Int, changes: Words, window: [u8]) {
  require every k in 0..lanes { changes[k] == 0 }
  claim spans.have_flipped(reach, changes, window, window)

  prove every at in 0..window.size { spans.flips(reach, changes, spans.count, at) == 0 } by {
    prove every count in 0..=lanes { spans.flips(reach, changes, count, at) == 0 }
  }
}
