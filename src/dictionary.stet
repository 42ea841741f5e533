// Splits texts into words, and gives each its alias. Most words come up again and again, so one
// core's recent aliases are kept in a hash table. The other words wait until they can fill a sheet.
import masks
import ./aliases
import ./cells { LaneCount, Shorts, Spans, Words, lanes }
import ./cipher { Key }
import ./lane_aliases
import ./marks
import ./sheet { Sheet }

const slot_bits = 15

// An entry that has just been used outlasts this many newcomers, so that rare words seldom push out
// common ones.
const full_credit: u8 = 3

const max_spelling = 16

// A value has to fit in one mask.
const max_value_size = 63
const max_words = lanes * (max_value_size + 1) / 2

type Slot = u16 where it < 1 << slot_bits

// A word's bytes, followed by zeros. No word has a zero of its own.
type Spelling { low: u64 = 0, high: u64 = 0 }

// By a word's size, the bytes that belong to it.
const spelling_masks: List<Spelling> = List.filled_by(max_spelling + 1, size => {
  bytes = List.filled_by(max_spelling, at => if at < size { u8(0xff) } else { 0 })
  Spelling { low: bytes.load_le64(0), high: bytes.load_le64(8) }
})

inline fn Spelling.of(bytes: [u8], size: Int) -> Spelling {
  mask = spelling_masks[size]
  Spelling { low: bytes.load_le64(0) & mask.low, high: bytes.load_le64(8) & mask.high }
}

inline fn Spelling.flip(self, edit bytes: [u8]) {
  bytes.store_le64(0, bytes.load_le64(0) ^ @low)
  bytes.store_le64(8, bytes.load_le64(8) ^ @high)
}

// Words that share a slot just take turns in it, so this needn't be a keyed hash.
inline fn Spelling.slot(self) -> Slot {
  u16(((@low +% @high.rotate_left(29)) *% 0x9e37_79b9_7f4a_7c15) >> (64 - slot_bits))
}

// `change` has the bits that differ between the word and its alias.
type Entry { word: Spelling = Spelling {}, change: Spelling = Spelling {} }

// The words that are left of the value at `start`, as a bit for each of their bytes.
type Rest { start: u16 = 0, bytes: u64 = 0 }

// A word in a window.
type Word { spelling: Spelling = Spelling {}, slot: Slot = 0, start: u16 = 0, size: u8 = 0 }

// A word that wasn't in the table, and where it starts in the whole text.
type Waiting { word: Word, start: Int }

pub type Dictionary {
  key: Key,
  entries: List<Entry> = List.filled(1 << slot_bits, Entry {}),
  credits: List<u8> = List.filled(1 << slot_bits, 0),
  waiting: List<Waiting> = [],

  // Room for the work on one column's cells.
  rests: List<Rest> = List.filled(max_words + 1, Rest {}),
  words: List<Word> = List.filled(max_words + 1, Word {}),
  unknown: List<u16> = List.filled(max_words, 0),
}

pub fn Dictionary.new(key: Key) -> Dictionary { Dictionary { key } }

// Takes the values in the `wanted` lanes that are short enough, and returns which those are.
// Some of their words may not be written until `catch_up` is called.
pub fn Dictionary.write(
  edit self,
  edit window: [u8],
  window_start: Int,
  spans: Spans,
  wanted: u64,
) -> u64 {
  (short, queued) = queue_values(window, spans, wanted, edit @rests)
  count = split(window, @entries, queued, edit @rests, edit @words)
  unknown_count =
    write_known(@entries, edit @credits, @words[..count], edit window, edit @unknown[..count])
  for index in @unknown[..unknown_count] {
    @waiting.push(Waiting { word: @words[index], start: window_start + @words[index].start })
  }

  short
}

pub spec fn Dictionary.waiting_count(self) -> Int { @waiting.size }

// Writes the aliases of the waiting words, as long as there are at least `min_count`.
pub fn Dictionary.catch_up(edit self, edit text: [u8], edit scratch: Sheet, min_count: LaneCount) {
  claim @waiting_count() < min_count

  while @waiting.size >= min_count {
    first = max(@waiting.size - lanes, 0)
    learn(@key, @waiting[first..], edit @entries, edit @credits, edit text, edit scratch)
    @waiting.truncate(first)
  }
}

// Here a word may have punctuation from beyond ASCII inside it, which `aliases` sorts out.
inline fn word_bytes(window: [u8], start: u16, size: Int) -> u64 {
  require cells.is_window(window)
  require 0 <= size <= max_value_size

  var block = [u8(0); 64], as_letters = [u8(0); 64]
  for k in 0..64 { block[k] = window[start + k] }
  for k in 0..64 { as_letters[k] = (block[k] | 0x20) -% 'a' }
  symbols =
    masks.bitmask_x64(k => (as_letters[k] < 26) | (block[k] -% '0' < 10) | (block[k] >= 0x80))
  escaped = marks.escaped_bytes(masks.bitmask_x64(k => block[k] == '\\'), 0).0
  symbols & ~escaped & ((u64(1) << size) - 1)
}

// Returns the lanes that are short enough, and how many of them have words.
simd fn queue_values(window: [u8], spans: Spans, wanted: u64, edit rests: [Rest]) -> (u64, Size) {
  require cells.is_window(window)

  short = masks.bitmask_x64(k => spans.sizes[k] <= max_value_size) & wanted
  var queued: Size = 0
  cells.each_of(short, k => {
    bytes = word_bytes(window, spans.starts[k], spans.sizes[k])
    rests[queued] = Rest { start: spans.starts[k], bytes }
    queued += Int(bytes != 0)
  })

  (short, queued)
}

// Lists the queued values' words, and returns how many there are.
//
// A branch on how many words a value has would be hard to predict. So each step takes one word from
// the front of the queue, and puts the rest of that value at the back.
simd fn split(
  window: [u8],
  entries: [Entry],
  values: Size,
  edit rests: [Rest],
  edit words: [Word],
) -> Size {
  require cells.is_window(window)
  require rests.size == words.size

  var queued = values, count: Size = 0
  while count < queued {
    Rest { start: value_start, bytes } = rests[count]
    carried = (bytes | (bytes -% 1)) +% 1  // The first word's bits become one bit after it.
    rests[queued] = Rest { start: value_start, bytes: bytes & carried }
    queued += Int(bytes & carried != 0)

    (from, to) = (bytes.trailing_zeros(), carried.trailing_zeros())
    (start, size) = (u16(value_start + from), u8(to - from))
    spelling = Spelling.of(window[start..], min(size, max_spelling))
    entries.prefetch(spelling.slot())
    words[count] = Word { spelling, slot: spelling.slot(), start, size }
    count += 1
  }

  count
}

// Lists the indexes of the words that aren't in the table, and returns how many those are.
simd fn write_known(
  entries: [Entry],
  edit credits: [u8],
  words: [Word],
  edit window: [u8],
  edit unknown: [u16],
) -> Int {
  require cells.is_window(window)
  require entries.size == 1 << slot_bits, credits.size == entries.size
  require unknown.size == words.size, words.size <= max_words

  var count: Size = 0
  for index, word in words {
    entry = entries[word.slot]
    is_known = (entry.word.low ^ word.spelling.low) | (entry.word.high ^ word.spelling.high) == 0
    if_known = 0 -% u64(is_known)
    change = Spelling { low: entry.change.low & if_known, high: entry.change.high & if_known }
    change.flip(edit window[word.start..])
    credits[word.slot] |= full_credit & u8.wrap(if_known)
    unknown[count] = u16(index)
    count += Int(not is_known)
  }

  count
}

fn learn(
  key: Key,
  waiting: [Waiting],
  edit entries: [Entry],
  edit credits: [u8],
  edit text: [u8],
  edit scratch: Sheet,
) {
  require 1 <= waiting.size <= lanes

  var sizes: Shorts = [0; lanes], halves: [Words; 2] = [[0; lanes]; 2], whole: u64 = 0
  for k, each in waiting {
    (sizes[k], halves[0][k], halves[1][k]) =
      (each.word.size, each.word.spelling.low, each.word.spelling.high)

    // A spelling with no zero in it may be just the start of a longer word.
    whole |= u64(each.word.size < max_spelling) << k
  }

  var changes: [Words; 2] = [[0; lanes]; 2]
  scratch.read(sizes, whole, reach => halves[reach / 8])
  if scratch.held != 0 {
    lane_aliases.write(key, edit scratch)
    scratch.write((reach, bits) => { changes[reach / 8] = bits })
  }

  for k, Waiting { word, start } in waiting {
    var change = Spelling { low: changes[0][k], high: changes[1][k] }
    if cells.has(scratch.held, k) {
      change.flip(edit text[start..][..max_spelling])
    } else {
      aliases.write(key, edit text[start..start + word.size])
      if not cells.has(whole, k) { continue }
      alias = Spelling.of(text[start..], word.size)
      change = Spelling {
        low: alias.low ^ word.spelling.low,
        high: alias.high ^ word.spelling.high,
      }
    }

    if credits[word.slot] > 0 {
      credits[word.slot] -= 1
    } else {
      entries[word.slot] = Entry { word: word.spelling, change }
    }
  }
}
