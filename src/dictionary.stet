// Splits texts into words, and gives each its alias. Most words come up again and again, so one
// core's recent aliases are kept in a hash table. The other words wait until they can fill a sheet.
import arrays
import masks
import ./aliases
import ./cells { Spans, lanes }
import ./cipher { Key }
import ./lane_aliases
import ./marks
import ./sheet { Sheet }

const slot_bits = 15
const max_spelling = 16

// A value has to fit in one mask.
const max_value_size = 63
const max_words = lanes * (max_value_size + 1) / 2

// A word's bytes, followed by zeros. No word has a zero of its own.
type Spelling { low: u64 = 0, high: u64 = 0 }

// By a word's size, the bytes that belong to it.
const spelling_masks: [Spelling; max_spelling + 1] = arrays.filled_by(size => {
  bytes = List.filled_by(max_spelling, at => if at < size { u8(0xff) } else { 0 })
  Spelling { low: bytes.load_le64(0), high: bytes.load_le64(8) }
})

inline fn Spelling.of(text: [u8], start: Int, size: Int) -> Spelling {
  bytes = text[start..][..max_spelling]
  mask = spelling_masks[size]
  Spelling { low: bytes.load_le64(0) & mask.low, high: bytes.load_le64(8) & mask.high }
}

// Words that share a slot just take turns in it, so this needn't be a keyed hash.
inline fn Spelling.slot(self) -> Int {
  Int(((@low +% @high.rotate_left(29)) *% 0x9e37_79b9_7f4a_7c15) >> (64 - slot_bits))
}

// `change` has the bits that differ between the word and its alias.
type Entry { word: Spelling = Spelling {}, change: Spelling = Spelling {} }

// The words that are left of the value at `start`, as a bit for each of their bytes.
type Rest { start: Int = 0, bytes: u64 = 0 }

type Word { start: Int = 0, size: Int = 0, spelling: Spelling = Spelling {} }

pub type Dictionary {
  key: Key,
  entries: List<Entry> = List.filled(1 << slot_bits, Entry {}),
  rests: List<Rest> = List.filled(max_words + 1, Rest {}),
  words: List<Word> = List.filled(max_words + lanes, Word {}),
  waiting: Int = 0,  // how many of the first `words` are waiting for a sheet
}

pub fn Dictionary.new(key: Key) -> Dictionary { Dictionary { key } }

// Takes the values in the `wanted` lanes that are short enough, and returns which those are.
// Some of their words may not be written until `finish` is called.
pub fn Dictionary.write(
  edit self,
  edit text: [u8],
  spans: Spans,
  wanted: u64,
  edit scratch: Sheet,
) -> u64 {
  (short, end) = @split(text, spans, wanted)
  @waiting += write_known(@entries, edit @words[@waiting..end], edit text)
  while @waiting >= lanes { @learn(edit text, edit scratch) }
  short
}

pub fn Dictionary.finish(edit self, edit text: [u8], edit scratch: Sheet) {
  if @waiting > 0 { @learn(edit text, edit scratch) }
}

// Here a word may have punctuation from beyond ASCII inside it, which `aliases` sorts out.
inline fn word_bytes(block: [u8], size: Int) -> u64 {
  require block.size == 64, 0 <= size <= max_value_size

  symbols = masks.bitmask_x64(
    k => ((block[k] | 0x20) -% 'a' < 26) | (block[k] -% '0' < 10) | (block[k] >= 0x80)
  )
  escaped = marks.escaped_bytes(masks.bitmask_x64(k => block[k] == '\\'), 0).0
  symbols & ~escaped & ((u64(1) << size) - 1)
}

// Adds the short values' words after those that are waiting. Returns their lanes, and where they
// end.
//
// A branch on how many words a value has would be hard to predict. So each step takes one word from
// the front of a queue, and puts the rest of that value at the back.
simd fn Dictionary.split(edit self, text: [u8], spans: Spans, wanted: u64) -> (u64, Int) {
  short = masks.bitmask_x64(k => spans.sizes[k] <= max_value_size) & wanted
  entries = @entries[..]
  edit rests = @rests[..max_words + 1]
  edit words = @words[@waiting..][..max_words + 1]
  var queued: Size = 0, count: Size = 0
  cells.each_of(short, k => {
    start = spans.starts[k]
    bytes = word_bytes(text[start..][..64], spans.sizes[k])
    rests[queued] = Rest { start, bytes }
    queued += Int(bytes != 0)
  })

  while count < queued {
    Rest { start, bytes } = rests[count]
    carried = bytes +% (bytes & (0 -% bytes))  // The first word's bits become one bit after it.
    rests[queued] = Rest { start, bytes: bytes & carried }
    queued += Int(bytes & carried != 0)

    (from, to) = (bytes.trailing_zeros(), carried.trailing_zeros())
    spelling = Spelling.of(text, start + from, min(to - from, max_spelling))
    entries.prefetch(spelling.slot())
    words[count] = Word { start: start + from, size: to - from, spelling }
    count += 1
  }

  (short, @waiting + count)
}

// Moves the words that aren't in the table to the front, and returns how many those are.
simd fn write_known(entries: [Entry], edit words: [Word], edit text: [u8]) -> Int {
  require entries.size == 1 << slot_bits

  var unknown: Size = 0
  for index in 0..words.size {
    word = words[index]
    entry = entries[word.spelling.slot()]
    is_known = (entry.word.low ^ word.spelling.low) | (entry.word.high ^ word.spelling.high) == 0
    if_known = 0 -% u64(is_known)
    edit bytes = text[word.start..][..max_spelling]
    bytes.store_le64(0, bytes.load_le64(0) ^ (entry.change.low & if_known))
    bytes.store_le64(8, bytes.load_le64(8) ^ (entry.change.high & if_known))
    words[unknown] = word
    unknown += Int(not is_known)
  }

  unknown
}

// Works out the aliases of the last sheetful of waiting words.
fn Dictionary.learn(edit self, edit text: [u8], edit scratch: Sheet) {
  var spans = Spans { count: min(@waiting, lanes), starts: [0; lanes], sizes: [0; lanes] }
  @waiting -= spans.count
  words = @words[@waiting..@waiting + spans.count]
  for k, word in words { (spans.starts[k], spans.sizes[k]) = (word.start, word.size) }

  scratch.read(text, spans, spans.used())
  if scratch.held != 0 {
    lane_aliases.write(@key, edit scratch)
    scratch.write(edit text, spans)
  }

  cells.each_of(spans.used() & ~scratch.held, k => {
    aliases.write(@key, edit text[spans.starts[k]..spans.end(k)])
  })

  for word in words {
    // A spelling with no zero in it may be just the start of a longer word.
    if word.size >= max_spelling { continue }
    alias = Spelling.of(text, word.start, word.size)
    change = Spelling { low: alias.low ^ word.spelling.low, high: alias.high ^ word.spelling.high }
    @entries[word.spelling.slot()] = Entry { word: word.spelling, change }
  }
}
