// What `aliases` does to one word, for all the words on a sheet.
import ./aliases
import ./cells { lanes }
import ./cipher { Key, LaneDraws }
import ./lane_identifiers
import ./sheet { Row, Sheet }

// One of the lists in `aliases`, as a table that a shuffle can look up.
type Choices { count: u8, letters: [u8; 32] }

fn Choices.of(list: Str) -> Choices {
  var letters = [list[0]; 32]
  letters[..list.size].copy_from(list)
  Choices { count: u8(list.size), letters }
}

const vowels = Choices.of(aliases.vowels)
const initials = Choices.of(aliases.initials)
const middles = Choices.of(aliases.middles)
const finals = Choices.of(aliases.finals)
const cluster_ends = Choices.of(aliases.cluster_ends)

// What decides which list a letter comes from. `previous` is 0 for a word's first letter.
type Context { previous: u8, is_last: Bool, is_cluster: Bool }

// Looks something up in all the lists, and keeps the right one's answer.
inline fn Context.choose(self, look_up: fn(Choices) -> u8) -> u8 {
  (vowel, initial, middle) = (look_up(vowels), look_up(initials), look_up(middles))
  (final, cluster_end) = (look_up(finals), look_up(cluster_ends))
  after_vowel = if @is_last { final } else { middle }
  after_consonant = if @is_cluster { cluster_end } else { vowel }
  later = if aliases.is_vowel(@previous) { after_vowel } else { after_consonant }
  if @previous == 0 { initial } else { later }
}

// Each value has to be one word, with nothing around it.
pub simd fn write(key: Key, edit words: Sheet) {
  proved require every k in 0..lanes { words.is_sound(k, 0) }

  var draws = LaneDraws.new(key, lane_identifiers.digest(key, aliases.salt, words, [0; lanes]))
  var previous: Row = [0; lanes], before_previous: Row = [0; lanes]
  for at in 0..words.width {
    next_radix: Row = if at + 1 < words.width { words.rows[at + 1].radix } else { [1; lanes] }
    edit row = words.rows[at]

    var odds: Row = [1; lanes], any_odds: u8 = 1
    for k in 0..lanes {
      may_cluster = (row.radix[k] == 26)
        & (next_radix[k] > 1)
        & aliases.is_vowel(before_previous[k])
        & aliases.begins_cluster(previous[k])
      odds[k] = if may_cluster { aliases.cluster_odds } else { 1 }
      any_odds = max(any_odds, odds[k])
    }

    luck: Row = if any_odds > 1 { draws.below(odds) } else { [0; lanes] }
    lowest_digit = u8(at == 0)
    var radixes: Row = [1; lanes]
    for k in 0..lanes {
      context = context_of(previous[k], next_radix[k], odds[k], luck[k])
      letter_count = context.choose(choices => choices.count)
      digit_count = if row.radix[k] == 10 { 10 - lowest_digit } else { 1 }
      radixes[k] = if row.radix[k] == 26 { letter_count } else { digit_count }
    }

    drawn = draws.below(radixes)
    for k in 0..lanes {
      context = context_of(previous[k], next_radix[k], odds[k], luck[k])
      letter = context.choose(choices => choices.letters[drawn[k] & 31])
      is_letter = row.radix[k] == 26
      digit = if row.radix[k] == 10 { drawn[k] + lowest_digit } else { 0 }
      row.digit[k] = if is_letter { letter - 'a' } else { digit }
      before_previous[k] = if is_letter { previous[k] } else { before_previous[k] }
      previous[k] = if is_letter { letter } else { previous[k] }
    }
  }
}

inline fn context_of(previous: u8, next_radix: u8, odds: u8, luck: u8) -> Context {
  Context { previous, is_last: next_radix == 1, is_cluster: (odds > 1) & (luck == 0) }
}
