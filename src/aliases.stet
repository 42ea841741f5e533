// Replaces each word of a name or an address with a made-up one that can be pronounced.
//
// A word gets the same alias wherever it stands, so 'Ann' and 'ANN LEE' still match. There are
// fewer aliases than words, so two words can share one.
import ./cipher { Draws, Key }
import ./identifiers
import ./symbols

pub const salt: u64 = 0

// A letter that's repeated is drawn more often.
pub const vowels = "aaaeeeiioou"
pub const initials = "aabbcddefghjjkllmmmnoprrssttvw"
pub const middles = "bddgkllllmmnnnnrrrrssttv"
pub const finals = "dkllmnnnrrsstty"
pub const cluster_ends = "cddgkstt"

// One in this many of the possible clusters is made.
pub const cluster_odds: u8 = 3

pub fn write(key: Key, edit value: [u8]) {
  var at = 0
  while symbols.next(value, edit at) is some(first) {
    at = word_end(value, at)
    write_word(key, edit value[first.at..at])
  }
}

// A word is a run of symbols with nothing between them.
fn word_end(value: [u8], from: Int) -> Int {
  var end = from, at = from
  while symbols.next(value, edit at) is some(symbol) and symbol.at == end { end = at }
  end
}

fn write_word(key: Key, edit word: [u8]) {
  var draws = Draws.new(key, identifiers.digest(key, salt, word))
  var previous: u8? = none, follows_vowel = false, at = 0
  while symbols.next(word, edit at) is some(symbol) {
    if symbol.first is 'a' | 'A' {
      choices = next_letters(previous, follows_vowel, is_last: at == word.size, edit draws)
      letter = choices[draws.below(u32(choices.size))]
      symbol.write(letter - 'a', edit word)
      follows_vowel = previous is some(before) and is_vowel(before)
      previous = letter
    } else if symbol.first == '0' and symbol.at == 0 {
      symbol.write(1 + draws.below(9), edit word)  // A house number doesn't begin with 0.
    } else {
      symbol.write(draws.below(symbol.radix), edit word)
    }
  }
}

pub inline fn begins_cluster(letter: u8) -> Bool { letter is 'l' | 'n' | 'r' }

pub inline fn is_vowel(letter: u8) -> Bool { letter is 'a' | 'e' | 'i' | 'o' | 'u' }

// Vowels and consonants take turns, apart from the odd cluster such as the "nd" in "Landor".
// `follows_vowel` says whether the previous letter came after a vowel.
inline fn next_letters(
  previous: u8?,
  follows_vowel: Bool,
  is_last: Bool,
  edit draws: Draws,
) -> Str {
  letter = previous else return initials
  if is_vowel(letter) {
    return if is_last { finals } else { middles }
  }

  is_cluster =
    follows_vowel and not is_last and begins_cluster(letter) and draws.below(cluster_odds) == 0
  if is_cluster { cluster_ends } else { vowels }
}
