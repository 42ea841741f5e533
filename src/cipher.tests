fn every_pair(left_radix: u32, right_radix: u32, tweak: u64) -> List<Pair> {
  List.filled_by(Int(left_radix) * right_radix, n => {
    Pair { left: u32(n) % left_radix, left_radix, right: u32(n) / left_radix, right_radix, tweak }
  })
}

fn permuted(passphrase: Str, take pairs: List<Pair>) -> List<Pair> {
  permute_all(Key.new(passphrase), edit pairs)
  pairs
}

test "the pairs in a range come out in another order, each once" {
  pairs = every_pair(each(1, 9, 26), each(10, 73), 5)
  shuffled = permuted("key", pairs)
  expect shuffled != pairs
  expect shuffled.sorted_by(pair => (pair.right, pair.left)) == pairs
}

test "the order depends on the key and on the tweak" {
  lefts = permuted("key", every_pair(10, 10, 1)).map(pair => pair.left)
  expect lefts != permuted("other", every_pair(10, 10, 1)).map(pair => pair.left)
  expect lefts != permuted("key", every_pair(10, 10, 2)).map(pair => pair.left)
}

test "every lane agrees with the plain permutation, up to the largest radix" (key: Key, n: u8) {
  var pairs = List.filled_by(n % (3 * lanes), i => {
    radix = u32.max_value() >> (i % 31)
    Pair { left: radix - 1, left_radix: radix, right: u32(i), right_radix: 200, tweak: u64(i) }
  })

  expected = pairs.map(pair => permute(key, pair))
  permute_all(key, edit pairs)
  expect pairs == expected
}

test "the lanes' hashes are std's SipHash" (key: Key, tweak: u64, round: u8, half: u32, word: u64) {
  [a, b, c, d] = half.le_bytes()
  expect key.hash_seed(tweak) == siphash.siphash13(key.bytes, tweak, [])
  expect key.hash_word(tweak, word) == siphash.siphash13(key.bytes, tweak, word.le_bytes())
  expect key.hash_half(tweak, round, half)
    == siphash.siphash13(key.bytes, tweak, [a, b, c, d, round])
}
