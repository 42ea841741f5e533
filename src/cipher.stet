// A keyed permutation of pairs of numbers in any two ranges, which is what keeps substitutes from
// colliding. It's a Feistel network with ten rounds, like FF1, with SipHash-1-3 in place of AES.
part proofs/cipher

import sha256
import siphash
import ./cells { Lane, LaneCount, Words, lanes }

pub const rounds = 10

pub type Key { bytes: [u8; 16] }

// Each tweak selects an unrelated permutation.
pub data Pair { left: u32, left_radix: u32, right: u32, right_radix: u32, tweak: u64 }
  where left < left_radix and right < right_radix

pub fn Key.new(passphrase: [u8]) -> Key {
  var bytes = [u8(0); 16]
  bytes.copy_from(sha256.sha256(passphrase)[..16])
  Key { bytes }
}

pub fn Key.hash(self, tweak: u64, message: [u8]) -> u64 {
  siphash.siphash13(@bytes, tweak, message)
}

// These three are `hash` of no bytes, of a word, and of a half and its round, in forms that can go
// in a lane.
inline fn Key.hash_seed(self, seed: u64) -> u64 {
  claim result == seed_hash(self, seed)

  SipState.new(self).absorb(seed).absorb(u64(8) << 56).finish()
}

pub inline fn Key.hash_word(self, tweak: u64, word: u64) -> u64 {
  claim result == word_hash(self, tweak, word)

  SipState.new(self).absorb(tweak).absorb(word).absorb(u64(16) << 56).finish()
}

inline fn Key.hash_half(self, tweak: u64, round: u8, half: u32) -> u64 {
  SipState.new(self).absorb(tweak).absorb(round_suffix(round) | u64(half)).finish()
}

// A stream of numbers that only the key and a seed decide.
pub type Draws { pub readonly key: Key, hash: u64, fraction: u64, used: u64 }

pub spec fn Draws.stream(self) -> Stream {
  Stream { next: seed_hash(@key, @hash), fraction: @fraction, used: @used }.refreshed(@key)
}

pub inline fn Draws.new(key: Key, seed: u64) -> Draws {
  claim result.key == key and result.stream() == Stream.new(key, seed)

  hash = key.hash_seed(seed)
  Draws { key, hash, fraction: hash, used: 1 }
}

// Each number is the next digit of a hash, read as a fraction. Its last digits would be biased, so
// a new hash is taken once half of the bits have been used.
pub inline fn Draws.below(edit self, radix: u32) -> u32 {
  claim @key == old @key and (result, @stream()) == (old self).stream().draw(@key, radix)

  if @used > u32.max_value() { self = Draws.new(@key, @hash) }
  drawn = u32(@fraction.mul_high(radix))
  @fraction = @fraction *% u64(radix)
  @used *= radix
  drawn
}

fn round_offset(key: Key, tweak: u64, round: u8, half: u32, radix: u32) -> u32 {
  require radix > 0
  claim result < radix

  u32(key.hash_half(tweak, round, half).mul_high(radix))
}

fn one_round(key: Key, pair: Pair, round: u8) -> Pair {
  sum = u64(pair.left) + round_offset(key, pair.tweak, round, pair.right, pair.left_radix)
  Pair {
    left: pair.right,
    left_radix: pair.right_radix,
    right: u32(if sum >= pair.left_radix { sum - pair.left_radix } else { sum }),
    right_radix: pair.left_radix,
    tweak: pair.tweak,
  }
}

// This defines the permutation. The program runs `Pairs.permute` and `RoundTables.permute`, which
// are proved to agree with it.
pub fn permute(key: Key, pair: Pair, round_count: u8 = rounds) -> Pair {
  // Only the numbers change. Each round swaps their ranges, so an even number restores them.
  claim result.tweak == pair.tweak
  claim (result.left_radix, result.right_radix)
    == if round_count % 2 == 0 {
      (pair.left_radix, pair.right_radix)
    } else {
      (pair.right_radix, pair.left_radix)
    }

  if round_count == 0 { return pair }
  one_round(key, permute(key, pair, round_count - 1), round_count - 1)
}

pub proof fn different_pairs_never_collide(key: Key, a: Pair, b: Pair, round_count: u8) {
  require a != b
  claim permute(key, a, round_count) != permute(key, b, round_count)

  if round_count > 0 { different_pairs_never_collide(key, a, b, round_count - 1) }
}

type SipState { v0: u64, v1: u64, v2: u64, v3: u64 }

inline fn SipState.new(key: Key) -> SipState {
  (low, high) = (key.bytes.load_le64(0), key.bytes.load_le64(8))
  SipState {
    v0: low ^ 0x736f_6d65_7073_6575,
    v1: high ^ 0x646f_7261_6e64_6f6d,
    v2: low ^ 0x6c79_6765_6e65_7261,
    v3: high ^ 0x7465_6462_7974_6573,
  }
}

// The steps of a mix that don't involve v3, which is where a word goes in.
inline fn SipState.begin_mix(self) -> SipState {
  sum = @v0 +% @v1
  SipState { ..self, v0: sum.rotate_left(32), v1: @v1.rotate_left(13) ^ sum }
}

inline fn SipState.end_mix(self) -> SipState {
  sum = @v2 +% @v3
  v3 = @v3.rotate_left(16) ^ sum
  (v0, v2) = (@v0 +% v3, sum +% @v1)
  SipState { v0, v1: @v1.rotate_left(17) ^ v2, v2: v2.rotate_left(32), v3: v3.rotate_left(21) ^ v0 }
}

inline fn SipState.mix(self) -> SipState { @begin_mix().end_mix() }

inline fn SipState.end_absorbing(self, word: u64) -> SipState {
  mixed = SipState { ..self, v3: @v3 ^ word }.end_mix()
  SipState { ..mixed, v0: mixed.v0 ^ word }
}

inline fn SipState.absorb(self, word: u64) -> SipState { @begin_mix().end_absorbing(word) }

inline fn SipState.finish(self) -> u64 {
  mixed = SipState { ..self, v2: @v2 ^ 0xff }.mix().mix().mix()
  mixed.v0 ^ mixed.v1 ^ mixed.v2 ^ mixed.v3
}

// This uses only the 32-bit products that vectors have.
inline fn scale(hash: u64, radix: u32) -> u64 {
  claim result == hash.mul_high(radix)

  ((hash >> 32) * u64(radix) + (((hash & 0xffff_ffff) * u64(radix)) >> 32)) >> 32
}

// SipHash's last word ends with the number of bytes: 8 of tweak, 4 of a half and the round.
inline fn round_suffix(round: u8) -> u64 { (u64(13) << 56) | (u64(round) << 32) }

// Fills a table with a round's offset for each half.
pub simd fn list_offsets(key: Key, tweak: u64, round: u8, radix: u16, edit table: [u16]) {
  claim every half in 0..min(table.size, 1 << 32) {
    table[half] == offset_for(key, tweak, round, u32(half), radix)
  }

  state = SipState.new(key).absorb(tweak)
  for half, edit offset in table {
    offset = u16(scale(state.absorb(round_suffix(round) | u64(half)).finish(), radix))
  }
}

// A Draws in each lane. `next` has the hash that each will need next, apart from the `stale` lanes.
pub type LaneDraws { pub readonly key: Key, next: Words, stale: u64, fraction: Words, used: Words }

pub spec fn LaneDraws.stream(self, k: Lane) -> Stream {
  opaque

  claim result.used <= u32.max_value()

  next = if cells.has(@stale, k) { seed_hash(@key, @next[k]) } else { @next[k] }
  Stream { next, fraction: @fraction[k], used: @used[k] }.refreshed(@key)
}

pub inline fn LaneDraws.new(key: Key, seeds: Words) -> LaneDraws {
  claim result.key == key and every k in 0..lanes { result.stream(k) == Stream.new(key, seeds[k]) }

  LaneDraws {
    key,
    next: seeds,
    stale: u64.max_value(),
    fraction: [0; lanes],
    used: [1 << 32; lanes],
  }
}

// A lane whose radix is 1 gets 0, and its later numbers are unaffected.
pub simd fn LaneDraws.below(edit self, radixes: [u8; lanes]) -> [u8; lanes] {
  claim @key == old @key
  claim every k in 0..lanes {
    (u32(result[k]), @stream(k)) == (old self).stream(k).draw(@key, radixes[k])
  } by {
    lane_draws(old self, self, k, radixes[k], result[k])
  }

  spent = cells.lanes_where(k => @used[k] > u32.max_value())
  if spent & @stale != 0 {
    keyed = SipState.new(@key)
    for k in 0..lanes {
      invariant every j in 0..lanes {
        @next[j]
          == if j < k and cells.has(@stale, j) {
            seed_hash(@key, (old @next)[j])
          } else {
            (old @next)[j]
          }
      }

      hash = keyed.absorb(@next[k]).absorb(u64(8) << 56).finish()
      prove hash == seed_hash(@key, @next[k])
      @next[k] = if cells.has(@stale, k) { hash } else { @next[k] }
    }

    @stale = 0
  }

  @stale |= spent
  var drawn: Words = [0; lanes], narrow = [u8(0); lanes]
  for k in 0..lanes {
    is_spent = @used[k] > u32.max_value()
    fraction = if is_spent { @next[k] } else { @fraction[k] }
    low = (fraction & 0xffff_ffff) * radixes[k]
    high = (fraction >> 32) * radixes[k] + (low >> 32)
    drawn[k] = high >> 32
    @fraction[k] = (high <<% 32) | (low & 0xffff_ffff)
    @used[k] = (if is_spent { 1 } else { @used[k] & 0xffff_ffff }) * radixes[k]
  }

  prove every k in 0..lanes {
    is_spent = (old @used)[k] > u32.max_value()
    is_product(
      if is_spent { @next[k] } else { (old @fraction)[k] },
      radixes[k],
      drawn[k],
      @fraction[k],
    )
  }

  for k in 0..lanes { narrow[k] = u8(drawn[k]) }
  narrow
}

// A Pair in each lane.
pub data Pairs {
  left: [u32; lanes] = [0; lanes],
  left_radix: [u32; lanes] = [1; lanes],
  right: [u32; lanes] = [0; lanes],
  right_radix: [u32; lanes] = [1; lanes],
  tweak: Words = [0; lanes],
}

// This is none if the lane's numbers are out of their ranges.
pub spec fn Pairs.lane(self, k: Lane) -> Pair? {
  if @left[k] >= @left_radix[k] or @right[k] >= @right_radix[k] { return none }
  Pair {
    left: @left[k],
    left_radix: @left_radix[k],
    right: @right[k],
    right_radix: @right_radix[k],
    tweak: @tweak[k],
  }
}

// Permutes at least the first `count` pairs.
pub simd fn Pairs.permute(edit self, key: Key, count: LaneCount) {
  // Each lane gets the plain permutation's answer.
  claim every k in 0..count {
    if (old self).lane(k) is some(pair) { @lane(k) == permute(key, pair) }
  }

  var halves = [[u64(0); lanes]; 2], radixes = [[u64(0); lanes]; 2]
  for k in 0..lanes {
    (halves[0][k], radixes[0][k]) = (@left[k], @left_radix[k])
    (halves[1][k], radixes[1][k]) = (@right[k], @right_radix[k])
  }

  prove every k in 0..lanes {
    radixes[0][k] == @left_radix[k] and radixes[1][k] == @right_radix[k]
  }

  prove every k in 0..lanes { halves[0][k] == @left[k] and halves[1][k] == @right[k] }
  states = SipStates.new(key, @tweak)
  used = (count + 7) / 8 * 8
  for round in 0..rounds {
    // Each lane keeps up with the plain permutation, round by round.
    invariant every k in 0..count {
      if @lane(k) is some(pair) {
        halves_after(key, pair, round) == (Int(halves[0][k]), Int(halves[1][k]))
      }
    }

    spec before = halves
    states.run_round(u8(round), used, radixes, edit halves)
    prove every k in 0..count {
      if @lane(k) is some(pair) {
        halves_after(key, pair, round + 1) == (Int(halves[0][k]), Int(halves[1][k]))
      }
    } by {
      if @lane(k) is some(each) {
        lane_round_matches(key, each, u8(round), before[0][k], before[1][k])
      }
    }
  }

  for k in 0..lanes {
    (@left[k], @right[k]) = (u32(halves[0][k]), u32(halves[1][k]))
  }
}

type SipStates { v0: Words, v1: Words, v2: Words, v3: Words }

inline fn SipStates.lane(self, k: Lane) -> SipState {
  SipState { v0: @v0[k], v1: @v1[k], v2: @v2[k], v3: @v3[k] }
}

inline fn SipStates.new(key: Key, tweaks: Words) -> SipStates {
  claim every k in 0..lanes { result.lane(k) == tweaked(key, tweaks[k]) }

  keyed = SipState.new(key)

  // A loop that filled a record's fields wouldn't be vectorized.
  var v0: Words = [0; lanes], v1: Words = [0; lanes], v2: Words = [0; lanes], v3: Words = [0; lanes]
  for k in 0..lanes {
    state = keyed.absorb(tweaks[k]).begin_mix()
    prove state == tweaked(key, tweaks[k])
    (v0[k], v1[k], v2[k], v3[k]) = (state.v0, state.v1, state.v2, state.v3)
  }

  SipStates { v0, v1, v2, v3 }
}

inline fn SipStates.run_round(
  self,
  round: u8,
  used: LaneCount,
  radixes: [Words; 2],
  edit halves: [Words; 2],
) {
  spec moved = round % 2
  claim halves[1 - moved] == (old halves)[1 - moved]
  claim every k in 0..used {
    halves[moved][k] == lane_shift(
      @lane(k),
      round,
      (old halves)[moved][k],
      (old halves)[1 - moved][k],
      radixes[moved][k],
    )
  }

  side = round % 2
  for k in 0..used {
    invariant every j in k..lanes { halves[side][j] == (old halves)[side][j] }

    halves[side][k] = @lane(k).shift(round, halves[side][k], halves[1 - side][k], radixes[side][k])
  }
}

inline fn SipState.shift(self, round: u8, half: u64, other: u64, radix: u64) -> u64 {
  claim result == lane_shift(self, round, half, other, radix)

  hash = @end_absorbing(round_suffix(round) | other).finish()
  add_modulo(half, scale(hash, u32.wrap(radix)), radix)
}

// If the sum is below the radix, subtracting that wraps around to a larger number.
inline fn add_modulo(a: u64, b: u64, radix: u64) -> u64 {
  claim if a < radix and b < radix and radix <= u32.max_value() {
    result == if a + b >= radix { a + b - radix } else { a + b }
  }

  min(a +% b, a +% b -% radix)
}

pub fn permute_all(key: Key, edit pairs: [Pair]) {
  claim pairs == (old pairs).map(pair => permute(key, pair))
  claim every n, pair in pairs { pair == permute(key, (old pairs)[n]) }

  var side_by_side = Pairs {}
  for start in 0..pairs.size by lanes {
    invariant every n, pair in pairs {
      pair == if n < start { permute(key, (old pairs)[n]) } else { (old pairs)[n] }
    }

    side_by_side.permute_group(key, edit pairs[start..min(start + lanes, pairs.size)])
  }
}

inline fn Pairs.permute_group(edit self, key: Key, edit group: [Pair]) {
  require 1 <= group.size <= lanes
  claim every k, pair in group { pair == permute(key, (old group)[k]) }

  for k, pair in group {
    (@left[k], @left_radix[k]) = (pair.left, pair.left_radix)
    (@right[k], @right_radix[k]) = (pair.right, pair.right_radix)
    @tweak[k] = pair.tweak
  }

  @permute(key, group.size)
  for k, edit pair in group { pair = Pair { ..pair, left: @left[k], right: @right[k] } }
}
