// A keyed permutation of pairs of numbers in any two ranges, which is what keeps substitutes from
// colliding. It's a Feistel network with ten rounds, like FF1, with SipHash-1-3 in place of AES.
import sha256
import siphash

pub const rounds = 10
const lanes = 32

pub type Key { bytes: [u8; 16] }

// Each tweak selects an unrelated permutation.
pub data Pair { left: u32, left_radix: u32, right: u32, right_radix: u32, tweak: u64 }
  where left < left_radix and right < right_radix

pub fn Key.new(passphrase: [u8]) -> Key {
  var bytes = [u8(0); 16]
  bytes.copy_from(sha256.sha256(passphrase)[..16])
  Key { bytes }
}

pub fn Key.hash(self, tweak: u64, message: [u8]) -> u64 {
  siphash.siphash13(@bytes, tweak, message)
}

// A stream of numbers that only the key and a seed decide.
pub type Draws { key: Key, hash: u64, fraction: u64, used: u64 }

pub inline fn Draws.new(key: Key, seed: u64) -> Draws {
  hash = key.hash(seed, [])
  Draws { key, hash, fraction: hash, used: 1 }
}

// Each number is the next digit of a hash, read as a fraction. Its last digits would be biased, so
// a new hash is taken once half of the bits have been used.
pub inline fn Draws.below(edit self, radix: u32) -> u32 {
  if @used > u32.max_value() { self = Draws.new(@key, @hash) }
  drawn = u32(@fraction.mul_high(radix))
  @fraction = @fraction *% u64(radix)
  @used *= radix
  drawn
}

fn round_offset(key: Key, tweak: u64, round: u8, half: u32, radix: u32) -> u32 {
  require radix > 0
  claim result < radix

  [a, b, c, d] = half.le_bytes()
  u32(key.hash(tweak, [a, b, c, d, round]).mul_high(radix))
}

fn one_round(key: Key, pair: Pair, round: u8) -> Pair {
  sum = u64(pair.left) + round_offset(key, pair.tweak, round, pair.right, pair.left_radix)
  Pair {
    left: pair.right,
    left_radix: pair.right_radix,
    right: u32(if sum >= pair.left_radix { sum - pair.left_radix } else { sum }),
    right_radix: pair.left_radix,
    tweak: pair.tweak,
  }
}

// This defines the permutation. The program runs `permute_all`, which has to agree with it.
pub fn permute(key: Key, pair: Pair, round_count: u8 = rounds) -> Pair {
  // Only the numbers change. Each round swaps their ranges, so an even number restores them.
  claim result.tweak == pair.tweak
  claim (result.left_radix, result.right_radix)
    == if round_count % 2 == 0 {
      (pair.left_radix, pair.right_radix)
    } else {
      (pair.right_radix, pair.left_radix)
    }

  if round_count == 0 { return pair }
  one_round(key, permute(key, pair, round_count - 1), round_count - 1)
}

pub proof fn different_pairs_never_collide(key: Key, a: Pair, b: Pair, round_count: u8) {
  require a != b
  claim permute(key, a, round_count) != permute(key, b, round_count)

  if round_count > 0 { different_pairs_never_collide(key, a, b, round_count - 1) }
}

type SipState { v0: u64, v1: u64, v2: u64, v3: u64 }

inline fn SipState.new(key: Key) -> SipState {
  (low, high) = (key.bytes.load_le64(0), key.bytes.load_le64(8))
  SipState {
    v0: low ^ 0x736f_6d65_7073_6575,
    v1: high ^ 0x646f_7261_6e64_6f6d,
    v2: low ^ 0x6c79_6765_6e65_7261,
    v3: high ^ 0x7465_6462_7974_6573,
  }
}

inline fn SipState.mix(self) -> SipState {
  (a, c) = (@v0 +% @v1, @v2 +% @v3)
  (b, d) = (@v1.rotate_left(13) ^ a, @v3.rotate_left(16) ^ c)
  (v0, v2) = (a.rotate_left(32) +% d, c +% b)
  SipState { v0, v1: b.rotate_left(17) ^ v2, v2: v2.rotate_left(32), v3: d.rotate_left(21) ^ v0 }
}

inline fn SipState.absorb(self, word: u64) -> SipState {
  mixed = SipState { ..self, v3: @v3 ^ word }.mix()
  SipState { ..mixed, v0: mixed.v0 ^ word }
}

inline fn SipState.finish(self) -> u64 {
  mixed = SipState { ..self, v2: @v2 ^ 0xff }.mix().mix().mix()
  mixed.v0 ^ mixed.v1 ^ mixed.v2 ^ mixed.v3
}

// The same as `hash.mul_high(radix)`, from the 32-bit products that vectors have.
inline fn scale(hash: u64, radix: u32) -> u64 {
  ((hash >> 32) * u64(radix) + (((hash & 0xffff_ffff) * u64(radix)) >> 32)) >> 32
}

// SipHash's last word ends with the number of bytes: 8 of tweak, 4 of a half and the round.
inline fn round_suffix(round: u8) -> u64 { (u64(13) << 56) | (u64(round) << 32) }

// Adds a round's offset for each half below `halves` to a table.
pub simd fn add_offsets(
  key: Key,
  tweak: u64,
  round: u8,
  halves: u16,
  radix: u16,
  edit table: List<u16>,
) {
  state = SipState.new(key).absorb(tweak)
  var offsets = [u16(0); lanes]
  for start in 0..Int(halves) by lanes {
    for k in 0..lanes {
      offsets[k] = u16(scale(state.absorb(round_suffix(round) | u64(start + k)).finish(), radix))
    }

    table.extend(offsets.first_items(halves - start))
  }
}

// Permutes many pairs side by side, one in each lane. SipHash's first word is the tweak in every
// round, so it's only absorbed once.
pub simd fn permute_all(key: Key, edit pairs: [Pair]) {
  tested claim pairs == (old pairs).map(pair => permute(key, pair))

  keyed = SipState.new(key)
  var v0 = [u64(0); lanes], v1 = [u64(0); lanes], v2 = [u64(0); lanes], v3 = [u64(0); lanes]
  var tweaks = [u64(0); lanes], halves = [[u64(0); lanes]; 2], radixes = [[u32(1); lanes]; 2]
  for start in 0..pairs.size by lanes {
    edit group = pairs[start..min(start + lanes, pairs.size)]
    for k, pair in group {
      (halves[0][k], radixes[0][k]) = (pair.left, pair.left_radix)
      (halves[1][k], radixes[1][k]) = (pair.right, pair.right_radix)
      tweaks[k] = pair.tweak
    }

    for k in 0..lanes {
      state = keyed.absorb(tweaks[k])
      (v0[k], v1[k], v2[k], v3[k]) = (state.v0, state.v1, state.v2, state.v3)
    }

    for round in 0..rounds {
      side = round % 2
      suffix = round_suffix(u8(round))
      for k in 0..lanes {
        state = SipState { v0: v0[k], v1: v1[k], v2: v2[k], v3: v3[k] }
        radix = radixes[side][k]
        sum = halves[side][k] + scale(state.absorb(suffix | halves[1 - side][k]).finish(), radix)
        halves[side][k] = if sum >= radix { sum - radix } else { sum }
      }
    }

    for k, edit pair in group {
      pair = Pair { ..pair, left: u32(halves[0][k]), right: u32(halves[1][k]) }
    }
  }
}
