// Why the rounds in lanes and in tables give the plain permutation's answers.
part of cipher

// A Pair's numbers change places in each round, but the fast code's stay where they are.
pub spec fn halves_after(key: Key, pair: Pair, round_count: Int) -> (Int, Int) {
  opaque

  require 0 <= round_count <= rounds
  claim 0 <= result.0 < pair.left_radix and 0 <= result.1 < pair.right_radix
  claim if round_count == 0 { result == (Int(pair.left), Int(pair.right)) }
  claim if round_count == rounds {
    result == (Int(permute(key, pair).left), Int(permute(key, pair).right))
  }

  after = permute(key, pair, u8(round_count))
  if round_count % 2 == 0 { (after.left, after.right) } else { (after.right, after.left) }
}

pub spec fn offset_for(key: Key, tweak: u64, round: u8, other: u32, radix: u32) -> Int {
  opaque

  claim result >= 0 and (result < radix or radix == 0)

  key.hash_half(tweak, round, other).mul_high(radix)
}

// What a round makes of one of the numbers.
pub spec fn shifted(key: Key, tweak: u64, round: u8, half: Int, other: u32, radix: u32) -> Int {
  sum = half + offset_for(key, tweak, round, other, radix)
  if sum >= radix { sum - radix } else { sum }
}

pub proof fn rounds_take_turns(key: Key, pair: Pair, round: u8) {
  require round < rounds

  spec before = halves_after(key, pair, round)
  claim halves_after(key, pair, round + 1)
    == if round % 2 == 0 {
      (shifted(key, pair.tweak, round, before.0, u32(before.1), pair.left_radix), before.1)
    } else {
      (before.0, shifted(key, pair.tweak, round, before.1, u32(before.0), pair.right_radix))
    }
}

// SipHash's first word is the tweak in every round, so it's only absorbed once, along with the
// steps of the next mix that don't depend on the second.
spec fn tweaked(key: Key, tweak: u64) -> SipState {
  opaque

  SipState.new(key).absorb(tweak).begin_mix()
}

// This keeps the hash's arithmetic out of the loops' proofs.
spec fn lane_shift(state: SipState, round: u8, half: u64, other: u64, radix: u64) -> u64 {
  opaque

  hash = state.end_absorbing(round_suffix(round) | other).finish()
  add_modulo(half, scale(hash, u32.wrap(radix)), radix)
}

proof fn lane_round_matches(key: Key, pair: Pair, round: u8, left: u64, right: u64) {
  require round < rounds, halves_after(key, pair, round) == (Int(left), Int(right))

  spec state = tweaked(key, pair.tweak)
  claim halves_after(key, pair, round + 1)
    == if round % 2 == 0 {
      (Int(lane_shift(state, round, left, right, pair.left_radix)), Int(right))
    } else {
      (Int(left), Int(lane_shift(state, round, right, left, pair.right_radix)))
    }

  rounds_take_turns(key, pair, round)
  shift_matches(key, pair.tweak, round, u32(left), u32(right), pair.left_radix)
  shift_matches(key, pair.tweak, round, u32(right), u32(left), pair.right_radix)
}

proof fn shift_matches(key: Key, tweak: u64, round: u8, half: u32, other: u32, radix: u32) {
  require half < radix
  claim lane_shift(tweaked(key, tweak), round, half, other, radix)
    == shifted(key, tweak, round, half, other, radix)
}

// These two keep the hash's arithmetic out of other proofs.
spec fn seed_hash(key: Key, seed: u64) -> u64 {
  opaque

  SipState.new(key).absorb(seed).absorb(u64(8) << 56).finish()
}

pub spec fn word_hash(key: Key, tweak: u64, word: u64) -> u64 {
  opaque

  SipState.new(key).absorb(tweak).absorb(word).absorb(u64(16) << 56).finish()
}

// What a Draws and each lane of a LaneDraws stand for. `next` is the hash after the current one.
pub spec data Stream { next: u64, fraction: u64, used: u64 }

pub spec fn Stream.new(key: Key, seed: u64) -> Stream {
  Stream { next: seed_hash(key, seed), fraction: 0, used: 1 << 32 }.refreshed(key)
}

spec fn Stream.refreshed(self, key: Key) -> Stream {
  if @used <= u32.max_value() { return self }
  Stream { next: seed_hash(key, @next), fraction: @next, used: 1 }
}

pub spec fn Stream.draw(self, key: Key, radix: u32) -> (u32, Stream) {
  opaque

  claim result.0 < radix or radix == 0

  rest = Stream { next: @next, fraction: @fraction *% u64(radix), used: @used *% u64(radix) }
  (u32(@fraction.mul_high(radix)), rest.refreshed(key))
}

// A lane that's spent has its next hash ready to use, and any other still knows it.
spec fn has_next_hash(before: LaneDraws, k: Lane, next: u64, is_stale: Bool) -> Bool {
  wanted = if cells.has(before.stale, k) {
    seed_hash(before.key, before.next[k])
  } else {
    before.next[k]
  }

  if before.used[k] > u32.max_value() { return is_stale and next == wanted }
  wanted == if is_stale { seed_hash(before.key, next) } else { next }
}

spec fn is_product(fraction: u64, radix: u8, drawn: u64, rest: u64) -> Bool {
  low = u64((fraction & 0xffff_ffff) * radix)
  high = u64((fraction >> 32) * radix + (low >> 32))
  drawn == high >> 32 and rest == (high <<% 32) | (low & 0xffff_ffff)
}

proof fn halves_multiply(fraction: u64, radix: u8, drawn: u64, rest: u64) {
  require is_product(fraction, radix, drawn, rest)
  claim drawn == fraction.mul_high(radix) and rest == fraction *% u64(radix)

  low = u64((fraction & 0xffff_ffff) * radix)
  high = u64((fraction >> 32) * radix + (low >> 32))
  prove rest == high % (1 << 32) * (1 << 32) + low % (1 << 32)
  prove fraction * radix == drawn * (1 << 64) + rest
}

proof fn lane_draws(before: LaneDraws, after: LaneDraws, k: Lane, radix: u8, drawn: u8) {
  spec is_spent = before.used[k] > u32.max_value()
  spec fraction = if is_spent { after.next[k] } else { before.fraction[k] }

  require after.key == before.key,
    has_next_hash(before, k, after.next[k], cells.has(after.stale, k))
  require is_product(fraction, radix, drawn, after.fraction[k])
  require after.used[k] == (if is_spent { 1 } else { before.used[k] & 0xffff_ffff }) * radix

  claim (u32(drawn), after.stream(k)) == before.stream(k).draw(before.key, radix)

  halves_multiply(fraction, radix, drawn, after.fraction[k])
}
