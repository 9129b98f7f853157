// A set of numbers modulo a range, with a bit for each.

part proofs/remainders

pub type Remainders { pub readonly range: Size, words: List<u64> }
  claim @range > 0 and @words.size == (@range + 63) / 64
  claim every number in @range..64 * @words.size { not is_set(@words, number) }

pub spec fn Remainders.holds(self, number: Int) -> Bool { is_set(@words, number) }

spec fn is_set(words: [u64], bit: Int) -> Bool {
  0 <= bit < 64 * words.size and has_bit(words[bit / 64], bit % 64)
}

pub fn Remainders.new(range: Size) -> Remainders {
  require range > 0
  claim result.range == range and every number in 0..range { not result.holds(number) }

  Remainders { range, words: List.filled(range.ceil_div(64), u64(0)) }
}

pub inline fn Remainders.has(self, number: u32) -> Bool {
  claim result == @holds(number)

  (@words[number / 64] >> (number % 64)) & 1 == 1
}

pub inline fn Remainders.add(edit self, number: u32) {
  proved require number < @range
  claim @range == old @range
  claim every n in 0..@range { @holds(n) == ((old self).holds(n) or n == number) }

  set_bit(edit @words, number)
}

inline fn set_bit(edit words: [u64], bit: u32) {
  claim every n in 0..64 * words.size { is_set(words, n) == (is_set(old words, n) or n == bit) }

  words[bit / 64] |= u64(1) << (bit % 64)
}

// Empties a set that has only these numbers.
pub fn Remainders.clear_around(edit self, numbers: [u32]) {
  proved require every n in 0..@range {
    if @holds(n) {
      any number in numbers { number == n }
    }
  }

  claim @range == old @range and every n in 0..@range { not @holds(n) }

  for number in numbers {
    invariant every i in 0..@words.size { @words[i] == 0 or @words[i] == (old @words)[i] }

    @words[number / 64] = 0
  }
}

pub fn Remainders.is_full(self) -> Bool {
  claim if result {
    every n in 0..@range { @holds(n) }
  }

  are_all_set(@words, @range)
}

fn are_all_set(words: [u64], count: Size) -> Bool {
  proved require count > 0 and words.size == (count + 63) / 64
  claim if result {
    every n in 0..count { is_set(words, n) }
  }

  (last, mask) = (words.size - 1, low_bits(count - 64 * (words.size - 1)))
  words[..last].all(word => word == u64.max_value()) and words[last] & mask == mask
}

inline fn low_bits(count: Int) -> u64 {
  proved require 1 <= count <= 64
  claim every k in 0..64 { has_bit(result, k) == (k < count) } by bits

  u64.max_value() >> (64 - count)
}

// Adds modulo the range, if the sum is less than twice that.
pub inline fn added(a: u32, b: u32, range: u32) -> u32 {
  claim result == wrapped(a + b, range)

  if a + b >= range { a + b - range } else { a + b }
}

pub spec fn wrapped(sum: Int, range: Int) -> Int {
  claim if 0 <= sum < 2 * range { result == sum % range }

  if sum >= range { sum - range } else { sum }
}

// Rotating a set this many times takes no longer than counting its bits and going through them.
const few_shares = 4

// Returns the room that `subtract_each` needs.
pub fn Remainders.scratch(self) -> List<u64> { List.filled(2 * @words.size + 1, u64(0)) }

// Replaces the set with all that can be left of its numbers by subtracting one of the shares.
pub fn Remainders.subtract_each(edit self, shares: [u32], edit scratch: [u64]) {
  proved require every share in shares { share < @range }
  claim @is_left_of(old self, shares)

  if shares.size > few_shares and has_few_bits(@words) {
    @subtract_singly(shares, edit scratch[..@words.size])
  } else {
    @subtract_by_rotating(shares, edit scratch)
  }
}

pub spec fn Remainders.is_left_of(self, before: Remainders, shares: [u32]) -> Bool {
  @range == before.range and every n in 0..@range {
    @holds(n) == any share in shares { before.holds(wrapped(n + share, @range)) }
  }
}

// Whether it's quicker to visit each bit that's set than each word.
simd fn has_few_bits(words: [u64]) -> Bool {
  var count = 0
  for word in words {
    count += word.count_ones()
    if count > words.size / 4 { return false }
  }

  true
}

fn Remainders.subtract_singly(edit self, shares: [u32], edit before: [u64]) {
  proved require every share in shares { share < @range }
  claim @is_left_of(old self, shares)

  range = u32(@range)
  before.copy_from(@words)
  @words.fill(0)
  for index, word in before {
    // The shares have been subtracted from each number in the earlier words.
    invariant has_differences(@words, before, 64 * index, shares, range)

    var bits = word
    spec var next = 0
    while bits != 0 {
      invariant 0 <= next <= 64 and has_bits_from(bits, word, next)

      number = u32(64 * index + bits.trailing_zeros())
      proof pass_clear_bits(@words, before, 64 * index + next, number, shares, range)
      add_differences(edit @words, proof_only(before), number, shares, range)
      spec next = bits.trailing_zeros() + 1
      bits &= bits - 1
    }
  }
}

inline fn add_differences(
  edit words: [u64],
  before: ProofOnly<List<u64>>,
  number: u32,
  shares: [u32],
  range: u32,
) {
  proved require number < range and every share in shares { share < range }
  proved require is_set(before, number) and has_differences(words, before, number, shares, range)
  claim has_differences(words, before, number + 1, shares, range)

  for done, share in shares {
    invariant every n in 0..64 * words.size {
      is_set(words, n)
        == (is_set(old words, n)
          or n < range and any k in 0..done { wrapped(n + shares[k], range) == number })
    }

    set_bit(edit words, added(number, range - share, range))
  }
}

fn Remainders.subtract_by_rotating(edit self, shares: [u32], edit doubled: [u64]) {
  proved require every share in shares { share < @range }
  claim @is_left_of(old self, shares)

  // With the set written twice in a row, each rotation of it is one run of bits.
  @write_twice(edit doubled)
  @words.fill(0)
  add_runs(edit @words, @range, doubled, shares)
  keep_first(edit @words, @range)
}

inline fn Remainders.write_twice(self, edit doubled: [u64]) {
  claim every n in 0..2 * @range { is_set(doubled, n) == @holds(wrapped(n, @range)) }

  doubled[..@words.size].copy_from(@words)
  doubled[@words.size..].fill(0)
  add_shifted_up(edit doubled, @words, @range)
}

// Adds the run of `count` bits from each start.
inline fn add_runs(edit target: [u64], count: Size, source: [u64], starts: [u32]) {
  proved require count > 0 and target.size == (count + 63) / 64
  proved require every word in target { word == 0 }
  claim every n in 0..count {
    is_set(target, n) == any start in starts { is_set(source, n + start) }
  }

  for start in starts {
    add_shifted_down(edit target, source, start)
    if are_all_set(target, count) { break }
  }
}

inline fn keep_first(edit words: [u64], count: Size) {
  proved require count > 0 and words.size == (count + 63) / 64
  claim every n in 0..64 * words.size { is_set(words, n) == (is_set(old words, n) and n < count) }

  (last, mask) = (words.size - 1, low_bits(count - 64 * (words.size - 1)))
  words[last] &= mask
}

// These two shift the carried bits in two steps, since one step would be by 64 when `bits` is 0.
simd fn add_shifted_up(edit target: [u64], source: [u64], places: Size) {
  claim every n in 0..places + 64 * source.size {
    is_set(target, n) == (is_set(old target, n) or is_set(source, n - places))
  } by {
    shifted_up(old target, target, source, places, n)
  }

  bits = places % 64
  edit window = target[places / 64..][..source.size + 1]
  for i in 0..source.size { window[i] |= source[i] <<% bits }
  for i in 0..source.size { window[i + 1] |= (source[i] >> 1) >> (63 - bits) }
}

simd fn add_shifted_down(edit target: [u64], source: [u64], places: Size) {
  claim every n in 0..64 * target.size {
    is_set(target, n) == (is_set(old target, n) or is_set(source, n + places))
  } by {
    shifted_down(old target, target, source, places, n)
  }

  bits = places % 64
  window = source[places / 64..][..target.size + 1]
  for i in 0..target.size {
    target[i] |= (window[i] >> bits) | ((window[i + 1] <<% 1) <<% (63 - bits))
  }
}
