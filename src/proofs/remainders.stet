// What the operations on whole words do to each bit.
part of remainders

proof fn bit_of_or(a: u64, b: u64, k: Int) {
  require 0 <= k < 64
  claim has_bit(a | b, k) == (has_bit(a, k) or has_bit(b, k)) by bits
}

proof fn bit_of_shifts(word: u64, bits: Int, k: Int) {
  require 0 <= bits < 64, 0 <= k < 64
  claim has_bit(word <<% bits, k) == has_bit(word, k - bits) by bits
  claim has_bit((word >> 1) >> (63 - bits), k) == has_bit(word, k - bits + 64) by bits
  claim has_bit(word >> bits, k) == has_bit(word, k + bits) by bits
  claim has_bit((word <<% 1) <<% (63 - bits), k) == has_bit(word, k + bits - 64) by bits
}

proof fn shifted_up(before: [u64], after: [u64], source: [u64], places: Int, n: Int) {
  require places >= 0, 0 <= n < places + 64 * source.size
  require before.size == after.size > places / 64 + source.size
  require after[n / 64]
    == before[n / 64]
      | (word_at(source, n / 64 - places / 64) <<% (places % 64))
      | ((word_at(source, n / 64 - places / 64 - 1) >> 1) >> (63 - places % 64))
  claim is_set(after, n) == (is_set(before, n) or is_set(source, n - places))

  (i, bits, k) = (n / 64 - places / 64, places % 64, n % 64)
  (own, lower) = (word_at(source, i), word_at(source, i - 1))
  bit_of_or(before[n / 64], own <<% bits, k)
  bit_of_or(before[n / 64] | (own <<% bits), (lower >> 1) >> (63 - bits), k)
  bit_of_shifts(own, bits, k)
  bit_of_shifts(lower, bits, k)
}

spec fn word_at(words: [u64], i: Int) -> u64 { words.get(i) else 0 }

proof fn shifted_down(before: [u64], after: [u64], source: [u64], places: Int, n: Int) {
  require places >= 0, 0 <= n < 64 * after.size
  require before.size == after.size < source.size - places / 64
  require after[n / 64]
    == before[n / 64]
      | ((source[places / 64 + n / 64] >> (places % 64))
        | ((source[places / 64 + n / 64 + 1] <<% 1) <<% (63 - places % 64)))
  claim is_set(after, n) == (is_set(before, n) or is_set(source, n + places))

  (i, bits, k) = (n / 64 + places / 64, places % 64, n % 64)
  (own, carried) = (source[i] >> bits, (source[i + 1] <<% 1) <<% (63 - bits))
  bit_of_or(own, carried, k)
  bit_of_shifts(source[i], bits, k)
  bit_of_shifts(source[i + 1], bits, k)
}

spec fn has_bits_from(bits: u64, word: u64, first: Int) -> Bool {
  every k in 0..64 { has_bit(bits, k) == (has_bit(word, k) and k >= first) }
}

// The words have just what's left by subtracting a share from a number of `before` that's below
// `end`.
spec fn has_differences(words: [u64], before: [u64], end: Int, shares: [u32], range: Int) -> Bool {
  every n in 0..64 * words.size {
    is_set(words, n)
      == (n < range and any share in shares {
        wrapped(n + share, range) < end and is_set(before, wrapped(n + share, range))
      })
  }
}

proof fn pass_clear_bits(
  words: [u64],
  before: [u64],
  start: Int,
  end: Int,
  shares: [u32],
  range: Int,
) {
  require start <= end and every n in start..end { not is_set(before, n) }
  require has_differences(words, before, start, shares, range)
  claim has_differences(words, before, end, shares, range)
}
