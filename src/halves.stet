// Cuts a page in two, so that the sums of one half can be looked up among those of the other.
import ./choices {
  Choice, Shares, are_right, are_usable, can_meet_with, joined, offers, parted, reduced_first,
}
import ./remainders { added }

part proofs/combinations, proofs/halves

// `members` are places in the page's lines.
pub type Half { members: List<Int> = [], combinations: Int = 1 }

pub spec fn are_halves(left: Half, right: Half, lines: [Shares]) -> Bool {
  left.is_part_of(lines)
    and right.is_part_of(lines)
    and is_permutation(left.members + right.members, range_list(0, lines.size))
}

pub spec fn Half.is_part_of(self, lines: [Shares]) -> Bool {
  @combinations == product(picked(lines, @members), @members.size)
    and every line in @members { 0 <= line < lines.size }
}

// Deals the lines into halves with about as many combinations each. Returns none if either would
// have more than `most`.
pub fn deal(lines: [Shares], most: Int) -> (Half, Half)? {
  proved require every shares in lines { shares.size > 0 }
  claim if result is some((left, right)) { are_halves(left, right, lines) }

  var left = Half {}, right = Half {}
  order = lines.sorted_indexes((a, b) => a.size > b.size)
  for done, line in order {
    invariant is_permutation(left.members + right.members, order[..done])

    if left.combinations <= right.combinations {
      left.add(lines, line)
    } else {
      right.add(lines, line)
    }

    if max(left.combinations, right.combinations) > most { return none }
  }

  prove is_permutation(order, range_list(0, lines.size))
  (left, right)
}

fn Half.add(edit self, lines: [Shares], line: Int) {
  proved require @is_part_of(lines) and every shares in lines { shares.size > 0 }
  claim @is_part_of(lines) and @members == old @members + [line]

  @members.push(line)
  @combinations *= lines[line].size
}

pub type Sign = plus | minus

// Returns what each combination of shares makes of `start`. The first line's share changes fastest.
pub inline fn Half.sums(self, lines: [Shares], start: u32, sign: Sign, range: u32) -> List<u32> {
  proved require @is_part_of(lines) and are_usable(lines, range) and start < range
  claim @has_sums(result, lines, start, sign, range)

  spec own = picked(lines, @members)
  var sums = List.filled(@combinations, start), size: Size = 1
  for done, line in @members {
    invariant size == product(own, done) and sums.size == @combinations
    invariant are_sums(sums, own, done, start, sign, range)

    spec before = sums
    spread(edit sums, size, lines[line], sign, range)
    proof sums_with_one_more(sums, before, own, done, start, sign, range)
    size *= lines[line].size
  }

  sums
}

pub spec fn Half.has_sums(
  self,
  sums: [u32],
  lines: [Shares],
  start: Int,
  sign: Sign,
  range: Int,
) -> Bool {
  sums.size == @combinations
    and are_sums(sums, picked(lines, @members), @members.size, start, sign, range)
}

// Turns the first `size` sums into a block of that size for each share.
inline fn spread(edit sums: [u32], size: Size, shares: [u32], sign: Sign, range: u32) {
  claim every i, share in shares {
    is_block(sums, i * size, old sums, size, term(share, sign, range), range)
  }

  var at = size
  for i in 1..shares.size {
    invariant at == i * size and every k in 0..min(size, sums.size) { sums[k] == (old sums)[k] }
    invariant every j in 1..i {
      j * size + size <= at
        and is_block(sums, j * size, old sums, size, term(shares[j], sign, range), range)
    }

    add_to_each(
      edit sums[at..][..size],
      sums[..at][..size],
      term_for(shares[i], sign, range),
      range,
    )
    at += size
  }

  first = term_for(shares[0], sign, range)
  for edit sum in sums[..size] { sum = added(sum, first, range) }
}

inline fn term_for(share: u32, sign: Sign, range: u32) -> u32 {
  if sign is :plus { share } else { range - share }
}

inline fn add_to_each(edit target: [u32], source: [u32], number: u32, range: u32) {
  require target.size == source.size
  claim every i in 0..source.size { target[i] == remainders.wrapped(source[i] + number, range) }

  for i in 0..source.size { target[i] = added(source[i], number, range) }
}

// Fills in the answers for this half's lines. `met` says which combinations are part of the total,
// in the order of `sums`.
pub fn Half.answer(self, lines: [Shares], take met: List<Bool>, edit answers: [List<Bool>]) {
  proved require @is_part_of(lines) and @has_no_repeats()
  proved require every shares in lines { shares.size > 0 and shares.all_distinct(share => share) }
  claim @is_answered(answers, lines, old met)
  claim every line in 0..answers.size { @has(line) or answers[line] == (old answers)[line] }

  spec own = picked(lines, @members)
  var size = @combinations
  for place, line in reverse @members {
    invariant size == product(own, place) and is_folded(met, place, old met, own)
    invariant every later in place..@members.size {
      is_answer(answers.get(@members[later]) else [], own, later, old met)
    }

    count = lines[line].size
    prove size == product(own, place) * count
    size /= count
    spec before = met
    answer = blocks_met(met, size, count)
    fold_blocks(edit met, size, count)
    proof answered_last(answer, before, place, old met, own)
    proof folded_last(met, before, place, old met, own)
    answers[line] = answer
  }
}

pub spec fn Half.has(self, line: Int) -> Bool { @members.has(line) }

pub spec fn Half.has_no_repeats(self) -> Bool { @members.all_distinct(line => line) }

pub spec fn Half.is_answered(self, answers: [List<Bool>], lines: [Shares], met: [Bool]) -> Bool {
  every place, line in @members {
    is_answer(answers.get(line) else [], picked(lines, @members), place, met)
  }
}

inline fn blocks_met(met: [Bool], size: Int, count: Size) -> List<Bool> {
  claim result.size == count and every i in 0..count {
    result[i] == any k in 0..size { is_met(met, i, size, k) }
  }

  var found = List<Bool>()
  for i in 0..count {
    block = met[i * size..][..size]
    found.push(block.has(true))
  }

  found
}

// Adds the other blocks to the first.
inline fn fold_blocks(edit met: [Bool], size: Int, count: Size) {
  proved require count > 0 and size > 0
  claim every k in 0..size {
    (met.get(k) == true) == any i in 0..count { is_met(old met, i, size, k) }
  }

  for i in 1..count {
    invariant every k in size..met.size { met[k] == (old met)[k] }

    at = i * size
    for k in 0..size { met[k] |= met[at + k] }
  }
}
