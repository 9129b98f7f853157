// How a half numbers its combinations of shares. `own` is its lines, of which `count` are in play.
part of halves

spec fn picked(lines: [Shares], places: [Int]) -> List<Shares> {
  claim result.size == places.size
  claim every i, place in places {
    if 0 <= place < lines.size { result[i] == lines[place] }
  }

  places.map(place => lines.get(place) else [])
}

spec fn product(own: [Shares], count: Int) -> Int {
  claim result >= 1

  if 1 <= count <= own.size { product(own, count - 1) * max(own[count - 1].size, 1) } else { 1 }
}

spec fn combination(own: [Shares], count: Int, number: Int) -> List<Int> {
  claim if 0 <= count <= own.size { result.size == count }

  if not 1 <= count <= own.size { return [] }
  size = product(own, count - 1)
  combination(own, count - 1, number % size) + [Int(own[count - 1].get(number / size) else 0)]
}

proof fn in_block(own: [Shares], count: Int, block: Int, k: Int) {
  require 0 <= count < own.size, 0 <= block < own[count].size, 0 <= k < product(own, count)
  claim 0 <= block * product(own, count) + k < product(own, count + 1)
  claim combination(own, count + 1, block * product(own, count) + k)
    == combination(own, count, k) + [Int(own[count][block])]
}

// A combination's block, and its place in that block.
spec fn block_of(own: [Shares], count: Int, number: Int) -> (Int, Int) {
  require 0 <= count < own.size and own[count].size > 0 and 0 <= number < product(own, count + 1)
  claim 0 <= result.0 < own[count].size and 0 <= result.1 < product(own, count)
  claim number == result.0 * product(own, count) + result.1

  (number / product(own, count), number % product(own, count))
}

spec fn term(share: Int, sign: Sign, range: Int) -> Int {
  if sign is :plus { share } else { range - share }
}

spec fn moved(start: Int, sign: Sign, sum: Int, range: Int) -> Int {
  claim range <= 0 or 0 <= result < range

  if range > 0 {
    (if sign is :plus { start + sum } else { start - sum }).floor_mod(range)
  } else {
    0
  }
}

proof fn moved_again(start: Int, sign: Sign, sum: Int, share: Int, range: Int) {
  require 0 <= share < range
  claim remainders.wrapped(moved(start, sign, sum, range) + term(share, sign, range), range)
    == moved(start, sign, sum + share, range)
}

spec fn are_sums(
  sums: [u32],
  own: [Shares],
  count: Int,
  start: Int,
  sign: Sign,
  range: Int,
) -> Bool {
  every number in 0..product(own, count) {
    sums.get(number) is some(sum)
      and sum == moved(start, sign, combination(own, count, number).sum(), range)
  }
}

spec fn is_block(sums: [u32], at: Int, before: [u32], size: Int, number: Int, range: Int) -> Bool {
  0 <= at and at + size <= sums.size and size <= before.size and every k in 0..size {
    sums[at + k] == remainders.wrapped(before[k] + number, range)
  }
}

proof fn sums_with_one_more(
  sums: [u32],
  before: [u32],
  own: [Shares],
  count: Int,
  start: Int,
  sign: Sign,
  range: Int,
) {
  require 0 <= count < own.size
    and own[count].size > 0
    and are_sums(before, own, count, start, sign, range)
  require every i, share in own[count] {
    share < range
      and is_block(
        sums,
        i * product(own, count),
        before,
        product(own, count),
        term(share, sign, range),
        range,
      )
  }

  claim are_sums(sums, own, count + 1, start, sign, range)

  prove every number in 0..product(own, count + 1) {
    sums.get(number) is some(sum)
      and sum == moved(start, sign, combination(own, count + 1, number).sum(), range)
  } by {
    (block, k) = block_of(own, count, number)
    moved_again(start, sign, combination(own, count, k).sum(), own[count][block], range)
  }
}

spec fn is_met(met: [Bool], block: Int, size: Int, k: Int) -> Bool {
  met.get(block * size + k) == true
}

spec fn meets_with(
  met: [Bool],
  own: [Shares],
  count: Int,
  number: Int,
  place: Int,
  share: Int,
) -> Bool {
  0 <= number < product(own, count)
    and met.get(number) == true
    and combination(own, count, number).get(place) == share
}

// Whether a combination that's met has this share at this place.
spec fn is_used(met: [Bool], own: [Shares], count: Int, place: Int, share: Int) -> Bool {
  any number in 0..product(own, count) { meets_with(met, own, count, number, place, share) }
}

spec fn is_answer(answer: [Bool], own: [Shares], place: Int, met: [Bool]) -> Bool {
  0 <= place < own.size
    and answer.size == own[place].size
    and every k, share in own[place] { answer[k] == is_used(met, own, own.size, place, share) }
}

// `folded` says the same of the first `count` lines as `met` does.
spec fn is_folded(folded: [Bool], count: Int, met: [Bool], own: [Shares]) -> Bool {
  count <= own.size and every place in 0..count {
    every share in own[place] {
      is_used(folded, own, count, place, share) == is_used(met, own, own.size, place, share)
    }
  }
}

proof fn answered_last(answer: [Bool], folded: [Bool], last: Int, met: [Bool], own: [Shares]) {
  require 0 <= last < own.size and is_folded(folded, last + 1, met, own)
  require own[last].all_distinct(share => share) and answer.size == own[last].size
  require every i in 0..answer.size {
    answer[i] == any k in 0..product(own, last) { is_met(folded, i, product(own, last), k) }
  }

  claim is_answer(answer, own, last, met)

  size = product(own, last)
  prove every i, share in own[last] {
    answer[i] == is_used(folded, own, last + 1, last, share)
  } by {
    prove every k in 0..size {
      if is_met(folded, i, size, k) { is_used(folded, own, last + 1, last, share) }
    }
  }
}

proof fn folded_last(folded: [Bool], before: [Bool], last: Int, met: [Bool], own: [Shares]) {
  require 0 <= last < own.size and own[last].size > 0 and is_folded(before, last + 1, met, own)
  require every k in 0..product(own, last) {
    (folded.get(k) == true)
      == any i in 0..own[last].size { is_met(before, i, product(own, last), k) }
  }

  claim is_folded(folded, last, met, own)

  size = product(own, last)
  prove every place in 0..last {
    every share in own[place] {
      is_used(folded, own, last, place, share) == is_used(before, own, last + 1, place, share)
    }
  } by {
    prove every k in 0..size {
      every i in 0..own[last].size {
        if is_met(before, i, size, k) and meets_with(folded, own, last, k, place, share) {
          is_used(before, own, last + 1, place, share)
        }
      }
    }

    prove every number in 0..product(own, last + 1) {
      if meets_with(before, own, last + 1, number, place, share) {
        is_used(folded, own, last, place, share)
      }
    } by {
      (block, k) = block_of(own, last, number)
      prove is_met(before, block, size, k)
    }
  }
}
