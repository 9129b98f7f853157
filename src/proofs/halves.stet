// Why the combinations that meet between two halves are just the choices that give the total.
part of halves

// Whether the flags say which of the numbers are among the others.
pub spec fn are_among(flags: [Bool], numbers: [u32], others: [u32]) -> Bool {
  flags.size == numbers.size and every i, number in numbers { flags[i] == others.has(number) }
}

pub proof fn meeting_gives_answers(
  answers: [List<Bool>],
  lines: [Shares],
  total: Int,
  range: Int,
  left: Half,
  owed: [u32],
  left_met: [Bool],
  right: Half,
  paid: [u32],
  right_met: [Bool],
) {
  require are_halves(left, right, lines),
    are_usable(lines, range),
    0 <= total < range,
    answers.size == lines.size
  require left.has_sums(owed, lines, total, :minus, range),
    right.has_sums(paid, lines, 0, :plus, range)
  require are_among(left_met, owed, paid), are_among(right_met, paid, owed)
  require left.is_answered(answers, lines, left_met), right.is_answered(answers, lines, right_met)
  claim are_right(answers, lines, total, range)

  order = left.members + right.members
  sides = Sides {
    first: picked(lines, left.members),
    second: picked(lines, right.members),
    owed,
    paid,
    total,
    range,
  }

  prove picked(lines, order) == sides.first + sides.second
  prove every place, line in order {
    answers[line].size == lines[line].size and every k, share in lines[line] {
      answers[line][k] == can_meet_with(lines, total, range, line, share)
    }
  } by {
    prove every k, share in lines[line] {
      answers[line][k] == can_meet_with(lines, total, range, line, share)
    } by {
      used_in_a_half(sides, left_met, right_met, place, share)
      order_is_ignored(lines, order, total, range, place, share)
    }
  }
}

// The two halves' lines, and the sums of their combinations.
spec data Sides {
  first: List<Shares>,
  second: List<Shares>,
  owed: List<u32>,
  paid: List<u32>,
  total: Int,
  range: Int,
}

spec fn Sides.has_right_sums(self) -> Bool {
  0 <= @total < @range
    and are_usable(@first, @range)
    and are_usable(@second, @range)
    and @owed.size == product(@first, @first.size)
    and are_sums(@owed, @first, @first.size, @total, :minus, @range)
    and @paid.size == product(@second, @second.size)
    and are_sums(@paid, @second, @second.size, 0, :plus, @range)
}

spec fn Sides.choice(self, a: Int, b: Int) -> Choice {
  Choice { shares: combination(@first, @first.size, a) + combination(@second, @second.size, b) }
}

proof fn pair_meets(sides: Sides, a: Int, b: Int) {
  require sides.has_right_sums(), 0 <= a < sides.owed.size, 0 <= b < sides.paid.size
  claim sides.choice(a, b).is_from(sides.first + sides.second)
  claim (sides.choice(a, b).total(sides.range) == sides.total) == (sides.owed[a] == sides.paid[b])

  (first, second) = (sides.first, sides.second)
  (x, y) = (combination(first, first.size, a), combination(second, second.size, b))
  combination_is_offered(first, first.size, a)
  combination_is_offered(second, second.size, b)
  paid_as_owed(x.sum(), y.sum(), sides.total, sides.range)
}

proof fn paid_as_owed(x: Int, y: Int, total: Int, range: Int) {
  require 0 <= total < range
  claim ((x + y).floor_mod(range) == total)
    == (moved(total, :minus, x, range) == moved(0, :plus, y, range))

  reduced_first(total - x, x, range)
  reduced_first(y, x, range)
}

proof fn combination_is_offered(own: [Shares], count: Int, number: Int) {
  require 0 <= count <= own.size,
    0 <= number < product(own, count),
    every shares in own { shares.size > 0 }
  claim every i in 0..count { offers(own[i], combination(own, count, number)[i]) }

  if count > 0 {
    (block, k) = block_of(own, count - 1, number)
    combination_is_offered(own, count - 1, k)
  }
}

// Every choice is one of the combinations.
spec fn number_of(choice: Choice, own: [Shares], count: Int) -> Int {
  require 0 <= count <= own.size and choice.is_from(own)
  claim 0 <= result < product(own, count)
    and combination(own, count, result) == choice.shares[..count]

  if count == 0 { return 0 }
  block = own[count - 1].find_where(share => share == choice.shares[count - 1]) else 0
  k = number_of(choice, own, count - 1)
  proof in_block(own, count - 1, block, k)
  block * product(own, count - 1) + k
}

spec fn Sides.uses(self, left_met: [Bool], right_met: [Bool], place: Int, share: Int) -> Bool {
  if place < @first.size {
    is_used(left_met, @first, @first.size, place, share)
  } else {
    is_used(right_met, @second, @second.size, place - @first.size, share)
  }
}

proof fn used_in_a_half(sides: Sides, left_met: [Bool], right_met: [Bool], place: Int, share: Int) {
  require sides.has_right_sums(),
    are_among(left_met, sides.owed, sides.paid),
    are_among(right_met, sides.paid, sides.owed)
  claim sides.uses(left_met, right_met, place, share)
    == can_meet_with(sides.first + sides.second, sides.total, sides.range, place, share)

  Sides { first, second, owed, paid, total, range } = sides
  prove every a in 0..owed.size {
    every b in 0..paid.size {
      if owed[a] == paid[b]
          and (meets_with(left_met, first, first.size, a, place, share)
            or meets_with(right_met, second, second.size, b, place - first.size, share)) {
        can_meet_with(first + second, total, range, place, share)
      }
    }
  } by {
    pair_meets(sides, a, b)
  }

  prove every choice: Choice {
    if choice.is_from(first + second)
        and choice.total(range) == total
        and choice.takes(place, share) {
      sides.uses(left_met, right_met, place, share)
    }
  } by {
    (x, y) = parted(choice, first, second)
    (a, b) = (number_of(x, first, first.size), number_of(y, second, second.size))
    pair_meets(sides, a, b)
  }
}

spec fn place_in(order: [Int], line: Int) -> Int {
  claim if order.has(line) { 0 <= result < order.size and order[result] == line }

  order.find(line) else 0
}

proof fn same_sum(shares: [Int], moved_shares: [Int], order: [Int]) {
  require is_permutation(order, range_list(0, shares.size)) and moved_shares.size == order.size
  require every place, line in order { shares.get(line) == moved_shares[place] }
  claim moved_shares.sum() == shares.sum()

  prove moved_shares == order.map(line => shares.get(line) else 0)
}

proof fn order_is_ignored(
  lines: [Shares],
  order: [Int],
  total: Int,
  range: Int,
  place: Int,
  share: Int,
) {
  require is_permutation(order, range_list(0, lines.size)), 0 <= place < order.size
  claim can_meet_with(picked(lines, order), total, range, place, share)
    == can_meet_with(lines, total, range, order[place], share)

  (own, all) = (picked(lines, order), range_list(0, lines.size))
  permutation_size(order, all)
  permutation_has_same_items(order, all)
  prove every line in 0..lines.size { order.has(line) } by { prove all[line] == line }
  prove every i, line in order { 0 <= line < lines.size and place_in(order, line) == i }
  prove every choice: Choice {
    if choice.is_from(lines)
        and choice.total(range) == total
        and choice.takes(order[place], share) {
      can_meet_with(own, total, range, place, share)
    }
  } by {
    other = Choice { shares: order.map(line => choice.shares.get(line) else 0) }
    same_sum(choice.shares, other.shares, order)
  }

  prove every choice: Choice {
    if choice.is_from(own) and choice.total(range) == total and choice.takes(place, share) {
      can_meet_with(lines, total, range, order[place], share)
    }
  } by {
    other = Choice { shares: all.map(line => choice.shares.get(place_in(order, line)) else 0) }
    prove other.is_from(lines) and other.total(range) == total and other.takes(order[place], share)
  }
}
