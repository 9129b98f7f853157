// Why subtracting the other lines from the total leaves just what a line can add.
part of totals_by_sets

// Whether the choice takes `start` to a number that's owed.
spec fn pays(choice: Choice, lines: [Shares], owed: Remainders, start: Int) -> Bool {
  choice.is_from(lines) and is_owed(owed, start + choice.shares.sum())
}

spec fn is_owed(owed: Remainders, sum: Int) -> Bool {
  owed.range > 0 and owed.holds(sum.floor_mod(owed.range))
}

spec fn can_pay(lines: [Shares], owed: Remainders, start: Int) -> Bool {
  any choice: Choice { pays(choice, lines, owed, start) }
}

spec fn can_pay_with(lines: [Shares], owed: Remainders, line: Int, share: Int) -> Bool {
  any choice: Choice { pays(choice, lines, owed, 0) and choice.takes(line, share) }
}

// `rest` is all that the lines can leave of what's owed.
spec fn is_rest_of(rest: Remainders, owed: Remainders, lines: [Shares]) -> Bool {
  rest.range == owed.range > 0
    and every n in 0..owed.range { rest.holds(n) == can_pay(lines, owed, n) }
}

spec fn are_judged(answers: [List<Bool>], lines: [Shares], owed: Remainders) -> Bool {
  answers.size == lines.size and every i, shares in lines {
    answers[i].size == shares.size
      and every k, share in shares { answers[i][k] == can_pay_with(lines, owed, i, share) }
  }
}

// What `is_rest_of` says, for a sum that isn't reduced.
proof fn rest_at(rest: Remainders, owed: Remainders, lines: [Shares], sum: Int) {
  require is_rest_of(rest, owed, lines)
  claim is_owed(rest, sum) == can_pay(lines, owed, sum)

  reduced = sum.floor_mod(owed.range)
  prove every choice: Choice {
    pays(choice, lines, owed, sum) == pays(choice, lines, owed, reduced)
  } by {
    reduced_first(sum, choice.shares.sum(), owed.range)
  }
}

proof fn one_more_line(
  rest: Remainders,
  before: Remainders,
  owed: Remainders,
  lines: [Shares],
  shares: Shares,
) {
  require is_rest_of(before, owed, lines) and rest.is_left_of(before, shares)
  require every share in shares { share < owed.range }
  claim is_rest_of(rest, owed, lines + [shares])

  prove every n in 0..owed.range { rest.holds(n) == can_pay(lines + [shares], owed, n) } by {
    prove every share in shares {
      before.holds(wrapped(n + share, owed.range)) == can_pay(lines, owed, n + share)
    } by {
      rest_at(before, owed, lines, n + share)
    }

    paid_by_last(lines, shares, owed, n)
  }
}

proof fn paid_by_last(lines: [Shares], shares: Shares, owed: Remainders, start: Int) {
  claim can_pay(lines + [shares], owed, start)
    == any share in shares { can_pay(lines, owed, start + share) }

  prove every share in shares {
    every choice: Choice {
      if pays(choice, lines, owed, start + share) { can_pay(lines + [shares], owed, start) }
    }
  } by {
    last = Choice { shares: [Int(share)] }
    prove pays(joined(choice, lines, last, [shares]), lines + [shares], owed, start)
  }
}

proof fn stays_full(rest: Remainders, owed: Remainders, lines: [Shares], done: Int) {
  require 0 <= done <= lines.size and are_usable(lines, owed.range)
  require is_rest_of(rest, owed, lines[..done]) and every n in 0..rest.range { rest.holds(n) }
  decreases lines.size - done
  claim is_rest_of(rest, owed, lines)

  if done < lines.size {
    one_more_line(rest, rest, owed, lines[..done], lines[done])
    stays_full(rest, owed, lines, done + 1)
  }
}

proof fn judged_alone(answers: [List<Bool>], lines: [Shares], owed: Remainders) {
  require owed.range > 0 and are_usable(lines, owed.range)
  require lines.size == 1 or every n in 0..owed.range { owed.holds(n) }
  require answers.size == lines.size and every i, shares in lines {
    answers[i].size == shares.size
      and every k, share in shares { answers[i][k] == owed.holds(share) }
  }

  claim are_judged(answers, lines, owed)

  prove every i, shares in lines {
    every share in shares { can_pay_with(lines, owed, i, share) == owed.holds(share) }
  } by {
    choice = Choice { shares: lines.map(each => Int(each.first() else 0)).with_item_at(i, share) }
    prove choice.is_from(lines) and choice.takes(i, share)
    if lines.size == 1 {
      prove every other: Choice {
        if other.is_from(lines) and other.takes(i, share) { other.shares.sum() == share }
      }
    }

    prove pays(choice, lines, owed, 0) == owed.holds(share)
  }
}

proof fn judged_by_halves(
  first: [Shares],
  second: [Shares],
  owed: Remainders,
  owed_by_first: Remainders,
  owed_by_second: Remainders,
  first_answers: [List<Bool>],
  second_answers: [List<Bool>],
) {
  require is_rest_of(owed_by_first, owed, second)
    and are_judged(first_answers, first, owed_by_first)
  require is_rest_of(owed_by_second, owed, first)
    and are_judged(second_answers, second, owed_by_second)
  claim are_judged(first_answers + second_answers, first + second, owed)

  (answers, lines) = (first_answers + second_answers, first + second)
  prove every i, shares in lines {
    every k, share in shares { answers[i][k] == can_pay_with(lines, owed, i, share) }
  } by {
    if i < first.size {
      in_first_half(first, second, owed, owed_by_first, i, share)
    } else {
      in_second_half(first, second, owed, owed_by_second, i - first.size, share)
    }
  }
}

proof fn in_first_half(
  first: [Shares],
  second: [Shares],
  owed: Remainders,
  rest: Remainders,
  line: Int,
  share: Int,
) {
  require is_rest_of(rest, owed, second) and 0 <= line < first.size
  claim can_pay_with(first + second, owed, line, share) == can_pay_with(first, rest, line, share)

  prove every choice: Choice {
    if pays(choice, first + second, owed, 0) and choice.takes(line, share) {
      can_pay_with(first, rest, line, share)
    }
  } by {
    (a, b) = parted(choice, first, second)
    prove pays(b, second, owed, a.shares.sum())
    rest_at(rest, owed, second, a.shares.sum())
    prove pays(a, first, rest, 0) and a.takes(line, share)
  }

  prove every a: Choice {
    if pays(a, first, rest, 0) and a.takes(line, share) {
      can_pay_with(first + second, owed, line, share)
    }
  } by {
    rest_at(rest, owed, second, a.shares.sum())
    prove every b: Choice {
      if pays(b, second, owed, a.shares.sum()) { can_pay_with(first + second, owed, line, share) }
    } by {
      whole = joined(a, first, b, second)
      prove pays(whole, first + second, owed, 0) and whole.takes(line, share)
    }
  }
}

proof fn in_second_half(
  first: [Shares],
  second: [Shares],
  owed: Remainders,
  rest: Remainders,
  line: Int,
  share: Int,
) {
  require is_rest_of(rest, owed, first) and 0 <= line < second.size
  claim can_pay_with(first + second, owed, first.size + line, share)
    == can_pay_with(second, rest, line, share)

  place = first.size + line
  prove every choice: Choice {
    if pays(choice, first + second, owed, 0) and choice.takes(place, share) {
      can_pay_with(second, rest, line, share)
    }
  } by {
    (a, b) = parted(choice, first, second)
    prove pays(a, first, owed, b.shares.sum())
    rest_at(rest, owed, first, b.shares.sum())
    prove pays(b, second, rest, 0) and b.takes(line, share)
  }

  prove every b: Choice {
    if pays(b, second, rest, 0) and b.takes(line, share) {
      can_pay_with(first + second, owed, place, share)
    }
  } by {
    rest_at(rest, owed, first, b.shares.sum())
    prove every a: Choice {
      if pays(a, first, owed, b.shares.sum()) { can_pay_with(first + second, owed, place, share) }
    } by {
      whole = joined(a, first, b, second)
      prove pays(whole, first + second, owed, 0) and whole.takes(place, share)
    }
  }
}
