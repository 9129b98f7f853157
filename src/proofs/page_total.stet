// Why the lines that have no choice can be subtracted from the total beforehand.
part of page_total

spec fn settled_sum(lines: [Shares], count: Int) -> Int {
  if not 1 <= count <= lines.size { return 0 }
  settled_sum(lines, count - 1) + (if lines[count - 1] is [only] { Int(only) } else { 0 })
}

// Whether `short` is what `full` chooses for the tied ones of the first `count` lines.
spec fn are_alike(full: Choice, short: Choice, lines: [Shares], count: Int) -> Bool {
  0 <= count <= lines.size
    and full.is_from(lines[..count])
    and short.is_from(tied_lines(lines, count))
    and full.shares.sum() == short.shares.sum() + settled_sum(lines, count)
    and every i in 0..count {
      lines[i].size == 1 or short.takes(tied_lines(lines, i).size, full.shares[i])
    }
}

spec fn shortened(full: Choice, lines: [Shares], count: Int) -> Choice {
  require 0 <= count <= lines.size and full.is_from(lines[..count])
  decreases count
  claim are_alike(full, result, lines, count)

  if count == 0 { return full }
  earlier = shortened(Choice { shares: full.shares[..count - 1] }, lines, count - 1)
  if lines[count - 1].size == 1 {
    earlier
  } else {
    Choice { shares: earlier.shares + [full.shares[count - 1]] }
  }
}

spec fn filled_out(short: Choice, lines: [Shares], count: Int) -> Choice {
  require 0 <= count <= lines.size and short.is_from(tied_lines(lines, count))
  decreases count
  claim are_alike(result, short, lines, count)

  if count == 0 { return short }
  if lines[count - 1] is [only] {
    return Choice { shares: filled_out(short, lines, count - 1).shares + [Int(only)] }
  }

  last = short.shares.size - 1
  earlier = filled_out(Choice { shares: short.shares[..last] }, lines, count - 1)
  Choice { shares: earlier.shares + [short.shares[last]] }
}

proof fn same_outcome(full: Choice, short: Choice, sum: Sum, owed: Int) {
  require are_alike(full, short, sum.lines, sum.lines.size) and is_owed(sum, owed)
  claim (full.total(sum.range) == sum.total) == (short.total(sum.range) == owed)

  settled = settled_sum(sum.lines, sum.lines.size)
  reduced_first(full.shares.sum(), -settled, sum.range)
}

spec fn is_owed(sum: Sum, owed: Int) -> Bool {
  0 <= sum.total < sum.range
    and owed == (sum.total - settled_sum(sum.lines, sum.lines.size)).floor_mod(sum.range)
}

proof fn only_ties_matter(sum: Sum, owed: Int, allowed: List<List<Bool>>?) {
  spec tied = tied_lines(sum.lines, sum.lines.size)

  require is_owed(sum, owed)

  claim sum.can_be_met() == can_meet(tied, owed, sum.range)
  claim if allowed is some(answers) and are_right(answers, tied, owed, sum.range) {
    sum.is_answered_by(answers)
  }

  Sum { lines, total, range } = sum
  prove every full: Choice {
    if full.is_from(lines) and full.total(range) == total {
      can_meet(tied, owed, range) and every i, share in full.shares {
        lines[i].size == 1 or can_meet_with(tied, owed, range, tied_lines(lines, i).size, share)
      }
    }
  } by {
    same_outcome(full, shortened(full, lines, lines.size), sum, owed)
  }

  prove every short: Choice {
    if short.is_from(tied) and short.total(range) == owed {
      can_meet(lines, total, range) and every i, shares in lines {
        every share in shares {
          if shares.size != 1 and short.takes(tied_lines(lines, i).size, share) {
            can_meet_with(lines, total, range, i, share)
          }
        }
      }
    }
  } by {
    same_outcome(filled_out(short, lines, lines.size), short, sum, owed)
  }
}
