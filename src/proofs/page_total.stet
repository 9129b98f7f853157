// Why the lines that have no choice can be subtracted from the total beforehand, and why a total
// that's met still is once some rivals are dropped.
part of page_total

spec fn settled_sum(lines: [Shares], count: Int) -> Int {
  if not 1 <= count <= lines.size { return 0 }
  settled_sum(lines, count - 1) + (if lines[count - 1] is [only] { Int(only) } else { 0 })
}

// Whether `short` is what `full` chooses for the tied ones of the first `count` lines.
spec fn are_alike(full: Choice, short: Choice, lines: [Shares], count: Int) -> Bool {
  0 <= count <= lines.size
    and full.is_from(lines[..count])
    and short.is_from(tied_lines(lines, count))
    and full.shares.sum() == short.shares.sum() + settled_sum(lines, count)
    and every i in 0..count {
      lines[i].size == 1 or short.takes(tied_lines(lines, i).size, full.shares[i])
    }
}

spec fn shortened(full: Choice, lines: [Shares], count: Int) -> Choice {
  require 0 <= count <= lines.size and full.is_from(lines[..count])
  decreases count
  claim are_alike(full, result, lines, count)

  if count == 0 { return full }
  earlier = shortened(Choice { shares: full.shares[..count - 1] }, lines, count - 1)
  if lines[count - 1].size == 1 {
    earlier
  } else {
    Choice { shares: earlier.shares + [full.shares[count - 1]] }
  }
}

spec fn filled_out(short: Choice, lines: [Shares], count: Int) -> Choice {
  require 0 <= count <= lines.size and short.is_from(tied_lines(lines, count))
  decreases count
  claim are_alike(result, short, lines, count)

  if count == 0 { return short }
  if lines[count - 1] is [only] {
    return Choice { shares: filled_out(short, lines, count - 1).shares + [Int(only)] }
  }

  last = short.shares.size - 1
  earlier = filled_out(Choice { shares: short.shares[..last] }, lines, count - 1)
  Choice { shares: earlier.shares + [short.shares[last]] }
}

proof fn same_outcome(full: Choice, short: Choice, sum: Sum, owed: Int) {
  require are_alike(full, short, sum.lines, sum.lines.size) and is_owed(sum, owed)
  claim (full.total(sum.range) == sum.total) == (short.total(sum.range) == owed)

  settled = settled_sum(sum.lines, sum.lines.size)
  reduced_first(full.shares.sum(), -settled, sum.range)
}

spec fn is_owed(sum: Sum, owed: Int) -> Bool {
  0 <= sum.total < sum.range
    and owed == (sum.total - settled_sum(sum.lines, sum.lines.size)).floor_mod(sum.range)
}

proof fn only_ties_matter(sum: Sum, owed: Int, allowed: List<List<Bool>>?) {
  spec tied = tied_lines(sum.lines, sum.lines.size)

  require is_owed(sum, owed)

  claim sum.can_be_met() == can_meet(tied, owed, sum.range)
  claim if allowed is some(answers) and are_right(answers, tied, owed, sum.range) {
    sum.is_answered_by(answers)
  }

  Sum { lines, total, range } = sum
  prove every full: Choice {
    if full.is_from(lines) and full.total(range) == total {
      can_meet(tied, owed, range) and every i, share in full.shares {
        lines[i].size == 1 or can_meet_with(tied, owed, range, tied_lines(lines, i).size, share)
      }
    }
  } by {
    same_outcome(full, shortened(full, lines, lines.size), sum, owed)
  }

  prove every short: Choice {
    if short.is_from(tied) and short.total(range) == owed {
      can_meet(lines, total, range) and every i, shares in lines {
        every share in shares {
          if shares.size != 1 and short.takes(tied_lines(lines, i).size, share) {
            can_meet_with(lines, total, range, i, share)
          }
        }
      }
    }
  } by {
    same_outcome(filled_out(short, lines, lines.size), short, sum, owed)
  }
}

spec fn flagged_rivals(rivals: [Candidate], flags: [Bool], count: Int) -> List<Candidate> {
  if not 1 <= count <= rivals.size { return [] }
  earlier = flagged_rivals(rivals, flags, count - 1)
  if flags.get(count - 1) == true { earlier + [rivals[count - 1]] } else { earlier }
}

proof fn flags_as_allowed(rivals: [Candidate], flags: [Bool], sum: Sum, i: Int, count: Int) {
  require every k in 0..count { flags.get(k) == sum.allows(i, k) }
  claim flagged_rivals(rivals, flags, count) == allowed_rivals(rivals, sum, i, count)

  if count > 0 { flags_as_allowed(rivals, flags, sum, i, count - 1) }
}

proof fn lone_rival_is_allowed(sum: Sum, i: Int, finding: Finding) {
  require 0 <= i < sum.lines.size
  claim if sum.can_be_met()
      and sum.lines[i].size == 1
      and finding is :candidates(rivals)
      and rivals.size == 1 {
    allowed_rivals(rivals, sum, i, 1) == rivals
  }
}

proof fn is_still_met(
  rules: Rules,
  repairs: Repairs,
  lines: [Line],
  before: [Finding],
  after: [Finding],
  sum: Sum,
) {
  require before.size == lines.size == after.size

  spec narrowed = all_shares(rules, repairs, lines, after)

  require sum.lines == all_shares(rules, repairs, lines, before)
  require sum.can_be_met() and are_narrowed(after, before, sum)

  claim can_meet(narrowed, sum.total, sum.range)

  // Each rival in a choice that gives the total is allowed, so it's still on offer.
  prove every choice: Choice {
    if choice.is_from(sum.lines) and choice.total(sum.range) == sum.total {
      choice.is_from(narrowed)
    }
  } by {
    prove every i, line in lines { offers(narrowed[i], choice.shares[i]) } by {
      if before[i] is :candidates(rivals)
          and after[i] is :candidates(left)
          and sum.lines[i].find_where(share => share == choice.shares[i]) is some(k) {
        still_on_offer(rules, repairs, line, rivals, k, left)
      }
    }
  }
}

proof fn still_on_offer(
  rules: Rules,
  repairs: Repairs,
  line: Line,
  rivals: List<Candidate>,
  k: Int,
  left: List<Candidate>,
) {
  require 0 <= k < rivals.size and left.has(rivals[k])
  claim offers(
    shares_for(rules, repairs, line, :candidates(left)),
    shares_for(rules, repairs, line, :candidates(rivals))[k],
  )
}
