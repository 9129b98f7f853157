// Why a page that meets its total still does once its verdicts are in.
part of mend

spec fn flagged_rivals(rivals: [Rival], flags: [Bool], count: Int) -> List<Rival> {
  if not 1 <= count <= rivals.size { return [] }
  earlier = flagged_rivals(rivals, flags, count - 1)
  if flags.get(count - 1) == true { earlier + [rivals[count - 1]] } else { earlier }
}

proof fn flags_as_allowed(rivals: [Rival], flags: [Bool], sum: Sum, i: Int, count: Int) {
  require every k in 0..count { flags.get(k) == sum.allows(i, k) }
  claim flagged_rivals(rivals, flags, count) == allowed_rivals(rivals, sum, i, count)

  if count > 0 { flags_as_allowed(rivals, flags, sum, i, count - 1) }
}

proof fn lone_rival_is_allowed(sum: Sum, i: Int, finding: Finding) {
  require 0 <= i < sum.lines.size
  claim if sum.can_be_met()
      and sum.lines[i].size == 1
      and finding is :rivals(rivals)
      and rivals.size == 1 {
    allowed_rivals(rivals, sum, i, 1) == rivals
  }
}

proof fn total_is_respected(
  rules: Rules,
  repairs: Repairs,
  lines: [Line],
  found: [Finding],
  verdicts: [Verdict],
  total: TotalCheck,
) {
  require found.size == lines.size == verdicts.size

  spec sum = page_total.sum_for(rules, repairs, lines, found)

  require (total is :met | :by_chance | :missed) == page_total.can_be_checked(rules, lines, found)
  require if total is :met { sum.can_be_met() }
  require every i, finding in found { follows(rules, verdicts[i], finding, i, sum, total, repairs) }

  claim respects_total(rules, repairs, lines, verdicts, total)

  // Each rival in a choice that gives the total is allowed, so it's still on offer.
  prove every choice: Choice {
    if total is :met and choice.is_from(sum.lines) and choice.total(sum.range) == sum.total {
      adds_up(choice, rules, repairs, lines, verdicts)
    }
  } by {
    prove every i, line in lines {
      offers(shares_after(rules, repairs, line, verdicts[i]), choice.shares[i])
    } by {
      if found[i] is :rivals(rivals)
          and sum.lines[i].find_where(share => share == choice.shares[i]) is some(k) {
        still_on_offer(
          rules,
          repairs,
          line,
          rivals,
          k,
          allowed_rivals(rivals, sum, i, rivals.size),
          verdicts[i],
        )
      }
    }
  }
}

proof fn still_on_offer(
  rules: Rules,
  repairs: Repairs,
  line: Line,
  rivals: List<Rival>,
  k: Int,
  left: [Rival],
  verdict: Verdict,
) {
  require 0 <= k < rivals.size and left.has(rivals[k]) and is_chosen_from(repairs, left, verdict)
  claim offers(
    shares_after(rules, repairs, line, verdict),
    page_total.shares_for(rules, repairs, line, :rivals(rivals))[k],
  )
}
