// Why a page that meets its total still does once its verdicts are in.
part of mend

proof fn total_is_respected(
  rules: Rules,
  repairs: Repairs,
  lines: [Line],
  found: [Finding],
  verdicts: [Verdict],
  total: TotalFate,
) {
  require found.size == lines.size == verdicts.size
  require total.is_true_of(rules, repairs, lines, found)
  require every i, finding in found { follows(rules, verdicts[i], finding, total, repairs) }

  claim respects_total(rules, repairs, lines, verdicts, total)

  // A verdict offers the total just what its finding did, so the same choice still adds up.
  spec shares = page_total.all_shares(rules, repairs, lines, found)
  prove every i, line in lines { shares_after(rules, repairs, line, verdicts[i]) == shares[i] }
}
