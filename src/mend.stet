// Decides which of a page's repairs to accept, and writes the page with them.
//
// A page goes through these steps once, in this order:
// 1. Each line gets a finding, from its own checksum (findings.stet).
// 2. The total is checked, and drops the rivals that can't be part of it (page_total.stet).
// 3. If it's missed or can't be read, slack may find readings that fit it (slack.stet).
// 4. Each finding becomes a verdict, and the page is written.
// The report is then made from the verdicts and the total's fate (report.stet).
import ./choices { Choice, offers }
import ./findings { Candidate, Examiner, Finding, Rules, disagrees, is_heading, is_open_to_repair }
import ./listing { Line }
import ./lookalikes { Fix }
import ./page_total { TotalFate }
import ./ranker { Ranker }
import ./repairs { Listed, Repairs }
import ./slack
import ./totals { Totaler }

part proofs/mend

pub data Repair { text: List<u8>, fixes: List<Fix> }

// A line that isn't repaired stays as scanned, or is left out if it was found to be a heading.
pub type Verdict = repaired(Repair) | unrepaired(Finding)

pub data MendedPage { output: List<u8>, verdicts: List<Verdict>, total: TotalFate }

// The tables and scratch space that are reused from page to page. `repairs` has those that the last
// page's verdicts refer to.
pub type Workbench {
  examiner: Examiner,
  totaler: Totaler,
  ranker: Ranker?,  // Only slack needs one.
  pub readonly repairs: Repairs,
}

pub fn Workbench.new(rules: Rules) -> Workbench {
  Workbench {
    examiner: Examiner(rules),
    totaler: Totaler(rules.recipe.page?.range() else 1),
    ranker: if rules.slack > 0 {
      Ranker(rules.recipe.line.checksum, rules.lookalikes)
    } else {
      none
    },
    repairs: Repairs {},
  }
}

pub fn mend_page(rules: Rules, edit bench: Workbench, lines: [Line]) -> MendedPage {
  claim result.verdicts.size == lines.size
  claim result.output == written(lines, result.verdicts, lines.size)
  claim every i, line in lines { is_sound(rules, line, result.verdicts[i]) }

  // The harm: a line that the user vouched for comes out different.
  claim every i, line in lines {
    if line.role is :confirmed { written_line(line, result.verdicts[i]) == line.as_scanned() }
  }

  // The harm: the same, because its mark is out of place, or because lines that end with a carriage
  // return are taken for one.
  claim every i, line in lines {
    if line.text.contains("[ok]") or (line.head + line.text).has('\r') {
      written_line(line, result.verdicts[i]) == line.as_scanned()
    }
  }

  // The harm: a page number comes back with text that was made up for it.
  claim every i, line in lines {
    if every byte in line.text { byte is ' ' | '\t' | '\u{C}' } {
      result.verdicts[i] is not :repaired(_)
    }
  }

  claim every i, line in lines {
    (result.verdicts[i] is :unrepaired(:heading)) == is_heading(rules, line)
  }

  // The harm: a total, a line that was right or one that the user didn't name is lost.
  claim every i, line in lines {
    if result.verdicts[i] is :unrepaired(:heading) {
      line.role is not :total
        and not rules.recipe.line.agrees(line.text, line.printed)
        and any text in rules.headings { (line.head + line.text).contains(text) }
    }
  }

  // The harm: a line that was right is changed, or one that's wrong passes for right.
  claim every i, line in lines {
    (result.verdicts[i] is :unrepaired(:nothing_wrong)) == not disagrees(rules, line)
  }

  // The harm: a page is repaired in a way that its total rules out.
  claim respects_total(rules, bench.repairs, lines, result.verdicts, result.total)

  // The harm: the magazine printed totals, and a page is changed with none to vouch for it.
  claim if rules.recipe.page is not none and result.total is not :met | :met_by_slack(_) {
    every i, line in lines {
      is_heading(rules, line) or written_line(line, result.verdicts[i]) == line.as_scanned()
    }
  }

  // The harm: a page has so many tries that a wrong one adds up, and its total counts as met.
  claim page_total.has_too_many_tries returned false or result.total is not :met | :met_by_slack(_)

  claim accounts_for_ending(rules, lines, result.total)

  bench.repairs.clear()
  var found = List<Finding>()
  found.reserve(lines.size)
  for done, line in lines {
    invariant found.size == done

    found.push(bench.examiner.examine(rules, line, edit bench.repairs))
  }

  (verdicts, total) = decide(rules, edit bench, lines, found)
  MendedPage { output: write(lines, verdicts), verdicts, total }
}

// Takes a page from its findings to its verdicts, and says what became of its total.
fn decide(
  rules: Rules,
  edit bench: Workbench,
  lines: [Line],
  take found: List<Finding>,
) -> (List<Verdict>, TotalFate) {
  require found.size == lines.size
  proved require every i, line in lines { found[i].is_true_of(rules, line) }
  spec findings = old found
  spec sum = page_total.sum_for(rules, old bench.repairs, lines, findings)
  claim result.0.size == lines.size
  claim every i, line in lines { is_sound(rules, line, result.0[i]) }
  claim respects_total(rules, bench.repairs, lines, result.0, result.1)
  claim accounts_for_ending(rules, lines, result.1)
  claim if page_total.are_too_many_tries(rules, findings) {
    result.1 is not :met | :met_by_slack(_)
  }

  claim page_total.has_too_many_tries returned false or result.1 is not :met | :met_by_slack(_)
  claim if rules.recipe.page is not none and result.1 is not :met | :met_by_slack(_) {
    every verdict in result.0 { verdict is not :repaired(_) }
  }

  // Unless slack has winners, each line is judged by its own rivals that the total allows.
  claim if not result.1.has_winners() {
    every i, finding in findings {
      if finding is :candidates(rivals) and result.1 is :met {
        left = page_total.allowed_rivals(rivals, sum, i, rivals.size)
        is_chosen_from(bench.repairs, left, result.0[i])
      } else {
        follows(rules, result.0[i], finding, result.1, bench.repairs)
      }
    }
  }

  // The harm: one of two rivals that the total can't separate is picked, or isn't shown.
  claim every i, finding in findings {
    if finding is :candidates(rivals) and not result.1.has_winners() {
      every a in 0..rivals.size {
        every b in 0..rivals.size {
          if a != b and (result.1 is not :met or sum.allows(i, a) and sum.allows(i, b)) {
            result.0[i] is :unrepaired(:candidates(shown)) and shown.has(rivals[a])
          }
        }
      }
    }
  }

  var total = page_total.check(rules, edit bench.totaler, bench.repairs, lines, edit found)
  use_slack(rules, edit bench, lines, edit found, edit total)
  (judge(rules, bench.repairs, lines, found, total), total)
}

// Gives slack to a page whose total is missed or can't be read.
fn use_slack(
  rules: Rules,
  edit bench: Workbench,
  lines: [Line],
  edit found: List<Finding>,
  edit total: TotalFate,
) {
  proved require total.is_true_of(rules, bench.repairs, lines, found) and not total.has_winners()
  proved require accounts_for_ending(rules, lines, total)
  claim total.is_true_of(rules, bench.repairs, lines, found)
  claim accounts_for_ending(rules, lines, total)
  claim slack.differ_only_in_candidates(found, old found)
  claim if not total.has_winners() { identical(found, old found) and total.is_like(old total) }
  claim if total is :met_by_slack(_) { not page_total.are_too_many_tries(rules, old found) }
  claim page_total.has_too_many_tries returned false or total is not :met_by_slack(_)

  // The harm: slack is used where it wasn't asked for, or upsets a page that met its total.
  claim if rules.slack == 0 or old total is not :missed(_) | :unreadable(_) {
    total == old total and identical(bench.repairs, old bench.repairs)
  }

  if rules.slack == 0 or total is not :missed(_) | :unreadable(_) { return }
  if not page_total.blocking_lines(found).is_empty() { return }

  // The tries are counted from the rivals. Choices that mix several winners are never tried.
  had_too_many_tries = page_total.has_too_many_tries(rules, found)
  edit ranker = bench.ranker else panic("the workbench is for rules with no slack")
  slack.narrow(
    rules,
    bench.examiner,
    edit ranker,
    lines,
    edit found,
    edit total,
    edit bench.repairs,
  )
  if total is not :met_by_slack(_) { return }

  // Finding the readings isn't proved, so the winners are checked here.
  if had_too_many_tries { panic("slack met the total of a page with too many tries") }
  if page_total.add_up(rules, edit bench.totaler, bench.repairs, lines, found) is none {
    panic("the winners don't meet the total")
  }
}

// Turns each line's finding into its verdict. A repair needs a total that's met, unless the
// magazine printed none.
fn judge(
  rules: Rules,
  repairs: Repairs,
  lines: [Line],
  take found: List<Finding>,
  total: TotalFate,
) -> List<Verdict> {
  proved require total.is_true_of(rules, repairs, lines, found)
  proved require every i, line in lines { found[i].is_true_of(rules, line) }
  spec findings = old found
  claim result.size == lines.size
  claim every i, line in lines { is_sound(rules, line, result[i]) }
  claim every i, finding in findings { follows(rules, result[i], finding, total, repairs) }
  claim respects_total(rules, repairs, lines, result, total)

  // The harm: a page is changed on the word of a total that may be misread.
  claim if total is :maybe_misread(_) {
    every verdict in result { verdict is not :repaired(_) }
  }

  may_repair = total.is_met() or rules.recipe.page is none
  var verdicts = List<Verdict>()
  verdicts.reserve(lines.size)
  for done, line in lines {
    invariant verdicts.size == done and found.size == lines.size

    verdicts.push(match replace(edit found[done], :nothing_wrong) {
      :candidates(candidates) if may_repair => choose(rules, repairs, line, candidates)
      finding => :unrepaired(finding)
    })
  }

  proof total_is_respected(rules, repairs, lines, findings, verdicts, total)
  verdicts
}

// Accepts a repair that's the only candidate. The search isn't proved, so its answer is checked
// here.
fn choose(rules: Rules, repairs: Repairs, line: Line, take candidates: List<Candidate>) -> Verdict {
  claim if is_open_to_repair(rules, line) { is_sound(rules, line, result) }
  claim is_chosen_from(repairs, old candidates, result)

  [:repair(listed)] = candidates else return :unrepaired(:candidates(candidates))
  if line.has_blank_text() { panic("the search made up text for a number that has none") }

  fixes = repairs.fixes_of(listed)
  text = lookalikes.apply(rules.lookalikes.rows, line.text, fixes)
    else panic("the search made an edit that isn't in the table")
  if text != repairs.text_of(listed) { panic("the search's edits don't give its text") }
  if not rules.recipe.line.agrees(text, line.printed) {
    panic("the search made a repair that doesn't match its checksum")
  }

  if lookalikes.cost_of(rules.lookalikes.rows, fixes) > rules.max_cost {
    panic("the search made a repair that costs more than the limit")
  }

  :repaired(Repair { text, fixes })
}

fn write(lines: [Line], verdicts: [Verdict]) -> List<u8> {
  require verdicts.size == lines.size
  claim result == written(lines, verdicts, lines.size)

  var output = List<u8>()
  output.reserve(lines.sum(line => line.head.size + line.text.size + 4))
  for done, line in lines {
    if verdicts[done] is :unrepaired(:heading) { continue }
    output.extend(line.head)
    output.extend(if verdicts[done] is :repaired(repair) { repair.text[..] } else { line.text })
    output.extend(line.ending)
  }

  output
}

// A repair is only for a line that's open to one and has some text. It matches that line's
// checksum, uses only listed confusions, and costs no more than the limit. Just the headings are
// left out.
pub spec fn is_sound(rules: Rules, line: Line, verdict: Verdict) -> Bool {
  match verdict {
    :unrepaired(finding) => finding.is_true_of(rules, line)
    :repaired(repair) => {
      is_open_to_repair(rules, line)
        and not line.has_blank_text()
        and rules.recipe.line.agrees(repair.text, line.printed)
        and lookalikes.are_listed(rules.lookalikes.rows, line.text, repair.fixes)
        and repair.text == lookalikes.fixed(rules.lookalikes.rows, line.text, repair.fixes)
        and lookalikes.total_cost(rules.lookalikes.rows, repair.fixes) <= rules.max_cost
    }
  }
}

// Whether this is the verdict that a finding calls for, once the total has had its say.
spec fn follows(
  rules: Rules,
  verdict: Verdict,
  finding: Finding,
  total: TotalFate,
  repairs: Repairs,
) -> Bool {
  if finding is :candidates(candidates)
      and (total is :met | :met_by_slack(_) or rules.recipe.page is none) {
    is_chosen_from(repairs, candidates, verdict)
  } else {
    verdict is :unrepaired(kept) and identical(kept, finding)
  }
}

// A repair that's the only candidate is accepted. Otherwise all are kept, to be shown.
spec fn is_chosen_from(repairs: Repairs, candidates: [Candidate], verdict: Verdict) -> Bool {
  if candidates is [:repair(only)] {
    verdict is :repaired(repair) and repair.text == repairs.listed_text(only)
  } else {
    verdict is :unrepaired(:candidates(kept)) and kept == candidates
  }
}

// A total is checked unless it can't be. If it's missed, or may be misread or met by chance,
// nothing is repaired. If it's met, the page adds up to it as it's written, with one of the
// candidates that are shown for each line that has any.
spec fn respects_total(
  rules: Rules,
  repairs: Repairs,
  lines: [Line],
  verdicts: [Verdict],
  total: TotalFate,
) -> Bool {
  match total {
    :met | :met_by_slack(_) => verdicts.size == lines.size
      and any choice: Choice { adds_up(choice, rules, repairs, lines, verdicts) }
    :missed(_) | :maybe_misread(_) | :by_chance => every verdict in verdicts {
      verdict is not :repaired(_)
    }
    :blocked(_) | :unreadable(_) | :not_in_recipe | :unfinished | :absent => {
      page_total.printed_total(rules, lines) is none
        or any verdict in verdicts { verdict is :unrepaired(:unexplained(_) | :too_many(_, _)) }
    }
  }
}

// A page with no total is unfinished, unless it has nothing for one to check or the recipe has no
// page checksum.
spec fn accounts_for_ending(rules: Rules, lines: [Line], total: TotalFate) -> Bool {
  if lines.last()?.role == :total { return total is not :unfinished | :absent }
  is_needed = rules.recipe.page is not none
    and any line in lines { line.role is not :blank and not is_heading(rules, line) }
  if is_needed { total is :unfinished } else { total is :absent }
}

spec fn adds_up(
  choice: Choice,
  rules: Rules,
  repairs: Repairs,
  lines: [Line],
  verdicts: [Verdict],
) -> Bool {
  page_total.printed_total(rules, lines) is some((total, range))
    and choice.total(range) == total
    and choice.shares.size == lines.size == verdicts.size
    and every i, line in lines {
      offers(shares_after(rules, repairs, line, verdicts[i]), choice.shares[i])
    }
}

spec fn shares_after(rules: Rules, repairs: Repairs, line: Line, verdict: Verdict) -> List<u32> {
  match verdict {
    :repaired(repair) => [page_total.share_of(rules, repair.text)]
    :unrepaired(finding) => page_total.shares_for(rules, repairs, line, finding)
  }
}

// The output for the first `count` lines.
pub spec fn written(lines: [Line], verdicts: [Verdict], count: Int) -> [u8] {
  if not 1 <= count <= min(lines.size, verdicts.size) { return [] }
  written(lines, verdicts, count - 1) + written_line(lines[count - 1], verdicts[count - 1])
}

pub spec fn written_line(line: Line, verdict: Verdict) -> [u8] {
  match verdict {
    :repaired(repair) => line.head + repair.text + line.ending
    :unrepaired(:heading) => []
    :unrepaired(_) => line.as_scanned()
  }
}
