// Decides which of a page's repairs to accept, and writes the page with them.
import ./choices { Choice, offers }
import ./findings { Examiner, Finding, Rival, Rules, disagrees, is_heading, is_open_to_repair }
import ./listing { Line }
import ./lookalikes { Fix }
import ./page_total { Sum, TotalCheck }
import ./ranker { Ranker }
import ./repairs { Listed, Repairs }
import ./slack { SlackOutcome }
import ./totals { Totaler }

part proofs/mend

pub data Repair { text: List<u8>, fixes: List<Fix> }

// A line that isn't repaired stays as scanned, or is left out if it was found to be a heading.
pub type Verdict = repaired(Repair) | unrepaired(Finding)

pub data MendedPage {
  output: List<u8>,
  verdicts: List<Verdict>,
  total: TotalCheck,
  slack: SlackOutcome,
}

// The tables and scratch space that are reused from page to page. `repairs` has those that the last
// page's verdicts refer to.
pub type Workbench {
  examiner: Examiner,
  totaler: Totaler,
  ranker: Ranker?,  // Only slack needs one.
  pub readonly repairs: Repairs,
}

pub fn Workbench.new(rules: Rules) -> Workbench {
  Workbench {
    examiner: Examiner(rules),
    totaler: Totaler(rules.recipe.page?.range() else 1),
    ranker: if rules.slack > 0 {
      Ranker(rules.recipe.line.checksum, rules.lookalikes)
    } else {
      none
    },
    repairs: Repairs {},
  }
}

pub fn mend_page(rules: Rules, edit bench: Workbench, lines: [Line]) -> MendedPage {
  claim result.verdicts.size == lines.size
  claim result.output == written(lines, result.verdicts, lines.size)
  claim every i, line in lines { is_sound(rules, line, result.verdicts[i]) }

  // The harm: a line that the user vouched for comes out different.
  claim every i, line in lines {
    if line.role is :confirmed { written_line(line, result.verdicts[i]) == line.as_scanned() }
  }

  // The harm: the same, because its mark is out of place, or because lines that end with a carriage
  // return are taken for one.
  claim every i, line in lines {
    if line.text.contains("[ok]") or (line.head + line.text).has('\r') {
      written_line(line, result.verdicts[i]) == line.as_scanned()
    }
  }

  // The harm: a page number comes back with text that was made up for it.
  claim every i, line in lines {
    if every byte in line.text { byte is ' ' | '\t' | '\u{C}' } {
      result.verdicts[i] is not :repaired(_)
    }
  }

  claim every i, line in lines {
    (result.verdicts[i] is :unrepaired(:heading)) == is_heading(rules, line)
  }

  // The harm: a total, a line that was right or one that the user didn't name is lost.
  claim every i, line in lines {
    if result.verdicts[i] is :unrepaired(:heading) {
      line.role is not :total
        and not rules.recipe.line.agrees(line.text, line.printed)
        and any text in rules.headings { (line.head + line.text).contains(text) }
    }
  }

  // The harm: a line that was right is changed, or one that's wrong passes for right.
  claim every i, line in lines {
    (result.verdicts[i] is :unrepaired(:nothing_wrong)) == not disagrees(rules, line)
  }

  // The harm: a page is repaired in a way that its total rules out.
  claim respects_total(rules, bench.repairs, lines, result.verdicts, result.total)

  // The harm: the magazine printed totals, and a page is changed with none to vouch for it.
  claim if rules.recipe.page is not none and result.total is not :met {
    every i, line in lines {
      is_heading(rules, line) or written_line(line, result.verdicts[i]) == line.as_scanned()
    }
  }

  // The harm: a page has so many tries that a wrong one adds up, and its total counts as met.
  claim page_total.has_too_many_tries returned false or result.total is not :met

  claim accounts_for_ending(rules, lines, result.total)

  bench.repairs.clear()
  var found = List<Finding>()
  found.reserve(lines.size)
  for done, line in lines {
    invariant found.size == done

    found.push(bench.examiner.examine(rules, line, edit bench.repairs))
  }

  is_crowded = page_total.has_too_many_tries(rules, found)
  var (verdicts, total) = judge(rules, edit bench.totaler, bench.repairs, lines, found, is_crowded)
  outcome = reconsider(rules, edit bench, lines, is_crowded, edit verdicts, edit total)
  MendedPage { output: write(lines, verdicts), verdicts, total, slack: outcome }
}

// Gives slack to a page whose total is missed or can't be read.
fn reconsider(
  rules: Rules,
  edit bench: Workbench,
  lines: [Line],
  is_crowded: Bool,
  edit verdicts: List<Verdict>,
  edit total: TotalCheck,
) -> SlackOutcome {
  proved require verdicts.size == lines.size
  proved require every i, line in lines { is_sound(rules, line, verdicts[i]) }
  proved require respects_total(rules, bench.repairs, lines, verdicts, total)
  claim verdicts.size == lines.size
  claim every i, line in lines { is_sound(rules, line, verdicts[i]) }
  claim respects_total(rules, bench.repairs, lines, verdicts, total)

  // The harm: slack is used where it wasn't asked for, or upsets a page that met its total.
  claim if rules.slack == 0 or old total is not :missed | :unreadable { result is :unused }
  claim if result is :unused | :cut { identical(verdicts, old verdicts) }
  claim if result is :met(_) { total is :met and not is_crowded } else { total == old total }

  // The harm: a page is changed on the word of a total that may be misread.
  claim if result is :misread(_) {
    every verdict in verdicts { verdict is not :repaired(_) }
  }

  if rules.slack == 0 or total is not :missed | :unreadable { return :unused }

  var found = verdicts.map(verdict => match verdict {
    :unrepaired(finding) => finding
    :repaired(_) => panic("a page was changed without its total")
  })

  if not page_total.blocking_lines(found).is_empty() { return :unused }

  edit ranker = bench.ranker else panic("the workbench is for rules with no slack")
  outcome = slack.narrow(rules, bench.examiner, edit ranker, lines, edit found, edit bench.repairs)
  match outcome {
    :unused | :cut => {}
    :misread(_) => verdicts = found.map(finding => Verdict.unrepaired(finding))
    :met(_) => {
      // The winning readings are judged as any rivals are, so their repairs get the same checks.
      // Choices that mix several winners were never tried, so the tries aren't counted again.
      (verdicts, total) = judge(rules, edit bench.totaler, bench.repairs, lines, found, is_crowded)
      if total is not :met { panic("the winners don't meet the total") }
    }
  }

  outcome
}

// Turns each line's finding into its verdict, by the page's total.
fn judge(
  rules: Rules,
  edit totaler: Totaler,
  repairs: Repairs,
  lines: [Line],
  take found: List<Finding>,
  is_crowded: Bool,
) -> (List<Verdict>, TotalCheck) {
  require found.size == lines.size
  proved require every i, line in lines { found[i].is_true_of(rules, line) }
  spec findings = old found
  spec sum = page_total.sum_for(rules, repairs, lines, findings)
  claim result.0.size == lines.size
  claim every i, line in lines { is_sound(rules, line, result.0[i]) }
  claim every i, finding in findings {
    follows(rules, result.0[i], finding, i, sum, result.1, repairs)
  }

  claim respects_total(rules, repairs, lines, result.0, result.1)
  claim if is_crowded { result.1 is not :met }
  claim accounts_for_ending(rules, lines, result.1)
  claim if rules.recipe.page is not none and result.1 is not :met {
    every verdict in result.0 { verdict is not :repaired(_) }
  }

  // The harm: one of two rivals that the total can't separate is picked, or isn't shown.
  claim every i, finding in findings {
    if finding is :rivals(rivals) {
      every a in 0..rivals.size {
        every b in 0..rivals.size {
          if a != b and (result.1 is not :met or sum.allows(i, a) and sum.allows(i, b)) {
            result.0[i] is :unrepaired(:rivals(shown)) and shown.has(rivals[a])
          }
        }
      }
    }
  }

  (total, allowed) = page_total.check(rules, edit totaler, repairs, lines, found, is_crowded)
  var verdicts = List<Verdict>(), ties: Size = 0
  verdicts.reserve(lines.size)
  for done, line in lines {
    invariant verdicts.size == done and found.size == lines.size
    invariant every i in done..lines.size { identical(found[i], findings[i]) }
    invariant if total is :met { ties == page_total.tied_lines(sum.lines, done).size }
    invariant every i in 0..done {
      follows(rules, verdicts[i], findings[i], i, sum, total, repairs)
    }

    proof lone_rival_is_allowed(sum, done, findings[done])
    verdict: Verdict = match replace(edit found[done], :nothing_wrong) {
      :rivals(rivals) if total is :met and rivals.size != 1 => {
        left = survivors(rivals, allowed[ties])
        proof flags_as_allowed(rivals, allowed[ties], sum, done, rivals.size)
        ties += 1
        choose(rules, repairs, line, left)
      }
      :rivals(rivals) if total is :met or rules.recipe.page is none =>
        choose(rules, repairs, line, rivals)
      finding => :unrepaired(finding)
    }

    verdicts.push(verdict)
  }

  proof total_is_respected(rules, repairs, lines, findings, verdicts, total)
  (verdicts, total)
}

fn survivors(rivals: [Rival], allowed: [Bool]) -> List<Rival> {
  claim result == flagged_rivals(rivals, allowed, rivals.size)

  var left = List<Rival>()
  for i, rival in rivals {
    if allowed[i] { left.push(rival) }
  }

  left
}

// Accepts a repair that has no rival. The search isn't proved, so its answer is checked here.
fn choose(rules: Rules, repairs: Repairs, line: Line, take rivals: List<Rival>) -> Verdict {
  claim if is_open_to_repair(rules, line) { is_sound(rules, line, result) }
  claim is_chosen_from(repairs, old rivals, result)

  [:repair(listed)] = rivals else return :unrepaired(:rivals(rivals))
  if line.stands_alone() {
    panic("the search made up text for a number that stands alone")
  }

  fixes = repairs.fixes_of(listed)
  text = lookalikes.apply(rules.lookalikes.rows, line.text, fixes)
    else panic("the search made an edit that isn't in the table")
  if text != repairs.text_of(listed) { panic("the search's edits don't give its text") }
  if not rules.recipe.line.agrees(text, line.printed) {
    panic("the search made a repair that doesn't match its checksum")
  }

  if lookalikes.cost_of(rules.lookalikes.rows, fixes) > rules.max_cost {
    panic("the search made a repair that costs more than the limit")
  }

  :repaired(Repair { text, fixes })
}

fn write(lines: [Line], verdicts: [Verdict]) -> List<u8> {
  require verdicts.size == lines.size
  claim result == written(lines, verdicts, lines.size)

  var output = List<u8>()
  output.reserve(lines.sum(line => line.head.size + line.text.size + 4))
  for done, line in lines {
    if verdicts[done] is :unrepaired(:heading) { continue }
    output.extend(line.head)
    output.extend(if verdicts[done] is :repaired(repair) { repair.text[..] } else { line.text })
    output.extend(line.ending)
  }

  output
}

// A repair is only for a line that's open to one and has some text. It matches that line's
// checksum, uses only listed confusions, and costs no more than the limit. Just the headings are
// left out.
pub spec fn is_sound(rules: Rules, line: Line, verdict: Verdict) -> Bool {
  match verdict {
    :unrepaired(finding) => finding.is_true_of(rules, line)
    :repaired(repair) => {
      is_open_to_repair(rules, line)
        and not line.stands_alone()
        and rules.recipe.line.agrees(repair.text, line.printed)
        and lookalikes.are_listed(rules.lookalikes.rows, line.text, repair.fixes)
        and repair.text == lookalikes.fixed(rules.lookalikes.rows, line.text, repair.fixes)
        and lookalikes.total_cost(rules.lookalikes.rows, repair.fixes) <= rules.max_cost
    }
  }
}

// Whether this is the verdict that line `i`'s finding calls for.
spec fn follows(
  rules: Rules,
  verdict: Verdict,
  finding: Finding,
  i: Int,
  sum: Sum,
  total: TotalCheck,
  repairs: Repairs,
) -> Bool {
  match finding {
    :rivals(rivals) if total is :met =>
      is_chosen_from(repairs, allowed_rivals(rivals, sum, i, rivals.size), verdict)
    :rivals(rivals) if rules.recipe.page is none => is_chosen_from(repairs, rivals, verdict)
    else => verdict is :unrepaired(kept) and identical(kept, finding)
  }
}

// A repair that stands alone is accepted. Otherwise all of the rivals are kept, to be shown.
spec fn is_chosen_from(repairs: Repairs, rivals: [Rival], verdict: Verdict) -> Bool {
  if rivals is [:repair(only)] {
    verdict is :repaired(repair) and repair.text == repairs.listed_text(only)
  } else {
    verdict is :unrepaired(:rivals(kept)) and kept == rivals
  }
}

// Those of line `i`'s first `count` rivals that can be part of the total.
spec fn allowed_rivals(rivals: [Rival], sum: Sum, i: Int, count: Int) -> List<Rival> {
  claim if count <= rivals.size {
    every a in 0..count {
      if sum.allows(i, a) { result.has(rivals[a]) }
    }
  }

  claim if count <= rivals.size {
    every a in 0..count {
      every b in 0..a {
        if sum.allows(i, a) and sum.allows(i, b) { result.size > 1 }
      }
    }
  }

  if not 1 <= count <= rivals.size { return [] }
  earlier = allowed_rivals(rivals, sum, i, count - 1)
  if sum.allows(i, count - 1) { earlier + [rivals[count - 1]] } else { earlier }
}

// A total is checked unless it can't be. If it's missed or may be met by chance, nothing is
// repaired. If it's met, the page adds up to it as it's written, with one of the rivals that are
// shown for each line that has any.
spec fn respects_total(
  rules: Rules,
  repairs: Repairs,
  lines: [Line],
  verdicts: [Verdict],
  total: TotalCheck,
) -> Bool {
  match total {
    :met => verdicts.size == lines.size
      and any choice: Choice { adds_up(choice, rules, repairs, lines, verdicts) }
    :missed | :by_chance => every verdict in verdicts { verdict is not :repaired(_) }
    :blocked(_) | :unreadable | :not_in_recipe | :unfinished | :absent => {
      page_total.printed_total(rules, lines) is none
        or any verdict in verdicts { verdict is :unrepaired(:unexplained | :too_many(_, _)) }
    }
  }
}

// A page with no total is unfinished, unless it has nothing for one to check or the recipe has no
// page checksum.
spec fn accounts_for_ending(rules: Rules, lines: [Line], total: TotalCheck) -> Bool {
  if lines.last()?.role == :total { return total is not :unfinished | :absent }
  is_needed = rules.recipe.page is not none
    and any line in lines { line.role is not :blank and not is_heading(rules, line) }
  if is_needed { total is :unfinished } else { total is :absent }
}

spec fn adds_up(
  choice: Choice,
  rules: Rules,
  repairs: Repairs,
  lines: [Line],
  verdicts: [Verdict],
) -> Bool {
  page_total.printed_total(rules, lines) is some((total, range))
    and choice.total(range) == total
    and choice.shares.size == lines.size == verdicts.size
    and every i, line in lines {
      offers(shares_after(rules, repairs, line, verdicts[i]), choice.shares[i])
    }
}

spec fn shares_after(rules: Rules, repairs: Repairs, line: Line, verdict: Verdict) -> List<u32> {
  match verdict {
    :repaired(repair) => [page_total.share_of(rules, repair.text)]
    :unrepaired(finding) => page_total.shares_for(rules, repairs, line, finding)
  }
}

// The output for the first `count` lines.
pub spec fn written(lines: [Line], verdicts: [Verdict], count: Int) -> [u8] {
  if not 1 <= count <= min(lines.size, verdicts.size) { return [] }
  written(lines, verdicts, count - 1) + written_line(lines[count - 1], verdicts[count - 1])
}

pub spec fn written_line(line: Line, verdict: Verdict) -> [u8] {
  match verdict {
    :repaired(repair) => line.head + repair.text + line.ending
    :unrepaired(:heading) => []
    :unrepaired(_) => line.as_scanned()
  }
}
