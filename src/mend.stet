// Decides which of a page's repairs to accept, and writes the page with them.
import ./findings { Examiner, Finding, Rival, Rules, disagrees }
import ./listing { Line }
import ./lookalikes { Fix }
import ./page_total { TotalCheck }
import ./repairs { Repairs }
import ./totals { Totaler }

pub data Repair { text: List<u8>, fixes: List<Fix> }

pub type Verdict =
  | repaired(Repair)
  | kept(Finding)  // The line stays as scanned. Rivals that lost to others are left out.

pub data MendedPage { output: List<u8>, verdicts: List<Verdict>, total: TotalCheck }

// The tables and scratch space that are reused from page to page. `repairs` has those that the last
// page's verdicts refer to.
pub type Workbench { examiner: Examiner, totaler: Totaler, pub readonly repairs: Repairs }

pub fn Workbench.new(rules: Rules) -> Workbench {
  Workbench {
    examiner: Examiner(rules),
    totaler: Totaler(rules.recipe.page?.range() else 1),
    repairs: Repairs {},
  }
}

pub fn mend_page(rules: Rules, edit bench: Workbench, lines: [Line]) -> MendedPage {
  claim result.verdicts.size == lines.size
  claim result.output == written(lines, result.verdicts, lines.size)
  claim every i, line in lines { is_sound(rules, line, result.verdicts[i]) }

  // The harm: a line that the user vouched for comes out different.
  claim every i, line in lines {
    if line.role is :confirmed { written_line(line, result.verdicts[i]) == line.as_scanned() }
  }

  // The harm: a line that was right is changed, or one that's wrong passes for right.
  claim every i, line in lines {
    (result.verdicts[i] is :kept(:nothing_wrong)) == not disagrees(rules, line)
  }

  bench.repairs.clear()
  var found = List<Finding>()
  found.reserve(lines.size)
  for done, line in lines {
    invariant found.size == done
    invariant every i in 0..done { found[i].is_true_of(rules, lines[i]) }

    found.push(bench.examiner.examine(rules, line, edit bench.repairs))
  }

  (total, allowed) = page_total.check(rules, edit bench.totaler, bench.repairs, lines, found)
  var verdicts = List<Verdict>(), ties: Size = 0
  verdicts.reserve(lines.size)
  for done, line in lines {
    verdicts.push(match replace(edit found[done], :nothing_wrong) {
      :rivals(rivals) if total is :met and rivals.size > 1 => {
        ties += 1
        choose(rules, bench.repairs, line, survivors(rivals, allowed[ties - 1]))
      }
      :rivals(rivals) if total is not :missed => choose(rules, bench.repairs, line, rivals)
      finding => :kept(finding)
    })
  }

  MendedPage { output: write(lines, verdicts), verdicts, total }
}

fn survivors(rivals: [Rival], allowed: [Bool]) -> List<Rival> {
  var left = List<Rival>()
  for i, rival in rivals {
    if allowed[i] { left.push(rival) }
  }

  left
}

// Accepts a repair that has no rival. The search isn't proved, so its answer is checked here.
fn choose(rules: Rules, repairs: Repairs, line: Line, take rivals: List<Rival>) -> Verdict {
  claim if line.role is :code and disagrees(rules, line) { is_sound(rules, line, result) }

  [:repair(listed)] = rivals else return :kept(:rivals(rivals))
  fixes = repairs.fixes_of(listed)
  text = lookalikes.apply(rules.lookalikes.rows, line.text, fixes)
    else panic("the search made an edit that isn't in the table")
  if text != repairs.text_of(listed) { panic("the search's edits don't give its text") }
  if not rules.recipe.line.agrees(text, line.printed) {
    panic("the search made a repair that doesn't match its checksum")
  }

  :repaired(Repair { text, fixes })
}

fn write(lines: [Line], verdicts: [Verdict]) -> List<u8> {
  require verdicts.size == lines.size
  claim result == written(lines, verdicts, lines.size)

  var output = List<u8>()
  output.reserve(lines.sum(line => line.head.size + line.text.size + 4))
  for done, line in lines {
    output.extend(line.head)
    output.extend(if verdicts[done] is :repaired(repair) { repair.text[..] } else { line.text })
    output.extend(line.ending)
  }

  output
}

// A repair is only for an unconfirmed line that disagrees. It matches that line's checksum, and
// uses only listed confusions.
spec fn is_sound(rules: Rules, line: Line, verdict: Verdict) -> Bool {
  match verdict {
    :kept(finding) => finding.is_true_of(rules, line)
    :repaired(repair) => {
      line.role is :code
        and disagrees(rules, line)
        and rules.recipe.line.agrees(repair.text, line.printed)
        and lookalikes.are_listed(rules.lookalikes.rows, line.text, repair.fixes)
        and repair.text == lookalikes.fixed(rules.lookalikes.rows, line.text, repair.fixes)
    }
  }
}

// The output for the first `count` lines.
spec fn written(lines: [Line], verdicts: [Verdict], count: Int) -> [u8] {
  if not 1 <= count <= min(lines.size, verdicts.size) { return [] }
  written(lines, verdicts, count - 1) + written_line(lines[count - 1], verdicts[count - 1])
}

spec fn written_line(line: Line, verdict: Verdict) -> [u8] {
  if verdict is :repaired(repair) {
    line.head + repair.text + line.ending
  } else {
    line.as_scanned()
  }
}
