// Decides which of a page's repairs to accept, and writes the page with them.
import ./chart { Repair }
import ./findings { Finding, Rival, Rules, examine }
import ./listing { Line }
import ./lookalikes
import ./recipe { Formula }
import ./search { Searcher }
import ./totals

pub type Verdict =
  | repaired(Repair)
  | kept(Finding)  // The line stays as scanned. Rivals that lost to others are left out.

pub type TotalCheck =
  | met
  | missed   // No choice of rivals gives the total.
  | blocked  // Some line has no list of rivals, so the page can't be added up.
  | unreadable
  | not_in_recipe
  | absent

pub data MendedPage { output: List<u8>, verdicts: List<Verdict>, total: TotalCheck }

pub fn mend_page(rules: Rules, edit searcher: Searcher, lines: [Line]) -> MendedPage {
  claim result.verdicts.size == lines.size
  claim result.output == written(lines, result.verdicts, lines.size)
  claim every i, line in lines { is_sound(rules, line, result.verdicts[i]) }

  // The harm: a line that the user vouched for comes out different.
  claim every i, line in lines {
    if line.role is :confirmed { written_line(line, result.verdicts[i]) == line.as_scanned() }
  }

  var found = List<Finding>()
  for done, line in lines {
    invariant found.size == done
    invariant every i in 0..done {
      if found[i] is :rivals(_) { lines[i].role is :code }
    }

    found.push(examine(rules, edit searcher, line))
  }

  (total, allowed) = check_total(rules, lines, found)
  var verdicts = List<Verdict>()
  for done, line in lines {
    verdicts.push(match found[done] {
      :rivals(rivals) if total is :met => choose(rules, line, survivors(rivals, allowed[done]))
      :rivals(rivals) if total is not :missed => choose(rules, line, rivals)
      else => :kept(found[done])
    })
  }

  MendedPage { output: write(lines, verdicts), verdicts, total }
}

// If the total is met, this also returns which of each line's rivals can be part of it.
fn check_total(rules: Rules, lines: [Line], found: [Finding]) -> (TotalCheck, List<List<Bool>>) {
  last = lines.last() else return (:absent, [])
  if last.role is not :total { return (:absent, []) }
  formula = rules.recipe.page else return (:not_in_recipe, [])
  total = formula.parse(last.printed) else return (:unreadable, [])

  var shares = List<List<Size>>()
  for i, line in lines {
    shares.push(shares_of(formula, line, found[i]) else return (:blocked, []))
  }

  allowed = totals.allowed(shares, total, formula.range())
  (if allowed[0].has(true) { :met } else { :missed }, allowed)
}

// Returns what the line adds to the total, with an item for each rival if it has any.
fn shares_of(formula: Formula, line: Line, finding: Finding) -> List<Size>? {
  if line.role is :blank | :total { return [0] }
  match finding {
    :nothing_wrong | :confirmed_but_disagrees => [formula.checksum.of(line.text)]
    :rivals(rivals) => rivals.map(rival => Size(formula.checksum.of(text_of(rival, line))))
    :unexplained | :too_many(_, _) => none
  }
}

fn text_of(rival: Rival, line: Line) -> [u8] {
  match rival {
    :repair(repair) => repair.text
    :misread_checksum => line.text
  }
}

fn survivors(rivals: [Rival], allowed: [Bool]) -> List<Rival> {
  var left = List<Rival>()
  for i, rival in rivals {
    if allowed[i] { left.push(rival) }
  }

  left
}

// Accepts a repair that has no rival. The search isn't proved, so its answer is checked here.
fn choose(rules: Rules, line: Line, take rivals: List<Rival>) -> Verdict {
  claim if line.role is :code { is_sound(rules, line, result) }

  [:repair(repair)] = rivals else return :kept(:rivals(rivals))
  if lookalikes.apply(rules.lookalikes.rows, line.text, repair.fixes) != repair.text {
    panic("the search made an edit that isn't in the table")
  }

  if not rules.recipe.line.agrees(repair.text, line.printed) {
    panic("the search made a repair that doesn't match its checksum")
  }

  :repaired(repair)
}

fn write(lines: [Line], verdicts: [Verdict]) -> List<u8> {
  require verdicts.size == lines.size
  claim result == written(lines, verdicts, lines.size)

  var output = List<u8>()
  for done, line in lines {
    output.extend(line.head)
    output.extend(if verdicts[done] is :repaired(repair) { repair.text[..] } else { line.text })
    output.extend(line.ending)
  }

  output
}

// A repair is only for an unconfirmed line, matches its checksum and uses only listed confusions.
spec fn is_sound(rules: Rules, line: Line, verdict: Verdict) -> Bool {
  :repaired(repair) = verdict else return true
  line.role is :code
    and rules.recipe.line.agrees(repair.text, line.printed)
    and lookalikes.are_listed(rules.lookalikes.rows, line.text, repair.fixes)
    and repair.text == lookalikes.fixed(rules.lookalikes.rows, line.text, repair.fixes)
}

// The output for the first `count` lines.
spec fn written(lines: [Line], verdicts: [Verdict], count: Int) -> [u8] {
  if not 1 <= count <= min(lines.size, verdicts.size) { return [] }
  written(lines, verdicts, count - 1) + written_line(lines[count - 1], verdicts[count - 1])
}

spec fn written_line(line: Line, verdict: Verdict) -> [u8] {
  if verdict is :repaired(repair) {
    line.head + repair.text + line.ending
  } else {
    line.as_scanned()
  }
}
