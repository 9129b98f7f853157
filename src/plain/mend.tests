// Decides which of a page's repairs to accept, and writes the page with them.
import ./chart { Repair }
import /src/findings as tuned { Rules }
import ./findings { Finding, Rival, examine }
import /src/listing { Line }
import /src/lookalikes
import /src/recipe { Formula }
import ./search { Searcher }
import ./totals

pub type Verdict =
  | repaired(Repair)
  | kept(Finding)  // The line stays as scanned. Rivals that lost to others are dropped.
  | left_out

pub type TotalCheck =
  | met
  | by_chance
  | missed   // No choice of rivals gives the total.
  | blocked  // Some line has no list of rivals, so the page can't be added up.
  | unreadable
  | not_in_recipe
  | absent

pub data MendedPage { output: List<u8>, verdicts: List<Verdict>, total: TotalCheck }

// The headings are deleted first, so the rest of the page is mended without them.
pub fn mend_page(rules: Rules, edit searcher: Searcher, lines: [Line]) -> MendedPage {
  var page = mend_lines(rules, edit searcher, lines.filter(line => not is_heading(rules, line)))
  for i, line in lines {
    if is_heading(rules, line) { page.verdicts.insert(i, :left_out) }
  }

  page
}

fn is_heading(rules: Rules, line: Line) -> Bool {
  if line.role is :total or rules.recipe.line.agrees(line.text, line.printed) { return false }
  scanned = concat([line.head, line.text])
  if scanned.contains("[ok]") or scanned.has('\r') { return false }
  rules.headings.any(text => scanned.contains(text))
}

fn mend_lines(rules: Rules, edit searcher: Searcher, lines: [Line]) -> MendedPage {
  var found = List<Finding>()
  for line in lines { found.push(examine(rules, edit searcher, line)) }

  (total, allowed) = check_total(rules, lines, found)
  var verdicts = List<Verdict>()
  for done, line in lines {
    verdicts.push(match found[done] {
      :rivals(rivals) if total is :met => choose(rules, line, survivors(rivals, allowed[done]))
      :rivals(rivals) if rules.recipe.page is none => choose(rules, line, rivals)
      else => :kept(found[done])
    })
  }

  MendedPage { output: write(lines, verdicts), verdicts, total }
}

// If the total is met, this also returns which of each line's rivals can be part of it.
fn check_total(rules: Rules, lines: [Line], found: [Finding]) -> (TotalCheck, List<List<Bool>>) {
  last = lines.last() else return (:absent, [])
  if last.role is not :total { return (:absent, []) }
  formula = rules.recipe.page else return (:not_in_recipe, [])
  total = formula.parse(last.printed) else return (:unreadable, [])

  var shares = List<List<Size>>()
  for i, line in lines {
    shares.push(shares_of(formula, line, found[i]) else return (:blocked, []))
  }

  allowed = totals.allowed(shares, total, formula.range())
  if not allowed[0].has(true) { return (:missed, []) }

  var tries = 1
  for choices in shares {
    tries *= choices.size
    if tries > 1 and 100 * tries > formula.range() { return (:by_chance, []) }
  }

  (:met, allowed)
}

// Returns what the line adds to the total, with an item for each rival if it has any.
fn shares_of(formula: Formula, line: Line, finding: Finding) -> List<Size>? {
  if line.role is :blank | :total { return [0] }
  match finding {
    :nothing_wrong | :confirmed_but_disagrees => [formula.checksum.of(line.text)]
    :rivals(rivals) => rivals.map(rival => Size(formula.checksum.of(text_of(rival, line))))
    :unexplained | :too_many(_, _) => none
  }
}

fn text_of(rival: Rival, line: Line) -> [u8] {
  match rival {
    :repair(repair) => repair.text
    :misread_checksum => line.text
  }
}

fn survivors(rivals: [Rival], allowed: [Bool]) -> List<Rival> {
  var left = List<Rival>()
  for i, rival in rivals {
    if allowed[i] { left.push(rival) }
  }

  left
}

// Accepts a repair that has no rival. The search isn't proved, so its answer is checked here.
fn choose(rules: Rules, line: Line, take rivals: List<Rival>) -> Verdict {
  [:repair(repair)] = rivals else return :kept(:rivals(rivals))
  if lookalikes.apply(rules.lookalikes.rows, line.text, repair.fixes) != repair.text {
    panic("the search made an edit that isn't in the table")
  }

  if not rules.recipe.line.agrees(repair.text, line.printed) {
    panic("the search made a repair that doesn't match its checksum")
  }

  :repaired(repair)
}

fn write(lines: [Line], verdicts: [Verdict]) -> List<u8> {
  require verdicts.size == lines.size

  var output = List<u8>()
  for done, line in lines {
    output.extend(line.head)
    output.extend(if verdicts[done] is :repaired(repair) { repair.text[..] } else { line.text })
    output.extend(line.ending)
  }

  output
}
