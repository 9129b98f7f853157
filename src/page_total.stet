// Checks a page's lines and their rivals against its total.
import ./choices { Choice, Shares, are_right, can_meet, can_meet_with, reduced_first }
import ./contest
import ./findings { Finding, Rival, Rules }
import ./listing { Line }
import ./repairs { Repairs }
import ./totals { Totaler }

part proofs/page_total

pub type TotalCheck =
  | met                  // Some choice of rivals gives the total.
  | by_chance            // Some choice does, but there are so many that it may well be a wrong one.
  | missed               // No choice of rivals does.
  | blocked(List<Size>)  // These lines have no list of rivals, so the page can't be added up.
  | unreadable
  | not_in_recipe
  | unfinished  // The listing ends without the total that this page needs.
  | absent      // It has none, and needs none.

// Each choice of rivals is one try at the total. One try is never too many.
pub fn has_too_many_tries(rules: Rules, found: [Finding]) -> Bool {
  spec all_tries = tries_of(found, found.size)
  claim result
    == (rules.recipe.page is some(page) and all_tries > 1 and 100 * all_tries > page.range())

  formula = rules.recipe.page else return false
  most = max(contest.most_readings(formula.range()), 1)
  var tries = 1
  for done, finding in found {
    invariant tries == tries_of(found, done) and tries <= most

    if finding is :rivals(rivals) and rivals.size > 1 { tries *= rivals.size }
    if tries > most { return true }
  }

  false
}

// If the total is met, this also returns which rivals can be part of it, for each line that has
// more than one.
pub fn check(
  rules: Rules,
  edit totaler: Totaler,
  repairs: Repairs,
  lines: [Line],
  found: [Finding],
  is_crowded: Bool,  // Whether the page has too many tries.
) -> (TotalCheck, List<List<Bool>>) {
  require found.size == lines.size
  spec sum = sum_for(rules, repairs, lines, found)
  claim (result.0 is :met | :by_chance | :missed) == can_be_checked(rules, lines, found)
  claim if result.0 is :met | :by_chance | :missed { (result.0 is :missed) != sum.can_be_met() }
  claim if result.0 is :met | :by_chance { (result.0 is :by_chance) == is_crowded }
  claim if result.0 is :met { sum.is_answered_by(result.1) }
  claim if result.0 is :blocked(blocking) { are_blocking(blocking, found) }
  claim (result.0 is :unfinished | :absent) == (lines.last()?.role != :total)
  claim if result.0 is :unfinished | :absent {
    (result.0 is :absent)
      == (rules.recipe.page is none
        or every i, line in lines { line.role is :blank or found[i] is :heading })
  }

  last = lines.last() else return (:absent, [])
  if last.role is not :total {
    return (if needs_total(rules, lines, found) { :unfinished } else { :absent }, [])
  }

  formula = rules.recipe.page else return (:not_in_recipe, [])
  total = formula.parse(last.printed) else return (:unreadable, [])
  blocking = blocking_lines(found)
  if not blocking.is_empty() { return (:blocked(blocking), []) }
  if totaler.range != formula.range() { panic("the totaler is for another recipe") }

  prove sum.total == total and sum.range == totaler.range and 0 <= total < sum.range
  var tied = List<Shares>(), settled = 0
  for done, line in lines {
    invariant tied == tied_lines(sum.lines, done) and settled == settled_sum(sum.lines, done)

    match found[done] {
      :rivals([only]) => settled += u32(formula.checksum.of(text_of(only, repairs, line)))
      :rivals(rivals) => {
        shares = rivals.map(rival => u32(formula.checksum.of(text_of(rival, repairs, line))))
        prove shares == sum.lines[done]
        tied.push(shares)
      }
      :heading => {}
      else => if line.role is :code | :confirmed { settled += u32(formula.checksum.of(line.text)) }
    }
  }

  owed = (total - settled).floor_mod(totaler.range)
  allowed = totaler.allowed(tied, owed)
  proof only_ties_matter(sum, owed, allowed)
  answers = allowed else return (:missed, [])
  if is_crowded { (:by_chance, []) } else { (:met, answers) }
}

fn needs_total(rules: Rules, lines: [Line], found: [Finding]) -> Bool {
  if rules.recipe.page is none { return false }
  for i, line in lines {
    if line.role is not :blank and found[i] is not :heading { return true }
  }

  false
}

pub fn blocking_lines(found: [Finding]) -> List<Size> {
  claim are_blocking(result, found)
  claim result.is_empty()
    == every finding in found { finding is not :unexplained | :too_many(_, _) }

  var blocking = List<Size>()
  for i, finding in found {
    if finding is :unexplained | :too_many(_, _) { blocking.push(i) }
  }

  blocking
}

pub fn text_of(rival: Rival, repairs: Repairs, line: Line) -> [u8] {
  match rival {
    :repair(repair) => repairs.text_of(repair)
    :misread_checksum => line.text
  }
}

// The rest is only for claims. Its first two functions have optional results, so that a proof
// needn't show that they return.
fn page_checksum(rules: Rules, text: [u8]) -> u32? {
  u32((try rules.recipe.page).checksum.of(text))
}

// The page's total and its range, if it has one that can be read.
pub fn printed_total(rules: Rules, lines: [Line]) -> (Int, Int)? {
  (last, formula) = (try lines.last(), try rules.recipe.page)
  if last.role is :total { (try formula.parse(last.printed), formula.range()) } else { none }
}

pub spec fn can_be_checked(rules: Rules, lines: [Line], found: [Finding]) -> Bool {
  printed_total(rules, lines) is not none
    and every finding in found { finding is not :unexplained | :too_many(_, _) }
}

// The product of the numbers of rivals that the first `count` lines have, if they have any.
spec fn tries_of(found: [Finding], count: Int) -> Int {
  claim result >= 1
  claim if count <= found.size {
    every fewer in 0..count { tries_of(found, fewer) <= result }
  }

  if not 1 <= count <= found.size { return 1 }
  earlier = tries_of(found, count - 1)
  if found[count - 1] is :rivals(rivals) { earlier * max(rivals.size, 1) } else { earlier }
}

// Whether these are just the lines that have no list of rivals.
spec fn are_blocking(blocking: [Size], found: [Finding]) -> Bool {
  (every i in blocking { i < found.size }) and every i, finding in found {
    blocking.has(i) == (finding is :unexplained | :too_many(_, _))
  }
}

// A page's arithmetic: what each line may add, and what they have to come to.
pub spec data Sum { lines: List<Shares>, total: Int, range: Int }

pub spec fn sum_for(rules: Rules, repairs: Repairs, lines: [Line], found: [Finding]) -> Sum {
  require found.size == lines.size
  claim result.lines.size == lines.size
  claim every i, line in lines {
    result.lines[i] == shares_for(rules, repairs, line, found[i])
  }

  (total, range) = printed_total(rules, lines) else (0, 0)
  shares = range_list(0, lines.size).map(i => {
    if 0 <= i < lines.size { shares_for(rules, repairs, lines[i], found[i]) } else { [] }
  })

  Sum { lines: shares, total, range }
}

// A line adds the page checksum of one of its rivals, or else of its own text if it has one. A
// heading adds nothing.
pub spec fn shares_for(rules: Rules, repairs: Repairs, line: Line, finding: Finding) -> Shares {
  if finding is :rivals(rivals) {
    rivals.map(rival => share_of(rules, rival_text(repairs, line, rival)))
  } else if line.role is :code | :confirmed and finding is not :heading {
    [share_of(rules, line.text)]
  } else {
    [0]
  }
}

pub spec fn share_of(rules: Rules, text: [u8]) -> u32 {
  opaque
  if text.size > Size.max_items() { return 0 }  // No real text is that long.
  page_checksum(rules, text) else 0
}

pub spec fn rival_text(repairs: Repairs, line: Line, rival: Rival) -> [u8] {
  if rival is :repair(repair) { repairs.listed_text(repair) } else { line.text }
}

pub spec fn Sum.can_be_met(self) -> Bool { can_meet(@lines, @total, @range) }

// Whether the other lines can make up the total with this rival of this line.
pub spec fn Sum.allows(self, line: Int, rival: Int) -> Bool {
  (@lines.get(line) else []).get(rival) is some(share)
    and can_meet_with(@lines, @total, @range, line, share)
}

// Whether `allowed` has the right answers for each tied line in turn.
pub spec fn Sum.is_answered_by(self, allowed: [List<Bool>]) -> Bool {
  every i, shares in @lines {
    if shares.size != 1 {
      allowed.get(tied_lines(@lines, i).size) is some(answers)
        and every k in 0..shares.size { answers.get(k) == @allows(i, k) }
    }
  }
}

// Those of the first `count` lines that don't have just one share.
pub spec fn tied_lines(lines: [Shares], count: Int) -> List<Shares> {
  if not 1 <= count <= lines.size { return [] }
  earlier = tied_lines(lines, count - 1)
  if lines[count - 1].size == 1 { earlier } else { earlier + [lines[count - 1]] }
}
