// Checks a page's lines and their rivals against its total.
import ./chance
import ./choices { Choice, Shares, are_right, can_meet, can_meet_with, offers, reduced_first }
import ./findings { Candidate, Finding, Rules }
import ./listing { Line }
import ./repairs { Repairs }
import ./totals { Totaler }

part proofs/page_total

// What became of a page's total. Slack is cut if it would give the page too many readings.
pub type TotalFate =
  | met                               // Some choice of rivals gives the total.
  | met_by_slack(dearer: List<Size>)  // The winners share a dearer reading of each of these lines.
  | maybe_misread(values: List<Int>)  // Some winners read it as these values, from the lowest on.
  | by_chance                         // It's met, but the page has too many tries to trust that.
  | missed(is_slack_cut: Bool)        // No choice of rivals gives it, and there's no winner.
  | unreadable(is_slack_cut: Bool)
  | blocked(List<Size>)  // These lines have no list of rivals, so the page can't be added up.
  | not_in_recipe
  | unfinished  // The listing ends without the total that this page needs.
  | absent      // It has none, and needs none.

pub fn TotalFate.is_met(self) -> Bool { self is :met | :met_by_slack(_) }

// Whether slack has replaced the page's rivals with the winners' readings.
pub fn TotalFate.has_winners(self) -> Bool { self is :met_by_slack(_) | :maybe_misread(_) }

// Each choice of rivals is one try at the total. One try is never too many.
pub fn has_too_many_tries(rules: Rules, found: [Finding]) -> Bool {
  claim result == are_too_many_tries(rules, found)

  formula = rules.recipe.page else return false
  most = max(chance.most_attempts(formula.range()), 1)
  var tries = 1
  for done, finding in found {
    invariant tries == tries_of(found, done) and tries <= most

    if finding is :candidates(rivals) and rivals.size > 1 { tries *= rivals.size }
    if tries > most { return true }
  }

  false
}

// Checks the total without slack. If it's met, this drops the rivals that can't be part of it.
pub fn check(
  rules: Rules,
  edit totaler: Totaler,
  repairs: Repairs,
  lines: [Line],
  edit found: List<Finding>,
) -> TotalFate {
  require found.size == lines.size
  spec sum = sum_for(rules, repairs, lines, old found)
  claim found.size == lines.size and result is not :met_by_slack(_) | :maybe_misread(_)
  claim (result is :met | :by_chance | :missed(_)) == can_be_checked(rules, lines, old found)
  claim if result is :met | :by_chance | :missed(_) { (result is :missed(_)) != sum.can_be_met() }
  claim if result is :met | :by_chance {
    (result is :by_chance) == are_too_many_tries(rules, old found)
  }

  claim if result is :met {
    are_narrowed(found, old found, sum)
  } else {
    identical(found, old found)
  }

  claim result.is_true_of(rules, repairs, lines, found)
  claim if result is :blocked(blocking) { are_blocking(blocking, found) }
  claim (result is :unfinished | :absent) == (lines.last()?.role != :total)
  claim if result is :unfinished | :absent {
    (result is :absent)
      == (rules.recipe.page is none
        or every i, line in lines { line.role is :blank or found[i] is :heading })
  }

  last = lines.last() else return :absent
  if last.role is not :total {
    return if needs_total(rules, lines, found) { :unfinished } else { :absent }
  }

  formula = rules.recipe.page else return :not_in_recipe
  if formula.parse(last.printed) is none { return :unreadable(is_slack_cut: false) }
  blocking = blocking_lines(found)
  if not blocking.is_empty() { return :blocked(blocking) }

  allowed =
    add_up(rules, edit totaler, repairs, lines, found) else return :missed(is_slack_cut: false)
  if has_too_many_tries(rules, found) { return :by_chance }

  var ties: Size = 0
  for done in 0..lines.size {
    invariant found.size == lines.size and ties == tied_lines(sum.lines, done).size
    invariant every i in 0..done { is_narrowed(found[i], (old found)[i], sum, i) }
    invariant every i in done..lines.size { identical(found[i], (old found)[i]) }

    proof lone_rival_is_allowed(sum, done, found[done])
    if found[done] is :candidates(rivals) and rivals.size != 1 {
      proof flags_as_allowed(rivals, allowed[ties], sum, done, rivals.size)
      found[done] = :candidates(survivors(rivals, allowed[ties]))
      ties += 1
    }
  }

  proof is_still_met(rules, repairs, lines, old found, found, sum)
  :met
}

// Returns which candidates can be part of the total, for each line that has more than one, or none
// if no choice of them gives it. The page has to end with a total, and have no line that blocks it.
pub fn add_up(
  rules: Rules,
  edit totaler: Totaler,
  repairs: Repairs,
  lines: [Line],
  found: [Finding],
) -> List<List<Bool>>? {
  require found.size == lines.size
  proved require lines.last()?.role == :total
  spec sum = sum_for(rules, repairs, lines, found)
  claim (result is not none) == (printed_total(rules, lines) is not none and sum.can_be_met())
  claim if result is some(allowed) { sum.is_answered_by(allowed) }

  formula = try rules.recipe.page
  total = try formula.parse(lines[lines.size - 1].printed)
  if totaler.range != formula.range() { panic("the totaler is for another recipe") }

  prove sum.total == total and sum.range == totaler.range and 0 <= total < sum.range
  var tied = List<Shares>(), settled = standing_sum(rules, lines, found)
  for done, line in lines {
    invariant tied == tied_lines(sum.lines, done)
    invariant settled - standing_shares(rules, lines, found, lines.size)
      == settled_sum(sum.lines, done) - standing_shares(rules, lines, found, done)

    :candidates(candidates) = found[done] else continue
    if candidates is [only] {
      settled += u32(formula.checksum.of(text_of(only, repairs, line)))
    } else {
      shares =
        candidates.map(candidate => u32(formula.checksum.of(text_of(candidate, repairs, line))))
      prove shares == sum.lines[done]
      tied.push(shares)
    }
  }

  owed = (total - settled).floor_mod(totaler.range)
  allowed = totaler.allowed(tied, owed)
  proof only_ties_matter(sum, owed, allowed)
  allowed
}

// What the lines that stand as they are add to the total. A heading adds nothing.
pub fn standing_sum(rules: Rules, lines: [Line], found: [Finding]) -> Int {
  require found.size == lines.size
  claim result == standing_shares(rules, lines, found, lines.size)

  formula = rules.recipe.page else panic("a total needs a page checksum")
  var sum = 0
  for done, line in lines {
    if line.role is :code | :confirmed and found[done] is not :candidates(_) | :heading {
      sum += u32(formula.checksum.of(line.text))
    }
  }

  sum
}

fn survivors(rivals: [Candidate], allowed: [Bool]) -> List<Candidate> {
  claim result == flagged_rivals(rivals, allowed, rivals.size)

  var left = List<Candidate>()
  for i, rival in rivals {
    if allowed[i] { left.push(rival) }
  }

  left
}

fn needs_total(rules: Rules, lines: [Line], found: [Finding]) -> Bool {
  if rules.recipe.page is none { return false }
  for i, line in lines {
    if line.role is not :blank and found[i] is not :heading { return true }
  }

  false
}

pub fn blocking_lines(found: [Finding]) -> List<Size> {
  claim are_blocking(result, found)
  claim result.is_empty()
    == every finding in found { finding is not :unexplained(_) | :too_many(_, _) }

  var blocking = List<Size>()
  for i, finding in found {
    if finding is :unexplained(_) | :too_many(_, _) { blocking.push(i) }
  }

  blocking
}

pub fn text_of(candidate: Candidate, repairs: Repairs, line: Line) -> [u8] {
  match candidate {
    :repair(repair) => repairs.text_of(repair)
    :misread_checksum => line.text
  }
}

// The rest is only for claims. Its first two functions have optional results, so that a proof
// needn't show that they return.
fn page_checksum(rules: Rules, text: [u8]) -> u32? {
  u32((try rules.recipe.page).checksum.of(text))
}

// The page's total and its range, if it has one that can be read.
pub fn printed_total(rules: Rules, lines: [Line]) -> (Int, Int)? {
  (last, formula) = (try lines.last(), try rules.recipe.page)
  if last.role is :total { (try formula.parse(last.printed), formula.range()) } else { none }
}

pub spec fn can_be_checked(rules: Rules, lines: [Line], found: [Finding]) -> Bool {
  printed_total(rules, lines) is not none
    and every finding in found { finding is not :unexplained(_) | :too_many(_, _) }
}

// A total that's met is given by some choice of the readings that are left. One that wasn't checked
// couldn't be.
pub spec fn TotalFate.is_true_of(
  self,
  rules: Rules,
  repairs: Repairs,
  lines: [Line],
  found: [Finding],
) -> Bool {
  found.size == lines.size and match self {
    :met | :met_by_slack(_) => printed_total(rules, lines) is some((total, range))
      and can_meet(all_shares(rules, repairs, lines, found), total, range)
    :by_chance | :missed(_) | :maybe_misread(_) => rules.recipe.page is not none
    :unreadable(_) => rules.recipe.page is not none and printed_total(rules, lines) is none
    :blocked(_) | :not_in_recipe | :unfinished | :absent => not can_be_checked(rules, lines, found)
  }
}

// Whether two fates are the same, apart from whether the slack was cut.
pub spec fn TotalFate.is_like(self, other: TotalFate) -> Bool {
  self == other or (self, other) is (:missed(_), :missed(_)) | (:unreadable(_), :unreadable(_))
}

pub spec fn are_too_many_tries(rules: Rules, found: [Finding]) -> Bool {
  tries = tries_of(found, found.size)
  rules.recipe.page is some(page) and tries > 1 and 100 * tries > page.range()
}

// The product of the numbers of rivals that the first `count` lines have, if they have any.
spec fn tries_of(found: [Finding], count: Int) -> Int {
  claim result >= 1
  claim if count <= found.size {
    every fewer in 0..count { tries_of(found, fewer) <= result }
  }

  if not 1 <= count <= found.size { return 1 }
  earlier = tries_of(found, count - 1)
  if found[count - 1] is :candidates(rivals) { earlier * max(rivals.size, 1) } else { earlier }
}

// Whether these are just the lines that have no list of rivals.
spec fn are_blocking(blocking: [Size], found: [Finding]) -> Bool {
  (every i in blocking { i < found.size }) and every i, finding in found {
    blocking.has(i) == (finding is :unexplained(_) | :too_many(_, _))
  }
}

// A page's arithmetic: what each line may add, and what they have to come to.
pub spec data Sum { lines: List<Shares>, total: Int, range: Int }

pub spec fn sum_for(rules: Rules, repairs: Repairs, lines: [Line], found: [Finding]) -> Sum {
  require found.size == lines.size

  (total, range) = printed_total(rules, lines) else (0, 0)
  Sum { lines: all_shares(rules, repairs, lines, found), total, range }
}

pub spec fn all_shares(
  rules: Rules,
  repairs: Repairs,
  lines: [Line],
  found: [Finding],
) -> List<Shares> {
  require found.size == lines.size
  claim result.size == lines.size
  claim every i, line in lines { result[i] == shares_for(rules, repairs, line, found[i]) }

  range_list(0, lines.size).map(i => {
    if 0 <= i < lines.size { shares_for(rules, repairs, lines[i], found[i]) } else { [] }
  })
}

// A line adds the page checksum of one of its candidates, or else of its own text if it has one. A
// heading adds nothing.
pub spec fn shares_for(rules: Rules, repairs: Repairs, line: Line, finding: Finding) -> Shares {
  if finding is :candidates(candidates) {
    candidates.map(candidate => share_of(rules, candidate_text(repairs, line, candidate)))
  } else {
    [own_share(rules, line, finding)]
  }
}

spec fn own_share(rules: Rules, line: Line, finding: Finding) -> u32 {
  if line.role is :code | :confirmed and finding is not :heading {
    share_of(rules, line.text)
  } else {
    0
  }
}

// What those of the first `count` lines that have no candidates add.
spec fn standing_shares(rules: Rules, lines: [Line], found: [Finding], count: Int) -> Int {
  if not 1 <= count <= min(lines.size, found.size) { return 0 }
  earlier = standing_shares(rules, lines, found, count - 1)
  finding = found[count - 1]
  if finding is :candidates(_) {
    earlier
  } else {
    earlier + own_share(rules, lines[count - 1], finding)
  }
}

pub spec fn share_of(rules: Rules, text: [u8]) -> u32 {
  opaque
  if text.size > Size.max_items() { return 0 }  // No real text is that long.
  page_checksum(rules, text) else 0
}

pub spec fn candidate_text(repairs: Repairs, line: Line, candidate: Candidate) -> [u8] {
  if candidate is :repair(repair) { repairs.listed_text(repair) } else { line.text }
}

pub spec fn Sum.can_be_met(self) -> Bool { can_meet(@lines, @total, @range) }

// Whether the other lines can make up the total with this candidate of this line.
pub spec fn Sum.allows(self, line: Int, candidate: Int) -> Bool {
  (@lines.get(line) else []).get(candidate) is some(share)
    and can_meet_with(@lines, @total, @range, line, share)
}

// Those of line `i`'s first `count` rivals that can be part of the total.
pub spec fn allowed_rivals(rivals: [Candidate], sum: Sum, i: Int, count: Int) -> List<Candidate> {
  claim if count <= rivals.size {
    every a in 0..count {
      if sum.allows(i, a) { result.has(rivals[a]) }
    }
  }

  claim if count <= rivals.size {
    every a in 0..count {
      every b in 0..a {
        if sum.allows(i, a) and sum.allows(i, b) { result.size > 1 }
      }
    }
  }

  if not 1 <= count <= rivals.size { return [] }
  earlier = allowed_rivals(rivals, sum, i, count - 1)
  if sum.allows(i, count - 1) { earlier + [rivals[count - 1]] } else { earlier }
}

// Whether just the rivals that can't be part of the total are gone.
pub spec fn are_narrowed(after: [Finding], before: [Finding], sum: Sum) -> Bool {
  after.size == before.size
    and every i, finding in before { is_narrowed(after[i], finding, sum, i) }
}

spec fn is_narrowed(after: Finding, before: Finding, sum: Sum, i: Int) -> Bool {
  :candidates(rivals) = before else return identical(after, before)
  after is :candidates(left) and left == allowed_rivals(rivals, sum, i, rivals.size)
}

// Whether `allowed` has the right answers for each tied line in turn.
pub spec fn Sum.is_answered_by(self, allowed: [List<Bool>]) -> Bool {
  every i, shares in @lines {
    if shares.size != 1 {
      allowed.get(tied_lines(@lines, i).size) is some(answers)
        and every k in 0..shares.size { answers.get(k) == @allows(i, k) }
    }
  }
}

// Those of the first `count` lines that don't have just one share.
pub spec fn tied_lines(lines: [Shares], count: Int) -> List<Shares> {
  if not 1 <= count <= lines.size { return [] }
  earlier = tied_lines(lines, count - 1)
  if lines[count - 1].size == 1 { earlier } else { earlier + [lines[count - 1]] }
}
