// What a line's own checksum says about it, before the page total is asked.
import ./chart { Chart }
import ./lister { Lister }
import ./listing { Line, doubt_of }
import ./lookalikes { Lookalikes, lower }
import ./recipe { Recipe }
import ./repairs { Listed, Repairs }
import ./search { Searcher }

pub data Rules {
  recipe: Recipe,
  lookalikes: Lookalikes,
  max_cost: Int,                  // The most that a repair, or a misread checksum, may cost.
  slack: Int = 0,                 // The most extra that a page's total may choose.
  headings: List<List<u8>> = [],  // The texts that a heading is known by.
  max_listed: Size = 10_000,      // A line with more repairs than this keeps them as a chart.
}

// One way to explain why a line disagrees with its checksum.
pub type Candidate = repair(Listed) | misread_checksum

// Why a line that disagrees with its checksum has no rival.
pub type Reason = may_be_several | may_be_confirmed | unreadable_checksum | no_repair

pub type Finding =
  | nothing_wrong
  | confirmed_but_disagrees
  | heading
  | unexplained(Reason)

  // At first these are the line's rivals, which are all of its cheapest explanations. A total
  // that's met keeps those that fit it, and slack's winners may put dearer ones in their place.
  | candidates(List<Candidate>)
  | too_many(chart: Box<Chart>, or_misread_checksum: Bool)

// Whether the line has a text to check, and its checksum isn't that text's or can't be read.
pub spec fn disagrees(rules: Rules, line: Line) -> Bool {
  line.role is :code | :confirmed and not rules.recipe.line.agrees(line.text, line.printed)
}

// A heading disagrees, is in no doubt, and has one of the user's texts before its ending.
pub spec fn is_heading(rules: Rules, line: Line) -> Bool {
  disagrees(rules, line)
    and line.role is :code
    and doubt_of(line) is none
    and any text in rules.headings { (line.head + line.text).contains(text) }
}

// Whether the line disagrees, and its text is surely that of just one program line that the user
// hasn't confirmed.
pub spec fn is_open_to_repair(rules: Rules, line: Line) -> Bool {
  disagrees(rules, line)
    and line.role is :code
    and doubt_of(line) is none | some(:mark_in_checksum)
    and not is_heading(rules, line)
}

// Just the lines that disagree have something wrong, and only one that's open to repair has rivals.
pub spec fn Finding.is_true_of(self, rules: Rules, line: Line) -> Bool {
  match self {
    :nothing_wrong => not disagrees(rules, line)
    :confirmed_but_disagrees => disagrees(rules, line) and line.role is :confirmed
    :heading => is_heading(rules, line)
    :unexplained(_) => disagrees(rules, line) and line.role is :code and not is_heading(rules, line)
    :candidates(_) | :too_many(_, _) => is_open_to_repair(rules, line)
  }
}

// Its tables and lists are reused from line to line.
pub type Examiner {
  searcher: Searcher,
  chart: Chart = Chart {},
  lister: Lister,
  digit_lookalikes: Lookalikes,  // The rows that can have a part in a misread checksum.
}

pub fn Examiner.new(rules: Rules) -> Examiner {
  formula = rules.recipe.line
  Examiner {
    searcher: Searcher(formula.checksum, rules.lookalikes),
    lister: Lister(rules.lookalikes.rows),
    digit_lookalikes: Lookalikes(
      rules.lookalikes.rows.filter(row => formula.digits.can_spell(row.meant))
    ),
  }
}

// The finding's repairs are added to `repairs`.
pub fn Examiner.examine(edit self, rules: Rules, line: Line, edit repairs: Repairs) -> Finding {
  claim result.is_true_of(rules, line)

  if line.role is :blank | :total { return :nothing_wrong }

  actual = rules.recipe.line.checksum.of(line.text)
  printed = rules.recipe.line.parse(line.printed)
  if printed == actual { return :nothing_wrong }
  if line.role is :confirmed { return :confirmed_but_disagrees }

  match line.doubt() {
    some(:return_in_text) => :unexplained(:may_be_several)
    some(:mark_in_text) => :unexplained(:may_be_confirmed)
    some(:return_in_checksum) => :unexplained(:unreadable_checksum)
    none if line.has_any_of(rules.headings) => :heading

    // No repair can match a checksum that has a mark in it, but the checksum may look misread.
    none | some(:mark_in_checksum) => @explain(rules, line, actual, printed, edit repairs)
  }
}

fn Examiner.explain(
  edit self,
  rules: Rules,
  line: Line,
  actual: Int,
  printed: Int?,
  edit repairs: Repairs,
) -> Finding {
  claim result is :unexplained(_) | :candidates(_) | :too_many(_, _)

  misread_cost = @misread_checksum_cost(rules, line, actual)
  max_cost = misread_cost else rules.max_cost

  is_found = printed is some(target)
    and not line.has_blank_text()
    and @searcher.cheapest(line.text, actual, target, max_cost, edit @chart)
  if not is_found {
    if misread_cost is not none { return :candidates([:misread_checksum]) }
    return :unexplained(if printed is none { :unreadable_checksum } else { :no_repair })
  }

  is_checksum_a_rival = misread_cost == @chart.cost
  var rivals = @list_repairs(rules, line, edit repairs) else {
    if @chart.numbered_below < @chart.cost { @searcher.renumber(@chart.cost, edit @chart) }
    return :too_many(Box.of(replace(edit @chart, Chart {})), is_checksum_a_rival)
  }

  if is_checksum_a_rival { rivals.push(:misread_checksum) }
  :candidates(rivals)
}

// Returns the chart's repairs, or none if they're too many.
fn Examiner.list_repairs(
  edit self,
  rules: Rules,
  line: Line,
  edit repairs: Repairs,
) -> List<Candidate>? {
  var rivals = List<Candidate>()
  loop {
    outcome = @lister.list(@chart, line.text, rules.max_listed, edit repairs, repair => {
      rivals.push(:repair(repair))
    })

    match outcome {
      :listed => return rivals
      :too_many => return none
      :needs_numbering(through) => @searcher.renumber(through, edit @chart)
    }
  }
}

// Returns the cost of supposing that the text is right, and that its checksum was misread.
pub fn Examiner.misread_checksum_cost(self, rules: Rules, line: Line, actual: Int) -> Int? {
  digits = rules.recipe.line.digits
  padded = digits.spell(actual)
  var least: Int? = none
  for zeros_left_out in 0..digits.width {
    spelling = padded[zeros_left_out..digits.width]
    if digits.parse(spelling) != actual { break }
    cost = @digit_lookalikes.distance(line.printed, spelling) else continue
    if cost <= rules.max_cost { lower(edit least, cost) }
  }

  least
}
