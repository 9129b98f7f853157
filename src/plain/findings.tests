// What a line's own checksum says about it, before the page total is asked.
import ./chart { Chart, Repair }
import /src/findings { Rules }
import /src/listing { Line }
import /src/lookalikes { Lookalikes, lower }
import ./search { Searcher }

// One way to explain why a line disagrees with its checksum.
pub type Rival = repair(Repair) | misread_checksum

pub type Finding =
  | nothing_wrong
  | confirmed_but_disagrees
  | unexplained
  | rivals(List<Rival>)  // All of the cheapest explanations.
  | too_many(chart: Chart, or_misread_checksum: Bool)

pub fn examine(rules: Rules, edit searcher: Searcher, line: Line) -> Finding {
  formula = rules.recipe.line
  if line.role is :blank | :total or formula.agrees(line.text, line.printed) {
    return :nothing_wrong
  }

  if line.role is :confirmed { return :confirmed_but_disagrees }
  if line.text.has('\r') or line.text.contains("[ok]") { return :unexplained }

  misread_cost = misread_checksum_cost(rules, line)
  chart = search_line(rules, edit searcher, line, misread_cost else rules.max_cost) else {
    return if misread_cost is none { :unexplained } else { :rivals([:misread_checksum]) }
  }

  is_checksum_a_rival = misread_cost == chart.cost
  repairs = chart.repairs(rules.lookalikes.rows, line.text, rules.max_listed)
    else return :too_many(chart, is_checksum_a_rival)

  var rivals = List<Rival>()
  for repair in take repairs { rivals.push(:repair(repair)) }
  if is_checksum_a_rival { rivals.push(:misread_checksum) }
  :rivals(rivals)
}

fn search_line(rules: Rules, edit searcher: Searcher, line: Line, max_cost: Int) -> Chart? {
  // A number by itself may be a page number, so no text is made up for it.
  if line.text.all(byte => " \t\u{C}".has(byte)) { return none }

  searcher.cheapest(line.text, try rules.recipe.line.parse(line.printed), max_cost)
}

// Returns the cost of supposing that the text is right, and that its checksum was misread.
fn misread_checksum_cost(rules: Rules, line: Line) -> Int? {
  formula = rules.recipe.line
  actual = formula.checksum.of(line.text)
  padded = formula.digits.print(actual)
  var least: Int? = none
  for zeros_left_out in 0..padded.size {
    spelling = padded.bytes[zeros_left_out..]
    if formula.parse(spelling) != actual { break }
    cost = rules.lookalikes.distance(line.printed, spelling) else continue
    if cost <= rules.max_cost { lower(edit least, cost) }
  }

  least
}
