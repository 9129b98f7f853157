// Lets the total of a page that doesn't add up choose among dearer readings.
import ./chance
import ./contest { Contest, Offer, PageReading }
import ./findings { Candidate, Examiner, Finding, Rules }
import ./listing { Line }
import ./page_total { TotalFate }
import ./ranker { Ranker }
import ./readings { LineReading, TotalReading }
import ./repairs { Repairs }

// The readings of the page's line number `line`.
type OpenLine { line: Size, readings: List<LineReading> }

// What came of trying some slack. The total is part 0 of each winner, and the open lines follow.
type Round {
  totals: List<TotalReading>,
  open_lines: List<OpenLine>,
  winners: List<PageReading>,
  is_cut: Bool,
}

// If there are winners, this replaces each line's rivals with its winning readings, and gives the
// total its new fate. Otherwise it only notes whether the slack was cut. No line may block the
// total.
pub fn narrow(
  rules: Rules,
  examiner: Examiner,
  edit ranker: Ranker,
  lines: [Line],
  edit found: List<Finding>,
  edit total: TotalFate,
  edit repairs: Repairs,
) {
  proved require total is :missed(_) | :unreadable(_)
  claim differ_only_in_candidates(found, old found)
  claim total.has_winners() or identical(found, old found) and total.is_like(old total)

  for slack in slacks_to_try(rules) {
    round = play(rules, examiner, edit ranker, lines, found, slack, edit repairs)
    if not round.winners.is_empty() {
      total = round.keep_winners(edit found, repairs)
      return
    }

    if round.is_cut {
      if edit total is :missed(is_slack_cut) | :unreadable(is_slack_cut) { is_slack_cut = true }
      return
    }
  }
}

// Winners or a cut that are found with less slack are the same with more, and most pages need
// little. So a large slack is worked up to, which saves searching deep in a page's first lines.
fn slacks_to_try(rules: Rules) -> List<Int> {
  cheapest = rules.lookalikes.rows.min_by(row => row.cost) else return [rules.slack]
  [1, 2, 4, 8].map(times => times * cheapest.cost).filter(less => less < rules.slack)
    + [rules.slack]
}

fn play(
  rules: Rules,
  examiner: Examiner,
  edit ranker: Ranker,
  lines: [Line],
  found: [Finding],
  slack: Int,
  edit repairs: Repairs,
) -> Round {
  formula = rules.recipe.page else panic("slack needs a page checksum")

  // This many readings of any one part are too many, so the slack is cut short of any dearer ones.
  count = chance.most_attempts(formula.range()) + 1

  // Every edit has a cost, so a total that the user has confirmed is read only as printed.
  last = lines[lines.size - 1]
  max_cost = if last.has_mark() { 0 } else { min(slack, rules.max_cost) }
  totals = readings.of_total(formula, rules.lookalikes, last.printed, max_cost, count)
  standing = page_total.standing_sum(rules, lines, found)
  var field = Contest(formula.range(), slack), open_lines = List<OpenLine>()

  // allow(slow-guard): checking that the offers are in order costs less than making them.
  field.add(totals.map(total => Offer { extra: total.extra, share: standing - total.value }))
  for i, line in lines {
    :candidates(rivals) = found[i] else continue
    room = field.room() else break
    options =
      readings.of_line(rules, examiner, edit ranker, line, rivals, room, count, edit repairs)

    // allow(slow-guard): the same goes for these.
    field.add(options.map(option => Offer {
      extra: option.extra,
      share: formula.checksum.of(page_total.text_of(option.candidate, repairs, line)),
    }))

    open_lines.push(OpenLine { line: i, readings: options })
  }

  Round { totals, open_lines, winners: field.winners(), is_cut: field.slack < slack }
}

// Returns each offer that some winner takes for this part.
fn Round.picks(self, part: Size) -> List<Size> {
  Set.of(@winners.map(winner => winner.pick(part))).keys()
}

fn Round.keep_winners(self, edit found: List<Finding>, repairs: Repairs) -> TotalFate {
  claim differ_only_in_candidates(found, old found) and result.has_winners()

  var dearer = List<Size>()
  for i, open in @open_lines {
    if found[open.line] is not :candidates(_) { panic("a line with no rivals was given readings") }
    winning = @picks(i + 1).map(pick => open.readings[pick])
    if winning is [only] and only.extra > 0 { dearer.push(open.line) }
    found[open.line] =
      :candidates(in_shown_order(winning.map(reading => reading.candidate), repairs))
  }

  others = @picks(0).map(pick => @totals[pick]).filter(total => total.extra > 0)
  if others.is_empty() {
    :met_by_slack(dearer)
  } else {
    :maybe_misread(others.map(total => total.value).sorted())
  }
}

// Repairs are shown in the order of their texts, and a misread checksum after them.
fn in_shown_order(candidates: [Candidate], repairs: Repairs) -> List<Candidate> {
  candidates.sorted_by(candidate => match candidate {
    :repair(repair) => (0, repairs.text_of(repair))
    :misread_checksum => (1, "".bytes)
  })
}

pub spec fn differ_only_in_candidates(after: [Finding], before: [Finding]) -> Bool {
  after.size == before.size and every i, finding in before {
    if finding is :candidates(_) {
      after[i] is :candidates(_)
    } else {
      identical(after[i], finding)
    }
  }
}
