// Tells the user what was repaired or left out, and which lines need a human eye.
import ./buffer { Buffer, Phrase }
import ./chart { Chart }
import ./digits { Digits }
import ./findings { Candidate, Finding, Reason, Rules }
import ./listing { Line }
import ./lookalikes { Fix }
import ./mend { Verdict }
import ./page_total { TotalFate }
import ./recipe { Formula }
import ./repairs { Repairs }
import ./wording { Columns, WordedChart, Wording, add_safely, is_plain, safe }

// The page's first line has this number in the listing.
fn total_problem(total: TotalFate, first_number: Int) -> Text? {
  match total {
    :met | :met_by_slack(_) | :unfinished | :absent => none
    :by_chance => "this total may be met by chance, as its page has too many readings"
    :maybe_misread(_) => "the total may be misread"
    :missed(_) => "the page doesn't add up to this total, so none of its repairs was accepted"
    :blocked(blocking) => {
      numbers = blocking.map(i => "{first_number + i}").join(", ")
      subject = if blocking.size == 1 { "line {numbers} is" } else { "lines {numbers} are" }
      "this total can't be checked until {subject} put right"
    }
    :unreadable(_) => "this total can't be read"
    :not_in_recipe => "this total can't be checked, since the recipe has no page checksum"
  }
}

// Text is passed on in pieces of about this size, which stay in the cache as they're made.
const piece_bytes = 64 * 1024

// A chart's text is six times the size of the chart. So one with more steps than this is only
// written out as it's printed.
const max_worded_steps = 2000

type Piece = text(List<u8>) | chart(WordedChart)

pub data Tally { repaired: Int = 0, flagged: Int = 0 }

pub fn Tally.summary(self) -> Text {
  "{@repaired.with_noun("line")} repaired, {@flagged.with_noun("line")} to check\n"
}

// The report on some pages. `flagged` has the numbers of the lines that it says to check, and
// `left_out` those of the headings that it shows.
pub type Report {
  pieces: List<Piece> = [],
  pub readonly tally: Tally = Tally {},
  pub readonly flagged: ProofOnly<List<Int>> = proof_only([]),
  pub readonly left_out: ProofOnly<List<Int>> = proof_only([]),
}
  claim @tally.flagged == @flagged.size

// Prints reports, and adds up what they say.
pub type Printer { out: Buffer = Buffer(), pub readonly tally: Tally = Tally {} }

pub fn Printer.new() -> Printer { Printer {} }

pub fn Printer.print<E>(edit self, take report: Report, write: fn([u8]) fails E) {
  claim @tally.flagged == old @tally.flagged + (old report).flagged.size

  @tally.repaired += report.tally.repaired
  @tally.flagged += report.tally.flagged
  for piece in take report.pieces {
    match piece {
      :text(text) => write(text)
      :chart(worded) => for node in 0..worded.chart.goal {
        worded.add_node(edit @out, node)
        if @out.size < piece_bytes and node < worded.chart.goal - 1 { continue }
        write(@out.contents())
        @out.clear()
      }
    }
  }
}

// Writes a report, a page at a time.
pub type Reporter {
  formula: Formula,
  total_digits: Digits?,
  is_total_weak: Bool,
  too_many: Text,
  no_repair: Text,
  wording: Wording,
  is_table_plain: Bool,  // Whether repairs of text that's safe to print are safe too.
  out: Buffer = Buffer(),
  pub readonly report: Report = Report {},
}

pub fn Reporter.new(rules: Rules) -> Reporter {
  Reporter {
    formula: rules.recipe.line,
    total_digits: rules.recipe.page?.digits,
    is_total_weak: rules.recipe.has_weak_total(),
    too_many: "over {rules.max_listed.with_commas()} repairs are equally cheap",
    no_repair: "no repair was found within a cost of {rules.max_cost}",
    wording: Wording(rules.lookalikes),
    is_table_plain: rules.lookalikes.rows.all(row => is_plain(row.meant)),
  }
}

// Adds a page whose first line has this number in the listing.
pub fn Reporter.add_page(
  edit self,
  lines: [Line],
  first_number: Int,
  take verdicts: List<Verdict>,
  total: TotalFate,
  repairs: Repairs,
) {
  claim every number in old @report.flagged { @report.flagged.has(number) }
  claim every i, verdict in old verdicts {
    if needs_an_eye(verdict) { @report.flagged.has(first_number + i) }
  }

  claim every number in old @report.left_out { @report.left_out.has(number) }
  claim every i, verdict in old verdicts {
    if verdict is :unrepaired(:heading) { @report.left_out.has(first_number + i) }
  }

  claim every i in 0..min(lines.size, (old verdicts).size) {
    if lines[i].role is :total and total is not :met | :met_by_slack(_) | :unfinished | :absent {
      @report.flagged.has(first_number + i)
    }
  }

  claim if total is :unfinished { @report.flagged.has(first_number + lines.size) }

  for i, verdict in take verdicts {
    (line, number) = (lines[i], first_number + i)
    match take verdict {
      :unrepaired(:nothing_wrong) => {}  // This is most lines, so it's worth saving the call.
      :repaired(repair) => {
        is_dearer = total is :met_by_slack(dearer) and dearer.has(i)
        @add_repair(number, line, repair.fixes, total, is_dearer)
      }
      :unrepaired(finding) => @add_finding(number, line, finding, total, repairs)
    }

    if line.role is :total and total_problem(total, first_number) is some(problem) {
      @flag(number, line, problem)
      @add_slack_notes(total)
    }
  }

  if total is :unfinished {
    @flag_number(first_number + lines.size, "the last page has no total")
  }
}

pub spec fn needs_an_eye(verdict: Verdict) -> Bool {
  verdict is not :repaired(_) | :unrepaired(:nothing_wrong | :heading)
}

// Returns the report so far, and begins another.
pub fn Reporter.finish(edit self) -> Report {
  @end_piece()
  replace(edit @report, Report {})
}

fn Reporter.end_piece(edit self) {
  if @out.size > 0 { @report.pieces.push(:text(@out.contents())) }
  @out.clear()
}

inline fn Reporter.begin_line(edit self, number: Int) {
  if @out.size >= piece_bytes { @end_piece() }
  @out.add("line ")
  @out.add_number(number)
}

fn Reporter.add_repair(
  edit self,
  number: Int,
  line: Line,
  fixes: [Fix],
  total: TotalFate,
  is_dearer: Bool,
) {
  @report.tally.repaired += 1
  @begin_line(number)
  if is_dearer {
    @out.add(": repaired, though not the cheapest: ")
  } else if total.is_met() and not @is_total_weak {
    @out.add(": repaired: ")
  } else {
    @out.add(": repaired, unchecked by a page total: ")
  }

  @wording.add_fixes(edit @out, Columns(line), fixes)
  @out.add("\n")
}

fn Reporter.add_heading(edit self, number: Int, line: Line) {
  claim @report.left_out == old @report.left_out + [number]
  claim Reporter.begin_line(number: number) called

  // The harm: a heading counts as repaired, or as a line to check, which sets the exit code.
  claim @report.tally == old @report.tally

  @report.left_out = proof_only(@report.left_out + [number])
  @begin_line(number)
  @out.add(": heading left out: ")
  @add_scanned(line)
}

fn Reporter.add_finding(
  edit self,
  number: Int,
  line: Line,
  take finding: Finding,
  total: TotalFate,
  repairs: Repairs,
) {
  claim @report.flagged
    == if old finding is :nothing_wrong | :heading {
      old @report.flagged
    } else {
      old @report.flagged + [number]
    }

  claim @report.left_out
    == if old finding is :heading { old @report.left_out + [number] } else { old @report.left_out }

  match take finding {
    :nothing_wrong => {}
    :heading => @add_heading(number, line)
    :confirmed_but_disagrees => @flag(number, line, "it's confirmed, but {@actual(line)}")
    :unexplained(reason) => @flag(number, line, @unexplained_problem(line, reason))
    :candidates(candidates) => {
      @flag_undecided(number, line, candidates, total)
      @add_candidates(line, candidates, repairs)
    }
    :too_many(chart, or_misread_checksum) => {
      @flag(number, line, @too_many)
      @add_chart(chart, Columns(line))
      if or_misread_checksum { @add_misread_checksum(line) }
    }
  }
}

// Says why a line wasn't given one of its candidates.
inline fn Reporter.flag_undecided(
  edit self,
  number: Int,
  line: Line,
  candidates: [Candidate],
  total: TotalFate,
) {
  if total is :missed(_) {
    @flag(number, line, "it disagrees with its checksum, on a page that doesn't add up")
  } else if candidates is [:misread_checksum] {
    @flag(number, line, "the checksum looks misread")
  } else if candidates is [:repair(_)] {
    @flag(number, line, "its repair waits for the page's total")
  } else if total.has_winners() {
    @flag(number, line, "{candidates.size.with_commas()} readings fit the total")
  } else {
    @flag(number, line, "{candidates.size.with_commas()} readings are equally cheap")
  }
}

fn Reporter.flag(edit self, number: Int, line: Line, problem: Str) {
  claim @report.flagged == old @report.flagged + [number]
  claim Reporter.begin_line(number: number) called

  @flag_number(number, problem)
  @out.add("  scanned ")
  @add_scanned(line)
}

inline fn Reporter.flag_number(edit self, number: Int, problem: Str) {
  @report.tally.flagged += 1
  @report.flagged = proof_only(@report.flagged + [number])
  @begin_line(number)
  @out.add(": CHECK: ")
  @out.add(problem)
  @out.add("\n")
}

inline fn Reporter.add_scanned(edit self, line: Line) {
  add_safely(edit @out, line.head)
  add_safely(edit @out, line.text)
  @out.add("\n")
}

fn Reporter.add_candidates(edit self, line: Line, candidates: [Candidate], repairs: Repairs) {
  columns = Columns(line)
  head = if is_plain(line.head) { Phrase(line.head) } else { Phrase(safe(line.head)) }
  are_plain = @is_table_plain and is_plain(line.text)
  for i, candidate in candidates {
    if candidates.get(i + 8) is some(:repair(later)) { repairs.prefetch(later) }
    :repair(repair) = candidate else {
      @add_misread_checksum(line)
      continue
    }

    if @out.size >= piece_bytes { @end_piece() }
    (text, fixes) = (repairs.text_of(repair), repairs.fixes_of(repair))
    if are_plain {
      @wording.add_candidate(edit @out, head, text, columns, fixes)
    } else {
      @wording.add_candidate(edit @out, head, safe(text), columns, fixes)
    }
  }
}

fn Reporter.add_misread_checksum(edit self, line: Line) {
  @out.add("  perhaps only the checksum is wrong, as {@actual(line)}\n")
}

fn Reporter.add_slack_notes(edit self, total: TotalFate) {
  if total is :missed(true) | :unreadable(true) {
    @out.add("  more slack would leave this total to chance\n")
  } else if total is :maybe_misread(values) {
    digits = @total_digits else panic("slack needs a page checksum")
    for value in values { @out.add("  perhaps TOTAL {digits.print(value)}\n") }
  }
}

fn Reporter.add_chart(edit self, take chart: Chart, columns: Columns) {
  @out.add("  they are the routes from #0 to #{chart.goal} whose edits go from left to right:\n")
  worded = @wording.worded(chart, columns)
  if worded.chart.steps.size <= max_worded_steps {
    for node in 0..worded.chart.goal { worded.add_node(edit @out, node) }
  } else {
    @end_piece()
    @report.pieces.push(:chart(worded))
  }
}

fn Reporter.unexplained_problem(self, line: Line, reason: Reason) -> Text {
  match reason {
    :may_be_several => "it has a carriage return inside, so it may be several lines"
    :may_be_confirmed => "it has [ok] after its checksum, so it may be confirmed"
    :unreadable_checksum => "the checksum can't be read, and {@actual(line)}"
    :no_repair => "{@no_repair}, and {@actual(line)}"
  }
}

fn Reporter.actual(self, line: Line) -> Text {
  "the text gives {@formula.digits.print(@formula.checksum.of(line.text))}"
}
