import random
import ./checksum { Checksum }
import ./digits { Digits }
import ./listing
import ./model
import ./recipe { Formula }
import ./samples { line_recipe, sample_recipe }

// Mends the scan's first page. The verdicts' repairs are left in the workbench.
fn mended_by(rules: Rules, edit bench: Workbench, scan: Str) -> MendedPage {
  var lines = List<Line>()
  _ = listing.read_page(scan, edit lines)
  mend_page(rules, edit bench, lines)
}

// The same, with no slack and no limit on the cost.
fn mended(
  scan: Str,
  confusions: Str = "O 0\nB 8",
  recipe_text: Str = sample_recipe,
  heading: Str? = none,
) -> MendedPage {
  rules = Rules {
    recipe: recipe.parse(recipe_text),
    lookalikes: lookalikes.parse(confusions),
    max_cost: samples.any_cost,
    headings: if heading is some(text) { [text.bytes] } else { [] },
  }

  var bench = Workbench(rules)
  mended_by(rules, edit bench, scan)
}

fn MendedPage.text(self) -> Text { @output.utf8_lossy() }

test "the page total chooses among rivals" {
  expect mended("7F OO\nTOTAL 838").text() == "7F O0\nTOTAL 838"
  expect mended("7F OO\r\n\r\nTOTAL 559").text() == "7F 0O\r\n\r\nTOTAL 559"
}

test "rivals that the total can't separate are kept, and the rest of the page is repaired" {
  page = mended("7F OO\n7F OO\n30 O\nTOTAL 445")
  expect page.text() == "7F OO\n7F OO\n30 0\nTOTAL 445" and page.total is :met
  expect page.verdicts[each(0, 1)] is :unrepaired(:candidates([_, _]))
}

test "a total that's missed holds back even a repair that has no rival" {
  page = mended("30 O\nTOTAL 49")
  expect page.text() == "30 O\nTOTAL 49" and page.total is :missed(false)
  expect page.verdicts[0] is :unrepaired(:candidates([:repair(_)]))
}

// Under this total a page may have ten tries. The line with a B may have only its checksum misread.
test "tries are counted over all of a page's rivals, however many, and one is never too many" {
  expect mended("7F OO\n7F OO\n7F OO\nTOTAL 514").text() == "7F O0\n7F O0\n7F O0\nTOTAL 514"

  ties = each(4, 64, 200)
  scan = "7F OO\n".repeat(ties) + "TOTAL {838 * ties % 1000}"
  expect mended(scan).text() == scan and mended(scan).total is :by_chance
  expect mended("7F OO\n".repeat(4) + "TOTAL 1").total is :missed(false)

  with_checksum = "7F OO\n7F OO\n7F OO\n5B X\nTOTAL 605"
  expect mended(with_checksum, "O 0\nX [").total is :met
  expect mended(with_checksum, "O 0\nX [\nB 8").total is :by_chance

  short_recipe = "{line_recipe}\npage sum modulus 7 multiplier 2"
  expect mended("30 O\nTOTAL 6", recipe_text: short_recipe).total is :met
  expect mended("7F OO\nTOTAL 3", recipe_text: short_recipe).total is :by_chance
}

test "a total notices a mistake that the line's checksum misses" {
  expect mended("7F O0\nTOTAL 559").total is :missed(false)
}

test "with no total to go by, even a repair that has no rival waits" {
  (tail, total) = each(
    ("", TotalFate.unfinished),
    ("TOTAL 1O", TotalFate.unreadable(false)),
    ("00 X\nTOTAL 1", TotalFate.blocked([2])),
  )
  page = mended("30 O\n7F OO\n{tail}")
  expect page.text() == "30 O\n7F OO\n{tail}" and page.total == total
  expect page.verdicts[0] is :unrepaired(:candidates([:repair(_)]))
}

test "with no page checksum in the recipe, only a repair that has no rival is accepted" {
  (tail, total) = each(
    ("", TotalFate.absent),
    ("TOTAL 1O", TotalFate.not_in_recipe),
    ("00 X\nTOTAL 1", TotalFate.not_in_recipe),
  )
  page = mended("30 O\n7F OO\n{tail}", recipe_text: line_recipe)
  expect page.text() == "30 0\n7F OO\n{tail}" and page.total == total
}

test "a confirmed line counts toward the total as it stands, even if it could be repaired" {
  page = mended("[ok] 30 O\n7F OO\nTOTAL 917")
  expect page.text() == "[ok] 30 O\n7F O0\nTOTAL 917"
  expect page.verdicts[0] is :unrepaired(:confirmed_but_disagrees)
}

test "a misread checksum is left as it is, and doesn't block the total" {
  page = mended("5B X\n3O 0\n7F OO\nTOTAL 974")
  expect page.text() == "5B X\n3O 0\n7F O0\nTOTAL 974"
  expect page.verdicts[each(0, 1)] is :unrepaired(:candidates([:misread_checksum]))
}

test "a misread checksum competes with a repair by its cost" {
  expect mended("5B X", "X [ 1\nB 8 2", line_recipe).text() == "5B ["
  expect mended("5B X", "X [ 2\nB 8 1").verdicts[0] is :unrepaired(:candidates([:misread_checksum]))
  expect mended("5B X", "X [\nB 8").verdicts[0]
    is :unrepaired(:candidates([:repair(_), :misread_checksum]))
  expect mended("5B X\nTOTAL 91", "X [\nB 8").text() == "5B [\nTOTAL 91"
}

test "a heading is left out whole, and its page meets its total without it" {
  heading = each("7 MAG\n", "\u{FEFF}\u{C} 7 MAG\r\n", "7 MAGAZINE\n", "17 MAG May\n")
  page = mended("{heading}7F OO\nTOTAL 838", heading: "7 MAG")
  expect page.text() == "7F O0\nTOTAL 838" and page.verdicts[0] is :unrepaired(:heading)
}

test "a heading is left out whatever becomes of its page's total" {
  tail = each("", "TOTAL 49", "TOTAL ?", "00 X\nTOTAL 48")
  expect mended("30 O\nMAG\n{tail}", heading: "MAG").text() == "30 O\n{tail}"
  expect mended("30 O\nMAG\n{tail}", recipe_text: line_recipe, heading: "MAG").text()
    == "30 0\n{tail}"
}

test "a total is no heading, nor is a line that agrees, or may be confirmed or be several" {
  scan = each(
    "TOTAL MAG",
    "D5 MAG",
    "[ok] 00 MAG",
    "\u{C}[ok]MAG",
    "00 MAG [ok]",
    "7 MAG\r[ok] 4F O",
    "MAG\r[ok] 4F O",
    "17 MAG\rMay\n",
  )
  expect mended(scan, heading: "MAG").text() == scan
}

test "a heading's text may be in its indent, but not in its ending" {
  expect mended("\u{C}MAG\nMAG\n", heading: "\u{C}MAG").text() == "MAG\n"
  expect mended("MAG\r\n", heading: each("MAG\r", "MAG\r\n")).text() == "MAG\r\n"
}

test "no text is made up for a number that has none" {
  expect mended("2E", `"" .`).verdicts[0] is :unrepaired(:unexplained(:no_repair))
}

// The checksum and the total are just what a dot would give. It may also have been misread, which
// is cheaper, so that the dot is left to slack.
test "a text of only spaces, tabs and form feeds gets no repair, accepted or shown" (seed: u64) {
  var rng = random.new(seed)
  text = List.filled_by(rng.below(4), _ => copy [" ", "\t", "\u{C}"][rng.below(3)]).join("")
  magazine = recipe.parse(sample_recipe)
  [printed, actual] = [text + ".", text].map(meant => {
    magazine.line.digits.print(magazine.line.checksum.of(meant))
  }) else panic("there are two")

  formula = try magazine.page
  scan = "{printed} {text}\nTOTAL {formula.digits.print(formula.checksum.of(text + "."))}"
  is_misread = each(false, true)
  (page, slack) = each((magazine.page, 0), (magazine.page, 1), (none, 0))
  rules = Rules {
    recipe: recipe.Recipe { ..magazine, page },
    lookalikes: lookalikes.parse("\"\" . 2\n" + if is_misread { "{printed} {actual}" } else { "" }),
    max_cost: 2,
    slack,
  }

  var bench = Workbench(rules)
  verdict = mended_by(rules, edit bench, scan).verdicts[0]
  expect verdict
    == if is_misread {
      :unrepaired(:candidates([:misread_checksum]))
    } else {
      :unrepaired(:unexplained(:no_repair))
    }
}

// Only a dot between the arrow's first two bytes gives the first checksum.
test "nothing is inserted inside a character" {
  rules = Rules {
    recipe: recipe.parse("line crc bits 16 polynomial 0x1021"),
    lookalikes: lookalikes.parse(`"" .`),
    max_cost: 1,
  }

  var bench = Workbench(rules)
  expect mended_by(rules, edit bench, "C6C2 ←").output == "C6C2 ←".bytes
  expect mended("93 £", `"" .`).verdicts[0] is :unrepaired(:candidates([_, _]))
}

fn real_formula(formula: model.Formula) -> Formula {
  Formula {
    checksum: Checksum(formula.method, formula.start, formula.ignored),
    digits: Digits("01", formula.method.range()) else panic("binary digits are allowed"),
  }
}

fn candidates_in(verdict: Verdict, repairs: Repairs, scanned: [u8]) -> List<List<u8>> {
  match verdict {
    :repaired(repair) => [repair.text]
    :unrepaired(:nothing_wrong | :confirmed_but_disagrees) => [scanned]
    :unrepaired(:candidates(candidates)) => {
      candidates
        .map(candidate => if candidate is :repair(repair) {
          copy repairs.text_of(repair)
        } else {
          copy scanned
        })
        .sorted()
    }
    :unrepaired(:unexplained(_)) => []
    :unrepaired(:too_many(_, _)) => panic("a short line has few repairs")
    :unrepaired(:heading) => panic("the model's pages have no headings")
  }
}

// Returns fewer than `limit` scanned lines, and their true total.
fn misread_page(
  edit rng: random.Rng,
  line_formula: model.Formula,
  page_formula: model.Formula,
  rows: [lookalikes.Confusion],
  limit: Int,
) -> (List<model.ScannedLine>, Int) {
  var lines = List<model.ScannedLine>(), total = 0
  for _ in 0..rng.below(limit) {
    size = rng.below(7)
    original = samples.text(edit rng, size)
    total = (total + model.checksum_of(page_formula, original)) % model.range_of(page_formula)
    true_checksum = model.printed_as(line_formula, model.checksum_of(line_formula, original))
    var scanned = samples.misread(edit rng, true_checksum, rows, 20) + " "
    scanned += samples.misread(edit rng, original, rows, 3)
    if scanned.is_blank() { continue }  // The scanner lost the whole line.

    // A checksum ends at the first space, even one that the scanner made up.
    (printed, text) = scanned.trim_start().cut(' ')
    lines.push(model.ScannedLine { is_confirmed: rng.below(8) == 0, printed, text: text else "" })
  }

  (lines, total)
}

fn head_of(line: model.ScannedLine) -> Text {
  "{if line.is_confirmed { "[ok] " } else { "" }}{line.printed} "
}

test "a misread page is mended as the model mends it" (seed: u64) {
  var rng = random.new(seed)
  line_formula = try rng.choice(model.formulas.filter(each => model.range_of(each) <= 256))
  page_formula = try rng.choice(model.formulas)
  rows = samples.confusions(edit rng)
  max_cost = if rows.any(row => row.seen.is_empty()) { 2 } else { 5 }

  (lines, total) = misread_page(edit rng, line_formula, page_formula, rows, 4)
  heads = lines.map(head_of)
  var scan = ""
  for i, line in lines { scan += "{heads[i]}{line.text}\n" }

  // The total may be there, be left out or be smudged, and the recipe may have no page checksum.
  true_line = "TOTAL {model.printed_as(page_formula, total)}"
  total_line = each(true_line[..], "", "TOTAL ?")
  in_recipe: model.Formula? = if each(true, false) { page_formula } else { none }
  rules = Rules {
    recipe: recipe.Recipe { line: real_formula(line_formula), page: in_recipe.map(real_formula) },
    lookalikes: lookalikes.Lookalikes(rows),
    max_cost,
  }

  var bench = Workbench(rules)
  page = mended_by(rules, edit bench, scan + total_line)

  magazine = model.Magazine { line: line_formula, page: in_recipe, rows, max_cost }
  legible: Int? = if total_line == true_line { total } else { none }
  var expected = ""
  for i, outcome in model.outcomes(magazine, lines, legible) {
    expect candidates_in(page.verdicts[i], bench.repairs, lines[i].text) == outcome.candidates
    expected += "{heads[i]}{outcome.written.utf8_lossy()}\n"
  }

  expect page.text() == expected + total_line
}

// Short line checksums make cheap wrong repairs common.
test "with slack, a misread page is mended as the model mends it" (seed: u64) {
  set_time_limit(120s)
  var rng = random.new(seed)
  line_formula = try rng.choice(model.formulas.filter(each => model.range_of(each) <= 32))
  page_formula = try rng.choice(model.formulas.filter(each => model.range_of(each) >= 256))
  rows = samples.confusions(edit rng)
  max_cost = if rows.any(row => row.seen.is_empty()) { 2 } else { 4 }
  magazine = model.Magazine { line: line_formula, page: page_formula, rows, max_cost }
  rules = Rules {
    recipe: recipe.Recipe { line: real_formula(line_formula), page: real_formula(page_formula) },
    lookalikes: lookalikes.Lookalikes(rows),
    max_cost,
    slack: rng.between(1, 4),
  }

  is_confirmed = each(false, true)
  label = if is_confirmed { "[ok] TOTAL" } else { "TOTAL" }
  var bench = Workbench(rules)
  for _ in 0..6 {
    (lines, total) = misread_page(edit rng, line_formula, page_formula, rows, 5)
    printed = samples.misread(edit rng, model.printed_as(page_formula, total), rows, 40)
    scan = lines.map(line => "{head_of(line)}{line.text}\n").join("")
    page = mended_by(rules, edit bench, "{scan}{label} {printed}")

    scanned_total = model.ScannedTotal { is_confirmed, printed: printed.trim() }
    expected = model.with_slack(magazine, page_formula, lines, scanned_total, rules.slack)
    var text = ""
    for i, outcome in expected.outcomes {
      expect candidates_in(page.verdicts[i], bench.repairs, lines[i].text) == outcome.candidates
      text += "{head_of(lines[i])}{outcome.written.utf8_lossy()}\n"
    }

    expect page.text() == "{text}{label} {printed}" and page.total.is_met() == expected.is_met
    match page.total {
      :missed(true) | :unreadable(true) => expect expected.is_cut
      :met_by_slack(dearer) => expect dearer.map(line => Int(line)) == expected.dearer
      :maybe_misread(values) => expect values == expected.other_totals
      else => expect not expected.is_cut and expected.dearer + expected.other_totals == []
    }
  }
}
