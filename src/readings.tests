import random
import ./listing
import ./model
import ./recipe
import ./samples { any_cost }

// Each reading's extra and its text, which is empty for a misread checksum.
fn line_readings(scan: Str, table_text: Str, slack: Int, max_cost: Int = 10) -> List<(Int, Text)> {
  rules = Rules {
    recipe: recipe.parse("line sum modulus 256"),
    lookalikes: lookalikes.parse(table_text),
    max_cost,
  }

  var examiner = Examiner(rules), repairs = Repairs {}
  var ranker = Ranker(rules.recipe.line.checksum, rules.lookalikes)
  line = listing.parse_line(scan)
  :candidates(rivals) = examiner.examine(rules, line, edit repairs) else panic("it has no rivals")
  of_line(rules, examiner, edit ranker, line, rivals, slack, 100, edit repairs).map(
    reading => (
      reading.extra,
      if reading.candidate is :repair(repair) { repairs.text_of(repair).utf8_lossy() } else { "" },
    )
  )
}

// An X gives 58. Each of [, 1* and 0+ gives 5B.
const table_for_x = "X [ 2\nX 1* 3\nX 0+ 6\nB 8 4"

test "a line's readings are its repairs and a misread checksum, within the slack and the limit" {
  expect line_readings("5B X", table_for_x, 1) == [(0, "["), (1, "1*")]
  expect line_readings("5B X", table_for_x, 3) == [(0, "["), (1, "1*"), (2, "")]
  expect line_readings("5B X", table_for_x, any_cost) == [(0, "["), (1, "1*"), (2, ""), (4, "0+")]
  expect line_readings("5B X", table_for_x, any_cost, max_cost: 3) == [(0, "["), (1, "1*")]
}

test "a line whose checksum looks misread has dearer repairs, unless it has no text" {
  expect line_readings("5B X", "B 8\nX [ 3", 2) == [(0, ""), (2, "[")]
  expect line_readings("30", "3 0\n\"\" 0 2", 5) == [(0, "")]
  expect line_readings("50  ", "5 2\n\"\" 0 2", 5) == [(0, "")]
}

fn page_formula(settings: Str) -> Formula {
  recipe.parse("line sum modulus 2\npage {settings}").page else panic("it has a page checksum")
}

fn total_readings(settings: Str, table_text: Str, printed: Str) -> List<(Int, Int)> {
  of_total(page_formula(settings), lookalikes.parse(table_text), printed, any_cost, 100)
    .map(reading => (reading.extra, reading.value))
}

test "a total is read as each value in its range once, at its least cost" {
  decimal = "sum modulus 300 digits 0123456789"
  expect total_readings(decimal, "0 \"\"\n1 7 3\n0 8 2", "01") == [(0, 1), (2, 81), (3, 7), (5, 87)]
  expect total_readings(decimal, "O 0\n7 1 2", "7O0") == [(3, 100)]
  expect total_readings(decimal, "O 0\n\"\" .", each("", "?", "1000")).is_empty()
}

test "a total has just the values that trying every reading finds" (seed: u64) {
  var rng = random.new(seed)
  formula = page_formula("sum modulus 200 digits 01Oln")
  rows = samples.confusions(edit rng)
  for size in 0..6 {
    printed = samples.text(edit rng, size)
    var least = Map<Int, Int>()
    for text, cost in model.readings(rows, printed, 3) {
      value = formula.parse(text) else continue
      least[value] = min(least.get(value) else cost, cost)
    }

    found = of_total(formula, Lookalikes(rows), printed, 3, 1000)
    expect found.size == least.size and found.all(each => least.get(each.value) == each.extra)
    expect found.map(each => each.extra).is_sorted()
    expect of_total(formula, Lookalikes(rows), printed, 3, 2) == found.first_items(2)
  }
}
