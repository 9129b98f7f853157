import random
import ./lister { Lister }
import ./lookalikes
import ./model { Cheapest }
import ./repairs { Listed, Repairs }
import ./samples { any_cost }

fn searcher_for(formula: model.Formula, table_of_rows: Lookalikes) -> Searcher {
  Searcher(Checksum(formula.method, formula.start, formula.ignored), table_of_rows)
}

fn Searcher.chart_for(edit self, scanned: [u8], target: Int, max_cost: Int) -> Chart? {
  var chart = Chart {}
  actual = @finder.checksum.of(scanned)
  if not @cheapest(scanned, actual, target, max_cost, edit chart) { return none }

  // Meeting in the middle and searching forward find the same nodes and steps.
  sizes = (chart.cost, chart.goal, chart.steps.size)
  @renumber(chart.cost, edit chart)
  expect (chart.cost, chart.goal, chart.steps.size) == sizes and chart.numbered_below == chart.cost
  chart
}

fn texts_of(chart: Chart, confusions: Lookalikes, scanned: [u8], limit: Size) -> List<List<u8>>? {
  var lister = Lister(confusions.rows), repairs = Repairs {}, listed = List<Listed>()
  outcome = lister.list(chart, scanned, limit, edit repairs, each => listed.push(each))
  if outcome is not :listed { return none }
  listed.map(each => copy repairs.text_of(each))
}

fn Searcher.listed(edit self, scanned: [u8], target: Int, max_cost: Int) -> Cheapest? {
  chart = try @chart_for(scanned, target, max_cost)
  texts = texts_of(chart, @finder.lookalikes, scanned, 100_000) else panic("too many to list")
  Cheapest { cost: chart.cost, texts }
}

test "finds just the cheapest repairs that trying every reading finds" (seed: u64) {
  var rng = random.new(seed)
  formula = try rng.choice(model.formulas)
  rows = samples.confusions(edit rng)
  var searcher = searcher_for(formula, Lookalikes(rows))
  for size in [7, 0, 4] {
    scanned = samples.text(edit rng, size)
    max_cost = rng.between(1, if rows.any(row => row.seen.is_empty()) { 3 } else { 9 })
    var by_checksum = Map<Int, Map<List<u8>, Int>>()
    for text, cost in model.readings(rows, scanned, max_cost) {
      by_checksum.get_or_insert(model.checksum_of(formula, text), Map()).put(text, cost)
    }

    for target in rng.sample(by_checksum.keys(), 8) + [0, 1, 3] {
      if target == model.checksum_of(formula, scanned) { continue }
      expected = model.cheapest_of(by_checksum.get(target) else Map())
      expect searcher.listed(scanned, target, max_cost) == expected
    }
  }
}

test "with no limit on the cost, finds the least cost of every checksum that can be reached" (
  seed: u64,
) {
  var rng = random.new(seed)
  formula = try rng.choice(model.formulas.filter(each => each.method.range() <= 256))
  rows = samples.confusions(edit rng)
  scanned = samples.text(edit rng, 12)
  costs = model.least_costs(formula, rows, scanned)
  var searcher = searcher_for(formula, Lookalikes(rows))
  for _ in 0..8 {
    target = rng.below(formula.method.range())
    if costs.get(target) == 0 { continue }
    expect searcher.chart_for(scanned, target, any_cost)?.cost == costs.get(target)
  }
}

test "every repair of a UTF-8 line is UTF-8" (seed: u64, line: Text) {
  var rng = random.new(seed)
  formula = try rng.choice(model.formulas.filter(each => each.method.range() <= 256))
  var searcher = searcher_for(formula, Lookalikes(samples.confusions(edit rng)))
  scanned = line.first_bytes(8) + samples.text(edit rng, 4)
  for _ in 0..8 {
    target = rng.below(formula.method.range())
    if target == model.checksum_of(formula, scanned) { continue }
    found = searcher.listed(scanned, target, 3) else continue
    for text in found.texts { expect text.utf8() is not none }
  }
}

test "a byte that isn't part of a UTF-8 character can have an insertion on either side" {
  var searcher = searcher_for(model.Formula { method: :sum(256, 1) }, lookalikes.parse(`"" .`))

  // Latin-1 pound signs, a character that's cut short, and whole ones with a stray byte.
  scans: List<List<u8>> = [
    [0xA3, 0xA3],
    [0xE2, 0x86],
    [0xC2, 0xA3, 0xA3],
    [0xA3, 0xF0, 0x9F, 0x98, 0x80],
  ]
  for scanned in scans {
    target = (scanned.sum(byte => Int(byte)) + '.') % 256
    expect searcher.listed(scanned, target, 1)?.texts.size == 3
  }
}

test "a line with 10^17 cheapest repairs has a small chart" {
  checksum = Checksum(:sum(1 << 16, 1))
  dashes = lookalikes.parse("- _")
  scanned = "-".repeat(60)
  var searcher = Searcher(checksum, dashes)
  chart = try searcher.chart_for(scanned, checksum.of("-_".repeat(30)), any_cost)
  expect chart.cost == 30 and chart.goal == 30 and chart.steps.size == 30 * 31
  expect texts_of(chart, dashes, scanned, 1000) is none
}

test "the limit counts different texts, and not the routes to them" {
  checksum = Checksum(:crc(16, 0x1021))
  dots = lookalikes.parse(`. ""` + "\nO 0")
  var searcher = Searcher(checksum, dots)
  scanned = ".".repeat(40) + "OO"
  chart = try searcher.chart_for(scanned, checksum.of(".".repeat(20) + "OO"), any_cost)
  expect texts_of(chart, dots, scanned, 1)?.size == 1

  searcher = Searcher(Checksum(:sum(256, 1)), dots)
  tied = try searcher.chart_for("OO", 'O' + '0', any_cost)
  expect texts_of(tied, dots, "OO", 2)?.size == 2 and texts_of(tied, dots, "OO", 1) is none
}

test "counting never claims more texts than there are" (seed: u64) {
  var rng = random.new(seed)
  formula = try rng.choice(model.formulas.filter(each => each.method.range() <= 256))
  confusions = Lookalikes(samples.confusions(edit rng))
  scanned = samples.text(edit rng, 9)
  var searcher = searcher_for(formula, confusions)
  for _ in 0..8 {
    target = rng.below(formula.method.range())
    if target == model.checksum_of(formula, scanned) { continue }
    chart = searcher.chart_for(scanned, target, 6) else continue
    texts = try texts_of(chart, confusions, scanned, 1_000_000)
    expect chart.least_texts(texts.size, confusions.rows, scanned) <= texts.size
  }
}

// There is no m here, since it shares its bit with the dash.
test "counting is exact for insertions and removals that repeat each other" {
  checksum = Checksum(:sum(1 << 16, 1))
  confusions = lookalikes.parse(`"" .` + "\n" + `- ""`)
  var searcher = Searcher(checksum, confusions)
  (scanned, meant) = each(
    ("a.b..c", "a....b..c"),
    ("a--b-c--d-e-f-g-h-i-j-k-l-n-o-p", "a-b-c--d-e-f-g-h-i-j-k-l-n-o-p"),
  )
  chart = try searcher.chart_for(scanned, checksum.of(meant), any_cost)
  count = (try texts_of(chart, confusions, scanned, 1000)).size
  expect chart.least_texts(count, confusions.rows, scanned) == count
}

// A Thue-Morse word and its opposite have the same polynomial hash modulo 2^64, for any odd base.
test "two repairs whose texts have the same hash are both listed" {
  var word = "a", opposite = "b"
  for _ in 0..11 { (word, opposite) = (word + opposite, opposite + word) }

  checksum = Checksum(:sum(251, 1))
  var searcher = Searcher(checksum, lookalikes.parse("x {word}\nx {opposite}"))
  expect searcher.listed("x", checksum.of(word), any_cost)
    == Cheapest { cost: 1, texts: [word.bytes, opposite.bytes] }
}
