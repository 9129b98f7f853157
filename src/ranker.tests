import random
import ./model
import ./samples { any_cost }

fn ranker_for(formula: model.Formula, confusions: Lookalikes) -> Ranker {
  Ranker(Checksum(formula.method, formula.start, formula.ignored), confusions)
}

// Each repair's cost and text, in the order that they're found.
fn Ranker.ranked(
  edit self,
  scanned: [u8],
  target: Int,
  max_cost: Int,
  count: Size,
) -> List<(Int, Text)> {
  rows = copy @finder.lookalikes.rows
  var found = List<(Int, Text)>()
  @list(scanned, target, max_cost, count, (cost, fixes) => {
    text = lookalikes.apply(rows, scanned, fixes) else panic("the fixes aren't in the table")
    expect lookalikes.cost_of(rows, fixes) == cost
    found.push((cost, text.utf8_lossy()))
  })

  found
}

test "finds just the repairs that trying every reading finds, cheapest first" (seed: u64) {
  var rng = random.new(seed)
  formula = try rng.choice(model.formulas)
  rows = samples.confusions(edit rng)
  var ranker = ranker_for(formula, Lookalikes(rows))
  for size in [7, 0, 4] {
    scanned = samples.text(edit rng, size)
    max_cost = rng.between(1, if rows.any(row => row.seen.is_empty()) { 3 } else { 9 })
    var by_checksum = Map<Int, List<(Int, Text)>>()
    for text, cost in model.readings(rows, scanned, max_cost) {
      by_checksum.get_or_insert(model.checksum_of(formula, text), [])
        .push((cost, text.utf8_lossy()))
    }

    for target in rng.sample(by_checksum.keys(), 6) + [0, 1, 3] {
      expected = (by_checksum.get(target) else []).sorted()
      expect ranker.ranked(scanned, target, max_cost, 1_000_000).sorted() == expected

      few = ranker.ranked(scanned, target, max_cost, 5)
      expect few.all(repair => expected.has(repair))
      expect few.map(repair => repair.0) == expected.first_items(5).map(repair => repair.0)
    }
  }
}

test "with no limit on the cost, the first repair has the least cost, if there's any" (seed: u64) {
  var rng = random.new(seed)
  formula = try rng.choice(model.formulas.filter(each => each.method.range() <= 256))
  rows = samples.confusions(edit rng)
  scanned = samples.text(edit rng, 12)
  costs = model.least_costs(formula, rows, scanned)
  var ranker = ranker_for(formula, Lookalikes(rows))
  for _ in 0..8 {
    target = rng.below(formula.method.range())
    expect ranker.ranked(scanned, target, any_cost, 3).first()?.0 == costs.get(target)
  }
}

test "an edit that the checksum ignores makes another repair" {
  formula = model.Formula { method: :sum(256, 1), ignored: " " }
  var ranker = ranker_for(formula, lookalikes.parse("O 0\n\"\" \" \" 2"))
  expect ranker.ranked("O", '0', 4, 10).sorted() == [(1, "0"), (3, " 0"), (3, "0 ")]
}

test "a dearer way to a text is followed if it leaves room for another edit" {
  formula = model.Formula { method: :sum(256, 1), ignored: "by" }
  var ranker = ranker_for(formula, lookalikes.parse("ab xb\na x 2\nb y"))
  expect ranker.ranked("ab", 'x', 9, 10) == [(1, "xb"), (3, "xy")]
}

test "a few of 10^17 equally cheap repairs are found at once" {
  formula = model.Formula { method: :sum(1 << 16, 1) }
  var ranker = ranker_for(formula, lookalikes.parse("- _"))
  found = ranker.ranked("-".repeat(60), model.checksum_of(formula, "-_".repeat(30)), any_cost, 50)
  expect Set.of(found).size == 50 and found.all(repair => repair.0 == 30)
}

test "a text that 10^11 sets of edits give is found once" {
  formula = model.Formula { method: :sum(1 << 16, 1) }
  var ranker = ranker_for(formula, lookalikes.parse(`. ""`))
  expect ranker.ranked(".".repeat(40), 20 * '.', any_cost, 50) == [(20, ".".repeat(20))]
}
