// The limit on a repair's cost, by default and with --max-cost.
import random
import server/scenarios
import ./helpers { Files, run_on, with_tool }
import /src/lookalikes { Confusion }
import /src/model
import /src/samples { line_recipe }

test "--max-cost leaves a dearer repair to the user" with scenarios {
  with_tool(Files { recipe: line_recipe }, () => {
    expect run_on("9D rnO", "--max-cost 3").stdout == "9D m0"
    outcome = run_on("9D rnO", "--max-cost 2")
    expect outcome.stdout == "9D rnO" and outcome.exit_code == 1
  })
}

const wide_recipe = "line sum modulus 65536"

test "a repair may cost ten times the table's cheapest cost, unless --max-cost allows more"
    with scenarios {
  scan = "0527 10 DATA O,O,O,O,O,O,O,O,O,O\n0583 10 DATA O,O,O,O,O,O,O,O,O,O,O\n"
  with_tool(Files { recipe: wide_recipe, lookalikes: "O 0" }, () => {
    limited = run_on(scan)
    expect limited.exit_code == 1
    expect limited.stdout
      == "0527 10 DATA 0,0,0,0,0,0,0,0,0,0\n0583 10 DATA O,O,O,O,O,O,O,O,O,O,O\n"
    expect limited.stderr.lines()[1]
      == "line 2: CHECK: no repair was found within a cost of 10, and the text gives 06D8"

    raised = run_on(scan, "--max-cost 11")
    expect raised.exit_code == 0 and raised.stdout == scan.replace("O", "0")
  })
}

test "a repair may cost as much as the table's dearest row" with scenarios {
  with_tool(Files { recipe: wide_recipe, lookalikes: "O 0 2\n? 7 25" }, () => {
    outcome = run_on("013B 15 A=?\n016D 25 B=?O\n")
    expect outcome.exit_code == 1 and outcome.stdout == "013B 15 A=7\n016D 25 B=?O\n"
    expect outcome.stderr.contains("line 2: CHECK: no repair was found within a cost of 25,")
  })
}

// What the edits that are named in this part of a report add up to.
fn cost_in(words: Str, rows: [Confusion]) -> Int {
  rows.sum(row => row.cost * words.count("\"{row.seen}\" to \"{row.meant}\" at "))
}

// What each repair in the report on one line costs. A chart counts as its dearest route.
fn costs_in(report: Str, rows: [Confusion]) -> List<Int> {
  var costs = List<Int>(), dearest = Map<Text, Int>()
  for line in report.lines() {
    if line.starts_with("line 1: repaired") or line.starts_with("  perhaps ") {
      costs.push(cost_in(line, rows))
    } else if line.cut_text(", by one of ") is (nodes, some(edits)) {
      [source, _, target] = nodes.words().list() else panic("a step joins two nodes")
      for edit_named in edits.split_text(", ") {
        cost = (dearest.get(source) else 0) + cost_in(edit_named, rows)
        dearest[target] = max(dearest.get(target) else 0, cost)
      }
    }
  }

  if dearest.values().max() is some(cost) { costs.push(cost) }
  costs
}

// The checksums are printed in letters that no sample table has, so none can look misread.
test "a line has repairs just if they're within the limit, and none that's named costs more" (
  seed: u64,
) with scenarios {
  set_time_limit(120s)
  var rng = random.new(seed)
  rows = samples.confusions(edit rng).first_items(4).map(row => {
    Confusion { ..row, cost: if rng.below(6) == 0 { rng.between(8, 35) } else { row.cost } }
  })

  given: Int? = if rng.below(2) == 0 { rng.below(40) } else { none }
  limit = given else model.default_limit(rows)
  text = samples.text(edit rng, 12)
  least = model.least_costs(model.Formula { method: :sum(100, 1) }, rows, text)

  // These are the checksums that cost nearest to the limit, on each side of it.
  reached = least.keys().filter(sum => least[sum] > 0).sorted_by(sum => least[sum])
  targets = [
    reached.last_where(sum => least[sum] <= limit),
    reached.first_where(sum => least[sum] > limit),
  ]

  option = if given is some(cost) { "--max-cost {cost}" } else { "" }
  files = Files {
    recipe: "line sum modulus 100 digits ABCDEFGHIJ",
    lookalikes: rows.map(row => "\"{row.seen}\" \"{row.meant}\" {row.cost}\n").join(""),
  }

  with_tool(files, () => {
    for nearest in targets {
      target = nearest else continue
      scan = "{Char(u8('A' + target / 10))}{Char(u8('A' + target % 10))} {text}"
      outcome = run_on(scan, option)
      costs = costs_in(outcome.stderr, rows)
      expect costs.all(cost => cost <= limit)
      expect costs.is_empty() == (least[target] > limit)
      if costs.is_empty() { expect outcome.stdout == scan and outcome.exit_code == 1 }
    }
  })
}

test "the report gives the limit that's in force" with scenarios {
  (table_text, option, limit) = each(
    ("", "", "0"),
    ("O 0 1000000000", "", "10000000000"),
    ("O 0", "--max-cost 0", "0"),
    ("O 0", "--max-cost 9223372036854775807", "9223372036854775807"),
  )
  with_tool(Files { lookalikes: table_text }, () => {
    expect run_on("00 O", option).stderr.lines()[0]
      == "line 1: CHECK: no repair was found within a cost of {limit}, and the text gives 4F"
  })
}
