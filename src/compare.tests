// Compares all that the program prints with what the plain version in plain/ prints.
import random { Rng }
import ./batch { Batch, Mender }
import ./findings { Rules }
import ./lookalikes { Confusion, Lookalikes }
import ./plain/program as plain
import ./recipe { Recipe }
import ./report { Printer }
import ./samples { any_cost, example_recipe, example_scan, example_table }

fn run(rules: Rules, input: [u8]) -> (List<u8>, Text) {
  var mender = Mender(rules), printer = Printer(), said = List<u8>()
  mended = mender.mend(rules, Batch { text: input, first_number: 1 })
  printer.print(mended.report, text => said.extend(text))
  (mended.output, (said.into_text() else panic("a report is UTF-8")) + printer.tally.summary())
}

fn expect_same(rules: Rules, input: [u8]) {
  (output, report) = run(rules, input)
  (plain_output, plain_report) = plain.run(rules, input)
  expect report == plain_report
  expect output == plain_output
}

// Without the page checksum, the repairs that would wait for a total are accepted.
fn expect_same_either_way(rules: Rules, input: [u8]) {
  expect_same(rules, input)
  expect_same(Rules { ..rules, recipe: Recipe { ..rules.recipe, page: none } }, input)
}

fn unlimited(
  take magazine: Recipe,
  take confusions: Lookalikes,
  max_listed: Size = 10_000,
) -> Rules {
  Rules { recipe: magazine, lookalikes: confusions, max_cost: any_cost, max_listed }
}

fn example_rules() -> Rules {
  Rules {
    recipe: recipe.parse(example_recipe),
    lookalikes: lookalikes.parse(example_table),
    max_cost: any_cost,
  }
}

test "the example is mended as the plain version mends it" {
  expect_same(example_rules(), example_scan)
}

test "any bytes are mended as the plain version mends them" (text: List<u8>, more: List<u8>) {
  expect_same_either_way(example_rules(), concat(["5A ", text, "\n", more]))
}

const methods: List<Text> = [
  "sum modulus 7",
  "sum modulus 256",
  "sum modulus 251 multiplier 3 start 9",
  "sum modulus 4096 multiplier 31",
  "fletcher modulus 3",
  "fletcher modulus 16",
  "fletcher modulus 31 start 70",
  "crc bits 5 polynomial 5",
  "crc bits 8 polynomial 1",
  "crc bits 11 polynomial 0x385 start 77",
]

// Only a long total may choose among many rivals.
const long_methods: List<Text> = [
  "sum modulus 65536",
  "sum modulus 1048573 multiplier 31",
  "fletcher modulus 255",
  "crc bits 16 polynomial 0x1021",
]

fn any_recipe(edit rng: Rng) -> Recipe {
  var text = ""
  for (name, choices) in [("line", copy methods), ("page", methods + long_methods)] {
    ignored = ["", "", " ", ". "][rng.below(4)]
    text += "{name} {choices[rng.below(choices.size)]} ignore \"{ignored}\"\n"
  }

  recipe.parse(text)
}

// Some lines get another line's checksum, which sends the search deep.
fn any_page(edit rng: Rng, magazine: Recipe, rows: [Confusion]) -> Text {
  page_formula = magazine.page else panic("the recipe has a page checksum")
  var scan = "", total = 0
  for _ in 0..rng.below(6) {
    size = rng.below(11)
    original = samples.text(edit rng, size)
    total = (total + page_formula.checksum.of(original)) % page_formula.range()
    summed = if rng.below(4) == 0 { samples.text(edit rng, size) } else { original }
    printed = magazine.line.digits.print(magazine.line.checksum.of(summed))
    if rng.below(12) == 0 { scan += "[ok] " }
    scan += samples.misread(edit rng, printed, rows, 20) + " "
    scan += samples.misread(edit rng, original, rows, 4) + "\n"
  }

  scan + "TOTAL {page_formula.digits.print(total)}\n"
}

test "generated pages are mended as the plain version mends them" (seed: u64) {
  var rng = random.new(seed)
  magazine = any_recipe(edit rng)
  rows = samples.confusions(edit rng)
  scan = any_page(edit rng, magazine, rows) + any_page(edit rng, magazine, rows)
  max_cost = if rng.below(4) == 0 { rng.below(9) } else { any_cost }
  max_listed = Size([1, 5, 200][rng.below(3)])
  rules = Rules { recipe: magazine, lookalikes: Lookalikes(rows), max_cost, max_listed }
  expect_same_either_way(rules, scan)
}

// The texts are so short that lines of every kind have them, in their checksums too.
test "headings are left out as the plain version leaves them out" (seed: u64) {
  var rng = random.new(seed)
  magazine = any_recipe(edit rng)
  rows = samples.confusions(edit rng)
  scan = any_page(edit rng, magazine, rows) + any_page(edit rng, magazine, rows) + "0 O"
  texts = ["O", "0", "1 ", " r", "£", "m.", "TOTAL", "ok"]
  headings = List.filled_by(rng.between(1, 3), _ => copy texts[rng.below(texts.size)].bytes)
  rules = Rules { recipe: magazine, lookalikes: Lookalikes(rows), max_cost: 4, headings }
  expect_same_either_way(rules, scan)
}

test "headings of any bytes are left out as the plain version leaves them out" (
  before: List<u8>,
  after: List<u8>,
) {
  rules = Rules { ..example_rules(), headings: ["MAG".bytes] }
  expect_same_either_way(rules, concat([before, "MAG", after, "\nE7 20 N=B19O\nTOTAL 8531"]))
}

test "a line with a lone carriage return anywhere in it comes out as scanned" {
  line = each("42 MAG", " \u{C}MAG 42", "E7 20 N=B19O", "[ok] E7 20 N=B19O", "TOTAL 8531 MAG")
  at = each(0..=line.size)
  scan = "{line[..at]}\r{line[at..]}" + each("", "\r\n", "\r\nTOTAL 8531")
  rules = Rules { ..example_rules(), max_cost: 10, headings: ["MAG".bytes] }
  expect run(rules, scan).0 == scan.bytes
  expect_same_either_way(rules, scan)
}

test "slack does nothing to a page that meets its total, or that has a line which blocks it" (
  seed: u64,
) {
  var rng = random.new(seed)
  magazine = any_recipe(edit rng)
  rows = samples.confusions(edit rng)
  rules = Rules { recipe: magazine, lookalikes: Lookalikes(rows), max_cost: 6 }
  for _ in 0..4 {
    scan = any_page(edit rng, magazine, rows)
    without = run(rules, scan)
    if without.1.contains("the page doesn't add up") { continue }
    slack = [1, 3, any_cost][rng.below(3)]
    expect run(Rules { ..rules, slack }, scan) == without
  }
}

// Returns the report with the number of each line that it names replaced by its entry in `numbers`.
fn renumbered(report: Str, numbers: [Int]) -> Text {
  var result = ""
  for line in report.lines() {
    var words = line.split(' ').map(word => copy word)
    if line.starts_with("line ") {
      for i, word in copy words {
        if i != 1 and not line.contains("can't be checked until") { continue }
        digits = word.trim_chars(ascii_set(",:"))
        if digits.to_int() is some(number) {
          words[i] = word.replace(digits, "{numbers[number - 1]}")
        }
      }
    }

    result += words.join(" ") + "\n"
  }

  result
}

// No sample has an M. This covers slack too, since it compares the program with itself.
test "the other lines are mended and reported as if the headings had been deleted" (seed: u64) {
  var rng = random.new(seed)
  magazine = any_recipe(edit rng)
  rows = samples.confusions(edit rng)
  pages = any_page(edit rng, magazine, rows) + any_page(edit rng, magazine, rows)
  deleted = pages + ["", "0 O\n"][rng.below(2)]

  var scan = "", numbers = List<Int>(), notices = List<Text>()
  for line in deleted.lines() {
    while rng.below(3) == 0 {
      printed = magazine.line.digits.print(rng.below(magazine.line.range()))
      text = samples.text(edit rng, 3) + ["MAG", "May 84"][rng.below(2)]
      if magazine.line.agrees(text, printed) { continue }
      scan += "{printed} {text}\n"
      notices.push("line {scan.count("\n")}: heading left out: {printed} {text}")
    }

    scan += "{line}\n"
    numbers.push(scan.count("\n"))
  }

  numbers.push(scan.count("\n") + 1)  // A missing total is numbered one past the last line.
  (page, slack) = each((magazine.page, 0), (magazine.page, 3), (none, 0))
  rules = Rules {
    recipe: Recipe { ..magazine, page },
    lookalikes: Lookalikes(rows),
    max_cost: 4,
    slack,
  }

  (output, report) = run(Rules { ..rules, headings: ["MAG".bytes, "May 84".bytes] }, scan)
  (deleted_output, deleted_report) = run(rules, deleted)
  expect output == deleted_output
  expect report.lines().filter(line => line.contains("heading")).map(line => copy line) == notices
  expect report.lines().filter(line => not line.contains("heading"))
    == renumbered(deleted_report, numbers).lines()
}

// The plain version cuts lines with the same code, so this compares the program with itself.
test "a form feed in any line's indent does just what a space does" (seed: u64) {
  var rng = random.new(seed)
  magazine = any_recipe(edit rng)
  rows = samples.confusions(edit rng)
  pages = any_page(edit rng, magazine, rows) + any_page(edit rng, magazine, rows)
  indents = ["", "\u{C}", " \u{C}\t", "\u{C}\u{C} ", "\u{C}\n", "\t\u{C}\r\n\u{C}"]
  var scan = ""
  for line in pages.split('\n') {
    if not scan.is_empty() { scan += "\n" }
    scan += indents[rng.below(indents.size)] + line
  }

  rules = Rules { recipe: magazine, lookalikes: Lookalikes(rows), max_cost: 4 }
  (output, report) = run(rules, scan)
  (spaced_output, spaced_report) = run(rules, scan.replace("\u{C}", " "))
  expect report.replace("\u{FFFD}", " ") == spaced_report
  expect output.replace("\u{C}", " ") == spaced_output
  expect output.count(byte => byte == '\u{C}') == scan.count("\u{C}")
}

// Putting in ". " before a space gives the same text as putting in " ." after it, at the same cost.
test "routes that give one text by different nodes are named as the plain version names them" {
  magazine = recipe.parse("line {each("crc bits 16 polynomial 0x1021", "fletcher modulus 255")}")
  confusions = lookalikes.parse("\"\" .\n\"\" \" \"\nO 0\nl 1")
  for original in ["0 . 1", ". . 01", "01 . .", "0 .. 1 . 0"] {
    printed = magazine.line.digits.print(magazine.line.checksum.of(original))
    scanned = original.replace(". ", "").replace("0", "O").replace("1", "l")
    expect_same(unlimited(magazine, confusions), "{printed} {scanned}")
  }
}

test "rows that overlap to give one text are named as the plain version names them" {
  magazine = recipe.parse("line crc bits 16 polynomial 0x1021")
  rules = unlimited(magazine, lookalikes.parse("rn m\narn am\nO 0"))
  expect_same(rules, "{magazine.line.digits.print(magazine.line.checksum.of("name0"))} narneO")
}

test "routes that part just beyond the front ahead are named as the plain version names them" {
  confusions = lookalikes.parse("""
    0 " ." 3
    "" m
    £ l 2
    ££ ""
    .n ""
    0 n 3
    . l 3
    "" O
    """)
  magazine = recipe.parse("line sum modulus 4096 multiplier 31")
  scan = "CC4 .n£n££r.nmmO.nn\nA5E  nn.nO0m.n01.nO.n \n"
  expect_same(unlimited(magazine, confusions), scan)
}

test "deep searches under Fletcher's checksum go as the plain version's do" (seed: u64) {
  var rng = random.new(seed)
  magazine = recipe.parse("line fletcher modulus {[13, 32, 43][rng.below(3)]}")
  confusions = lookalikes.parse("\"\" . {rng.between(2, 4)}\nO 0\nl 1 2\nrn m\n\" \" \"\" 3")
  (scanned, other) = (samples.text(edit rng, 10), samples.text(edit rng, 10))
  printed = magazine.line.digits.print(magazine.line.checksum.of(other))
  max_listed = Size([2, 100][rng.below(2)])
  expect_same(unlimited(magazine, confusions, max_listed), "{printed} {scanned}")
}

test "a report of many pieces, with a large chart and a long list, is the plain version's" {
  rules = Rules {
    recipe: recipe.parse("line sum modulus 256"),
    lookalikes: lookalikes.parse("- _"),
    max_cost: any_cost,
    max_listed: 1000,
  }

  // Any 50 of the first line's dashes could be underscores, and any 2 of the second's.
  lines = [("£" + "-".repeat(100), 50), ("-".repeat(44), 2), ("-".repeat(44), 2)].map(
    ((text, count)) => {
      sum = rules.recipe.line.checksum.of(text) + count * ('_' - '-')
      "{rules.recipe.line.digits.print(sum % 256)} {text}\n"
    }
  )

  expect_same(rules, lines.join(""))
}

// In turn: cells with over 64 edges, rows of several blocks, a chart that's numbered at once, a
// line too long for a row's bytes, costs too finely graded, and a low half that's out of reach.
test "the edges of Fletcher's grid are searched as the plain version searches them" {
  set_time_limit(120s)
  (modulus, table_text, size, max_listed) = each(
    (17, "\"\" . 2", 80, 5),
    (70, "\"\" . 2\n\"\" - 3\nO 0", 9, 50),
    (41, "\"\" . 2", 22, 50),
    (19, "O 0", 260, 50),
    (17, "\"\" . 1001\n\"\" ? 1010\n\"\" P 1100\n\"\" a 1333", 6, 50),
    (32, "\"\" . 2\nN P", 12, 50),
  )
  magazine = recipe.parse("line fletcher modulus {modulus}")
  rules = unlimited(magazine, lookalikes.parse(table_text), max_listed)
  scanned = "NO GO TO 1".repeat(size / 10 + 1)[..size]
  lines = ["a", "bc", "def"].map(tail => {
    "{magazine.line.digits.print(magazine.line.checksum.of(scanned + tail))} {scanned}\n"
  })

  expect_same(rules, lines.join(""))
}

test "a grid's nodes are numbered properly when one group has over 64 moves" {
  set_time_limit(120s)
  magazine = recipe.parse("line fletcher modulus 127")
  rules = unlimited(magazine, lookalikes.parse(`"" .`), max_listed: 5)
  scanned = "10 FOR I=1 TO 9: ".repeat(9)
  printed = magazine.line.digits.print(magazine.line.checksum.of(scanned + "......"))
  expect_same(rules, "{printed} {scanned}")
}

// Compares on one line that has the checksum of `meant`, and expects it to have some repair.
fn expect_same_under_fletcher(modulus: Int, table_text: Str, scanned: Str, meant: Str) {
  magazine = recipe.parse("line fletcher modulus {modulus}")
  rules = unlimited(magazine, lookalikes.parse(table_text), max_listed: 5)
  scan = "{magazine.line.digits.print(magazine.line.checksum.of(meant))} {scanned}"
  expect_same(rules, scan)
  expect not run(rules, scan).1.contains("no repair was found")
}

test "the longest line that fits a grid, and the next few, can be fixed at their ends" {
  start = "#".repeat(each(253, 254, 255, 256) - 24)
  expect_same_under_fletcher(17, "O 0", start + "O".repeat(24), start + "O0".repeat(12))
}

test "a grid's rows can be wider than a byte can count" {
  expect_same_under_fletcher(
    each(257, 300, 1024),
    "O 0\nl 1\nS 5",
    "OlS".repeat(7),
    "0lSO1S015".repeat(2) + "015",
  )
}

test "a line with more fixes than a grid can number is still repaired" {
  set_time_limit(120s)
  insertions = List.filled_by(270, i => "\"\" {i} 9\n").join("")
  start = "#".repeat(226)
  expect_same_under_fletcher(
    17,
    insertions + "O 0",
    start + "O".repeat(24),
    start + "O0".repeat(12),
  )
}

test "a grid that runs out of layers after it reaches the low half hands the line back" {
  set_time_limit(120s)
  rows =
    List.filled_by(12, i => "{Char(u8('a' + i))} {Char(u8('A' + i * i % 26))} {10_000 + (1 << i)}")
  for first in 0..8 {
    meant = List.filled_by(12, i => if first <= i < first + 5 {
      u8('A' + i * i % 26)
    } else {
      u8('a' + i)
    })

    expect_same_under_fletcher(31, rows.join("\n"), "abcdefghijkl", meant.utf8_lossy())
  }
}

test "a grid's nodes are numbered properly when only a group's last moves reach them" {
  set_time_limit(120s)
  scanned = "IF O=1 GOTO l0: ".repeat(each(5, 8))
  modulus = each(61, 101)
  for extra in ["...", "....", ".....", "..-", "...--"] {
    expect_same_under_fletcher(modulus, "\"\" .\n\"\" - 2", scanned, scanned + extra)
  }
}
