// A slow and obvious version of the program, written from README.md. It calls none of the real
// code.
import ./checksum { Method }
import ./lookalikes { Confusion }

pub data Formula { method: Method, start: Int = 0, ignored: Text = "" }

// The small ones make ties and chance agreements common.
pub const formulas: List<Formula> = [
  Formula { method: :sum(7, 1) },
  Formula { method: :sum(16, 3), start: 5, ignored: " " },
  Formula { method: :sum(256, 1) },
  Formula { method: :sum(676, 3), ignored: " ." },
  Formula { method: :sum(1 << 20, 1_000_003), start: 99 },
  Formula { method: :fletcher(3), start: 6 },
  Formula { method: :fletcher(255), ignored: " " },
  Formula { method: :crc(1, 1) },
  Formula { method: :crc(5, 5), start: 31, ignored: " " },
  Formula { method: :crc(8, 1) },
  Formula { method: :crc(8, 7) },
  Formula { method: :crc(16, 0x1021), start: 0xFFFF },
]

pub fn checksum_of(formula: Formula, text: [u8]) -> Int {
  var state = formula.start
  for byte in text {
    if formula.ignored.bytes.has(byte) { continue }
    match formula.method {
      :sum(modulus, multiplier) => state = (state * multiplier + Int(byte)) % modulus
      :fletcher(modulus) => {
        var half = 1
        while half < modulus { half *= 2 }
        sum = (state % half + Int(byte)) % modulus
        state = (state / half + sum) % modulus * half + sum
      }
      :crc(bits, polynomial) => for bit in reverse 0..8 {
        feedback = (state >> (bits - 1)) != ((Int(byte) >> bit) & 1)
        state = state * 2 % (1 << bits)
        if feedback { state ^= polynomial }
      }
    }
  }

  state
}

// The limit on a repair's cost if the user gives none.
pub fn default_limit(rows: [Confusion]) -> Int {
  costs = rows.map(row => Int(row.cost)).sorted()
  if costs.is_empty() { 0 } else { max(10 * costs[0], costs[costs.size - 1]) }
}

// Every text that the scan could stand for within `max_cost`, with its least cost.
pub fn readings(rows: [Confusion], scanned: [u8], max_cost: Int) -> Map<List<u8>, Int> {
  var found = Map<List<u8>, Int>()
  add_readings(edit found, rows, [], scanned, 0, max_cost)
  found
}

fn add_readings(
  edit found: Map<List<u8>, Int>,
  rows: [Confusion],
  done: [u8],
  rest: [u8],
  cost: Int,
  max_cost: Int,
) {
  if rest.is_empty() {
    found.put(done, min(found.get(done) else cost, cost))
  } else {
    add_readings(edit found, rows, done + rest[..1], rest[1..], cost, max_cost)
  }

  if is_mid_char(rest) { return }
  for row in rows {
    if cost + row.cost <= max_cost and rest.strip_prefix(row.seen) is some(after) {
      add_readings(edit found, rows, done + row.meant.bytes, after, cost + row.cost, max_cost)
    }
  }
}

// The model's scans are UTF-8.
fn is_mid_char(rest: [u8]) -> Bool { rest.utf8() is none }

pub data Cheapest { cost: Int, texts: List<List<u8>> }

pub fn cheapest_of(costs: Map<List<u8>, Int>) -> Cheapest? {
  cost = try costs.values().min()
  Cheapest { cost, texts: costs.filter((_, each) => each == cost).keys().sorted() }
}

// The least cost of each checksum that the scan can be given, with no limit. This is the textbook
// table of offsets and states, relaxed until nothing changes.
pub fn least_costs(formula: Formula, rows: [Confusion], scanned: [u8]) -> Map<Int, Int> {
  var costs = Map<(Int, Int), Int>(), pending = Deque<(Int, Int, Int)>()
  pending.push_back((0, formula.start, 0))
  while pending.pop_front() is some((at, state, cost)) {
    if costs.get((at, state)) is some(known) and known <= cost { continue }
    costs[(at, state)] = cost
    from_here = Formula { ..formula, start: state }
    if at < scanned.size {
      pending.push_back((at + 1, checksum_of(from_here, [scanned[at]]), cost))
    }

    if is_mid_char(scanned[at..]) { continue }
    for row in rows.filter(each => scanned[at..].starts_with(each.seen)) {
      pending.push_back((at + row.seen.size, checksum_of(from_here, row.meant), cost + row.cost))
    }
  }

  var at_end = Map<Int, Int>()
  for (at, state), cost in costs {
    if at == scanned.size { at_end[state] = cost }
  }

  at_end
}

// Every way to pick a number below each of the counts.
pub fn combinations(counts: [Int]) -> List<List<Int>> {
  var found: List<List<Int>> = [[]]
  for count in counts {
    found = found.flat_map(picks => List.filled_by(count, pick => picks + [pick]))
  }

  found
}

// The model's magazine prints its checksums in binary, so that the samples' confusions reach them.
pub data Magazine { line: Formula, page: Formula?, rows: List<Confusion>, max_cost: Int }
pub data ScannedLine { is_confirmed: Bool, printed: Text, text: Text }
pub data ScannedTotal { is_confirmed: Bool, printed: Text }

pub fn range_of(formula: Formula) -> Int {
  match formula.method {
    :sum(modulus, _) => modulus
    :fletcher(modulus) => 1 << (2 * (modulus - 1).to_radix(2).size)
    :crc(bits, _) => 1 << bits
  }
}

pub fn printed_as(formula: Formula, number: Int) -> Text {
  number.to_radix(2, (range_of(formula) - 1).to_radix(2).size)
}

// Each text that the line could be, with its least cost. The text as scanned stands for a misread
// checksum.
fn costs_of(magazine: Magazine, line: ScannedLine) -> Map<List<u8>, Int> {
  actual = checksum_of(magazine.line, line.text)
  width = printed_as(magazine.line, actual).size
  if line.is_confirmed or value_of(line.printed, width) == actual {
    return Map.of_pairs([(copy line.text.bytes, 0)])
  }

  has_text = line.text.bytes.any(byte => not " \t\u{C}".has(byte))
  var costs = readings(magazine.rows, line.text, magazine.max_cost).filter((text, _) => {
    has_text and value_of(line.printed, width) == checksum_of(magazine.line, text)
  })

  spellings = readings(magazine.rows, line.printed, magazine.max_cost)
  if cheapest_of(spellings.filter((text, _) => value_of(text, width) == actual)) is some(misread) {
    costs.put(line.text.bytes, misread.cost)
  }

  costs
}

fn value_of(printed: [u8], width: Int) -> Int? {
  if printed.size <= width { printed.parse_digits(2) } else { none }
}

// What each line could be once the total has had its say, and what's written for it.
pub data Outcome { candidates: List<List<u8>>, written: List<u8> }

// Whether a page with this many tries could be expected to add up by chance.
fn are_too_many(tries: Int, page: Formula) -> Bool { tries > 1 and 100 * tries > range_of(page) }

// `total` is none if the page has no total that can be read.
pub fn outcomes(magazine: Magazine, lines: [ScannedLine], total: Int?) -> List<Outcome> {
  rivals = lines.map(line => cheapest_of(costs_of(magazine, line))?.texts else [])
  choices = combinations(rivals.map(texts => Int(texts.size)))
  meeting = choices.filter(picks => {
    page = magazine.page else return false
    var sum = 0
    for i, pick in picks { sum += checksum_of(page, rivals[i][pick]) }
    total == sum % range_of(page) and not are_too_many(choices.size, page)
  })

  may_change = magazine.page is none or not meeting.is_empty()
  List.filled_by(lines.size, i => {
    left = Set.of(meeting.map(picks => rivals[i][picks[i]])).keys().sorted()
    candidates = if left.is_empty() { rivals[i] } else { left }
    is_accepted = candidates.size == 1 and may_change
    Outcome {
      candidates,
      written: if is_accepted { candidates[0][..] } else { lines[i].text.bytes },
    }
  })
}

// A text for each line and a value for the total, with the extra of each line and of them all.
data PageReading { texts: List<List<u8>>, line_extras: List<Int>, total: Int, extra: Int }

// Every page reading with this much extra or less.
fn page_readings(
  magazine: Magazine,
  page: Formula,
  lines: [ScannedLine],
  total: ScannedTotal,
  slack: Int,
) -> List<PageReading> {
  var totals = Map<Int, Int>()
  for text, cost in readings(magazine.rows, total.printed, min(slack, magazine.max_cost)) {
    if total.is_confirmed and text != total.printed.bytes { continue }
    value = value_of(text, printed_as(page, 0).size) else continue
    if value < range_of(page) { totals[value] = min(totals.get(value) else cost, cost) }
  }

  var all = totals.keys()
    .map(value => PageReading { texts: [], line_extras: [], total: value, extra: totals[value] })
  for line in lines {
    costs = costs_of(magazine, line)
    least = costs.values().min() else return []
    all = all
      .flat_map(reading => costs.keys().map(text => PageReading {
        texts: reading.texts + [text],
        line_extras: reading.line_extras + [costs[text] - least],
        total: reading.total,
        extra: reading.extra + costs[text] - least,
      }))
      .filter(reading => reading.extra <= slack)
  }

  all
}

// `dearer` has the lines on which all of the winners have one reading, with an extra.
pub data Slackened {
  outcomes: List<Outcome>,
  is_met: Bool = false,
  is_cut: Bool = false,
  dearer: List<Int> = [],
  other_totals: List<Int> = [],
}

// What becomes of a page with this slack.
pub fn with_slack(
  magazine: Magazine,
  page: Formula,
  lines: [ScannedLine],
  total: ScannedTotal,
  slack: Int,
) -> Slackened {
  printed = value_of(total.printed, printed_as(page, 0).size)
  without = outcomes(magazine, lines, printed)
  all = page_readings(magazine, page, lines, total, slack)
  fitting = all.filter(reading => {
    reading.texts.sum(text => checksum_of(page, text)) % range_of(page) == reading.total
  })

  if fitting.any(reading => reading.extra == 0) {
    tries = all.count(reading => reading.extra == 0)
    return Slackened { outcomes: without, is_met: not are_too_many(tries, page) }
  }

  var left = slack
  while left > 0 and 100 * all.count(reading => reading.extra <= left) > range_of(page) {
    left -= 1
  }

  winners = fitting.filter(
    reading => reading.extra <= left and fitting.all(other => other.extra >= reading.extra)
  )
  if winners.is_empty() { return Slackened { outcomes: without, is_cut: left < slack } }

  other_totals =
    Set.of(winners.map(winner => winner.total)).keys().filter(value => printed != value).sorted()
  var result = Slackened { outcomes: [], is_met: other_totals.is_empty(), other_totals }
  for i, line in lines {
    candidates = Set.of(winners.map(winner => winner.texts[i])).keys().sorted()
    is_accepted = candidates.size == 1 and result.is_met
    if is_accepted and winners[0].line_extras[i] > 0 { result.dearer.push(i) }
    written = if is_accepted { candidates[0][..] } else { line.text.bytes }
    result.outcomes.push(Outcome { candidates, written })
  }

  result
}
