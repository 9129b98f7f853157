// The ways that slack allows a line or a total to be read.
import ./findings { Candidate, Examiner, Rules }
import ./listing { Line }
import ./lookalikes { Lookalikes }
import ./ranker { Ranker }
import ./recipe { Formula }
import ./repairs { Repairs }

// `extra` is how much more it costs than the line's rivals.
pub data LineReading { candidate: Candidate, extra: Int }

// Returns a line's readings within the slack, from the cheapest on. It may leave out those after
// the first `count`. The dearer repairs are added to `repairs`.
pub fn of_line(
  rules: Rules,
  examiner: Examiner,
  edit ranker: Ranker,
  line: Line,
  rivals: [Candidate],
  slack: Int,
  count: Size,
  edit repairs: Repairs,
) -> List<LineReading> {
  (formula, rows) = (rules.recipe.line, rules.lookalikes.rows)
  misread_cost = examiner.misread_checksum_cost(rules, line, formula.checksum.of(line.text))
  least = match rivals[0] {
    :repair(repair) => lookalikes.cost_of(rows, repairs.fixes_of(repair))
    :misread_checksum => misread_cost else panic("a rival has a cost")
  }

  max_cost = least + min(slack, rules.max_cost - least)
  var readings = rivals.map(rival => LineReading { candidate: rival, extra: 0 })
  if max_cost == least { return readings }

  if formula.parse(line.printed) is some(target) and not line.has_blank_text() {
    ranker.list(line.text, target, max_cost, count, (cost, fixes) => {
      if cost == least { return }
      repair = repairs.add(rows, line.text, fixes)
      readings.push(LineReading { candidate: :repair(repair), extra: cost - least })
    })
  }

  if misread_cost is some(cost) and least < cost <= max_cost {
    place = readings.partition_point(reading => reading.extra <= cost - least)
    readings.insert(place, LineReading { candidate: :misread_checksum, extra: cost - least })
  }

  readings
}

// Only the value that's printed has no extra.
pub data TotalReading { value: Int, extra: Int }

// The digits that the table makes of a total, as far as offset `at` in what was scanned.
type Spelling { cost: Int, at: Size, digits: List<u8> }

fn is_cheaper(a: Spelling, b: Spelling) -> Bool { a.cost < b.cost }

// Returns the `count` cheapest values that the table makes of a total within `max_cost`, in order.
pub fn of_total(
  formula: Formula,
  confusions: Lookalikes,
  printed: [u8],
  max_cost: Int,
  count: Size,
) -> List<TotalReading> {
  var readings = List<TotalReading>(), values = Set<Int>()
  var pending = Heap<Spelling>(), followed = Set<(Size, List<u8>)>()
  pending.push(Spelling { cost: 0, at: 0, digits: [] }, is_cheaper)
  while readings.size < count and pending.pop(is_cheaper) is some(Spelling { cost, at, digits }) {
    if cost > max_cost { break }
    if digits.size > formula.digits.width or not formula.digits.can_spell(digits) { continue }
    if followed.has((at, digits)) { continue }
    followed.add((at, digits))

    if printed.get(at) is some(byte) {
      pending.push(Spelling { cost, at: at + 1, digits: digits + [byte] }, is_cheaper)
    } else if formula.parse(digits) is some(value) and not values.has(value) {
      values.add(value)
      readings.push(TotalReading { value, extra: cost })
    }

    confusions.each_row_at(printed, at, index => {
      row = confusions.rows[index]
      longer = digits + row.meant.bytes
      pending.push(
        Spelling { cost: cost + row.cost, at: at + row.seen.size, digits: longer },
        is_cheaper,
      )
    })
  }

  readings
}
