// Works out which rivals a page total allows.
//
// A page with few combinations of rivals is cut in two, and the sums of one half are looked up
// among those of the other. A page with more has its sums kept as sets of bits.
import ./choices { Shares }
import ./halves { Half }
import ./remainders { Remainders }
import ./totals_by_sets

// It has a bit for each possible total, so one is reused for every page.
pub type Totaler { range: Size, marks: Remainders }

pub fn Totaler.new(range: Size) -> Totaler { Totaler { range, marks: Remainders(range) } }

// Returns, for every rival, whether the other lines have rivals that make up the total with it,
// modulo the range. Returns none if no choice of rivals does.
pub fn Totaler.allowed(edit self, lines: [Shares], total: Size) -> List<List<Bool>>? {
  require total < @range

  if lines.is_empty() {
    return if total == 0 { [] } else { none }
  }

  // Under a weak page checksum, many rivals add the same.
  distinct = lines.map(shares => @without_repeats(shares))

  // With more combinations than this in a half, sets of bits are quicker.
  most = @range / 8 + distinct.sum(shares => shares.size)
  answers = if halves.deal(distinct, most) is some((left, right)) {
    @judge_by_halves(distinct, left, right, total)
  } else {
    totals_by_sets.allowed(distinct, total, @range)
  }

  if not answers[0].has(true) { return none }
  List.filled_by(lines.size, i => @among(lines[i], chosen(distinct[i], answers[i])))
}

fn Totaler.without_repeats(edit self, shares: [u32]) -> Shares {
  var distinct = Shares()
  distinct.reserve(shares.size)
  for share in shares {
    if not @marks.has(share) { distinct.push(share) }
    @marks.add(share)
  }

  @marks.clear_around(distinct)
  distinct
}

// Returns whether each of the numbers is one of the `wanted`.
fn Totaler.among(edit self, numbers: [u32], wanted: [u32]) -> List<Bool> {
  for number in wanted { @marks.add(number) }
  found = numbers.map(number => @marks.has(number))
  @marks.clear_around(wanted)
  found
}

fn chosen(numbers: [u32], flags: [Bool]) -> List<u32> {
  var kept = List.filled(numbers.size, u32(0)), size: Size = 0
  for i, number in numbers {
    kept[size] = number
    size += Int(flags[i])
  }

  kept.truncate(size)
  kept
}

fn Totaler.judge_by_halves(
  edit self,
  lines: [Shares],
  left: Half,
  right: Half,
  total: Size,
) -> List<List<Bool>> {
  range = u32(@range)
  owed = left.sums(lines, u32(total), :minus, range)
  paid = right.sums(lines, 0, :plus, range)
  left_met = @among(owed, paid)
  right_met = @among(paid, chosen(owed, left_met))

  var answers = List.filled(lines.size, List<Bool>())
  left.answer(lines, left_met, edit answers)
  right.answer(lines, right_met, edit answers)
  answers
}
