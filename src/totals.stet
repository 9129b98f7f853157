// Works out which rivals a page total allows.
//
// A page with few combinations of rivals is cut in two, and the sums of one half are looked up
// among those of the other. A page with more has its sums kept as sets of bits.
import ./choices { Shares }
import ./remainders { Remainders, added }
import ./totals_by_sets

// It has a bit for each possible total, so one is reused for every page.
pub type Totaler { range: Size, marks: Remainders }

pub fn Totaler.new(range: Size) -> Totaler { Totaler { range, marks: Remainders(range) } }

// Returns, for every rival, whether the other lines have rivals that make up the total with it,
// modulo the range. Returns none if no choice of rivals does.
pub fn Totaler.allowed(edit self, lines: [Shares], total: Size) -> List<List<Bool>>? {
  require total < @range

  if lines.is_empty() {
    return if total == 0 { [] } else { none }
  }

  // Under a weak page checksum, many rivals add the same.
  distinct = lines.map(shares => @without_repeats(shares))
  answers = if @halves(distinct) is some((left, right)) {
    @judge_by_halves(distinct, left, right, total)
  } else {
    totals_by_sets.allowed(distinct, total, @range)
  }

  if not answers[0].has(true) { return none }
  List.filled_by(lines.size, i => @among(lines[i], chosen(distinct[i], answers[i])))
}

fn Totaler.without_repeats(edit self, shares: [u32]) -> Shares {
  var distinct = Shares()
  distinct.reserve(shares.size)
  for share in shares {
    if not @marks.has(share) { distinct.push(share) }
    @marks.add(share)
  }

  @marks.clear_around(distinct)
  distinct
}

// Returns whether each of the numbers is one of the `wanted`.
fn Totaler.among(edit self, numbers: [u32], wanted: [u32]) -> List<Bool> {
  for number in wanted { @marks.add(number) }
  found = numbers.map(number => @marks.has(number))
  @marks.clear_around(wanted)
  found
}

fn chosen(numbers: [u32], flags: [Bool]) -> List<u32> {
  var kept = List.filled(numbers.size, u32(0)), size: Size = 0
  for i, number in numbers {
    kept[size] = number
    size += Int(flags[i])
  }

  kept.truncate(size)
  kept
}

type Half { lines: List<Size> = [], combinations: Int = 1 }

// Deals the lines into halves with about as many combinations each. Returns none if those are so
// many that sets of bits would be quicker.
fn Totaler.halves(self, lines: [Shares]) -> (Half, Half)? {
  most = @range / 8 + lines.sum(shares => shares.size)
  var left = Half {}, right = Half {}
  for line in lines.sorted_indexes((a, b) => a.size > b.size) {
    edit half = if left.combinations <= right.combinations { left } else { right }
    half.lines.push(line)
    half.combinations *= lines[line].size
    if half.combinations > most { return none }
  }

  (left, right)
}

fn Totaler.judge_by_halves(
  edit self,
  lines: [Shares],
  left: Half,
  right: Half,
  total: Size,
) -> List<List<Bool>> {
  range = u32(@range)
  owed = left.sums(lines, u32(total), range, share => range - share)
  paid = right.sums(lines, 0, range, share => share)
  left_met = @among(owed, paid)
  right_met = @among(paid, chosen(owed, left_met))

  var answers = List.filled(lines.size, List<Bool>())
  left.answer(lines, left_met, edit answers)
  right.answer(lines, right_met, edit answers)
  answers
}

// Returns the sum for each combination of shares. The first line's share changes fastest.
inline fn Half.sums(
  self,
  lines: [Shares],
  start: u32,
  range: u32,
  term: fn(u32) -> u32,
) -> List<u32> {
  var sums = List.filled(@combinations, start), size: Size = 1
  for line in @lines {
    shares = lines[line]
    for i in 1..shares.size {
      at = i * size
      add_to_each(edit sums[at..][..size], sums[..at][..size], term(shares[i]), range)
    }

    for edit sum in sums[..size] { sum = added(sum, term(shares[0]), range) }
    size *= shares.size
  }

  sums
}

inline fn add_to_each(edit target: [u32], source: [u32], term: u32, range: u32) {
  require target.size == source.size

  for i in 0..source.size { target[i] = added(source[i], term, range) }
}

// `met` says which combinations are part of the total, in the order of `sums`.
fn Half.answer(self, lines: [Shares], take met: List<Bool>, edit answers: [List<Bool>]) {
  var size = @combinations
  for line in reverse @lines {
    count = lines[line].size
    size /= count
    answers[line] = List.filled_by(count, i => met[i * size..(i + 1) * size].has(true))
    for i in 1..count {
      for k in 0..size { met[k] |= met[i * size + k] }
    }
  }
}
