// Works out which rivals a page total allows.
//
// A page with few combinations of rivals is cut in two, and the sums of one half are looked up
// among those of the other. A page with more has its sums kept as sets of bits.

// A line's rivals, given as what each would add to the total.
pub type Shares = List<u32>

// It has a bit for each possible total, so one is reused for every page.
pub type Totaler { range: Size, marks: Remainders }

pub fn Totaler.new(range: Size) -> Totaler { Totaler { range, marks: Remainders(range) } }

// Returns, for every rival, whether the other lines have rivals that make up the total with it,
// modulo the range. Returns none if no choice of rivals does.
pub fn Totaler.allowed(edit self, lines: [Shares], total: Size) -> List<List<Bool>>? {
  require total < @range

  if lines.is_empty() {
    return if total == 0 { [] } else { none }
  }

  // Under a weak page checksum, many rivals add the same.
  distinct = lines.map(shares => @without_repeats(shares))
  answers = if @halves(distinct) is some((left, right)) {
    @judge_by_halves(distinct, left, right, total)
  } else {
    judge_by_sets(distinct, total, @range)
  }

  if not answers[0].has(true) { return none }
  List.filled_by(lines.size, i => @among(lines[i], chosen(distinct[i], answers[i])))
}

fn Totaler.without_repeats(edit self, shares: [u32]) -> Shares {
  var distinct = Shares()
  distinct.reserve(shares.size)
  for share in shares {
    if not @marks.has(share) { distinct.push(share) }
    @marks.add(share)
  }

  @marks.clear_around(distinct)
  distinct
}

// Returns whether each of the numbers is one of the `wanted`.
fn Totaler.among(edit self, numbers: [u32], wanted: [u32]) -> List<Bool> {
  for number in wanted { @marks.add(number) }
  found = numbers.map(number => @marks.has(number))
  @marks.clear_around(wanted)
  found
}

fn chosen(numbers: [u32], flags: [Bool]) -> List<u32> {
  var kept = List.filled(numbers.size, u32(0)), size: Size = 0
  for i, number in numbers {
    kept[size] = number
    size += Int(flags[i])
  }

  kept.truncate(size)
  kept
}

type Half { lines: List<Size> = [], combinations: Int = 1 }

// Deals the lines into halves with about as many combinations each. Returns none if those are so
// many that sets of bits would be quicker.
fn Totaler.halves(self, lines: [Shares]) -> (Half, Half)? {
  most = @range / 8 + lines.sum(shares => shares.size)
  var left = Half {}, right = Half {}
  for line in lines.sorted_indexes((a, b) => a.size > b.size) {
    edit half = if left.combinations <= right.combinations { left } else { right }
    half.lines.push(line)
    half.combinations *= lines[line].size
    if half.combinations > most { return none }
  }

  (left, right)
}

fn Totaler.judge_by_halves(
  edit self,
  lines: [Shares],
  left: Half,
  right: Half,
  total: Size,
) -> List<List<Bool>> {
  range = u32(@range)
  owed = left.sums(lines, u32(total), range, share => range - share)
  paid = right.sums(lines, 0, range, share => share)
  left_met = @among(owed, paid)
  right_met = @among(paid, chosen(owed, left_met))

  var answers = List.filled(lines.size, List<Bool>())
  left.answer(lines, left_met, edit answers)
  right.answer(lines, right_met, edit answers)
  answers
}

// Returns the sum for each combination of shares. The first line's share changes fastest.
inline fn Half.sums(
  self,
  lines: [Shares],
  start: u32,
  range: u32,
  term: fn(u32) -> u32,
) -> List<u32> {
  var sums = List.filled(@combinations, start), size: Size = 1
  for line in @lines {
    shares = lines[line]
    for i in 1..shares.size {
      at = i * size
      add_to_each(edit sums[at..][..size], sums[..at][..size], term(shares[i]), range)
    }

    for edit sum in sums[..size] { sum = added(sum, term(shares[0]), range) }
    size *= shares.size
  }

  sums
}

inline fn add_to_each(edit target: [u32], source: [u32], term: u32, range: u32) {
  require target.size == source.size

  for i in 0..source.size { target[i] = added(source[i], term, range) }
}

inline fn added(a: u32, b: u32, range: u32) -> u32 {
  if a + b >= range { a + b - range } else { a + b }
}

// `met` says which combinations are part of the total, in the order of `sums`.
fn Half.answer(self, lines: [Shares], take met: List<Bool>, edit answers: [List<Bool>]) {
  var size = @combinations
  for line in reverse @lines {
    count = lines[line].size
    size /= count
    answers[line] = List.filled_by(count, i => met[i * size..(i + 1) * size].has(true))
    for i in 1..count {
      for k in 0..size { met[k] |= met[i * size + k] }
    }
  }
}

fn judge_by_sets(lines: [Shares], total: Size, range: Size) -> List<List<Bool>> {
  var owed = Remainders(range), answers = List<List<Bool>>()
  owed.add(u32(total))
  judge(lines, owed, edit answers)
  answers
}

// `owed` is what the rest of the page can leave for these lines to make up. Halving them gives each
// line the set for all of the others, while only a few sets are alive at once.
fn judge(lines: [Shares], owed: Remainders, edit answers: List<List<Bool>>) {
  if lines.size == 1 or owed.is_full() {
    for shares in lines { answers.push(shares.map(share => owed.has(share))) }
    return
  }

  middle = lines.size / 2
  judge(lines[..middle], owed.less_lines(lines[middle..]), edit answers)
  judge(lines[middle..], owed.less_lines(lines[..middle]), edit answers)
}

// A set of numbers modulo `range`, with a bit for each. The bits beyond the range are clear.
type Remainders { range: Size, words: List<u64> }

fn Remainders.new(range: Size) -> Remainders {
  Remainders { range, words: List.filled(range.ceil_div(64), u64(0)) }
}

inline fn Remainders.has(self, number: u32) -> Bool {
  (@words[number / 64] >> (number % 64)) & 1 == 1
}

inline fn Remainders.add(edit self, number: u32) { @words[number / 64] |= u64(1) << (number % 64) }

// Empties a set that has only these numbers.
fn Remainders.clear_around(edit self, numbers: [u32]) {
  for number in numbers { @words[number / 64] = 0 }
}

fn Remainders.last_word_mask(self) -> u64 { u64.max_value() >> (64 * @words.size - @range) }

fn Remainders.is_full(self) -> Bool {
  last = @words.size - 1
  @words[..last].all(word => word == u64.max_value())
    and @words[last] & @last_word_mask() == @last_word_mask()
}

// Rotating a set this many times takes no longer than counting its bits and going through them.
const few_shares = 4

// Returns all that can be left of these numbers by subtracting one share for each line.
fn Remainders.less_lines(self, lines: [Shares]) -> Remainders {
  var left = copy self, before = List.filled(2 * @words.size + 1, u64(0))
  for shares in lines {
    if left.is_full() { break }
    if shares.size > few_shares and has_few_bits(left.words) {
      left.subtract_singly(shares, edit before[..@words.size])
    } else {
      left.subtract_by_rotating(shares, edit before)
    }
  }

  left
}

// Whether it's quicker to visit each bit that's set than each word.
simd fn has_few_bits(words: [u64]) -> Bool {
  var count = 0
  for word in words {
    count += word.count_ones()
    if count > words.size / 4 { return false }
  }

  true
}

fn Remainders.subtract_singly(edit self, shares: [u32], edit before: [u64]) {
  range = u32(@range)
  before.copy_from(@words)
  @words.fill(0)
  for index, word in before {
    var bits = word
    while bits != 0 {
      number = u32(64 * index + bits.trailing_zeros())
      for share in shares { @add(added(number, range - share, range)) }
      bits &= bits - 1
    }
  }
}

fn Remainders.subtract_by_rotating(edit self, shares: [u32], edit doubled: [u64]) {
  // With the set written twice in a row, each rotation of it is one run of bits.
  doubled[..@words.size].copy_from(@words)
  doubled[@words.size..].fill(0)
  add_shifted_up(edit doubled, @words, @range)

  @words.fill(0)
  for share in shares {
    add_shifted_down(edit @words, doubled, share)
    if @is_full() { break }
  }

  @words[@words.size - 1] &= @last_word_mask()
}

// These two shift the carried bits in two steps, since one step would be by 64 when `bits` is 0.
simd fn add_shifted_up(edit target: [u64], source: [u64], places: Size) {
  bits = places % 64
  edit window = target[places / 64..][..source.size + 1]
  for i in 0..source.size { window[i] |= source[i] <<% bits }
  for i in 0..source.size { window[i + 1] |= (source[i] >> 1) >> (63 - bits) }
}

simd fn add_shifted_down(edit target: [u64], source: [u64], places: Size) {
  bits = places % 64
  window = source[places / 64..][..target.size + 1]
  for i in 0..target.size {
    target[i] |= (window[i] >> bits) | ((window[i + 1] <<% 1) <<% (63 - bits))
  }
}
