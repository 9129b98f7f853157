// Works out which rivals a page total allows.

// Each line has a list of rivals, given here as what each would add to the total. Returns, for
// every rival, whether the other lines have rivals that make up the total with it, modulo `range`.
pub fn allowed(lines: [List<Size>], total: Size, range: Size) -> List<List<Bool>> {
  require total < range and lines.all(shares => shares.all(share => share < range))

  // Most lines have no choice, and are cheaper to subtract than to take through a set.
  settled = lines.sum(shares => if shares.size == 1 { shares[0] } else { 0 })
  owed = (total - settled).floor_mod(range)
  tied = lines.filter(shares => shares.size != 1)
  if tied.is_empty() { return lines.map(_ => List.filled(1, owed == 0)) }

  var answers = Deque<List<Bool>>()
  judge(tied, Remainders(owed, range), edit answers)
  is_met = answers[0].has(true)
  lines.map(shares => {
    if shares.size == 1 { return List.filled(1, is_met) }
    answers.pop_front() else panic("each tied line has an answer")
  })
}

// `owed` is what the rest of the page can leave for these lines to make up. Halving them gives each
// line the set for all of the others, while only a few sets are alive at once.
fn judge(lines: [List<Size>], owed: Remainders, edit answers: Deque<List<Bool>>) {
  if lines is [shares] {
    answers.push_back(shares.map(share => owed.has(share)))
    return
  }

  middle = lines.size / 2
  judge(lines[..middle], owed.less_lines(lines[middle..]), edit answers)
  judge(lines[middle..], owed.less_lines(lines[..middle]), edit answers)
}

// A set of numbers modulo `range`, with a bit for each. The bits beyond the range are clear.
type Remainders { range: Size, words: List<u64> }

fn Remainders.new(only: Size, range: Size) -> Remainders {
  var words = List.filled(range.ceil_div(64), u64(0))
  words[only / 64] = u64(1) << (only % 64)
  Remainders { range, words }
}

fn Remainders.has(self, number: Size) -> Bool { (@words[number / 64] >> (number % 64)) & 1 == 1 }

// Returns all that can be left of these numbers by subtracting one share for each line.
fn Remainders.less_lines(self, lines: [List<Size>]) -> Remainders {
  var words = copy @words, doubled = List.filled(2 * @words.size + 1, u64(0))
  for shares in lines {
    // With the set written twice in a row, each rotation of it is one run of bits.
    doubled[..words.size].copy_from(words)
    doubled[words.size..].fill(0)
    add_shifted_up(edit doubled, words, @range)

    words.fill(0)
    for share in shares { add_shifted_down(edit words, doubled, share) }
    words[words.size - 1] &= u64.max_value() >> (64 * words.size - @range)
  }

  Remainders { range: @range, words }
}

// These two shift the carried bits in two steps, since one step would be by 64 when `bits` is 0.
fn add_shifted_up(edit target: [u64], source: [u64], places: Size) {
  bits = places % 64
  edit window = target[places / 64..][..source.size + 1]
  for i in 0..source.size { window[i] |= source[i] <<% bits }
  for i in 0..source.size { window[i + 1] |= (source[i] >> 1) >> (63 - bits) }
}

fn add_shifted_down(edit target: [u64], source: [u64], places: Size) {
  bits = places % 64
  window = source[places / 64..][..target.size + 1]
  for i in 0..target.size {
    target[i] |= (window[i] >> bits) | ((window[i + 1] <<% 1) <<% (63 - bits))
  }
}
