// What it means for a page to add up, in the terms that the claims use.

// A line's candidates, given as what each would add to the total.
pub type Shares = List<u32>

// What's chosen for each line.
pub spec data Choice { shares: List<Int> }

pub spec fn Choice.is_from(self, lines: [Shares]) -> Bool {
  @shares.size == lines.size and every i in 0..lines.size { offers(lines[i], @shares[i]) }
}

pub spec fn Choice.takes(self, line: Int, share: Int) -> Bool { @shares.get(line) == share }

pub spec fn Choice.total(self, range: Int) -> Int {
  if range > 0 { @shares.sum().floor_mod(range) } else { 0 }
}

pub spec fn offers(shares: [u32], share: Int) -> Bool {
  any each in shares { each == share }
}

// Each line has a share, and all of them are within the range.
pub spec fn are_usable(lines: [Shares], range: Int) -> Bool {
  every shares in lines {
    shares.size > 0 and every share in shares { share < range }
  }
}

// Whether some choice gives the total.
pub spec fn can_meet(lines: [Shares], total: Int, range: Int) -> Bool {
  any choice: Choice { choice.is_from(lines) and choice.total(range) == total }
}

// Whether some choice gives the total with this share for this line.
pub spec fn can_meet_with(lines: [Shares], total: Int, range: Int, line: Int, share: Int) -> Bool {
  any choice: Choice {
    choice.is_from(lines) and choice.total(range) == total and choice.takes(line, share)
  }
}

// Whether there's an answer for each share, which says if it can be part of the total.
pub spec fn are_right(answers: [List<Bool>], lines: [Shares], total: Int, range: Int) -> Bool {
  answers.size == lines.size and every i, shares in lines {
    answers[i].size == shares.size and every k, share in shares {
      answers[i][k] == can_meet_with(lines, total, range, i, share)
    }
  }
}

pub spec fn joined(a: Choice, first: [Shares], b: Choice, second: [Shares]) -> Choice {
  claim if a.is_from(first) and b.is_from(second) { result.is_from(first + second) }
  claim result.shares.sum() == a.shares.sum() + b.shares.sum()

  Choice { shares: a.shares + b.shares }
}

pub spec fn parted(choice: Choice, first: [Shares], second: [Shares]) -> (Choice, Choice) {
  require choice.is_from(first + second)
  claim result.0.is_from(first) and result.1.is_from(second)
  claim result.0.shares.sum() + result.1.shares.sum() == choice.shares.sum()

  (Choice { shares: choice.shares[..first.size] }, Choice { shares: choice.shares[first.size..] })
}

pub proof fn reduced_first(a: Int, b: Int, range: Int) {
  require range > 0
  claim (a.floor_mod(range) + b).floor_mod(range) == (a + b).floor_mod(range)
}
