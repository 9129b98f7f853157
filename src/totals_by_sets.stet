// Judges a page that has many combinations of rivals, by keeping its sums as sets of bits.
import ./choices {
  Choice, Shares, are_right, are_usable, can_meet_with, joined, offers, parted, reduced_first,
}
import ./remainders { Remainders, wrapped }

part proofs/totals_by_sets

pub fn allowed(lines: [Shares], total: Size, range: Size) -> List<List<Bool>> {
  proved require total < range and are_usable(lines, range)
  claim are_right(result, lines, total, range)

  var owed = Remainders(range)
  owed.add(u32(total))

  judge(lines, owed)
}

// `owed` is what the rest of the page can leave for these lines to make up. Halving them gives each
// line the set for all of the others, while only a few sets are alive at once.
fn judge(lines: [Shares], owed: Remainders) -> List<List<Bool>> {
  proved require are_usable(lines, owed.range)
  claim are_judged(result, lines, owed)

  if lines.size == 1 or owed.is_full() {
    answers = lines.map(shares => shares.map(share => owed.has(share)))
    proof judged_alone(answers, lines, owed)
    return answers
  }

  middle = lines.size / 2
  owed_by_first = less_lines(owed, lines[middle..])
  first = judge(lines[..middle], owed_by_first)
  owed_by_second = less_lines(owed, lines[..middle])
  second = judge(lines[middle..], owed_by_second)
  proof judged_by_halves(
    lines[..middle],
    lines[middle..],
    owed,
    owed_by_first,
    owed_by_second,
    first,
    second,
  )
  first + second
}

// Returns all that can be left of these numbers by subtracting one share for each line.
fn less_lines(owed: Remainders, lines: [Shares]) -> Remainders {
  proved require are_usable(lines, owed.range)
  claim is_rest_of(result, owed, lines)

  var left = copy owed, scratch = owed.scratch()
  for done, shares in lines {
    // The set has just the numbers from which the lines so far can make up what's owed.
    invariant left.range == owed.range and is_rest_of(left, owed, lines[..done])

    if left.is_full() {
      proof stays_full(left, owed, lines, done)
      break
    }

    spec before = left
    left.subtract_each(shares, edit scratch)
    proof one_more_line(left, before, owed, lines[..done], shares)
  }

  left
}
