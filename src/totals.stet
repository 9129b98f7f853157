// Works out which rivals a page total allows.
//
// A page with few combinations of rivals is cut in two, and the sums of one half are looked up
// among those of the other. A page with more has its sums kept as sets of bits.
import ./choices { Choice, Shares, are_right, are_usable, can_meet, can_meet_with }
import ./halves { Half, are_among }
import ./remainders { Remainders }
import ./totals_by_sets

// It has a bit for each possible total, so one is reused for every page.
pub type Totaler { pub readonly range: Size, marks: Remainders }
  claim @marks.range == @range and every n in 0..@range { not @marks.holds(n) }

pub fn Totaler.new(range: Size) -> Totaler { Totaler { range, marks: Remainders(range) } }

// Returns, for every rival, whether the other lines have rivals that make up the total with it,
// modulo the range. Returns none if no choice of rivals does.
pub fn Totaler.allowed(edit self, lines: [Shares], total: Size) -> List<List<Bool>>? {
  require total < @range
  require lines.all(shares => shares.max() is some(most) and most < @range)
  claim @range == old @range
  claim (result is not none) == can_meet(lines, total, @range)
  claim if result is some(answers) { are_right(answers, lines, total, @range) }

  if lines.is_empty() {
    return if total == 0 { [] } else { none }
  }

  // Under a weak page checksum, many rivals add the same.
  var distinct = List<Shares>()
  for done, shares in lines {
    invariant @range == old @range and distinct.size == done

    distinct.push(@without_repeats(shares))
  }

  proof repeats_are_ignored(distinct, lines, total, @range)

  // With more combinations than this in a half, sets of bits are quicker.
  most = @range / 8 + distinct.sum(shares => shares.size)
  answers = if halves.deal(distinct, most) is some((left, right)) {
    @judge_by_halves(distinct, left, right, total)
  } else {
    totals_by_sets.allowed(distinct, total, @range)
  }

  proof first_line_tells(answers, distinct, total, @range)
  if not answers[0].has(true) { return none }

  var for_each_rival = List<List<Bool>>()
  for done, shares in lines {
    invariant @range == old @range and for_each_rival.size == done
    invariant every i in 0..done {
      for_each_rival[i].size == lines[i].size and every k, share in lines[i] {
        for_each_rival[i][k] == can_meet_with(lines, total, @range, i, share)
      }
    }

    wanted = chosen(distinct[done], answers[done])
    prove every share in shares {
      wanted.has(share) == can_meet_with(lines, total, @range, done, share)
    }

    for_each_rival.push(@among(shares, wanted))
  }

  for_each_rival
}

fn Totaler.without_repeats(edit self, shares: [u32]) -> Shares {
  proved require every share in shares { share < @range }
  claim @range == old @range and is_set_of(result, shares)

  var distinct = Shares()
  distinct.reserve(shares.size)
  for share in shares {
    if not @marks.has(share) { distinct.push(share) }
    @marks.add(share)
  }

  @marks.clear_around(distinct)
  distinct
}

// Returns whether each of the numbers is one of the `wanted`.
fn Totaler.among(edit self, numbers: [u32], wanted: [u32]) -> List<Bool> {
  proved require every number in wanted { number < @range }
  claim @range == old @range and are_among(result, numbers, wanted)

  for number in wanted { @marks.add(number) }
  found = numbers.map(number => @marks.has(number))
  @marks.clear_around(wanted)
  found
}

fn chosen(numbers: [u32], flags: [Bool]) -> List<u32> {
  claim every n: u32 {
    result.has(n) == any i, number in numbers { number == n and flags.get(i) == true }
  }

  var kept = List.filled(numbers.size, u32(0)), size: Size = 0
  for done, number in numbers {
    kept[size] = number
    size += Int(flags[done])
  }

  kept.truncate(size)
  kept
}

fn Totaler.judge_by_halves(
  edit self,
  lines: [Shares],
  left: Half,
  right: Half,
  total: Size,
) -> List<List<Bool>> {
  proved require total < @range
    and are_usable(lines, @range)
    and halves.are_halves(left, right, lines)
  proved require every shares in lines { shares.all_distinct(share => share) }
  claim @range == old @range and are_right(result, lines, total, @range)

  range = u32(@range)
  owed = left.sums(lines, u32(total), :minus, range)
  paid = right.sums(lines, 0, :plus, range)
  left_met = @among(owed, paid)
  right_met = @among(paid, chosen(owed, left_met))

  spec met = (left_met, right_met)
  var answers = List.filled(lines.size, List<Bool>())
  left.answer(lines, left_met, edit answers)
  right.answer(lines, right_met, edit answers)
  proof halves.meeting_gives_answers(
    answers, lines, total, range, left, owed, met.0, right, paid, met.1,
  )
  answers
}

// Whether `distinct` has each of the shares once, and nothing else.
spec fn is_set_of(distinct: [u32], shares: [u32]) -> Bool {
  distinct.all_distinct(share => share)
    and (every share in shares { distinct.has(share) })
    and (every share in distinct { shares.has(share) })
}

proof fn repeats_are_ignored(distinct: [Shares], lines: [Shares], total: Int, range: Int) {
  require distinct.size == lines.size
    and every i, shares in lines { is_set_of(distinct[i], shares) }
  claim if are_usable(lines, range) { are_usable(distinct, range) }
  claim can_meet(distinct, total, range) == can_meet(lines, total, range)
  claim every i, shares in lines {
    every share in shares {
      can_meet_with(distinct, total, range, i, share)
        == can_meet_with(lines, total, range, i, share)
    }
  }

  prove every choice: Choice { choice.is_from(distinct) == choice.is_from(lines) }
}

proof fn first_line_tells(answers: [List<Bool>], lines: [Shares], total: Int, range: Int) {
  require lines.size > 0 and are_right(answers, lines, total, range)
  claim answers[0].has(true) == can_meet(lines, total, range)
}
