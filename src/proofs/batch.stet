// What's true of two accounts is true of one after the other.
part of batch

spec fn Account.followed_by(self, next: Account) -> Account {
  Account { lines: @lines + next.lines, verdicts: @verdicts + next.verdicts }
}

proof fn explains_more(first: Account, next: Account, rules: Rules, input: [u8], output: [u8]) {
  spec added = mend.written(next.lines, next.verdicts, next.lines.size)

  require first.explains(rules, input, output)
    and next.explains(rules, listing.scanned(next.lines), added)

  claim first.followed_by(next).explains(rules, input + listing.scanned(next.lines), output + added)

  written_in_turn(first, next, first.lines.size + next.lines.size)
}

proof fn written_in_turn(first: Account, next: Account, count: Int) {
  spec both = first.followed_by(next)

  require first.verdicts.size == first.lines.size and next.verdicts.size == next.lines.size
  require 0 <= count <= both.lines.size

  claim mend.written(both.lines, both.verdicts, count)
    == mend.written(first.lines, first.verdicts, min(count, first.lines.size))
      + mend.written(next.lines, next.verdicts, count - first.lines.size)

  if count > 0 { written_in_turn(first, next, count - 1) }
}

proof fn flags_stay(before: [Int], after: [Int]) {
  require every number in before { after.has(number) }
  claim before.size == 0 or after.size > 0
}
