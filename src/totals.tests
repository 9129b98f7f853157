import random
import ./model
import ./plain/totals as plain

test "allows just the rivals that trying every combination allows" (seed: u64) {
  var rng = random.new(seed)
  range = try rng.choice([2, 7, 63, 64, 65, 128, 200, 676])
  var lines = List<Shares>()
  for _ in 0..rng.below(7) {
    count = rng.between(1, 3)
    lines.push(List.filled_by(count, _ => u32(rng.below(range))))
  }

  total = rng.below(range)
  var expected = lines.map(shares => List.filled(shares.size, false)), is_met = false
  for picks in model.combinations(lines.map(shares => Int(shares.size))) {
    var sum = 0
    for line, pick in picks { sum += lines[line][pick] }
    if sum % range != total { continue }
    is_met = true
    for line, pick in picks { expected[line][pick] = true }
  }

  var totaler = Totaler(range)
  expect totaler.allowed(lines, total) == if is_met { expected } else { none }
}

test "pages with many combinations are judged as the plain version judges them" (seed: u64) {
  set_time_limit(120s)  // With --coverage, the claims on each set are run too.
  var rng = random.new(seed)
  range = try rng.choice([100, 1000, 4096])
  var totaler = Totaler(range)
  for _ in 0..3 {
    // Small shares keep the sets from filling up.
    spread = try rng.choice([4, 30, range])
    lines = List.filled_by(rng.between(1, 14), _ => {
      count = rng.between(1, 9)
      List.filled_by(count, _ => Size(rng.below(spread)))
    })

    total = lines.sum(shares => shares[0] + rng.below(2)) % range
    expected = plain.allowed(lines, total, range)
    answers = totaler.allowed(lines.map(shares => shares.map(share => u32(share))), total)
    expect answers == if expected[0].has(true) { expected } else { none }
  }
}

test "the widest total separates twenty pairs of rivals" {
  total = each(0, 0xA53C1, 0xFFFFF)
  var lines = List<Shares>(), expected = List<List<Bool>>()
  for bit in 0..20 {
    lines.push([0, u32(1 << bit)])
    expected.push([(total >> bit) & 1 == 0, (total >> bit) & 1 == 1])
  }

  var totaler = Totaler(1 << 20)
  expect totaler.allowed(lines, total) == expected
  expect totals_by_sets.allowed(lines, total, 1 << 20) == expected
}
