import random
import ./model

test "allows just the rivals that trying every combination allows" (seed: u64) {
  var rng = random.new(seed)
  range = try rng.choice([2, 7, 63, 64, 65, 128, 200, 676])
  var lines = List<List<Size>>()
  for _ in 0..rng.below(7) {
    count = rng.between(1, 3)
    lines.push(List.filled_by(count, _ => Size(rng.below(range))))
  }

  total = rng.below(range)
  var expected = lines.map(shares => List.filled(shares.size, false))
  for picks in model.combinations(lines.map(shares => Int(shares.size))) {
    var sum = 0
    for line, pick in picks { sum += lines[line][pick] }
    if sum % range != total { continue }
    for line, pick in picks { expected[line][pick] = true }
  }

  expect allowed(lines, total, range) == expected
}

test "the widest total separates twenty pairs of rivals" {
  total = each(0, 0xA53C1, 0xFFFFF)
  var lines = List<List<Size>>(), expected = List<List<Bool>>()
  for bit in 0..20 {
    lines.push([0, 1 << bit])
    expected.push([(total >> bit) & 1 == 0, (total >> bit) & 1 == 1])
  }

  expect allowed(lines, total, 1 << 20) == expected
}
