import random
import ./model

// Each part is a list of (extra, share). This returns the slack that's left, and the winners'
// picks.
fn held(range: Size, slack: Int, parts: [List<(Int, Int)>]) -> (Int, List<List<Int>>) {
  var contest = Contest(range, slack)
  for part in parts {
    contest.add(part.map(((extra, share)) => Offer { extra, share }))
  }

  picks =
    contest.winners().map(winner => List.filled_by(parts.size, part => Int(winner.pick(part))))
  (contest.slack, picks.sorted())
}

test "the winners are the readings that add up with the least extra" {
  parts: List<List<(Int, Int)>> = [[(0, -7)], [(0, 1), (2, 4), (3, 5)], [(0, 2), (1, 3), (4, 6)]]
  expect held(1000, 2, parts) == (2, [])
  expect held(1000, each(3, 9), parts).1 == [[0, 1, 1], [0, 2, 0]]
}

test "a 16-bit total allows 655 readings, and not 656" {
  (count, outcome) = each((655, (5, 1)), (656, (1, 0)))
  line = List.filled_by(count, share => (min(share, 2), share))
  (slack, winners) = held(1 << 16, 5, [[(0, -9)], line])
  expect (slack, winners.size) == outcome
}

test "a page whose readings with no extra are too many gets no slack" {
  expect held(199, 3, [[(0, 0)], [(0, 0), (0, 1)]]) == (-1, [])
  expect held(99, 3, [[(0, 0)]]) == (-1, [])
}

test "the slack and the winners are those that trying every reading gives" (seed: u64) {
  var rng = random.new(seed)
  range = Size([7, 100, 299, 300, 1000, 4000][rng.below(6)])
  unit = [1, 1, 1_000_000_000][rng.below(3)]
  slack = if rng.below(5) == 0 { Int.max_value() } else { rng.below(7) * unit }
  parts = List.filled_by(rng.between(1, 5), part => {
    List
      .filled_by(
        rng.between(1, 5),
        pick => (
          if part > 0 and pick == 0 { 0 } else { rng.below(4) * unit },
          rng.between(-2, 3) + range * rng.below(2),
        ),
      )
      .sorted()
  })

  all = model.combinations(parts.map(part => Int(part.size)))
    .map(picks => {
      taken = List.filled_by(parts.size, part => parts[part][picks[part]])
      (taken.sum(offer => offer.0), taken.sum(offer => offer.1), picks)
    })
    .sorted()

  left = if all.get(range / 100) is some(first_too_many) {
    min(slack, first_too_many.0 - 1)
  } else {
    slack
  }

  fitting = all.filter(reading => reading.0 <= left and reading.1 % range == 0)
  winners = fitting.filter(reading => reading.0 == fitting[0].0).map(reading => reading.2)
  expect held(range, slack, parts) == (left, winners.sorted())
}
