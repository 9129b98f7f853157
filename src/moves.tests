import random
import ./model
import ./samples

test "any two moves in a row give the checksum of the fixed text" (seed: u64) {
  var rng = random.new(seed)
  rows = samples.confusions(edit rng)
  scanned = samples.text(edit rng, 8)
  for formula in model.formulas {
    method = formula.method
    var finder = MoveFinder(Checksum(method, formula.start, formula.ignored), Lookalikes(rows))
    moves = finder.moves_in(scanned)
    for first in moves {
      halfway = first.forward(method, model.checksum_of(formula, scanned))
      for second in moves.filter(move => move.fix.at >= first.end) {
        text = try lookalikes.apply(rows, scanned, [first.fix, second.fix])
        expected = model.checksum_of(formula, text)
        expect second.forward(method, halfway) == expected
        expect second.backward(method, expected) == halfway
      }
    }
  }
}
