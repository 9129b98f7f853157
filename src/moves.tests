import random
import ./model
import ./samples

fn MoveFinder.made(self, direction: Direction, index: Size, move: Move, number: Int) -> Int {
  scale = @groups[index].run(direction).scales[move.scale]
  @ring.number_of(@ring.add(@ring.times(@ring.state_of(number), scale), move.offset))
}

// Each move, with its group and the move that undoes it.
fn MoveFinder.all_moves(edit self, scanned: [u8]) -> List<(Size, Move, Move)> {
  @begin(scanned)
  @prepare(Int.max_value())
  @active.flat_map(index => @groups[index].run(:forward).moves().map(move => {
    undoing = @groups[index].run(:backward).moves().first_where(each => each.fix == move.fix)
    (index, move, undoing else panic("each move can be undone"))
  }))
}

test "any two moves in a row give the checksum of the fixed text" (seed: u64) {
  var rng = random.new(seed)
  rows = samples.confusions(edit rng)

  // No row fits a #, and those after the text take it to where the table of products ends.
  padding = "#".repeat(if rows.any(row => row.seen.is_empty()) { 0 } else { 124 * rng.below(2) })
  scanned = samples.text(edit rng, 8) + padding
  for formula in model.formulas {
    var finder =
      MoveFinder(Checksum(formula.method, formula.start, formula.ignored), Lookalikes(rows))
    moves = finder.all_moves(scanned)
    for (group, first, _) in moves {
      halfway = finder.made(:forward, group, first, model.checksum_of(formula, scanned))
      for (next_group, second, undoing) in moves {
        if second.start < first.end { continue }
        fixes = [finder.fixes[first.fix], finder.fixes[second.fix]]
        expected = model.checksum_of(formula, try lookalikes.apply(rows, scanned, fixes))
        expect finder.made(:forward, next_group, second, halfway) == expected
        expect finder.made(:backward, next_group, undoing, expected) == halfway
      }
    }
  }
}
