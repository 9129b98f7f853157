// Works out what each possible fix does to the checksum of a whole line.
//
// Take a line's fixes from left to right. Whatever the earlier ones were, the text to the right of
// the next is still as scanned, so that fix always changes the line's checksum by the same rule:
// `checksum * scale + offset`. The scale is 1 unless the fix changes how many bytes are counted.
import /src/checksum { Checksum, Method }
import /src/lookalikes { Cost, Fix, Lookalikes }

pub data Move {
  fix: Fix,
  end: Size,  // The first offset at which another fix can follow this one.
  cost: Cost,
  scale: Int,
  unscale: Int,  // The inverse of `scale`.
  offset: Int,
}

pub inline fn Move.forward(self, method: Method, state: Int) -> Int {
  method.add(scaled(method, state, @scale), @offset)
}

pub inline fn Move.backward(self, method: Method, state: Int) -> Int {
  scaled(method, method.subtract(state, @offset), @unscale)
}

inline fn scaled(method: Method, state: Int, scale: Int) -> Int {
  if scale == 1 { state } else { method.multiply(state, scale) }
}

pub type MoveFinder {
  pub readonly checksum: Checksum,
  pub readonly lookalikes: Lookalikes,
  scales: List<(Int, Int)>,  // The scale and its inverse, for each row of the table.
  weights: List<Int>,  // Item n is what n more bytes multiply a state by. It grows with the lines.
}

pub fn MoveFinder.new(checksum: Checksum, lookalikes: Lookalikes) -> MoveFinder {
  method = checksum.method
  (shift, unshift) = (method.shift(), method.unshift())
  scales = lookalikes.rows.map(row => {
    growth = counted_size(checksum, row.meant) - counted_size(checksum, row.seen)
    (up, down) = (power(method, shift, growth.abs()), power(method, unshift, growth.abs()))
    if growth >= 0 { (up, down) } else { (down, up) }
  })

  MoveFinder { checksum, lookalikes, scales, weights: [1] }
}

// Returns a move for every fix that the table allows in the text, from left to right.
pub fn MoveFinder.moves_in(edit self, scanned: [u8]) -> List<Move> {
  method = @checksum.method
  while @weights.size <= scanned.size {
    @weights.push(method.multiply(@weights[@weights.size - 1], method.shift()))
  }

  whole = @checksum.of(scanned)
  var moves = List<Move>()
  var done: Size = 0, state = @checksum.of(""), remaining = counted_size(@checksum, scanned)
  for at in 0..=scanned.size {
    @lookalikes.each_row_at(scanned, at, row => {
      state = @checksum.advance(state, scanned[done..at])
      remaining -= counted_size(@checksum, scanned[done..at])
      done = at

      // One point fixes the rule's offset, so find the checksum with only this fix made.
      confusion = @lookalikes.rows[row]
      as_meant = @checksum.advance(state, confusion.meant)
      as_seen = @checksum.advance(state, confusion.seen)
      weight = @weights[remaining - counted_size(@checksum, confusion.seen)]
      alone = method.add(whole, method.multiply(method.subtract(as_meant, as_seen), weight))

      (scale, unscale) = @scales[row]
      offset = method.subtract(alone, scaled(method, whole, scale))
      end = at + confusion.seen.size
      moves.push(Move {
        fix: Fix { at: u32(at), row: u32(row) },
        end,
        cost: confusion.cost,
        scale,
        unscale,
        offset,
      })
    })
  }

  moves
}

fn counted_size(checksum: Checksum, text: [u8]) -> Size {
  text.count(byte => checksum.counts(byte))
}

fn power(method: Method, base: Int, exponent: Size) -> Int {
  var product = 1
  for _ in 0..exponent { product = method.multiply(product, base) }
  product
}
