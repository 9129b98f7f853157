// Generated texts and tables. They use few characters, so that confusions often match and overlap.
import random { Rng }
import ./lookalikes { Confusion }

// A limit on the cost that lets the search go as deep as it can.
pub const any_cost = Int.max_value()

const pieces: List<Text> = ["O", "0", "l", "1", "r", "n", "m", ".", " ", "£"]

pub fn text(edit rng: Rng, size: Int) -> Text {
  var drawn = ""
  for _ in 0..size { drawn += pieces[rng.below(pieces.size)] }
  drawn
}

pub fn confusions(edit rng: Rng) -> List<Confusion> {
  sizes = [0, 1, 1, 1, 1, 1, 2]
  var rows = List<Confusion>()
  for _ in 0..rng.below(12) {
    seen_size = sizes[rng.below(sizes.size)]
    meant_size = sizes[rng.below(sizes.size)]
    seen = text(edit rng, seen_size)
    meant = text(edit rng, meant_size)
    if seen == meant or rows.any(row => row.seen == seen and row.meant == meant) { continue }
    rows.push(Confusion { seen, meant, cost: [1, 1, 2, 3][rng.below(4)] })
  }

  rows
}

// Reads the text as a scanner would that makes a listed mistake at one chance in `odds`.
pub fn misread(edit rng: Rng, printed: Str, rows: [Confusion], odds: Int) -> Text {
  var scanned = "", rest: Str = printed
  while rest.char_list().first() is some(char) {
    fitting = rows.filter(row => rest.starts_with(row.meant))
    if rng.below(odds) == 0 and rng.choice(fitting) is some(row) {
      scanned += row.seen
      rest = rest[row.meant.size..]
    } else {
      scanned.push_char(char)
      rest = rest[char.utf8_size()..]
    }
  }

  scanned
}
