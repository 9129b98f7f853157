// The recipes, tables and texts that the tests share.
import random { Rng }
import ./lookalikes { Confusion }

// A limit on the cost that lets the search go as deep as it can.
pub const any_cost = Int.max_value()

pub const line_recipe = "line sum modulus 256"

// Under this recipe "O0" and "0O" both have the checksum 7F, and add 838 and 559 to the total.
pub const sample_recipe = "{line_recipe}\npage sum modulus 1000 multiplier 10 digits 0123456789"

pub const example_recipe: Str = embed "../example/recipe.txt"
pub const example_table: Str = embed "../example/lookalikes.txt"
pub const example_scan: Str = embed "../example/sieve.txt"

// Generated texts and tables use few characters, so that confusions often match and overlap.
const pieces: List<Text> = ["O", "0", "l", "1", "r", "n", "m", ".", " ", "£"]

pub fn text(edit rng: Rng, size: Int) -> Text {
  var drawn = ""
  for _ in 0..size { drawn += pieces[rng.below(pieces.size)] }
  drawn
}

pub fn confusions(edit rng: Rng) -> List<Confusion> {
  sizes = [0, 1, 1, 1, 1, 1, 2]
  var rows = List<Confusion>()
  for _ in 0..rng.below(12) {
    seen_size = sizes[rng.below(sizes.size)]
    meant_size = sizes[rng.below(sizes.size)]
    seen = text(edit rng, seen_size)
    meant = text(edit rng, meant_size)
    if seen == meant or rows.any(row => row.seen == seen and row.meant == meant) { continue }
    rows.push(Confusion { seen, meant, cost: [1, 1, 2, 3][rng.below(4)] })
  }

  rows
}

// Reads the text as a scanner would that makes a listed mistake at one chance in `odds`.
pub fn misread(edit rng: Rng, printed: Str, rows: [Confusion], odds: Int) -> Text {
  var scanned = "", rest: Str = printed
  while rest.char_list().first() is some(char) {
    fitting = rows.filter(row => rest.starts_with(row.meant))
    if rng.below(odds) == 0 and rng.choice(fitting) is some(row) {
      scanned += row.seen
      rest = rest[row.meant.size..]
    } else {
      scanned.push_char(char)
      rest = rest[char.utf8_size()..]
    }
  }

  scanned
}
