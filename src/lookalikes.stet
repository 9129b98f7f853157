// The table of characters that the scanner confuses, and the edits that it allows.
import ./chars { is_inside_char, splits_a_char }
import ./words { Mistake }

const max_row_cost = 1_000_000_000  // This keeps the cost of a whole repair far from overflowing.

pub type Cost = Int where 1 <= it <= max_row_cost

// The scanner may give `seen` where the magazine has `meant`. Either may be empty.
pub data Confusion { seen: Text, meant: Text, cost: Cost = 1 }

// One edit. It undoes the table's confusion number `row`, at a byte offset in the scanned text.
pub data Fix { at: u32, row: u32 }

pub type Lookalikes {
  pub readonly rows: List<Confusion>,
  by_first_byte: List<List<Size>>,
  insertions: List<Size>,  // The rows whose `seen` is empty, which fit between any characters.
}

pub fn Lookalikes.new(take rows: List<Confusion>) -> Lookalikes {
  var by_first_byte = List.filled(256, List<Size>()), insertions = List<Size>()
  for row, confusion in rows {
    if confusion.seen.get(0) is some(byte) {
      by_first_byte[byte].push(row)
    } else {
      insertions.push(row)
    }
  }

  Lookalikes { rows, by_first_byte, insertions }
}

pub fn parse(text: Str) -> Lookalikes {
  var rows = List<Confusion>(), pairs = Set<(Text, Text)>()
  words.each_row(text, row => {
    confusion = match row {
      [seen, meant] => Confusion { seen, meant }
      [seen, meant, cost] => Confusion { seen, meant, cost: parse_cost(cost) }
      else => fail Mistake { message: "expected what's seen, what's meant, and perhaps a cost" }
    }

    pair = (confusion.seen, confusion.meant)
    if confusion.seen == confusion.meant { fail Mistake { message: "both sides are the same" } }
    if pairs.has(pair) { fail Mistake { message: "this confusion is already listed" } }
    pairs.add(pair)
    rows.push(confusion)
  })

  Lookalikes(rows)
}

fn parse_cost(text: Str) -> Cost {
  if text.parse_digits(10) is some(number) and Cost.of(number) is some(cost) { return cost }
  fail Mistake { message: "a cost has to be a whole number from 1 to {max_row_cost}" }
}

// The most that a repair may cost, unless the user says otherwise.
pub fn Lookalikes.default_limit(self) -> Int {
  // The harm: a confusion that the user listed can never be undone.
  claim every row in @rows { row.cost <= result }

  costs = @rows.map(row => row.cost)
  cheapest = costs.min() else return 0
  max(10 * cheapest, costs.max() else cheapest)
}

// Calls `visit` with each row whose `seen` is at this offset, which may be the text's end.
pub inline fn Lookalikes.each_row_at(self, scanned: [u8], at: Size, visit: fn(Size)) {
  if is_inside_char(scanned, at) { return }
  for row in @insertions { visit(row) }
  @each_row_seen_at(scanned, at, visit)
}

// The same, without the insertions.
pub inline fn Lookalikes.each_row_seen_at(self, scanned: [u8], at: Size, visit: fn(Size)) {
  byte = scanned.get(at) else return
  for row in @by_first_byte[byte] {
    seen = @rows[row].seen
    if seen.size == 1 or scanned[at..].starts_with(seen) { visit(row) }
  }
}

// Returns the least cost of turning one short text into another, or none if the table can't.
pub fn Lookalikes.distance(self, scanned: [u8], wanted: [u8]) -> Int? {
  // Each cell is for a pair of prefixes, and is only reached from cells that come before it.
  columns = wanted.size + 1
  var costs = List<Int?>.filled((scanned.size + 1) * columns, none)
  costs[0] = 0
  for at in 0..=scanned.size {
    for done in 0..=wanted.size {
      cell = at * columns + done
      cost = costs[cell] else continue
      if at < scanned.size and wanted.get(done) == scanned[at] {
        lower(edit costs[cell + columns + 1], cost)
      }

      @each_row_at(scanned, at, row => {
        confusion = @rows[row]
        if wanted[done..].starts_with(confusion.meant) {
          next = cell + confusion.seen.size * columns + confusion.meant.size
          lower(edit costs[next], cost + confusion.cost)
        }
      })
    }
  }

  costs[costs.size - 1]
}

// Keeps the least of the costs that it's given.
pub fn lower(edit least: Int?, cost: Int) { least = min(least else cost, cost) }

// Returns the scanned text with the fixes made, or none if the table doesn't allow them.
pub fn apply(rows: [Confusion], scanned: [u8], fixes: [Fix]) -> List<u8>? {
  claim (result is not none) == are_listed(rows, scanned, fixes)
  claim if result is some(text) { text == fixed(rows, scanned, fixes) }

  var text = List<u8>(), done: Size = 0
  text.reserve(scanned.size + fixes.size)
  for index, fix in fixes {
    invariant done == end_of(rows, fixes, index) and done <= scanned.size

    if fix.row >= rows.size or not done <= fix.at <= scanned.size { return none }
    if is_inside_char(scanned, fix.at) { return none }
    confusion = rows[fix.row]
    if not scanned[fix.at..].starts_with(confusion.seen) { return none }

    text.extend(scanned[done..fix.at])
    text.extend(confusion.meant)
    done = fix.at + confusion.seen.size
  }

  text.extend(scanned[done..])
  text
}

// What the fixes cost together. They have to be rows of the table.
pub fn cost_of(rows: [Confusion], fixes: [Fix]) -> Int {
  claim result == total_cost(rows, fixes)

  fixes.sum(fix => rows[fix.row].cost)
}

pub spec fn total_cost(rows: [Confusion], fixes: [Fix]) -> Int {
  fixes.sum(fix => rows.get(fix.row)?.cost else 0)
}

// Each fix is a row of the table, at a place that has the row's `seen`, and after the fix before
// it. That place isn't inside a character.
pub spec fn are_listed(rows: [Confusion], scanned: [u8], fixes: [Fix]) -> Bool {
  every index in 0..fixes.size { is_listed(rows, scanned, fixes, index) }
}

spec fn is_listed(rows: [Confusion], scanned: [u8], fixes: [Fix], index: Int) -> Bool {
  fix = fixes.get(index) else return false
  confusion = rows.get(fix.row) else return false
  end_of(rows, fixes, index) <= fix.at <= scanned.size
    and scanned[fix.at..].starts_with(confusion.seen)
    and not splits_a_char(scanned, fix.at)
}

// The text in which each fix's `seen` is replaced by its `meant`, and all else is as scanned.
pub spec fn fixed(rows: [Confusion], scanned: [u8], fixes: [Fix]) -> [u8] {
  fixed_start(rows, scanned, fixes, fixes.size)
    + between(scanned, end_of(rows, fixes, fixes.size), scanned.size)
}

// That text, as far as the end of its first `count` fixes.
spec fn fixed_start(rows: [Confusion], scanned: [u8], fixes: [Fix], count: Int) -> [u8] {
  if not 1 <= count <= fixes.size { return [] }
  fix = fixes[count - 1]
  confusion = rows.get(fix.row) else return []
  fixed_start(rows, scanned, fixes, count - 1)
    + between(scanned, end_of(rows, fixes, count - 1), fix.at)
    + confusion.meant.bytes
}

// Where the first `count` fixes end in the scanned text.
spec fn end_of(rows: [Confusion], fixes: [Fix], count: Int) -> Int {
  fix = fixes.get(count - 1) else return 0
  confusion = rows.get(fix.row) else return 0
  fix.at + confusion.seen.size
}

spec fn between(text: [u8], start: Int, end: Int) -> [u8] {
  if 0 <= start <= end <= text.size { text[start..end] } else { [] }
}
