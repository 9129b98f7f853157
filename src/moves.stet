// Works out what each possible fix does to the checksum of a whole line.
//
// Take a line's fixes from left to right. Whatever the earlier ones were, the text to the right of
// the next is still as scanned, so that fix always changes the line's checksum by the same rule:
// `checksum * scale + offset`. The scale is 1 unless the fix changes how many bytes are counted.
//
// Undoing a fix has a rule of the same form. With its offsets counted from the right end of the
// line, a search backward from the target is then the same as one forward from the scan.
import ./chars { is_inside_char }
import ./checksum { Checksum }
import ./lookalikes { Cost, Fix, Lookalikes }
import ./ring { Ring, State }
import ./runs { Move, Run }

pub type Direction = forward | backward

pub inline fn Direction.opposite(self) -> Direction {
  if self is :forward { :backward } else { :forward }
}

// The rows of the table that have one cost, and their moves in the present line.
pub type Group {
  pub readonly cost: Cost,
  runs: [Run; 2],
  insertions: List<Size> = [],
  matches: List<Fix> = [],  // Where the other rows fit, from left to right.
}

pub inline fn Group.run(self, direction: Direction) -> read Run { @runs[Int(direction)] }

// `change` is what the row adds to the checksum, apart from scaling it, if it's at the line's end.
// An idle row, such as one that inserts an ignored byte, can't be part of a cheapest repair, so
// the search for those skips it.
type Row { group: Size, scale: u32, seen_size: Size, change: Int, is_skipped: Bool }

// Products are looked up for this many ASCII bytes and distances from the end of a line, and worked
// out for the rest.
const tabled = 128

pub type MoveFinder {
  pub readonly ring: Ring,
  pub readonly checksum: Checksum,
  pub readonly lookalikes: Lookalikes,
  pub readonly groups: List<Group>,  // From the cheapest to the dearest.
  rows: List<Row>,
  begins_a_row: [Bool; 256],
  products: List<[State; tabled]>,  // Each ASCII byte's term and each row's change, by each weight.
  weights: List<Int> = [1],         // Item n is what n more bytes multiply a state by.

  // The rest is about the present line.
  pub readonly size: u32 = 0,
  pub readonly active: List<Size> = [],  // The groups that have moves.
  pub readonly fixes: List<Fix> = [],    // In order of cost, and then from left to right.
  prepared: Size = 0,                    // How many of the active groups have been given theirs.
  text: List<u8> = [],
  places: List<u32> = [],
  counted_after: List<u32> = [],  // How many counted bytes are to the right of each offset.
  tails: List<State> = [],        // What those bytes add to the checksum, once that's needed.
}

pub fn MoveFinder.new(
  checksum: Checksum,
  lookalikes: Lookalikes,
  skips_idle_rows: Bool = true,
) -> MoveFinder {
  method = checksum.method
  ring = Ring(method)
  var costs = lookalikes.rows.map(row => row.cost).sorted()
  costs.dedup()

  var groups = costs.map(cost => Group { cost, runs: [Run {}, Run {}] })
  var growths = List.filled(groups.size, List<Int>())
  var rows = List<Row>(), begins_a_row = [false; 256]
  for index, row in lookalikes.rows {
    group = costs.partition_point(cost => cost < row.cost)
    growth = checksum.counted_size(row.meant) - checksum.counted_size(row.seen)
    if not growths[group].has(growth) {
      growths[group].push(growth)
      groups[group].runs[0].scales.push(ring.scale_by(method.shift_by(growth)))
      groups[group].runs[1].scales.push(ring.scale_by(method.shift_by(-growth)))
    }

    as_seen = method.multiply(checksum.advance(0, row.seen), method.shift_by(growth))
    change = method.subtract(checksum.advance(0, row.meant), as_seen)
    is_skipped = skips_idle_rows and growth == 0 and change == 0
    rows.push(Row {
      group,
      scale: u32(growths[group].find(growth) else panic("it was just added")),
      seen_size: row.seen.size,
      change,
      is_skipped,
    })

    if is_skipped { continue }
    if row.seen.get(0) is some(byte) {
      begins_a_row[byte] = true
    } else {
      groups[group].insertions.push(index)
    }
  }

  terms = List.filled_by(tabled, byte => checksum.advance(0, [u8(byte)]))
  products = products_of(ring, terms + rows.map(row => row.change))
  MoveFinder { ring, checksum, lookalikes, groups, rows, begins_a_row, products }
}

fn products_of(ring: Ring, numbers: [Int]) -> List<[State; tabled]> {
  shift = ring.scale_by(ring.method.shift())
  var products = numbers.map(number => [ring.state_of(number); tabled])
  for distance in 1..tabled {
    for edit row in products { row[distance] = ring.times(row[distance - 1], shift) }
  }

  products
}

// Finds where the table's rows fit in a line. Their moves are left to `prepare`, since most lines
// never need the dear ones.
pub fn MoveFinder.begin(edit self, scanned: [u8]) {
  for group in @active { @groups[group].matches.clear() }
  @active.clear()
  @fixes.clear()
  @tails.clear()
  @text.clear()
  @text.extend(scanned)
  (@size, @prepared) = (u32(scanned.size), 0)
  @places.grow_to(scanned.size + 1, 0)
  @counted_after.grow_to(scanned.size + 1, 0)

  // This has no branch, as there's no telling which bytes will have a row.
  var first = scanned.size, counted: u32 = 0
  @counted_after[scanned.size] = 0
  for at, byte in reverse scanned {
    counted += u32(@checksum.counts(byte))
    @counted_after[at] = counted
    @places[first] = u32(at)
    first -= Int(@begins_a_row[byte])
  }

  for at in @places[first + 1..scanned.size + 1] {
    @lookalikes.each_row_seen_at(scanned, at, row => {
      if @rows[row].is_skipped { return }
      @groups[@rows[row].group].matches.push(Fix { at, row: u32(row) })
    })
  }

  for index, group in @groups {
    if group.matches.size + group.insertions.size > 0 { @active.push(index) }
  }

  if counted >= tabled or not scanned.is_ascii() { @extend_weights(counted) }
}

fn MoveFinder.extend_weights(edit self, distance: Int) {
  shift = @ring.method.shift()
  while @weights.size <= distance {
    @weights.push(@ring.method.multiply(@weights[@weights.size - 1], shift))
  }
}

// Makes the moves of each active group that costs this much or less.
pub inline fn MoveFinder.prepare(edit self, cost: Int) {
  while @prepared < @active.size and @groups[@active[@prepared]].cost <= cost {
    @make_moves(@active[@prepared])
    @prepared += 1
  }
}

fn MoveFinder.make_moves(edit self, index: Size) {
  first = @fixes.size
  @groups[index].list_fixes(edit @fixes, @text)
  count = @fixes.size - first
  if @tails.is_empty() and @groups[index].runs[0].scales.any(scale => not scale.is_one) {
    @sum_tails()
  }

  var forward = replace(edit @groups[index].runs[0], Run {})
  var backward = replace(edit @groups[index].runs[1], Run {})
  place = forward.resize(count)
  _ = backward.resize(count)

  ring = @ring
  for i, fix in @fixes[first..] {
    row = @rows[fix.row]
    (start, end) = (fix.at, u32(fix.at + row.seen_size))
    var offset = @weighted(tabled + fix.row, row.change, @counted_after[end])
    if not forward.scales[row.scale].is_one {
      // The bytes to the right of the fix stay where they are, so take back their scaling.
      tail = @tails[end]
      offset = ring.add(offset, ring.subtract(tail, ring.times(tail, forward.scales[row.scale])))
    }

    forward.put(place + i, Move { start, end, offset, scale: row.scale, fix: u32(first + i) })
    backward.put(place + count - 1 - i, Move {
      start: @size - end,
      end: @size - start,
      offset: ring.subtract(0, ring.times(offset, backward.scales[row.scale])),
      scale: row.scale,
      fix: u32(first + i),
    })
  }

  forward.seal(place)
  backward.seal(place)
  @groups[index].runs[0] = forward
  @groups[index].runs[1] = backward
}

// Adds the fixes from left to right. At each offset, the insertions come first.
fn Group.list_fixes(self, edit fixes: List<Fix>, text: [u8]) {
  if @insertions.is_empty() {
    fixes.extend(@matches)
    return
  }

  var next: Size = 0
  for at in 0..=text.size {
    if is_inside_char(text, at) { continue }
    for row in @insertions { fixes.push(Fix { at: u32(at), row: u32(row) }) }
    while next < @matches.size and @matches[next].at == at {
      fixes.push(@matches[next])
      next += 1
    }
  }
}

fn MoveFinder.sum_tails(edit self) {
  @tails.grow_to(@text.size + 1, 0)
  ring = @ring
  var tail: State = 0
  for at, byte in reverse @text {
    distance = @counted_after[at + 1]
    tail = ring.add(
      tail,
      if byte < tabled and distance < tabled {
        @products[byte][distance]
      } else {
        @multiplied(@checksum.advance(0, [byte]), distance)
      },
    )

    @tails[at] = tail
  }
}

// Returns what a number becomes after this many more bytes. `key` is its place in `products`.
inline fn MoveFinder.weighted(self, key: Size, number: Int, distance: u32) -> State {
  if distance < tabled { @products[key][distance] } else { @multiplied(number, distance) }
}

fn MoveFinder.multiplied(self, number: Int, distance: u32) -> State {
  @ring.state_of(@ring.method.multiply(number, @weights[distance]))
}
