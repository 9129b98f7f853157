// A deep search under Fletcher's checksum, which takes all of its high halves at once.
//
// The low half is a plain sum, which a fix changes by the same amount wherever it is. A line whose
// real mistake isn't in the table may need a dozen fixes to get that half right, and by then they
// can reach most high halves, in many ways each. But for one low half, a move only rotates the high
// ones. So a *cell* holds them all in a row of bytes, for one low half and one exact cost, and a
// move is a few vector instructions. A search of the low half alone says which cells have anything
// in them, and only those that lead to the target are worked out.
import ./moves { MoveFinder }
import ./ring { State, high_half, low_half, with_low_half }
import ./runs { Move }

part grid_chart

// Each byte of a row is the least offset at which the fixes that reach its state can end.
const vacant = 255

// Rows are worked on in whole blocks of this many bytes.
const block = 64

// Past these, the costs are too finely graded or the target is out of reach, and the ordinary
// search does better.
const max_layers = 250
const max_row_bytes = 4 << 20

const no_cell = u32.max_value()

// A move into a cell. It leads from high half `h + turn` of its source to high half `h`.
type Edge {
  source: u32,
  turn: u16,
  fix: u16,
  at: u8,
  end: u8,
  after_group: u16 = 0,  // How many of the cell's edges cost as much as this one, or less.
}

// Its edges are in the order of their fixes, and their sources are earlier cells.
type Cell { layer: Size, low: Size, first_edge: Size, after_edge: Size }

pub type Answer = found | no_repair | unsuited

pub type Grid {
  modulus: Size,
  lanes: Size,  // The modulus, rounded up to whole blocks.

  // A row is stored in `2 * lanes` bytes, over which it repeats, so any rotation of it is one
  // slice.
  costs: List<Int> = [],    // Each layer's cost.
  low_rows: List<u8> = [],  // Each layer's row of low halves.
  cell_at: List<u32> = [],  // For each layer and low half.
  cells: List<Cell> = [],
  rows: List<u8> = [],  // Each cell's row of high halves.
  edges: List<Edge> = [],
  // The backward moves of each active group that the search has come to.
  moves: List<List<Move>> = [],
  goal_cell: Size = 0,
  goal_high: Size = 0,
  drawing: Drawing = Drawing {},
}

pub fn Grid.new(modulus: Size) -> Grid { Grid { modulus, lanes: modulus.round_up(block) } }

// Looks for the cheapest repairs, which are known to cost at least `min_cost`.
pub fn Grid.search(
  edit self,
  edit finder: MoveFinder,
  start: State,
  goal: State,
  min_cost: Int,
  max_cost: Int,
) -> Answer {
  if finder.size >= vacant - 1 { return :unsuited }

  @restart(start)
  var next_layers = List.filled(finder.active.size, Size(0))
  while @costs.size < max_layers and @rows.size < max_row_bytes {
    cost = @next_cost(finder, next_layers) else return :no_repair
    if cost > max_cost { return :no_repair }

    finder.prepare(cost)
    if finder.fixes.size > u16.max_value() { return :unsuited }
    while finder.active.get(@moves.size) is some(group) and finder.groups[group].cost <= cost {
      @moves.push(finder.groups[group].run(:backward).moves())
    }

    layer = @costs.size
    if not @add_layer(finder, cost, edit next_layers) { continue }
    if cost < min_cost or @low_row(layer)[low_half(goal)] == vacant { continue }

    (@goal_cell, @goal_high) = (@cell(finder, layer, low_half(goal)), high_half(goal))
    if @row(@goal_cell)[@goal_high] != vacant { return :found }
  }

  if @is_ever_reached(finder, low_half(goal)) == false { :no_repair } else { :unsuited }
}

fn Grid.restart(edit self, start: State) {
  (@costs, @cells) = ([0], [Cell { layer: 0, low: low_half(start), first_edge: 0, after_edge: 0 }])
  @edges.clear()
  @moves.clear()
  @cell_at.clear()
  @cell_at.grow_to(@modulus, no_cell)
  @cell_at[low_half(start)] = 0
  begin_rows(edit @low_rows, 2 * @lanes, @modulus, low_half(start))
  begin_rows(edit @rows, 2 * @lanes, @modulus, high_half(start))
}

fn begin_rows(edit rows: List<u8>, stride: Size, modulus: Size, only: Size) {
  rows.clear()
  rows.grow_to(stride, vacant)
  for lane in only..stride by modulus { rows[lane] = 0 }
}

inline fn Grid.low_row(self, layer: Size) -> [u8] { @low_rows.chunk(layer, 2 * @lanes) }

inline fn Grid.row(self, cell: Size) -> [u8] { @rows.chunk(cell, 2 * @lanes) }

// `next_layers` has the next layer to try each active group from.
fn Grid.next_cost(self, finder: MoveFinder, next_layers: [Size]) -> Int? {
  var least: Int? = none
  for i, group in finder.active {
    cost = (@costs.get(next_layers[i]) else continue) + finder.groups[group].cost
    least = min(least else cost, cost)
  }

  least
}

// Finds the low halves that can be reached at exactly this cost. Returns false if there are none.
simd fn Grid.add_layer(edit self, finder: MoveFinder, cost: Int, edit next_layers: [Size]) -> Bool {
  (stride, first) = (2 * @lanes, @low_rows.size)
  @low_rows.grow_by(stride, vacant)
  for i, index in finder.active {
    group = finder.groups[index]
    if @costs.get(next_layers[i]) != cost - group.cost { continue }
    for move in @moves[i] {
      from = next_layers[i] * stride + low_half(move.offset)
      (at, end) = (u8(finder.size - move.end), u8(finder.size - move.start))
      take_move(edit @low_rows[first..][..@lanes], @low_rows[..first][from..][..@lanes], at, end)
    }

    next_layers[i] += 1
  }

  if @low_rows[first..][..@modulus].all(end => end == vacant) {
    @low_rows.truncate(first)
    return false
  }

  repeat_row(edit @low_rows[first..], @modulus)
  @costs.push(cost)
  @cell_at.grow_by(@modulus, no_cell)
  true
}

// Makes a move from each state of the source that leaves room for it.
inline fn take_move(edit target: [u8], source: [u8], at: u8, end: u8) {
  require source.size == target.size

  for first in 0..target.size / block {
    edit to = target.chunk(first, block)
    from = source.chunk(first, block)
    for k in 0..block {
      to[k] = min(to[k], if from[k] <= at { end } else { vacant })
    }
  }
}

fn repeat_row(edit row: [u8], modulus: Size) {
  var done = modulus
  while done < row.size {
    row.copy_items(0, done, min(done, row.size - done))
    done *= 2
  }
}

// Returns whether any number of fixes can give this low half, or none if the layers don't tell yet.
fn Grid.is_ever_reached(self, finder: MoveFinder, low: Size) -> Bool? {
  var least_ends = List.filled(@modulus, u8(vacant)), last_gain = 0
  for layer, cost in @costs {
    for half, end in @low_row(layer)[..@modulus] {
      if end < least_ends[half] { (least_ends[half], last_gain) = (end, cost) }
    }
  }

  if least_ends[low] != vacant { return true }
  dearest_move = finder.groups[finder.active[finder.active.size - 1]].cost
  if @costs[@costs.size - 1] >= last_gain + dearest_move { false } else { none }
}

// Returns a cell that isn't empty. It's worked out the first time, after the cells that lead to it.
inline fn Grid.cell(edit self, finder: MoveFinder, layer: Size, low: Size) -> Size {
  known = @cell_at[layer * @modulus + low]
  if known != no_cell { known } else { @add_cell(finder, layer, low) }
}

fn Grid.add_cell(edit self, finder: MoveFinder, layer: Size, low: Size) -> Size {
  first_edge = @edges.size
  @add_edges(finder, layer, low)
  cell = Cell { layer, low, first_edge, after_edge: @edges.size }
  for index in cell.first_edge..cell.after_edge {
    place = @edges[index].source
    known = @cell_at[place]
    @edges[index].source = if known != no_cell {
      known
    } else {
      u32(@add_cell(finder, place / @modulus, place % @modulus))
    }
  }

  first = @rows.size
  @rows.grow_by(2 * @lanes, vacant)
  fill_row(edit @rows[first..][..@lanes], @rows[..first], @edges[cell.first_edge..cell.after_edge])
  repeat_row(edit @rows[first..], @modulus)
  @cell_at[layer * @modulus + low] = u32(@cells.size)
  @cells.push(cell)
  @cells.size - 1
}

// Adds the moves that lead to a cell. For now, their sources are places in `cell_at`.
fn Grid.add_edges(edit self, finder: MoveFinder, layer: Size, low: Size) {
  ring = finder.ring
  first_edge = @edges.size
  for i, index in finder.active {
    group = finder.groups[index]
    source_cost = @costs[layer] - group.cost
    if source_cost < 0 { break }
    source_layer = @costs.partition_point(cost => cost < source_cost)
    if @costs[source_layer] != source_cost { continue }

    run = group.run(:backward)
    ends = @low_rows.chunk(source_layer, 2 * @lanes)[low..]
    first_in_group = @edges.size
    for move in reverse @moves[i] {
      at = finder.size - move.end
      if ends[low_half(move.offset)] > at { continue }
      source = ring.add(ring.times(with_low_half(low), run.scales[move.scale]), move.offset)
      @edges.push(Edge {
        source: u32(source_layer * @modulus + low_half(source)),
        turn: u16(high_half(source)),
        fix: u16(move.fix),
        at: u8(at),
        end: u8(finder.size - move.start),
      })
    }

    after_group = u16(@edges.size - first_edge)
    for edit edge in @edges[first_in_group..] { edge.after_group = after_group }
  }
}

simd fn fill_row(edit row: [u8], rows: [u8], edges: [Edge]) {
  for edge in edges {
    from = Int(edge.source) * 2 * row.size + Int(edge.turn)
    take_move(edit row, rows[from..][..row.size], edge.at, edge.end)
  }
}
