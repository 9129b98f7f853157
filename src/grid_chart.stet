// Draws the chart of the repairs that a Grid has found.
part of grid

import cpu/simd
import sorted/numbers
import ./chart { Chart, Step }
import ./checksum { max_bits }

// A chart with this many steps usually has to be printed, so it's numbered before anyone asks.
const steps_to_number_at_once = 8192

// The fields of a node's sort key (see `keys_of`), from its lowest bits up. A rank or a place is
// among the nodes of one cost, which are no more than the checksum's states. `Grid.search` keeps
// the fixes within a u16, and the layers within the 8 bits that are left at the top.
const place_bits = max_bits
const fix_bits = 16
const rank_bits = max_bits
const layers_shift = place_bits + fix_bits + rank_bits

// A state at one cost: a high half of a cell. Its slot is `cell * lanes + high`.
type Node { cell: u32, high: u32 }

// A node whose place in the forward search's order is needed. That search first reaches it by
// one of these edges, which are of the first group to end before its cheaper ways do, at `limit`.
type Ranked { node: Node, first_edge: u32, after_edge: u32, limit: u8 }

// These are reused from line to line, and most have an item for each slot.
type Drawing {
  // A node is on a route once it has a deadline: the first offset that's too late for its moves to
  // end at, if the route is to go on. The others have 0.
  deadlines: List<u8> = [],
  step_counts: List<u16> = [],
  numbers: List<u32> = [],
  nodes: List<Node> = [],  // Those of the chart, in order.
  ranked: List<Ranked> = [],

  // Each edge's place in `rows` for high half 0, and its `at` and `end`, to be read as vectors.
  edge_rows: List<u32> = [],
  edge_ats: List<u32> = [],
  edge_ends: List<u32> = [],
}

// Draws the repairs that the last search found. Numbering the nodes properly takes longer.
pub fn Grid.draw(edit self, finder: MoveFinder, must_number: Bool, edit chart: Chart) {
  var drawing = replace(edit @drawing, Drawing {})
  @spread_edges(edit drawing)
  step_count = @mark_routes(edit drawing)
  is_numbered = must_number or step_count >= steps_to_number_at_once
  if is_numbered { @order_nodes(finder, edit drawing) } else { @list_nodes(edit drawing) }

  chart.cost = @costs[@cells[@goal_cell].layer]
  chart.numbered_below = if is_numbered { chart.cost } else { 0 }
  chart.goal = drawing.nodes.size - 1
  chart.fixes.clear()
  chart.fixes.extend(finder.fixes)
  @add_steps(edit drawing, edit chart)
  @drawing = drawing
}

inline fn Grid.slot(self, node: Node) -> Size { Int(node.cell) * @lanes + Int(node.high) }

inline fn Grid.edges_into(self, cell: Size) -> [Edge] {
  @edges[@cells[cell].first_edge..@cells[cell].after_edge]
}

inline fn Grid.source_slot(self, edge: Edge, high: u32) -> Size {
  turned = Int(high) + Int(edge.turn)
  Int(edge.source) * @lanes + turned - Int(turned >= @modulus) * @modulus
}

fn Grid.spread_edges(self, edit drawing: Drawing) {
  drawing.edge_rows = @edges.map(edge => u32(Int(edge.source) * 2 * @lanes + Int(edge.turn)))
  drawing.edge_ats = @edges.map(edge => u32(edge.at))
  drawing.edge_ends = @edges.map(edge => u32(edge.end))
  drawing.edge_rows.grow_by(8, 0)
  drawing.edge_ats.grow_by(8, 0)
  drawing.edge_ends.grow_by(8, 0)
}

// Returns a bit for each of up to 64 edges, which is set if its move can be made from the state
// that it needs, and ends before `deadline`.
inline fn Grid.open_edges(
  self,
  drawing: Drawing,
  first: Size,
  after: Size,
  high: u32,
  deadline: u32,
) -> u64 {
  count = min(after - first, 64)
  var open: u64 = 0
  for done in 0..count by 8 {
    rows = drawing.edge_rows[first + done..][..8]
    (ats, ends) = (drawing.edge_ats[first + done..][..8], drawing.edge_ends[first + done..][..8])
    var reached = [u32(0); 8], bits: u32 = 0
    for k in 0..8 { reached[k] = rows[k] +% high }
    for k in 0..8 { reached[k] = @rows.load_le32(reached[k]) }
    for k in 0..8 { reached[k] &= 255 }
    for k in 0..8 {
      bits |= if (reached[k] <= ats[k]) & (ends[k] < deadline) { u32(1) << k } else { 0 }
    }

    open |= u64(bits) <<% done
  }

  open & (u64.max_value() >> (64 - count))
}

inline fn Grid.each_edge_in(self, bits: u64, first: Size, visit: fn(Edge)) {
  var rest = bits
  while rest != 0 {
    visit(@edges[first + rest.trailing_zeros()])
    rest &= rest - 1
  }
}

// Works back from the goal, giving each node its deadline and counting its steps. Returns their
// sum.
simd fn Grid.mark_routes(self, edit drawing: Drawing) -> Int {
  slots = (@goal_cell + 1) * @lanes
  drawing.deadlines.clear()
  drawing.deadlines.grow_to(slots, 0)
  drawing.step_counts.clear()
  drawing.step_counts.grow_to(slots, 0)
  drawing.numbers.grow_to(slots, 0)
  drawing.deadlines[@goal_cell * @lanes + @goal_high] = vacant

  var repeated = List.filled(2 * @lanes, u8(0)), step_count = 0
  for cell in reverse 0..=@goal_cell {
    own = drawing.deadlines.chunk(cell, @lanes)[..@modulus]
    if own.all(deadline => deadline == 0) { continue }
    step_count += drawing.step_counts.chunk(cell, @lanes)[..@modulus].sum(count => Int(count))
    repeated[..@modulus].copy_from(own)
    repeat_row(edit repeated, @modulus)
    for edge in @edges_into(cell) {
      mark_sources(
        edit drawing.deadlines.chunk(edge.source, @lanes),
        edit drawing.step_counts.chunk(edge.source, @lanes),
        @row(edge.source)[..@lanes],
        repeated[@modulus - Int(edge.turn)..][..@lanes],
        edge,
      )
    }
  }

  step_count
}

inline fn mark_sources(
  edit deadlines: [u8],
  edit counts: [u16],
  ends: [u8],
  later: [u8],
  edge: Edge,
) {
  (at, end, deadline) = (edge.at, edge.end, edge.at + 1)
  for first in 0..ends.size / block {
    edit deadline_block = deadlines.chunk(first, block)
    edit count_block = counts.chunk(first, block)
    (end_block, later_block) = (ends.chunk(first, block), later.chunk(first, block))
    var is_step = [u8(0); block]
    for k in 0..block {
      is_step[k] = if (end_block[k] <= at) & (end < later_block[k]) { 255 } else { 0 }
    }

    for k in 0..block {
      deadline_block[k] = max(deadline_block[k], is_step[k] & deadline)
    }

    // There are fewer fixes than 2^16.
    for k in 0..block { count_block[k] +%= u16(is_step[k] & 1) }
  }
}

// Lists the chart's nodes in order of cost.
fn Grid.list_nodes(self, edit drawing: Drawing) {
  drawing.nodes.clear()
  for cell in @cells_by_cost() {
    each_nonzero(drawing.deadlines.chunk(cell, @lanes), @modulus, high => {
      drawing.nodes.push(Node { cell: u32(cell), high: u32(high) })
    })
  }
}

fn Grid.cells_by_cost(self) -> List<Int> {
  @cells[..@goal_cell + 1].sorted_indexes((a, b) => a.layer < b.layer)
}

inline fn each_nonzero(row: [u8], size: Size, visit: fn(Size)) {
  for first in 0..size by 8 {
    if row.load_le64(first) == 0 { continue }
    for lane in first..min(first + 8, size) {
      if row[lane] != 0 { visit(lane) }
    }
  }
}

// Lists the chart's nodes in the order that a forward search would reach them (see front.stet).
fn Grid.order_nodes(edit self, finder: MoveFinder, edit drawing: Drawing) {
  @find_ranked(finder, edit drawing)
  drawing.ranked.reverse()
  drawing.nodes.clear()
  start = Node { cell: 0, high: u32(@row(0).find(0) else panic("the first cell has the start")) }
  drawing.nodes.push(start)
  drawing.numbers[@slot(start)] = 0

  for peers in drawing.ranked.chunks_by(ranked => @cells[ranked.node.cell].layer) {
    var keys = @keys_of(peers, drawing)
    numbers.sort_u64s(edit keys)
    for rank, key in keys {
      node = peers[key % (1 << place_bits)].node
      drawing.numbers[@slot(node)] = u32(rank)
      if drawing.deadlines[@slot(node)] != 0 { drawing.nodes.push(node) }
    }
  }

  drawing.nodes.push(Node { cell: u32(@goal_cell), high: u32(@goal_high) })
}

// A node's place depends on those of the nodes that it may first be reached from, even if they
// aren't in the chart. This finds them all, from the dearest to the cheapest.
fn Grid.find_ranked(edit self, finder: MoveFinder, edit drawing: Drawing) {
  var ranked = drawing.ranked.take(), is_wanted = copy drawing.deadlines
  var highs = List<u32>(), limits = List.filled(@lanes, u8(0))
  ranked.clear()
  for cell in reverse @cells_by_cost() {
    if cell == 0 or cell == @goal_cell { continue }
    highs.clear()
    each_nonzero(is_wanted.chunk(cell, @lanes), @modulus, high => highs.push(u32(high)))
    if highs.is_empty() { continue }

    @find_limits(finder, @cells[cell], edit limits)
    @add_ranked(drawing, cell, highs, limits, edit ranked, edit is_wanted)
  }

  drawing.ranked = ranked
}

simd fn Grid.add_ranked(
  self,
  drawing: Drawing,
  cell: Size,
  highs: [u32],
  limits: [u8],
  edit ranked: List<Ranked>,
  edit is_wanted: [u8],
) {
  simd.enable_gathers()
  Cell { first_edge, after_edge, .. } = @cells[cell]
  for high in highs {
    limit = limits[high]
    var start = first_edge, open = @open_edges(drawing, start, after_edge, high, limit)
    while open == 0 {
      start += 64
      open = @open_edges(drawing, start, after_edge, high, limit)
    }

    first = start + open.trailing_zeros()
    after = first_edge + @edges[first].after_group
    loop {
      in_group = open & (u64.max_value() >> (64 - min(after - start, 64)))
      @each_edge_in(in_group, start, edge => is_wanted[@source_slot(edge, high)] = 1)
      start += 64
      if start >= after { break }
      open = @open_edges(drawing, start, after, high, limit)
    }

    ranked.push(Ranked {
      node: Node { cell: u32(cell), high },
      first_edge: u32(first),
      after_edge: u32(after),
      limit,
    })
  }
}

// Finds the least end that each of the cell's states has at any lower cost.
fn Grid.find_limits(edit self, finder: MoveFinder, cell: Cell, edit limits: [u8]) {
  limits.fill(vacant)
  for layer in 0..cell.layer {
    if @low_row(layer)[cell.low] == vacant { continue }
    cheaper = @cell(finder, layer, cell.low)
    ends = @row(cheaper)[..limits.size]
    for k in 0..limits.size { limits[k] = min(limits[k], ends[k]) }
  }
}

// Returns a number for each node of one cost, that sorts it by the first way to it. Its bits are
// the cost of that move as a count of layers, the source's rank, the fix, and the node's place in
// `peers`.
simd fn Grid.keys_of(self, peers: [Ranked], drawing: Drawing) -> List<u64> {
  simd.enable_gathers()
  var keys = List.filled(peers.size, u64(0))
  for place, ranked in peers {
    high = ranked.node.high
    var way = u64.max_value()
    for first in ranked.first_edge..ranked.after_edge by 64 {
      open = @open_edges(drawing, first, ranked.after_edge, high, ranked.limit)
      @each_edge_in(open, first, edge => {
        rank = drawing.numbers[@source_slot(edge, high)]
        way = min(way, (u64(rank) << fix_bits) | u64(edge.fix))
      })
    }

    layers = @cells[ranked.node.cell].layer - @cells[@edges[ranked.first_edge].source].layer
    keys[place] = (u64(layers) << layers_shift) | (way << place_bits) | u64(place)
  }

  keys
}

// Filling each node's steps from the back, by targets from the last, leaves them in order.
fn Grid.add_steps(self, edit drawing: Drawing, edit chart: Chart) {
  chart.firsts.clear()
  var count: u32 = 0
  for number, node in drawing.nodes {
    drawing.numbers[@slot(node)] = u32(number)
    count += u32(drawing.step_counts[@slot(node)])
    chart.firsts.push(count)
  }

  chart.firsts.push(count)
  chart.steps.truncate(count)
  chart.steps.reserve_exact(count - chart.steps.size)
  chart.steps.grow_to(count, Step { target: 0, fix: 0 })
  @fill_steps(drawing, edit chart.firsts, edit chart.steps)
}

simd fn Grid.fill_steps(self, drawing: Drawing, edit firsts: [u32], edit steps: [Step]) {
  simd.enable_gathers()
  for target, node in reverse drawing.nodes {
    Cell { first_edge, after_edge, .. } = @cells[node.cell]
    deadline = drawing.deadlines[@slot(node)]
    for first in first_edge..after_edge by 64 {
      @each_edge_in(@open_edges(drawing, first, after_edge, node.high, deadline), first, edge => {
        edit place = firsts[drawing.numbers[@source_slot(edge, node.high)]]
        place -= 1
        steps[place] = Step { target: u32(target), fix: edge.fix }
      })
    }
  }
}
