// Draws the chart of the repairs that a Grid has found.
part of grid

import ./chart { Chart, Step }

// A chart with this many steps usually has to be printed, so it's numbered before anyone asks.
const steps_to_number_at_once = 8192

// A state at one cost: a high half of a cell. Its slot is `cell * lanes + high`.
type Node { cell: u32, high: u32 }

// A node whose place in the forward search's order is needed. That search first reaches it by an
// edge of the same group as `first_edge`, which is the first that does better than its cheaper
// ways.
type Ranked { node: Node, first_edge: u32, limit: u8, key: Int = 0 }

// These are reused from line to line, and most have an item for each slot.
type Drawing {
  // A node is on a route once it has a deadline: the first offset that's too late for its moves to
  // end at, if the route is to go on. The others have 0.
  deadlines: List<u8> = [],
  step_counts: List<u16> = [],
  numbers: List<u32> = [],
  nodes: List<Node> = [],  // Those of the chart, in order.
  ranked: List<Ranked> = [],
}

// Draws the repairs that the last search found. Numbering the nodes properly takes longer.
pub fn Grid.draw(edit self, finder: MoveFinder, must_number: Bool, edit chart: Chart) {
  var drawing = replace(edit @drawing, Drawing {})
  step_count = @mark_routes(edit drawing)
  is_numbered = must_number or step_count >= steps_to_number_at_once
  if is_numbered { @order_nodes(finder, edit drawing) } else { @list_nodes(edit drawing) }

  chart.cost = @costs[@cells[@goal_cell].layer]
  chart.numbered_below = if is_numbered { chart.cost } else { 0 }
  chart.goal = drawing.nodes.size - 1
  chart.fixes.clear()
  chart.fixes.extend(finder.fixes)
  @add_steps(edit drawing, edit chart)
  @drawing = drawing
}

inline fn Grid.slot(self, node: Node) -> Size { Int(node.cell) * @lanes + Int(node.high) }

inline fn Grid.edges_into(self, cell: Size) -> [Edge] {
  @edges[@cells[cell].first_edge..@cells[cell].after_edge]
}

inline fn Grid.source_slot(self, edge: Edge, high: u32) -> Size {
  turned = Int(high) + Int(edge.turn)
  Int(edge.source) * @lanes + turned - Int(turned >= @modulus) * @modulus
}

// Whether the edge's move can be made from the state that it needs.
inline fn Grid.is_open(self, edge: Edge, high: u32) -> Bool {
  @rows[Int(edge.source) * 2 * @lanes + Int(edge.turn) + Int(high)] <= edge.at
}

// Works back from the goal, giving each node its deadline and counting its steps. Returns their
// sum.
simd fn Grid.mark_routes(self, edit drawing: Drawing) -> Int {
  slots = (@goal_cell + 1) * @lanes
  drawing.deadlines.clear()
  drawing.deadlines.grow_to(slots, 0)
  drawing.step_counts.clear()
  drawing.step_counts.grow_to(slots, 0)
  drawing.numbers.grow_to(slots, 0)
  drawing.deadlines[@goal_cell * @lanes + @goal_high] = vacant

  var repeated = List.filled(2 * @lanes, u8(0)), step_count = 0
  for cell in reverse 0..=@goal_cell {
    own = drawing.deadlines.chunk(cell, @lanes)[..@modulus]
    if own.all(deadline => deadline == 0) { continue }
    step_count += drawing.step_counts.chunk(cell, @lanes)[..@modulus].sum(count => Int(count))
    repeated[..@modulus].copy_from(own)
    repeat_row(edit repeated, @modulus)
    for edge in @edges_into(cell) {
      mark_sources(
        edit drawing.deadlines.chunk(edge.source, @lanes),
        edit drawing.step_counts.chunk(edge.source, @lanes),
        @row(edge.source)[..@lanes],
        repeated[@modulus - Int(edge.turn)..][..@lanes],
        edge,
      )
    }
  }

  step_count
}

inline fn mark_sources(
  edit deadlines: [u8],
  edit counts: [u16],
  ends: [u8],
  later: [u8],
  edge: Edge,
) {
  (at, end, deadline) = (edge.at, edge.end, edge.at + 1)
  for first in 0..ends.size / block {
    edit deadline_block = deadlines.chunk(first, block)
    edit count_block = counts.chunk(first, block)
    (end_block, later_block) = (ends.chunk(first, block), later.chunk(first, block))
    var is_step = [u8(0); block]
    for k in 0..block {
      is_step[k] = if (end_block[k] <= at) & (end < later_block[k]) { 255 } else { 0 }
    }

    for k in 0..block {
      deadline_block[k] = max(deadline_block[k], is_step[k] & deadline)
    }

    // There are fewer fixes than 2^16.
    for k in 0..block { count_block[k] +%= u16(is_step[k] & 1) }
  }
}

// Lists the chart's nodes in order of cost.
fn Grid.list_nodes(self, edit drawing: Drawing) {
  drawing.nodes.clear()
  for cell in @cells[..@goal_cell + 1].sorted_indexes((a, b) => a.layer < b.layer) {
    each_nonzero(drawing.deadlines.chunk(cell, @lanes), @modulus, high => {
      drawing.nodes.push(Node { cell: u32(cell), high: u32(high) })
    })
  }
}

inline fn each_nonzero(row: [u8], size: Size, visit: fn(Size)) {
  for first in 0..size by 8 {
    if row.load_le64(first) == 0 { continue }
    for lane in first..min(first + 8, size) {
      if row[lane] != 0 { visit(lane) }
    }
  }
}

// Lists the chart's nodes in the order that a forward search would reach them (see front.stet).
fn Grid.order_nodes(edit self, finder: MoveFinder, edit drawing: Drawing) {
  @find_ranked(finder, edit drawing)
  drawing.ranked.sort_by_int(ranked => @cells[ranked.node.cell].layer)
  drawing.nodes.clear()
  start = Node { cell: 0, high: u32(@row(0).find(0) else panic("the first cell has the start")) }
  drawing.nodes.push(start)
  drawing.numbers[@slot(start)] = 0

  var first: Size = 0
  while first < drawing.ranked.size {
    layer = @cells[drawing.ranked[first].node.cell].layer
    size = drawing.ranked[first..].partition_point(each => @cells[each.node.cell].layer == layer)
    edit peers = drawing.ranked[first..][..size]
    for edit ranked in peers { ranked.key = @key_of(ranked, drawing.numbers) }
    peers.sort_by_int(ranked => ranked.key)
    for rank, ranked in peers {
      slot = @slot(ranked.node)
      drawing.numbers[slot] = u32(rank)
      if drawing.deadlines[slot] != 0 { drawing.nodes.push(ranked.node) }
    }

    first += size
  }

  drawing.nodes.push(Node { cell: u32(@goal_cell), high: u32(@goal_high) })
}

// A node's place depends on those of the nodes that it may first be reached from, even if they
// aren't in the chart. This finds them all.
fn Grid.find_ranked(edit self, finder: MoveFinder, edit drawing: Drawing) {
  drawing.ranked.clear()
  var is_wanted = copy drawing.deadlines, highs = List<u32>(), limits = List.filled(@lanes, u8(0))
  for cell in reverse 1..@goal_cell {
    highs.clear()
    each_nonzero(is_wanted.chunk(cell, @lanes), @modulus, high => highs.push(u32(high)))
    if highs.is_empty() { continue }

    @find_limits(finder, @cells[cell], edit limits)
    edges = @edges_into(cell)
    for high in highs {
      limit = limits[high]
      first = edges.find_where(edge => @is_open(edge, high) & (edge.end < limit))
        else panic("a node does better than its cheaper ways")
      for edge in edges[first..] {
        if edge.group != edges[first].group or edge.at >= limit { break }
        is_wanted[@source_slot(edge, high)] |= u8(@is_open(edge, high) & (edge.end < limit))
      }

      drawing.ranked.push(Ranked {
        node: Node { cell: u32(cell), high },
        first_edge: u32(first),
        limit,
      })
    }
  }
}

// Finds the least end that each of the cell's states has at any lower cost.
fn Grid.find_limits(edit self, finder: MoveFinder, cell: Cell, edit limits: [u8]) {
  limits.fill(vacant)
  for layer in 0..cell.layer {
    if @low_row(layer)[cell.low] == vacant { continue }
    cheaper = @cell(finder, layer, cell.low)
    ends = @row(cheaper)[..limits.size]
    for k in 0..limits.size { limits[k] = min(limits[k], ends[k]) }
  }
}

// Returns the group, the source's rank and the fix of the first way to a node, as one number.
inline fn Grid.key_of(self, ranked: Ranked, ranks: [u32]) -> Int {
  edges = @edges_into(ranked.node.cell)[ranked.first_edge..]
  high = ranked.node.high
  var least = Int.max_value()
  for edge in edges {
    if edge.group != edges[0].group or edge.at >= ranked.limit { break }
    is_closed = not (@is_open(edge, high) & (edge.end < ranked.limit))
    way = (Int(is_closed) << 60) | (Int(ranks[@source_slot(edge, high)]) << 16) | Int(edge.fix)
    least = min(least, way)
  }

  (Int(edges[0].group) << 40) | least
}

// Filling each node's steps from the back, by targets from the last, leaves them in order.
fn Grid.add_steps(self, edit drawing: Drawing, edit chart: Chart) {
  chart.firsts.clear()
  var count: u32 = 0
  for number, node in drawing.nodes {
    drawing.numbers[@slot(node)] = u32(number)
    count += u32(drawing.step_counts[@slot(node)])
    chart.firsts.push(count)
  }

  chart.firsts.push(count)
  chart.steps.truncate(count)
  chart.steps.grow_to(count, Step { target: 0, fix: 0 })
  var taken = List<u32>()
  for target, node in reverse drawing.nodes {
    edges = @edges_into(node.cell)
    deadline = drawing.deadlines[@slot(node)]
    taken.grow_to(edges.size, 0)

    // There's no telling which edges are steps, so they're picked out with no branch.
    var size: Size = 0
    for index, edge in edges {
      taken[size] = u32(index)
      size += Int(@is_open(edge, node.high) & (edge.end < deadline))
    }

    for index in taken[..size] {
      edge = edges[index]
      edit first = chart.firsts[drawing.numbers[@source_slot(edge, node.high)]]
      first -= 1
      chart.steps[first] = Step { target: u32(target), fix: edge.fix }
    }
  }
}
