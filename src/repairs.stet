// Lists the different texts that a chart's routes give.
import ./chart { Chart }
import ./lookalikes { Confusion, Fix }

// Where a repair's text and fixes are in a `Repairs`.
pub data Listed { text: Size, text_end: Size, fixes: Size, fixes_end: Size }

// All of a page's possible repairs, end to end. There can be tens of thousands.
pub type Repairs { texts: List<u8> = [], fixes: List<Fix> = [] }

pub fn Repairs.new() -> Repairs { Repairs {} }

pub inline fn Repairs.text_of(self, repair: Listed) -> [u8] { @texts[repair.text..repair.text_end] }

pub inline fn Repairs.fixes_of(self, repair: Listed) -> [Fix] {
  @fixes[repair.fixes..repair.fixes_end]
}

pub fn Repairs.clear(edit self) {
  @texts.clear()
  @fixes.clear()
}

// A route from node 0 to `node`. Its text is the whole line, with its fixes made.
type Route {
  text: Size,
  size: u32,
  hash: u32,  // Of its node and its text.
  node: u32,
  end: u32,     // The offset in the scanned text at which its last fix ends.
  parent: u32,  // The route without that fix.
  fix: u32,
}

// Texts are copied in whole blocks of this size, and read in whole words, so there's this much room
// after the last.
const block = 32

const first_slots = 32

pub type Outcome =
  | listed
  | too_many
  // Which fixes to name depends on the order of nodes of this cost.
  | needs_numbering(through: Int)

// Its lists are reused from line to line.
pub type Lister {
  routes: List<Route> = [],  // The first has no fixes.
  texts: List<u8> = [],      // Each is followed by zeros, up to a whole number of words.
  used: Size = 0,
  slots: List<u32> = [],  // A hash table of the route that ends earliest, for each node and text.
  pending: List<u32> = [],
  finished: List<u32> = [],
}

pub fn Lister.new() -> Lister { Lister {} }

// Adds each different text to `repairs` once, in sorted order, and passes it to `visit`. If there
// are more than `limit`, it adds none.
pub fn Lister.list(
  edit self,
  chart: Chart,
  rows: [Confusion],
  scanned: [u8],
  limit: Size,
  edit repairs: Repairs,
  visit: fn(Listed),
) -> Outcome {
  if chart.steps.size == chart.goal and limit > 0 {
    visit(repairs.add_only_route(chart, rows, scanned))
    return :listed
  }

  if chart.least_texts(limit, rows, scanned) > limit { return :too_many }

  outcome = @follow_routes(chart, rows, scanned, limit)
  if outcome is not :listed { return outcome }

  sort_by_text(edit @finished, @routes, @texts)
  for index in @finished {
    (text, fixes) = (repairs.texts.size, repairs.fixes.size)
    repairs.texts.extend(@text_of(@routes[index]))
    var part = index
    while part != 0 {
      repairs.fixes.push(chart.fixes[@routes[part].fix])
      part = @routes[part].parent
    }

    repairs.fixes[fixes..].reverse()
    visit(Listed { text, text_end: repairs.texts.size, fixes, fixes_end: repairs.fixes.size })
  }

  :listed
}

fn sort_by_text(edit indexes: [u32], routes: [Route], texts: [u8]) {
  indexes.sort_by(index => texts[routes[index].text..][..routes[index].size])
}

fn Repairs.add_only_route(edit self, chart: Chart, rows: [Confusion], scanned: [u8]) -> Listed {
  (text, fixes) = (@texts.size, @fixes.size)
  var done: Size = 0
  for step in chart.steps {
    fix = chart.fixes[step.fix]
    @fixes.push(fix)
    @texts.extend(scanned[done..fix.at])
    @texts.extend(rows[fix.row].meant)
    done = fix.at + rows[fix.row].seen.size
  }

  @texts.extend(scanned[done..])
  Listed { text, text_end: @texts.size, fixes, fixes_end: @fixes.size }
}

inline fn Lister.text_of(self, route: Route) -> [u8] { @texts[route.text..][..route.size] }

// Finds the first route to each text. Going depth first comes to the limit soon, however wide the
// chart is.
fn Lister.follow_routes(
  edit self,
  chart: Chart,
  rows: [Confusion],
  scanned: [u8],
  limit: Size,
) -> Outcome {
  @restart(scanned)
  while @pending.pop() is some(parent) {
    from = @routes[parent]
    for step in chart.steps_from(from.node) {
      fix = chart.fixes[step.fix]
      if fix.at < from.end { continue }

      end = fix.at + rows[fix.row].seen.size
      size = @write_text(from, from.size + fix.at - scanned.size, rows[fix.row].meant, end)
      hash = @hash_of_new_text(size, step.target)
      route = Route {
        text: @used,
        size: u32(size),
        hash,
        node: step.target,
        end: u32(end),
        parent,
        fix: step.fix,
      }

      // Many routes can give one text, as when any three of forty dots are removed. Another of them
      // is only followed if it ends earlier, since otherwise it can't go anywhere new.
      slot = @slot_of(route)
      holder = @slots[slot]
      if holder != 0 and chart.numbered_below < chart.cost {
        cost = @cost_where_tied(chart, rows, @routes[holder], route) else 0
        if cost >= chart.numbered_below { return :needs_numbering(cost) }
      }

      if holder != 0 and (route.node == chart.goal or @routes[holder].end <= end) { continue }

      index = @keep(route, slot)
      if route.node != chart.goal { @pending.push(index) } else { @finished.push(index) }
      if @finished.size > limit { return :too_many }
    }
  }

  :listed
}

// Takes two routes to one node. If they part by going to different nodes of equal cost, then only
// those nodes' numbers say which route comes first, and this returns that cost.
fn Lister.cost_where_tied(self, chart: Chart, rows: [Confusion], one: Route, other: Route) -> Int? {
  var a = one, b = other
  while a.parent != b.parent {
    if a.parent > b.parent { a = @routes[a.parent] } else { b = @routes[b.parent] }
  }

  if a.node == b.node { return none }

  var cost: Int = rows[chart.fixes[a.fix].row].cost
  if cost != rows[chart.fixes[b.fix].row].cost { return none }
  while a.parent != 0 {
    a = @routes[a.parent]
    cost += rows[chart.fixes[a.fix].row].cost
  }

  cost
}

fn Lister.restart(edit self, scanned: [u8]) {
  @used = scanned.size
  @texts.grow_to(scanned.size + block, 0)
  @texts[..scanned.size].copy_from(scanned)
  @routes.clear()
  @routes.push(Route {
    text: 0,
    size: u32(scanned.size),
    hash: 0,
    node: 0,
    end: 0,
    parent: 0,
    fix: 0,
  })

  @slots.clear()
  @slots.grow_to(first_slots, 0)
  @pending.clear()
  @pending.push(0)
  @finished.clear()
}

// Writes `kept` bytes of a route's text, then `meant`, and then the scanned text from `rest` on.
// That goes after the used texts. Returns its size.
inline fn Lister.write_text(edit self, from: Route, kept: Int, meant: [u8], rest: Int) -> Size {
  rest_size = @routes[0].size - rest
  size = kept + meant.size + rest_size
  to = @used
  if @texts.size < to + size + block { @texts.grow_by(size + 64 * block, 0) }

  edit texts = @texts[..]
  copy_blocks(edit texts, from.text, to, kept)
  for i, byte in meant { texts[to + kept + i] = byte }
  copy_blocks(edit texts, rest, to + kept + meant.size, rest_size)
  texts.store_le64(to + size, 0)
  size
}

inline fn copy_blocks(edit bytes: [u8], from: Int, to: Int, size: Int) {
  bytes.copy32(from, to)
  for at in block..size by block { bytes.copy32(from + at, to + at) }
}

inline fn Lister.hash_of_new_text(self, size: Size, node: u32) -> u32 {
  var hash = u64(node)
  for at in @used..@used + size by 8 {
    hash = (hash.rotate_left(23) ^ @texts.load_le64(at)) *% 0x9E37_79B9_7F4A_7C15
  }

  u32(((hash ^ (hash >> 32)) *% 0x9E37_79B9_7F4A_7C15) >> 32)
}

// Returns the slot that has a route with this one's node and text, or else an empty one.
inline fn Lister.slot_of(self, route: Route) -> Size {
  mask = @slots.size - 1
  var slot = Int(route.hash) & mask
  while @slots[slot] != 0 {
    held = @routes[@slots[slot]]
    if held.hash == route.hash and held.node == route.node and @text_of(held) == @text_of(route) {
      break
    }

    slot = (slot + 1) & mask
  }

  slot
}

inline fn Lister.keep(edit self, route: Route, slot: Size) -> u32 {
  index = u32(@routes.size)
  @routes.push(route)
  @slots[slot] = index
  @used += (route.size + 8) / 8 * 8
  if @routes.size * 4 > @slots.size { @add_slots() }
  index
}

fn Lister.add_slots(edit self) {
  size = @slots.size * 4
  @slots.clear()
  @slots.grow_to(size, 0)
  for index in 1..@routes.size { @slots[@slot_of(@routes[index])] = u32(index) }
}
