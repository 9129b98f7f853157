// Lists the different texts that a chart's routes give.
import ./buffer { Buffer, Phrase, block, put_blocks, put_phrase }
import ./chart { Chart }
import ./lookalikes { Confusion, Fix }
import ./repairs { Listed, Repairs }
import ./text_hash { TextHash, TextHasher }
import ./text_order { Entry }

pub type Outcome =
  | listed
  | too_many
  | needs_numbering(through: Int)  // Which fixes to name depends on the order of this cost's nodes.

// A route from node 0 to `node`. Its text is the whole line, with its fixes made.
type Route {
  node: u32,
  end: u32,     // The offset in the scanned text at which its last fix ends.
  parent: u32,  // The route without that fix.
  fix: u32,
  key: u32,                  // A hash of its node and its text.
  is_outdone: Bool = false,  // A later route has its node and text, and ends earlier.
}

// A route that's yet to be followed, with what its parent's fixes come to.
type Pending { route: u32, hash: TextHash, parent_fixes: Size, parent_size: Size, parent_end: Size }

// Its lists are reused from line to line.
pub type Lister {
  rows: List<Confusion>,
  meant: List<Phrase>,
  hasher: TextHasher,
  scanned: List<u8> = [],    // With a block of room after it.
  routes: List<Route> = [],  // The first has no fixes.
  pending: List<Pending> = [],

  // A hash table of the route that ends earliest, for each node and text. A slot has the route in
  // as many bits as its own place takes, and the rest of the key above them. An empty one is 0.
  slots: List<u32> = [],

  // The route that's being followed: its fixes, and its text as far as they go.
  fixes: List<Fix> = [],
  prefix: Buffer = Buffer(),

  finished: List<Listed> = [],
  entries: List<Entry> = [],
  compared: Repairs = Repairs {},
}

pub fn Lister.new(rows: [Confusion]) -> Lister {
  Lister { rows, meant: rows.map(row => Phrase(row.meant)), hasher: TextHasher(rows) }
}

// Adds each different text to `repairs` once, and passes them to `visit` in sorted order. If there
// are more than `limit`, it adds none.
pub fn Lister.list(
  edit self,
  chart: Chart,
  scanned: [u8],
  limit: Size,
  edit repairs: Repairs,
  visit: fn(Listed),
) -> Outcome {
  // Most charts have one route, which needs no table and no sorting. Under a limit of 0, even one
  // text is too many.
  if chart.has_one_route() and limit > 0 {
    @fixes.clear()
    for step in chart.steps { @fixes.push(chart.fixes[step.fix]) }
    visit(repairs.add(@rows, scanned, @fixes))
    return :listed
  }

  least_texts = chart.least_texts(limit, @rows, scanned)
  if least_texts > limit { return :too_many }

  @restart(scanned, least_texts)
  outcome = @follow_routes(chart, limit, edit repairs)
  if outcome is not :listed {
    if @finished.first() is some(first) { repairs.remove_from(first) }
    return outcome
  }

  @entries.clear()
  for tag, repair in @finished {
    @entries.push(Entry {
      start: repair.text,
      size: u32(repair.text_end - repair.text),
      tag: u32(tag),
    })
  }

  text_order.sort(edit @entries, repairs.texts.padded())
  for entry in @entries { visit(@finished[entry.tag]) }
  :listed
}

fn Lister.restart(edit self, scanned: [u8], least_texts: Int) {
  @hasher.begin(scanned)
  @scanned.clear()
  @scanned.extend(scanned)
  @scanned.grow_by(block, 0)
  @routes.clear()
  @routes.push(Route { node: 0, end: 0, parent: 0, fix: 0, key: 0 })
  @slots.clear()
  @slots.grow_to(first_slot_count(least_texts), 0)
  @pending.clear()
  @fixes.clear()
  @prefix.clear()
  @finished.clear()
}

// The table's size is a power of two, and doubles when it's half full, which places every route
// again. This is the first that's 32 or more, and over 6.4 times the count of texts. So it has room
// for three routes to each text, counting the unfinished ones, and is still quick to clear.
inline fn first_slot_count(least_texts: Int) -> Size { 32 << u64(least_texts / 5).bit_width() }

inline fn Lister.line_size(self) -> Size { @scanned.size - block }

// Finds the first route to each text. Going depth first comes to the limit soon, however wide the
// chart is.
fn Lister.follow_routes(edit self, chart: Chart, limit: Size, edit repairs: Repairs) -> Outcome {
  var parent: u32 = 0, hash = TextHash {}
  loop {
    unsettled = @take_steps(chart, parent, hash, edit repairs)
    if unsettled is some(cost) { return :needs_numbering(cost) }
    if @finished.size > limit { return :too_many }

    var next = @pending.pop() else return :listed
    while @routes[next.route].is_outdone { next = @pending.pop() else return :listed }

    // Since its parent was followed, only longer routes through the parent have been.
    fix = chart.fixes[@routes[next.route].fix]
    @fixes.truncate(next.parent_fixes)
    @fixes.push(fix)
    @prefix.truncate(next.parent_size)
    kept = @scanned[next.parent_end..]
    (kept_size, meant) = (fix.at - next.parent_end, @meant[fix.row])
    @prefix.write(kept_size + meant.size, (edit room) => {
      put_phrase(edit room, put_blocks(edit room, 0, kept, kept_size), meant)
    })

    (parent, hash) = (next.route, next.hash)
  }
}

// Adds a route for each step that can follow the one that's being followed. It stops early if
// it needs the proper numbers of some nodes, and then returns their cost (see `unsettled_cost`).
inline fn Lister.take_steps(
  edit self,
  chart: Chart,
  parent: u32,
  parent_hash: TextHash,
  edit repairs: Repairs,
) -> Int? {
  from = @routes[parent]
  for step in chart.steps_from(from.node) {
    fix = chart.fixes[step.fix]
    if fix.at < from.end { continue }

    (hash, end) = @hasher.after(parent_hash, fix)
    route = Route { node: step.target, end, parent, fix: step.fix, key: hash.key_with(step.target) }

    // Many routes can give one text, as when any three of forty dots are removed. Another of them
    // is only followed if it ends earlier, since otherwise it can't go anywhere new.
    slot = @slot_of(chart, route)
    holder = @slots[slot] & @slot_mask()
    if holder != 0 {
      if @unsettled_cost(chart, @routes[holder], route) is some(cost) { return cost }
      if route.node == chart.goal or @routes[holder].end <= end { continue }
      @routes[holder].is_outdone = true
    }

    index = u32(@routes.size)
    @routes.push(route)
    @slots[slot] = (route.key & ~@slot_mask()) | index
    if @routes.size * 2 > @slots.size { @add_slots() }

    if route.node == chart.goal {
      @finish(from.end, fix, end, edit repairs)
    } else {
      @pending.push(Pending {
        route: index,
        hash,
        parent_fixes: @fixes.size,
        parent_size: @prefix.size,
        parent_end: from.end,
      })
    }
  }

  none
}

// Lists the route that's being followed, with one more fix.
fn Lister.finish(edit self, parent_end: Size, fix: Fix, end: Size, edit repairs: Repairs) {
  (text, fixes) = (repairs.texts.size, repairs.fixes.size)
  repairs.fixes.extend(@fixes)
  repairs.fixes.push(fix)
  meant = @meant[fix.row]
  repairs.texts.write(@prefix.size + meant.size + @line_size(), (edit room) => {
    var at = put_blocks(edit room, 0, @prefix.padded(), @prefix.size)
    at = put_blocks(edit room, at, @scanned[parent_end..], fix.at - parent_end)
    at = put_phrase(edit room, at, meant)
    put_blocks(edit room, at, @scanned[end..], @line_size() - end)
  })

  @finished.push(Listed {
    text,
    text_end: repairs.texts.size,
    fixes,
    fixes_end: repairs.fixes.size,
  })
}

inline fn Lister.slot_mask(self) -> u32 { u32(@slots.size - 1) }

// Returns the slot that has a route with this one's node and text, or else an empty one.
inline fn Lister.slot_of(edit self, chart: Chart, route: Route) -> Size {
  mask = @slot_mask()
  var slot = route.key & mask
  while @slots[slot] != 0 {
    if @slots[slot] ^ route.key <= mask and @is_same(chart, @routes[@slots[slot] & mask], route) {
      break
    }

    slot = (slot + 1) & mask
  }

  slot
}

fn Lister.is_same(edit self, chart: Chart, one: Route, other: Route) -> Bool {
  if one.key != other.key or one.node != other.node { return false }

  // Up to where they part, they're the same.
  var own = List<Fix>(), others = List<Fix>()
  _ = @parting(
    one,
    other,
    route => own.push(chart.fixes[route.fix]),
    route => others.push(chart.fixes[route.fix]),
  )
  own.reverse()
  others.reverse()
  @compared.clear()
  first = @compared.add(@rows, @scanned[..@line_size()], own)
  second = @compared.add(@rows, @scanned[..@line_size()], others)
  @compared.text_of(first) == @compared.text_of(second)
}

// Goes back along two routes to one node, visiting each as far as where they part. Returns their
// first steps apart.
inline fn Lister.parting(
  self,
  one: Route,
  other: Route,
  visit_one: fn(Route),
  visit_other: fn(Route),
) -> (Route, Route) {
  var a = one, b = other
  visit_one(a)
  visit_other(b)
  while a.parent != b.parent {
    if a.parent > b.parent {
      a = @routes[a.parent]
      visit_one(a)
    } else {
      b = @routes[b.parent]
      visit_other(b)
    }
  }

  (a, b)
}

// Takes two routes to one node. If they part by going to different nodes of equal cost, then only
// those nodes' numbers say which route comes first. This returns that cost, if the chart doesn't
// have their proper numbers.
fn Lister.unsettled_cost(self, chart: Chart, one: Route, other: Route) -> Int? {
  if chart.numbered_below == chart.cost { return none }

  (a, b) = @parting(one, other, _ => {}, _ => {})
  if a.node == b.node or @last_cost(chart, a) != @last_cost(chart, b) { return none }

  var cost = @last_cost(chart, a), earlier = a.parent
  while earlier != 0 {
    cost += @last_cost(chart, @routes[earlier])
    earlier = @routes[earlier].parent
  }

  if cost >= chart.numbered_below { cost } else { none }
}

fn Lister.last_cost(self, chart: Chart, route: Route) -> Int {
  @rows[chart.fixes[route.fix].row].cost
}

fn Lister.add_slots(edit self) {
  size = @slots.size * 2
  @slots.clear()
  @slots.grow_to(size, 0)
  mask = @slot_mask()
  for index, route in @routes {
    if index == 0 or route.is_outdone { continue }
    var slot = route.key & mask
    while @slots[slot] != 0 { slot = (slot + 1) & mask }
    @slots[slot] = (route.key & ~mask) | u32(index)
  }
}
