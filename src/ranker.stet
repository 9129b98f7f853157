// Lists a line's repairs in order of cost, going on past the cheapest.
//
// This is an A* search over the line's fixes, from left to right. A front grows backward from the
// target (see front.stet), and says what a route will cost to finish. For a route that it hasn't
// reached, it only says that this is more than any of its labels cost. It's kept about as large as
// the list of routes, so that the two meet half way.
import ./checksum { Checksum }
import ./front { Front }
import ./lookalikes { Fix, Lookalikes }
import ./moves { MoveFinder }
import ./repairs { Repairs }
import ./ring { State }
import ./runs { each_lane }

// Some fixes, and the checksum of the whole line with them made.
type Route {
  state: State,
  end: u32,  // The offset in the scanned text at which its last fix ends.
  cost: Int,
  parent: u32,  // The route without that fix.
  fix: u32,
}

// A route that's yet to be followed. No repair that begins with it costs less than `bound`.
type Pending { bound: Int, cost: Int, end: u32, route: u32 }

// Going deep first comes to a repair soon, however many share its cost.
fn is_before(a: Pending, b: Pending) -> Bool {
  (a.bound, b.cost, a.end, a.route) < (b.bound, a.cost, b.end, b.route)
}

// Its tables and lists are reused from line to line.
pub type Ranker {
  finder: MoveFinder,
  behind: Front,
  max_cost: Int = 0,
  routes: List<Route> = [],  // The first has no fixes.
  pending: Heap<Pending> = Heap(),
  followed: Map<List<u8>, List<Route>> = Map(),  // By the text that they give.
  spelled: Repairs = Repairs {},
}

pub fn Ranker.new(checksum: Checksum, lookalikes: Lookalikes) -> Ranker {
  finder = MoveFinder(checksum, lookalikes, skips_idle_rows: false)
  Ranker { finder, behind: Front(finder.ring, :backward) }
}

// Finds the texts that have the target for their checksum, within `max_cost`. It visits each once,
// with its least cost and fixes of that cost, and stops after the `count` cheapest.
pub fn Ranker.list(
  edit self,
  scanned: [u8],
  target: Int,
  max_cost: Int,
  count: Size,
  visit: fn(Int, [Fix]),
) {
  if not @finder.ring.method.is_state(target) { return }

  goal = @finder.ring.state_of(target)
  @restart(scanned, goal, max_cost)
  var left = count
  while left > 0 and @next_route() is some(index) {
    (route, fixes) = (@routes[index], @fixes_of(index))
    @spelled.clear()
    listed = @spelled.add(@finder.lookalikes.rows, scanned, fixes)

    // Many routes can give one text. Another is only of use if it's cheaper or ends earlier.
    edit alike = @followed.get_or_insert(@spelled.text_of(listed), [])
    if alike.any(other => other.cost <= route.cost and other.end <= route.end) { continue }
    if alike.is_empty() and route.state == goal {
      visit(route.cost, fixes)
      left -= 1
    }

    alike.push(route)
    @follow(index)
  }
}

fn Ranker.restart(edit self, scanned: [u8], goal: State, max_cost: Int) {
  @finder.begin(scanned)
  @finder.prepare(max_cost)
  @behind.restart(@finder, goal)
  @max_cost = max_cost
  @routes.clear()
  @pending.clear()
  @followed.clear()
  start = @finder.ring.state_of(@finder.checksum.of(scanned))
  @add(Route { state: start, end: 0, cost: 0, parent: 0, fix: 0 })
}

// Returns the least that a repair which begins with this route could cost, or none if that's too
// much.
fn Ranker.bound_of(self, route: Route) -> Int? {
  rest = @behind.least_cost(route.state, @finder.size - route.end) else @behind.next_cost
  if rest == front.exhausted or rest > @max_cost - route.cost { none } else { route.cost + rest }
}

fn Ranker.add(edit self, route: Route) {
  bound = @bound_of(route) else return
  index = u32(@routes.size)
  @pending.push(Pending { bound, cost: route.cost, end: route.end, route: index }, is_before)
  @routes.push(route)
}

// Takes the pending route with the lowest bound. The bounds rise as the front grows.
fn Ranker.next_route(edit self) -> u32? {
  while @behind.labels.size < @routes.size
      and @behind.next_cost != front.exhausted
      and @behind.next_cost < @max_cost {
    @behind.grow(@finder)
  }

  loop {
    next = try @pending.pop(is_before)
    bound = @bound_of(@routes[next.route]) else continue
    if bound == next.bound { return next.route }
    @pending.push(Pending { ..next, bound }, is_before)
  }
}

// Adds a route for each fix that can come after this one's last.
fn Ranker.follow(edit self, parent: u32) {
  (from, ring) = (@routes[parent], @finder.ring)
  for active in 0..@finder.active.size {
    group = @finder.active[active]
    cost = from.cost + @finder.groups[group].cost
    if cost > @max_cost { break }

    scaled = @finder.groups[group].run(:forward).scales.map(scale => ring.times(from.state, scale))
    for at in 0..@finder.groups[group].run(:forward).blocks.size {
      block = @finder.groups[group].run(:forward).blocks[at]
      states = block.results(ring, scaled)
      each_lane(block.lanes_where(from.end, _ => true), k => {
        @add(Route { state: states[k], end: block.ends[k], cost, parent, fix: block.fixes[k] })
      })
    }
  }
}

fn Ranker.fixes_of(self, route: u32) -> List<Fix> {
  var fixes = List<Fix>(), index = route
  while index != 0 {
    fixes.push(@finder.fixes[@routes[index].fix])
    index = @routes[index].parent
  }

  fixes.reverse()
  fixes
}
