// All of a line's cheapest repairs, as a graph that stays small even when they're too many to list.
import ./lookalikes { Confusion, Fix }

// `fix` is a place in the chart's `fixes`.
pub data Step { target: u32, fix: u32 }

// A node's steps are in order of their targets, and then from right to left. That decides which
// fixes are named, when several routes give one text.
pub inline fn Step.rank(self) -> u64 { (u64(@target) << 32) | u64(~@fix) }

// A repair is a route from node 0 to node `goal` whose fixes go from left to right. Every step is
// on such a route, and leads to a higher node.
pub data Chart {
  cost: Int = 0,
  goal: Size = 0,
  firsts: List<u32> = [],  // Where each node's steps begin, and where the last node's end.
  steps: List<Step> = [],
  fixes: List<Fix> = [],
}

pub data Repair { text: List<u8>, fixes: List<Fix> }

// A route from node 0 to `node`.
type Route {
  node: Size,
  text: List<u8>,  // The whole line, with the route's fixes made.
  end: Size,       // The offset in the scanned text at which its last fix ends.
  last_link: Size?,
}

// Routes share their earlier fixes, in one list of these.
type Link { fix: Fix, previous: Size? }

// Returns each different text once, in sorted order, or none if there are more than `limit`.
pub fn Chart.repairs(self, rows: [Confusion], scanned: [u8], limit: Size) -> List<Repair>? {
  // Many routes can give one text, as when any three of forty dots are removed. Another of them is
  // only followed if it ends earlier, since otherwise it can't go anywhere new.
  var earliest_end = Map<(Size, List<u8>), Size>()

  // Going depth first comes to the limit soon, however wide the chart is.
  var pending: List<Route> = [Route { node: 0, text: scanned, end: 0, last_link: none }]
  var finished = List<Route>(), links = List<Link>()
  while pending.pop() is some(route) {
    for step in @steps_from(route.node) {
      fix = @fixes[step.fix]
      if fix.at < route.end { continue }
      row = rows[fix.row]
      end = fix.at + row.seen.size
      growth = route.text.size - scanned.size
      text = concat([route.text[..fix.at + growth], row.meant, scanned[end..]])

      key = (Size(step.target), text)
      if earliest_end.get(key) is some(earlier) and earlier <= end { continue }
      is_new = earliest_end.put(key, end) is none

      next = Route { node: step.target, text, end, last_link: links.size }
      links.push(Link { fix, previous: route.last_link })
      if next.node != @goal { pending.push(next) } else if is_new { finished.push(next) }
      if finished.size > limit { return none }
    }
  }

  finished.sort_with((a, b) => a.text < b.text)
  finished.map(route => Repair { text: route.text, fixes: route.fixes(links) })
}

fn Route.fixes(self, links: [Link]) -> List<Fix> {
  var fixes = List<Fix>(), link = @last_link
  while link is some(index) {
    fixes.push(links[index].fix)
    link = links[index].previous
  }

  fixes.reverse()
  fixes
}

pub inline fn Chart.steps_from(self, node: Size) -> [Step] {
  @steps[@firsts[node]..@firsts[node + 1]]
}
