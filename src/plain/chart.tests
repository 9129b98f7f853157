// All of a line's cheapest repairs, as a graph that stays small even when they're too many to list.
import /src/lookalikes { Confusion, Fix }

pub data Step { source: Size, target: Size, fix: Fix }

// A repair is a route from node 0 to node `goal` whose fixes go from left to right. Every step is
// on such a route and leads to a higher node, and the steps are in order of their sources.
pub data Chart { cost: Int, goal: Size, steps: List<Step> }

pub data Repair { text: List<u8>, fixes: List<Fix> }

// A route from node 0 to `node`.
type Route {
  node: Size,
  text: List<u8>,  // The whole line, with the route's fixes made.
  end: Size,       // The offset in the scanned text at which its last fix ends.
  last_link: Size?,
}

// Routes share their earlier fixes, in one list of these.
type Link { fix: Fix, previous: Size? }

// Returns each different text once, in sorted order, or none if there are more than `limit`.
pub fn Chart.repairs(self, rows: [Confusion], scanned: [u8], limit: Size) -> List<Repair>? {
  // Many routes can give one text, as when any three of forty dots are removed. Another of them is
  // only followed if it ends earlier, since otherwise it can't go anywhere new.
  var earliest_end = Map<(Size, List<u8>), Size>()

  // Going depth first comes to the limit soon, however wide the chart is.
  var pending: List<Route> = [Route { node: 0, text: scanned, end: 0, last_link: none }]
  var finished = List<Route>(), links = List<Link>()
  while pending.pop() is some(route) {
    for step in @steps_from(route.node) {
      if step.fix.at < route.end { continue }
      row = rows[step.fix.row]
      end = step.fix.at + row.seen.size
      growth = route.text.size - scanned.size
      text = concat([route.text[..step.fix.at + growth], row.meant, scanned[end..]])

      key = (step.target, text)
      if earliest_end.get(key) is some(earlier) and earlier <= end { continue }
      is_new = earliest_end.put(key, end) is none

      next = Route { node: step.target, text, end, last_link: links.size }
      links.push(Link { fix: step.fix, previous: route.last_link })
      if next.node != @goal { pending.push(next) } else if is_new { finished.push(next) }
      if finished.size > limit { return none }
    }
  }

  finished.sort_with((a, b) => a.text < b.text)
  finished.map(route => Repair { text: route.text, fixes: route.fixes(links) })
}

fn Route.fixes(self, links: [Link]) -> List<Fix> {
  var fixes = List<Fix>(), link = @last_link
  while link is some(index) {
    fixes.push(links[index].fix)
    link = links[index].previous
  }

  fixes.reverse()
  fixes
}

fn Chart.steps_from(self, node: Size) -> [Step] {
  first = @steps.partition_point(step => step.source < node)
  @steps[first..@steps.partition_point(step => step.source <= node)]
}
