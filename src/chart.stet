// All of a line's cheapest repairs, as a graph that stays small even when they're too many to list.
import ./lookalikes { Confusion, Fix }

pub data Step { source: Size, target: Size, fix: Fix }

// A repair is a route from node 0 to node `goal` whose fixes go from left to right. Every step is
// on such a route and leads to a higher node, and the steps are in order of their targets.
pub data Chart { cost: Int, goal: Size, steps: List<Step> }

pub data Repair { text: List<u8>, fixes: List<Fix> }

// A route from node 0, and the offset in the scanned text at which its last fix ends.
type Route { fixes: List<Fix>, end: Size }

// Returns each different text once, in sorted order, or none if there are more than `limit`.
pub fn Chart.repairs(self, rows: [Confusion], scanned: [u8], limit: Size) -> List<Repair>? {
  // Many routes can give one text, as when any three of forty dots are removed. So each node keeps
  // one route for each text: the one that ends first, since it can go on wherever the others can.
  var routes = List.filled_by(@goal + 1, _ => Map<List<u8>, Route>())
  routes[0].put(scanned, Route { fixes: [], end: 0 })

  var steps_left = List.filled(@goal + 1, 0)
  for step in @steps { steps_left[step.source] += 1 }

  for steps in @steps.chunks_by(step => step.target) {
    var arrived = Map<List<u8>, Route>()
    for step in steps {
      end = step.fix.at + rows[step.fix.row].seen.size
      for _, route in routes[step.source] {
        if route.end > step.fix.at { continue }
        fixes = route.fixes + [step.fix]
        text = lookalikes.apply(rows, scanned, fixes) else panic("a chart has only listed fixes")
        if arrived.get(text) is some(other) and other.end <= end { continue }
        arrived.put(text, Route { fixes, end })
      }

      // All of a node's texts can be finished in the same way, so the goal has at least as many.
      if arrived.size > limit { return none }

      // Keeping every node's routes can take a gigabyte, for a line that needs dozens of fixes.
      steps_left[step.source] -= 1
      if steps_left[step.source] == 0 { routes[step.source] = Map() }
    }

    routes[steps[0].target] = arrived
  }

  var repairs = routes[@goal].map((text, route) => Repair { text, fixes: route.fixes })
  repairs.sort_with((a, b) => a.text < b.text)
  repairs
}
