// All of a line's cheapest repairs, as a graph that stays small even when they're too many to list.
import ./lookalikes { Fix }

// `fix` is a place in the chart's `fixes`.
pub data Step { target: u32, fix: u32 }

// A node's steps are in order of their targets, and then from right to left. That decides which
// fixes are named, when several routes give one text.
pub inline fn Step.rank(self) -> u64 { (u64(@target) << 32) | u64(~@fix) }

// A repair is a route from node 0 to node `goal` whose fixes go from left to right. Every step is
// on such a route, and leads to a higher node.
pub data Chart {
  cost: Int = 0,
  goal: Size = 0,

  // Nodes are in order of their cost. Those of equal cost are in the order that a forward search
  // reaches them (see front.stet) if they cost less than this, and otherwise in any order.
  numbered_below: Int = 0,

  firsts: List<u32> = [],  // Where each node's steps begin, and where the last node's end.
  steps: List<Step> = [],
  fixes: List<Fix> = [],
}

pub inline fn Chart.steps_from(self, node: Size) -> [Step] {
  @steps[@firsts[node]..@firsts[node + 1]]
}
