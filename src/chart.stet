// All of a line's cheapest repairs, as a graph that stays small even when they're too many to list.
import ./lookalikes { Confusion, Fix }

// `fix` is a place in the chart's `fixes`.
pub data Step { target: u32, fix: u32 }

// A node's steps are in order of their targets, and then from right to left. That decides which
// fixes are named, when several routes give one text.
pub inline fn Step.rank(self) -> u64 { (u64(@target) << 32) | u64(~@fix) }

// A repair is a route from node 0 to node `goal` whose fixes go from left to right. Every step is
// on such a route, and leads to a higher node.
pub data Chart {
  cost: Int = 0,
  goal: Size = 0,

  // Nodes are in order of their cost. Those of equal cost are in the order that a forward search
  // reaches them (see front.stet) if they cost less than this, and otherwise in any order.
  numbered_below: Int = 0,

  firsts: List<u32> = [],  // Where each node's steps begin, and where the last node's end.
  steps: List<Step> = [],
  fixes: List<Fix> = [],
}

pub inline fn Chart.steps_from(self, node: Size) -> [Step] {
  @steps[@firsts[node]..@firsts[node + 1]]
}

// Returns true if it can show, without listing them, that the routes give over `limit` texts.
//
// At each node and offset, a route either keeps the scanned byte or takes a step. This counts only
// one choice for each byte that could come out next, so the routes that it counts all give
// different texts. Those that it leaves out nearly all repeat one of them.
pub fn Chart.surely_has_over(self, limit: Size, rows: [Confusion], scanned: [u8]) -> Bool {
  if @steps.size < u64(limit).bit_width() { return false }

  // For each node from the goal back, and each offset: how many ways there are to go on from there.
  width = scanned.size + 1
  var ways = List.filled(width, 1), next_bytes = List.filled(width, u64(0))
  for node in reverse 0..@goal {
    if ways.size > 64 * @steps.size { return false }  // On a long line, listing is quicker.

    first = ways.size
    ways.grow_by(width, 0)
    for at, byte in scanned { next_bytes[at] = bit_for(byte) }
    next_bytes[scanned.size] = 0
    for step in @steps_from(node) {
      fix = @fixes[step.fix]
      row = rows[fix.row]
      var end = fix.at + row.seen.size

      // A removal counts only with the byte after it kept.
      byte = row.meant.get(0) else scanned.get(end) else continue
      end += Int(row.meant.is_empty())
      if next_bytes[fix.at] & bit_for(byte) != 0 { continue }
      next_bytes[fix.at] |= bit_for(byte)
      ways[first + fix.at] += ways[(@goal - step.target) * width + end]
    }

    for at in reverse 0..scanned.size { ways[first + at] += ways[first + at + 1] }

    // Some route comes to this node in time for all of its steps.
    if ways[first] > limit { return true }
  }

  false
}

// Bytes that share a bit are taken to be the same, which can only lower the count.
inline fn bit_for(byte: u8) -> u64 { u64(1) << (byte % 64) }
