// All of a line's cheapest repairs, as a graph that stays small even when they're too many to list.
import ./lookalikes { Confusion, Fix }

// `fix` is a place in the chart's `fixes`.
pub data Step { target: u32, fix: u32 }

// A node's steps are in order of their targets, and then from right to left. That decides which
// fixes are named, when several routes give one text.
pub inline fn Step.rank(self) -> u64 { (u64(@target) << 32) | u64(~@fix) }

// A repair is a route from node 0 to node `goal` whose fixes go from left to right. Every step is
// on such a route, and leads to a higher node.
pub data Chart {
  cost: Int = 0,
  goal: Size = 0,

  // Nodes are in order of their cost. Those of equal cost are in the order that a forward search
  // reaches them (see front.stet) if they cost less than this, and otherwise in any order.
  numbered_below: Int = 0,

  firsts: List<u32> = [],  // Where each node's steps begin, and where the last node's end.
  steps: List<Step> = [],
  fixes: List<Fix> = [],
}

pub inline fn Chart.steps_from(self, node: Size) -> [Step] {
  @steps[@firsts[node]..@firsts[node + 1]]
}

// Every node but the goal has a step. If none has two, the steps in order are the only route.
pub inline fn Chart.has_one_route(self) -> Bool { @steps.size == @goal }

// Counts stop here, so that one for each of 64 bits can be added up in a u32.
const max_ways = 1 << 24

// What a fix does to the count of texts: it puts out the byte that has this bit, and goes on from
// offset `next`. One with no bit isn't counted.
type Choice { at: Size, next: Size, bit: u64 }

// Returns a number that the routes' different texts aren't fewer than, without listing them. It's
// usually exact, but stops growing once it's over `limit`.
//
// At each node and offset, a route either keeps the scanned byte or takes a step. This counts only
// one choice for each byte that could come out next, so the routes that it counts all give
// different texts. Those that it leaves out nearly all repeat one of them.
pub fn Chart.least_texts(self, limit: Size, rows: [Confusion], scanned: [u8]) -> Int {
  // A route is a set of steps, so n steps give at most 2^n texts. If that can't be over the limit,
  // counting them would save nothing, and there's always one.
  if @steps.size < u64(limit).bit_width() { return 1 }

  choices = @fixes.map(fix => choice_of(fix, rows[fix.row], scanned))
  var kept_bits = scanned.map(bit_for)
  kept_bits.push(0)

  // For each node from the goal back, and each offset: how many ways there are to go on from there.
  width = kept_bits.size
  var ways = List.filled(width, u32(1)), taken_bits = copy kept_bits, most = 1
  for node in reverse 0..@goal {
    // On a long line with few steps, listing is quicker.
    if most > limit or ways.size > 64 * @steps.size { break }

    first = ways.size
    ways.grow_by(width, 0)
    taken_bits.copy_from(kept_bits)
    count_ways(
      edit ways[first..],
      ways[..first],
      edit taken_bits,
      @steps_from(node),
      choices,
      @goal,
    )

    // Some route comes to this node in time for all of its steps.
    most = max(most, ways[first])
  }

  most
}

fn count_ways(
  edit ways: [u32],
  later: [u32],
  edit taken_bits: [u64],
  steps: [Step],
  choices: [Choice],
  goal: Size,
) {
  for step in steps {
    choice = choices[step.fix]
    is_new = choice.bit & ~taken_bits[choice.at] != 0
    taken_bits[choice.at] |= choice.bit
    ways[choice.at] += later[(goal - step.target) * ways.size + choice.next] * u32(is_new)
  }

  var sum = 0
  for at in reverse 0..ways.size {
    sum += ways[at]
    ways[at] = u32(min(sum, max_ways))
  }
}

fn choice_of(fix: Fix, row: Confusion, scanned: [u8]) -> Choice {
  end = fix.at + row.seen.size
  if row.meant.get(0) is some(byte) { return Choice { at: fix.at, next: end, bit: bit_for(byte) } }

  // A removal counts only with the byte after it kept.
  byte = scanned.get(end) else return Choice { at: fix.at, next: end, bit: 0 }
  Choice { at: fix.at, next: end + 1, bit: bit_for(byte) }
}

// Bytes that share a bit are taken to be the same, which can only lower the count.
inline fn bit_for(byte: u8) -> u64 { u64(1) << (byte % 64) }
