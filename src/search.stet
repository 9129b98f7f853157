// Finds a line's cheapest repairs, by dynamic programming over the states of its checksum.
//
// A state is the checksum of the whole line with some fixes made, so text that needs no fix costs
// no work (see moves.stet). One front of states grows forward from the scan, in order of cost (see
// front.stet), and another backward from the target. Every repair has one move that crosses from
// the first to the second.
import ./chart { Chart }
import ./checksum { Checksum }
import ./front { Front, Layer, exhausted }
import ./lookalikes { Lookalikes }
import ./moves { Group, MoveFinder }
import ./ring { State }
import ./tracer { Crossing, Tracer }

// Its tables are costly to set up, so one Searcher is reused for every line.
pub type Searcher {
  finder: MoveFinder,
  ahead: Front,
  behind: Front,
  least: Int = 0,  // The cost of the repairs that the crossings are in.
  crossings: List<Crossing> = [],
  tracer: Tracer = Tracer(),
}

pub fn Searcher.new(checksum: Checksum, lookalikes: Lookalikes) -> Searcher {
  finder = MoveFinder(checksum, lookalikes)
  Searcher { finder, ahead: Front(finder.ring, :forward), behind: Front(finder.ring, :backward) }
}

// Fills the chart with all of the cheapest ways to turn the text's `actual` checksum into the
// target. Returns false if there's no way within `max_cost`.
pub fn Searcher.cheapest(
  edit self,
  scanned: [u8],
  actual: Int,
  target: Int,
  max_cost: Int?,
  edit chart: Chart,
) -> Bool {
  require actual != target

  if not @finder.ring.method.is_state(target) { return false }

  @finder.begin(scanned)
  (start, goal) = (@finder.ring.state_of(actual), @finder.ring.state_of(target))
  if not @connect(start, goal, max_cost else exhausted) { return false }
  chart.cost = @least
  @tracer.draw(@finder, @ahead, @behind, @crossings, edit chart)
  true
}

// Grows the fronts until they meet, and returns whether they did.
fn Searcher.connect(edit self, start: State, goal: State, max_cost: Int) -> Bool {
  @ahead.restart(@finder, start)
  @behind.restart(@finder, goal)
  @crossings.clear()
  loop {
    if @ahead.next_cost == exhausted or @behind.next_cost == exhausted { return false }

    // In a repair that costs this or less, what follows the crossing is within the front behind.
    bound = min(@ahead.next_cost + @behind.next_cost - 1, max_cost)
    @finder.prepare(bound)
    @find_crossings(bound)
    if not @crossings.is_empty() { return true }
    if bound == max_cost { return false }

    @ahead.grow(@finder)
  }
}

// Keeps the crossings of the cheapest repairs that cost at most `bound`.
fn Searcher.find_crossings(edit self, bound: Int) {
  @least = bound
  for index in @finder.active {
    group = @finder.groups[index]
    if group.cost > @least { break }
    @ahead.each_meeting(@behind.labels[0], group.run(:backward), @finder.size, (move, label) => {
      cost = @ahead.cost_of(label) + group.cost
      if cost < @least {
        @least = cost
        @crossings.clear()
      }

      if cost == @least {
        @crossings.push(Crossing {
          ahead: label,
          behind: 0,
          fix: move.fix,
          at: @finder.size - move.end,
          end: @finder.size - move.start,
        })
      }
    })
  }
}
