// Finds a line's cheapest repairs, by dynamic programming over the states of its checksum.
//
// A state is the checksum of the whole line with some fixes made, so text that needs no fix costs
// no work (see moves.stet). One front of states grows forward from the scan, in order of cost (see
// front.stet), and another backward from the target. Every repair has one move that crosses from
// the first to the second. Each front only has to go half way, so it has about the square root of
// the states that a search in one direction would.
import ./chart { Chart }
import ./checksum { Checksum }
import ./front { Front, Layer, exhausted }
import ./grid { Grid }
import ./lookalikes { Lookalikes }
import ./meetings { Meetings }
import ./moves { Direction, MoveFinder }
import ./ring { State }
import ./tracer { Crossing, Tracer }

// Its tables are costly to set up, so one Searcher is reused for every line.
pub type Searcher {
  finder: MoveFinder,
  ahead: Front,
  behind: Front,
  grid: Grid?,  // Only Fletcher has one.
  is_on_grid: Bool = false,
  start: State = 0,
  goal: State = 0,
  least: Int = 0,  // The cost of the repairs that the crossings are in.
  crossings: List<Crossing> = [],
  meetings: Meetings = Meetings(),
  tracer: Tracer = Tracer(),
}

pub fn Searcher.new(checksum: Checksum, lookalikes: Lookalikes) -> Searcher {
  finder = MoveFinder(checksum, lookalikes)
  grid: Grid? = if checksum.method is :fletcher(modulus) { Grid(modulus) } else { none }
  Searcher {
    finder,
    grid,
    ahead: Front(finder.ring, :forward),
    behind: Front(finder.ring, :backward),
  }
}

// Fills the chart with all of the cheapest ways to turn the text's `actual` checksum into the
// target. Returns false if there's no way within `max_cost`.
pub fn Searcher.cheapest(
  edit self,
  scanned: [u8],
  actual: Int,
  target: Int,
  max_cost: Int,
  edit chart: Chart,
) -> Bool {
  require actual != target

  if not @finder.ring.method.is_state(target) { return false }

  @finder.begin(scanned)
  (@start, @goal) = (@finder.ring.state_of(actual), @finder.ring.state_of(target))
  @is_on_grid = false
  @search(1, max_cost, ahead_through: 0, edit chart)
}

// Draws the last chart again, with its nodes properly numbered as far as this cost.
pub fn Searcher.renumber(edit self, through: Int, edit chart: Chart) {
  if @is_on_grid and edit @grid is some(grid) {
    grid.draw(@finder, must_number: true, edit chart)
  } else if not @search(chart.cost, chart.cost, ahead_through: through, edit chart) {
    panic("the search lost its repairs")
  }
}

// Returns whether there's a repair within `max_cost`. None costs less than `min_cost`.
fn Searcher.search(
  edit self,
  min_cost: Int,
  max_cost: Int,
  ahead_through: Int,
  edit chart: Chart,
) -> Bool {
  // A grid takes about as long to set up as this many labels do.
  max_labels = if @grid is none { exhausted } else { 2 * @finder.ring.method.range().isqrt() }
  var connection = @connect(max_cost, ahead_through, max_labels)
  if connection is :too_wide(ruled_out) and edit @grid is some(grid) {
    match grid.search(edit @finder, @start, @goal, max(min_cost, ruled_out + 1), max_cost) {
      :found => {
        @is_on_grid = true
        grid.draw(@finder, must_number: ahead_through > 0, edit chart)
        return true
      }
      :no_repair => return false
      :unsuited => connection = @connect(max_cost, ahead_through, max_labels: exhausted)
    }
  }

  if connection is :met { @draw(edit chart) }
  connection is :met
}

fn Searcher.draw(edit self, edit chart: Chart) {
  chart.cost = @least
  is_all_ahead = @crossings.all(crossing => crossing.behind == 0)
  chart.numbered_below = if is_all_ahead { @least } else { @ahead.next_cost }
  @tracer.draw(@finder, @ahead, @behind, @crossings, edit chart)
}

type Connection = met | apart | too_wide(ruled_out: Int)

// Grows the fronts until they meet. The one behind waits until the one ahead has gone through the
// given cost.
fn Searcher.connect(edit self, max_cost: Int, ahead_through: Int, max_labels: Int) -> Connection {
  @ahead.restart(@finder, @start)
  @behind.restart(@finder, @goal)
  @crossings.clear()

  // Fronts this large that haven't met may never do so, and one is enough to show that.
  most_behind = @finder.ring.method.range() / 8
  var ruled_out = 0
  loop {
    if @ahead.next_cost == exhausted or @behind.next_cost == exhausted { return :apart }

    // In a repair that costs this or less, what follows the crossing is within the front behind.
    bound = min(@ahead.next_cost + @behind.next_cost - 1, max_cost)
    @finder.prepare(bound)
    @find_crossings(ruled_out, bound)
    if not @crossings.is_empty() { return :met }
    if bound == max_cost { return :apart }
    if @label_count() > max_labels { return :too_wide(bound) }
    ruled_out = bound

    // Where the costs are finely graded, a layer adds too little to be worth another look. But no
    // front may pass the costs that are ruled out, or a repair could lie wholly inside it.
    enough = @label_count() * 4 / 3
    while @label_count() <= enough {
      is_ahead = @ahead.next_cost <= ahead_through
        or @behind.labels.size >= min(@ahead.labels.size, most_behind)
      edit front = if is_ahead { @ahead } else { @behind }
      if front.next_cost > ruled_out { break }
      front.grow(@finder)
    }
  }
}

fn Searcher.label_count(self) -> Int { @ahead.labels.size + @behind.labels.size }

// Keeps the crossings of the cheapest repairs that cost at most `bound`.
fn Searcher.find_crossings(edit self, ruled_out: Int, bound: Int) {
  @least = bound
  dearest_ahead = @ahead.layers[@ahead.layers.size - 1].cost
  for i in 0..@finder.active.size {
    group = @finder.active[i]
    cost = @finder.groups[group].cost
    if cost > @least { break }

    // Any pair of layers that the group could join is covered by trying its moves from just one.
    var a = @ahead.next_layers[i], b: Size = 0
    while b < @behind.layers.size and dearest_ahead + cost + @behind.layers[b].cost <= ruled_out {
      b += 1
    }

    while a < @ahead.layers.size and b < @behind.layers.size {
      (near, far) = (@ahead.layers[a], @behind.layers[b])
      if near.cost + cost + far.cost > @least { break }
      if near.size() <= far.size() {
        @cross(:forward, group, near, far.first)
        a += 1
      } else {
        @cross(:backward, group, far, near.first)
        b += 1
      }
    }
  }
}

// Tries a group's moves from a layer of one front, to the other's labels from `first` on.
fn Searcher.cross(edit self, direction: Direction, group: Size, layer: Layer, first: Size) {
  is_forward = direction is :forward
  from = if is_forward { @ahead } else { @behind }
  to = if is_forward { @behind } else { @ahead }
  run = @finder.groups[group].run(direction)
  @meetings.find(from.labels[layer.first..layer.after], run, to, @finder.size)
  for meeting in @meetings.found {
    (source, target, move) = (layer.first + meeting.source, meeting.target, meeting.move)
    if target < first { continue }
    cost = layer.cost + @finder.groups[group].cost + to.cost_of(target)
    if cost > @least { continue }
    if cost < @least {
      @least = cost
      @crossings.clear()
    }

    @crossings.push(
      if is_forward {
        Crossing { ahead: source, behind: target, fix: move.fix, at: move.start, end: move.end }
      } else {
        (at, end) = (@finder.size - move.end, @finder.size - move.start)
        Crossing { ahead: target, behind: source, fix: move.fix, at, end }
      }
    )
  }
}
