// Finds a line's cheapest repairs, by dynamic programming over the states of its checksum.
//
// A state is the checksum of the whole line with some fixes made, so text that needs no fix costs
// no work (see moves.stet). States are reached in order of cost. A dearer way to a state is only
// worth keeping if its fixes end further left, and then only for the moves that this opens up. So
// the search tries each move from each state at most once, however many fixes the line needs.
//
// The last fix of a repair is found backward from the target. That saves the largest layer of
// states: a line with one or two mistakes of equal cost takes time in proportion to its length.
import ./chart { Chart, Step }
import /src/checksum { Checksum, Method }
import /src/lookalikes { Cost, Lookalikes, lower }
import ./moves { Move, MoveFinder }

const unreached = Int.max_value()

// The leftmost way to reach a state at exactly this cost.
type Label {
  state: Int,
  cost: Int,
  end: Int,        // The offset in the scanned text at which its last fix ends.
  cheaper: Size?,  // The same state's previous label, which costs less but ends further right.
}

// The labels `first..after`, which all have this cost.
type Layer { cost: Int, first: Size, after: Size }

// The moves that have one cost, from left to right, and the next layer to try them from.
type MoveGroup { cost: Cost, moves: [Move], next_layer: Size = 0 }

// Its tables have an item for each state, so one Searcher is reused for every line.
pub type Searcher {
  finder: MoveFinder,
  method: Method,
  labels: List<Label>,
  newest_label: List<Size?>,
  earliest_end: List<Int>,  // The newest label's `end`, kept apart for the inner loop.
}

pub fn Searcher.new(checksum: Checksum, lookalikes: Lookalikes) -> Searcher {
  range = checksum.method.range()
  Searcher {
    finder: MoveFinder(checksum, lookalikes),
    method: checksum.method,
    labels: [],
    newest_label: List<Size?>.filled(range, none),
    earliest_end: List.filled(range, unreached),
  }
}

// Returns all of the cheapest ways to give the text this checksum, or none if there's no way within
// `max_cost`.
pub fn Searcher.cheapest(edit self, scanned: [u8], target: Int, max_cost: Int) -> Chart? {
  require @finder.checksum.of(scanned) != target

  if not @method.is_state(target) { return none }

  var moves = @finder.moves_in(scanned)
  moves.sort_by(move => move.cost)

  @restart(@finder.checksum.of(scanned))
  cost = try @least_cost(moves, target, max_cost)
  @trace_back(moves, target, cost)
}

fn Searcher.restart(edit self, start: Int) {
  for label in @labels {
    @newest_label[label.state] = none
    @earliest_end[label.state] = unreached
  }

  @labels.clear()
  @reach(start, 0, 0)
}

// Adds layers until no further one could be part of a cheapest repair.
fn Searcher.least_cost(edit self, moves: [Move], target: Int, max_cost: Int) -> Int? {
  cheapest_move = (try moves.first()).cost
  last_states = moves.map(move => move.backward(@method, target))
  var groups =
    moves.chunks_by(move => move.cost).map(run => MoveGroup { cost: run[0].cost, moves: run })
  var layers: List<Layer> = [], least: Int? = none
  var cost = 0, first: Size = 0
  loop {
    if @labels.size > first {
      layers.push(Layer { cost, first, after: @labels.size })
      first = @labels.size
      if @cheapest_last_move(moves, last_states) is some(last) and cost + last <= max_cost {
        lower(edit least, cost + last)
      }
    }

    cost = groups.filter_map(group => group.next_cost(layers)).min() else return least
    if cost + cheapest_move > (least else max_cost) { return least }

    for edit group in groups {
      if group.next_cost(layers) != cost { continue }
      @expand(layers[group.next_layer], group.moves, cost)
      group.next_layer += 1
    }
  }
}

fn MoveGroup.next_cost(self, layers: [Layer]) -> Int? { (try layers.get(@next_layer)).cost + @cost }

// Returns the cost of the cheapest move that finishes a repair from a state that's been reached.
// `last_states` has the state from which each move leads to the target.
fn Searcher.cheapest_last_move(self, moves: [Move], last_states: [Int]) -> Cost? {
  for index, move in moves {
    if @earliest_end[last_states[index]] <= move.fix.at { return move.cost }
  }

  none
}

// Tries the moves from each label in the layer, apart from those that a cheaper label can take.
fn Searcher.expand(edit self, layer: Layer, moves: [Move], cost: Int) {
  method = @method
  for index in layer.first..layer.after {
    label = @labels[index]
    limit = if label.cheaper is some(cheaper) { @labels[cheaper].end } else { unreached }
    for move in moves[moves.partition_point(each => each.fix.at < label.end)..] {
      if move.fix.at >= limit { break }
      state = move.forward(method, label.state)
      if move.end < @earliest_end[state] { @reach(state, cost, move.end) }
    }
  }
}

fn Searcher.reach(edit self, state: Int, cost: Int, end: Int) {
  @earliest_end[state] = end
  newest = @newest_label[state]
  if newest is some(index) and @labels[index].cost == cost {
    @labels[index].end = end
  } else {
    @newest_label[state] = @labels.size
    @labels.push(Label { state, cost, end, cheaper: newest })
  }
}

// Collects every move that's on a route of this cost to the target, working back from there.
fn Searcher.trace_back(edit self, moves: [Move], target: Int, cost: Int) -> Chart {
  @labels.push(Label { state: target, cost, end: unreached, cheaper: none })

  // A label is on a route once it has a deadline: the last offset from which that route goes on.
  var deadlines = List<Int?>.filled(@labels.size, none), steps = List<Step>()
  deadlines[@labels.size - 1] = unreached
  for index in reverse 1..@labels.size {
    deadline = deadlines[index] else continue
    label = @labels[index]
    for move in moves {
      if move.cost > label.cost { break }
      if move.end > deadline { continue }
      source = @label_of(move.backward(@method, label.state), label.cost - move.cost) else continue
      if @labels[source].end > move.fix.at { continue }
      deadlines[source] = max(deadlines[source] else 0, move.fix.at)
      steps.push(Step { source, target: index, fix: move.fix })
    }
  }

  steps.reverse()
  renumbered(steps, cost)
}

fn Searcher.label_of(self, state: Int, cost: Int) -> Size? {
  var index = try @newest_label[state]
  while @labels[index].cost > cost { index = try @labels[index].cheaper }
  if @labels[index].cost == cost { index } else { none }
}

// Makes a chart from steps that are in order of their target labels, by numbering just the labels
// that they use.
fn renumbered(take steps: List<Step>, cost: Int) -> Chart {
  var used: List<Size> = [0]
  for edit step in steps {
    if used.last() != step.target { used.push(step.target) }
    step.source = used.partition_point(label => label < step.source)
    step.target = used.size - 1
  }

  steps.sort_by(step => step.source)
  Chart { cost, goal: used.size - 1, steps }
}
