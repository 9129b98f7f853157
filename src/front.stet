// The states that a line's moves can reach from one end of the search, found in order of cost.
//
// A dearer way to a state is only worth keeping if its moves end earlier, and then only for the
// moves that this opens up. So each move is tried from each state at most once, however many fixes
// the line needs.
//
// The order of the labels shows in the report, since it numbers the nodes of a chart. Within a cost
// it's the order in which they're first reached: by group, by source and then by move.
import cpu/simd
import ./moves { Direction, MoveFinder }
import ./ring { Ring, State }
import ./runs { Lanes, Run, each_lane, lanes }

pub const exhausted = Int.max_value()
pub const no_limit = u32.max_value()

// A way to reach a state that ends earlier than any cheaper way does.
pub data Label {
  state: State,
  end: u32,               // The offset at which its last move ends.
  limit: u32 = no_limit,  // The end of the same state's previous label.
  older: u32 = no_limit,  // The previous label in the same bucket.
}

// The labels `first..after`, which all have this cost.
pub data Layer { cost: Int, first: Size, after: Size }

pub inline fn Layer.size(self) -> Int { @after - @first }

// A bucket's `least_end` is `far` for any offset from there on, and `vacant` if it has no label.
pub const far = 254
const vacant = 255

pub type Front {
  pub readonly ring: Ring,
  pub readonly direction: Direction,
  pub readonly labels: List<Label> = [],
  pub readonly layers: List<Layer> = [],
  pub readonly next_layers: List<Size> = [],  // For each active group, the next to try it from.
  pub readonly next_cost: Int = exhausted,    // Every label that costs less has been found.

  // A hash table of the labels. It starts small enough for the cache, and grows until each state
  // has a bucket to itself. Most lookups get no further than `least_end`.
  least_end: List<u8> = [],
  newest: List<u32> = [],
  mask: u32 = 0,
  first_mask: u32,
  full_mask: u32,

  scaled: List<State> = [],  // The sources' states, by each of a run's scales.
}

pub fn Front.new(ring: Ring, direction: Direction) -> Front {
  bits = u64(ring.method.range() - 1).bit_width()
  first_bits = min(bits, bits / 2 + 6)
  Front { ring, direction, first_mask: u32((1 << first_bits) - 1), full_mask: u32((1 << bits) - 1) }
}

// Forgets the last line, and starts from one state at no cost.
pub fn Front.restart(edit self, finder: MoveFinder, state: State) {
  @empty_table(@first_mask)
  @labels.clear()
  @layers.clear()
  @next_layers.clear()
  @next_layers.grow_to(finder.active.size, 0)
  @add(@bucket_of(state), Label { state, end: 0 })
  @layers.push(Layer { cost: 0, first: 0, after: 1 })
  @next_cost = if finder.active.first() is some(group) {
    finder.groups[group].cost
  } else {
    exhausted
  }
}

fn Front.empty_table(edit self, mask: u32) {
  if @labels.size > @mask / 64 {
    @least_end[..Int(@mask) + 1].fill(vacant)
  } else {
    for label in @labels { @least_end[@ring.hash(label.state) & @mask] = vacant }
  }

  @mask = mask
  @least_end.grow_to(Int(mask) + 4, vacant)  // It's read four bytes at a time.
  @newest.grow_to(Int(mask) + 1, 0)
}

inline fn Front.bucket_of(self, state: State) -> u32 { @ring.hash(state) & @mask }

inline fn Front.add(edit self, bucket: u32, label: Label) {
  @labels.push(label)
  @link(bucket, @labels.size - 1)
}

inline fn Front.link(edit self, bucket: u32, index: Size) {
  edit label = @labels[index]
  least = @least_end[bucket]
  label.older = if least == vacant { no_limit } else { @newest[bucket] }
  @newest[bucket] = u32(index)
  @least_end[bucket] = min(least, u8(min(label.end, far)))
}

fn Front.enlarge_table(edit self) {
  @empty_table(min(@mask * 2 + 1, @full_mask))
  for index in 0..@labels.size { @link(@bucket_of(@labels[index].state), index) }
}

// Adds the labels that cost `next_cost`. The finder has to be prepared for that cost.
pub fn Front.grow(edit self, finder: MoveFinder) {
  cost = @next_cost
  first = @labels.size
  for i, index in finder.active {
    group = finder.groups[index]
    if group.cost > cost { break }
    layer = @layers.get(@next_layers[i]) else continue
    if layer.cost + group.cost != cost { continue }
    @expand(layer, group.run(@direction), first)
    @next_layers[i] += 1
  }

  if @labels.size > first { @layers.push(Layer { cost, first, after: @labels.size }) }

  @next_cost = exhausted
  for i, index in finder.active {
    layer = @layers.get(@next_layers[i]) else continue
    @next_cost = min(@next_cost, layer.cost + finder.groups[index].cost)
  }
}

// Tries the moves from each label in the layer, apart from those that a cheaper label can take.
// The labels from `first_new` on are those of the cost that this reaches.
simd fn Front.expand(edit self, layer: Layer, run: Run, first_new: Size) {
  simd.enable_gathers()
  ring = @ring
  var all_scaled = @scaled.take()
  run.scale_all(ring, layer.size(), edit all_scaled, i => @labels[layer.first + i].state)
  for index in layer.first..layer.after {
    if @labels.size > @mask / 2 and @mask != @full_mask { @enlarge_table() }

    label = @labels[index]
    scaled = all_scaled.chunk(index - layer.first, run.scales.size)
    var first = run.blocks.size - 1
    while run.blocks[first].earlier_reach > label.end { first -= 1 }

    for block in run.blocks[first..] {
      states = block.results(ring, scaled)
      var may_gain = block.lanes_where(label.end, k => block.starts[k] < label.limit)

      // With a bucket for each state, `least_end` is enough to turn most moves away.
      if @mask == @full_mask {
        least = @least_ends(states)
        may_gain &= block.lanes_where(0, k => (least[k] > block.ends[k]) | (least[k] >= far))
      }

      each_lane(may_gain, lane => @reach(states[lane], block.ends[lane], first_new))
    }
  }

  @scaled = all_scaled
}

pub inline fn Front.least_ends(self, states: Lanes) -> Lanes {
  bytes = @least_end[..Int(@mask) + 4]
  var ends = [u32(0); lanes]
  for k in 0..lanes { ends[k] = @ring.hash(states[k]) }
  for k in 0..lanes { ends[k] = bytes.load_le32(ends[k] & @mask) }
  for k in 0..lanes { ends[k] &= 255 }
  ends
}

inline fn Front.reach(edit self, state: State, end: u32, first_new: Size) {
  bucket = @bucket_of(state)
  if @least_end[bucket] == vacant {
    @add(bucket, Label { state, end })
  } else {
    @reach_again(bucket, state, end, first_new)
  }
}

inline fn Front.reach_again(edit self, bucket: u32, state: State, end: u32, first_new: Size) {
  var index = @newest[bucket]
  while index != no_limit and @labels[index].state != state { index = @labels[index].older }

  limit = if index == no_limit { no_limit } else { @labels[index].end }
  if limit <= end { return }
  if index == no_limit or index < first_new {
    @add(bucket, Label { state, end, limit })
  } else {
    @labels[index].end = end
    @least_end[bucket] = min(@least_end[bucket], u8(min(end, far)))
  }
}

// Returns the state's cheapest label that ends at `room` or before. Its bucket can't be vacant.
pub inline fn Front.cheapest_within(self, state: State, room: u32) -> u32? {
  var index = @newest[@bucket_of(state)]
  while index != no_limit {
    label = @labels[index]
    if label.state == state and room < label.limit {
      return if label.end <= room { index } else { none }
    }

    index = label.older
  }

  none
}

// Returns the cost of that label, for any state.
pub fn Front.least_cost(self, state: State, room: u32) -> Int? {
  if @least_end[@bucket_of(state)] == vacant { return none }
  @cost_of(try @cheapest_within(state, room))
}

pub fn Front.cost_of(self, label: Size) -> Int {
  @layers[@layers.partition_point(layer => layer.after <= label)].cost
}

pub fn Front.layer_at(self, cost: Int) -> Layer? {
  layer = try @layers.get(@layers.partition_point(each => each.cost < cost))
  if layer.cost == cost { layer } else { none }
}
