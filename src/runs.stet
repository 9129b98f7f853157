// A line's moves of one cost and one direction, laid out to be tried eight at a time.
import ./ring { Ring, Scale, State }

pub const lanes = 8

pub type Lanes = [u32; lanes]

// It takes a state to `state * scale + offset`.
pub data Move {
  start: u32,
  end: u32,  // The first offset at which another move can follow this one.
  offset: State,
  scale: u32,  // Which of its run's scales it has.
  fix: u32,    // Its place in the line's fixes.
}

pub data Block {
  starts: Lanes = [0; lanes],
  ends: Lanes = [0; lanes],
  offsets: Lanes = [0; lanes],
  scales: Lanes = [0; lanes],
  fixes: Lanes = [0; lanes],
  used: u32 = 0,           // A bit for each lane that has a move.
  earlier_reach: u32 = 0,  // The moves of the earlier blocks all start before this.
}

pub inline fn Block.move(self, lane: Int) -> Move {
  Move {
    start: @starts[lane],
    end: @ends[lane],
    offset: @offsets[lane],
    scale: @scales[lane],
    fix: @fixes[lane],
  }
}

// Returns a bit for each lane whose move can follow this offset, and passes the test.
pub inline fn Block.lanes_where(self, offset: u32, passes: fn(Int) -> Bool) -> u32 {
  var bits: u32 = 0
  for k in 0..lanes {
    bits |= if (@starts[k] >= offset) & passes(k) { u32(1) << k } else { 0 }
  }

  bits & @used
}

// Returns where each move leads from one state. `scaled` has that state by each of the run's
// scales.
pub inline fn Block.results(self, ring: Ring, scaled: [State]) -> Lanes {
  var states = [scaled[0]; lanes]
  for scale in 1..scaled.size {
    (wanted, state) = (u32.wrap(scale), scaled[scale])
    for k in 0..lanes {
      states[k] = if @scales[k] == wanted { state } else { states[k] }
    }
  }

  ring.add_lanes(states, @offsets)
}

pub inline fn each_lane(bits: u32, visit: fn(Int)) {
  var rest = bits
  while rest != 0 {
    visit(rest.trailing_zeros())
    rest &= rest - 1
  }
}

// The moves are in order along the line. Any unused lanes come first, since the last moves are the
// ones that are tried most.
pub data Run { scales: List<Scale> = [], blocks: List<Block> = [] }

// Makes room for this many moves, and returns the place of the first.
pub inline fn Run.resize(edit self, count: Size) -> Size {
  size = count.ceil_div(lanes)
  @blocks.truncate(size)
  @blocks.grow_to(size, Block {})
  size * lanes - count
}

pub inline fn Run.put(edit self, place: Size, move: Move) {
  edit block = @blocks[place / lanes]
  lane = place % lanes
  (block.starts[lane], block.ends[lane]) = (move.start, move.end)
  (block.offsets[lane], block.scales[lane], block.fixes[lane]) = (move.offset, move.scale, move.fix)
}

// Call this once the moves from `first_place` on have been put in.
pub inline fn Run.seal(edit self, first_place: Size) {
  var reach: u32 = 0
  for index, edit block in @blocks {
    first = if index == 0 { first_place } else { 0 }
    (block.used, block.earlier_reach) = ((u32(0xFF) << first) & 0xFF, reach)

    // Unused lanes are worked on along with the rest, so they need a move too.
    for lane in 0..first {
      (block.starts[lane], block.ends[lane], block.offsets[lane], block.scales[lane]) = (0, 0, 0, 0)
    }

    for start in block.starts { reach = max(reach, start + 1) }
  }
}

pub fn Run.moves(self) -> List<Move> {
  var moves = List<Move>()
  for block in @blocks { each_lane(block.used, lane => moves.push(block.move(lane))) }
  moves
}

// Fills `scaled` with a chunk for each state, which has it multiplied by each of the scales.
pub inline fn Run.scale_all(
  self,
  ring: Ring,
  count: Size,
  edit scaled: List<State>,
  state: fn(Size) -> State,
) {
  width = @scales.size
  scaled.grow_to(count * width, 0)
  for column, scale in @scales {
    for i in 0..count { scaled[i * width + column] = ring.times(state(i), scale) }
  }
}
