// Finds the moves that lead from some labels into a front that faces them. A hard line tries tens
// of thousands, and nearly all of them miss.
import cpu/simd
import ./front { Front, Label, far }
import ./ring { State }
import ./runs { Move, Run, each_lane }

// Of the labels that the move's state has, `target` is the cheapest that leaves room for the move.
pub data Meeting { source: u32, target: u32, move: Move }

// Its lists are reused from call to call.
pub type Meetings { pub readonly found: List<Meeting> = [], scaled: List<State> = [] }

pub fn Meetings.new() -> Meetings { Meetings {} }

// Replaces `found`. The run is in the sources' direction, which is the opposite of the front's.
pub inline fn Meetings.find(edit self, sources: [Label], run: Run, front: Front, line_size: u32) {
  @found.clear()
  add_meetings(edit @found, edit @scaled, sources, run, front, line_size)
}

simd fn add_meetings(
  edit found: List<Meeting>,
  edit all_scaled: List<State>,
  sources: [Label],
  run: Run,
  front: Front,
  line_size: u32,
) {
  simd.enable_gathers()
  ring = front.ring
  run.scale_all(ring, sources.size, edit all_scaled, i => sources[i].state)
  for index, source in sources {
    scaled = all_scaled.chunk(index, run.scales.size)
    for block in reverse run.blocks {
      states = block.results(ring, scaled)
      least = front.least_ends(states)
      near = block.lanes_where(source.end, k => least[k] <= min(line_size -% block.ends[k], far))
      each_lane(near, lane => {
        target = front.cheapest_within(states[lane], line_size - block.ends[lane]) else return
        found.push(Meeting { source: u32(index), target, move: block.move(lane) })
      })

      if block.earlier_reach <= source.end { break }
    }
  }
}
