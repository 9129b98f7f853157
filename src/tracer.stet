// Makes a chart of the routes that pass through a search's crossings.
import ./chart { Chart, Step }
import ./front { Front, Label }
import ./meetings { Meetings }
import ./moves { MoveFinder }

// A move from a label of the front ahead to one of the front behind. It replaces `at..end`.
pub data Crossing { ahead: Size, behind: Size, fix: u32, at: u32, end: u32 }

// A step between two slots. Each label has a slot: those ahead in their order, and then those
// behind in reverse, so that every step leads to a higher one.
type Link { source: u32, target: u32, fix: u32 }

pub type Tracer {
  // A label is on a route once it has a deadline: the first offset that's too late for its moves to
  // end at, if the route is to go on. The other slots have 0.
  deadlines: List<u32> = [],
  links: List<Link> = [],
  marked: List<u32> = [],    // The slots of one layer's labels that are on routes.
  turned: List<Label> = [],  // Those labels, facing back.
  meetings: Meetings = Meetings(),
}

pub fn Tracer.new() -> Tracer { Tracer {} }

pub fn Tracer.draw(
  edit self,
  finder: MoveFinder,
  ahead: Front,
  behind: Front,
  crossings: [Crossing],
  edit chart: Chart,
) {
  @links.clear()
  @deadlines.clear()
  @deadlines.grow_to(ahead.labels.size + behind.labels.size, 0)
  for crossing in crossings {
    (source, target) = (crossing.ahead, @deadlines.size - 1 - crossing.behind)
    @postpone(source, crossing.at)
    @postpone(target, finder.size - crossing.end)
    @links.push(Link { source: u32(source), target: u32(target), fix: crossing.fix })
  }

  @trace(finder, ahead)
  @trace(finder, behind)

  chart.fixes.clear()
  chart.fixes.extend(finder.fixes)
  chart.goal = @number_nodes() - 1
  @arrange_steps(edit chart)
}

inline fn Tracer.postpone(edit self, slot: Size, last_end: u32) {
  @deadlines[slot] = max(@deadlines[slot], last_end + 1)
}

// Follows the routes from the labels that have deadlines, back to where the front began.
fn Tracer.trace(edit self, finder: MoveFinder, front: Front) {
  is_ahead = front.direction is :forward
  last = @deadlines.size - 1
  for layer in reverse front.layers[1..] {
    @marked.clear()
    @turned.clear()
    for label in reverse layer.first..layer.after {
      slot = if is_ahead { label } else { last - label }
      if @deadlines[slot] == 0 { continue }
      @marked.push(u32(slot))
      @turned.push(Label {
        state: front.labels[label].state,
        end: finder.size + 1 - @deadlines[slot],
      })
    }

    if @marked.is_empty() { continue }
    for index in finder.active {
      group = finder.groups[index]
      if group.cost > layer.cost { break }
      sources = front.layer_at(layer.cost - group.cost) else continue
      @meetings.find(@turned, group.run(front.direction.opposite()), front, finder.size)
      for meeting in @meetings.found {
        if meeting.target >= sources.after { continue }
        slot = @marked[meeting.source]
        earlier = if is_ahead { meeting.target } else { u32(last) - meeting.target }
        @deadlines[earlier] = max(@deadlines[earlier], finder.size - meeting.move.end + 1)
        @links.push(Link {
          source: min(earlier, slot),
          target: max(earlier, slot),
          fix: meeting.move.fix,
        })
      }
    }
  }
}

// Replaces each deadline with its node's number, and returns how many there are.
fn Tracer.number_nodes(edit self) -> Size {
  var count: u32 = 0
  for edit slot in @deadlines {
    is_used = slot != 0
    slot = count
    count += u32(is_used)
  }

  count
}

// Sorts the links by their sources, by counting.
fn Tracer.arrange_steps(edit self, edit chart: Chart) {
  chart.firsts.clear()
  chart.firsts.grow_to(chart.goal + 2, 0)
  for link in @links { chart.firsts[@deadlines[link.source]] += 1 }
  for node in 1..chart.firsts.size { chart.firsts[node] += chart.firsts[node - 1] }

  // Most links were found in the reverse of the order that they belong in.
  chart.steps.truncate(@links.size)
  chart.steps.grow_to(@links.size, Step { target: 0, fix: 0 })
  for link in @links {
    edit first = chart.firsts[@deadlines[link.source]]
    first -= 1
    chart.steps[first] = Step { target: @deadlines[link.target], fix: link.fix }
  }

  for node in 0..chart.goal {
    edit steps = chart.steps[chart.firsts[node]..chart.firsts[node + 1]]
    if not steps.is_sorted_by(step => step.rank()) { steps.sort_by(step => step.rank()) }
  }
}
