// Puts a line's fixes and charts into words.
import printf
import ./buffer { Buffer, Phrase, number_room, put, put_number, put_phrase }
import ./chart { Chart, Step }
import ./chars { is_inside_char }
import ./listing { Line, byte_order_mark }
import ./lookalikes { Fix, Lookalikes }

const printable = ascii_set_where(byte => byte is ' '..='~')

// A scan may hold bytes that a terminal would act on.
pub inline fn add_safely(edit out: Buffer, bytes: [u8]) {
  if is_plain(bytes) { out.add(bytes) } else { out.add(safe(bytes)) }
}

pub inline fn is_plain(bytes: [u8]) -> Bool { bytes.skip(0, printable) == bytes.size }

pub fn safe(bytes: [u8]) -> Text {
  printf.replace_control_chars(bytes.utf8_lossy().replace("\t", " "))
}

// Says which column each offset in a line's text is in.
pub type Columns {
  first: Size,
  continuations: List<Size>,  // How many bytes before each offset continue a character, if any do.
}

pub fn Columns.new(line: Line) -> Columns {
  var continuations = List<Size>()
  if not line.text.is_ascii() {
    continuations.push(0)
    for at in 0..line.text.size {
      continuations.push(continuations[at] + Int(is_inside_char(line.text, at)))
    }
  }

  // A line only has fixes if its checksum can be read, so the rest of its head is ASCII.
  head = line.head.strip_prefix(byte_order_mark) else line.head
  Columns { first: head.size + 1, continuations }
}

inline fn Columns.at(self, offset: Size) -> Size {
  @first + offset - (if @continuations.is_empty() { 0 } else { @continuations[offset] })
}

// `rows` has what's said of each row of the table, up to its column.
pub type Wording { rows: List<Phrase>, fix_room: Size }

pub fn Wording.new(lookalikes: Lookalikes) -> Wording {
  rows = lookalikes.rows.map(row => Phrase("\"{safe(row.seen)}\" to \"{safe(row.meant)}\" at "))
  Wording { rows, fix_room: (rows.map(row => row.size).max() else 0) + number_room + ", ".size }
}

pub fn Wording.add_fixes(self, edit out: Buffer, columns: Columns, fixes: [Fix]) {
  out.write(fixes.size * @fix_room, (edit room) => @put_fixes(edit room, 0, columns, fixes))
}

// Adds a line that offers one repair. Its head and its text have to be safe to print.
pub inline fn Wording.add_candidate(
  self,
  edit out: Buffer,
  head: Phrase,
  text: [u8],
  columns: Columns,
  fixes: [Fix],
) {
  out.write(
    "  perhaps    ()\n".size + head.size + text.size + fixes.size * @fix_room,
    (edit room) => {
      var at = put(edit room, 0, "  perhaps ")
      at = put_phrase(edit room, at, head)
      at = put(edit room, at, text)
      at = put(edit room, at, "   (")
      at = @put_fixes(edit room, at, columns, fixes)
      put(edit room, at, ")\n")
    },
  )
}

// There has to be a fix.
inline fn Wording.put_fixes(
  self,
  edit room: [u8],
  start: Size,
  columns: Columns,
  fixes: [Fix],
) -> Size {
  var at = start
  for fix in fixes {
    at = put_phrase(edit room, at, @rows[fix.row])
    at = put_number(edit room, at, columns.at(fix.at))
    at = put(edit room, at, ", ")
  }

  at - ", ".size
}

// A chart, with each of its fixes in words.
pub type WordedChart { pub readonly chart: Chart, fixes: List<Phrase>, fix_room: Size }

pub fn Wording.worded(self, take chart: Chart, columns: Columns) -> WordedChart {
  var words = Buffer()
  fixes = chart.fixes.map(fix => {
    words.clear()
    @add_fixes(edit words, columns, [fix])
    Phrase(words.contents())
  })

  WordedChart { chart, fixes, fix_room: @fix_room }
}

// Adds a line for each node that this one has steps to.
pub fn WordedChart.add_node(self, edit out: Buffer, node: Size) {
  steps = @chart.steps_from(node)
  step_room = "  # to #, by one of \n".size + 2 * number_room + @fix_room
  out.write(steps.size * step_room, (edit room) => @put_steps(edit room, node, steps))
}

fn WordedChart.put_steps(self, edit room: [u8], node: Size, steps: [Step]) -> Size {
  var opening = [u8(0); 32]
  opening_size =
    put(edit opening, put_number(edit opening, put(edit opening, 0, "  #"), node), " to #")

  var at: Size = 0, next: Size = 0
  while next < steps.size {
    step = steps[next]
    _ = put(edit room, at, opening)
    at = put_number(edit room, at + opening_size, step.target)
    at = put(edit room, at, ", by one of ")
    first = next
    next += 1
    while next < steps.size and steps[next].target == step.target { next += 1 }
    at = if next == first + 1 {
      put_phrase(edit room, at, @fixes[step.fix])
    } else {
      @put_choices(edit room, at, steps[first..next])
    }

    at = put(edit room, at, "\n")
  }

  at
}

// The steps come from right to left. They're named from left to right, but those at one offset keep
// their order.
fn WordedChart.put_choices(self, edit room: [u8], start: Size, steps: [Step]) -> Size {
  var at = start, after = steps.size
  while after > 0 {
    offset = @chart.fixes[steps[after - 1].fix].at
    var first = after - 1
    while first > 0 and @chart.fixes[steps[first - 1].fix].at == offset { first -= 1 }
    for step in steps[first..after] {
      at = put_phrase(edit room, at, @fixes[step.fix])
      at = put(edit room, at, ", ")
    }

    after = first
  }

  at - ", ".size
}
