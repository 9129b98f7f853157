// Puts a line's fixes and charts into words.
import printf
import ./buffer { Buffer, Phrase }
import ./chart { Chart, Step }
import ./listing { Line }
import ./lookalikes { Fix, Lookalikes }

const printable = ascii_set_where(byte => byte is ' '..='~')

// A scan may hold bytes that a terminal would act on.
pub inline fn add_safely(edit out: Buffer, bytes: [u8]) {
  if is_plain(bytes) { out.add(bytes) } else { out.add(safe(bytes)) }
}

pub inline fn is_plain(bytes: [u8]) -> Bool { bytes.skip(0, printable) == bytes.size }

pub fn safe(bytes: [u8]) -> Text {
  printf.replace_control_chars(bytes.utf8_lossy().replace("\t", " "))
}

// Says which column each offset in a line's text is in.
pub type Columns {
  first: Size,
  continuations: List<Size>,  // How many bytes before each offset continue a character, if any do.
}

pub fn Columns.new(line: Line) -> Columns {
  var continuations = List<Size>()
  if not line.text.is_ascii() {
    continuations.push(0)
    for at, byte in line.text { continuations.push(continuations[at] + Int(continues(byte))) }
  }

  Columns { first: line.head.count(byte => not continues(byte)) + 1, continuations }
}

inline fn continues(byte: u8) -> Bool { byte is 0x80..=0xBF }

inline fn Columns.at(self, offset: Size) -> Size {
  @first + offset - (if @continuations.is_empty() { 0 } else { @continuations[offset] })
}

// What's said of each row of the table, up to its column.
pub type Wording { rows: List<Phrase> }

pub fn Wording.new(lookalikes: Lookalikes) -> Wording {
  Wording {
    rows: lookalikes.rows.map(row => Phrase("\"{safe(row.seen)}\" to \"{safe(row.meant)}\" at ")),
  }
}

pub inline fn Wording.add_fixes(self, edit out: Buffer, columns: Columns, fixes: [Fix]) {
  for i, fix in fixes {
    if i > 0 { out.add(", ") }
    @add_fix(edit out, columns, fix)
  }
}

inline fn Wording.add_fix(self, edit out: Buffer, columns: Columns, fix: Fix) {
  out.add_phrase(@rows[fix.row])
  out.add_number(columns.at(fix.at))
}

// Adds a line for each node that this one has steps to.
pub fn Wording.add_node(self, edit out: Buffer, columns: Columns, chart: Chart, node: Size) {
  var rest = chart.steps_from(node)
  while rest.first() is some(step) {
    out.add("  #")
    out.add_number(node)
    out.add(" to #")
    out.add_number(step.target)
    out.add(", by one of ")

    count = rest.find_where(each => each.target != step.target) else rest.size
    if count == 1 {
      @add_fix(edit out, columns, chart.fixes[step.fix])
    } else {
      @add_steps(edit out, columns, chart, rest[..count])
    }

    out.add("\n")
    rest = rest[count..]
  }
}

// The steps come from right to left. They're named from left to right, but those at one offset keep
// their order.
fn Wording.add_steps(self, edit out: Buffer, columns: Columns, chart: Chart, steps: [Step]) {
  var after = steps.size
  while after > 0 {
    at = chart.fixes[steps[after - 1].fix].at
    var first = after - 1
    while first > 0 and chart.fixes[steps[first - 1].fix].at == at { first -= 1 }
    for i in first..after {
      if i > first or after < steps.size { out.add(", ") }
      @add_fix(edit out, columns, chart.fixes[steps[i].fix])
    }

    after = first
  }
}
