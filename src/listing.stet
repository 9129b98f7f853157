// Splits a scanned listing into lines and pages. It takes any bytes, and loses none of them.

const blanks = ascii_set(" \t")
const byte_order_mark = "\u{FEFF}"
const total_label = "TOTAL"

// No scanner is likely to make this up, as it might a single ! or *.
const confirmed_mark = "[ok]"

pub type Role = blank | code | confirmed | total

pub data Line {
  role: Role,
  head: [u8],     // All that comes before the text: any mark, the checksum and one space or tab.
  printed: [u8],  // The checksum or the total, as it was scanned.
  text: [u8],
  ending: [u8],
}

pub spec fn Line.as_scanned(self) -> [u8] { @head + @text + @ending }

// Calls `visit` with each page and the number of its first line. A page ends with its total, or
// with the listing.
pub fn each_page<E>(input: [u8], visit: fn([Line], Int) fails E) {
  var page = List<Line>(), first_number = 1, rest: [u8] = input
  while not rest.is_empty() {
    size = if rest.find('\n') is some(newline) { newline + 1 } else { rest.size }
    line = parse_line(rest[..size])
    rest = rest[size..]
    page.push(line)
    if line.role is :total or rest.is_empty() {
      visit(page, first_number)
      first_number += page.size
      page.clear()
    }
  }
}

pub fn parse_line(raw: [u8]) -> Line {
  claim result.as_scanned() == raw
  claim if raw.starts_with("[ok]") { result.role is not :code }

  unindented = skip_blanks(raw.strip_prefix(byte_order_mark) else raw)
  after_mark = unindented.strip_prefix(confirmed_mark)
  (body, ending) = cut_ending(skip_blanks(after_mark else unindented))

  word = body[..body.find_in(blanks) else body.size]
  text = body[min(word.size + 1, body.size)..]
  head = raw[..raw.size - ending.size - text.size]
  if word == total_label.bytes {
    return Line { role: :total, head, printed: text.trim(), text, ending }
  }

  role: Role = if after_mark is not none {
    :confirmed
  } else if body.is_empty() {
    :blank
  } else {
    :code
  }

  Line { role, head, printed: word, text, ending }
}

fn skip_blanks(bytes: [u8]) -> [u8] { bytes[bytes.skip(0, blanks)..] }

fn cut_ending(bytes: [u8]) -> ([u8], [u8]) {
  body = bytes.strip_suffix("\r\n") else bytes.strip_suffix("\n") else bytes
  (body, bytes[body.size..])
}
