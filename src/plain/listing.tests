// Splits a scanned listing into pages.
import /src/listing as tuned { Line, parse_line }

// Calls `visit` with each page and the number of its first line. A page ends with its total, or
// with the listing.
pub fn each_page<E>(input: [u8], visit: fn([Line], Int) fails E) {
  var page = List<Line>(), first_number = 1, rest: [u8] = input
  while not rest.is_empty() {
    size = if rest.find('\n') is some(newline) { newline + 1 } else { rest.size }
    line = parse_line(rest[..size])
    rest = rest[size..]
    page.push(line)
    if line.role is :total or rest.is_empty() {
      visit(page, first_number)
      first_number += page.size
      page.clear()
    }
  }
}
