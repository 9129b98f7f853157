fn parts(raw: Str) -> (Role, Text, Text) {
  line = parse_line(raw)
  (line.role, line.printed.utf8_lossy(), line.text.utf8_lossy())
}

expect parts("3F 10 PRINT\n") == (:code, "3F", "10 PRINT")
expect parts(" 3F\t  NEXT \r\n") == (:code, "3F", "  NEXT ")
expect parts("00") == (:code, "00", "")
expect parts("3F [ok]") == (:code, "3F", "[ok]")
expect parts(" \t\r\n") == (:blank, "", "")
expect parts("TOTAL  1A2B \n") == (:total, "1A2B", " 1A2B ")
expect parts("[ok] TOTAL 1A2B") == (:total, "1A2B", "1A2B")

test "the mark confirms a line, however it's spaced" {
  raw = each("[ok] 3F END", "[ok]3F END\n", " \t[ok]  3F END\r\n", "\u{FEFF}[ok] 3F END")
  expect parts(raw) == (:confirmed, "3F", "END")
}

test "a form feed that isn't in the indent is an ordinary byte" {
  expect parts("[ok] \u{C}3F END") == (:confirmed, "\u{C}3F", "END")
  expect parts("[ok]\u{C}TOTAL 1") == (:confirmed, "\u{C}TOTAL", "1")
  expect parts("3F\u{C}END") == (:code, "3F\u{C}END", "")
  expect parts("3F \u{C}END\u{C}\n") == (:code, "3F", "\u{C}END\u{C}")
  expect parts("TOTAL\u{C}1") == (:code, "TOTAL\u{C}1", "")
}

fn pages_of(input: [u8]) -> List<List<Line>> {
  var pages = List<List<Line>>(), page = List<Line>(), done: Size = 0
  while done < input.size {
    done += read_page(input[done..], edit page)
    pages.push(page)
  }

  pages
}

test "a page ends with its total, or with the listing" {
  expect pages_of("01 A\n\nTOTAL 1\nTOTAL 0\n02 B").map(page => page.size) == [3, 1, 1]
}

test "the pages hold every byte of the input" (input: List<u8>) {
  var joined = List<u8>()
  for page in pages_of(input) {
    for line in page { joined.append(line.head + line.text + line.ending) }
  }

  expect joined == input
}
