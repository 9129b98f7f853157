fn parts(raw: Str) -> (Role, Text, Text) {
  line = parse_line(raw)
  (line.role, line.printed.utf8_lossy(), line.text.utf8_lossy())
}

expect parts("3F 10 PRINT\n") == (:code, "3F", "10 PRINT")
expect parts(" 3F\t  NEXT \r\n") == (:code, "3F", "  NEXT ")
expect parts("00") == (:code, "00", "")
expect parts("3F [ok]") == (:code, "3F", "[ok]")
expect parts(" \t\r\n") == (:blank, "", "")
expect parts("TOTAL  1A2B \n") == (:total, "1A2B", " 1A2B ")
expect parts("[ok] TOTAL 1A2B") == (:total, "1A2B", "1A2B")

test "the mark confirms a line, however it's spaced" {
  raw = each("[ok] 3F END", "[ok]3F END\n", " \t[ok]  3F END\r\n", "\u{FEFF}[ok] 3F END")
  expect parts(raw) == (:confirmed, "3F", "END")
}

test "a page ends with its total, or with the listing" {
  var pages = List<(Int, Int)>()
  each_page("01 A\n\nTOTAL 1\nTOTAL 0\n02 B", (lines, first) => pages.push((first, lines.size)))
  expect pages == [(1, 3), (4, 1), (5, 1)]
}

test "the pages hold every byte of the input" (input: List<u8>) {
  var joined = List<u8>()
  each_page(input, (lines, _) => {
    for line in lines { joined.append(line.head + line.text + line.ending) }
  })

  expect joined == input
}
