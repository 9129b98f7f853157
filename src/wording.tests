import ./listing

// Latin-1's é is left out, since with two bytes after it, it can make a UTF-8 character.
type Glyph = unicode(Char) | latin1_pound | latin1_y_umlaut

fn Glyph.bytes(self) -> List<u8> {
  match self {
    :unicode(char) => "{char}".bytes
    :latin1_pound => [0xA3]
    :latin1_y_umlaut => [0xFF]
  }
}

test "each character takes one column" (glyphs: List<Glyph>, has_byte_order_mark: Bool) {
  head = each("3F ", "\t 3F\t")
  mark = if has_byte_order_mark { "\u{FEFF}" } else { "" }
  raw = concat([mark, head, glyphs.flat_map(glyph => glyph.bytes()), "."])
  columns = Columns(listing.parse_line(raw))
  var offset: Size = 0
  for done, glyph in glyphs {
    expect columns.at(offset) == head.size + done + 1
    offset += glyph.bytes().size
  }

  expect columns.at(offset) == head.size + glyphs.size + 1
}
