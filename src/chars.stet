// Finds the characters in a scan, which may have any bytes. A byte that isn't part of a UTF-8
// character stands for itself, as it does in Latin-1.

// Whether the offset is between two bytes of one character.
pub inline fn is_inside_char(text: [u8], at: Size) -> Bool {
  claim result == splits_a_char(text, at)

  text.get(at) is some(0x80..=0xBF)
    and (reaches(text, at - 1, at) or reaches(text, at - 2, at) or reaches(text, at - 3, at))
}

// Whether a character begins at `start` and includes the byte at `at`.
fn reaches(text: [u8], start: Int, at: Size) -> Bool {
  claim result
    == (0 <= start < text.size and utf8_whole(text, start) and at < start + utf8_width(text[start]))

  text.decode_char(start) is some((_, size)) and at < start + size
}

pub spec fn splits_a_char(text: [u8], at: Int) -> Bool {
  any start in 0..text.size {
    utf8_whole(text, start) and start < at < start + utf8_width(text[start])
  }
}
