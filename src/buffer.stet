// Builds text quickly from short pieces. A report can run to hundreds of megabytes.
//
// Each piece is copied as whole blocks, and what runs past its end is overwritten by the next. So
// there's always a block's room to spare.

pub const block = 32

pub type Phrase { first: [u8; block], rest: List<u8>, pub readonly size: Size }

pub fn Phrase.new(text: [u8]) -> Phrase {
  var first = [u8(0); block]
  size = min(text.size, block)
  first[..size].copy_from(text[..size])
  Phrase { first, rest: text[size..], size: text.size }
}

// No number takes more room than this.
pub const number_room = 20

// Each of these puts something in `room` at an offset, and returns the offset after it.
pub inline fn put(edit room: [u8], at: Size, text: [u8]) -> Size {
  room[at..][..text.size].copy_from(text)
  at + text.size
}

// Puts the first `size` bytes of a text that has a block of room after those.
pub inline fn put_blocks(edit room: [u8], at: Size, padded: [u8], size: Size) -> Size {
  room[at..][..block].copy_from(padded[..block])
  for done in block..size by block {
    room[at + done..][..block].copy_from(padded[done..][..block])
  }

  at + size
}

pub inline fn put_phrase(edit room: [u8], at: Size, phrase: Phrase) -> Size {
  room[at..][..block].copy_from(phrase.first)
  if phrase.size > block { _ = put(edit room, at + block, phrase.rest) }
  at + phrase.size
}

pub inline fn put_number(edit room: [u8], at: Size, number: Size) -> Size {
  if number < 1000 { return put_short_number(edit room, at, number) }
  if number >= 1_000_000 { return put_long_number(edit room, at, number) }
  next = put_short_number(edit room, at, number / 1000)
  room.store_le32(next, triples[number % 1000])
  next + 3
}

inline fn put_short_number(edit room: [u8], at: Size, number: Size) -> Size {
  zeros = Int(number < 10) + Int(number < 100)
  room.store_le32(at, triples[number] >> (8 * zeros))
  at + 3 - zeros
}

fn put_long_number(edit room: [u8], at: Size, number: Size) -> Size {
  put(edit room, at, "{number}")
}

// Each number below 1,000 as three digits, with the first in the lowest byte.
const triples: [u32; 1000] = {
  var digits = [u32(0); 1000]
  for n in 0..1000 {
    digits[n] = u32(0x30_3030 + n / 100 + ((n / 10 % 10) << 8) + ((n % 10) << 16))
  }

  digits
}

pub type Buffer { bytes: List<u8> = List.filled(block, 0), pub readonly size: Size = 0 }

pub fn Buffer.new() -> Buffer { Buffer {} }

pub inline fn Buffer.contents(self) -> [u8] { @bytes[..@size] }

pub spec fn Buffer.between(self, start: Int, end: Int) -> [u8] {
  if 0 <= start <= end <= @size <= @bytes.size { @bytes[start..end] } else { [] }
}

// Returns the contents, and at least a block of other bytes after them.
pub inline fn Buffer.padded(self) -> [u8] { @bytes }

pub inline fn Buffer.clear(edit self) { @size = 0 }

pub inline fn Buffer.truncate(edit self, size: Size) { @size = min(@size, size) }

// Gives `fill` room for at least `most` bytes. It returns how many it put there.
pub inline fn Buffer.write(edit self, most: Size, fill: fn(edit [u8]) -> Size) {
  if @size + most + block > @bytes.size { @enlarge(most) }
  size = fill(edit @bytes[@size..])
  @size += size
}

fn Buffer.enlarge(edit self, size: Size) { @bytes.grow_to(@size + size + 4096, 0) }

pub inline fn Buffer.add(edit self, text: [u8]) {
  @write(text.size, (edit room) => put(edit room, 0, text))
}

pub inline fn Buffer.add_number(edit self, number: Size) {
  @write(number_room, (edit room) => put_number(edit room, 0, number))
}

test "holds what was added, in order" (pieces: List<(List<u8>, u32, u8)>) {
  var buffer = Buffer(), expected = List<u8>()
  for (text, drawn, shift) in pieces {
    number = Size(drawn >> (shift % 32))
    buffer.write(text.size, (edit room) => put_phrase(edit room, 0, Phrase(text)))
    buffer.add_number(number)
    buffer.add(text)
    expected.extend(concat([text, "{number}", text]))
  }

  expect buffer.contents() == expected
}

test "writes the numbers at which a digit is gained" {
  number = each(10, 100, 1000, 10_000, 100_000, 1_000_000) - each(0, 1)
  var buffer = Buffer()
  buffer.add_number(number)
  expect buffer.contents() == "{number}".bytes
}
