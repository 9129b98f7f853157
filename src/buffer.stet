// Builds text quickly from short pieces. A report can run to hundreds of megabytes.
//
// Each piece is copied as whole blocks, and what runs past its end is overwritten by the next. So
// there's always a block's room to spare.

import hint

const block = 32

// A text that's padded, so that it can be read in whole blocks.
pub type Phrase { padded: List<u8>, size: Size }

pub fn Phrase.new(text: [u8]) -> Phrase {
  var padded = copy text
  padded.grow_to(text.size / block * block + block, 0)
  Phrase { padded, size: text.size }
}

pub type Buffer { bytes: List<u8> = [], pub readonly size: Size = 0 }

pub fn Buffer.new() -> Buffer { Buffer {} }

pub inline fn Buffer.contents(self) -> [u8] { @bytes[..@size] }

pub inline fn Buffer.clear(edit self) { @size = 0 }

inline fn Buffer.room_for(edit self, size: Size) {
  if @size + size + block > @bytes.size { @enlarge(size) }
}

fn Buffer.enlarge(edit self, size: Size) {
  hint.no_inline()
  @bytes.grow_to(@size + size + 4096, 0)
}

pub inline fn Buffer.add(edit self, text: [u8]) {
  @room_for(text.size)
  @bytes[@size..][..text.size].copy_from(text)
  @size += text.size
}

pub inline fn Buffer.add_phrase(edit self, phrase: Phrase) {
  @room_for(phrase.size)
  @bytes[@size..][..block].copy_from(phrase.padded[..block])
  if phrase.size > block {
    @bytes[@size..][..phrase.size].copy_from(phrase.padded[..phrase.size])
  }

  @size += phrase.size
}

// Each number below 1,000 as three digits, with the first in the lowest byte.
const triples =
  List.filled_by(1000, n => u32(0x30_3030 + n / 100 + ((n / 10 % 10) << 8) + ((n % 10) << 16)))

pub inline fn Buffer.add_number(edit self, number: Size) {
  if number < 1000 {
    @add_digits(number, 1 + Int(number >= 10) + Int(number >= 100))
  } else if number < 1_000_000 {
    @add_digits(number / 1000, 1 + Int(number >= 10_000) + Int(number >= 100_000))
    @add_digits(number % 1000, 3)
  } else {
    @add("{number}")
  }
}

inline fn Buffer.add_digits(edit self, number: Size, count: Int) {
  @room_for(count)
  @bytes.store_le32(@size, triples[number] >> (8 * (3 - count)))
  @size += count
}

test "holds what was added, in order" (pieces: List<(List<u8>, u32, u8)>) {
  var buffer = Buffer(), expected = List<u8>()
  for (text, drawn, shift) in pieces {
    number = Size(drawn >> (shift % 32))
    buffer.add_phrase(Phrase(text))
    buffer.add_number(number)
    buffer.add(text)
    expected.extend(concat([text, "{number}", text]))
  }

  expect buffer.contents() == expected
}

test "writes the numbers at which a digit is gained" {
  number = each(10, 100, 1000, 10_000, 100_000, 1_000_000) - each(0, 1)
  var buffer = Buffer()
  buffer.add_number(number)
  expect buffer.contents() == "{number}".bytes
}
