// How the magazine prints a checksum.
import ./checksum { max_bits }

pub type Digits {
  alphabet: Text,
  values: [u8?; 256],  // Each byte's place in the alphabet.
  pub readonly width: Size,
} where alphabet.size >= 2

// The checksums are padded to the width that the largest number below `range` needs. Returns none
// unless the alphabet is two or more different letters and digits.
pub fn Digits.new(alphabet: Str, range: Size) -> Digits? {
  if alphabet.size < 2 { return none }
  var values: [u8?; 256] = [none; 256]
  for at, byte in alphabet.bytes {
    if not (byte.is_letter() or byte.is_digit()) or values[byte] is not none { return none }
    values[byte] = u8(at)
  }

  var width = 1
  while alphabet.size.pow(width) < range { width += 1 }
  Digits { alphabet, values, width }
}

// Leading zeros may be left out.
pub fn Digits.parse(self, printed: [u8]) -> Int? {
  if not 1 <= printed.size <= @width { return none }
  var number = 0
  for byte in printed { number = number * @alphabet.size + Int(try @values[byte]) }

  number
}

pub fn Digits.print(self, number: Size) -> Text {
  var printed = ""
  for digit in @spell(number)[..@width] { printed.push(digit) }
  printed
}

// Returns what `print` does at the start of an array, which needs no memory of its own.
pub fn Digits.spell(self, number: Size) -> [u8; max_bits] {
  var spelling = [u8(0); max_bits], rest = u32(number)
  base = u32(@alphabet.size)
  for place in reverse 0..@width {
    spelling[place] = @alphabet.bytes[rest % base]
    rest /= base
  }

  spelling
}

pub fn Digits.can_spell(self, text: [u8]) -> Bool { text.all(byte => @values[byte] is not none) }

test "reads what it prints" (number: u16) {
  for alphabet in ["01", "0123456789", "ABCDEFGHIJKLMNOPQRSTUVWXYZ"] {
    digits = try Digits(alphabet, 1 << 16)
    expect digits.parse(digits.print(number)) == Int(number)
  }
}

test "reads only its own digits, up to its width" {
  hex = try Digits("0123456789ABCDEF", 256)
  expect hex.print(10) == "0A" and hex.parse("A") == 10
  expect hex.parse(each("", "OA", "0a", "00A")) is none
  expect Digits(each("", "0", "010", "0 1", "0é"), 256) is none
}
