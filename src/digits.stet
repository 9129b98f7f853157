// How the magazine prints a checksum.

pub type Digits { alphabet: Text, pub readonly width: Size } where alphabet.size >= 2

// The checksums are padded to the width that the largest number below `range` needs. Returns none
// unless the alphabet is two or more different letters and digits.
pub fn Digits.new(alphabet: Str, range: Size) -> Digits? {
  if alphabet.size < 2 { return none }
  for at, byte in alphabet.bytes {
    if not (byte.is_letter() or byte.is_digit()) or alphabet.bytes[..at].has(byte) { return none }
  }

  var width = 1
  while alphabet.size.pow(width) < range { width += 1 }
  Digits { alphabet, width }
}

// Leading zeros may be left out.
pub fn Digits.parse(self, printed: [u8]) -> Int? {
  if not 1 <= printed.size <= @width { return none }
  var number = 0
  for byte in printed {
    number = number * @alphabet.size + (try @alphabet.bytes.find(byte))
  }

  number
}

pub fn Digits.print(self, number: Size) -> Text {
  base = @alphabet.size
  var printed = ""
  for place in reverse 0..@width { printed.push(@alphabet[number / base.pow(place) % base]) }
  printed
}

test "reads what it prints" (number: u16) {
  for alphabet in ["01", "0123456789", "ABCDEFGHIJKLMNOPQRSTUVWXYZ"] {
    digits = try Digits(alphabet, 1 << 16)
    expect digits.parse(digits.print(number)) == Int(number)
  }
}

test "reads only its own digits, up to its width" {
  hex = try Digits("0123456789ABCDEF", 256)
  expect hex.print(10) == "0A" and hex.parse("A") == 10
  expect hex.parse(each("", "OA", "0a", "00A")) is none
  expect Digits(each("", "0", "010", "0 1", "0é"), 256) is none
}
