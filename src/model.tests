// A slow and obvious version of the program, written from README.md. It calls none of the real
// code.
import ./checksum { Method }

pub data Formula { method: Method, start: Int = 0, ignored: Text = "" }

// The small ones make ties and chance agreements common.
pub const formulas: List<Formula> = [
  Formula { method: :sum(7, 1) },
  Formula { method: :sum(16, 3), start: 5, ignored: " " },
  Formula { method: :sum(256, 1) },
  Formula { method: :sum(676, 3), ignored: " ." },
  Formula { method: :sum(1 << 20, 1_000_003), start: 99 },
  Formula { method: :fletcher(3), start: 6 },
  Formula { method: :fletcher(255), ignored: " " },
  Formula { method: :crc(1, 1) },
  Formula { method: :crc(5, 5), start: 31, ignored: " " },
  Formula { method: :crc(8, 1) },
  Formula { method: :crc(8, 7) },
  Formula { method: :crc(16, 0x1021), start: 0xFFFF },
]

pub fn checksum_of(formula: Formula, text: [u8]) -> Int {
  var state = formula.start
  for byte in text {
    if formula.ignored.bytes.has(byte) { continue }
    match formula.method {
      :sum(modulus, multiplier) => state = (state * multiplier + Int(byte)) % modulus
      :fletcher(modulus) => {
        var half = 1
        while half < modulus { half *= 2 }
        sum = (state % half + Int(byte)) % modulus
        state = (state / half + sum) % modulus * half + sum
      }
      :crc(bits, polynomial) => for bit in reverse 0..8 {
        feedback = (state >> (bits - 1)) != ((Int(byte) >> bit) & 1)
        state = state * 2 % (1 << bits)
        if feedback { state ^= polynomial }
      }
    }
  }

  state
}
