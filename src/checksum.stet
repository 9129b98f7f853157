// The checksums that a recipe can name.
//
// Each of them takes in a byte by `state = state * shift + term(byte)`, in an arithmetic of its
// own. That shared shape lets the search work out what an edit does without reading the line again.

pub const max_bits = 20
pub const max_states = 1 << max_bits

pub type Modulus = Int where 2 <= it <= max_states
pub type HalfModulus = Int where 2 <= it <= 1 << (max_bits / 2)
pub type Bits = Int where 1 <= it <= max_bits

pub type Method =
  | sum(modulus: Modulus, multiplier: Int)
  | fletcher(modulus: HalfModulus)    // The low half is a sum, and the high half a sum of sums.
  | crc(bits: Bits, polynomial: Int)  // High bit first, and the polynomial's top bit is left out.

// Every state is below this.
pub fn Method.range(self) -> Size {
  match self {
    :sum(modulus, _) => modulus
    :fletcher(modulus) => 1 << (2 * half_bits(modulus))
    :crc(bits, _) => 1 << bits
  }
}

pub fn Method.is_state(self, number: Int) -> Bool {
  if not 0 <= number < @range() { return false }
  :fletcher(modulus) = self else return true
  (high, low) = halves(number, modulus)
  high < modulus and low < modulus
}

// Whether a step can be undone. A checksum whose step can't be forgets the start of a line.
pub fn Method.is_reversible(self) -> Bool {
  match self {
    :sum(modulus, multiplier) => multiplier.gcd(modulus) == 1
    :fletcher(_) => true
    :crc(_, polynomial) => polynomial % 2 == 1
  }
}

pub inline fn Method.add(self, a: Int, b: Int) -> Int {
  match self {
    :sum(modulus, _) => add_modulo(a, b, modulus)
    :fletcher(modulus) => {
      (a_high, a_low) = halves(a, modulus)
      (b_high, b_low) = halves(b, modulus)
      joined(add_modulo(a_high, b_high, modulus), add_modulo(a_low, b_low, modulus), modulus)
    }
    :crc(_, _) => a ^ b
  }
}

pub fn Method.subtract(self, a: Int, b: Int) -> Int {
  match self {
    :sum(modulus, _) => add_modulo(a, modulus - b, modulus)
    :fletcher(modulus) => @add(a, @multiply(b, modulus - 1))
    :crc(_, _) => a ^ b
  }
}

pub fn Method.multiply(self, a: Int, b: Int) -> Int {
  match self {
    :sum(modulus, _) => a * b % modulus
    :fletcher(modulus) => {
      (a_high, a_low) = halves(a, modulus)
      (b_high, b_low) = halves(b, modulus)
      joined((a_high * b_low + a_low * b_high) % modulus, a_low * b_low % modulus, modulus)
    }
    :crc(bits, polynomial) => multiply_polynomials(a, b, bits, polynomial)
  }
}

fn add_modulo(a: Int, b: Int, modulus: Int) -> Int {
  if a + b >= modulus { a + b - modulus } else { a + b }
}

pub fn half_bits(modulus: HalfModulus) -> Int { u64(modulus - 1).bit_width() }

pub fn halves(state: Int, modulus: HalfModulus) -> (Int, Int) {
  (state >> half_bits(modulus), state & ((1 << half_bits(modulus)) - 1))
}

pub fn joined(high: Int, low: Int, modulus: HalfModulus) -> Int {
  (high << half_bits(modulus)) | low
}

fn multiply_polynomials(a: Int, b: Int, bits: Bits, polynomial: Int) -> Int {
  divisor = polynomial | (1 << bits)
  var product = 0
  for bit in reverse 0..bits {
    carry = (product >> (bits - 1)) & 1
    product = (product <<% 1) ^ (-carry & divisor) ^ (-((b >> bit) & 1) & a)
  }

  product
}

// Returns what one byte adds to the state.
fn Method.term(self, byte: u8) -> Int {
  match self {
    :sum(modulus, _) => Int(byte) % modulus
    :fletcher(modulus) => joined(Int(byte) % modulus, Int(byte) % modulus, modulus)
    :crc(bits, polynomial) => polynomial_remainder(Int(byte) << bits, bits, polynomial)
  }
}

// Returns what the state is multiplied by for each byte.
pub fn Method.shift(self) -> Int {
  match self {
    :sum(_, multiplier) => multiplier
    :fletcher(modulus) => joined(1, 1, modulus)
    :crc(bits, polynomial) => polynomial_remainder(1 << 8, bits, polynomial)
  }
}

// Returns the inverse of `shift`.
pub fn Method.unshift(self) -> Int {
  require @is_reversible()

  match self {
    :sum(modulus, multiplier) => {
      var multiple = 1
      while multiple % multiplier != 0 { multiple += modulus }
      multiple / multiplier
    }
    :fletcher(modulus) => joined(modulus - 1, 1, modulus)
    :crc(bits, polynomial) => {
      var inverse = 1
      for _ in 0..8 {
        inverse = (inverse ^ (-(inverse & 1) & (polynomial | (1 << bits)))) >> 1
      }

      inverse
    }
  }
}

// Returns what the state is multiplied by for this many more bytes, which may be negative.
pub fn Method.shift_by(self, bytes: Int) -> Int {
  step = if bytes < 0 { @unshift() } else { @shift() }
  var product = 1
  for _ in 0..bytes.abs() { product = @multiply(product, step) }
  product
}

// Reduces a polynomial that's at most a byte too wide.
fn polynomial_remainder(wide: Int, bits: Bits, polynomial: Int) -> Int {
  var rest = wide
  for bit in reverse 0..8 {
    if rest >> (bits + bit) != 0 { rest ^= (polynomial | (1 << bits)) << bit }
  }

  rest
}

// Takes remainders by multiplying, which is quicker than dividing.
type Divisor { value: u64, reciprocal: u64 }

fn Divisor.new(value: Modulus) -> Divisor {
  Divisor { value: u64(value), reciprocal: u64.max_value() / u64(value) }
}

inline fn Divisor.remainder(self, number: u64) -> u64 {
  nearly = number - number.mul_high(@reciprocal) * @value  // The quotient may be one too small.
  if nearly >= @value { nearly - @value } else { nearly }
}

// A line is taken in by blocks of this many bytes.
const block = 8

// A method with its settings and tables, ready to run.
pub type Checksum {
  pub readonly method: Method,
  counted: [Bool; 256],
  counts_all: Bool,
  divisor: Divisor,
  starts: [u32; block + 1],    // Item n is the starting state after n zero bytes.
  block_shift: u32,            // What the state is multiplied by for each block.
  terms: [[u32; 256]; block],  // What a byte adds to the state, from each place in a block.
}

// The checksum passes over the `ignored` bytes as if they weren't there.
pub fn Checksum.new(method: Method, start: Int = 0, ignored: [u8] = "") -> Checksum {
  require method.is_state(start)

  var counted = [true; 256], starts = [u32(start); block + 1], terms = [[u32(0); 256]; block]
  for byte in ignored { counted[byte] = false }

  var weight = 1
  for place in reverse 0..block {
    for byte in 0..256 {
      terms[place][byte] = block_term(method, u8(byte), place, weight)
    }

    weight = method.multiply(weight, method.shift())
    starts[block - place] = u32(method.multiply(start, weight))
  }

  divisor = match method {
    :sum(modulus, _) => Divisor(modulus)
    :fletcher(modulus) => Divisor(modulus)
    :crc(bits, _) => Divisor(1 << bits)
  }

  counts_all = ignored.is_empty()
  Checksum { method, counted, counts_all, divisor, starts, block_shift: u32(weight), terms }
}

// Fletcher's halves are kept 16 bits apart and unreduced, so that a block's terms simply add up.
fn block_term(method: Method, byte: u8, place: Int, weight: Int) -> u32 {
  if method is :fletcher(_) {
    return u32(((Int(byte) * (block - place)) << 16) | Int(byte))
  }

  u32(method.multiply(method.term(byte), weight))
}

pub inline fn Checksum.counts(self, byte: u8) -> Bool { @counted[byte] }

pub fn Checksum.counted_size(self, text: [u8]) -> Size { text.count(byte => @counted[byte]) }

pub fn Checksum.of(self, text: [u8]) -> Int {
  if @counts_all { return @of_counted(text) }
  if text.size > 255 { return @of_counted(text.filter(byte => @counted[byte])) }

  var kept = [u8(0); 256], size: Size = 0
  for byte in text {
    kept[size] = byte
    size += Int(@counted[byte])
  }

  @of_counted(kept[..size])
}

fn Checksum.of_counted(self, text: [u8]) -> Int {
  if text.is_empty() { return @starts[0] }

  // The first block is the short one. It's padded in front with zeros, which add nothing.
  lead = (text.size - 1) % block + 1
  first = text.load_le64_padded() <<% (8 * (block - lead))
  match @method {
    :sum(_, _) => {
      var sum = @divisor.remainder(u64(@starts[lead]) + @added_terms(first))
      for at in lead..text.size by block {
        sum = @divisor.remainder(sum * u64(@block_shift) + @added_terms(text.load_le64(at)))
      }

      Int(sum)
    }
    :fletcher(modulus) => {
      (start_high, start_low) = halves(@starts[lead], modulus)
      first_terms = @added_terms(first)
      var high = u64(start_high) + (first_terms >> 16)
      var low = u64(start_low) + (first_terms & 0xFFFF)
      for at in lead..text.size by block {
        terms = @added_terms(text.load_le64(at))
        high += block * low + (terms >> 16)
        low += terms & 0xFFFF
        if high >= 1 << 42 {
          (high, low) = (@divisor.remainder(high), @divisor.remainder(low))
        }
      }

      joined(Int(@divisor.remainder(high)), Int(@divisor.remainder(low)), modulus)
    }
    :crc(bits, _) => {
      var crc = @starts[lead] ^ @xored_terms(first)
      for at in lead..text.size by block {
        crc = @xored_terms(text.load_le64(at) ^ (u64(crc) <<% (64 - bits)).swap_bytes())
      }

      crc
    }
  }
}

inline fn Checksum.added_terms(self, bytes: u64) -> u64 {
  var sum: u64 = 0
  for place in 0..block { sum += @terms[place][u8.wrap(bytes >> (8 * place))] }
  sum
}

inline fn Checksum.xored_terms(self, bytes: u64) -> u32 {
  var sum: u32 = 0
  for place in 0..block { sum ^= @terms[place][u8.wrap(bytes >> (8 * place))] }
  sum
}

// Returns the state that `before` becomes by taking in the text, a byte at a time.
pub fn Checksum.advance(self, before: Int, text: [u8]) -> Int {
  var state = before
  for byte in text {
    if not @counted[byte] { continue }
    if state != 0 { state = @method.multiply(state, @method.shift()) }
    state = @method.add(state, @method.term(byte))
  }

  state
}
