// A checksum's arithmetic in the form that the search's inner loops need: no division, and one way
// to add for both sums and Fletcher.
import ./checksum { Method, half_bits, halves, joined }

// A checksum's state. Fletcher's low half is moved up to bit 16 and its high half down to bit 0,
// which leaves room for a carry above each.
pub type State = u32

pub inline fn low_half(fletcher: State) -> Size { fletcher >> 16 }

pub inline fn high_half(fletcher: State) -> Size { fletcher & 0xFFFF }

pub inline fn with_low_half(low: Size) -> State { u32(low << 16) }

type Shift = Int where 0 <= it < 32

pub type Ring {
  pub readonly method: Method,
  is_xor: Bool,
  modulus: u32 = 0,
  ones: u32 = 1,      // The lowest bit of each lane. A sum has one lane, and Fletcher has two.
  top: Shift = 31,    // The highest bit of the lowest lane.
  bias: u32 = 0,      // Adding this sets the highest bit of each lane that has reached the modulus.
  split: Shift = 10,  // A Scale looks up the bits on either side of this.
  gap: Shift = 31,    // The unused bits between the lanes.
}

pub fn Ring.new(method: Method) -> Ring {
  match method {
    :sum(modulus, _) => {
      Ring { method, is_xor: false, modulus: u32(modulus), bias: u32((1 << 31) - modulus) }
    }
    :fletcher(modulus) => Ring {
      method,
      is_xor: false,
      modulus: u32(modulus),
      ones: 0x1_0001,
      top: 15,
      bias: u32(((1 << 15) - modulus) * 0x1_0001),
      split: 16,
      gap: 16 - half_bits(modulus),
    }
    :crc(_, _) => Ring { method, is_xor: true }
  }
}

pub fn Ring.state_of(self, number: Int) -> State {
  :fletcher(modulus) = @method else return u32(number)
  (high, low) = halves(number, modulus)
  u32((low << 16) | high)
}

pub fn Ring.number_of(self, state: State) -> Int {
  :fletcher(modulus) = @method else return state
  joined(state & 0xFFFF, state >> 16, modulus)
}

// Its low bits suit a hash table, and those below the method's range tell all states apart.
pub inline fn Ring.hash(self, state: State) -> u32 { state ^ (state >> @gap) }

pub inline fn Ring.add(self, a: State, b: State) -> State {
  if @is_xor { a ^ b } else { @reduced(a +% b) }
}

pub inline fn Ring.add_lanes<n>(self, a: [State; n], b: [State; n]) -> [State; n] {
  var sums = a
  if @is_xor {
    for k in 0..n { sums[k] ^= b[k] }
  } else {
    for k in 0..n { sums[k] = @reduced(sums[k] +% b[k]) }
  }

  sums
}

pub inline fn Ring.subtract(self, a: State, b: State) -> State {
  if @is_xor { a ^ b } else { @reduced(a +% @modulus *% @ones -% b) }
}

// Each lane is below twice the modulus, so none of this wraps.
inline fn Ring.reduced(self, lanes: u32) -> State {
  lanes -% (((lanes +% @bias) >> @top) & @ones) *% @modulus
}

// Multiplies by one number, by looking up the products of a state's two parts.
pub type Scale { pub readonly is_one: Bool, lower: [State; 1024], upper: [State; 1024] }

pub fn Ring.scale_by(self, factor: Int) -> Scale {
  var scale = Scale { is_one: factor == 1, lower: [0; 1024], upper: [0; 1024] }
  @fill_products(edit scale.lower, 0, factor)
  @fill_products(edit scale.upper, @split, factor)
  scale
}

// Fills in the product for each part that a state can have, starting at this bit.
fn Ring.fill_products(self, edit products: [State], first_bit: Shift, factor: Int) {
  var size: Size = 1
  while size < products.size {
    bit = @number_of(u32(size << first_bit))
    if @method is :fletcher(modulus) and size >= modulus or not @method.is_state(bit) { return }

    product = @state_of(@method.multiply(bit, factor))
    for i in 0..size { products[size + i] = @add(products[i], product) }
    size *= 2
  }
}

pub inline fn Ring.times(self, state: State, scale: Scale) -> State {
  if scale.is_one { return state }
  @add(scale.lower[state & 1023], scale.upper[(state >> @split) & 1023])
}
